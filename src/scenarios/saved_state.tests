// What a run takes from state.json, and how it numbers its incidents.
import server/scenarios { read_file, run_command, start_command, wait, write_file }
import ./helpers/machine { deliver, reinstate, retire, shut_down, two_workers, with_fake_workers }
import ./helpers/results { incident_fields, is_in, logged, saved_state }
import ./helpers/state_file { PendingStall, SavedChore, leave_state }

test "learned speeds outlast a restart" with scenarios {
  with_fake_workers(() => {
    for episode in ["a", "b", "c"] { deliver(episode) }
    first = start_command(two_workers)
    wait(25s)
    shut_down(first)
    deliver("d", "ann:stall bob:stall")
    second = start_command("{two_workers} --min-wait 1s")
    wait(15s)
    expect incident_fields(1, ["episode"]) == `"d"`
    shut_down(second)
  })
}

test "every record that the last run left pending is written" with scenarios {
  count = each(1, 60, 1000)
  with_fake_workers(() => {
    chores = List.filled_by(count, index => SavedChore.record(PendingStall { number: index + 1 }))
    leave_state(chores: chores, last_incident: count)
    watchdog = start_command(two_workers)
    wait(1m)
    for number in 1..=count { expect incident_fields(number, ["number"]) == "{number}" }
    expect logged(watchdog, "incident {count}:")
  })
}

test "stalls that were dropped don't come back when the watchdog is killed" with scenarios {
  with_fake_workers(() => {
    leave_state(stalls: [("a", [("ann", 1)])])

    // They're dropped either because ann is retired, or because the episode is a new one.
    is_retired = each(true, false)
    write_file(if is_retired { "show/working/a" } else { "show/inbox/a" }, "")
    if is_retired { retire("ann") }
    first = start_command(two_workers)
    wait(3s)
    first.signal(:kill)
    if is_retired { reinstate("ann") }
    _ = start_command(two_workers)
    wait(15s)
    expect is_in("done", "a") and incident_fields(1, []) == "no record"
  })
}

test "a damaged state file is reported and left alone" with scenarios {
  with_fake_workers(() => {
    write_file("show/state.json", "oops")
    refusal = run_command(two_workers)
    expect refusal.exit_code == 1 and refusal.stderr.contains("state.json is damaged")
    expect read_file("show/state.json") == "oops"
  })
}

test "a file in incidents/ with an absurd number doesn't affect the numbering" with scenarios {
  with_fake_workers(() => {
    deliver("a", "ann:crash bob:crash")
    write_file("show/incidents/{Int.max_value() - each(0, 1)}.json", "")
    _ = start_command(two_workers)
    wait(5s)
    expect is_in("set-aside", "a") and incident_fields(1, ["episode"]) == `"a"`
  })
}

test "a state file with the largest count of incidents is refused as damaged" with scenarios {
  with_fake_workers(() => {
    deliver("a", "ann:crash bob:crash")
    leave_state(last_incident: Int.max_value())
    watchdog = start_command(two_workers)
    expect watchdog.wait_for_exit(5s) == 1 and logged(watchdog, "state.json is damaged")
  })
}

test "a count of incidents is carried on from, unless no run could have reached it" (count: Int)
    with scenarios {
  expect_count_is_used_or_refused(count)
}

test "the counts on each side of those that a run could have reached" with scenarios {
  limit = 100_000_000_000_000_000
  expect_count_is_used_or_refused(each(-1, 0, (1 << 56) + 1, limit - 1, limit, Int.max_value() - 1))
}

fn expect_count_is_used_or_refused(count: Int) {
  with_fake_workers(() => {
    deliver("a", "ann:crash bob:crash")
    leave_state(last_incident: count)
    saved = saved_state()
    watchdog = start_command(two_workers)
    wait(5s)
    if count >= 0 and "{count}".size <= 17 {
      expect incident_fields(count + 3, ["kind"]) == `"episode_set_aside"`
    } else {
      expect watchdog.exit_code() == 1 and logged(watchdog, "state.json is damaged")
      expect read_file("show/state.json") == saved and is_in("inbox", "a")
    }
  })
}
