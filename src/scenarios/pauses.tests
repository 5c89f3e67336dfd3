// Pauses that aren't announced, and so have to be learned.
import server/scenarios { start_command, wait }
import ./helpers/five_episodes { expect_five_finish, run_five }
import ./helpers/machine {
  deliver, deliver_numbered, leave_begun, short_waits, two_workers, with_scripted_workers,
}
import ./helpers/results {
  count_done, first_stall, incident_fields, incident_record, incidents, is_in, logged,
}
import ./helpers/scripted_worker { say, sleep, steady }
import ./helpers/state_file { SavedSample, SavedStrike, leave_state }

test "episodes that all take 45 seconds to write finish with the default options" with scenarios {
  with_scripted_workers(() => {
    deliver_numbered(List.filled(8, steady("encode", 3600, gap: 100ms) + sleep(45s)))
    _ = start_command(two_workers)
    wait(5m)
    expect count_done(8) == 8 and incident_record(1) is none
  })
}

test "a pause before done is learned" with scenarios {
  script = steady("encode", 3600) + sleep(1s)
  expect_five_finish(script, script)
}

test "the pause before a stage that only reports at its end is learned" with scenarios {
  script = steady("decode", 3600) + sleep(1s) + say("loudness", 3600, 3600) + steady("encode", 3600)
  expect_five_finish(script, script)
}

test "a warm-up after a stage's first report is learned" with scenarios {
  script = say("encode", 0, 3600) + sleep(1s) + steady("encode", 3600)
  expect_five_finish(script, script)
}

fn silent_upload(length: Int, time: Duration) -> Text {
  say("upload", 0, length) + sleep(time) + say("upload", length, length)
}

test "a trailer may pause as long as the full episodes did" with scenarios {
  expect_five_finish(silent_upload(3600, each(1.5s, 2s)), silent_upload(60, 1s))
}

test "a longer episode may pause longer in proportion" with scenarios {
  expect_five_finish(steady("encode", 1800) + sleep(400ms), steady("encode", 10800) + sleep(2.4s))
}

test "a pause in one stage doesn't lengthen the wait in another" with scenarios {
  with_scripted_workers(() => {
    stages = steady("decode", 3600) + steady("encode", 3600)
    hang = say("decode", 0, 3600) + say("decode", 30, 3600) + sleep(2s)
    run_five(stages + sleep(1s), hang + stages)
    expect count_done(5) == 4 and first_stall() == "5 in decode, allowed 0.3"
  })
}

test "a worker that repeats its position through a pause is still stopped" with scenarios {
  options = each("--first-wait 60s", "--first-wait 2s --slack 100")
  with_scripted_workers(() => {
    chatter = (say("encode", 3600, 3600) + sleep(50ms)).repeat(1000)
    run_five(steady("encode", 3600) + sleep(500ms), steady("encode", 3600) + chatter, options)
    expect count_done(5) == 4 and first_stall() == "5 in encode, allowed 2.0"
  })
}

test "a second pass repeats positions, unless it has a stage name of its own" with scenarios {
  with_scripted_workers(() => {
    deliver_numbered(
      ["encode", "encode-again"].map(
        second_pass => say("encode", 600, 600) + steady(second_pass, 600, gap: 100ms)
      )
    )

    watchdog = start_command("{two_workers} {short_waits} --first-wait 1s")
    wait(10s)
    expect is_in("set-aside", "1") and is_in("done", "2")
    expect incidents(watchdog)[2..] == ["episode 1 is set aside"]
    for number in 1..=2 { expect incident_fields(number, ["position"]) == "600" }
  })
}

test "the wait is --slack times the usual pause" with scenarios {
  with_scripted_workers(() => {
    usual = steady("encode", 3600) + sleep(500ms)
    run_five(usual, usual + sleep(1h), "--first-wait 60s --slack 7")
    expect first_stall() == "5 in encode, allowed 3.5"
  })
}

test "pauses outlast a restart" with scenarios {
  with_scripted_workers(() => {
    script = steady("encode", 3600) + sleep(1s)
    deliver_numbered(List.filled(3, script))
    first = start_command("{two_workers} {short_waits}")
    wait(5s)
    first.signal(:term)
    expect first.wait_for_exit(1m) == 143 and count_done(3) == 3

    deliver("4", script)
    deliver("5", script + sleep(1h))
    _ = start_command("{two_workers} {short_waits}")
    wait(6s)
    expect count_done(5) == 4 and first_stall() == "5 in encode, allowed 4.0"
  })
}

// Leaves the state of a watchdog that kept no pauses. Ann has stalled on episode 1, and was blamed
// before.
fn leave_state_without_pauses(episodes: Size) {
  sample = SavedSample { took: 1, length: 3600, longest_step: 30, longest_pause: none }
  strike = SavedStrike { episode: "0", incident: 7, finished_by: "bob", at: "2027-03-01T08:00:00Z" }
  leave_state(
    samples: [("encode", List.filled(episodes, sample))],
    stalls: [("1", [("ann", 9)])],
    strikes: [("ann", [strike])],
    chores: [],
    last_incident: 9,
  )
}

test "a folder that has no pauses keeps its stalls and blame, and learns them" with scenarios {
  with_scripted_workers(() => {
    script = steady("encode", 3600) + sleep(1s)
    leave_state_without_pauses(each(3, 20))
    leave_begun("1", script)
    for episode in ["2", "3"] { deliver(episode, script) }
    watchdog = start_command("{two_workers} --worker cy {short_waits} --retire-after 2")
    wait(5s)
    expect count_done(3) == 3 and not logged(watchdog, "not advancing")
    expect is_in("retired", "ann")

    deliver("4", script + sleep(1h))
    wait(12s)
    expect is_in("set-aside", "4")
  })
}
