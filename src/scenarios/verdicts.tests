// When an episode is set aside, and when a worker is blamed and retired, in a run with no canary.
import server/scenarios { remove_file, start_command, wait }
import ./helpers/machine {
  deliver, leave_begun, reinstate, retire, shut_down, start_ann_alone, two_workers,
  with_fake_workers,
}
import ./helpers/results { given_to, incident_fields, incidents, is_in, logged }
import ./helpers/state_file { SavedStrike, leave_state }

test "an episode is set aside at the required number of workers, across a restart" with scenarios {
  with_fake_workers(() => {
    trouble = each("stall", "crash")
    deliver("a", "ann:{trouble} bob:{trouble} cy:stall")
    options = "{two_workers} --worker cy --set-aside-after 3 --first-wait 30s"
    first = start_command(options)
    wait(if trouble == "stall" { 80s } else { 10s })
    shut_down(first)
    expect is_in("working", "a")

    second = start_command(options)
    wait(80s)
    expect is_in("set-aside", "a") and not is_in("working", "a")
    expect incident_fields(4, ["kind", "episode"]) == `"episode_set_aside" "a"`
    expect ["ann", "bob", "cy"].all(name => incident_fields(4, ["stalls"]).count(name) == 1)
    shut_down(second)
  })
}

test "a waiting episode is set aside once --set-aside-after is lowered" with scenarios {
  with_fake_workers(() => {
    deliver("a", "ann:crash bob:crash")
    retire("cy")
    first = start_command("{two_workers} --worker cy --set-aside-after 3")
    wait(10s)
    expect logged(first, "a is waiting for a worker")
    shut_down(first)

    _ = start_command(two_workers)
    wait(5s)
    expect is_in("set-aside", "a")
    expect incident_fields(3, ["kind", "stalls"])
      == `"episode_set_aside" [{"worker":"ann","incident":1},{"worker":"bob","incident":2}]`
  })
}

test "a waiting episode is set aside once a third worker is reinstated and stalls" with scenarios {
  with_fake_workers(() => {
    deliver("a", "ann:crash bob:crash cy:crash")
    retire("cy")
    watchdog = start_command("{two_workers} --worker cy --set-aside-after 3")
    wait(10s)
    expect is_in("working", "a")
    expect logged(watchdog, "episode a is waiting for a worker that hasn't stalled on it")
    reinstate("cy")
    wait(5s)
    expect is_in("set-aside", "a") and incidents(watchdog).size == 4
    expect ["ann", "bob", "cy"].all(name => given_to(name, watchdog) == ["a"])
  })
}

// What an earlier run, with any options, left of a worker.
data Past { has_stalled: Bool, is_retired: Bool }

test "a bad episode is set aside just if it's there and enough workers are in service" (
  pasts: [Past; 3],
  needs_all: Bool,
  is_there: Bool,
) with scenarios {
  with_fake_workers(() => {
    var stalled = List<(Text, Int)>()
    for index, name in ["ann", "bob", "cy"] {
      if pasts[index].has_stalled { stalled.push((name, index + 1)) }
      if pasts[index].is_retired { retire(name) }
    }

    leave_state(stalls: [("a", stalled)])
    if is_there { leave_begun("a", "ann:crash bob:crash cy:crash") }
    needed = if needs_all { 3 } else { 2 }
    watchdog = start_command("{two_workers} --worker cy --set-aside-after {needed}")
    wait(10s)
    is_due = is_there and pasts.count(past => not past.is_retired) >= needed
    expect is_in("set-aside", "a") == is_due and logged(watchdog, "a is set aside") == is_due
  })
}

test "an episode that's put back gets a clean record" with scenarios {
  with_fake_workers(() => {
    deliver("a", "ann:crash bob:crash")
    watchdog = start_command(two_workers)
    wait(5s)
    expect is_in("set-aside", "a")
    remove_file("show/set-aside/a")
    deliver("a", "ann:crash")
    wait(15s)
    expect is_in("done", "a") and not is_in("set-aside", "a")
    shut_down(watchdog)
  })
}

test "an episode that replaces one removed by hand doesn't inherit its stalls" with scenarios {
  with_fake_workers(() => {
    leave_state(stalls: [("a", [("ann", 1)])])
    deliver("a", "bob:crash")
    watchdog = start_command(two_workers)
    wait(15s)
    expect is_in("done", "a") and not logged(watchdog, "is blamed")
    shut_down(watchdog)
  })
}

test "a worker is retired for stalls that others finish, until it's reinstated" with scenarios {
  with_fake_workers(() => {
    for episode in ["a", "b"] { deliver(episode, "ann:stall") }
    options = "{two_workers} --worker cy --retire-after 2 --first-wait 10s --min-wait 1s"
    for name in ["bob", "cy"] { retire(name) }
    first = start_command(options)
    wait(1m)
    expect first.stderr().count("a is waiting for a worker") == 1 and not is_in("retired", "ann")

    reinstate("bob")
    wait(15s)
    expect incident_fields(3, ["kind", "worker"]) == `"worker_blamed" "ann"`
    expect not is_in("retired", "ann")
    wait(10s)
    expect incident_fields(5, ["kind", "worker"]) == `"worker_retired" "ann"`
    expect is_in("retired", "ann") and is_in("done", "a") and is_in("done", "b")
    shut_down(first)

    for episode in ["c", "d", "e"] { deliver(episode) }
    second = start_command(options)
    wait(5s)
    expect not logged(second, "ann: given")
    reinstate("ann")
    wait(3s)
    expect logged(second, "ann: given d")
    shut_down(second)
  })
}

test "a worker that blame has retired is started again once it's reinstated" with scenarios {
  with_fake_workers(() => {
    for episode in ["a", "b"] { deliver(episode, "ann:crash") }
    watchdog = start_ann_alone("{two_workers} --retire-after 2")
    wait(5s)
    reinstate("bob")
    wait(25s)
    expect logged(watchdog, "incident 5: worker ann is retired")
    starts = Exec.calls.size
    reinstate("ann")
    wait(3s)
    expect logged(watchdog, "ann: back in service") and Exec.calls.size == starts + 1
    expect is_in("done", "a") and is_in("done", "b") and incidents(watchdog).size == 5
  })
}

test "every worker that stalled on an episode is blamed when another finishes it" with scenarios {
  with_fake_workers(() => {
    deliver("a", "ann:crash bob:crash")
    retire("cy")
    _ = start_command("{two_workers} --worker cy --set-aside-after 3 --retire-after 1")
    wait(5s)
    reinstate("cy")
    wait(15s)
    expect is_in("done", "a") and is_in("retired", "ann") and is_in("retired", "bob")
  })
}

test "two workers that finish each other's episodes at once aren't both retired" with scenarios {
  with_fake_workers(() => {
    leave_state(stalls: [("a", [("ann", 1)]), ("b", [("bob", 2)])])
    for episode in ["a", "b"] { leave_begun(episode) }
    watchdog = start_command("{two_workers} --retire-after 1")
    wait(5s)
    watchdog.signal(:stop)
    wait(10s)
    watchdog.signal(:cont)
    wait(5s)
    expect is_in("done", "a") and is_in("done", "b")
    expect is_in("retired", "ann") != is_in("retired", "bob")
    shut_down(watchdog)
  })
}

// The simulated clock starts just after 09:00 on 2027-03-01.
test "blame lasts for --forgive-after from its date, even one in the future" with scenarios {
  (blamed_at, is_retired) = each(
    ("2027-03-01T06:59:00Z", false),
    ("2027-03-01T07:10:00Z", true),
    ("2099-01-01T00:00:00Z", true),
  )

  with_fake_workers(() => {
    strike = SavedStrike { episode: "z", incident: 1, finished_by: "bob", at: blamed_at }
    leave_state(stalls: [("a", [("ann", 2)])], strikes: [("ann", [strike])])
    leave_begun("a")
    watchdog = start_command("{two_workers} --retire-after 2 --forgive-after 2h")
    wait(15s)
    expect logged(watchdog, "ann is blamed") and is_in("retired", "ann") == is_retired
  })
}
