// These tests run the real main on a simulated machine, with the workers of fake_worker.tests.
import exec
import io
import server/scenarios { main_host, remove_file, run_command, start_command, wait }
import ./scenarios/helpers/machine {
  Interruption, deliver, end_run, leave_begun, reinstate, retire, shut_down, start_ann_alone,
  stubborn, two_workers, with_fake_workers,
}
import ./scenarios/helpers/results { incident_fields, is_in, logged }
import ./scenarios/helpers/state_file { SavedStrike, leave_state }

test "a stuck worker is replaced by the learned speed, and a slow one isn't" with scenarios {
  with_fake_workers(() => {
    for episode in ["a", "b", "c", "d"] { deliver(episode) }
    watchdog = start_command("{two_workers} --min-wait 1s")
    wait(25s)
    deliver("e", "ann:stall")
    deliver("f", "bob:crawl")
    wait(20s)
    expect logged(watchdog, "ann: stuck") and not logged(watchdog, "bob: not advancing")
    wait(3m)
    expect is_in("done", "f") and not logged(watchdog, "bob: not advancing")
    expect watchdog.stderr().count("slow") == 1 and logged(watchdog, "bob: slow, but still")
    shut_down(watchdog)
  })
}

test "a second watchdog refuses the folder" with scenarios {
  with_fake_workers(() => {
    first = start_command(two_workers)
    wait(1s)
    second = run_command(two_workers)
    expect second.exit_code == 1 and second.stderr.contains("another watchdog")
    shut_down(first)
  })
}

test "a watchdog says so if it has to wait for an earlier one's workers" with scenarios {
  with_fake_workers(() => {
    deliver("a")
    earlier = io.open_to_write("show/workers.lock")
    is_held = each(true, false)
    if is_held { earlier.lock() }
    watchdog = start_command(two_workers)
    wait(15s)
    expect logged(watchdog, "workers.lock") == is_held and Exec.calls.is_empty() == is_held
    earlier.unlock()
    wait(15s)
    expect is_in("done", "a")
  })
}

test "options that make no sense are refused" with scenarios {
  with_fake_workers(() => {
    for (options, message) in [
      ("--worker ann", "the same name"),
      ("--worker ../cy", "letters, digits"),
      ("--min-wait 11m", "longer than --first-wait"),
      ("--kill-wait 2m", "at most 1m"),
      ("--set-aside-after 1", "--set-aside-after"),
      ("--set-aside-after 3", "fewer workers"),
      ("--slack 0", "--slack"),
      ("--max-length 999ms", "at least 1s"),
      ("--max-length 0s", "at least 1s"),
      ("--max-length long", "--max-length"),
    ] {
      refusal = run_command("{two_workers} {options}")
      expect refusal.exit_code == 2 and refusal.stderr.contains(message)
    }
  })
}

test "an episode is set aside at the required number of workers, across a restart" with scenarios {
  with_fake_workers(() => {
    trouble = each("stall", "crash")
    deliver("a", "ann:{trouble} bob:{trouble} cy:stall")
    options = "{two_workers} --worker cy --set-aside-after 3 --first-wait 30s"
    first = start_command(options)
    wait(if trouble == "stall" { 80s } else { 10s })
    shut_down(first)
    expect is_in("working", "a")

    second = start_command(options)
    wait(80s)
    expect is_in("set-aside", "a") and not is_in("working", "a")
    expect incident_fields(4, ["kind", "episode"]) == `"episode_set_aside" "a"`
    expect ["ann", "bob", "cy"].all(name => incident_fields(4, ["stalls"]).count(name) == 1)
    shut_down(second)
  })
}

test "a waiting episode is set aside once --set-aside-after is lowered" with scenarios {
  with_fake_workers(() => {
    deliver("a", "ann:crash bob:crash")
    retire("cy")
    first = start_command("{two_workers} --worker cy --set-aside-after 3")
    wait(10s)
    expect logged(first, "a is waiting for a worker")
    shut_down(first)

    _ = start_command(two_workers)
    wait(5s)
    expect is_in("set-aside", "a")
    expect incident_fields(3, ["kind", "stalls"])
      == `"episode_set_aside" [{"worker":"ann","incident":1},{"worker":"bob","incident":2}]`
  })
}

// What an earlier run, with any options, left of a worker.
data Past { has_stalled: Bool, is_retired: Bool }

test "a bad episode is set aside just if it's there and enough workers are in service" (
  pasts: [Past; 3],
  needs_all: Bool,
  is_there: Bool,
) with scenarios {
  with_fake_workers(() => {
    var stalled = List<(Text, Int)>()
    for index, name in ["ann", "bob", "cy"] {
      if pasts[index].has_stalled { stalled.push((name, index + 1)) }
      if pasts[index].is_retired { retire(name) }
    }

    leave_state(stalls: [("a", stalled)])
    if is_there { leave_begun("a", "ann:crash bob:crash cy:crash") }
    needed = if needs_all { 3 } else { 2 }
    watchdog = start_command("{two_workers} --worker cy --set-aside-after {needed}")
    wait(10s)
    is_due = is_there and pasts.count(past => not past.is_retired) >= needed
    expect is_in("set-aside", "a") == is_due and logged(watchdog, "a is set aside") == is_due
  })
}

test "an episode that's put back gets a clean record" with scenarios {
  with_fake_workers(() => {
    deliver("a", "ann:crash bob:crash")
    watchdog = start_command(two_workers)
    wait(5s)
    expect is_in("set-aside", "a")
    remove_file("show/set-aside/a")
    deliver("a", "ann:crash")
    wait(15s)
    expect is_in("done", "a") and not is_in("set-aside", "a")
    shut_down(watchdog)
  })
}

test "two bad workers don't get good episodes set aside while a good one is busy" with scenarios {
  with_fake_workers(() => {
    episodes = ["a", "b", "c", "d", "e"]
    for episode in episodes { deliver(episode, "ann:crash bob:crash") }
    watchdog = start_command("{two_workers} --worker cy")
    wait(1m)
    expect episodes.all(episode => is_in("done", episode))
    shut_down(watchdog)
  })
}

test "two bad workers don't take each other's retries after a restart" with scenarios {
  with_fake_workers(() => {
    for episode in ["a", "b", "c"] { deliver(episode, "ann:crash bob:crash") }
    first = start_command("{two_workers} --worker cy")
    wait(5s)
    shut_down(first)
    _ = start_command("{two_workers} --worker cy")
    wait(1m)
    expect ["a", "b", "c"].all(episode => is_in("done", episode))
  })
}

table Turn     | script: Str {
  finishes     | ""
  crashes      | "ann:crash"
  stalls       | "ann:stall"
  crashes_idle | "ann:quit"
}

type Turns = List<Turn> where it.size <= 3

test "after any restart, a worker may take a retry just if its last turn went well" (
  turns: Turns,
  interruption: Interruption,
  is_busy: Bool,
) with scenarios {
  set_time_limit(120s)
  with_fake_workers(() => {
    options = "{two_workers} --worker cy --min-wait 1s --first-wait 6s --diagnostics-wait 1s"
    for name in ["bob", "cy"] { retire(name) }
    first = start_command(options)
    for index, turn in turns {
      deliver("{index}", turn.script)
      wait(15s)
      remove_file("show/working/{index}")
    }

    if is_busy { deliver("last") }
    wait(8s)
    end_run(first, interruption)

    // Bob crashes on an episode before ann is ready, and cy is doing well but isn't ready.
    for path in ["working/last", "retired/bob", "retired/cy"] { remove_file("show/{path}") }
    deliver("retry", "bob:crash")
    Exec.register("encoder", exec.Script { steps: [:sleep(2s), :stdout("ready\n"), :sleep(1h)] }, [
      "ann",
    ])
    Exec.register("encoder", exec.Script { steps: [:sleep(1h)] }, ["cy"])
    second = start_command(options)
    wait(5s)
    expect logged(second, "bob stalled on retry")
    expect logged(second, "ann: given retry") == (turns.last() is none | some(:finishes))
  })
}

test "a state.json from before has every worker doing well" with scenarios {
  with_fake_workers(() => {
    leave_state(stalls: [("a", [("bob", 1)]), ("b", [("ann", 2)])], chores: [], last_incident: 2)
    for episode in ["a", "b"] { leave_begun(episode) }
    Exec.register("encoder", exec.Script { steps: [:sleep(1h)] }, ["cy"])
    watchdog = start_command("{two_workers} --worker cy")
    wait(2s)
    expect logged(watchdog, "ann: given a") and logged(watchdog, "bob: given b")
  })
}

test "a worker is retired for stalls that others finish, until it's reinstated" with scenarios {
  with_fake_workers(() => {
    for episode in ["a", "b"] { deliver(episode, "ann:stall") }
    options = "{two_workers} --worker cy --retire-after 2 --first-wait 10s --min-wait 1s"
    for name in ["bob", "cy"] { retire(name) }
    first = start_command(options)
    wait(1m)
    expect first.stderr().count("a is waiting for a worker") == 1 and not is_in("retired", "ann")

    reinstate("bob")
    wait(15s)
    expect incident_fields(3, ["kind", "worker"]) == `"worker_blamed" "ann"`
    expect not is_in("retired", "ann")
    wait(10s)
    expect incident_fields(5, ["kind", "worker"]) == `"worker_retired" "ann"`
    expect is_in("retired", "ann") and is_in("done", "a") and is_in("done", "b")
    shut_down(first)

    for episode in ["c", "d", "e"] { deliver(episode) }
    second = start_command(options)
    wait(5s)
    expect not logged(second, "ann: given")
    reinstate("ann")
    wait(3s)
    expect logged(second, "ann: given d")
    shut_down(second)
  })
}

test "every worker that stalled on an episode is blamed when another finishes it" with scenarios {
  with_fake_workers(() => {
    deliver("a", "ann:crash bob:crash")
    retire("cy")
    _ = start_command("{two_workers} --worker cy --set-aside-after 3 --retire-after 1")
    wait(5s)
    reinstate("cy")
    wait(15s)
    expect is_in("done", "a") and is_in("retired", "ann") and is_in("retired", "bob")
  })
}

test "a worker that's retired by hand gives up its episode without blame" with scenarios {
  with_fake_workers(() => {
    for episode in ["a", "b"] { deliver(episode) }
    watchdog = start_command(two_workers)
    wait(3s)
    retire("ann")
    wait(20s)
    expect logged(watchdog, "bob: finished a") and logged(watchdog, "bob: finished b")
    expect incident_fields(1, []) == "no record"
    shut_down(watchdog)
  })
}

test "two workers that finish each other's episodes at once aren't both retired" with scenarios {
  with_fake_workers(() => {
    leave_state(stalls: [("a", [("ann", 1)]), ("b", [("bob", 2)])])
    for episode in ["a", "b"] { leave_begun(episode) }
    watchdog = start_command("{two_workers} --retire-after 1")
    wait(5s)
    watchdog.signal(:stop)
    wait(10s)
    watchdog.signal(:cont)
    wait(5s)
    expect is_in("done", "a") and is_in("done", "b")
    expect is_in("retired", "ann") != is_in("retired", "bob")
    shut_down(watchdog)
  })
}

test "an episode that replaces one removed by hand doesn't inherit its stalls" with scenarios {
  with_fake_workers(() => {
    leave_state(stalls: [("a", [("ann", 1)])])
    deliver("a", "bob:crash")
    watchdog = start_command(two_workers)
    wait(15s)
    expect is_in("done", "a") and not logged(watchdog, "is blamed")
    shut_down(watchdog)
  })
}

test "a stall is recorded but not counted if its worker is retired meanwhile" with scenarios {
  with_fake_workers(() => {
    Exec.register("encoder", stubborn(), ["ann"])
    deliver("a")
    _ = start_ann_alone("{two_workers} --first-wait 30s")
    wait(40s)
    retire("ann")
    reinstate("bob")
    wait(20s)
    expect incident_fields(1, ["kind", "worker", "episode"]) == `"stall" "ann" "a"`
    expect is_in("done", "a") and incident_fields(2, []) == "no record"
  })
}

test "a process that won't die holds up its worker and its episode" with scenarios {
  with_fake_workers(() => {
    deliver("a", "ann:crash")
    watchdog = start_command(two_workers)
    wait(250ms)
    for _ in 0..200 { Exec.adopted.answer_next(:ok([7000])) }
    wait(30s)
    deliver("b")
    wait(15s)
    expect watchdog.stderr().count("waiting for stray process 7000") == 1
    expect is_in("done", "b") and not logged(watchdog, "bob: given a") and Exec.calls.size == 2
    wait(4m)
    expect is_in("done", "a") and Exec.calls.size == 3
    shut_down(watchdog)
  })
}

// When a process that the watchdog didn't start became its child.
table Arrival {
  before_the_start
  before_a_crash
  before_the_shutdown
}

test "it kills the children that came while workers ran, and no others" (arrivals: [Arrival; 3])
    with scenarios {
  with_fake_workers(() => {
    deliver("a", "ann:crash")
    Exec.orphans.append(orphans_at(:before_the_start, arrivals))
    watchdog = start_command(two_workers)
    wait(250ms)
    Exec.orphans.append(orphans_at(:before_a_crash, arrivals))
    wait(15s)
    expect is_in("done", "a") and Exec.calls.size == 3
    Exec.orphans.append(orphans_at(:before_the_shutdown, arrivals))
    shut_down(watchdog)
    for index, arrival in arrivals {
      is_running = Exec.orphans.any(each => each.pid == 7000 + index and each.is_running)
      expect is_running == (arrival is :before_the_start)
    }
  })
}

fn orphans_at(now: Arrival, arrivals: [Arrival]) -> List<exec.Orphan> {
  var orphans = List<exec.Orphan>()
  for index, arrival in arrivals {
    if arrival == now {
      orphans.push(exec.Orphan { pid: 7000 + index, is_running: true })
    }
  }

  orphans
}

test "a worker that never becomes ready is given no episode, and is replaced" with scenarios {
  with_fake_workers(() => {
    Exec.register("encoder", exec.Script { steps: [:sleep(24h)], ignores_signals: true }, ["ann"])
    deliver("a")
    watchdog = start_command("{two_workers} --first-wait 30s")
    wait(50s)
    expect incident_fields(1, ["worker", "ending"]) == `"ann" "ended by signal 9"`
    expect Exec.signals == [:usr1, :int, :cont, :kill] and Exec.calls.size == 3
    expect is_in("done", "a") and not logged(watchdog, "ann: given")
    shut_down(watchdog)
  })
}

test "a worker program that can't start gets no episode blamed" with scenarios {
  with_fake_workers(() => {
    Exec.register("encoder", exec.Script { steps: [:stderr("no licence\n")], code: 1 })
    deliver("a")
    watchdog = start_command(two_workers)
    wait(3m)
    expect is_in("inbox", "a") and incident_fields(1, []) == "no record"
    expect logged(watchdog, "no licence") and Exec.calls.size == 14
    shut_down(watchdog)
  })
}

test "a run starts failing workers at once, and their restart delays begin afresh" with scenarios {
  with_fake_workers(() => {
    Exec.register("encoder", exec.Script { code: 1 })
    first = start_command(two_workers)
    wait(3m)
    shut_down(first)
    earlier = Exec.calls.size
    _ = start_command(two_workers)
    wait(800ms)
    expect Exec.calls.size == earlier + 4
  })
}

test "a stuck worker is asked, interrupted and killed at the times that were set" with scenarios {
  with_fake_workers(() => {
    Exec.register("encoder", stubborn())
    deliver("a")
    _ = start_ann_alone(
      "{two_workers} --min-wait 1s --first-wait 20s --diagnostics-wait 7s --kill-wait 13s"
    )
    wait(19.5s)
    expect Exec.signals.is_empty()
    wait(1s)
    expect Exec.signals == [:usr1] and Exec.signal(_, :usr1, false) called
    wait(6s)
    expect Exec.signals == [:usr1]
    wait(1s)
    expect Exec.signals == [:usr1, :int, :cont]
    wait(12s)
    expect Exec.signals == [:usr1, :int, :cont]
    wait(1s)
    expect Exec.signals == [:usr1, :int, :cont, :kill]
  })
}

test "a worker that never reports is stopped while another is idle" with scenarios {
  with_fake_workers(() => {
    Exec.register_once("encoder", stubborn(), ["ann"])
    deliver("a")
    watchdog = start_command("{two_workers} --first-wait 30s")
    wait(1m)
    expect incident_fields(1, ["worker", "cause", "episode"]) == `"ann" "stuck" "a"`
    expect logged(watchdog, "bob: finished a")
  })
}

test "a watchdog that has to exit gives its workers the whole kill wait" with scenarios {
  with_fake_workers(() => {
    Exec.register("encoder", stubborn())
    deliver("a")
    watchdog = start_ann_alone("{two_workers} --kill-wait 1m")
    wait(5s)
    is_signaled = each(true, false)
    if is_signaled {
      watchdog.signal(:term)
    } else {
      main_host().edit_disk(disk => disk.denied.push("show/retired"))
    }

    wait(58s)
    expect Exec.signals == [:int, :cont]
    expect watchdog.wait_for_exit(5s) == if is_signaled { 143 } else { 1 }
    expect Exec.signals == [:int, :cont, :kill]
    expect is_in("working", "a") and incident_fields(1, []) == "no record"
  })
}

// The simulated clock starts just after 09:00 on 2027-03-01.
test "blame lasts for --forgive-after from its date, even one in the future" with scenarios {
  (blamed_at, is_retired) = each(
    ("2027-03-01T06:59:00Z", false),
    ("2027-03-01T07:10:00Z", true),
    ("2099-01-01T00:00:00Z", true),
  )

  with_fake_workers(() => {
    strike = SavedStrike { episode: "z", incident: 1, finished_by: "bob", at: blamed_at }
    leave_state(stalls: [("a", [("ann", 2)])], strikes: [("ann", [strike])])
    leave_begun("a")
    watchdog = start_command("{two_workers} --retire-after 2 --forgive-after 2h")
    wait(15s)
    expect logged(watchdog, "ann is blamed") and is_in("retired", "ann") == is_retired
  })
}
