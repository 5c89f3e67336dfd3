// How workers are started and stopped, and what becomes of their child processes.
import exec
import server/scenarios { main_host, start_command, wait }
import ./helpers/machine {
  deliver, shut_down, start_ann_alone, stubborn, two_workers, with_fake_workers,
}
import ./helpers/results { incident_fields, incident_record, is_in, logged }
import ./helpers/state_file { SavedSample, leave_state }

test "a stuck worker is replaced by the learned speed, and a slow one isn't" with scenarios {
  with_fake_workers(() => {
    for episode in ["a", "b", "c", "d"] { deliver(episode) }
    watchdog = start_command("{two_workers} --min-wait 1s")
    wait(25s)
    deliver("e", "ann:stall")
    deliver("f", "bob:crawl")
    wait(20s)
    expect logged(watchdog, "ann: stuck") and not logged(watchdog, "bob: not advancing")
    wait(3m)
    expect is_in("done", "f") and not logged(watchdog, "bob: not advancing")
    expect watchdog.stderr().count("slow") == 1 and logged(watchdog, "bob: slow, but still")
    shut_down(watchdog)
  })
}

test "a worker that's slow by a saved speed is logged, and gets no record" with scenarios {
  with_fake_workers(() => {
    sample = SavedSample { took: 1, length: 600, longest_step: 60, longest_pause: 0 }
    leave_state(samples: [("encode", List.filled(3, sample))])
    deliver("a")
    watchdog = start_command("{two_workers} --min-wait 1s")
    wait(15s)
    expect logged(watchdog, "ann: slow, but still advancing")
    expect is_in("done", "a") and incident_record(1) is none
  })
}

test "a stuck worker is asked, interrupted and killed at the times that were set" with scenarios {
  with_fake_workers(() => {
    Exec.register("encoder", stubborn())
    deliver("a")
    _ = start_ann_alone(
      "{two_workers} --min-wait 1s --first-wait 20s --diagnostics-wait 7s --kill-wait 13s"
    )
    wait(19.5s)
    expect Exec.signals.is_empty()
    wait(1s)
    expect Exec.signals == [:usr1] and Exec.signal(_, :usr1, false) called
    wait(6s)
    expect Exec.signals == [:usr1]
    wait(1s)
    expect Exec.signals == [:usr1, :int, :cont]
    wait(12s)
    expect Exec.signals == [:usr1, :int, :cont]
    wait(1s)
    expect Exec.signals == [:usr1, :int, :cont, :kill]
  })
}

test "a worker that never reports is stopped while another is idle" with scenarios {
  with_fake_workers(() => {
    Exec.register_once("encoder", stubborn(), ["ann"])
    deliver("a")
    watchdog = start_command("{two_workers} --first-wait 30s")
    wait(1m)
    expect incident_fields(1, ["worker", "cause", "episode"]) == `"ann" "stuck" "a"`
    expect logged(watchdog, "bob: finished a")
  })
}

test "a worker that never becomes ready is given no episode, and is replaced" with scenarios {
  with_fake_workers(() => {
    Exec.register("encoder", exec.Script { steps: [:sleep(24h)], ignores_signals: true }, ["ann"])
    deliver("a")
    watchdog = start_command("{two_workers} --first-wait 30s")
    wait(50s)
    expect incident_fields(1, ["worker", "ending"]) == `"ann" "ended by signal 9"`
    expect Exec.signals == [:usr1, :int, :cont, :kill] and Exec.calls.size == 3
    expect is_in("done", "a") and not logged(watchdog, "ann: given")
    shut_down(watchdog)
  })
}

test "a watchdog that has to exit gives its workers the whole kill wait" with scenarios {
  with_fake_workers(() => {
    Exec.register("encoder", stubborn())
    deliver("a")
    watchdog = start_ann_alone("{two_workers} --kill-wait 1m")
    wait(5s)
    is_signaled = each(true, false)
    if is_signaled {
      watchdog.signal(:term)
    } else {
      main_host().edit_disk(disk => disk.denied.push("show/retired"))
    }

    wait(58s)
    expect Exec.signals == [:int, :cont]
    expect watchdog.wait_for_exit(5s) == if is_signaled { 143 } else { 1 }
    expect Exec.signals == [:int, :cont, :kill]
    expect is_in("working", "a") and incident_fields(1, []) == "no record"
  })
}

test "a process that won't die holds up its worker and its episode" with scenarios {
  with_fake_workers(() => {
    deliver("a", "ann:crash")
    watchdog = start_command(two_workers)
    wait(250ms)
    for _ in 0..200 { Exec.adopted.answer_next(:ok([7000])) }
    wait(30s)
    deliver("b")
    wait(15s)
    expect watchdog.stderr().count("waiting for stray process 7000") == 1
    expect is_in("done", "b") and not logged(watchdog, "bob: given a") and Exec.calls.size == 2
    wait(4m)
    expect is_in("done", "a") and Exec.calls.size == 3
    shut_down(watchdog)
  })
}

// When a process that the watchdog didn't start became its child.
table Arrival {
  before_the_start
  before_a_crash
  before_the_shutdown
}

test "it kills the children that came while workers ran, and no others" (arrivals: [Arrival; 3])
    with scenarios {
  with_fake_workers(() => {
    deliver("a", "ann:crash")
    Exec.orphans.append(orphans_at(:before_the_start, arrivals))
    watchdog = start_command(two_workers)
    wait(250ms)
    Exec.orphans.append(orphans_at(:before_a_crash, arrivals))
    wait(15s)
    expect is_in("done", "a") and Exec.calls.size == 3
    Exec.orphans.append(orphans_at(:before_the_shutdown, arrivals))
    shut_down(watchdog)
    for index, arrival in arrivals {
      is_running = Exec.orphans.any(each => each.pid == 7000 + index and each.is_running)
      expect is_running == (arrival is :before_the_start)
    }
  })
}

fn orphans_at(now: Arrival, arrivals: [Arrival]) -> List<exec.Orphan> {
  var orphans = List<exec.Orphan>()
  for index, arrival in arrivals {
    if arrival == now {
      orphans.push(exec.Orphan { pid: 7000 + index, is_running: true })
    }
  }

  orphans
}
