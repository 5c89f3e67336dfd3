// How long a worker that keeps failing waits to be started again.
import exec
import server/scenarios { HostProcess, remove_file, start_command, wait }
import ./helpers/machine {
  deliver, quick, set_service, shut_down, start_ann_alone, two_with_canary, two_workers,
  with_fake_workers, with_service,
}
import ./helpers/results { given_to, incident_fields, incidents, is_in, logged }

test "a worker program that can't start gets no episode blamed" with scenarios {
  with_fake_workers(() => {
    Exec.register("encoder", exec.Script { steps: [:stderr("no licence\n")], code: 1 })
    deliver("a")
    watchdog = start_command(two_workers)
    wait(3m)
    expect is_in("inbox", "a") and incident_fields(1, []) == "no record"
    expect logged(watchdog, "no licence") and Exec.calls.size == 14
    shut_down(watchdog)
  })
}

test "a run starts failing workers at once, and their restart delays begin afresh" with scenarios {
  with_fake_workers(() => {
    Exec.register("encoder", exec.Script { code: 1 })
    first = start_command(two_workers)
    wait(3m)
    shut_down(first)
    earlier = Exec.calls.size
    _ = start_command(two_workers)
    wait(800ms)
    expect Exec.calls.size == earlier + 4
  })
}

test "finishing the canary takes back the failures before `ready` while it was owed"
    with scenarios {
  with_service(() => {
    for _ in 0..4 {
      Exec.register_once("encoder", exec.Script { code: 1 }, ["ann"])
    }

    deliver("a", "ann:crash")
    run = start_ann_alone("{two_with_canary} {quick}")

    // It waits 1s, 5s and 15s, does the canary and crashes. Only the first of those four failures
    // still counts, so it then waits 1s and not a minute.
    wait(32.3s)
    expect given_to("ann", run) == [".canary-ann.wav", "a"]
    wait(700ms)
    expect given_to("ann", run) == [".canary-ann.wav", "a", ".canary-ann.wav"]
  })
}

test "a canary that passes doesn't speed up an outage that it can't see" with scenarios {
  with_service(() => {
    for number in 1..=20 { deliver("{number}", "ann:crash") }
    run = start_ann_alone("{two_with_canary} {quick}")

    // Each canary takes ten seconds. The fifth crash comes at 64s, and is followed by a minute.
    wait(2m)
    expect given_to("ann", run).filter(name => name != ".canary-ann.wav").size == 5
  })
}

test "the canary takes back a failure on it, and not the one that it followed" with scenarios {
  with_service(() => {
    set_service("ann:crash")
    deliver("a", "ann:crash")
    run = start_ann_alone("{two_with_canary} {quick}")
    wait(1.5s)
    set_service("")

    // It crashes on the episode again at 12.5s. That's the second failure to count, so it waits 1s.
    wait(11.5s)
    expect incidents(run).last() == "worker ann stalled on a (crashed)" and Exec.calls.size == 3
    wait(1s)
    expect Exec.calls.size == 4
  })
}

// How a worker's next try goes, whether that's at an episode or at the canary.
table Outcome | script: Str {
  finishes    | ""
  crashes     | "ann:crash"
}

// What a worker has been through in this run.
data Try { is_canary: Bool, outcome: Outcome }

// By NOTES.md, the restart delay after the last of these tries, which crashed.
fn delay_after(tries: [Try]) -> Duration {
  var counted = 0
  for at, each in tries {
    is_taken_back = tries[at..].any(
      later => later.outcome is :finishes and (each.is_canary or not later.is_canary)
    )
    if not is_taken_back and each.outcome is :crashes { counted += 1 }
  }

  [0s, 1s, 5s, 15s].get(counted - 1) else 1m
}

fn count_tries(run: HostProcess) -> Int {
  run.stderr().count("ann: finished") + run.stderr().count("ann: exited")
}

test "each restart is delayed by the failures that no finish has taken back" (
  outcomes: [Outcome; 9],
) with scenarios {
  set_time_limit(120s)
  with_service(() => {
    run = start_ann_alone("{two_with_canary} {quick}")
    var tries = List<Try>()
    for at, outcome in outcomes {
      // The canary may follow a crash on an episode at once, so it's set up beforehand.
      next_script = outcomes.get(at + 1)?.script else ""
      is_canary = tries.last()?.outcome is some(:crashes)
      if not is_canary {
        set_service(next_script)
        deliver("{at}", outcome.script)
      }

      for _ in 0..120 {
        if count_tries(run) == at { wait(100ms) }
      }

      expect count_tries(run) == at + 1
      if is_canary { set_service(next_script) }
      tries.push(Try { is_canary, outcome })
      if outcome is :finishes { continue }

      // Otherwise a suspension would let it take this episode again.
      remove_file("show/working/{at}")
      restarts = tries.count(each => each.outcome is :crashes)
      if delay_after(tries) > 0s {
        wait(delay_after(tries) - 200ms)
        expect Exec.calls.size == restarts
      }

      wait(300ms)
      expect Exec.calls.size == restarts + 1
    }
  })
}
