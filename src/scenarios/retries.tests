// Which worker may take an episode that another has stalled on.
import exec
import server/scenarios { remove_file, start_command, wait }
import ./helpers/machine {
  Interruption, deliver, end_run, leave_begun, retire, shut_down, two_workers, with_fake_workers,
}
import ./helpers/results { is_in, logged }
import ./helpers/state_file { leave_state }

test "two bad workers don't get good episodes set aside while a good one is busy" with scenarios {
  with_fake_workers(() => {
    episodes = ["a", "b", "c", "d", "e"]
    for episode in episodes { deliver(episode, "ann:crash bob:crash") }
    watchdog = start_command("{two_workers} --worker cy")
    wait(1m)
    expect episodes.all(episode => is_in("done", episode))
    shut_down(watchdog)
  })
}

test "two bad workers don't take each other's retries after a restart" with scenarios {
  with_fake_workers(() => {
    for episode in ["a", "b", "c"] { deliver(episode, "ann:crash bob:crash") }
    first = start_command("{two_workers} --worker cy")
    wait(5s)
    shut_down(first)
    _ = start_command("{two_workers} --worker cy")
    wait(1m)
    expect ["a", "b", "c"].all(episode => is_in("done", episode))
  })
}

table Turn     | script: Str {
  finishes     | ""
  crashes      | "ann:crash"
  stalls       | "ann:stall"
  crashes_idle | "ann:quit"
}

type Turns = List<Turn> where it.size <= 3

test "after any restart, a worker may take a retry just if its last turn went well" (
  turns: Turns,
  interruption: Interruption,
  is_busy: Bool,
) with scenarios {
  set_time_limit(120s)
  with_fake_workers(() => {
    options = "{two_workers} --worker cy --min-wait 1s --first-wait 6s --diagnostics-wait 1s"
    for name in ["bob", "cy"] { retire(name) }
    first = start_command(options)
    for index, turn in turns {
      deliver("{index}", turn.script)
      wait(15s)
      remove_file("show/working/{index}")
    }

    if is_busy { deliver("last") }
    wait(8s)
    end_run(first, interruption)

    // Bob crashes on an episode before ann is ready, and cy is doing well but isn't ready.
    for path in ["working/last", "retired/bob", "retired/cy"] { remove_file("show/{path}") }
    deliver("retry", "bob:crash")
    Exec.register("encoder", exec.Script { steps: [:sleep(2s), :stdout("ready\n"), :sleep(1h)] }, [
      "ann",
    ])
    Exec.register("encoder", exec.Script { steps: [:sleep(1h)] }, ["cy"])
    second = start_command(options)
    wait(5s)
    expect logged(second, "bob stalled on retry")
    expect logged(second, "ann: given retry") == (turns.last() is none | some(:finishes))
  })
}

test "a state.json from before has every worker doing well" with scenarios {
  with_fake_workers(() => {
    leave_state(stalls: [("a", [("bob", 1)]), ("b", [("ann", 2)])], chores: [], last_incident: 2)
    for episode in ["a", "b"] { leave_begun(episode) }
    Exec.register("encoder", exec.Script { steps: [:sleep(1h)] }, ["cy"])
    watchdog = start_command("{two_workers} --worker cy")
    wait(2s)
    expect logged(watchdog, "ann: given a") and logged(watchdog, "bob: given b")
  })
}
