// Workers that are retired by hand, on a simulated machine with the workers of fake_worker.tests.
import server/scenarios { HostProcess, read_file, start_command, wait, write_file }
import ./fake_worker
import ./main as watchdog

const common = "--folder show --run encoder --min-wait 1s --first-wait 5s --diagnostics-wait 1s"

fn with_machine(scene: fn()) {
  scenarios.run(watchdog.main, autostart: false, other_programs: _ => fake_worker.main(), scene)
}

fn retire(worker: Str) { write_file("show/retired/{worker}", "") }

fn is_in(folder: Str, name: Str) -> Bool { read_file("show/{folder}/{name}") is not none }

fn logged(run: HostProcess, text: Str) -> Bool { run.stderr().contains(text) }

// Returns as soon as the log has this text.
fn wait_for_log(run: HostProcess, text: Str) {
  for _ in 0..200 {
    if not logged(run, text) { wait(50ms) }
  }

  expect logged(run, text)
}

// Returns what has been logged for each record that isn't a stall's.
fn verdicts(run: HostProcess) -> List<Text> {
  run.stderr().lines().filter_map(line => {
    (_, some(summary)) = (try line.strip_prefix("incident ")).cut_text(": ") else return none
    if summary.contains(" stalled on ") { none } else { copy summary }
  })
}

test "a worker that crashes just after it's retired doesn't get its episode set aside"
    with scenarios {
  with_machine(() => {
    write_file("show/inbox/a", "ann:crash bob:crash")
    run = start_command("{common} --worker ann --worker bob --worker cy")
    wait_for_log(run, "bob: given a")
    wait(250ms)
    retire("bob")
    wait(15s)
    expect logged(run, "cy: finished a") and verdicts(run) == ["worker ann is blamed for a"]
  })
}

test "a worker that finishes just after it's retired blames nobody" with scenarios {
  with_machine(() => {
    write_file("show/inbox/a", "ann:crash")
    run = start_command("{common} --worker ann --worker bob --retire-after 1")
    wait_for_log(run, "bob: given a")
    wait(9.9s)
    retire("bob")
    wait(5s)
    expect logged(run, "bob: finished a") and is_in("done", "a")
    expect verdicts(run).is_empty() and not is_in("retired", "ann")
  })
}
