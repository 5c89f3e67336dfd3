// Runs the real main on a simulated machine, and does what an operator would. The watchdog's folder
// is show/.
import exec
import server/scenarios { HostProcess, power_loss, remove_file, start_command, write_file }
import /src/main as watchdog
import ./fake_worker
import ./scripted_worker

pub const folder_and_program = "--folder show --run encoder"
pub const two_workers = "{folder_and_program} --worker ann --worker bob"
pub const two_with_canary = "{two_workers} --canary tone.wav"

// These suit the fake workers, which report twice a second.
pub const quick = "--min-wait 1s --first-wait 5s --diagnostics-wait 1s"

// These suit the scripted workers, and leave --first-wait to the test.
pub const short_waits = "--min-wait 300ms --diagnostics-wait 100ms --kill-wait 1s"

pub fn with_fake_workers(scene: fn()) {
  scenarios.run(watchdog.main, autostart: false, other_programs: _ => fake_worker.main(), scene)
}

pub fn with_scripted_workers(scene: fn()) {
  scenarios.run(watchdog.main, autostart: false, other_programs: _ => scripted_worker.main(), scene)
}

// The fake workers share a service, which is up. The canary, tone.wav, needs it, and takes ten
// seconds as any episode does.
pub fn with_service(scene: fn()) {
  with_fake_workers(() => {
    write_file("tone.wav", "shared")
    set_service("")
    scene()
  })
}

// Says how the workers treat the canary, and any episode that needs the shared service.
pub fn set_service(script: Str) { write_file("service", script) }

// An episode's file says how the workers treat it.
pub fn deliver(episode: Str, script: Str = "") { write_file("show/inbox/{episode}", script) }

// The episodes are named 1, 2 and so on.
pub fn deliver_numbered(scripts: [Text]) {
  for index, script in scripts { deliver("{index + 1}", script) }
}

// Leaves an episode in working/, as an earlier run would have.
pub fn leave_begun(episode: Str, script: Str = "") { write_file("show/working/{episode}", script) }

pub fn retire(worker: Str) { write_file("show/retired/{worker}", "") }

pub fn reinstate(worker: Str) { remove_file("show/retired/{worker}") }

// Retires bob first, so that of the two workers only ann is in service.
pub fn start_ann_alone(command: Str) -> HostProcess {
  retire("bob")
  start_command(command)
}

pub fn shut_down(run: HostProcess) {
  run.signal(:term)
  expect run.wait_for_exit(1m) == 143
}

pub table Interruption {
  stop
  kill
  power_failure
}

pub fn end_run(run: HostProcess, how: Interruption) {
  match how {
    :stop => shut_down(run)
    :kill => run.signal(:kill)
    :power_failure => power_loss()
  }
}

// A worker process that takes an episode, never reports, and only ends when it's killed.
pub fn stubborn() -> exec.Script {
  steps: List<exec.ScriptStep> = [:stdout("ready\n"), :stderr("stubborn\n"), :sleep(24h)]
  exec.Script { steps, ignores_signals: true }
}
