// Runs with a canary, on a simulated machine with the workers of fake_worker.tests.
import file_details
import server/scenarios { main_host, read_file, run_command, start_command, wait, write_file }
import ./fake_worker
import ./main as watchdog

const without_canary = "--folder show --run encoder --worker ann --worker bob"
const two_workers = "{without_canary} --canary tone.wav"

// The canary is as long as any episode, and so takes ten seconds.
fn with_machine(scene: fn()) {
  scenarios.run(watchdog.main, autostart: false, other_programs: _ => fake_worker.main(), () => {
    write_file("tone.wav", "tone")
    scene()
  })
}

fn deliver(episode: Str, script: Str = "") { write_file("show/inbox/{episode}", script) }

fn is_in(folder: Str, episode: Str) -> Bool { read_file("show/{folder}/{episode}") is not none }

test "a canary that isn't a readable file, or might be moved, is refused" with scenarios {
  with_machine(() => {
    deliver("a")
    for path in ["album/track", "secret", "show/working/b"] { write_file(path, "") }
    main_host().edit_disk(disk => disk.denied.push("secret"))
    for file in ["missing", "album", "secret", "show/inbox/a", "show/working/b"] {
      refusal = run_command("{without_canary} --canary {file}")
      expect refusal.exit_code == 2 and refusal.stderr.contains("--canary")
    }

    expect is_in("inbox", "a") and read_file("show/state.json") is none
  })
}

test "a canary may be a link, or a finished episode" with scenarios {
  with_machine(() => {
    deliver("a")
    write_file("show/done/good", "")
    file_details.make_symlink("tone.wav", "link")
    _ = start_command("{without_canary} --canary {each("link", "show/done/good")}")
    wait(15s)
    expect is_in("done", "a")
  })
}
