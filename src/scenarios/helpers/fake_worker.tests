// A worker for the simulated machine. Each episode is ten minutes long and takes it ten seconds,
// unless the episode's file has a word for this worker, such as ann:stall, ann:crash or ann:crawl.
// With ann:quit, it crashes a second after it has finished. If the file has the word shared, the
// words in the file named service apply too, so a test can begin and end an outage.
import io
import sockets
import tasks

pub fn main() -> u8 {
  [name, folder] = Env.args() else panic("expected a name and a folder")
  sockets.receive_signals(
    [:usr1],
    signals => tasks.cancel_when(
      () => work(name, "{folder}") catch _ { 1 },
      () => while signals.next() is not none { io.print_error("waiting for the codec") },
    ),
  )
}

fn work(name: Str, folder: Path) -> u8 {
  io.write_stdout("ready\n")
  var input = io.stdin()
  while input.read_line() is some(line) {
    episode = line.utf8_lossy()
    var script = io.read_text("{folder}/{episode}")
    if script.contains("shared") { script.add(io.read_text("service")) }
    step = if script.contains("{name}:crawl") { 5 } else { 30 }
    for position in 0..600 by step {
      loop {
        io.write_stdout("progress encode {position} 600 {episode}\n")
        if tasks.sleep(if step == 5 { 1s } else { 500ms }) is not :woke { return 1 }
        if position < 60 or not script.contains("{name}:stall") { break }
      }

      if script.contains("{name}:crash") {
        io.print_error("bad frame")
        return 3
      }
    }

    io.write_stdout("done {episode}\nready\n")
    if script.contains("{name}:quit") {
      _ = tasks.sleep(1s)
      return 3
    }
  }

  0
}
