// A worker for the simulated machine that does just what each episode's file says. The functions
// that return Text write the parts of such a script.
import io
import sockets
import tasks

pub fn say(stage: Str, position: Int, length: Int) -> Text {
  "progress {stage} {position} {length}\n"
}

pub fn sleep(time: Duration) -> Text { "sleep {time.ms()}\n" }

pub fn announce_pause(time: Duration) -> Text { "pause {time.float_seconds()}\n" }

// Prints the line without the episode's name after it.
pub fn print(line: Str) -> Text { "print {line}\n" }

pub fn crash() -> Text { "crash\n" }

// Reports every 30 seconds of sound, from the start to the end.
pub fn steady(stage: Str, length: Int, gap: Duration = 0s) -> Text {
  var script = say(stage, 0, length)
  for position in 30..=length by 30 { script.add(sleep(gap) + say(stage, position, length)) }
  script
}

pub fn main() -> u8 {
  [_, folder] = Env.args() else panic("expected a name and a folder")
  sockets.receive_signals([:usr1], _ => work("{folder}") catch _ { 1 })
}

fn work(folder: Path) -> u8 {
  io.write_stdout("ready\n")
  var input = io.stdin()
  while input.read_line() is some(line) {
    episode = line.utf8_lossy()
    script = io.read_text("{folder}/{episode}")
    for step in script.lines() {
      if step.strip_prefix("sleep ")?.to_int() is some(ms) {
        if ms > 0 and tasks.sleep(1ms * ms) is not :woke { return 1 }
      } else if step.strip_prefix("print ") is some(whole) {
        io.write_stdout("{whole}\n")
      } else if step == "crash" {
        return 1
      } else {
        io.write_stdout("{step} {episode}\n")
      }
    }

    io.write_stdout("done {episode}\nready\n")
  }

  0
}
