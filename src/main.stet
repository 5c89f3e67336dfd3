// watchdog --folder FOLDER --run PROGRAM --worker NAME --worker NAME... [OPTIONS]
import cli
import exec
import io
import sockets
import ./blame { Limits, StrikeCount, WorkerCount }
import ./canary { Canary }
import ./folders { Folders }
import ./speeds { Patience, Slack }
import ./state { State }
import ./storage
import ./supervisor { Config }
import ./worker { Timing }

// A file is removed only if it has just been found under another name too, or is a copy of the
// canary. A power failure can't undo a save or a move.
claim before io.remove(removed, _) {
  last io.is_same_file returned true
    or (last Folders.copy_file returned path and identical(path, removed))
}

claim before io.save(_, _, durable: is_durable) { is_durable }
claim before io.rename(_, _, durable: is_durable) { is_durable }
claim before io.rename_new(_, _, durable: is_durable) { is_durable }

// A link or a folder isn't taken for an episode, whatever had that name when it was listed.
claim before io.rename_new(upload, _) {
  any io.stat_no_follow(path) returned some(found) {
    identical(path, upload) and found.kind is :file
  }
}

claim before io.is_same_file(first, second) {
  every compared in [first, second] {
    any io.stat_no_follow(path) returned some(found) {
      identical(path, compared) and found.kind is :file
    }
  }
}

// Each change to the folder has one way in.
claim never uses files except [
  files.read,
  exec.start,
  Folders.create,
  io.lock,
  supervisor.lock_out_earlier_workers,
  Folders.admit,
  Folders.sync_moves,
  Folders.finish_admissions,
  Folders.put_copy,
  Folders.remove_copies,
  storage.commit,
]

claim never uses State.mark_committed except [storage.commit]

// Hands episodes to audio workers, replaces the workers that get stuck, and finds what's to blame.
data Options {
  folder: cli.File,                  // where to keep inbox/ and the other folders
  run: cli.Setting,                  // the worker program
  workers: List<WorkerName>,         // a worker's name, given once for each worker
  canary: cli.File?,                 // a short, good episode, for a worker to try after it fails
  set_aside_after: WorkerCount = 2,  // how many different workers an episode has to stall on
  retire_after: StrikeCount = 3,     // how many stalls a worker has to be blamed for
  forgive_after: Wait = 24h,         // how long that blame lasts
  slack: Slack = 4,                  // how many times a stage's usual time to wait for an advance
  min_wait: Wait = 30s,              // the shortest wait for an advance
  first_wait: Wait = 10m,            // the wait for an advance where no speed has been learned
  max_length: MaxLength = 6h,        // the longest episode that a wait or a stage allows for
  diagnostics_wait: Wait = 5s,       // the time between asking for diagnostics and interrupting
  kill_wait: KillWait = 10s,         // the time between interrupting and killing
}
  where Set.of(workers).size == workers.size, "two workers have the same name",
    set_aside_after <= workers.size, "there are fewer workers than --set-aside-after",
    min_wait <= first_wait, "--min-wait is longer than --first-wait"

Options is cli.Cli {
  folder as "--folder FOLDER",
  run as "--run PROGRAM",
  workers as "--worker NAME",
  canary as "--canary FILE"
}

type Wait = Duration where it > 0s
type MaxLength = Duration where it >= 1s, "has to be at least 1s"

// The system that tracks a worker's child processes gives them a minute at most.
type KillWait = Duration where 0s < it <= 1m, "has to be more than 0s, and at most 1m"

type WorkerName = Text where is_worker_name(it), "has to be up to 64 letters, digits, - and _"

// A name has to be safe as an argument and as a file's name.
fn is_worker_name(name: Str) -> Bool {
  1 <= name.size <= 64
    and not name.starts_with("-")
    and name.bytes.all(byte => byte.is_letter() or byte.is_digit() or byte is '-' | '_')
}

fn Options.config(self, take chosen_canary: Canary?) -> Config {
  patience = Patience {
    min_wait: @min_wait,
    first_wait: @first_wait,
    slack: @slack,
    max_length: @max_length,
  }

  Config {
    program: @run.setting(),
    workers: @workers.map(name => Text(name)),
    timing: Timing { patience, diagnostics_wait: @diagnostics_wait },
    kill_wait: @kill_wait,
    canary: chosen_canary,
    limits: Limits {
      set_aside_after: @set_aside_after,
      retire_after: @retire_after,
      forgive_after: @forgive_after,
    },
  }
}

fn serve(top: Path, config: Config) -> u8 {
  layout = Folders.create(top)
  _lock = io.lock(layout.lock_file(), 0s) catch io.Error { reason: :busy, .. } {
    return io.report(1, "watchdog: another watchdog is using {top.display()}")
  }

  supervisor.run(layout, config)
  0
}

fn main() -> u8 {
  options = cli.read<Options>("watchdog") catch e { return cli.report(e) }

  // Later failures to start are retried, since a deploy may be replacing the program.
  exec.check_exists("{options.run.setting()}") catch reason {
    return io.report(2, "watchdog: can't run {options.run.text()}: {reason}")
  }

  var chosen_canary: Canary? = none
  if options.canary is some(file) {
    chosen_canary = Canary.read(file.path(), file.text()) catch e {
      return io.report(2, "watchdog: can't use --canary: {e}")
    }

    may_move = folders.may_move(options.folder.path(), file.path()) catch e {
      return io.report(1, "watchdog: {e}")
    }

    if may_move {
      return io.report(2, "watchdog: keep --canary out of inbox/ and working/")
    }
  }

  config = options.config(chosen_canary)

  // A signal cancels the work, which then needs long enough to stop the workers.
  grace = options.kill_wait + 30s
  (exit_code, received) = sockets.until_signal([:int, :term, :hup], grace, () => {
    serve(options.folder.path(), config) catch e { io.report(1, "watchdog: {e}") }
  })

  if received is some(signal) { Signals.exit_with_signal(signal) }
  exit_code
}
