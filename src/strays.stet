// A worker runs in a process tree, which normally ends with all of its descendants. But the tree
// gives up on a process that can't be killed, such as one that's waiting on a hung disk, and its
// tracker can itself be killed. Such a stray then becomes the watchdog's own child.
import exec
import system
import tasks

pub data Untracked { reason: system.FsError }

Untracked is Shown {
  fn text(self) -> LogLine {
    "can't keep track of the workers' child processes: {@reason}"
  }
}

pub type Sweeper {
  // The children that the watchdog was started with, such as a shell's pipe to a logger. They're
  // never reaped, so no stray can get one of their IDs.
  inherited: Set<Int>,
}

// Call this before starting any worker.
pub fn Sweeper.new() -> Sweeper {
  claim if succeeds {
    last Exec.adopted returned :ok(running) and result.inherited == Set.of(running)
  }

  if Exec.adopt_orphans() is :failed(reason) { fail Untracked { reason } }
  match Exec.adopted() {
    :ok(pids) => Sweeper { inherited: Set.of(pids) }
    :failed(reason) => fail Untracked { reason }
  }
}

// Kills the strays, and returns the process IDs of those that there were. One that had just exited
// is included, since its own children may have been missed.
pub fn Sweeper.sweep(self) -> Set<Int> {
  // None is left out, and a listing that fails isn't taken for an empty one.
  claim if succeeds {
    last Exec.adopted returned :ok(running)
      and last Exec.unreaped returned :ok(exited)
      and every pid: Int {
        result.has(pid) == ((running.has(pid) or exited.has(pid)) and not @inherited.has(pid))
      }
  }

  claim if succeeds {
    last Exec.adopted returned :ok(running) and every pid in running {
      @inherited.has(pid) or Exec.signal_adopted(pid, :kill) called
    }
  }

  // A process that no worker can have started is left alone.
  claim before Exec.signal_adopted(pid, _) { not @inherited.has(pid) }
  claim before Exec.take_adopted(pid) { not @inherited.has(pid) }

  // In the other order, one that exited in between would be in neither list.
  claim before Exec.unreaped { Exec.adopted returned :ok(_) }

  running = match Exec.adopted() {
    :ok(pids) => pids.filter(pid => not @inherited.has(pid))
    :failed(reason) => fail Untracked { reason }
  }

  exited = match Exec.unreaped() {
    :ok(pids) => pids.filter(pid => not @inherited.has(pid))
    :failed(reason) => fail Untracked { reason }
  }

  // If either of these fails, the process is found again by the next sweep.
  for pid in running { _ = Exec.signal_adopted(pid, :kill) }
  for pid in exited {
    if Exec.take_adopted(pid) is :ok(child) { _ = exec.wait_for_end(child) }
  }

  Set.of(running + exited)
}

// Kills the strays and waits a little for them, when the watchdog is about to exit.
pub fn Sweeper.stop_all(self) {
  tasks.uncanceled(5s, () => {
    while not @sweep().is_empty() {
      if tasks.sleep(20ms) is not :woke { return Log.line("some child processes are left") }
    }
  }) catch e {
    Log.line("{e}")
  }
}
