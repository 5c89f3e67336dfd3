// A worker runs in a process tree, which normally ends with all of its descendants. But the tree
// gives up on a process that can't be killed, such as one that's waiting on a hung disk, and its
// tracker can itself be killed. Such a stray then becomes the watchdog's own child.
import exec
import system

pub data Untracked { reason: system.FsError }

Untracked is Shown {
  fn text(self) -> LogLine {
    "can't keep track of the workers' child processes: {@reason}"
  }
}

// Call this before starting any worker.
pub fn adopt() {
  if Exec.adopt_orphans() is :failed(reason) { fail Untracked { reason } }
}

// Kills the strays, and returns the process IDs of those that there were. One that had just exited
// is included, since its own children may have been missed.
pub fn sweep() -> Set<Int> {
  // None is left out, and a listing that fails isn't taken for an empty one.
  claim if succeeds {
    last Exec.adopted returned :ok(running)
      and last Exec.unreaped returned :ok(exited)
      and every pid: Int { result.has(pid) == (running.has(pid) or exited.has(pid)) }
  }

  claim if succeeds {
    last Exec.adopted returned :ok(running)
      and every pid in running { Exec.signal_adopted(pid, :kill) called }
  }

  // In the other order, one that exited in between would be in neither list.
  claim before Exec.unreaped { Exec.adopted returned :ok(_) }

  running = match Exec.adopted() {
    :ok(pids) => pids
    :failed(reason) => fail Untracked { reason }
  }

  exited = match Exec.unreaped() {
    :ok(pids) => pids
    :failed(reason) => fail Untracked { reason }
  }

  // If either of these fails, the process is found again by the next sweep.
  for pid in running { _ = Exec.signal_adopted(pid, :kill) }
  for pid in exited {
    if Exec.take_adopted(pid) is :ok(child) { _ = exec.wait_for_end(child) }
  }

  Set.of(running + exited)
}

// Kills the strays and waits for them, when the watchdog is about to exit.
pub fn stop_all() {
  exec.stop_adopted(:kill, 0s) catch reason { Log.line("some child processes are left: {reason}") }
}
