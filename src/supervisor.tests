// The moments inside one round of the loop, which a test of the whole program can't choose.
import exec { FakeExec, Script }
import fake_net
import system { Disks, FakeDisk }
import ./speeds { Patience }

with fake_net, Fs, Disk, Disks, FileInfo, FileControl = FakeDisk.new(), Exec = FakeExec.new()

// Starts ann and bob, whose processes exit after these times.
fn start_workers(ann_lasts: Duration, bob_lasts: Duration) -> Supervisor {
  Exec.register("encoder", Script { steps: [:sleep(ann_lasts)] }, ["ann"])
  Exec.register("encoder", Script { steps: [:sleep(bob_lasts)] }, ["bob"])
  config = Config {
    program: system.any_setting("encoder"),
    workers: ["ann", "bob"],
    timing: Timing {
      patience: Patience { min_wait: 5s, first_wait: 10m, slack: 4, max_length: 6h },
      diagnostics_wait: 3s,
    },
    kill_wait: 1s,
    limits: Limits { set_aside_after: 2, retire_after: 2, forgive_after: 24h },
  }

  var supervisor = Supervisor.new(Folders.create("show"), config)
  for index in 0..2 { supervisor.act(index, Clock.monotonic()) }
  supervisor
}

fn Supervisor.hear_next_exit(edit self) {
  @processes.wait()
  while @processes.next() is some(event) { @handle(event, Clock.monotonic()) }
}

// Sweeps while these strays won't die, and returns the workers that may then be replaced.
fn Supervisor.released_despite(edit self, pids: List<Int>) -> List<Text> {
  Exec.adopted.answer_next(:ok(pids))
  @release_ended_workers(Clock.monotonic())
  @workers.filter(each => each.phase is :down(_)).map(each => copy each.name)
}

test "a worker that ends just before a sweep doesn't disown the strays that it finds" {
  var supervisor = start_workers(1s, 2s)
  supervisor.hear_next_exit()
  _ = tasks.sleep(2s)
  expect supervisor.released_despite([70]).is_empty()
  supervisor.hear_next_exit()
  expect supervisor.released_despite([70]).is_empty()
  expect supervisor.released_despite([]) == ["ann", "bob"]
}

test "a worker that was running at a sweep is held up by later strays alone" {
  var supervisor = start_workers(1s, 2s)
  supervisor.hear_next_exit()
  expect supervisor.released_despite([70]).is_empty()
  supervisor.hear_next_exit()
  expect supervisor.released_despite([70, 71]).is_empty()
  expect supervisor.released_despite([70]) == ["bob"]
}

test "a worker's own stray holds it up, even with the ID of another's that has gone" {
  var supervisor = start_workers(1s, 2s)
  supervisor.hear_next_exit()
  expect supervisor.released_despite([70]).is_empty()
  supervisor.hear_next_exit()
  expect supervisor.released_despite([]) == ["ann", "bob"]

  supervisor.act(1, Clock.monotonic())
  supervisor.hear_next_exit()
  expect supervisor.released_despite([70]) == ["ann"]
}

test "a stray that has just exited holds up its worker for one more sweep" {
  var supervisor = start_workers(1s, 1h)
  supervisor.hear_next_exit()
  Exec.orphans.push(exec.Orphan { pid: 70 })
  expect supervisor.released_despite([]).is_empty()
  expect supervisor.released_despite([]) == ["ann"]
}

test "a sweep that fails releases nobody" {
  var supervisor = start_workers(1s, 1h)
  supervisor.hear_next_exit()
  if each(true, false) {
    Exec.adopted.answer_next(:failed(:busy))
  } else {
    Exec.unreaped.answer_next(:failed(:busy))
  }

  expect supervisor.release_ended_workers(Clock.monotonic()) fails strays.Untracked { .. }
  expect supervisor.workers[0].phase is :ended
}

test "a round that's held up takes no time from a worker that it starts or asks" (lag_ms: u16) {
  var supervisor = start_workers(1s, 1h)
  supervisor.hear_next_exit()
  expect supervisor.released_despite([]) == ["ann"]
  _ = tasks.sleep(10m)

  // Ann is due to be started again, and bob to be asked for diagnostics.
  round_began = Clock.monotonic()
  for index, wait in [10m, 3s] {
    _ = tasks.sleep(1ms * Int(lag_ms))
    supervisor.act(index, round_began)
    deadline = supervisor.workers[index].deadline(supervisor.state.speeds, supervisor.config.timing)
    expect deadline == Clock.monotonic() + wait
  }
}
