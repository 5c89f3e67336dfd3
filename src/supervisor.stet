// The event loop. It listens to all the workers at once and watches the folders, and leaves what
// has to be done about them to its parts in supervisor/.
import children
import exec
import io
import net
import system
import tasks
import ./attempt { Attempt }
import ./blame { Counting, Ledger, Limits }
import ./canary { Canary }
import ./dispatch
import ./folders { CopyName, Folders }
import ./incident { Cause, StallRecord }
import ./output { Output }
import ./protocol { Message }
import ./state { State }
import ./storage
import ./strays { Sweeper }
import ./worker { Timing, Worker }

part supervisor/hand_out, supervisor/processes, supervisor/retirements, supervisor/verdicts

// How often to look for changes in the folders.
const scan_interval = 1s

pub data Config {
  program: system.Setting,
  workers: List<Text>,
  timing: Timing,
  kill_wait: Duration,
  canary: Canary? = none,
  limits: Limits,
}

fn Config.counting(self) -> Counting {
  // A stall has to be confirmed just if there's a canary to confirm it.
  claim (result is :confirmed_only) == (@canary is not none)

  if @canary is none { :every_stall } else { :confirmed_only }
}

type Supervisor {
  folders: Folders,
  config: Config,
  state: State,
  workers_lock: net.Conn,
  // A worker has the same index in each of these.
  workers: List<Worker>,
  outputs: List<Output>,
  processes: children.Children<Int>,
  sweeper: Sweeper,
  // The rest of the inbox's latest listing, so that a long one isn't read again for each episode.
  arrivals: Deque<Text> = Deque(),
  // The episodes that no worker can take, once that has been logged.
  stranded: Set<Text> = Set(),
  // The stray processes that have been logged.
  strays: Set<Int> = Set(),
  next_scan: MonotonicTime = MonotonicTime.distant_past(),
}

// Runs until the task is canceled. Unfinished episodes stay in working/ for the next run.
pub fn run(layout: Folders, config: Config) {
  // No child process goes unseen. A worker runs in a tree, whose strays come to this watchdog, and
  // only once an earlier watchdog's trees have let go of their lock.
  claim before exec.start(_, options) {
    options.group is :tree(_) and Exec.adopt_orphans returned :done and io.File.lock returned _
  }

  // So no worker's process is among the children that are spared.
  claim before Sweeper.new { exec.start never called }

  // Each group below guards one rule, which is claimed by the callers that it lists. Another
  // caller would get around those claims.

  // Every event is handled, and every deadline looked at, in a round that saves what it decides.
  claim never uses Supervisor.handle except [Supervisor.respond]
  claim never uses Supervisor.act except [Supervisor.respond]

  // A process is started or stopped only when its worker's rules say so, and so a stuck one is
  // asked for diagnostics before it's interrupted.
  claim never uses exec.start except [Supervisor.start]
  claim never uses Supervisor.start except [Supervisor.act]
  claim never uses children.Children.stop except [Supervisor.act, Supervisor.stop_all]

  // A worker that doesn't advance is stopped, since nothing else begins its wait again.
  claim never uses Worker.start_waiting except [Supervisor.hand_out]
  claim never uses Worker.await_answer except [Supervisor.act]

  // A worker's child processes are all gone before it's replaced, and only strays are killed.
  claim never uses Worker.release except [Supervisor.release_ended_workers]
  claim never uses Worker.rule_out except [Supervisor.release_ended_workers]
  claim never uses Exec.signal_adopted except [Sweeper.sweep]

  // No two workers hold an episode at once, and one that owes the canary is given nothing else.
  claim never uses Supervisor.assign except [Supervisor.hand_out]
  claim never uses Worker.assign except [Supervisor.assign]

  // An episode is set aside only after stalling on the required number of different workers.
  claim never uses Supervisor.handle_exit except [Supervisor.handle]
  claim never uses Supervisor.add_stall except [Supervisor.handle_exit]
  claim never uses State.add_stall except [Supervisor.add_stall]
  claim never uses Ledger.add_stall except [State.add_stall]
  claim never uses State.set_aside except [State.add_stall, State.set_aside_overdue]
  claim never uses State.set_aside_overdue except [Supervisor.review_stalls, State.finish_canary]

  // Only a finished episode goes to done/, teaches speeds, or blames those who stalled on it.
  claim never uses Supervisor.finish except [Supervisor.hear]
  claim never uses State.add_finish except [Supervisor.finish]
  claim never uses State.blame_workers except [Supervisor.finish]
  claim never uses Ledger.add_strike except [State.blame_workers]

  // Only blame or a file in retired/ retires a worker, and only removing its file reinstates it.
  claim never uses Supervisor.retire except [Supervisor.finish, Supervisor.read_retirements]
  claim never uses Supervisor.reinstate_except except [Supervisor.scan]
  claim never uses Worker.set_retired except [Supervisor.retire, Supervisor.reinstate_except]

  // Only a finish or a failure changes who is doing well, and so who may take a retry.
  claim never uses Ledger.set_doing_well except [Supervisor.finish, Supervisor.handle_exit]

  // A stall is confirmed only when its worker finishes the canary.
  claim never uses Supervisor.finish_canary except [Supervisor.hear]
  claim never uses State.finish_canary except [Supervisor.finish_canary]
  claim never uses Ledger.confirm except [State.finish_canary]

  // A worker is suspended only when it fails, and all are let off only as a run begins.
  claim never uses State.add_failure except [Supervisor.handle_exit]
  claim never uses State.begin_without_canary except [Supervisor.review_stalls]

  var supervisor = Supervisor.new(layout, config)
  supervisor.watch() catch e {
    supervisor.stop_all()

    // Canceling the task also makes its file calls fail, which isn't worth reporting.
    if not tasks.is_canceled() { fail e }
  }

  supervisor.stop_all()
}

fn Supervisor.new(layout: Folders, config: Config) -> Supervisor {
  Supervisor {
    folders: layout,
    config,
    workers_lock: lock_out_earlier_workers(layout),
    state: storage.load(layout),
    workers: config.workers.map(name => Worker.new(name)),
    outputs: config.workers.map(_ => Output.new()),
    // A worker is only sent one line at a time, so it needs no queue.
    processes: children.Children<Int>.new(0),
    sweeper: Sweeper.new(),
  }
}

fn Supervisor.watch(edit self) {
  claim never uses children.Children.stop_all

  @review_stalls()
  loop {
    if Clock.monotonic() >= @next_scan { @scan() }
    tasks.limit_waits(@next_deadline() - Clock.monotonic(), () => @processes.wait())
    if tasks.is_canceled() { return }
    @respond(Clock.monotonic())
  }
}

fn Supervisor.commit_changes(edit self) {
  if @state.needs_commit { storage.commit(@folders, edit @state) }
}

// Handles what has just been read, and does what's due.
fn Supervisor.respond(edit self, now: MonotonicTime) {
  // Workers are judged as of the moment when their pipes were read, and once all of that has been
  // handled, so that the watchdog's own delays aren't held against them.
  claim before Supervisor.act(_, _, at) {
    at == now and last children.Children<Int>.next returned none
  }

  // Every worker's deadline is looked at, and nothing that was decided is left unsaved.
  claim if succeeds {
    every index in 0..@workers.size { Supervisor.act(index: index) called }
  }

  claim if succeeds { @state.chores.is_empty() and not @state.needs_commit }
  claim if succeeds and not identical(@state, old @state) {
    last storage.commit(_, saved) returned _ and identical(saved, @state)
  }

  while @processes.next() is some(event) {
    invariant @state.needs_commit or identical(@state, old @state)

    @handle(event, now)
  }

  if @workers.any(each => each.phase is :ended) { @release_ended_workers(now) }
  for index in 0..@workers.size { @act(index, now) }
  @commit_changes()
}

fn Supervisor.next_deadline(self) -> MonotonicTime {
  deadlines = @workers.filter_map(each => each.deadline(@state.speeds, @config.timing))
  min(deadlines.min() else @next_scan, @next_scan)
}

fn Supervisor.handle(edit self, take event: children.Event<Int>, now: MonotonicTime) {
  // An exit is judged by what retired/ holds now.
  claim before Supervisor.handle_exit(current, _, _, _) {
    has_dropped_the_retired(old @folders, current.state.ledger, current.workers)
  }

  // Whatever it changes is left for the end of the round to commit.
  claim @state.needs_commit or identical(@state, old @state)

  match take event {
    :output(index, chunk) => for message in @outputs[index].read_messages(chunk) {
      invariant @state.needs_commit or identical(@state, old @state)

      @hear(index, message, now)
    }
    :error(index, chunk) => @outputs[index].keep(chunk)
    :exited(index, result) => {
      ending = describe(result)
      @log(index, system.unquoted_line(ending))
      _ = @read_retirements()
      @handle_exit(index, ending, now)
    }
    :writable(_) => {}
  }
}

fn Supervisor.hear(edit self, index: Int, message: Message, now: MonotonicTime) {
  // A stage's end goes by the operator's limit on lengths.
  claim before Worker.hear(_, _, _, timing) { timing == (old @config).timing }

  // Only finishing a copy of the canary counts as that, and it never counts as an episode.
  claim before Supervisor.finish_canary(_, finisher, name) {
    finisher == index and last Worker.hear returned :finished(tried) and tried.episode == name
  }

  claim before Supervisor.finish(_, _, tried, _) { not tried.episode.starts_with(".canary-") }

  // Either is judged by what retired/ holds now.
  claim before Supervisor.finish(current, _, _, _) {
    has_dropped_the_retired(old @folders, current.state.ledger, current.workers)
  }

  claim before Supervisor.finish_canary(current, _, _) {
    has_dropped_the_retired(old @folders, current.state.ledger, current.workers)
  }

  claim @state.needs_commit or identical(@state, old @state)

  match @workers[index].hear(message, now, @config.timing) {
    :nothing => return
    :advanced => if @workers[index].has_become_slow(@state.speeds, @config.timing) {
      @log(index, "slow, but still advancing")
    }
    :ready => @next_scan = now
    :recovered => @log(index, "advancing again")
    :pausing(episode) => @log(index, "pausing on {episode}")
    :finished(finished) => {
      @log(index, "finished {finished.episode}")
      _ = @read_retirements()
      match CopyName.of(finished.episode) {
        some(name) => @finish_canary(index, name)
        none => @finish(index, finished, now)
      }
    }
  }

  @outputs[index].end_diagnostics()
}

fn Supervisor.scan(edit self) {
  claim if succeeds {
    Supervisor.hand_out returned _ or every each in @workers { each.phase is not :idle }
  }

  @reinstate_except(@read_retirements())

  // Who is in service may have changed, so that only suspended workers are left.
  @check_for_outage()
  @commit_changes()
  if @workers.any(each => each.phase is :idle) { @hand_out() }
  @next_scan = Clock.monotonic() + scan_interval
}

fn Supervisor.log(self, index: Int, message: LogLine) {
  Log.line("{system.unquoted_line(@workers[index].name)}: {message}")
}
