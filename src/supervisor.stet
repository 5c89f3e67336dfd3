// The event loop. It listens to all the workers at once, does what's due to each, and hands out the
// episodes.
import children
import exec
import io
import net
import system
import tasks
import ./attempt { Attempt }
import ./blame { Ledger, Limits }
import ./canary { Canary }
import ./dispatch
import ./folders { CopyName, Folders }
import ./incident { Cause, StallRecord }
import ./output { Output }
import ./protocol { Message }
import ./state { State }
import ./storage
import ./strays { Sweeper }
import ./worker { Timing, Worker }

part supervisor/hand_out, supervisor/processes

// How often to look for changes in the folders.
const scan_interval = 1s

pub data Config {
  program: system.Setting,
  workers: List<Text>,
  timing: Timing,
  kill_wait: Duration,
  canary: Canary? = none,
  limits: Limits,
} where limits.has_canary == (canary is not none)

type Supervisor {
  folders: Folders,
  config: Config,
  state: State,
  workers_lock: net.Conn,
  // A worker has the same index in each of these.
  workers: List<Worker>,
  outputs: List<Output>,
  processes: children.Children<Int>,
  sweeper: Sweeper,
  // The rest of the inbox's latest listing, so that a long one isn't read again for each episode.
  arrivals: Deque<Text> = Deque(),
  // The episodes that no worker can take, once that has been logged.
  stranded: Set<Text> = Set(),
  // The stray processes that have been logged.
  strays: Set<Int> = Set(),
  // A retirement by hand drops stalls and blame, and leaves no chore.
  is_retirement_unsaved: Bool = false,
  next_scan: MonotonicTime = MonotonicTime.distant_past(),
}

// Runs until the task is canceled. Unfinished episodes stay in working/ for the next run.
pub fn run(layout: Folders, config: Config) {
  // No child process goes unseen. A worker runs in a tree, whose strays come to this watchdog, and
  // only once an earlier watchdog's trees have let go of their lock.
  claim before exec.start(_, options) {
    options.group is :tree(_) and Exec.adopt_orphans returned :done and io.File.lock returned _
  }

  // So no worker's process is among the children that are spared.
  claim before Sweeper.new { exec.start never called }

  // Another caller of any of these would get around the claims on the one that's listed.
  claim never uses exec.start except [Supervisor.start]
  claim never uses Supervisor.start except [Supervisor.act]
  claim never uses Supervisor.act except [Supervisor.respond]
  claim never uses children.Children.stop except [Supervisor.act, Supervisor.stop_all]
  claim never uses Exec.signal_adopted except [Sweeper.sweep]
  claim never uses Worker.rule_out except [Supervisor.release_ended_workers]
  claim never uses Worker.release except [Supervisor.release_ended_workers]
  claim never uses Worker.assign except [Supervisor.assign]
  claim never uses Worker.start_waiting except [Supervisor.hand_out]
  claim never uses Worker.await_answer except [Supervisor.act]
  claim never uses State.add_stall except [Supervisor.add_stall]
  claim never uses Supervisor.add_stall except [Supervisor.handle_exit]
  claim never uses State.set_aside_overdue except [Supervisor.review_stalls, State.finish_canary]
  claim never uses State.blame_workers except [Supervisor.finish]
  claim never uses Supervisor.retire except [Supervisor.finish, Supervisor.read_retirements]
  claim never uses Worker.set_retired except [Supervisor.retire, Supervisor.reinstate_except]
  claim never uses Supervisor.reinstate_except except [Supervisor.scan]
  claim never uses Ledger.add_stall except [State.add_stall]
  claim never uses Ledger.add_strike except [State.blame_workers]
  claim never uses Ledger.set_doing_well except [Supervisor.finish, Supervisor.handle_exit]
  claim never uses Supervisor.handle except [Supervisor.respond]
  claim never uses Supervisor.handle_exit except [Supervisor.handle]
  claim never uses Supervisor.finish except [Supervisor.hear]
  claim never uses Supervisor.finish_canary except [Supervisor.hear]
  claim never uses State.finish_canary except [Supervisor.finish_canary]
  claim never uses State.add_finish except [Supervisor.finish]
  claim never uses Ledger.confirm except [State.finish_canary]
  claim never uses State.add_failure except [Supervisor.handle_exit]
  claim never uses State.begin_without_canary except [Supervisor.review_stalls]
  claim never uses Supervisor.assign except [Supervisor.hand_out]

  var supervisor = Supervisor.new(layout, config)
  supervisor.watch() catch e {
    supervisor.stop_all()

    // Canceling the task also makes its file calls fail, which isn't worth reporting.
    if not tasks.is_canceled() { fail e }
  }

  supervisor.stop_all()
}

fn Supervisor.new(layout: Folders, config: Config) -> Supervisor {
  Supervisor {
    folders: layout,
    config,
    workers_lock: lock_out_earlier_workers(layout),
    state: storage.load(layout),
    workers: config.workers.map(name => Worker.new(name)),
    outputs: config.workers.map(_ => Output.new()),
    // A worker is only sent one line at a time, so it needs no queue.
    processes: children.Children<Int>.new(0),
    sweeper: Sweeper.new(),
  }
}

fn Supervisor.watch(edit self) {
  claim never uses children.Children.stop_all

  @review_stalls()
  loop {
    if Clock.monotonic() >= @next_scan { @scan() }
    tasks.limit_waits(@next_deadline() - Clock.monotonic(), () => @processes.wait())
    if tasks.is_canceled() { return }
    @respond(Clock.monotonic())
  }
}

// Judges the stalls from earlier runs by this one's limits.
fn Supervisor.review_stalls(edit self) {
  // Those of a retired worker or a removed episode don't count.
  claim before State.set_aside_overdue(_, _, limits) {
    limits == (old @config).limits and State.forget_episodes_except called
  }

  claim before State.set_aside_overdue(judged, _, _) {
    has_dropped_the_retired(old @folders, judged.ledger, [])
  }

  // With a canary, every stall that's unconfirmed waits for it. Without one, nobody owes it.
  claim before State.set_aside_overdue(judged, _, _) {
    every name: Text, episode: Text {
      if (old @config).canary is none {
        not judged.probation.owes(name)
      } else {
        judged.probation.owes(name) or not judged.ledger.is_unconfirmed(name, episode)
      }
    }
  }

  claim before State.begin_without_canary { (old @config).canary is none }

  _ = @state.forget_episodes_except(@folders.episodes(:working))
  _ = @read_retirements()
  if @config.canary is none {
    @state.begin_without_canary(Clock.now())
  } else {
    @state.begin_with_canary(@config.workers)
  }

  @state.set_aside_overdue(Clock.now(), @config.limits)
  @commit()
}

fn Supervisor.commit(edit self) {
  storage.commit(@folders, edit @state)
  @is_retirement_unsaved = false
}

// Handles what has just been read, and does what's due.
fn Supervisor.respond(edit self, now: MonotonicTime) {
  // Workers are judged as of the moment when their pipes were read, and once all of that has been
  // handled, so that the watchdog's own delays aren't held against them.
  claim before Supervisor.act(_, _, at) {
    at == now and last children.Children<Int>.next returned none
  }

  // Every worker's deadline is looked at, and nothing that was decided is left unsaved.
  claim if succeeds {
    every index in 0..@workers.size { Supervisor.act(index: index) called }
  }

  claim if succeeds { @state.chores.is_empty() and not @is_retirement_unsaved }
  claim if succeeds and @state.ledger.doing_badly != (old @state).ledger.doing_badly {
    last storage.commit(_, saved) returned _ and identical(saved, @state)
  }

  claim if succeeds and @state.probation != (old @state).probation {
    last storage.commit(_, saved) returned _ and identical(saved, @state)
  }

  were_doing_badly = copy @state.ledger.doing_badly
  earlier_probation = copy @state.probation
  while @processes.next() is some(event) { @handle(event, now) }
  if @workers.any(each => each.phase is :ended) { @release_ended_workers(now) }
  for index in 0..@workers.size { @act(index, now) }

  // A worker that crashes with no episode leaves no chore.
  if not @state.chores.is_empty()
      or @state.ledger.doing_badly != were_doing_badly
      or @state.probation != earlier_probation
      or @is_retirement_unsaved {
    @commit()
  }
}

fn Supervisor.next_deadline(self) -> MonotonicTime {
  deadlines = @workers.filter_map(each => each.deadline(@state.speeds, @config.timing))
  min(deadlines.min() else @next_scan, @next_scan)
}

fn Supervisor.handle(edit self, take event: children.Event<Int>, now: MonotonicTime) {
  // An exit is judged by what retired/ holds now.
  claim before Supervisor.handle_exit(current, _, _, _) {
    has_dropped_the_retired(old @folders, current.state.ledger, current.workers)
  }

  match take event {
    :output(index, chunk) => for message in @outputs[index].read_messages(chunk) {
      @hear(index, message, now)
    }
    :error(index, chunk) => @outputs[index].keep(chunk)
    :exited(index, result) => {
      ending = describe(result)
      @log(index, system.unquoted_line(ending))
      _ = @read_retirements()
      @handle_exit(index, ending, now)
    }
    :writable(_) => {}
  }
}

fn Supervisor.hear(edit self, index: Int, message: Message, now: MonotonicTime) {
  // A stage's end goes by the operator's limit on lengths.
  claim before Worker.hear(_, _, _, timing) { timing == (old @config).timing }

  // Only finishing a copy of the canary counts as that, and it never counts as an episode.
  claim before Supervisor.finish_canary(_, finisher, name) {
    finisher == index and last Worker.hear returned :finished(tried) and tried.episode == name
  }

  claim before Supervisor.finish(_, _, tried, _) { not tried.episode.starts_with(".canary-") }

  // Either is judged by what retired/ holds now.
  claim before Supervisor.finish(current, _, _, _) {
    has_dropped_the_retired(old @folders, current.state.ledger, current.workers)
  }

  claim before Supervisor.finish_canary(current, _, _) {
    has_dropped_the_retired(old @folders, current.state.ledger, current.workers)
  }

  match @workers[index].hear(message, now, @config.timing) {
    :nothing => return
    :advanced => if @workers[index].has_become_slow(@state.speeds, @config.timing) {
      @log(index, "slow, but still advancing")
    }
    :ready => @next_scan = now
    :recovered => @log(index, "advancing again")
    :pausing(episode) => @log(index, "pausing on {episode}")
    :finished(finished) => {
      @log(index, "finished {finished.episode}")
      _ = @read_retirements()
      match CopyName.of(finished.episode) {
        some(name) => @finish_canary(index, name)
        none => @finish(index, finished, now)
      }
    }
  }

  @outputs[index].end_diagnostics()
}

fn Supervisor.finish(edit self, index: Int, take finished: Attempt, now: MonotonicTime) {
  // Blame comes from this episode, finished by a worker in service, by the operator's limits.
  claim before State.blame_workers(_, acquitted, finished_by, _, limits) {
    finisher = (old @workers)[index]
    acquitted == finished.episode
      and finished_by == finisher.name
      and not finisher.is_retired
      and limits == (old @config).limits
  }

  claim before Supervisor.retire(_, name) {
    any State.blame_workers returned retired { retired.has(name) }
  }

  claim State.blame_workers called or (old @workers)[index].is_retired

  // The worker is now doing well, and that changes for no other.
  claim every name: Text {
    @state.ledger.is_doing_well(name)
      == (name == (old @workers)[index].name or (old @state).ledger.is_doing_well(name))
  }

  claim not @state.probation.is_outage

  episode = copy finished.episode
  @state.add_finish(episode, finished.finish(now))
  @state.set_doing_well(@workers[index].name, true)
  @state.end_outage(@workers[index].name, Clock.now())

  // If a worker that has just been retired could retire others, there might be none left.
  if @workers[index].is_retired { return @state.forget_episode(episode) }
  retired = @state.blame_workers(episode, @workers[index].name, Clock.now(), @config.limits)
  for name in retired { @retire(name) }
}

fn Supervisor.finish_canary(edit self, index: Int, finished: CopyName) {
  claim before State.finish_canary(_, finisher, _, _, limits) {
    finisher == (old @workers)[index].name and limits == (old @config).limits
  }

  claim State.finish_canary called

  @state.finish_canary(@workers[index].name, finished, Clock.now(), @config.limits)
}

// The name may be that of a worker from an earlier run.
fn Supervisor.retire(edit self, name: Str) {
  @state.forget_worker(name)
  for edit each in @workers {
    if each.name == name { each.set_retired(true) }
  }
}

fn Supervisor.handle_exit(edit self, index: Int, ending: Str, now: MonotonicTime) {
  // A worker that the watchdog dismissed hasn't stalled, and one exit is at most one stall.
  claim before Supervisor.add_stall(_, stalled, _, _, _) {
    stalled == index
      and last Worker.end returned :stuck | :crashed
      and Supervisor.add_stall never called
  }

  // The canary can only take this failure back if the worker owed it already.
  claim before Worker.end(ended, owed) { owed == (old @state).probation.owes(ended.name) }

  // Every stuck worker gets a record, and so does one that crashes with an episode, unless it's
  // suspended already.
  claim after Worker.end(ended) returned how {
    if how is :stuck or (how is :crashed and ended.attempt is not none) {
      (Supervisor.add_stall called) == not (old @state).probation.is_suspended(ended.name)
    }
  }

  // Unless it was dismissed, it's now doing badly, and that changes for no other worker.
  claim every name: Text {
    ended = (old @workers)[index]
    has_failed = name == ended.name and ended.phase is not :dismissed
    @state.ledger.is_doing_well(name)
      == (not has_failed and (old @state).ledger.is_doing_well(name))
  }

  // With a canary it then owes that, and is suspended if it owed it already.
  claim if (old @config).canary is not none and (old @workers)[index].phase is not :dismissed {
    failed = (old @workers)[index].name
    did_owe = (old @state).probation.owes(failed)
    @state.probation.owes(failed) and @state.probation.is_suspended(failed) == did_owe
  } else {
    identical(@state.probation, (old @state).probation)
  }

  // Failing while it owes the canary counts against no episode, and leaves no stall to confirm.
  claim if (old @config).canary is not none and (old @workers)[index].phase is not :dismissed {
    failed = (old @workers)[index].name
    every episode: Text {
      if (old @state).probation.owes(failed) and @state.ledger.has_stalled(failed, episode) {
        (old @state).ledger.is_confirmed(failed, episode)
          or ((old @state).probation.is_suspended(failed)
            and (old @state).ledger.has_stalled(failed, episode))
      }
    }
  }

  @outputs[index].end()
  name = copy @workers[index].name
  cause: Cause = match @workers[index].end(owes_canary: @state.probation.owes(name)) {
    :stuck => :stuck
    :crashed => :crashed
    :dismissed => return
  }

  @state.set_doing_well(name, false)

  // A worker that can't start, or is suspended, would fill the folder with records.
  is_stall = cause is :stuck or @workers[index].attempt is not none
  if is_stall and not @state.probation.is_suspended(name) {
    @add_stall(index, cause, ending, now)
  } else if @outputs[index].recent_lines().last() is some(line) {
    @log(index, "its last words were {line}")
  }

  if @config.canary is none { return }
  @state.add_failure(name, Clock.now())
  @check_for_outage()
}

fn Supervisor.check_for_outage(edit self) {
  in_service = @workers.filter_map(each => if each.is_retired { none } else { copy each.name })
  @state.check_for_outage(in_service, Clock.now())
}

fn Supervisor.add_stall(edit self, index: Int, cause: Cause, ending: Str, now: MonotonicTime) {
  // It counts against the episode that this worker holds, by the operator's limits.
  claim before State.add_stall(_, counted, _, limits) {
    stalled = (old @workers)[index]
    counted.worker == stalled.name
      and counted.episode == stalled.attempt?.episode
      and not stalled.is_retired
      and not (old @state).probation.owes(stalled.name)
      and limits == (old @config).limits
  }

  // The record gives the last advance as it was reported.
  claim before State.add_stall(_, counted, _, _) {
    reported = (old @workers)[index].attempt?.last_advance
    counted.position == reported?.position and counted.length == reported?.length
  }

  // Its allowed wait includes any pause that was announced.
  spec waited = (old @workers)[index].attempt.map(
    tried => tried.unannounced_wait((old @state).speeds, (old @config).timing.patience)
      + (tried.announced else 0s)
  )

  claim before State.add_stall(_, counted, _, _) { counted.allowed_wait == waited }
  claim before State.note_stall(_, noted, _) { noted.allowed_wait == waited }

  claim State.add_stall called
    or (old @workers)[index].is_retired
    or (old @state).probation.owes((old @workers)[index].name)

  claim State.add_stall called or State.note_stall called

  held = @workers[index].attempt
  stall = StallRecord {
    worker: @workers[index].name,
    cause,
    episode: held?.episode,
    stage: held?.last_advance?.stage,
    position: held?.last_advance?.position,
    length: held?.last_advance?.length,
    since_advance: held.map(tried => now - tried.advanced_at),
    allowed_wait: held.map(tried => tried.allowed_wait(@state.speeds, @config.timing.patience)),
    ending,
    recent_output: @outputs[index].recent_lines(),
    diagnostics: @outputs[index].diagnostic_lines(),
  }

  // A worker that owes the canary holds no real episode.
  if @workers[index].is_retired or @state.probation.owes(stall.worker) {
    @state.note_stall(stall, Clock.now())
  } else {
    @state.add_stall(stall, Clock.now(), @config.limits)
  }
}

fn Supervisor.scan(edit self) {
  claim if succeeds {
    Supervisor.hand_out returned _ or every each in @workers { each.phase is not :idle }
  }

  @reinstate_except(@read_retirements())

  // Who is in service may have changed, so that only suspended workers are left.
  @check_for_outage()
  if not @state.chores.is_empty() or @is_retirement_unsaved { @commit() }
  if @workers.any(each => each.phase is :idle) { @hand_out() }
  @next_scan = Clock.monotonic() + scan_interval
}

// retired/ has been listed in this call. No name in it has a stall that counts, or is in service.
spec fn has_dropped_the_retired(layout: Folders, ledger: Ledger, workers: [Worker]) -> Bool {
  last io.list_names(path) returned names
    and identical(path, layout.of(:retired))
    and every name in names {
      every episode: Text { not ledger.has_stalled(name, episode) }
        and every each in workers { each.name != name or each.is_retired }
    }
}

// Returns the names in retired/, once none of them counts any more. A retirement counts from when
// its file exists, so nothing else is waited for between this and a verdict.
fn Supervisor.read_retirements(edit self) -> List<Text> {
  claim before Supervisor.retire(_, named) {
    last io.list_names returned files and files.has(named)
  }

  loop {
    retired = io.list_names(@folders.of(:retired))
    fresh = retired.filter(name => @still_counts(name))
    if fresh.is_empty() { return retired }
    for name in fresh {
      Log.line("{system.unquoted_line(name)}: out of service")
      @retire(name)
    }

    @is_retirement_unsaved = true
  }
}

// The name may be that of a worker from an earlier run, which only the ledger knows.
fn Supervisor.still_counts(self, name: Str) -> Bool {
  @state.ledger.has_stall_or_strike(name)
    or @workers.any(each => each.name == name and not each.is_retired)
}

// This has to wait until a round is over, as a worker that it retires has no file until then.
fn Supervisor.reinstate_except(edit self, retired: [Text]) {
  for index in 0..@workers.size {
    if @workers[index].is_retired and not retired.has(@workers[index].name) {
      @log(index, "back in service")
      @workers[index].set_retired(false)
    }
  }
}

fn Supervisor.log(self, index: Int, message: LogLine) {
  Log.line("{system.unquoted_line(@workers[index].name)}: {message}")
}
