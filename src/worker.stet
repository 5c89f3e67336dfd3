// One named worker, through all the processes that run under its name. This decides what to do to
// it and when, and the supervisor does it.
import ./attempt { Attempt }
import ./folders { CopyName }
import ./pace { Pace }
import ./protocol { Message }
import ./speeds { Patience, Speeds }

pub data Timing { patience: Patience, diagnostics_wait: Duration }

pub type Phase =
  | down(restart_at: MonotonicTime)  // none of its processes is left
  | preparing(since: MonotonicTime)  // it has yet to say that it's ready
  | idle
  | working
  | diagnosing(until: MonotonicTime)  // it seems stuck, and has been asked for diagnostics
  | interrupted                       // it's being stopped for being stuck
  | dismissed                         // it's being stopped for being retired
  | ended                             // it has yet to be released, as children may be left

pub type Action = start | ask_for_diagnostics | interrupt | dismiss

// What a message changed. A worker has `recovered` if it advanced after it had seemed stuck.
pub type Heard = nothing | ready | advanced | recovered | pausing(Text) | finished(Attempt)

// Why a process ended.
pub type Ending = stuck | crashed | dismissed

pub type Worker {
  pub readonly name: Text,
  pub readonly phase: Phase = :down(MonotonicTime.distant_past()),
  // It holds an episode until that's finished, or until all of its processes are gone.
  pub readonly attempt: Attempt? = none,
  // Its stalls and crashes in this run set its restart delay. Those that it had while it owed the
  // canary count until it finishes that, and the others until it finishes a real episode.
  pub readonly failures: Size = 0,
  pub readonly canary_failures: Size = 0,
  pub readonly is_retired: Bool = false,
  // It has been found slow on the episode that it holds.
  is_slow: Bool = false,
  // Stray processes that are known to be another worker's, and so don't hold this one up.
  others_strays: Set<Int> = Set(),
}
  // A worker can't be at work with nothing to wait for, or hold an episode with no deadline.
  claim if @phase is :working { @attempt is not none }
  claim if @phase is :down(_) | :preparing(_) | :idle { @attempt is none }

  // Only `release` lets it be replaced, and only `rule_out` lets it disown a stray.
  claim every method except [release] {
    if @phase is :down(_) { old @phase is :down(_) }
  }

  claim every method except [release] {
    if old @phase is :ended { @phase is :ended }
  }

  claim every method except [rule_out] {
    every pid in @others_strays { (old @others_strays).has(pid) }
  }

  // Only `act` begins a stop, and then nothing calls it off.
  claim every method except [act] {
    if @phase is :interrupted | :dismissed { @phase == old @phase }
  }

  claim every method except [end] {
    if old @phase is :interrupted | :dismissed { @phase == old @phase }
  }

  claim every method except [act, await_answer, assign, hear, end, release] { @phase == old @phase }

  claim every method except [hear, end] {
    @failures == old @failures and @canary_failures == old @canary_failures
  }

  claim every method except [set_retired] { @is_retired == old @is_retired }

  // Until it's released, it lets go of an episode only by finishing it.
  claim every method except [release, hear, assign, start_waiting] {
    identical(@attempt, old @attempt)
  }

pub fn Worker.new(name: Str) -> Worker { Worker { name } }

pub fn Worker.holds(self, episode: Str) -> Bool {
  @attempt is some(held) and held.episode == episode
}

pub fn Worker.set_retired(edit self, is_retired: Bool) { @is_retired = is_retired }

// Returns when `act` next has something to do, unless the worker is heard from first.
pub fn Worker.deadline(self, learned: Speeds, timing: Timing) -> MonotonicTime? {
  match @phase {
    :down(restart_at) => if @is_retired { none } else { restart_at }
    :preparing(since) => since + timing.patience.first_wait
    :working => @attempt.map(held => held.advanced_at + held.allowed_wait(learned, timing.patience))
    :diagnosing(until) => until
    :idle | :interrupted | :dismissed | :ended => none
  }
}

// Moves to the next phase if that's due, and returns what has to be done to the process.
pub fn Worker.act(edit self, now: MonotonicTime, learned: Speeds, timing: Timing) -> Action? {
  // A process starts only when none is left, and never for a retired worker.
  claim if result is some(:start) { old @phase is :down(_) and not @is_retired }

  // A worker in service is suspected exactly when its allowed wait has gone by with no advance.
  claim if old @phase is :working and not @is_retired and @attempt is some(held) {
    if now >= held.advanced_at + held.allowed_wait(learned, timing.patience) {
      result is some(:ask_for_diagnostics)
    } else {
      result is none
    }
  }

  // A pause that it announced is waited out in full. With none it gets no extra time, and whatever
  // it has announced, it gets no more than an hour.
  claim if old @phase is :working and not @is_retired and @attempt is some(held) {
    wait = held.unannounced_wait(learned, timing.patience)
    match held.announced {
      some(pause) => (result is none) == (now < held.advanced_at + (wait + pause))
      none => (result is none) == (now < held.advanced_at + wait)
    }
  }

  claim if old @phase is :working and not @is_retired and @attempt is some(held) {
    if now >= held.advanced_at + (held.unannounced_wait(learned, timing.patience) + 1h) {
      result is some(:ask_for_diagnostics)
    }
  }

  // It's left alone through a pause that the earlier episodes all had, until the clock reaches
  // its limit of 18,000 years.
  claim if old @phase is :working and not @is_retired and @attempt is some(held) {
    silence = now - held.advanced_at
    if timing.patience.slack > 1 and silence < timing.patience.first_wait and now < now + 1us {
      if held.last_advance is some(last) and learned.has_always_paused(last.stage, silence) {
        result is none
      }
    }
  }

  // And it's suspected once it has used up what most of the earlier episodes would earn, and any
  // pause that it announced.
  claim if old @phase is :working and not @is_retired and @attempt is some(held) {
    longest = timing.patience.max_length
    every usual: Pace {
      if held.last_advance is some(last)
          and learned.is_usually_within(
            last.stage,
            if last.stated_length < 1ms { longest } else { min(last.stated_length, longest) },
            usual,
          )
          and (now - held.advanced_at).micros()
            >= usual.wait(timing.patience) + (held.announced else 0s).micros() {
        result is some(:ask_for_diagnostics)
      }
    }
  }

  // Its other waits run out too, so a worker in service is never left stuck or down.
  claim if not @is_retired {
    match old @phase {
      :down(restart_at) => (result is some(:start)) == (now >= restart_at)
      :preparing(since) =>
        (result is some(:ask_for_diagnostics)) == (now >= since + timing.patience.first_wait)
      :diagnosing(until) => (result is some(:interrupt)) == (now >= until)
      else => true
    }
  }

  claim if result is none { identical(self, old self) }
  claim if result is some(:ask_for_diagnostics) { @phase is :diagnosing(_) }
  claim (@phase is :interrupted) == (old @phase is :interrupted or result is some(:interrupt))

  // It's interrupted only after it was asked for diagnostics, and had the whole time to give them.
  claim if result is some(:interrupt) { old @phase is :diagnosing(until) and now >= until }
  claim if @phase is :diagnosing(until) and @phase != old @phase {
    result is some(:ask_for_diagnostics) and until == now + timing.diagnostics_wait
  }

  // A retired worker is stopped at once, unless it's being stopped already, and no other is.
  claim (result is some(:dismiss))
    == (@is_retired and old @phase is :preparing(_) | :idle | :working | :diagnosing(_))
  claim (@phase is :dismissed) == (old @phase is :dismissed or result is some(:dismiss))

  if @is_retired and @phase is :preparing(_) | :idle | :working | :diagnosing(_) {
    @phase = :dismissed
    return :dismiss
  }

  if now < try @deadline(learned, timing) { return none }
  match @phase {
    :down(_) => {
      @phase = :preparing(now)
      :start
    }
    :preparing(_) | :working => {
      @phase = :diagnosing(now + timing.diagnostics_wait)
      :ask_for_diagnostics
    }
    :diagnosing(_) => {
      @phase = :interrupted
      :interrupt
    }
    :idle | :interrupted | :dismissed | :ended => panic("this phase has no deadline")
  }
}

// Begins the wait that `act` has just set again, as the process is only now started or asked.
pub fn Worker.await_answer(edit self, now: MonotonicTime, timing: Timing) {
  @phase = match @phase {
    :preparing(_) => :preparing(now)
    :diagnosing(_) => :diagnosing(now + timing.diagnostics_wait)
    else => panic("it wasn't started or asked")
  }
}

pub fn Worker.assign(edit self, episode: Str, now: MonotonicTime) {
  require @phase is :idle
  claim @phase is :working
    and @attempt is some(held)
    and held.episode == episode
    and held.advanced_at == now
    and held.last_advance is none
    and held.last_known_length is none
    and held.announced is none

  @phase = :working
  @attempt = Attempt.new(episode, now)
  @is_slow = false
}

// Begins the wait for its first report again, as its episode is only now being sent.
pub fn Worker.start_waiting(edit self, now: MonotonicTime) {
  require @attempt is some(held) and held.last_advance is none
  claim @attempt?.episode == (old @attempt)?.episode and @attempt?.advanced_at == now
  claim @attempt?.last_known_length is none and @attempt?.announced is none

  @attempt = @attempt.map(unbegun => Attempt.new(unbegun.episode, now))
}

// Returns true the first time that it's found slow on an episode. Nothing is done to a slow worker.
pub fn Worker.has_become_slow(edit self, learned: Speeds, timing: Timing) -> Bool {
  if @is_slow { return false }
  @is_slow = @attempt is some(held) and held.is_slow(learned, timing.patience)
  @is_slow
}

pub fn Worker.hear(edit self, message: Message, now: MonotonicTime, timing: Timing) -> Heard {
  // Repeating a position changes nothing, so it neither moves the deadline nor calls off a stop.
  claim if message is :progress(_, report) and old @attempt is some(held) {
    if held.has_reached(report.stage, report.position) { identical(self, old self) }
  }

  // Nor does anything else that it says, unless that's about its own episode.
  claim if old @attempt is some(held) {
    is_about_it = match message {
      :progress(episode, _) | :pause(episode, _) | :done(episode) => episode == held.episode
      :ready => false
    }

    is_about_it or (identical(self, old self) and result is :nothing)
  }

  // A stage that has reached its end gets no more time for going past it. No length puts that end
  // beyond twice the longest one.
  claim if message is :progress(_, report) and old @attempt is some(held) {
    if held.has_reached_end(report, timing.patience.max_length) {
      @phase == old @phase and @attempt?.advanced_at == held.advanced_at
    }
  }

  // It lets go of its episode only by finishing it, and not once it's being stopped.
  claim (result is :finished(_))
    == (message is :done(episode)
      and (old self).holds(episode)
      and old @phase is :working | :diagnosing(_))
  claim match result {
    :finished(finished) =>
      old @attempt is some(held) and identical(finished, held) and @attempt is none
    else => @attempt?.episode == (old @attempt)?.episode
  }

  // The canary takes back only the failures that it had while it owed that.
  claim @canary_failures == if result is :finished(_) { 0 } else { old @canary_failures }
  claim @failures
    == if result is :finished(finished) and not finished.episode.starts_with(".canary-") {
      0
    } else {
      old @failures
    }

  // A new position in its episode starts the wait again, even during the diagnostics.
  claim if message is :progress(episode, report) and old @attempt is some(held) {
    if old @phase is :working | :diagnosing(_)
        and held.episode == episode
        and held.has_room_for(report.stage)
        and not held.has_reached(report.stage, report.position)
        and not held.has_reached_end(report, timing.patience.max_length) {
      @phase is :working
        and @attempt?.advanced_at == now
        and @attempt?.last_advance == report
        and @attempt?.announced is none
    }
  }

  // A pause counts just while it's at work on that episode. It isn't progress, and the longest
  // stands for them all.
  claim if message is :pause(episode, pause) {
    if old @phase is :working and old @attempt is some(held) and held.episode == episode {
      @phase is :working
        and @attempt is some(paused)
        and paused.announced == max(pause, held.announced else 0s)
        and paused.is_as_far_as(held)
    } else {
      identical(self, old self) and result is :nothing
    }
  }

  // Nothing else gives it extra time, and just an advance or `done` ends that.
  claim if message is not :pause(_, _) {
    @attempt?.announced
      == if result is :advanced | :recovered | :finished(_) {
        none
      } else {
        (old @attempt)?.announced
      }
  }

  claim if result is :advanced | :recovered {
    message is :progress(_, report)
      and @attempt?.advanced_at == now
      and @attempt?.last_advance == report
  }

  // It's idle, and so has no deadline, just when it has asked for an episode.
  claim if old @phase is :preparing(_) | :diagnosing(_) and old @attempt is none {
    (@phase is :idle) == (message is :ready)
  }

  claim if result is :finished(_) { @phase == :preparing(now) }

  // Nothing that it says gets it replaced or interrupted.
  claim if @phase is :down(_) | :diagnosing(_) { @phase == old @phase }

  // Once it's being stopped, even `done` may stand for output that was cut short.
  if @phase is not :preparing(_) | :working | :diagnosing(_) { return :nothing }
  match message {
    :ready => {
      if @attempt is not none { return :nothing }
      @phase = :idle
      :ready
    }
    :progress(episode, report) => {
      edit held = @attempt else return :nothing
      if held.episode != episode { return :nothing }
      if not held.observe(report, now, timing.patience.max_length) { return :nothing }
      if replace(edit @phase, :working) is :diagnosing(_) { :recovered } else { :advanced }
    }
    :pause(episode, pause) => {
      if @phase is not :working { return :nothing }
      edit held = @attempt else panic("a worker at work holds an episode")
      if held.episode == episode and held.announce(pause) { :pausing(episode) } else { :nothing }
    }
    :done(episode) => {
      if not @holds(episode) { return :nothing }
      @phase = :preparing(now)
      @canary_failures = 0
      if CopyName.of(episode) is none { @failures = 0 }
      :finished(@attempt.take() else panic("it holds the episode"))
    }
  }
}

// The process has ended, or couldn't be started.
pub fn Worker.end(edit self, owes_canary: Bool) -> Ending {
  claim @phase is :ended

  // It's only called stuck if it was asked for diagnostics, and being dismissed is no failure.
  claim (result is :stuck) == (old @phase is :diagnosing(_) | :interrupted)
  claim (result is :dismissed) == (old @phase is :dismissed)
  spec added = if result is :dismissed { 0 } else { 1 }
  claim @failures == old @failures + if owes_canary { 0 } else { added }
  claim @canary_failures == old @canary_failures + if owes_canary { added } else { 0 }

  ending: Ending = match replace(edit @phase, :ended) {
    :diagnosing(_) | :interrupted => :stuck
    :dismissed => :dismissed
    :preparing(_) | :idle | :working => :crashed
    :down(_) | :ended => panic("there was no process to end")
  }

  if ending is :dismissed { return ending }
  if owes_canary { @canary_failures += 1 } else { @failures += 1 }
  ending
}

// These strays were there while this worker couldn't have left any.
pub fn Worker.rule_out(edit self, strays: Set<Int>) {
  claim @others_strays == strays

  @others_strays = strays
}

// Frees its episode and lets it be replaced, unless one of these stray processes may be its own.
pub fn Worker.release(edit self, strays: Set<Int>, now: MonotonicTime) {
  require @phase is :ended
  claim (@phase is :down(_)) == every pid in strays { (old @others_strays).has(pid) }
  claim if @phase is :down(_) {
    @attempt is none
  } else {
    identical(self, Worker { ..old self, others_strays: @others_strays })
  }

  claim if @phase is :down(restart_at) { restart_at <= now + 1m }

  // Whatever the canary has shown, a worker that keeps failing on real episodes is slowed.
  claim if @phase is :down(restart_at) {
    every (count, delay) in [(2, 1s), (3, 5s), (4, 15s), (5, 1m)] {
      if @failures >= count { restart_at >= now + delay }
    }
  }

  // A stray that has gone is forgotten, since one of its own processes may get that ID later.
  claim every pid: Int {
    @others_strays.has(pid) == ((old @others_strays).has(pid) and strays.has(pid))
  }

  @others_strays.retain(pid => strays.has(pid))
  if strays.any(pid => not @others_strays.has(pid)) { return }
  @attempt = none
  @phase = :down(now + restart_delay(@failures + @canary_failures))
}

// A worker that keeps failing is slowed down, so that it doesn't run through the whole inbox.
table restart_delay(failures: Size) -> Duration {
  0..=1 => 0s
  2     => 1s
  3     => 5s
  4     => 15s
  else  => 1m
}
