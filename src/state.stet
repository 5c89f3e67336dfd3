// All that the watchdog remembers between runs. A decision is saved together with the chores that
// carry it out, so that the next run can finish them after a crash.
import format
import json { Json }
import ./blame { Counting, Ledger, Limits, Stall, Strike }
import ./folders { CopyName, Place }
import ./incident {
  Blamed, Event, Incident, OutageBegan, OutageEnded, Resumed, Retired, SetAside, StallRecord,
  Suspended,
}
import ./probation { Probation }
import ./speeds { Sample, Speeds }

// Doing a chore twice is the same as doing it once.
pub type Chore =
  | record(Incident)
  | settle(episode: Text, to: Place)
  | retire(worker: Text)
  | remove_copy(CopyName)

pub type State {
  pub readonly speeds: Speeds = Speeds.new(),
  pub readonly ledger: Ledger = Ledger.new(),
  pub readonly probation: Probation = Probation.new(),
  pub readonly chores: List<Chore> = [],
  last_incident: Int = 0,
  // It has changed since `storage.commit` last saved it and did its chores. This isn't in the file.
  pub readonly needs_commit: Bool = true,
}
  // Whatever changes, it's committed. So a method that changes anything has to set `needs_commit`.
  claim every method except [mark_committed] { @needs_commit or identical(self, old self) }
  claim @needs_commit or @chores.is_empty()

  // No incident's number is used again, which would replace its record.
  claim every method { @last_incident >= old @last_incident }

  // No chore is dropped before it's done.
  claim every method except [mark_committed] { @chores.starts_with(old @chores) }

  // Only stalls set an episode aside, and only blame retires a worker.
  claim every method except [add_stall, set_aside_overdue, finish_canary, set_aside] {
    every index in (old @chores).size..@chores.size { @chores[index] is not :settle(_, :set_aside) }
  }

  claim every method except [blame_workers] {
    every index in (old @chores).size..@chores.size { @chores[index] is not :retire(_) }
  }

  // No verdict changes who is doing badly.
  claim every method except [set_doing_well] {
    identical(@ledger.doing_badly, (old @ledger).doing_badly)
  }

  // Only a finished episode teaches anything or goes to done/, and the canary isn't one.
  claim every method except [add_finish] {
    identical(@speeds, old @speeds) and every index in (old @chores).size..@chores.size {
      @chores[index] is not :settle(_, :done)
    }
  }

  // Nothing else lets a worker off the canary, or ends its suspension.
  claim every method except [finish_canary, begin_without_canary, let_off] {
    every worker: Text {
      (@probation.owes(worker) or not (old @probation).owes(worker))
        and (@probation.is_suspended(worker) or not (old @probation).is_suspended(worker))
    }
  }

pub State is Json {
  is_saved = true
  skip needs_commit
}

pub fn State.new() -> State { State {} }

pub fn State.incident_count(self) -> Int { @last_incident }

// Keeps new records from replacing those of a state file that has been removed.
pub fn State.number_after(edit self, incident_number: Int) {
  @last_incident = max(@last_incident, incident_number)
  @needs_commit = true
}

pub fn State.mark_committed(edit self) {
  @chores.clear()
  @needs_commit = false
}

pub fn State.add_finish(edit self, episode: Str, samples: [(Text, Sample)]) {
  claim every (stage, sample) in samples { Speeds.learn(_, stage, sample) called }

  // A pause that the earlier episodes all had is still waited out, if this one had it too.
  claim every stage: Text, pause: Duration {
    if (old @speeds).has_always_paused(stage, pause) and every (name, sample) in samples {
      name != stage or (sample.longest_pause is some(longest) and longest >= pause)
    } {
      @speeds.has_always_paused(stage, pause)
    }
  }

  for (stage, sample) in samples { @speeds.learn(stage, sample) }
  @chores.push(:settle(episode, :done))
  @needs_commit = true
}

// Blames the workers that stalled on an episode that another has finished, and returns those that
// are now retired.
pub fn State.blame_workers(
  edit self,
  episode: Str,
  finished_by: Str,
  now: Moment,
  limits: Limits,
) -> List<Text> {
  // A worker is only retired when another one finishes an episode that it stalled on.
  claim every worker in result {
    worker != finished_by and (old @ledger).has_stalled(worker, episode)
  }

  // It also takes the ledger's finding that the worker has enough strikes.
  claim every name in result { Ledger.add_strike(worker: name) returned some(_) }

  claim before Ledger.add_strike(_, _, strike, given) {
    strike.episode == episode and strike.at == now and given == limits
  }

  // Every other worker that stalled on it is blamed, and is retired if that's the finding.
  claim every name: Text {
    if name != finished_by and (old @ledger).has_stalled(name, episode) {
      Ledger.add_strike(worker: name) called
    }
  }

  claim every Ledger.add_strike(_, blamed, _, _) returned finding {
    if finding is not none { result.has(blamed) }
  }

  // Those are the only workers whose retirement is carried out.
  claim every index in (old @chores).size..@chores.size {
    if @chores[index] is :retire(worker) { result.has(worker) }
  }

  @needs_commit = true
  var retired = List<Text>()
  for stall in @ledger.acquit(episode, finished_by) {
    worker = stall.worker
    strike = Strike { episode, incident: stall.incident, finished_by, at: now }
    _ = @record(:worker_blamed(Blamed { worker, strike }), now)
    strikes = @ledger.add_strike(worker, strike, limits) else continue
    _ = @record(:worker_retired(Retired { worker, strikes }), now)
    @chores.push(:retire(worker))
    retired.push(worker)
  }

  retired
}

pub fn State.set_doing_well(edit self, worker: Str, is_well: Bool) {
  if @ledger.is_doing_well(worker) == is_well { return }
  @ledger.set_doing_well(worker, is_well)
  @needs_commit = true
}

pub fn State.forget_worker(edit self, worker: Str) {
  @ledger.forget_worker(worker)
  @needs_commit = true
}

pub fn State.forget_episode(edit self, episode: Str) {
  _ = @ledger.close(episode)
  @needs_commit = true
}

// Records a stall that isn't held against anything.
pub fn State.note_stall(edit self, stall: StallRecord, now: Moment) {
  claim @chores.last() is some(:record(incident)) and incident.event.value == :stall(stall)

  _ = @record(:stall(stall), now)
}

pub fn State.add_stall(
  edit self,
  stall: StallRecord,
  now: Moment,
  limits: Limits,
  counting: Counting,
) {
  // No episode is set aside but this one, and only if enough different workers have stalled on it.
  claim every index in (old @chores).size..@chores.size {
    if @chores[index] is :settle(settled, _) {
      stall.episode == settled
        and (old @ledger).workers_stalled_on(settled, stall.worker) >= limits.set_aside_after
    }
  }

  claim if counting is :confirmed_only {
    every index in (old @chores).size..@chores.size { @chores[index] is :record(_) }
  }

  // Then it always is, unless the stall has to be confirmed.
  claim if counting is :every_stall
      and stall.episode is some(stalled)
      and (old @ledger).workers_stalled_on(stalled, stall.worker) >= limits.set_aside_after {
    @chores.last() is some(:settle(settled, :set_aside)) and settled == stalled
  }

  // The stall is kept unless that happens, which closes the episode's case. No other is counted.
  claim every worker: Text, other: Text {
    had_stalled = (old @ledger).has_stalled(worker, other)
    @ledger.has_stalled(worker, other)
      == if stall.episode == other {
        State.set_aside never called and (worker == stall.worker or had_stalled)
      } else {
        had_stalled
      }
  }

  // The verdict's record has enough evidence.
  claim before State.set_aside(judged, settled, _, given) {
    given == counting and judged.ledger.evidence(settled, counting).size >= limits.set_aside_after
  }

  number = @record(:stall(stall), now)
  episode = stall.episode else return
  @ledger.add_stall(episode, Stall { worker: stall.worker, incident: number })
  if @ledger.counts(stall.worker, episode, counting)
      and @ledger.is_overdue(episode, limits, counting) {
    @set_aside(episode, now, counting)
  }
}

// A stall may just have been confirmed, or an earlier run may have needed more than this one does.
pub fn State.set_aside_overdue(edit self, now: Moment, limits: Limits, counting: Counting) {
  claim every index in (old @chores).size..@chores.size {
    if @chores[index] is :settle(settled, _) {
      (old @ledger).overdue(limits, counting).has(settled)
    }
  }

  // Each of those is set aside.
  claim every episode in (old @ledger).overdue(limits, counting) {
    @chores.has(:settle(episode, :set_aside))
  }

  overdue = @ledger.overdue(limits, counting)
  for episode in overdue {
    invariant every index in (old @chores).size..@chores.size {
      if @chores[index] is :settle(settled, _) { overdue.has(settled) }
    }

    @set_aside(episode, now, counting)
  }
}

fn State.set_aside(edit self, episode: Str, now: Moment, counting: Counting) {
  // Its record gives just the stalls that count against it.
  claim before State.record(_, event, _) {
    event is :episode_set_aside(verdict)
      and verdict.episode == episode
      and verdict.stalls == (old @ledger).evidence(episode, counting)
  }

  stalls = @ledger.evidence(episode, counting)
  @forget_episode(episode)
  _ = @record(:episode_set_aside(SetAside { episode, stalls }), now)
  @chores.push(:settle(episode, :set_aside))
}

// In a run with a canary, the worker has stalled or crashed, with or without an episode.
pub fn State.add_failure(edit self, worker: Str, now: Moment) {
  // It now owes the canary, and is suspended just if it owed that already. No other is affected.
  claim every name: Text {
    did_owe = (old @probation).owes(name)
    @probation.owes(name) == (did_owe or name == worker)
      and @probation.is_suspended(name)
        == ((old @probation).is_suspended(name) or (did_owe and name == worker))
  }

  // A suspension drops its unconfirmed stalls, so that no later canary can confirm them.
  claim every name: Text, episode: Text {
    is_dropped = name == worker
      and (old @probation).owes(worker)
      and not (old @probation).is_suspended(worker)
      and (old @ledger).is_unconfirmed(worker, episode)
    @ledger.has_stalled(name, episode)
      == ((old @ledger).has_stalled(name, episode) and not is_dropped)
  }

  if @probation.is_suspended(worker) { return }
  @needs_commit = true
  if not @probation.owes(worker) { return @probation.require_canary(worker) }
  @probation.suspend(worker)
  dropped_stalls = @ledger.drop_unconfirmed(worker)
  _ = @record(:worker_suspended(Suspended { worker, dropped_stalls }), now)
}

// Unlike an episode, the canary teaches nothing, and doesn't show that its worker is doing well.
pub fn State.finish_canary(
  edit self,
  worker: Str,
  finished: CopyName,
  now: Moment,
  limits: Limits,
  counting: Counting,
) {
  // It's free to work, and any outage is over. No other worker is let off.
  claim not @probation.is_outage and every name: Text {
    @probation.owes(name) == (name != worker and (old @probation).owes(name))
      and @probation.is_suspended(name) == (name != worker and (old @probation).is_suspended(name))
  }

  // Its stalls are confirmed, and no others, and then the episodes are judged by these limits.
  claim before Ledger.confirm(_, confirmer) { confirmer == worker }
  claim before State.set_aside_overdue(_, _, given, counted) {
    given == limits and counted == counting and Ledger.confirm called
  }

  // That judging is its last step, and the only one that moves an episode.
  claim last State.set_aside_overdue(judged, _, _, _) returned _ and identical(judged, self)
  claim before State.set_aside_overdue(unjudged, _, _, _) {
    every index in (old @chores).size..unjudged.chores.size {
      unjudged.chores[index] is not :settle(_, _)
    }
  }

  @let_off(worker, now)
  @end_outage(worker, now)
  @chores.push(:remove_copy(finished))
  @ledger.confirm(worker)
  @needs_commit = true
  @set_aside_overdue(now, limits, counting)
}

// An earlier run may have had no canary, or had workers that aren't here to confirm their stalls.
pub fn State.begin_with_canary(edit self, workers: [Text]) {
  // Each stall that's left unconfirmed has a worker that's due to confirm it or be suspended.
  claim every name: Text, episode: Text {
    if @ledger.is_unconfirmed(name, episode) { workers.has(name) and @probation.owes(name) }
  }

  // It brings no stall back.
  claim every name: Text, episode: Text {
    if @ledger.has_stalled(name, episode) { (old @ledger).has_stalled(name, episode) }
  }

  stalled = @ledger.unconfirmed_workers().keys()
  for at, worker in stalled {
    invariant every name: Text, episode: Text {
      if @ledger.is_unconfirmed(name, episode) {
        stalled[at..].has(name) or (workers.has(name) and @probation.owes(name))
      }
    }

    @needs_commit = true
    if workers.has(worker) {
      @probation.require_canary(worker)
    } else {
      _ = @ledger.drop_unconfirmed(worker)
    }
  }
}

pub fn State.begin_without_canary(edit self, now: Moment) {
  claim every name: Text {
    not @probation.owes(name) and not @probation.is_suspended(name)
  }

  for worker in @probation.owing.keys() { @let_off(worker, now) }
}

// The worker no longer owes the canary, and is resumed if it was suspended.
fn State.let_off(edit self, worker: Str, now: Moment) {
  if @probation.is_suspended(worker) { _ = @record(:worker_resumed(Resumed { worker }), now) }
  @probation.let_off(worker)
  @needs_commit = true
}

pub fn State.check_for_outage(edit self, in_service: [Text], now: Moment) {
  claim @probation.is_outage
    == ((old @probation).is_outage
      or (in_service.size > 0 and every worker in in_service { @probation.is_suspended(worker) }))

  if @probation.is_outage or in_service.is_empty() { return }
  if not in_service.all(worker => @probation.is_suspended(worker)) { return }
  @probation.set_outage(true)
  _ = @record(:outage_began(OutageBegan { workers: in_service }), now)
}

// The worker has finished the canary or an episode, which ends any outage.
pub fn State.end_outage(edit self, worker: Str, now: Moment) {
  if not @probation.is_outage { return }
  @probation.set_outage(false)
  _ = @record(:outage_ended(OutageEnded { worker }), now)
}

// Drops the stalls of episodes that were removed by hand, which a new episode of the same name
// would otherwise inherit.
pub fn State.forget_episodes_except(edit self, present: [Text]) {
  names = Set.of(present)
  gone = @ledger.suspects().filter(episode => not names.has(episode))
  for episode in gone { @forget_episode(episode) }
}

// Returns the new incident's number.
fn State.record(edit self, take event: Event, now: Moment) -> Int {
  claim result == old @last_incident + 1 and result == @last_incident
  claim @chores.last() is some(:record(incident)) and incident.number == result

  @needs_commit = true
  @last_incident += 1
  @chores.push(:record(Incident { number: @last_incident, at: now, event: format.Flat(event) }))
  @last_incident
}
