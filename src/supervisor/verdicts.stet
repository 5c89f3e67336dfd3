// Tells the state what can bring a verdict: the start of a run, a finish and an exit.
part of supervisor

// Judges the stalls from earlier runs by this one's limits.
fn Supervisor.review_stalls(edit self) {
  // Those of a retired worker or a removed episode don't count.
  claim before State.set_aside_overdue(_, _, limits, counting) {
    limits == (old @config).limits
      and counting == (old @config).counting()
      and State.forget_episodes_except called
  }

  claim before State.set_aside_overdue(judged, _, _, _) {
    has_dropped_the_retired(old @folders, judged.ledger, [])
  }

  // With a canary, every stall that's unconfirmed waits for it. Without one, nobody owes it.
  claim before State.set_aside_overdue(judged, _, _, _) {
    every name: Text, episode: Text {
      if (old @config).canary is none {
        not judged.probation.owes(name)
      } else {
        judged.probation.owes(name) or not judged.ledger.is_unconfirmed(name, episode)
      }
    }
  }

  claim before State.begin_without_canary { (old @config).canary is none }

  @state.forget_episodes_except(@folders.episodes(:working))
  _ = @read_retirements()
  if @config.canary is none {
    @state.begin_without_canary(Clock.now())
  } else {
    @state.begin_with_canary(@config.workers)
  }

  @state.set_aside_overdue(Clock.now(), @config.limits, @config.counting())
  @commit_changes()
}

fn Supervisor.finish(edit self, index: Int, take finished: Attempt, now: MonotonicTime) {
  // Blame comes from this episode, finished by a worker in service, by the operator's limits.
  claim before State.blame_workers(_, acquitted, finished_by, _, limits) {
    finisher = (old @workers)[index]
    acquitted == finished.episode
      and finished_by == finisher.name
      and not finisher.is_retired
      and limits == (old @config).limits
  }

  claim before Supervisor.retire(_, name) {
    any State.blame_workers returned retired { retired.has(name) }
  }

  claim State.blame_workers called or (old @workers)[index].is_retired

  // The worker is now doing well, and that changes for no other.
  claim every name: Text {
    @state.ledger.is_doing_well(name)
      == (name == (old @workers)[index].name or (old @state).ledger.is_doing_well(name))
  }

  claim not @state.probation.is_outage

  episode = copy finished.episode
  @state.add_finish(episode, finished.finish(now))
  @state.set_doing_well(@workers[index].name, true)
  @state.end_outage(@workers[index].name, Clock.now())

  // If a worker that has just been retired could retire others, there might be none left.
  if @workers[index].is_retired { return @state.forget_episode(episode) }
  retired = @state.blame_workers(episode, @workers[index].name, Clock.now(), @config.limits)
  for name in retired { @retire(name) }
}

fn Supervisor.finish_canary(edit self, index: Int, finished: CopyName) {
  claim before State.finish_canary(_, finisher, _, _, limits, counting) {
    finisher == (old @workers)[index].name
      and limits == (old @config).limits
      and counting == (old @config).counting()
  }

  claim State.finish_canary called

  @state.finish_canary(
    @workers[index].name,
    finished,
    Clock.now(),
    @config.limits,
    @config.counting(),
  )
}

fn Supervisor.handle_exit(edit self, index: Int, ending: Str, now: MonotonicTime) {
  // A worker that the watchdog dismissed hasn't stalled, and one exit is at most one stall.
  claim before Supervisor.add_stall(_, stalled, _, _, _) {
    stalled == index
      and last Worker.end returned :stuck | :crashed
      and Supervisor.add_stall never called
  }

  // The canary can only take this failure back if the worker owed it already.
  claim before Worker.end(ended, owed) { owed == (old @state).probation.owes(ended.name) }

  // Every stuck worker gets a record, and so does one that crashes with an episode, unless it's
  // suspended already.
  claim after Worker.end(ended) returned how {
    if how is :stuck or (how is :crashed and ended.attempt is not none) {
      (Supervisor.add_stall called) == not (old @state).probation.is_suspended(ended.name)
    }
  }

  // Unless it was dismissed, it's now doing badly, and that changes for no other worker.
  claim every name: Text {
    ended = (old @workers)[index]
    has_failed = name == ended.name and ended.phase is not :dismissed
    @state.ledger.is_doing_well(name)
      == (not has_failed and (old @state).ledger.is_doing_well(name))
  }

  // With a canary it then owes that, and is suspended if it owed it already.
  claim if (old @config).canary is not none and (old @workers)[index].phase is not :dismissed {
    failed = (old @workers)[index].name
    did_owe = (old @state).probation.owes(failed)
    @state.probation.owes(failed) and @state.probation.is_suspended(failed) == did_owe
  } else {
    identical(@state.probation, (old @state).probation)
  }

  // Failing while it owes the canary counts against no episode, and leaves no stall to confirm.
  claim if (old @config).canary is not none and (old @workers)[index].phase is not :dismissed {
    failed = (old @workers)[index].name
    every episode: Text {
      if (old @state).probation.owes(failed) and @state.ledger.has_stalled(failed, episode) {
        (old @state).ledger.is_confirmed(failed, episode)
          or ((old @state).probation.is_suspended(failed)
            and (old @state).ledger.has_stalled(failed, episode))
      }
    }
  }

  @outputs[index].end()
  name = copy @workers[index].name
  cause: Cause = match @workers[index].end(owes_canary: @state.probation.owes(name)) {
    :stuck => :stuck
    :crashed => :crashed
    :dismissed => return
  }

  @state.set_doing_well(name, false)

  // A worker that can't start, or is suspended, would fill the folder with records.
  is_stall = cause is :stuck or @workers[index].attempt is not none
  if is_stall and not @state.probation.is_suspended(name) {
    @add_stall(index, cause, ending, now)
  } else if @outputs[index].recent_lines().last() is some(line) {
    @log(index, "its last words were {line}")
  }

  if @config.canary is none { return }
  @state.add_failure(name, Clock.now())
  @check_for_outage()
}

fn Supervisor.add_stall(edit self, index: Int, cause: Cause, ending: Str, now: MonotonicTime) {
  // It counts against the episode that this worker holds, by the operator's limits.
  claim before State.add_stall(_, counted, _, limits, counting) {
    stalled = (old @workers)[index]
    counted.worker == stalled.name
      and counted.episode == stalled.attempt?.episode
      and not stalled.is_retired
      and not (old @state).probation.owes(stalled.name)
      and limits == (old @config).limits
      and counting == (old @config).counting()
  }

  // The record gives the last advance as it was reported.
  claim before State.add_stall(_, counted, _, _, _) {
    reported = (old @workers)[index].attempt?.last_advance
    counted.position == reported?.position and counted.length == reported?.stated_length
  }

  // Its allowed wait includes any pause that was announced.
  spec waited = (old @workers)[index].attempt.map(
    tried => tried.unannounced_wait((old @state).speeds, (old @config).timing.patience)
      + (tried.announced else 0s)
  )

  claim before State.add_stall(_, counted, _, _, _) { counted.allowed_wait == waited }
  claim before State.note_stall(_, noted, _) { noted.allowed_wait == waited }

  claim State.add_stall called
    or (old @workers)[index].is_retired
    or (old @state).probation.owes((old @workers)[index].name)

  claim State.add_stall called or State.note_stall called

  held = @workers[index].attempt
  stall = StallRecord {
    worker: @workers[index].name,
    cause,
    episode: held?.episode,
    stage: held?.last_advance?.stage,
    position: held?.last_advance?.position,
    length: held?.last_advance?.stated_length,
    since_advance: held.map(tried => now - tried.advanced_at),
    allowed_wait: held.map(tried => tried.allowed_wait(@state.speeds, @config.timing.patience)),
    ending,
    recent_output: @outputs[index].recent_lines(),
    diagnostics: @outputs[index].diagnostic_lines(),
  }

  // A worker that owes the canary holds no real episode.
  if @workers[index].is_retired or @state.probation.owes(stall.worker) {
    @state.note_stall(stall, Clock.now())
  } else {
    @state.add_stall(stall, Clock.now(), @config.limits, @config.counting())
  }
}

fn Supervisor.check_for_outage(edit self) {
  in_service = @workers.filter_map(each => if each.is_retired { none } else { copy each.name })
  @state.check_for_outage(in_service, Clock.now())
}
