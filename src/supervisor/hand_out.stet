// Gives the idle workers their episodes, or the canary.
part of supervisor

// Gives each idle worker the canary if it owes that, or else an episode that it may take. Those
// that have been begun go first.
fn Supervisor.hand_out(edit self) {
  // No worker is left idle beside a begun episode that it may take.
  claim if succeeds {
    last Folders.episodes(_, :working) returned begun and every each in @workers {
      each.phase is not :idle or every episode in begun {
        not dispatch.may_take(each, episode, @workers, @state.ledger, @config.limits)
      }
    }
  }

  // One that owes the canary is given nothing else, and isn't left idle.
  claim before Supervisor.assign(current, taker, episode) {
    episode.starts_with(".canary-") or not current.state.probation.owes(current.workers[taker].name)
  }

  claim if succeeds {
    every each in @workers {
      each.phase is not :idle or each.is_retired or not @state.probation.owes(each.name)
    }
  }

  if @arrivals.is_empty() {
    for episode in @folders.episodes(:inbox) { @arrivals.push_back(episode) }
  }

  begun = @folders.episodes(:working)
  @state.forget_episodes_except(begun)
  @commit_changes()
  var given = List<Int>()
  for index in 0..@workers.size {
    invariant every earlier in 0..index {
      @workers[earlier].phase is not :idle or every episode in begun {
        not dispatch.may_take(@workers[earlier], episode, @workers, @state.ledger, @config.limits)
      }
    }

    if @workers[index].phase is not :idle or @workers[index].is_retired { continue }
    @assign(index, @next_for(index, begun) else continue)
    given.push(index)
  }

  // Nothing is sent until the loop next waits, and the admissions may have taken long.
  for index in given { @workers[index].start_waiting(Clock.monotonic()) }

  stranded =
    begun.filter(each => dispatch.is_stranded(each, @workers, @state.ledger, @config.limits))
  for episode in stranded {
    if not @stranded.has(episode) {
      Log.line("episode {episode} is waiting for a worker that hasn't stalled on it")
    }
  }

  @stranded = Set.of(stranded)
}

// Returns what to give an idle worker, once that's in working/.
fn Supervisor.next_for(edit self, index: Int, begun: [Text]) -> Text? {
  claim identical(@workers, old @workers) and identical(@state, old @state)
  claim @config.limits == (old @config).limits
  claim if succeeds {
    match result {
      some(episode) => dispatch.is_free(episode, @workers)
      none => every episode in begun {
        not dispatch.may_take(@workers[index], episode, @workers, @state.ledger, @config.limits)
      }
    }
  }

  if @state.probation.owes(@workers[index].name) { return @copy_canary(index) }
  retry = begun.first_where(
    each => dispatch.may_take(@workers[index], each, @workers, @state.ledger, @config.limits)
  )

  copy retry else @admit_next()
}

// Puts a fresh copy in working/ for this worker, and returns its name.
fn Supervisor.copy_canary(self, index: Int) -> CopyName {
  original = @config.canary else panic("a run without a canary begins with nobody owing it")
  name = original.copy_name(@workers[index].name)
  if dispatch.is_held(name, @workers) { panic("each worker's copy has a name of its own") }
  @folders.put_copy(name, original.contents)
  name
}

fn Supervisor.admit_next(edit self) -> Text? {
  while @arrivals.pop_front() is some(episode) {
    if not dispatch.is_held(episode, @workers) and @folders.admit(episode) { return episode }
  }

  none
}

fn Supervisor.assign(edit self, index: Int, episode: Str) {
  proved require dispatch.is_free(episode, @workers)

  @log(index, "given {episode}")
  @workers[index].assign(episode, Clock.monotonic())

  // A worker that has closed its input won't advance, and is dealt with like any other that's
  // stuck.
  _ = @processes.send(index, "{episode}\n")
}
