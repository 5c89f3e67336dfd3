// Compares stalls across workers. A stall alone blames nobody. If other workers stall on the same
// episode, the episode is to blame, and if another one finishes it, the worker is.
import json { Json }

// One stall can't tell the worker from the episode.
pub type WorkerCount = Int where it >= 2
pub type StrikeCount = Int where it >= 1

pub data Limits { set_aside_after: WorkerCount, retire_after: StrikeCount, forgive_after: Duration }

// Which stalls count against an episode.
pub type Counting = every_stall | confirmed_only

// `incident` is the number of the stall's record.
pub data Stall { worker: Text, incident: Int }

// A stall that no longer counts, since it wasn't confirmed.
pub data Dropped { episode: Text, incident: Int }

// A stall on an episode that another worker then finished.
pub data Strike { episode: Text, incident: Int, finished_by: Text, at: Moment }

pub type Ledger {
  // For each unsettled episode, the workers that stalled on it, each with its incident.
  stalls: Map<Text, Map<Text, Int>>,
  // For each of those episodes, the workers that have since finished the canary.
  confirmed: Map<Text, Set<Text>> = Map(),
  strikes: Map<Text, List<Strike>>,
  // The workers that have stalled or crashed since they last finished an episode.
  pub readonly doing_badly: Set<Text> = Set(),
}
  // Nothing else holds a stall or a strike against anyone.
  claim every method except [add_stall] {
    every worker: Text, episode: Text {
      if @has_stalled(worker, episode) { (old self).has_stalled(worker, episode) }
    }
  }

  // Nothing else confirms a stall, so a new one never begins as confirmed.
  claim every method except [confirm] {
    every worker: Text, episode: Text {
      if @is_confirmed(worker, episode) { (old self).is_confirmed(worker, episode) }
    }
  }

  claim every method except [add_strike, forget_worker] { identical(@strikes, old @strikes) }

  // Nothing else changes who is doing badly, not even a retirement.
  claim every method except [set_doing_well] { identical(@doing_badly, old @doing_badly) }

pub Ledger is Json

pub fn Ledger.new() -> Ledger { Ledger { stalls: Map(), strikes: Map() } }

pub fn Ledger.has_stalled(self, worker: Str, episode: Str) -> Bool {
  @stalls.get(episode) is some(workers) and workers.has(worker)
}

pub fn Ledger.is_confirmed(self, worker: Str, episode: Str) -> Bool {
  @has_stalled(worker, episode) and @confirmed.get(episode) is some(workers) and workers.has(worker)
}

pub spec fn Ledger.is_unconfirmed(self, worker: Str, episode: Str) -> Bool {
  @has_stalled(worker, episode) and not @is_confirmed(worker, episode)
}

pub fn Ledger.is_doing_well(self, worker: Str) -> Bool { not @doing_badly.has(worker) }

pub fn Ledger.set_doing_well(edit self, worker: Str, is_well: Bool) {
  claim every other: Text {
    @is_doing_well(other) == if other == worker { is_well } else { (old self).is_doing_well(other) }
  }

  if is_well { @doing_badly.swap_remove(worker) } else { @doing_badly.add(worker) }
}

pub fn Ledger.suspects(self) -> List<Text> { @stalls.keys() }

pub fn Ledger.is_suspect(self, episode: Str) -> Bool {
  @stalls.get(episode) is some(workers) and not workers.is_empty()
}

// Enough workers have stalled on the episode to set it aside, if their stalls are confirmed.
pub fn Ledger.has_enough_stalls(self, episode: Str, limits: Limits) -> Bool {
  claim result == (@evidence(episode, :every_stall).size >= limits.set_aside_after)

  @stalls.get(episode) is some(workers) and workers.size >= limits.set_aside_after
}

// Whether the worker's stall on the episode counts toward setting that aside.
pub fn Ledger.counts(self, worker: Str, episode: Str, counting: Counting) -> Bool {
  counting is :every_stall or @is_confirmed(worker, episode)
}

// Returns the stalls that count against an episode.
pub fn Ledger.evidence(self, episode: Str, counting: Counting) -> List<Stall> {
  // They're from different workers, and with a canary they're just the confirmed ones.
  claim every i in 0..result.size {
    every j in 0..i { result[i].worker != result[j].worker }
  }

  claim every stall in result {
    @has_stalled(stall.worker, episode)
      and (counting is :every_stall or @is_confirmed(stall.worker, episode))
  }

  claim every worker: Text {
    if @has_stalled(worker, episode)
        and (counting is :every_stall or @is_confirmed(worker, episode)) {
      any stall in result { stall.worker == worker }
    }
  }

  workers = @stalls.get(episode) else return []
  as_stalls(workers).filter(stall => @counts(stall.worker, episode, counting))
}

fn as_stalls(workers: Map<Text, Int>) -> List<Stall> {
  workers.entry_list().map(entry => Stall { worker: entry.key, incident: entry.value })
}

// Enough stalls count against the episode to set it aside.
pub fn Ledger.is_overdue(self, episode: Str, limits: Limits, counting: Counting) -> Bool {
  @evidence(episode, counting).size >= limits.set_aside_after
}

pub fn Ledger.overdue(self, limits: Limits, counting: Counting) -> List<Text> {
  claim every episode: Text {
    result.has(episode) == (@evidence(episode, counting).size >= limits.set_aside_after)
  }

  claim if counting is :every_stall {
    every episode: Text {
      result.has(episode)
        == (@stalls.get(episode) is some(workers) and workers.size >= limits.set_aside_after)
    }
  }

  @stalls.keys().filter(episode => @is_overdue(episode, limits, counting))
}

// How many different workers have stalled on the episode, counting this one.
pub spec fn Ledger.workers_stalled_on(self, episode: Str, latest: Str) -> Int {
  workers = @stalls.get(episode) else return 1
  if workers.has(latest) { workers.size } else { workers.size + 1 }
}

pub spec fn Ledger.strikes_against(self, worker: Str) -> [Strike] {
  if @strikes.get(worker) is some(strikes) { strikes } else { [] }
}

pub fn Ledger.add_stall(edit self, episode: Str, stall: Stall) {
  // A worker that stalls on it again is counted once.
  claim @stalls.get(episode)?.size == (old self).workers_stalled_on(episode, stall.worker)

  // The stall is kept, and is held against no other worker or episode.
  claim every worker: Text, other: Text {
    @has_stalled(worker, other)
      == ((worker == stall.worker and other == episode) or (old self).has_stalled(worker, other))
  }

  claim not @is_confirmed(stall.worker, episode)

  edit workers = @stalls.get_or_insert(episode, Map())
  workers[stall.worker] = stall.incident
  if edit @confirmed.get(episode) is some(earlier) { earlier.swap_remove(stall.worker) }
}

// The worker has finished the canary, which shows that it was able to work.
pub fn Ledger.confirm(edit self, worker: Str) {
  claim identical(@stalls, old @stalls)
  claim every other: Text, episode: Text {
    @is_confirmed(other, episode)
      == if other == worker {
        @has_stalled(worker, episode)
      } else {
        (old self).is_confirmed(other, episode)
      }
  }

  for episode, workers in @stalls {
    invariant every other: Text, each: Text {
      @is_confirmed(other, each)
        == ((old self).is_confirmed(other, each)
          or (other == worker and @has_stalled(worker, each) and not _rest.has(each)))
    }

    if workers.has(worker) { @confirmed.get_or_insert(episode, Set()).add(worker) }
  }
}

// Returns the workers that have a stall which isn't confirmed.
pub fn Ledger.unconfirmed_workers(self) -> Set<Text> {
  claim every worker: Text, episode: Text {
    if @is_unconfirmed(worker, episode) { result.has(worker) }
  }

  var found = Set<Text>()
  for episode, workers in @stalls {
    invariant every worker: Text, each: Text {
      if @is_unconfirmed(worker, each) and not _rest.has(each) { found.has(worker) }
    }

    found.extend(workers.keys().filter(worker => not @is_confirmed(worker, episode)))
  }

  found
}

// Forgets a worker's unconfirmed stalls, and returns them.
pub fn Ledger.drop_unconfirmed(edit self, worker: Str) -> List<Dropped> {
  claim identical(@confirmed, old @confirmed)
  claim every other: Text, episode: Text {
    @has_stalled(other, episode)
      == if other == worker {
        (old self).is_confirmed(worker, episode)
      } else {
        (old self).has_stalled(other, episode)
      }
  }

  var dropped = List<Dropped>()
  episodes = @stalls.keys()
  for at, episode in episodes {
    invariant identical(@confirmed, old @confirmed)
    invariant every other: Text, each: Text {
      @has_stalled(other, each)
        == if other == worker and episodes[..at].has(each) {
          (old self).is_confirmed(worker, each)
        } else {
          (old self).has_stalled(other, each)
        }
    }

    if @is_confirmed(worker, episode) { continue }
    incident = @stalls[episode].swap_remove(worker) else continue
    dropped.push(Dropped { episode, incident })
  }

  @stalls.retain((_, workers) => not workers.is_empty())
  dropped
}

// Forgets the stalls on an episode, and returns them.
pub fn Ledger.close(edit self, episode: Str) -> List<Stall> {
  @confirmed.swap_remove(episode)
  as_stalls(@stalls.swap_remove(episode) else return [])
}

// Clears an episode that was finished, and returns the stalls that were their workers' fault.
pub fn Ledger.acquit(edit self, episode: Str, finished_by: Str) -> List<Stall> {
  claim every stall in result {
    stall.worker != finished_by and (old self).has_stalled(stall.worker, episode)
  }

  claim every worker: Text {
    if worker != finished_by and (old self).has_stalled(worker, episode) {
      any stall in result { stall.worker == worker }
    }
  }

  // One episode never counts twice against a worker.
  claim every i in 0..result.size {
    every j in 0..i { result[i].worker != result[j].worker }
  }

  claim not @is_suspect(episode)

  @close(episode).filter(stall => stall.worker != finished_by)
}

// Returns the evidence against the worker, if it's now to be retired.
pub fn Ledger.add_strike(edit self, worker: Str, strike: Strike, limits: Limits) -> List<Strike>? {
  claim if result is some(evidence) {
    evidence.size >= limits.retire_after and every each in evidence {
      each == strike
        or ((old @strikes).get(worker) is some(earlier)
          and earlier.has(each)
          and strike.at - each.at < limits.forgive_after)
    }
  }

  // The strike is kept once, with those that haven't expired, and against no other worker.
  claim every other: Text {
    earlier = (old self).strikes_against(other)
    @strikes_against(other)
      == if other == worker {
        earlier.filter(each => strike.at - each.at < limits.forgive_after) + [strike]
      } else {
        earlier
      }
  }

  claim (result is not none) == (@strikes_against(worker).size >= limits.retire_after)

  edit strikes = @strikes.get_or_insert(worker, [])
  strikes.retain(earlier => strike.at - earlier.at < limits.forgive_after)
  strikes.push(strike)
  if strikes.size < limits.retire_after { none } else { copy strikes }
}

pub fn Ledger.has_stall_or_strike(self, worker: Str) -> Bool {
  @strikes.has(worker) or @stalls.any((_, workers) => workers.has(worker))
}

// Drops a retired worker's stalls and strikes. Its stalls say nothing about the episodes, and if
// it's repaired it starts afresh.
pub fn Ledger.forget_worker(edit self, worker: Str) {
  claim every other: Text {
    @strikes_against(other) == if other == worker { [] } else { (old self).strikes_against(other) }
  }

  claim every other: Text, episode: Text {
    @has_stalled(other, episode) == (other != worker and (old self).has_stalled(other, episode))
  }

  claim not @has_stall_or_strike(worker)

  @strikes.swap_remove(worker)
  for _, edit workers in @stalls { workers.swap_remove(worker) }
  @stalls.retain((_, workers) => not workers.is_empty())
  for _, edit workers in @confirmed { workers.swap_remove(worker) }
  @confirmed.retain((_, workers) => not workers.is_empty())
}
