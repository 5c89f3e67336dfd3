// Which worker may take which episode.
import ./blame { Ledger, Limits }
import ./worker { Worker }

pub fn is_held(episode: Str, workers: [Worker]) -> Bool { workers.any(each => each.holds(episode)) }

pub spec fn is_free(episode: Str, workers: [Worker]) -> Bool {
  every each in workers { each.attempt?.episode != episode }
}

// It's in service, and has no stall on the episode that still counts.
spec fn is_eligible(taker: Worker, episode: Str, ledger: Ledger) -> Bool {
  not taker.is_retired and not ledger.has_stalled(taker.name, episode)
}

pub fn may_take(
  taker: Worker,
  episode: Str,
  workers: [Worker],
  ledger: Ledger,
  limits: Limits,
) -> Bool {
  // No episode is worked on twice at once, or given back to a worker that stalled on it.
  claim if result {
    is_eligible(taker, episode, ledger) and is_free(episode, workers)
  }

  // One with enough stalls is given to nobody while they wait to be confirmed.
  claim if ledger.has_enough_stalls(episode, limits) { not result }

  // Any other is allowed, except that a retry goes to a worker that's doing well, if one could take
  // it. Otherwise two bad workers could pass a good episode between them, and get it set aside.
  claim if is_eligible(taker, episode, ledger)
      and is_free(episode, workers)
      and not ledger.has_enough_stalls(episode, limits) {
    is_kept_for_another = not ledger.is_doing_well(taker.name)
      and ledger.is_suspect(episode)
      and any each in workers {
        ledger.is_doing_well(each.name) and is_eligible(each, episode, ledger)
      }

    result == not is_kept_for_another
  }

  could_try(taker, episode, ledger)
    and not is_held(episode, workers)
    and not ledger.has_enough_stalls(episode, limits)
    and (ledger.is_doing_well(taker.name)
      or not ledger.is_suspect(episode)
      or not workers.any(
        each => ledger.is_doing_well(each.name) and could_try(each, episode, ledger)
      ))
}

// The workers never all leave an episode to each other. While it has too few stalls for a verdict,
// some worker may take it, or else it's stranded, which is logged.
pub proof fn no_retry_is_left_out(episode: Str, workers: [Worker], ledger: Ledger, limits: Limits) {
  require is_free(episode, workers), not ledger.has_enough_stalls(episode, limits)

  claim if any each in workers { is_eligible(each, episode, ledger) } {
    any each in workers { may_take(each, episode, workers, ledger, limits) }
  }

  claim if ledger.is_suspect(episode) {
    is_stranded(episode, workers, ledger, limits)
      == every each in workers { not may_take(each, episode, workers, ledger, limits) }
  }
}

// Of a worker, only what outlasts a restart decides whether it may take a free episode.
pub proof fn a_restart_changes_no_retry(
  episode: Str,
  earlier: [Worker],
  later: [Worker],
  ledger: Ledger,
  limits: Limits,
) {
  require is_free(episode, earlier), is_free(episode, later), earlier.size == later.size
  require every index in 0..earlier.size {
    earlier[index].name == later[index].name
      and earlier[index].is_retired == later[index].is_retired
  }

  claim every index in 0..earlier.size {
    may_take(earlier[index], episode, earlier, ledger, limits)
      == may_take(later[index], episode, later, ledger, limits)
  }
}

// Every worker in service has stalled on the episode, and they're too few to set it aside.
pub fn is_stranded(episode: Str, workers: [Worker], ledger: Ledger, limits: Limits) -> Bool {
  ledger.is_suspect(episode)
    and not ledger.has_enough_stalls(episode, limits)
    and not workers.any(each => could_try(each, episode, ledger))
}

fn could_try(taker: Worker, episode: Str, ledger: Ledger) -> Bool {
  not taker.is_retired and not ledger.has_stalled(taker.name, episode)
}
