// Which worker may take which episode.
import ./blame { Ledger }
import ./worker { Worker }

pub fn is_held(episode: Str, workers: [Worker]) -> Bool { workers.any(each => each.holds(episode)) }

pub fn may_take(taker: Worker, episode: Str, workers: [Worker], ledger: Ledger) -> Bool {
  // No episode is worked on twice at once, or given back to a worker that stalled on it.
  claim if result {
    not ledger.has_stalled(taker.name, episode)
      and every each in workers { each.attempt?.episode != episode }
  }

  // A retry goes to a worker that's doing well, if one could take it. Otherwise two bad workers
  // could pass a good episode between them, and get it set aside.
  could_try(taker, episode, ledger)
    and not is_held(episode, workers)
    and (taker.failures == 0
      or not ledger.is_suspect(episode)
      or not workers.any(each => each.failures == 0 and could_try(each, episode, ledger)))
}

// Every worker in service has stalled on the episode, and they're too few to set it aside.
pub fn is_stranded(episode: Str, workers: [Worker], ledger: Ledger) -> Bool {
  ledger.is_suspect(episode) and not workers.any(each => could_try(each, episode, ledger))
}

fn could_try(taker: Worker, episode: Str, ledger: Ledger) -> Bool {
  not taker.is_retired and not ledger.has_stalled(taker.name, episode)
}
