// Keeps the workers in step with retired/, where the operator may create or remove a file.
part of supervisor

// retired/ has been listed in this call. No name in it has a stall that counts, or is in service.
spec fn has_dropped_the_retired(layout: Folders, ledger: Ledger, workers: [Worker]) -> Bool {
  last io.list_names(path) returned names
    and identical(path, layout.of(:retired))
    and every name in names {
      every episode: Text { not ledger.has_stalled(name, episode) }
        and every each in workers { each.name != name or each.is_retired }
    }
}

// Returns the names in retired/, once none of them counts any more. A retirement counts from when
// its file exists, so nothing else is waited for between this and a verdict.
fn Supervisor.read_retirements(edit self) -> List<Text> {
  claim before Supervisor.retire(_, named) {
    last io.list_names returned files and files.has(named)
  }

  claim @state.needs_commit or identical(@state, old @state)

  loop {
    retired = io.list_names(@folders.of(:retired))
    fresh = retired.filter(name => @still_counts(name))
    if fresh.is_empty() { return retired }
    for name in fresh {
      Log.line("{system.unquoted_line(name)}: out of service")
      @retire(name)
    }
  }
}

// The name may be that of a worker from an earlier run, which only the ledger knows.
fn Supervisor.still_counts(self, name: Str) -> Bool {
  @state.ledger.has_stall_or_strike(name)
    or @workers.any(each => each.name == name and not each.is_retired)
}

// The name may be that of a worker from an earlier run.
fn Supervisor.retire(edit self, name: Str) {
  @state.forget_worker(name)
  for edit each in @workers {
    if each.name == name { each.set_retired(true) }
  }
}

// This has to wait until a round is over, as a worker that it retires has no file until then.
fn Supervisor.reinstate_except(edit self, retired: [Text]) {
  for index in 0..@workers.size {
    if @workers[index].is_retired and not retired.has(@workers[index].name) {
      @log(index, "back in service")
      @workers[index].set_retired(false)
    }
  }
}
