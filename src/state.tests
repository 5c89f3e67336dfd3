test "whatever was learned is read back from state.json" (samples: List<(Text, Sample)>) {
  var saved = State.new()
  saved.add_finish("a", samples)
  expect json.decode_saved<State>(json.encode(saved)) == saved
}

// Returns the stalls that set the episode aside, if this one does that.
fn State.crash(edit self, worker: Str, episode: Str) -> List<(Text, Int)>? {
  limits = Limits { set_aside_after: 3, retire_after: 2, forgive_after: 24h }
  stall = StallRecord {
    worker,
    cause: :crashed,
    episode,
    stage: none,
    position: none,
    length: none,
    since_advance: none,
    allowed_wait: none,
    ending: "exited with code 1",
    recent_output: [],
    diagnostics: none,
  }

  @mark_committed()
  @add_stall(stall, Moment.epoch(), limits, :every_stall)
  if @chores.size == 1 { return none }
  [_, :record(incident), :settle(_, :set_aside)] = @chores else panic("expected a verdict")
  :episode_set_aside(verdict) = incident.event.value else panic("expected its record")
  verdict.stalls.map(each => (copy each.worker, each.incident))
}

test "an episode is set aside at the third different worker, and not at the third stall" {
  var current = State.new()
  for worker in ["ann", "ann", "ann", "bob", "bob"] { expect current.crash(worker, "a") is none }
  expect current.crash("cy", "b") is none
  expect current.crash("cy", "a") == [("ann", 3), ("bob", 5), ("cy", 7)]
  expect not current.ledger.is_suspect("a") and current.ledger.is_suspect("b")
}
