const limits = Limits { set_aside_after: 3, retire_after: 2, forgive_after: 24h }

fn by(worker: Str) -> Stall { Stall { worker, incident: 1 } }

fn strike_at(time: Duration) -> Strike {
  Strike { episode: "a", incident: 1, finished_by: "bob", at: Moment.epoch() + time }
}

test "finishing an episode blames the others that stalled on it, once" {
  var ledger = Ledger.new()
  for worker in ["ann", "bob"] { ledger.add_stall("a", by(worker)) }
  expect ledger.acquit("a", "bob") == [by("ann")]
  expect ledger.acquit("a", "bob").is_empty()
}

test "a worker is retired at its own second strike" {
  var ledger = Ledger.new()
  expect ledger.add_strike("ann", strike_at(0h), limits) is none
  expect ledger.add_strike("cy", strike_at(1h), limits) is none
  expect ledger.add_strike("ann", strike_at(2h), limits) == [strike_at(0h), strike_at(2h)]
}

test "a strike is forgiven after a day" {
  var ledger = Ledger.new()
  for time in [0h, 24h, 48h] {
    expect ledger.add_strike("ann", strike_at(time), limits) is none
  }

  expect ledger.add_strike("ann", strike_at(71h), limits) == [strike_at(48h), strike_at(71h)]
}

test "a retired worker's stalls and strikes no longer count" {
  var ledger = Ledger.new()
  for worker in ["ann", "bob"] { ledger.add_stall("a", by(worker)) }
  _ = ledger.add_strike("ann", strike_at(0h), limits)
  ledger.forget_worker("ann")
  ledger.add_stall("a", by("cy"))
  expect not ledger.is_overdue("a", limits, :every_stall)
  expect ledger.has_stalled("bob", "a") and not ledger.has_stalled("ann", "a")
  expect ledger.add_strike("ann", strike_at(1h), limits) is none
}

test "with a canary, only the confirmed stalls count against an episode" {
  var ledger = Ledger.new()
  for worker in ["ann", "bob", "cy", "di"] {
    ledger.add_stall("a", by(worker))
    expect not ledger.is_overdue("a", limits, :confirmed_only)
  }

  for worker in ["ann", "ann", "di", "eve"] { ledger.confirm(worker) }
  expect ledger.overdue(limits, :confirmed_only).is_empty()
    and ledger.overdue(limits, :every_stall) == ["a"]
  ledger.confirm("bob")
  expect ledger.overdue(limits, :confirmed_only) == ["a"]
  expect ledger.evidence("a", :confirmed_only) == [by("ann"), by("bob"), by("di")]
}

test "a confirmation isn't kept for a later stall" {
  var ledger = Ledger.new()
  ledger.add_stall("a", by("ann"))
  ledger.confirm("ann")
  if each(true, false) { _ = ledger.close("a") } else { ledger.forget_worker("ann") }
  expect ledger == Ledger.new()
  ledger.add_stall("a", by("ann"))
  expect not ledger.is_confirmed("ann", "a")
}
