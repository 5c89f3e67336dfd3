// Which workers have to finish the canary before they're given another episode, and whether there's
// an outage.
import json { Json }

pub type Probation {
  pub readonly owing: Set<Text> = Set(),
  // Those of them that have failed again while they owed it.
  pub readonly suspended: Set<Text> = Set(),
  pub readonly is_outage: Bool = false,
}
  claim every worker in @suspended { @owing.has(worker) }

pub Probation is Json

pub fn Probation.new() -> Probation { Probation {} }

pub fn Probation.owes(self, worker: Str) -> Bool { @owing.has(worker) }

pub fn Probation.is_suspended(self, worker: Str) -> Bool { @suspended.has(worker) }

pub fn Probation.require_canary(edit self, worker: Str) { @owing.add(worker) }

pub fn Probation.suspend(edit self, worker: Str) {
  require @owes(worker)

  @suspended.add(worker)
}

pub fn Probation.let_off(edit self, worker: Str) {
  @suspended.swap_remove(worker)
  @owing.swap_remove(worker)
}

pub fn Probation.set_outage(edit self, is_outage: Bool) { @is_outage = is_outage }
