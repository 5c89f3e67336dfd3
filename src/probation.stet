// Which workers have to finish the canary before they're given another episode.
import json { Json }

pub type Probation { pub readonly owing: Set<Text> = Set() }

pub Probation is Json

pub fn Probation.new() -> Probation { Probation {} }

pub fn Probation.owes(self, worker: Str) -> Bool { @owing.has(worker) }

pub fn Probation.require_canary(edit self, worker: Str) { @owing.add(worker) }

pub fn Probation.release(edit self, worker: Str) { @owing.swap_remove(worker) }
