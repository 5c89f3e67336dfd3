// All that the watchdog remembers between runs. A decision is saved together with the chores that
// carry it out, so that the next run can finish them after a crash.
import format
import json { Json }
import ./folders { Place }
import ./incident { Event, Incident, StallRecord }
import ./speeds { Sample, Speeds }

// Doing a chore twice is the same as doing it once.
pub type Chore = record(Incident) | settle(episode: Text, to: Place)

pub type State {
  pub readonly speeds: Speeds = Speeds.new(),
  pub readonly chores: List<Chore> = [],
  last_incident: Int = 0,
}

pub State is Json { is_saved = true }

pub fn State.new() -> State { State {} }

// Keeps new records from replacing those of a state file that has been removed.
pub fn State.number_after(edit self, incident_number: Int) {
  @last_incident = max(@last_incident, incident_number)
}

pub fn State.clear_chores(edit self) { @chores.clear() }

pub fn State.add_finish(edit self, episode: Str, samples: [(Text, Sample)]) {
  for (stage, sample) in samples { @speeds.learn(stage, sample) }
  @chores.push(:settle(episode, :done))
}

pub fn State.add_stall(edit self, stall: StallRecord, now: Moment) {
  _ = @record(:stall(stall), now)
}

// Returns the new incident's number.
fn State.record(edit self, take event: Event, now: Moment) -> Int {
  @last_incident += 1
  @chores.push(:record(Incident { number: @last_incident, at: now, event: format.Flat(event) }))
  @last_incident
}
