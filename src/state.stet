// All that the watchdog remembers between runs. A decision is saved together with the chores that
// carry it out, so that the next run can finish them after a crash.
import format
import json { Json }
import ./blame { Ledger, Limits, Stall }
import ./folders { Place }
import ./incident { Event, Incident, SetAside, StallRecord }
import ./speeds { Sample, Speeds }

// Doing a chore twice is the same as doing it once.
pub type Chore = record(Incident) | settle(episode: Text, to: Place)

pub type State {
  pub readonly speeds: Speeds = Speeds.new(),
  pub readonly ledger: Ledger = Ledger.new(),
  pub readonly chores: List<Chore> = [],
  last_incident: Int = 0,
}

pub State is Json { is_saved = true }

pub fn State.new() -> State { State {} }

// Keeps new records from replacing those of a state file that has been removed.
pub fn State.number_after(edit self, incident_number: Int) {
  @last_incident = max(@last_incident, incident_number)
}

pub fn State.clear_chores(edit self) { @chores.clear() }

pub fn State.add_finish(edit self, episode: Str, samples: [(Text, Sample)]) {
  for (stage, sample) in samples { @speeds.learn(stage, sample) }
  @chores.push(:settle(episode, :done))
  _ = @ledger.close(episode)
}

pub fn State.add_stall(edit self, stall: StallRecord, now: Moment, limits: Limits) {
  number = @record(:stall(stall), now)
  episode = stall.episode else return
  counted = Stall { worker: stall.worker, incident: number }
  stalls = @ledger.add_stall(episode, counted, limits) else return
  _ = @record(:episode_set_aside(SetAside { episode, stalls }), now)
  @chores.push(:settle(episode, :set_aside))
}

// Drops the stalls of episodes that were removed by hand, which a new episode of the same name
// would otherwise inherit. Returns whether there were any.
pub fn State.forget_episodes_except(edit self, present: [Text]) -> Bool {
  names = Set.of(present)
  gone = @ledger.suspects().filter(episode => not names.has(episode))
  for episode in gone { _ = @ledger.close(episode) }
  not gone.is_empty()
}

// Returns the new incident's number.
fn State.record(edit self, take event: Event, now: Moment) -> Int {
  @last_incident += 1
  @chores.push(:record(Incident { number: @last_incident, at: now, event: format.Flat(event) }))
  @last_incident
}
