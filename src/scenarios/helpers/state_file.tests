// Writes the state.json that an earlier run would have left. It uses none of the program's types,
// so that a change to the saved names fails a test, and a test can leave out what an older version
// didn't save.
import json { Json }
import server/scenarios { write_file }

pub data SavedSample is Json { took: Int, length: Int, longest_step: Int, longest_pause: Int? }

pub data SavedStrike is Json { episode: Text, incident: Int, finished_by: Text, at: Text }

pub data PendingStall is Json {
  number: Int,
  kind: Text = "stall",
  at: Text = "2027-01-07T12:00:00Z",
  worker: Text = "ann",
  cause: Text = "stuck",
  ending: Text = "ended by signal 2",
  recent_output: List<Text> = [],
}

pub type SavedChore = record(PendingStall) | settle(episode: Text, to: Text)

SavedChore is Json

data SavedSpeeds is Json { samples: Map<Text, List<SavedSample>> }

data SavedLedger is Json {
  stalls: Map<Text, Map<Text, Int>>,
  confirmed: Map<Text, List<Text>>?,
  strikes: Map<Text, List<SavedStrike>>,
  doing_badly: List<Text>?,
}

data StateFile is Json {
  speeds: SavedSpeeds?,
  ledger: SavedLedger?,
  chores: List<SavedChore>?,
  last_incident: Int?,
}

// What isn't given is left out of the file, and there's only a ledger if `stalls` is given. That
// has the workers that stalled on each episode, each with its incident's number.
pub fn leave_state(
  samples: List<(Text, List<SavedSample>)>? = none,
  stalls: List<(Text, List<(Text, Int)>)>? = none,
  confirmed: List<(Text, List<Text>)>? = none,
  strikes: List<(Text, List<SavedStrike>)> = [],
  doing_badly: List<Text>? = none,
  chores: List<SavedChore>? = none,
  last_incident: Int? = none,
) {
  require stalls is not none or (confirmed is none and strikes.is_empty() and doing_badly is none)

  speeds = samples.map(stages => SavedSpeeds { samples: Map.of_pairs(stages) })
  ledger = stalls.map(episodes => SavedLedger {
    stalls: Map.of(episodes, ((episode, workers)) => (copy episode, Map.of_pairs(workers))),
    confirmed: confirmed.map(pairs => Map.of_pairs(pairs)),
    strikes: Map.of_pairs(strikes),
    doing_badly,
  })

  write_file("show/state.json", json.encode(StateFile { speeds, ledger, chores, last_incident }))
}
