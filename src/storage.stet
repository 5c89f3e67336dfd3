// Loads and saves the state, and does its chores.
import io
import json
import ./folders { Folders }
import ./state { Chore, State }

pub data Damaged { reason: json.Error }

Damaged is Shown {
  fn text(self) -> LogLine { "state.json is damaged: {@reason}" }
}

// Also finishes the chores that the last run left.
pub fn load(layout: Folders) -> State {
  var loaded = State.new()
  if io.exists(layout.state_file()) {
    saved = io.read(layout.state_file())
    loaded = json.decode_saved<State>(saved) catch reason { fail Damaged { reason } }
  }

  for name in io.list_names(layout.of(:incidents)) {
    if name.trim_suffix(".json").to_int() is some(number) { loaded.number_after(number) }
  }

  layout.finish_admissions()
  commit(layout, edit loaded)
  loaded
}

pub fn commit(layout: Folders, edit current: State) {
  save(layout, current)
  if current.chores.is_empty() { return }
  for chore in current.chores { carry_out(layout, chore) }

  // A chore that stayed in the file could later move a new episode of the same name.
  current.clear_chores()
  save(layout, current)
}

fn save(layout: Folders, current: State) { io.save(layout.state_file(), json.encode(current)) }

fn carry_out(layout: Folders, chore: Chore) {
  match chore {
    :record(incident) => {
      file = layout.file(:incidents, "{incident.number.zero_pad(6)}.json")
      io.save(file, json.pretty(json.encode(incident)) + "\n")
      Log.line("{incident}")
    }
    :settle(episode, to) => layout.settle(episode, to)
    :retire(worker) =>
      io.save(layout.file(:retired, worker), "Remove this file to reinstate the worker.\n")
  }
}
