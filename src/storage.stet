// Loads and saves the state, and does its chores.
import io
import json
import ./folders { Folders }
import ./state { Chore, State }

// A name in incidents/ can raise the count to 2^56, and no run gets from there to this.
const unreachable_count = 100_000_000_000_000_000

pub data Damaged { reason: LogLine }

Damaged is Shown {
  fn text(self) -> LogLine { "state.json is damaged: {@reason}" }
}

// Also finishes the chores that the last run left.
pub fn load(layout: Folders) -> State {
  claim if succeeds { result.chores.is_empty() }

  // Nothing that was saved is thrown away. Each chore is done, however many there are.
  claim if succeeds {
    io.exists(layout.state_file()) returned false or any io.read(path) returned contents {
      identical(path, layout.state_file()) and any json.decode_saved<State>(source) returned saved {
        source == contents
          and identical(result.speeds, saved.speeds)
          and identical(result.ledger, saved.ledger)
          and identical(result.probation, saved.probation)
          and result.incident_count() >= saved.incident_count()
          and every chore in saved.chores { carry_out(_, chore) returned _ }
      }
    }
  }

  // Whatever the folder holds, no run could use up the numbers that are left for incidents.
  claim if succeeds { 0 <= result.incident_count() <= Int.max_value() / 2 }

  var loaded = if io.exists(layout.state_file()) {
    decode(io.read(layout.state_file()))
  } else {
    State.new()
  }

  spec as_read = loaded
  for name in io.list_names(layout.of(:incidents)) {
    // The numbering only raises the count.
    invariant identical(loaded.speeds, as_read.speeds)
      and identical(loaded.ledger, as_read.ledger)
      and identical(loaded.probation, as_read.probation)
      and identical(loaded.chores, as_read.chores)
      and loaded.incident_count() >= as_read.incident_count()

    // No run ever counted beyond a Size, and there might be no room to count on from there.
    number = name.trim_suffix(".json").to_int() else continue
    loaded.number_after(Size.of(number) else continue)
  }

  layout.sync_moves()
  layout.finish_admissions()
  layout.remove_copies()
  commit(layout, edit loaded)
  loaded
}

fn decode(contents: [u8]) -> State {
  // Nothing else is called damaged.
  claim every json.decode_saved<State> returned decoded {
    if 0 <= decoded.incident_count() < 100_000_000_000_000_000 { succeeds }
  }

  saved = json.decode_saved<State>(contents) catch e { fail Damaged { reason: "{e}" } }
  if not (0 <= saved.incident_count() < unreachable_count) {
    fail Damaged { reason: "no run could have counted {saved.incident_count()} incidents" }
  }

  saved
}

pub fn commit(layout: Folders, edit current: State) {
  // A chore is saved before it's begun, and stays saved until it's done.
  claim before carry_out(_, chore) { last save(_, saved) returned _ and saved.chores.has(chore) }

  claim before save(_, saved) {
    every chore in (old current).chores {
      saved.chores.has(chore) or carry_out(_, chore) returned _
    }
  }

  claim if succeeds {
    current.chores.is_empty()
      and not current.needs_commit
      and last save(_, saved) returned _
      and identical(saved, current)
  }

  // It does every chore, and changes nothing else.
  claim if succeeds {
    every chore in (old current).chores { carry_out(_, chore) returned _ }
  }

  claim identical(current.speeds, (old current).speeds)
    and identical(current.ledger, (old current).ledger)
    and identical(current.probation, (old current).probation)
    and current.incident_count() == (old current).incident_count()

  if not current.chores.is_empty() { save(layout, current) }
  for chore in current.chores { carry_out(layout, chore) }

  // A chore that stayed in the file could later move a new episode of the same name.
  current.mark_committed()
  save(layout, current)
}

fn save(layout: Folders, current: State) {
  claim if succeeds { io.save returned _ }

  io.save(layout.state_file(), json.encode(current))
}

fn carry_out(layout: Folders, chore: Chore) {
  // An episode only goes where its chore says, and a chore that fails isn't taken for done.
  claim before Folders.settle(_, moved, target) {
    chore is :settle(episode, to) and moved == episode and target == to
  }

  claim if succeeds {
    match chore {
      :settle(_, _) => Folders.settle returned _
      :record(_) | :retire(_) => io.save returned _
      :remove_copy(_) => io.remove returned _
    }
  }

  match chore {
    :record(incident) => {
      file = layout.file(:incidents, "{incident.number.zero_pad(6)}.json")
      io.save(file, json.pretty(json.encode(incident)) + "\n")
      Log.line("{incident}")
    }
    :settle(episode, to) => layout.settle(episode, to)
    :retire(worker) =>
      io.save(layout.file(:retired, worker), "Remove this file to reinstate the worker.\n")
    :remove_copy(name) => layout.remove_copy(name)
  }
}
