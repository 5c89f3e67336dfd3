// Whole fleets on the simulated machine, judged only by where the files end up.
import json
import server/scenarios { power_loss, start_command, wait }
import ./helpers/machine { deliver, folder_and_program, leave_begun, with_fake_workers }
import ./helpers/results { incident_record, is_in }
import ./helpers/state_file { leave_state }

const options = "{folder_and_program} --first-wait 5s --min-wait 2s --diagnostics-wait 1s"

fn places_of(episode: Str) -> Text {
  folders = ["inbox", "working", "done", "set-aside"]
  folders.filter(folder => is_in(folder, episode)).join(" ")
}

// Returns each incident's kind, in order. The simulation can also hang a worker before it's ready,
// which says nothing about an episode, so those stalls are left out.
fn incident_kinds() -> List<Text> {
  var kinds = List<Text>(), number = 1
  while incident_record(number) is some(record) {
    fields = json.parse(record)
    kind = fields.at("kind").text()
    if kind != "stall" or fields.at("episode").opt_text() is not none { kinds.push(kind) }
    number += 1
  }

  kinds
}

table Episode | script: Str                    | is_bad: Bool {
  good        | ""                             | false
  hangs_ann   | "ann:stall"                    | false
  crashes_ann | "ann:crash"                    | false
  hangs_all   | "ann:stall bob:stall cy:stall" | true
  crashes_all | "ann:crash bob:crash cy:stall" | true
}

test "only bad episodes are set aside, and no good worker is retired" (episodes: [Episode; 5])
    with scenarios {
  set_time_limit(120s)
  with_fake_workers(() => {
    for number, episode in episodes { deliver("{number}", episode.script) }
    _ = start_command("{options} --worker ann --worker bob --worker cy --retire-after 2")
    wait(2m)
    for number, episode in episodes {
      expect places_of("{number}") == if episode.is_bad { "set-aside" } else { "done" }
    }

    expect not is_in("retired", "bob") and not is_in("retired", "cy")
    blamed = incident_kinds().count(kind => kind == "worker_blamed")
    expect is_in("retired", "ann") == (blamed >= 2)
  })
}

test "no episode, verdict or record is lost or repeated, whatever fails" with scenarios {
  set_time_limit(120s)
  with_fake_workers(() => {
    command = "{options} --worker ann --worker bob"
    deliver("bad", "ann:crash bob:crash")
    simulate(() => {
      first = start_command(command)
      wait(2s)
      first.signal(:kill)
    })

    power_loss()
    _ = start_command(command)
    wait(30s)
    expect places_of("bad") == "set-aside"
    expect incident_kinds() == ["stall", "stall", "episode_set_aside"]
  })
}

// A run is hit by a fault, the next one settles the episode, and only then does the power fail.
// Returns where the episode is, which that mustn't change.
fn lasting_place_of(episode: Str) -> Text {
  command = "{options} --worker ann --worker bob"
  simulate(() => {
    first = start_command(command)
    wait(1s)
    first.signal(:kill)
  })

  _ = start_command(command)
  wait(15s)
  settled = places_of(episode)
  power_loss()
  expect places_of(episode) == settled
  settled
}

test "a verdict that a killed run began outlasts a later power failure" with scenarios {
  set_time_limit(120s)
  with_fake_workers(() => {
    leave_state(chores: [:settle("bad", "set_aside")])
    leave_begun("bad")
    expect lasting_place_of("bad") == "set-aside"
  })
}

test "an episode that a killed run admitted isn't back after a later power failure" with scenarios {
  set_time_limit(120s)
  with_fake_workers(() => {
    deliver("good")
    place = lasting_place_of("good")

    // If the faults hit both workers' own processes, the episode has stalled on both.
    stalls = incident_kinds().count(kind => kind == "stall")
    expect place == if stalls == 2 { "set-aside" } else { "done" }
  })
}

test "a retirement is carried out in full, whatever fails" with scenarios {
  set_time_limit(120s)
  with_fake_workers(() => {
    command = "{options} --worker ann --worker bob --retire-after 1"
    leave_state(stalls: [("a", [("ann", 1)])])
    leave_begun("a")

    simulate(() => {
      first = start_command(command)
      wait(11s)
      first.signal(:kill)
    })

    power_loss()
    _ = start_command(command)
    wait(15s)

    // If the fault hit bob's own process, the episode has stalled on both workers.
    outcome = (places_of("a"), incident_kinds(), is_in("retired", "ann"))
    if incident_kinds().has("stall") {
      expect outcome == ("set-aside", ["stall", "episode_set_aside"], false)
    } else {
      expect outcome == ("done", ["worker_blamed", "worker_retired"], true)
    }
  })
}
