// Runs with a canary, through outages, restarts and faults.
import exec
import io
import json
import server/scenarios { power_loss, start_command, wait }
import ./helpers/machine {
  Interruption, deliver, end_run, leave_begun, quick, reinstate, retire, set_service, shut_down,
  two_with_canary, two_workers, with_service,
}
import ./helpers/results {
  given_to, incident_fields, incident_records, incidents, is_in, logged, saved_state,
}
import ./helpers/state_file { leave_state }

// Returns the kind of each record in incidents/ that isn't a stall's, in order.
fn changes() -> List<Text> {
  kinds = incident_records().map(record => json.parse(record).at("kind").text())
  kinds.filter(kind => kind != "stall")
}

const all_episodes = ["a", "b", "c"]

test "an outage counts against nothing, and work resumes after it and any restart" with scenarios {
  with_service(() => {
    set_service(each("ann:crash bob:crash", "ann:stall bob:stall"))
    for episode in all_episodes { deliver(episode, "shared") }
    first = start_command("{two_with_canary} --retire-after 1 {quick}")
    wait(1m)
    expect incidents(first).size == 7 and incidents(first)[6] == "an outage has begun"
    expect incident_fields(7, ["kind", "workers"]) == `"outage_began" ["ann","bob"]`
    end_run(first, each(Interruption.all))

    second = start_command("{two_with_canary} --retire-after 1 {quick}")
    wait(30s)
    set_service("bob:crash")
    wait(2m)
    expect incidents(second) == ["worker ann is resumed", "the outage is over"]
    expect incident_fields(9, ["kind", "worker"]) == `"outage_ended" "ann"`
    expect all_episodes.all(episode => is_in("done", episode))
    set_service("")
    wait(80s)
    expect incidents(second)[2..] == ["worker bob is resumed"]
  })
}

test "stalls that were waiting for the canary at a restart are dropped by an outage"
    with scenarios {
  with_service(() => {
    deliver("a", "ann:crash bob:crash")
    first = start_command(two_with_canary)
    wait(5s)
    end_run(first, each(Interruption.all))

    // The workers either crash on the canary, which gets records, or before they're ready.
    can_start = each(true, false)
    set_service("ann:crash bob:crash")
    if not can_start { Exec.register("encoder", exec.Script { code: 1 }) }
    _ = start_command(two_with_canary)
    wait(1m)
    expect changes() == ["worker_suspended", "worker_suspended", "outage_began"]
    expect incident_fields(if can_start { 7 } else { 5 }, ["kind"]) == `"outage_began"`
    expect is_in("working", "a") and saved_state().contains(`"stalls":{}`)
  })
}

test "workers that can't start are an outage, with no stall" with scenarios {
  with_service(() => {
    Exec.register("encoder", exec.Script { code: 1 })
    run = start_command(two_with_canary)
    wait(5m)
    expect incidents(run)
      == ["worker ann is suspended", "worker bob is suspended", "an outage has begun"]
  })
}

test "an outage goes by the workers in service, and any that finishes an episode ends it"
    with scenarios {
  with_service(() => {
    Exec.register("encoder", exec.Script { code: 1 }, ["ann"])
    run = start_command(two_with_canary)
    wait(5s)
    for name in ["ann", "bob"] { retire(name) }
    wait(5s)
    expect incidents(run) == ["worker ann is suspended"]

    reinstate("ann")
    wait(2s)
    expect incident_fields(2, ["kind", "workers"]) == `"outage_began" ["ann"]`
    reinstate("bob")
    wait(5s)
    expect incidents(run).size == 2

    deliver("a")
    wait(15s)
    expect incident_fields(3, ["kind", "worker"]) == `"outage_ended" "bob"`
    retire("bob")
    wait(2s)
    expect incidents(run)[3..] == ["an outage has begun"]
  })
}

test "a run without a canary goes to work in an outage that an earlier one left" with scenarios {
  with_service(() => {
    set_service("ann:crash bob:crash")
    deliver("a", "shared")
    first = start_command(two_with_canary)
    wait(5s)
    shut_down(first)
    is_mended = each(true, false)
    if is_mended { set_service("") }
    second = start_command(two_workers)
    wait(15s)
    expect incidents(second)[..2] == ["worker ann is resumed", "worker bob is resumed"]
    expect incidents(second).last()
      == if is_mended { "the outage is over" } else { "episode a is set aside" }
    expect is_in("done", "a") == is_mended
  })
}

test "stalls from a run without a canary wait for it, and are confirmed or dropped" with scenarios {
  with_service(() => {
    // This is what a version without the canary would have left.
    leave_state(
      stalls: [("a", [("ann", 1), ("bob", 2)]), ("b", [("ann", 3)])],
      doing_badly: [],
      chores: [],
      last_incident: 3,
    )

    for episode in ["a", "b"] { leave_begun(episode, "shared") }
    is_down = each(true, false)
    if is_down { set_service("ann:crash") }
    run = start_command(two_with_canary)
    wait(5s)
    for name in ["ann", "bob"] { expect given_to(name, run)[0] == ".canary-{name}.wav" }
    expect is_in("working", "a")
    wait(20s)
    if is_down {
      expect incident_fields(5, ["dropped_stalls"])
        == `[{"episode":"a","incident":1},{"episode":"b","incident":3}]`
      expect is_in("working", "a") and is_in("done", "b") and incidents(run).size == 2
    } else {
      expect incidents(run) == ["episode a is set aside", "worker ann is blamed for b"]
    }
  })
}

test "a run with a canary drops just the unconfirmed stalls of workers that it doesn't have"
    with scenarios {
  with_service(() => {
    deliver("a", "cy:crash bob:crash")
    for name in ["ann", "bob"] { retire(name) }
    first = start_command("{two_with_canary} --worker cy")
    is_confirmed = each(true, false)
    wait(if is_confirmed { 15s } else { 5s })
    shut_down(first)

    reinstate("bob")
    second = start_command(two_with_canary)
    wait(15s)
    expect is_in("set-aside", "a") == is_confirmed
    expect logged(second, "a is waiting for a worker") == not is_confirmed
  })
}

test "a run that has only suspended workers begins an outage, and one without a canary doesn't"
    with scenarios {
  with_service(() => {
    set_service("ann:crash bob:crash")
    for episode in all_episodes { deliver(episode, "shared") }
    first = start_command("{two_with_canary} --worker cy")
    wait(5s)
    shut_down(first)
    has_canary = each(true, false)
    second = start_command(if has_canary { two_with_canary } else { two_workers })
    wait(250ms)
    expect incidents(second)
      == if has_canary {
        ["an outage has begun"]
      } else {
        ["worker ann is resumed", "worker bob is resumed"]
      }
  })
}

const three_workers = ["ann", "bob", "cy"]

table Trouble {
  crash
  stall
}

test "an outage that suspends every worker counts against nothing, whenever it comes" (
  begins_after: u8,
  troubles: [Trouble; 3],
  restart: (u8, Interruption)?,
  needs_all: Bool,
) with scenarios {
  set_time_limit(120s)
  with_service(() => {
    needed = if needs_all { 3 } else { 2 }
    command = "{two_with_canary} --worker cy --set-aside-after {needed} --retire-after 1 {quick}"
    for episode in ["a", "b"] { deliver(episode, "shared") }
    var run = start_command(command)
    wait(50ms * Int(begins_after))
    set_service(List.filled_by(3, at => "{three_workers[at]}:{troubles[at].name}").join(" "))
    deliver("c", "shared")
    if restart is some((after, how)) {
      wait(100ms * Int(after))
      end_run(run, how)
      run = start_command(command)
    }

    wait(50s)
    expect changes().last() == "outage_began"
    set_service("")

    // That's time for a last stall, the longest restart delay, the canary and the episodes.
    wait(8s + 1m + 10s + 30s)
    expect all_episodes.all(episode => is_in("done", episode))
    expect changes().sorted()
      == ["outage_began", "outage_ended"]
        + List.filled(3, Text("worker_resumed"))
        + List.filled(3, Text("worker_suspended"))
  })
}

// What the service does to each worker for a while, and then whether the watchdog is restarted.
data Spell { is_down: [Bool; 3], lasts: u8, restart: Interruption? }

test "whatever comes and goes, an episode is only set aside by workers that then did the canary" (
  crashes: [[Bool; 3]; 3],
  spells: [Spell; 3],
) with scenarios {
  set_time_limit(120s)
  with_service(() => {
    command = "{two_with_canary} --worker cy --retire-after 9"
    for at, episode in all_episodes { deliver(episode, "shared {crash_script(crashes[at])}") }
    var run = start_command(command), log = ""
    for spell in spells {
      set_service(crash_script(spell.is_down))
      wait(50ms * Int(spell.lasts))
      end_run(run, spell.restart else continue)
      log.add(run.stderr())
      run = start_command(command)
    }

    set_service("")
    wait(100s)
    log.add(run.stderr())
    for episode in all_episodes {
      witnesses = three_workers.count(worker => has_confirmed(log, worker, episode))
      expect is_in("set-aside", episode) != is_in("done", episode)
      expect is_in("set-aside", episode) == (witnesses >= 2)
    }
  })
}

fn crash_script(crashes: [Bool; 3]) -> Text {
  List.filled_by(3, at => if crashes[at] { "{three_workers[at]}:crash" } else { "" }).join(" ")
}

// By the log, the worker crashed on the episode, and its next finish or crash was the canary's
// finish.
fn has_confirmed(log: Str, worker: Str, episode: Str) -> Bool {
  var held = "", last_crashed_on = ""
  for line in log.lines() {
    event = line.strip_prefix("{worker}: ") else continue
    if event.strip_prefix("given ") is some(name) { held = name }
    if event.starts_with("exited") { last_crashed_on = held }
    if event.starts_with("finished .canary") and last_crashed_on == episode { return true }
  }

  false
}

test "no suspension or outage is lost or repeated, whatever fails" with scenarios {
  set_time_limit(120s)
  with_service(() => {
    set_service("ann:crash bob:crash")
    deliver("a", "shared")
    simulate(() => {
      first = start_command("{two_with_canary} {quick}")
      wait(2s)
      first.signal(:kill)
    })

    power_loss()
    _ = start_command("{two_with_canary} {quick}")
    wait(5s)
    expect changes() == ["worker_suspended", "worker_suspended", "outage_began"]
    set_service("")
    wait(40s)
    expect changes()[3..] == ["worker_resumed", "outage_ended", "worker_resumed"]
    expect is_in("done", "a") and io.list_names("show/working").is_empty()
  })
}

test "a verdict that the canary confirms is carried out once, whatever fails" with scenarios {
  set_time_limit(120s)
  with_service(() => {
    deliver("a", "ann:crash bob:crash")
    simulate(() => {
      first = start_command("{two_with_canary} {quick}")
      wait(12s)
      first.signal(:kill)
    })

    power_loss()
    _ = start_command("{two_with_canary} {quick}")
    wait(30s)
    expect is_in("set-aside", "a") and io.list_names("show/working").is_empty()

    // A fault in a worker's own process can have it suspended, and then it's resumed.
    suspensions = changes().count(kind => kind == "worker_suspended")
    expect changes().count(kind => kind == "worker_resumed") == suspensions
    expect changes().count(kind => kind == "episode_set_aside") == 1
  })
}
