// Runs with a canary, on a simulated machine with the workers of fake_worker.tests.
import exec
import file_details
import io
import json
import server/scenarios {
  HostProcess, main_host, power_loss, read_file, remove_file, run_command, start_command, wait,
  write_file,
}
import ./helpers/machine {
  Interruption, deliver, end_run, leave_begun, quick, reinstate, retire, set_service, shut_down,
  start_ann_alone, two_with_canary, two_workers, with_service,
}
import ./helpers/results {
  given_to, incident_fields, incident_records, incidents, is_in, logged, saved_state,
}
import ./helpers/state_file { leave_state }

// Returns the kind of each record in incidents/ that isn't a stall's, in order.
fn changes() -> List<Text> {
  kinds = incident_records().map(record => json.parse(record).at("kind").text())
  kinds.filter(kind => kind != "stall")
}

test "a canary that isn't a readable file, or might be moved, is refused" with scenarios {
  with_service(() => {
    deliver("a")
    for path in ["album/track", "secret", "show/working/b"] { write_file(path, "") }
    main_host().edit_disk(disk => disk.denied.push("secret"))
    for file in ["missing", "album", "secret", "show/inbox/a", "show/working/b"] {
      refusal = run_command("{two_workers} --canary {file}")
      expect refusal.exit_code == 2 and refusal.stderr.contains("--canary")
    }

    expect is_in("inbox", "a") and read_file("show/state.json") is none
  })
}

test "a folder that can't be used isn't put down to the canary" with scenarios {
  with_service(() => {
    write_file("show", "")
    refusal = run_command(two_with_canary)
    expect refusal.exit_code == 1 and not refusal.stderr.contains("--canary")
  })
}

test "a canary may be a link, or a finished episode" with scenarios {
  with_service(() => {
    deliver("a")
    write_file("show/done/good", "")
    file_details.make_symlink("tone.wav", "link")
    _ = start_command("{two_workers} --canary {each("link", "show/done/good")}")
    wait(15s)
    expect is_in("done", "a")
  })
}

test "a worker that fails is given the canary, and nothing else until it's done" with scenarios {
  with_service(() => {
    deliver("a", each("ann:crash", "ann:stall", "ann:quit"))
    run = start_ann_alone("{two_with_canary} {quick}")
    wait(12s)
    deliver("b")
    wait(30s)
    expect given_to("ann", run) == ["a", ".canary-ann.wav", "b"]
    expect io.list_names("show/done").all(name => name is "a" | "b")
    expect not is_in("working", ".canary-ann.wav")
  })
}

test "each try gets a fresh copy of what the file held at the start" with scenarios {
  with_service(() => {
    write_file("tone.wav", "ann:stall")
    deliver("a", "ann:crash")
    run = start_ann_alone("{two_with_canary} {quick}")
    wait(2s)
    write_file("tone.wav", "changed")
    remove_file("show/working/.canary-ann.wav")
    if each(true, false) {
      write_file("show/working/.canary-ann.wav", "spoiled")
    } else {
      file_details.make_symlink("a", "show/working/.canary-ann.wav")
    }

    wait(10s)
    expect given_to("ann", run) == ["a", ".canary-ann.wav", ".canary-ann.wav"]
    expect read_file("show/working/.canary-ann.wav") == "ann:stall"
    expect read_file("show/working/a") == "ann:crash" and read_file("tone.wav") == "changed"
  })
}

test "the canary teaches nothing, and doesn't make its worker count as doing well" with scenarios {
  with_service(() => {
    deliver("a", "ann:crash")
    run = start_ann_alone("{two_with_canary} {quick}")
    wait(15s)
    expect logged(run, "ann: finished .canary-ann.wav")
    expect not saved_state().contains("encode") and saved_state().contains(`"doing_badly":["ann"]`)
  })
}

test "finishing the canary takes back the failures before `ready` while it was owed"
    with scenarios {
  with_service(() => {
    for _ in 0..4 {
      Exec.register_once("encoder", exec.Script { code: 1 }, ["ann"])
    }

    deliver("a", "ann:crash")
    run = start_ann_alone("{two_with_canary} {quick}")

    // It waits 1s, 5s and 15s, does the canary and crashes. Only the first of those four failures
    // still counts, so it then waits 1s and not a minute.
    wait(32.3s)
    expect given_to("ann", run) == [".canary-ann.wav", "a"]
    wait(700ms)
    expect given_to("ann", run) == [".canary-ann.wav", "a", ".canary-ann.wav"]
  })
}

test "a canary that passes doesn't speed up an outage that it can't see" with scenarios {
  with_service(() => {
    for number in 1..=20 { deliver("{number}", "ann:crash") }
    run = start_ann_alone("{two_with_canary} {quick}")

    // Each canary takes ten seconds. The fifth crash comes at 64s, and is followed by a minute.
    wait(2m)
    expect given_to("ann", run).filter(name => name != ".canary-ann.wav").size == 5
  })
}

test "the canary takes back a failure on it, and not the one that it followed" with scenarios {
  with_service(() => {
    set_service("ann:crash")
    deliver("a", "ann:crash")
    run = start_ann_alone("{two_with_canary} {quick}")
    wait(1.5s)
    set_service("")

    // It crashes on the episode again at 12.5s. That's the second failure to count, so it waits 1s.
    wait(11.5s)
    expect incidents(run).last() == "worker ann stalled on a (crashed)" and Exec.calls.size == 3
    wait(1s)
    expect Exec.calls.size == 4
  })
}

// How a worker's next try goes, whether that's at an episode or at the canary.
table Outcome | script: Str {
  finishes    | ""
  crashes     | "ann:crash"
}

// What a worker has been through in this run.
data Try { is_canary: Bool, outcome: Outcome }

// By README.md, the restart delay after the last of these tries, which crashed.
fn delay_after(tries: [Try]) -> Duration {
  var counted = 0
  for at, each in tries {
    is_taken_back = tries[at..].any(
      later => later.outcome is :finishes and (each.is_canary or not later.is_canary)
    )
    if not is_taken_back and each.outcome is :crashes { counted += 1 }
  }

  [0s, 1s, 5s, 15s].get(counted - 1) else 1m
}

fn count_tries(run: HostProcess) -> Int {
  run.stderr().count("ann: finished") + run.stderr().count("ann: exited")
}

test "each restart is delayed by the failures that no finish has taken back" (
  outcomes: [Outcome; 9],
) with scenarios {
  set_time_limit(120s)
  with_service(() => {
    run = start_ann_alone("{two_with_canary} {quick}")
    var tries = List<Try>()
    for at, outcome in outcomes {
      // The canary may follow a crash on an episode at once, so it's set up beforehand.
      next_script = outcomes.get(at + 1)?.script else ""
      is_canary = tries.last()?.outcome is some(:crashes)
      if not is_canary {
        set_service(next_script)
        deliver("{at}", outcome.script)
      }

      for _ in 0..120 {
        if count_tries(run) == at { wait(100ms) }
      }

      expect count_tries(run) == at + 1
      if is_canary { set_service(next_script) }
      tries.push(Try { is_canary, outcome })
      if outcome is :finishes { continue }

      // Otherwise a suspension would let it take this episode again.
      remove_file("show/working/{at}")
      restarts = tries.count(each => each.outcome is :crashes)
      if delay_after(tries) > 0s {
        wait(delay_after(tries) - 200ms)
        expect Exec.calls.size == restarts
      }

      wait(300ms)
      expect Exec.calls.size == restarts + 1
    }
  })
}

test "a worker still owes the canary after a restart, unless that has none" with scenarios {
  with_service(() => {
    // Its second crash changes nothing else, as it holds no episode and is doing badly already.
    leave_state(stalls: [], doing_badly: ["ann"])
    Exec.register_once("encoder", exec.Script { code: 1 }, ["ann"])
    first = start_ann_alone("{two_with_canary} {quick}")
    wait(2s)
    end_run(first, each(Interruption.all))

    deliver("a")
    has_canary = each(true, false)
    command = if has_canary { two_with_canary } else { two_workers }
    second = start_ann_alone("{command} {quick}")
    wait(2s)
    expect given_to("ann", second) == [if has_canary { ".canary-ann.wav" } else { "a" }]
    expect is_in("working", ".canary-ann.wav") == has_canary
  })
}

test "a bad episode is given to nobody until its stalls are confirmed, and is then set aside"
    with scenarios {
  with_service(() => {
    deliver("a", "ann:crash bob:crash cy:crash")
    run = start_command("{two_with_canary}{each("", " --worker cy")}")
    wait(10.9s)
    expect run.stderr().count("finished .canary-") == 1 and is_in("working", "a")
    wait(1s)
    expect incidents(run)[2..] == ["episode a is set aside"] and is_in("set-aside", "a")
    expect incident_fields(3, ["stalls"])
      == `[{"worker":"ann","incident":1},{"worker":"bob","incident":2}]`
    expect run.stderr().count("given a") == 2 and not logged(run, "waiting for a worker")
    expect io.list_names("show/working").is_empty() and io.list_names("show/done").is_empty()
  })
}

test "finishing an episode blames those who stalled on it, confirmed or not" with scenarios {
  with_service(() => {
    is_confirmed = each(true, false)
    if not is_confirmed { write_file("tone.wav", "ann:crawl") }
    deliver("a", if is_confirmed { "ann:crash bob:crawl" } else { "ann:crash" })
    run = start_command(two_with_canary)
    wait(if is_confirmed { 125s } else { 15s })
    expect logged(run, "ann: finished .canary") == is_confirmed
    expect incidents(run) == ["worker ann stalled on a (crashed)", "worker ann is blamed for a"]
  })
}

test "a confirmed stall outlasts a restart" with scenarios {
  with_service(() => {
    deliver("a", "ann:crash bob:crash")
    first = start_ann_alone("{two_with_canary} {quick}")
    wait(12s)
    end_run(first, each(Interruption.all))
    reinstate("bob")
    second = start_command(two_with_canary)
    wait(12s)
    expect is_in("set-aside", "a") and given_to("ann", second).is_empty()
  })
}

test "without a canary, the stalls that an earlier run left unconfirmed count" with scenarios {
  with_service(() => {
    deliver("a", "ann:crash bob:crash")
    first = start_command(two_with_canary)
    wait(5s)
    shut_down(first)
    second = start_command(two_workers)
    wait(1s)
    expect incidents(second) == ["episode a is set aside"]
  })
}

test "a worker that fails the canary is suspended without blame, until it passes" with scenarios {
  with_service(() => {
    (trouble, cause) = each(("crash", "crashed"), ("stall", "stuck"))
    set_service("ann:{trouble}")
    deliver("a", "shared")
    run = start_command("{two_with_canary} --retire-after 1 {quick}")
    wait(2m)
    expect incidents(run) == [
      "worker ann stalled on a ({cause})",
      "worker ann stalled on .canary-ann.wav ({cause})",
      "worker ann is suspended",
    ]

    expect incident_fields(2, ["diagnostics"])
      == if cause == "stuck" { `["waiting for the codec"]` } else { "null" }
    expect incident_fields(3, ["kind", "worker", "dropped_stalls"])
      == `"worker_suspended" "ann" [{"episode":"a","incident":1}]`
    expect is_in("done", "a") and given_to("ann", run).size == 6

    set_service("")
    wait(80s)
    expect incidents(run)[3..] == ["worker ann is resumed"]
    expect incident_fields(4, ["kind", "worker"]) == `"worker_resumed" "ann"`
  })
}

test "a worker that owes the canary is suspended if it fails before it's ready" with scenarios {
  with_service(() => {
    deliver("a", "ann:crash")
    run = start_command("{two_with_canary} {quick}")
    wait(250ms)
    hangs = each(true, false)
    steps: List<exec.ScriptStep> = [:sleep(if hangs { 1h } else { 1s })]
    Exec.register("encoder", exec.Script { steps, code: 1 }, ["ann"])
    wait(2m)
    expect incidents(run)[1..]
      == if hangs {
        ["worker ann never became ready", "worker ann is suspended"]
      } else {
        ["worker ann is suspended"]
      }
  })
}

test "a suspension keeps the confirmed stalls, and the others' episodes can be taken again"
    with scenarios {
  with_service(() => {
    deliver("bad", "ann:crash")
    run = start_ann_alone("{two_with_canary} {quick}")
    wait(5s)
    set_service("ann:crash")
    deliver("good", "shared")
    wait(10s)
    expect incident_fields(4, ["dropped_stalls"]) == `[{"episode":"good","incident":2}]`
    set_service("")
    wait(1m)
    expect is_in("done", "good") and given_to("ann", run).count(name => name == "bad") == 1
  })
}

test "a worker stays suspended after a restart, unless that has no canary" with scenarios {
  with_service(() => {
    set_service("ann:crash")
    deliver("a", "shared")
    first = start_command(two_with_canary)
    wait(15s)
    end_run(first, each(Interruption.all))

    has_canary = each(true, false)
    deliver("b")
    second = start_command(if has_canary { two_with_canary } else { two_workers })
    wait(15s)
    expect incidents(second) == if has_canary { [] } else { ["worker ann is resumed"] }
    expect given_to("ann", second).has("b") == not has_canary
  })
}

const all_episodes = ["a", "b", "c"]

test "an outage counts against nothing, and work resumes after it and any restart" with scenarios {
  with_service(() => {
    set_service(each("ann:crash bob:crash", "ann:stall bob:stall"))
    for episode in all_episodes { deliver(episode, "shared") }
    first = start_command("{two_with_canary} --retire-after 1 {quick}")
    wait(1m)
    expect incidents(first).size == 7 and incidents(first)[6] == "an outage has begun"
    expect incident_fields(7, ["kind", "workers"]) == `"outage_began" ["ann","bob"]`
    end_run(first, each(Interruption.all))

    second = start_command("{two_with_canary} --retire-after 1 {quick}")
    wait(30s)
    set_service("bob:crash")
    wait(2m)
    expect incidents(second) == ["worker ann is resumed", "the outage is over"]
    expect incident_fields(9, ["kind", "worker"]) == `"outage_ended" "ann"`
    expect all_episodes.all(episode => is_in("done", episode))
    set_service("")
    wait(80s)
    expect incidents(second)[2..] == ["worker bob is resumed"]
  })
}

test "stalls that were waiting for the canary at a restart are dropped by an outage"
    with scenarios {
  with_service(() => {
    deliver("a", "ann:crash bob:crash")
    first = start_command(two_with_canary)
    wait(5s)
    end_run(first, each(Interruption.all))

    // The workers either crash on the canary, which gets records, or before they're ready.
    can_start = each(true, false)
    set_service("ann:crash bob:crash")
    if not can_start { Exec.register("encoder", exec.Script { code: 1 }) }
    _ = start_command(two_with_canary)
    wait(1m)
    expect changes() == ["worker_suspended", "worker_suspended", "outage_began"]
    expect incident_fields(if can_start { 7 } else { 5 }, ["kind"]) == `"outage_began"`
    expect is_in("working", "a") and saved_state().contains(`"stalls":{}`)
  })
}

test "workers that can't start are an outage, with no stall" with scenarios {
  with_service(() => {
    Exec.register("encoder", exec.Script { code: 1 })
    run = start_command(two_with_canary)
    wait(5m)
    expect incidents(run)
      == ["worker ann is suspended", "worker bob is suspended", "an outage has begun"]
  })
}

test "an outage goes by the workers in service, and any that finishes an episode ends it"
    with scenarios {
  with_service(() => {
    Exec.register("encoder", exec.Script { code: 1 }, ["ann"])
    run = start_command(two_with_canary)
    wait(5s)
    for name in ["ann", "bob"] { retire(name) }
    wait(5s)
    expect incidents(run) == ["worker ann is suspended"]

    reinstate("ann")
    wait(2s)
    expect incident_fields(2, ["kind", "workers"]) == `"outage_began" ["ann"]`
    reinstate("bob")
    wait(5s)
    expect incidents(run).size == 2

    deliver("a")
    wait(15s)
    expect incident_fields(3, ["kind", "worker"]) == `"outage_ended" "bob"`
    retire("bob")
    wait(2s)
    expect incidents(run)[3..] == ["an outage has begun"]
  })
}

test "a run without a canary goes to work in an outage that an earlier one left" with scenarios {
  with_service(() => {
    set_service("ann:crash bob:crash")
    deliver("a", "shared")
    first = start_command(two_with_canary)
    wait(5s)
    shut_down(first)
    is_mended = each(true, false)
    if is_mended { set_service("") }
    second = start_command(two_workers)
    wait(15s)
    expect incidents(second)[..2] == ["worker ann is resumed", "worker bob is resumed"]
    expect incidents(second).last()
      == if is_mended { "the outage is over" } else { "episode a is set aside" }
    expect is_in("done", "a") == is_mended
  })
}

test "stalls from a run without a canary wait for it, and are confirmed or dropped" with scenarios {
  with_service(() => {
    // This is what a version without the canary would have left.
    leave_state(
      stalls: [("a", [("ann", 1), ("bob", 2)]), ("b", [("ann", 3)])],
      doing_badly: [],
      chores: [],
      last_incident: 3,
    )

    for episode in ["a", "b"] { leave_begun(episode, "shared") }
    is_down = each(true, false)
    if is_down { set_service("ann:crash") }
    run = start_command(two_with_canary)
    wait(5s)
    for name in ["ann", "bob"] { expect given_to(name, run)[0] == ".canary-{name}.wav" }
    expect is_in("working", "a")
    wait(20s)
    if is_down {
      expect incident_fields(5, ["dropped_stalls"])
        == `[{"episode":"a","incident":1},{"episode":"b","incident":3}]`
      expect is_in("working", "a") and is_in("done", "b") and incidents(run).size == 2
    } else {
      expect incidents(run) == ["episode a is set aside", "worker ann is blamed for b"]
    }
  })
}

test "a run with a canary drops just the unconfirmed stalls of workers that it doesn't have"
    with scenarios {
  with_service(() => {
    deliver("a", "cy:crash bob:crash")
    for name in ["ann", "bob"] { retire(name) }
    first = start_command("{two_with_canary} --worker cy")
    is_confirmed = each(true, false)
    wait(if is_confirmed { 15s } else { 5s })
    shut_down(first)

    reinstate("bob")
    second = start_command(two_with_canary)
    wait(15s)
    expect is_in("set-aside", "a") == is_confirmed
    expect logged(second, "a is waiting for a worker") == not is_confirmed
  })
}

test "a run that has only suspended workers begins an outage, and one without a canary doesn't"
    with scenarios {
  with_service(() => {
    set_service("ann:crash bob:crash")
    for episode in all_episodes { deliver(episode, "shared") }
    first = start_command("{two_with_canary} --worker cy")
    wait(5s)
    shut_down(first)
    has_canary = each(true, false)
    second = start_command(if has_canary { two_with_canary } else { two_workers })
    wait(250ms)
    expect incidents(second)
      == if has_canary {
        ["an outage has begun"]
      } else {
        ["worker ann is resumed", "worker bob is resumed"]
      }
  })
}

const three_workers = ["ann", "bob", "cy"]

table Trouble {
  crash
  stall
}

test "an outage that suspends every worker counts against nothing, whenever it comes" (
  begins_after: u8,
  troubles: [Trouble; 3],
  restart: (u8, Interruption)?,
  needs_all: Bool,
) with scenarios {
  set_time_limit(120s)
  with_service(() => {
    needed = if needs_all { 3 } else { 2 }
    command = "{two_with_canary} --worker cy --set-aside-after {needed} --retire-after 1 {quick}"
    for episode in ["a", "b"] { deliver(episode, "shared") }
    var run = start_command(command)
    wait(50ms * Int(begins_after))
    set_service(List.filled_by(3, at => "{three_workers[at]}:{troubles[at].name}").join(" "))
    deliver("c", "shared")
    if restart is some((after, how)) {
      wait(100ms * Int(after))
      end_run(run, how)
      run = start_command(command)
    }

    wait(50s)
    expect changes().last() == "outage_began"
    set_service("")

    // That's time for a last stall, the longest restart delay, the canary and the episodes.
    wait(8s + 1m + 10s + 30s)
    expect all_episodes.all(episode => is_in("done", episode))
    expect changes().sorted()
      == ["outage_began", "outage_ended"]
        + List.filled(3, Text("worker_resumed"))
        + List.filled(3, Text("worker_suspended"))
  })
}

// What the service does to each worker for a while, and then whether the watchdog is restarted.
data Spell { is_down: [Bool; 3], lasts: u8, restart: Interruption? }

test "whatever comes and goes, an episode is only set aside by workers that then did the canary" (
  crashes: [[Bool; 3]; 3],
  spells: [Spell; 3],
) with scenarios {
  set_time_limit(120s)
  with_service(() => {
    command = "{two_with_canary} --worker cy --retire-after 9"
    for at, episode in all_episodes { deliver(episode, "shared {crash_script(crashes[at])}") }
    var run = start_command(command), log = ""
    for spell in spells {
      set_service(crash_script(spell.is_down))
      wait(50ms * Int(spell.lasts))
      end_run(run, spell.restart else continue)
      log.add(run.stderr())
      run = start_command(command)
    }

    set_service("")
    wait(100s)
    log.add(run.stderr())
    for episode in all_episodes {
      witnesses = three_workers.count(worker => has_confirmed(log, worker, episode))
      expect is_in("set-aside", episode) != is_in("done", episode)
      expect is_in("set-aside", episode) == (witnesses >= 2)
    }
  })
}

fn crash_script(crashes: [Bool; 3]) -> Text {
  List.filled_by(3, at => if crashes[at] { "{three_workers[at]}:crash" } else { "" }).join(" ")
}

// By the log, the worker crashed on the episode, and its next finish or crash was the canary's
// finish.
fn has_confirmed(log: Str, worker: Str, episode: Str) -> Bool {
  var held = "", last_crashed_on = ""
  for line in log.lines() {
    event = line.strip_prefix("{worker}: ") else continue
    if event.strip_prefix("given ") is some(name) { held = name }
    if event.starts_with("exited") { last_crashed_on = held }
    if event.starts_with("finished .canary") and last_crashed_on == episode { return true }
  }

  false
}

test "no suspension or outage is lost or repeated, whatever fails" with scenarios {
  set_time_limit(120s)
  with_service(() => {
    set_service("ann:crash bob:crash")
    deliver("a", "shared")
    simulate(() => {
      first = start_command("{two_with_canary} {quick}")
      wait(2s)
      first.signal(:kill)
    })

    power_loss()
    _ = start_command("{two_with_canary} {quick}")
    wait(5s)
    expect changes() == ["worker_suspended", "worker_suspended", "outage_began"]
    set_service("")
    wait(40s)
    expect changes()[3..] == ["worker_resumed", "outage_ended", "worker_resumed"]
    expect is_in("done", "a") and io.list_names("show/working").is_empty()
  })
}

test "a verdict that the canary confirms is carried out once, whatever fails" with scenarios {
  set_time_limit(120s)
  with_service(() => {
    deliver("a", "ann:crash bob:crash")
    simulate(() => {
      first = start_command("{two_with_canary} {quick}")
      wait(12s)
      first.signal(:kill)
    })

    power_loss()
    _ = start_command("{two_with_canary} {quick}")
    wait(30s)
    expect is_in("set-aside", "a") and io.list_names("show/working").is_empty()

    // A fault in a worker's own process can have it suspended, and then it's resumed.
    suspensions = changes().count(kind => kind == "worker_suspended")
    expect changes().count(kind => kind == "worker_resumed") == suspensions
    expect changes().count(kind => kind == "episode_set_aside") == 1
  })
}
