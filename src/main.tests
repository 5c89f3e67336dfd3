// These tests run the real main on a simulated machine, with the workers of fake_worker.tests.
import exec
import file_details
import io
import json
import server/scenarios {
  main_host, read_file, remove_file, run_command, start_command, wait, write_file,
}
import ./scenarios/helpers/machine {
  Interruption, deliver, end_run, leave_begun, reinstate, retire, shut_down, start_ann_alone,
  two_workers, with_fake_workers,
}
import ./scenarios/helpers/results { incident_fields, is_in, logged, saved_state }
import ./scenarios/helpers/state_file { PendingStall, SavedChore, SavedStrike, leave_state }

test "workers finish episodes side by side, and take those that arrive later" with scenarios {
  with_fake_workers(() => {
    for episode in ["a", "b", "-c d"] { deliver(episode) }
    watchdog = start_command(two_workers)
    wait(15s)
    expect is_in("done", "-c d") and is_in("done", "a") and is_in("working", "b")
    deliver("late")
    wait(15s)
    expect is_in("done", "b") and is_in("done", "late")
    shut_down(watchdog)
  })
}

test "unfinished uploads, folders and names with line breaks stay in the inbox" with scenarios {
  with_fake_workers(() => {
    names = [".partial", "album/track", "two\nlines"]
    for name in names { deliver(name) }
    watchdog = start_command(two_workers)
    wait(5s)
    expect names.all(name => is_in("inbox", name))
    shut_down(watchdog)
  })
}

test "a link stays in the inbox" with scenarios {
  with_fake_workers(() => {
    deliver(".target")
    file_details.make_symlink(".target", "show/inbox/link")
    deliver("real")
    watchdog = start_command(two_workers)
    wait(15s)
    expect is_in("done", "real") and not logged(watchdog, "given link")
  })
}

test "a broken link with a begun episode's name doesn't keep it from starting" with scenarios {
  with_fake_workers(() => {
    leave_begun("a")
    deliver("b")
    file_details.make_symlink("a", "show/inbox/a")
    _ = start_command(two_workers)
    wait(15s)
    expect is_in("done", "a") and is_in("done", "b")
  })
}

test "a link or a folder stays in the inbox if it replaces a waiting episode" with scenarios {
  with_fake_workers(() => {
    for episode in ["a", "b", "c", "d", ".target"] { deliver(episode) }
    watchdog = start_command(two_workers)
    wait(5s)
    remove_file("show/inbox/c")
    if each(true, false) {
      file_details.make_symlink(".target", "show/inbox/c")
    } else {
      deliver("c/track")
    }

    wait(20s)
    expect is_in("done", "d") and not logged(watchdog, "given c")
  })
}

test "begun episodes go before the inbox" with scenarios {
  with_fake_workers(() => {
    leave_begun("z")
    deliver("a")
    watchdog = start_ann_alone(two_workers)
    wait(5s)
    expect logged(watchdog, "ann: given z") and is_in("inbox", "a")
  })
}

test "a restart keeps an upload that waits for an episode of its name" with scenarios {
  with_fake_workers(() => {
    leave_begun("a", "first")
    deliver("a", "second")
    _ = start_command(two_workers)
    wait(15s)
    expect read_file("show/done/a") == "first" and read_file("show/working/a") == "second"
  })
}

test "a new upload waits for the earlier episode of its name" with scenarios {
  with_fake_workers(() => {
    deliver("a", "first")
    watchdog = start_command(two_workers)
    wait(5s)
    deliver("a", "second")
    wait(10s)
    expect read_file("show/done/a") == "first" and read_file("show/working/a") == "second"
    shut_down(watchdog)
  })
}

test "a stuck worker is replaced by the learned speed, and a slow one isn't" with scenarios {
  with_fake_workers(() => {
    for episode in ["a", "b", "c", "d"] { deliver(episode) }
    watchdog = start_command("{two_workers} --min-wait 1s")
    wait(25s)
    deliver("e", "ann:stall")
    deliver("f", "bob:crawl")
    wait(20s)
    expect logged(watchdog, "ann: stuck") and not logged(watchdog, "bob: not advancing")
    wait(3m)
    expect is_in("done", "f") and not logged(watchdog, "bob: not advancing")
    expect watchdog.stderr().count("slow") == 1 and logged(watchdog, "bob: slow, but still")
    shut_down(watchdog)
  })
}

test "the next run takes up what a signal interrupted" with scenarios {
  with_fake_workers(() => {
    deliver("a")
    first = start_command(two_workers)
    wait(5s)
    shut_down(first)
    second = start_command(two_workers)
    wait(15s)
    expect is_in("done", "a")
    shut_down(second)
  })
}

test "a second watchdog refuses the folder" with scenarios {
  with_fake_workers(() => {
    first = start_command(two_workers)
    wait(1s)
    second = run_command(two_workers)
    expect second.exit_code == 1 and second.stderr.contains("another watchdog")
    shut_down(first)
  })
}

test "a watchdog says so if it has to wait for an earlier one's workers" with scenarios {
  with_fake_workers(() => {
    deliver("a")
    earlier = io.open_to_write("show/workers.lock")
    is_held = each(true, false)
    if is_held { earlier.lock() }
    watchdog = start_command(two_workers)
    wait(15s)
    expect logged(watchdog, "workers.lock") == is_held and Exec.calls.is_empty() == is_held
    earlier.unlock()
    wait(15s)
    expect is_in("done", "a")
  })
}

test "options that make no sense are refused" with scenarios {
  with_fake_workers(() => {
    for (options, message) in [
      ("--worker ann", "the same name"),
      ("--worker ../cy", "letters, digits"),
      ("--min-wait 11m", "longer than --first-wait"),
      ("--kill-wait 2m", "at most 1m"),
      ("--set-aside-after 1", "--set-aside-after"),
      ("--set-aside-after 3", "fewer workers"),
      ("--slack 0", "--slack"),
      ("--max-length 999ms", "at least 1s"),
      ("--max-length 0s", "at least 1s"),
      ("--max-length long", "--max-length"),
    ] {
      refusal = run_command("{two_workers} {options}")
      expect refusal.exit_code == 2 and refusal.stderr.contains(message)
    }
  })
}

test "a stall's record has the position and the diagnostics" with scenarios {
  with_fake_workers(() => {
    deliver("a", "ann:stall bob:stall")
    watchdog = start_command("{two_workers} --first-wait 30s")
    wait(40s)
    expect incident_fields(1, ["kind", "cause", "episode", "stage", "position", "allowed_wait"])
      == `"stall" "stuck" "a" "encode" 60 30`
    expect incident_fields(1, ["diagnostics", "ending"])
      == `["waiting for the codec"] "ended by signal 2"`
    shut_down(watchdog)
  })
}

test "a crash's record has the exit code and the last output" with scenarios {
  with_fake_workers(() => {
    deliver("a", "ann:crash bob:crash")
    write_file("show/incidents/000041.json", "from before the state was removed")
    watchdog = start_command(two_workers)
    wait(2s)
    expect incident_fields(42, ["cause", "ending", "recent_output"])
      == `"crashed" "exited with code 3" ["bad frame"]`
    shut_down(watchdog)
  })
}

test "a file in incidents/ with an absurd number doesn't affect the numbering" with scenarios {
  with_fake_workers(() => {
    deliver("a", "ann:crash bob:crash")
    write_file("show/incidents/{Int.max_value() - each(0, 1)}.json", "")
    _ = start_command(two_workers)
    wait(5s)
    expect is_in("set-aside", "a") and incident_fields(1, ["episode"]) == `"a"`
  })
}

test "a crash's record has last words that no line break followed" with scenarios {
  with_fake_workers(() => {
    steps: List<exec.ScriptStep> = [:stdout("ready\n"), :sleep(1s), :stdout("fatal: bad frame")]
    Exec.register_once("encoder", exec.Script { steps, code: 3 })
    deliver("a")
    _ = start_ann_alone(two_workers)
    wait(5s)
    expect incident_fields(1, ["recent_output"]) == `["fatal: bad frame"]`
  })
}

table Piece  | text: Str {
  word       | "stack"
  space      | " "
  line_break | "\n"
}

test "a record has all that was printed, wherever the lines end" (
  pieces: [Piece; 4],
  is_on_stdout: Bool,
  is_asked: Bool,
) with scenarios {
  with_fake_workers(() => {
    printed = pieces.map(piece => piece.text).join("")
    steps: List<exec.ScriptStep> = [
      :stdout("ready\n"),
      :sleep(if is_asked { 32s } else { 1s }),
      if is_on_stdout { :stdout(printed) } else { :stderr(printed) },
    ]

    Exec.register_once("encoder", exec.Script { steps, code: 3, ignores_signals: true })
    deliver("a")
    _ = start_ann_alone("{two_workers} --first-wait 30s")
    wait(35s)
    field = if is_asked { "diagnostics" } else { "recent_output" }
    expect incident_fields(1, [field]) == json.encode(printed.lines())
  })
}

test "learned speeds outlast a restart" with scenarios {
  with_fake_workers(() => {
    for episode in ["a", "b", "c"] { deliver(episode) }
    first = start_command(two_workers)
    wait(25s)
    shut_down(first)
    deliver("d", "ann:stall bob:stall")
    second = start_command("{two_workers} --min-wait 1s")
    wait(15s)
    expect incident_fields(1, ["episode"]) == `"d"`
    shut_down(second)
  })
}

test "every record that the last run left pending is written" with scenarios {
  count = each(1, 60, 1000)
  with_fake_workers(() => {
    chores = List.filled_by(count, index => SavedChore.record(PendingStall { number: index + 1 }))
    leave_state(chores: chores, last_incident: count)
    watchdog = start_command(two_workers)
    wait(1m)
    for number in 1..=count { expect incident_fields(number, ["number"]) == "{number}" }
    expect logged(watchdog, "incident {count}:")
  })
}

test "a damaged state file is reported and left alone" with scenarios {
  with_fake_workers(() => {
    write_file("show/state.json", "oops")
    refusal = run_command(two_workers)
    expect refusal.exit_code == 1 and refusal.stderr.contains("state.json is damaged")
    expect read_file("show/state.json") == "oops"
  })
}

test "a state file with the largest count of incidents is refused as damaged" with scenarios {
  with_fake_workers(() => {
    deliver("a", "ann:crash bob:crash")
    leave_state(last_incident: Int.max_value())
    watchdog = start_command(two_workers)
    expect watchdog.wait_for_exit(5s) == 1 and logged(watchdog, "state.json is damaged")
  })
}

test "a count of incidents is carried on from, unless no run could have reached it" (count: Int)
    with scenarios {
  expect_count_is_used_or_refused(count)
}

test "the counts on each side of those that a run could have reached" with scenarios {
  limit = 100_000_000_000_000_000
  expect_count_is_used_or_refused(each(-1, 0, (1 << 56) + 1, limit - 1, limit, Int.max_value() - 1))
}

fn expect_count_is_used_or_refused(count: Int) {
  with_fake_workers(() => {
    deliver("a", "ann:crash bob:crash")
    leave_state(last_incident: count)
    saved = saved_state()
    watchdog = start_command(two_workers)
    wait(5s)
    if count >= 0 and "{count}".size <= 17 {
      expect incident_fields(count + 3, ["kind"]) == `"episode_set_aside"`
    } else {
      expect watchdog.exit_code() == 1 and logged(watchdog, "state.json is damaged")
      expect read_file("show/state.json") == saved and is_in("inbox", "a")
    }
  })
}

test "an episode is set aside at the required number of workers, across a restart" with scenarios {
  with_fake_workers(() => {
    trouble = each("stall", "crash")
    deliver("a", "ann:{trouble} bob:{trouble} cy:stall")
    options = "{two_workers} --worker cy --set-aside-after 3 --first-wait 30s"
    first = start_command(options)
    wait(if trouble == "stall" { 80s } else { 10s })
    shut_down(first)
    expect is_in("working", "a")

    second = start_command(options)
    wait(80s)
    expect is_in("set-aside", "a") and not is_in("working", "a")
    expect incident_fields(4, ["kind", "episode"]) == `"episode_set_aside" "a"`
    expect ["ann", "bob", "cy"].all(name => incident_fields(4, ["stalls"]).count(name) == 1)
    shut_down(second)
  })
}

test "a waiting episode is set aside once --set-aside-after is lowered" with scenarios {
  with_fake_workers(() => {
    deliver("a", "ann:crash bob:crash")
    retire("cy")
    first = start_command("{two_workers} --worker cy --set-aside-after 3")
    wait(10s)
    expect logged(first, "a is waiting for a worker")
    shut_down(first)

    _ = start_command(two_workers)
    wait(5s)
    expect is_in("set-aside", "a")
    expect incident_fields(3, ["kind", "stalls"])
      == `"episode_set_aside" [{"worker":"ann","incident":1},{"worker":"bob","incident":2}]`
  })
}

// What an earlier run, with any options, left of a worker.
data Past { has_stalled: Bool, is_retired: Bool }

test "a bad episode is set aside just if it's there and enough workers are in service" (
  pasts: [Past; 3],
  needs_all: Bool,
  is_there: Bool,
) with scenarios {
  with_fake_workers(() => {
    var stalled = List<(Text, Int)>()
    for index, name in ["ann", "bob", "cy"] {
      if pasts[index].has_stalled { stalled.push((name, index + 1)) }
      if pasts[index].is_retired { retire(name) }
    }

    leave_state(stalls: [("a", stalled)])
    if is_there { leave_begun("a", "ann:crash bob:crash cy:crash") }
    needed = if needs_all { 3 } else { 2 }
    watchdog = start_command("{two_workers} --worker cy --set-aside-after {needed}")
    wait(10s)
    is_due = is_there and pasts.count(past => not past.is_retired) >= needed
    expect is_in("set-aside", "a") == is_due and logged(watchdog, "a is set aside") == is_due
  })
}

test "an episode that's put back gets a clean record" with scenarios {
  with_fake_workers(() => {
    deliver("a", "ann:crash bob:crash")
    watchdog = start_command(two_workers)
    wait(5s)
    expect is_in("set-aside", "a")
    remove_file("show/set-aside/a")
    deliver("a", "ann:crash")
    wait(15s)
    expect is_in("done", "a") and not is_in("set-aside", "a")
    shut_down(watchdog)
  })
}

test "two bad workers don't get good episodes set aside while a good one is busy" with scenarios {
  with_fake_workers(() => {
    episodes = ["a", "b", "c", "d", "e"]
    for episode in episodes { deliver(episode, "ann:crash bob:crash") }
    watchdog = start_command("{two_workers} --worker cy")
    wait(1m)
    expect episodes.all(episode => is_in("done", episode))
    shut_down(watchdog)
  })
}

test "two bad workers don't take each other's retries after a restart" with scenarios {
  with_fake_workers(() => {
    for episode in ["a", "b", "c"] { deliver(episode, "ann:crash bob:crash") }
    first = start_command("{two_workers} --worker cy")
    wait(5s)
    shut_down(first)
    _ = start_command("{two_workers} --worker cy")
    wait(1m)
    expect ["a", "b", "c"].all(episode => is_in("done", episode))
  })
}

table Turn     | script: Str {
  finishes     | ""
  crashes      | "ann:crash"
  stalls       | "ann:stall"
  crashes_idle | "ann:quit"
}

type Turns = List<Turn> where it.size <= 3

test "after any restart, a worker may take a retry just if its last turn went well" (
  turns: Turns,
  interruption: Interruption,
  is_busy: Bool,
) with scenarios {
  set_time_limit(120s)
  with_fake_workers(() => {
    options = "{two_workers} --worker cy --min-wait 1s --first-wait 6s --diagnostics-wait 1s"
    for name in ["bob", "cy"] { retire(name) }
    first = start_command(options)
    for index, turn in turns {
      deliver("{index}", turn.script)
      wait(15s)
      remove_file("show/working/{index}")
    }

    if is_busy { deliver("last") }
    wait(8s)
    end_run(first, interruption)

    // Bob crashes on an episode before ann is ready, and cy is doing well but isn't ready.
    for path in ["working/last", "retired/bob", "retired/cy"] { remove_file("show/{path}") }
    deliver("retry", "bob:crash")
    Exec.register("encoder", exec.Script { steps: [:sleep(2s), :stdout("ready\n"), :sleep(1h)] }, [
      "ann",
    ])
    Exec.register("encoder", exec.Script { steps: [:sleep(1h)] }, ["cy"])
    second = start_command(options)
    wait(5s)
    expect logged(second, "bob stalled on retry")
    expect logged(second, "ann: given retry") == (turns.last() is none | some(:finishes))
  })
}

test "a state.json from before has every worker doing well" with scenarios {
  with_fake_workers(() => {
    leave_state(stalls: [("a", [("bob", 1)]), ("b", [("ann", 2)])], chores: [], last_incident: 2)
    for episode in ["a", "b"] { leave_begun(episode) }
    Exec.register("encoder", exec.Script { steps: [:sleep(1h)] }, ["cy"])
    watchdog = start_command("{two_workers} --worker cy")
    wait(2s)
    expect logged(watchdog, "ann: given a") and logged(watchdog, "bob: given b")
  })
}

test "a worker is retired for stalls that others finish, until it's reinstated" with scenarios {
  with_fake_workers(() => {
    for episode in ["a", "b"] { deliver(episode, "ann:stall") }
    options = "{two_workers} --worker cy --retire-after 2 --first-wait 10s --min-wait 1s"
    for name in ["bob", "cy"] { retire(name) }
    first = start_command(options)
    wait(1m)
    expect first.stderr().count("a is waiting for a worker") == 1 and not is_in("retired", "ann")

    reinstate("bob")
    wait(15s)
    expect incident_fields(3, ["kind", "worker"]) == `"worker_blamed" "ann"`
    expect not is_in("retired", "ann")
    wait(10s)
    expect incident_fields(5, ["kind", "worker"]) == `"worker_retired" "ann"`
    expect is_in("retired", "ann") and is_in("done", "a") and is_in("done", "b")
    shut_down(first)

    for episode in ["c", "d", "e"] { deliver(episode) }
    second = start_command(options)
    wait(5s)
    expect not logged(second, "ann: given")
    reinstate("ann")
    wait(3s)
    expect logged(second, "ann: given d")
    shut_down(second)
  })
}

test "every worker that stalled on an episode is blamed when another finishes it" with scenarios {
  with_fake_workers(() => {
    deliver("a", "ann:crash bob:crash")
    retire("cy")
    _ = start_command("{two_workers} --worker cy --set-aside-after 3 --retire-after 1")
    wait(5s)
    reinstate("cy")
    wait(15s)
    expect is_in("done", "a") and is_in("retired", "ann") and is_in("retired", "bob")
  })
}

test "a worker that's retired by hand gives up its episode without blame" with scenarios {
  with_fake_workers(() => {
    for episode in ["a", "b"] { deliver(episode) }
    watchdog = start_command(two_workers)
    wait(3s)
    retire("ann")
    wait(20s)
    expect logged(watchdog, "bob: finished a") and logged(watchdog, "bob: finished b")
    expect incident_fields(1, []) == "no record"
    shut_down(watchdog)
  })
}

test "two workers that finish each other's episodes at once aren't both retired" with scenarios {
  with_fake_workers(() => {
    leave_state(stalls: [("a", [("ann", 1)]), ("b", [("bob", 2)])])
    for episode in ["a", "b"] { leave_begun(episode) }
    watchdog = start_command("{two_workers} --retire-after 1")
    wait(5s)
    watchdog.signal(:stop)
    wait(10s)
    watchdog.signal(:cont)
    wait(5s)
    expect is_in("done", "a") and is_in("done", "b")
    expect is_in("retired", "ann") != is_in("retired", "bob")
    shut_down(watchdog)
  })
}

test "an episode that replaces one removed by hand doesn't inherit its stalls" with scenarios {
  with_fake_workers(() => {
    leave_state(stalls: [("a", [("ann", 1)])])
    deliver("a", "bob:crash")
    watchdog = start_command(two_workers)
    wait(15s)
    expect is_in("done", "a") and not logged(watchdog, "is blamed")
    shut_down(watchdog)
  })
}

test "an episode may be removed by hand at any moment as it's being moved out" with scenarios {
  lag = 1ms * each(0..40)
  with_fake_workers(() => {
    (script, last_line) = each(("", "ann: finished a"), ("ann:crash bob:crash", "bob: exited"))
    deliver("a", script)
    watchdog = start_command(two_workers)
    wait(if script.is_empty() { 10s } else { 1s })
    for _ in 0..1000 {
      if not logged(watchdog, last_line) { wait(1ms) }
    }

    wait(lag)
    remove_file("show/working/a")
    wait(1s)
    expect logged(watchdog, last_line) and watchdog.exit_code() is none
  })
}

test "stalls that were dropped don't come back when the watchdog is killed" with scenarios {
  with_fake_workers(() => {
    leave_state(stalls: [("a", [("ann", 1)])])

    // They're dropped either because ann is retired, or because the episode is a new one.
    is_retired = each(true, false)
    write_file(if is_retired { "show/working/a" } else { "show/inbox/a" }, "")
    if is_retired { retire("ann") }
    first = start_command(two_workers)
    wait(3s)
    first.signal(:kill)
    if is_retired { reinstate("ann") }
    _ = start_command(two_workers)
    wait(15s)
    expect is_in("done", "a") and incident_fields(1, []) == "no record"
  })
}

test "a stall is recorded but not counted if its worker is retired meanwhile" with scenarios {
  with_fake_workers(() => {
    Exec.register("encoder", stubborn(), ["ann"])
    deliver("a")
    _ = start_ann_alone("{two_workers} --first-wait 30s")
    wait(40s)
    retire("ann")
    reinstate("bob")
    wait(20s)
    expect incident_fields(1, ["kind", "worker", "episode"]) == `"stall" "ann" "a"`
    expect is_in("done", "a") and incident_fields(2, []) == "no record"
  })
}

test "a crash's record has no output from an earlier process" with scenarios {
  with_fake_workers(() => {
    Exec.register_once("encoder", stubborn(), ["ann"])
    deliver("b", "ann:crash")
    deliver("a")
    _ = start_ann_alone("{two_workers} --first-wait 30s")
    wait(50s)
    expect incident_fields(2, ["episode", "recent_output", "diagnostics"])
      == `"b" ["bad frame"] null`
  })
}

test "a crash's record has no diagnostics from a stop that was called off" with scenarios {
  with_fake_workers(() => {
    steps: List<exec.ScriptStep> = [
      :stdout("ready\n"),
      :sleep(32s),
      :stdout("busy\nprogress encode 1 60 a\n"),
      :sleep(1s),
    ]

    Exec.register_once("encoder", exec.Script { steps, code: 3, ignores_signals: true })
    deliver("a")
    _ = start_ann_alone("{two_workers} --first-wait 30s")
    wait(40s)
    expect incident_fields(1, ["cause", "recent_output", "diagnostics"])
      == `"crashed" ["busy"] null`
  })
}

test "a process that won't die holds up its worker and its episode" with scenarios {
  with_fake_workers(() => {
    deliver("a", "ann:crash")
    watchdog = start_command(two_workers)
    wait(250ms)
    for _ in 0..200 { Exec.adopted.answer_next(:ok([7000])) }
    wait(30s)
    deliver("b")
    wait(15s)
    expect watchdog.stderr().count("waiting for stray process 7000") == 1
    expect is_in("done", "b") and not logged(watchdog, "bob: given a") and Exec.calls.size == 2
    wait(4m)
    expect is_in("done", "a") and Exec.calls.size == 3
    shut_down(watchdog)
  })
}

// When a process that the watchdog didn't start became its child.
table Arrival {
  before_the_start
  before_a_crash
  before_the_shutdown
}

test "it kills the children that came while workers ran, and no others" (arrivals: [Arrival; 3])
    with scenarios {
  with_fake_workers(() => {
    deliver("a", "ann:crash")
    Exec.orphans.append(orphans_at(:before_the_start, arrivals))
    watchdog = start_command(two_workers)
    wait(250ms)
    Exec.orphans.append(orphans_at(:before_a_crash, arrivals))
    wait(15s)
    expect is_in("done", "a") and Exec.calls.size == 3
    Exec.orphans.append(orphans_at(:before_the_shutdown, arrivals))
    shut_down(watchdog)
    for index, arrival in arrivals {
      is_running = Exec.orphans.any(each => each.pid == 7000 + index and each.is_running)
      expect is_running == (arrival is :before_the_start)
    }
  })
}

fn orphans_at(now: Arrival, arrivals: [Arrival]) -> List<exec.Orphan> {
  var orphans = List<exec.Orphan>()
  for index, arrival in arrivals {
    if arrival == now {
      orphans.push(exec.Orphan { pid: 7000 + index, is_running: true })
    }
  }

  orphans
}

test "a worker that never becomes ready is given no episode, and is replaced" with scenarios {
  with_fake_workers(() => {
    Exec.register("encoder", exec.Script { steps: [:sleep(24h)], ignores_signals: true }, ["ann"])
    deliver("a")
    watchdog = start_command("{two_workers} --first-wait 30s")
    wait(50s)
    expect incident_fields(1, ["worker", "ending"]) == `"ann" "ended by signal 9"`
    expect Exec.signals == [:usr1, :int, :cont, :kill] and Exec.calls.size == 3
    expect is_in("done", "a") and not logged(watchdog, "ann: given")
    shut_down(watchdog)
  })
}

test "a worker program that can't start gets no episode blamed" with scenarios {
  with_fake_workers(() => {
    Exec.register("encoder", exec.Script { steps: [:stderr("no licence\n")], code: 1 })
    deliver("a")
    watchdog = start_command(two_workers)
    wait(3m)
    expect is_in("inbox", "a") and incident_fields(1, []) == "no record"
    expect logged(watchdog, "no licence") and Exec.calls.size == 14
    shut_down(watchdog)
  })
}

test "a run starts failing workers at once, and their restart delays begin afresh" with scenarios {
  with_fake_workers(() => {
    Exec.register("encoder", exec.Script { code: 1 })
    first = start_command(two_workers)
    wait(3m)
    shut_down(first)
    earlier = Exec.calls.size
    _ = start_command(two_workers)
    wait(800ms)
    expect Exec.calls.size == earlier + 4
  })
}

// It takes an episode, never reports, and only ends when it's killed.
fn stubborn() -> exec.Script {
  steps: List<exec.ScriptStep> = [:stdout("ready\n"), :stderr("stubborn\n"), :sleep(24h)]
  exec.Script { steps, ignores_signals: true }
}

test "a stuck worker is asked, interrupted and killed at the times that were set" with scenarios {
  with_fake_workers(() => {
    Exec.register("encoder", stubborn())
    deliver("a")
    _ = start_ann_alone(
      "{two_workers} --min-wait 1s --first-wait 20s --diagnostics-wait 7s --kill-wait 13s"
    )
    wait(19.5s)
    expect Exec.signals.is_empty()
    wait(1s)
    expect Exec.signals == [:usr1] and Exec.signal(_, :usr1, false) called
    wait(6s)
    expect Exec.signals == [:usr1]
    wait(1s)
    expect Exec.signals == [:usr1, :int, :cont]
    wait(12s)
    expect Exec.signals == [:usr1, :int, :cont]
    wait(1s)
    expect Exec.signals == [:usr1, :int, :cont, :kill]
  })
}

test "a worker that never reports is stopped while another is idle" with scenarios {
  with_fake_workers(() => {
    Exec.register_once("encoder", stubborn(), ["ann"])
    deliver("a")
    watchdog = start_command("{two_workers} --first-wait 30s")
    wait(1m)
    expect incident_fields(1, ["worker", "cause", "episode"]) == `"ann" "stuck" "a"`
    expect logged(watchdog, "bob: finished a")
  })
}

test "a watchdog that has to exit gives its workers the whole kill wait" with scenarios {
  with_fake_workers(() => {
    Exec.register("encoder", stubborn())
    deliver("a")
    watchdog = start_ann_alone("{two_workers} --kill-wait 1m")
    wait(5s)
    is_signaled = each(true, false)
    if is_signaled {
      watchdog.signal(:term)
    } else {
      main_host().edit_disk(disk => disk.denied.push("show/retired"))
    }

    wait(58s)
    expect Exec.signals == [:int, :cont]
    expect watchdog.wait_for_exit(5s) == if is_signaled { 143 } else { 1 }
    expect Exec.signals == [:int, :cont, :kill]
    expect is_in("working", "a") and incident_fields(1, []) == "no record"
  })
}

// The simulated clock starts just after 09:00 on 2027-03-01.
test "blame lasts for --forgive-after from its date, even one in the future" with scenarios {
  (blamed_at, is_retired) = each(
    ("2027-03-01T06:59:00Z", false),
    ("2027-03-01T07:10:00Z", true),
    ("2099-01-01T00:00:00Z", true),
  )

  with_fake_workers(() => {
    strike = SavedStrike { episode: "z", incident: 1, finished_by: "bob", at: blamed_at }
    leave_state(stalls: [("a", [("ann", 2)])], strikes: [("ann", [strike])])
    leave_begun("a")
    watchdog = start_command("{two_workers} --retire-after 2 --forgive-after 2h")
    wait(15s)
    expect logged(watchdog, "ann is blamed") and is_in("retired", "ann") == is_retired
  })
}
