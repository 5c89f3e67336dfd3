// Who is given the canary, and how that confirms a stall or suspends a worker.
import exec
import file_details
import io
import server/scenarios {
  main_host, read_file, remove_file, run_command, start_command, wait, write_file,
}
import ./helpers/machine {
  Interruption, deliver, end_run, quick, reinstate, set_service, shut_down, start_ann_alone,
  two_with_canary, two_workers, with_service,
}
import ./helpers/results { given_to, incident_fields, incidents, is_in, logged, saved_state }
import ./helpers/state_file { leave_state }

test "a canary that isn't a readable file, or might be moved, is refused" with scenarios {
  with_service(() => {
    deliver("a")
    for path in ["album/track", "secret", "show/working/b"] { write_file(path, "") }
    main_host().edit_disk(disk => disk.denied.push("secret"))
    for file in ["missing", "album", "secret", "show/inbox/a", "show/working/b"] {
      refusal = run_command("{two_workers} --canary {file}")
      expect refusal.exit_code == 2 and refusal.stderr.contains("--canary")
    }

    expect is_in("inbox", "a") and read_file("show/state.json") is none
  })
}

test "a folder that can't be used isn't put down to the canary" with scenarios {
  with_service(() => {
    write_file("show", "")
    refusal = run_command(two_with_canary)
    expect refusal.exit_code == 1 and not refusal.stderr.contains("--canary")
  })
}

test "a canary may be a link, or a finished episode" with scenarios {
  with_service(() => {
    deliver("a")
    write_file("show/done/good", "")
    file_details.make_symlink("tone.wav", "link")
    _ = start_command("{two_workers} --canary {each("link", "show/done/good")}")
    wait(15s)
    expect is_in("done", "a")
  })
}

test "a worker that fails is given the canary, and nothing else until it's done" with scenarios {
  with_service(() => {
    deliver("a", each("ann:crash", "ann:stall", "ann:quit"))
    run = start_ann_alone("{two_with_canary} {quick}")
    wait(12s)
    deliver("b")
    wait(30s)
    expect given_to("ann", run) == ["a", ".canary-ann.wav", "b"]
    expect io.list_names("show/done").all(name => name is "a" | "b")
    expect not is_in("working", ".canary-ann.wav")
  })
}

test "each try gets a fresh copy of what the file held at the start" with scenarios {
  with_service(() => {
    write_file("tone.wav", "ann:stall")
    deliver("a", "ann:crash")
    run = start_ann_alone("{two_with_canary} {quick}")
    wait(2s)
    write_file("tone.wav", "changed")
    remove_file("show/working/.canary-ann.wav")
    if each(true, false) {
      write_file("show/working/.canary-ann.wav", "spoiled")
    } else {
      file_details.make_symlink("a", "show/working/.canary-ann.wav")
    }

    wait(10s)
    expect given_to("ann", run) == ["a", ".canary-ann.wav", ".canary-ann.wav"]
    expect read_file("show/working/.canary-ann.wav") == "ann:stall"
    expect read_file("show/working/a") == "ann:crash" and read_file("tone.wav") == "changed"
  })
}

test "the canary teaches nothing, and doesn't make its worker count as doing well" with scenarios {
  with_service(() => {
    deliver("a", "ann:crash")
    run = start_ann_alone("{two_with_canary} {quick}")
    wait(15s)
    expect logged(run, "ann: finished .canary-ann.wav")
    expect not saved_state().contains("encode") and saved_state().contains(`"doing_badly":["ann"]`)
  })
}

test "a worker still owes the canary after a restart, unless that has none" with scenarios {
  with_service(() => {
    // Its second crash changes nothing else, as it holds no episode and is doing badly already.
    leave_state(stalls: [], doing_badly: ["ann"])
    Exec.register_once("encoder", exec.Script { code: 1 }, ["ann"])
    first = start_ann_alone("{two_with_canary} {quick}")
    wait(2s)
    end_run(first, each(Interruption.all))

    deliver("a")
    has_canary = each(true, false)
    command = if has_canary { two_with_canary } else { two_workers }
    second = start_ann_alone("{command} {quick}")
    wait(2s)
    expect given_to("ann", second) == [if has_canary { ".canary-ann.wav" } else { "a" }]
    expect is_in("working", ".canary-ann.wav") == has_canary
  })
}

test "a bad episode is given to nobody until its stalls are confirmed, and is then set aside"
    with scenarios {
  with_service(() => {
    deliver("a", "ann:crash bob:crash cy:crash")
    run = start_command("{two_with_canary}{each("", " --worker cy")}")
    wait(10.9s)
    expect run.stderr().count("finished .canary-") == 1 and is_in("working", "a")
    wait(1s)
    expect incidents(run)[2..] == ["episode a is set aside"] and is_in("set-aside", "a")
    expect incident_fields(3, ["stalls"])
      == `[{"worker":"ann","incident":1},{"worker":"bob","incident":2}]`
    expect run.stderr().count("given a") == 2 and not logged(run, "waiting for a worker")
    expect io.list_names("show/working").is_empty() and io.list_names("show/done").is_empty()
  })
}

test "finishing an episode blames those who stalled on it, confirmed or not" with scenarios {
  with_service(() => {
    is_confirmed = each(true, false)
    if not is_confirmed { write_file("tone.wav", "ann:crawl") }
    deliver("a", if is_confirmed { "ann:crash bob:crawl" } else { "ann:crash" })
    run = start_command(two_with_canary)
    wait(if is_confirmed { 125s } else { 15s })
    expect logged(run, "ann: finished .canary") == is_confirmed
    expect incidents(run) == ["worker ann stalled on a (crashed)", "worker ann is blamed for a"]
  })
}

test "a confirmed stall outlasts a restart" with scenarios {
  with_service(() => {
    deliver("a", "ann:crash bob:crash")
    first = start_ann_alone("{two_with_canary} {quick}")
    wait(12s)
    end_run(first, each(Interruption.all))
    reinstate("bob")
    second = start_command(two_with_canary)
    wait(12s)
    expect is_in("set-aside", "a") and given_to("ann", second).is_empty()
  })
}

test "without a canary, the stalls that an earlier run left unconfirmed count" with scenarios {
  with_service(() => {
    deliver("a", "ann:crash bob:crash")
    first = start_command(two_with_canary)
    wait(5s)
    shut_down(first)
    second = start_command(two_workers)
    wait(1s)
    expect incidents(second) == ["episode a is set aside"]
  })
}

test "a worker that fails the canary is suspended without blame, until it passes" with scenarios {
  with_service(() => {
    (trouble, cause) = each(("crash", "crashed"), ("stall", "stuck"))
    set_service("ann:{trouble}")
    deliver("a", "shared")
    run = start_command("{two_with_canary} --retire-after 1 {quick}")
    wait(2m)
    expect incidents(run) == [
      "worker ann stalled on a ({cause})",
      "worker ann stalled on .canary-ann.wav ({cause})",
      "worker ann is suspended",
    ]

    expect incident_fields(2, ["diagnostics"])
      == if cause == "stuck" { `["waiting for the codec"]` } else { "null" }
    expect incident_fields(3, ["kind", "worker", "dropped_stalls"])
      == `"worker_suspended" "ann" [{"episode":"a","incident":1}]`
    expect is_in("done", "a") and given_to("ann", run).size == 6

    set_service("")
    wait(80s)
    expect incidents(run)[3..] == ["worker ann is resumed"]
    expect incident_fields(4, ["kind", "worker"]) == `"worker_resumed" "ann"`
  })
}

test "a worker that owes the canary is suspended if it fails before it's ready" with scenarios {
  with_service(() => {
    deliver("a", "ann:crash")
    run = start_command("{two_with_canary} {quick}")
    wait(250ms)
    hangs = each(true, false)
    steps: List<exec.ScriptStep> = [:sleep(if hangs { 1h } else { 1s })]
    Exec.register("encoder", exec.Script { steps, code: 1 }, ["ann"])
    wait(2m)
    expect incidents(run)[1..]
      == if hangs {
        ["worker ann never became ready", "worker ann is suspended"]
      } else {
        ["worker ann is suspended"]
      }
  })
}

test "a suspension keeps the confirmed stalls, and the others' episodes can be taken again"
    with scenarios {
  with_service(() => {
    deliver("bad", "ann:crash")
    run = start_ann_alone("{two_with_canary} {quick}")
    wait(5s)
    set_service("ann:crash")
    deliver("good", "shared")
    wait(10s)
    expect incident_fields(4, ["dropped_stalls"]) == `[{"episode":"good","incident":2}]`
    set_service("")
    wait(1m)
    expect is_in("done", "good") and given_to("ann", run).count(name => name == "bad") == 1
  })
}

test "a worker stays suspended after a restart, unless that has no canary" with scenarios {
  with_service(() => {
    set_service("ann:crash")
    deliver("a", "shared")
    first = start_command(two_with_canary)
    wait(15s)
    end_run(first, each(Interruption.all))

    has_canary = each(true, false)
    deliver("b")
    second = start_command(if has_canary { two_with_canary } else { two_workers })
    wait(15s)
    expect incidents(second) == if has_canary { [] } else { ["worker ann is resumed"] }
    expect given_to("ann", second).has("b") == not has_canary
  })
}
