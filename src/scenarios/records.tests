// What a stall's record holds.
import exec
import json
import server/scenarios { start_command, wait, write_file }
import ./helpers/machine {
  deliver, shut_down, start_ann_alone, stubborn, two_workers, with_fake_workers,
}
import ./helpers/results { incident_fields }

test "a stall's record has the position and the diagnostics" with scenarios {
  with_fake_workers(() => {
    deliver("a", "ann:stall bob:stall")
    watchdog = start_command("{two_workers} --first-wait 30s")
    wait(40s)
    expect incident_fields(1, ["kind", "cause", "episode", "stage", "position", "allowed_wait"])
      == `"stall" "stuck" "a" "encode" 60 30`
    expect incident_fields(1, ["diagnostics", "ending"])
      == `["waiting for the codec"] "ended by signal 2"`
    shut_down(watchdog)
  })
}

test "a crash's record has the exit code and the last output" with scenarios {
  with_fake_workers(() => {
    deliver("a", "ann:crash bob:crash")
    write_file("show/incidents/000041.json", "from before the state was removed")
    watchdog = start_command(two_workers)
    wait(2s)
    expect incident_fields(42, ["cause", "ending", "recent_output"])
      == `"crashed" "exited with code 3" ["bad frame"]`
    shut_down(watchdog)
  })
}

test "a crash's record has last words that no line break followed" with scenarios {
  with_fake_workers(() => {
    steps: List<exec.ScriptStep> = [:stdout("ready\n"), :sleep(1s), :stdout("fatal: bad frame")]
    Exec.register_once("encoder", exec.Script { steps, code: 3 })
    deliver("a")
    _ = start_ann_alone(two_workers)
    wait(5s)
    expect incident_fields(1, ["recent_output"]) == `["fatal: bad frame"]`
  })
}

table Piece  | text: Str {
  word       | "stack"
  space      | " "
  line_break | "\n"
}

test "a record has all that was printed, wherever the lines end" (
  pieces: [Piece; 4],
  is_on_stdout: Bool,
  is_asked: Bool,
) with scenarios {
  with_fake_workers(() => {
    printed = pieces.map(piece => piece.text).join("")
    steps: List<exec.ScriptStep> = [
      :stdout("ready\n"),
      :sleep(if is_asked { 32s } else { 1s }),
      if is_on_stdout { :stdout(printed) } else { :stderr(printed) },
    ]

    Exec.register_once("encoder", exec.Script { steps, code: 3, ignores_signals: true })
    deliver("a")
    _ = start_ann_alone("{two_workers} --first-wait 30s")
    wait(35s)
    field = if is_asked { "diagnostics" } else { "recent_output" }
    expect incident_fields(1, [field]) == json.encode(printed.lines())
  })
}

test "a crash's record has no output from an earlier process" with scenarios {
  with_fake_workers(() => {
    Exec.register_once("encoder", stubborn(), ["ann"])
    deliver("b", "ann:crash")
    deliver("a")
    _ = start_ann_alone("{two_workers} --first-wait 30s")
    wait(50s)
    expect incident_fields(2, ["episode", "recent_output", "diagnostics"])
      == `"b" ["bad frame"] null`
  })
}

test "a crash's record has no diagnostics from a stop that was called off" with scenarios {
  with_fake_workers(() => {
    steps: List<exec.ScriptStep> = [
      :stdout("ready\n"),
      :sleep(32s),
      :stdout("busy\nprogress encode 1 60 a\n"),
      :sleep(1s),
    ]

    Exec.register_once("encoder", exec.Script { steps, code: 3, ignores_signals: true })
    deliver("a")
    _ = start_ann_alone("{two_workers} --first-wait 30s")
    wait(40s)
    expect incident_fields(1, ["cause", "recent_output", "diagnostics"])
      == `"crashed" ["busy"] null`
  })
}
