// Workers that are retired by hand.
import exec
import server/scenarios { HostProcess, start_command, wait, write_file }
import ./helpers/machine {
  deliver, folder_and_program, leave_begun, quick, reinstate, retire, shut_down, start_ann_alone,
  stubborn, two_workers, with_fake_workers,
}
import ./helpers/results { incident_fields, incidents, is_in, logged, wait_for_log }
import ./helpers/state_file { leave_state }

const common = "{folder_and_program} {quick}"

// Returns what has been logged for each record that isn't a stall's.
fn verdicts(run: HostProcess) -> List<Text> {
  incidents(run).filter(summary => not summary.contains(" stalled on "))
}

test "a worker that crashes just after it's retired doesn't get its episode set aside"
    with scenarios {
  with_fake_workers(() => {
    deliver("a", "ann:crash bob:crash")
    run = start_command("{common} --worker ann --worker bob --worker cy")
    wait_for_log(run, "bob: given a")
    wait(250ms)
    retire("bob")
    wait(15s)
    expect logged(run, "cy: finished a") and verdicts(run) == ["worker ann is blamed for a"]
  })
}

test "a worker that finishes just after it's retired blames nobody" with scenarios {
  with_fake_workers(() => {
    deliver("a", "ann:crash")
    run = start_command("{common} --worker ann --worker bob --retire-after 1")
    wait_for_log(run, "bob: given a")
    wait(9.9s)
    retire("bob")
    wait(5s)
    expect logged(run, "bob: finished a") and is_in("done", "a")
    expect verdicts(run).is_empty() and not is_in("retired", "ann")
  })
}

// What bob does with an episode that ann has stalled on, and how long he takes to bring a verdict.
table Deed      | script: Str | takes: Duration | last_line: Str {
  crash         | "bob:crash" | 500ms           | "bob: exited"
  stall         | "bob:stall" | 7s              | "bob: ended by"
  finish        | ""          | 10s             | "bob: finished a"
  finish_canary | "bob:crash" | 10.5s           | "bob: finished .canary"
}

// Leaves episode a in working/, with a confirmed stall of ann's.
fn leave_stall(script: Str) {
  leave_state(
    stalls: [("a", [("ann", 1)])],
    confirmed: [("a", ["ann"])],
    doing_badly: ["ann"],
    last_incident: 1,
  )

  leave_begun("a", script)
}

test "no verdict involves a worker whose file was there, in the run or not" (early_ms: u16)
    with scenarios {
  set_time_limit(120s)
  deed = each(Deed.all)
  (retired, other) = each(("ann", "bob"), ("bob", "ann"))
  workers = "{each("--worker ann ", "")}--worker bob --worker cy"
  with_fake_workers(() => {
    leave_stall(deed.script)
    write_file("tone.wav", "")
    canary = if deed is :finish_canary { " --canary tone.wav" } else { "" }
    run = start_command("{common} {workers}{canary}")
    wait_for_log(run, "bob: given a")
    wait(max(deed.takes - 50ms - 1ms * (Int(early_ms) % 1500), 0s))
    expect not logged(run, deed.last_line)
    retire(retired)
    wait(15s)

    // The other's stall still counts, if it takes cy to finish the episode.
    is_blamed = logged(run, "cy: finished a")
    expect is_in("done", "a")
    expect verdicts(run) == if is_blamed { ["worker {other} is blamed for a"] } else { [] }
  })
}

test "a retirement that an idle crash brings to light outlasts a kill" with scenarios {
  with_fake_workers(() => {
    // Ann's crash changes nothing else, as she holds no episode and is doing badly already.
    leave_stall("")
    Exec.register_once("encoder", exec.Script { steps: [:sleep(500ms)], code: 1 }, ["ann"])
    command = "{common} --worker ann --worker bob"
    first = start_command(command)
    wait(250ms)
    retire("ann")
    wait_for_log(first, "ann: exited")
    wait(100ms)
    first.signal(:kill)

    reinstate("ann")
    second = start_command(command)
    wait(15s)
    expect is_in("done", "a") and verdicts(second).is_empty()
  })
}

test "a retired worker's stall doesn't count in a run that doesn't have it" with scenarios {
  with_fake_workers(() => {
    leave_stall("bob:crash")
    retire("ann")
    run = start_command("{common} --worker bob --worker cy")
    wait(15s)
    expect logged(run, "cy: finished a") and verdicts(run) == ["worker bob is blamed for a"]
    expect logged(run, "incident 3: worker bob is blamed")
  })
}

test "a worker that's retired by hand gives up its episode without blame" with scenarios {
  with_fake_workers(() => {
    for episode in ["a", "b"] { deliver(episode) }
    watchdog = start_command(two_workers)
    wait(3s)
    retire("ann")
    wait(20s)
    expect logged(watchdog, "bob: finished a") and logged(watchdog, "bob: finished b")
    expect incident_fields(1, []) == "no record"
    shut_down(watchdog)
  })
}

test "a stall is recorded but not counted if its worker is retired meanwhile" with scenarios {
  with_fake_workers(() => {
    Exec.register("encoder", stubborn(), ["ann"])
    deliver("a")
    _ = start_ann_alone("{two_workers} --first-wait 30s")
    wait(40s)
    retire("ann")
    reinstate("bob")
    wait(20s)
    expect incident_fields(1, ["kind", "worker", "episode"]) == `"stall" "ann" "a"`
    expect is_in("done", "a") and incident_fields(2, []) == "no record"
  })
}
