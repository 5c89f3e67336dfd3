// Workers that announce their pauses.
import io
import json
import server/scenarios { HostProcess, start_command, wait, write_file }
import ./helpers/machine { deliver, retire, two_workers, with_scripted_workers }
import ./helpers/results { incident_records, is_in, logged, saved_state }
import ./helpers/scripted_worker { announce_pause, crash, print, say, sleep }

const one_second_waits = "--min-wait 1s --first-wait 1s --diagnostics-wait 500ms --kill-wait 1s"

fn start_on(script: Str, episode: Str = "1.wav", options: Str = "") -> HostProcess {
  deliver(episode, script)
  start_command("{two_workers} {one_second_waits} {options}".trim())
}

fn publish(position: Int) -> Text { say("publish", position, 10) }

// Repeats a position for ten seconds, and is then silent.
fn hang(position: Int) -> Text { (publish(position) + sleep(50ms)).repeat(200) + sleep(24h) }

fn count_incidents() -> Int { io.list_names("show/incidents").size }

// Returns this field of each stall's record, in order.
fn stalls(field: Str) -> List<Text> {
  incident_records().filter_map(text => {
    record = json.parse(text)
    if record.at("kind").text() == "stall" { record.at(field).json() } else { none }
  })
}

// Both workers stall on an episode with this script, and their records give this allowed wait.
fn expect_set_aside(script: Str, allowed_wait: Str) -> HostProcess {
  run = start_on(script)
  wait(15s)
  expect is_in("set-aside", "1.wav") and stalls("allowed_wait") == [allowed_wait, allowed_wait]
  expect logged(run, "incident 3: episode 1.wav is set aside")
  run
}

test "an announced pause is logged and waited out, even before the first report" with scenarios {
  with_scripted_workers(() => {
    run = start_on(each(publish(0), "") + announce_pause(4s) + sleep(2.5s) + publish(10))
    wait(5s)
    expect is_in("done", "1.wav") and count_incidents() == 0
    expect run.stderr().count("ann: pausing on 1.wav\n") == 1
  })
}

test "a worker may pause again after an advance, and then finish" with scenarios {
  with_scripted_workers(() => {
    rest = announce_pause(2.5s) + sleep(2s)
    run = start_on(publish(0) + rest + publish(5) + rest, episode: "part two.wav")
    wait(5s)
    expect is_in("done", "part two.wav") and count_incidents() == 0
    expect run.stderr().count(`ann: pausing on "part two.wav"`) == 2
    expect logged(run, `: finished "part two.wav"`)
  })
}

test "a worker that overstays is stopped, and its record includes the extra time" with scenarios {
  with_scripted_workers(() => {
    _ = expect_set_aside(publish(0) + announce_pause(0.5s) + hang(0), "1.5")
    expect stalls("cause") == [`"stuck"`, `"stuck"`]
  })
}

test "a worker that hangs after an advance has no extra time left" with scenarios {
  with_scripted_workers(() => {
    _ = expect_set_aside(publish(0) + announce_pause(10m) + hang(5), "1")
  })
}

test "a worker that keeps announcing is stopped, and doesn't fill the log" with scenarios {
  with_scripted_workers(() => {
    run = expect_set_aside((publish(0) + announce_pause(2s) + sleep(50ms)).repeat(400), "3")
    expect run.stderr().count("pausing on") == 2
  })
}

test "another episode's pause is ignored, and a malformed one is ordinary output" with scenarios {
  with_scripted_workers(() => {
    lines = ["pause 600 2.wav", "pause -600 1.wav", "pause soon 1.wav", "pause 600"]
    run = expect_set_aside(publish(0) + lines.map(line => print(line)).join("") + hang(0), "1")
    expect stalls("recent_output")[0] == `["pause -600 1.wav","pause soon 1.wav","pause 600"]`
    expect not logged(run, "pausing")
  })
}

test "a pause that's announced while no episode is held gives the next one nothing" with scenarios {
  with_scripted_workers(() => {
    deliver("0.wav", "done\n" + print("pause 600 1.wav"))
    retire("bob")
    run = start_on(hang(0))
    wait(5s)
    expect is_in("done", "0.wav") and stalls("allowed_wait") == ["1"]
    expect not logged(run, "pausing")
  })
}

test "a pause that's announced during the diagnostics doesn't call off the stop" with scenarios {
  with_scripted_workers(() => {
    answer = announce_pause(10m) + print("still here")
    run = expect_set_aside(publish(0) + sleep(1.2s) + answer + hang(0), "1")
    expect stalls("diagnostics")[0] == `["still here"]` and not logged(run, "pausing")
  })
}

test "the record of a crash in a pause of a day includes an hour" with scenarios {
  with_scripted_workers(() => {
    _ = expect_set_aside(publish(0) + announce_pause(24h) + sleep(200ms) + crash(), "3601")
  })
}

test "a worker may pause on the canary" with scenarios {
  with_scripted_workers(() => {
    write_file("tone.wav", announce_pause(4s) + sleep(2.5s) + publish(10))
    run = start_on(crash(), options: "--canary tone.wav")
    wait(10s)
    expect is_in("set-aside", "1.wav") and count_incidents() == 3
    expect logged(run, "ann: pausing on .canary-ann.wav")
  })
}

test "one worker's pause doesn't hide another that's stuck meanwhile" with scenarios {
  with_scripted_workers(() => {
    deliver("2.wav", print("pause 600 1.wav") + print("pause 600 3.wav") + hang(0))
    _ = start_on(announce_pause(1m) + sleep(1m))
    wait(3s)
    expect stalls("worker") == [`"bob"`] and stalls("allowed_wait") == ["1"]
    wait(58s)
    expect is_in("done", "1.wav")
  })
}

test "a pause doesn't hold up a retirement or a shutdown" with scenarios {
  with_scripted_workers(() => {
    run = start_on(announce_pause(1h) + sleep(1h))
    wait(3s)
    retire("ann")
    wait(3s)
    expect logged(run, "bob: pausing on 1.wav")
    run.signal(:term)
    expect run.wait_for_exit(2s) == 143 and count_incidents() == 0
  })
}

test "a pause that was announced is learned like any other" with scenarios {
  with_scripted_workers(() => {
    for episode in ["1", "2", "3"] {
      deliver(episode, publish(0) + announce_pause(1h) + sleep(20s))
    }

    _ = start_command("{two_workers} --min-wait 1s --first-wait 10s")
    wait(45s)
    expect count_incidents() == 0
    saved = json.parse(saved_state())
    samples = saved.at("speeds").at("samples").at("publish").items().list()
    expect samples.size == 3
    for sample in samples {
      expect ["took", "longest_pause"].all(field => sample.at(field).float().to_fixed(1) == "20.0")
    }
  })
}
