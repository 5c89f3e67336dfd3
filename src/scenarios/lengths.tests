// Workers that give a wrong, unknown or very great length, and encoders that loop.
import json
import server/scenarios { HostProcess, start_command, wait }
import /src/lengths { Length }
import ./helpers/five_episodes { expect_five_finish, run_five }
import ./helpers/machine {
  deliver, deliver_numbered, short_waits, two_workers, with_scripted_workers,
}
import ./helpers/results { count_done, first_stall, incident_record, is_in, logged, saved_state }
import ./helpers/scripted_worker { say, sleep, steady }
import ./helpers/state_file { SavedSample, leave_state }

test "a worker that repeats a position past the end is stopped as its length grows" with scenarios {
  position = each(900, 1200, 1500)
  with_scripted_workers(() => {
    var script = ""
    for length in 600..700 { script.add(say("encode", position, length) + sleep(500ms)) }
    deliver_numbered([script])
    _ = start_command("{two_workers} {short_waits} --first-wait 2s")
    wait(4s)
    expect first_stall() == "1 in encode, allowed 2.0"
  })
}

// Reports every 30 seconds of sound, 70 ms apart, of an episode whose length it gives as 600.
fn overrun(last_position: Int) -> Text {
  var script = ""
  for position in 0..=last_position by 30 { script.add(say("encode", position, 600) + sleep(70ms)) }
  script
}

test "an episode whose header understates its length is finished" with scenarios {
  expect_five_finish(steady("encode", 600), overrun(1170))
}

test "an encoder that loops is stopped at twice the length, and its record says where"
    with scenarios {
  with_scripted_workers(() => {
    run_five(steady("encode", 600), overrun(1170) + say("encode", 1210, 600) + overrun(9000))
    expect count_done(5) == 4 and first_stall() == "5 in encode, allowed 0.3"
    record = json.parse(incident_record(1) else "")
    expect record.at("position").json() == "1210" and record.at("length").json() == "600"
  })
}

// Reports ever higher positions, ten seconds of sound and 20 ms apart, for twenty seconds.
fn looping(length_at: fn(Int) -> Text) -> Text {
  var script = ""
  for position in 10..=10_000 by 10 {
    script.add("progress encode {position} {length_at(position)}\n" + sleep(20ms))
  }

  script
}

// Runs an episode with this script and a --max-length of a minute, and expects both workers to be
// stopped on it. Returns the position and the length in the first record.
fn where_it_stalls(script: Text) -> Text {
  deliver_numbered([script])
  _ = start_command("{two_workers} {short_waits} --first-wait 1s --max-length 1m")
  wait(5s)
  expect is_in("set-aside", "1")
  record = json.parse(incident_record(1) else "")
  "{record.at("position").json()} of {record.at("length").json()}"
}

test "an encoder that loops is stopped at twice --max-length, if its length is more"
    with scenarios {
  with_scripted_workers(() => {
    expect where_it_stalls(looping(_ => "3600000")) == "120 of 3600000"
  })
}

test "an encoder that loops is stopped, though its length grows with its position" with scenarios {
  with_scripted_workers(() => {
    expect where_it_stalls(looping(position => "{position}")) == "120 of 120"
  })
}

// What a corrupt header makes a worker give as the length.
type Header = fixed(Length) | ahead_of_position(seconds: u8)

fn Header.length_at(self, position: Int) -> Text {
  match self {
    :fixed(length) => "{length.float_seconds()}"
    :ahead_of_position(seconds) => "{position + Int(seconds)}"
  }
}

test "whatever lengths it gives, a worker doesn't advance beyond twice --max-length" (
  headers: [Header; 3],
  extra_seconds: u8,
) with scenarios {
  with_scripted_workers(() => {
    max_length = 1 + Int(extra_seconds)
    deliver_numbered([looping(position => headers[position / 10 % 3].length_at(position))])
    _ = start_command("{two_workers} {short_waits} --first-wait 1s --max-length {max_length}s")
    wait(3s)
    expect first_stall() == "1 in encode, allowed 1.0"
    expect json.parse(incident_record(1) else "").at("position").int() < 2 * max_length + 10
  })
}

test "a new stage is progress with a length of 0" with scenarios {
  with_scripted_workers(() => {
    stages = ["decode", "level", "encode", "publish"]
    deliver_numbered([stages.map(stage => say(stage, 0, 0) + sleep(1s)).join("")])
    watchdog = start_command("{two_workers} --min-wait 2s --first-wait 2s")
    wait(5s)
    expect count_done(1) == 1 and not logged(watchdog, "not advancing")
  })
}

test "episodes teach by a length that's known, and nothing if none is" with scenarios {
  with_scripted_workers(() => {
    var unknown = ""
    for position in 0..=300 by 60 { unknown.add(say("transcode", position, 0) + sleep(300ms)) }
    stages = [say("probe", 0, 0), say("loudness", 0, 600), say("publish", 0, 0)]
    deliver_numbered([unknown, stages.map(report => report + sleep(600ms)).join("")])
    _ = start_command("{two_workers} {short_waits} --first-wait 1s")
    wait(3s)
    saved = saved_state()
    expect count_done(2) == 2 and incident_record(1) is none
    expect saved.count(`"length":600,`) == 3 and not saved.contains("transcode")
  })
}

test "with an unknown length a stage ends at twice --max-length, and a record gives it as reported"
    with scenarios {
  length = each("0", "0.0005")
  with_scripted_workers(() => {
    expect where_it_stalls(looping(_ => length)) == "120 of {length}"
  })
}

test "a worker that hangs on an episode of 1,000 hours gets the wait for six" with scenarios {
  with_scripted_workers(() => {
    chatter = (say("encode", 30, 3_600_000) + sleep(50ms)).repeat(1000)
    run_five(steady("encode", 3600) + sleep(200ms), chatter)
    expect count_done(5) == 4 and first_stall() == "5 in encode, allowed 4.8"
    expect json.parse(incident_record(1) else "").at("length").json() == "3600000"
  })
}

test "a long episode finishes if --max-length allows for it" with scenarios {
  (max_length, done) = each(("100h", 5), ("6h", 4), ("1s", 4))
  with_scripted_workers(() => {
    long = say("encode", 0, 360_000) + say("encode", 360_000, 360_000) + sleep(4s)
    run_five(steady("encode", 3600) + sleep(50ms), long, "--max-length {max_length}")
    expect count_done(5) == done
  })
}

test "an episode beyond --max-length advances and teaches by its own length" with scenarios {
  with_scripted_workers(() => {
    script = steady("encode", 3600, gap: 20ms)
    run_five(script, script, "--max-length 30m")
    expect count_done(5) == 5 and incident_record(1) is none
    expect saved_state().count(`"length":3600,"longest_step":30,`) == 5
  })
}

test "a real episode past twice --max-length is taken for a loop, unless that's raised"
    with scenarios {
  (max_length, done) = each(("10m", 4), ("30m", 5))
  with_scripted_workers(() => {
    usual = steady("encode", 600, gap: 20ms)
    run_five(usual, steady("encode", 3600, gap: 20ms), "--max-length {max_length}")
    expect count_done(5) == done
  })
}

// What three one-hour episodes taught, in seconds.
data Taught { took: u8, longest_step: u8, longest_pause: u8 }

// By README.md, that earns this wait in an episode of six hours, with the default options.
fn Taught.wait_for_six_hours(self) -> Duration {
  for_speed = 1s * Int(@took) * max(6 * Int(@longest_step), 60) / 3600 * 4
  for_pause = 1s * Int(@longest_pause) * 6 * 4
  max(30s, max(for_speed, min(for_pause, 10m)))
}

// Starts a worker that gives this length and then hangs.
fn hang_after(taught: Taught, length: Str) -> HostProcess {
  sample = SavedSample {
    took: taught.took,
    length: 3600,
    longest_step: taught.longest_step,
    longest_pause: Int(taught.longest_pause),
  }

  leave_state(samples: [("encode", List.filled(3, sample))])
  deliver_numbered(["progress encode 0 {length}\n" + sleep(24h)])
  start_command(two_workers)
}

test "no length earns a longer wait than six hours does" (taught: Taught, length: Length)
    with scenarios {
  with_scripted_workers(() => {
    watchdog = hang_after(taught, "{length.float_seconds()}")
    wait(taught.wait_for_six_hours() + 1s)
    expect logged(watchdog, "not advancing")
  })
}

test "a length of the most microseconds that 64 bits hold doesn't hide a stuck worker"
    with scenarios {
  with_scripted_workers(() => {
    taught = Taught { took: 1, longest_step: 30, longest_pause: 1 }
    watchdog = hang_after(taught, "9223372036854.775807")
    wait(31s)
    expect logged(watchdog, "not advancing")
  })
}

test "an episode of any length finishes, and what it taught is read back" with scenarios {
  with_scripted_workers(() => {
    deliver_numbered(["progress encode 0 1e300\n"])
    first = start_command(two_workers)
    wait(1s)
    first.signal(:kill)
    deliver("2")
    _ = start_command(two_workers)
    wait(1s)
    expect count_done(2) == 2
  })
}
