import ./lengths

fn encoding(episode: Str, position: Duration) -> Message {
  :progress(episode, Report { stage: "encode", position, stated_length: 10m })
}

test "the four messages" {
  expect parse("ready") == :ready
  expect parse("progress encode 12.5 600 pilot.wav") == encoding("pilot.wav", 12.5s)
  expect parse("pause 2.5 pilot.wav") == :pause("pilot.wav", 2.5s)
  expect parse("done pilot.wav") == :done("pilot.wav")
}

test "an episode's name keeps its spaces" {
  expect parse("progress encode 0 600  my pilot ") == encoding(" my pilot ", 0s)
  expect parse("pause 90  my pilot ") == :pause(" my pilot ", 90s)
  expect parse("done my pilot") == :done("my pilot")
}

test "a position past the length is kept, and covers the length" {
  expect parse("progress encode 601 600 a") == encoding("a", 601s)
  expect lengths.covered(601s, 10m) == 10m
}

test "other lines aren't messages" {
  line = each("", "done", "ready now", "progress encode 1 600", "progress  1 600 a", "frame=12")
  expect parse(line) is none
  expect parse([0xff]) is none
}

test "a time has to be a number of seconds" {
  seconds = each("-1", "nan", "inf", "-1e300", "1:30", "")
  expect parse("progress encode {seconds} 600 a") is none
  expect parse("progress encode 0 {seconds} a") is none
  expect parse("progress encode 0 -1e-9 a") is none
  expect parse("progress encode 1e300 600 a") is none
}

test "any two numbers are refused or make a position inside the sound" (at: F64, length: F64) {
  if parse("progress encode {at} {length} a") is some(:progress(_, report)) {
    covered = lengths.covered(report.position, report.stated_length)
    expect 0s <= covered <= (lengths.known(report.stated_length) else report.position)
  }
}

test "no length is too long for a report" (digits: u8, exponent: u16) {
  seconds = F64(Int(digits) + 1) * 10.0.powi(Int(exponent) % 300)
  expect parse("progress encode 30 {seconds} a") is some(:progress(_, report))
    and report.stated_length.float_seconds() >= min(seconds, 1e12) * 0.999
}

test "a length just under a millisecond is unknown" {
  expect parse("progress encode 0 0.0009999 a") is some(:progress(_, report))
    and lengths.known(report.stated_length) is none
}

test "no length is too short for a report, and none under a millisecond is read as more" (
  nanoseconds: u32,
) {
  seconds = F64(Int(nanoseconds) % 2_000_000) / 1e9
  expect parse("progress encode 30 {seconds} a") is some(:progress(_, report))
    and (report.stated_length.float_seconds() - seconds).abs() <= 1e-6
    and (report.stated_length < 1ms) == (seconds < 0.001)
}

test "a pause of more than an hour counts as an hour" {
  expect parse("pause 0 a") == :pause("a", 0s) and parse("pause 3599.5 a") == :pause("a", 3599.5s)
  expect parse("pause {each("3600", "3600.001", "86400", "1e300")} a") == :pause("a", 1h)
}

test "a pause needs a number that isn't negative, and an episode" {
  seconds = each("-600", "-1e-9", "-1e300", "soon", "nan", "inf", "1e999", "1:30", "90s", "")
  expect parse("pause {seconds} a") is none
  expect parse(each("pause", "pause a", "pause 600", "pause 600 ")) is none
}

test "a pause is read as a position is, up to an hour" (ms: u32) {
  seconds = F64(ms) / 1000.0
  expect parse("progress encode {seconds} 600 a") is some(:progress(_, report))
    and parse("pause {seconds} a") == :pause("a", min(report.position, 1h))
}
