const patience = Patience { min_wait: 5s, first_wait: 10m, slack: 4, max_length: 6h }

fn at(time: Duration) -> MonotonicTime { MonotonicTime.distant_past() + time }

fn Attempt.hear(edit self, time: Duration, stage: Str, position: Duration) -> Bool {
  @observe(Report { stage, position, stated_length: 10m }, at(time), patience.max_length)
}

// Encoding takes 3 s for a minute of sound.
fn learned() -> Speeds {
  var known = Speeds.new()
  for _ in 0..3 {
    known.learn("encode", Sample { took: 30s, length: 10m, longest_step: 10s, longest_pause: 1s })
  }

  known
}

test "repeating, rewinding and going back and forth between stages aren't progress" {
  var attempt = Attempt.new("a", at(0s))
  expect attempt.hear(1s, "decode", 1m) and attempt.hear(2s, "encode", 1m)
  expect not attempt.hear(3s, "encode", 1m)
  expect not attempt.hear(4s, "encode", 0s) and not attempt.hear(5s, "encode", 1m)
  expect not attempt.hear(6s, "decode", 1m) and not attempt.hear(7s, "encode", 1m)
  expect attempt.advanced_at == at(2s)
  expect attempt.hear(8s, "decode", 61s)
}

test "made-up stages stop counting after the hundredth" {
  var attempt = Attempt.new("a", at(0s))
  for number in 1..=101 {
    expect attempt.hear(1s, "retry-{number}", 0s) == (number <= 100)
  }

  expect attempt.hear(2s, "retry-1", 1s)
}

table StageName {
  decode
  encode
  upload
}

test "a report is progress if it's beyond all earlier ones of its stage" (
  reports: List<(StageName, u8)>,
) {
  var attempt = Attempt.new("a", at(0s))
  for index, (stage, position) in reports {
    is_new = reports[..index].all(earlier => earlier.0 != stage or earlier.1 < position)
    expect attempt.hear(1s * index, stage.name, 1s * Int(position)) == is_new
  }
}

test "the allowed wait is that of the stage that last advanced" {
  var attempt = Attempt.new("a", at(0s))
  expect attempt.allowed_wait(learned(), patience) == 10m
  expect attempt.hear(1s, "encode", 0s) and attempt.allowed_wait(learned(), patience) == 12s
  expect attempt.hear(2s, "upload", 0s) and attempt.allowed_wait(learned(), patience) == 10m
}

test "a stage is slow once it's behind by more than the slack" {
  var attempt = Attempt.new("a", at(0s))
  expect attempt.hear(0s, "encode", 0s)
  expect attempt.hear(12s, "encode", 1m) and not attempt.is_slow(learned(), patience)
  expect attempt.hear(20s, "encode", 90s) and attempt.is_slow(learned(), patience)
}

test "sound past the length counts toward a stage's speed, as far as twice the length" {
  var attempt = Attempt.new("a", at(0s))
  expect attempt.hear(0s, "encode", 0s)
  expect attempt.hear(3m, "encode", 15m) and not attempt.is_slow(learned(), patience)
  expect attempt.hear(241s, "encode", 1h) and attempt.is_slow(learned(), patience)
}

test "an episode that ran past its length teaches no step beyond that length" {
  var attempt = Attempt.new("a", at(0s))
  expect attempt.hear(0s, "encode", 0s) and attempt.hear(30s, "encode", each(15m, 1h))
  expect attempt.finish(at(30s))
    == [("encode", Sample { took: 30s, length: 10m, longest_step: 10m, longest_pause: 30s })]
}

test "an episode teaches by the last known length that an advance gave, and no step beyond it" {
  var attempt = Attempt.new("a", at(0s))
  reports = [(0s, 20m), (1m, 10m), (1m, 30m), (15m, 0s)]
  for index, (position, stated_length) in reports {
    _ = attempt.observe(Report { stage: "encode", position, stated_length }, at(1s * index), 6h)
  }

  expect attempt.finish(at(3s))
    == [("encode", Sample { took: 3s, length: 10m, longest_step: 10m, longest_pause: 2s })]
}

test "a step that had a known length isn't cut to a shorter one that came later" {
  var attempt = Attempt.new("a", at(0s))
  expect attempt.hear(0s, "encode", 5m)
  expect attempt.observe(Report { stage: "clip", position: 30s, stated_length: 30s }, at(1s), 6h)
  expect attempt.finish(at(1s))[0]
    == ("encode", Sample { took: 1s, length: 30s, longest_step: 5m, longest_pause: 1s })
}

test "a finished episode gives each stage's time, longest step and longest pause" {
  var attempt = Attempt.new("a", at(0s))
  expect attempt.hear(1s, "encode", 0s) and attempt.hear(10s, "encode", 4m)
  expect attempt.hear(20s, "encode", 7m) and attempt.hear(31s, "upload", 0s)
  expect attempt.finish(at(36s)) == [
    ("encode", Sample { took: 30s, length: 10m, longest_step: 4m, longest_pause: 11s }),
    ("upload", Sample { took: 5s, length: 10m, longest_step: 10m, longest_pause: 5s }),
  ]
}

test "a pause outlasts repeats, and belongs to the stage whose advance began it" {
  var attempt = Attempt.new("a", at(0s))
  expect attempt.hear(1m, "decode", 1m) and attempt.hear(61s, "encode", 1m)
  expect not attempt.hear(65s, "encode", 1m) and not attempt.hear(66s, "decode", 1m)
  expect attempt.hear(70s, "decode", 2m) and attempt.hear(72s, "encode", 2m)
  pauses = attempt.finish(at(75s)).map(((stage, sample)) => (copy stage, sample.longest_pause))
  expect pauses == [("decode", 2s), ("encode", 9s)]
}

test "an episode with no reports teaches nothing" {
  expect Attempt.new("a", at(0s)).finish(at(1s)).is_empty()
}
