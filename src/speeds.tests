const patience = Patience { min_wait: 5s, first_wait: 10m, slack: 4, max_length: 6h }

// Learns from ten-minute episodes that took these times to encode.
fn learned_from(times: [Duration], longest_step: Duration = 10s) -> Speeds {
  var speeds = Speeds.new()
  for took in times {
    speeds.learn("encode", Sample { took, length: 10m, longest_step, longest_pause: 0s })
  }

  speeds
}

test "a stage is learned from its third episode on" {
  expect learned_from([30s, 30s]).usual_time("encode", 1m) is none
  expect learned_from([30s, 30s]).allowed_wait("encode", 10m, patience) == 10m
  expect learned_from([30s, 30s, 30s]).usual_time("encode", 1m) == 3s
  expect learned_from([30s, 30s, 30s]).allowed_wait("upload", 10m, patience) == 10m
}

test "episodes of different lengths teach the same speed" {
  var speeds = Speeds.new()
  for minutes in [1, 20, 180] {
    sample = Sample {
      took: 2s * minutes,
      length: 1m * minutes,
      longest_step: 1s,
      longest_pause: 0s,
    }

    speeds.learn("encode", sample)
  }

  expect speeds.usual_time("encode", 30m) == 1m
}

test "one odd episode doesn't move the speed" {
  expect learned_from([30s, each(1ms, 5h), 30s]).usual_time("encode", 1m) == 3s
}

test "the speed follows a lasting change" {
  speeds = learned_from(List.filled(100, 30s) + List.filled(11, 10s))
  expect speeds.usual_time("encode", 1m) == 1s and speeds.samples["encode"].size == 20
}

test "a stage that reports often gets the slack times a minute of sound" {
  expect learned_from([30s, 30s, 30s]).allowed_wait("encode", 10m, patience) == 12s
}

test "a fast stage gets the shortest wait" {
  expect learned_from([1s, 1s, 1s]).allowed_wait("encode", 10m, patience) == 5s
}

test "a stage that reports only once gets the slack times the whole episode" {
  speeds = learned_from([30s, 30s, 30s], longest_step: 10m)
  expect speeds.allowed_wait("encode", 2h, patience) == 24m
}

test "a stage that reports every five minutes of sound gets as long in a shorter episode" {
  speeds = learned_from([30s, 30s, 30s], longest_step: 5m)
  expect speeds.allowed_wait("encode", 6m, patience) == 1m
}

test "the wait follows the length that the worker reports, up to the maximum" {
  speeds = learned_from([30s, 30s, 30s])
  expect speeds.allowed_wait("encode", 5h, patience) == 60s
  expect speeds.allowed_wait("encode", each(6h, 1000h), patience) == 72s
  expect speeds.allowed_wait("encode", 1000h, Patience { ..patience, max_length: 1000h }) == 200m
}

test "no episode is waited for longer than one of the maximum length" (
  samples: [Sample; 3],
  length: Length,
  limits: Patience,
) {
  var speeds = Speeds.new()
  for sample in samples { speeds.learn("encode", sample) }
  expect speeds.allowed_wait("encode", length, limits)
    <= speeds.allowed_wait("encode", limits.max_length, limits)
}

test "a step that's too long to scale doesn't earn a short episode more than a long one" {
  var speeds = Speeds.new()
  sample = Sample { took: 1us, length: 1ms, longest_step: forever * 1000, longest_pause: 0s }
  for _ in 0..3 { speeds.learn("encode", sample) }
  expect speeds.allowed_wait("encode", 1ms, patience) <= speeds.allowed_wait("encode", 6h, patience)
}

// Learns from episodes that had these lengths and longest pauses. By its speed alone, the stage
// would get the shortest wait.
fn paused(episodes: [(Length, Duration?)]) -> Speeds {
  var speeds = Speeds.new()
  for (length, longest_pause) in episodes {
    speeds.learn("encode", Sample { took: 0s, length, longest_step: 1s, longest_pause })
  }

  speeds
}

test "a pause grows with the episode, never shrinks, and earns no more than the first wait" {
  speeds = paused([(1h, 45s), (1h, 45s), (1h, 45s)])
  expect speeds.allowed_wait("encode", each(1m, 1h), patience) == 3m
  expect speeds.allowed_wait("encode", 2h, patience) == 6m
  expect speeds.allowed_wait("encode", 4h, patience) == 10m
}

test "a pause of days is scaled exactly" {
  pause = 251_181_156ms
  speeds = paused([(255s, pause), (765s, pause * 3), (765s, pause * 3)])
  expect speeds.allowed_wait("encode", 3060s, Patience { ..patience, first_wait: forever })
    == pause * 12 * 4
}

test "a length isn't rounded before it's scaled by" {
  speeds = paused([(1500us, 3s), (1500us, 3s), (1500us, 3s)])
  expect speeds.allowed_wait("encode", 3ms, patience) == 24s
}

test "each pause is scaled before the median is taken" {
  speeds = paused([(10m, 5s), (2h, 20s), (1h, 10s)])
  expect speeds.allowed_wait("encode", 1h, patience) == 80s
}

test "one odd episode doesn't move the usual pause" {
  speeds = paused([(1h, 10s), (1h, each(0s, 5h)), (1h, 10s)])
  expect speeds.allowed_wait("encode", 1h, patience) == 40s
}

test "a new pause is the usual one once half of the last twenty episodes have had it" {
  for (count, wait) in [(9, 5s), (10, 3m)] {
    var episodes = List<(Length, Duration?)>()
    for index in 0..100 {
      episodes.push((1h, if index < 100 - count { 1s } else { 45s }))
    }

    expect paused(episodes).allowed_wait("encode", 1h, patience) == wait
  }
}

test "samples from before pauses were kept give the speed until three newer ones give the pause" {
  var speeds = Speeds.new()
  sample = Sample { took: 30s, length: 10m, longest_step: 10m, longest_pause: none }
  for _ in 0..20 { speeds.learn("encode", sample) }
  for _ in 0..3 {
    expect speeds.allowed_wait("encode", 10m, patience) == 10m
    expect speeds.allowed_wait("encode", 2h, patience) == 24m
    speeds.learn("encode", Sample { ..sample, longest_pause: 40s })
  }

  expect speeds.allowed_wait("encode", 10m, patience) == 160s
  expect speeds.allowed_wait("encode", 2h, patience) == 24m
}

test "extreme samples still allow the shortest wait" (samples: List<Sample>, length: Length) {
  var speeds = Speeds.new()
  for sample in samples { speeds.learn("encode", sample) }
  expect speeds.allowed_wait("encode", length, patience) >= 5s
}
