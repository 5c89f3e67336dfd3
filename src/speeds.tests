const patience = Patience { min_wait: 5s, first_wait: 10m, slack: 4 }

// Learns from ten-minute episodes that took these times to encode.
fn learned_from(times: [Duration], longest_step: Duration = 10s) -> Speeds {
  var speeds = Speeds.new()
  for took in times {
    speeds.learn("encode", Sample { took, length: 10m, longest_step })
  }

  speeds
}

test "a stage is learned from its third episode on" {
  expect learned_from([30s, 30s]).usual_time("encode", 1m) is none
  expect learned_from([30s, 30s]).allowed_wait("encode", 10m, patience) == 10m
  expect learned_from([30s, 30s, 30s]).usual_time("encode", 1m) == 3s
  expect learned_from([30s, 30s, 30s]).allowed_wait("upload", 10m, patience) == 10m
}

test "episodes of different lengths teach the same speed" {
  var speeds = Speeds.new()
  for minutes in [1, 20, 180] {
    speeds.learn("encode", Sample { took: 2s * minutes, length: 1m * minutes, longest_step: 1s })
  }

  expect speeds.usual_time("encode", 30m) == 1m
}

test "one odd episode doesn't move the speed" {
  expect learned_from([30s, each(1ms, 5h), 30s]).usual_time("encode", 1m) == 3s
}

test "the speed follows a lasting change" {
  speeds = learned_from(List.filled(100, 30s) + List.filled(11, 10s))
  expect speeds.usual_time("encode", 1m) == 1s and speeds.samples["encode"].size == 20
}

test "a stage that reports often gets the slack times a minute of sound" {
  expect learned_from([30s, 30s, 30s]).allowed_wait("encode", 10m, patience) == 12s
}

test "a fast stage gets the shortest wait" {
  expect learned_from([1s, 1s, 1s]).allowed_wait("encode", 10m, patience) == 5s
}

test "a stage that reports only once gets the slack times the whole episode" {
  speeds = learned_from([30s, 30s, 30s], longest_step: 10m)
  expect speeds.allowed_wait("encode", 2h, patience) == 24m
}

test "a stage that reports every five minutes of sound gets as long in a shorter episode" {
  speeds = learned_from([30s, 30s, 30s], longest_step: 5m)
  expect speeds.allowed_wait("encode", 6m, patience) == 1m
}

test "extreme samples still allow the shortest wait" (samples: List<Sample>, length: Length) {
  var speeds = Speeds.new()
  for sample in samples { speeds.learn("encode", sample) }
  expect speeds.allowed_wait("encode", length, patience) >= 5s
}
