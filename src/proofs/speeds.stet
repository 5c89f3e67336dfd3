// Why a bound on most of a stage's samples is a bound on each median.
part of speeds

proof fn bound_per_minute(speeds: Speeds, stage: Str, per_minute: Duration) {
  require is_median(
    per_minute,
    speeds.recent(stage).filter_map(sample => scaled(sample.took, 1m, sample.length)),
  )

  claim every bound: Pace, length: Length {
    if speeds.is_usually_within(stage, length, bound) { per_minute.micros() <= bound.per_minute }
  } by {
    median_at_most(
      speeds.recent(stage),
      sample => scaled(sample.took, 1m, sample.length),
      sample => bound.covers(sample, length),
      per_minute,
      bound.per_minute,
    )
  }

  claim every bound: Pace, length: Length {
    if speeds.usually_needs(stage, length, bound) { per_minute.micros() >= bound.per_minute }
  } by {
    // At least half of the samples reach the bound, so their median does.
    median_at_least(
      speeds.recent(stage),
      sample => scaled(sample.took, 1m, sample.length),
      sample => bound.is_needed_by(sample, length),
      per_minute,
      bound.per_minute,
    )
  }
}

proof fn bound_step(speeds: Speeds, stage: Str, length: Length, step: Duration) {
  require is_median(step, speeds.recent(stage).filter_map(sample => sample.likely_step(length)))

  claim every bound: Pace {
    if speeds.is_usually_within(stage, length, bound) { step.micros() <= bound.step }
  } by {
    median_at_most(
      speeds.recent(stage),
      sample => sample.likely_step(length),
      sample => bound.covers(sample, length),
      step,
      bound.step,
    )
  }

  claim every bound: Pace {
    if speeds.usually_needs(stage, length, bound) { step.micros() >= bound.step }
  } by {
    // At least half of the samples reach the bound, so their median does.
    median_at_least(
      speeds.recent(stage),
      sample => sample.likely_step(length),
      sample => bound.is_needed_by(sample, length),
      step,
      bound.step,
    )
  }
}

proof fn bound_pause(speeds: Speeds, stage: Str, length: Length, usual: Duration) {
  require is_median(usual, speeds.recent(stage).filter_map(sample => sample.likely_pause(length)))

  claim every bound: Pace {
    if speeds.is_usually_within(stage, length, bound) { usual.micros() <= bound.pause }
  } by {
    median_at_most(
      speeds.recent(stage),
      sample => sample.likely_pause(length),
      sample => bound.covers(sample, length),
      usual,
      bound.pause,
    )
  }

  claim every bound: Pace {
    if speeds.usually_needs(stage, length, bound) and bound.pause > 0 {
      usual.micros() >= bound.pause
    }
  } by {
    median_at_least(
      speeds.recent(stage),
      sample => sample.likely_pause(length),
      sample => bound.is_needed_by(sample, length),
      usual,
      bound.pause,
    )
  }
}

proof fn median_at_most(
  recent: [Sample],
  measure: fn(Sample) -> Duration?,
  is_fast: fn(Sample) -> Bool,
  median: Duration,
  bound: Int,
) {
  require is_median(median, recent.filter_map(measure)), 2 * recent.count(is_fast) > recent.size
  require every sample in recent {
    if is_fast(sample) { measure(sample) is some(each) and each.micros() <= bound }
  }

  claim median.micros() <= bound

  spec measures = recent.filter_map(measure)
  count_measures(recent, measure, is_fast, each => each.micros() <= bound)
  counts_overlap(measures, each => each.micros() <= bound, each => each >= median)
}

proof fn median_at_least(
  recent: [Sample],
  measure: fn(Sample) -> Duration?,
  is_slow: fn(Sample) -> Bool,
  median: Duration,
  bound: Int,
) {
  require is_median(median, recent.filter_map(measure)), 2 * recent.count(is_slow) >= recent.size
  require every sample in recent {
    if is_slow(sample) { measure(sample) is some(each) and each.micros() >= bound }
  }

  claim median.micros() >= bound

  spec measures = recent.filter_map(measure)
  count_measures(recent, measure, is_slow, each => each.micros() >= bound)
  counts_overlap(measures, each => each.micros() >= bound, each => each <= median)
}

proof fn count_measures(
  recent: [Sample],
  measure: fn(Sample) -> Duration?,
  is_chosen: fn(Sample) -> Bool,
  passes: fn(Duration) -> Bool,
) {
  require every sample in recent {
    if is_chosen(sample) { measure(sample) is some(each) and passes(each) }
  }

  claim recent.count(is_chosen) <= recent.filter_map(measure).count(passes)
}
