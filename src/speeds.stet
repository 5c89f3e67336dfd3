// What finished episodes have shown about each stage, and how long that lets a worker go without
// advancing.
import json { Json }
import time
import ./lengths { Length }
import ./pace { Pace }

part proofs/speeds

// With fewer samples, one odd episode, such as a short trailer, would set the stage's speed.
const min_samples = 3

// Older samples are dropped, so that the speeds follow a change of encoder or machine.
const max_samples = 20

// How one stage of one finished episode went.
pub data Sample {
  took: time.Seconds,
  length: Length,
  longest_step: time.Seconds,  // the most sound that went by between two reports
  // The most time from one of its advances to the next advance, or to `done`. It's none in a sample
  // that was saved before pauses were kept.
  longest_pause: time.Seconds?,
}

pub type Slack = Int where it >= 1

pub data Patience {
  min_wait: Duration,    // however fast a stage is
  first_wait: Duration,  // where there's no speed to go by
  slack: Slack,          // how many times the usual time is still normal
  max_length: Length,    // a longer episode counts as this long, for its waits and its stages' ends
} where 0s < min_wait <= first_wait

pub type Speeds { samples: Map<Text, List<Sample>> }

pub Speeds is Json

pub fn Speeds.new() -> Speeds { Speeds { samples: Map() } }

pub fn Speeds.learn(edit self, stage: Str, sample: Sample) {
  // The oldest of twenty makes room for it, and no other stage learns from it.
  claim every other: Text {
    earlier = (old self).recent(other)
    @recent(other)
      == if other != stage {
        earlier
      } else if earlier.size < 20 {
        earlier + [sample]
      } else {
        earlier[1..] + [sample]
      }
  }

  edit recent = @samples.get_or_insert(stage, [])
  recent.push(sample)
  if recent.size > max_samples { _ = recent.remove(0) }
}

// Returns how long the stage usually takes for this much sound, or none if it isn't learned yet.
pub fn Speeds.usual_time(self, stage: Str, sound: Duration) -> Duration? {
  claim (result is none) == (@recent(stage).size < 3)
  claim every bound: Pace, length: Length {
    if result is some(usual) and sound >= 0s and @is_usually_within(stage, length, bound) {
      usual.micros() <= bound.time_for(sound.micros())
    }
  }

  claim every bound: Pace, length: Length {
    if result is some(usual) and sound >= 0s and @usually_needs(stage, length, bound) {
      usual.micros() >= min(bound.time_for(sound.micros()), forever.micros())
    }
  }

  per_minute = try @median(stage, sample => scaled(sample.took, 1m, sample.length))
  proof bound_per_minute(self, stage, per_minute)
  scaled(per_minute, sound, 1m)
}

// Every longest pause that's remembered for the stage is at least this long.
pub spec fn Speeds.has_always_paused(self, stage: Str, pause: Duration) -> Bool {
  recent = @samples.get(stage) else return true
  every sample in recent {
    if sample.longest_pause is some(longest) { longest >= pause }
  }
}

pub spec fn Speeds.recent(self, stage: Str) -> [Sample] {
  if @samples.get(stage) is some(recent) { recent } else { [] }
}

// The stage and its pauses are learned, and most of its episodes went at this pace or faster.
pub spec fn Speeds.is_usually_within(self, stage: Str, length: Length, usual: Pace) -> Bool {
  recent = @recent(stage)
  recent.count(sample => sample.longest_pause is not none) >= 3
    and 2 * recent.count(sample => usual.covers(sample, length)) > recent.size
}

// The stage is learned, and at least half of its episodes went at this pace or slower.
pub spec fn Speeds.usually_needs(self, stage: Str, length: Length, usual: Pace) -> Bool {
  recent = @recent(stage)
  recent.size >= 3 and 2 * recent.count(sample => usual.is_needed_by(sample, length)) >= recent.size
}

// Returns how long a worker may go without advancing in this stage of an episode of this length.
pub fn Speeds.allowed_wait(
  self,
  stage: Str,
  stated_length: Duration,
  patience: Patience,
) -> Duration {
  claim result >= patience.min_wait

  // A pause that the earlier episodes all had is waited out, however long or short this one is.
  claim every pause: Duration {
    if patience.slack > 1 and pause < patience.first_wait and @has_always_paused(stage, pause) {
      pause < result
    }
  }

  claim if @recent(stage).size < 3 { result == patience.first_wait }

  spec longest = patience.max_length
  spec counted = if stated_length < 1ms { longest } else { min(stated_length, longest) }

  // It's no longer than most of the earlier episodes would earn, so a few odd ones can't hide a
  // stuck worker. And it's no shorter than half of them would, so a few can't stop a healthy one.
  claim every usual: Pace {
    if @is_usually_within(stage, counted, usual) { result.micros() <= usual.wait(patience) }
  }

  claim every usual: Pace {
    if @usually_needs(stage, counted, usual) {
      result.micros() >= min(usual.wait(patience), forever.micros())
    }
  }

  // Only the stage's speed earns more than the first wait. But the time spent in a pause counts
  // toward that speed, so long pauses in most episodes can earn far more.
  claim result <= max(@wait_for_speed(stage, counted, patience), patience.first_wait)

  length = lengths.counted(stated_length, patience.max_length)
  max(@wait_for_speed(stage, length, patience), @wait_for_pause(stage, length, patience))
}

// An absurd length can't hide a stuck worker.
pub proof fn no_length_earns_more(speeds: Speeds, stage: Str, length: Length, patience: Patience) {
  require length >= patience.max_length

  claim speeds.allowed_wait(stage, length, patience)
    == speeds.allowed_wait(stage, patience.max_length, patience)
}

fn Speeds.wait_for_speed(self, stage: Str, length: Length, patience: Patience) -> Duration {
  claim result >= patience.min_wait
  claim if @recent(stage).size < 3 { result == patience.first_wait }
  claim every bound: Pace {
    if @is_usually_within(stage, length, bound) {
      result.micros() <= bound.wait_for_speed(patience)
    }
  }

  claim every bound: Pace {
    if @usually_needs(stage, length, bound) {
      result.micros() >= min(bound.wait_for_speed(patience), forever.micros())
    }
  }

  step = @median(stage, sample => sample.likely_step(length)) else return patience.first_wait
  usual = @usual_time(stage, max(step, 1m)) else return patience.first_wait
  proof bound_step(self, stage, length, step)
  max(usual * patience.slack, patience.min_wait)
}

// A stage's time needn't be spread evenly over the sound, so its speed says little about a pause.
fn Speeds.wait_for_pause(self, stage: Str, length: Length, patience: Patience) -> Duration {
  claim every bound: Pace {
    if @is_usually_within(stage, length, bound) {
      result.micros() <= bound.wait_for_pause(patience)
    }
  }

  claim every bound: Pace {
    if @usually_needs(stage, length, bound) and bound.pause > 0 {
      result.micros() >= bound.wait_for_pause(patience)
    }
  }

  usual = @median(stage, sample => sample.likely_pause(length)) else return patience.first_wait
  proof bound_pause(self, stage, length, usual)
  min(usual * patience.slack, patience.first_wait)
}

// Leaves out the samples that have no such measure.
fn Speeds.median(self, stage: Str, measure: fn(Sample) -> Duration?) -> Duration? {
  claim (result is none) == (@recent(stage).count(sample => measure(sample) is not none) < 3)
  claim if result is some(median) { is_median(median, @recent(stage).filter_map(measure)) }

  recent = try @samples.get(stage)
  median_of(recent.filter_map(measure))
}

// Of an even number, it's the longer of the middle two.
spec fn is_median(median: Duration, measures: [Duration]) -> Bool {
  2 * measures.count(each => each <= median) > measures.size
    and 2 * measures.count(each => each >= median) >= measures.size
}

fn median_of(measures: [Duration]) -> Duration? {
  claim (result is none) == (measures.size < 3)
  claim if result is some(median) { is_median(median, measures) }

  if measures.size < min_samples { return none }
  measures.sorted()[measures.size / 2]
}

// Returns the most sound that may go by between two reports in an episode of another length. A
// stage may report after a fixed amount of sound or after a fixed share of it, so allow for both.
fn Sample.likely_step(self, length: Length) -> Duration {
  claim if pace.is_measured(self) { pace.is_about(result, pace.pace_of(self, length).step) }

  max(min(@longest_step, length), scaled(@longest_step, length, @length))
}

// Returns the longest pause to expect in an episode of another length. A pause may take a fixed
// time or grow with the sound, so allow for both.
fn Sample.likely_pause(self, length: Length) -> Duration? {
  claim (result is none) == (@longest_pause is none)
  claim if pace.is_measured(self) and result is some(likely) {
    pace.is_about(likely, pace.pace_of(self, length).pause)
  }

  pause = try @longest_pause
  max(pause, scaled(pause, length, @length))
}

// Multiplying a Duration first would cut the product off at the longest one.
fn scaled(amount: Duration, numerator: Duration, denominator: Length) -> Duration {
  claim if amount >= 0s and numerator >= 0s {
    pace.is_about(result, amount.micros() * numerator.micros() / denominator.micros())
  }

  // A time that's too long to hold is the longest Duration, so more sound never gives less time.
  micros = amount.micros().mul_div(numerator.micros(), denominator.micros(), :floor)
  1us * (micros else Int.max_value())
}
