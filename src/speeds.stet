// What finished episodes have shown about each stage, and how long that lets a worker go without
// advancing.
import json { Json }
import time
import ./protocol { Length }

// With fewer samples, one odd episode, such as a short trailer, would set the stage's speed.
const min_samples = 3

// Older samples are dropped, so that the speeds follow a change of encoder or machine.
const max_samples = 20

// How one stage of one finished episode went.
pub data Sample {
  took: time.Seconds,
  length: Length,
  longest_step: time.Seconds,  // the most sound that went by between two reports
  // The most time from one of its advances to the next advance, or to `done`. It's none in a sample
  // that was saved before pauses were kept.
  longest_pause: time.Seconds?,
}

pub type Slack = Int where it >= 1

pub data Patience {
  min_wait: Duration,    // however fast a stage is
  first_wait: Duration,  // where there's no speed to go by
  slack: Slack,          // how many times the usual time is still normal
} where 0s < min_wait <= first_wait

pub type Speeds { samples: Map<Text, List<Sample>> }

pub Speeds is Json

pub fn Speeds.new() -> Speeds { Speeds { samples: Map() } }

pub fn Speeds.learn(edit self, stage: Str, sample: Sample) {
  edit recent = @samples.get_or_insert(stage, [])
  recent.push(sample)
  if recent.size > max_samples { _ = recent.remove(0) }
}

// Returns how long the stage usually takes for this much sound, or none if it isn't learned yet.
pub fn Speeds.usual_time(self, stage: Str, sound: Duration) -> Duration? {
  per_minute = try @median(stage, sample => scaled(sample.took, 1m, sample.length))
  scaled(per_minute, sound, 1m)
}

// Every longest pause that's remembered for the stage is at least this long.
spec fn Speeds.has_always_paused(self, stage: Str, pause: Duration) -> Bool {
  recent = @samples.get(stage) else return true
  every sample in recent {
    if sample.longest_pause is some(longest) { longest >= pause }
  }
}

// Returns how long a worker may go without advancing in this stage of an episode of this length.
pub fn Speeds.allowed_wait(self, stage: Str, length: Length, patience: Patience) -> Duration {
  claim result >= patience.min_wait

  // A pause that the earlier episodes all had is waited out, however long or short this one is.
  claim every pause: Duration {
    if patience.slack > 1 and pause < patience.first_wait and @has_always_paused(stage, pause) {
      pause < result
    }
  }

  // No pause, however long, earns more than the first wait.
  claim result <= max(@wait_for_speed(stage, length, patience), patience.first_wait)

  max(@wait_for_speed(stage, length, patience), @wait_for_pause(stage, length, patience))
}

fn Speeds.wait_for_speed(self, stage: Str, length: Length, patience: Patience) -> Duration {
  step = @median(stage, sample => sample.likely_step(length)) else return patience.first_wait
  usual = @usual_time(stage, max(step, 1m)) else return patience.first_wait
  max(usual * patience.slack, patience.min_wait)
}

// A stage's time needn't be spread evenly over the sound, so its speed says little about a pause.
fn Speeds.wait_for_pause(self, stage: Str, length: Length, patience: Patience) -> Duration {
  usual = @median(stage, sample => sample.likely_pause(length)) else return patience.first_wait
  min(usual * patience.slack, patience.first_wait)
}

// Leaves out the samples that have no such measure.
fn Speeds.median(self, stage: Str, measure: fn(Sample) -> Duration?) -> Duration? {
  recent = try @samples.get(stage)
  measures = recent.filter_map(measure)
  if measures.size < min_samples { return none }
  measures.sorted()[measures.size / 2]
}

// Returns the most sound that may go by between two reports in an episode of another length. A
// stage may report after a fixed amount of sound or after a fixed share of it, so allow for both.
fn Sample.likely_step(self, length: Length) -> Duration {
  max(min(@longest_step, length), scaled(@longest_step, length, @length))
}

// Returns the longest pause to expect in an episode of another length. A pause may take a fixed
// time or grow with the sound, so allow for both.
fn Sample.likely_pause(self, length: Length) -> Duration? {
  pause = try @longest_pause
  max(pause, scaled(pause, length, @length))
}

// Multiplying a Duration first would cut the product off at the longest one.
fn scaled(amount: Duration, numerator: Duration, denominator: Length) -> Duration {
  micros = amount.micros().mul_div(numerator.ms(), denominator.ms(), :floor) else return forever
  1us * micros
}
