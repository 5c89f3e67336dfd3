// The terms in which claims bound a wait. None of this is built. It's worked out from README.md in
// exact arithmetic, and shares nothing with the code in speeds.stet.
import ./lengths { Length }
import ./speeds { Patience, Sample }

// A yardstick for how a stage goes, in microseconds.
pub spec data Pace {
  per_minute: Int,  // the time that it takes for a minute of sound
  step: Int,        // the most sound between two reports
  pause: Int,       // the longest pause
}

const minute = 60_000_000

// The wait that a stage earns by going at this pace.
pub spec fn Pace.wait(self, patience: Patience) -> Int {
  max(@wait_for_speed(patience), @wait_for_pause(patience))
}

pub spec fn Pace.wait_for_speed(self, patience: Patience) -> Int {
  max(patience.slack * @time_for(max(@step, minute)), patience.min_wait.micros())
}

pub spec fn Pace.wait_for_pause(self, patience: Patience) -> Int {
  min(patience.slack * @pause, patience.first_wait.micros())
}

pub spec fn Pace.time_for(self, sound: Int) -> Int { @per_minute * sound / minute }

// How the sample would have gone in an episode of this length. A step or a pause may be fixed, or
// grow with the sound.
pub spec fn pace_of(sample: Sample, length: Length) -> Pace {
  (was, now) = (sample.length.micros(), length.micros())
  step = sample.longest_step.micros()
  pause = (sample.longest_pause else 0s).micros()
  Pace {
    per_minute: sample.took.micros() * minute / was,
    step: max(min(step, now), step * now / was),
    pause: max(pause, pause * now / was),
  }
}

// The sample was no slower than this in any way.
pub spec fn Pace.covers(self, sample: Sample, length: Length) -> Bool {
  is_measured(sample)
    and sample.longest_pause is not none
    and pace_of(sample, length).is_within(self)
}

// The sample was no faster than this in any way.
pub spec fn Pace.is_needed_by(self, sample: Sample, length: Length) -> Bool {
  (least, most) = (Pace { per_minute: 0, step: 0, pause: 0 }, forever.micros())
  is_measured(sample)
    and @is_within(pace_of(sample, length))
    and least.is_within(self)
    and @is_within(Pace { per_minute: most, step: most, pause: most })
}

spec fn Pace.is_within(self, other: Pace) -> Bool {
  @per_minute <= other.per_minute and @step <= other.step and @pause <= other.pause
}

// Only an edit of state.json could give a sample a negative time.
pub spec fn is_measured(sample: Sample) -> Bool {
  sample.took >= 0s and sample.longest_step >= 0s and (sample.longest_pause else 0s) >= 0s
}

// A time is exact up to `forever`, or 31 years, and may be cut off after that.
pub spec fn is_about(time: Duration, exact: Int) -> Bool {
  min(exact, forever.micros()) <= time.micros() <= exact
}
