// One worker's try at one episode: how far it has come, and when it last advanced.
import ./lengths { Length, Steps }
import ./protocol { Pause, Report }
import ./speeds { Patience, Sample, Speeds }

// Without a limit, a worker that made up a new stage for each retry would advance forever.
const max_stages = 100

type Stage {
  reached: Duration = 0s,  // its furthest position, even past the end
  took: Duration = 0s,
  steps: Steps = Steps.new(),
  longest_pause: Duration = 0s,
}

pub type Attempt {
  pub readonly episode: Text,
  pub readonly advanced_at: MonotonicTime,
  pub readonly last_advance: Report? = none,
  // The last known length that an advance gave.
  pub readonly last_known_length: Length? = none,
  // The longest pause that has been announced since the last advance.
  pub readonly announced: Pause? = none,
  stages: Map<Text, Stage> = Map(),
}

pub fn Attempt.new(episode: Str, now: MonotonicTime) -> Attempt {
  Attempt { episode, advanced_at: now }
}

// The stage has been at this position or beyond it.
pub spec fn Attempt.has_reached(self, stage: Str, position: Duration) -> Bool {
  @stages.get(stage) is some(known) and position <= known.reached
}

// The report's stage has already been at twice the longest length, or at twice a known one.
pub spec fn Attempt.has_reached_end(self, report: Report, max_length: Length) -> Bool {
  @has_reached(report.stage, max_length * 2)
    or (report.stated_length >= 1ms and @has_reached(report.stage, report.stated_length * 2))
}

pub spec fn Attempt.has_room_for(self, stage: Str) -> Bool {
  @stages.has(stage) or @stages.size < 100
}

// The two differ in nothing but the pause that has been announced.
pub spec fn Attempt.is_as_far_as(self, other: Attempt) -> Bool {
  identical(self, Attempt { ..other, announced: @announced })
}

// The stage's longest pause that has ended, or none if the stage hasn't been reported.
pub spec fn Attempt.longest_pause(self, stage: Str) -> Duration? {
  @stages.get(stage)?.longest_pause
}

// What that would be if the present pause ended now. It belongs to the stage that last advanced.
pub spec fn Attempt.longest_pause_by(self, stage: Str, now: MonotonicTime) -> Duration? {
  longest = try @longest_pause(stage)
  if @last_advance is some(last) and last.stage == stage {
    max(longest, now - @advanced_at)
  } else {
    longest
  }
}

// Returns whether the report is progress: a new stage, or a stage's furthest position yet. A stage
// that has reached the end can't advance, or an encoder that loops would advance forever.
pub fn Attempt.observe(edit self, report: Report, now: MonotonicTime, max_length: Length) -> Bool {
  // A repeat isn't progress, and buys no time.
  claim if (old self).has_reached(report.stage, report.position) {
    not result and identical(self, old self)
  }

  // Anything else is progress, up to the stage's end and the limit on stages.
  claim if not (old self).has_reached(report.stage, report.position) {
    result
      == ((old self).has_room_for(report.stage)
        and not (old self).has_reached_end(report, max_length))
  }

  claim if result {
    @advanced_at == now and @last_advance == report and @announced is none
  } else {
    identical(self, Attempt { ..old self, stages: @stages })
      and @stages.size == (old @stages).size
      and every stage: Text { @longest_pause(stage) == (old self).longest_pause(stage) }
  }

  claim @episode == old @episode
  claim if result and report.stated_length >= 1ms {
    @last_known_length == report.stated_length
  } else {
    @last_known_length == old @last_known_length
  }

  // No position is forgotten or made up, so it's a repeat whatever was reported in between.
  claim every stage: Text, position: Duration {
    is_covered =
      stage == report.stage and position <= report.position and (old self).has_room_for(stage)
    @has_reached(stage, position) == ((old self).has_reached(stage, position) or is_covered)
  }

  // An advance ends a pause, which is measured in full.
  claim if result {
    every stage: Text {
      match (old self).longest_pause_by(stage, now) {
        some(longest) => @longest_pause(stage) == longest
        none => @longest_pause(stage) == if stage == report.stage { some(0s) } else { none }
      }
    }
  }

  if edit @stages.get(report.stage) is some(known) {
    if report.position <= known.reached { return false }
    if known.reached >= lengths.stage_end(report.stated_length, max_length) {
      // It's still a repeat if it comes again with a longer length.
      known.reached = report.position
      return false
    }
  } else if @stages.size >= max_stages {
    return false
  }

  @charge_wait(now)
  edit stage = @stages.get_or_insert(report.stage, Stage {})
  stage.steps.add(stage.reached, report.position, report.stated_length)
  stage.reached = report.position
  if lengths.known(report.stated_length) is some(length) { @last_known_length = length }
  @last_advance = report
  @announced = none
  true
}

// Returns whether it's the first pause since the last advance, or the longest yet. Pauses don't add
// up, or a worker that kept announcing them would never be stopped.
pub fn Attempt.announce(edit self, pause: Pause) -> Bool {
  if @announced is some(longest) and pause <= longest { return false }
  @announced = pause
  true
}

// The time since the last advance belongs to the stage that made it.
fn Attempt.charge_wait(edit self, now: MonotonicTime) {
  if @last_advance is some(last) {
    pause = now - @advanced_at
    edit stage = @stages[last.stage]
    stage.took += pause
    stage.longest_pause = max(stage.longest_pause, pause)
  }

  @advanced_at = now
}

// Returns how long the worker may go from its last advance to its next.
pub fn Attempt.allowed_wait(self, learned: Speeds, patience: Patience) -> Duration {
  claim result >= patience.min_wait
  claim result == @unannounced_wait(learned, patience) + (@announced else 0s)

  extra = @announced else 0s
  last = @last_advance else return patience.first_wait + extra
  learned.allowed_wait(last.stage, last.stated_length, patience) + extra
}

// What that is for a worker that has announced no pause.
pub spec fn Attempt.unannounced_wait(self, learned: Speeds, patience: Patience) -> Duration {
  match @last_advance {
    some(last) if last.stated_length < 1ms =>
      learned.allowed_wait(last.stage, patience.max_length, patience)
    some(last) => learned.allowed_wait(last.stage, last.stated_length, patience)
    none => patience.first_wait
  }
}

// A stage is slow if it has needed more than the slack allows to come as far as it has.
pub fn Attempt.is_slow(self, learned: Speeds, patience: Patience) -> Bool {
  last = @last_advance else return false
  sound = min(last.position, lengths.stage_end(last.stated_length, patience.max_length))
  usual = learned.usual_time(last.stage, sound) else return false
  @stages[last.stage].took > max(usual * patience.slack, patience.min_wait)
}

// Returns what the finished episode teaches about each of its stages.
pub fn Attempt.finish(take self, now: MonotonicTime) -> List<(Text, Sample)> {
  // Each stage that was reported teaches its longest pause, which may be the one that `done` ends.
  claim every (stage, sample) in result {
    sample.longest_pause is not none
      and sample.longest_pause == (old self).longest_pause_by(stage, now)
      and sample.length == old @last_known_length
  }

  // With no known length it teaches nothing.
  claim result.map(((stage, _)) => stage)
    == if old @last_known_length is none { [] } else { (old @stages).keys() }

  var attempt = self
  attempt.charge_wait(now)
  length = attempt.last_known_length else return []
  attempt.stages.map((name, stage) => {
    longest_step = stage.steps.longest(stage.reached, length)
    sample = Sample { took: stage.took, length, longest_step, longest_pause: stage.longest_pause }
    (copy name, sample)
  })
}
