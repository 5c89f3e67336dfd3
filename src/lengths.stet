// What the watchdog makes of the length that a report states, which may be unknown or wrong.
import time

// The length of an episode's sound.
pub type Length = time.Seconds where it >= 1ms

// One that's too short to be a Length, such as 0, means that the worker doesn't know it.
pub fn known(stated: Duration) -> Length? { Length.of(stated) }

// The length that the allowed wait and a stage's end go by. Only this applies --max-length.
pub fn counted(stated: Duration, max_length: Length) -> Length {
  min(known(stated) else max_length, max_length)
}

// Where a stage has to end. A header may understate the length, as with a variable bit rate.
pub fn stage_end(stated: Duration, max_length: Length) -> Duration {
  counted(stated, max_length) * 2
}

// A position past a known length counts as that length.
pub fn covered(position: Duration, stated: Duration) -> Duration {
  min(position, known(stated) else position)
}

// The most sound that went by between two of a stage's reports. A step is cut to its own report's
// length if that's known, and otherwise to the episode's, which isn't settled until the finish.
pub type Steps { longest_cut: Duration = 0s, longest_uncut: Duration = 0s }

pub fn Steps.new() -> Steps { Steps {} }

pub fn Steps.add(edit self, from: Duration, to: Duration, stated: Duration) {
  edit longest = if known(stated) is none { @longest_uncut } else { @longest_cut }
  longest = max(longest, covered(to, stated) - from)
}

// The sound that was left after the stage's furthest position is a step too.
pub fn Steps.longest(self, reached: Duration, length: Length) -> Duration {
  reported = max(@longest_cut, min(@longest_uncut, length))
  max(reported, length - reached)
}
