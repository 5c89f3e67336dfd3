import ./lengths { Length }
import ./protocol { Report }
import ./speeds { Sample }

const timing = Timing {
  patience: Patience { min_wait: 5s, first_wait: 1m, slack: 4, max_length: 6h },
  diagnostics_wait: 3s,
}

fn at(time: Duration) -> MonotonicTime { MonotonicTime.distant_past() + time }

fn Worker.act_at(edit self, time: Duration) -> Action? { @act(at(time), Speeds.new(), timing) }

fn Worker.say(edit self, time: Duration, line: Str, max_length: Length = 6h) -> Heard {
  patience = Patience { ..timing.patience, max_length }
  @hear(protocol.parse(line) else panic("not a message"), at(time), Timing { ..timing, patience })
}

// At 0 s it has reported the first second of episode a.
fn busy_worker() -> Worker {
  var ann = Worker.new("ann")
  expect ann.act_at(0s) == :start and ann.say(0s, "ready") is :ready
  ann.assign("a", at(0s))
  expect ann.say(0s, "progress encode 1 600 a") is :advanced
  ann
}

test "a worker that talks without advancing is asked, interrupted, released and replaced" {
  var ann = busy_worker()
  expect ann.say(59s, "progress encode 1 600 a") is :nothing and ann.act_at(59s) is none
  expect ann.act_at(60s) == :ask_for_diagnostics
  expect ann.say(62s, "progress encode 1 600 a") is :nothing and ann.act_at(62s) is none
  expect ann.act_at(63s) == :interrupt and ann.act_at(1h) is none
  expect ann.end(owes_canary: false) == :stuck and ann.act_at(2h) is none and ann.holds("a")
  ann.release(Set(), at(2h))
  expect not ann.holds("a") and ann.act_at(2h) == :start
}

test "a worker that crawls is left alone" {
  var ann = busy_worker()
  for step in 1..500 {
    expect ann.act_at(59s * step) is none
    expect ann.say(59s * step, "progress encode {step + 1} 600 a") is :advanced
  }
}

test "an advance during the diagnostics calls off the stop" {
  var ann = busy_worker()
  expect ann.act_at(60s) == :ask_for_diagnostics
  expect ann.say(62s, "progress encode 2 600 a") is :recovered
  expect ann.act_at(121s) is none and ann.act_at(122s) == :ask_for_diagnostics
}

test "nothing counts after the interrupt" {
  var ann = busy_worker()
  expect ann.act_at(60s) == :ask_for_diagnostics and ann.act_at(63s) == :interrupt
  expect ann.say(64s, each("progress encode 2 600 a", "done a", "ready")) is :nothing
}

test "messages about anything but its own episode are ignored" {
  var ann = busy_worker()
  expect ann.say(30s, each("progress encode 2 600 b", "done b", "ready")) is :nothing
  expect ann.act_at(60s) == :ask_for_diagnostics
}

test "a pause lengthens the wait from the last advance, and an overstay is stopped as usual" {
  var ann = busy_worker()
  expect ann.say(50s, "pause 90 a") is :pausing("a")
  expect ann.say(100s, "progress encode 1 600 a") is :nothing
  expect ann.act_at(150s - 1us) is none and ann.act_at(150s) == :ask_for_diagnostics
  expect ann.act_at(153s) == :interrupt
}

test "the next advance ends the extra time" {
  var ann = busy_worker()
  expect ann.say(1s, "pause 600 a") is :pausing("a")
  expect ann.say(2s, each("progress encode 2 600 a", "progress upload 0 600 a")) is :advanced
  expect ann.act_at(61s) is none and ann.act_at(62s) == :ask_for_diagnostics
}

test "of several pauses with no advance in between, the longest counts" {
  var ann = busy_worker()
  expect ann.say(1s, "pause 0 a") is :pausing("a") and ann.say(2s, "pause 90 a") is :pausing("a")
  expect ann.say(149s, each("pause 90 a", "pause 5 a", "pause 0 a")) is :nothing
  expect ann.act_at(149s) is none and ann.act_at(150s) == :ask_for_diagnostics
}

test "a pause is ignored if it's about another episode, or the worker holds none" {
  var ann = busy_worker()
  expect ann.say(1s, "pause 600 b") is :nothing and ann.act_at(60s) == :ask_for_diagnostics
  expect ann.say(61s, "done a") is :finished(_) and ann.say(61s, "pause 600 a") is :nothing
  expect ann.deadline(Speeds.new(), timing) == at(121s)
  expect ann.say(62s, "ready") is :ready and ann.say(62s, "pause 600 a") is :nothing
}

test "a pause is ignored during the diagnostics, and after the interrupt" {
  var ann = busy_worker()
  expect ann.act_at(60s) == :ask_for_diagnostics and ann.say(61s, "pause 600 a") is :nothing
  expect ann.act_at(63s) == :interrupt and ann.say(64s, "pause 600 a") is :nothing
  expect ann.attempt?.allowed_wait(Speeds.new(), timing.patience) == 1m
}

test "no extra time is carried over to the next episode or to a replacement" {
  var ann = busy_worker()
  expect ann.say(0s, "pause 600 a") is :pausing("a")
  if each(true, false) {
    expect ann.say(0s, "done a") is :finished(_)
  } else {
    expect ann.end(owes_canary: false) == :crashed
    ann.release(Set(), at(0s))
    expect ann.act_at(0s) == :start
  }

  expect ann.deadline(Speeds.new(), timing) == at(1m) and ann.say(0s, "ready") is :ready
  ann.assign("a", at(0s))
  expect ann.act_at(1m) == :ask_for_diagnostics
}

test "after an episode it has to say that it's ready" {
  var ann = busy_worker()
  expect ann.say(10s, "done a") is :finished(_) and not ann.holds("a")
  expect ann.act_at(69s) is none and ann.act_at(70s) == :ask_for_diagnostics
  expect ann.say(71s, "ready") is :ready and ann.act_at(1000h) is none
}

test "a worker that keeps crashing is restarted ever later" {
  var ann = Worker.new("ann"), now = 0s
  for delay in [0s, 1s, 5s, 15s, 1m, 1m] {
    expect ann.act_at(now) == :start and ann.end(owes_canary: false) == :crashed
    ann.release(Set(), at(now))
    now += delay
    expect ann.deadline(Speeds.new(), timing) == at(now)
  }
}

test "a retired worker is stopped without blame, and stays down until it's reinstated" {
  var ann = busy_worker()
  ann.is_retired = true
  expect ann.act_at(1s) == :dismiss
    and ann.end(owes_canary: false) == :dismissed
    and ann.failures == 0
  ann.release(Set(), at(2s))
  expect ann.act_at(1h) is none
  ann.is_retired = false
  expect ann.act_at(1h) == :start
}

test "its own stray process holds up its replacement and its episode, and another's doesn't" {
  var ann = busy_worker()
  ann.rule_out(Set.of([70]))
  expect ann.end(owes_canary: false) == :crashed
  ann.release(Set.of([70, 71]), at(1s))
  expect ann.act_at(1h) is none and ann.holds("a")
  ann.release(Set.of([70]), at(1h))
  expect ann.act_at(1h) == :start and not ann.holds("a")
}

table StageName {
  decode
  encode
  upload
}

// Small numbers make repeats, and positions on both sides of the end, likely.
type Second = Int where 0 <= it <= 9
data Line { stage: StageName, position: Second, length: Second } where length > 0

test "a line is progress only at a new position, whatever lengths were given" (
  lines: List<Line>,
  extra_seconds: Second,
) {
  longest = 1 + extra_seconds
  var ann = Worker { name: "ann", phase: :idle }
  ann.assign("a", at(0s))
  for index, line in lines {
    earlier = lines[..index].filter(each => each.stage == line.stage)
    is_new = earlier.all(each => each.position < line.position)
    had_sound_left = earlier.all(each => each.position < 2 * min(line.length, longest))
    text = "progress {line.stage.name} {line.position} {line.length} a"
    heard = ann.say(1s * index, text, max_length: 1s * longest)
    expect (heard is :advanced) == (is_new and had_sound_left)
  }
}

// A report in an episode of nine seconds, which may give an unknown length in microseconds instead.
data Glimpse { stage: StageName, position: Second, unknown_as: u8? }

fn Glimpse.line(self, length: Str) -> Text { "progress {@stage.name} {@position} {length} a" }

fn Glimpse.as_printed(self) -> Text {
  @line(if @unknown_as is some(micros) { "{micros}e-6" } else { "9" })
}

test "with an unknown length, a worker advances and is waited for as with --max-length" (
  glimpses: List<Glimpse>,
  samples: [Sample; 3],
  extra_seconds: Second,
) {
  longest = 1 + extra_seconds
  limits = Timing { ..timing, patience: Patience { ..timing.patience, max_length: 1s * longest } }
  var learned = Speeds.new()
  for sample in samples { learned.learn("encode", sample) }
  var ann = Worker { name: "ann", phase: :idle }, bob = Worker { name: "bob", phase: :idle }
  ann.assign("a", at(0s))
  bob.assign("a", at(0s))
  for index, glimpse in glimpses {
    in_full = glimpse.line(if glimpse.unknown_as is none { "9" } else { "{longest}" })
    _ = ann.say(1s * index, glimpse.as_printed(), max_length: 1s * longest)
    _ = bob.say(1s * index, in_full, max_length: 1s * longest)
    expect ann.deadline(learned, limits) == bob.deadline(learned, limits)
  }
}

test "an episode teaches the same if any advance gave its length, and otherwise nothing" (
  glimpses: List<Glimpse>,
) {
  var ann = Worker { name: "ann", phase: :idle }, bob = Worker { name: "bob", phase: :idle }
  ann.assign("a", at(0s))
  bob.assign("a", at(0s))
  var is_known = false
  for index, glimpse in glimpses {
    _ = ann.say(1s * index, glimpse.as_printed())
    heard = bob.say(1s * index, glimpse.line("9"))
    if heard is :advanced and glimpse.unknown_as is none { is_known = true }
  }

  end = 1s * glimpses.size
  :finished(in_part) = ann.say(end, "done a") else panic("it held the episode")
  :finished(in_full) = bob.say(end, "done a") else panic("it held the episode")
  expect in_part.finish(at(end)) == if is_known { in_full.finish(at(end)) } else { [] }
}

type Remark = report(position: Second) | announce(seconds: u16) | announce_for_another(seconds: u16)

fn Remark.line(self) -> Text {
  match self {
    :report(position) => "progress encode {position} 600 a"
    :announce(seconds) => "pause {seconds} a"
    :announce_for_another(seconds) => "pause {seconds} b"
  }
}

// When a worker is due to be suspected, if it has made these remarks a second apart.
fn due_after(remarks: [Remark]) -> Duration {
  var advanced_at = 0s, reached = -1, pauses: List<Int> = []
  for index, remark in remarks {
    if remark is :report(position) and position > reached {
      advanced_at = 1s * index
      reached = position
      pauses.clear()
    } else if remark is :announce(seconds) {
      pauses.push(Int(seconds))
    }
  }

  advanced_at + 1m + min(1s * (pauses.max() else 0), 1h)
}

test "a worker is suspected just when its wait and its longest pause have both passed" (
  remarks: List<Remark>,
) {
  var ann = Worker { name: "ann", phase: :idle }
  ann.assign("a", at(0s))
  for index, remark in remarks {
    _ = ann.say(1s * index, remark.line())
    expect ann.deadline(Speeds.new(), timing) == at(due_after(remarks[..=index]))
  }

  expect ann.act_at(due_after(remarks) - 1us) is none
  expect ann.act_at(due_after(remarks)) == :ask_for_diagnostics
}

test "an episode teaches the same whether or not its pauses were announced" (
  remarks: List<Remark>,
) {
  var ann = Worker { name: "ann", phase: :idle }, bob = Worker { name: "bob", phase: :idle }
  ann.assign("a", at(0s))
  bob.assign("a", at(0s))
  for index, remark in remarks {
    _ = ann.say(1s * index, remark.line())
    if remark is :report(_) { _ = bob.say(1s * index, remark.line()) }
  }

  end = 1s * remarks.size
  :finished(announced) = ann.say(end, "done a") else panic("it held the episode")
  :finished(unannounced) = bob.say(end, "done a") else panic("it held the episode")
  expect announced.finish(at(end)) == unannounced.finish(at(end))
}

// A report, and the silence after it. The position is in 255ths of the episode.
data Step { stage: StageName, position: u8, silent_ms: u32 }

// How a worker goes through every episode. It may repeat itself, rewind and switch stages.
type Routine = List<Step> where it.size <= 12

// Each 255th of the episode has this many seconds of sound.
type Scale = Int where 1 <= it <= 100
type History = List<Scale> where 3 <= it.size <= 25
type AmpleSlack = Int where it > 1

// A stage that has reached the end, which is in 255ths too, makes no more advances.
fn longest_pause(routine: Routine, end: Int = 2 * 255) -> Duration {
  var longest = 0s, pause = 0s
  for index, step in routine {
    earlier = routine[..index].filter(each => each.stage == step.stage)
    if earlier.all(each => each.position < min(Int(step.position), end)) { pause = 0s }
    pause += 1ms * Int(step.silent_ms)
    longest = max(longest, pause)
  }

  longest
}

// Has a worker go through an episode unsuspected, and learns from it. Its silences are `stretch`
// times the routine's.
fn Speeds.watch(edit self, routine: Routine, scale: Scale, stretch: Int, patience: Patience) {
  var ann = Worker { name: "ann", phase: :idle }, now = 0s
  ann.assign("a", at(now))
  for step in routine {
    position = 1s * Int(step.position) * scale
    report = Report { stage: step.stage.name, position, stated_length: 255s * scale }
    _ = ann.hear(:progress("a", report), at(now), Timing { ..timing, patience })
    now += 1ms * Int(step.silent_ms) * stretch
    expect ann.act(at(now), self, Timing { ..timing, patience }) is none
  }

  :finished(finished) = ann.say(now, "done a") else panic("it held the episode")
  for (stage, sample) in finished.finish(at(now)) { @learn(stage, sample) }
}

// The least patience that the options allow for such a pause.
fn barely_patient(pause: Duration, slack: AmpleSlack, max_length: Length) -> Patience {
  Patience { min_wait: 1us, first_wait: pause + 1us, slack, max_length }
}

test "a worker that pauses as it did before is never suspected, whatever the episodes' lengths" (
  routine: Routine,
  history: History,
  last: Scale,
  slack: AmpleSlack,
  max_length: Length,
) {
  // An episode that runs past twice --max-length may be taken for a loop, so none of these does.
  longest = 255s * ((history + [last]).max() else last)
  patience = barely_patient(longest_pause(routine), slack, max(max_length, longest / 2))
  var learned = Speeds.new()
  for scale in history + [last] { learned.watch(routine, scale, 1, patience) }
}

test "a worker that goes just as it did before is never suspected, even past a stage's end" (
  routine: Routine,
  scale: Scale,
  longest: Scale,
  slack: AmpleSlack,
) {
  pause = longest_pause(routine, end: 2 * longest)
  patience = barely_patient(pause, slack, max_length: 1s * longest * scale)
  var learned = Speeds.new()
  for _ in 0..5 { learned.watch(routine, scale, 1, patience) }
}

test "a worker whose pauses are in proportion to each episode's length is never suspected" (
  routine: Routine,
  history: History,
  last: Scale,
  slack: AmpleSlack,
) {
  patience = barely_patient(longest_pause(routine) * 100, slack, max_length: 255s * 100)
  var learned = Speeds.new()
  for scale in history + [last] { learned.watch(routine, scale, scale, patience) }
}
