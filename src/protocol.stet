// The lines that a worker prints on its standard output.

// How far a stage says that it has come, which may be past the length. lengths.stet says what the
// stated length counts for.
pub data Report { stage: Text, position: Duration, stated_length: Duration }
  where position >= 0s, stated_length >= 0s

const max_pause = 1h

// How much longer than its allowed wait a worker says that it will take to advance.
pub type Pause = Duration where 0s <= it <= max_pause

pub type Message =
  | ready
  | progress(episode: Text, report: Report)
  | pause(episode: Text, pause: Pause)
  | done(episode: Text)

// Returns none for any other line. An episode's name comes last, so it may have spaces.
pub fn parse(line: [u8]) -> Message? {
  text = try line.utf8()
  match text.cut(' ') {
    ("ready", none) => :ready
    ("done", some(episode)) => :done(episode)
    ("progress", some(fields)) => parse_progress(fields)
    ("pause", some(fields)) => parse_pause(fields)
    else => none
  }
}

fn parse_progress(fields: Str) -> Message? {
  (stage, some(after_stage)) = fields.cut(' ') else return none
  (position_text, some(after_position)) = after_stage.cut(' ') else return none
  (length_text, some(episode)) = after_position.cut(' ') else return none
  if stage.is_empty() { return none }
  position = try parse_seconds(position_text)
  stated_length = try parse_length(length_text)
  :progress(episode, Report { stage, position, stated_length })
}

fn parse_pause(fields: Str) -> Message? {
  (seconds_text, some(episode)) = fields.cut(' ') else return none
  seconds = try seconds_text.to_float()
  if seconds < 0.0 or episode.is_empty() { return none }

  // One that's too long to hold is over the limit too.
  :pause(episode, min(Duration.from_float_seconds(seconds) else max_pause, max_pause))
}

fn parse_seconds(text: Str) -> Duration? {
  seconds = try Duration.from_float_seconds(try text.to_float())
  if seconds < 0s { none } else { seconds }
}

// No episode is refused for its length, so one that's too long to hold is read as the longest.
fn parse_length(text: Str) -> Duration? {
  seconds = try text.to_float()
  if seconds < 0.0 { return none }
  length = Duration.from_float_seconds(seconds) else (1us * Int.max_value())

  // Rounding mustn't turn an unknown length into a known one.
  if seconds < 0.001 { min(length, 999us) } else { length }
}
