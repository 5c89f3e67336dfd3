// What one worker process prints: its messages, and enough of the rest for an incident record.
// However much it prints, only a bounded amount is kept.
import streams
import ./protocol { Message }

const max_line_bytes = 64 << 10
const max_recent_bytes = 4 << 10
const max_diagnostics_bytes = 64 << 10
const long_line_note = "(a very long line was left out)\n"

pub type Output {
  lines: streams.LineReader,
  recent: List<u8> = [],
  // What it has printed since it was asked for diagnostics, or none if it hasn't been asked.
  diagnostics: List<u8>? = none,
}

pub fn Output.new() -> Output { Output { lines: streams.LineReader.new(max_line_bytes) } }

// Takes a chunk of standard output, and returns the messages that it completes.
pub fn Output.read_messages(edit self, take chunk: List<u8>) -> List<Message> {
  var unread = chunk, messages = List<Message>()
  loop {
    has_line = @lines.next_from_buffer(edit unread, false) catch streams.LineTooLong(_) {
      @keep(long_line_note)
      continue
    }

    if not has_line { return messages }
    match protocol.parse(@lines.line()) {
      some(message) => messages.push(message)
      none => @keep(@lines.take_line_with_ending())
    }
  }
}

// The process has ended. A line that it didn't finish may have been cut short, so it's no message.
pub fn Output.end(edit self) {
  var unread = List<u8>()
  has_line = @lines.next_from_buffer(edit unread, true) catch streams.LineTooLong(_) {
    return @keep(long_line_note)
  }

  if has_line { @keep(@lines.take_line_with_ending()) }
}

// Takes bytes that aren't messages, such as a chunk of standard error.
pub fn Output.keep(edit self, bytes: [u8]) {
  if edit @diagnostics is some(answer) {
    answer.extend(bytes)
    answer.truncate(max_diagnostics_bytes)
  } else {
    @recent.extend(bytes)
    if @recent.size > max_recent_bytes { @recent.remove_range(0, @recent.size - max_recent_bytes) }
  }
}

pub fn Output.begin_diagnostics(edit self) { @diagnostics = List<u8>() }

// The worker wasn't stuck after all, so its answer is ordinary output.
pub fn Output.end_diagnostics(edit self) {
  if @diagnostics.take() is some(answer) { @keep(answer) }
}

pub fn Output.recent_lines(self) -> List<Text> { lines_of(@recent) }

pub fn Output.diagnostic_lines(self) -> List<Text>? { @diagnostics.map(answer => lines_of(answer)) }

fn lines_of(bytes: [u8]) -> List<Text> { bytes.utf8_lossy().lines().map(line => copy line) }
