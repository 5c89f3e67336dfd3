fn Output.read(edit self, text: Str) -> List<Message> { @read_messages(copy text.bytes) }

test "messages are found wherever a chunk ends, and other lines are kept" {
  text = "ready\nloading codecs\r\ndone a\r\n"
  cut = each(0..=text.size)
  var output = Output.new()
  expect output.read(text[..cut]) + output.read(text[cut..]) == [:ready, :done("a")]
  expect output.recent_lines() == ["loading codecs"]
}

test "a line that's too long is skipped, with any message at its end" {
  var output = Output.new()
  expect output.read("x".repeat(100_000)).is_empty()
  expect output.read("done a\nready\n") == [:ready]
  expect output.recent_lines() == ["(a very long line was left out)"]
}

test "an unfinished last line is kept as output, unless it's too long" {
  (line, kept) =
    each(("done a", "done a"), ("x".repeat(100_000), "(a very long line was left out)"))
  var output = Output.new()
  expect output.read(line).is_empty()
  output.end()
  expect output.recent_lines() == [kept]
}

test "a flood keeps the end of the ordinary output and the start of the diagnostics" {
  var output = Output.new()
  output.keep("noise\n".repeat(20_000) + "last words\n")
  expect output.diagnostic_lines() is none
  output.begin_diagnostics()
  output.keep("stack\n" + "noise\n".repeat(20_000))
  expect output.recent_lines().last() == "last words" and output.recent.size == 4096
  expect output.diagnostic_lines()?.first() == "stack" and output.diagnostics?.size == 65_536
}

test "diagnostics that weren't needed become ordinary output, even if they aren't UTF-8" {
  var output = Output.new()
  output.begin_diagnostics()
  output.keep(['a', 0xff])
  output.end_diagnostics()
  expect output.diagnostic_lines() is none and output.recent_lines() == ["a\u{fffd}"]
}
