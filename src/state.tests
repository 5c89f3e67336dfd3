test "whatever was learned is read back from state.json" (samples: List<(Text, Sample)>) {
  var saved = State.new()
  saved.add_finish("a", samples)
  expect json.decode_saved<State>(json.encode(saved)) == saved
}
