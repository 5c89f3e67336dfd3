// Reads what a run on the simulated machine has done, from its folder, its log and its records.
import io
import json
import server/scenarios { HostProcess, read_file, wait }

pub fn is_in(folder: Str, name: Str) -> Bool { read_file("show/{folder}/{name}") is not none }

// Counts those of the episodes named 1, 2 and so on that are in done/.
pub fn count_done(episodes: Int) -> Int {
  var done = 0
  for number in 1..=episodes {
    if is_in("done", "{number}") { done += 1 }
  }

  done
}

pub fn saved_state() -> Text {
  read_file("show/state.json") else panic("there's no state.json")
}

pub fn logged(run: HostProcess, text: Str) -> Bool { run.stderr().contains(text) }

// Returns as soon as the log has this text.
pub fn wait_for_log(run: HostProcess, text: Str) {
  for _ in 0..200 {
    if not logged(run, text) { wait(50ms) }
  }

  expect logged(run, text)
}

// Returns what a worker has been given, in order.
pub fn given_to(worker: Str, run: HostProcess) -> List<Text> {
  run.stderr()
    .lines()
    .filter_map(line => line.cut_text("{worker}: given ").1.map(name => copy name))
}

// Returns what has been logged after each `incident N: `.
pub fn incidents(run: HostProcess) -> List<Text> {
  run.stderr().lines().filter_map(line => {
    (_, some(summary)) = (try line.cut_text("incident ").1).cut_text(": ") else return none
    copy summary
  })
}

pub fn incident_record(number: Int) -> Text? {
  read_file("show/incidents/{number.zero_pad(6)}.json")
}

// Returns every record in incidents/, in order. A save that was cut short leaves a name with a dot.
pub fn incident_records() -> List<Text> {
  names = io.list_names("show/incidents").filter(name => not name.starts_with("."))
  names.map(name => io.read_text("show/incidents/{name}"))
}

// Returns the values of these fields in an incident's record.
pub fn incident_fields(number: Int, fields: [Str]) -> Text {
  record = json.parse(incident_record(number) else return "no record")
  fields.map(field => record.at(field).json()).join(" ")
}

// The wait is rounded, since each report takes 2 ms on the simulated machine and adds to a pause.
pub fn first_stall() -> Text {
  record = json.parse(incident_record(1) else return "none")
  expect record.at("cause").text() == "stuck"
  place = "{record.at("episode").text()} in {record.at("stage").text()}"
  "{place}, allowed {record.at("allowed_wait").float().to_fixed(1)}"
}
