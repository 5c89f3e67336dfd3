// Runs in which four episodes teach the watchdog, and a fifth tries what it has learned.
import server/scenarios { start_command, wait }
import ./machine { deliver_numbered, short_waits, two_workers, with_scripted_workers }
import ./results { count_done, incident_record }

pub fn run_five(usual: Text, fifth: Text, options: Str = "--first-wait 60s") {
  deliver_numbered(List.filled(4, usual) + [fifth])
  _ = start_command("{two_workers} {short_waits} {options}")
  wait(15s)
}

pub fn expect_five_finish(usual: Text, fifth: Text) {
  with_scripted_workers(() => {
    run_five(usual, fifth)
    expect count_done(5) == 5 and incident_record(1) is none
  })
}
