// A watchdog that's frozen, or slowed by its disk.
import server/scenarios { set_disk_fault, start_command, wait }
import ./helpers/machine { deliver_numbered, short_waits, two_workers, with_scripted_workers }
import ./helpers/results { count_done, incident_record, logged }
import ./helpers/scripted_worker { sleep, steady }

test "the time that the watchdog's disk takes isn't held against a worker" with scenarios {
  with_scripted_workers(() => {
    watchdog = start_command("{two_workers} {short_waits} --first-wait 2s")
    wait(1.5s)
    deliver_numbered(List.filled(3, sleep(1s) + steady("encode", 300, gap: 1s)))
    set_disk_fault(:slow(1s))
    wait(3m)
    expect count_done(3) == 3 and not logged(watchdog, "not advancing")
  })
}

// On the simulated machine, the waiting reports come 2 ms after the first poll, so the worker is
// asked for diagnostics. test/processes.py checks that a real one isn't.
test "a worker isn't stopped for the time that the watchdog was frozen" with scenarios {
  with_scripted_workers(() => {
    deliver_numbered([steady("encode", 3600, gap: 500ms)])
    watchdog = start_command("{two_workers} {short_waits} --first-wait 2s")
    wait(5s)
    watchdog.signal(:stop)
    wait(30s)
    watchdog.signal(:cont)
    wait(30s)
    expect count_done(1) == 1 and incident_record(1) is none
  })
}
