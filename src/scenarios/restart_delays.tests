// How long a worker that keeps failing waits to be started again.
import exec
import server/scenarios { start_command, wait }
import ./helpers/machine { deliver, shut_down, two_workers, with_fake_workers }
import ./helpers/results { incident_fields, is_in, logged }

test "a worker program that can't start gets no episode blamed" with scenarios {
  with_fake_workers(() => {
    Exec.register("encoder", exec.Script { steps: [:stderr("no licence\n")], code: 1 })
    deliver("a")
    watchdog = start_command(two_workers)
    wait(3m)
    expect is_in("inbox", "a") and incident_fields(1, []) == "no record"
    expect logged(watchdog, "no licence") and Exec.calls.size == 14
    shut_down(watchdog)
  })
}

test "a run starts failing workers at once, and their restart delays begin afresh" with scenarios {
  with_fake_workers(() => {
    Exec.register("encoder", exec.Script { code: 1 })
    first = start_command(two_workers)
    wait(3m)
    shut_down(first)
    earlier = Exec.calls.size
    _ = start_command(two_workers)
    wait(800ms)
    expect Exec.calls.size == earlier + 4
  })
}
