// What main checks before it starts any worker. The other tests of whole runs are in scenarios/.
import io
import server/scenarios { run_command, start_command, wait }
import ./scenarios/helpers/machine { deliver, shut_down, two_workers, with_fake_workers }
import ./scenarios/helpers/results { is_in, logged }

test "a second watchdog refuses the folder" with scenarios {
  with_fake_workers(() => {
    first = start_command(two_workers)
    wait(1s)
    second = run_command(two_workers)
    expect second.exit_code == 1 and second.stderr.contains("another watchdog")
    shut_down(first)
  })
}

test "a watchdog says so if it has to wait for an earlier one's workers" with scenarios {
  with_fake_workers(() => {
    deliver("a")
    earlier = io.open_to_write("show/workers.lock")
    is_held = each(true, false)
    if is_held { earlier.lock() }
    watchdog = start_command(two_workers)
    wait(15s)
    expect logged(watchdog, "workers.lock") == is_held and Exec.calls.is_empty() == is_held
    earlier.unlock()
    wait(15s)
    expect is_in("done", "a")
  })
}

test "options that make no sense are refused" with scenarios {
  with_fake_workers(() => {
    for (options, message) in [
      ("--worker ann", "the same name"),
      ("--worker ../cy", "letters, digits"),
      ("--min-wait 11m", "longer than --first-wait"),
      ("--kill-wait 2m", "at most 1m"),
      ("--set-aside-after 1", "--set-aside-after"),
      ("--set-aside-after 3", "fewer workers"),
      ("--slack 0", "--slack"),
      ("--max-length 999ms", "at least 1s"),
      ("--max-length 0s", "at least 1s"),
      ("--max-length long", "--max-length"),
    ] {
      refusal = run_command("{two_workers} {options}")
      expect refusal.exit_code == 2 and refusal.stderr.contains(message)
    }
  })
}
