// Which files are taken for episodes, and in what order.
import file_details
import server/scenarios { read_file, remove_file, start_command, wait }
import ./helpers/machine {
  deliver, leave_begun, shut_down, start_ann_alone, two_workers, with_fake_workers,
}
import ./helpers/results { given_to, is_in, logged }

test "workers finish episodes side by side, and take those that arrive later" with scenarios {
  with_fake_workers(() => {
    for episode in ["a", "b", "-c d"] { deliver(episode) }
    watchdog = start_command(two_workers)
    wait(15s)
    expect is_in("done", "-c d") and is_in("done", "a") and is_in("working", "b")
    deliver("late")
    wait(15s)
    expect is_in("done", "b") and is_in("done", "late")
    shut_down(watchdog)
  })
}

test "unfinished uploads, folders and names with line breaks stay in the inbox" with scenarios {
  with_fake_workers(() => {
    names = [".partial", "album/track", "two\nlines"]
    for name in names { deliver(name) }
    watchdog = start_command(two_workers)
    wait(5s)
    expect names.all(name => is_in("inbox", name))
    shut_down(watchdog)
  })
}

test "a link stays in the inbox" with scenarios {
  with_fake_workers(() => {
    deliver(".target")
    file_details.make_symlink(".target", "show/inbox/link")
    deliver("real")
    watchdog = start_command(two_workers)
    wait(15s)
    expect is_in("done", "real") and not logged(watchdog, "given link")
  })
}

test "a broken link with a begun episode's name doesn't keep it from starting" with scenarios {
  with_fake_workers(() => {
    leave_begun("a")
    deliver("b")
    file_details.make_symlink("a", "show/inbox/a")
    _ = start_command(two_workers)
    wait(15s)
    expect is_in("done", "a") and is_in("done", "b")
  })
}

test "a link or a folder stays in the inbox if it replaces a waiting episode" with scenarios {
  with_fake_workers(() => {
    for episode in ["a", "b", "c", "d", ".target"] { deliver(episode) }
    watchdog = start_command(two_workers)
    wait(5s)
    remove_file("show/inbox/c")
    if each(true, false) {
      file_details.make_symlink(".target", "show/inbox/c")
    } else {
      deliver("c/track")
    }

    wait(20s)
    expect is_in("done", "d") and not logged(watchdog, "given c")
  })
}

test "begun episodes go before the inbox" with scenarios {
  with_fake_workers(() => {
    leave_begun("z")
    deliver("a")
    watchdog = start_ann_alone(two_workers)
    wait(5s)
    expect logged(watchdog, "ann: given z") and is_in("inbox", "a")
  })
}

test "a worker is given what was begun, and then the inbox's episodes by name" with scenarios {
  with_fake_workers(() => {
    leave_begun("9")
    for name in ["2", "1", ".3", "album/4"] { deliver(name) }
    watchdog = start_ann_alone(two_workers)
    wait(1m)
    expect given_to("ann", watchdog) == ["9", "1", "2"] and is_in("done", "2")
    expect is_in("inbox", ".3") and is_in("inbox", "album/4")
  })
}

test "a restart keeps an upload that waits for an episode of its name" with scenarios {
  with_fake_workers(() => {
    leave_begun("a", "first")
    deliver("a", "second")
    _ = start_command(two_workers)
    wait(15s)
    expect read_file("show/done/a") == "first" and read_file("show/working/a") == "second"
  })
}

test "a new upload waits for the earlier episode of its name" with scenarios {
  with_fake_workers(() => {
    deliver("a", "first")
    watchdog = start_command(two_workers)
    wait(5s)
    deliver("a", "second")
    wait(10s)
    expect read_file("show/done/a") == "first" and read_file("show/working/a") == "second"
    shut_down(watchdog)
  })
}

test "the next run takes up what a signal interrupted" with scenarios {
  with_fake_workers(() => {
    deliver("a")
    first = start_command(two_workers)
    wait(5s)
    shut_down(first)
    second = start_command(two_workers)
    wait(15s)
    expect is_in("done", "a")
    shut_down(second)
  })
}

test "an episode may be removed by hand at any moment as it's being moved out" with scenarios {
  lag = 1ms * each(0..40)
  with_fake_workers(() => {
    (script, last_line) = each(("", "ann: finished a"), ("ann:crash bob:crash", "bob: exited"))
    deliver("a", script)
    watchdog = start_command(two_workers)
    wait(if script.is_empty() { 10s } else { 1s })
    for _ in 0..1000 {
      if not logged(watchdog, last_line) { wait(1ms) }
    }

    wait(lag)
    remove_file("show/working/a")
    wait(1s)
    expect logged(watchdog, last_line) and watchdog.exit_code() is none
  })
}
