// Starts and stops the workers' processes, and releases a worker once all of its own are gone.
part of supervisor

// Every worker's tree gets a copy of this lock. So if the watchdog is killed, the next one waits
// here until those processes are gone.
fn lock_out_earlier_workers(layout: Folders) -> net.Conn {
  file = io.open_to_write(layout.workers_lock_file())
  file.lock()
  match Exec.from_file(file.handle, 0) {
    :ok(shared_lock) => shared_lock
    :failed(reason) => fail file.error(reason)
  }
}

fn Supervisor.act(edit self, index: Int, now: MonotonicTime) {
  // It does just what the worker's rules decide, to that worker.
  claim before Worker.act(acting, at, learned, timing) {
    identical(acting, (old @workers)[index])
      and at == now
      and identical(learned, (old @state).speeds)
      and timing == (old @config).timing
  }

  claim before Supervisor.start(_, started) {
    started == index and last Worker.act returned some(:start)
  }

  claim before children.Children<Int>.stop(_, stopped) {
    stopped == index and last Worker.act returned some(:interrupt | :dismiss)
  }

  claim after Worker.act returned some(:start) { Supervisor.start called }
  claim after Worker.act returned some(:ask_for_diagnostics) {
    Supervisor.ask_for_diagnostics(_, index) called
  }

  claim after Worker.act returned some(:interrupt | :dismiss) { children.Children<Int>.stop called }

  // A worker's time to answer runs from when it was started or asked, however late that was.
  claim after Supervisor.start returned _ { Clock.monotonic called }
  claim after Supervisor.ask_for_diagnostics returned _ { Clock.monotonic called }
  claim after Worker.act returned some(:start) {
    last Clock.monotonic returned at and @workers[index].phase == :preparing(at)
  }

  claim after Worker.act returned some(:ask_for_diagnostics) {
    last Clock.monotonic returned at
      and @workers[index].phase == :diagnosing(at + @config.timing.diagnostics_wait)
  }

  action = @workers[index].act(now, @state.speeds, @config.timing) else return
  match action {
    :start => @start(index)
    :ask_for_diagnostics => @ask_for_diagnostics(index)
    :interrupt => {
      @log(index, "stuck, so interrupting it")
      @processes.stop(index)
    }
    :dismiss => @processes.stop(index)
  }

  if action is :start | :ask_for_diagnostics {
    @workers[index].await_answer(Clock.monotonic(), @config.timing)
  }
}

fn Supervisor.start(edit self, index: Int) {
  // It has no time limit of its own, and when it's stopped it's interrupted before it's killed.
  claim before children.Children<Int>.add(_, key, _, time_limit, stopping) {
    key == index
      and time_limit == forever
      and stopping.signal is :int
      and stopping.grace == (old @config).kill_wait
  }

  options = exec.Start {
    input: :pipe,
    output: :pipe,
    error: :pipe,
    // A tree ends with all of its descendants, even those that have left the process group.
    group: :tree(0s),
    extra_fds: [@workers_lock.id()],
    input_permit: exec.any_input(),
  }

  name = exec.any_argument(@workers[index].name)
  working = exec.any_argument(@folders.of(:working))
  started = exec.start("{@config.program} {name} {working}", options)
  @outputs[index] = Output.new()
  stop = exec.StopOptions { signal: :int, grace: @config.kill_wait }
  if not @processes.add(index, started, forever, stop) { panic("a worker was started twice") }
}

fn Supervisor.ask_for_diagnostics(edit self, index: Int) {
  @log(index, "not advancing, so asking for diagnostics")
  @outputs[index].begin_diagnostics()

  // This can only fail if the process has ended, which is about to be handled.
  if @processes.child(index) is some(child) { _ = Exec.signal(child, :usr1, false) }
}

fn describe(result: exec.RunResult) -> Text {
  match (result.stop_result, result.status) {
    (some(:exited(code)), _) | (_, :exited(code)) => "exited with code {code}"
    (some(:killed(signal)), _) | (_, :killed(signal)) => "ended by signal {signal}"
    (_, :not_runnable) => "couldn't be started, as it isn't a program"
    (_, :failed(reason)) => "couldn't be started: {reason}"
    (_, :timed_out | :canceled | :needs_terminal | :too_large) => "wasn't seen to end"
  }
}

fn Supervisor.release_ended_workers(edit self, now: MonotonicTime) {
  // A worker only disowns strays that can't be its own: either it had no process, or its tree was
  // seen to be still running after they were found.
  claim before Worker.rule_out(disowner, disowned) {
    last Sweeper.sweep returned found
      and identical(disowned, found)
      and (disowner.phase is :down(_)
        or (last Supervisor.is_tracked(_, index) returned true
          and identical(disowner, (old @workers)[index])))
  }

  claim before Supervisor.is_tracked(_, _) { Sweeper.sweep returned _ }
  claim Sweeper.sweep.calls.size <= 1

  // A worker that has ended is checked against all the strays that there are now.
  claim before Worker.release(_, checked, _) {
    last Sweeper.sweep returned found and identical(checked, found)
  }

  found = @sweeper.sweep()
  for index in 0..@workers.size {
    if @workers[index].phase is :ended {
      @workers[index].release(found, now)
    } else if @workers[index].phase is :down(_) or @is_tracked(index) {
      @workers[index].rule_out(found)
    }
  }

  for pid in found.difference(@strays) { Log.line("waiting for stray process {pid} to end") }
  @strays = found
}

// While a worker's tree is still running, none of its processes is a stray.
fn Supervisor.is_tracked(self, index: Int) -> Bool {
  claim if result {
    any Exec.has_ended(child) returned false { @processes.child(index) == child.id() }
  }

  @processes.child(index) is some(child) and not Exec.has_ended(child)
}

fn Supervisor.stop_all(edit self) {
  @processes.stop_all()
  @sweeper.stop_all()
}
