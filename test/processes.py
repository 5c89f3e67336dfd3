#!/usr/bin/env python3
"""Tests the built program, $PROGRAM, with real processes and signals. It runs in an empty folder."""
import contextlib
import json
import os
import signal
import subprocess
import time
from pathlib import Path

# The episode's file says how this worker misbehaves. Each process that it starts holds a lock on
# the worker's name and on the episode, so a replacement can tell if one of them is still there.
WORKER = r"""#!/bin/bash
exec 8> "$1.lock"
flock -n 8 || echo "worker $1" >> overlaps
echo "$1" >> starts
trap 'echo "stack of $1" >&2' USR1
while echo ready && IFS= read -r episode; do
  exec 9> "$episode.lock"
  flock -n 9 || echo "episode $episode" >> overlaps
  case $(cat "$2/$episode") in
    polite) trap 'echo "cleaning up" >&2; exit 7' INT ;;
    stubborn)
      trap '' INT TERM HUP
      sleep 120 &
      (setsid sh -c 'sleep 120 & sleep 120' &) ;;
    untracked)
      (setsid sh -c 'sleep 120 & sleep 120' &)
      kill -KILL $PPID ;;
    flood) yes "progress encode 1 60 $episode" & yes noise >&2 & ;;
    steady)
      trap 'touch asked' USR1
      for position in $(seq 50); do echo "progress encode $position 60 $episode"; sleep 0.1; done
      exec 9>&-; echo "done $episode"; continue ;;
    *) exec 9>&-; echo "done $episode"; continue ;;
  esac
  while :; do echo "progress encode 1 60 $episode"; sleep 0.05; done
done
"""


def wait_for(condition):
    deadline = time.monotonic() + 40
    while not condition():
        assert time.monotonic() < deadline, "timed out"
        time.sleep(0.02)


def is_unlocked(path):
    return subprocess.run(["flock", "-n", path, "true"]).returncode == 0


@contextlib.contextmanager
def watchdog(launcher=(), log=None):
    options = "--first-wait 2s --min-wait 2s --diagnostics-wait 1s --kill-wait 1s"
    command = f"--folder show --run ./worker --worker ann --worker bob {options}"
    process = subprocess.Popen([*launcher, os.environ["PROGRAM"], *command.split()], stderr=log)
    try:
        yield process
    finally:
        process.terminate()
        process.wait()


@contextlib.contextmanager
def case(name, episodes):
    """Runs a case in its own folder, and then checks that no process overlapped or was left."""
    print("case:", name, flush=True)
    Path(name, "show/inbox").mkdir(parents=True)
    os.chdir(name)
    Path("worker").write_text(WORKER)
    Path("worker").chmod(0o755)
    for episode, script in episodes.items():
        Path("show/inbox", episode).write_text(script)
    yield
    assert not Path("overlaps").exists(), Path("overlaps").read_text()
    assert all(is_unlocked(lock) for lock in Path().glob("*.lock"))
    os.chdir("..")


def stalls_until_set_aside(script):
    with case(script, {"bad": script, "good one": ""}), watchdog() as process:
        wait_for(Path("show/set-aside/bad").exists)
        wait_for(lambda: len(Path("starts").read_text().split()) == 4)
        assert Path("show/done/good one").exists()
        process.terminate()
        assert process.wait() == -signal.SIGTERM
        records = [json.loads(file.read_text()) for file in sorted(Path("show/incidents").iterdir())]
    assert [record["kind"] for record in records] == ["stall", "stall", "episode_set_aside"]
    assert {record["worker"] for record in records[:2]} == {"ann", "bob"}
    return records[:2]


for stall in stalls_until_set_aside("polite"):
    assert stall["diagnostics"] == [f"stack of {stall['worker']}", "cleaning up"], stall
    assert stall["ending"] == "exited with code 7", stall

for stall in stalls_until_set_aside("stubborn"):
    assert stall["diagnostics"] == [f"stack of {stall['worker']}"], stall
    assert stall["ending"] == "ended by signal 9" and stall["since_advance"] >= 4, stall

for stall in stalls_until_set_aside("untracked"):
    assert stall["cause"] == "crashed", stall

for stall in stalls_until_set_aside("flood"):
    assert stall["cause"] == "stuck" and len(json.dumps(stall)) < 200_000, stall["cause"]

with case("shutdown", {"bad": "stubborn"}), watchdog():
    wait_for(Path("bad.lock").exists)
    time.sleep(0.3)

with case("killed", {"bad": "stubborn"}):
    with watchdog() as first:
        wait_for(Path("bad.lock").exists)
        time.sleep(0.3)
        assert not is_unlocked("show/workers.lock")

        # Freezing the trackers keeps the old workers' processes alive after the watchdog has gone.
        children = subprocess.check_output(["pgrep", "-P", str(first.pid)])
        trackers = [int(pid) for pid in children.split()]
        for pid in trackers:
            os.kill(pid, signal.SIGSTOP)
        first.kill()
    with watchdog():
        try:
            time.sleep(1)
            assert len(Path("starts").read_text().split()) == 2
        finally:
            for pid in trackers:
                with contextlib.suppress(ProcessLookupError):
                    os.kill(pid, signal.SIGCONT)
        wait_for(Path("show/set-aside/bad").exists)

with case("frozen", {"long": "steady"}), watchdog() as process:
    wait_for(Path("long.lock").exists)
    time.sleep(0.35)
    process.send_signal(signal.SIGSTOP)
    try:
        time.sleep(3)
    finally:
        process.send_signal(signal.SIGCONT)
    wait_for(Path("show/done/long").exists)
    assert not Path("asked").exists()

# A shell that execs the watchdog hands its own children over, such as one that writes the log.
with case("logged", {"bad": "untracked"}):
    with watchdog(["bash", "-c", 'exec "$@" 2> >(cat > log; touch log-ended)', "launcher"]):
        wait_for(Path("show/set-aside/bad").exists)
    wait_for(Path("log-ended").exists)
    assert "episode bad is set aside" in Path("log").read_text()

# The log's pipe is full when the worker's wait runs out, and is only read two seconds later.
with case("held up", {"bad": "polite"}):
    reader, writer = os.pipe()
    with watchdog(log=writer):
        assert b"given bad" in os.read(reader, 4096)
        filler = os.open(f"/proc/self/fd/{writer}", os.O_WRONLY | os.O_NONBLOCK)
        size = os.write(filler, bytes(4 << 20))
        time.sleep(4)
        released = time.monotonic()
        os.read(reader, size)
        wait_for(Path("show/incidents/000001.json").exists)
        assert time.monotonic() - released >= 1, "the worker had no time for diagnostics"

with case("linked", {"again": ""}):
    Path("show/done").mkdir()
    os.link("show/inbox/again", "show/done/again")
    with watchdog():
        wait_for(lambda: not any(Path("show", f, "again").exists() for f in ["inbox", "working"]))
    assert Path("show/done/again").exists()

with case("missing", {"waiting": ""}):
    command = "--folder show --run ./typo --worker ann --worker bob".split()
    assert subprocess.run([os.environ["PROGRAM"], *command], timeout=30).returncode == 2

with case("inside the folder", {"waiting": ""}):
    Path("worker").rename("show/worker")
    command = "--folder show --run show/worker --worker ann --worker bob".split()
    assert subprocess.run([os.environ["PROGRAM"], *command], timeout=30).returncode == 2
