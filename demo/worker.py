#!/usr/bin/env python3
"""A pretend audio worker, for trying the watchdog and as a pattern for a real one.

Every episode is ten minutes long. One with "corrupt" in its name hangs any worker, one with "noisy"
is slow, and the worker named "faulty" hangs on everything. So does every worker while there's a
file named "down" beside working/, which stands for an outage.
"""
import faulthandler
import signal
import sys
import time
from pathlib import Path

LENGTH = 600

name = sys.argv[1]  # sys.argv[2] is the folder that has the episodes.
outage_file = Path(sys.argv[2]).parent / "down"
faulthandler.register(signal.SIGUSR1)
signal.signal(signal.SIGINT, signal.SIG_DFL)


def report(stage, position, episode):
    print("progress", stage, position, LENGTH, episode, flush=True)
    time.sleep(0.3 if "noisy" in episode and stage == "encode" else 0.02)


def hang(stage, position, episode):
    while True:
        report(stage, position, episode)


def publish(episode):
    print("published", episode, file=sys.stderr)


def process(episode):
    while outage_file.exists():
        report("decode", 0, episode)
    for stage in ["decode", "encode"]:
        for position in range(0, LENGTH, 30):
            report(stage, position, episode)
            if (stage, position) == ("encode", 120) and ("corrupt" in episode or name == "faulty"):
                hang(stage, position, episode)


print("ready", flush=True)
for line in sys.stdin:
    episode = line.removesuffix("\n")
    process(episode)
    if not episode.startswith(".canary-"):
        publish(episode)
    print("done", episode)
    print("ready", flush=True)
