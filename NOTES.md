# Notes

## Rules that must always hold
1. Repeating a position never counts as progress, whether or not it's past the length. A worker that only does that is stopped, however much it talks and however many pauses it announces.
2. An episode is set aside only after stalling on the required number of different workers. With a canary, each of them must then have finished it, with no failure in between in a run that has one.
3. A worker's child processes are all gone before its replacement starts, and before its episode goes to another worker. Only when the trackers are killed along with the watchdog does this rely on the service manager.
4. A worker is never stopped as stuck if it advances within its allowed wait, plus any one pause of up to an hour that it has announced, however long the whole episode takes. The wait is the one that has been learned by then, and keeps running while the watchdog is held up. The announcement has to be read before the worker is asked for diagnostics. One that announces none gets no extra time, whatever other workers, earlier episodes or its earlier processes announced.
5. A worker that goes through an episode just as the earlier, finished ones went is never stopped as stuck, given a slack above 1 and a `--first-wait` above its longest pause. All that a stage does after its end counts as one pause.
6. Whatever lengths a worker reports, it's waited for no longer than in an episode of `--max-length`, and a stage that has reached twice that never advances again.
7. A stuck worker is asked for diagnostics before it's interrupted, and interrupted before it's killed.
8. The watchdog retires a worker only for stalling on episodes that other workers then finished.
9. A worker whose file is already in retired/ never helps to set an episode aside or to blame another worker, whether or not the run has it.
10. With the same workers, a restart doesn't change who may take a retry.
11. A worker that keeps failing on real episodes is restarted at once, and then after 1s, 5s, 15s and 1m, however often it finishes the canary. That takes back only the failures that it had while it owed the canary. The others count until it finishes a real episode, or until a new run begins, which starts every worker in service at once.
12. With a canary, an outage that lasts until every worker is suspended counts against no episode and no worker, and work resumes by itself afterwards.
13. No episode, verdict or incident record that was saved is lost when the watchdog is killed or the power fails.

## Other rules
**Reports and waits**
- A report or a `done` about another episode is ignored, and so is `ready` from a worker that holds one.
- A length under a millisecond is unknown, and one above 36,000 years is read, and recorded, as about that long. A line with a position that great, with no episode, or with a number that's negative, unreadable or above 1e308, is ordinary output.
- A stage that has reached its end advances again if a longer length moves that end, but only beyond every position that it has reported.
- A finished episode teaches by the last known length that an advance gave. With none it teaches nothing, so a stage that only such episodes have keeps `--first-wait`.
- The wait for an episode's first report begins once that round's episodes have all been moved to working/.
- An advance or a `done` during the diagnostics calls off the stop. After the interrupt, neither counts.
- An announced pause is logged, as in `ann: pausing on 1.wav`, unless it's no longer than an earlier one since the last advance, and gets no record. It works before an episode's first report and on the canary, and is ignored if the worker doesn't hold that episode. The wait still runs from the last advance, and the next one ends the extra time.
- A worker that's pausing still holds its episode, and doesn't hold up a retirement or a shutdown.
- A worker that's slow but advancing is logged once for the episode, and left alone. That goes by speed alone, up to the stage's end, so a usual warm-up or an announced pause can be logged as slow.

**Episodes**
- Episodes that have been begun go first, and then each listing of the inbox by name.
- No worker is given an episode while its own stall on that still counts.
- A retry goes to a worker that hasn't stalled or crashed since it last finished an episode, if any such worker could take it. A crash with no episode counts, and no restart, retirement or canary clears it. One that owes the canary is waited for, as a busy one is.
- If every worker in service has stalled on an episode, and they're too few to set it aside, it waits in working/ and is logged. A restart with a low enough `--set-aside-after` sets it aside.
- Links, folders, and names that aren't UTF-8 or have a character below the space, such as a line break, stay in the inbox. So does a name with the private character U+10FE80. Rename such an upload.
- An upload waits in the inbox while an episode of its name is in working/.
- An episode may be removed from working/ by hand, even as it's being moved out, and that drops its stalls.

**Workers**
- A worker is a name. Its replacement is the same worker, and keeps its stalls and blame. All the workers share what's learned.
- No spare takes a retired worker's place. Its own blame is wiped, even by a run that doesn't have it. Verdicts that were reached before its file existed stand, including the blame from its earlier finishes.
- Blame is dated by the system's clock. If that's set back, the blame lasts until `--forgive-after` has passed from its date.
- A worker that exits while it holds no episode is logged, and gets no stall record. One that never says `ready` gets a record unless it's suspended, and no blame.
- A child process that can't be killed holds up its worker and its episode for as long as it lasts, and the next watchdog too if it still has descriptor 3, which is workers.lock.
- The children that the watchdog was started with, such as a shell's pipe to a logger, are left alone. Any other process that becomes its child is killed as a worker's stray, even an orphan of theirs. So in a container, run it under an init and not as process 1.

**The canary**
- Its FILE is read once, at the start. It can't be a pipe, a device, or a link that leads out of the watchdog's folder.
- A copy has FILE's ending, from the last dot in its name. That's left off if a worker couldn't be sent it on one line of UTF-8, or if it's over 183 bytes and so might not fit in a file's name.
- Each try gets a fresh copy in working/, and is watched as any episode is. It teaches nothing, never goes to done/ or set-aside/, and is removed once it's finished. Every run begins by removing any file in working/ whose name begins with `.canary-`.
- A worker owes it after any stall or crash, and is suspended by the next, even if it held no episode or wasn't yet ready. The failure that suspends it gets the usual stall record, if any, and later ones are only logged. None of them brings blame, and it may take an episode again once its stall on that is dropped.
- An episode that has enough stalls, but too few that are confirmed, is given to nobody. One with fewer is retried, and finishing it blames those who stalled, confirmed or not.
- Finishing it confirms all of that worker's stalls, even several from a run without one.
- Confirmations, suspensions, an outage and who owes it all outlast a stop, a kill and a power failure. A worker still owes it, and stays suspended, through a retirement or a run that has a canary but not that worker.
- Stalls from a run without one are unconfirmed, so their workers begin by owing it. A run with one drops the unconfirmed stalls of workers that it doesn't have.
- A run without one counts every stall, lets every worker off, and records that each suspended one is resumed. It keeps what's confirmed, and records the end of an outage at its first finished episode.
- An outage also begins when a retirement, a reinstatement or a restart leaves only suspended workers in service.

**Records**
- A stall's record gives the position and the length of the last advance as they were reported. Its `allowed_wait` includes any announced pause.
- It has the last 4 KiB of the worker's other output, and the first 64 KiB that it printed after it was asked for diagnostics. A line of standard output over 64 KiB is skipped, and so is any line in the form of a message. A last line with no line break is output, and never a message.
- With a canary, the record of an episode that's set aside gives only its confirmed stalls.
- `worker_suspended` has the `worker` and its `dropped_stalls`, each with an `episode` and an `incident`. `worker_resumed` has the `worker`, `outage_began` the `workers` in service, and `outage_ended` the `worker` that finished.

**Starting and stopping**
- SIGINT, SIGTERM and SIGHUP stop the workers without blame, and that's neither a stall nor a crash. A stall is recorded once its worker has ended, so one that's still being stopped then is tried afresh.
- If state.json is from a version that kept no pauses, its speeds, stalls and blame still count, and each stage gets at least `--first-wait` until three more finished episodes have had it. If it's from one that didn't keep who had failed since last finishing, nobody counts as having done so.
- A state.json counts as damaged if its `last_incident` is negative or has more than 17 digits.
- The watchdog stops its workers and exits with 1 if it can't use its folder, state.json is damaged or another watchdog has the folder. It exits with 2 for a wrong option, a missing worker program or a canary that it can't use.
