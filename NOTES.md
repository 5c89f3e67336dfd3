# Notes

## Open questions about the spec
- **Who hands out episodes?** The spec doesn't say. The watchdog does, from a folder, because it has to send a stalled episode to a different worker to learn which is to blame.
- **Is a replacement a different worker?** Taken as no. A worker is a name, such as a machine or a sound card, and its replacement keeps the name and the record. Otherwise one bad machine could get an episode set aside by itself, and no worker could ever be retired.
- **Is a crash a stall?** Taken as yes, if the worker held an episode. Otherwise a file that crashes the encoder would be tried forever.
- **What is the required number?** It's an option, 2 unless given, and never less than 2, since one stall can't tell the worker from the episode.
- **What if every worker stalls on everything,** as when a shared disk hangs? Each episode then stalls on the required number of workers and is set aside, and no worker is retired. Nothing is deleted, and moving the episodes back to the inbox gives them a clean record.

## Rules that must always hold
1. Repeating a position never counts as progress.
2. A worker that advances within its allowed wait is never stopped as stuck, however long the whole episode takes.
3. A stuck worker is asked for diagnostics before it's interrupted, and interrupted before it's killed.
4. An episode is set aside only after stalling on the required number of different workers.
5. A worker is retired only for stalling on episodes that other workers then finished.
6. A worker's child processes are all gone before its replacement starts, and before its episode goes to another worker.
7. No episode, verdict or incident record that was saved is lost when the watchdog is killed or the power fails.
