# Reviews

## 2027-01-07, at e434f94
Three bugs, each under narrow conditions. None loses a file.

I ran the built program with shell workers, and tried:
- **Pauses:** 23 forms of the number, odd episode names, lines over 64 KiB, a pause on the canary, and huge lengths and options through a restart.
- **The folder:** links, a pipe and bad names in the inbox, uploads renamed while it's listed, an upload over an episode in progress, 100,000 waiting episodes, a state.json that's cut short, and a second watchdog.
- **Stops:** 200 shutdowns, 160 of which signaled every process as a service manager does. None counted against a worker.
- **Whole runs:** 12 runs of good, pausing, hanging and crashing episodes, each with a canary, eight stops or kills, and an outage. No episode was lost or wrongly set aside, and no child outlasted its worker.

### Bugs
**1. A retired worker's stall sets a good episode aside, if the worker is also left off the command line.**
- Input: the default options, and an episode 1.wav on which ann and bob crash, and which cat can finish. Run with ann and bob, and stop once ann has crashed on it, before bob is ready. Create retired/ann. Start again with `--worker bob --worker cat`, with bob ready first.
- Right answer: 1.wav goes on to cat and ends in done/, and bob is blamed. NOTES.md says that a retired worker's "stalls no longer count against any episode". That's what happens if `--worker ann` is still given.
- What it did: it set 1.wav aside at bob's crash, with a record that cites ann and bob. cat never got it.

**2. A healthy worker is stopped and blamed for time in which the watchdog wasn't reading its output.**
- Input: ann and bob, with `--min-wait 3s --first-wait 3s --diagnostics-wait 1s`. On 1.wav, a worker runs `echo "progress publish 0 60 1.wav"; sleep 2; yes reply | head -c 70000 >&2; echo "pause 10 1.wav"; sleep 6; echo "done 1.wav"`. The log goes to a pipe. Once ann has the episode, fill that pipe, upload another episode so that there's something to log, and drain the pipe 5 seconds later. Freezing the watchdog with SIGSTOP does the same.
- Right answer: ann finishes, with no record. It was ready to announce its pause after 2 of its 3 seconds, and only the watchdog held it up. A worker that announces a pause and keeps to it isn't to be stopped (rule 13), and a slow logger is no fault of a worker's. ann does finish if the log is read, or if it prints 60,000 bytes.
- What it did: it asked ann for diagnostics as soon as the log was drained, ignored the pause, and interrupted ann. bob finished 1.wav, and the log says `worker ann is blamed for 1.wav`.

**3. A stall's record can give an allowed wait that the worker never had.**
- Input: four workers, with `--min-wait 2s --first-wait 2s --diagnostics-wait 300ms --kill-wait 3s`, and a new folder. On one episode, the worker ignores SIGINT, prints `progress p 0 60 EPISODE` and hangs. On three others, it sleeps for 1 second, prints the same, sleeps for 1.8 and finishes. So those finish while the first is being stopped.
- Right answer: `"allowed_wait": 2`, which is the wait that it was stopped for overstaying.
- What it did: it recorded `"cause": "stuck"`, `"since_advance": 5.306226` and `"allowed_wait": 7.24064`. That reads as if a worker had been killed within its allowed wait, against rule 2.

### For the owner to decide
These follow the ticket, README.md or NOTES.md, but could hurt. I saw each one. The first three used a `--min-wait` of 1s.

1. **Should a pause that's learned have no limit?** Its time counts toward the stage's speed, which `--first-wait` doesn't cap. Three 30-second episodes each announced a 3-second pause in `publish`. With `--first-wait 1s`, an hour-long episode that announced nothing was then allowed 1,447 seconds there. At that rate, three such trailers that wait for 5 minutes would hide a stall for 40 hours.
2. **Should a second pause add time?** This is the open question in NOTES.md. Workers that twice printed `pause 2` and waited for 2 seconds were stopped, and the good episode was set aside. That's the ticket's own case, if the service is still busy at the second try.
3. **Should the allowed wait shrink while a worker is waiting?** With `--first-wait 10s`, a worker in a new stage announced 1 second, and so had 11. Three other episodes then finished and taught the stage, and it was asked for diagnostics after 3 seconds and stopped.
4. **Should an upload replace a finished episode of its name?** The earlier file in done/ is lost, with nothing in the log to say so.
5. **Are README.md's other limits still acceptable?** Good episodes were set aside by an outage with no canary, by one in a step that the canary skips, and by a header with an eighth of the real length. A bad canary suspended every worker.
