# Reviews
The owner has settled all that these two reviews found. The first one's bug 1, and the second one's bugs 1 and 2 and questions 2 and 4, have been fixed. The rest stays as it is, and README.md gives each as a limit.

## 2027-01-07, at e434f94
Three bugs, each under narrow conditions. None loses a file.

I ran the built program with shell workers, and tried:
- **Pauses:** 23 forms of the number, odd episode names, lines over 64 KiB, a pause on the canary, and huge lengths and options through a restart.
- **The folder:** links, a pipe and bad names in the inbox, uploads renamed while it's listed, an upload over an episode in progress, 100,000 waiting episodes, a state.json that's cut short, and a second watchdog.
- **Stops:** 200 shutdowns, 160 of which signaled every process as a service manager does. None counted against a worker.
- **Whole runs:** 12 runs of good, pausing, hanging and crashing episodes, each with a canary, eight stops or kills, and an outage. No episode was lost or wrongly set aside, and no child outlasted its worker.

### Bugs
**1. A retired worker's stall sets a good episode aside, if the worker is also left off the command line.**
- Input: the default options, and an episode 1.wav on which ann and bob crash, and which cat can finish. Run with ann and bob, and stop once ann has crashed on it, before bob is ready. Create retired/ann. Start again with `--worker bob --worker cat`, with bob ready first.
- Right answer: 1.wav goes on to cat and ends in done/, and bob is blamed. NOTES.md says that a retired worker's "stalls no longer count against any episode". That's what happens if `--worker ann` is still given.
- What it did: it set 1.wav aside at bob's crash, with a record that cites ann and bob. cat never got it.

**2. A healthy worker is stopped and blamed for time in which the watchdog wasn't reading its output.**
- Input: ann and bob, with `--min-wait 3s --first-wait 3s --diagnostics-wait 1s`. On 1.wav, a worker runs `echo "progress publish 0 60 1.wav"; sleep 2; yes reply | head -c 70000 >&2; echo "pause 10 1.wav"; sleep 6; echo "done 1.wav"`. The log goes to a pipe. Once ann has the episode, fill that pipe, upload another episode so that there's something to log, and drain the pipe 5 seconds later. Freezing the watchdog with SIGSTOP does the same.
- Right answer: ann finishes, with no record. It was ready to announce its pause after 2 of its 3 seconds, and only the watchdog held it up. A worker that announces a pause and keeps to it isn't to be stopped (rule 13), and a slow logger is no fault of a worker's. ann does finish if the log is read, or if it prints 60,000 bytes.
- What it did: it asked ann for diagnostics as soon as the log was drained, ignored the pause, and interrupted ann. bob finished 1.wav, and the log says `worker ann is blamed for 1.wav`.

**3. A stall's record can give an allowed wait that the worker never had.**
- Input: four workers, with `--min-wait 2s --first-wait 2s --diagnostics-wait 300ms --kill-wait 3s`, and a new folder. On one episode, the worker ignores SIGINT, prints `progress p 0 60 EPISODE` and hangs. On three others, it sleeps for 1 second, prints the same, sleeps for 1.8 and finishes. So those finish while the first is being stopped.
- Right answer: `"allowed_wait": 2`, which is the wait that it was stopped for overstaying.
- What it did: it recorded `"cause": "stuck"`, `"since_advance": 5.306226` and `"allowed_wait": 7.24064`. That reads as if a worker had been killed within its allowed wait, against rule 2.

### For the owner to decide
These follow the ticket, README.md or NOTES.md, but could hurt. I saw each one. The first three used a `--min-wait` of 1s.

1. **Should a pause that's learned have no limit?** Its time counts toward the stage's speed, which `--first-wait` doesn't cap. Three 30-second episodes each announced a 3-second pause in `publish`. With `--first-wait 1s`, an hour-long episode that announced nothing was then allowed 1,447 seconds there. At that rate, three such trailers that wait for 5 minutes would hide a stall for 40 hours.
2. **Should a second pause add time?** This is the open question in NOTES.md. Workers that twice printed `pause 2` and waited for 2 seconds were stopped, and the good episode was set aside. That's the ticket's own case, if the service is still busy at the second try.
3. **Should the allowed wait shrink while a worker is waiting?** With `--first-wait 10s`, a worker in a new stage announced 1 second, and so had 11. Three other episodes then finished and taught the stage, and it was asked for diagnostics after 3 seconds and stopped.
4. **Should an upload replace a finished episode of its name?** The earlier file in done/ is lost, with nothing in the log to say so.
5. **Are README.md's other limits still acceptable?** Good episodes were set aside by an outage with no canary, by one in a step that the canary skips, and by a header with an eighth of the real length. A bad canary suspended every worker.

## 2027-01-07, a second review, at f989d6f
Five more bugs, each narrow or minor. Two set a good episode aside, and one replaces the canary's file. The code hasn't changed since the review above, so its bugs are still open.

I ran the built program with shell and Python workers, and tried what that review didn't:
- **Child processes:** eight kinds that are hard to find or end, such as one that keeps forking, one whose main thread has exited, and 1,000 at once. Each was gone before the retry, after a stall, a crash and a killed watchdog. Also workers that stop themselves or their tracker, signal their own group, or close their output.
- **Long runs:** 4,000 restarts, which leaked no descriptors or memory to speak of, 150 workers, a log on a full device, and a shutdown of 30 workers that ignore SIGINT.
- **Paths:** each folder as a link, a deploy that switches the program's link, the folder moved or replaced during a run, and an unreadable upload. Of 32 odd names, 31 kept their stalls through restarts. The other, with the private character U+10FE80, stayed in the inbox.
- **The operator:** retiring a busy worker, renaming a waiting upload, and mending an episode that's been begun.
- **Verdicts:** wrong lengths, short outages, cold starts, workers that exit on purpose, and `--forgive-after`.

### Bugs
**1. For up to a second after a worker is retired by hand, it still sets episodes aside and retires others.**
- Input: ann, bob and cat, ready in that order, with the default options. ann crashes on 1.wav, bob hangs on it, and cat can finish it. Once bob has it, run `touch retired/bob; sleep 0.5; kill BOBS_PID`.
- Right answer: cat finishes 1.wav. NOTES.md says that a retired worker "is stopped at once", that its "stalls no longer count against any episode", and that "an episode that it finishes meanwhile blames nobody". cat does finish it with `sleep 1.2`.
- What it did: it counted bob's crash, set 1.wav aside, and only then logged `bob: out of service`.
- Likewise with only ann and bob, and `--retire-after 1`: bob finished 1.wav 0.4 seconds after retired/bob was created. ann was blamed and retired, which left nobody in service. And a busy worker that was simply retired ran on for 1.9 seconds.

**2. A length of 0 makes every report count for nothing, even a new stage.** A worker may well give that for a header that has no length.
- Input: ann and bob, with `--min-wait 2s --first-wait 2s --diagnostics-wait 300ms`. On 1.wav, a worker runs `for s in decode level encode publish; do echo "progress $s 0 0 1.wav"; sleep 1; done; echo "done 1.wav"`.
- Right answer: 1.wav finishes, as it does with a length of 0.001. README.md says that a new stage name is progress, and that "no episode is refused for its length". A test expects such a line to be refused, but neither README.md nor NOTES.md gives a least length.
- What it did: it stopped both workers as stuck, with no stage in their records, and set 1.wav aside.

**3. A canary in done/ is accepted, and then replaced by an upload.**
- Input: `--canary show/done/trailer.wav --folder show`, and a different trailer.wav in the inbox.
- Right answer: the file is left as it is, or it's refused at the start. README.md says that it's "never changed", and warns only of inbox/ and working/. A finished episode is an obvious choice for a canary.
- What it did: it moved the upload over the canary, with no warning. So the next run's canary is another episode.

**4. During a backlog, the inbox isn't taken by name.**
- Input: two workers that take half a second for an episode, and m00.wav to m39.wav in the inbox. Once the first two are given out, upload a.wav, and rename m05.wav to b.wav to bring it forward.
- Right answer: a.wav and b.wav go next, or within a scan or two. NOTES.md says "then the inbox by name".
- What it did: it gave them out last of all, after m39.wav. So renaming an episode to the front sent it to the back.

**5. A stall's record gives an unfinished line as diagnostics, though it was printed before they were asked for.**
- Input: `--min-wait 1s --first-wait 1s --diagnostics-wait 300ms`. A worker runs `printf "uploading..."` and hangs, and prints the line `diag` on SIGUSR1.
- Right answer: `uploading...` in `recent_output`, and `diag` in `diagnostics`, which NOTES.md says are what "it printed after it was asked".
- What it did: it recorded `"recent_output": []` and `"diagnostics": ["uploading...diag"]`.

### For the owner to decide
These follow the rules as they're written, but could hurt more than the bugs. I saw each one.

1. **Should a short outage be able to retire healthy workers?** With four workers and the default options, episodes crashed for 2 seconds while one worker was busy with a long one. It then finished the retries, and the other three were retired until someone reinstates them. A canary prevented that only if it failed too. README.md's limits only speak of episodes being set aside.
2. **Should finishing the canary begin the restart delays afresh?** A worker mustn't publish the canary, so it passes while publishing is down. With four workers that crashed on every real episode, 8 of 100 were set aside in 10 seconds without a canary, and all 100 with one.
3. **Should a new process get longer for its first episode?** With `--min-wait 1s`, each process took 2 seconds to warm up after its first report. Ten episodes finished. After a restart of the watchdog none did in 30 seconds, since each replacement was stopped in the same warm-up. Good episodes were set aside, or with a canary there was an outage. README.md names pauses that few episodes have, but not that this kind stops all work.
4. **Should `--max-length` also limit a stage's end?** A looping encoder was found at a length of 60 seconds. With a header of 1,000 hours, or a length that grew with the position, it was neither stopped nor logged in the 20 seconds that I watched, with `--max-length 1m`. README.md says that "a corrupt header can't hide a stuck worker".
5. **Should each stage be learned by its own length?** Three hour-long episodes took a second to encode, and ended with a `clip` stage that gave a length of 30. The allowed wait for encoding became 5,824 seconds. It was 1 second when `clip` gave 3600, as README.md asks.
6. **Should a worker be able to exit between episodes?** Two that exited with 0 after every fifth, having said `ready`, were charged with episodes that they never read. One was retired, and seven good episodes were left waiting. Two that exited after each `done` were given the canary 2,227 times in 3 seconds, with no delay and no record, while the inbox waited.
7. **Should these slips in the folder cost so much?** A worker that wrote EPISODE.mp3 beside each episode turned one upload into 63 finished ones. A folder in done/ with an episode's name ended the watchdog, and its restart too, until it was removed. Mending an episode in working/ got the worker that had crashed on it blamed.
