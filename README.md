# Stalled encoder watchdog
Runs a podcast host's permanent audio workers, hands them episodes, and learns how long each stage takes per minute of sound. A worker that keeps talking without advancing is asked for diagnostics, interrupted, killed if needed, and replaced. Its episode goes to another worker, which shows what was to blame:

- If the episode stalls on enough different workers, it's **set aside**.
- If another worker finishes it, the first one is blamed, and after enough of that it's **retired**.

With a [canary](#riding-out-an-outage), it also tells when a shared service is down, and waits for that without blaming either.

It runs on Linux. Run it under a service manager that ends all of its processes together, as systemd does. If the watchdog alone is killed, the `stet-exec` processes that track its workers end their children. If those are killed too, a child may run on.

## Try it
The demo worker needs Python 3. Here one episode is corrupt, one is slow and one worker is faulty. It's all settled in about 15 seconds, and Ctrl-C then stops it.

    stet build
    mkdir -p tmp/show/inbox
    (cd tmp/show/inbox && touch 1.wav 2.wav 3.wav 4.wav 5-corrupt.wav 6-noisy.wav 7.wav 8.wav 9.wav)
    tmp/main --folder tmp/show --run demo/worker.py --worker ann --worker bob --worker faulty \
      --min-wait 1s --first-wait 2s --diagnostics-wait 1s --retire-after 2

| In the folder | |
|-|-|
| inbox/ | Put episodes here. Copy one in under a name that begins with a dot, and then rename it. It will replace an earlier episode of its name, so names must differ between shows. |
| working/ | Episodes that have been begun. The next run takes up any that are left. Copies of the canary go here too. |
| done/ | Finished episodes. |
| set-aside/ | Bad episodes. Move one back to the inbox to try it again. |
| retired/ | A file for each retired worker. Remove it to reinstate the worker, or create one to retire it. That counts at once, for its earlier stalls too, though stopping it may take two seconds. |
| incidents/ | A numbered JSON record of each `stall`, with its diagnostics, and of each verdict: `episode_set_aside`, `worker_blamed` or `worker_retired`. The canary adds four more kinds. |
| state.json | The learned speeds and pauses, the stalls and blame that still count, and which workers are doing badly. Also which stalls are confirmed, who owes the canary or is suspended, and any outage. |

| Option | Default | |
|-|-|-|
| `--canary` | none | A short episode that's known to be good, which a worker has to finish after it fails |
| `--set-aside-after` | 2 | How many different workers an episode has to stall on, at least 2 |
| `--retire-after` | 3 | How many stalls a worker has to be blamed for |
| `--forgive-after` | 24h | How long that blame lasts |
| `--slack` | 4 | How many times a stage's usual time, or usual longest pause, to wait for an advance |
| `--min-wait` | 30s | The shortest wait for an advance |
| `--first-wait` | 10m | The wait for `ready`, for an episode's first report, and in a stage that isn't learned yet. Also the most that a usual pause can earn |
| `--max-length` | 6h | The longest episode that the wait grows with, at least 1s. No stage advances past twice this |
| `--diagnostics-wait` | 5s | The time between asking for diagnostics and interrupting |
| `--kill-wait` | 10s | The time between interrupting and killing, up to 1m |

## How long it waits
A stage is learned once three finished episodes have had it, from the median of the last twenty. The allowed wait is then the slack times what the stage usually takes for the sound between two of its reports, or for a minute of sound if that's more. So a stage that only reports once gets the time for the whole episode.

The wait also allows for a stage's pauses, such as a warm-up or writing the result. A pause runs from one advance to the next, or to `done`, and belongs to the stage of the advance that began it. A repeated position doesn't end it. The stage's usual longest pause is the median of its longest pause in each of those same episodes, scaled up in proportion where the present episode is longer, and never down. The wait in that stage is at least the slack times that, or `--first-wait` if that's less.

Both go by the length that the worker reports, but a longer one than `--max-length` counts as that long, so that a corrupt header can't hide a stuck worker. The same goes for [a stage's end](#writing-a-worker). No episode is refused for its length, but raise `--max-length` to your longest real episode if that's longer. Otherwise a stage that reports seldom, or whose pause grows with the sound, may be taken for stuck in such an episode.

A worker that [announces a pause](#announcing-a-pause) gets that much time on top of all this.

Set `--first-wait` above the longest pause that a healthy worker doesn't announce, or that stage is never learned. If state.json is from a version that kept no pauses, its speeds, stalls and blame still count, and each stage gets at least `--first-wait` until three more finished episodes have had it. If it's from one that didn't keep which workers are doing badly, they all count as doing well.

## When good episodes are set aside
They aren't deleted, though a later episode of the same name that's set aside replaces one. Deal with the cause, and then move them from set-aside/ back to the inbox, which gives them a clean record.

- **A pause that earlier episodes didn't have can't be told from a stall,** unless it's announced. If it outlasts the allowed wait, the worker is stopped, and the pause isn't learned, since only finished episodes teach. So when a change brings a new pause, restart with `--min-wait` above it, and `--first-wait` at least as high. You can lower `--min-wait` again once ten more episodes have finished with that pause.
- **A pause that fewer than half of the episodes have** never becomes the usual one. Have the worker announce it, keep `--min-wait` above it, or have the worker report a stage of its own just before it, which is learned from only the episodes that have it.
- **A warm-up that only a new process has** is such a pause, and the worst kind. If it outlasts the learned wait, each replacement is stopped in the same warm-up, so all work stops after a restart. A new process should warm up before it says `ready`, for which it has `--first-wait`, or else announce a pause on its first episode.
- **A header that gives less than half of the real length** looks like an encoder that loops, if the sound past twice that length outlasts the allowed wait. Mend the header.
- **A real episode that's longer than twice `--max-length`** can be taken for a loop in the same way, even with a true header. That's 12 hours by default. Raise the option.
- **Without a canary, an outage sets episodes aside.** If every worker stalls on everything, as when a shared service is down, each episode that's handed out stalls on the required number of workers.

## When healthy workers are retired
**A short outage can retire healthy workers, unless a canary fails too.** The episodes that they stalled on are finished by another worker once it's over, and each of those is blame. With the default options, two seconds of crashes can retire three workers of four.

Give a canary that needs the same services as a real episode, and raise `--retire-after` if short outages are common. Watch for `worker_retired` records, since nothing reinstates a worker but removing its file from retired/. That gives it a clean record.

## Riding out an outage
Give `--canary` a short episode that's known to be good, and keep it out of the watchdog's folder. It's read once, at the start. One in inbox/ or working/ is refused. One in done/ or set-aside/ is accepted, but a later episode of its name replaces it, so use a copy. Here the demo workers hang on everything for as long as the file `down` exists.

    mkdir -p tmp/outage/inbox
    touch tmp/tone.wav tmp/outage/down tmp/outage/inbox/1.wav tmp/outage/inbox/2.wav tmp/outage/inbox/3.wav
    (sleep 10; rm tmp/outage/down) &
    tmp/main --folder tmp/outage --run demo/worker.py --worker ann --worker bob --canary tmp/tone.wav \
      --min-wait 1s --first-wait 2s --diagnostics-wait 1s

Within about 15 seconds all three episodes are in done/, and the log has these lines among others. The two workers' lines may come in another order.

    incident 1: worker ann stalled on 1.wav (stuck)
    incident 2: worker bob stalled on 2.wav (stuck)
    incident 3: worker ann stalled on .canary-ann.wav (stuck)
    incident 4: worker ann is suspended
    incident 5: worker bob stalled on .canary-bob.wav (stuck)
    incident 6: worker bob is suspended
    incident 7: an outage has begun
    incident 8: worker ann is resumed
    incident 9: the outage is over
    incident 10: worker bob is resumed

- **Trying it.** A worker that stalls or crashes, with or without an episode, *owes* the canary, and is given nothing else until it finishes it. Each try gets a fresh copy in working/, and is watched and stopped as any episode is. The canary never goes to done/ or set-aside/, and teaches no speeds or pauses. Only a real episode makes a worker count as doing well.
- **Restart delays.** A worker that keeps failing is restarted at once, and then after 1s, 5s, 15s and 1m. Finishing the canary takes back only the failures that it had while it owed the canary. The others count until it finishes a real episode, or a new run begins. So several corrupt uploads in a row may take as long as without a canary.
- **Confirming.** A stall is *confirmed* when its worker then finishes the canary. An episode is set aside as soon as it has confirmed stalls from `--set-aside-after` different workers. While it has that many stalls and too few are confirmed, it's given to nobody. With fewer it's retried, and finishing it blames those who stalled, confirmed or not.
- **Suspending.** A worker that stalls or crashes while it owes the canary, even before `ready`, is *suspended*. Its unconfirmed stalls are dropped, so they count against nothing and it may take those episodes again. It keeps trying the canary, after the usual restart delays, and is resumed when it finishes it. The failure that suspends it gets the usual stall record, if any, and later ones are only logged. None of them brings blame.
- **Outages.** One begins when there are workers in service and all are suspended. It ends when any worker next finishes the canary or an episode.
- **Restarts.** All of this outlasts a stop, a kill and a power failure. Stalls from a run without a canary are unconfirmed, so their workers begin by owing it. A run with a canary drops the unconfirmed stalls of workers that it doesn't have. In a run without one, every stall counts and nobody is suspended.

| Record | Its fields |
|-|-|
| `worker_suspended` | `worker`, and `dropped_stalls`, each with its `episode` and `incident` |
| `worker_resumed` | `worker` |
| `outage_began` | `workers`, which are those in service |
| `outage_ended` | `worker`, which is the one that finished |

The canary has limits:

- **It only tests the steps that it goes through.** If the service that's down is one that it skips, as publishing may be, the workers pass it and good episodes are set aside, about as fast as without a canary. Have it use every service that it safely can.
- **A bad canary suspends healthy workers,** each at its first stall or crash, and in the end looks like an outage. Restart with a good one, or with none.
- **An outage that ends before the canary has failed goes unnoticed.** The stalls that it caused are then confirmed, and count like any others. They can set an episode aside, or [retire a healthy worker](#when-healthy-workers-are-retired).

## Writing a worker
It's started as `PROGRAM NAME FOLDER`, and prints these lines on standard output, flushing each one. demo/worker.py is an example.

| Line | Meaning |
|-|-|
| `ready` | It has warmed up, and wants an episode. It then reads a line of standard input, which names a file in FOLDER. |
| `progress STAGE POSITION LENGTH EPISODE` | STAGE is one word. POSITION and the episode's LENGTH are in seconds of sound, such as 12.5. A LENGTH under a millisecond, such as 0, means that it's unknown. |
| `pause SECONDS EPISODE` | It's about to wait, and needs SECONDS longer for its next advance or `done`. |
| `done EPISODE` | It has finished, and will say `ready` again. |

A header may understate the length, so a stage's end is twice the LENGTH in the report, or twice `--max-length` if that's less. A position beyond all that the stage has reported is an advance, unless the stage has already reported one at or past that end. That's how an encoder that loops is found.

An unknown length counts as `--max-length` for the stage's end and the allowed wait, and a stall's record gives it as reported. A finished episode teaches by the last known length that an advance gave, and teaches nothing if there was none. With a negative length, the line is ordinary output.

A new stage name is progress too, up to 100 in an episode, and no stage is ever forgotten. So a worker should use the same stage names for every episode. It should keep its own files out of FOLDER, where any file whose name doesn't begin with a dot is taken for an episode.

Every stage is learned by the episode's last known length, so each should give the length of the whole episode. A last stage that gives that of a short clip makes the others look far slower than they are, which hides their stalls.

A worker shouldn't exit between episodes, even with 0, since any exit is a crash. After `ready` it can be charged with an episode that it never read, and retired for that. One that exits after each `done` only ever gets the canary, if there is one. To start afresh each time, have it run each episode in a child process.

A name that begins with `.canary-` is the canary, and no real episode's name begins with a dot. The worker's name and the file's ending follow, as in `.canary-ann.wav`. The worker should take it through as many of the usual steps as it can, and report them as usual, **but not publish it.**

On SIGUSR1 it should print diagnostics and carry on. One that doesn't handle that signal dies of it, and loses its last chance to advance. SIGINT then goes to its whole process group, and SIGKILL to all of its descendants. If it can't process an episode, it should exit. An interrupted episode is begun again, so the work has to be safe to repeat.

### Announcing a pause
A worker that knows how long it will wait, as when a publishing service tells it to come back in a minute and a half, prints `pause 90 1.wav` first. The watchdog logs `ann: pausing on 1.wav`, and writes no record. That works before an episode's first report, and on the canary too.

- **The number** is written as a position is, such as 90 or 2.5, and more than an hour counts as an hour. With a negative or unreadable number, or no episode, the line is ordinary output.
- **The extra time** is added to the allowed wait, which still runs from the last advance. The next advance ends it, and none is carried over to another episode or a replacement. A worker that overstays is stopped in the usual way, and the `allowed_wait` in a stall's record includes the extra time.
- **Pauses don't add up.** Until the next advance the longest one counts, and one that's no longer than an earlier one isn't logged. So a worker that's told to wait for another 90 seconds should announce the total, 180.
- **The line is ignored** if it's about another episode, if the worker holds none, or while it's being asked for diagnostics or stopped.
- **A finished episode teaches the same** whether or not its pauses were announced. So if most episodes pause in a stage, its allowed wait grows, and a real stall there takes longer to find. That counts toward the stage's speed, which `--first-wait` doesn't limit: after three 30-second trailers that each paused for 5 minutes, an hour-long episode is allowed 40 hours. Report a stage of its own just before such a pause, so that the other stages aren't affected.
- **The allowed wait can shrink during a pause,** as other episodes finish and teach its stage. So announce the whole time that's needed, and don't count on more than `--min-wait` beside it.

## Other limits
- **A watchdog that's held up can stop a healthy worker.** If it's frozen, or its log is a pipe that nobody reads, a worker that prints more than its own pipe holds is blocked too, and its wait keeps running. It may then be stopped and blamed. Send the log to a file or a logger that keeps up, and announce a pause before printing much.
- **During a backlog, the inbox isn't taken by name.** It's only listed again once the last listing has been handed out, so a new or renamed upload goes after those. To bring one forward, move it to working/, or restart the watchdog.
- **Mending an episode in working/ gets those who stalled on it blamed,** once another worker finishes it. Remove it, and upload the mended one under another name.
- **A folder in done/ or set-aside/ that has an episode's name ends the watchdog** when that episode is to be moved there, and ends each restart too. Move the folder away.
- **A stall's `allowed_wait` is worked out once the worker has ended.** If other episodes finished while it was being stopped, that may not be the wait that ran out, and can be more than `since_advance`. The log shows when it was asked for diagnostics.
- **A line of standard output that's unfinished at SIGUSR1 is recorded under `diagnostics`,** joined to the answer, and not under `recent_output`. End each line, or print such text on standard error.

## What's proved
These are about the watchdog's own decisions and calls. They take the workers' lines as parsed, the options as passed on, and the system's answers as true. It's only tested that each stall and verdict gets its incident record, and that a run begins by going over the stalls that earlier runs left. The limits above still apply.

A worker is *in service* unless it's retired. Once it has ended, it's *released* when it gives up its episode and may be replaced.

**Progress**
- A position that a stage has already reached never counts as progress, whatever was reported in between. It doesn't extend the wait or call off a stop, and nor does `ready` or a line about another episode. Until the interrupt, any new position restarts the wait, in up to 100 stages of an episode, unless its stage had already reached twice a known length in that report, or twice `--max-length`. Once a stage has reached twice `--max-length`, no length makes it advance again.
- A worker in service that holds an episode is asked for diagnostics exactly when its allowed wait has passed. Unless it then advances or finishes, it's interrupted exactly when the time for them has passed. That time, like the wait for a new process's `ready`, runs from when it was asked or started, however late that was.
- A pause that a worker announces for its episode adds exactly that much to its wait, if the line is read before the worker is asked for diagnostics. Of several, the longest counts. It never adds more than an hour, and isn't progress. Any other `pause` changes nothing.
- Nothing else gives extra time. It lasts until the next advance or `done`, and each try at an episode begins with none. A stall's record includes it in the allowed wait. The rest of that figure is worked out once the worker has ended, so it may not be the wait that ran out.
- After the interrupt, nothing that a worker says calls off the stop. A retired worker is stopped at its next round, and a released one that's in service is due to start again within a minute.
- A worker that keeps failing on real episodes waits at least the usual restart delay, however often it finishes the canary. In a run, only finishing a real episode takes back a failure that came while it didn't owe the canary. The exact delay is only tested.
- Each round of the loop takes all that was read, and then looks at every worker's deadline. That each line, finish and exit is passed on, that a first wait is begun only once, and that the rounds come on time are only tested. A wait keeps running while the watchdog is held up, even if the worker is blocked because its output isn't being read.
- A worker's process has no time limit of its own. The loop begins a stop, set to SIGINT and then `--kill-wait`, only for that interrupt or a retirement. Which signals then reach the process, and that it gets no others, is only tested.

**The allowed wait, before any announced pause is added**

It goes by what has been learned so far, so it can change while a worker is waiting.

- It's never under `--min-wait`. It's `--first-wait` before an episode's first report, and in a stage that fewer than three episodes have had.
- An episode that's longer than `--max-length`, or whose length is unknown, gets just the wait that one of that length would. That a shorter one gets no more is only tested.
- Once a stage and its pauses are learned, a minority of odd episodes can't hide a stuck worker or stop a healthy one. If most of its remembered episodes kept within some time per minute, gap between reports and pause, the wait is no longer than "How long it waits" gives for those three figures. If at least half reached all three, it's no shorter, up to 31 years. Measuring an episode's speed and gaps is only tested.
- A worker is left alone through a pause if the stage's remembered longest pauses are all at least as long, in an episode of any length, given a slack above 1 and a `--first-wait` above the pause.
- Only a stage's speed can raise the wait above `--first-wait`. But the time spent in a pause, announced or not, counts toward that speed. So long pauses in most episodes can raise it far higher.
- A finished episode yields each stage's longest pause, with the last known length that an advance gave, or nothing if there was none. Learning it drops only the oldest of twenty. That the loop passes it on, and that it's read back after a restart, is only tested.

**Verdicts**
- When a worker in service ends stuck, or crashes with an episode, that's a stall. It can only count against the episode that the worker held, and not if the worker owes the canary. That it does count otherwise, and is kept until a verdict, is only tested.
- Without a canary, a stall sets its episode aside exactly when the episode then has stalls from the required number of different workers. Otherwise only a finished canary or the start of a run can set one aside, and that takes as many stalls.
- When a worker in service finishes an episode, every other worker whose stall on it still counts is blamed. Blame retires a worker only then, and only with the required number of unexpired stalls against it. Nothing else decides to retire one, apart from the reading of retired/. Carrying out a retirement, reinstating a worker and dropping the stalls of a removed episode are only tested.
- retired/ is read anew before each exit or finish is judged, and before a run judges the stalls that it began with. No name that's in it then has a stall that counts, whether or not the run has that worker. Its exit counts against no episode, and its finish blames nobody.

**The canary**
- With a canary, a stall alone never sets an episode aside. That takes confirmed stalls from the required number of different workers, and a finished canary sets aside every episode that then has them. A stall is confirmed by nothing but its own worker's finishing the canary.
- A worker that ends owes the canary, unless it was stopped for a retirement or a shutdown. Only finishing the canary, or a run without one, lets it off.
- A worker is suspended exactly when it fails while it already owes the canary. That second failure counts against no episode, and the suspension drops its unconfirmed stalls and no others.
- A run with a canary begins with every unconfirmed stall's worker owing it, and a run without one with nobody owing it.
- A worker that owes the canary is given only a name that begins with `.canary-`, and a hand-out doesn't leave it idle if it's in service. Finishing such a name teaches nothing, blames nobody, sends nothing to done/ and doesn't change who is doing badly. What the copy holds is only tested.
- A check for an outage begins one exactly when there are workers in service and all are suspended. Finishing the canary or an episode ends it. When it checks, which workers it takes to be in service, and the canary's four kinds of record are only tested.
- Over a whole run, it's only tested that no failure comes between a stall and its confirmation, and that an outage counts against nothing and work then resumes.

**Handing out**
- No episode is given to a worker while another holds it. A worker holds one until it finishes it, or has ended and been released. For a copy of the canary, that's checked on every call.
- A worker in service may take any begun episode that's free, once it doesn't owe the canary, unless its own stall on it still counts, or it's a retry that's kept for a worker that's doing well. Nobody may take one that has the required number of stalls. With fewer, some worker may always take it, if any in service hasn't stalled on it. That the hand-out keeps to these restrictions is only tested.
- A worker is doing badly once a round finds that it has ended, unless it was being stopped for a retirement, and until it finishes an episode. No verdict or retirement changes that, and each round that changes it saves it. Who may take a free episode depends only on that, the saved stalls, who owes the canary, the options and who is in service.
- After a hand-out, no worker is idle beside a begun episode that it may take. Only a name that has been seen to be a plain file is moved in from the inbox. The rest of the inbox's handling, and the order of the episodes, are only tested.

**Child processes**
- A worker that has ended is released only after a sweep for *strays*, which are processes that have outlived their worker's tracker, and only if each one found is known to be another worker's. That's known only if this worker had no process when the stray was found, or its tracker was seen still running afterwards. Each such check forgets the strays that have gone.
- A sweep leaves out no stray that the system lists, and sends SIGKILL to each running one. It spares just the children that the watchdog had before it started any worker. That a tracker finds and ends its worker's processes is only tested.

**Saving**
- Loading state.json only succeeds once every pending verdict and record has been carried out, however many there are. It keeps the file's speeds, stalls, confirmations, blame, who is doing badly, who owes the canary or is suspended, and any outage. It never gives a count of incidents that's negative or near overflowing.
- A verdict or an incident record is saved in state.json before it's carried out, and stays there until that has succeeded. No round ends with one unsaved, or with an unsaved change to who owes the canary, who is suspended or an outage. Which files that writes, and recovery after a crash, are only tested.

## What's only tested
- With real processes (test/): the signals, and that a worker's children are gone before its replacement starts. That includes children that ignore signals or leave the session, and a watchdog that's killed and started again. Also a frozen watchdog, a full log pipe, a logger that the launcher started, floods of output, a backlog through 64 workers, workers that pause beside one that floods it with announcements, and an outage in which workers hang, crash and spoil their copies of the canary.
- On a simulated machine: generated mixes of good and bad episodes, a child process that can't be killed, and a slow disk. That no episode, verdict or record is lost or repeated through kills, power failures and disk errors, even if the power fails after the next run has recovered.
- With a canary: the restart delays over generated runs of finishes and crashes, generated outages and restarts, and that no suspension, outage or confirmation is lost or repeated through stops, kills and power failures.
- That who may take a retry is the same after a stop, a kill or a power failure, and that a shutdown counts against no worker.
- That a worker which goes as it went before is never suspected, over whole runs of generated reports and pauses. That pauses outlast a restart, and that a folder which has none learns them.
- That a retirement just before a crash, a stall, a finish or a finished canary keeps that worker out of the verdict, over whole runs.
- That an unknown length changes nothing else that an episode teaches.
- That an announced pause is logged, writes no record and changes nothing that an episode teaches.
- Reading the workers' lines, what a record keeps of their output, and that each option takes effect.

## What's checked at run time
A wrong option, a canary that can't be read or a damaged state.json is refused at the start. Indexes, arithmetic and the order of a worker's phases have guards, so a bug there ends the watchdog with a panic. It isn't proved never to panic.
