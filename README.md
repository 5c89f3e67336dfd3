# Stalled encoder watchdog
An audio encoder can hang while it goes on printing, and from outside that looks just like a slow one. This watchdog tells the two apart. It runs a podcast host's permanent workers, hands them episodes, and learns how long each stage takes per minute of sound. A worker that stops advancing is asked for diagnostics, interrupted, killed if needed, and replaced.

That's a *stall*, and so is a crash during an episode. The episode then goes to another worker, which shows what was to blame:

- If the episode stalls on enough different workers, it's **set aside**.
- If another worker finishes it, the first one is blamed, and after enough blame it's **retired**.

## Running it
The watchdog runs on Linux, and the demo worker needs Python 3. In this example one episode is corrupt, one is slow and one worker is faulty. Run it from the top of the project, and press Ctrl-C after about 20 seconds.

    stet build
    mkdir -p tmp/show/inbox
    (cd tmp/show/inbox && touch 1.wav 2.wav 3.wav 4.wav 5-corrupt.wav 6-noisy.wav 7.wav 8.wav 9.wav)
    tmp/main --folder tmp/show --run demo/worker.py --worker ann --worker bob --worker faulty \
      --min-wait 1s --first-wait 2s --diagnostics-wait 1s --retire-after 2

It logs what it does on standard error. In tmp/show you'll then find the eight good episodes in done/, 5-corrupt.wav in set-aside/, and a file named faulty in retired/.

| In the folder | What it's for |
|-|-|
| inbox/ | Put episodes here. Copy one in under a name that begins with a dot, and then rename it. |
| working/ | Episodes stay here once they're begun. The next run takes up any that are left. |
| done/ | Finished episodes go here. |
| set-aside/ | Bad episodes go here. Move one back to the inbox to try it afresh. |
| retired/ | Each retired worker has a file here. Remove it to reinstate the worker, or create one to retire it, which stops it within two seconds. |
| incidents/ | There's a numbered JSON record of each `stall`, with its diagnostics, and of each verdict: `episode_set_aside`, `worker_blamed` or `worker_retired`. |
| state.json | This carries what has been learned, and the stalls and blame that still count, over to the next run. |

| Option | Default | What it sets |
|-|-|-|
| `--set-aside-after` | 2 | How many different workers an episode has to stall on, from 2 to the number of workers |
| `--retire-after` | 3 | How many stalls a worker has to be blamed for |
| `--forgive-after` | 24h | How long that blame lasts |
| `--slack` | 4 | How many times a stage's usual time to wait for an advance |
| `--min-wait` | 30s | The shortest wait for an advance |
| `--first-wait` | 10m | The wait for `ready`, for an episode's first report, and in a stage that isn't learned yet |
| `--max-length` | 6h | The longest episode that a wait or a stage allows for, at least 1s |
| `--diagnostics-wait` | 5s | The time between asking for diagnostics and interrupting |
| `--kill-wait` | 10s | The time between interrupting and killing, up to 1m |
| `--canary` | none | A short episode that's known to be good, for [riding out an outage](#riding-out-an-outage) |

### How long it waits
A stage is learned once three finished episodes have had it, from the median of the last twenty. The *allowed wait* for its next advance is then the longest of three times:

- The first is `--min-wait`.
- The second is the slack times what the stage usually takes for the sound between two of its reports, or for a minute of sound if that's more.
- The third is the slack times the stage's usual longest pause, up to `--first-wait`. A pause, such as a warm-up, runs from one of the stage's advances to the next advance or to `done`. It's scaled up for a longer episode, and never down.

### Riding out an outage
When a shared service is down, every worker stalls on everything. To keep that from counting against anything, give `--canary` a short episode that's known to be good.

A worker that stalls or crashes then *owes* the canary, and is given nothing else until it has finished a copy. Finishing it *confirms* the worker's stalls, and only confirmed stalls set an episode aside. A worker that fails again first is *suspended*, and its unconfirmed stalls are dropped. It keeps trying the canary, and is resumed when it finishes it. An outage begins when all the workers in service are suspended, and ends when any worker finishes anything.

Here the demo workers hang for as long as the file `down` exists. Within about 20 seconds the log says `an outage has begun` and `the outage is over`, and all three episodes are in done/.

    mkdir -p tmp/outage/inbox
    touch tmp/tone.wav tmp/outage/down tmp/outage/inbox/1.wav tmp/outage/inbox/2.wav tmp/outage/inbox/3.wav
    (sleep 10; rm tmp/outage/down) &
    tmp/main --folder tmp/outage --run demo/worker.py --worker ann --worker bob --canary tmp/tone.wav \
      --min-wait 1s --first-wait 2s --diagnostics-wait 1s

The canary adds four kinds of record: `worker_suspended`, `worker_resumed`, `outage_began` and `outage_ended`.

## Writing a worker
A worker is started as `PROGRAM NAME FOLDER`, and prints these lines on standard output, flushing each one. demo/worker.py is an example.

| Line | Meaning |
|-|-|
| `ready` | It has warmed up, and wants an episode. It then reads a line of standard input, which names a file in FOLDER. |
| `progress STAGE POSITION LENGTH EPISODE` | STAGE is one word. POSITION and the whole episode's LENGTH are in seconds of sound, such as 12.5. A LENGTH of 0 means that it's unknown. |
| `pause SECONDS EPISODE` | It's about to wait, and needs SECONDS on top of the allowed wait for its next advance or `done`. More than an hour counts as an hour. |
| `done EPISODE` | It has finished, and will say `ready` again. |

A report is an *advance* if it names a new stage, or a position beyond all that its stage has reported. A stage can't advance once it has reached twice the LENGTH, which is how an encoder that loops is found. For that and for the allowed wait, a LENGTH that's unknown or above `--max-length` counts as `--max-length`.

On SIGUSR1 a worker should print diagnostics and carry on. One that doesn't handle that signal dies of it. SIGINT then goes to its whole process group, and SIGKILL to all of its descendants. If it can't process an episode, it should exit. An interrupted episode is begun again, so the work has to be safe to repeat.

A name that begins with `.canary-`, such as `.canary-ann.wav`, is a copy of the canary. The worker should process and report it as usual, **but not publish it.**

## Limits
Many of these get a good episode set aside. Deal with the cause, and then move the episode back to the inbox.

### Workers
- **A worker program inside the watchdog's folder is refused.** Keep it somewhere else.
- **A second pass under the same stage name counts as repeating positions.** Give each pass its own name.
- **No stage is ever forgotten, and up to 100 new names in an episode count as progress.** Names that are made up for each retry hide a stall for that long, and each adds about 70 bytes to state.json. Use the same names for every episode.
- **Every stage is learned by the episode's last known length.** A last stage that gives the length of a short clip hides the other stages' stalls, so always give the whole episode's.
- **Any exit is a crash, even with 0.** A worker that exits between episodes can be retired for ones that it never read, or only ever get the canary. To start afresh each time, run each episode in a child process.
- **A file that a worker leaves in FOLDER is taken for an episode,** unless its name begins with a dot. Write results somewhere else.

### Pauses
- **A pause that earlier episodes didn't have looks like a stall,** and isn't learned if the worker is stopped in it. Announce it, or restart with `--min-wait` above it until ten more episodes have finished. Always keep `--first-wait` above the longest pause that isn't announced.
- **A pause that fewer than half of the episodes have never becomes the usual one.** Announce it, keep `--min-wait` above it, or report a stage of its own just before it.
- **A warm-up that only a new process has can stop all work,** since each replacement is stopped in it too. Warm up before `ready`, or announce a pause on the first episode.
- **Announced pauses don't add up.** The longest counts until the next advance, so a worker that has to wait again should announce the total.
- **Pauses count toward a stage's speed, announced or not,** and `--first-wait` doesn't limit that. After three 30-second trailers that each paused for 5 minutes, an hour-long episode is allowed 40 hours. Give such a pause a stage of its own, so that the others aren't affected.
- **The allowed wait can shrink during a pause,** as other episodes finish. Announce the whole time that's needed, and count on no more than `--min-wait` beside it.

### Lengths
- **A header that gives less than half of the real length can look like a loop.** Mend the header.
- **An episode that's longer than `--max-length` gets no longer a wait,** and past twice that it can look like a loop. Raise the option to your longest real episode.

### Outages
- **Without a canary, an outage sets aside the episodes that are handed out.** Give one if the workers share a service.
- **The canary only tests the steps that it goes through.** It won't notice that publishing is down, so have it use every service that it safely can.
- **An outage that ends before a canary has failed goes unnoticed.** Its stalls can set an episode aside, and two seconds of crashes can retire three healthy workers of four. Raise `--retire-after` if that's common, and watch for `worker_retired` records, since only you can reinstate a worker.
- **A bad canary suspends healthy workers,** and in the end looks like an outage. Restart with a good one, or with none.

### The folder
- **An episode replaces any earlier one of its name in done/ or set-aside/.** Use names that differ between shows.
- **A canary in inbox/ or working/ is refused, and one in done/ or set-aside/ can be replaced.** Use a copy outside the folder.
- **During a backlog, a new or renamed upload goes after those that were already listed.** To bring it forward, move it to working/ or restart the watchdog.
- **Mending an episode in working/ gets those who stalled on it blamed.** Remove it, and upload the mended one under another name.
- **A folder in done/ or set-aside/ ends the watchdog when an episode of its name is due there.** Move the folder away.

### The watchdog itself
- **A worker's children may run on if their tracker is killed along with the watchdog.** The trackers are the `stet-exec` processes. Use a service manager that ends all of a service's processes together, as systemd does.
- **A watchdog that's held up can stop and blame a healthy worker.** If it's frozen, or its log is a pipe that nobody reads, a worker that prints a lot is blocked while its wait keeps running. Send the log to a file or a logger that keeps up, and announce a pause before printing much.
- **A stall's `allowed_wait` is worked out once the worker has ended,** so it may not be the wait that ran out. Look in the log for when the worker was asked for diagnostics.
- **A line of standard output that's unfinished at SIGUSR1 is recorded under `diagnostics`.** End each line, or print such text on standard error.

## What's proved and what's tested
The proofs are about the watchdog's own decisions. They take the workers' lines as parsed, the options as passed on, and the system's answers as true. SPEC.md has three rules:

1. **Repeating a position never counts as progress.** It's proved that a repeat neither extends the wait nor calls off a stop, whatever was reported in between.
2. **An episode is set aside only after stalling on the required number of different workers.** That's proved, and so is that with a canary each of them has then finished it. That no failure came in between is only tested.
3. **A worker's child processes are all gone before its replacement starts.** It's proved that a worker is replaced only after a search for leftover processes has found none that could be its own. That its tracker finds and ends its children is only tested.

These are proved too:

- A worker in service that holds an episode is asked for diagnostics when its allowed wait and any announced pause have passed, and no sooner. It's interrupted only once its time to answer has passed. That the loop looks on time, and which signals arrive, are only tested.
- Once a stage and its pauses are learned, a minority of odd episodes can't push its wait beyond what the others would earn. A length above `--max-length` earns no more than that does. Measuring an episode's speed is only tested.
- The watchdog retires a worker only for enough unexpired stalls on episodes that others finished. Once a worker's file is in retired/, its stalls count against no episode, and a finish of its own blames nobody.
- No two workers hold an episode at once. For a copy of the canary, that's checked on every call.
- A worker that owes the canary is given nothing else, and failing it counts against no episode. That a whole outage counts against nothing, and that work then resumes, is only tested.
- A verdict or a record is saved before it's carried out, and the next run carries out any that are left. That the files survive kills, power failures and disk errors is only tested.

Reading the workers' lines and the options, the order of the episodes, who is handed a retry, the exact restart delays and most of what the records hold are only tested. The watchdog isn't proved never to panic.

`stet prove --list-claims` lists every claim. `stet test --scripts` runs the tests, which include whole runs on a simulated machine in src/scenarios/, and runs with real processes in test/. NOTES.md has the finer rules.
