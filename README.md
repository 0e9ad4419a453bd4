# takeover

On a chip with fast and slow cores, a run often ends with a slow core still at work while the fast
ones sit idle. This command tells you whether it would pay to move that running task to a fast core.

You describe the chip and a graph of tasks. Each simulated core gets a real thread. An idle core
first steals queued work. If there's none that it may run, it becomes a *thief*, and asks a slower
*victim* to hand over its task at the next checkpoint. That's a *takeover*, also known as mugging.

## A first run

Build the program with `stet build`. This workload has two fast cores, two slow ones and seven
tasks.

    $ cat examples/frame.txt
    # One video frame, on two fast cores and two slow ones.
    core big speed=4 count=2
    core little speed=1 count=2
    cost steal=20 transfer=200

    task parse  units=2000  checkpoint=500
    task sky    units=6000  checkpoint=500  after=parse
    task crowd  units=9000  checkpoint=500  after=parse
    task audio  units=1800  checkpoint=2000 after=parse estimate=12000  # shorter than expected
    task water  units=12000 checkpoint=500  after=parse state=100
    task blend  units=4000  checkpoint=500  after=sky,crowd,water
    task encode units=6000  checkpoint=500  after=blend,audio

`compare` runs it twice, first with stealing alone and then with takeovers too.

    $ tmp/main compare examples/frame.txt
                    finish  slow tail  steals  requests  takeovers
    stealing only   19,520     16,000       3         0          0
    with takeovers   6,970          0       3         2          1

    With takeovers it finishes 12,550 ticks sooner (-64.3%).

Times are in simulated ticks. The *slow tail* is how long slower cores kept working after the
fastest ones had done their last work. To see what happened, add a timeline and a log of the
requests.

    $ tmp/main compare examples/frame.txt --timeline --log
    Stealing only
    big0     |=|sky=.
    big1      .|water=====
    little0   .|audio=
    little1   .|crowd===========================|blend=========|encode===============

    With takeovers
    big0     |=|sky=??>|#####|===|=====
    big1      .|water=====
    little0   .|audio=
    little1   .|crowd=.

    |name== working   ? waiting for an answer   > fetching a task   ## taken over   . mostly idle

    asked  thief  victim   task   saving  cost  answered  answer
    2,000  big0   little0  audio   7,500   200     2,320  already finished
    2,320  big0   little1  crowd   5,250   200     2,520  moved after 2,000 units

                    finish  slow tail  steals  requests  takeovers
    stealing only   19,520     16,000       3         0          0
    with takeovers   6,970          0       3         2          1

    With takeovers it finishes 12,550 ticks sooner (-64.3%).

Here big0 asked for `audio`, which ended before its first checkpoint, and then took over `crowd`.
`sweep` shows how cheap a transfer has to be for that to pay.

    $ tmp/main sweep examples/frame.txt 0 1000 5000 6000
    transfer cost  finish  change  requests  takeovers
                0   6,770  -65.3%         2          1
            1,000   7,770  -60.2%         2          1
            5,000  11,770  -39.7%         2          1
            6,000  19,520      0%         1          0

    Stealing alone takes 19,520 ticks.

## Commands

| Command | What it does |
|-|-|
| `compare FILE [--timeline] [--log] [--fast-start]` | Runs the workload without takeovers and with them. The threads work side by side but take their turns in simulated order, so the times are the same on every run and machine. |
| `sweep FILE [COST...] [--fast-start]` | Tabulates finishing times by transfer cost. With no costs, it goes up until nobody asks. It skips the threads and the work, so it suits huge tasks. |
| `race FILE [--rounds N] [--fast-start]` | Lets the threads ignore simulated time, to try the handshake in whatever order they arrive. It reports counts, which vary, and no times. If no round makes a request, it says that the handshake wasn't tried, and still exits with 0. |
| `check FILE` | Checks a workload without running it. |

FILE may be `-` for standard input. The exit code is 1 for a mistake in the workload, 2 for a bad
argument or a file that can't be read, and 3 if output couldn't be written. Ctrl-C or a closed pipe
ends the program by the signal, with no report.

## Writing a workload

Each line is one of these, and `#` begins a comment. A task may name tasks and cores of later lines.
Lines may end with LF, CR LF or CR, in any mixture. All numbers are whole.

    core NAME speed=N [count=N]
    cost [steal=N] [transfer=N]
    task NAME units=N checkpoint=N [estimate=N] [state=N] [after=NAME,NAME] [on=KIND,KIND] [speeds=KIND:N,KIND:N]

| Field | Meaning |
|-|-|
| `speed` | Units of work per tick. For a ratio of 2.5, use 5 and 2. |
| `count` | Makes several cores, named NAME0, NAME1 and so on. |
| `steal` | Ticks to take a queued task from another core, or for a fast start. The default is 0. |
| `transfer` | Ticks to move a running task. The default is 0. |
| `units` | The task's work. |
| `checkpoint` | The task can be handed over after each multiple of this many units. |
| `estimate` | How many units other cores believe that it has. The default is the truth. |
| `state` | Ticks that moving this task adds to `transfer`. The default is 0. |
| `after` | The tasks that have to finish first. They can't form a cycle. |
| `on` | The kinds of core that may run the task. The default is all. |
| `speeds` | The task's own speed on those kinds, above or below the core's. On other kinds it has the core's speed. A speed for a kind that `on` leaves out is unused. |

A core's *kind* is the NAME on its `core` line, so `big` covers big0 and big1, and lines with the
same NAME make one kind. An unknown kind, or one that's named twice in a field, is a mistake. A task
with `on` or `speeds` is called *choosy*, and [examples/camera.txt](examples/camera.txt) has
several.

## The finer rules

[NOTES.md](NOTES.md) has the rules that must always hold, and the details of queues and ties.

### When a core asks

Let `left` be the task's estimate, less the units done by its next checkpoint. The estimated saving
is `left / slow speed - left / fast speed`, rounded down, with the task's own speeds on the two
cores. A faster core that may run the task asks for it only if that's more than `transfer + state`.

A task is *late* once the last checkpoint that it has reached lies beyond its estimate. Then `left`
is its *overrun*: the units done at that checkpoint, on all cores together, less its estimate. So a
task that was estimated at 1,000 units and has reached a checkpoint at 1,500 is presumed to have 500
left at its next one. The overrun grows at each checkpoint, so a move can begin to pay later on, and
the task may move again to a still faster core.

A takeover can lengthen a run. A late task that's nearly done may finish later for moving. The fast
core may be busy with its new task when a longer one becomes ready. And a thief never withdraws a
request, even if work is queued while it waits for a distant checkpoint.

Cores are ranked fastest first, and "faster" always goes by the `core` lines alone. So a slower or
equal core never asks, even for a task that would run faster on it, and the command won't show what
such a move could gain. Nor do `speeds` affect where a task is queued, who steals it or where it
gets a fast start. To keep a task on the cores that suit it, use `on`.

### Fast starts

A task that becomes ready normally starts on the core that finished its last predecessor, if it may,
even if that's slow and a fast one is idle. That's why stealing alone runs `blend` and `encode` on
little1 above. Many runtimes would wake the fast core. To compare with one of those, add
`--fast-start`, which applies to all of a command's runs.

    $ tmp/main compare examples/frame.txt --fast-start
                    finish  slow tail  steals  requests  takeovers
    stealing only   12,040          0       4         0          0
    with takeovers   6,970          0       3         2          1

    With takeovers it finishes 5,070 ticks sooner (-42.1%).

When a task ends, those that it makes ready are then taken in the file's order. Each starts at once
on the highest-ranked idle core that may run it and is faster than the one that finished, or else is
queued as usual. Tasks that come after nothing get no fast start. A fast start costs `steal` ticks,
and is counted and drawn as a steal, so `--log` doesn't list it. Nothing tests whether it pays, so
with a high `steal`, or a task that's no quicker on the fast core, it can lengthen a run.

### Reading a report

The slow tail leaves out every core that may run none of the tasks, and goes by the fastest `core`
line among the rest, whether or not that gets any work. With no tasks, it's 0.

Each of a timeline's 72 columns stands for exactly 1/72 of the longer run. A core is *busy* while it
works, waits for an answer or fetches a task. Its column is blank if it was never busy in that time,
and `.` if it was busy for less than half, so a solid column may be half idle. Otherwise it shows
whichever of the three took longest in total, with ties going to working, then waiting.

A *stint* is a task's time on one core. A working column belongs to the stint that worked longest in
it, the earliest on a tie. A stint's columns begin with `|` and the task's name, as far as there's
room.

## Limits and measured times

A chip has at most 256 cores. Speeds go from 1 to 10^9, and units and costs up to 10^15. A workload
is refused if at worst it could fill more than half of a 64-bit clock. For that, each task counts
for its units, plus the larger of its units and its estimate, plus one steal, plus a tick for each
core.

**`compare` and `race`** really do the work. These times are for four CPUs.

- A unit takes about a nanosecond, and each task takes 10 to 40 microseconds in each run for waking
  its thread. So `compare` takes a few seconds for 100,000 short tasks, and up to a minute for a
  million.
- While little work is queued, each task that ends can also wake every slower core that has a task
  worth taking. On 256 cores, that costs `compare` a millisecond or more a task.
- `race` stops at every checkpoint where a move would pay, so close checkpoints can make one round
  far slower than `compare`. On 256 speeds, with 500 tasks of a million units and `checkpoint=10`,
  `compare` took 2 seconds and one round took about 80.
- With only one CPU, a `race` of short tasks may make no requests.
- 256 threads need a `ulimit -n` of about 520. Too low a limit ends the run with exit code 102, and
  a message that a file descriptor couldn't be created.

**`sweep`** takes a time that goes by the number of tasks and requests, and not by the tasks' sizes.
One cost includes reading the file and the run that only steals.

| Workload | One cost | The whole table |
|-|-|-|
| A million short tasks on 8 cores | 1 s | 5 s |
| 200,000 tasks on four kinds of 64 cores, in 512 chains, or unlinked with a tiny one among them | 0.4 s | 5 s |
| The same tasks in rounds of 300 that fork and join, with 109,000 requests at cost 0 | 1 s | 16 s |
| 2,000 tasks on 256 speeds, and a small one for each core, pinned to it or not | 0.02 s | 0.1 s |
| 2,000 huge late tasks that each name dozens of 256 kinds | 0.1 s | 2 s |

It's slow on two sorts of workload.

- On 256 cores, each request takes about 4 microseconds. Tasks that fork and join on 256 speeds move
  many times if half of them are late, so 50,000 make 1.25 million requests and take 5 seconds at
  cost 0.
- Tasks with `on` are slow if most have it, on a chip with hundreds of kinds of which many are idle.
  With 256 kinds and 200,000 tasks in 128 chains, one cost takes 2 seconds if each task names one
  kind, 8 if it names two, and 11 if it names twenty.

## What's proved

Most of the proofs are about the scheduler, which tells each core what to do next. A *step* is one
such turn for one core. They cover every accepted workload, with `--fast-start` or without. The
finishing times are only partly proved: how long a task's work takes is, but the tick at which it
begins is only tested.

These hold in whatever order the cores take their steps, and so for `race` too.

- No unit is given out twice, and a task only finishes once all its units were given out. A thread
  is told to do exactly those units. `sweep` does no work, so it may take back units that aren't
  done yet.
- A task that has started and not finished is on exactly one core, and only stops at a checkpoint or
  its end. No task starts before those that it comes after have finished.
- A task is only ever queued on, held by or asked for by a core that may run it.
- Every ready task that hasn't started is queued, and no core asks while one that it may run is
  queued.
- Every request, for a late task too, comes from a faster core, with an estimated saving above the
  transfer cost at the task's own speeds. A task whose estimate is at least its units is never
  judged to be late.
- A thief only waits for a running core that has its request. When that core stops, the thief gets
  the task, or if the task has finished, both are free. A task moves in no other way.
- In a race, a task stops at each checkpoint where a takeover would pay, and a thief waits no longer
  than the next checkpoint.
- A fast start is only made with `--fast-start`, for a task that came after the one that has just
  finished. It goes to a faster core that had no task, and costs `steal` ticks. With that option, a
  faster core that may run a newly ready task is only left idle if the task started on a
  higher-ranked one. Which of several tasks gets which core is only tested.
- No step panics or overflows the clock. Until every task has finished, some core can take a step,
  and each step brings the end closer. So every run of `sweep` ends with all its tasks finished. So
  does a run on threads, provided that each is woken for its steps, which is only tested.

These hold in simulated order, which `compare` and `sweep` use.

- A stint's work takes its units divided by the task's speed on that core, rounded up to a whole
  tick. Every stint is recorded as it ends, and the finishing time is the latest of those ends. In
  `sweep`, a task's stints add up to all of its units.
- A takeover never makes its task finish later than it would have on the core that it left, unless
  the task had fewer units left than the thief presumed. Other tasks may still finish later.
- The clock never moves on while an idle core could start a queued task, or ask for a takeover that
  pays.
- To save time, cores skip the checkpoints at which nobody could be asking. On threads and in
  `sweep`, that never hides a takeover that pays, or makes a thief wait past the next checkpoint.

Two things are proved outside the scheduler.

- A workload with no other mistake is refused if, and only if, it has a cycle or is over the limit
  on the clock.
- `compare` asks for two runs on threads in simulated order, without takeovers and with them, and
  reports on those. `race` asks for one racing run with takeovers for each round, and adds up their
  counts. Both ask for fast starts in every run if `--fast-start` is given, and otherwise in none.
  That each run is then made as asked is only tested, as is that `sweep` uses the costs and option
  it's given.

## What's checked at run time

The proofs stop at giving units out. So every run on threads checks that each task ends with the
checksum of an uninterrupted run, which shows that its units were really done, once each and in
order. A test shows that one wrong checksum stops the run.

The proofs also rely on the cores being ranked fastest first, the numbers being in range, `after`
naming tasks that exist, and each task having a core that may run it. The parser sees to that, and
it's checked again as the workload is built.

## What's only tested

- A plain model that goes a unit at a time checks when and where each unit is done, the order of the
  queues, the choice of task to steal and of victim, and the figures in the log and the table. It
  runs on up to 40 cores, with small numbers.
- Skipping checkpoints gives exactly the run that stopping at each one would, on up to 256 cores and
  with numbers near their limits. Enough are skipped, too. On average, a thread stops at most once
  for each time that a task starts, moves, ends or is asked for, and `sweep` takes at most two steps
  for each task and four for each request.
- Waiting threads are woken, in simulated orders and on real threads. `compare` always gives the
  same times, which are those that `sweep` predicts.
- In the built program, each core has a real thread (on Linux), `race` moves late tasks, and `sweep`
  is quick on chains, forks and wavefronts of tiny, huge, late and pinned tasks.
- Workloads that don't use late tasks, choosy tasks or `--fast-start` run as they did in recordings
  from before each of those existed.
- Adding a core that may run none of the tasks changes no figure, at any rank of generated chips.
- Each column of a timeline matches a count of what its core did in it, moment by moment.
- Reading workloads, which cores a kind covers, which task of a cycle is named, the costs that
  `sweep` tries and the printing of reports are only tested. So is that the examples on this page
  run as shown.
