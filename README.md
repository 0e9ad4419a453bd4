# takeover

A work-sharing runtime for a simulated chip with fast and slow cores. An idle worker steals queued
work. If there's none that it may run, it asks a slower worker to hand over its running task at the
next checkpoint ("mugging"). Each core is a real thread, and the command shows whether takeovers
shorten the run.

## Running it

Build it with `stet build`. FILE may be `-` for standard input.

| Command | What it does |
|-|-|
| `compare FILE [--timeline] [--log] [--fast-start]` | Runs the workload on threads, without takeovers and with them. The times are the same on every run. |
| `sweep FILE [COST...] [--fast-start]` | Tabulates finishing times by the chip's transfer cost. With no costs, it goes up until nobody asks. It skips the threads and the work, so it suits huge tasks. |
| `race FILE [--rounds N] [--fast-start]` | Lets the threads ignore simulated time, to try the handshake in whatever order they arrive. It reports counts, which vary, and no times. |
| `check FILE` | Checks a workload without running it. |

    $ tmp/main compare examples/frame.txt --timeline --log
    Stealing only
    big0     |=|sky=.
    big1      .|water=====
    little0   .|audio=
    little1   .|crowd===========================|blend=========|encode===============

    With takeovers
    big0     |=|sky=??>|#####|===|=====
    big1      .|water=====
    little0   .|audio=
    little1   .|crowd=.

    |name== working   ? waiting for an answer   > fetching a task   ## taken over   . mostly idle

    asked  thief  victim   task   saving  cost  answered  answer
    2,000  big0   little0  audio   7,500   200     2,320  already finished
    2,320  big0   little1  crowd   5,250   200     2,520  moved after 2,000 units

                    finish  slow tail  steals  requests  takeovers
    stealing only   19,520     16,000       3         0          0
    with takeovers   6,970          0       3         2          1

    With takeovers it finishes 12,550 ticks sooner (-64.3%).

In a timeline, each of the 72 columns stands for exactly 1/72 of the longer run. A core is *busy*
while it works, waits for an answer or fetches a task. Its column is blank if it was never busy in
that time, and `.` if it was busy for less than half. Otherwise it shows whichever of the three took
longest in total, with ties going to working, then waiting. So a solid column may be half idle. A
working column belongs to the *stint* (a task's time on one core) that worked longest in it, the
earliest on a tie. A stint's
columns begin with `|` and the task's name, as far as there's room.

The *slow tail* is how long slower cores kept working after the fastest ones had done their last
work. It leaves out every core that may run none of the workload's tasks, and goes by the fastest of
the rest. A core that may run even one task counts, whether or not it gets any work. With no tasks,
the tail is 0.

Part of the gain from takeovers comes from where tasks start: one that becomes ready starts on the
core that finished its last predecessor, if it may, even if that's slow and a fast one is idle.
Above, that's why stealing alone runs `blend` and `encode` on little1.

Many runtimes would wake the fast core. To compare with one of those, add `--fast-start`, which
applies to all of a command's runs, with takeovers or without:

    $ tmp/main compare examples/frame.txt --fast-start
                    finish  slow tail  steals  requests  takeovers
    stealing only   12,040          0       4         0          0
    with takeovers   6,970          0       3         2          1

    With takeovers it finishes 5,070 ticks sooner (-42.1%).

When a task ends, those that it makes ready are then taken in the file's order. Each starts at once
on the highest-ranked idle core that may run it and is faster than the one that finished, or else is
queued as usual. A core that's waiting for an answer isn't idle, and tasks that come after nothing
are dealt as usual. Such a *fast start* costs `steal` ticks, and is counted and drawn as a steal, so
`--log` doesn't list it. "Faster" goes by the `core` lines, and nothing tests whether the start
pays. So with a high `steal`, or a task that's no quicker on the fast core, it can lengthen a run.

`sweep` shows how the gain depends on the transfer cost:

    $ tmp/main sweep examples/frame.txt 0 1000 5000 6000
    transfer cost  finish  change  requests  takeovers
                0   6,770  -65.3%         2          1
            1,000   7,770  -60.2%         2          1
            5,000  11,770  -39.7%         2          1
            6,000  19,520      0%         1          0

    Stealing alone takes 19,520 ticks.

It exits with 1 for a mistake in the workload, 2 for a bad argument or a file that can't be read,
and 3 if output couldn't be written. Ctrl-C or a closed pipe ends it by the signal, with no report.

## Workloads

Each line is one of these, and `#` begins a comment. Lines may end with LF, CR LF or CR, in any
mixture. Times are in ticks, and all numbers are whole.

    core NAME speed=N [count=N]
    cost [steal=N] [transfer=N]
    task NAME units=N checkpoint=N [estimate=N] [state=N] [after=NAME,NAME] [on=KIND,KIND] [speeds=KIND:N,KIND:N]

| Field | Meaning |
|-|-|
| `speed` | Units of work per tick, up to 10^9. For a ratio of 2.5, use 5 and 2. |
| `count` | Makes several cores, named NAME0, NAME1 and so on. A chip has at most 256. |
| `steal` | Ticks to take a queued task from another core, or for a fast start. The default is 0. |
| `transfer` | Ticks to move a running task. The default is 0. |
| `units` | The task's work. This and the other amounts go up to 10^15. |
| `checkpoint` | The task can be handed over after each multiple of this many units. |
| `estimate` | How many units other workers believe it has. The default is the truth. |
| `state` | Ticks that moving this task adds to `transfer`. The default is 0. |
| `after` | The tasks that have to finish first. They may be anywhere in the file. |
| `on` | The kinds of core that may run the task. The default is all. |
| `speeds` | The task's own units per tick on those kinds, from 1 to 10^9, above or below the core's. On other kinds it has the core's speed. A speed for a kind that `on` leaves out is unused. |

A core's *kind* is the NAME on its `core` line, so `big` covers big0 and big1. Lines with the same
NAME make one kind, and may be anywhere in the file. An unknown kind, or one that's named twice in a
field, is a mistake. [examples/camera.txt](examples/camera.txt) uses both fields.

If `left` is the task's estimate less the units done by its next checkpoint, a takeover's estimated
saving is `left / slow speed - left / fast speed`, rounded down, with the task's own speeds on the two
cores. It's requested only by a core that may run the task, and only if the saving is more than
`transfer + state`. A takeover can still lengthen the whole run, as when the fast core is busy
with it while a longer task becomes ready. And a thief never withdraws a request, even if work is
queued meanwhile, so with far-apart checkpoints its wait can lengthen a run too.

Rank, the slow tail and which core is "faster" go by the `core` lines alone. So a slower or equal
core never asks, even for a task that would run faster on it, and the command won't show what such a
move could gain. Nor do `speeds` affect where a task is queued, who steals it or where it gets a
fast start. To keep a task on the cores that suit it, use `on`.

A task is *late* once the last checkpoint that it has reached lies beyond its estimate. Its
*overrun* is the units done at that checkpoint, on all cores together, less its estimate. For a late
task, `left` is its overrun, and the saving follows as above. So a task that was estimated at 1,000
units and has reached a checkpoint at 1,500 is presumed to have 500 left at its next one. The
overrun grows at each checkpoint, so a move can begin to pay later on, and the task may move again
to a still faster core.

That's only a guess, since a thief can't see where a task really ends. Moving a late task that's
nearly done may make it finish later. It never does if the task really has at least `left` units
left.

[NOTES.md](NOTES.md) has the scheduler's smaller rules.

On threads, a unit takes about a nanosecond of real work, and a task takes some 10 to 40
microseconds in each run for waking its thread. So on four CPUs, `compare` takes a few seconds for
100,000 short tasks and up to a minute for a million. While little work is queued, each task that
ends can also wake every slower core that has a task worth taking, which on 256 cores costs
`compare` a millisecond or more a task. 256 threads also need a `ulimit -n` of about 520. With only
one CPU, a `race` of short tasks may make no requests. Whenever no round makes one, the report says
that the handshake wasn't tried, and the exit code is still 0.

The time that `sweep` takes goes by the number of tasks and requests, and not by the tasks' sizes.
These times were measured. One cost includes reading the file and the run that only steals.

| Workload | One cost | The whole table |
|-|-|-|
| A million short tasks on 8 cores | 1 s | 5 s |
| 200,000 tasks on four kinds of 64 cores, in 512 chains, or unlinked with a tiny one among them | 0.4 s | 5 s |
| The same tasks in rounds of 300 that fork and join, with 109,000 requests at cost 0 | 1 s | 16 s |
| 2,000 tasks on 256 speeds, and a small one for each core, pinned or not | 0.02 s | 0.1 s |
| 2,000 huge late tasks that each name dozens of 256 kinds | 0.1 s | 2 s |

Two sorts of workload are still slow.

- Those with very many requests, since on 256 cores each takes about 4 microseconds. Tasks that fork
  and join on 256 speeds move many times if half of them are late, so that 50,000 make 1.25 million
  requests and take 5 seconds at cost 0.
- Those in which most tasks have `on`, on a chip with hundreds of kinds of which many are idle. With
  256 kinds and 200,000 tasks in 128 chains, one cost takes 2 seconds if each task names one kind, 8
  if it names two, and 11 if it names twenty.

## What's proved

The proofs are about the scheduler (src/scheduler.stet and the modules that it uses), which tells
each core what to do next. A *step* is one such turn for one core. They cover every workload that's
accepted, with `--fast-start` or without. The finishing times that are printed are only partly
proved: how long a task's work takes is, but the tick at which it begins is only tested.

These hold in whatever order the cores take their steps, and so for `race` too.

- No unit is given out twice, and a task only counts as finished once all its units were given out.
  A step tells its thread to do exactly the units that it gave out. `sweep` does no work, so it may
  take back units that a core hasn't done yet, and those no longer count as given out.
- A task that has started and not finished is on exactly one core, and only stops at a checkpoint or
  its end.
- No task starts before the tasks that it comes after have finished.
- A task is only ever queued on, held by or asked for by a core that may run it.
- Every request, for a late task too, comes from a faster core, with an estimated saving above the
  transfer cost at the task's own speeds. A task only moves to the core that asked for it.
- Every task that's ready and hasn't started is queued, and no core asks while one that it may run
  is queued.
- A fast start is only made in a run that allows them, for a task that came after the one that has
  just finished. It goes to a faster core that had no task, and costs `steal` ticks.
- In such a run, a faster core that may run a newly ready task is only left idle if that task has
  started on a higher-ranked core. Which of several tasks gets which core is only tested.
- A task whose estimate is at least its units is never judged to be late.
- A thief only waits for a running core that has its request. When that core stops, the thief gets
  the task, or if the task has finished, both are free for other work.
- Until every task has finished, some core can take a step, and each step brings the end closer. So
  every run of `sweep` ends with all its tasks finished. So does a run on threads, provided that each
  thread is woken for its steps, which is only tested.
- No step panics or overflows the clock.
- In a race, a task stops to look for a request at each checkpoint where a takeover would pay, and a
  thief waits no longer than the next checkpoint.

These hold in simulated order, which `compare` and `sweep` use.

- Each stint of a task on a core takes the units done there divided by its speed there, rounded up.
  Every stint is recorded as it ends, and the finishing time is the latest of those ends. In a run of
  `sweep`, a task's stints add up to all of its units.
- A takeover never makes its task finish later than it would have on the core that it left, unless
  the task had fewer units left than the thief presumed. Other tasks may still finish later.
- The clock never moves on while an idle core could start a queued task or ask for a takeover that
  pays, even one that has only just begun to pay because a late task's overrun grew.
- To save time, a core doesn't stop at checkpoints at which nobody could be asking. That never hides
  a takeover that pays, and never makes a thief wait past the next checkpoint. `sweep` skips more of
  them than threads can (src/forecast.stet), and this is proved for both.

Two things are proved outside the scheduler.

- A workload with no other mistake is refused if, and only if, it has a cycle or could fill more than
  half of a 64-bit clock. Each task counts for its units, plus the larger of its units and its
  estimate, plus one steal, plus a tick for each core (src/workload.stet).
- `compare` asks for two runs on threads in simulated order, one without takeovers and one with them,
  and reports on those. `race` asks for one racing run with takeovers for each round, and its totals
  are the sums over them. Both ask for fast starts in every run if `--fast-start` is given, and
  otherwise in none (src/main.stet). That each run is then made as it was asked for is only tested.
  So is that `sweep` uses the costs and the option that it's given.

## What's checked at run time

- Every run on threads checks that each task ends with the checksum of an uninterrupted run, so that
  the units which were given out were really done, once each and in order. The proofs stop at giving
  them out. A test shows that one wrong checksum stops the run.
- The proofs rely on the cores being ranked fastest first, the numbers being in range, `after`
  naming tasks that exist, and each task having a core that may run it. The parser sees to that, and
  it's checked again as the workload is built.

## What's only tested

- When and where each unit is done, the order of the queues, where a task is dealt, which one is
  stolen, the choice of victim, the figures that `--log` gives for a request, the count of steals
  and the slow tail are tested against a plain model that goes a unit at a time (src/model.tests),
  on up to 40 cores and with small numbers.
- That skipping checkpoints gives exactly the run that stopping at each one would is tested on up to
  256 cores, with numbers near their limits, for threads and for `sweep`. So is that enough of them
  are skipped. On average, a thread stops at most once for each time that a task starts, moves, ends
  or is asked for, and `sweep` takes at most two steps for each task and four for each request.
- That `sweep` is quick is tested on the built program, with chains, forks and wavefronts of tiny,
  huge, late and pinned tasks (test/speed.sh).
- That the rule for late tasks changes no time where no estimate is too low is tested against times
  that were recorded without the rule. That `race` moves late tasks is tested on real threads.
- That workloads without `on` and `speeds` run as they did before those existed is tested against
  recorded runs. So is that `--fast-start` changes nothing unless it's given.
- That each core has a real thread is tested on the built program, on Linux.
- That waiting threads are woken is tested in simulated orders and on real threads. So is that
  `compare` always gives the same times, which are those that `sweep` predicts, with `--fast-start`
  too.
- That adding a core which may run none of the tasks changes no figure is tested at every rank of
  generated chips.
- Each column of a timeline is tested against a count of what its core did in it, moment by moment.
- Reading workloads, including which cores a kind covers, which task of a cycle is named, the costs
  that `sweep` tries and printing reports are only tested.
