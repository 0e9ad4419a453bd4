# Reviews

## 2027-01-09, at 0260f54
I found no wrong answer, panic or stuck worker, and one case that's far too slow.

### What I tried
- A model of my own, written from README.md, NOTES.md and the ticket, which stops at every
  checkpoint. It agreed with `sweep` on 20,000 random workloads, and with `compare --log` on those
  that were small enough to run. They mixed ties, late tasks, `on`, `speeds`, shared kinds and
  amounts up to 10^15, and over half had `--fast-start`.
- About 190,000 whole sweeps of up to 200 huge tasks with close checkpoints. None took over 0.1 s.
- About 58,000 racing rounds on 1, 2 and 4 CPUs, most with `--fast-start`.
- A million tasks as a chain, a join and a cycle, and 256 cores with up to 100,000 tasks.
- Odd text (a byte order mark, mixed line ends, control bytes, empty lists), no tasks, bad
  arguments, a link, a folder, closed streams, and piping a report back in.

### Bug: pinning one tiny task to each of many cores makes `sweep` 25 times slower
The input is 256 cores with different speeds, a 100-unit task for each core, and 2,000 plain tasks.
None is late, and no task names more than one kind.

    workload() {
      awk -v pin=$1 'BEGIN {
        for (i = 0; i < 256; i++) print "core c" i " speed=" 1000 - 3 * i
        for (i = 0; i < 256; i++) print "task boot" i " units=100 checkpoint=100" (pin ? " on=c" i : "")
        for (i = 0; i < 2000; i++) print "task t" i " units=" 10 ^ (2 + i % 7) + i * 7919 % 1000 " checkpoint=100"
      }'
    }
    workload 0 | tmp/main sweep -    # 4 s
    workload 1 | tmp/main sweep -    # 109 s, with the same output

**Right answer:** that table in a few seconds. The pinned tasks are dealt to those cores anyway and
end in the first tick, so the runs are the same.

**What it did:** it printed the right table after 109 s. With 20,000 plain tasks, the one cost of
`sweep - 0` took 91 s, against 3.5 s unpinned. With just two speeds (128 cores at 4 and 128 at 1, a
line each), a whole sweep of those took 74 s against 14 s, so it's the wide chip with many speeds
that suffers most. README.md's only warning about many kinds is for huge late tasks that each name
dozens of them.

### For the owner to decide
Each of these is a gap that README.md or NOTES.md names. I tried them, and they could hurt a user.
1. **`--fast-start` ignores `speeds`, and the report doesn't warn of it.** On `big` (speed 4) and
   `little` (1), take `a` (4 units), `b` (100), and `fir` (16,000, `after=b speeds=big:1,little:16`).
   Both runs take 1,100 ticks without the option, and 16,100 with it. The ticket asks for this.
2. **A thief never withdraws its request.** On `big` (speed 2) and two `little` (1), take `a` (2
   units), `far` (100,004, `checkpoint=100000`), `b` (10), and `c` (200,000, `after=b on=big`). `big`
   waits 99,999 ticks to save 2 while `c` is queued, and takeovers double the run.
3. **`race` reports success when it hasn't tried the handshake.** On one CPU, examples/frame.txt made
   0 requests in 100 rounds, and it still printed "no worker got stuck" and exited with 0.
4. **`compare` accepts work that would take days, and says nothing meanwhile.** At a nanosecond a
   unit, one task of 10^15 units needs over a month. I stopped one of 10^12 after 10 s. It could
   point to `sweep`.
5. **Too few file descriptors give a misleading message.** With 256 cores and `ulimit -n 256`,
   `compare` prints "stopped: Memory: the event loop's file descriptor couldn't be created", and
   exits with 102, which isn't among README.md's exit codes.

## 2027-01-09, at 1d43f5f
I looked where the review above didn't, and found two bugs: a slow `sweep`, and a false timeline. I
found no wrong time or count, panic or stuck worker. The code hasn't changed since that review.

### What I tried
- 6,000 random workloads, with the same `compare --log --timeline` as the build from before
  `--fast-start`, which is no quicker on a million tasks. Their output also stayed the same when
  they were reworded: fields reordered, defaults spelled out, links doubled, cores last, CR endings.
- As many graphs with links added at random, for the task and line that a cycle's message names, and
  18,000 files that were cut short or had a few bytes changed.
- The speed of `sweep` on 9,000 chips and graphs (chains, forks, wavefronts, background tasks), and
  on twelve slow ones again at 200,000 tasks.
- Timelines of long runs that repeat, `race` with a checkpoint at every unit, and one `race` of
  300,000 rounds. Signals during a run, pipes and odd names for FILE, and odd numbers and options.

### Bug 1: `sweep` takes six minutes on 200,000 ordinary tasks in chains
The input is four kinds of 64 cores each, and 512 independent chains of tasks. Every task has from 1
to 10 million units. Unlike in the bug above, none has `on` or `speeds`, and none is tiny.

    chains() {
      awk -v n=$1 'BEGIN {
        for (i = 0; i < 4; i++) print "core k" i "_ speed=" 4 - i " count=64"
        for (i = 0; i < 200000; i++)
          print "task t" i " units=" 1000000 + i * 7919 % 9000000 " checkpoint=100" (i < n ? "" : " after=t" i - n)
      }'
    }
    chains 512 | tmp/main sweep - 0       # 20 s, for a run with 205 takeovers
    chains 512 | tmp/main sweep -         # 355 s
    chains 200000 | tmp/main sweep - 0    # 0.5 s, for the same tasks with no links
    chains 200000 | tmp/main sweep -      # 5 s

**Right answer:** the table in under half a minute. README.md says that with a few kinds, `sweep`
"takes up to a second for each cost on 200,000 tasks". Its exceptions are for tiny tasks beside huge
ones, and for dozens of kinds. The ticket for `on` and `speeds` also asked that it stay quick here.

**What it did:** it printed nothing for 355 s, and then the table of 23 costs. One cost took 9 s with
just two kinds of 128 cores, and 2 s with four kinds of 16 cores and 128 chains.

The exception's own limit, "up to 15 seconds for each cost", doesn't hold either. Adding the one line
`task x units=1 checkpoint=1` to `chains 200000` takes its cost from 0.5 s to 21 s. With six kinds of
42 cores, and a one-unit task pinned to each kind, it took 37 s.

### Bug 2: `--timeline` can draw the busiest core as idle, and an idle one as always working
The input is 720 frames. In each, `little` works for 900 ticks, and then `big` for 100.

    frames() {
      awk -v n=$1 'BEGIN {
        print "core big speed=4\ncore little speed=1"
        for (i = 0; i < n; i++) {
          print "task read" i " units=900 checkpoint=100 on=little" (i ? " after=show" i - 1 : "")
          print "task show" i " units=400 checkpoint=100 on=big after=read" i
        }
      }'
    }
    frames 720 | tmp/main compare - --timeline

**Right answer:** a picture in which `little` is the busy core, since it works for 90% of every
column and `big` for 10%. The help says that the option draws "what each core did", and nothing warns
that a long run's picture can't be trusted. Leaving out detail would be fair, but this is the reverse
of what happened, and would send an engineer after the wrong bottleneck.

**What it did:** it drew this for both runs, and the same with 3,600 frames. The times were right.

    big     ========================================================================
    little

With 721 frames it shows two phases that don't exist:

    big                                                                      =======
    little  =================================================================

It doesn't need `on`. With the tasks of examples/frame.txt repeated 720 times, each `parse` after
the last `encode`, stealing alone makes 2,160 steals, and three of its four rows are blank.

### For the owner to decide
These are gaps that README.md names, and that the review above didn't list.
1. **The slow tail is the whole run if the fastest core gets no work.** On `npu` (speed 16), `big` (4)
   and `little` (1), take two tasks of 4,000 units with `checkpoint=100 on=big,little`. With
   takeovers, `big` works to the very end, but the slow tail is given as 1,825 of 1,825 ticks.
2. **A task stays on a core that's far worse for it, and the report doesn't say so.** On `big` (4) and
   `little` (1), one task of 16,000 units with `speeds=big:1,little:16` takes 16,000 ticks while
   `little` is idle, and `sweep` shows no gain at any cost. With `on=little` it takes 1,000.
3. **Moving a late task that's nearly done can cost a lot.** On those cores with `transfer=7000`, take
   `a` (4 units) and `b` (10,000, `checkpoint=100 estimate=400`). `b` moves with 100 units left, and
   the run goes from 10,000 ticks to 16,925. The ticket for late tasks accepts this.
