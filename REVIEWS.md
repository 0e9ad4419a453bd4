# Reviews

## 2027-01-09, at 0260f54
I found no wrong answer, panic or stuck worker, and one case that's far too slow.

### What I tried
- A model of my own, written from README.md, NOTES.md and the ticket, which stops at every
  checkpoint. It agreed with `sweep` on 20,000 random workloads, and with `compare --log` on those
  that were small enough to run. They mixed ties, late tasks, `on`, `speeds`, shared kinds and
  amounts up to 10^15, and over half had `--fast-start`.
- About 190,000 whole sweeps of up to 200 huge tasks with close checkpoints. None took over 0.1 s.
- About 58,000 racing rounds on 1, 2 and 4 CPUs, most with `--fast-start`.
- A million tasks as a chain, a join and a cycle, and 256 cores with up to 100,000 tasks.
- Odd text (a byte order mark, mixed line ends, control bytes, empty lists), no tasks, bad
  arguments, a link, a folder, closed streams, and piping a report back in.

### Bug: pinning one tiny task to each of many cores makes `sweep` 25 times slower
The input is 256 cores with different speeds, a 100-unit task for each core, and 2,000 plain tasks.
None is late, and no task names more than one kind.

    workload() {
      awk -v pin=$1 'BEGIN {
        for (i = 0; i < 256; i++) print "core c" i " speed=" 1000 - 3 * i
        for (i = 0; i < 256; i++) print "task boot" i " units=100 checkpoint=100" (pin ? " on=c" i : "")
        for (i = 0; i < 2000; i++) print "task t" i " units=" 10 ^ (2 + i % 7) + i * 7919 % 1000 " checkpoint=100"
      }'
    }
    workload 0 | tmp/main sweep -    # 4 s
    workload 1 | tmp/main sweep -    # 109 s, with the same output

**Right answer:** that table in a few seconds. The pinned tasks are dealt to those cores anyway and
end in the first tick, so the runs are the same.

**What it did:** it printed the right table after 109 s. With 20,000 plain tasks, the one cost of
`sweep - 0` took 91 s, against 3.5 s unpinned. With just two speeds (128 cores at 4 and 128 at 1, a
line each), a whole sweep of those took 74 s against 14 s, so it's the wide chip with many speeds
that suffers most. README.md's only warning about many kinds is for huge late tasks that each name
dozens of them.

### For the owner to decide
Each of these is a gap that README.md or NOTES.md names. I tried them, and they could hurt a user.
1. **`--fast-start` ignores `speeds`, and the report doesn't warn of it.** On `big` (speed 4) and
   `little` (1), take `a` (4 units), `b` (100), and `fir` (16,000, `after=b speeds=big:1,little:16`).
   Both runs take 1,100 ticks without the option, and 16,100 with it. The ticket asks for this.
2. **A thief never withdraws its request.** On `big` (speed 2) and two `little` (1), take `a` (2
   units), `far` (100,004, `checkpoint=100000`), `b` (10), and `c` (200,000, `after=b on=big`). `big`
   waits 99,999 ticks to save 2 while `c` is queued, and takeovers double the run.
3. **`race` reports success when it hasn't tried the handshake.** On one CPU, examples/frame.txt made
   0 requests in 100 rounds, and it still printed "no worker got stuck" and exited with 0.
4. **`compare` accepts work that would take days, and says nothing meanwhile.** At a nanosecond a
   unit, one task of 10^15 units needs over a month. I stopped one of 10^12 after 10 s. It could
   point to `sweep`.
5. **Too few file descriptors give a misleading message.** With 256 cores and `ulimit -n 256`,
   `compare` prints "stopped: Memory: the event loop's file descriptor couldn't be created", and
   exits with 102, which isn't among README.md's exit codes.
