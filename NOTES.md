# Notes

## Rules that must always hold
1. Every unit of a task's work is done exactly once, however often the task moves.
2. Only a faster core asks for a takeover, and only if the estimated saving exceeds the transfer cost.
   That goes for a late task too, which is one that has reached a checkpoint beyond its estimate.
   "Faster" goes by the `core` lines, and the saving by the task's own speeds.
3. A task that finishes during the handshake never leaves either worker stuck.
4. No core asks for a takeover while a task that it may run is queued.
5. No task starts before the tasks that it comes after have finished.
6. The same workload and options always give the same finishing times, and `sweep` predicts them.
7. A request is answered at the victim's next checkpoint, or when its task ends if that's sooner.
8. Every run of an accepted workload ends with all its tasks finished, and its clock never overflows.
9. In simulated order, the clock never moves on while an idle core could start a queued task, or ask
   for a takeover that pays.
10. A takeover never makes its task finish later, if the task has as many units left as was presumed.
11. The rule for late tasks changes no time in a workload where no estimate is below its task's units.
12. No unit of a task is ever done on a core that may not run it, in `race` too.
13. The rules for `on` and `speeds` change no output of a valid workload that uses neither.
14. All of these hold with `--fast-start` too, and its rules change no output of a run without it.
15. A timeline's column is blank only if the core was idle throughout it, and shows work, waiting or
    fetching only if the core was busy for at least half of it.
16. Adding a core that may run none of the tasks changes no figure in `compare`.

## Other rules that a user would notice
- Except in `race`, threads do their work side by side but take their steps in simulated order, so
  that a finishing time doesn't depend on the machine that measured it.
- Cores are ranked, and listed, fastest first. Equal ones keep the file's order.
- To deal a task is to put it at the back of the shortest queue among the cores that may run it.
  Tasks that come after nothing are dealt before the run, in the file's order.
- A task that becomes ready goes to the front of the queue of the core that finished its last
  predecessor. If that core may not run it, it's dealt then, at no cost. Several keep the file's order.
- With `--fast-start`, that's only for the tasks that found no faster core idle. One that did is
  never in a queue, so it doesn't affect where the others are dealt.
- For `--fast-start`, a core is idle if it has no task and isn't waiting for an answer. Within a
  tick, checkpoints and finishes are handled in rank order. So a faster core counts if it has just
  finished a task and found its queue empty, or if this very finish answers its request. It also
  counts if it has just handed over its task, and any tasks in its own queue then go on waiting.
- A fast start passes over a core that may not run the task, for the next idle one that's faster
  than the core that finished.
- A task only gets a fast start at the moment when it becomes ready. Once queued, it's like any other.
- A core that has just finished a task takes the first of its own queue at once, even if a faster one
  is idle. Other idle cores, including one that has just handed over its task, look for work in rank
  order, own queue first. So a task that's dealt to an idle core may be stolen by a higher-ranked one.
- A steal takes the last task that the thief may run, from the longest queue that holds one. A
  queue's length counts all its tasks. Taking from one's own queue is free.
- Of the takeovers that pay, a thief asks for the task that's expected to finish last, at its own
  speed on its present core. A late task is expected to finish when its core would have done its
  overrun's worth of units past the next checkpoint, and gets no other preference.
- If a late task's takeover begins to pay while a core is idle, that core asks in the tick in which
  the checkpoint is reached, and is answered at the following one or at the task's end.
- Ties go to the higher-ranked core. Within a tick, checkpoints and finishes come before idle cores
  look for work, so a request just misses a checkpoint in its own tick.
- A victim has one request at a time. A thief never withdraws it, even if work is queued meanwhile.
- Asking is free. The thief pays the transfer cost, during which the task makes no progress, and
  the victim is free at once.
- A task's time on a core is rounded up to a whole tick, once for its whole stay there.
- Core names still have to differ. So two lines can only share a NAME if one has a `count` above 1
  and the other doesn't. Their speeds may differ.
- `--log` lists requests by when they were made, and within a tick by the thief's rank.
- A workload is refused if it has a cycle, or if at worst it could overflow a 64-bit clock.
