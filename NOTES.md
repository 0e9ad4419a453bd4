# Notes

## Rules that must always hold
They hold with `--fast-start` too.

1. Every unit of a task's work is done exactly once, however often the task moves.
2. No unit of a task is ever done on a core that may not run it, in `race` too.
3. No task starts before the tasks that it comes after have finished.
4. Only a faster core asks for a takeover, and only if the estimated saving exceeds the transfer
   cost. That goes for a late task too, which is one that has reached a checkpoint beyond its
   estimate. "Faster" goes by the `core` lines, and the saving by the task's own speeds.
5. No core asks for a takeover while a task that it may run is queued.
6. A request is answered at the victim's next checkpoint, or when its task ends if that's sooner. A
   task that finishes during the handshake never leaves either worker stuck.
7. A takeover never makes its task finish later, if the task has as many units left as was presumed.
8. In simulated order, the clock never moves on while an idle core could start a queued task, or ask
   for a takeover that pays.
9. Every run of an accepted workload ends with all its tasks finished, and its clock never
   overflows.
10. The same workload and options always give the same finishing times, and `sweep` predicts them.
11. A timeline's column is blank only if the core was idle throughout it, and shows work, waiting or
    fetching only if the core was busy for at least half of it.
12. Adding a core that may run none of the tasks changes no figure in `compare`.

## Other rules that a user would notice
- **Rank.** Cores are ranked, and listed, fastest first. Equal ones keep the file's order. Ties go
  to the higher-ranked core.
- **Within a tick,** checkpoints and finishes are handled first, in rank order, and then idle cores
  look for work. So a request just misses a checkpoint in its own tick. If a late task's takeover
  begins to pay while a core is idle, that core asks in the tick in which the checkpoint is reached,
  and is answered at the following one or at the task's end.
- **Queuing.** To deal a task is to put it at the back of the shortest queue among the cores that
  may run it. Tasks that come after nothing are dealt before the run. A task that becomes ready goes
  to the front of the queue of the core that finished its last predecessor, or if that core may not
  run it, is dealt then, at no cost. Several tasks keep the file's order.
- **Finding work.** A core that has just finished a task takes the first of its own queue at once,
  even if a faster one is idle. Other idle cores, including one that has just handed over its task,
  look for work in rank order, own queue first, which is free. So a task that's dealt to an idle
  core may be stolen by a higher-ranked one. A steal takes the last task that the thief may run,
  from the longest queue that holds one, and a queue's length counts all its tasks.
- **Fast starts.** A task only gets one at the moment when it becomes ready. If it does, it's never
  in a queue, and so doesn't affect where the others are dealt. If it doesn't, it's queued like any
  other. Any core with no task that isn't waiting for an answer counts as idle. That includes one
  that has just finished a task and found its queue empty, one whose request this very finish
  answers, and one that has just handed over its task, whose own queue then goes on waiting.
- **Choosing a victim.** Of the takeovers that pay, a thief asks for the task that's expected to
  finish last, at its own speed on its present core. A late task is expected to finish when its core
  would have done its overrun's worth of units past the next checkpoint, and gets no other
  preference. A victim has one request at a time.
- **Paying for a takeover.** Asking is free. The thief pays the transfer cost, during which the task
  makes no progress, and the victim is free at once.
- **Names.** Cores' names have to differ. So two lines can only share a NAME if one has a `count`
  above 1 and the other doesn't. Their speeds may differ.
- **The log.** `--log` lists requests by when they were made, and within a tick by the thief's rank.
