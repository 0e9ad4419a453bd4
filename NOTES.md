# Notes

## Open questions
- SPEC.md doesn't say how real threads and simulated time relate. Here the threads do the work side
  by side, but take their scheduling steps in simulated order, so that a finishing time doesn't
  depend on the machine that measured it.
- SPEC.md doesn't say what the saving is estimated from. Here it's the work that is expected to be
  left at the victim's next checkpoint. A task may be expected to be longer or shorter than it is,
  which is how it comes to finish during a handshake. So a task that has outrun its estimate stays
  on its slow core, even if it's the whole tail. Should it be presumed to have more left?
- Should a thief be able to withdraw its request when work is queued? Here it waits for the answer,
  and the wait isn't counted as a cost. So a fast core can wait 100,000 ticks for a checkpoint to
  save one, while a long task that became ready meanwhile goes to a slow core.

## Rules that must always hold
1. Every unit of a task's work is done exactly once, however often the task moves.
2. Only a faster core asks for a takeover, and only if the estimated saving exceeds the transfer cost.
3. A task that finishes during the handshake never leaves either worker stuck.
4. An idle worker steals queued work before it tries a takeover.
5. No task starts before the tasks that it comes after have finished.
6. The same workload always gives the same finishing times.
7. A request is answered at the victim's next checkpoint, or when its task ends if that's sooner.
8. Every run of an accepted workload ends with all its tasks finished, and its clock never overflows.

## Other rules that a user would notice
- Cores are ranked, and listed, fastest first. Equal ones keep the file's order.
- Tasks that come after nothing are dealt to the cores in turn, fastest first, in the file's order.
- A task that becomes ready goes to the front of the queue of the core that finished its last
  predecessor. That core takes the first task of its own queue at once, even if a faster one is idle.
- A steal takes the last task of the longest queue. Taking from one's own queue is free.
- Of the takeovers that pay, a thief asks for the task that's expected to finish last.
- Ties go to the higher-ranked core. Within a tick, checkpoints and finishes come before idle cores
  look for work, so a request just misses a checkpoint in its own tick.
- A victim has one request at a time. A thief waits for its answer, even if work is queued meanwhile.
- Asking is free. The thief pays the transfer cost, during which the task makes no progress, and
  the victim is free at once.
- A task's time on a core is rounded up to a whole tick, once for its whole stay there.
- A task that has outrun its estimate is never taken over.
- `--log` lists requests by when they were made, and within a tick by the thief's rank.
- A workload is refused if it has a cycle, or if at worst it could overflow a 64-bit clock.
