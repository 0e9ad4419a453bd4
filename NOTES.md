# Notes

## Open questions
- SPEC.md doesn't say how real threads and simulated time relate. Here the threads do the work side
  by side, but take their scheduling steps in simulated order, so that a finishing time doesn't
  depend on the machine that measured it.
- SPEC.md doesn't say what the saving is estimated from. Here it's the work that is expected to be
  left at the victim's next checkpoint. A task may be expected to be longer or shorter than it is,
  which is how it comes to finish during a handshake.

## Rules that must always hold
1. Every unit of a task's work is done exactly once, however often the task moves.
2. Only a faster core asks for a takeover, and only if the estimated saving exceeds the transfer cost.
3. A task that finishes during the handshake never leaves either worker stuck.
4. An idle worker steals queued work before it tries a takeover.
5. No task starts before the tasks that it comes after have finished.
6. The same workload always gives the same finishing times.
