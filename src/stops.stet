// Where a core has to stop, so that a thief can ask for its task. Stopping at every checkpoint
// would do, but a task may have 10^15 of them, so most are skipped. Threads skip them in one way
// (lookahead.stet) and predictions in another (forecast.stet), and this is what the two share.
part of scheduler

// Whether, if `thief` could ask now, no slice runs past a checkpoint where a move to it would pay.
spec fn Scheduler.misses_no_checkpoint(self, thief: Int) -> Bool {
  chip = @board.workload.chip
  if @pace is :racing or @strategy is :stealing or @queues.has_task_for(thief) { return true }
  every victim, seat in @board.seats {
    if seat is :running(id) {
      task = @board.workload.tasks[id]
      every unit in @stints[victim].from + 1..@stints[victim].to {
        if unit % task.checkpoint == 0 and @stints[victim].time_of(unit) > @now {
          not board.is_worth_moving(chip, thief, victim, task, unit)
            and not @board.is_open_to(thief, victim)
        }
      }
    }
  }
}

// Only such a run has requests that are due at a particular time.
spec fn Scheduler.can_miss_requests(self) -> Bool { @pace is :in_order and @strategy is :takeovers }

// Whether a move by `mover` keeps to what the two ways of skipping rely on. The first condition is
// for predictions, and the others are for threads.
spec fn suits_skipping(before: Scheduler, after: Scheduler, mover: Int) -> Bool {
  only_asks_runners(before, after)
    and (after.pace is :racing
      or (hastens_nothing(before, after, mover) and lengthens_no_stint(before, after)))
}

// Whether `unit` is a checkpoint that an idle `thief` mustn't miss, because a move would pay there,
// or because from there on it could ask for a move at the next one.
spec fn calls_for_a_stop(chip: Chip, thief: Int, victim: Int, task: Task, unit: Int) -> Bool {
  unit % task.checkpoint == 0
    and (board.is_worth_moving(chip, thief, victim, task, unit)
      or board.is_worth_moving(chip, thief, victim, task, unit + task.checkpoint))
}

// Returns the first checkpoint after `done` units at which `victim` would have to stop for an idle
// `thief`, or the task's end. That's one where a move would pay, or one whose overrun makes a move
// pay at the next, since the thief can ask as soon as it's reached.
fn first_stop_for(chip: Chip, thief: CoreId, victim: CoreId, task: Task, done: Int) -> Int {
  proved require thief < chip.cores.size and victim < chip.cores.size and 0 <= done < task.units
  claim never panics
  claim board.is_valid_end(task, done, result)
  claim every unit in done + 1..result { not calls_for_a_stop(chip, thief, victim, task, unit) }

  if not policy.may_take(chip, thief, victim, task) { return task.units }
  move = policy.offer(chip, thief, victim, task, done + 1)
  if move.pays() { return next_stop(task, done) }

  // Until the task is late, less and less is presumed to be left. After that, more and more is.
  at_best = Offer { ..move, units_left: max(task.units - task.estimate, 0) }
  paying_from = if at_best.pays() {
    task.estimate + at_best.fewest_units_that_pay()
  } else {
    task.units
  }

  proof no_stop_until(chip, thief, victim, task, done, paying_from)
  next_stop(task, max(done, paying_from - 1))
}

// Returns the first checkpoint after `done` units, or the task's end.
fn next_stop(task: Task, done: Int) -> Int {
  proved require 0 <= done < task.units
  claim never panics
  claim board.is_valid_end(task, done, result)
  claim every unit in done + 1..result { unit % task.checkpoint != 0 }

  min((done + 1).round_up(task.checkpoint), task.units)
}
