// Lemmas about where cores have to stop, for both ways of skipping checkpoints.
part of scheduler

// If a move doesn't pay at the next checkpoint, none does until the overrun is large enough.
proof fn no_stop_until(chip: Chip, thief: CoreId, victim: CoreId, task: Task, done: Int, end: Int) {
  require thief < chip.cores.size, victim < chip.cores.size, 0 <= done

  spec fast = speed_of(task, chip.cores[thief])
  spec slow = speed_of(task, chip.cores[victim])
  spec needed = (chip.transfer_cost + task.state_cost + 1) * fast * slow
  spec next = (done + 1).round_up(task.checkpoint)

  require fast <= slow or board.left_at(task, next) * (fast - slow) < needed
  require fast <= slow or (end - 1 - task.estimate) * (fast - slow) < needed

  claim every unit in done + 1..end { not calls_for_a_stop(chip, thief, victim, task, unit) } by {
    if unit % task.checkpoint == 0 and fast > slow { prove next <= unit }
  }
}

// If a slice has a checkpoint inside it, then the last such one decides whether a thief may ask.
proof fn last_checkpoint_before(task: Task, unit: Int, end: Int) {
  require 0 <= unit < end <= task.units, unit % task.checkpoint == 0

  spec last = end.round_up(task.checkpoint) - task.checkpoint
  claim unit <= last < end and last % task.checkpoint == 0
}

proof fn still_calls_for_a_stop(
  chip: Chip,
  victim: Int,
  task: Task,
  thief: Int,
  unit: Int,
  faster: Int,
) {
  require 0 <= victim < chip.cores.size, outranks_for(chip, task, faster, thief)
  claim if calls_for_a_stop(chip, thief, victim, task, unit) {
    calls_for_a_stop(chip, faster, victim, task, unit)
  }

  still_worth_moving(chip, victim, task, thief, unit, faster)
  still_worth_moving(chip, victim, task, thief, unit + task.checkpoint, faster)
}

proof fn faster_thieves_call_for_more_stops(
  chip: Chip,
  victim: Int,
  task: Task,
  thief: Int,
  faster: Int,
) {
  require 0 <= victim < chip.cores.size, outranks_in_kind(chip, faster, thief)
  claim every unit in 0..task.units {
    if calls_for_a_stop(chip, thief, victim, task, unit) {
      calls_for_a_stop(chip, faster, victim, task, unit)
    }
  } by {
    still_calls_for_a_stop(chip, victim, task, thief, unit, faster)
  }
}
