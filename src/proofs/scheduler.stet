// Lemmas for the scheduler's claims.
part of scheduler

proof fn Scheduler.takeover_delays_nothing(self, victim: CoreId, id: TaskId) {
  require victim < @board.seats.size, @board.seats[victim] == :running(id)

  spec chip = @board.workload.chip
  spec task = @board.workload.tasks[id]
  spec stint = @stints[victim]
  spec left = board.left_at(task, stint.to.round_up(task.checkpoint))
  spec has_enough_left = left <= task.units - stint.to
  claim if @board.askers[victim] is some(thief) and has_enough_left {
    on_thief = policy.ticks_for(task.units - stint.to, chip.cores[thief].speed)
    stint.ended + board.move_cost(@board.workload, id) + on_thief <= stint.time_of(task.units, chip)
  }

  if @board.askers[victim] is some(thief) and has_enough_left {
    move = policy.offer(chip, thief, victim, task, stint.to)
    fast = chip.cores[thief].speed
    slow = chip.cores[victim].speed
    prove fast > slow and left * (fast - slow) >= (move.cost + 1) * fast * slow
    prove left > 0
    prove move.units_left == left and move.thief_speed == fast and move.victim_speed == slow
    policy.moving_never_delays_the_task(move, stint.to - stint.from, task.units - stint.to)
  }
}

// A faster thief never turns a yes into a no.
proof fn still_worth_moving(
  chip: Chip,
  victim: Int,
  task: Task,
  thief: Int,
  unit: Int,
  faster: Int,
) {
  require 0 <= victim < chip.cores.size, 0 <= faster <= thief < chip.cores.size
  claim if board.is_worth_moving(chip, thief, victim, task, unit) {
    board.is_worth_moving(chip, faster, victim, task, unit)
  }
}

proof fn Scheduler.fastest_idle_core_decides(self) {
  claim if @board.seats.find(:idle) is some(first) and not @has_work_for(first) {
    every thief, seat in @board.seats { seat is not :idle or not @has_work_for(thief) }
  }

  first = @board.seats.find(:idle) else return
  prove every thief in first..@board.seats.size {
    every victim in 0..@board.seats.size {
      if @board.is_open_to(thief, victim) { @board.is_open_to(first, victim) }
    }
  } by {
    if @board.seats[victim] is :running(id) {
      task = @board.workload.tasks[id]
      unit = @board.granted[id].round_up(task.checkpoint)
      still_worth_moving(@board.workload.chip, victim, task, thief, unit, first)
    }
  }
}
