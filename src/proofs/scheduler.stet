// Lemmas for the scheduler's claims.
part of scheduler

proof fn Scheduler.takeover_delays_nothing(self, victim: CoreId, id: TaskId) {
  require victim < @board.seats.size, @board.seats[victim] == :running(id)

  spec chip = @board.workload.chip
  spec task = @board.workload.tasks[id]
  spec stint = @stints[victim]
  spec left = board.left_at(task, stint.to.round_up(task.checkpoint))
  spec has_enough_left = left <= task.units - stint.to
  claim if @board.askers[victim] is some(thief) and has_enough_left {
    on_thief = policy.ticks_for(task.units - stint.to, chip.cores[thief].speed)
    stint.ended + board.move_cost(@board.workload, id) + on_thief <= stint.time_of(task.units)
  }

  if @board.askers[victim] is some(thief) and has_enough_left {
    move = policy.offer(chip, thief, victim, task, stint.to)
    fast = chip.cores[thief].speed
    slow = chip.cores[victim].speed
    prove fast > slow and left * (fast - slow) >= (move.cost + 1) * fast * slow
    prove left > 0
    prove move.units_left == left and move.thief_speed == fast and move.victim_speed == slow
    policy.moving_never_delays_the_task(move, stint.to - stint.from, task.units - stint.to)
  }
}
