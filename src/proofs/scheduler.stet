// Lemmas for the scheduler's claims.
part of scheduler

proof fn ranked_by_speed(chip: Chip) {
  claim every faster in 0..chip.cores.size {
    every slower in faster..chip.cores.size { chip.cores[faster].speed >= chip.cores[slower].speed }
  }
}

spec fn outranks_in_kind(chip: Chip, faster: Int, thief: Int) -> Bool {
  0 <= faster <= thief < chip.cores.size and chip.cores[faster].kind == chip.cores[thief].kind
}

// Whether `faster` ranks no lower than `thief`, and the task can't tell their kinds apart.
spec fn outranks_for(chip: Chip, task: Task, faster: Int, thief: Int) -> Bool {
  outranks_in_kind(chip, faster, thief)
    or (0 <= faster <= thief < chip.cores.size and task.fit is none)
}

// Such a faster thief never turns a yes into a no.
proof fn still_worth_moving(
  chip: Chip,
  victim: Int,
  task: Task,
  thief: Int,
  unit: Int,
  faster: Int,
) {
  require 0 <= victim < chip.cores.size, outranks_for(chip, task, faster, thief)
  claim if board.is_worth_moving(chip, thief, victim, task, unit) {
    board.is_worth_moving(chip, faster, victim, task, unit)
  }

  ranked_by_speed(chip)
}

proof fn Scheduler.fastest_of_its_kind_decides(self, first: CoreId) {
  require first < @board.seats.size, @board.seats[first] is :idle, not @has_work_for(first)
  claim @kind_ends.size == @board.seats.size and first < @kind_ends[first] <= @board.seats.size
  claim every thief in first..@kind_ends[first] { not @has_work_for(thief) } by {
    @has_no_more_work(first, thief)
  }
}

proof fn Scheduler.has_no_more_work(self, first: CoreId, thief: Int) {
  require outranks_in_kind(@board.workload.chip, first, thief), @board.seats[first] is :idle
  claim if @has_work_for(thief) { @has_work_for(first) }

  prove every victim in 0..@board.seats.size {
    if @board.is_open_to(thief, victim) { @board.is_open_to(first, victim) }
  } by {
    if @board.seats[victim] is :running(id) {
      task = @board.workload.tasks[id]
      unit = @board.granted[id].round_up(task.checkpoint)
      still_worth_moving(@board.workload.chip, victim, task, thief, unit, first)
    }
  }
}

spec fn Scheduler.is_choosy_victim(self, core: Int) -> Bool {
  @strategy is :takeovers
    and @board.seats.get(core) is some(:running(id))
    and id < @top_cores.size
    and @top_cores[id] < core
    and @board.workload.tasks[id].fit is not none
}

proof fn Scheduler.only_choosy_victims_are_left(
  self,
  fastest: CoreId,
  thief: CoreId,
  victims: [CoreId],
) {
  require fastest < thief < @board.seats.size,
    @board.seats[fastest] is :idle,
    not @has_work_for(fastest)
  require every core: CoreId {
    victims.has(core) == (core > fastest and @is_choosy_victim(core))
  }

  claim every victim in 0..@board.seats.size {
    if @strategy is :takeovers and @board.is_open_to(thief, victim) {
      victim > thief and victims.has(victim)
    }
  } by {
    ranked_by_speed(@board.workload.chip)
    if @board.seats[victim] is :running(id) and @board.workload.tasks[id].fit is none {
      task = @board.workload.tasks[id]
      unit = @board.granted[id].round_up(task.checkpoint)
      still_worth_moving(@board.workload.chip, victim, task, thief, unit, fastest)
    }
  }
}
