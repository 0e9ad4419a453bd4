// Lemmas for the scheduler's claims.
part of scheduler

proof fn Scheduler.takeover_delays_nothing(self, victim: CoreId, id: TaskId) {
  require victim < @board.seats.size, @board.seats[victim] == :running(id)

  spec chip = @board.workload.chip
  spec task = @board.workload.tasks[id]
  spec stint = @stints[victim]
  spec left = board.left_at(task, stint.to.round_up(task.checkpoint))
  spec has_enough_left = left <= task.units - stint.to
  claim if @board.askers[victim] is some(thief) and has_enough_left {
    on_thief = policy.ticks_for(task.units - stint.to, speed_of(task, chip.cores[thief]))
    stint.ended + board.move_cost(@board.workload, id) + on_thief <= stint.time_of(task.units)
  }

  if @board.askers[victim] is some(thief) and has_enough_left {
    move = policy.offer(chip, thief, victim, task, stint.to)
    fast = speed_of(task, chip.cores[thief])
    slow = speed_of(task, chip.cores[victim])
    prove board.is_worth_asking(@board.workload, thief, victim, task, stint.to)
    prove fast > slow and left * (fast - slow) >= (move.cost + 1) * fast * slow
    prove left > 0
    prove move.units_left == left and move.thief_speed == fast and move.victim_speed == slow
    policy.moving_never_delays_the_task(move, stint.to - stint.from, task.units - stint.to)
  }
}

proof fn ranked_by_speed(chip: Chip) {
  claim every faster in 0..chip.cores.size {
    every slower in faster..chip.cores.size { chip.cores[faster].speed >= chip.cores[slower].speed }
  }
}

spec fn outranks_in_kind(chip: Chip, faster: Int, thief: Int) -> Bool {
  0 <= faster <= thief < chip.cores.size and chip.cores[faster].kind == chip.cores[thief].kind
}

// A faster thief of the same kind never turns a yes into a no.
proof fn still_worth_moving(
  chip: Chip,
  victim: Int,
  task: Task,
  thief: Int,
  unit: Int,
  faster: Int,
) {
  require 0 <= victim < chip.cores.size, outranks_in_kind(chip, faster, thief)
  claim if board.is_worth_moving(chip, thief, victim, task, unit) {
    board.is_worth_moving(chip, faster, victim, task, unit)
  }

  ranked_by_speed(chip)
}

proof fn Scheduler.fastest_of_its_kind_decides(self, first: CoreId) {
  require first < @board.seats.size, @board.seats[first] is :idle, not @has_work_for(first)
  claim @kind_ends.size == @board.seats.size and first < @kind_ends[first] <= @board.seats.size
  claim every thief in first..@kind_ends[first] { not @has_work_for(thief) } by {
    @has_no_more_work(first, thief)
  }
}

proof fn Scheduler.has_no_more_work(self, first: CoreId, thief: Int) {
  require outranks_in_kind(@board.workload.chip, first, thief), @board.seats[first] is :idle
  claim if @has_work_for(thief) { @has_work_for(first) }

  prove every victim in 0..@board.seats.size {
    if @board.is_open_to(thief, victim) { @board.is_open_to(first, victim) }
  } by {
    if @board.seats[victim] is :running(id) {
      task = @board.workload.tasks[id]
      unit = @board.granted[id].round_up(task.checkpoint)
      still_worth_moving(@board.workload.chip, victim, task, thief, unit, first)
    }
  }
}

// Whether `after` is `before` with these tasks started, and nothing else changed.
spec fn adds_starts(before: Board, after: Board, starts: [Start]) -> Bool {
  after.workload == before.workload
    and after.askers == before.askers
    and after.granted == before.granted
    and after.done == before.done
    and after.moves_left() <= before.moves_left()
    and after.serial_ticks()
      >= before.serial_ticks() + if starts.size > 0 { before.workload.chip.steal_cost } else { 0 }
    and after.places.count(place => place is not :unstarted)
      == before.places.count(place => place is not :unstarted) + starts.size
    and (every start in starts {
      after.seats.get(start.core) == some(:holding(start.task))
        and after.places.get(start.task) == some(:on(start.core))
    })
    and (every core, seat in after.seats {
      seat == before.seats[core] or any start in starts { start.core == core }
    })
    and every id, place in after.places {
      place == before.places[id] or queues.starts_task(starts, id)
    }
}

// Whether `after` is `before` with a stint for each of these starts, as a steal at `now`.
spec fn times_starts(
  before: [Stint],
  after: [Stint],
  load: Workload,
  starts: [Start],
  now: Int,
) -> Bool {
  after.size == before.size
    and (every start in starts {
      start.core < after.size and is_stolen_at(load, after[start.core], start.core, start.task, now)
    })
    and every core, stint in after {
      stint == before[core] or any start in starts { start.core == core }
    }
}

// Whether a stint is that of a task which a core began to steal at `now`, and has yet to work on.
spec fn is_stolen_at(load: Workload, stint: Stint, core: Int, task: Int, now: Int) -> Bool {
  stint.core == core
    and stint.task == task
    and stint.is_timed_right(load)
    and stint.to == 0
    and stint.claimed == now
    and stint.began == now + load.chip.steal_cost
}

spec fn Scheduler.is_choosy_victim(self, core: Int) -> Bool {
  @strategy is :takeovers
    and @board.seats.get(core) is some(:running(id))
    and id < @top_cores.size
    and @top_cores[id] < core
    and @board.workload.tasks[id].fit is not none
}

// For a task that suits every core, a faster thief of any kind never turns a yes into a no.
proof fn worth_it_for_the_faster(
  chip: Chip,
  victim: Int,
  task: Task,
  thief: Int,
  unit: Int,
  faster: Int,
) {
  require 0 <= victim < chip.cores.size, 0 <= faster <= thief < chip.cores.size, task.fit is none
  claim if board.is_worth_moving(chip, thief, victim, task, unit) {
    board.is_worth_moving(chip, faster, victim, task, unit)
  }

  ranked_by_speed(chip)
}

proof fn Scheduler.only_choosy_victims_are_left(
  self,
  fastest: CoreId,
  thief: CoreId,
  victims: [CoreId],
) {
  require fastest < thief < @board.seats.size,
    @board.seats[fastest] is :idle,
    not @has_work_for(fastest)
  require every core: CoreId {
    victims.has(core) == (core > fastest and @is_choosy_victim(core))
  }

  claim every victim in 0..@board.seats.size {
    if @strategy is :takeovers and @board.is_open_to(thief, victim) {
      victim > thief and victims.has(victim)
    }
  } by {
    ranked_by_speed(@board.workload.chip)
    if @board.seats[victim] is :running(id) and @board.workload.tasks[id].fit is none {
      task = @board.workload.tasks[id]
      unit = @board.granted[id].round_up(task.checkpoint)
      worth_it_for_the_faster(@board.workload.chip, victim, task, thief, unit, fastest)
    }
  }
}
