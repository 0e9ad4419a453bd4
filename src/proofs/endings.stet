// Lemmas for the claims about the end of a slice.
part of scheduler

proof fn Scheduler.takeover_delays_nothing(self, victim: CoreId, id: TaskId) {
  require victim < @board.seats.size, @board.seats[victim] == :running(id)

  spec chip = @board.workload.chip
  spec task = @board.workload.tasks[id]
  spec stint = @stints[victim]
  spec left = board.left_at(task, stint.to.round_up(task.checkpoint))
  spec has_enough_left = left <= task.units - stint.to
  claim if @board.askers[victim] is some(thief) and has_enough_left {
    on_thief = policy.ticks_for(task.units - stint.to, speed_of(task, chip.cores[thief]))
    stint.ended + board.move_cost(@board.workload, id) + on_thief <= stint.time_of(task.units)
  }

  if @board.askers[victim] is some(thief) and has_enough_left {
    move = policy.offer(chip, thief, victim, task, stint.to)
    fast = speed_of(task, chip.cores[thief])
    slow = speed_of(task, chip.cores[victim])
    prove board.is_worth_asking(@board.workload, thief, victim, task, stint.to)
    prove fast > slow and left * (fast - slow) >= (move.cost + 1) * fast * slow
    prove left > 0
    prove move.units_left == left and move.thief_speed == fast and move.victim_speed == slow
    policy.moving_never_delays_the_task(move, stint.to - stint.from, task.units - stint.to)
  }
}

// A slice takes at most a tick for each of its units, which keeps the clock within its limit.
proof fn Scheduler.stops_within_the_limit(self, core: CoreId, id: TaskId) {
  require core < @board.seats.size, @board.seats[core] == :running(id)
  claim @stints[core].ended <= @board.serial_ticks() + @board.granted[id] - @board.done[id]
}

// Whether `after` is `before` with these tasks started, and nothing else changed.
spec fn adds_starts(before: Board, after: Board, starts: [Start]) -> Bool {
  after.workload == before.workload
    and after.askers == before.askers
    and after.granted == before.granted
    and after.done == before.done
    and after.moves_left() <= before.moves_left()
    and after.serial_ticks()
      >= before.serial_ticks() + if starts.size > 0 { before.workload.chip.steal_cost } else { 0 }
    and after.places.count(place => place is not :unstarted)
      == before.places.count(place => place is not :unstarted) + starts.size
    and (every start in starts {
      after.seats.get(start.core) == some(:holding(start.task))
        and after.places.get(start.task) == some(:on(start.core))
    })
    and (every core, seat in after.seats {
      seat == before.seats[core] or any start in starts { start.core == core }
    })
    and every id, place in after.places {
      place == before.places[id] or queues.starts_task(starts, id)
    }
}

// Whether `after` is `before` with a stint for each of these starts, as a steal at `now`.
spec fn times_starts(
  before: [Stint],
  after: [Stint],
  load: Workload,
  starts: [Start],
  now: Int,
) -> Bool {
  after.size == before.size
    and (every start in starts {
      start.core < after.size and is_stolen_at(load, after[start.core], start.core, start.task, now)
    })
    and every core, stint in after {
      stint == before[core] or any start in starts { start.core == core }
    }
}

// Whether a stint is that of a task which a core began to steal at `now`, and has yet to work on.
spec fn is_stolen_at(load: Workload, stint: Stint, core: Int, task: Int, now: Int) -> Bool {
  stint.core == core
    and stint.task == task
    and stint.is_timed_right(load)
    and stint.to == 0
    and stint.claimed == now
    and stint.began == now + load.chip.steal_cost
}
