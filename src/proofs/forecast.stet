// Why a prediction misses no takeover. After each step, no slice runs past a checkpoint that's
// still to come and that calls for a stop for an idle core.
part of scheduler

spec fn Scheduler.are_cores_by_rank(self, cores: [CoreId]) -> Bool {
  workload.is_in_rank_order(cores) and every core in cores { core < @board.seats.size }
}

// Whether each of the first `count` cores that would ask for a takeover is one of `idlers`, or
// follows one of its kind.
spec fn Scheduler.are_idlers_among(self, idlers: [CoreId], count: Int) -> Bool {
  workload.is_in_rank_order(idlers)
    and (every idler in idlers { idler < count })
    and every thief, seat in @board.seats {
      if thief < count
          and seat is :idle
          and @strategy is :takeovers
          and not @queues.has_task_for(thief) {
        any idler in idlers { outranks_in_kind(@board.workload.chip, idler, thief) }
      }
    }
}

spec fn Scheduler.are_idlers(self, idlers: [CoreId]) -> Bool {
  @are_idlers_among(idlers, @board.seats.size)
}

// Whether a stint that went on to `end` would pass no checkpoint after `now` that calls for a stop
// for one of the `thieves`.
spec fn passes_no_stop(
  load: Workload,
  stint: Stint,
  end: Int,
  now: Int,
  thieves: [CoreId],
) -> Bool {
  task = load.tasks.get(stint.task) else return true
  stint.core >= load.chip.cores.size or every thief in thieves {
    every unit in stint.from + 1..end {
      if thief < load.chip.cores.size and stint.time_of(unit) > now {
        not calls_for_a_stop(load.chip, thief, stint.core, task, unit)
      }
    }
  }
}

spec fn passes_no_checkpoint(load: Workload, stint: Stint, now: Int) -> Bool {
  task = load.tasks.get(stint.task) else return true
  every unit in stint.from + 1..stint.to {
    unit % task.checkpoint != 0 or stint.time_of(unit) <= now
  }
}

// Whether a running core will stop in time for the `idlers`, and at its next checkpoint if it has
// been asked.
spec fn Scheduler.is_fitted(self, core: Int, idlers: [CoreId]) -> Bool {
  if @board.seats.get(core) is not some(:running(_)) { return true }
  stint = @stints[core]
  if @board.askers[core] is none {
    passes_no_stop(@board.workload, stint, stint.to, @now, idlers)
  } else {
    passes_no_checkpoint(@board.workload, stint, @now)
  }
}

// Whether a core's slice could end at `unit`, which isn't in the past.
spec fn Scheduler.may_stop_at(self, core: Int, unit: Int) -> Bool {
  @board.seats.get(core) is some(seat)
    and task_of(seat) is some(task)
    and board.is_valid_end(@board.workload.tasks[task], @board.done[task], unit)
    and @now <= @stints[core].time_of(unit)
}

// Whether each core that's running in `after` is on the same slice as before. It may have been
// asked for its task, though only by a core that had nothing queued.
spec fn only_asks_runners(before: Scheduler, after: Scheduler) -> Bool {
  after.board.workload == before.board.workload
    and after.strategy == before.strategy
    and after.pace == before.pace
    and before.now <= after.now
    and every core, seat in after.board.seats {
      if seat is :running(_) {
        before.board.seats[core] == seat
          and after.stints[core] == before.stints[core]
          and (after.board.askers[core] == before.board.askers[core]
            or (after.board.askers[core] is some(thief)
              and before.strategy is :takeovers
              and before.board.is_open_to(thief, core)
              and not before.queues.has_task_for(thief)))
      }
    }
}

spec fn only_moves_stops(before: Scheduler, after: Scheduler) -> Bool {
  after.board.workload == before.board.workload
    and after.board.seats == before.board.seats
    and after.board.askers == before.board.askers
    and after.board.moves_left() == before.board.moves_left()
    and identical(after.queues, before.queues)
    and after.strategy == before.strategy
    and after.pace == before.pace
    and after.now == before.now
}

proof fn Scheduler.its_kind_has_the_same_queues(self, first: CoreId) {
  require first < @board.seats.size
  claim @kind_ends.size == @board.seats.size and first < @kind_ends[first] <= @board.seats.size
  claim every core in first..@kind_ends[first] {
    outranks_in_kind(@board.workload.chip, first, core)
      and @queues.has_task_for(core) == @queues.has_task_for(first)
  }
}

proof fn the_bidders_decide(load: Workload, stint: Stint, end: Int, now: Int, idlers: [CoreId]) {
  require stint.is_timed_right(load), workload.is_in_rank_order(idlers)
  require every idler in idlers { idler < load.chip.cores.size }

  spec task = load.tasks[stint.task]
  spec bidders = if task.fit is none and idlers.size > 0 { idlers[..1] } else { idlers }
  claim if passes_no_stop(load, stint, end, now, bidders) {
    passes_no_stop(load, stint, end, now, idlers)
  }

  if task.fit is not none or idlers.size == 0 { return }
  prove every thief in idlers {
    every unit in stint.from + 1..end {
      if calls_for_a_stop(load.chip, thief, stint.core, task, unit) {
        calls_for_a_stop(load.chip, idlers[0], stint.core, task, unit)
      }
    }
  } by {
    still_calls_for_a_stop(load.chip, stint.core, task, thief, unit, idlers[0])
  }
}

// The slices that `refit_slices` leaves alone are fitted already.
proof fn Scheduler.needs_no_refit(self, core: CoreId, were: [CoreId], idlers: [CoreId]) {
  require core < @board.seats.size,
    @are_cores_by_rank(were),
    @are_cores_by_rank(idlers),
    @is_fitted(core, were)
  claim @is_fitted(core, idlers)
    or (@board.seats[core] is :running(id)
      and @board.askers[core] is none
      and @now < @stints[core].ended
      and id < @top_cores.size
      and @top_cores[id] < core
      and (@board.workload.tasks[id].fit is not none or were.first() != idlers.first()))

  :running(id) = @board.seats[core] else return
  ranked_by_speed(@board.workload.chip)
  the_bidders_decide(@board.workload, @stints[core], @stints[core].to, @now, idlers)
}

proof fn Scheduler.fitted_slices_hide_nothing(self, idlers: [CoreId], thief: Int) {
  require 0 <= thief < @board.seats.size, @are_idlers(idlers)
  require every core in 0..@board.seats.size { @is_fitted(core, idlers) }
  claim if @board.seats[thief] is :idle { @misses_no_checkpoint(thief) }

  if @board.seats[thief] is not :idle or not @can_miss_requests() or @queues.has_task_for(thief) {
    return
  }

  chip = @board.workload.chip
  idler = idlers.first_where(core => outranks_in_kind(chip, core, thief)) else return
  prove every victim in 0..@board.seats.size {
    every unit in @stints[victim].from + 1..@stints[victim].to {
      if @board.seats[victim] is :running(id)
          and unit % @board.workload.tasks[id].checkpoint == 0
          and @stints[victim].time_of(unit) > @now {
        not board.is_worth_moving(chip, thief, victim, @board.workload.tasks[id], unit)
          and not @board.is_open_to(thief, victim)
      }
    }
  } by {
    stint = @stints[victim]
    task = @board.workload.tasks[stint.task]
    last = stint.to.round_up(task.checkpoint) - task.checkpoint
    last_checkpoint_before(task, unit, stint.to)
    policy.more_units_take_longer(unit - stint.from, last - stint.from, stint.speed)
    prove @is_fitted(victim, idlers)
    prove @board.askers[victim] is none
    prove not calls_for_a_stop(chip, idler, victim, task, last)
    still_calls_for_a_stop(chip, victim, task, thief, unit, idler)
    still_calls_for_a_stop(chip, victim, task, thief, last, idler)
  }
}

proof fn a_move_keeps_slices_fitted(before: Scheduler, after: Scheduler, idlers: [CoreId]) {
  require before.pace is :in_order, before.are_idlers(idlers), only_asks_runners(before, after)
  require every core in 0..before.board.seats.size { before.is_fitted(core, idlers) }
  claim every core in 0..after.board.seats.size { after.is_fitted(core, idlers) } by {
    if after.board.seats[core] is :running(_) {
      if after.board.askers[core] is some(thief) and before.board.askers[core] is none {
        before.fitted_slices_hide_nothing(idlers, thief)
      }
    }
  }
}
