// Why `slice_end` may skip checkpoints. A thief can't ask while it and all faster cores are busy,
// or while work is queued. A checkpoint that matters to a thief is only skipped if one of those is
// sure to last until it has been passed, and no later step can make either of them end sooner.
part of scheduler

// The soonest that a core could look for work, unless its task is taken over.
spec fn Scheduler.free_at(self, core: Int) -> Int {
  match @board.seats.get(core) else :idle {
    :running(id) | :holding(id) => @stints[core].time_of(@board.workload.tasks[id].units)
    :asking(victim) => @stints[victim].ended
    :idle => @now
  }
}

// Whether `thief` is sure to be busy until `time`. Only a core ranked above it could take its task.
spec fn Scheduler.is_busy_until(self, thief: Int, time: Int) -> Bool {
  every core in 0..thief + 1 { time <= @free_at(core) }
}

// The soonest that a core could start a queued task, unless there's a new request before then.
spec fn Scheduler.next_start(self, core: Int) -> Int {
  if 0 <= core < @board.seats.size
      and task_of(@board.seats[core]) is not none
      and @board.askers[core] is none
      and @stints[core].from == 0 {
    max(@stints[core].claimed + @shortest_task, @now)
  } else {
    @now
  }
}

// How many tasks a core can start in `ticks`, if it starts one at once and each takes `each_task`.
spec fn starts_within(ticks: Int, each_task: Int) -> Int {
  opaque

  claim result >= 0 and (ticks > 0 or result == 0)
  claim if ticks > 0 and each_task > 0 { (result - 1) * each_task < ticks <= result * each_task }

  if ticks <= 0 or each_task <= 0 { 0 } else { (ticks + each_task - 1) / each_task }
}

// The most tasks that all the cores could start before `time`.
spec fn Scheduler.starts_before(self, time: Int) -> Int {
  opaque

  claim result >= 0

  range_list(0, @board.seats.size)
    .sum(core => starts_within(time - @next_start(core), @shortest_task))
}

// Whether `thief` is sure not to ask for anything between now and `time`.
spec fn Scheduler.is_quiet_until(self, thief: Int, time: Int) -> Bool {
  time <= @now
    or @is_busy_until(thief, time)
    or @starts_before(time) < @queues.lanes.count_for(thief)
}

// Whether `unit` is a checkpoint that an idle `thief` mustn't miss, because a move would pay there,
// or because from there on it could ask for a move at the next one.
spec fn calls_for_a_stop(chip: Chip, thief: Int, victim: Int, task: Task, unit: Int) -> Bool {
  unit % task.checkpoint == 0
    and (board.is_worth_moving(chip, thief, victim, task, unit)
      or board.is_worth_moving(chip, thief, victim, task, unit + task.checkpoint))
}

// Whether each thief for which `unit` calls for a stop is sure not to ask until it has been passed.
spec fn Scheduler.may_skip(self, victim: Int, unit: Int) -> Bool {
  opaque

  chip = @board.workload.chip
  stint = @stints.get(victim) else return true
  task = @board.workload.tasks.get(stint.task) else return true
  every thief in 0..@board.seats.size {
    if calls_for_a_stop(chip, thief, victim, task, unit) {
      @is_quiet_until(thief, stint.time_of(unit))
    }
  }
}

// Only such a run has requests that are due at a particular time.
spec fn Scheduler.can_miss_requests(self) -> Bool { @pace is :in_order and @strategy is :takeovers }

// Whether every checkpoint inside a slice was safe to skip.
pub spec fn Scheduler.skips_safely(self) -> Bool {
  opaque

  not @can_miss_requests() or every victim, seat in @board.seats {
    task_of(seat) is none
      or every unit in @stints[victim].from + 1..@stints[victim].to { @may_skip(victim, unit) }
  }
}

// Whether `after` is a move by `mover` from `before`, which lets no core ask or start sooner. A
// takeover does free its victim sooner, but its thief could have been free by then, and it's only
// requested once the queues are empty.
spec fn hastens_nothing(before: Scheduler, after: Scheduler, mover: Int) -> Bool {
  cores = before.board.seats.size
  after.board.workload == before.board.workload
    and after.shortest_task == before.shortest_task
    and after.pace == before.pace
    and after.strategy == before.strategy
    and 0 <= mover < cores
    and before.now <= after.now
    and (every core in 0..cores { core == mover or before.free_at(core) <= after.free_at(core) })
    and (before.free_at(mover) <= after.free_at(mover)
      or (before.board.askers[mover] is some(thief)
        and thief < mover
        and before.free_at(thief) <= after.now))
    and (every core in 0..cores { before.next_start(core) <= after.next_start(core) })
}

// Whether no core's slice is new in `after`.
spec fn grants_nothing(before: Scheduler, after: Scheduler) -> Bool {
  after.board.seats.size == before.board.seats.size and every core, seat in after.board.seats {
    task_of(seat) is none
      or after.stints[core].to == after.stints[core].from
      or (after.stints[core] == before.stints[core]
        and task_of(before.board.seats[core]) is not none)
  }
}

proof fn sum_drops(cores: Int, mover: Int, by: Int, before: fn(Int) -> Int, after: fn(Int) -> Int) {
  require 0 <= mover < cores,
    every core in 0..cores { after(core) <= before(core) },
    after(mover) + by <= before(mover)
  claim range_list(0, cores).sum(after) + by <= range_list(0, cores).sum(before)

  sum_differs_at(range_list(0, cores), mover, after, core => if core == mover {
    before(core)
  } else {
    after(core)
  })
}

// Each task that leaves the queues uses up one of the starts that were allowed for.
proof fn stays_quiet(before: Scheduler, after: Scheduler, mover: Int, thief: Int, time: Int) {
  require hastens_nothing(before, after, mover), 0 <= thief < before.board.seats.size
  claim if before.is_quiet_until(thief, time) { after.is_quiet_until(thief, time) }

  if time > after.now and before.starts_before(time) < before.queues.lanes.count_for(thief) {
    shortest = before.shortest_task
    cores = before.board.seats.size
    prove shortest > 0
    prove every core in 0..cores {
      starts_within(time - after.next_start(core), shortest)
        <= starts_within(time - before.next_start(core), shortest)
    }

    taken = max(before.queues.lanes.count_for(thief) - after.queues.lanes.count_for(thief), 0)
    sum_drops(
      cores,
      mover,
      taken,
      core => starts_within(time - before.next_start(core), shortest),
      core => starts_within(time - after.next_start(core), shortest),
    )
  }
}

proof fn may_still_skip(before: Scheduler, after: Scheduler, mover: Int, victim: Int, unit: Int) {
  require hastens_nothing(before, after, mover), 0 <= victim < before.board.seats.size

  spec was = before.stints[victim]

  require after.stints[victim]
    == Stint { ..was, to: after.stints[victim].to, ended: after.stints[victim].ended }

  claim if before.may_skip(victim, unit) { after.may_skip(victim, unit) }

  time = was.time_of(unit)
  prove every thief in 0..before.board.seats.size {
    if before.is_quiet_until(thief, time) { after.is_quiet_until(thief, time) }
  } by {
    stays_quiet(before, after, mover, thief, time)
  }
}

proof fn a_move_keeps_skips_safe(before: Scheduler, after: Scheduler, mover: Int) {
  require before.skips_safely(), after.pace == before.pace, after.strategy == before.strategy
  require if before.can_miss_requests() {
    hastens_nothing(before, after, mover) and grants_nothing(before, after)
  }

  claim after.skips_safely()

  if not before.can_miss_requests() { return }
  prove every victim, seat in after.board.seats {
    if task_of(seat) is not none {
      every unit in after.stints[victim].from + 1..after.stints[victim].to {
        after.may_skip(victim, unit)
      }
    }
  } by {
    prove every unit in after.stints[victim].from + 1..after.stints[victim].to {
      after.may_skip(victim, unit)
    } by {
      may_still_skip(before, after, mover, victim, unit)
    }
  }
}

proof fn a_grant_keeps_skips_safe(before: Scheduler, after: Scheduler, mover: Int) {
  require before.skips_safely(), after.pace == before.pace, after.strategy == before.strategy
  require 0 <= mover < before.board.seats.size, before.board.seats[mover] is :holding(_)
  require after.board.seats.size == before.board.seats.size

  spec was = before.stints[mover]
  spec stint = after.stints[mover]

  require after.stints
    == before.stints.with_item_at(mover, Stint { ..was, to: stint.to, ended: stint.ended })
  require every core, seat in after.board.seats {
    task_of(seat) == task_of(before.board.seats[core])
  }

  require if before.can_miss_requests() {
    hastens_nothing(before, after, mover)
      and every unit in was.to + 1..stint.to { before.may_skip(mover, unit) }
  }

  claim after.skips_safely()

  if not before.can_miss_requests() { return }

  prove every victim, seat in after.board.seats {
    if task_of(seat) is not none {
      every unit in after.stints[victim].from + 1..after.stints[victim].to {
        after.may_skip(victim, unit)
      }
    }
  } by {
    prove every unit in after.stints[victim].from + 1..after.stints[victim].to {
      after.may_skip(victim, unit)
    } by {
      may_still_skip(before, after, mover, victim, unit)
    }
  }
}

proof fn Scheduler.no_task_is_shorter(self, core: CoreId, id: TaskId) {
  require core < @board.seats.size, @board.seats[core] == :running(id)

  spec units = @board.workload.tasks[id].units
  claim if @board.granted[id] == units { @next_start(core) <= max(@stints[core].ended, @now) }

  speed = @board.workload.chip.cores[core].speed
  fastest = @board.workload.chip.cores[0].speed
  prove policy.ticks_for(units, fastest) <= policy.ticks_for(units, speed)
}

// What `queues_last_until` works out.
spec fn Scheduler.dry_at(self, thief: Int) -> Int {
  @now + max(@queues.lanes.count_for(thief) - 1, 0) / @board.seats.size * @shortest_task
}

proof fn Scheduler.queues_last(self, thief: Int, time: Int) {
  require @now < time <= @dry_at(thief)
  claim @starts_before(time) < @queues.lanes.count_for(thief)

  cores = @board.seats.size
  rounds = max(@queues.lanes.count_for(thief) - 1, 0) / cores

  sum_bounds(
    range_list(0, cores),
    core => starts_within(time - @next_start(core), @shortest_task),
    0,
    rounds,
  )
}

// If a move doesn't pay at the next checkpoint, none does until the overrun is large enough.
proof fn no_stop_until(chip: Chip, thief: CoreId, victim: CoreId, task: Task, done: Int, end: Int) {
  require thief < chip.cores.size, victim < chip.cores.size, 0 <= done

  spec fast = chip.cores[thief].speed
  spec slow = chip.cores[victim].speed
  spec needed = (chip.transfer_cost + task.state_cost + 1) * fast * slow
  spec next = (done + 1).round_up(task.checkpoint)

  require not board.is_worth_moving(chip, thief, victim, task, next)
  require fast <= slow or (end - 1 - task.estimate) * (fast - slow) < needed

  claim every unit in done + 1..end { not calls_for_a_stop(chip, thief, victim, task, unit) } by {
    if unit % task.checkpoint == 0 and fast > slow { prove next <= unit }
  }
}

// If a slice has a checkpoint inside it, then the last such one decides whether a thief may ask.
proof fn last_checkpoint_before(task: Task, unit: Int, end: Int) {
  require 0 <= unit < end <= task.units, unit % task.checkpoint == 0

  spec last = end.round_up(task.checkpoint) - task.checkpoint
  claim unit <= last < end and last % task.checkpoint == 0
}

proof fn Scheduler.skips_go_unnoticed(self, thief: Int) {
  require @skips_safely(), 0 <= thief < @board.seats.size
  claim if @board.seats[thief] is :idle { @misses_no_checkpoint(thief) }

  if @board.seats[thief] is not :idle or not @can_miss_requests() or @queues.has_task_for(thief) {
    return
  }

  prove every victim in 0..@board.seats.size {
    every unit in @stints[victim].from + 1..@stints[victim].to {
      if @board.seats[victim] is :running(id)
          and unit % @board.workload.tasks[id].checkpoint == 0
          and @stints[victim].time_of(unit) > @now {
        not board.is_worth_moving(
          @board.workload.chip,
          thief,
          victim,
          @board.workload.tasks[id],
          unit,
        ) and not @board.is_open_to(thief, victim)
      }
    }
  } by {
    chip = @board.workload.chip
    stint = @stints[victim]
    task = @board.workload.tasks[stint.task]
    last = stint.to.round_up(task.checkpoint) - task.checkpoint
    last_checkpoint_before(task, unit, stint.to)
    policy.more_units_take_longer(unit - stint.from, last - stint.from, chip.cores[victim].speed)
    prove @may_skip(victim, unit) and @may_skip(victim, last)
    prove not calls_for_a_stop(chip, thief, victim, task, unit)
    prove not calls_for_a_stop(chip, thief, victim, task, last)
  }
}
