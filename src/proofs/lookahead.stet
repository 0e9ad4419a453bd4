// Why `safe_stop` may skip checkpoints. A thief can't ask while work that it may run is queued, or
// while it's busy with a task that no faster core takes from it. A checkpoint that matters to a
// thief is only skipped if one of those is sure to last until it has been passed, and no later step
// can make either of them end sooner.
part of scheduler

// Whether a core has a task that nobody has asked for yet.
spec fn Scheduler.is_unasked(self, core: Int) -> Bool {
  0 <= core < @board.seats.size
    and task_of(@board.seats[core]) is not none
    and @board.askers[core] is none
}

// The soonest that a core could look for work, unless there's a new request for its task.
spec fn Scheduler.free_at(self, core: Int) -> Int {
  match @board.seats.get(core) else :idle {
    :running(id) | :holding(id) => if @is_unasked(core) {
      @stints[core].time_of(@board.workload.tasks[id].units)
    } else {
      @stints[core].ended
    }
    :asking(victim) => @stints[victim].ended
    :idle => @now
  }
}

// Whether no move to `thief` could cut a stint short before `time`, even if it were idle.
spec fn leaves_alone(load: Workload, thief: Int, stint: Stint, time: Int) -> Bool {
  opaque

  task = load.tasks.get(stint.task) else return true
  if not (0 <= thief < load.chip.cores.size and stint.core < load.chip.cores.size) { return true }
  every unit in max(stint.to, stint.from + 1)..task.units {
    if calls_for_a_stop(load.chip, thief, stint.core, task, unit) { time <= stint.time_of(unit) }
  }
}

// The soonest that a task could end, if it had done `from` units at `time`, however it then moves.
spec fn soonest_end(load: Workload, id: Int, from: Int, time: Int) -> Int {
  task = load.tasks.get(id) else return time
  time + policy.ticks_for(task.units - from, task.top_speed(load.chip))
}

// The soonest that a queued task could be started in place of a core's present one. If that one is
// taken over, the victim can start another sooner, but then the thief can't.
spec fn Scheduler.next_start(self, core: Int) -> Int {
  if 0 <= core < @board.seats.size and task_of(@board.seats[core]) is not none {
    stint = @stints[core]
    max(soonest_end(@board.workload, stint.task, stint.from, stint.claimed), @now)
  } else {
    @now
  }
}

// How many tasks a core can start in `ticks`, if it starts one at once and each takes `each_task`.
spec fn starts_within(ticks: Int, each_task: Int) -> Int {
  opaque

  claim result >= 0 and (ticks > 0 or result == 0)
  claim if ticks > 0 and each_task > 0 { (result - 1) * each_task < ticks <= result * each_task }

  if ticks <= 0 or each_task <= 0 { 0 } else { (ticks + each_task - 1) / each_task }
}

// The most tasks that all the cores could start before `time`.
spec fn Scheduler.starts_before(self, time: Int) -> Int {
  opaque

  claim result >= 0

  range_list(0, @board.seats.size)
    .sum(core => starts_within(time - @next_start(core), @shortest_task))
}

// Whether `thief` is sure not to ask for anything between now and `time`.
spec fn Scheduler.is_quiet_until(self, thief: Int, time: Int) -> Bool {
  opaque

  decreases max(thief, 0)

  time <= @now
    or @starts_before(time) < @queues.count_for(thief)
    or (time <= @free_at(thief)
      and (not @is_unasked(thief) or every faster in 0..thief {
        @is_quiet_until(faster, time) or leaves_alone(@board.workload, faster, @stints[thief], time)
      }))
}

// Whether each thief for which `unit` calls for a stop is sure not to ask until it has been passed.
spec fn Scheduler.may_skip(self, victim: Int, unit: Int) -> Bool {
  opaque

  chip = @board.workload.chip
  stint = @stints.get(victim) else return true
  task = @board.workload.tasks.get(stint.task) else return true
  every thief in 0..@board.seats.size {
    if calls_for_a_stop(chip, thief, victim, task, unit) {
      @is_quiet_until(thief, stint.time_of(unit))
    }
  }
}

// Whether every checkpoint inside a slice was safe to skip.
pub spec fn Scheduler.skips_safely(self) -> Bool {
  opaque

  not @can_miss_requests() or every victim, seat in @board.seats {
    task_of(seat) is none
      or every unit in @stints[victim].from + 1..@stints[victim].to { @may_skip(victim, unit) }
  }
}

// Whether `after` is a move by `mover` from `before`, which lets no core ask or start sooner.
spec fn hastens_nothing(before: Scheduler, after: Scheduler, mover: Int) -> Bool {
  cores = before.board.seats.size
  after.board.workload == before.board.workload
    and after.shortest_task == before.shortest_task
    and after.pace == before.pace
    and after.strategy == before.strategy
    and 0 <= mover < cores
    and before.now <= after.now
    and (every core in 0..cores {
      before.free_at(core) <= after.now
        or carries_on(before, after, core)
        or is_asked_by(before, after, core, mover)
    })
    and (every core in 0..cores {
      core == mover or before.next_start(core) <= after.next_start(core)
    })
    and (before.next_start(mover) <= after.next_start(mover) or hands_over(before, after, mover))
    and (takes_nothing(before, after) or starts_one(before, after, mover))
}

spec fn carries_on(before: Scheduler, after: Scheduler, core: Int) -> Bool {
  before.free_at(core) <= after.free_at(core)
    and (not after.is_unasked(core)
      or (before.is_unasked(core) and goes_on(before.stints[core], after.stints[core])))
}

spec fn goes_on(was: Stint, stint: Stint) -> Bool {
  stint.is_same_but_for_end(was) and was.to <= stint.to
}

// A request does free its victim sooner, but only comes from a core that wasn't quiet.
spec fn is_asked_by(before: Scheduler, after: Scheduler, core: Int, thief: Int) -> Bool {
  before.board.is_open_to(thief, core)
    and not before.queues.has_task_for(thief)
    and not after.is_unasked(core)
    and after.free_at(core) == before.stints[core].ended
}

spec fn hands_over(before: Scheduler, after: Scheduler, victim: Int) -> Bool {
  before.board.askers.get(victim) is some(some(thief))
    and before.next_start(victim) <= after.next_start(thief)
}

spec fn takes_nothing(before: Scheduler, after: Scheduler) -> Bool {
  every core in 0..before.board.seats.size {
    after.queues.count_for(core) >= before.queues.count_for(core)
  }
}

spec fn starts_one(before: Scheduler, after: Scheduler, mover: Int) -> Bool {
  before.next_start(mover) <= after.now
    and after.now + after.shortest_task <= after.next_start(mover)
    and every core in 0..before.board.seats.size {
      after.queues.count_for(core) >= before.queues.count_for(core) - 1
    }
}

// Whether each stint in `after` is as it was, or else is new and has no units yet.
spec fn lengthens_no_stint(before: Scheduler, after: Scheduler) -> Bool {
  after.board.seats.size == before.board.seats.size and every core, seat in after.board.seats {
    task_of(seat) is none
      or after.stints[core].to == after.stints[core].from
      or (after.stints[core] == before.stints[core]
        and task_of(before.board.seats[core]) is not none)
  }
}

proof fn sum_drops(cores: Int, mover: Int, by: Int, before: fn(Int) -> Int, after: fn(Int) -> Int) {
  require 0 <= mover < cores,
    every core in 0..cores { after(core) <= before(core) },
    after(mover) + by <= before(mover)
  claim range_list(0, cores).sum(after) + by <= range_list(0, cores).sum(before)

  sum_differs_at(range_list(0, cores), mover, after, core => if core == mover {
    before(core)
  } else {
    after(core)
  })
}

proof fn sum_survives_a_swap(
  cores: Int,
  one: Int,
  other: Int,
  before: fn(Int) -> Int,
  after: fn(Int) -> Int,
) {
  require 0 <= one < cores, 0 <= other < cores, one != other
  require every core in 0..cores { core == one or after(core) <= before(core) }
  require after(one) <= before(other), after(other) <= before(one)
  claim range_list(0, cores).sum(after) <= range_list(0, cores).sum(before)

  sum_differs_at(range_list(0, cores), one, after, core => if core == one {
    before(one)
  } else {
    after(core)
  })

  sum_drops(cores, other, before(other) - after(other), before, core => if core == one {
    before(one)
  } else {
    after(core)
  })
}

proof fn fewer_starts_in_less_time(ticks: Int, more: Int, each_task: Int) {
  claim if ticks <= more {
    starts_within(ticks, each_task) <= starts_within(more, each_task)
  }
}

// Each task that leaves the queues uses up one of the starts that were allowed for.
proof fn queues_still_last(before: Scheduler, after: Scheduler, mover: Int, thief: Int, time: Int) {
  require hastens_nothing(before, after, mover), 0 <= thief < before.board.seats.size
  require time > after.now, before.starts_before(time) < before.queues.count_for(thief)
  claim after.starts_before(time) < after.queues.count_for(thief)

  shortest = before.shortest_task
  cores = before.board.seats.size
  prove shortest > 0
  prove every core in 0..cores {
    if before.next_start(core) <= after.next_start(core) {
      starts_within(time - after.next_start(core), shortest)
        <= starts_within(time - before.next_start(core), shortest)
    }
  } by {
    fewer_starts_in_less_time(
      time - after.next_start(core),
      time - before.next_start(core),
      shortest,
    )
  }

  if before.next_start(mover) <= after.next_start(mover) {
    taken = max(before.queues.count_for(thief) - after.queues.count_for(thief), 0)
    sum_drops(
      cores,
      mover,
      taken,
      core => starts_within(time - before.next_start(core), shortest),
      core => starts_within(time - after.next_start(core), shortest),
    )
  } else if before.board.askers[mover] is some(asker) {
    prove takes_nothing(before, after)
    fewer_starts_in_less_time(
      time - after.next_start(mover),
      time - before.next_start(asker),
      shortest,
    )
    fewer_starts_in_less_time(
      time - after.next_start(asker),
      time - before.next_start(mover),
      shortest,
    )
    sum_survives_a_swap(
      cores,
      mover,
      asker,
      core => starts_within(time - before.next_start(core), shortest),
      core => starts_within(time - after.next_start(core), shortest),
    )
  }
}

// By induction on the thief's rank, since only a faster core can take its task.
proof fn stays_quiet(before: Scheduler, after: Scheduler, mover: Int, thief: Int, time: Int) {
  require hastens_nothing(before, after, mover), 0 <= thief < before.board.seats.size
  claim if before.is_quiet_until(thief, time) { after.is_quiet_until(thief, time) }
  decreases thief

  if time <= after.now or not before.is_quiet_until(thief, time) { return }
  if before.starts_before(time) < before.queues.count_for(thief) {
    queues_still_last(before, after, mover, thief, time)
  } else if is_asked_by(before, after, thief, mover) {
    before.is_answered_no_sooner(mover, thief, time)
  } else if after.is_unasked(thief) {
    prove carries_on(before, after, thief)
    prove every faster in 0..thief {
      after.is_quiet_until(faster, time)
        or leaves_alone(after.board.workload, faster, after.stints[thief], time)
    } by {
      stays_quiet(before, after, mover, faster, time)
      still_leaves_alone(
        before.board.workload,
        faster,
        before.stints[thief],
        after.stints[thief],
        time,
      )
    }
  }
}

proof fn still_leaves_alone(load: Workload, thief: Int, was: Stint, stint: Stint, time: Int) {
  require goes_on(was, stint)
  claim if leaves_alone(load, thief, was, time) { leaves_alone(load, thief, stint, time) }
}

// A core that's sure to be busy can only be asked for its task if the answer comes late enough.
proof fn Scheduler.is_answered_no_sooner(self, thief: Int, victim: Int, time: Int) {
  require @board.is_open_to(thief, victim), not @queues.has_task_for(thief), time > @now
  require @is_quiet_until(victim, time), @starts_before(time) >= @queues.count_for(victim)
  claim time <= @stints[victim].ended

  stint = @stints[victim]
  task = @board.workload.tasks[stint.task]
  ranked_by_speed(@board.workload.chip)
  prove thief < victim and not @is_quiet_until(thief, time)
  prove leaves_alone(@board.workload, thief, stint, time)
  if stint.to < task.units {
    prove calls_for_a_stop(@board.workload.chip, thief, victim, task, stint.to)
  }
}

proof fn may_still_skip(before: Scheduler, after: Scheduler, mover: Int, victim: Int, unit: Int) {
  require hastens_nothing(before, after, mover), 0 <= victim < before.board.seats.size
  require after.stints[victim].is_same_but_for_end(before.stints[victim])
  claim if before.may_skip(victim, unit) { after.may_skip(victim, unit) }

  time = before.stints[victim].time_of(unit)
  prove every thief in 0..before.board.seats.size {
    if before.is_quiet_until(thief, time) { after.is_quiet_until(thief, time) }
  } by {
    stays_quiet(before, after, mover, thief, time)
  }
}

// The slices of `after` are safe if they only pass checkpoints that could be skipped in `before`.
proof fn skips_stay_safe(before: Scheduler, after: Scheduler, mover: Int) {
  require hastens_nothing(before, after, mover)
  require every victim, seat in after.board.seats {
    stint = after.stints[victim]
    task_of(seat) is none or every unit in stint.from + 1..stint.to {
      stint.is_same_but_for_end(before.stints[victim]) and before.may_skip(victim, unit)
    }
  }

  claim after.skips_safely()

  prove every victim, seat in after.board.seats {
    if task_of(seat) is not none {
      every unit in after.stints[victim].from + 1..after.stints[victim].to {
        after.may_skip(victim, unit)
      }
    }
  } by {
    prove every unit in after.stints[victim].from + 1..after.stints[victim].to {
      after.may_skip(victim, unit)
    } by {
      may_still_skip(before, after, mover, victim, unit)
    }
  }
}

proof fn a_move_keeps_skips_safe(before: Scheduler, after: Scheduler, mover: Int) {
  require before.skips_safely(), suits_skipping(before, after, mover)
  claim after.skips_safely()

  if before.can_miss_requests() { skips_stay_safe(before, after, mover) }
}

proof fn a_grant_keeps_skips_safe(before: Scheduler, after: Scheduler, core: Int, slice: Slice) {
  require before.skips_safely(), only_grants(before, after, core, slice.task, slice.to)
  require before.board.seats[core] == :holding(slice.task), before.stints[core].to < slice.to
  require if before.can_miss_requests() {
    every unit in before.stints[core].to + 1..slice.to { before.may_skip(core, unit) }
  }

  claim after.skips_safely()

  if not before.can_miss_requests() { return }
  stint = before.stints[core]
  policy.more_units_take_longer(stint.to - stint.from, slice.to - stint.from, stint.speed)
  skips_stay_safe(before, after, core)
}

// No core does a task's units faster than its top speed.
proof fn Scheduler.ends_no_sooner(self, core: CoreId, id: TaskId) {
  require core < @board.seats.size, @board.seats[core] == :running(id)

  spec load = @board.workload
  spec stint = @stints[core]
  spec time = max(stint.ended, @now)
  claim @next_start(core) <= soonest_end(load, id, stint.to, time)
  claim if stint.to == load.tasks[id].units { @next_start(core) <= time }

  task = load.tasks[id]
  policy.no_split_is_quicker(
    stint.to - stint.from,
    task.units - stint.to,
    stint.speed,
    task.top_speed(load.chip),
  )
}

// What `queues_last_until` works out.
spec fn Scheduler.dry_at(self, thief: Int) -> Int {
  @now + max(@queues.count_for(thief) - 1, 0) / @board.seats.size * @shortest_task
}

proof fn Scheduler.queues_last(self, thief: CoreId) {
  claim @is_quiet_until(thief, @dry_at(thief))

  time = @dry_at(thief)
  if time <= @now { return }
  cores = @board.seats.size
  rounds = max(@queues.count_for(thief) - 1, 0) / cores

  sum_bounds(
    range_list(0, cores),
    core => starts_within(time - @next_start(core), @shortest_task),
    0,
    rounds,
  )
}

proof fn Scheduler.quiet_until_its_step(self, core: CoreId) {
  require core < @board.seats.size
  claim @is_quiet_until(core, @next_step_at(core))

  if not @is_unasked(core) { return }
  stint = @stints[core]
  prove every faster in 0..core { leaves_alone(@board.workload, faster, stint, stint.ended) }
}

proof fn leaves_alone_until(load: Workload, thief: Int, stint: Stint, end: Int) {
  require 0 <= thief < load.chip.cores.size, stint.is_timed_right(load)
  require every unit in max(stint.to, stint.from + 1)..end {
    not calls_for_a_stop(load.chip, thief, stint.core, load.tasks[stint.task], unit)
  }

  claim leaves_alone(load, thief, stint, stint.time_of(end))
}

proof fn sooner_is_safer(load: Workload, stint: Stint) {
  claim every thief: Int {
    every time: Int {
      every sooner: Int {
        if sooner <= time and leaves_alone(load, thief, stint, time) {
          leaves_alone(load, thief, stint, sooner)
        }
      }
    }
  }
}

proof fn Scheduler.quiet_until_then(self, thief: CoreId, sooner: Int) {
  require thief < @board.seats.size
  claim every time: Int {
    if sooner <= time and @is_quiet_until(thief, time) { @is_quiet_until(thief, sooner) }
  } by {
    @quiet_until_sooner(thief, time, sooner)
  }
}

proof fn Scheduler.quiet_until_sooner(self, thief: Int, time: Int, sooner: Int) {
  require 0 <= thief < @board.seats.size
  claim if sooner <= time and @is_quiet_until(thief, time) { @is_quiet_until(thief, sooner) }
  decreases thief

  if sooner > time or sooner <= @now or not @is_quiet_until(thief, time) { return }
  if @starts_before(time) >= @queues.count_for(thief) and @is_unasked(thief) {
    prove every faster in 0..thief {
      @is_quiet_until(faster, sooner)
        or leaves_alone(@board.workload, faster, @stints[thief], sooner)
    } by {
      @quiet_until_sooner(faster, time, sooner)
    }
  }
}

// Whether a core is no keener than `thief` on any task, and can't ask any sooner.
spec fn Scheduler.speaks_for(self, thief: Thief, core: Int) -> Bool {
  outranks_in_kind(@board.workload.chip, thief.core, core)
    and @is_quiet_until(core, thief.quiet_until)
}

spec fn Scheduler.is_spoken_for(self, core: Int, thieves: [Thief]) -> Bool {
  opaque

  any thief in thieves { @speaks_for(thief, core) }
}

// Whether `thieves` are among the fastest `count` cores, and speak for them all.
spec fn Scheduler.speak_for(self, thieves: [Thief], count: Int) -> Bool {
  (every thief in thieves { thief.core < count and thief.quiet_until >= 0 })
    and every core in 0..count { @is_spoken_for(core, thieves) }
}

// Whether the last of `faster` speaks for a core, or else it does for itself with `quiet_until`.
spec fn Scheduler.is_heard(self, core: Int, faster: [Thief], quiet_until: Int?) -> Bool {
  match quiet_until {
    some(time) => time >= 0 and @is_quiet_until(core, time)
    none => faster.size > 0 and @speaks_for(faster[faster.size - 1], core)
  }
}

proof fn Scheduler.speak_for_one_more(self, thieves: [Thief], core: CoreId, found: Int?) {
  require core < @board.seats.size, @speak_for(thieves, core), @is_heard(core, thieves, found)
  claim match found {
    some(quiet_until) => @speak_for(thieves + [Thief { core, quiet_until }], core + 1)
    none => @speak_for(thieves, core + 1)
  }
}

// A core keeps its task for as long as each faster thief is quiet or leaves it alone.
proof fn Scheduler.kept_until(self, core: CoreId, faster: [Thief], time: Int) {
  require @is_unasked(core), @speak_for(faster, core), time <= @free_at(core)
  require every thief in faster {
    time <= thief.quiet_until or leaves_alone(@board.workload, thief.core, @stints[core], time)
  }

  claim @is_quiet_until(core, time)

  stint = @stints[core]
  prove every other in 0..core {
    @is_quiet_until(other, time) or leaves_alone(@board.workload, other, stint, time)
  } by {
    if faster.first_where(thief => @speaks_for(thief, other)) is some(thief) {
      @quiet_until_sooner(other, thief.quiet_until, time)
      its_kind_leaves_alone(@board.workload, thief.core, other, stint, time)
    }
  }
}

proof fn its_kind_leaves_alone(load: Workload, faster: Int, thief: Int, stint: Stint, time: Int) {
  require outranks_in_kind(load.chip, faster, thief), stint.is_timed_right(load)
  claim if leaves_alone(load, faster, stint, time) { leaves_alone(load, thief, stint, time) }

  faster_thieves_call_for_more_stops(load.chip, stint.core, load.tasks[stint.task], thief, faster)
}

// Whether a slice that ends at `end` has passed, by the time that `thief` could ask, each
// checkpoint inside it that calls for a stop for that thief.
spec fn stops_in_time(load: Workload, stint: Stint, thief: Thief, end: Int) -> Bool {
  opaque

  task = load.tasks.get(stint.task) else return true
  if not (thief.core < load.chip.cores.size and stint.core < load.chip.cores.size) { return true }
  every unit in stint.to + 1..end {
    if calls_for_a_stop(load.chip, thief.core, stint.core, task, unit) {
      stint.time_of(unit) <= thief.quiet_until
    }
  }
}

spec fn Scheduler.stops_in_time_for(self, victim: CoreId, thieves: [Thief], end: Int) -> Bool {
  victim < @stints.size
    and every thief in thieves { stops_in_time(@board.workload, @stints[victim], thief, end) }
}

// Cutting a slice short for the next thief keeps it short enough for the faster ones.
proof fn Scheduler.stops_for_one_more(
  self,
  victim: CoreId,
  thieves: [Thief],
  end: Int,
  next: Thief,
  stop: Int,
) {
  require @stops_in_time_for(victim, thieves, end),
    stops_in_time(@board.workload, @stints[victim], next, stop)
  claim @stops_in_time_for(victim, thieves + [next], min(end, stop))
}

// A core may skip every checkpoint before `end` if it stops in time for the fastest `count` cores,
// and the others don't call for a stop.
proof fn Scheduler.may_skip_until(self, victim: CoreId, thieves: [Thief], count: Int, end: Int) {
  require @is_unasked(victim), 0 <= count <= victim
  require @speak_for(thieves, count), @stops_in_time_for(victim, thieves, end)

  spec chip = @board.workload.chip
  spec stint = @stints[victim]
  spec task = @board.workload.tasks[stint.task]

  require chip.cores[count].speed <= chip.cores[victim].speed or every thief in 0..chip.cores.size {
    every unit in stint.to + 1..end { not calls_for_a_stop(chip, thief, victim, task, unit) }
  }

  claim every unit in stint.to + 1..end { @may_skip(victim, unit) } by {
    prove every core in 0..chip.cores.size {
      if calls_for_a_stop(chip, core, victim, task, unit) {
        @is_quiet_until(core, stint.time_of(unit))
      }
    } by {
      ranked_by_speed(chip)
      @passes_while_quiet(victim, thieves, core, end, unit)
    }
  }
}

proof fn Scheduler.passes_while_quiet(
  self,
  victim: CoreId,
  thieves: [Thief],
  core: Int,
  end: Int,
  unit: Int,
) {
  require @is_unasked(victim), 0 <= core < victim
  require @is_spoken_for(core, thieves), @stops_in_time_for(victim, thieves, end)

  spec chip = @board.workload.chip
  spec stint = @stints[victim]
  spec task = @board.workload.tasks[stint.task]

  require stint.to < unit < end, calls_for_a_stop(chip, core, victim, task, unit)

  claim @is_quiet_until(core, stint.time_of(unit))

  if thieves.first_where(thief => @speaks_for(thief, core)) is some(thief) {
    still_calls_for_a_stop(chip, victim, task, core, unit, thief.core)
    prove stops_in_time(@board.workload, stint, thief, end)
    @quiet_until_sooner(core, thief.quiet_until, stint.time_of(unit))
  }
}

proof fn Scheduler.its_kind_calls_for_no_more(self, first: CoreId, victim: CoreId, task: Task) {
  require first < @board.seats.size, victim < @board.seats.size

  spec chip = @board.workload.chip
  claim @kind_ends.size == @board.seats.size and first < @kind_ends[first] <= @board.seats.size
  claim every thief in first..@kind_ends[first] {
    every unit in 0..task.units {
      if calls_for_a_stop(chip, thief, victim, task, unit) {
        calls_for_a_stop(chip, first, victim, task, unit)
      }
    }
  } by {
    faster_thieves_call_for_more_stops(chip, victim, task, thief, first)
  }
}

// In a race, a slice that stops for every thief keeps none of them waiting.
proof fn nobody_waits(load: Workload, victim: CoreId, slice: Slice) {
  require victim < load.chip.cores.size, slice.task < load.tasks.size
  require 0 <= slice.from, slice.to <= load.tasks[slice.task].units

  spec task = load.tasks[slice.task]

  require every thief in 0..load.chip.cores.size {
    every unit in slice.from + 1..slice.to {
      not calls_for_a_stop(load.chip, thief, victim, task, unit)
    }
  }

  claim answers_promptly(load, victim, slice)
}

proof fn Scheduler.skips_go_unnoticed(self, thief: Int) {
  require @skips_safely(), 0 <= thief < @board.seats.size
  claim if @board.seats[thief] is :idle { @misses_no_checkpoint(thief) }

  if @board.seats[thief] is not :idle or not @can_miss_requests() or @queues.has_task_for(thief) {
    return
  }

  prove every victim in 0..@board.seats.size {
    every unit in @stints[victim].from + 1..@stints[victim].to {
      if @board.seats[victim] is :running(id)
          and unit % @board.workload.tasks[id].checkpoint == 0
          and @stints[victim].time_of(unit) > @now {
        not board.is_worth_moving(
          @board.workload.chip,
          thief,
          victim,
          @board.workload.tasks[id],
          unit,
        ) and not @board.is_open_to(thief, victim)
      }
    }
  } by {
    chip = @board.workload.chip
    stint = @stints[victim]
    task = @board.workload.tasks[stint.task]
    last = stint.to.round_up(task.checkpoint) - task.checkpoint
    last_checkpoint_before(task, unit, stint.to)
    policy.more_units_take_longer(unit - stint.from, last - stint.from, stint.speed)
    prove not @is_quiet_until(thief, stint.time_of(unit))
      and not @is_quiet_until(thief, stint.time_of(last))
    prove @may_skip(victim, unit) and @may_skip(victim, last)
    prove not calls_for_a_stop(chip, thief, victim, task, unit)
    prove not calls_for_a_stop(chip, thief, victim, task, last)
  }
}
