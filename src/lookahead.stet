// How threads skip checkpoints. A thread can't take back work that it has done, so before each
// slice it looks ahead to when each faster core could first ask for its task, and only passes the
// checkpoints that come before that. proofs/lookahead.stet says why that misses no request.
part of scheduler

// A core that could ask for a task, though not before `quiet_until`. That may be long after it's
// free of its present task, if there's queued work for it.
data Thief { core: CoreId, quiet_until: Int }

// Whether a slice only passes checkpoints at which no move would pay, and only passes any if no
// thief could ask during it.
spec fn answers_promptly(load: Workload, victim: Int, slice: Slice) -> Bool {
  opaque

  task = load.tasks[slice.task]
  every thief in 0..load.chip.cores.size {
    every unit in slice.from + 1..slice.to {
      if unit % task.checkpoint == 0 {
        not board.is_worth_moving(load.chip, thief, victim, task, unit)
          and not board.is_worth_asking(load, thief, victim, task, slice.to)
      }
    }
  }
}

// Returns how far a core may work before it has to look for a request. Stopping at every checkpoint
// would give the same run, but this skips those that come before any request could.
fn Scheduler.safe_stop(self, core: CoreId, id: TaskId) -> Int {
  proved require core < @board.seats.size and @board.seats[core] == :holding(id)
  claim never panics
  claim board.is_valid_end(@board.workload.tasks[id], @board.granted[id], result)
  claim if @can_miss_requests() {
    every unit in @stints[core].to + 1..result { @may_skip(core, unit) }
  }

  claim if @pace is :racing and @strategy is :takeovers {
    answers_promptly(@board.workload, core, Slice { task: id, from: @stints[core].to, to: result })
  }

  chip = @board.workload.chip
  task = @board.workload.tasks[id]
  done = @stints[core].to
  if @strategy is :stealing { return task.units }
  earliest = @first_stop_for_anyone(core, task, done)
  if @pace is :racing {
    proof nobody_waits(@board.workload, core, Slice { task: id, from: done, to: earliest })
    return earliest
  }

  // A thief only calls for a stop once it could ask, and a move to it could pay.
  var end: Int = task.units, thieves = List<Thief>()
  for thief in 0..core {
    invariant board.is_valid_end(task, done, end)

    // The thieves that were kept stand for all the cores so far, and none of them is missed.
    invariant @speak_for(thieves, thief) and @stops_in_time_for(core, thieves, end)

    if end <= earliest or chip.cores[thief].speed <= chip.cores[core].speed {
      proof @may_skip_until(core, thieves, thief, end)
      return end
    }

    found = @first_of_its_kind_at(thief, thieves)
    proof @speak_for_one_more(thieves, thief, found)
    quiet_until = found else continue
    first = first_stop_for(chip, thief, core, task, done)
    stop = max(first, @first_stop_after(core, id, quiet_until))
    proof @stops_for_one_more(core, thieves, end, Thief { core: thief, quiet_until }, stop)
    thieves.push(Thief { core: thief, quiet_until })
    end = min(end, stop)
  }

  proof @may_skip_until(core, thieves, core, end)
  end
}

// Returns a time before which a core can't ask for anything. Returns none if the last of the
// `faster` thieves is of its kind and could ask as soon, since whatever would pay for this core
// would pay for that one.
fn Scheduler.first_of_its_kind_at(self, core: CoreId, faster: [Thief]) -> Int? {
  proved require core < @board.seats.size and @speak_for(faster, core)
  claim never panics
  claim @is_heard(core, faster, result)

  proof @quiet_until_its_step(core)
  proof @queues_last(core)
  proof if faster.last() is some(rival) { @quiet_until_then(core, rival.quiet_until) }
  if faster.last() is some(rival) and core < @kind_ends[rival.core] {
    if rival.quiet_until <= @next_step_at(core) or rival.quiet_until <= @queues_last_until(core) {
      return none
    }

    quiet_until = @busy_until(core, faster, rival.quiet_until)
    if rival.quiet_until <= quiet_until { return none }
    return max(quiet_until, @queues_last_until(core))
  }

  max(@busy_until(core, faster, Int.max_value()), @queues_last_until(core))
}

// Returns the first checkpoint after `done` units at which `victim` would have to stop if all the
// faster cores were idle, or the task's end.
fn Scheduler.first_stop_for_anyone(self, victim: CoreId, task: Task, done: Int) -> Int {
  proved require victim < @board.seats.size and 0 <= done < task.units
  claim never panics
  claim board.is_valid_end(task, done, result)
  claim every thief in 0..@board.seats.size {
    every unit in done + 1..result {
      not calls_for_a_stop(@board.workload.chip, thief, victim, task, unit)
    }
  }

  // No move pays sooner than one to the fastest core of its kind.
  var first: Int = task.units, thief = 0
  while thief < victim {
    decreases @board.seats.size - thief

    proof @its_kind_calls_for_no_more(thief, victim, task)
    first = min(first, first_stop_for(@board.workload.chip, thief, victim, task, done))
    thief = @kind_ends[thief]
  }

  proof ranked_by_speed(@board.workload.chip)
  first
}

// Returns the first checkpoint that a core has yet to reach at `time`, or its task's end.
fn Scheduler.first_stop_after(self, core: CoreId, id: TaskId, time: Int) -> Int {
  proved require core < @board.seats.size and @board.seats[core] == :holding(id) and time >= 0
  claim never panics
  claim board.is_valid_end(@board.workload.tasks[id], @stints[core].to, result)
  claim every unit in @stints[core].to + 1..result {
    unit % @board.workload.tasks[id].checkpoint != 0 or @stints[core].time_of(unit) <= time
  }

  task = @board.workload.tasks[id]
  stint = @stints[core]
  if time >= @time_at(core, task.units) { return task.units }
  next_stop(task, max(stint.units_done_at(time), stint.to))
}

// Returns a time before which a core can't look for work. It may lose its task before the end, but
// only to one of the `faster` thieves, once that one could ask and the move pays. It needn't look
// beyond `limit`.
fn Scheduler.busy_until(self, core: CoreId, faster: [Thief], limit: Int) -> Int {
  proved require core < @board.seats.size and @speak_for(faster, core) and limit >= 0
  claim never panics
  claim @is_quiet_until(core, result)

  proof @quiet_until_its_step(core)
  (:running(id) | :holding(id)) = @board.seats[core] else return @next_step_at(core)
  task = @board.workload.tasks[id]
  stint = @stints[core]
  if stint.to == task.units or @board.askers[core] is not none { return stint.ended }

  var until = min(@time_at(core, task.units), limit)
  for at, thief in faster {
    invariant every other in faster[..at] {
      until <= other.quiet_until or leaves_alone(@board.workload, other.core, stint, until)
    }

    if thief.quiet_until >= until { continue }
    lost_at =
      first_stop_for(@board.workload.chip, thief.core, core, task, max(stint.to - 1, stint.from))
    proof leaves_alone_until(@board.workload, thief.core, stint, lost_at)
    proof sooner_is_safer(@board.workload, stint)
    until = min(until, max(thief.quiet_until, @time_at(core, lost_at)))
  }

  proof @kept_until(core, faster, until)
  until
}

// Returns when a core's slice will end, or when it will have its answer.
fn Scheduler.next_step_at(self, core: CoreId) -> Int {
  proved require core < @board.seats.size

  match @board.seats[core] {
    :running(_) | :holding(_) => @stints[core].ended
    :asking(victim) => @stints[victim].ended
    :idle => @now
  }
}

// Returns a time before which the queues can't run out of tasks that `core` may run, even if every
// core starts one now and then another as often as the shortest task allows.
fn Scheduler.queues_last_until(self, core: CoreId) -> Int {
  proved require core < @board.seats.size
  claim never panics
  claim result >= @now and result == @dry_at(core)

  rounds = max(@queues.lanes.count_for(core) - 1, 0) / @board.seats.size
  proof sum_bounds(
    @board.workload.tasks.value,
    task => task.units + task.most_presumed(),
    @shortest_task,
    2 * workload.max_amount,
  )
  @now + rounds * @shortest_task
}

fn fewest_ticks(load: Workload) -> Int {
  claim result >= 1 and every task in load.tasks {
    result <= policy.ticks_for(task.units, task.top_speed(load.chip))
  }

  var fewest: Int = workload.max_amount
  for task in load.tasks {
    fewest = min(fewest, Int(task.units).ceil_div(task.top_speed(load.chip)))
  }

  fewest
}
