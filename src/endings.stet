// What happens when a slice ends: the core answers any request, and a task that has finished
// releases those that were waiting for it.
part of scheduler

// Stops a running core. If its task has finished, it goes straight on to the next in its own queue.
fn Scheduler.end_slice(edit self, core: CoreId, task: TaskId) {
  proved require @is_due(core) and @board.seats[core] == :running(task)
  claim never panics
  claim suits_skipping(old self, self, core)
  claim @board.moves_left() < (old @board).moves_left()

  // A fast start is made whenever the rule calls for one, and at no other time.
  claim only_starts_fast(old self, self, core, task)
  claim if @placement is :fast_start { leaves_no_faster_core_idle(@board, core, task) }

  // A takeover never makes a task finish later, unless it has fewer units left than was presumed.
  claim delays_no_task(old self, self, core, task)

  if @stints[core].to < @board.workload.tasks[task].units { return @stop_at_checkpoint(core, task) }
  proof @ends_no_sooner(core, task)
  @finish_task(core, task)
  proof @queues.may_run_its_own(core)
  if @queues.lanes.lengths[core] > 0 { @start_queued(core) }
}

// Hands the task over if a thief has asked for it, and otherwise leaves it with its core.
fn Scheduler.stop_at_checkpoint(edit self, core: CoreId, task: TaskId) {
  proved require @is_due(core) and @board.seats[core] == :running(task)
  proved require @stints[core].to < @board.workload.tasks[task].units
  claim never panics
  claim suits_skipping(old self, self, core)
  claim @board.moves_left() < (old @board).moves_left()
  claim delays_no_task(old self, self, core, task)

  proof @takeover_delays_nothing(core, task)
  proof @ends_no_sooner(core, task)
  proof @stops_within_the_limit(core, task)
  request = @open_request(core)
  @now = @stop_time(core)
  :handed_over(thief) = @board.stop(core) else return
  accepted = request else panic("a task is only handed over on request")
  @record.requests.push(Request { ..accepted, moved_at: @stints[core].to })
  @record.stints.push(@stints[core])
  @stints[thief] =
    Stint.new(@board.workload, thief, task, @board.granted[task], @now, accepted.cost)
}

// Frees the core and any thief that asked too late, and releases the tasks that are now ready.
fn Scheduler.finish_task(edit self, core: CoreId, task: TaskId) {
  proved require @is_due(core) and @board.seats[core] == :running(task)
  proved require @stints[core].to == @board.workload.tasks[task].units
  claim never panics
  claim suits_skipping(old self, self, core) and takes_nothing(old self, self)
  claim @board.moves_left() < (old @board).moves_left()
  claim @board.seats[core] is :idle and @now == (old self).stop_time(core)
  claim only_starts_fast(old self, self, core, task)
  claim if @placement is :fast_start { leaves_no_faster_core_idle(@board, core, task) }

  proof @ends_no_sooner(core, task)
  proof @stops_within_the_limit(core, task)
  request = @open_request(core)
  @now = @stop_time(core)
  _ = @board.stop(core)
  if request is some(too_late) { @record.requests.push(too_late) }
  @record.stints.push(@stints[core])

  idle = if @placement is :fast_start { @board.idle_above(core) } else { List<CoreId>() }
  starts = @queues.release(core, task, idle)
  start_as_steals(edit @board, edit @stints, starts, @now)
  @record.steals += starts.size
  prove every id, place in @board.places {
    id < @queues.progress.stages.size and @queues.progress.stages[id] == stage_of(place)
  }

  prove only_starts_fast(old self, self, core, task)
  prove if @placement is :fast_start { leaves_no_faster_core_idle(@board, core, task) }
}

// Gives idle cores the tasks that have just become ready, each at the cost of a steal.
fn start_as_steals(edit board: Board, edit stints: List<Stint>, starts: [Start], now: Int) {
  proved require stints.size == board.seats.size and 0 <= now <= board.serial_ticks()
  proved require queues.are_apart(starts) and every start in starts {
    start.core < board.seats.size
      and start.task < board.places.size
      and board.seats[start.core] is :idle
      and board.places[start.task] is :unstarted
      and is_allowed(board.workload.tasks[start.task], board.workload.chip.cores[start.core])
      and every earlier in board.workload.tasks[start.task].after {
        board.places[earlier] is :finished
      }
  }

  claim never panics
  claim adds_starts(old board, board, starts)
    and times_starts(old stints, stints, board.workload, starts, now)

  for at, start in starts {
    invariant adds_starts(old board, board, starts[..at])

    // allow(slow-guard): it looks at each link of the graph once in a run.
    board.start(start.core, start.task)
    stints[start.core] =
      Stint.new(board.workload, start.core, start.task, 0, now, board.workload.chip.steal_cost)
  }
}

// Describes the request that `victim` is about to answer, if there is one.
fn Scheduler.open_request(self, victim: CoreId) -> Request? {
  proved require victim < @board.seats.size and @board.seats[victim] is :running(_)
  claim never panics
  claim (result is none) == (@board.askers[victim] is none)
  claim if result is some(request) {
    request.was_justified(@board.workload.chip)
      and request.cost == board.move_cost(@board.workload, @stints[victim].task)
  }

  thief = try @board.askers[victim]
  offer = @board.offer(thief, victim) else panic("only a running core is asked")
  Request {
    thief,
    victim,
    task: @stints[victim].task,
    saving: offer.saving(),
    cost: offer.cost,
    asked: @asked[thief],
    answered: @stop_time(victim),
    moved_at: none,
  }
}

// Returns when a running core stops. A racing core may report after the clock has passed its end.
fn Scheduler.stop_time(self, core: CoreId) -> Int { max(@now, @stints[core].ended) }

// Whether a task that was asked for has gone to its thief, and will end no later for it. That's
// only promised in simulated order, and if the task has as many units left as was presumed.
spec fn delays_no_task(before: Scheduler, after: Scheduler, core: CoreId, id: TaskId) -> Bool {
  task = before.board.workload.tasks.get(id) else return true
  done = before.board.granted[id]
  if after.pace is :in_order
      and done < task.units
      and board.left_at(task, done.round_up(task.checkpoint)) <= task.units - done
      and before.board.askers.get(core) is some(some(thief)) {
    after.board.seats.get(thief) == some(:holding(id))
      and after.stints[thief].time_of(task.units) <= before.stints[core].time_of(task.units)
  }
}

// Whether each other task that has gone to another core is one that came after `core`'s task, and
// went to a faster core that had none, as a steal in this tick and in a run with fast starts.
spec fn only_starts_fast(before: Scheduler, after: Scheduler, core: CoreId, task: TaskId) -> Bool {
  load = after.board.workload
  core < after.board.seats.size and every other, seat in after.board.seats {
    if task_of(seat) is some(id)
        and id != task
        and other != core
        and before.board.seats.get(other) != some(seat) {
      after.placement is :fast_start
        and load.tasks[id].after.has(task)
        and load.chip.cores[other].speed > load.chip.cores[core].speed
        and before.board.seats.get(other) is some(:idle | :asking(_))
        and is_stolen_at(load, after.stints[other], other, id, after.now)
    }
  }
}

// Whether, for each task that was only waiting for `finished`, an idle core that may run it and is
// faster than `core` was only passed over for a higher-ranked one.
spec fn leaves_no_faster_core_idle(board: Board, core: CoreId, finished: TaskId) -> Bool {
  every id, task in board.workload.tasks {
    if task.after.has(finished)
        and every earlier in task.after { board.places[earlier] is :finished } {
      every other in 0..board.seats.size {
        if board.is_idle_above(other, core) and is_allowed(task, board.workload.chip.cores[other]) {
          board.places[id] is :on(chosen) and chosen < other
        }
      }
    }
  }
}
