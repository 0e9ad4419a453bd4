// Predicts a run without doing its work. A thread can't take back work that it has done, so it has
// to stop at every checkpoint where somebody might be asking (lookahead.stet), and on a wide chip
// that can be hundreds of stops for each task. Here there's no work to take back. So a core only
// plans to stop for the cores that are idle now, and its slice's end is moved when those change.
part of scheduler

type Forecast {
  scheduler: Scheduler,
  idlers: List<CoreId>,  // the cores that the slices are fitted to
}
  claim @scheduler.pace is :in_order and @scheduler.are_idlers(@idlers)
  claim every core in 0..@scheduler.board.seats.size { @scheduler.is_fitted(core, @idlers) }

// Runs a workload on this thread, keeping the clock but skipping the work itself.
pub fn predict(load: Workload, strategy: Strategy, placement: Placement = :queue) -> Record {
  claim terminates
  claim never panics

  // The record is of the whole run, and of this workload.
  claim every id, task in load.tasks { record.units_in(result.stints, id) == task.units }
  claim every stint in result.stints { stint.is_timed_right(load) }

  var forecast = Forecast.new(load, strategy, placement)
  while forecast.scheduler.next_core() is some(core) {
    invariant forecast.scheduler.board.workload == load
    decreases forecast.scheduler.board.moves_left()

    forecast.step(core)
  }

  forecast.scheduler.record
}

fn Forecast.new(load: Workload, strategy: Strategy, placement: Placement) -> Forecast {
  scheduler = Scheduler.new(load, strategy, :in_order, placement)
  idlers = scheduler.idlers()
  Forecast { scheduler, idlers }
}

// Takes the place of `Scheduler.step`, and differs only in where slices end.
fn Forecast.step(edit self, core: CoreId) {
  proved require @scheduler.is_due(core)

  // Skipping checkpoints never hides a takeover from an idle core, or keeps a thief waiting longer.
  claim every thief, seat in @scheduler.board.seats {
    seat is not :idle or @scheduler.misses_no_checkpoint(thief)
  } by {
    @scheduler.fitted_slices_hide_nothing(@idlers, thief)
  }

  // Every step brings the end of the run closer.
  claim terminates
  claim never panics
  claim @scheduler.board.moves_left() < (old @scheduler.board).moves_left()
  claim @scheduler.board.workload == old @scheduler.board.workload

  // No core asks while a task that it may run is queued, or in a run that only steals.
  claim before Board.ask(_, thief, _) {
    old @scheduler.strategy is :takeovers and not (old @scheduler.queues).has_task_for(thief)
  }

  @scheduler.make_move(core)
  proof a_move_keeps_slices_fitted(old @scheduler, @scheduler, @idlers)
  idlers = @scheduler.idlers()
  if idlers != @idlers { @scheduler.refit_slices(@idlers, idlers) }
  @idlers = idlers
  if @scheduler.board.seats[core] is :holding(task) {
    _ = @scheduler.grant_slice(core, task, @scheduler.stop_for(@idlers, core))
  }

  prove every other in 0..@scheduler.board.seats.size { @scheduler.is_fitted(other, @idlers) }
}

// Returns the cores that would ask for a takeover if one paid, in rank order. It leaves out those
// that follow a faster one of their kind, since whatever would pay for them would pay for that one.
fn Scheduler.idlers(self) -> List<CoreId> {
  claim never panics
  claim @are_idlers(result)

  var idlers = List<CoreId>(), from = 0
  if @strategy is :stealing { return idlers }
  while @board.seats[from..].find(:idle) is some(offset) {
    invariant from <= @board.seats.size and @are_idlers_among(idlers, from)
    decreases @board.seats.size - from

    core = from + offset
    proof @its_kind_has_the_same_queues(core)
    if @queues.lanes.count_for(core) == 0 { idlers.push(core) }
    from = @kind_ends[core]
  }

  idlers
}

// Returns the idlers that a task's stops depend on. Unless it's choosy, the fastest decides.
fn bidders_for(task: Task, idlers: [CoreId]) -> [CoreId] {
  if task.is_choosy() { idlers } else { idlers.first_items(1) }
}

// Moves the ends of the slices that were fitted to `were`, so that they suit `idlers`.
fn Scheduler.refit_slices(edit self, were: [CoreId], idlers: [CoreId]) {
  proved require @pace is :in_order and @are_cores_by_rank(were) and @are_cores_by_rank(idlers)
  proved require every core in 0..@board.seats.size { @is_fitted(core, were) }
  claim never panics
  claim every core in 0..@board.seats.size { @is_fitted(core, idlers) }
  claim only_moves_stops(old self, self)

  for core in 0..@board.seats.size {
    invariant every other in 0..core { @is_fitted(other, idlers) }
    invariant every other in core..@board.seats.size { @is_fitted(other, were) }

    proof @needs_no_refit(core, were, idlers)
    :running(id) = @board.seats[core] else continue
    if not @can_move_up(id, core) { continue }
    has_to_stop = @board.askers[core] is not none or @stints[core].ended <= @now
    if has_to_stop { continue }
    task = @board.workload.tasks[id]
    if bidders_for(task, were) != bidders_for(task, idlers) {
      @move_stop(core, id, @stop_for(idlers, core))
    }
  }
}

// Makes a running core's slice end at unit `to`, which may be sooner or later than it would have.
fn Scheduler.move_stop(edit self, core: CoreId, task: TaskId, to: Int) {
  proved require core < @board.seats.size and @board.seats[core] == :running(task)
  proved require @board.askers[core] is none and @may_stop_at(core, to)
  claim never panics
  claim only_moves_stops(old self, self)
  claim record.moves_one_end(old @stints, @stints, core, to)

  ended = @time_at(core, to)
  @stints[core].to = to
  @stints[core].ended = ended
  @board.regrant(core, task, to)
}

// Returns the first checkpoint from now on at which a core has to stop for one of the `idlers`, or
// its task's end.
fn Scheduler.stop_for(self, idlers: [CoreId], core: CoreId) -> Int {
  proved require @pace is :in_order and @are_cores_by_rank(idlers)
  proved require core < @board.seats.size and task_of(@board.seats[core]) is not none
  proved require @board.seats[core] is :holding(_) or @now < @stints[core].ended
  claim never panics
  claim @may_stop_at(core, result)
  claim passes_no_stop(@board.workload, @stints[core], result, @now, idlers)

  stint = @stints[core]
  task = @board.workload.tasks[stint.task]
  passed = stint.units_done_at(@now)
  var end: Int = task.units
  if passed >= end { return end }
  bidders = bidders_for(task, idlers)
  for at, thief in bidders {
    invariant board.is_valid_end(task, passed, end)
    invariant every other in bidders[..at] {
      every unit in passed + 1..end {
        not calls_for_a_stop(@board.workload.chip, other, core, task, unit)
      }
    }

    if thief >= core { break }
    end = min(end, first_stop_for(@board.workload.chip, thief, core, task, passed))
  }

  proof ranked_by_speed(@board.workload.chip)
  proof the_bidders_decide(@board.workload, stint, end, @now, idlers)
  end
}
