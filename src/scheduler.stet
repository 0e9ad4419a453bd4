// Decides what each worker does next, and keeps the simulated clock. A worker calls `step`, does
// the slice that it's given, if any, and calls `step` again when `next_core` names it.
part endings, forecast, lookahead, stops
part proofs/endings, proofs/forecast, proofs/lookahead, proofs/scheduler, proofs/stops

import ./board { Board, Place, Slice, task_of }
import ./policy { Offer }
import ./progress { Stage }
import ./queues { Queues, Start }
import ./record { Record, Request, Stint }
import ./workload { Chip, CoreId, Task, TaskId, Units, Workload, is_allowed, speed_of }

pub type Strategy = stealing | takeovers  // With `takeovers`, workers still steal first.

// Whether workers take their steps in simulated order, or each as soon as it can. A racing run
// keeps every rule of the handshake, but its times mean nothing.
pub type Pace = in_order | racing

// Where a task goes when it becomes ready. With `fast_start`, it's only queued if no idle core that
// may run it is faster than the one that finished its last predecessor.
pub type Placement = queue | fast_start

// What an idle core can do.
type Move = take_queued | ask(victim: CoreId)

pub type Scheduler {
  pub readonly board: Board,
  pub readonly record: Record = Record {},
  strategy: Strategy,
  pace: Pace,
  placement: Placement,
  queues: Queues,
  stints: List<Stint>,      // for each core that has a task, its stint up to the end of its slice
  asked: List<Int>,         // for each core that's waiting for an answer, when it asked
  shortest_task: Int,       // the fewest ticks that any task takes on any core
  kind_ends: List<CoreId>,  // for each core, the next one of another kind
  top_cores: List<CoreId>,  // for each task, the first core that may run it
  now: Int = 0,
}
  claim workload.are_top_cores(@top_cores, @board.workload)
  claim workload.are_kind_ends(@kind_ends, @board.workload.chip)
  // The queues and the board agree about every task.
  claim @queues.lanes.workload == @board.workload
  claim every task, place in @board.places {
    task < @queues.progress.stages.size and @queues.progress.stages[task] == stage_of(place)
  }
  claim @stints.size == @board.seats.size and @asked.size == @board.seats.size and @now >= 0
  // A core's stint is of its own task, and ends when the timing formula says that its slice will.
  claim every core, seat in @board.seats {
    if task_of(seat) is some(task) {
      stint = @stints[core]
      stint.core == core
        and stint.task == task
        and stint.to == @board.granted[task]
        and stint.claimed <= @now
        and stint.is_timed_right(@board.workload)
    }
  }
  claim every core, seat in @board.seats {
    if seat is :running(task) {
      board.is_valid_end(@board.workload.tasks[task], @stints[core].from, @stints[core].to)
    }
  }
  // In simulated order, the clock never passes the end of a slice before its core has stopped.
  claim if @pace is :in_order {
    every core, seat in @board.seats { task_of(seat) is none or @now <= @stints[core].ended }
  }
  // The times that are reported follow the formula too, and lie in the past.
  claim every stint in @record.stints {
    stint.is_timed_right(@board.workload) and stint.ended <= @now
  }
  // Every stint that has ended is reported, so the record accounts for all the earlier units.
  claim every task, place in @board.places {
    record.units_in(@record.stints, task)
      == if place is :on(core) { @stints[core].from } else { @board.granted[task] }
  }
  // Each request that's reported came from a faster core, and has a saving above its cost.
  claim every request in @record.requests { request.was_justified(@board.workload.chip) }
  // A run never takes longer than if all its moves were made one after another, which is what keeps
  // the clock from overflowing.
  claim @now <= @board.serial_ticks() and every core, seat in @board.seats {
    if task_of(seat) is some(task) {
      @stints[core].time_of(@board.done[task]) <= @board.serial_ticks()
    }
  }
  // The units that are done were done in the past.
  claim every core, seat in @board.seats {
    if task_of(seat) is some(task) {
      done = @board.done[task]
      done == @stints[core].from
        or (done > @stints[core].from and @stints[core].time_of(done) <= @now)
    }
  }
  // Looking ahead relies on this (`queues_last_until`).
  claim @shortest_task >= 0 and every task in @board.workload.tasks {
    1 <= @shortest_task <= policy.ticks_for(task.units, task.top_speed(@board.workload.chip))
  }
  // There are no more steals than tasks, so their count can't overflow.
  claim 0 <= @record.steals <= @board.places.count(place => place is not :unstarted)

spec fn stage_of(place: Place) -> Stage {
  match place {
    :unstarted => :unstarted
    :on(_) => :started
    :finished => :finished
  }
}

pub fn Scheduler.new(
  load: Workload,
  strategy: Strategy,
  pace: Pace = :in_order,
  placement: Placement = :queue,
) -> Scheduler {
  claim result.skips_safely()

  core_count = load.chip.cores.size
  unused = Stint { core: 0, task: 0, speed: 1, from: 0, to: 0, claimed: 0, began: 0, ended: 0 }
  Scheduler {
    board: Board.new(load),
    strategy,
    pace,
    placement,
    queues: Queues.new(load),
    stints: List.filled(core_count, unused),
    asked: List.filled(core_count, 0),
    shortest_task: fewest_ticks(load),
    kind_ends: load.chip.kind_ends(),
    top_cores: load.top_cores(),
  }
}

// Whether a step would change anything for this core.
spec fn Scheduler.has_move(self, core: Int) -> Bool {
  0 <= core < @board.seats.size and match @board.seats[core] {
    :running(_) | :holding(_) => true
    :idle => @has_work_for(core)
    :asking(_) => false
  }
}

// Whether this core may take the next step. In simulated order, slices end in the order of their
// times, and an idle core waits for those that end in this tick.
pub spec fn Scheduler.is_due(self, core: Int) -> Bool {
  @has_move(core)
    and (@pace is :racing or every other, seat in @board.seats {
      match @board.seats[core] {
        :running(_) => task_of(seat) is none or @stints[core].ended <= @stints[other].ended
        :idle => seat is not :running(_) or @now < @stints[other].ended
        :holding(_) | :asking(_) => true
      }
    })
}

spec fn Scheduler.has_work_for(self, thief: Int) -> Bool {
  @queues.has_task_for(thief)
    or (@strategy is :takeovers
      and any victim in 0..@board.seats.size { @board.is_open_to(thief, victim) })
}

// Returns the core whose step comes next, or none if the run is over. Within a tick, slices end
// before idle cores look for work, and faster cores go first. In a race, running cores don't wait
// to be named, so the others come first.
pub fn Scheduler.next_core(self) -> CoreId? {
  // The run isn't over while any core has a task or is waiting for an answer, or work is queued.
  claim if result is none {
    every core, seat in @board.seats { seat is :idle and not @queues.has_task_for(core) }
  }

  // Nor while any task is unfinished, so a core is named for as long as there's anything to do.
  claim if result is none {
    every place in @board.places { place is :finished }
  } by {
    @queues.nothing_is_stranded()
    progress.nothing_is_left_behind(@queues.progress)
  }

  claim if result is some(core) { @is_due(core) }

  // The clock never moves on while an idle core could take queued work or a takeover that pays.
  claim if result is some(core)
      and @board.seats[core] is :running(_)
      and @stints[core].ended > @now {
    every thief, seat in @board.seats { seat is not :idle or not @has_work_for(thief) }
  }

  earliest = @earliest_running()
  if @pace is :in_order and earliest is some(core) and @stints[core].ended <= @now { return core }
  if @board.seats.find_where(seat => seat is :holding(_)) is some(core) { return core }
  @first_idle_with_work() else earliest
}

fn Scheduler.first_idle_with_work(self) -> CoreId? {
  claim match result {
    some(core) => core < @board.seats.size and @board.seats[core] is :idle and @has_work_for(core)
    none => every core, seat in @board.seats { seat is not :idle or not @has_work_for(core) }
  }

  fastest = try @board.seats.find(:idle)
  if @choose_move(fastest) is not none { return fastest }

  // If an idle core has nothing to do, then no slower one of its kind has. One of another kind may
  // have queued work, but can only have a takeover of a choosy task.
  proof @fastest_of_its_kind_decides(fastest)
  var from = @kind_ends[fastest]
  if from == @board.seats.size { return none }
  victims = @choosy_victims(fastest)
  while @board.seats[from..].find(:idle) is some(offset) {
    invariant fastest < from <= @board.seats.size
      and every other in 0..from { @board.seats[other] is not :idle or not @has_work_for(other) }

    decreases @board.seats.size - from

    core = from + offset
    if @queues.lanes.count_for(core) > 0 { return core }
    if victims.any(victim => victim > core and @board.may_ask(core, victim)) { return core }
    proof @only_choosy_victims_are_left(fastest, core, victims)
    proof @fastest_of_its_kind_decides(core)
    from = @kind_ends[core]
  }

  none
}

// Returns the cores below `thief` whose task is choosy, and can move up.
fn Scheduler.choosy_victims(self, thief: CoreId) -> List<CoreId> {
  proved require thief < @board.seats.size
  claim never panics
  claim every core: CoreId {
    result.has(core) == (core > thief and @is_choosy_victim(core))
  }

  var victims = List<CoreId>()
  if @strategy is :stealing { return victims }
  for core in thief + 1..@board.seats.size {
    :running(id) = @board.seats[core] else continue
    if @can_move_up(id, core) and @board.workload.tasks[id].is_choosy() { victims.push(core) }
  }

  victims
}

// Whether a core that outranks `core` may run the task. If none may, nobody will ask for it there.
fn Scheduler.can_move_up(self, task: TaskId, core: CoreId) -> Bool { @top_cores[task] < core }

// Returns whether a core may take a step although `next_core` names another.
pub fn Scheduler.may_jump_the_line(self, core: CoreId) -> Bool {
  require core < @board.seats.size
  claim result == (@pace is :racing and @is_due(core))

  @pace is :racing and match @board.seats[core] {
    :running(_) | :holding(_) => true
    :idle => @choose_move(core) is not none
    :asking(_) => false
  }
}

fn Scheduler.earliest_running(self) -> CoreId? {
  claim if result is none {
    every seat in @board.seats { seat is not :running(_) }
  }

  claim if result is some(core) {
    core < @board.seats.size and @board.seats[core] is :running(_)
  }

  claim if result is some(core) {
    every other, seat in @board.seats {
      seat is not :running(_) or @stints[core].ended <= @stints[other].ended
    }
  }

  var earliest: CoreId? = none, soonest = 0
  for core, seat in @board.seats {
    invariant if earliest is some(first) {
      first < core and @board.seats[first] is :running(_) and soonest == @stints[first].ended
    }

    invariant every other in 0..core {
      @board.seats[other] is not :running(_)
        or (earliest is not none and soonest <= @stints[other].ended)
    }

    if seat is :running(_) and (earliest is none or @stints[core].ended < soonest) {
      earliest = core
      soonest = @stints[core].ended
    }
  }

  earliest
}

// Ends the core's slice, or finds it work if it's idle. Returns what it should do now.
pub fn Scheduler.step(edit self, core: CoreId) -> Slice? {
  proved require @is_due(core) and @skips_safely()
  claim @skips_safely()

  // The worker is told to do exactly the units that the board counts as given out.
  claim match result {
    some(slice) => @board.seats[core] == :running(slice.task)
      and slice.from == (old @board.granted)[slice.task]
      and @board.granted == (old @board.granted).with_item_at(slice.task, slice.to)
    none => @board.granted == old @board.granted
  }

  // They're of a task that this core may run.
  claim if result is some(slice) {
    is_allowed(@board.workload.tasks[slice.task], @board.workload.chip.cores[core])
  }

  // Skipping checkpoints never hides a takeover from an idle core, or keeps a thief waiting longer.
  claim every thief, seat in @board.seats { seat is not :idle or @misses_no_checkpoint(thief) } by {
    @skips_go_unnoticed(thief)
  }

  // In a race, a thief may turn up at any moment, and still only waits for the next checkpoint.
  claim if @pace is :racing and @strategy is :takeovers and result is some(slice) {
    answers_promptly(@board.workload, core, slice)
  }

  // Every step brings the end of the run closer.
  claim terminates
  claim never panics
  claim @board.moves_left() < (old @board).moves_left()

  // No core asks while a task that it may run is queued, or in a run that only steals.
  claim before Board.ask(_, thief, _) {
    old @strategy is :takeovers and not (old @queues).has_task_for(thief)
  }

  @make_move(core)
  proof if old @board.seats[core] is not :holding(_) {
    a_move_keeps_skips_safe(old self, self, core)
  }

  :holding(task) = @board.seats[core] else return none
  spec holding = self
  slice = @grant_slice(core, task, @safe_stop(core, task))
  proof a_grant_keeps_skips_safe(holding, self, core, slice)
  slice
}

// Does all of a step except for giving the core its next slice.
fn Scheduler.make_move(edit self, core: CoreId) {
  proved require @is_due(core)
  claim never panics
  claim if old @board.seats[core] is :holding(_) {
    identical(self, old self)
  } else {
    @board.moves_left() < (old @board).moves_left() and suits_skipping(old self, self, core)
  }

  match @board.seats[core] {
    :running(task) => @end_slice(core, task)
    :idle => @look_for_work(core)
    :holding(_) | :asking(_) => {}
  }
}

// Lets a core work on its task up to unit `to`. It's for the caller to show that no request is
// missed on the way, since threads and predictions have different reasons for that.
fn Scheduler.grant_slice(edit self, core: CoreId, task: TaskId, to: Int) -> Slice {
  proved require core < @board.seats.size and @board.seats[core] == :holding(task)
  proved require board.is_valid_end(@board.workload.tasks[task], @board.granted[task], to)
  claim result == Slice { task, from: old @stints[core].to, to }
  claim only_grants(old self, self, core, task, to)
  claim @board.moves_left() < (old @board).moves_left()

  ended = @time_at(core, to)
  proof policy.more_units_take_longer(
    @stints[core].to - @stints[core].from,
    to - @stints[core].from,
    @stints[core].speed,
  )
  @stints[core].to = to
  @stints[core].ended = ended
  @board.grant(core, to)
}

// Whether `after` is `before` with `core` running its task up to unit `to`.
spec fn only_grants(before: Scheduler, after: Scheduler, core: Int, task: TaskId, to: Int) -> Bool {
  0 <= core < before.board.seats.size
    and after.board.workload == before.board.workload
    and after.board.seats == before.board.seats.with_item_at(core, :running(task))
    and after.board.askers == before.board.askers
    and record.moves_one_end(before.stints, after.stints, core, to)
    and identical(after.queues, before.queues)
    and after.shortest_task == before.shortest_task
    and after.strategy == before.strategy
    and after.pace == before.pace
    and after.now == before.now
}

fn Scheduler.look_for_work(edit self, core: CoreId) {
  proved require @is_due(core) and @board.seats[core] is :idle
  claim suits_skipping(old self, self, core)
  claim @board.moves_left() < (old @board).moves_left()

  match @choose_move(core) else return {
    :take_queued => @start_queued(core)
    :ask(victim) => {
      @board.ask(core, victim)
      @asked[core] = @now
    }
  }
}

fn Scheduler.choose_move(self, core: CoreId) -> Move? {
  proved require core < @board.seats.size
  claim (result is not none) == @has_work_for(core)

  if @queues.lanes.count_for(core) > 0 { return :take_queued }
  if @strategy is :stealing { return none }
  :ask(try @choose_victim(core))
}

// Of the takeovers that pay, picks the task that's expected to finish last, since that's the tail.
fn Scheduler.choose_victim(self, thief: CoreId) -> CoreId? {
  claim match result {
    some(victim) => @board.is_open_to(thief, victim)
    none => every victim in 0..@board.seats.size { not @board.is_open_to(thief, victim) }
  }

  var chosen: CoreId? = none, latest = 0
  for victim in thief + 1..@board.seats.size {
    if not @board.may_ask(thief, victim) { continue }
    task = @board.workload.tasks[@stints[victim].task]
    reached = @stints[victim].to
    finish =
      @time_at(victim, reached.round_up(task.checkpoint) + policy.presumed_left(task, reached))
    if chosen is none or finish > latest {
      chosen = victim
      latest = finish
    }
  }

  chosen
}

// Starts the first task of the core's own queue, or else steals one.
fn Scheduler.start_queued(edit self, core: CoreId) {
  proved require core < @board.seats.size
    and @board.seats[core] is :idle
    and @queues.has_task_for(core)
  claim suits_skipping(old self, self, core)
  claim @board.seats[core] is :holding(task)
    and @board.seats == (old @board.seats).with_item_at(core, :holding(task))
    and (old @board.places)[task] is :unstarted
    and @board.places == (old @board.places).with_item_at(task, :on(core))
    and @stints == (old @stints).with_item_at(core, @stints[core])
  claim @now == old @now and @next_start(core) >= @now + @shortest_task
  claim every other in 0..@board.seats.size {
    @queues.count_for(other) >= (old @queues).count_for(other) - 1
  }

  claim @board.moves_left() < (old @board).moves_left()

  is_steal = @queues.lanes.lengths[core] == 0
  task = @queues.take_for(core)

  // allow(slow-guard): it looks at each link of the graph once in a run.
  @board.start(core, task)
  if is_steal { @record.steals += 1 }
  cost = if is_steal { @board.workload.chip.steal_cost } else { 0 }
  @stints[core] = Stint.new(@board.workload, core, task, 0, @now, cost)
}

// Returns when the core will reach a unit of its task. It counts from the start of the stint, so
// that rounding doesn't add up over checkpoints. The unit may be as far off as a thief could
// presume the task's end to be, which is a checkpoint's length and an overrun past its real end.
fn Scheduler.time_at(self, core: CoreId, unit: Int) -> Int {
  proved require core < @board.seats.size and task_of(@board.seats[core]) is not none
  proved require @stints[core].from <= unit <= 3 * workload.max_amount
  claim result == @stints[core].time_of(unit)

  stint = @stints[core]
  stint.began + (unit - stint.from).ceil_div(stint.speed)
}
