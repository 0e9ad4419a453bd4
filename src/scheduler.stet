// Decides what each worker does next, and keeps the simulated clock. A worker calls `step`, does
// the slice that it's given, if any, and calls `step` again when `next_core` names it.
import ./board { Board, Slice }
import ./queues { Queues }
import ./record { Record, Stint }
import ./workload { CoreId, TaskId, Workload }

pub type Scheduler {
  pub readonly board: Board,
  pub readonly record: Record = Record {},
  queues: Queues,
  stints: List<Stint>,  // for each core that has a task, its stint up to the end of its slice
  now: Int = 0,
}

pub fn Scheduler.new(load: Workload) -> Scheduler {
  unused = Stint { core: 0, task: 0, from: 0, to: 0, claimed: 0, began: 0, ended: 0 }
  Scheduler {
    board: Board.new(load),
    queues: Queues.new(load.chip.cores.size, load.tasks),
    stints: List.filled(load.chip.cores.size, unused),
  }
}

// Runs a workload on this thread, keeping the clock but skipping the work itself.
pub fn predict(load: Workload) -> Record {
  var scheduler = Scheduler.new(load)
  while scheduler.next_core() is some(core) { _ = scheduler.step(core) }
  scheduler.record
}

// Returns the core whose step comes next in simulated time, or none if the run is over. Within a
// tick, slices end before idle cores look for work, and faster cores go first.
pub fn Scheduler.next_core(self) -> CoreId? {
  earliest = @earliest_running()
  if earliest is some(core) and @stints[core].ended <= @now { return core }
  if @queues.size > 0 and @board.seats.find(:idle) is some(core) { return core }
  earliest
}

fn Scheduler.earliest_running(self) -> CoreId? {
  var earliest: CoreId? = none, soonest = 0
  for core, seat in @board.seats {
    if seat is :running(_) and (earliest is none or @stints[core].ended < soonest) {
      earliest = core
      soonest = @stints[core].ended
    }
  }

  earliest
}

// Ends the core's slice, or finds it work if it's idle. Returns what it should do now.
pub fn Scheduler.step(edit self, core: CoreId) -> Slice? {
  match @board.seats[core] {
    :running(task) => @end_slice(core, task)
    :idle => @start_queued(core)
    :holding(_) | :asking(_) => {}
  }

  :holding(task) = @board.seats[core] else return none
  to = @board.workload.tasks[task].units
  @stints[core].to = to
  @stints[core].ended = @time_at(core, to)
  @board.grant(core, to)
}

fn Scheduler.end_slice(edit self, core: CoreId, task: TaskId) {
  @now = @stints[core].ended
  _ = @board.stop(core)
  @record.stints.push(@stints[core])
  @queues.release(core, task)
  if @queues.take_own(core) is some(next) { @start(core, next, 0) }
}

fn Scheduler.start_queued(edit self, core: CoreId) {
  if @queues.take_own(core) is some(task) {
    @start(core, task, 0)
  } else if @queues.steal() is some(task) {
    @record.steals += 1
    @start(core, task, @board.workload.chip.steal_cost)
  }
}

fn Scheduler.start(edit self, core: CoreId, task: TaskId, cost: Int) {
  // allow(slow-guard): it looks at each link of the graph once in a run.
  @board.start(core, task)
  @begin_stint(core, task, cost)
}

fn Scheduler.begin_stint(edit self, core: CoreId, task: TaskId, cost: Int) {
  from = @board.granted[task]
  began = @now + cost
  @stints[core] = Stint { core, task, from, to: from, claimed: @now, began, ended: began }
}

// Returns when the core will reach a unit of its task. It counts from the start of the stint, so
// that rounding doesn't add up over checkpoints.
fn Scheduler.time_at(self, core: CoreId, unit: Int) -> Int {
  stint = @stints[core]
  stint.began + (unit - stint.from).ceil_div(@board.workload.chip.cores[core].speed)
}
