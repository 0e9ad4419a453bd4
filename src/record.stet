// What happened in a run. All times are simulated ticks.
import ./policy { ticks_for }
import ./workload { Chip, CoreId, Speed, TaskId, Workload, speed_of }

// A task's time on one core, from when it's fetched until it ends or moves on. The core did its
// units from `from` up to but not including `to`.
pub data Stint {
  core: CoreId,
  task: TaskId,
  speed: Speed,  // the task's own, on this core
  from: Int,
  to: Int,
  claimed: Int,  // when the core began to fetch the task
  began: Int,    // when it began to work on it
  ended: Int,
}

// Returns a stint that has done no work yet, on a core that spends `cost` ticks fetching the task.
pub fn Stint.new(
  load: Workload,
  core: CoreId,
  task: TaskId,
  from: Int,
  claimed: Int,
  cost: Int,
) -> Stint {
  speed = load.tasks[task].speed_on(load.chip.cores[core])
  Stint { core, task, speed, from, to: from, claimed, began: claimed + cost, ended: claimed + cost }
}

// When the stint reaches a unit of its task, or would if it went on that far.
pub spec fn Stint.time_of(self, unit: Int) -> Int { @began + ticks_for(unit - @from, @speed) }

// Returns how many of the task's units are done at `time`, if the stint goes on that long.
pub fn Stint.units_done_at(self, time: Int) -> Int { @from + max(time - @began, 0) * @speed }

pub spec fn Stint.is_timed_right(self, load: Workload) -> Bool {
  @core < load.chip.cores.size
    and @task < load.tasks.size
    and @speed == speed_of(load.tasks[@task], load.chip.cores[@core])
    and 0 <= @from <= @to
    and 0 <= @claimed <= @began
    and @ended == @time_of(@to)
}

// Whether this is the stint `was`, apart from where and when it ends.
pub spec fn Stint.is_same_but_for_end(self, was: Stint) -> Bool {
  self == Stint { ..was, to: @to, ended: @ended }
}

// Whether `after` is `before`, except that the stint at `core` now ends at unit `to`.
pub spec fn moves_one_end(before: [Stint], after: [Stint], core: Int, to: Int) -> Bool {
  0 <= core < before.size
    and after.size == before.size
    and after == before.with_item_at(core, after[core])
    and after[core].is_same_but_for_end(before[core])
    and after[core].to == to
}

// A handshake, from the request to its answer.
pub data Request {
  thief: CoreId,
  victim: CoreId,
  task: TaskId,
  saving: Int,  // as the thief estimated it
  cost: Int,
  asked: Int,
  answered: Int,
  moved_at: Int?,  // the unit at which the task moved, or none if it finished first
}

pub spec fn Request.was_justified(self, chip: Chip) -> Bool {
  @thief < chip.cores.size
    and @victim < chip.cores.size
    and chip.cores[@thief].speed > chip.cores[@victim].speed
    and @saving > @cost
}

pub data Record { stints: List<Stint> = [], requests: List<Request> = [], steals: Int = 0 }

// How many of a task's units are in these stints.
pub spec fn units_in(stints: [Stint], task: Int) -> Int {
  stints.sum(stint => if stint.task == task { stint.to - stint.from } else { 0 })
}

pub fn Record.takeovers(self) -> Int { @requests.count(request => request.moved_at is not none) }

pub fn Record.finish(self) -> Int {
  claim every stint in @stints { stint.ended <= result }
  claim if @stints.is_empty() {
    result == 0
  } else {
    any stint in @stints { stint.ended == result }
  }

  @stints.map(stint => stint.ended).max() else 0
}

// Returns how long slower cores kept working after the fastest had run out of work for good. Cores
// that may run none of the tasks are left out.
pub fn Record.slow_tail(self, load: Workload) -> Int {
  cores = load.chip.cores
  fastest = cores.first_where(core => load.tasks.any(task => task.may_run_on(core))) else return 0
  var fast_finish = 0
  for stint in @stints {
    if cores[stint.core].speed == fastest.speed { fast_finish = max(fast_finish, stint.ended) }
  }

  @finish() - fast_finish
}
