// Holds each core's queue, so that a thief finds the last task that it may run without looking at
// the others. A queue has a lane for the tasks that may run anywhere, and one for each kind of
// core. A task that names several kinds is in several lanes. When it's taken it stays in them, and
// is dropped from each as it comes to an end of it.
part proofs/lanes

import ./workload { Core, CoreId, Kind, Task, TaskId, Workload, is_allowed }

pub type End = front | back

// A byte holds any core's number, and there's one of these for each task.
pub type Spot = not_yet | queued(core: u8) | taken

pub type Lanes {
  pub readonly workload: Workload,
  pub readonly lengths: List<Int>,     // for each core, how many tasks are in its queue
  pub readonly spots: List<Spot>,      // for each task
  by_core: List<List<Deque<TaskId>>>,  // for each core, its lanes
  counts: List<Int>,                   // for each lane, its queued tasks on all cores together
  positions: List<Int>,                // for each task, a number that's lower nearer the front
  pushes: Int = 0,
}
  claim @lengths.size == @workload.chip.cores.size and @by_core.size == @lengths.size
  claim @spots.size == @workload.tasks.size and @positions.size == @spots.size
  claim every core in @workload.chip.cores { core.kind + 1 < @counts.size }
  claim every core, lanes in @by_core {
    lanes.size == @counts.size
      and every lane, ids in lanes { is_lane(ids.items(), core, lane, @workload, @spots) }
  }
  // A task is only queued on a core that may run it.
  claim every id, spot in @spots {
    if spot is :queued(core) {
      core < @lengths.size and is_allowed(@workload.tasks[id], @workload.chip.cores[core])
    }
  }
  claim every core, length in @lengths { length == @spots.count(spot => is_on(spot, core)) }
  claim every lane, count in @counts { count == queued_in(@workload, @spots, lane) }
  claim 0 <= @pushes <= @spots.count(spot => spot is not :not_yet)

pub spec fn is_on(spot: Spot, core: Int) -> Bool { spot is :queued(owner) and owner == core }

pub spec fn is_queued(spots: [Spot], id: Int) -> Bool {
  0 <= id < spots.size and spots[id] is :queued(_)
}

// Whether `ids` has all of a core's tasks that are for a lane, and none that's for another.
spec fn is_lane(ids: [TaskId], core: Int, lane: Int, load: Workload, spots: [Spot]) -> Bool {
  (every id in ids { id < load.tasks.size and is_for(load.tasks[id], lane) })
    and every id, spot in spots {
      if id < load.tasks.size and is_on(spot, core) and is_for(load.tasks[id], lane) { ids.has(id) }
    }
}

spec fn is_for(task: Task, lane: Int) -> Bool {
  opaque

  if lane == anywhere {
    task.on().size == 0
  } else {
    any kind in task.on() { kind + 1 == lane }
  }
}

spec fn queued_in(load: Workload, spots: [Spot], lane: Int) -> Int {
  opaque

  claim 0 <= result <= load.tasks.size

  range_list(0, load.tasks.size).count(id => is_queued_in(load, spots, id, lane))
}

// How many queued tasks a core may run.
pub spec fn queued_for(load: Workload, spots: [Spot], core: Int) -> Int {
  opaque

  claim 0 <= result <= load.tasks.size

  range_list(0, load.tasks.size).count(id => is_queued_for(load, spots, id, core))
}

spec fn is_queued_in(load: Workload, spots: [Spot], id: Int, lane: Int) -> Bool {
  is_queued(spots, id) and id < load.tasks.size and is_for(load.tasks[id], lane)
}

pub spec fn is_queued_for(load: Workload, spots: [Spot], id: Int, core: Int) -> Bool {
  is_queued(spots, id)
    and id < load.tasks.size
    and 0 <= core < load.chip.cores.size
    and is_allowed(load.tasks[id], load.chip.cores[core])
}

const anywhere = 0

fn lane_for(kind: Kind) -> Size { kind + 1 }

fn belongs_in(task: Task, lane: Int) -> Bool {
  claim result == is_for(task, lane)

  if lane == anywhere {
    task.on().is_empty()
  } else {
    task.on().any(kind => lane_for(kind) == lane)
  }
}

pub fn Lanes.new(load: Workload) -> Lanes {
  claim result.workload == load and every spot in result.spots { spot is :not_yet }

  var lane_count = 1
  for core in load.chip.cores { lane_count = max(lane_count, lane_for(core.kind) + 1) }
  Lanes {
    workload: load,
    lengths: List.filled(load.chip.cores.size, 0),
    spots: List.filled(load.tasks.size, Spot.not_yet),
    by_core: List.filled(load.chip.cores.size, List.filled(lane_count, Deque<TaskId>())),
    counts: List.filled(lane_count, 0),
    positions: List.filled(load.tasks.size, 0),
  }
}

// Returns how many of the tasks in all the queues `core` may run.
pub fn Lanes.count_for(self, core: CoreId) -> Int {
  proved require core < @lengths.size
  claim result == queued_for(@workload, @spots, core)

  proof two_counts_decide(@workload, @spots, core)
  @counts[anywhere] + @counts[lane_for(@workload.chip.cores[core].kind)]
}

pub fn Lanes.push(edit self, core: CoreId, end: End, id: TaskId) {
  proved require core < @lengths.size and id < @spots.size and @spots[id] is :not_yet
  proved require is_allowed(@workload.tasks[id], @workload.chip.cores[core])
  claim never panics
  claim @workload == old @workload and @spots == (old @spots).with_item_at(id, :queued(u8(core)))
  claim every other in 0..@lengths.size {
    queued_for(@workload, @spots, other) >= queued_for(@workload, old @spots, other)
  }

  proof counts_follow(@workload, @spots, id, :queued(u8(core)))
  for lane in 0..@counts.size {
    invariant every owner, lanes in @by_core {
      lanes.size == @counts.size
        and every other, ids in lanes { is_lane(ids.items(), owner, other, @workload, @spots) }
    }

    invariant every other in 0..lane {
      if is_for(@workload.tasks[id], other) { @by_core[core][other].items().has(id) }
    }

    if not belongs_in(@workload.tasks[id], lane) { continue }
    @counts[lane] += 1
    match end {
      :front => @by_core[core][lane].push_front(id)
      :back => @by_core[core][lane].push_back(id)
    }
  }

  @pushes += 1
  @positions[id] = if end is :front { -@pushes } else { @pushes }
  @spots[id] = :queued(u8(core))
  @lengths[core] += 1
}

// Marks a task as taken, though it was never queued.
pub fn Lanes.bypass(edit self, id: TaskId) {
  proved require id < @spots.size and @spots[id] is :not_yet
  claim never panics
  claim @workload == old @workload and @spots == (old @spots).with_item_at(id, :taken)
  claim every core in 0..@lengths.size {
    queued_for(@workload, @spots, core) == queued_for(@workload, old @spots, core)
  }

  @spots[id] = :taken
}

pub fn Lanes.remove(edit self, id: TaskId) {
  proved require is_queued(@spots, id)
  claim never panics
  claim @workload == old @workload and @spots == (old @spots).with_item_at(id, :taken)
  claim every core in 0..@lengths.size {
    queued_for(@workload, @spots, core) >= queued_for(@workload, old @spots, core) - 1
  }

  :queued(core) = @spots[id] else panic("only a queued task is removed")
  spec after = @spots.with_item_at(id, :taken)
  proof counts_follow(@workload, @spots, id, :taken)
  for lane in 0..@counts.size {
    invariant every other, count in @counts {
      count == queued_in(@workload, if other < lane { after } else { @spots }, other)
    }

    if belongs_in(@workload.tasks[id], lane) { @counts[lane] -= 1 }
  }

  @spots[id] = :taken
  @lengths[core] -= 1
}

// Returns the task nearest to an end of `owner`'s queue that `taker` may run.
pub fn Lanes.peek(edit self, owner: CoreId, end: End, taker: CoreId) -> TaskId? {
  proved require owner < @lengths.size and taker < @lengths.size
  claim never panics
  claim terminates
  claim @workload == old @workload and @spots == old @spots and @lengths == old @lengths
  claim match result {
    some(id) => is_queued_for(@workload, @spots, id, taker)
    none => every id, spot in @spots {
      not (is_on(spot, owner) and is_queued_for(@workload, @spots, id, taker))
    }
  }

  prove every task in @workload.tasks {
    is_allowed(task, @workload.chip.cores[taker])
      == (is_for(task, anywhere) or is_for(task, @workload.chip.cores[taker].kind + 1))
  }

  own_lane = lane_for(@workload.chip.cores[taker].kind)
  open = first_queued(edit @by_core[owner][anywhere], end, @spots)
  named = first_queued(edit @by_core[owner][own_lane], end, @spots)
  (some(one), some(other)) = (open, named) else return open else named
  if (@positions[one] < @positions[other]) == (end is :front) { one } else { other }
}

// Drops the tasks that have been taken from an end of a lane, and returns the next.
fn first_queued(edit lane: Deque<TaskId>, end: End, spots: [Spot]) -> TaskId? {
  proved require every id in lane.items() { id < spots.size }
  claim never panics
  claim terminates
  claim every id in lane.items() { (old lane).items().has(id) }
  claim every id in (old lane).items() { not is_queued(spots, id) or lane.items().has(id) }
  claim match result {
    some(id) => is_queued(spots, id) and lane.items().has(id)
    none => lane.items().size == 0
  }

  while not lane.is_empty() {
    invariant every id in lane.items() { (old lane).items().has(id) }
    decreases lane.size

    id = if end is :front { lane[0] } else { lane[lane.size - 1] }
    if spots[id] is :queued(_) { return id }
    if end is :front { lane.pop_front() } else { lane.pop_back() }
  }

  none
}
