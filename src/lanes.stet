// Holds each core's queue, so that a thief finds the last task that it may run without looking at
// the others. A queue has a lane for the tasks that may run anywhere, and one for each kind of
// core. A task that names several kinds is in several lanes. When it's taken it stays in them, and
// is dropped from each as it comes to an end of it.
import ./workload { CoreId, Kind, Task, TaskId, Workload }

pub type End = front | back
pub type Spot = not_yet | queued(core: u8) | taken

pub type Lanes {
  pub readonly workload: Workload,
  pub readonly lengths: List<Int>,     // for each core, how many tasks are in its queue
  pub readonly spots: List<Spot>,      // for each task
  by_core: List<List<Deque<TaskId>>>,  // for each core, its lanes
  counts: List<Int>,                   // for each lane, its queued tasks on all cores together
  positions: List<Int>,                // for each task, a number that's lower nearer the front
  pushes: Int = 0,
}

const anywhere = 0

fn lane_for(kind: Kind) -> Size { kind + 1 }

fn belongs_in(task: Task, lane: Int) -> Bool {
  if lane == anywhere {
    task.on().is_empty()
  } else {
    task.on().any(kind => lane_for(kind) == lane)
  }
}

pub fn Lanes.new(load: Workload) -> Lanes {
  var lane_count = 1
  for core in load.chip.cores { lane_count = max(lane_count, lane_for(core.kind) + 1) }
  Lanes {
    workload: load,
    lengths: List.filled(load.chip.cores.size, 0),
    spots: List.filled(load.tasks.size, Spot.not_yet),
    by_core: List.filled(load.chip.cores.size, List.filled(lane_count, Deque<TaskId>())),
    counts: List.filled(lane_count, 0),
    positions: List.filled(load.tasks.size, 0),
  }
}

// Returns how many of the tasks in all the queues `core` may run.
pub fn Lanes.count_for(self, core: CoreId) -> Int {
  @counts[anywhere] + @counts[lane_for(@workload.chip.cores[core].kind)]
}

pub fn Lanes.push(edit self, core: CoreId, end: End, id: TaskId) {
  for lane in 0..@counts.size {
    if not belongs_in(@workload.tasks[id], lane) { continue }
    @counts[lane] += 1
    match end {
      :front => @by_core[core][lane].push_front(id)
      :back => @by_core[core][lane].push_back(id)
    }
  }

  @pushes += 1
  @positions[id] = if end is :front { -@pushes } else { @pushes }
  @spots[id] = :queued(u8(core))
  @lengths[core] += 1
}

pub fn Lanes.remove(edit self, id: TaskId) {
  :queued(core) = @spots[id] else panic("only a queued task is removed")
  for lane in 0..@counts.size {
    if belongs_in(@workload.tasks[id], lane) { @counts[lane] -= 1 }
  }

  @spots[id] = :taken
  @lengths[core] -= 1
}

// Returns the task nearest to an end of `owner`'s queue that `taker` may run.
pub fn Lanes.peek(edit self, owner: CoreId, end: End, taker: CoreId) -> TaskId? {
  own_lane = lane_for(@workload.chip.cores[taker].kind)
  open = first_queued(edit @by_core[owner][anywhere], end, @spots)
  named = first_queued(edit @by_core[owner][own_lane], end, @spots)
  (some(one), some(other)) = (open, named) else return open else named
  if (@positions[one] < @positions[other]) == (end is :front) { one } else { other }
}

// Drops the tasks that have been taken from an end of a lane, and returns the next.
fn first_queued(edit lane: Deque<TaskId>, end: End, spots: [Spot]) -> TaskId? {
  while not lane.is_empty() {
    id = if end is :front { lane[0] } else { lane[lane.size - 1] }
    if spots[id] is :queued(_) { return id }
    if end is :front { lane.pop_front() } else { lane.pop_back() }
  }

  none
}
