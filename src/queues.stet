// The tasks that are ready to start. Each core has a queue, which it works through from the front
// while thieves take from the back. A task is only queued on a core that may run it.
import ./lanes { Lanes }
import ./progress { Progress }
import ./workload { CoreId, TaskId, Workload, is_allowed }

pub type Queues { pub readonly lanes: Lanes, pub readonly progress: Progress }
  claim @progress.tasks == @lanes.workload.tasks.value
  // A task that's ready is queued, and nothing else is.
  claim every id, spot in @lanes.spots {
    (spot is :queued(_)) == @progress.is_ready(id)
      and (spot is :not_yet) == (@progress.blockers[id] != 0)
  }

// Whether some task that `core` may run is ready to start.
pub spec fn Queues.has_task_for(self, core: Int) -> Bool {
  load = @lanes.workload
  0 <= core < load.chip.cores.size and any id, task in load.tasks {
    @progress.is_ready(id) and is_allowed(task, load.chip.cores[core])
  }
}

// Deals out the tasks that come after nothing.
pub fn Queues.new(load: Workload) -> Queues {
  claim result.lanes.workload == load
  claim every stage in result.progress.stages { stage is :unstarted }

  progress = Progress.new(load.tasks)
  var lanes = Lanes.new(load), is_in_turn = true
  for at, id in progress.ready_tasks() {
    // Until a task can't run just anywhere, the shortest queue is each core's in turn.
    is_in_turn = is_in_turn and load.tasks[id].on().is_empty()
    core = if is_in_turn { at % load.chip.cores.size } else { shortest_for(lanes, id) }
    lanes.push(core, :back, id)
  }

  Queues { lanes, progress }
}

// Returns the core with the shortest queue, among those that may run a task.
fn shortest_for(lanes: Lanes, id: TaskId) -> CoreId {
  var chosen: CoreId? = none, shortest = 0
  for core, length in lanes.lengths {
    if (chosen is none or length < shortest) and lanes.workload.may_run(id, core) {
      chosen = core
      shortest = length
    }
  }

  chosen else panic("some core may run each task")
}

// Queues the tasks that were only waiting for `finished`. They go to the front of `core`'s queue,
// or are dealt to other cores if it may not run them.
pub fn Queues.release(edit self, core: CoreId, finished: TaskId) {
  proved require core < @lanes.lengths.size and @progress.stages.get(finished) == some(:started)
  claim @progress.stages == (old @progress.stages).with_item_at(finished, :finished)

  ready = @progress.finish(finished)
  for id in reverse ready {
    if @lanes.workload.may_run(id, core) { @lanes.push(core, :front, id) }
  }

  for id in ready {
    if @lanes.spots[id] is :not_yet { @lanes.push(shortest_for(@lanes, id), :back, id) }
  }
}

// Whether `after` is `before` with `taken` started, which has to have been ready.
pub spec fn has_given_out(before: Queues, after: Queues, taken: TaskId) -> Bool {
  before.progress.is_ready(taken)
    and after.progress.stages == before.progress.stages.with_item_at(taken, :started)
}

// Takes the first task of the core's own queue, or else steals one.
pub fn Queues.take_for(edit self, core: CoreId) -> TaskId {
  proved require @has_task_for(core)
  claim has_given_out(old self, self, result)

  id = @lanes.peek(core, :front, core)
    else choose_steal(edit @lanes, core)
    else panic("a core only starts a task when one that it may run is queued")
  @lanes.remove(id)
  @progress.start(id)
  id
}

// Returns the last task that `thief` may run, from the longest queue that holds one.
fn choose_steal(edit lanes: Lanes, thief: CoreId) -> TaskId? {
  var chosen: TaskId? = none, longest = 0
  for owner in 0..lanes.lengths.size {
    if lanes.lengths[owner] > longest and lanes.peek(owner, :back, thief) is some(id) {
      chosen = id
      longest = lanes.lengths[owner]
    }
  }

  chosen
}
