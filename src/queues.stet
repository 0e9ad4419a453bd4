// The tasks that are ready to start. Each core has a queue, which it works through from the front
// while thieves take from the back. A task is only queued on a core that may run it.
import ./lanes { Lanes, is_queued_for, queued_for }
import ./progress { Progress }
import ./workload { CoreId, TaskId, Workload, is_allowed }

pub type Queues { pub readonly lanes: Lanes, pub readonly progress: Progress }
  claim @progress.tasks == @lanes.workload.tasks.value
  // A task that's ready is queued, and nothing else is.
  claim every id, spot in @lanes.spots {
    (spot is :queued(_)) == @progress.is_ready(id)
      and (spot is :not_yet) == (@progress.blockers[id] != 0)
  }

// A task that goes straight to an idle core, without being queued.
pub data Start { core: CoreId, task: TaskId }

// Whether some task that `core` may run is ready to start.
pub spec fn Queues.has_task_for(self, core: Int) -> Bool {
  opaque

  claim result == (@count_for(core) > 0)

  load = @lanes.workload
  proof count_range(
    range_list(0, load.tasks.size),
    id => is_queued_for(load, @lanes.spots, id, core),
  )
  prove every id, task in load.tasks {
    is_queued_for(load, @lanes.spots, id, core)
      == (0 <= core < load.chip.cores.size
        and @progress.is_ready(id)
        and is_allowed(task, load.chip.cores[core]))
  }

  0 <= core < load.chip.cores.size and any id, task in load.tasks {
    @progress.is_ready(id) and is_allowed(task, load.chip.cores[core])
  }
}

// How many such tasks there are.
pub spec fn Queues.count_for(self, core: Int) -> Int {
  queued_for(@lanes.workload, @lanes.spots, core)
}

pub proof fn Queues.may_run_its_own(self, core: CoreId) {
  require core < @lanes.lengths.size
  claim if @lanes.lengths[core] > 0 { @has_task_for(core) }
}

// A task that's ready is one that some core could start.
pub proof fn Queues.nothing_is_stranded(self) {
  require every core in 0..@lanes.lengths.size { not @has_task_for(core) }
  claim every id in 0..@progress.stages.size { not @progress.is_ready(id) }
}

// Deals out the tasks that come after nothing.
pub fn Queues.new(load: Workload) -> Queues {
  claim result.lanes.workload == load
  claim every stage in result.progress.stages { stage is :unstarted }

  progress = Progress.new(load.tasks)
  var lanes = Lanes.new(load), is_in_turn = true
  ready = progress.ready_tasks()
  prove every id in ready { progress.is_ready(id) }
  for at, id in ready {
    invariant every other, spot in lanes.spots {
      spot is not :taken and ready[..at].count_of(other) == Int(spot is :queued(_))
    }

    prove ready.count_of(id) > ready[..at].count_of(id)

    // Until a task can't run just anywhere, the shortest queue is each core's in turn.
    is_in_turn = is_in_turn and load.tasks[id].on().is_empty()
    core = if is_in_turn { at % load.chip.cores.size } else { shortest_for(lanes, id) }
    lanes.push(core, :back, id)
  }

  Queues { lanes, progress }
}

// Returns the core that a task is dealt to: of those that may run it, the first with the shortest
// queue.
fn shortest_for(lanes: Lanes, id: TaskId) -> CoreId {
  proved require id < lanes.spots.size
  claim never panics
  claim result < lanes.lengths.size
    and is_allowed(lanes.workload.tasks[id], lanes.workload.chip.cores[result])

  var chosen: CoreId? = none, shortest = 0
  for core, length in lanes.lengths {
    invariant match chosen {
      some(other) =>
        other < core and is_allowed(lanes.workload.tasks[id], lanes.workload.chip.cores[other])
      none => every other in 0..core {
        not is_allowed(lanes.workload.tasks[id], lanes.workload.chip.cores[other])
      }
    }

    if (chosen is none or length < shortest) and lanes.workload.may_run(id, core) {
      chosen = core
      shortest = length
    }
  }

  chosen else panic("some core may run each task")
}

// Releases the tasks that were only waiting for `finished`, and returns those that start on one of
// the `idle` cores. The rest go to the front of `core`'s queue, or are dealt to other cores if it
// may not run them.
pub fn Queues.release(edit self, core: CoreId, finished: TaskId, idle: [CoreId]) -> List<Start> {
  proved require core < @lanes.lengths.size and @progress.stages.get(finished) == some(:started)
  claim @progress.stages == (old @progress.stages).with_item_at(finished, :finished)
  claim never panics
  claim terminates
  claim @lanes.workload == old @lanes.workload
  claim every other in 0..@lanes.lengths.size { @count_for(other) >= (old self).count_for(other) }

  ready = @progress.finish(finished)
  starts = pair_up(@lanes.workload, ready, idle)
  for start in starts {
    @lanes.bypass(start.task)
    @progress.start(start.task)
  }

  queue_all(edit @lanes, core, ready)
  starts
}

// Gives each task in turn to the first of the `idle` cores that may run it and has none yet.
fn pair_up(load: Workload, ready: [TaskId], idle: [CoreId]) -> List<Start> {
  var starts = List<Start>(), free = copy idle
  for task in ready {
    at = free.find_where(core => load.may_run(task, core)) else continue
    starts.push(Start { core: free.remove(at), task })
  }

  starts
}

// Queues those of the `ready` tasks that haven't been taken.
fn queue_all(edit lanes: Lanes, core: CoreId, ready: [TaskId]) {
  proved require core < lanes.lengths.size
  proved require every id in ready {
    id < lanes.spots.size and lanes.spots[id] is :not_yet and ready.count_of(id) == 1
  }

  claim never panics
  claim lanes.workload == old lanes.workload
  claim every id, spot in lanes.spots {
    if ready.has(id) { spot is :queued(_) } else { spot == (old lanes.spots)[id] }
  }

  claim every other in 0..lanes.lengths.size {
    queued_for(lanes.workload, lanes.spots, other)
      >= queued_for(lanes.workload, old lanes.spots, other)
  }

  for at, id in reverse ready {
    invariant every other, spot in lanes.spots {
      spot == (old lanes.spots)[other] or (spot is :queued(_) and ready[at..].has(other))
    }

    if lanes.spots[id] is :not_yet and lanes.workload.may_run(id, core) {
      lanes.push(core, :front, id)
    }
  }

  for at, id in ready {
    invariant every other, spot in lanes.spots {
      spot == (old lanes.spots)[other] or (spot is :queued(_) and ready.has(other))
    }

    invariant every other in ready[..at] { lanes.spots[other] is :queued(_) }

    if lanes.spots[id] is :not_yet { lanes.push(shortest_for(lanes, id), :back, id) }
  }
}

// Takes the first task of the core's own queue, or else steals one.
pub fn Queues.take_for(edit self, core: CoreId) -> TaskId {
  proved require @has_task_for(core)
  claim never panics
  claim terminates
  claim @lanes.workload == old @lanes.workload and result < @progress.stages.size
  claim is_allowed(@lanes.workload.tasks[result], @lanes.workload.chip.cores[core])
  claim (old @progress.stages)[result] is :unstarted
  claim every earlier in @lanes.workload.tasks[result].after {
    (old @progress.stages)[earlier] is :finished
  }

  claim @progress.stages == (old @progress.stages).with_item_at(result, :started)
  claim every other in 0..@lanes.lengths.size {
    @count_for(other) >= (old self).count_for(other) - 1
  }

  id = @lanes.peek(core, :front, core)
    else choose_steal(edit @lanes, core)
    else panic("a core only starts a task when one that it may run is queued")
  @lanes.remove(id)
  @progress.start(id)
  id
}

// Returns the last task that `thief` may run, from the longest queue that holds one.
fn choose_steal(edit lanes: Lanes, thief: CoreId) -> TaskId? {
  proved require thief < lanes.lengths.size
  claim never panics
  claim lanes.workload == old lanes.workload and lanes.spots == old lanes.spots
  claim match result {
    some(id) => is_queued_for(lanes.workload, lanes.spots, id, thief)
    none => every id in 0..lanes.spots.size {
      not is_queued_for(lanes.workload, lanes.spots, id, thief)
    }
  }

  var chosen: TaskId? = none, longest = 0
  for owner in 0..lanes.lengths.size {
    invariant match chosen {
      some(id) => is_queued_for(lanes.workload, lanes.spots, id, thief)
      none => longest == 0 and every id, spot in lanes.spots {
        not (spot is :queued(core)
          and core < owner
          and is_queued_for(lanes.workload, lanes.spots, id, thief))
      }
    }

    if lanes.lengths[owner] > longest and lanes.peek(owner, :back, thief) is some(id) {
      chosen = id
      longest = lanes.lengths[owner]
    }
  }

  chosen
}
