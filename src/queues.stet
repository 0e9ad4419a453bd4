// The tasks that are ready to start. Each core has a queue, which it works through from the front
// while thieves take from the back. A task is only queued on a core that may run it.
import ./lanes { Lanes, is_queued_for, queued_for }
import ./progress { Progress }
import ./workload { CoreId, TaskId, Workload, is_allowed }

pub type Queues { pub readonly lanes: Lanes, pub readonly progress: Progress }
  claim @progress.tasks == @lanes.workload.tasks.value
  // A task that's ready is queued, and nothing else is.
  claim every id, spot in @lanes.spots {
    (spot is :queued(_)) == @progress.is_ready(id)
      and (spot is :not_yet) == (@progress.blockers[id] != 0)
  }

// A task that goes straight to an idle core, without being queued.
pub data Start { core: CoreId, task: TaskId }

// Whether no core and no task is in two starts.
pub spec fn are_apart(starts: [Start]) -> Bool {
  every at, start in starts {
    every earlier in 0..at {
      starts[earlier].core != start.core and starts[earlier].task != start.task
    }
  }
}

pub spec fn starts_task(starts: [Start], task: Int) -> Bool {
  any start in starts { start.task == task }
}

// Whether `core` has a start of its own, or else `task` starts on a higher-ranked core.
pub spec fn is_settled(starts: [Start], core: Int, task: Int) -> Bool {
  any start in starts {
    start.core == core or (start.task == task and start.core < core)
  }
}

// Whether some task that `core` may run is ready to start.
pub spec fn Queues.has_task_for(self, core: Int) -> Bool {
  opaque

  claim result == (@count_for(core) > 0)

  load = @lanes.workload
  proof count_range(
    range_list(0, load.tasks.size),
    id => is_queued_for(load, @lanes.spots, id, core),
  )
  prove every id, task in load.tasks {
    is_queued_for(load, @lanes.spots, id, core)
      == (0 <= core < load.chip.cores.size
        and @progress.is_ready(id)
        and is_allowed(task, load.chip.cores[core]))
  }

  0 <= core < load.chip.cores.size and any id, task in load.tasks {
    @progress.is_ready(id) and is_allowed(task, load.chip.cores[core])
  }
}

// How many such tasks there are.
pub spec fn Queues.count_for(self, core: Int) -> Int {
  queued_for(@lanes.workload, @lanes.spots, core)
}

pub proof fn Queues.may_run_its_own(self, core: CoreId) {
  require core < @lanes.lengths.size
  claim if @lanes.lengths[core] > 0 { @has_task_for(core) }
}

// A task that's ready is one that some core could start.
pub proof fn Queues.nothing_is_stranded(self) {
  require every core in 0..@lanes.lengths.size { not @has_task_for(core) }
  claim every id in 0..@progress.stages.size { not @progress.is_ready(id) }
}

// Deals out the tasks that come after nothing.
pub fn Queues.new(load: Workload) -> Queues {
  claim result.lanes.workload == load
  claim every stage in result.progress.stages { stage is :unstarted }

  progress = Progress.new(load.tasks)
  var lanes = Lanes.new(load), is_in_turn = true
  ready = progress.ready_tasks()
  prove every id in ready { progress.is_ready(id) }
  for at, id in ready {
    invariant every other, spot in lanes.spots {
      spot is not :taken and ready[..at].count_of(other) == Int(spot is :queued(_))
    }

    prove ready.count_of(id) > ready[..at].count_of(id)

    // Until a task can't run just anywhere, the shortest queue is each core's in turn.
    is_in_turn = is_in_turn and load.tasks[id].on().is_empty()
    core = if is_in_turn { at % load.chip.cores.size } else { shortest_for(lanes, id) }
    lanes.push(core, :back, id)
  }

  Queues { lanes, progress }
}

// Returns the core that a task is dealt to: of those that may run it, the first with the shortest
// queue.
fn shortest_for(lanes: Lanes, id: TaskId) -> CoreId {
  proved require id < lanes.spots.size
  claim never panics
  claim result < lanes.lengths.size
    and is_allowed(lanes.workload.tasks[id], lanes.workload.chip.cores[result])

  var chosen: CoreId? = none, shortest = 0
  for core, length in lanes.lengths {
    invariant match chosen {
      some(other) =>
        other < core and is_allowed(lanes.workload.tasks[id], lanes.workload.chip.cores[other])
      none => every other in 0..core {
        not is_allowed(lanes.workload.tasks[id], lanes.workload.chip.cores[other])
      }
    }

    if (chosen is none or length < shortest) and lanes.workload.may_run(id, core) {
      chosen = core
      shortest = length
    }
  }

  chosen else panic("some core may run each task")
}

// Releases the tasks that were only waiting for `finished`, and returns those that start on one of
// the `idle` cores. The rest go to the front of `core`'s queue, or are dealt to other cores if it
// may not run them.
pub fn Queues.release(edit self, core: CoreId, finished: TaskId, idle: [CoreId]) -> List<Start> {
  proved require core < @lanes.lengths.size and @progress.stages.get(finished) == some(:started)
  proved require workload.is_in_rank_order(idle)
    and every other in idle { other < @lanes.lengths.size }
  claim @progress.stages.size == (old @progress.stages).size
  claim every id, stage in @progress.stages {
    stage
      == if id == finished {
        :finished
      } else if starts_task(result, id) {
        :started
      } else {
        (old @progress.stages)[id]
      }
  }

  claim are_apart(result) and every start in result {
    idle.has(start.core)
      and start.task < @progress.stages.size
      and (old @progress.stages)[start.task] is :unstarted
      and is_allowed(@lanes.workload.tasks[start.task], @lanes.workload.chip.cores[start.core])
      and @lanes.workload.tasks[start.task].after.has(finished)
      and every earlier in @lanes.workload.tasks[start.task].after {
        earlier == finished or (old @progress.stages)[earlier] is :finished
      }
  }

  claim every id, task in @lanes.workload.tasks {
    if task.after.has(finished)
        and every earlier in task.after { @progress.stages[earlier] is :finished } {
      every other in idle {
        if is_allowed(task, @lanes.workload.chip.cores[other]) { is_settled(result, other, id) }
      }
    }
  }

  claim never panics
  claim terminates
  claim @lanes.workload == old @lanes.workload
  claim every other in 0..@lanes.lengths.size { @count_for(other) >= (old self).count_for(other) }

  ready = @progress.finish(finished)
  prove every id, task in @lanes.workload.tasks {
    if task.after.has(finished) {
      (old @progress.blockers)[id] > 0
        and (ready.has(id)
          == every earlier in task.after { @progress.stages[earlier] is :finished })
    }
  }

  starts = if idle.is_empty() { List<Start>() } else { pair_up(@lanes.workload, ready, idle) }
  take_out(edit @lanes, edit @progress, starts)
  queue_all(edit @lanes, core, ready)
  starts
}

// Gives each task in turn to the first of the `idle` cores that may run it and has none yet.
fn pair_up(load: Workload, ready: [TaskId], idle: [CoreId]) -> List<Start> {
  proved require every task in ready { task < load.tasks.size and ready.count_of(task) == 1 }
  proved require workload.is_in_rank_order(idle)
    and every core in idle { core < load.chip.cores.size }
  claim never panics
  claim are_apart(result) and every start in result {
    idle.has(start.core)
      and ready.has(start.task)
      and is_allowed(load.tasks[start.task], load.chip.cores[start.core])
  }

  claim every task in ready {
    every core in idle {
      if is_allowed(load.tasks[task], load.chip.cores[core]) { is_settled(result, core, task) }
    }
  }

  var starts = List<Start>(), free = copy idle
  for done, task in ready {
    invariant workload.is_in_rank_order(free) and every core in free { idle.has(core) }
    invariant every core in idle {
      free.has(core) or any start in starts { start.core == core }
    }

    invariant starts.size <= done and are_apart(starts) and every start in starts {
      idle.has(start.core)
        and not free.has(start.core)
        and ready[..done].has(start.task)
        and is_allowed(load.tasks[start.task], load.chip.cores[start.core])
    }

    invariant every earlier in ready[..done] {
      every core in idle {
        if is_allowed(load.tasks[earlier], load.chip.cores[core]) {
          is_settled(starts, core, earlier)
        }
      }
    }

    at = free.find_where(core => load.may_run(task, core)) else continue
    starts.push(Start { core: free.remove(at), task })
  }

  starts
}

// Marks the tasks of `starts` as started, so that they're never queued.
fn take_out(edit lanes: Lanes, edit progress: Progress, starts: [Start]) {
  proved require are_apart(starts) and lanes.spots.size == progress.stages.size
  proved require every start in starts {
    progress.is_ready(start.task) and lanes.spots[start.task] is :not_yet
  }

  claim never panics
  claim lanes.workload == old lanes.workload
  claim progress.tasks == old progress.tasks and progress.blockers == old progress.blockers
  claim every id in 0..lanes.spots.size {
    if starts_task(starts, id) {
      lanes.spots[id] is :taken and progress.stages[id] is :started
    } else {
      lanes.spots[id] == (old lanes.spots)[id] and progress.stages[id] == (old progress.stages)[id]
    }
  }

  claim every core in 0..lanes.lengths.size {
    queued_for(lanes.workload, lanes.spots, core)
      == queued_for(lanes.workload, old lanes.spots, core)
  }

  for at, start in starts {
    invariant every id in 0..lanes.spots.size {
      if starts_task(starts[..at], id) {
        lanes.spots[id] is :taken and progress.stages[id] is :started
      } else {
        lanes.spots[id] == (old lanes.spots)[id]
          and progress.stages[id] == (old progress.stages)[id]
      }
    }

    lanes.bypass(start.task)
    progress.start(start.task)
  }
}

// Queues those of the `ready` tasks that haven't been taken.
fn queue_all(edit lanes: Lanes, core: CoreId, ready: [TaskId]) {
  proved require core < lanes.lengths.size
  proved require every id in ready { id < lanes.spots.size }

  claim never panics
  claim lanes.workload == old lanes.workload
  claim every id, spot in lanes.spots {
    if ready.has(id) and (old lanes.spots)[id] is :not_yet {
      spot is :queued(_)
    } else {
      spot == (old lanes.spots)[id]
    }
  }

  claim every other in 0..lanes.lengths.size {
    queued_for(lanes.workload, lanes.spots, other)
      >= queued_for(lanes.workload, old lanes.spots, other)
  }

  for at, id in reverse ready {
    if lanes.spots[id] is :not_yet and lanes.workload.may_run(id, core) {
      lanes.push(core, :front, id)
    }
  }

  for at, id in ready {
    invariant every other, spot in lanes.spots {
      spot == (old lanes.spots)[other]
        or (spot is :queued(_) and ready.has(other) and (old lanes.spots)[other] is :not_yet)
    }

    invariant every other in ready[..at] { lanes.spots[other] is not :not_yet }

    if lanes.spots[id] is :not_yet { lanes.push(shortest_for(lanes, id), :back, id) }
  }
}

// Takes the first task of the core's own queue, or else steals one.
pub fn Queues.take_for(edit self, core: CoreId) -> TaskId {
  proved require @has_task_for(core)
  claim never panics
  claim terminates
  claim @lanes.workload == old @lanes.workload and result < @progress.stages.size
  claim is_allowed(@lanes.workload.tasks[result], @lanes.workload.chip.cores[core])
  claim (old @progress.stages)[result] is :unstarted
  claim every earlier in @lanes.workload.tasks[result].after {
    (old @progress.stages)[earlier] is :finished
  }

  claim @progress.stages == (old @progress.stages).with_item_at(result, :started)
  claim every other in 0..@lanes.lengths.size {
    @count_for(other) >= (old self).count_for(other) - 1
  }

  id = @lanes.peek(core, :front, core)
    else choose_steal(edit @lanes, core)
    else panic("a core only starts a task when one that it may run is queued")
  @lanes.remove(id)
  @progress.start(id)
  id
}

// Returns the last task that `thief` may run, from the longest queue that holds one.
fn choose_steal(edit lanes: Lanes, thief: CoreId) -> TaskId? {
  proved require thief < lanes.lengths.size
  claim never panics
  claim lanes.workload == old lanes.workload and lanes.spots == old lanes.spots
  claim match result {
    some(id) => is_queued_for(lanes.workload, lanes.spots, id, thief)
    none => every id in 0..lanes.spots.size {
      not is_queued_for(lanes.workload, lanes.spots, id, thief)
    }
  }

  var chosen: TaskId? = none, longest = 0
  for owner in 0..lanes.lengths.size {
    invariant match chosen {
      some(id) => is_queued_for(lanes.workload, lanes.spots, id, thief)
      none => longest == 0 and every id, spot in lanes.spots {
        not (spot is :queued(core)
          and core < owner
          and is_queued_for(lanes.workload, lanes.spots, id, thief))
      }
    }

    if lanes.lengths[owner] > longest and lanes.peek(owner, :back, thief) is some(id) {
      chosen = id
      longest = lanes.lengths[owner]
    }
  }

  chosen
}
