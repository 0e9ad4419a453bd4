// The tasks that are ready to start. Each core has a queue, which it works through from the front
// while thieves take from the back.
import ./workload { CoreId, Task, TaskId }

pub type Queues {
  pub readonly by_core: List<Deque<TaskId>>,
  pub readonly size: Int,
  blockers: List<Int>,  // for each task, how many of those it comes after are unfinished
  dependents: List<List<TaskId>>,
}
  claim @size == @by_core.sum(queue => queue.size)

// Deals out the tasks that come after nothing, one to each core in turn.
pub fn Queues.new(core_count: Size, tasks: [Task]) -> Queues {
  require core_count > 0

  var queues = Queues {
    by_core: List.filled(core_count, Deque<TaskId>()),
    size: 0,
    blockers: tasks.map(task => task.after.size),
    dependents: workload.dependents(tasks),
  }

  for id, task in tasks {
    if task.after.is_empty() {
      queues.by_core[queues.size % core_count].push_back(id)
      queues.size += 1
    }
  }

  queues
}

// Puts the tasks that were only waiting for `finished` at the front of `core`'s queue.
pub fn Queues.release(edit self, core: CoreId, finished: TaskId) {
  for task in reverse @dependents[finished] {
    @blockers[task] -= 1
    if @blockers[task] == 0 {
      @by_core[core].push_front(task)
      @size += 1
    }
  }
}

pub fn Queues.take_own(edit self, core: CoreId) -> TaskId? {
  task = try @by_core[core].pop_front()
  @size -= 1
  task
}

// Takes the last task of the longest queue.
pub fn Queues.steal(edit self) -> TaskId? {
  claim (result is not none) == (old @size > 0)

  longest = try @by_core.find_max_by(queue => queue.size)
  task = try @by_core[longest].pop_back()
  @size -= 1
  task
}
