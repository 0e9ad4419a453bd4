// The tasks that are ready to start. Each core has a queue, which it works through from the front
// while thieves take from the back.
import ./progress { Progress }
import ./workload { CoreId, Task, TaskId }

pub type Queues {
  pub readonly by_core: List<Deque<TaskId>>,
  pub readonly size: Int,
  pub readonly progress: Progress,
}
  claim @by_core.size > 0 and @size == @by_core.sum(queue => queue.size)
  // A task that's ready is queued exactly once, and nothing else is queued.
  claim every id: TaskId { times_queued(@by_core, id) == Int(@progress.is_ready(id)) }

spec fn times_queued(by_core: [Deque<TaskId>], id: TaskId) -> Int {
  by_core.sum(queue => queue.items().count_of(id))
}

// Deals out the tasks that come after nothing, one to each core in turn.
pub fn Queues.new(core_count: Size, tasks: [Task]) -> Queues {
  require core_count > 0
  proved require workload.links_exist(tasks)
  claim result.by_core.size == core_count and result.progress.tasks == tasks
  claim every stage in result.progress.stages { stage is :unstarted }

  progress = Progress.new(tasks)
  ready = progress.ready_tasks()
  var by_core = List.filled(core_count, Deque<TaskId>())
  for at, id in ready { by_core[at % core_count].push_back(id) }
  Queues { by_core, size: ready.size, progress }
}

// Puts the tasks that were only waiting for `finished` at the front of `core`'s queue.
pub fn Queues.release(edit self, core: CoreId, finished: TaskId) {
  proved require core < @by_core.size and @progress.stages.get(finished) == some(:started)
  claim @progress.stages == (old @progress.stages).with_item_at(finished, :finished)
  claim @progress.tasks == old @progress.tasks
  claim @by_core.size == old @by_core.size and @size >= old @size

  for id in reverse @progress.finish(finished) {
    @by_core[core].push_front(id)
    @size += 1
  }
}

// Whether `after` is `before` with `taken` started, which has to have been ready.
pub spec fn has_given_out(before: Queues, after: Queues, taken: TaskId?) -> Bool {
  after.progress.tasks == before.progress.tasks
    and after.by_core.size == before.by_core.size
    and match taken {
      none => after.progress.stages == before.progress.stages and after.size == before.size
      some(id) => before.progress.is_ready(id)
        and after.progress.stages == before.progress.stages.with_item_at(id, :started)
        and after.size == before.size - 1
    }
}

pub fn Queues.take_own(edit self, core: CoreId) -> TaskId? {
  proved require core < @by_core.size
  claim (result is not none) == (old @by_core[core].size > 0)
  claim has_given_out(old self, self, result)

  task = try @by_core[core].pop_front()
  @size -= 1
  @progress.start(task)
  task
}

// Takes the last task of the longest queue.
pub fn Queues.steal(edit self) -> TaskId? {
  claim (result is not none) == (old @size > 0)
  claim has_given_out(old self, self, result)

  longest = try @by_core.find_max_by(queue => queue.size)
  task = try @by_core[longest].pop_back()
  @size -= 1
  @progress.start(task)
  task
}
