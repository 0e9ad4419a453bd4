// The tasks that are ready to start. Each core has a queue, which it works through from the front
// while thieves take from the back.
part proofs/queues

import ./workload { CoreId, Ranks, Task, TaskId }

pub type Stage = unstarted | started | finished

pub type Queues {
  pub readonly by_core: List<Deque<TaskId>>,
  pub readonly size: Int,
  // for each task, how many of those it comes after are unfinished
  pub readonly blockers: List<Int>,
  dependents: List<List<TaskId>>,
  pub readonly tasks: ProofOnly<List<Task>>,
  pub readonly stages: ProofOnly<List<Stage>>,  // for each task
}
  claim @by_core.size > 0 and @blockers.size == @tasks.size and @stages.size == @tasks.size
  claim workload.links_exist(@tasks) and are_dependents(@dependents, @tasks)
  claim @size == @by_core.sum(queue => queue.size)
  claim @size
    == @blockers.count(count => count == 0) - @stages.count(stage => stage is not :unstarted)
  claim every id, task in @tasks { @blockers[id] == unfinished(task.after, @stages) }
  claim every id, stage in @stages { stage is :unstarted or @blockers[id] == 0 }
  // A task that's ready is queued exactly once, and nothing else is queued.
  claim every id: TaskId {
    times_queued(@by_core, id) == Int(is_ready(id, @stages, @blockers))
  }

spec fn unfinished(ids: [TaskId], stages: [Stage]) -> Int {
  ids.count(id => stages.get(id) != some(:finished))
}

spec fn is_ready(id: Int, stages: [Stage], blockers: [Int]) -> Bool {
  0 <= id < stages.size and id < blockers.size and stages[id] is :unstarted and blockers[id] == 0
}

spec fn times_queued(by_core: [Deque<TaskId>], id: TaskId) -> Int {
  by_core.sum(queue => queue.items().count_of(id))
}

// A task may name the same one twice, so each link counts.
spec fn are_dependents(dependents: [List<TaskId>], tasks: [Task]) -> Bool {
  dependents.size == tasks.size and every earlier, list in dependents {
    (every later in list { later < tasks.size })
      and every later, task in tasks { list.count_of(later) == task.after.count_of(earlier) }
  }
}

// Returns, for each task, the tasks that come directly after it.
fn find_dependents(tasks: [Task]) -> List<List<TaskId>> {
  proved require workload.links_exist(tasks)
  claim are_dependents(result, tasks)

  var dependents = List.filled(tasks.size, List<TaskId>())
  for id, task in tasks {
    invariant every list in dependents {
      every later in list { later < tasks.size }
    }

    invariant every earlier, list in dependents {
      every later, other in tasks {
        list.count_of(later) == if later < id { other.after.count_of(earlier) } else { 0 }
      }
    }

    for at, link in task.after {
      invariant every earlier, list in dependents {
        every later, other in tasks {
          list.count_of(later)
            == if later < id {
              other.after.count_of(earlier)
            } else if later == id {
              task.after[..at].count_of(earlier)
            } else {
              0
            }
        }
      }

      dependents[link].push(id)
    }
  }

  dependents
}

// Deals out the tasks that come after nothing, one to each core in turn.
pub fn Queues.new(core_count: Size, tasks: [Task]) -> Queues {
  require core_count > 0
  proved require workload.links_exist(tasks)
  claim result.by_core.size == core_count and result.tasks == tasks
  claim every stage in result.stages { stage is :unstarted }

  var by_core = List.filled(core_count, Deque<TaskId>()), size = 0
  for id, task in tasks {
    invariant by_core.size == core_count
      and 0 <= size <= id
      and size == by_core.sum(queue => queue.size)
    invariant size == tasks[..id].count(other => other.after.is_empty())
    invariant every other: TaskId {
      times_queued(by_core, other) == Int(other < id and tasks[other].after.is_empty())
    }

    if task.after.is_empty() {
      by_core[size % core_count].push_back(id)
      size += 1
    }
  }

  Queues {
    by_core,
    size,
    blockers: tasks.map(task => task.after.size),
    dependents: find_dependents(tasks),
    tasks: proof_only(tasks),
    stages: proof_only(tasks.map(_ => Stage.unstarted)),
  }
}

// Puts the tasks that were only waiting for `finished` at the front of `core`'s queue.
pub fn Queues.release(edit self, core: CoreId, finished: TaskId) {
  proved require core < @by_core.size and finished < @stages.size and @stages[finished] is :started
  claim @stages == (old @stages).with_item_at(finished, :finished)
  claim @tasks == old @tasks and @by_core.size == old @by_core.size and @size >= old @size

  @stages = proof_only(@stages.with_item_at(finished, :finished))
  prove every task in @tasks {
    unfinished(task.after, old @stages)
      == unfinished(task.after, @stages) + task.after.count_of(finished)
  } by {
    finishing_unblocks(task.after, old @stages, finished)
  }

  for at, task in reverse @dependents[finished] {
    invariant @blockers.size == @tasks.size and @by_core.size == old @by_core.size
    invariant every id, other in @tasks {
      @blockers[id] == unfinished(other.after, @stages) + @dependents[finished][..at].count_of(id)
    }

    invariant every id, stage in @stages { stage is :unstarted or @blockers[id] == 0 }
    invariant every id: TaskId {
      times_queued(@by_core, id) == Int(is_ready(id, @stages, @blockers))
    }

    prove @blockers[task] > 0
    @blockers[task] -= 1
    if @blockers[task] == 0 {
      @by_core[core].push_front(task)
      @size += 1
    }
  }
}

// Whether `after` is `before` with `taken` started, which has to have been ready.
pub spec fn has_given_out(before: Queues, after: Queues, taken: TaskId?) -> Bool {
  after.tasks == before.tasks and after.by_core.size == before.by_core.size and match taken {
    none => after.stages == before.stages and after.size == before.size
    some(id) => id < before.tasks.size
      and before.stages[id] is :unstarted
      and (every earlier in before.tasks[id].after { before.stages[earlier] is :finished })
      and after.stages == before.stages.with_item_at(id, :started)
      and after.size == before.size - 1
  }
}

pub fn Queues.take_own(edit self, core: CoreId) -> TaskId? {
  proved require core < @by_core.size
  claim (result is not none) == (old @by_core[core].size > 0)
  claim has_given_out(old self, self, result)

  task = try @by_core[core].pop_front()
  prove times_queued(old @by_core, task) == times_queued(@by_core, task) + 1
  prove is_ready(task, @stages, @blockers)
  @size -= 1
  proof starting_unblocks_nothing(@tasks, @stages, task)
  @stages = proof_only(@stages.with_item_at(task, :started))
  task
}

// Takes the last task of the longest queue.
pub fn Queues.steal(edit self) -> TaskId? {
  claim (result is not none) == (old @size > 0)
  claim has_given_out(old self, self, result)

  longest = try @by_core.find_max_by(queue => queue.size)
  task = try @by_core[longest].pop_back()
  prove times_queued(old @by_core, task) == times_queued(@by_core, task) + 1
  prove is_ready(task, @stages, @blockers)
  @size -= 1
  proof starting_unblocks_nothing(@tasks, @stages, task)
  @stages = proof_only(@stages.with_item_at(task, :started))
  task
}

// Once the queues are empty and nothing is running, only a cycle can keep a task from finishing.
pub proof fn nothing_is_left_behind(queues: Queues) {
  require queues.size == 0, every stage in queues.stages { stage is not :started }
  claim every id, stage in queues.stages { (stage is :finished) == (queues.blockers[id] == 0) }
  claim if workload.is_acyclic(queues.tasks) {
    every stage in queues.stages { stage is :finished }
  }

  prove every ranks: Ranks {
    if workload.is_ranked(queues.tasks, ranks) {
      every id in 0..queues.stages.size { queues.stages[id] is :finished }
    }
  } by {
    prove every id in 0..queues.stages.size { queues.stages[id] is :finished } by {
      finishes(queues, ranks, id)
    }
  }
}
