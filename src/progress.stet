// How far a run has got through the graph of tasks, and so which of them are ready to start.
part proofs/progress

import ./workload { Levels, Task, TaskId }

pub type Stage = unstarted | started | finished

pub type Progress {
  // for each task, how many of those it comes after are unfinished
  pub readonly blockers: List<Int>,
  dependents: List<List<TaskId>>,
  pub readonly tasks: ProofOnly<List<Task>>,
  pub readonly stages: ProofOnly<List<Stage>>,  // for each task
}
  claim @blockers.size == @tasks.size and @stages.size == @tasks.size
  claim workload.links_exist(@tasks) and are_dependents(@dependents, @tasks)
  claim every id, task in @tasks { @blockers[id] == unfinished(task.after, @stages) }
  claim every id, stage in @stages { stage is :unstarted or @blockers[id] == 0 }

spec fn unfinished(ids: [TaskId], stages: [Stage]) -> Int {
  ids.count(id => stages.get(id) != some(:finished))
}

pub spec fn Progress.is_ready(self, id: Int) -> Bool {
  0 <= id < @stages.size
    and id < @blockers.size
    and @stages[id] is :unstarted
    and @blockers[id] == 0
}

// A task may name the same one twice, so each link counts.
spec fn are_dependents(dependents: [List<TaskId>], tasks: [Task]) -> Bool {
  dependents.size == tasks.size and every earlier, list in dependents {
    (every later in list { later < tasks.size })
      and every later, task in tasks { list.count_of(later) == task.after.count_of(earlier) }
  }
}

// Returns, for each task, the tasks that come directly after it.
fn find_dependents(tasks: [Task]) -> List<List<TaskId>> {
  proved require workload.links_exist(tasks)
  claim are_dependents(result, tasks)

  var dependents = List.filled(tasks.size, List<TaskId>())
  for id, task in tasks {
    invariant every list in dependents {
      every later in list { later < tasks.size }
    }

    for at, link in task.after {
      invariant every earlier, list in dependents {
        every later, other in tasks {
          list.count_of(later)
            == if later < id {
              other.after.count_of(earlier)
            } else if later == id {
              task.after[..at].count_of(earlier)
            } else {
              0
            }
        }
      }

      dependents[link].push(id)
    }
  }

  dependents
}

pub fn Progress.new(tasks: [Task]) -> Progress {
  proved require workload.links_exist(tasks)
  claim result.tasks == tasks and every stage in result.stages { stage is :unstarted }

  Progress {
    blockers: tasks.map(task => task.after.size),
    dependents: find_dependents(tasks),
    tasks: proof_only(tasks),
    stages: proof_only(tasks.map(_ => Stage.unstarted)),
  }
}

// Returns the tasks that a run begins with, in the file's order.
pub fn Progress.ready_tasks(self) -> List<TaskId> {
  proved require every stage in @stages { stage is :unstarted }
  claim every id: TaskId { result.count_of(id) == Int(@is_ready(id)) }

  var ready = List<TaskId>()
  for id, count in @blockers {
    invariant every other: TaskId {
      ready.count_of(other) == Int(other < id and @is_ready(other))
    }

    if count == 0 { ready.push(id) }
  }

  ready
}

pub fn Progress.start(edit self, id: TaskId) {
  proved require @is_ready(id)
  claim every earlier in @tasks[id].after { (old @stages)[earlier] is :finished }
  claim @stages == (old @stages).with_item_at(id, :started)
  claim @tasks == old @tasks and @blockers == old @blockers

  @stages = proof_only(@stages.with_item_at(id, :started))
}

// Returns the tasks that were only waiting for `finished`, in the file's order.
pub fn Progress.finish(edit self, finished: TaskId) -> List<TaskId> {
  proved require finished < @stages.size and @stages[finished] is :started
  claim @stages == (old @stages).with_item_at(finished, :finished) and @tasks == old @tasks
  claim every id: TaskId {
    result.count_of(id) == Int(@is_ready(id)) - Int((old self).is_ready(id))
  }

  @stages = proof_only(@stages.with_item_at(finished, :finished))
  prove every task in @tasks {
    unfinished(task.after, old @stages)
      == unfinished(task.after, @stages) + task.after.count_of(finished)
  }

  var ready = List<TaskId>()
  for at, task in @dependents[finished] {
    invariant @blockers.size == @tasks.size and ready.size <= at
    invariant every id in 0..@tasks.size {
      @blockers[id] == (old @blockers)[id] - @dependents[finished][..at].count_of(id)
    }

    prove @blockers[task] > 0
    @blockers[task] -= 1
    if @blockers[task] == 0 { ready.push(task) }
  }

  ready
}

// Once nothing is ready or running, only a cycle can keep a task from finishing.
pub proof fn nothing_is_left_behind(progress: Progress) {
  require every id in 0..progress.stages.size { not progress.is_ready(id) }
  require every stage in progress.stages { stage is not :started }
  claim every id, stage in progress.stages { (stage is :finished) == (progress.blockers[id] == 0) }
  claim if workload.is_acyclic(progress.tasks) {
    every stage in progress.stages { stage is :finished }
  }

  prove every levels: Levels {
    if workload.is_layered(progress.tasks, levels) {
      every id in 0..progress.stages.size { progress.stages[id] is :finished }
    }
  } by {
    prove every id in 0..progress.stages.size { progress.stages[id] is :finished } by {
      finishes(progress, levels, id)
    }
  }
}
