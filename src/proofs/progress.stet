// Lemmas for the claims about progress.
part of progress

// By induction on the level: all that the task comes after have finished, so it was unblocked.
proof fn finishes(progress: Progress, levels: Levels, id: Int) {
  require workload.is_layered(progress.tasks, levels), 0 <= id < progress.tasks.size
  require every other, stage in progress.stages {
    stage is :finished or progress.blockers[other] != 0
  }

  claim progress.stages[id] is :finished
  decreases max(levels.by_task[id], 0)

  prove every earlier in progress.tasks[id].after { progress.stages[earlier] is :finished } by {
    finishes(progress, levels, earlier)
  }
}
