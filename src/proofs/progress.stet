// Lemmas for the claims about progress.
part of progress

// By induction on the rank: all that the task comes after have finished, so it was unblocked.
proof fn finishes(progress: Progress, ranks: Ranks, id: Int) {
  require workload.is_ranked(progress.tasks, ranks), 0 <= id < progress.tasks.size
  require every other, stage in progress.stages {
    stage is :finished or progress.blockers[other] != 0
  }

  claim progress.stages[id] is :finished
  decreases max(ranks.by_task[id], 0)

  prove every earlier in progress.tasks[id].after { progress.stages[earlier] is :finished } by {
    finishes(progress, ranks, earlier)
  }
}
