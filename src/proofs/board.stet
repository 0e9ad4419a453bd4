// Lemmas for the board's limit on the clock.
part of board

proof fn transfers_fit_the_estimate(
  estimate: Units,
  left: Int,
  cost: Int,
  slow: Speed,
  fast: Speed,
) {
  require left <= estimate, fast > slow, left * (fast - slow) >= (cost + 1) * fast * slow
  claim cost + estimate / fast <= estimate / slow
}

proof fn within_the_worst_case(chip: Chip, tasks: [Task], granted: [Int], paid: [Int]) {
  require granted.size == tasks.size, paid.size == tasks.size
  require every id, task in tasks {
    0 <= granted[id] + paid[id] <= task.units + task.estimate + chip.steal_cost
  }

  claim 0 <= granted.sum() + paid.sum() <= workload.worst_case_ticks(chip, tasks)

  last = tasks.size - 1
  if last >= 0 {
    within_the_worst_case(chip, tasks[..last], granted[..last], paid[..last])
  }
}
