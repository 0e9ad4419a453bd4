// Lemmas for the board's limit on the clock.
part of board

proof fn transfer_fits_the_limit(most: Int, left: Int, cost: Int, slow: Speed, fast: Speed) {
  require 0 <= most, left <= most, fast > slow, left * (fast - slow) >= (cost + 1) * fast * slow
  claim cost + most / fast <= most / slow
}

proof fn within_the_worst_case(chip: Chip, tasks: [Task], done: [Int], paid: [Int]) {
  require done.size == tasks.size, paid.size == tasks.size
  require every id, task in tasks {
    0 <= done[id] + paid[id] <= task.units + task.most_presumed() + chip.steal_cost
  }

  claim 0 <= done.sum() + paid.sum() <= workload.worst_case_ticks(chip, tasks)

  last = tasks.size - 1
  if last >= 0 {
    within_the_worst_case(chip, tasks[..last], done[..last], paid[..last])
  }
}
