// Both ways of skipping checkpoints have to give exactly the run that stopping at each one would.
import ./samples { Twist }

// Runs a workload as `predict` does, except that every core stops at every checkpoint.
fn without_skipping(load: Workload, placement: Placement = :queue) -> Record {
  var scheduler = Scheduler.new(load, :takeovers, :in_order, placement)
  while scheduler.next_core() is some(core) {
    scheduler.make_move(core)
    :holding(id) = scheduler.board.seats[core] else continue
    task = load.tasks[id]
    _ = scheduler.grant_slice(
      core,
      id,
      min(scheduler.board.granted[id] + task.checkpoint, task.units),
    )
  }

  scheduler.record
}

// Runs each workload in all three ways, and tallies the runs.
fn compare_ways_of_stopping(loads: [Workload], placement: Placement = :queue) -> Tally {
  var tally = Tally {}
  for load in loads {
    outcome = predict(load, :takeovers, placement)
    expect outcome == without_skipping(load, placement)
    expect outcome == as_on_threads(load, :takeovers, placement)
    tally.add(load, outcome)
  }

  tally
}

test "skipping checkpoints changes nothing, on the widest chips and with the largest numbers" {
  loads = samples.many_huge(60, [])
  tally = compare_ways_of_stopping(loads)
  expect tally.moved > 300 and tally.too_late > 10
  expect loads.any(load => load.chip.cores.size == 256)
  expect loads.any(load => predict(load, :takeovers).finish() > 1_000_000_000_000)
}

test "skipping the checkpoints of late tasks changes nothing" {
  expect compare_ways_of_stopping(samples.many_huge(60, [:underestimated])).for_late_tasks > 200
}

test "skipping the checkpoints of choosy tasks changes nothing" {
  expect compare_ways_of_stopping(samples.many_huge(60, [:underestimated, :choosy])).moved > 300
}

test "skipping checkpoints changes nothing in runs with fast starts" {
  twists: List<Twist> = each([:underestimated, :forking], [:underestimated, :forking, :choosy])
  loads = samples.many_huge(120, twists)
  _ = compare_ways_of_stopping(loads, :fast_start)
  expect loads.count(load => predict(load, :takeovers, :fast_start) != predict(load, :takeovers))
    > 20
}
