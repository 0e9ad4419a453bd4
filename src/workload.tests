fn chip_of(core_count: Size, steal_cost: Cost) -> Chip {
  Chip { cores: List.filled(core_count, Core { name: "core", speed: 1 }), steal_cost }
}

test "a workload may fill half of the clock, and not a tick more" {
  // Each of these takes 10^15 ticks at worst, and each of its four parts matters.
  chip = chip_of(100, 500_000_000_000_000)
  task = Task {
    name: "t",
    units: 199_999_999_999_900,
    estimate: 300_000_000_000_000,
    checkpoint: 1,
  }

  // 2^62 - 1 is 4,611,686,018,427,387,903.
  full = List.filled(4611, task)
  last = Task { ..task, units: 1, estimate: 186_018_427_387_802 }
  expect Workload.new(chip, full + [last]) succeeds
  expect Workload.new(chip, full + [Task { ..last, units: 2 }]) fails :too_much_work

  // A task that's underestimated counts its units twice.
  late = Task { ..task, units: 93_009_213_693_901, estimate: 1 }
  expect Workload.new(chip, full + [late]) succeeds
  expect Workload.new(chip, full + [Task { ..late, units: late.units + 1 }]) fails :too_much_work
}

test "a graph is refused exactly when it has a cycle, and a task on the cycle is named" {
  // Each of the nine bits is a link among three tasks.
  links = each(0..512)
  tasks = List.filled_by(3, id => Task {
    name: "t",
    units: 1,
    estimate: 1,
    checkpoint: 1,
    after: List<TaskId>
      .filled_by(3, earlier => earlier)
      .filter(earlier => ((links >> (3 * id + earlier)) & 1) == 1),
  })

  var on_a_cycle = List<TaskId>()
  for id, task in tasks {
    var reached = copy task.after
    for _ in 0..2 { reached += reached.flat_map(other => tasks[other].after) }
    if reached.has(id) { on_a_cycle.push(id) }
  }

  named = find_cycle(tasks)
  expect if named is some(id) { on_a_cycle.has(id) } else { on_a_cycle.is_empty() }
}
