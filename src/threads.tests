import ./samples { Sample }

fn expect_as_predicted(load: Workload, strategy: Strategy) {
  expected = work.final_states(load.tasks)
  outcome = simulate(only: [], () => run(load, strategy, :in_order, expected))
  expect outcome == scheduler.predict(load, strategy)
}

test "the order in which threads run doesn't change the result" (
  sample: Sample,
  strategy: Strategy,
) {
  expect_as_predicted(sample.workload(), strategy)
}

test "nor does it on busy workloads" { expect_as_predicted(samples.busy(each(0..12)), :takeovers) }

// A stuck worker would show as a deadlock, and a lost or repeated unit as a panic in `run`.
fn expect_a_sound_race(load: Workload) {
  expected = work.final_states(load.tasks)
  outcome = simulate(only: [], () => run(load, :takeovers, :racing, expected))
  var done = List.filled(load.tasks.size, 0)
  for stint in outcome.stints {
    expect stint.from == done[stint.task]
    expect load.tasks[stint.task].after.all(other => done[other] == load.tasks[other].units)
    done[stint.task] = stint.to
  }

  expect done == load.tasks.map(task => Int(task.units))
  for request in outcome.requests {
    expect load.chip.cores[request.thief].speed > load.chip.cores[request.victim].speed
    expect request.saving > request.cost
  }
}

test "racing threads do each unit once, and all get to the end" (sample: Sample) {
  expect_a_sound_race(sample.workload())
}

test "so they do on busy workloads" { expect_a_sound_race(samples.busy(each(0..12), 10)) }
