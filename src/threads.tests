import ./samples { Sample }

fn expect_as_predicted(load: Workload, strategy: Strategy) {
  expected = work.final_states(load.tasks)
  outcome = simulate(only: [], () => run(load, strategy, expected))
  expect outcome == scheduler.predict(load, strategy)
}

test "the order in which threads run doesn't change the result" (
  sample: Sample,
  strategy: Strategy,
) {
  expect_as_predicted(sample.workload(), strategy)
}

test "nor does it on busy workloads" { expect_as_predicted(samples.busy(each(0..12)), :takeovers) }
