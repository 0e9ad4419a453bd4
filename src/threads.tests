import sim
import tasks
import ./parse
import ./samples { Sample }

fn expect_as_predicted(load: Workload, strategy: Strategy, placement: Placement = :queue) {
  expected = work.final_states(load.tasks)
  outcome = simulate(only: [], () => run(load, strategy, :in_order, placement, expected))
  expect outcome == scheduler.predict(load, strategy, placement)
}

test "the order in which threads run doesn't change the result" (
  sample: Sample,
  strategy: Strategy,
) {
  expect_as_predicted(sample.workload(), strategy)
}

test "nor does it on busy workloads" { expect_as_predicted(samples.busy(each(0..12)), :takeovers) }

test "nor when tasks are late" {
  seed = each(0..12)
  expect_as_predicted(samples.underestimated(samples.busy(seed), seed), :takeovers)
}

test "nor when they don't suit every core" {
  seed = each(0..12)
  expect_as_predicted(samples.choosy(samples.busy(seed), seed), :takeovers)
}

test "nor with fast starts" {
  seed = each(0..12)
  plain = samples.forking(samples.busy(seed), seed)
  load = each(plain, samples.choosy(plain, seed))
  expect_as_predicted(load, each(Strategy.all), :fast_start)
}

// A stuck worker would show as a deadlock, and a lost or repeated unit as a panic in `run`.
fn expect_a_sound_race(load: Workload, placement: Placement = :queue) {
  expected = work.final_states(load.tasks)
  outcome = simulate(only: [], () => run(load, :takeovers, :racing, placement, expected))
  var done = List.filled(load.tasks.size, 0)
  for stint in outcome.stints {
    expect stint.from == done[stint.task]
    expect load.tasks[stint.task].after.all(other => done[other] == load.tasks[other].units)
    on = load.tasks[stint.task].on()
    expect on.is_empty() or on.has(load.chip.cores[stint.core].kind)
    done[stint.task] = stint.to
  }

  expect done == load.tasks.map(task => Int(task.units))
  for request in outcome.requests {
    expect load.chip.cores[request.thief].speed > load.chip.cores[request.victim].speed
    expect request.saving > request.cost
  }
}

test "racing threads do each unit once, and all get to the end" (sample: Sample) {
  expect_a_sound_race(sample.workload())
}

test "so they do on busy workloads" { expect_a_sound_race(samples.busy(each(0..12), 10)) }

test "so they do when tasks are late" {
  seed = each(0..12)
  expect_a_sound_race(samples.underestimated(samples.busy(seed, 10), seed))
}

test "so they do when tasks don't suit every core, and each keeps to the cores that it names" {
  seed = each(0..12)
  expect_a_sound_race(samples.choosy(samples.busy(seed, 10), seed))
}

test "so they do with fast starts, which can wake several threads at once" {
  seed = each(0..12)
  plain = samples.forking(samples.busy(seed, 20), seed)
  expect_a_sound_race(each(plain, samples.choosy(plain, seed)), :fast_start)
}

// Returns whether `run` panics when it's told to expect these final states.
fn rejects(load: Workload, pace: Pace, expected: [State]) -> Bool {
  _ = tasks.isolated(
    () => run(load, :takeovers, pace, :queue, expected)
  ) catch tasks.StopReport(_) {
    return true
  }

  false
}

test "a run is rejected if any one task ends with the wrong checksum" {
  load = parse.parse("""
    core big speed=4
    core little speed=1
    task a units=10 checkpoint=5
    task b units=90 checkpoint=5
    task c units=20 checkpoint=5 after=a
    """)
  pace = each(Pace.all)
  var expected = work.final_states(load.tasks)
  expect not rejects(load, pace, expected)

  sim.allow_panics(1)
  wrong = each(0..3)
  expected[wrong] = work.resume(work.first_state, 1, load.tasks[wrong].units)
  expect rejects(load, pace, expected)
}

test "a thread may only work out of turn in a race" {
  load = parse.parse("""
    core big speed=4
    core little speed=1
    task a units=10 checkpoint=5
    task b units=10 checkpoint=5
    """)
  pace = each(Pace.all)
  var shared = Shared.new(Scheduler.new(load, :takeovers, pace), [Notify.new(), Notify.new()])
  expect shared.turn == 0
  expect (shared.next_order(1, work.first_state) is not none) == (pace is :racing)
}

test "a canceled run fails, and reports no times" {
  load = samples.busy(1)
  expected = work.final_states(load.tasks)
  expect tasks.within(
    0s,
    () => run(load, :takeovers, :in_order, :queue, expected),
  ) fails Interrupted {}
}
