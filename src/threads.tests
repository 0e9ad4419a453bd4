import sim
import tasks
import ./parse
import ./samples { Sample, Twist }

// The sorts of busy workload that threads are tried on. A fast start can wake several threads at
// once. `racing_tasks` is the most tasks that a workload has in a race.
table Mix            | twists: List<Twist> | placement: Placement | racing_tasks: Int {
  plain              | []                  | :queue               | 10
  late               | [:underestimated]   | :queue               | 10
  choosy             | [:choosy]           | :queue               | 10
  fast_starts        | [:forking]          | :fast_start          | 20
  choosy_fast_starts | [:forking, :choosy] | :fast_start          | 20
}

fn expect_as_predicted(load: Workload, strategy: Strategy, placement: Placement = :queue) {
  expected = work.final_states(load.tasks)
  outcome = simulate(only: [], () => run(load, strategy, :in_order, placement, expected))
  expect outcome == scheduler.predict(load, strategy, placement)
}

test "the order in which threads run doesn't change the result" (
  sample: Sample,
  strategy: Strategy,
) {
  expect_as_predicted(sample.workload(), strategy)
}

test "the order in which threads run doesn't change the result of a busy workload" {
  (mix, seed) = (each(Mix.all), each(0..12))
  load = samples.twisted(samples.busy(seed), mix.twists, seed)
  expect_as_predicted(load, each(Strategy.all), mix.placement)
}

// A stuck worker would show as a deadlock, and a lost or repeated unit as a panic in `run`.
fn expect_a_sound_race(load: Workload, placement: Placement = :queue) {
  expected = work.final_states(load.tasks)
  outcome = simulate(only: [], () => run(load, :takeovers, :racing, placement, expected))
  var done = List.filled(load.tasks.size, 0)
  for stint in outcome.stints {
    expect stint.from == done[stint.task]
    expect load.tasks[stint.task].after.all(other => done[other] == load.tasks[other].units)
    on = load.tasks[stint.task].on()
    expect on.is_empty() or on.has(load.chip.cores[stint.core].kind)
    done[stint.task] = stint.to
  }

  expect done == load.tasks.map(task => Int(task.units))
  for request in outcome.requests {
    expect load.chip.cores[request.thief].speed > load.chip.cores[request.victim].speed
    expect request.saving > request.cost
  }
}

test "racing threads do each unit once, and all get to the end" (sample: Sample) {
  expect_a_sound_race(sample.workload())
}

test "racing threads do each unit of a busy workload once, on a core that may run it" {
  (mix, seed) = (each(Mix.all), each(0..12))
  load = samples.twisted(samples.busy(seed, mix.racing_tasks), mix.twists, seed)
  expect_a_sound_race(load, mix.placement)
}

// Returns whether `run` panics when it's told to expect these final states.
fn rejects(load: Workload, pace: Pace, expected: [State]) -> Bool {
  _ = tasks.isolated(
    () => run(load, :takeovers, pace, :queue, expected)
  ) catch tasks.StopReport(_) {
    return true
  }

  false
}

test "a run is rejected if any one task ends with the wrong checksum" {
  load = parse.parse("""
    core big speed=4
    core little speed=1
    task a units=10 checkpoint=5
    task b units=90 checkpoint=5
    task c units=20 checkpoint=5 after=a
    """)
  pace = each(Pace.all)
  var expected = work.final_states(load.tasks)
  expect not rejects(load, pace, expected)

  sim.allow_panics(1)
  wrong = each(0..3)
  expected[wrong] = work.resume(work.first_state, 1, load.tasks[wrong].units)
  expect rejects(load, pace, expected)
}

test "a thread may only work out of turn in a race" {
  load = parse.parse("""
    core big speed=4
    core little speed=1
    task a units=10 checkpoint=5
    task b units=10 checkpoint=5
    """)
  pace = each(Pace.all)
  var shared = Shared.new(Scheduler.new(load, :takeovers, pace), [Notify.new(), Notify.new()])
  expect shared.turn == 0
  expect (shared.next_order(1, work.first_state) is not none) == (pace is :racing)
}

test "a canceled run fails, and reports no times" {
  load = samples.busy(1)
  expected = work.final_states(load.tasks)
  expect tasks.within(
    0s,
    () => run(load, :takeovers, :in_order, :queue, expected),
  ) fails Interrupted {}
}
