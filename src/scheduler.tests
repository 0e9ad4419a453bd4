import random
import ./model { Handshake, Step }
import ./parse
import ./samples { Sample }

fn parsed(text: Str) -> Workload {
  parse.parse(text) catch e { panic("{e.message}") }
}

// Describes each stint, in the order in which they ended.
fn history(text: Str, placement: Placement = :queue) -> List<Text> {
  load = parsed(text)
  predict(load, :takeovers, placement).stints.map(stint => {
    names = "{load.chip.cores[stint.core].name} {load.tasks[stint.task].name}"
    "{names} {stint.from}..{stint.to} at {stint.began}..{stint.ended}"
  })
}

test "an idle core steals the last task of a queue, and pays for that" {
  expect history("""
    core big speed=4
    core little speed=1
    cost steal=3
    task a units=10 checkpoint=100
    task b units=100 checkpoint=100
    task c units=4 checkpoint=100
    task d units=4 checkpoint=100
    task e units=4 checkpoint=100
    task f units=8 checkpoint=100
    """)
    == [
      "big a 0..10 at 0..3",
      "big c 0..4 at 3..4",
      "big e 0..4 at 4..5",
      "big f 0..8 at 8..10",
      "big d 0..4 at 13..14",
      "little b 0..100 at 0..100",
    ]
}

test "a task waits for all that it comes after, and starts where the last one finished" {
  expect history("""
    core big speed=4
    core little speed=1
    task join units=5 checkpoint=100 after=a,b
    task a units=8 checkpoint=100
    task b units=8 checkpoint=100
    """)
    == ["big a 0..8 at 0..2", "little b 0..8 at 0..8", "little join 0..5 at 8..13"]
}

expect history("core only speed=1").is_empty()

// The big core is free at tick 25, when the little one is between its checkpoints at 20 and 30.
fn pair(long_task: Str, transfer: Int = 10) -> Text {
  """
    core big speed=4
    core little speed=1
    cost transfer={transfer}
    task short units=100 checkpoint=10
    task long checkpoint=10 {long_task}
    """
}

test "a task moves at the next checkpoint, if that saves more than it costs" {
  expect history(pair("units=430"))
    == ["big short 0..100 at 0..25", "little long 0..30 at 0..30", "big long 30..430 at 40..140"]
  expect predict(parsed(pair("units=430", 299)), :takeovers).finish() == 429
  expect predict(parsed(pair("units=430", 300)), :takeovers).requests.is_empty()
  expect predict(parsed(pair("units=430 state=290")), :takeovers).requests.is_empty()
  expect predict(parsed(pair("units=430")), :stealing).finish() == 430
}

test "after a task finishes during the handshake, both cores take on more work" {
  text = pair("units=28 estimate=430") + """

    task x units=4 checkpoint=10 after=long
    task y units=4 checkpoint=10 after=long
    """
  expect history(text)[2..] == ["big y 0..4 at 28..29", "little x 0..4 at 28..32"]
  request = predict(parsed(text), :takeovers).requests[0]
  expect request.asked == 25 and request.answered == 28 and request.moved_at is none
}

test "a task can move twice" {
  expect history("""
    core big speed=4
    core middle speed=2
    core little speed=1
    task a units=200 checkpoint=10
    task b units=10 checkpoint=10
    task c units=400 checkpoint=10
    """)
      .filter(line => line.contains(" c "))
    == ["little c 0..10 at 0..10", "middle c 10..100 at 10..55", "big c 100..400 at 55..130"]
}

test "a late task is asked for at the first checkpoint whose overrun pays, and moves at the next" {
  // At unit 40 the overrun of 14 would save 10 ticks, which only breaks even.
  request = predict(parsed(pair("units=430 estimate=26")), :takeovers).requests[0]
  expect (request.asked, request.saving, request.answered, request.moved_at) == (50, 18, 60, 60)
  expect predict(parsed(pair("units=430 estimate=25")), :takeovers).requests[0].asked == 40
}

test "moving a late task only makes it finish later if it has less left than its overrun" {
  // It's asked for at unit 400 with an overrun of 399, and moves at 410.
  expect predict(parsed(pair("units=809 estimate=1", 298)), :takeovers).finish() == 808
  expect predict(parsed(pair("units=411 estimate=1", 298)), :takeovers).finish() == 709
}

test "a fast start passes over a core that may not run the task, which can take a later one" {
  expect history(
    """
      core big speed=4
      core middle speed=2
      core little speed=1
      cost steal=3
      task fork units=10 checkpoint=100 on=little
      task x units=20 checkpoint=100 after=fork on=middle,little
      task y units=20 checkpoint=100 after=fork on=middle,little
      task z units=20 checkpoint=100 after=fork
      """,
    :fast_start,
  )
    == [
      "little fork 0..10 at 0..10",
      "big z 0..20 at 13..18",
      "middle x 0..20 at 13..23",
      "little y 0..20 at 10..30",
    ]
}

test "an idle core that's only as fast gets no fast start" {
  expect history(
    """
      core first speed=2
      core second speed=2
      task a units=10 checkpoint=100 on=second
      task b units=10 checkpoint=100 after=a
      """,
    :fast_start,
  ) == ["second a 0..10 at 0..5", "second b 0..10 at 5..10"]
}

test "a core that has just handed over its task gets a fast start, ahead of its own queue" {
  expect history(
    """
      core big speed=4
      core middle speed=2
      core little speed=1
      cost steal=3
      task a units=4 checkpoint=100
      task long units=420 checkpoint=20
      task b units=10 checkpoint=100
      task waiting units=2 checkpoint=100 on=middle
      task c units=20 checkpoint=100 after=b
      """,
    :fast_start,
  ).filter(line => line.starts_with("middle"))
    == ["middle long 0..20 at 0..10", "middle c 0..20 at 13..23", "middle waiting 0..2 at 23..24"]
}

// Had x been counted in big0's queue, y would have been dealt to big1, and cost big0 a steal.
test "a task that gets a fast start doesn't affect where the others are dealt" {
  expect history(
    """
      core big speed=4 count=2
      core little speed=1
      cost steal=3
      task a units=4 checkpoint=1000
      task b units=400 checkpoint=1000
      task fork units=10 checkpoint=1000
      task x units=40 checkpoint=1000 after=fork on=big
      task y units=40 checkpoint=1000 after=fork on=big
      """,
    :fast_start,
  )[2..4] == ["big0 x 0..40 at 13..23", "big0 y 0..40 at 23..33"]
}

// How many of a run's requests were for a late task.
fn late_requests(load: Workload, outcome: Record) -> Int {
  outcome.requests.count(request => {
    task = load.tasks[request.task]
    (request.moved_at else task.units) > task.estimate + task.checkpoint
  })
}

// Takes the steps that the threads of `compare` do, which stop at more checkpoints than `predict`.
fn as_on_threads(load: Workload, strategy: Strategy, placement: Placement = :queue) -> Record {
  var scheduler = Scheduler.new(load, strategy, :in_order, placement)
  while scheduler.next_core() is some(core) { _ = scheduler.step(core) }
  scheduler.record
}

fn expect_same_as_model(load: Workload, strategy: Strategy, placement: Placement = :queue) {
  actual = predict(load, strategy, placement)
  expect actual == as_on_threads(load, strategy, placement)
  expected = model.run(load, strategy is :takeovers, placement is :fast_start)
  var steps = List<Step>()
  for stint in actual.stints {
    for unit in stint.from..stint.to {
      tick = stint.began + (unit - stint.from) / stint.speed + 1
      steps.push(Step { tick, core: stint.core, task: stint.task, unit })
    }
  }

  expect steps.sorted_by(step => (step.tick, step.core, step.unit)) == expected.steps
  expect actual.finish() == (expected.steps.last()?.tick else 0)
  expect actual.slow_tail(load) == expected.slow_tail()
  expect actual.steals == expected.steals
  requests = actual.requests.map(request => {
    Request { thief, victim, task, saving, cost, asked, answered, moved_at } = request
    Handshake { asked, thief, victim, task, saving, cost, answered, moved_at }
  })

  expect requests.sorted_by(request => (request.asked, request.thief)) == expected.requests
}

test "each unit is done when and where the model does it" (sample: Sample, strategy: Strategy) {
  for placement in Placement.all { expect_same_as_model(sample.workload(), strategy, placement) }
}

test "busy workloads agree with the model too, and have both ends of a handshake" {
  var moved = 0, too_late = 0
  for seed in 0..600 {
    load = samples.busy(seed)
    expect_same_as_model(load, :takeovers)
    outcome = predict(load, :takeovers)
    moved += outcome.takeovers()
    too_late += outcome.requests.size - outcome.takeovers()
  }

  expect moved > 300 and too_late > 20
}

test "so do workloads with many late tasks" {
  most_cores = each(4, 12)
  var late = 0
  for seed in 0..600 {
    load = samples.underestimated(samples.busy(seed, most_cores: most_cores), seed)
    expect_same_as_model(load, :takeovers)
    late += late_requests(load, predict(load, :takeovers))
  }

  expect late > 200
}

test "so do workloads whose tasks don't suit every core" {
  (seeds, max_tasks, most_cores) = each((600, 40, 4), (400, 40, 12), (20, 200, 40))
  var moved = 0, late = 0
  for seed in 0..seeds {
    plain = samples.shuffled(samples.busy(seed, max_tasks, most_cores), seed)
    load = samples.choosy(samples.underestimated(plain, seed), seed)
    expect_same_as_model(load, :stealing)
    expect_same_as_model(load, :takeovers)
    outcome = predict(load, :takeovers)
    moved += outcome.takeovers()
    late += late_requests(load, outcome)
  }

  expect moved > 100 and late > 50
}

test "so do graphs whose tasks come after later ones" (seed: Int, strategy: Strategy) {
  expect_same_as_model(samples.shuffled(samples.busy(seed), seed), strategy)
}

test "so do chips with dozens of cores" {
  var moved = 0
  for seed in 0..20 {
    load = samples.shuffled(samples.busy(seed, max_tasks: 200, most_cores: 40), seed)
    expect_same_as_model(load, :takeovers)
    moved += predict(load, :takeovers).takeovers()
  }

  expect moved > 100
}

test "so do runs with fast starts" {
  (seeds, max_tasks, most_cores) = each((300, 40, 4), (200, 40, 12), (30, 200, 40))
  is_choosy = each(false, true)
  var fast_starts = 0, moved = 0
  for seed in 0..seeds {
    plain = samples.forking(samples.busy(seed, max_tasks, most_cores), seed)
    load = if is_choosy { samples.choosy(samples.underestimated(plain, seed), seed) } else { plain }
    expect_same_as_model(load, :stealing, :fast_start)
    expect_same_as_model(load, :takeovers, :fast_start)
    fast_starts += model.run(load, takes_over: true, starts_fast: true).fast_starts
    moved += predict(load, :takeovers, :fast_start).takeovers()
  }

  expect fast_starts > 100 and moved > 100
}

// The checksum was taken from the scheduler as it was before it had a rule for late tasks.
test "where no estimate is too low, the rule for late tasks changes no time" {
  var checksum: u64 = 0
  for seed in 0..60 {
    for load in [samples.busy(seed), samples.uneven(seed)] {
      outcome = predict(samples.never_late(load), :takeovers)
      times = outcome.stints.flat_map(stint => [stint.claimed, stint.began, stint.ended])
        + outcome.requests.flat_map(request => [request.asked, request.answered])
      for time in times { checksum = checksum *% 31 +% u64(time) }
    }
  }

  expect checksum == 15_712_191_315_027_491_984
}

// The checksum was taken from the scheduler as it was before tasks had `on` and `speeds`.
test "where every task suits every core, the rules for those that don't change nothing" {
  var checksum: u64 = 0
  for seed in 0..40 {
    for load in [samples.busy(seed), samples.uneven(seed)] {
      for strategy in Strategy.all {
        outcome = predict(samples.underestimated(load, seed), strategy)
        figures = outcome.stints.flat_map(stint => {
          [stint.core, stint.task, stint.to, stint.claimed, stint.began, stint.ended]
        })
          + outcome.requests.flat_map(request => [request.asked, request.answered, request.saving])
          + [outcome.steals]
        for figure in figures { checksum = checksum *% 31 +% u64(figure) }
      }
    }
  }

  expect checksum == 11_643_052_209_981_778_820
}

// Runs a workload as `predict` does, except that every core stops at every checkpoint.
fn without_skipping(load: Workload, placement: Placement = :queue) -> Record {
  var scheduler = Scheduler.new(load, :takeovers, :in_order, placement)
  while scheduler.next_core() is some(core) {
    scheduler.make_move(core)
    :holding(id) = scheduler.board.seats[core] else continue
    task = load.tasks[id]
    _ = scheduler.grant_slice(
      core,
      id,
      min(scheduler.board.granted[id] + task.checkpoint, task.units),
    )
  }

  scheduler.record
}

test "skipping checkpoints changes nothing, on the widest chips and with the largest numbers" {
  var moved = 0, too_late = 0, widest = 0, longest = 0
  for seed in 0..60 {
    load = samples.huge(seed)
    outcome = predict(load, :takeovers)
    expect outcome == without_skipping(load) and outcome == as_on_threads(load, :takeovers)
    moved += outcome.takeovers()
    too_late += outcome.requests.size - outcome.takeovers()
    widest = max(widest, load.chip.cores.size)
    longest = max(longest, outcome.finish())
  }

  expect moved > 300 and too_late > 10 and widest == 256 and longest > 1_000_000_000_000
}

test "nor does skipping those of late tasks" {
  var late = 0
  for seed in 0..60 {
    load = samples.underestimated(samples.huge(seed), seed)
    outcome = predict(load, :takeovers)
    expect outcome == without_skipping(load) and outcome == as_on_threads(load, :takeovers)
    late += late_requests(load, outcome)
  }

  expect late > 200
}

test "nor does skipping those of tasks that don't suit every core" {
  var moved = 0
  for seed in 0..60 {
    load = samples.choosy(samples.underestimated(samples.huge(seed), seed), seed)
    outcome = predict(load, :takeovers)
    expect outcome == without_skipping(load) and outcome == as_on_threads(load, :takeovers)
    moved += outcome.takeovers()
  }

  expect moved > 300
}

test "nor does skipping them in runs with fast starts" {
  is_choosy = each(false, true)
  var changed = 0
  for seed in 0..120 {
    plain = samples.forking(samples.underestimated(samples.huge(seed), seed), seed)
    load = if is_choosy { samples.choosy(plain, seed) } else { plain }
    outcome = predict(load, :takeovers, :fast_start)
    expect outcome == without_skipping(load, :fast_start)
    expect outcome == as_on_threads(load, :takeovers, :fast_start)
    if outcome != predict(load, :takeovers) { changed += 1 }
  }

  expect changed > 20
}

test "a slow core doesn't stop at checkpoints while plenty of work is queued" {
  fit = each("", "on=big,little")
  var text = "core big speed=10\ncore little speed=1\n"
  for id in 0..200 { text.add("task t{id} units=100 checkpoint=1 {fit}\n") }
  var scheduler = Scheduler.new(parsed(text), :takeovers)
  expect scheduler.step(0) == Slice { task: 0, from: 0, to: 100 }
  expect scheduler.step(1) == Slice { task: 1, from: 0, to: 100 }
}

// Whenever a task starts, moves, ends or is asked for, each core may have to look for a request.
// Nothing else calls for a stop, so a run's length doesn't depend on how many checkpoints it has.
test "cores only stop for nothing as often as something happens" (seed: Int) {
  plain = each(samples.uneven(seed), samples.underestimated(samples.uneven(seed), seed))
  load = each(plain, samples.choosy(plain, seed), samples.forking(plain, seed))
  var scheduler = Scheduler.new(load, :takeovers, :in_order, each(Placement.all))
  var events = 0, needless_stops = 0
  while scheduler.next_core() is some(core) {
    before = scheduler.board.seats[core]
    _ = scheduler.step(core)
    if scheduler.board.seats[core] == before { needless_stops += 1 } else { events += 1 }
    expect needless_stops <= events * load.chip.cores.size
  }
}

// A task takes a step to start and one to end. A move takes two more, besides the request and a
// late task's stop for it. None of that depends on how many other cores there are.
test "a prediction takes a few steps for each task and request, and is the run that threads make" {
  placement = each(Placement.all)
  seed = each(0..12)
  plain = each(samples.uneven(seed), samples.underestimated(samples.uneven(seed), seed))
  for load in [plain, samples.choosy(plain, seed), samples.forking(plain, seed)] {
    var forecast = Forecast.new(load, :takeovers, placement), steps = 0
    while forecast.scheduler.next_core() is some(core) {
      forecast.step(core)
      steps += 1
    }

    outcome = forecast.scheduler.record
    expect steps <= 2 * load.tasks.size + 4 * outcome.requests.size
    expect outcome == as_on_threads(load, :takeovers, placement)
  }
}

// Each core is slower than the one before, and its task has over twice as many checkpoints.
test "a run of forty huge tasks on forty speeds takes only thousands of steps" {
  // A still faster core may sit idle throughout, having no use for any of them.
  (idler, fit) =
    each(("", ""), ("core idler speed=99\ntask tiny units=1 checkpoint=1\n", "speeds=idler:1"))
  var text = "{idler}", checkpoint = 10_000_000_000_000
  for id in 0..40 {
    text.add("core c{id} speed={40 - id}\n")
    text.add("task t{id} units={workload.max_amount} checkpoint={max(checkpoint, 1)} {fit}\n")
    checkpoint = checkpoint * 10 / 21
  }

  var scheduler = Scheduler.new(parsed(text), :takeovers), steps = 0
  while scheduler.next_core() is some(core) {
    _ = scheduler.step(core)
    steps += 1
    expect steps < 10_000
  }
}

test "in a race, a late task first stops where its overrun begins to pay, and then moves" {
  var scheduler = Scheduler.new(parsed(pair("units=430 estimate=16")), :takeovers, :racing)
  expect scheduler.step(0) == Slice { task: 0, from: 0, to: 100 }
  expect scheduler.step(1) == Slice { task: 1, from: 0, to: 40 }
  expect scheduler.step(0) is none and not scheduler.may_jump_the_line(0)
  expect scheduler.step(1) == Slice { task: 1, from: 40, to: 50 }
  expect scheduler.step(0) is none and scheduler.board.seats[0] == :asking(1)
  expect scheduler.step(1) is none
  expect scheduler.step(0) == Slice { task: 1, from: 50, to: 430 }
}

test "a racing run ends, whichever core goes next" {
  var moved = 0, too_late = 0
  is_choosy = each(false, true)
  placement = each(Placement.all)
  for seed in 0..600 {
    load = if is_choosy { samples.choosy(samples.busy(seed), seed) } else { samples.busy(seed) }
    var scheduler = Scheduler.new(load, :takeovers, :racing, placement), rng = random.new(seed)
    while scheduler.next_core() is some(named) {
      expect scheduler.may_jump_the_line(named)
      core = rng.below(load.chip.cores.size)
      if scheduler.may_jump_the_line(core) { _ = scheduler.step(core) }
    }

    expect scheduler.board.places.all(place => place is :finished)
    moved += scheduler.record.takeovers()
    too_late += scheduler.record.requests.size - scheduler.record.takeovers()
  }

  expect moved > 100 and too_late > 10
}
