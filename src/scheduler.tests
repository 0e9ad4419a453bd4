import random
import ./model { Handshake, Step }
import ./parse
import ./samples { Sample, Twist }

fn parsed(text: Str) -> Workload {
  parse.parse(text) catch e { panic("{e.message}") }
}

// Describes each stint, in the order in which they ended.
fn history(text: Str, placement: Placement = :queue) -> List<Text> {
  load = parsed(text)
  predict(load, :takeovers, placement).stints.map(stint => {
    names = "{load.chip.cores[stint.core].name} {load.tasks[stint.task].name}"
    "{names} {stint.from}..{stint.to} at {stint.began}..{stint.ended}"
  })
}

// Stealing and takeovers

test "an idle core steals the last task of a queue, and pays for that" {
  expect history("""
    core big speed=4
    core little speed=1
    cost steal=3
    task a units=10 checkpoint=100
    task b units=100 checkpoint=100
    task c units=4 checkpoint=100
    task d units=4 checkpoint=100
    task e units=4 checkpoint=100
    task f units=8 checkpoint=100
    """)
    == [
      "big a 0..10 at 0..3",
      "big c 0..4 at 3..4",
      "big e 0..4 at 4..5",
      "big f 0..8 at 8..10",
      "big d 0..4 at 13..14",
      "little b 0..100 at 0..100",
    ]
}

test "a task waits for all that it comes after, and starts where the last one finished" {
  expect history("""
    core big speed=4
    core little speed=1
    task join units=5 checkpoint=100 after=a,b
    task a units=8 checkpoint=100
    task b units=8 checkpoint=100
    """)
    == ["big a 0..8 at 0..2", "little b 0..8 at 0..8", "little join 0..5 at 8..13"]
}

expect history("core only speed=1").is_empty()

// The big core is free at tick 25, when the little one is between its checkpoints at 20 and 30.
fn pair(long_task: Str, transfer: Int = 10) -> Text {
  """
    core big speed=4
    core little speed=1
    cost transfer={transfer}
    task short units=100 checkpoint=10
    task long checkpoint=10 {long_task}
    """
}

test "a task moves at the next checkpoint, if that saves more than it costs" {
  expect history(pair("units=430"))
    == ["big short 0..100 at 0..25", "little long 0..30 at 0..30", "big long 30..430 at 40..140"]
  expect predict(parsed(pair("units=430", 299)), :takeovers).finish() == 429
  expect predict(parsed(pair("units=430", 300)), :takeovers).requests.is_empty()
  expect predict(parsed(pair("units=430 state=290")), :takeovers).requests.is_empty()
  expect predict(parsed(pair("units=430")), :stealing).finish() == 430
}

test "after a task finishes during the handshake, both cores take on more work" {
  text = pair("units=28 estimate=430") + """

    task x units=4 checkpoint=10 after=long
    task y units=4 checkpoint=10 after=long
    """
  expect history(text)[2..] == ["big y 0..4 at 28..29", "little x 0..4 at 28..32"]
  request = predict(parsed(text), :takeovers).requests[0]
  expect request.asked == 25 and request.answered == 28 and request.moved_at is none
}

test "a task can move twice" {
  expect history("""
    core big speed=4
    core middle speed=2
    core little speed=1
    task a units=200 checkpoint=10
    task b units=10 checkpoint=10
    task c units=400 checkpoint=10
    """)
      .filter(line => line.contains(" c "))
    == ["little c 0..10 at 0..10", "middle c 10..100 at 10..55", "big c 100..400 at 55..130"]
}

test "a late task is asked for at the first checkpoint whose overrun pays, and moves at the next" {
  // At unit 40 the overrun of 14 would save 10 ticks, which only breaks even.
  request = predict(parsed(pair("units=430 estimate=26")), :takeovers).requests[0]
  expect (request.asked, request.saving, request.answered, request.moved_at) == (50, 18, 60, 60)
  expect predict(parsed(pair("units=430 estimate=25")), :takeovers).requests[0].asked == 40
}

test "moving a late task only makes it finish later if it has less left than its overrun" {
  // It's asked for at unit 400 with an overrun of 399, and moves at 410.
  expect predict(parsed(pair("units=809 estimate=1", 298)), :takeovers).finish() == 808
  expect predict(parsed(pair("units=411 estimate=1", 298)), :takeovers).finish() == 709
}

// Fast starts

test "a fast start passes over a core that may not run the task, which can take a later one" {
  expect history(
    """
      core big speed=4
      core middle speed=2
      core little speed=1
      cost steal=3
      task fork units=10 checkpoint=100 on=little
      task x units=20 checkpoint=100 after=fork on=middle,little
      task y units=20 checkpoint=100 after=fork on=middle,little
      task z units=20 checkpoint=100 after=fork
      """,
    :fast_start,
  )
    == [
      "little fork 0..10 at 0..10",
      "big z 0..20 at 13..18",
      "middle x 0..20 at 13..23",
      "little y 0..20 at 10..30",
    ]
}

test "an idle core that's only as fast gets no fast start" {
  expect history(
    """
      core first speed=2
      core second speed=2
      task a units=10 checkpoint=100 on=second
      task b units=10 checkpoint=100 after=a
      """,
    :fast_start,
  ) == ["second a 0..10 at 0..5", "second b 0..10 at 5..10"]
}

test "a core that has just handed over its task gets a fast start, ahead of its own queue" {
  expect history(
    """
      core big speed=4
      core middle speed=2
      core little speed=1
      cost steal=3
      task a units=4 checkpoint=100
      task long units=420 checkpoint=20
      task b units=10 checkpoint=100
      task waiting units=2 checkpoint=100 on=middle
      task c units=20 checkpoint=100 after=b
      """,
    :fast_start,
  ).filter(line => line.starts_with("middle"))
    == ["middle long 0..20 at 0..10", "middle c 0..20 at 13..23", "middle waiting 0..2 at 23..24"]
}

// Had x been counted in big0's queue, y would have been dealt to big1, and cost big0 a steal.
test "a task that gets a fast start doesn't affect where the others are dealt" {
  expect history(
    """
      core big speed=4 count=2
      core little speed=1
      cost steal=3
      task a units=4 checkpoint=1000
      task b units=400 checkpoint=1000
      task fork units=10 checkpoint=1000
      task x units=40 checkpoint=1000 after=fork on=big
      task y units=40 checkpoint=1000 after=fork on=big
      """,
    :fast_start,
  )[2..4] == ["big0 x 0..40 at 13..23", "big0 y 0..40 at 23..33"]
}

// Agreeing with the model

// What happened in some runs, so that a test can tell that its samples tried what it's for.
data Tally { moved: Int = 0, too_late: Int = 0, for_late_tasks: Int = 0, fast_starts: Int = 0 }

fn Tally.add(edit self, load: Workload, outcome: Record) {
  @moved += outcome.takeovers()
  @too_late += outcome.requests.size - outcome.takeovers()
  @for_late_tasks += outcome.requests.count(request => {
    task = load.tasks[request.task]
    (request.moved_at else task.units) > task.estimate + task.checkpoint
  })
}

// Takes the steps that the threads of `compare` do, which stop at more checkpoints than `predict`.
fn as_on_threads(load: Workload, strategy: Strategy, placement: Placement = :queue) -> Record {
  var scheduler = Scheduler.new(load, strategy, :in_order, placement)
  while scheduler.next_core() is some(core) { _ = scheduler.step(core) }
  scheduler.record
}

fn expect_same_as_model(load: Workload, strategy: Strategy, placement: Placement = :queue) {
  actual = predict(load, strategy, placement)
  expect actual == as_on_threads(load, strategy, placement)
  expected = model.run(load, strategy is :takeovers, placement is :fast_start)
  var steps = List<Step>()
  for stint in actual.stints {
    for unit in stint.from..stint.to {
      tick = stint.began + (unit - stint.from) / stint.speed + 1
      steps.push(Step { tick, core: stint.core, task: stint.task, unit })
    }
  }

  expect steps.sorted_by(step => (step.tick, step.core, step.unit)) == expected.steps
  expect actual.finish() == (expected.steps.last()?.tick else 0)
  expect actual.slow_tail(load) == expected.slow_tail()
  expect actual.steals == expected.steals
  requests = actual.requests.map(request => {
    Request { thief, victim, task, saving, cost, asked, answered, moved_at } = request
    Handshake { asked, thief, victim, task, saving, cost, answered, moved_at }
  })

  expect requests.sorted_by(request => (request.asked, request.thief)) == expected.requests
}

test "each unit is done when and where the model does it" (sample: Sample, strategy: Strategy) {
  for placement in Placement.all { expect_same_as_model(sample.workload(), strategy, placement) }
}

test "graphs whose tasks come after later ones agree with the model" (
  seed: Int,
  strategy: Strategy,
) {
  expect_same_as_model(samples.shuffled(samples.busy(seed), seed), strategy)
}

// Tries each workload with both strategies, and tallies the runs with takeovers.
fn compare_with_model(loads: [Workload], placement: Placement = :queue) -> Tally {
  var tally = Tally {}
  for load in loads {
    expect_same_as_model(load, :stealing, placement)
    expect_same_as_model(load, :takeovers, placement)
    tally.add(load, predict(load, :takeovers, placement))
    if placement is :fast_start {
      tally.fast_starts += model.run(load, takes_over: true, starts_fast: true).fast_starts
    }
  }

  tally
}

test "busy workloads agree with the model, and have both ends of a handshake" {
  tally = compare_with_model(samples.many_busy(600, []))
  expect tally.moved > 300 and tally.too_late > 20
}

test "chips with dozens of cores agree with the model" {
  expect compare_with_model(samples.many_busy(20, [:shuffled], 200, 40)).moved > 100
}

test "late tasks agree with the model" {
  loads = samples.many_busy(600, [:underestimated], most_cores: each(4, 12))
  expect compare_with_model(loads).for_late_tasks > 200
}

test "choosy tasks agree with the model" {
  (count, max_tasks, most_cores) = each((600, 40, 4), (400, 40, 12), (20, 200, 40))
  loads = samples.many_busy(count, [:shuffled, :underestimated, :choosy], max_tasks, most_cores)
  tally = compare_with_model(loads)
  expect tally.moved > 100 and tally.for_late_tasks > 50
}

test "fast starts agree with the model" {
  (count, max_tasks, most_cores) = each((300, 40, 4), (200, 40, 12), (30, 200, 40))
  twists: List<Twist> = each([:forking], [:forking, :underestimated, :choosy])
  tally = compare_with_model(samples.many_busy(count, twists, max_tasks, most_cores), :fast_start)
  expect tally.fast_starts > 100 and tally.moved > 100
}

// Runs that were recorded

// Returns a checksum of the figures of a busy and an uneven workload for each of the first seeds.
fn checksum_of(seeds: Int, figures: fn(Workload, Int) -> List<Int>) -> u64 {
  var checksum: u64 = 0
  for seed in 0..seeds {
    for load in [samples.busy(seed), samples.uneven(seed)] {
      for figure in figures(load, seed) { checksum = checksum *% 31 +% u64(figure) }
    }
  }

  checksum
}

// The checksum was taken from the scheduler as it was before it had a rule for late tasks.
test "where no estimate is too low, the rule for late tasks changes no time" {
  checksum = checksum_of(60, (load, _) => {
    outcome = predict(samples.never_late(load), :takeovers)
    outcome.stints.flat_map(stint => [stint.claimed, stint.began, stint.ended])
      + outcome.requests.flat_map(request => [request.asked, request.answered])
  })

  expect checksum == 15_712_191_315_027_491_984
}

// The checksum was taken from the scheduler as it was before tasks had `on` and `speeds`.
test "where every task suits every core, the rules for those that don't change nothing" {
  checksum = checksum_of(40, (load, seed) => Strategy.all.flat_map(strategy => {
    outcome = predict(samples.underestimated(load, seed), strategy)
    outcome.stints.flat_map(stint => {
      [stint.core, stint.task, stint.to, stint.claimed, stint.began, stint.ended]
    })
      + outcome.requests.flat_map(request => [request.asked, request.answered, request.saving])
      + [outcome.steals]
  }))

  expect checksum == 11_643_052_209_981_778_820
}

// Races

test "a racing run ends, whichever core goes next" {
  twists: List<Twist> = each([], [:choosy])
  placement = each(Placement.all)
  var tally = Tally {}
  for seed, load in samples.many_busy(600, twists) {
    var scheduler = Scheduler.new(load, :takeovers, :racing, placement), rng = random.new(seed)
    while scheduler.next_core() is some(named) {
      expect scheduler.may_jump_the_line(named)
      core = rng.below(load.chip.cores.size)
      if scheduler.may_jump_the_line(core) { _ = scheduler.step(core) }
    }

    expect scheduler.board.places.all(place => place is :finished)
    tally.add(load, scheduler.record)
  }

  expect tally.moved > 100 and tally.too_late > 10
}
