// Threads have to skip enough checkpoints, and still stop where a racing thief needs them to.
import ./samples

test "a slow core doesn't stop at checkpoints while plenty of work is queued" {
  fit = each("", "on=big,little")
  var text = "core big speed=10\ncore little speed=1\n"
  for id in 0..200 { text.add("task t{id} units=100 checkpoint=1 {fit}\n") }
  var scheduler = Scheduler.new(parsed(text), :takeovers)
  expect scheduler.step(0) == Slice { task: 0, from: 0, to: 100 }
  expect scheduler.step(1) == Slice { task: 1, from: 0, to: 100 }
}

// Whenever a task starts, moves, ends or is asked for, each core may have to look for a request.
// Nothing else calls for a stop, so a run's length doesn't depend on how many checkpoints it has.
test "cores only stop for nothing as often as something happens" (seed: Int) {
  plain = each(samples.uneven(seed), samples.underestimated(samples.uneven(seed), seed))
  load = each(plain, samples.choosy(plain, seed), samples.forking(plain, seed))
  var scheduler = Scheduler.new(load, :takeovers, :in_order, each(Placement.all))
  var events = 0, needless_stops = 0
  while scheduler.next_core() is some(core) {
    before = scheduler.board.seats[core]
    _ = scheduler.step(core)
    if scheduler.board.seats[core] == before { needless_stops += 1 } else { events += 1 }
    expect needless_stops <= events * load.chip.cores.size
  }
}

// Each core is slower than the one before, and its task has over twice as many checkpoints.
test "a run of forty huge tasks on forty speeds takes only thousands of steps" {
  // A still faster core may sit idle throughout, having no use for any of them.
  (idler, fit) =
    each(("", ""), ("core idler speed=99\ntask tiny units=1 checkpoint=1\n", "speeds=idler:1"))
  var text = "{idler}", checkpoint = 10_000_000_000_000
  for id in 0..40 {
    text.add("core c{id} speed={40 - id}\n")
    text.add("task t{id} units={workload.max_amount} checkpoint={max(checkpoint, 1)} {fit}\n")
    checkpoint = checkpoint * 10 / 21
  }

  var scheduler = Scheduler.new(parsed(text), :takeovers), steps = 0
  while scheduler.next_core() is some(core) {
    _ = scheduler.step(core)
    steps += 1
    expect steps < 10_000
  }
}

test "in a race, a late task first stops where its overrun begins to pay, and then moves" {
  var scheduler = Scheduler.new(parsed(pair("units=430 estimate=16")), :takeovers, :racing)
  expect scheduler.step(0) == Slice { task: 0, from: 0, to: 100 }
  expect scheduler.step(1) == Slice { task: 1, from: 0, to: 40 }
  expect scheduler.step(0) is none and not scheduler.may_jump_the_line(0)
  expect scheduler.step(1) == Slice { task: 1, from: 40, to: 50 }
  expect scheduler.step(0) is none and scheduler.board.seats[0] == :asking(1)
  expect scheduler.step(1) is none
  expect scheduler.step(0) == Slice { task: 1, from: 50, to: 430 }
}
