import ./samples

// A task takes a step to start and one to end. A move takes two more, besides the request and a
// late task's stop for it. None of that depends on how many other cores there are.
test "a prediction takes a few steps for each task and request, and is the run that threads make" {
  placement = each(Placement.all)
  seed = each(0..12)
  plain = each(samples.uneven(seed), samples.underestimated(samples.uneven(seed), seed))
  for load in [plain, samples.choosy(plain, seed), samples.forking(plain, seed)] {
    var forecast = Forecast.new(load, :takeovers, placement), steps = 0
    while forecast.scheduler.next_core() is some(core) {
      forecast.step(core)
      steps += 1
    }

    outcome = forecast.scheduler.record
    expect steps <= 2 * load.tasks.size + 4 * outcome.requests.size
    expect outcome == as_on_threads(load, :takeovers, placement)
  }
}
