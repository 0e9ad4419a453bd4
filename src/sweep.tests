import ./parse
import ./samples { Sample }
import ./workload { max_amount, max_speed }

test "a sweep ends at the time that stealing alone takes" (sample: Sample) {
  load = sample.workload()
  placement = each(Placement.all)
  points = until_nobody_asks(load, placement)
  expect points[points.size - 1].finish == scheduler.predict(load, :stealing, placement).finish()
}

test "the largest task's sweep ends at the largest cost" {
  points = until_nobody_asks(
    parse.parse("""
      core big speed={max_speed}
      core little speed=1
      task short units=1 checkpoint=1
      task long units={max_amount} checkpoint=1
      """),
    :queue,
  )
  expect points[0].finish == 1_000_002
  expect points[points.size - 1]
    == Point { cost: max_amount, finish: max_amount, requests: 0, takeovers: 0 }
}

test "a sweep goes on past costs at which every request comes too late" {
  points = until_nobody_asks(
    parse.parse("""
      core big speed=4
      core little speed=1
      task short units=4 checkpoint=10
      task long units=8 checkpoint=10 estimate=14
      """),
    :queue,
  )
  expect points.map(point => (point.cost, point.requests, point.takeovers))
    == [(0, 1, 0), (1, 1, 0), (2, 1, 0), (5, 0, 0)]
}
