import ./parse
import ./samples { Sample }
import ./workload { max_amount, max_speed }

test "a sweep ends at the time that stealing alone takes" (sample: Sample) {
  load = sample.workload()
  points = until_nobody_asks(load)
  expect points[points.size - 1].finish == scheduler.predict(load, :stealing).finish()
}

test "the largest task's sweep ends at the largest cost" {
  points = until_nobody_asks(parse.parse("""
    core big speed={max_speed}
    core little speed=1
    task short units=1 checkpoint=1
    task long units={max_amount} checkpoint=1
    """))
  expect points[0].finish == 1_000_002
  expect points[points.size - 1]
    == Point { cost: max_amount, finish: max_amount, requests: 0, takeovers: 0 }
}
