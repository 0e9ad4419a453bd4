import ./parse
import ./samples { Sample }
import ./scheduler

test "the picture shows work, the wait for a checkpoint, the transfer and the takeover" {
  load = parse.parse("""
    core big speed=4
    core little speed=1
    cost transfer=3
    task a units=24 checkpoint=10
    task long units=50 checkpoint=10
    """)
  expect draw(load, scheduler.predict(load, :takeovers), width)
    == "big     |a====????>>>|long#####\nlittle  |long=====\n"
}

test "a stolen task is fetched too, but isn't drawn as taken over" {
  load = parse.parse("""
    core c speed=1 count=2
    cost steal=3
    task a units=20 checkpoint=10
    task b units=4 checkpoint=10
    task d units=6 checkpoint=10
    """)
  expect draw(load, scheduler.predict(load, :takeovers), width)
    == "c0  |a==================\nc1  |b==>>>|d====\n"
}

test "any run has a line for each core" (sample: Sample) {
  load = sample.workload()
  run = scheduler.predict(load, :takeovers)
  expect draw(load, run, run.finish()).lines().size == load.chip.cores.size
}
