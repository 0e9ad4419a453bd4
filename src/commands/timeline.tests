// What `compare --timeline` draws.
import server/scenarios
import ../main { output_of }

with scenarios

test "a takeover that goes by a wrong estimate can lengthen the run" {
  workload = """
    core big speed=4
    core little speed=1
    cost transfer=60
    task a units=8 checkpoint=10
    task b units=18 checkpoint=10 estimate=400
    """
  output = output_of("compare - --timeline", workload)

  // Both pictures are drawn to the scale of the longer run, here a column for each tick.
  expect output.contains("\nlittle  |b================\n")
  expect output.ends_with("With takeovers it finishes 54 ticks later (+300.0%).\n")
}

test "a workload with no tasks has an empty timeline and log" {
  output = output_of("compare - --timeline --log", "core a speed=1")
  expect output.starts_with("Stealing only\na\n\nWith takeovers\na\n")
  expect output.contains("No takeover was requested.")
}

test "on a long run that repeats, the timeline shows which core is the busy one" {
  var workload = "core big speed=4\ncore little speed=1\n"
  for id in 0..each(144, 720) {
    after = if id > 0 { "after=show{id - 1}" } else { "" }
    workload.add("task read{id} units=900 checkpoint=100 on=little {after}\n")
    workload.add("task show{id} units=400 checkpoint=100 on=big after=read{id}\n")
  }

  picture = "big     {".".repeat(72)}\nlittle  {"=".repeat(72)}\n"
  expect output_of("compare - --timeline", workload)
    .starts_with("Stealing only\n{picture}\nWith takeovers\n{picture}\n")
}

// In these runs a column is 10 ticks, and the big core waits for 5 and then fetches for 5.
test "a tie in a column goes to working, then to waiting" {
  shared_column = """
    core big speed=2
    core little speed=1
    cost transfer=5
    task a units=30 checkpoint=30
    task long units=720 checkpoint=20
    """
  expect output_of("compare - --timeline", shared_column).lines()[..7] == [
    "Stealing only",
    "big     |=",
    "little  |long{"=".repeat(67)}",
    "",
    "With takeovers",
    "big     |=|long{"#".repeat(31)}",
    "little  |=",
  ]

  own_column = """
    core big speed=2
    core little speed=1 count=2
    cost transfer=5
    task a units=40 checkpoint=40
    task long units=720 checkpoint=25
    task blip units=1 checkpoint=1
    """
  expect output_of("compare - --timeline", own_column).lines()[..9] == [
    "Stealing only",
    "big      |=",
    "little0  |long{"=".repeat(67)}",
    "little1  .",
    "",
    "With takeovers",
    "big      |=?|long{"#".repeat(30)}",
    "little0  |==",
    "little1  .",
  ]
}

// The run takes 72 ticks, so there's a column for each.
test "a fast start is drawn as a steal" {
  workload = """
    core big speed=2
    core little speed=1
    cost steal=5
    task a units=8 checkpoint=200
    task b units=10 checkpoint=200
    task c units=114 checkpoint=200 after=b
    """
  output = output_of("compare - --timeline --fast-start", workload)
  bar = "big     |a==      >>>>>|c" + "=".repeat(55)
  expect output.lines().count(line => line == bar) == 2
}

test "fast starts that pass over a core are drawn as steals" {
  workload = """
    core big speed=4
    core mid speed=2
    core little speed=1
    cost steal=4 transfer=1000
    task fork units=12 checkpoint=100 on=little
    task x units=40 checkpoint=100 after=fork on=mid,little
    task y units=60 checkpoint=100 after=fork on=mid,little
    task z units=48 checkpoint=100 after=fork
    """
  expect output_of("compare - --fast-start --timeline", workload) == """
    Stealing only
    big                 >>>>|z==========
    mid                 >>>>|x==================
    little  |fork=======|y==========================================================

    With takeovers
    big                 >>>>|z==========
    mid                 >>>>|x==================
    little  |fork=======|y==========================================================

    |name== working   ? waiting for an answer   > fetching a task   ## taken over   . mostly idle

                    finish  slow tail  steals  requests  takeovers
    stealing only       72         44       2         0          0
    with takeovers      72         44       2         0          0

    Takeovers don't change the finishing time.

    """
}
