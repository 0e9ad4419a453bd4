import ./parse

// Returns the slow tail of a run on two fast cores, a middling one and a slow one. Each stint is
// given as its core and when it ended.
fn tail_of(ends: [(CoreId, Int)]) -> Int {
  load = parse.parse("""
    core fast speed=4 count=2
    core middling speed=2
    core slow speed=1
    task t units=1 checkpoint=1
    """) catch e {
    panic("{e.message}")
  }

  stints = ends.map(((core, ended)) => {
    Stint { core, task: 0, speed: 1, from: 0, to: 1, claimed: 0, began: 0, ended }
  })

  Record { stints }.slow_tail(load)
}

test tail_of {
  []                          => 0
  [(0, 10), (3, 50)]          => 40
  [(0, 10), (1, 30), (3, 50)] => 20  // Either of the fastest cores may be the last to work.
  [(1, 30), (0, 10), (3, 50)] => 20
  [(0, 10), (3, 20), (1, 50)] => 0
  [(0, 10), (2, 30), (3, 50)] => 40  // The middling core is part of the tail.
  [(3, 50), (0, 10)]          => 40
}

test "with no tasks, there's no slow tail" {
  expect Record {}.slow_tail(parse.parse("core fast speed=4\ncore slow speed=1")) == 0
}
