import ./workload { Core }

// Returns the slow tail of a run on two fast cores, a middling one and a slow one. Each stint is
// given as its core and when it ended.
fn tail_of(ends: [(CoreId, Int)]) -> Int {
  speeds: List<Int> = [4, 4, 2, 1]
  chip = Chip { cores: speeds.map(speed => Core { name: "core", speed }) }
  stints = ends.map(((core, ended)) => {
    Stint { core, task: 0, speed: 1, from: 0, to: 1, claimed: 0, began: 0, ended }
  })

  Record { stints }.slow_tail(chip)
}

test tail_of {
  []                          => 0
  [(0, 10), (3, 50)]          => 40
  [(0, 10), (1, 30), (3, 50)] => 20  // Either of the fastest cores may be the last to work.
  [(1, 30), (0, 10), (3, 50)] => 20
  [(0, 10), (3, 20), (1, 50)] => 0
  [(0, 10), (2, 30), (3, 50)] => 40  // The middling core is part of the tail.
  [(3, 50), (0, 10)]          => 40
}
