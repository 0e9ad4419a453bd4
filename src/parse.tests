fn complaint(text: Str) -> Text {
  _ = parse(text) catch e { return "{e.line else 0}: {e.message}" }
  "accepted"
}

test "every part of the format is read" {
  loaded = parse("""
    # Cores are sorted, and a task may name a later one.
    core little speed=1 count=2
    core big speed=4  # the fast one

    cost transfer=50 steal=5
    task b units=7 checkpoint=2 estimate=9 state=3 after=a
    task a checkpoint=1 units=5
    """)

  expect loaded.chip.cores.map(core => "{core.name} {core.speed}")
    == ["big 4", "little0 1", "little1 1"]
  expect loaded.chip.steal_cost == 5 and loaded.chip.transfer_cost == 50
  expect loaded.tasks.size == 2
  expect loaded.tasks[0]
    == Task { name: "b", units: 7, estimate: 9, checkpoint: 2, state_cost: 3, after: [1] }
  expect loaded.tasks[1] == Task { name: "a", units: 5, estimate: 5, checkpoint: 1 }
}

test complaint {
  ""                                         => "0: there are no cores"
  "core a speed=1"                           => "accepted"
  "\nchip"                                   => "2: expected `core NAME ...`, `cost ...` or `task NAME ...`"
  "core speed=1"                             => "1: expected a name of letters, digits and _-. but found `speed=1`"
  "core a"                                   => "1: speed= is missing"
  "core a speed=0"                           => "1: speed has to be a whole number from 1 to 1,000,000,000"
  "core a speed=1.5"                         => "1: speed has to be a whole number from 1 to 1,000,000,000"
  "core a speed=1 speed=2"                   => "1: speed is given twice"
  "core a speed"                             => "1: expected one of speed=, count= but found `speed`"
  "core a pace=1"                            => "1: expected one of speed=, count= but found `pace=1`"
  "core a speed=1 count=2\ncore a1 speed=1"  => "2: there's already a core named a1"
  "core a speed=1 count=256"                 => "accepted"
  "core a speed=1 count=256\ncore b speed=1" => "2: a chip can have at most 256 cores"
  "cost\ncost"                               => "2: the costs were already given"
  "cost steal=-1"                            => "1: steal has to be a whole number from 0 to 1,000,000,000,000,000"
  "task a units=1"                           => "1: checkpoint= is missing"
  "task a units=1 checkpoint=1\ntask a"      => "2: there's already a task named a"
}

test "each number may be at either end of its range, and no further" {
  (line, key, low, high) = each(
    ("core c", "speed", 1, 1_000_000_000),
    ("core c speed=1", "count", 1, 256),
    ("cost", "steal", 0, 1_000_000_000_000_000),
    ("cost", "transfer", 0, 1_000_000_000_000_000),
    ("task t checkpoint=1", "units", 1, 1_000_000_000_000_000),
    ("task t units=1", "checkpoint", 1, 1_000_000_000_000_000),
    ("task t units=1 checkpoint=1", "estimate", 1, 1_000_000_000_000_000),
    ("task t units=1 checkpoint=1", "state", 0, 1_000_000_000_000_000),
  )
  rest = if line.starts_with("core") { "" } else { "core c speed=1" }
  expect complaint("{line} {key}={each(low, high)}\n{rest}") == "accepted"
  expect complaint("{line} {key}={each(low - 1, high + 1)}\n{rest}")
    == "1: {key} has to be a whole number from {low} to {high.with_commas()}"
}

table Ending | characters: Str {
  lf         | "\n"
  cr         | "\r"
  cr_lf      | "\r\n"
}

type Line = empty | comment | task | task_and_comment

test "no line is lost or miscounted, however each one ends" (
  lines: List<(Line, Ending)>,
  has_byte_order_mark: Bool,
) {
  var text = if has_byte_order_mark { "\u{feff}" } else { "" }
  text.add("core c speed=1\n")
  var line_count = 1, names = List<Text>()
  for id, (line, ending) in lines {
    // An LF straight after a CR completes that ending, and isn't a line of its own.
    if not (text.ends_with("\r") and line is :empty and ending is :lf) { line_count += 1 }
    if line is :task | :task_and_comment {
      names.push("t{id}")
      text.add("task t{id} units=1 checkpoint=1")
    }

    if line is :comment | :task_and_comment { text.add("# a comment") }
    text.add(ending.characters)
  }

  expect parse(text).tasks.map(task => task.name) == names
  expect complaint("{text}core late") == "{line_count + 1}: speed= is missing"
}

fn graph_complaint(links: [Str]) -> Text {
  var text = "core c speed=1\n"
  for id, link in links { text.add("task t{id} units=1 checkpoint=1 {link}\n") }
  complaint(text)
}

test graph_complaint {
  ["after=t1,t1", ""]                  => "accepted"
  ["after=t1,t2,t0", "", ""]           => "2: t0 would have to wait for itself"
  ["after=t1"]                         => "2: there's no task named `t1`"
  ["", "after=t0,"]                    => "3: there's no task named ``"
  ["after=t0"]                         => "2: t0 would have to wait for itself"
  ["after=t1", "after=t2", "after=t1"] => "3: t1 would have to wait for itself"
}

test "a kind is the name on a core's line, and may have several lines anywhere in the file" {
  loaded = parse("""
    core big speed=4 count=2
    task t units=1 checkpoint=1 speeds=little:9,big:1 on=big
    core spare speed=3
    core little speed=1
    core big speed=2
    """)
  expect loaded.chip.cores.map(core => "{core.name} {loaded.tasks[0].speed_on(core)}")
    == ["big0 1", "big1 1", "spare 3", "big 1", "little 9"]
  expect loaded.chip.cores.filter(core => loaded.tasks[0].may_run_on(core)).map(core => core.name)
    == ["big0", "big1", "big"]
}

fn fit_complaint(fields: Str) -> Text {
  complaint("core big speed=2 count=2\ntask t units=1 checkpoint=1 {fields}\ncore little speed=1")
}

test fit_complaint {
  "on=little,big"                  => "accepted"
  "on=little speeds=big:3"         => "accepted"
  "on=big0"                        => "2: there's no kind of core named `big0`"
  "on=big:1"                       => "2: there's no kind of core named `big:1`"
  "on="                            => "2: there's no kind of core named ``"
  "on=big,,little"                 => "2: there's no kind of core named ``"
  "on=big,little,big"              => "2: on= names big twice"
  "on=big on=little"               => "2: on is given twice"
  "speeds=big:1,little:1000000000" => "accepted"
  "speeds=big0:1"                  => "2: there's no kind of core named `big0`"
  "speeds=:1"                      => "2: there's no kind of core named ``"
  "speeds=big:1,little:1,big:1"    => "2: speeds= names big twice"
  "speeds=big:1 speeds=little:1"   => "2: speeds is given twice"
  "speeds="                        => "2: expected KIND:N in speeds but found ``"
  "speeds=big"                     => "2: expected KIND:N in speeds but found `big`"
  "speeds=big:1,"                  => "2: expected KIND:N in speeds but found ``"
  "speeds=big:"                    => "2: the speed on big has to be a whole number from 1 to 1,000,000,000"
  "speeds=big:1:2"                 => "2: the speed on big has to be a whole number from 1 to 1,000,000,000"
  "speeds=big:0"                   => "2: the speed on big has to be a whole number from 1 to 1,000,000,000"
  "speeds=big:1000000001"          => "2: the speed on big has to be a whole number from 1 to 1,000,000,000"
}

test "a task may name as many kinds as a chip can have" {
  names = List.filled_by(max_cores, id => "c{id}")
  cores = names.map(name => "core {name} speed=1\n").join("")
  speeds = names.map(name => "{name}:2").join(",")
  expect complaint("{cores}task t units=1 checkpoint=1 speeds={speeds} on={names.join(",")}")
    == "accepted"
}

test "work that would overflow the clock is refused" {
  var text = "core c speed=1\n"
  for id in 0..2400 { text.add("task t{id} units={max_amount} checkpoint=1\n") }
  expect complaint(text) == "0: there's too much work for a 64-bit simulated clock"
}
