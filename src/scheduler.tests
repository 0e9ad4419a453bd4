import ./parse

// Describes each stint, in the order in which they ended.
fn history(text: Str) -> List<Text> {
  load = parse.parse(text) catch e { panic("{e.message}") }
  predict(load).stints.map(stint => {
    names = "{load.chip.cores[stint.core].name} {load.tasks[stint.task].name}"
    "{names} {stint.from}..{stint.to} at {stint.began}..{stint.ended}"
  })
}

test "an idle core steals the last task of a queue, and pays for that" {
  expect history("""
    core big speed=4
    core little speed=1
    cost steal=3
    task a units=10 checkpoint=100
    task b units=100 checkpoint=100
    task c units=4 checkpoint=100
    task d units=4 checkpoint=100
    task e units=4 checkpoint=100
    task f units=8 checkpoint=100
    """)
    == [
      "big a 0..10 at 0..3",
      "big c 0..4 at 3..4",
      "big e 0..4 at 4..5",
      "big f 0..8 at 8..10",
      "big d 0..4 at 13..14",
      "little b 0..100 at 0..100",
    ]
}

test "a task waits for all that it comes after, and starts where the last one finished" {
  expect history("""
    core big speed=4
    core little speed=1
    task join units=5 checkpoint=100 after=a,b
    task a units=8 checkpoint=100
    task b units=8 checkpoint=100
    """)
    == ["big a 0..8 at 0..2", "little b 0..8 at 0..8", "little join 0..5 at 8..13"]
}

expect history("core only speed=1").is_empty()
