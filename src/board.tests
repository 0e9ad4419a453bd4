import sim
import tasks
import ./parse

const fastest = 0
const fast = 1
const slow = 2

// Returns a board whose slow core is working on the first `to` of a task's 100 units.
fn busy_board(to: Int, estimate: Int = 100) -> Board {
  var board = Board.new(parse.parse("""
    core fastest speed=8
    core fast speed=4
    core slow speed=1
    cost transfer=10
    task t units=100 checkpoint=10 estimate={estimate}
    """))
  board.start(slow, 0)
  _ = board.grant(slow, to)
  board
}

test "a task that's handed over resumes where it stopped" {
  var board = busy_board(20)
  expect board.may_ask(fast, slow)
  board.ask(fast, slow)
  expect board.stop(slow) == :handed_over(fast)
  expect board.grant(fast, 100) == Slice { task: 0, from: 20, to: 100 }
  expect board.stop(fast) == :finished(none)
  expect board.seats.all(seat => seat is :idle)
}

test "a task that finishes during the handshake frees both cores" {
  var board = busy_board(100, 500)
  expect board.may_ask(fast, slow)
  board.ask(fast, slow)
  expect board.stop(slow) == :finished(fast)
  expect board.seats.all(seat => seat is :idle) and board.places[0] is :finished
}

test "a core that nobody asked carries on" {
  var board = busy_board(20)
  expect board.stop(slow) == :carried_on
  expect board.grant(slow, 30) == Slice { task: 0, from: 20, to: 30 }
}

test "a slice that nobody has asked for can be cut short, or made longer" {
  (was, to) = each((100, 20), (20, 50))
  var board = busy_board(was)
  board.regrant(slow, 0, to)
  board.ask(fast, slow)
  expect board.stop(slow) == :handed_over(fast)
  expect board.grant(fast, 100) == Slice { task: 0, from: to, to: 100 }
}

test "a core is asked by one thief at a time, and only if it pays" {
  expect not busy_board(90).may_ask(fast, slow)
  var board = busy_board(20)
  expect not board.may_ask(slow, slow) and not board.may_ask(fastest, fast)
  board.ask(fast, slow)
  expect not board.may_ask(fastest, slow)
}

test "a task can't start while one that it comes after is still running" {
  load = parse.parse("""
    core c speed=1 count=2
    task first units=1 checkpoint=1
    task second units=1 checkpoint=1 after=first
    """)
  is_finished = each(true, false)
  if not is_finished { sim.allow_panics(1) }
  has_started = tasks.isolated(() => {
    var board = Board.new(load)
    board.start(0, 0)
    _ = board.grant(0, 1)
    if is_finished { _ = board.stop(0) }
    board.start(1, 1)
    true
  }) catch _ {
    false
  }

  expect has_started == is_finished
}
