// What `race` reports.
import server/scenarios
import ../main { output_of, run_tool }

with scenarios

test "race reports its rounds" {
  expect output_of("race pair --rounds 3").contains(" in 3 rounds: ")
  expect run_tool("race pair --rounds 0").exit_code == 2
}

test "a race needs at least one round" {
  result = run_tool("race - --rounds 0", "core a speed=1\n")
  expect result.exit_code == 2 and result.stdout == "" and result.stderr.contains("rounds")
}

// In simulated order, the big core takes over the long task in every round.
test "race lets the little core outrun its simulated speed" {
  (requests, _) = output_of("race pair --rounds 20").cut(' ')
  expect requests.to_int() is some(count) and count < 20
}

test "a race in which nobody asked says that it hasn't tried the handshake" {
  workload = """
    core c speed=2 count=2
    task a units=1000 checkpoint=10
    task b units=9000 checkpoint=10
    """
  expect output_of("race - --rounds 5", workload) == """
    0 requests in 5 rounds: 0 moved a task, and 0 found it already finished.
    Every unit was done exactly once, and no worker got stuck.
    No takeover was requested, so the handshake wasn't tried.

    """
}

test "nobody in a race asks for a task that it may not run" {
  workload = """
    core big speed=4 count=2
    core little speed=1 count=2
    task a units=100 checkpoint=10 on=big
    task b units=2000000 checkpoint=1000 on=little
    task c units=2000000 checkpoint=1000 after=a on=little
    task d units=2000000 checkpoint=1000 after=b,c on=big
    """
  expect output_of("race - --rounds 20", workload) == """
    0 requests in 20 rounds: 0 moved a task, and 0 found it already finished.
    Every unit was done exactly once, and no worker got stuck.
    No takeover was requested, so the handshake wasn't tried.

    """
}

test "race takes --fast-start too" {
  workload = """
    core big speed=4 count=2
    core little speed=1 count=2
    task a units=100 checkpoint=100
    task b units=100 checkpoint=100
    task c units=2000000 checkpoint=2000000
    task d units=2000000 checkpoint=2000000 after=c
    task e units=2000000 checkpoint=2000000 after=c
    task f units=100 checkpoint=100 after=d,e
    """
  expect output_of("race - --rounds 20 --fast-start", workload) == """
    0 requests in 20 rounds: 0 moved a task, and 0 found it already finished.
    Every unit was done exactly once, and no worker got stuck.
    No takeover was requested, so the handshake wasn't tried.

    """
}
