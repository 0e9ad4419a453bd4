// What `sweep` reports.
import server/scenarios
import ../main { output_of, run_tool, straggler }

with scenarios

test "sweep tries the costs that it's given, or else its own" {
  expect output_of("sweep pair 0 299 300") == """
    transfer cost  finish  change  requests  takeovers
                0     130  -69.8%         1          1
              299     429   -0.2%         1          1
              300     430      0%         0          0

    Stealing alone takes 430 ticks.

    """
  expect output_of("sweep pair") == output_of("sweep pair 0 1 2 5 10 20 50 100 200 500")
  expect run_tool("sweep pair -1").exit_code == 2
}

test "sweep's own costs go on past those at which a move lengthens the run" {
  workload = """
    core big speed=4
    core little speed=1
    cost steal=5 transfer=999
    task a units=400 checkpoint=100
    task b units=1000 checkpoint=100 estimate=1
    task c units=300 checkpoint=100 after=b on=little
    """
  expect output_of("sweep -", workload) == """
    transfer cost  finish  change  requests  takeovers
                0     700  -46.2%         1          1
                1     701  -46.1%         1          1
                2     702  -46.0%         1          1
                5     705  -45.8%         1          1
               10     710  -45.4%         1          1
               20     720  -44.6%         1          1
               50     750  -42.3%         1          1
              100     875  -32.7%         1          1
              200   1,050  -19.2%         1          1
              500   1,650  +26.9%         1          1
            1,000   1,300      0%         0          0

    Stealing alone takes 1,300 ticks.

    """
}

test "a higher cost puts off a late task's move, which can then lengthen the run" {
  expect output_of("sweep - 374 375 73000 73874 73875", straggler) == """
    transfer cost   finish  change  requests  takeovers
              374   26,874  -73.1%         1          1
              375   27,250  -72.8%         1          1
           73,000  172,250  +72.3%         1          1
           73,874  100,000      0%         1          0
           73,875  100,000      0%         0          0

    Stealing alone takes 100,000 ticks.

    """
}

test "sweep skips the checkpoints that a huge late task passes before a move pays" {
  workload = """
    core big speed=2
    core little speed=1
    task a units=2 checkpoint=1
    task b units=1000000000000000 checkpoint=1 estimate=1
    """
  expect output_of("sweep - 0 100000000000000 500000000000000", workload) == """
          transfer cost                 finish  change  requests  takeovers
                      0    500,000,000,000,002  -50.0%         1          1
    100,000,000,000,000    700,000,000,000,002  -30.0%         1          1
    500,000,000,000,000  1,000,000,000,000,000      0%         0          0

    Stealing alone takes 1,000,000,000,000,000 ticks.

    """
}

test "sweep skips a huge late task's checkpoints while a core that may not run it is idle" {
  workload = """
    core big speed=8
    core mid speed=4
    core little speed=1
    task a units=8 checkpoint=1
    task b units=4 checkpoint=1
    task c units=1000000000000000 checkpoint=1 estimate=1 on=mid,little speeds=mid:3,little:2
    """
  expect output_of("sweep - 0 10000000000000 200000000000000", workload) == """
          transfer cost               finish  change  requests  takeovers
                      0  333,333,333,333,336  -33.3%         1          1
     10,000,000,000,000  353,333,333,333,336  -29.3%         1          1
    200,000,000,000,000  500,000,000,000,000      0%         0          0

    Stealing alone takes 500,000,000,000,000 ticks.

    """
}

test "sweep makes fast starts at every cost, and when it only steals" {
  expect output_of("sweep examples/frame.txt 0 1000 6000 --fast-start") == """
    transfer cost  finish  change  requests  takeovers
                0   6,770  -43.8%         2          1
            1,000   7,770  -35.5%         2          1
            6,000  12,040      0%         1          0

    Stealing alone takes 12,040 ticks.

    """
}

test "sweep makes fast starts at its own costs too" {
  expect output_of("sweep --fast-start examples/frame.txt") == output_of(
    "sweep examples/frame.txt --fast-start 0 1 2 5 10 20 50 100 200 500 1000 2000 5000 10000"
  )
}
