// These tests run the real main on a simulated machine.
import server/scenarios { CommandResult }

const pair = """
  core big speed=4
  core little speed=1
  cost transfer=10
  task short units=100 checkpoint=10
  task long units=430 checkpoint=10
  """

const frame: [u8] = embed "../examples/frame.txt"
const camera: [u8] = embed "../examples/camera.txt"

with scenarios

// Runs a command on a new machine, which has these few files.
fn run_tool(arguments: Str, input: [u8] = []) -> CommandResult {
  files: [(Str, [u8]); 4] = [
    ("pair", pair),
    ("examples/frame.txt", frame),
    ("examples/camera.txt", camera),
    ("binary", [0xff]),
  ]
  var result = CommandResult {}
  scenarios.run(main, autostart: false, files: files, () => {
    result = scenarios.run_command(arguments, input)
  })

  result
}

// Returns what a command prints. It has to succeed, with nothing on standard error.
fn output_of(arguments: Str, input: [u8] = []) -> Text {
  result = run_tool(arguments, input)
  expect (result.exit_code, result.stderr) == (0, "")
  result.stdout
}

test "check reads a file or standard input" {
  expect output_of("check pair") == "2 cores, 2 tasks\n"
  expect output_of("check -", "core a speed=1") == "1 core, 0 tasks\n"
}

test "each kind of mistake has its message and exit code" {
  expect run_tool("check -", "\ncore a")
    == CommandResult { exit_code: 1, stderr: "takeover: line 2: speed= is missing\n" }
  expect run_tool("check -")
    == CommandResult { exit_code: 1, stderr: "takeover: there are no cores\n" }
  expect run_tool("check x")
    == CommandResult { exit_code: 2, stderr: "takeover: \"x\": no such file or folder\n" }
  expect run_tool("check binary")
    == CommandResult { exit_code: 1, stderr: "takeover: the workload isn't UTF-8\n" }
  expect run_tool("juggle").exit_code == 2
}

test "compare runs both strategies" {
  expect output_of("compare pair") == """
                    finish  slow tail  steals  requests  takeovers
    stealing only      430        405       0         0          0
    with takeovers     140          0       0         1          1

    With takeovers it finishes 290 ticks sooner (-67.4%).

    """
}

test "a lone carriage return ends a comment, and counts as a line" {
  two_tasks = "task s units=5 checkpoint=1 # first\rtask t units=500 checkpoint=1\n"
  expect output_of("compare -", "core only speed=2\n{two_tasks}") == """
                    finish  slow tail  steals  requests  takeovers
    stealing only      253          0       0         0          0
    with takeovers     253          0       0         0          0

    Takeovers don't change the finishing time.

    """

  mixed = "# chip\rcore big speed=2\r\n\rtask s units=5 checkpoint=1\ntask t units=5\r"
  expect run_tool("check -", mixed)
    == CommandResult { exit_code: 1, stderr: "takeover: line 5: checkpoint= is missing\n" }
}

test "the log lists both ways that a handshake can end" {
  lines = output_of("compare examples/frame.txt --log").lines().map(line => "{line}")
  expect lines[..3] == [
    "asked  thief  victim   task   saving  cost  answered  answer",
    "2,000  big0   little0  audio   7,500   200     2,320  already finished",
    "2,320  big0   little1  crowd   5,250   200     2,520  moved after 2,000 units",
  ]
}

test "the README's example is what it prints" {
  expect output_of("compare examples/frame.txt --timeline") == """
    Stealing only
    big0     |=|sky=.
    big1      .|water=====
    little0   .|audio=
    little1   .|crowd===========================|blend=========|encode===============

    With takeovers
    big0     |=|sky=??>|#####|===|=====
    big1      .|water=====
    little0   .|audio=
    little1   .|crowd=.

    |name== working   ? waiting for an answer   > fetching a task   ## taken over   . mostly idle

                    finish  slow tail  steals  requests  takeovers
    stealing only   19,520     16,000       3         0          0
    with takeovers   6,970          0       3         2          1

    With takeovers it finishes 12,550 ticks sooner (-64.3%).

    """
  expect output_of("sweep examples/frame.txt 0 1000 5000 6000") == """
    transfer cost  finish  change  requests  takeovers
                0   6,770  -65.3%         2          1
            1,000   7,770  -60.2%         2          1
            5,000  11,770  -39.7%         2          1
            6,000  19,520      0%         1          0

    Stealing alone takes 19,520 ticks.

    """
}

test "a takeover that goes by a wrong estimate can lengthen the run" {
  workload = """
    core big speed=4
    core little speed=1
    cost transfer=60
    task a units=8 checkpoint=10
    task b units=18 checkpoint=10 estimate=400
    """
  output = output_of("compare - --timeline", workload)

  // Both pictures are drawn to the scale of the longer run, here a column for each tick.
  expect output.contains("\nlittle  |b================\n")
  expect output.ends_with("With takeovers it finishes 54 ticks later (+300.0%).\n")
}

test "requests that were made in the same tick are logged by the thief's rank" {
  workload = """
    core big speed=4 count=2
    core little speed=1 count=2
    task a units=8 checkpoint=10
    task b units=8 checkpoint=10
    task near units=300 checkpoint=10
    task far units=900 checkpoint=100
    """
  output = output_of("compare - --log", workload)
  expect output.lines()[1..3] == [
    "    2  big0   little1  far      600     0       100  moved after 100 units",
    "    2  big1   little0  near     217     0        10  moved after 10 units",
  ]
}

// Here the first request waits for a distant checkpoint, so the second is answered before it.
test "the log is in the order of the requests" {
  workload = """
    core big speed=4 count=2
    core little speed=1 count=2
    task a units=20 checkpoint=10
    task b units=8 checkpoint=10
    task near units=300 checkpoint=10
    task far units=900 checkpoint=100
    """
  output = output_of("compare - --log", workload)
  expect output.lines()[..3] == [
    "asked  thief  victim   task  saving  cost  answered  answer",
    "    2  big1   little1  far      600     0       100  moved after 100 units",
    "    5  big0   little0  near     217     0        10  moved after 10 units",
  ]
}

test "a workload with no tasks has an empty timeline and log" {
  output = output_of("compare - --timeline --log", "core a speed=1")
  expect output.starts_with("Stealing only\na\n\nWith takeovers\na\n")
  expect output.contains("No takeover was requested.")
}

test "sweep tries the costs that it's given, or else its own" {
  expect output_of("sweep pair 0 299 300") == """
    transfer cost  finish  change  requests  takeovers
                0     130  -69.8%         1          1
              299     429   -0.2%         1          1
              300     430      0%         0          0

    Stealing alone takes 430 ticks.

    """
  expect output_of("sweep pair") == output_of("sweep pair 0 1 2 5 10 20 50 100 200 500")
  expect run_tool("sweep pair -1").exit_code == 2
}

const straggler = """
  core big speed=4
  core little speed=1
  cost transfer=200
  task a units=4000 checkpoint=500
  task b units=100000 checkpoint=500 estimate=1000
  """

test "a task that outruns its estimate is taken over" {
  expect output_of("compare - --log", straggler) == """
    asked  thief  victim  task  saving  cost  answered  answer
    1,500  big    little  b        375   200     2,000  moved after 2,000 units

                     finish  slow tail  steals  requests  takeovers
    stealing only   100,000     99,000       0         0          0
    with takeovers   26,700          0       0         1          1

    With takeovers it finishes 73,300 ticks sooner (-73.3%).

    """
}

test "a higher cost puts off a late task's move, which can then lengthen the run" {
  expect output_of("sweep - 374 375 73000 73874 73875", straggler) == """
    transfer cost   finish  change  requests  takeovers
              374   26,874  -73.1%         1          1
              375   27,250  -72.8%         1          1
           73,000  172,250  +72.3%         1          1
           73,874  100,000      0%         1          0
           73,875  100,000      0%         0          0

    Stealing alone takes 100,000 ticks.

    """
}

test "a late task may finish during the handshake" {
  workload = """
    core big speed=4
    core little speed=1
    cost transfer=200
    task a units=4000 checkpoint=500
    task b units=1800 checkpoint=500 estimate=1000
    task c units=8000 checkpoint=500 after=b
    """
  expect output_of("compare - --log", workload) == """
    asked  thief  victim  task  saving  cost  answered  answer
    1,500  big    little  b        375   200     1,800  already finished
    1,800  big    little  c      5,625   200     2,300  moved after 500 units

                    finish  slow tail  steals  requests  takeovers
    stealing only    9,800      8,800       0         0          0
    with takeovers   4,375          0       0         2          1

    With takeovers it finishes 5,425 ticks sooner (-55.4%).

    """
}

test "a late task competes with other victims by when it's expected to finish" {
  workload = """
    core big speed=4
    core little speed=1 count=2
    cost transfer=100
    task a units=20400 checkpoint=500
    task steady units=9000 checkpoint=500
    task late units=30000 checkpoint=500 estimate=1200
    """
  expect output_of("compare - --log", workload) == """
    asked  thief  victim   task  saving  cost  answered  answer
    5,100  big    little1  late   2,850   100     5,500  moved after 5,500 units

                    finish  slow tail  steals  requests  takeovers
    stealing only   30,000     24,900       0         0          0
    with takeovers  11,725          0       0         1          1

    With takeovers it finishes 18,275 ticks sooner (-60.9%).

    """
}

test "a late task can move again, to a still faster core" {
  workload = """
    core big speed=8
    core mid speed=2
    core little speed=1
    cost steal=10 transfer=100
    task a units=32000 checkpoint=1000
    task b units=200 checkpoint=100
    task c units=40000 checkpoint=400 estimate=300 state=150
    """
  expect output_of("compare - --log", workload) == """
    asked  thief  victim  task  saving  cost  answered  answer
    1,200  mid    little  c        450   250     1,600  moved after 1,600 units
    4,000  big    mid     c      1,987   250     4,050  moved after 6,000 units

                    finish  slow tail  steals  requests  takeovers
    stealing only   40,000     36,000       0         0          0
    with takeovers   8,550          0       0         2          2

    With takeovers it finishes 31,450 ticks sooner (-78.6%).

    """
}

test "sweep skips the checkpoints that a huge late task passes before a move pays" {
  workload = """
    core big speed=2
    core little speed=1
    task a units=2 checkpoint=1
    task b units=1000000000000000 checkpoint=1 estimate=1
    """
  expect output_of("sweep - 0 100000000000000 500000000000000", workload) == """
          transfer cost                 finish  change  requests  takeovers
                      0    500,000,000,000,002  -50.0%         1          1
    100,000,000,000,000    700,000,000,000,002  -30.0%         1          1
    500,000,000,000,000  1,000,000,000,000,000      0%         0          0

    Stealing alone takes 1,000,000,000,000,000 ticks.

    """
}

test "a thief judges each task by that task's own speeds" {
  workload = """
    core big speed=4
    core little speed=1 count=2
    cost transfer=200
    task a units=4000 checkpoint=500
    task copy units=9000 checkpoint=500 speeds=big:1
    task blur units=12000 checkpoint=500 speeds=big:2
    """
  expect output_of("compare - --log", workload) == """
    asked  thief  victim   task  saving  cost  answered  answer
    1,000  big    little1  blur   5,250   200     1,500  moved after 1,500 units

                    finish  slow tail  steals  requests  takeovers
    stealing only   12,000     11,000       0         0          0
    with takeovers   9,000      2,050       0         1          1

    With takeovers it finishes 3,000 ticks sooner (-25.0%).

    """
}

test "queued work that a core may not run doesn't keep it from asking" {
  workload = """
    core big speed=4
    core little speed=1
    cost steal=10 transfer=100
    task a units=2000 checkpoint=500
    task b units=8000 checkpoint=500
    task driver units=3000 checkpoint=500 on=little speeds=big:9
    """
  expect output_of("compare - --log", workload) == """
    asked  thief  victim  task  saving  cost  answered  answer
      500  big    little  b      5,250   100     1,000  moved after 1,000 units

                    finish  slow tail  steals  requests  takeovers
    stealing only   11,000     10,500       0         0          0
    with takeovers   4,000      1,150       0         1          1

    With takeovers it finishes 7,000 ticks sooner (-63.6%).

    """
}

test "tasks are dealt to the shortest queue that suits them, and a steal passes over others" {
  workload = """
    core big speed=2 count=2
    core little speed=1
    cost steal=10 transfer=50
    task v1 units=2000 checkpoint=100 on=big
    task v2 units=2000 checkpoint=100 on=big
    task p units=100 checkpoint=100
    task q units=300 checkpoint=100
    task r units=6000 checkpoint=100
    task v3 units=1200 checkpoint=100 on=big
    task v4 units=1600 checkpoint=100 on=big
    task v5 units=1000 checkpoint=100 on=big
    """
  expect output_of("compare - --log", workload) == """
    asked  thief  victim  task  saving  cost  answered  answer
    1,800  big1   little  r      2,300    50     1,820  moved after 1,400 units

                    finish  slow tail  steals  requests  takeovers
    stealing only    6,420      4,320       2         0          0
    with takeovers   4,170          0       2         1          1

    With takeovers it finishes 2,250 ticks sooner (-35.0%).

    """
}

test "a ready task that its predecessor's core may not run is dealt" {
  workload = """
    core big speed=4 count=2
    core little speed=1
    cost steal=20 transfer=100
    task long units=8000 checkpoint=500
    task short units=400 checkpoint=500
    task read units=1000 checkpoint=500 on=little
    task x units=12000 checkpoint=500 after=read on=big
    task y units=2000 checkpoint=500 after=read on=big
    task z units=6000 checkpoint=500 after=read
    """
  expect output_of("compare - --log", workload) == """
    asked  thief  victim  task  saving  cost  answered  answer
    2,000  big0   little  z      3,375   100     2,500  moved after 1,500 units

                    finish  slow tail  steals  requests  takeovers
    stealing only    7,000      2,480       1         0          0
    with takeovers   4,520          0       1         1          1

    With takeovers it finishes 2,480 ticks sooner (-35.4%).

    """
}

test "a slower or equal core never asks, though the task would run faster on it" {
  workload = """
    task fft units=8000 checkpoint=500 speeds=dsp:16,vector:8
    task a units=400 checkpoint=100
    task fir units=40000 checkpoint=500 speeds=dsp:16
    core big speed=4
    core vector speed=4
    core dsp speed=1
    """
  expect output_of("compare - --log", workload) == """
    No takeover was requested.

                    finish  slow tail  steals  requests  takeovers
    stealing only    2,500        500       0         0          0
    with takeovers   2,500        500       0         0          0

    Takeovers don't change the finishing time.

    """
}

test "sweep skips a huge late task's checkpoints while a core that may not run it is idle" {
  workload = """
    core big speed=8
    core mid speed=4
    core little speed=1
    task a units=8 checkpoint=1
    task b units=4 checkpoint=1
    task c units=1000000000000000 checkpoint=1 estimate=1 on=mid,little speeds=mid:3,little:2
    """
  expect output_of("sweep - 0 10000000000000 200000000000000", workload) == """
          transfer cost               finish  change  requests  takeovers
                      0  333,333,333,333,336  -33.3%         1          1
     10,000,000,000,000  353,333,333,333,336  -29.3%         1          1
    200,000,000,000,000  500,000,000,000,000      0%         0          0

    Stealing alone takes 500,000,000,000,000 ticks.

    """
}

test "nobody in a race asks for a task that it may not run" {
  workload = """
    core big speed=4 count=2
    core little speed=1 count=2
    task a units=100 checkpoint=10 on=big
    task b units=2000000 checkpoint=1000 on=little
    task c units=2000000 checkpoint=1000 after=a on=little
    task d units=2000000 checkpoint=1000 after=b,c on=big
    """
  expect output_of("race - --rounds 20", workload) == """
    0 requests in 20 rounds: 0 moved a task, and 0 found it already finished.
    Every unit was done exactly once, and no worker got stuck.
    No takeover was requested, so the handshake wasn't tried.

    """
}

test "a kind that doesn't exist is reported with the task's line" {
  workload = """
    core big speed=4 count=2
    task a units=5 checkpoint=1 on=little speeds=big:3
    task b units=5 checkpoint=1 on=big0
    core little speed=1
    """
  expect run_tool("check -", workload) == CommandResult {
    exit_code: 1,
    stderr: "takeover: line 3: there's no kind of core named `big0`\n",
  }
}

test "in the camera example, the copy stays where it is and another task moves" {
  expect output_of("compare examples/camera.txt --log") == """
    asked  thief  victim   task   saving  cost  answered  answer
    2,000  big0   little1  faces   5,333   200     2,020  moved after 1,000 units

                    finish  slow tail  steals  requests  takeovers
    stealing only   10,520      7,500       2         0          0
    with takeovers   5,500        613       2         1          1

    With takeovers it finishes 5,020 ticks sooner (-47.7%).

    """
}

test "race reports its rounds" {
  expect output_of("race pair --rounds 3").contains(" in 3 rounds: ")
  expect run_tool("race pair --rounds 0").exit_code == 2
}

// In simulated order, the big core takes over the long task in every round.
test "race lets the little core outrun its simulated speed" {
  (requests, _) = output_of("race pair --rounds 20").cut(' ')
  expect requests.to_int() is some(count) and count < 20
}

test "with --fast-start, stealing alone no longer leaves the last tasks on a slow core" {
  expect output_of("compare examples/frame.txt --fast-start --log") == """
    asked  thief  victim   task   saving  cost  answered  answer
    2,000  big0   little0  audio   7,500   200     2,320  already finished
    2,320  big0   little1  crowd   5,250   200     2,520  moved after 2,000 units

                    finish  slow tail  steals  requests  takeovers
    stealing only   12,040          0       4         0          0
    with takeovers   6,970          0       3         2          1

    With takeovers it finishes 5,070 ticks sooner (-42.1%).

    """
}

test "ready tasks go to the idle cores in rank order, and the rest are queued" {
  workload = """
    core big speed=4
    core mid speed=2
    core little speed=1 count=2
    cost steal=10 transfer=100000
    task a units=40 checkpoint=100
    task b units=40 checkpoint=100
    task fork units=100 checkpoint=100
    task w units=8000 checkpoint=100 after=fork
    task x units=3000 checkpoint=100 after=fork
    task y units=2100 checkpoint=100 after=fork
    task z units=500 checkpoint=100 after=fork
    """
  expect output_of("compare - --fast-start --log", workload) == """
    No takeover was requested.

                    finish  slow tail  steals  requests  takeovers
    stealing only    2,200         90       3         0          0
    with takeovers   2,200         90       3         0          0

    Takeovers don't change the finishing time.

    """
}

test "a core that has just finished gets a fast start only if its queue was empty" {
  workload = """
    core big speed=4 count=2
    core little speed=1
    cost steal=10 transfer=50
    task a units=400 checkpoint=100
    task b units=400 checkpoint=100
    task c units=100 checkpoint=100
    task d units=800 checkpoint=100
    task e units=4000 checkpoint=100 after=c
    task f units=50 checkpoint=100 after=c
    """
  expect output_of("compare - --fast-start --log", workload) == """
    No takeover was requested.

                    finish  slow tail  steals  requests  takeovers
    stealing only    1,110          0       1         0          0
    with takeovers   1,110          0       1         0          0

    Takeovers don't change the finishing time.

    """
}

test "a thief whose request this very finish answers gets a fast start" {
  workload = """
    core big speed=4
    core little speed=1
    cost steal=10 transfer=50
    task a units=400 checkpoint=100
    task b units=900 checkpoint=1000 estimate=9000
    task c units=4000 checkpoint=500 after=b
    """
  expect output_of("compare - --fast-start --log", workload) == """
    asked  thief  victim  task  saving  cost  answered  answer
      100  big    little  b      6,000    50       900  already finished

                    finish  slow tail  steals  requests  takeovers
    stealing only    1,910          0       1         0          0
    with takeovers   1,910          0       1         1          0

    Takeovers don't change the finishing time.

    """
}

test "a thief that's still waiting for its answer gets no fast start" {
  workload = """
    core big speed=4
    core little speed=1 count=2
    cost steal=10 transfer=50
    task a units=400 checkpoint=100
    task long units=5000 checkpoint=1000
    task b units=500 checkpoint=500
    task c units=2000 checkpoint=2000 after=b
    """
  expect output_of("compare - --fast-start --log", workload) == """
    asked  thief  victim   task  saving  cost  answered  answer
      100  big    little0  long   3,000    50     1,000  moved after 1,000 units

                    finish  slow tail  steals  requests  takeovers
    stealing only    5,000      3,990       1         0          0
    with takeovers   2,500        450       0         1          1

    With takeovers it finishes 2,500 ticks sooner (-50.0%).

    """
}

test "a fast start is made even if it doesn't pay" {
  workload = """
    core big speed=4
    core little speed=1
    cost steal=300 transfer=50
    task a units=4 checkpoint=100
    task b units=100 checkpoint=100
    task copy units=1000 checkpoint=100 after=b speeds=big:1
    """
  expect output_of("compare - --fast-start --log", workload) == """
    No takeover was requested.

                    finish  slow tail  steals  requests  takeovers
    stealing only    1,400          0       1         0          0
    with takeovers   1,400          0       1         0          0

    Takeovers don't change the finishing time.

    """
}

test "sweep makes fast starts at every cost, and when it only steals" {
  expect output_of("sweep examples/frame.txt 0 1000 6000 --fast-start") == """
    transfer cost  finish  change  requests  takeovers
                0   6,770  -43.8%         2          1
            1,000   7,770  -35.5%         2          1
            6,000  12,040      0%         1          0

    Stealing alone takes 12,040 ticks.

    """
}

test "race takes --fast-start too" {
  workload = """
    core big speed=4 count=2
    core little speed=1 count=2
    task a units=100 checkpoint=100
    task b units=100 checkpoint=100
    task c units=2000000 checkpoint=2000000
    task d units=2000000 checkpoint=2000000 after=c
    task e units=2000000 checkpoint=2000000 after=c
    task f units=100 checkpoint=100 after=d,e
    """
  expect output_of("race - --rounds 20 --fast-start", workload) == """
    0 requests in 20 rounds: 0 moved a task, and 0 found it already finished.
    Every unit was done exactly once, and no worker got stuck.
    No takeover was requested, so the handshake wasn't tried.

    """
}

// The run takes 72 ticks, so there's a column for each.
test "a fast start is drawn as a steal" {
  workload = """
    core big speed=2
    core little speed=1
    cost steal=5
    task a units=8 checkpoint=200
    task b units=10 checkpoint=200
    task c units=114 checkpoint=200 after=b
    """
  output = output_of("compare - --timeline --fast-start", workload)
  bar = "big     |a==      >>>>>|c" + "=".repeat(55)
  expect output.lines().count(line => line == bar) == 2
}

test "sweep makes fast starts at its own costs too" {
  expect output_of("sweep --fast-start examples/frame.txt") == output_of(
    "sweep examples/frame.txt --fast-start 0 1 2 5 10 20 50 100 200 500 1000 2000 5000 10000"
  )
}

test "the help describes --fast-start for the commands that take it" {
  help = output_of("{each("compare", "sweep", "race")} --help")
  expect help.contains("--fast-start") and help.contains("on the fastest idle core")
  expect run_tool("check pair --fast-start").exit_code == 2
}

test "on a long run that repeats, the timeline shows which core is the busy one" {
  var workload = "core big speed=4\ncore little speed=1\n"
  for id in 0..each(144, 720) {
    after = if id > 0 { "after=show{id - 1}" } else { "" }
    workload.add("task read{id} units=900 checkpoint=100 on=little {after}\n")
    workload.add("task show{id} units=400 checkpoint=100 on=big after=read{id}\n")
  }

  picture = "big     {".".repeat(72)}\nlittle  {"=".repeat(72)}\n"
  expect output_of("compare - --timeline", workload)
    .starts_with("Stealing only\n{picture}\nWith takeovers\n{picture}\n")
}

// In these runs a column is 10 ticks, and the big core waits for 5 and then fetches for 5.
test "a tie in a column goes to working, then to waiting" {
  shared_column = """
    core big speed=2
    core little speed=1
    cost transfer=5
    task a units=30 checkpoint=30
    task long units=720 checkpoint=20
    """
  expect output_of("compare - --timeline", shared_column).lines()[..7] == [
    "Stealing only",
    "big     |=",
    "little  |long{"=".repeat(67)}",
    "",
    "With takeovers",
    "big     |=|long{"#".repeat(31)}",
    "little  |=",
  ]

  own_column = """
    core big speed=2
    core little speed=1 count=2
    cost transfer=5
    task a units=40 checkpoint=40
    task long units=720 checkpoint=25
    task blip units=1 checkpoint=1
    """
  expect output_of("compare - --timeline", own_column).lines()[..9] == [
    "Stealing only",
    "big      |=",
    "little0  |long{"=".repeat(67)}",
    "little1  .",
    "",
    "With takeovers",
    "big      |=?|long{"#".repeat(30)}",
    "little0  |==",
    "little1  .",
  ]
}

test "a core that may run none of the tasks doesn't count for the slow tail" {
  workload = """
    core npu speed=16
    core big speed=4
    core little speed=1
    task a units=4000 checkpoint=100 on=big,little
    task b units=4000 checkpoint=100 on=big,little
    """
  expect output_of("compare -", workload) == """
                    finish  slow tail  steals  requests  takeovers
    stealing only    4,000      3,000       0         0          0
    with takeovers   1,825          0       0         1          1

    With takeovers it finishes 2,175 ticks sooner (-54.4%).

    """
}

test "a core that may run one task counts for the slow tail, though it gets no work" {
  workload = """
    core big speed=4
    core little speed=1
    task a units=100 checkpoint=100 on=little
    task b units=4000 checkpoint=100 after=a
    """
  expect output_of("compare -", workload) == """
                    finish  slow tail  steals  requests  takeovers
    stealing only    4,100      4,100       0         0          0
    with takeovers   1,175          0       0         1          1

    With takeovers it finishes 2,925 ticks sooner (-71.3%).

    """
}

test "a race in which nobody asked says that it hasn't tried the handshake" {
  workload = """
    core c speed=2 count=2
    task a units=1000 checkpoint=10
    task b units=9000 checkpoint=10
    """
  expect output_of("race - --rounds 5", workload) == """
    0 requests in 5 rounds: 0 moved a task, and 0 found it already finished.
    Every unit was done exactly once, and no worker got stuck.
    No takeover was requested, so the handshake wasn't tried.

    """
}

test "sweep's own costs go on past those at which a move lengthens the run" {
  workload = """
    core big speed=4
    core little speed=1
    cost steal=5 transfer=999
    task a units=400 checkpoint=100
    task b units=1000 checkpoint=100 estimate=1
    task c units=300 checkpoint=100 after=b on=little
    """
  expect output_of("sweep -", workload) == """
    transfer cost  finish  change  requests  takeovers
                0     700  -46.2%         1          1
                1     701  -46.1%         1          1
                2     702  -46.0%         1          1
                5     705  -45.8%         1          1
               10     710  -45.4%         1          1
               20     720  -44.6%         1          1
               50     750  -42.3%         1          1
              100     875  -32.7%         1          1
              200   1,050  -19.2%         1          1
              500   1,650  +26.9%         1          1
            1,000   1,300      0%         0          0

    Stealing alone takes 1,300 ticks.

    """
}

test "fast starts that pass over a core are drawn as steals" {
  workload = """
    core big speed=4
    core mid speed=2
    core little speed=1
    cost steal=4 transfer=1000
    task fork units=12 checkpoint=100 on=little
    task x units=40 checkpoint=100 after=fork on=mid,little
    task y units=60 checkpoint=100 after=fork on=mid,little
    task z units=48 checkpoint=100 after=fork
    """
  expect output_of("compare - --fast-start --timeline", workload) == """
    Stealing only
    big                 >>>>|z==========
    mid                 >>>>|x==================
    little  |fork=======|y==========================================================

    With takeovers
    big                 >>>>|z==========
    mid                 >>>>|x==================
    little  |fork=======|y==========================================================

    |name== working   ? waiting for an answer   > fetching a task   ## taken over   . mostly idle

                    finish  slow tail  steals  requests  takeovers
    stealing only       72         44       2         0          0
    with takeovers      72         44       2         0          0

    Takeovers don't change the finishing time.

    """
}

test "a tiny change in the finishing time isn't rounded to nothing" {
  workload = """
    core big speed=4 count=2
    core little speed=1 count=2
    cost transfer=60
    task a units=8 checkpoint=10
    task b units=8 checkpoint=10
    task near units=18 checkpoint=10 estimate=400
    task far units=900 checkpoint=100
    task rest units=1000000 checkpoint=1000000 after=near on=little
    """
  expect output_of("compare - --log", workload) == """
    asked  thief  victim   task  saving  cost  answered  answer
        2  big0   little1  far      600    60       100  moved after 100 units
        2  big1   little0  near     292    60        10  moved after 10 units

                       finish  slow tail  steals  requests  takeovers
    stealing only   1,000,018  1,000,016       0         0          0
    with takeovers  1,000,072    999,712       0         2          2

    With takeovers it finishes 54 ticks later (+0.005%).

    """
}

test "with no tasks, every figure is 0" {
  expect output_of("compare - --timeline --log", "core big speed=4\ncore little speed=1\n") == """
    Stealing only
    big
    little

    With takeovers
    big
    little

    |name== working   ? waiting for an answer   > fetching a task   ## taken over   . mostly idle

    No takeover was requested.

                    finish  slow tail  steals  requests  takeovers
    stealing only        0          0       0         0          0
    with takeovers       0          0       0         0          0

    Takeovers don't change the finishing time.

    """
}

test "check accepts the widest chip and the largest task, in either order" {
  workload = """
    task only.one units=1000000000000000 checkpoint=1 on=big speeds=little:9  # before its cores
    core big speed=4 count=2
    core little speed=1 count=253
    core big speed=2
    """
  expect output_of("check -", workload) == "256 cores, 1 task\n"
}

test "a cycle is reported with a task that's on it, and not one that only comes after it" {
  workload = """
    core big speed=4
    task a units=5 checkpoint=1 after=b
    task b units=5 checkpoint=1 after=c,b
    task c units=5 checkpoint=1
    """
  expect run_tool("sweep -", workload)
    == CommandResult { exit_code: 1, stderr: "takeover: line 3: b would have to wait for itself\n" }
}

test "compare names a file that's missing" {
  expect run_tool("compare missing.txt")
    == CommandResult { exit_code: 2, stderr: "takeover: \"missing.txt\": no such file or folder\n" }
}

test "a race needs at least one round" {
  result = run_tool("race - --rounds 0", "core a speed=1\n")
  expect result.exit_code == 2 and result.stdout == "" and result.stderr.contains("rounds")
}

test "each command's help lists its options" {
  expect output_of("compare --help") == """
    usage: takeover compare [options] FILE
    run a workload on threads, without takeovers and with them
      --timeline    draw what each core did
      --log         list each takeover request and its answer
      --fast-start  start a task that becomes ready on the fastest idle core, if that's faster
      -h, --help

    """
  expect output_of("sweep --help") == """
    usage: takeover sweep [options] FILE [COSTS...]
    tabulate finishing times by transfer cost
      --fast-start  start a task that becomes ready on the fastest idle core, if that's faster
      -h, --help

    """
  expect output_of("race --help") == """
    usage: takeover race [options] FILE
    let the threads race, to try the handshake in many orders
      --rounds N    how many times to run the workload (at least 1) (100 by default)
      --fast-start  start a task that becomes ready on the fastest idle core, if that's faster
      -h, --help

    """
}
