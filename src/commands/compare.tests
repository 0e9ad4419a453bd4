// What `compare` reports, with its log. Its timeline and its fast starts have files of their own.
import server/scenarios
import ../main { output_of, straggler }

with scenarios

// The table

test "compare runs both strategies" {
  expect output_of("compare pair") == """
                    finish  slow tail  steals  requests  takeovers
    stealing only      430        405       0         0          0
    with takeovers     140          0       0         1          1

    With takeovers it finishes 290 ticks sooner (-67.4%).

    """
}

test "with no tasks, every figure is 0" {
  expect output_of("compare - --timeline --log", "core big speed=4\ncore little speed=1\n") == """
    Stealing only
    big
    little

    With takeovers
    big
    little

    |name== working   ? waiting for an answer   > fetching a task   ## taken over   . mostly idle

    No takeover was requested.

                    finish  slow tail  steals  requests  takeovers
    stealing only        0          0       0         0          0
    with takeovers       0          0       0         0          0

    Takeovers don't change the finishing time.

    """
}

test "a tiny change in the finishing time isn't rounded to nothing" {
  workload = """
    core big speed=4 count=2
    core little speed=1 count=2
    cost transfer=60
    task a units=8 checkpoint=10
    task b units=8 checkpoint=10
    task near units=18 checkpoint=10 estimate=400
    task far units=900 checkpoint=100
    task rest units=1000000 checkpoint=1000000 after=near on=little
    """
  expect output_of("compare - --log", workload) == """
    asked  thief  victim   task  saving  cost  answered  answer
        2  big0   little1  far      600    60       100  moved after 100 units
        2  big1   little0  near     292    60        10  moved after 10 units

                       finish  slow tail  steals  requests  takeovers
    stealing only   1,000,018  1,000,016       0         0          0
    with takeovers  1,000,072    999,712       0         2          2

    With takeovers it finishes 54 ticks later (+0.005%).

    """
}

test "a core that may run none of the tasks doesn't count for the slow tail" {
  workload = """
    core npu speed=16
    core big speed=4
    core little speed=1
    task a units=4000 checkpoint=100 on=big,little
    task b units=4000 checkpoint=100 on=big,little
    """
  expect output_of("compare -", workload) == """
                    finish  slow tail  steals  requests  takeovers
    stealing only    4,000      3,000       0         0          0
    with takeovers   1,825          0       0         1          1

    With takeovers it finishes 2,175 ticks sooner (-54.4%).

    """
}

test "a core that may run one task counts for the slow tail, though it gets no work" {
  workload = """
    core big speed=4
    core little speed=1
    task a units=100 checkpoint=100 on=little
    task b units=4000 checkpoint=100 after=a
    """
  expect output_of("compare -", workload) == """
                    finish  slow tail  steals  requests  takeovers
    stealing only    4,100      4,100       0         0          0
    with takeovers   1,175          0       0         1          1

    With takeovers it finishes 2,925 ticks sooner (-71.3%).

    """
}

// The log

test "the log lists both ways that a handshake can end" {
  lines = output_of("compare examples/frame.txt --log").lines().map(line => "{line}")
  expect lines[..3] == [
    "asked  thief  victim   task   saving  cost  answered  answer",
    "2,000  big0   little0  audio   7,500   200     2,320  already finished",
    "2,320  big0   little1  crowd   5,250   200     2,520  moved after 2,000 units",
  ]
}

// Here the first request waits for a distant checkpoint, so the second is answered before it.
test "the log is in the order of the requests" {
  workload = """
    core big speed=4 count=2
    core little speed=1 count=2
    task a units=20 checkpoint=10
    task b units=8 checkpoint=10
    task near units=300 checkpoint=10
    task far units=900 checkpoint=100
    """
  output = output_of("compare - --log", workload)
  expect output.lines()[..3] == [
    "asked  thief  victim   task  saving  cost  answered  answer",
    "    2  big1   little1  far      600     0       100  moved after 100 units",
    "    5  big0   little0  near     217     0        10  moved after 10 units",
  ]
}

test "requests that were made in the same tick are logged by the thief's rank" {
  workload = """
    core big speed=4 count=2
    core little speed=1 count=2
    task a units=8 checkpoint=10
    task b units=8 checkpoint=10
    task near units=300 checkpoint=10
    task far units=900 checkpoint=100
    """
  output = output_of("compare - --log", workload)
  expect output.lines()[1..3] == [
    "    2  big0   little1  far      600     0       100  moved after 100 units",
    "    2  big1   little0  near     217     0        10  moved after 10 units",
  ]
}

// Late tasks

test "a task that outruns its estimate is taken over" {
  expect output_of("compare - --log", straggler) == """
    asked  thief  victim  task  saving  cost  answered  answer
    1,500  big    little  b        375   200     2,000  moved after 2,000 units

                     finish  slow tail  steals  requests  takeovers
    stealing only   100,000     99,000       0         0          0
    with takeovers   26,700          0       0         1          1

    With takeovers it finishes 73,300 ticks sooner (-73.3%).

    """
}

test "a late task may finish during the handshake" {
  workload = """
    core big speed=4
    core little speed=1
    cost transfer=200
    task a units=4000 checkpoint=500
    task b units=1800 checkpoint=500 estimate=1000
    task c units=8000 checkpoint=500 after=b
    """
  expect output_of("compare - --log", workload) == """
    asked  thief  victim  task  saving  cost  answered  answer
    1,500  big    little  b        375   200     1,800  already finished
    1,800  big    little  c      5,625   200     2,300  moved after 500 units

                    finish  slow tail  steals  requests  takeovers
    stealing only    9,800      8,800       0         0          0
    with takeovers   4,375          0       0         2          1

    With takeovers it finishes 5,425 ticks sooner (-55.4%).

    """
}

test "a late task competes with other victims by when it's expected to finish" {
  workload = """
    core big speed=4
    core little speed=1 count=2
    cost transfer=100
    task a units=20400 checkpoint=500
    task steady units=9000 checkpoint=500
    task late units=30000 checkpoint=500 estimate=1200
    """
  expect output_of("compare - --log", workload) == """
    asked  thief  victim   task  saving  cost  answered  answer
    5,100  big    little1  late   2,850   100     5,500  moved after 5,500 units

                    finish  slow tail  steals  requests  takeovers
    stealing only   30,000     24,900       0         0          0
    with takeovers  11,725          0       0         1          1

    With takeovers it finishes 18,275 ticks sooner (-60.9%).

    """
}

test "a late task can move again, to a still faster core" {
  workload = """
    core big speed=8
    core mid speed=2
    core little speed=1
    cost steal=10 transfer=100
    task a units=32000 checkpoint=1000
    task b units=200 checkpoint=100
    task c units=40000 checkpoint=400 estimate=300 state=150
    """
  expect output_of("compare - --log", workload) == """
    asked  thief  victim  task  saving  cost  answered  answer
    1,200  mid    little  c        450   250     1,600  moved after 1,600 units
    4,000  big    mid     c      1,987   250     4,050  moved after 6,000 units

                    finish  slow tail  steals  requests  takeovers
    stealing only   40,000     36,000       0         0          0
    with takeovers   8,550          0       0         2          2

    With takeovers it finishes 31,450 ticks sooner (-78.6%).

    """
}

// Choosy tasks

test "a thief judges each task by that task's own speeds" {
  workload = """
    core big speed=4
    core little speed=1 count=2
    cost transfer=200
    task a units=4000 checkpoint=500
    task copy units=9000 checkpoint=500 speeds=big:1
    task blur units=12000 checkpoint=500 speeds=big:2
    """
  expect output_of("compare - --log", workload) == """
    asked  thief  victim   task  saving  cost  answered  answer
    1,000  big    little1  blur   5,250   200     1,500  moved after 1,500 units

                    finish  slow tail  steals  requests  takeovers
    stealing only   12,000     11,000       0         0          0
    with takeovers   9,000      2,050       0         1          1

    With takeovers it finishes 3,000 ticks sooner (-25.0%).

    """
}

test "queued work that a core may not run doesn't keep it from asking" {
  workload = """
    core big speed=4
    core little speed=1
    cost steal=10 transfer=100
    task a units=2000 checkpoint=500
    task b units=8000 checkpoint=500
    task driver units=3000 checkpoint=500 on=little speeds=big:9
    """
  expect output_of("compare - --log", workload) == """
    asked  thief  victim  task  saving  cost  answered  answer
      500  big    little  b      5,250   100     1,000  moved after 1,000 units

                    finish  slow tail  steals  requests  takeovers
    stealing only   11,000     10,500       0         0          0
    with takeovers   4,000      1,150       0         1          1

    With takeovers it finishes 7,000 ticks sooner (-63.6%).

    """
}

test "tasks are dealt to the shortest queue that suits them, and a steal passes over others" {
  workload = """
    core big speed=2 count=2
    core little speed=1
    cost steal=10 transfer=50
    task v1 units=2000 checkpoint=100 on=big
    task v2 units=2000 checkpoint=100 on=big
    task p units=100 checkpoint=100
    task q units=300 checkpoint=100
    task r units=6000 checkpoint=100
    task v3 units=1200 checkpoint=100 on=big
    task v4 units=1600 checkpoint=100 on=big
    task v5 units=1000 checkpoint=100 on=big
    """
  expect output_of("compare - --log", workload) == """
    asked  thief  victim  task  saving  cost  answered  answer
    1,800  big1   little  r      2,300    50     1,820  moved after 1,400 units

                    finish  slow tail  steals  requests  takeovers
    stealing only    6,420      4,320       2         0          0
    with takeovers   4,170          0       2         1          1

    With takeovers it finishes 2,250 ticks sooner (-35.0%).

    """
}

test "a ready task that its predecessor's core may not run is dealt" {
  workload = """
    core big speed=4 count=2
    core little speed=1
    cost steal=20 transfer=100
    task long units=8000 checkpoint=500
    task short units=400 checkpoint=500
    task read units=1000 checkpoint=500 on=little
    task x units=12000 checkpoint=500 after=read on=big
    task y units=2000 checkpoint=500 after=read on=big
    task z units=6000 checkpoint=500 after=read
    """
  expect output_of("compare - --log", workload) == """
    asked  thief  victim  task  saving  cost  answered  answer
    2,000  big0   little  z      3,375   100     2,500  moved after 1,500 units

                    finish  slow tail  steals  requests  takeovers
    stealing only    7,000      2,480       1         0          0
    with takeovers   4,520          0       1         1          1

    With takeovers it finishes 2,480 ticks sooner (-35.4%).

    """
}

test "a slower or equal core never asks, though the task would run faster on it" {
  workload = """
    task fft units=8000 checkpoint=500 speeds=dsp:16,vector:8
    task a units=400 checkpoint=100
    task fir units=40000 checkpoint=500 speeds=dsp:16
    core big speed=4
    core vector speed=4
    core dsp speed=1
    """
  expect output_of("compare - --log", workload) == """
    No takeover was requested.

                    finish  slow tail  steals  requests  takeovers
    stealing only    2,500        500       0         0          0
    with takeovers   2,500        500       0         0          0

    Takeovers don't change the finishing time.

    """
}

test "in the camera example, the copy stays where it is and another task moves" {
  expect output_of("compare examples/camera.txt --log") == """
    asked  thief  victim   task   saving  cost  answered  answer
    2,000  big0   little1  faces   5,333   200     2,020  moved after 1,000 units

                    finish  slow tail  steals  requests  takeovers
    stealing only   10,520      7,500       2         0          0
    with takeovers   5,500        613       2         1          1

    With takeovers it finishes 5,020 ticks sooner (-47.7%).

    """
}
