// Which tasks get a fast start in `compare --fast-start`, and on which cores.
import server/scenarios
import ../main { output_of }

with scenarios

test "with --fast-start, stealing alone no longer leaves the last tasks on a slow core" {
  expect output_of("compare examples/frame.txt --fast-start --log") == """
    asked  thief  victim   task   saving  cost  answered  answer
    2,000  big0   little0  audio   7,500   200     2,320  already finished
    2,320  big0   little1  crowd   5,250   200     2,520  moved after 2,000 units

                    finish  slow tail  steals  requests  takeovers
    stealing only   12,040          0       4         0          0
    with takeovers   6,970          0       3         2          1

    With takeovers it finishes 5,070 ticks sooner (-42.1%).

    """
}

test "ready tasks go to the idle cores in rank order, and the rest are queued" {
  workload = """
    core big speed=4
    core mid speed=2
    core little speed=1 count=2
    cost steal=10 transfer=100000
    task a units=40 checkpoint=100
    task b units=40 checkpoint=100
    task fork units=100 checkpoint=100
    task w units=8000 checkpoint=100 after=fork
    task x units=3000 checkpoint=100 after=fork
    task y units=2100 checkpoint=100 after=fork
    task z units=500 checkpoint=100 after=fork
    """
  expect output_of("compare - --fast-start --log", workload) == """
    No takeover was requested.

                    finish  slow tail  steals  requests  takeovers
    stealing only    2,200         90       3         0          0
    with takeovers   2,200         90       3         0          0

    Takeovers don't change the finishing time.

    """
}

test "a core that has just finished gets a fast start only if its queue was empty" {
  workload = """
    core big speed=4 count=2
    core little speed=1
    cost steal=10 transfer=50
    task a units=400 checkpoint=100
    task b units=400 checkpoint=100
    task c units=100 checkpoint=100
    task d units=800 checkpoint=100
    task e units=4000 checkpoint=100 after=c
    task f units=50 checkpoint=100 after=c
    """
  expect output_of("compare - --fast-start --log", workload) == """
    No takeover was requested.

                    finish  slow tail  steals  requests  takeovers
    stealing only    1,110          0       1         0          0
    with takeovers   1,110          0       1         0          0

    Takeovers don't change the finishing time.

    """
}

test "a thief whose request this very finish answers gets a fast start" {
  workload = """
    core big speed=4
    core little speed=1
    cost steal=10 transfer=50
    task a units=400 checkpoint=100
    task b units=900 checkpoint=1000 estimate=9000
    task c units=4000 checkpoint=500 after=b
    """
  expect output_of("compare - --fast-start --log", workload) == """
    asked  thief  victim  task  saving  cost  answered  answer
      100  big    little  b      6,000    50       900  already finished

                    finish  slow tail  steals  requests  takeovers
    stealing only    1,910          0       1         0          0
    with takeovers   1,910          0       1         1          0

    Takeovers don't change the finishing time.

    """
}

test "a thief that's still waiting for its answer gets no fast start" {
  workload = """
    core big speed=4
    core little speed=1 count=2
    cost steal=10 transfer=50
    task a units=400 checkpoint=100
    task long units=5000 checkpoint=1000
    task b units=500 checkpoint=500
    task c units=2000 checkpoint=2000 after=b
    """
  expect output_of("compare - --fast-start --log", workload) == """
    asked  thief  victim   task  saving  cost  answered  answer
      100  big    little0  long   3,000    50     1,000  moved after 1,000 units

                    finish  slow tail  steals  requests  takeovers
    stealing only    5,000      3,990       1         0          0
    with takeovers   2,500        450       0         1          1

    With takeovers it finishes 2,500 ticks sooner (-50.0%).

    """
}

test "a fast start is made even if it doesn't pay" {
  workload = """
    core big speed=4
    core little speed=1
    cost steal=300 transfer=50
    task a units=4 checkpoint=100
    task b units=100 checkpoint=100
    task copy units=1000 checkpoint=100 after=b speeds=big:1
    """
  expect output_of("compare - --fast-start --log", workload) == """
    No takeover was requested.

                    finish  slow tail  steals  requests  takeovers
    stealing only    1,400          0       1         0          0
    with takeovers   1,400          0       1         0          0

    Takeovers don't change the finishing time.

    """
}
