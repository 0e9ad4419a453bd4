import ./parse
import ./samples { Sample }
import ./scheduler

test "the picture shows work, the wait for a checkpoint, the transfer and the takeover" {
  load = parse.parse("""
    core big speed=4
    core little speed=1
    cost transfer=3
    task a units=24 checkpoint=10
    task long units=50 checkpoint=10
    """)
  expect draw(load, scheduler.predict(load, :takeovers), width)
    == "big     |a====????>>>|long#####\nlittle  |long=====\n"
}

test "a stolen task is fetched too, but isn't drawn as taken over" {
  load = parse.parse("""
    core c speed=1 count=2
    cost steal=3
    task a units=20 checkpoint=10
    task b units=4 checkpoint=10
    task d units=6 checkpoint=10
    """)
  expect draw(load, scheduler.predict(load, :takeovers), width)
    == "c0  |a==================\nc1  |b==>>>|d====\n"
}

test "any run has a line for each core" (sample: Sample) {
  load = sample.workload()
  run = scheduler.predict(load, :takeovers)
  expect draw(load, run, run.finish()).lines().size == load.chip.cores.size
}

// What a core is doing during a tick. A stint is given by its place in the record.
type Doing = nothing | waiting | fetching | working(stint: Int)

fn ticks_of(run: Record, core: Int, span: Int) -> List<Doing> {
  var ticks = List.filled(span, Doing.nothing)
  for request in run.requests {
    if request.thief == core { ticks[request.asked..request.answered].fill(:waiting) }
  }

  for at, stint in run.stints {
    if stint.core != core { continue }
    ticks[stint.claimed..stint.began].fill(:fetching)
    ticks[stint.began..stint.ended].fill(:working(at))
  }

  ticks
}

// Cuts each tick into 72 equal moments, so that each column is a whole number of them.
fn moments_in(ticks: [Doing], column: Int) -> List<Doing> {
  List.filled_by(ticks.size, moment => ticks[(column * ticks.size + moment) / 72])
}

// Returns what a column shows if the core was busy for at least half of it.
fn main_activity(moments: [Doing]) -> Doing? {
  working = moments.filter(doing => doing is :working(_))
  waiting = moments.count(doing => doing is :waiting)
  fetching = moments.count(doing => doing is :fetching)
  if 2 * (working.size + waiting + fetching) < moments.size { return none }
  if working.size >= waiting and working.size >= fetching {
    var in_order = copy working
    in_order.dedup()
    return in_order.sorted_by(doing => -working.count(other => other == doing))[0]
  }

  if waiting >= fetching { :waiting } else { :fetching }
}

// Draws a core's 72 columns by README.md's rule.
fn model_row(load: Workload, run: Record, ticks: [Doing]) -> Text {
  columns = List.filled_by(72, column => moments_in(ticks, column))
  shown = columns.map(moments => main_activity(moments))
  var row = ""
  for column, activity in shown {
    if activity is some(:working(at)) {
      if shown.find(activity) != column { continue }
      size = shown.count(other => other == activity)
      name = load.tasks[run.stints[at].task].name
      head = if size > name.size + 1 { "|{name}" } else if size > 1 { "|" } else { "" }
      row.add(head.pad_end(size, if run.stints[at].from > 0 { '#' } else { '=' }))
    } else if activity is some(other) {
      row.add(if other is :waiting { "?" } else { ">" })
    } else {
      row.add(if columns[column].all(doing => doing is :nothing) { " " } else { "." })
    }
  }

  row
}

// The picture may be wider than its run, since it shares its scale with another.
fn expect_a_true_picture(load: Workload, run: Record, span: Int) {
  for core, line in draw(load, run, span).lines() {
    row = line.trim_prefix("core").trim_prefix("  ").pad_end(72)
    ticks = ticks_of(run, core, span)

    // Whatever the rule is, the picture mustn't hide work or make it up.
    for column, mark in row.bytes {
      busy = moments_in(ticks, column).count(doing => doing is not :nothing)
      if mark == ' ' { expect busy == 0 } else if mark != '.' { expect 2 * busy >= span }
    }

    expect row == model_row(load, run, ticks)
  }
}

test "each column shows what its core mostly did, in runs of any length" {
  (seeds, max_tasks) = each((100, 4), (40, 40), (6, 400))
  for seed in 0..seeds {
    plain = samples.busy(seed, max_tasks)
    for load in [plain, samples.forking(plain, seed)] {
      run = scheduler.predict(load, :takeovers)
      expect_a_true_picture(load, run, run.finish())

      // With a whole and even number of ticks to a column, ties are common.
      expect_a_true_picture(load, run, run.finish().round_up(2 * 72))
    }
  }
}

test "the longest run that there can be is drawn exactly" {
  load = parse.parse("core c speed=1\ntask t units=1 checkpoint=1")
  column = workload.max_ticks / width / 2 * 2
  (ended, picture) = each((column + column / 2, "c  |=\n"), (column + column / 2 - 1, "c  =.\n"))
  stint = Stint { core: 0, task: 0, speed: 1, from: 0, to: 1, claimed: 0, began: 0, ended }
  expect draw(load, Record { stints: [stint] }, column * width) == picture
}
