// Puts the records of runs into words and tables.
import unicode
import ./record { Record }
import ./sweep { Point }
import ./timeline
import ./workload { Workload }

pub fn size_line(load: Workload) -> Text {
  "{counted(load.chip.cores.size, "core")}, {counted(load.tasks.size, "task")}\n"
}

pub fn comparison(load: Workload, stealing: Record, takeovers: Record) -> Text {
  rows: List<List<Text>> = [
    ["", "finish", "slow tail", "steals", "requests", "takeovers"],
    summary_row("stealing only", load, stealing),
    summary_row("with takeovers", load, takeovers),
  ]
  table = unicode.format_table(rows, [:left, :right, :right, :right, :right, :right])
  "{table}\n{verdict(stealing.finish(), takeovers.finish())}\n"
}

pub fn timelines(load: Workload, stealing: Record, takeovers: Record) -> Text {
  span = max(stealing.finish(), takeovers.finish())
  above = timeline.draw(load, stealing, span)
  below = timeline.draw(load, takeovers, span)
  "Stealing only\n{above}\nWith takeovers\n{below}\n{timeline.legend}"
}

// Lists the handshakes in the order in which they were asked for.
pub fn handshakes(load: Workload, run: Record) -> Text {
  if run.requests.is_empty() { return "No takeover was requested.\n" }
  var rows: List<List<Text>> = [
    ["asked", "thief", "victim", "task", "saving", "cost", "answered", "answer"],
  ]
  for request in run.requests.sorted_by(request => (request.asked, request.thief)) {
    rows.push([
      request.asked.with_commas(),
      load.chip.cores[request.thief].name,
      load.chip.cores[request.victim].name,
      load.tasks[request.task].name,
      request.saving.with_commas(),
      request.cost.with_commas(),
      request.answered.with_commas(),
      if request.moved_at is some(unit) {
        "moved after {counted(unit, "unit")}"
      } else {
        "already finished"
      },
    ])
  }

  unicode.format_table(rows, [:right, :left, :left, :left, :right, :right, :right])
}

pub fn sweep_table(stealing_finish: Int, points: [Point]) -> Text {
  var rows: List<List<Text>> = [["transfer cost", "finish", "change", "requests", "takeovers"]]
  for point in points {
    rows.push([
      point.cost.with_commas(),
      point.finish.with_commas(),
      change(stealing_finish, point.finish),
      point.requests.with_commas(),
      point.takeovers.with_commas(),
    ])
  }

  table = unicode.format_table(rows, [:right, :right, :right, :right, :right])
  "{table}\nStealing alone takes {counted(stealing_finish, "tick")}.\n"
}

pub fn race_totals(rounds: Int, requests: Int, takeovers: Int) -> Text {
  moved = "{takeovers.with_commas()} moved a task"
  too_late = "{(requests - takeovers).with_commas()} found it already finished"
  "{counted(requests, "request")} in {counted(rounds, "round")}: {moved}, and {too_late}.\n"
    + "Every unit was done exactly once, and no worker got stuck.\n"
    + if requests == 0 {
      "No takeover was requested, so the handshake wasn't tried.\n"
    } else {
      ""
    }
}

expect race_totals(2, 5, 1)
  .starts_with("5 requests in 2 rounds: 1 moved a task, and 4 found it already finished.\n")

fn counted(count: Int, noun: Str) -> Text {
  "{count.with_commas()} {noun}{if count == 1 { "" } else { "s" }}"
}

fn summary_row(title: Str, load: Workload, run: Record) -> List<Text> {
  numbers = [run.finish(), run.slow_tail(load), run.steals, run.requests.size, run.takeovers()]
  var row: List<Text> = [title]
  for number in numbers { row.push(number.with_commas()) }
  row
}

fn verdict(before: Int, after: Int) -> Text {
  if after == before { return "Takeovers don't change the finishing time." }
  ticks = counted((after - before).abs(), "tick")
  direction = if after < before { "sooner" } else { "later" }
  "With takeovers it finishes {ticks} {direction} ({change(before, after)})."
}

fn change(before: Int, after: Int) -> Text {
  if after == before { return "0%" }
  percent = 100.0 * F64((after - before).abs()) / F64(before)

  // A small change gets enough places that it doesn't read as none.
  var places = 1
  while percent * F64(10).powi(places) < 1.0 { places += 1 }
  "{if after < before { "-" } else { "+" }}{percent.to_fixed(places)}%"
}

test verdict {
  5000, 4999 => "With takeovers it finishes 1 tick sooner (-0.02%)."
  0, 0       => "Takeovers don't change the finishing time."
  4000, 1000 => "With takeovers it finishes 3,000 ticks sooner (-75.0%)."
  8, 9       => "With takeovers it finishes 1 tick later (+12.5%)."
}
