// Puts the records of runs into words and tables.
import unicode
import ./record { Record }
import ./workload { Chip, Workload }

pub fn size_line(load: Workload) -> Text {
  core_count = load.chip.cores.size.with_noun("core", "cores")
  "{core_count}, {load.tasks.size.with_noun("task", "tasks")}\n"
}

pub fn comparison(chip: Chip, stealing: Record, takeovers: Record) -> Text {
  rows: List<List<Text>> = [
    ["", "finish", "slow tail", "steals", "requests", "takeovers"],
    summary_row("stealing only", chip, stealing),
    summary_row("with takeovers", chip, takeovers),
  ]
  table = unicode.format_table(rows, [:left, :right, :right, :right, :right, :right])
  "{table}\n{verdict(stealing.finish(), takeovers.finish())}\n"
}

fn summary_row(title: Str, chip: Chip, run: Record) -> List<Text> {
  numbers = [run.finish(), run.slow_tail(chip), run.steals, run.requests.size, run.takeovers()]
  var row: List<Text> = [title]
  for number in numbers { row.push(number.with_commas()) }
  row
}

fn verdict(before: Int, after: Int) -> Text {
  if after == before { return "Takeovers don't change the finishing time." }
  gap = (after - before).abs()
  ticks = if gap == 1 { "1 tick" } else { "{gap.with_commas()} ticks" }
  direction = if after < before { "sooner" } else { "later" }
  "With takeovers it finishes {ticks} {direction} ({change(before, after)})."
}

fn change(before: Int, after: Int) -> Text {
  if after == before { return "0%" }
  percent = 100.0 * F64((after - before).abs()) / F64(before)
  "{if after < before { "-" } else { "+" }}{percent.to_fixed(1)}%"
}

test verdict {
  0, 0       => "Takeovers don't change the finishing time."
  4000, 1000 => "With takeovers it finishes 3,000 ticks sooner (-75.0%)."
  8, 9       => "With takeovers it finishes 1 tick later (+12.5%)."
}
