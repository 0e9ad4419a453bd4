// Draws a run as a bar for each core.
import unicode
import ./record { Record }
import ./workload { Workload }

const width = 72

pub const legend = "|name== working   ? waiting for an answer   > fetching a task   ## taken over\n"

// The picture is `span` ticks wide, so that two runs can share a scale.
pub fn draw(load: Workload, run: Record, span: Int) -> Text {
  var lanes = List.filled(load.chip.cores.size, List.filled(width, u8(' ')))
  for request in run.requests {
    lanes[request.thief][column(request.asked, span)..column(request.answered, span)].fill('?')
  }

  for stint in run.stints {
    edit lane = lanes[stint.core]
    start = column(stint.began, span)
    lane[column(stint.claimed, span)..start].fill('>')
    fill: u8 = if stint.from > 0 { '#' } else { '=' }
    draw_bar(edit lane[start..column(stint.ended, span)], load.tasks[stint.task].name, fill)
  }

  var rows = List<List<Text>>()
  for id, core in load.chip.cores { rows.push([core.name, lanes[id].trim_end().utf8_lossy()]) }
  unicode.format_table(rows, [])
}

// Returns the nearest boundary between columns.
fn column(tick: Int, span: Int) -> Int { Int((i128(tick) * width + span / 2) / span) }

// A bar's start and name are only marked if some of its fill would still show.
fn draw_bar(edit bar: [u8], name: Str, fill: u8) {
  bar.fill(fill)
  if bar.size > 1 { bar[0] = '|' }
  if bar.size > name.size + 1 { bar[1..name.size + 1].copy_from(name.bytes) }
}
