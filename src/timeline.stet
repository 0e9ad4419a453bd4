// Draws a run as a row for each core, with a bar for each stint. README.md gives the rule for what
// a column shows.
import unicode
import ./record { Record, Request, Stint }
import ./workload { Workload }

const width = 72

pub const legend = "|name== working   ? waiting for an answer   > fetching a task   ## taken over"
  + "   . mostly idle\n"

// A stretch of time, in 72nds of a tick so that a column is a whole number of them.
data Period { from: i128, to: i128 }

// What a column shows. A stint is given by its place among its core's.
type Mark = idle | mostly_idle | waiting | fetching | working(stint: Size)

// The picture is `span` ticks wide, so that two runs can share a scale.
pub fn draw(load: Workload, run: Record, span: Int) -> Text {
  var rows = List<List<Text>>()
  for id, core in load.chip.cores {
    stints = run.stints.filter(stint => stint.core == id)
    requests = run.requests.filter(request => request.thief == id)
    marks = List.filled_by(width, at => {
      mark_for(Period { from: i128(span) * at, to: i128(span) * (at + 1) }, stints, requests)
    })

    rows.push([core.name, draw_row(load, stints, marks).trim_end()])
  }

  unicode.format_table(rows, [])
}

// Returns how much of the period lies between two ticks.
fn Period.overlap(self, from: Int, to: Int) -> i128 {
  max(min(i128(to) * width, @to) - max(i128(from) * width, @from), 0)
}

// The stints and requests are those of one core, and the stints are in order.
fn mark_for(column: Period, stints: [Stint], requests: [Request]) -> Mark {
  working = stints.sum(stint => column.overlap(stint.began, stint.ended))
  waiting = requests.sum(request => column.overlap(request.asked, request.answered))
  fetching = stints.sum(stint => column.overlap(stint.claimed, stint.began))
  busy = working + waiting + fetching
  if busy == 0 { return :idle }
  if 2 * busy < column.to - column.from { return :mostly_idle }
  if working < max(waiting, fetching) {
    return if waiting >= fetching { :waiting } else { :fetching }
  }

  longest = stints.find_max_by(stint => column.overlap(stint.began, stint.ended))
  :working(longest else panic("a core that worked has a stint"))
}

fn draw_row(load: Workload, stints: [Stint], marks: [Mark]) -> Text {
  var row = ""
  for alike in marks.chunks_by(mark => mark) {
    row.add(match alike[0] {
      :idle => " ".repeat(alike.size)
      :mostly_idle => ".".repeat(alike.size)
      :waiting => "?".repeat(alike.size)
      :fetching => ">".repeat(alike.size)
      :working(at) => draw_bar(load, stints[at], alike.size)
    })
  }

  row
}

// A bar's start and name are only marked if some of its fill would still show.
fn draw_bar(load: Workload, stint: Stint, size: Size) -> Text {
  name = load.tasks[stint.task].name
  label = if size > name.size + 1 { "|{name}" } else if size > 1 { "|" } else { "" }
  label.pad_end(size, if stint.from > 0 { '#' } else { '=' })
}
