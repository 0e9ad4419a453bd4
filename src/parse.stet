// Reads a workload file. README.md describes the format.
import ./workload { Chip, Core, Fit, Kind, OwnSpeed, Task, TaskId, Workload }
import ./workload { max_amount, max_cores, max_speed }

pub data Invalid { line: Int?, message: Text }

// What's wrong with a line. `parse` adds the line's number.
data Mistake { message: Text }

pub fn parse(text: Str) -> Workload {
  var draft = Draft {}
  for index, line in split_lines(text) {
    (content, _) = line.cut('#')
    draft.add_line(index + 1, content.words().list()) catch mistake {
      fail Invalid { line: index + 1, message: mistake.message }
    }
  }

  draft.finish()
}

// A line ends with LF, CR LF or a lone CR, of which `lines` only knows the first two.
fn split_lines(text: Str) -> List<Str> {
  var lines = List<Str>()
  for part in text.lines() {
    for line in part.split('\r') { lines.push(line) }
  }

  lines
}

// What a task's line says of other tasks and of kinds of core. Those may come later in the file, so
// it's kept as text until the end. Only a task that names any has one, as there may be millions.
data References { task: TaskId, name: Str, line: Int, after: Str?, on: Str?, speeds: Str? }

type Draft {
  cores: List<Core> = [],
  kinds: Kinds = Kinds {},
  costs: (Int, Int)? = none,
  tasks: List<Task> = [],
  references: List<References> = [],
  task_ids: Map<Str, TaskId> = Map(),
}

fn Draft.add_line(edit self, line: Int, words: [Str]) {
  from words

  match words {
    [] => {}
    ["core", name, ..] => @add_cores(checked_name(name), words[2..])
    ["task", name, ..] => @add_task(line, checked_name(name), words[2..])
    ["cost", ..] => @set_costs(words[1..])
    else => fail Mistake { message: "expected `core NAME ...`, `cost ...` or `task NAME ...`" }
  }
}

fn Draft.add_cores(edit self, name: Str, fields: [Str]) {
  check_keys(fields, ["speed", "count"])
  speed = required_number(fields, "speed", max_speed)
  count = number(fields, "count", 1, max_cores) else 1
  if @cores.size + count > max_cores {
    fail Mistake { message: "a chip can have at most {max_cores} cores" }
  }

  for index in 0..count {
    core = Core { name: if count == 1 { "{name}" } else { "{name}{index}" }, speed }
    if @cores.any(other => other.name == core.name) {
      fail Mistake { message: "there's already a core named {core.name}" }
    }

    @cores.push(core)
    @kinds.by_core.push(name)
  }
}

fn Draft.set_costs(edit self, fields: [Str]) {
  if @costs is not none { fail Mistake { message: "the costs were already given" } }
  check_keys(fields, ["steal", "transfer"])
  steal = number(fields, "steal", 0, max_amount) else 0
  transfer = number(fields, "transfer", 0, max_amount) else 0
  @costs = (steal, transfer)
}

fn Draft.add_task(edit self, line: Int, name: Str, fields: [Str]) {
  from name, fields

  if @task_ids.has(name) {
    fail Mistake { message: "there's already a task named {name}" }
  }

  check_keys(fields, ["units", "checkpoint", "estimate", "state", "after", "on", "speeds"])
  units = required_number(fields, "units", max_amount)
  checkpoint = required_number(fields, "checkpoint", max_amount)
  estimate = number(fields, "estimate", 1, max_amount) else units
  state_cost = number(fields, "state", 0, max_amount) else 0
  (after, on, speeds) = (value(fields, "after"), value(fields, "on"), value(fields, "speeds"))
  if after is not none or on is not none or speeds is not none {
    @references.push(References { task: @tasks.size, name, line, after, on, speeds })
  }

  @task_ids[name] = @tasks.size
  @tasks.push(Task { name, units, estimate, checkpoint, state_cost })
}

fn Draft.finish(take self) -> Workload {
  if @cores.is_empty() { fail Invalid { line: none, message: "there are no cores" } }
  var tasks = take @tasks
  for text in @references {
    names = text.after else continue
    for name in names.split(',') {
      earlier = @task_ids.get(name)
        else fail Invalid { line: text.line, message: "there's no task named `{name}`" }
      tasks[text.task].after.push(earlier)
    }
  }

  for text in @references {
    if text.on is none and text.speeds is none { continue }
    tasks[text.task].fit = Box.of(@kinds.read_fit(text)) catch mistake {
      fail Invalid { line: text.line, message: mistake.message }
    }
  }

  for id, name in @kinds.by_core { @cores[id].kind = @kinds.numbers.get(name) else 0 }
  (steal_cost, transfer_cost) = @costs else (0, 0)
  chip = Chip { cores: @cores.sorted_by(core => -core.speed), steal_cost, transfer_cost }
  Workload.new(chip, tasks) catch problem {
    fail match problem {
      :waits_for_itself(id) => {
        text = @references.first_where(text => text.task == id)
          else panic("a task on a cycle comes after another")
        Invalid { line: text.line, message: "{text.name} would have to wait for itself" }
      }
      :too_much_work => Invalid {
        line: none,
        message: "there's too much work for a 64-bit simulated clock",
      }
    }
  }
}

type Kinds {
  by_core: List<Text> = [],          // the NAME on each core's line
  numbers: Map<Text, Kind> = Map(),  // for those that tasks have named so far
}

fn Kinds.read_fit(edit self, text: References) -> Fit {
  var fit = Fit {}
  if text.on is some(list) { fit.on = @read_on(list) }
  if text.speeds is some(list) { fit.speeds = @read_speeds(list) }
  fit
}

fn Kinds.read_on(edit self, list: Str) -> List<Kind> {
  var kinds = List<Kind>()
  for name in list.split(',') {
    kind = @number_of(name)
    if kinds.has(kind) { fail Mistake { message: "on= names {name} twice" } }
    kinds.push(kind)
  }

  kinds
}

fn Kinds.read_speeds(edit self, list: Str) -> List<OwnSpeed> {
  var speeds = List<OwnSpeed>()
  for item in list.split(',') {
    (name, some(digits)) = item.cut(':')
      else fail Mistake { message: "expected KIND:N in speeds but found `{item}`" }
    kind = @number_of(name)
    if speeds.any(own => own.kind == kind) {
      fail Mistake { message: "speeds= names {name} twice" }
    }

    speeds.push(OwnSpeed { kind, speed: in_range("the speed on {name}", digits, 1, max_speed) })
  }

  speeds
}

fn Kinds.number_of(edit self, name: Str) -> Kind {
  if @numbers.get(name) is some(kind) { return kind }
  if not @by_core.has(name) {
    fail Mistake { message: "there's no kind of core named `{name}`" }
  }

  kind = @numbers.size + 1
  @numbers[name] = kind
  kind
}

const name_bytes = ascii_set_where(c => c is 'a'..='z' | 'A'..='Z' | '0'..='9' | '_' | '-' | '.')

fn checked_name(name: Str) -> Str {
  if name.skip(0, name_bytes) < name.size {
    fail Mistake { message: "expected a name of letters, digits and _-. but found `{name}`" }
  }

  name
}

fn check_keys(fields: [Str], keys: [Str]) {
  for index, field in fields {
    (key, rest) = field.cut('=')
    if rest is none or not keys.has(key) {
      fail Mistake { message: "expected one of {keys.join("=, ")}= but found `{field}`" }
    }

    if value(fields[..index], key) is not none { fail Mistake { message: "{key} is given twice" } }
  }
}

fn value(fields: [Str], wanted: Str) -> Str? {
  for field in fields {
    if field.get(wanted.size) == '=' and field.starts_with(wanted) {
      return field[wanted.size + 1..]
    }
  }

  none
}

fn number(fields: [Str], key: Str, low: Int, high: Int) -> Int? {
  in_range(key, try value(fields, key), low, high)
}

fn in_range(what: Str, digits: Str, low: Int, high: Int) -> Int {
  if digits.to_int() is some(amount) and low <= amount <= high { return amount }
  fail Mistake { message: "{what} has to be a whole number from {low} to {high.with_commas()}" }
}

fn required_number(fields: [Str], key: Str, high: Int) -> Int {
  number(fields, key, 1, high) else fail Mistake { message: "{key}= is missing" }
}
