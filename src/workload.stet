// What an engineer supplies: a chip, and a graph of resumable tasks.
import ./progress { Progress }

pub const max_cores = 256  // Each core gets a thread, and a process can start this many.
pub const max_speed = 1_000_000_000

// This keeps the takeover rule's products in 128 bits.
pub const max_amount = 1_000_000_000_000_000

pub type Speed = Int where 1 <= it <= max_speed  // units of work per tick
pub type Units = Int where 1 <= it <= max_amount
pub type Cost = Int where 0 <= it <= max_amount  // ticks
pub type CoreId = Size
pub type TaskId = Size

// Each kind of core that some task names has a number from 1 up. No task can tell the other kinds
// apart, so they all share 0, and cost the scheduler no more than one kind would.
pub type Kind = Int where 0 <= it <= max_cores

pub data Core { name: Text, speed: Speed, kind: Kind = 0 }

pub data Chip {
  cores: List<Core>,        // fastest first
  steal_cost: Cost = 0,     // to take a queued task from another core
  transfer_cost: Cost = 0,  // to move a running task
}
  where 1 <= cores.size <= max_cores,
    every core in 1..cores.size { cores[core - 1].speed >= cores[core].speed }

// A core's *rank* is its place on the chip, and so its id. The fastest ranks highest.
pub spec fn is_in_rank_order(cores: [CoreId]) -> Bool {
  every at, core in cores {
    every earlier in 0..at { cores[earlier] < core }
  }
}

// Returns, for each core, the next one that's of another kind, or else the number of cores.
pub fn Chip.kind_ends(self) -> List<CoreId> {
  claim are_kind_ends(result, self)

  var ends = List<CoreId>.filled(@cores.size, @cores.size)
  for core in reverse 1..@cores.size {
    ends[core - 1] = if @cores[core - 1].kind == @cores[core].kind { ends[core] } else { core }
  }

  ends
}

pub spec fn are_kind_ends(ends: [CoreId], chip: Chip) -> Bool {
  opaque

  ends.size == chip.cores.size and every core, end in ends {
    core < end <= ends.size
      and every other in core..end { chip.cores[other].kind == chip.cores[core].kind }
  }
}

pub data Task {
  name: Text,
  units: Units,
  estimate: Units,           // how many units the other workers believe that it has
  checkpoint: Units,         // It can be handed over after each multiple of this many units.
  state_cost: Cost = 0,      // what moving this task adds to the chip's transfer cost
  after: List<TaskId> = [],  // the tasks that have to finish before it starts
  fit: Box<Fit>? = none,     // Most tasks have none, and there may be millions of them.
}

// How a task suits each kind of core.
pub data Fit {
  on: List<Kind> = [],          // the kinds that may run it, or none if all may
  speeds: List<OwnSpeed> = [],  // On other kinds, it has the core's speed.
}

pub data OwnSpeed { kind: Kind, speed: Speed }

// A task is *choosy* if it has `on` or `speeds`, and so tells kinds of core apart. For any other,
// all that matters about a core is its speed.
pub fn Task.is_choosy(self) -> Bool { @fit is not none }

pub fn Task.on(self) -> [Kind] {
  if @fit is some(fit) { fit.on } else { [] }
}

pub fn Task.speeds(self) -> [OwnSpeed] {
  if @fit is some(fit) { fit.speeds } else { [] }
}

pub fn Task.may_run_on(self, core: Core) -> Bool {
  claim result == is_allowed(self, core)

  @on().is_empty() or @on().has(core.kind)
}

// Whether a core may run a task, stated without the code.
pub spec fn is_allowed(task: Task, core: Core) -> Bool { allows_kind(task, core.kind) }

pub spec fn allows_kind(task: Task, kind: Kind) -> Bool {
  opaque

  task.on().size == 0 or any named in task.on() { named == kind }
}

pub fn Task.speed_on(self, core: Core) -> Speed {
  claim result == speed_of(self, core)

  for own in @speeds() {
    if own.kind == core.kind { return own.speed }
  }

  core.speed
}

// A task's units per tick on a core, stated without the code.
pub spec fn speed_of(task: Task, core: Core) -> Speed { own_speed(task, core.kind) else core.speed }

pub spec fn own_speed(task: Task, kind: Kind) -> Speed? {
  opaque

  task.speeds().first_where(own => own.kind == kind)?.speed
}

// Returns a speed that the task doesn't exceed on any of the chip's cores.
pub fn Task.top_speed(self, chip: Chip) -> Speed {
  claim every core in chip.cores { speed_of(self, core) <= result }

  var top = chip.cores[0].speed
  for own in @speeds() { top = max(top, own.speed) }
  top
}

// A chip, and tasks that can all be run on it. The tasks are shared, since there may be millions,
// and each run needs them.
pub type Workload { pub readonly chip: Chip, pub readonly tasks: Frozen<List<Task>> }
  claim links_exist(@tasks.value) and is_acyclic(@tasks.value)
  claim worst_case_ticks(@chip, @tasks.value) <= max_ticks
  claim every task in @tasks.value {
    any core in @chip.cores { is_allowed(task, core) }
  }

pub type Unrunnable = waits_for_itself(task: TaskId) | too_much_work

// The spare half of the clock is for times that are only predicted.
pub const max_ticks = Int.max_value() / 2

pub spec fn links_exist(tasks: [Task]) -> Bool {
  every task in tasks {
    every earlier in task.after { earlier < tasks.size }
  }
}

// The tasks can be given levels so that each only comes after lower ones.
pub spec fn is_acyclic(tasks: [Task]) -> Bool {
  any levels: Levels { is_layered(tasks, levels) }
}

pub spec data Levels { by_task: List<Int> }

pub spec fn is_layered(tasks: [Task], levels: Levels) -> Bool {
  levels.by_task.size == tasks.size and every id, task in tasks {
    every earlier in task.after {
      earlier < tasks.size and 0 <= levels.by_task[earlier] < levels.by_task[id]
    }
  }
}

// A thief never presumes that a task has more units left than this.
pub spec fn Task.most_presumed(self) -> Int { max(@units, @estimate) }

// At worst the tasks run one at a time, at a unit per tick, and each loses a tick to rounding on
// every core. A task's transfers cost less than they're expected to save, and so less than
// `most_presumed`. The scheduler is proved to keep its clock below this (`Board.serial_ticks`).
pub spec fn worst_case_ticks(chip: Chip, tasks: [Task]) -> Int {
  tasks.sum(task => task.units + task.most_presumed())
    + tasks.size * (chip.steal_cost + chip.cores.size)
}

pub fn Workload.new(take chip: Chip, take tasks: List<Task>) -> Workload {
  require every task in tasks {
    every earlier in task.after { earlier < tasks.size }
  }

  require tasks.all(task => chip.cores.any(core => task.may_run_on(core)))

  claim succeeds == (is_acyclic(old tasks) and worst_case_ticks(old chip, old tasks) <= max_ticks)
  claim if succeeds { result.chip == old chip and result.tasks.value == old tasks }

  if find_cycle(tasks) is some(id) { fail Unrunnable.waits_for_itself(id) }
  if not fits_the_clock(chip, tasks) { fail Unrunnable.too_much_work }
  Workload { chip, tasks: Frozen.of(tasks) }
}

pub fn Workload.with_transfer_cost(self, cost: Cost) -> Workload {
  Workload { chip: Chip { ..@chip, transfer_cost: cost }, tasks: @tasks }
}

pub fn Workload.may_run(self, task: TaskId, core: CoreId) -> Bool {
  @tasks[task].may_run_on(@chip.cores[core])
}

// Returns, for each task, the highest-ranked core that may run it.
pub fn Workload.top_cores(self) -> List<CoreId> {
  claim are_top_cores(result, self)

  @tasks.map(task => {
    @chip.cores.find_where(core => task.may_run_on(core)) else panic("some core may run each task")
  })
}

pub spec fn are_top_cores(tops: [CoreId], load: Workload) -> Bool {
  opaque

  tops.size == load.tasks.size and every id, top in tops {
    every core, other in load.chip.cores { core >= top or not is_allowed(load.tasks[id], other) }
  }
}

fn fits_the_clock(chip: Chip, tasks: [Task]) -> Bool {
  claim result == (worst_case_ticks(chip, tasks) <= max_ticks)

  var ticks: i128 = 0
  for task in tasks {
    ticks += task.units + max(task.units, task.estimate) + chip.steal_cost + chip.cores.size
  }

  ticks <= max_ticks
}

// Returns a task that would have to wait for itself, if there is one.
fn find_cycle(tasks: [Task]) -> TaskId? {
  proved require links_exist(tasks)
  claim (result is none) == is_acyclic(tasks)

  // Finish every task that can be, as one core would, and take that order for their levels.
  var dry_run = Progress.new(tasks), ready = dry_run.ready_tasks()
  spec var levels = Levels { by_task: tasks.map(_ => 0) }
  spec var next_level = 0
  while ready.pop() is some(id) {
    invariant every other: TaskId { ready.count_of(other) == Int(dry_run.is_ready(other)) }
    invariant levels.by_task.size == tasks.size and next_level >= 0
    invariant every other, task in tasks {
      if dry_run.stages[other] is :finished {
        0 <= levels.by_task[other] < next_level and every earlier in task.after {
          dry_run.stages[earlier] is :finished and levels.by_task[earlier] < levels.by_task[other]
        }
      }
    }

    dry_run.start(id)
    ready.append(dry_run.finish(id))
    spec levels = Levels { by_task: levels.by_task.with_item_at(id, next_level) }
    spec next_level += 1
  }

  proof progress.nothing_is_left_behind(dry_run)
  blockers = dry_run.blockers

  // A blocked task may only be downstream of a cycle, so walk back until a task repeats.
  var id: TaskId = try blockers.find_where(count => count > 0), seen = Set<TaskId>()
  while not seen.has(id) {
    seen.add(id)
    id = tasks[id].after.first_where(earlier => blockers[earlier] > 0)
      else panic("a blocked task comes after another blocked task")
  }

  id
}
