// What an engineer supplies: a chip, and a graph of resumable tasks.
import ./queues { Queues }

pub const max_cores = 256  // Each core gets a thread, and a process can start this many.
pub const max_speed = 1_000_000_000

// This keeps the takeover rule's products in 128 bits.
pub const max_amount = 1_000_000_000_000_000

pub type Speed = Int where 1 <= it <= max_speed  // units of work per tick
pub type Units = Int where 1 <= it <= max_amount
pub type Cost = Int where 0 <= it <= max_amount  // ticks
pub type CoreId = Size
pub type TaskId = Size

pub data Core { name: Text, speed: Speed }

pub data Chip {
  cores: List<Core>,        // fastest first
  steal_cost: Cost = 0,     // to take a queued task from another core
  transfer_cost: Cost = 0,  // to move a running task
}
  where 1 <= cores.size <= max_cores,
    every core in 1..cores.size { cores[core - 1].speed >= cores[core].speed }

pub data Task {
  name: Text,
  units: Units,
  estimate: Units,           // how many units the other workers believe that it has
  checkpoint: Units,         // It can be handed over after each multiple of this many units.
  state_cost: Cost = 0,      // what moving this task adds to the chip's transfer cost
  after: List<TaskId> = [],  // the tasks that have to finish before it starts
}

// The tasks are shared, since there may be millions, and each run needs them.
pub data Workload { chip: Chip, tasks: Frozen<List<Task>> }
  where every task in tasks {
    every earlier in task.after { earlier < tasks.size }
  }

pub spec fn links_exist(tasks: [Task]) -> Bool {
  every task in tasks {
    every earlier in task.after { earlier < tasks.size }
  }
}

// Returns a task that would have to wait for itself, if there is one.
pub fn find_cycle(tasks: [Task]) -> TaskId? {
  require every task in tasks {
    every earlier in task.after { earlier < tasks.size }
  }

  // Finish every task that can be, as one core would.
  var dry_run = Queues.new(1, tasks)
  while dry_run.take_own(0) is some(id) { dry_run.release(0, id) }
  blockers = dry_run.blockers

  // A blocked task may only be downstream of a cycle, so walk back until a task repeats.
  var id: TaskId = try blockers.find_where(count => count > 0), seen = Set<TaskId>()
  while not seen.has(id) {
    seen.add(id)
    id = tasks[id].after.first_where(earlier => blockers[earlier] > 0)
      else panic("a blocked task comes after another blocked task")
  }

  id
}
