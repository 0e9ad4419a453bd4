// Generated workloads for the tests. Their numbers are small, so that ties are common.
import random
import ./workload {
  Chip, Core, Fit, Kind, OwnSpeed, Task, TaskId, Workload, max_amount, max_cores, max_speed,
}

type Small = Int where 1 <= it <= 6
type Cheap = Int where 0 <= it <= 4
type Length = Int where 1 <= it <= 60

data SampleTask {
  units: Length,
  estimate: Length?,
  checkpoint: Small,
  state_cost: Cheap,
  after: Small?,
}

pub data Sample {
  speeds: List<Small>,
  steal_cost: Cheap,
  transfer_cost: Cheap,
  tasks: List<SampleTask>,
} where 1 <= speeds.size <= 5, tasks.size <= 12

fn runnable(take chip: Chip, take tasks: List<Task>) -> Workload {
  Workload.new(chip, tasks) catch problem { panic("a sample was refused: {problem}") }
}

pub fn Sample.workload(self) -> Workload {
  cores = @speeds.sorted_by(speed => -speed).map(speed => Core { name: "core", speed })
  var tasks = List<Task>()
  for id, task in @tasks {
    var after = List<TaskId>()
    if task.after is some(back) and back <= id { after.push(id - back) }
    tasks.push(Task {
      name: "t{id}",
      units: task.units,
      estimate: task.estimate else task.units,
      checkpoint: task.checkpoint,
      state_cost: task.state_cost,
      after,
    })
  }

  chip = Chip { cores, steal_cost: @steal_cost, transfer_cost: @transfer_cost }
  runnable(chip, tasks)
}

// Returns a workload that's busier than most generated samples, with joins and long queues.
pub fn busy(seed: Int, max_tasks: Int = 40, most_cores: Int = 6) -> Workload {
  var rng = random.new(seed), tasks = List<Task>()
  speeds = List.filled_by(2 + rng.below(most_cores - 1), _ => 1 + rng.below(6))
  shortest = 1 + rng.below(40)
  for id in 0..1 + rng.below(max_tasks) {
    units = shortest + rng.below(60)
    tasks.push(Task {
      name: "t{id}",
      units,
      estimate: if rng.below(3) == 0 { 1 + rng.below(200) } else { units },
      checkpoint: 1 + rng.below(12),
      state_cost: rng.below(3),
      after: List<TaskId>.filled_by(
        if id == 0 { 0 } else { max(rng.below(5) - 2, 0) },
        _ => rng.below(id),
      ),
    })
  }

  cores = speeds.sorted_by(speed => -speed).map(speed => Core { name: "core", speed })
  chip = Chip { cores, steal_cost: rng.below(3), transfer_cost: rng.below(8) }
  runnable(chip, tasks)
}

// Returns a number from 1 to `limit`, of any number of digits.
fn up_to(edit rng: random.Rng, limit: Int) -> Int {
  var ceiling = limit
  for _ in 0..rng.below(4) { ceiling = 1 + rng.below(ceiling) }
  max(ceiling >> (rng.below(2) * rng.below(50)), 1)
}

// Returns a workload with as many cores and as large numbers as are allowed. Each task has at most
// a few dozen checkpoints, so that a test can stop at all of them.
pub fn huge(seed: Int) -> Workload {
  var rng = random.new(seed), tasks = List<Task>()
  top_speed = up_to(edit rng, max_speed)
  speeds = List.filled_by(1 + up_to(edit rng, max_cores - 1), _ => 1 + rng.below(top_speed))
  longest = up_to(edit rng, max_amount)
  for id in 0..1 + rng.below(4 * speeds.size) {
    units = longest - rng.below(longest) / (1 + seed.floor_mod(3))
    tasks.push(Task {
      name: "t{id}",
      units,
      estimate: if rng.below(3) == 0 { up_to(edit rng, max_amount) } else { units },
      checkpoint: 1 + units / (1 + rng.below(30)),
      state_cost: rng.below(1 + longest / top_speed / 4),
      after: List<TaskId>.filled_by(
        if id == 0 { 0 } else { max(rng.below(8) - 5, 0) },
        _ => rng.below(id),
      ),
    })
  }

  chip = Chip {
    cores: speeds.sorted_by(speed => -speed).map(speed => Core { name: "core", speed }),
    steal_cost: rng.below(1 + longest / top_speed),
    transfer_cost: rng.below(1 + longest / top_speed / 4),
  }

  shuffled(runnable(chip, tasks), seed)
}

// Returns a huge workload whose tasks have anything from one checkpoint to one at every unit.
pub fn uneven(seed: Int) -> Workload {
  load = huge(seed)
  var rng = random.new(seed), tasks = copy load.tasks.value
  for edit task in tasks { task.checkpoint = max(task.units >> rng.below(50), 1) }
  runnable(load.chip, tasks)
}

// Returns the same workload, with about half of its tasks underestimated.
pub fn underestimated(load: Workload, seed: Int) -> Workload {
  var rng = random.new(seed), tasks = copy load.tasks.value
  for edit task in tasks {
    if rng.below(2) == 0 { task.estimate = up_to(edit rng, task.units) }
  }

  runnable(load.chip, tasks)
}

// Returns the same workload on a few kinds of core, with most of its tasks choosy. A kind's cores
// may differ in speed, and needn't be next to each other.
pub fn choosy(load: Workload, seed: Int) -> Workload {
  var rng = random.new(seed), cores = copy load.chip.cores, tasks = copy load.tasks.value
  kinds = List<Kind>.filled_by(2 + rng.below(4), kind => kind)
  run_length = 1 + rng.below(1 + cores.size / 3)
  for id in 0..cores.size {
    cores[id].kind = if id % run_length == 0 { rng.below(kinds.size) } else { cores[id - 1].kind }
  }

  top_speed = min(2 * cores[0].speed, max_speed)
  for edit task in tasks {
    var fit = Fit {}
    if rng.below(2) == 0 {
      fit.on = [cores[rng.below(cores.size)].kind]
      for kind in kinds {
        if rng.below(2) == 0 { fit.on.push_unique(kind) }
      }
    }

    for kind in kinds {
      if rng.below(4) == 0 {
        fit.speeds.push(OwnSpeed { kind, speed: 1 + rng.below(top_speed) })
      }
    }

    if fit != Fit {} { task.fit = Box.of(fit) }
  }

  runnable(Chip { ..load.chip, cores }, tasks)
}

// Returns the same tasks in a graph with many forks and few roots, so that cores are often idle
// when a task becomes ready.
pub fn forking(load: Workload, seed: Int) -> Workload {
  var rng = random.new(seed), tasks = copy load.tasks.value
  for id in 0..tasks.size {
    links = if id == 0 or rng.below(8) == 0 { 0 } else { 1 + rng.below(2) }
    tasks[id].after = List<TaskId>.filled_by(links, _ => rng.below(id))
  }

  shuffled(runnable(load.chip, tasks), seed)
}

// Returns the same workload, with each estimate that was too low raised to the truth.
pub fn never_late(load: Workload) -> Workload {
  runnable(load.chip, load.tasks.map(task => Task {
    ..task,
    estimate: max(task.estimate, task.units),
  }))
}

// Returns the same graph with its tasks in another order, so that some come after later ones.
pub fn shuffled(load: Workload, seed: Int) -> Workload {
  var rng = random.new(seed), new_ids = List<TaskId>.filled_by(load.tasks.size, id => id)
  rng.shuffle(edit new_ids)
  var tasks = copy load.tasks.value
  for id, task in load.tasks {
    tasks[new_ids[id]] = Task { ..task, after: task.after.map(earlier => new_ids[earlier]) }
  }

  runnable(load.chip, tasks)
}

// One of the ways above to change a workload.
pub type Twist = shuffled | forking | underestimated | choosy

// Returns the same workload, with each of the twists made in turn.
pub fn twisted(load: Workload, twists: [Twist], seed: Int) -> Workload {
  var changed = load
  for twist in twists {
    changed = match twist {
      :shuffled => shuffled(changed, seed)
      :forking => forking(changed, seed)
      :underestimated => underestimated(changed, seed)
      :choosy => choosy(changed, seed)
    }
  }

  changed
}

pub fn many_busy(
  count: Size,
  twists: [Twist],
  max_tasks: Int = 40,
  most_cores: Int = 6,
) -> List<Workload> {
  List.filled_by(count, seed => twisted(busy(seed, max_tasks, most_cores), twists, seed))
}

pub fn many_huge(count: Size, twists: [Twist]) -> List<Workload> {
  List.filled_by(count, seed => twisted(huge(seed), twists, seed))
}

// Returns the same workload with one more core, which may run none of the tasks. It has the rank
// `at`, and is as fast as a neighbor or else the fastest of all.
pub fn with_useless_core(load: Workload, at: Int) -> Workload {
  var cores = copy load.chip.cores, tasks = copy load.tasks.value
  kinds = Set.of(cores.map(core => core.kind)).keys()
  for edit task in tasks {
    if task.on().is_empty() {
      task.fit = Box.of(Fit { on: kinds, speeds: copy task.speeds() })
    }
  }

  speed = if at == 0 { cores[0].speed + 1 } else { cores[at - 1].speed }
  cores.insert(at, Core { name: "useless", speed, kind: max_cores })
  runnable(Chip { ..load.chip, cores }, tasks)
}
