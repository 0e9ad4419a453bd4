// A plain model of the runtime, which goes a tick and a unit at a time and shares no code with it.
import ./workload { Workload }

// A core did a unit of a task in the tick that ends at `tick`.
pub data Step { tick: Int, core: Int, task: Int, unit: Int }

// A request for a task. Its answer is filled in when it comes.
pub data Handshake {
  asked: Int,
  thief: Int,
  victim: Int,
  task: Int,
  saving: Int,
  cost: Int,
  answered: Int? = none,
  moved_at: Int? = none,
}

type Worker {
  task: Int? = none,
  ready_at: Int = 0,
  done_before: Int = 0,  // how many of its task's units were done when it took the task
  waits_for: Int? = none,
  queue: List<Int> = [],
}

pub type Model {
  load: Workload,
  takes_over: Bool,
  starts_fast: Bool,
  workers: List<Worker>,
  done: List<Int>,
  tick: Int = 0,
  pub steps: List<Step> = [],
  pub steals: Int = 0,
  pub fast_starts: Int = 0,
  pub requests: List<Handshake> = [],
}

pub fn run(load: Workload, takes_over: Bool, starts_fast: Bool) -> Model {
  cores = load.chip.cores.size
  var model = Model {
    load,
    takes_over,
    starts_fast,
    workers: List.filled(cores, Worker {}),
    done: List.filled(load.tasks.size, 0),
  }

  for id, task in load.tasks {
    if task.after.is_empty() { model.deal(id) }
  }

  while model.steps.size < load.tasks.sum(task => task.units) {
    for core in 0..cores { model.look(core) }
    model.tick += 1
    for core in 0..cores { model.work(core) }
  }

  model
}

// Cores that may run none of the tasks are left out.
pub fn Model.slow_tail(self) -> Int {
  ids = List.filled_by(@done.size, id => id)
  useful =
    List.filled_by(@workers.size, core => core).filter(core => ids.any(id => @may_run(id, core)))
  fastest = useful.map(core => @speed(core)).max() else return 0
  @tick - (@steps.last_where(step => @speed(step.core) == fastest)?.tick else 0)
}

fn Model.speed(self, core: Int) -> Int { @load.chip.cores[core].speed }

fn Model.task_speed(self, id: Int, core: Int) -> Int {
  kind = @load.chip.cores[core].kind
  @load.tasks[id].speeds().first_where(own => own.kind == kind)?.speed else @speed(core)
}

fn Model.may_run(self, id: Int, core: Int) -> Bool {
  @load.tasks[id].on().is_empty() or @load.tasks[id].on().has(@load.chip.cores[core].kind)
}

fn Model.deal(edit self, id: Int) {
  cores = List.filled_by(@workers.size, core => core).filter(core => @may_run(id, core))
  shortest = cores.sorted_by(core => (@workers[core].queue.size, core))[0]
  @workers[shortest].queue.push(id)
}

fn Model.move_cost(self, id: Int) -> Int { @load.chip.transfer_cost + @load.tasks[id].state_cost }

fn Model.thief_of(self, core: Int) -> Int? { @workers.find_where(other => other.waits_for == core) }

fn Model.begin(edit self, core: Int, id: Int, cost: Int) {
  @workers[core].task = id
  @workers[core].ready_at = @tick + cost
  @workers[core].done_before = @done[id]
}

fn Model.work(edit self, core: Int) {
  id = @workers[core].task else return
  if @tick <= @workers[core].ready_at { return }
  for _ in 0..@task_speed(id, core) {
    @steps.push(Step { tick: @tick, core, task: id, unit: @done[id] })
    @done[id] += 1
    if @done[id] == @load.tasks[id].units { return @finish(core, id) }
    if @done[id] % @load.tasks[id].checkpoint == 0 and @thief_of(core) is some(thief) {
      @workers[core].task = none
      @answer(thief, @done[id])
      return @begin(thief, id, @move_cost(id))
    }
  }
}

fn Model.answer(edit self, thief: Int, moved_at: Int?) {
  edit request = @requests.last_where(other => other.thief == thief) else panic("it has asked")
  request.answered = @tick
  request.moved_at = moved_at
  @workers[thief].waits_for = none
}

fn Model.finish(edit self, core: Int, id: Int) {
  @workers[core].task = none
  if @thief_of(core) is some(thief) { @answer(thief, none) }
  var released = List<Int>()
  for later, task in copy @load.tasks.value {
    if task.after.has(id) and task.after.all(other => @done[other] == @load.tasks[other].units) {
      if @starts_fast and @start_fast(later, core) { continue }
      if @may_run(later, core) { released.push(later) } else { @deal(later) }
    }
  }

  @workers[core].queue = released + @workers[core].queue
  if @workers[core].queue.size > 0 { @begin(core, @workers[core].queue.remove(0), 0) }
}

// Returns whether some core that's faster than `finisher` was idle, and has started the task.
fn Model.start_fast(edit self, id: Int, finisher: Int) -> Bool {
  for core in 0..@workers.size {
    is_idle = @workers[core].task is none and @workers[core].waits_for is none
    if is_idle and @speed(core) > @speed(finisher) and @may_run(id, core) {
      @begin(core, id, @load.chip.steal_cost)
      @steals += 1
      @fast_starts += 1
      return true
    }
  }

  false
}

fn Model.look(edit self, core: Int) {
  if @workers[core].task is not none or @workers[core].waits_for is not none { return }
  if @workers[core].queue.size > 0 { return @begin(core, @workers[core].queue.remove(0), 0) }
  owners = List.filled_by(@workers.size, other => other)
  for owner in owners.sorted_by(other => (-@workers[other].queue.size, other)) {
    at = @workers[owner].queue.find_last_where(id => @may_run(id, core)) else continue
    id = @workers[owner].queue.remove(at)
    @steals += 1
    return @begin(core, id, @load.chip.steal_cost)
  }

  if not @takes_over { return }

  var chosen: Handshake? = none, latest_end = 0
  for other, worker in @workers {
    id = worker.task else continue
    if @speed(other) >= @speed(core) or @thief_of(other) is not none { continue }
    if not @may_run(id, core) { continue }
    task = @load.tasks[id]
    last = @done[id] / task.checkpoint * task.checkpoint
    next = last + task.checkpoint
    is_late = last > task.estimate
    left = if is_late { last - task.estimate } else { task.estimate - next }
    (here, there) = (@task_speed(id, core), @task_speed(id, other))
    if left <= 0 { continue }
    saving = (left * here - left * there) / (here * there)
    if saving <= @move_cost(id) { continue }
    expected_units = if is_late { next + left } else { task.estimate }
    expected_end = worker.ready_at + (expected_units - worker.done_before).ceil_div(there)
    if chosen is not none and latest_end >= expected_end { continue }

    latest_end = expected_end
    chosen = Handshake {
      asked: @tick,
      thief: core,
      victim: other,
      task: id,
      saving,
      cost: @move_cost(id),
    }
  }

  request = chosen else return
  @workers[core].waits_for = request.victim
  @requests.push(request)
}
