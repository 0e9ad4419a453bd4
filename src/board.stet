// The takeover handshake, and who has which task. The board knows nothing of time, so its claims
// hold in whatever order the workers call it.
//
//     start   idle -> holding
//     grant   holding -> running
//     regrant running -> running, with another end to its slice
//     ask     idle -> asking
//     stop    running -> holding, if there's work left and nobody asked
//             running -> idle, and the thief asking -> holding, if there's work left
//             running -> idle, and any thief asking -> idle, if the task has finished
part proofs/board

import ./policy
import ./workload { Chip, CoreId, Speed, Task, TaskId, Units, Workload, is_allowed, speed_of }

pub type Seat = idle | holding(TaskId) | running(TaskId) | asking(victim: CoreId)
pub type Place = unstarted | on(CoreId) | finished

// The units of a task from `from` up to but not including `to`.
pub data Slice { task: TaskId, from: Int, to: Int }

// How a slice ended.
pub type Stop =
  | carried_on
  | handed_over(thief: CoreId)
  | finished(too_late: CoreId?)  // with the core whose request the task outran

pub type Board {
  pub readonly workload: Workload,
  pub readonly seats: List<Seat>,      // for each core
  pub readonly askers: List<CoreId?>,  // for each core, who is waiting for its task
  pub readonly places: List<Place>,    // for each task
  pub readonly granted: List<Int>,     // for each task, how many units have been given out
  // for each task, how many units had been done when it last stopped
  pub readonly done: ProofOnly<List<Int>>,
  slices: ProofOnly<List<Slice>> = proof_only([]),
  fetching: ProofOnly<List<Int>>,  // for each task, the most that cores have paid to fetch it
}
  where seats.size == workload.chip.cores.size,
    askers.size == seats.size,
    places.size == workload.tasks.size,
    granted.size == places.size
  // A task is on one core at a time, and a task that has started can't be lost.
  claim every core, seat in @seats {
    if task_of(seat) is some(task) { task < @places.size and @places[task] == :on(core) }
  }
  claim every task, place in @places {
    if place is :on(core) { core < @seats.size and task_of(@seats[core]) == task }
  }
  // A core only ever has a task that it may run.
  claim every core, seat in @seats {
    if task_of(seat) is some(task) {
      task < @places.size and is_allowed(@workload.tasks[task], @workload.chip.cores[core])
    }
  }
  // Each unit below `granted` was in exactly one slice, and the others weren't in any.
  claim every task, count in @granted {
    every unit: Int {
      @slices.count(slice => covers(slice, task, unit)) == if 0 <= unit < count { 1 } else { 0 }
    }
  }
  // A task is finished only once all its units were given out, and none is held with nothing left.
  claim every task, place in @places {
    0 <= @granted[task] <= @workload.tasks[task].units
      and (if place is :finished { @granted[task] == @workload.tasks[task].units })
      and (if place is :unstarted { @granted[task] == 0 })
  }
  claim every seat in @seats {
    if seat is :holding(task) {
      task < @granted.size and @granted[task] < @workload.tasks[task].units
    }
  }
  // Only a running task has units that were given out and aren't done.
  claim @done.size == @places.size and every task, count in @done { 0 <= count <= @granted[task] }
  claim every seat in @seats {
    if task_of(seat) is some(task) {
      task < @places.size and (@done[task] < @granted[task]) == (seat is :running(_))
    }
  }
  // No task starts before the tasks that it comes after have finished.
  claim every task, place in @places {
    place is :unstarted or every earlier in @workload.tasks[task].after {
      earlier < @places.size and @places[earlier] is :finished
    }
  }
  // A core only ever waits for a running core that knows about it, and so will answer.
  claim every thief, seat in @seats {
    if seat is :asking(victim) { victim < @seats.size and @askers[victim] == thief }
  }
  claim every victim, asker in @askers {
    if asker is some(thief) {
      thief < @seats.size and @seats[thief] == :asking(victim) and @seats[victim] is :running(_)
    }
  }
  // Every open request is from a faster core, and is expected to save more than it costs.
  claim every victim, asker in @askers {
    if asker is some(thief) and @seats[victim] is :running(task) {
      thief < @seats.size
        and task < @granted.size
        and is_worth_asking(@workload, thief, victim, @workload.tasks[task], @granted[task])
    }
  }
  // A task is stolen at most once, and its transfers cost less than the time that they save.
  claim @fetching.size == @places.size and every task, paid in @fetching {
    0 <= paid <= fetch_limit(@workload.chip, @workload.tasks[task], @places[task])
  }

// Where it runs faster, less of a task's estimated time is left for later transfers to save.
spec fn fetch_limit(chip: Chip, task: Task, place: Place) -> Int {
  match place {
    :unstarted => 0
    :on(core) => chip.steal_cost
      + task.most_presumed()
      - task.most_presumed()
        / (if core < chip.cores.size { speed_of(task, chip.cores[core]) } else { 1 })
    :finished => chip.steal_cost + task.most_presumed()
  }
}

// How long the moves so far would take one after another, at a unit per tick.
pub spec fn Board.serial_ticks(self) -> Int {
  claim 0 <= result <= workload.max_ticks

  prove every task, paid in @fetching {
    0
      <= @done[task] + paid
      <= @workload.tasks[task].units
        + @workload.tasks[task].most_presumed()
        + @workload.chip.steal_cost
  }

  proof within_the_worst_case(@workload.chip, @workload.tasks.value, @done, @fetching)

  @done.sum() + @fetching.sum()
}

pub spec fn task_of(seat: Seat) -> TaskId? {
  match seat {
    :holding(task) | :running(task) => task
    :idle | :asking(_) => none
  }
}

spec fn covers(slice: Slice, task: Int, unit: Int) -> Bool {
  slice.task == task and slice.from <= unit < slice.to
}

// What a task is presumed to have left at the checkpoint `unit`, stated without the policy's code.
pub spec fn left_at(task: Task, unit: Int) -> Int {
  last = unit - task.checkpoint
  if last > task.estimate { last - task.estimate } else { task.estimate - unit }
}

// The specification's rule, stated without the policy's code. The saving is in whole ticks, so it
// has to be at least a tick more than the cost.
pub spec fn is_worth_moving(chip: Chip, thief: Int, victim: Int, task: Task, unit: Int) -> Bool {
  fast = speed_of(task, chip.cores[thief])
  slow = speed_of(task, chip.cores[victim])
  cost = chip.transfer_cost + task.state_cost
  is_allowed(task, chip.cores[thief])
    and chip.cores[thief].speed > chip.cores[victim].speed
    and fast > slow
    and left_at(task, unit) * (fast - slow) >= (cost + 1) * fast * slow
}

// A thief goes by the checkpoint that the task is heading for.
pub spec fn is_worth_asking(
  load: Workload,
  thief: Int,
  victim: Int,
  task: Task,
  reached: Int,
) -> Bool {
  is_worth_moving(load.chip, thief, victim, task, reached.round_up(task.checkpoint))
}

pub spec fn move_cost(load: Workload, task: Int) -> Int {
  load.chip.transfer_cost + (load.tasks.get(task)?.state_cost else 0)
}

// Whether an idle `thief` could ask for `victim`'s task now, within the rules.
pub spec fn Board.is_open_to(self, thief: Int, victim: Int) -> Bool {
  0 <= thief < @seats.size
    and 0 <= victim < @seats.size
    and @seats[thief] is :idle
    and @askers[victim] is none
    and @seats[victim] is :running(task)
    and is_worth_asking(@workload, thief, victim, @workload.tasks[task], @granted[task])
}

// A limit on how many more moves can be made. Every move lowers it, so no run goes on forever.
// A stop is the only move that raises a seat's weight, and it follows at least one unit of work.
pub spec fn Board.moves_left(self) -> Int {
  claim result >= 0

  5 * (@workload.tasks.sum(task => task.units) - @done.sum()) + @seats.sum(seat => weight(seat))
}

spec fn weight(seat: Seat) -> Int {
  match seat {
    :idle => 2
    :holding(_) => 1
    :running(_) | :asking(_) => 0
  }
}

pub fn Board.new(take workload: Workload) -> Board {
  core_count = workload.chip.cores.size
  task_count = workload.tasks.size
  Board {
    workload,
    seats: List.filled(core_count, Seat.idle),
    askers: List<CoreId?>.filled(core_count, none),
    places: List.filled(task_count, Place.unstarted),
    granted: List.filled(task_count, 0),
    done: proof_only(List.filled(task_count, 0)),
    fetching: proof_only(List.filled(task_count, 0)),
  }
}

pub spec fn Board.is_idle_above(self, other: Int, core: Int) -> Bool {
  0 <= other < @seats.size
    and 0 <= core < @seats.size
    and @seats[other] is :idle
    and @workload.chip.cores[other].speed > @workload.chip.cores[core].speed
}

// Returns the idle cores that are faster than `core`, in rank order.
pub fn Board.idle_above(self, core: CoreId) -> List<CoreId> {
  proved require core < @seats.size
  claim never panics
  claim every other: CoreId { result.has(other) == @is_idle_above(other, core) }
  claim workload.is_in_rank_order(result)

  var idle = List<CoreId>()
  for other in 0..core {
    invariant every kept: CoreId {
      idle.has(kept) == (kept < other and @is_idle_above(kept, core))
    }

    if @seats[other] is :idle
        and @workload.chip.cores[other].speed > @workload.chip.cores[core].speed {
      idle.push(other)
    }
  }

  idle
}

// Gives an idle core a task that nobody has started.
pub fn Board.start(edit self, core: CoreId, task: TaskId) {
  // These are checked as the program runs, so that a task that isn't ready stops it, even in a test
  // or a build whose claims haven't been proved.
  require @seats[core] is :idle, @places[task] is :unstarted
  require @workload.tasks[task].after.all(earlier => @places[earlier] is :finished)

  // The claims say nothing of a call that panics. So callers also have to prove that the task is
  // ready, or "no task starts early" could hold just because the check above stopped the run.
  proved require task < @places.size
    and @places[task] is :unstarted
    and every earlier in @workload.tasks[task].after { @places[earlier] is :finished }
  proved require core < @seats.size
    and is_allowed(@workload.tasks[task], @workload.chip.cores[core])
  claim @moves_left() < (old self).moves_left()
  claim @serial_ticks() == (old self).serial_ticks() + @workload.chip.steal_cost

  @seats[core] = :holding(task)
  @places[task] = :on(core)
  @fetching = proof_only(@fetching.with_item_at(task, @workload.chip.steal_cost))
}

// Lets a core work on its task up to unit `to`, which is a checkpoint or the task's end.
pub fn Board.grant(edit self, core: CoreId, to: Int) -> Slice {
  claim @slices == old @slices + [result]
  claim @moves_left() < (old self).moves_left()
  claim @serial_ticks() == (old self).serial_ticks()

  :holding(task) = @seats[core] else panic("only a core that holds a task can work")
  slice = Slice { task, from: @granted[task], to }
  if not is_valid(slice, @workload.tasks[task]) { panic("a slice ends at a later checkpoint") }
  @seats[core] = :running(task)
  @granted[task] = to
  @slices = proof_only(@slices + [slice])
  slice
}

// Moves the end of a slice that nobody has asked for, to a later or an earlier stop. That's only
// for a prediction, since a real worker may have done the units that this takes back.
pub fn Board.regrant(edit self, core: CoreId, task: TaskId, to: Int) {
  proved require core < @seats.size and @seats[core] == :running(task) and @askers[core] is none
  proved require is_valid_end(@workload.tasks[task], @done[task], to)
  claim @moves_left() == (old self).moves_left()
  claim @serial_ticks() == (old self).serial_ticks()

  @slices = proof_only(
    @slices.map(slice => cut_off(slice, task, to)) + [Slice { task, from: @granted[task], to }]
  )
  @granted[task] = to
}

spec fn cut_off(slice: Slice, task: Int, to: Int) -> Slice {
  if slice.task == task and slice.to > to { Slice { ..slice, to } } else { slice }
}

pub spec fn is_valid_end(task: Task, from: Int, to: Int) -> Bool {
  from < to <= task.units and (to == task.units or to % task.checkpoint == 0)
}

fn is_valid(slice: Slice, task: Task) -> Bool {
  slice.from < slice.to <= task.units
    and (slice.to == task.units or slice.to % task.checkpoint == 0)
}

// Describes moving `victim`'s task to `thief` at the end of its slice.
pub fn Board.offer(self, thief: CoreId, victim: CoreId) -> policy.Offer? {
  :running(task) = @seats[victim] else return none
  policy.offer(@workload.chip, thief, victim, @workload.tasks[task], @granted[task])
}

pub fn Board.may_ask(self, thief: CoreId, victim: CoreId) -> Bool {
  claim result == @is_open_to(thief, victim)

  @seats[thief] is :idle
    and @askers[victim] is none
    and @seats[victim] is :running(task)
    and policy.may_take(@workload.chip, thief, victim, @workload.tasks[task])
    and @offer(thief, victim) is some(offer)
    and offer.pays()
}

// Asks `victim` to hand its task over at the end of its slice.
pub fn Board.ask(edit self, thief: CoreId, victim: CoreId) {
  proved require @is_open_to(thief, victim)
  claim @moves_left() < (old self).moves_left()
  claim @serial_ticks() == (old self).serial_ticks()

  @seats[thief] = :asking(victim)
  @askers[victim] = thief
}

// Records that a core has done its slice, and answers any request in the same step, so that a
// request can't arrive between the end of a task and its answer.
pub fn Board.stop(edit self, core: CoreId) -> Stop {
  // Both sides of a handshake are released, whether or not the task has finished.
  claim if old @askers[core] is some(thief) {
    @seats[core] is :idle and match result {
      :handed_over(to) => to == thief and task_of(@seats[thief]) == task_of(old @seats[core])
      :finished(too_late) => too_late == thief and @seats[thief] is :idle
      :carried_on => false
    }
  }

  // Nothing else changes.
  claim old @seats[core] is :running(task) and match result {
    :carried_on =>
      @places == old @places and @seats == (old @seats).with_item_at(core, :holding(task))
    :handed_over(thief) => @granted[task] < @workload.tasks[task].units
      and @places == (old @places).with_item_at(task, :on(thief))
      and @seats == (old @seats).with_item_at(core, :idle).with_item_at(thief, :holding(task))
    :finished(too_late) => @granted[task] == @workload.tasks[task].units
      and too_late == old @askers[core]
      and @places == (old @places).with_item_at(task, :finished)
      and @seats == (old @seats).with_item_at(core, :idle).with_item_at(too_late else core, :idle)
  }

  claim @askers == (old @askers).with_item_at(core, none)

  // A task moves only on request.
  claim if result is :handed_over(thief) { old @askers[core] == thief }
  claim @moves_left() < (old self).moves_left()
  claim old @seats[core] is :running(task)
    and @done == (old @done).with_item_at(task, @granted[task])
    and @serial_ticks()
      == (old self).serial_ticks()
        + @granted[task]
        - (old @done)[task]
        + if result is :handed_over(_) { move_cost(@workload, task) } else { 0 }

  :running(task) = @seats[core] else panic("only a running core has a slice to end")
  asker = @askers[core].take()
  @done = proof_only(@done.with_item_at(task, @granted[task]))
  if @granted[task] == @workload.tasks[task].units {
    @seats[core] = :idle
    @places[task] = :finished
    if asker is some(thief) { @seats[thief] = :idle }
    :finished(asker)
  } else if asker is some(thief) {
    @seats[core] = :idle
    @seats[thief] = :holding(task)
    @places[task] = :on(thief)
    spec moving = @workload.tasks[task]
    proof transfer_fits_the_limit(
      moving.most_presumed(),
      left_at(moving, @granted[task].round_up(moving.checkpoint)),
      move_cost(@workload, task),
      speed_of(moving, @workload.chip.cores[core]),
      speed_of(moving, @workload.chip.cores[thief]),
    )
    @fetching =
      proof_only(@fetching.with_item_at(task, @fetching[task] + move_cost(@workload, task)))
    :handed_over(thief)
  } else {
    @seats[core] = :holding(task)
    :carried_on
  }
}
