// Runs a workload with a real thread for each simulated core. The threads do their slices side by
// side, and hold the scheduler's lock only to take a step between two slices.
import cores
import tasks { Notify }
import ./board { Slice }
import ./record { Record }
import ./scheduler { Pace, Placement, Scheduler, Strategy }
import ./work { State }
import ./workload { CoreId, Workload }

pub data Interrupted {}

// Panics unless every task ends with its state in `expected`.
pub fn run(
  load: Workload,
  strategy: Strategy,
  pace: Pace,
  placement: Placement,
  expected: [State],
) -> Record {
  bells = load.chip.cores.map(_ => Notify.new())
  with Runtime = Shared.new(Scheduler.new(load, strategy, pace, placement), bells) {
    cores.each(bells.size, core => run_worker(core, bells[core]))
    if Runtime.saved_states() != expected { panic("some unit wasn't done exactly once") }
    Runtime.record()
  }
}

fn run_worker(core: CoreId, bell: Notify) {
  var state = work.first_state
  loop {
    match bell.wait_for_item(() => Runtime.next_order(core, state)) {
      :ok(:resume(slice, saved)) => state = work.resume(saved, slice.from, slice.to)
      :ok(:exit) => return
      :not_yet => {}
      :done => fail Interrupted {}
    }
  }
}

type Order = resume(Slice, State) | exit

locked port Runtime = Shared { next_order, saved_states, record }

type Shared {
  scheduler: Scheduler,
  turn: CoreId?,        // the scheduler's next core, which is none once the run is over
  states: List<State>,  // for each task, its state at its last stop
  bells: List<Notify>,  // for each core, what its thread waits on
}
  claim if @turn is some(core) { @scheduler.is_due(core) }
  claim @scheduler.skips_safely()

fn Shared.new(take scheduler: Scheduler, take bells: List<Notify>) -> Shared {
  proved require scheduler.skips_safely()

  turn = scheduler.next_core()
  states = List.filled(scheduler.board.places.size, work.first_state)
  Shared { scheduler, turn, states, bells }
}

// Takes the core's steps that are due. `state` is where its last slice left its task. Returns none
// if the core has to wait for its bell.
fn Shared.next_order(edit self, core: CoreId, state: State) -> Order? {
  while @turn == core or @scheduler.may_jump_the_line(core) {
    if @scheduler.board.seats[core] is :running(task) { @states[task] = state }
    granted = @scheduler.step(core)
    @turn = @scheduler.next_core()
    @ring_after(core)
    if granted is some(slice) { return :resume(slice, @states[slice.task]) }
  }

  if @turn is none { :exit } else { none }
}

// Wakes the thread whose turn it is after `from`'s step, or all of them if the run is over.
fn Shared.ring_after(self, from: CoreId) {
  match @turn {
    some(next) => if next != from { @bells[next].wake_all() }
    none => for bell in @bells { bell.wake_all() }
  }
}

fn Shared.saved_states(self) -> List<State> { @states }

fn Shared.record(self) -> Record { @scheduler.record }
