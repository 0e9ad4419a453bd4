// The work that stands in for a task's own. Each unit stirs its number into the task's state, so a
// unit that's skipped, repeated or done out of order leaves a different state at the end.
import parallel
import ./workload { Task }

pub type State = u64

pub const first_state: State = 1

// Does the units from `from` up to but not including `to`.
pub fn resume(saved: State, from: Int, to: Int) -> State {
  require 0 <= from <= to

  var state = saved
  for unit in from..to { state = (state ^ u64(unit)) *% 0x9e37_79b9_7f4a_7c15 +% 1 }
  state
}

// Returns the state that each task ends with if nothing interrupts it.
pub fn final_states(tasks: [Task]) -> List<State> {
  parallel.map(tasks, task => resume(first_state, 0, task.units))
}

test "only doing each unit once gives a task's final state" {
  whole = resume(first_state, 0, 40)
  stopped = each(0..=40)
  resumed = each(0..=40)
  expect (resume(resume(first_state, 0, stopped), resumed, 40) == whole) == (stopped == resumed)
}
