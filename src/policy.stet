// When a takeover pays.
import ./workload { Chip, CoreId, Speed, Task, max_amount }

pub type UnitsLeft = Int where 0 <= it <= max_amount
pub type TransferCost = Int where 0 <= it <= 2 * max_amount

// The facts that an idle core weighs before it asks for a running task. The speeds are the task's.
pub data Offer {
  units_left: UnitsLeft,
  victim_speed: Speed,
  thief_speed: Speed,
  cost: TransferCost,
}

// Returns how many units a task is presumed to have left at the checkpoint that it's heading for,
// which is the first one from unit `reached` on. A task is late if the checkpoint before that lies
// beyond its estimate, and is then presumed to overrun by as much again.
pub fn presumed_left(task: Task, reached: Int) -> UnitsLeft {
  require 0 <= reached <= max_amount

  // A task that isn't underestimated is never late, so it's judged by its estimate alone.
  claim if reached <= task.units <= task.estimate {
    result == max(task.estimate - reached.round_up(task.checkpoint), 0)
  }

  next = reached.round_up(task.checkpoint)
  overrun = next - task.checkpoint - task.estimate
  if overrun > 0 { overrun } else { max(task.estimate - next, 0) }
}

// Whether `thief` may ask for the task at all. Here it's the cores' speeds that count.
pub fn may_take(chip: Chip, thief: CoreId, victim: CoreId, task: Task) -> Bool {
  chip.cores[thief].speed > chip.cores[victim].speed and task.may_run_on(chip.cores[thief])
}

// Describes moving `task` once it has reached unit `reached`. The thief can't see where the task
// really ends, so it goes by the checkpoints and the task's estimate.
pub fn offer(chip: Chip, thief: CoreId, victim: CoreId, task: Task, reached: Int) -> Offer {
  require 0 <= reached <= max_amount

  Offer {
    units_left: presumed_left(task, reached),
    victim_speed: task.speed_on(chip.cores[victim]),
    thief_speed: task.speed_on(chip.cores[thief]),
    cost: chip.transfer_cost + task.state_cost,
  }
}

// Returns units_left / victim_speed - units_left / thief_speed, in whole ticks.
pub fn Offer.saving(self) -> Int {
  gain = i128(@units_left) * (@thief_speed - @victim_speed)
  Int(gain / (@thief_speed * @victim_speed))
}

pub fn Offer.pays(self) -> Bool {
  claim result == (@thief_speed > @victim_speed and @saving() > @cost)
  claim result
    == (@units_left * (@thief_speed - @victim_speed) >= (@cost + 1) * @thief_speed * @victim_speed)

  // This runs for every pair of cores, so it avoids a 128-bit division.
  gain = i128(@units_left) * (@thief_speed - @victim_speed)
  gain >= i128(@cost + 1) * (@thief_speed * @victim_speed)
}

// Returns the fewest units left with which this move would still pay.
pub fn Offer.fewest_units_that_pay(self) -> Int {
  proved require @pays()
  claim never panics
  claim 1 <= result <= @units_left
  claim every left: Int {
    (left >= result)
      == (left * (@thief_speed - @victim_speed) >= (@cost + 1) * @thief_speed * @victim_speed)
  }

  needed = i128(@cost + 1) * (@thief_speed * @victim_speed)
  Int((needed - 1) / (@thief_speed - @victim_speed) + 1)
}

// How long some units take at a speed, rounded up to a whole tick.
pub spec fn ticks_for(units: Int, speed: Speed) -> Int {
  opaque

  claim if units >= 0 { (result - 1) * speed < units <= result * speed }
  claim 0 <= result <= max(units, 0)

  if units <= 0 { 0 } else { (units + speed - 1) / speed }
}

// If it has at least as much left as was estimated, a task that's taken over after `done` units
// never finishes later for it, however the ticks are rounded.
pub proof fn moving_never_delays_the_task(move: Offer, done: UnitsLeft, left: UnitsLeft) {
  require move.pays(), left >= move.units_left

  claim ticks_for(done, move.victim_speed) + move.cost + ticks_for(left, move.thief_speed)
    <= ticks_for(done + left, move.victim_speed)

  spec slow = move.victim_speed
  spec fast = move.thief_speed
  spec on_thief = ticks_for(left, fast)

  // With at least as much left as was estimated, the move still pays.
  prove left * (fast - slow) >= (move.cost + 1) * fast * slow

  // The transfer and the thief's ticks together fit inside the time that the victim would take.
  prove (on_thief + move.cost) * slow * fast < left * fast
}

pub proof fn more_units_take_longer(fewer: Int, more: Int, speed: Speed) {
  require fewer <= more

  claim ticks_for(fewer, speed) <= ticks_for(more, speed) <= ticks_for(fewer, speed) + more - fewer
}

// Doing some units at a speed and the rest at a higher one is no quicker than doing all at that
// one.
pub proof fn no_split_is_quicker(done: Int, left: Int, speed: Speed, top: Speed) {
  require done >= 0, left >= 0, speed <= top

  claim ticks_for(done + left, top) <= ticks_for(done, speed) + ticks_for(left, top)
}
