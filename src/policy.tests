import ./workload { Core, Units }

fn pays(
  units_left: UnitsLeft,
  victim_speed: Speed,
  thief_speed: Speed,
  cost: TransferCost,
) -> Bool {
  Offer { units_left, victim_speed, thief_speed, cost }.pays()
}

test pays {
  100, 1, 4, 74                                => true
  100, 1, 4, 75                                => false  // Breaking even isn't enough.
  101, 1, 4, 75                                => false  // Nor is saving part of a tick.
  100, 4, 4, 0                                 => false
  100, 4, 1, 0                                 => false
  0, 1, 4, 0                                   => false
  max_amount, 1, 1_000_000_000, 2 * max_amount => false
  max_amount, 999_999_999, 1_000_000_000, 0    => false
}

test "an offer goes by the next checkpoint, the estimate and both costs" {
  cores: List<Core> = [Core { name: "big", speed: 4 }, Core { name: "little", speed: 1 }]
  chip = Chip { cores, transfer_cost: 5 }
  task = Task { name: "t", units: 25, estimate: 100, checkpoint: 10, state_cost: 2 }
  move = offer(chip, 0, 1, task, 25)
  expect move == Offer { units_left: 70, victim_speed: 1, thief_speed: 4, cost: 7 }
  expect move.saving() == 52
  expect offer(chip, 0, 1, Task { ..task, estimate: 15 }, 20).units_left == 0
}

// The task has a checkpoint every 10 units.
fn left_with(estimate: Units, reached: Int) -> Int {
  presumed_left(Task { name: "t", units: 1000, estimate, checkpoint: 10 }, reached)
}

test left_with {
  25, 20 => 5
  25, 30 => 0  // It has passed its estimate, but hasn't reached a checkpoint beyond it.
  25, 31 => 5
  25, 40 => 5
  25, 41 => 15
  30, 40 => 0  // A checkpoint that's exactly at the estimate isn't beyond it.
  30, 50 => 10
  1, 10  => 0
}
