// Lemmas for the lanes' claims.
part of lanes

proof fn two_counts_decide(load: Workload, spots: [Spot], core: CoreId) {
  require core < load.chip.cores.size, spots.size == load.tasks.size

  spec kind = load.chip.cores[core].kind
  claim queued_for(load, spots, core)
    == queued_in(load, spots, anywhere) + queued_in(load, spots, kind + 1)

  own_lane = kind + 1
  counts_add_up(
    spots.size,
    id => is_queued_for(load, spots, id, core),
    id => is_queued_in(load, spots, id, anywhere),
    id => is_queued_in(load, spots, id, own_lane),
  )
}

proof fn counts_add_up(
  size: Int,
  both: fn(Int) -> Bool,
  one: fn(Int) -> Bool,
  other: fn(Int) -> Bool,
) {
  require size >= 0, every id in 0..size { Int(both(id)) == Int(one(id)) + Int(other(id)) }
  claim range_list(0, size).count(both)
    == range_list(0, size).count(one) + range_list(0, size).count(other)

  if size > 0 { counts_add_up(size - 1, both, one, other) }
}

// How the counts change when one task is queued or taken.
proof fn counts_follow(load: Workload, spots: [Spot], id: TaskId, spot: Spot) {
  require id < spots.size, spots.size == load.tasks.size

  spec after = spots.with_item_at(id, spot)
  spec change = Int(spot is :queued(_)) - Int(spots[id] is :queued(_))
  claim every lane: Int {
    queued_in(load, after, lane)
      == queued_in(load, spots, lane) + if is_for(load.tasks[id], lane) { change } else { 0 }
  } by {
    count_differs_at(
      range_list(0, spots.size),
      id,
      other => is_queued_in(load, after, other, lane),
      other => is_queued_in(load, spots, other, lane),
    )
  }

  claim every core in 0..load.chip.cores.size {
    min(change, 0)
      <= queued_for(load, after, core) - queued_for(load, spots, core)
      <= max(change, 0)
  } by {
    count_differs_at(
      range_list(0, spots.size),
      id,
      other => is_queued_for(load, after, other, core),
      other => is_queued_for(load, spots, other, core),
    )
  }
}
