// Why gathering a row at a time is a filter.
part of lineups

spec fn has_lane(set: Int, lane: Int) -> Bool { 0 <= lane < lanes and (set >> lane) & 1 == 1 }

spec fn lanes_before(set: Int, lane: Int) -> Int {
  Int(lane > 0 and has_lane(set, 0))
    + Int(lane > 1 and has_lane(set, 1))
    + Int(lane > 2 and has_lane(set, 2))
    + Int(lane > 3 and has_lane(set, 3))
    + Int(lane > 4 and has_lane(set, 4))
    + Int(lane > 5 and has_lane(set, 5))
    + Int(lane > 6 and has_lane(set, 6))
    + Int(lane > 7 and has_lane(set, 7))
}

proof fn lanes_are_listed(set: u32) {
  require set < 1 << lanes
  claim set.count_ones() == lanes_before(set, lanes) by bits
  claim every k in 0..lanes {
    lane = lanes_in[Int(set)][k]
    if k < lanes_before(set, lanes) { has_lane(set, lane) and lanes_before(set, lane) == k }
  } by bits
}

spec fn is_row_mask(slots: [u32], limit: u32, at: Int, set: u32) -> Bool {
  0 <= at <= slots.size - lanes
    and set < 1 << lanes
    and every lane in 0..lanes { has_lane(set, lane) == (slots[at + lane] < limit) }
}

proof fn row_is_gathered(slots: [u32], limit: u32, at: Int, set: u32) {
  require is_row_mask(slots, limit, at, set)
  claim rank(slots, limit, at + lanes) == rank(slots, limit, at) + set.count_ones()
  claim every k in 0..set.count_ones() {
    lane = lanes_in[Int(set)][k]
    lane < lanes and is_picked(slots, limit, at + lane, rank(slots, limit, at) + k)
  }

  lanes_are_listed(set)
  prove every lane in 0..lanes + 1 {
    rank(slots, limit, at + lane) == rank(slots, limit, at) + lanes_before(set, lane)
  }
}
