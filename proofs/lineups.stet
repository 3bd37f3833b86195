// Why gathering a row at a time is a filter.
part of lineups

spec fn has_lane(set: Int, lane: Int) -> Bool { 0 <= lane < lanes and (set >> lane) & 1 == 1 }

spec fn lanes_before(set: Int, lane: Int) -> Int {
  Int(lane > 0 and has_lane(set, 0))
    + Int(lane > 1 and has_lane(set, 1))
    + Int(lane > 2 and has_lane(set, 2))
    + Int(lane > 3 and has_lane(set, 3))
    + Int(lane > 4 and has_lane(set, 4))
    + Int(lane > 5 and has_lane(set, 5))
    + Int(lane > 6 and has_lane(set, 6))
    + Int(lane > 7 and has_lane(set, 7))
}

proof fn lanes_are_listed(set: u32) {
  require set < 1 << lanes
  claim set.count_ones() == lanes_before(set, lanes) by bits
  claim every k in 0..lanes {
    lane = lanes_in[Int(set)][k]
    if k < lanes_before(set, lanes) { has_lane(set, lane) and lanes_before(set, lane) == k }
  } by bits
}

spec fn is_row_mask(slots: [u32], limit: u32, at: Int, set: u32) -> Bool {
  0 <= at <= slots.size - lanes
    and set < 1 << lanes
    and every lane in 0..lanes { has_lane(set, lane) == (slots[at + lane] < limit) }
}

proof fn row_is_gathered(slots: [u32], limit: u32, at: Int, set: u32) {
  require is_row_mask(slots, limit, at, set)
  claim rank(slots, limit, at + lanes) == rank(slots, limit, at) + set.count_ones()
  claim every k in 0..set.count_ones() {
    lane = lanes_in[Int(set)][k]
    lane < lanes and is_picked(slots, limit, at + lane, rank(slots, limit, at) + k)
  }

  lanes_are_listed(set)
  prove every lane in 0..lanes + 1 {
    rank(slots, limit, at + lane) == rank(slots, limit, at) + lanes_before(set, lane)
  }
}

// It doesn't matter where the last whole row ends, if nothing there is below the limit.
pub proof fn gathered_up_to(lineup: Lineup, slots: [u32], limit: u32, end: Int) {
  spec whole = slots.size - slots.size % lanes

  require lineup.is_gathered(slots, limit, 0), 0 <= end <= slots.size
  require every at in min(end, whole)..slots.size { slots[at] >= limit }

  claim lineup.is_filter_of(slots, limit, end)
}

proof fn unpartnered_grows(lineup: Lineup, found: [u32], offset: u32, low: Int, high: Int) {
  spec front = lineup.unpartnered(found, offset, low)
  spec all = lineup.unpartnered(found, offset, high)

  require 0 <= low <= high
  decreases high - low

  claim front.is_prefix_of(all) and (low < lineup.size or front == all)

  if low < high { unpartnered_grows(lineup, found, offset, low, high - 1) }
}

proof fn unpartnered_is_in_order(lineup: Lineup, found: [u32], offset: u32, end: Int) {
  spec kept = lineup.unpartnered(found, offset, end)

  require lineup.is_in_order(), 0 <= end <= lineup.size
  decreases end

  claim are_in_order(kept)
  claim every lined in kept, k in end..lineup.size { lined.hash <= lineup.hashes[k] }

  if end > 0 { unpartnered_is_in_order(lineup, found, offset, end - 1) }
}

proof fn row_is_kept(lineup: Lineup, found: [u32], offset: u32, at: Int, set: u32) {
  spec before = lineup.unpartnered(found, offset, at).size

  require at >= 0, set < 1 << lanes
  require every lane in 0..lanes { has_lane(set, lane) == lineup.is_alone(found, at + lane) }

  claim lineup.unpartnered(found, offset, at + lanes).size == before + set.count_ones()
  claim every k in 0..set.count_ones() {
    lane = lanes_in[Int(set)][k]
    lane < lanes
      and at + lane < lineup.size
      and lineup.unpartnered(found, offset, lineup.size).get(before + k)
        == Lined { hash: lineup.hashes[at + lane], source: lineup.sources[at + lane] +% offset }
  } by {
    unpartnered_grows(lineup, found, offset, at + lanes_in[Int(set)][k] + 1, lineup.size)
  }

  lanes_are_listed(set)
  prove every lane in 0..lanes + 1 {
    lineup.unpartnered(found, offset, at + lane).size == before + lanes_before(set, lane)
  }
}
