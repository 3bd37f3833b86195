// Vector code that lines up the entries from a stretch of slots, with no gaps between them.
//
// Whether a slot is a gap can't be predicted, and nor can which of two hashes is lower. So this
// works on rows of eight hashes at a time, and doesn't branch on any of them.

part proofs/lineups, proofs/networks

// A gap is marked by a number that's above every hash, so a search stops there with no second test.
pub const gap: u32 = 0xffff_ffff

pub const lanes = 8

type Row = [u32; lanes]

// For each set of lanes, lists those that are in it.
const lanes_in: [Row; 1 << lanes] = list_lanes()

fn list_lanes() -> [Row; 1 << lanes] {
  var rows = [[u32(0); lanes]; 1 << lanes]
  for set in 0..1 << lanes {
    var size = 0
    for lane in 0..lanes {
      if (set >> lane) & 1 == 0 { continue }
      rows[set][size] = u32(lane)
      size += 1
    }
  }

  rows
}

inline fn lanes_where(holds: fn(Int) -> Bool) -> u32 {
  var set: u32 = 0
  for k in 0..lanes {
    set |= if holds(k) { u32(1) << k } else { 0 }
  }

  set
}

inline fn load(items: [u32], at: Size) -> Row {
  require at + lanes <= items.size

  var row = [u32(0); lanes]
  for k in 0..lanes { row[k] = items[at + k] }
  row
}

inline fn store(edit items: [u32], at: Size, item_for: fn(Int) -> u32) {
  require at + lanes <= items.size

  for k in 0..lanes { items[at + k] = item_for(k) }
}

// Returns a bit for each hash in a row, which is set if it's below `limit`.
pub inline fn lanes_below(hashes: [u32], at: Size, limit: u32) -> u32 {
  require at + lanes <= hashes.size
  claim result < 1 << lanes
  claim every k in 0..64 { has_bit(result, k) == (k < lanes and hashes[at + k] < limit) }

  row = load(hashes, at)
  lanes_where(k => row[k] < limit)
}

inline fn reversed(row: Row) -> Row {
  var back = [u32(0); lanes]
  for k in 0..lanes { back[k] = row[lanes - 1 - k] }
  back
}

// The first `size` hashes are in order, and a row of gaps follows them. Each one's source says
// where its cell is. A lineup is used again for each stretch, so its lists are often longer.
pub type Lineup {
  pub readonly hashes: List<u32> = [],
  pub readonly sources: List<u32> = [],
  pub readonly size: Size = 0,
} where hashes.size == sources.size and size <= hashes.size

pub fn Lineup.new() -> Lineup { Lineup {} }

// Whether there's room for the row of gaps. Only a new lineup has none.
pub inline fn Lineup.is_ended(self) -> Bool { @size + lanes <= @hashes.size }

spec fn Lineup.ends_in_gaps(self) -> Bool {
  @is_ended() and every k in @size..@size + lanes { @hashes[k] == gap }
}

pub spec fn Lineup.is_in_order(self) -> Bool {
  @ends_in_gaps()
    and (every k in 0..@size { @hashes[k] != gap })
    and every k in 0..@size, earlier in 0..k { @hashes[earlier] <= @hashes[k] }
}

// One entry of a lineup.
pub spec data Lined { hash: u32, source: u32 }

spec fn zipped(hashes: [u32], sources: [u32]) -> [Lined] {
  opaque

  claim result.size == hashes.size
  claim every k, lined in result {
    lined == Lined { hash: hashes[k], source: sources.get(k) else 0 }
  }

  range_list(0, hashes.size)
    .map(k => Lined { hash: hashes.get(k) else 0, source: sources.get(k) else 0 })
}

pub spec fn Lineup.lined(self) -> [Lined] {
  claim result.size == @size
  claim every k, lined in result { lined == Lined { hash: @hashes[k], source: @sources[k] } }

  zipped(@hashes, @sources)[..@size]
}

inline fn Lineup.make_room(edit self, entries: Size) {
  claim @hashes.size >= entries + 2 * lanes

  if @hashes.size >= entries + 2 * lanes { return }
  size = entries + entries / 4 + 2 * lanes
  self = Lineup { hashes: List.filled(size, 0), sources: List.filled(size, 0) }
}

inline fn Lineup.end_at(edit self, size: Size) {
  require size + lanes <= @hashes.size

  store(edit @hashes, size, _ => gap)
  @size = size
}

// How many of the first `end` slots have a hash that's below the limit.
pub spec fn rank(slots: [u32], limit: u32, end: Int) -> Int {
  claim 0 <= result <= max(end, 0)

  if 0 < end <= slots.size { rank(slots, limit, end - 1) + Int(slots[end - 1] < limit) } else { 0 }
}

// Whether this is the slot with a hash below the limit that has `before` others ahead of it.
pub spec fn is_picked(slots: [u32], limit: u32, at: Int, before: Int) -> Bool {
  0 <= at < slots.size and slots[at] < limit and rank(slots, limit, at) == before
}

// Whether this lines up just the hashes below the limit that are in the first `end` slots.
pub spec fn Lineup.is_filter_of(self, slots: [u32], limit: u32, end: Int) -> Bool {
  0 <= end <= slots.size
    and @ends_in_gaps()
    and @size == rank(slots, limit, end)
    and @size <= gap
    and (every k in 0..@size {
      at = @sources[k]
      at < min(end, gap) and is_picked(slots, limit, at, k) and @hashes[k] == slots[at]
    })
    and (every k in 0..@size, earlier in 0..k { @sources[earlier] < @sources[k] })
    and every at in 0..end {
      k = rank(slots, limit, at)
      slots[at] >= limit or (k < @size and @sources[k] == at)
    }
}

pub spec fn Lineup.is_gathered(self, slots: [u32], limit: u32, first_source: u32) -> Bool {
  @ends_in_gaps()
    and @size == rank(slots, limit, slots.size - slots.size % lanes)
    and @size <= gap
    and every k in 0..@size {
      at = @sources[k] - first_source
      @sources[k] < gap and is_picked(slots, limit, at, k) and @hashes[k] == slots[at]
    }
}

// Lines up the hashes that are below `limit`. Their sources count the slots from `first_source`.
// It only reads whole rows, so the slots have to go on for a row past the last that's wanted.
pub simd fn Lineup.gather(edit self, slots: [u32], limit: u32, first_source: u32) {
  claim @is_ended()
  claim @is_gathered(slots, limit, first_source)

  @make_room(slots.size)
  edit hashes = @hashes[..slots.size]
  edit sources = @sources[..slots.size]
  var size: Size = 0, at: Size = 0, source = first_source
  while at + lanes <= slots.size {
    invariant size <= at <= slots.size and at % lanes == 0 and source == first_source + at
    invariant size == rank(slots, limit, at)
    invariant every k in 0..size {
      sources[k] < source
        and is_picked(slots, limit, sources[k] - first_source, k)
        and hashes[k] == slots[sources[k] - first_source]
    }

    row = load(slots, at)
    kept = lanes_where(k => row[k] < limit)
    proof row_is_gathered(slots, limit, at, kept)
    order = load(lanes_in[Int(kept)], 0)
    store(edit hashes, size, k => row[Int(order[k] % lanes)])
    store(edit sources, size, k => source +% order[k])
    size += kept.count_ones()
    source += lanes
    at += lanes
  }

  @end_at(size)
}

// One level of a sorting network. Each lane is compared with the one that's `distance` away.
inline fn exchange<distance>(edit hashes: Row, edit sources: Row) {
  claim every k in 0..lanes {
    other = (old hashes)[k ^ distance]
    hashes[k]
      == if k & distance == 0 { min((old hashes)[k], other) } else { max((old hashes)[k], other) }
  }

  claim every lined: Lined {
    copies(hashes, sources, lanes, lined) == copies(old hashes, old sources, lanes, lined)
  }

  var facing = [u32(0); lanes], facing_sources = [u32(0); lanes], sorted = [u32(0); lanes]
  for k in 0..lanes { facing[k] = hashes[k ^ distance] }
  for k in 0..lanes { facing_sources[k] = sources[k ^ distance] }
  for k in 0..lanes {
    sorted[k] = if k & distance == 0 {
      min(hashes[k], facing[k])
    } else {
      max(hashes[k], facing[k])
    }
  }

  for k in 0..lanes {
    sources[k] = if sorted[k] == hashes[k] { sources[k] } else { facing_sources[k] }
  }

  hashes = sorted
  proof pairs_are_kept(old hashes, old sources, hashes, sources, distance)
}

// Sorts hashes that rise and then fall. Three levels are enough for that.
inline fn sort_row(edit hashes: Row, edit sources: Row) {
  claim every lined: Lined {
    copies(hashes, sources, lanes, lined) == copies(old hashes, old sources, lanes, lined)
  }

  claim if any peak in 0..lanes + 1 { rises_and_falls(old hashes, peak) } { rises(hashes) }

  exchange<4>(edit hashes, edit sources)
  exchange<2>(edit hashes, edit sources)
  exchange<1>(edit hashes, edit sources)
}

// With one row reversed, the lower of each pair are the lowest of all sixteen. Returns their hashes
// and sources, and how many came from the left.
inline fn lowest_of(
  lefts: Row,
  left_sources: Row,
  rights: Row,
  right_sources: Row,
) -> (Row, Row, Size) {
  claim result.2 <= lanes
  claim if rises(lefts) and rises(rights) {
    (hashes, sources, taken) = result
    rises_and_falls(hashes, taken)
      and (taken == 0 or lefts[taken - 1] <= rights[lanes - taken])
      and (taken == lanes or rights[lanes - 1 - taken] < lefts[taken])
      and every lined: Lined {
        copies(hashes, sources, lanes, lined)
          == copies(lefts, left_sources, taken, lined)
            + copies(rights, right_sources, lanes - taken, lined)
      }
  }

  facing = reversed(rights)
  facing_sources = reversed(right_sources)
  var hashes = [u32(0); lanes], sources = [u32(0); lanes]
  for k in 0..lanes { hashes[k] = min(lefts[k], facing[k]) }
  for k in 0..lanes {
    sources[k] = if hashes[k] == lefts[k] { left_sources[k] } else { facing_sources[k] }
  }

  taken = lanes_where(k => hashes[k] == lefts[k])
  proof lanes_are_listed(taken)
  prove every k in 0..lanes { has_lane(taken, k) == (lefts[k] <= facing[k]) }

  proof if rises(lefts) and rises(rights) {
    lanes_are_shared(
      hashes,
      sources,
      lefts,
      left_sources,
      rights,
      right_sources,
      taken.count_ones(),
    )
  }

  (hashes, sources, taken.count_ones())
}

// Merges the next row of entries, given how many of the first `at` came from the left. Returns how
// many of this row did.
inline fn merge_row(
  left: Lineup,
  right: Lineup,
  edit merged: [u32],
  edit sources: [u32],
  at: Size,
  from_left: Size,
) -> Size {
  require at + lanes <= merged.size and merged.size == sources.size
  spec size = left.size + right.size
  spec conditions_hold = left.is_in_order()
    and right.is_in_order()
    and at < size
    and is_split(left.lined(), right.lined(), at, from_left)
  claim result <= lanes and merged.size == old merged.size and sources.size == merged.size
  claim every k in 0..merged.size {
    at <= k < at + lanes or (merged[k] == (old merged)[k] and sources[k] == (old sources)[k])
  }

  claim if conditions_hold {
    row = zipped(merged, sources)[at..min(at + lanes, size)]
    is_merge(left.lined(), right.lined(), at, from_left, row, min(from_left + result, left.size))
      and (at + lanes > size or from_left + result <= left.size)
  }

  lefts = load(left.hashes, from_left)
  left_sources = load(left.sources, from_left)
  rights = load(right.hashes, at - from_left)
  right_sources = load(right.sources, at - from_left)
  var (row, source_row, taken) = lowest_of(lefts, left_sources, rights, right_sources)
  sort_row(edit row, edit source_row)
  store(edit merged, at, k => row[k])
  store(edit sources, at, k => source_row[k])
  proof if conditions_hold {
    prove rises(lefts) and rises(rights)
    copies_are_permuted(row, source_row, lefts, left_sources, rights, right_sources, taken)
    row_is_merged(
      left.lined(),
      right.lined(),
      at,
      from_left,
      zipped(lefts, left_sources),
      zipped(rights, right_sources),
      taken,
      zipped(row, source_row),
    )
    prove zipped(merged, sources)[at..min(at + lanes, size)]
      == zipped(row, source_row)[..min(lanes, size - at)]
  }

  taken
}

// Returns how many of the lowest `count` hashes come from the left, which goes first in a tie.
inline fn left_share(left: Lineup, right: Lineup, count: Size) -> Size {
  require count <= left.size + right.size
  claim if left.is_in_order() and right.is_in_order() {
    is_split(left.lined(), right.lined(), count, result)
  }

  var low = max(count - right.size, 0), span = min(count, left.size) - low
  while span > 0 {
    invariant span >= 0
      and max(count - right.size, 0) <= low
      and low + span <= min(count, left.size)
    invariant if left.is_in_order() and right.is_in_order() {
      high = low + span
      (low == max(count - right.size, 0) or left.hashes[low - 1] <= right.hashes[count - low])
        and (high == min(count, left.size) or right.hashes[count - high - 1] < left.hashes[high])
    }

    middle = low + span / 2
    low += Int(left.hashes[middle] <= right.hashes[count - middle - 1]) * (span - span / 2)
    span /= 2
  }

  low
}

// Lines up the entries of two lineups together. Equal hashes end up in no particular order.
pub simd fn Lineup.merge(edit self, left: Lineup, right: Lineup) {
  spec conditions_hold = left.is_in_order() and right.is_in_order()
  claim if conditions_hold {
    @is_in_order() and is_permutation(@lined(), left.lined() + right.lined())
  }

  size = left.size + right.size
  @make_room(size)
  edit merged = @hashes[..size + lanes]
  edit sources = @sources[..size + lanes]

  // Each row has to wait for the last one's count, so the two halves are merged side by side.
  half = (size + lanes - 1) / (2 * lanes) * lanes
  var at: Size = 0, first: Size = 0, second = left_share(left, right, half)
  spec middle = second
  spec lefts = left.lined()
  spec rights = right.lined()
  while at < half {
    spec all = zipped(merged, sources)

    invariant at <= half and at % lanes == 0 and first <= at
    invariant if conditions_hold {
      is_merge(lefts, rights, 0, 0, all[..at], first)
        and is_merge(
          lefts,
          rights,
          half,
          middle,
          all[half..min(half + at, size)],
          min(second, left.size),
        )
        and (half + at > size or second <= left.size)
    }

    spec front = all[..at]
    spec back = all[half..half + at]
    spec (was_first, was_second) = (first, second)
    first += merge_row(left, right, edit merged, edit sources, at, first)
    spec front_row = zipped(merged, sources)[at..at + lanes]
    second += merge_row(left, right, edit merged, edit sources, half + at, second)
    proof if conditions_hold {
      now = zipped(merged, sources)
      back_row = now[half + at..min(half + at + lanes, size)]
      merges_join(lefts, rights, 0, 0, front, was_first, front_row, first)
      merges_join(lefts, rights, half, middle, back, was_second, back_row, min(second, left.size))
      prove now[..at + lanes] == front + front_row
      prove now[half..min(half + at + lanes, size)] == back + back_row
    }

    at += lanes
  }

  spec halves = zipped(merged, sources)[..min(2 * half, size)]
  proof if conditions_hold {
    merges_join(
      lefts,
      rights,
      0,
      0,
      zipped(merged, sources)[..half],
      middle,
      zipped(merged, sources)[half..min(2 * half, size)],
      min(second, left.size),
    )
  }

  if 2 * half < size {
    _last = merge_row(left, right, edit merged, edit sources, 2 * half, second)
    proof if conditions_hold {
      last_row = zipped(merged, sources)[2 * half..size]
      merges_join(lefts, rights, 0, 0, halves, second, last_row, min(second + _last, left.size))
      prove zipped(merged, sources)[..size] == halves + last_row
    }
  }

  spec whole = zipped(merged, sources)[..size]
  @end_at(size)
  proof if conditions_hold {
    prove @lined() == whole
    merge_is_whole(lefts, rights, whole)
  }
}

// Each lane does a binary search of the facing row, for the first hash that's no smaller than its
// own.
inline fn places_in(row: Row, facing: Row) -> Row {
  claim if every k in 1..lanes { facing[k - 1] <= facing[k] } {
    every k in 0..lanes, j in 0..lanes {
      facing[j] != row[k] or facing[result[k] % lanes] == row[k]
    }
  }

  var place = [u32(0); lanes]
  for k in 0..lanes {
    place[k] = if facing[3] >= row[k] { 0 } else { 4 }
  }

  for k in 0..lanes {
    place[k] |= if facing[Int((place[k] | 1) % lanes)] >= row[k] { 0 } else { 2 }
  }

  for k in 0..lanes {
    place[k] |= if facing[Int(place[k] % lanes)] >= row[k] { 0 } else { 1 }
  }

  place
}

// Whether a partner is a gap, or else the source of an entry that has this hash.
pub spec fn Lineup.could_partner(self, hash: u32, partner: u32) -> Bool {
  partner == gap or any j in 0..@size { @hashes[j] == hash and @sources[j] == partner }
}

// Whether each entry has a partner with the same hash, if there's any.
pub spec fn Lineup.has_partners(self, other: Lineup, found: [u32]) -> Bool {
  @size <= found.size
    and (every k in 0..@size { other.could_partner(@hashes[k], found[k]) })
    and every k in 0..@size, j in 0..other.size { @hashes[k] != other.hashes[j] or found[k] != gap }
}

// Gives each entry a partner: the source of the first entry in `other` that has its hash, or else a
// gap. It moves through both lineups a row at a time, and calls `meanwhile` at each step.
pub simd fn Lineup.find_partners(self, other: Lineup, edit found: List<u32>, meanwhile: fn()) {
  require @is_ended() and other.is_ended()
  spec conditions_hold = @is_in_order()
    and other.is_in_order()
    and every j in 0..other.size { other.sources[j] < gap }
  claim found.size == @size + 2 * lanes
  claim every k in @size..@size + lanes { found[k] == gap }
  claim if conditions_hold { @has_partners(other, found) }

  found.clear()
  found.grow_to(@size + 2 * lanes, gap)
  edit partners = found[..@size + lanes - 1]
  hashes = @hashes[..partners.size]
  others = other.hashes[..other.size + lanes - 1]
  sources = other.sources[..others.size]
  var i: Size = 0, j: Size = 0
  while i + lanes <= hashes.size and j + lanes <= others.size {
    invariant if conditions_hold {
      every k in 0..@size { other.could_partner(@hashes[k], partners[k]) }
    }

    invariant if conditions_hold {
      every k in 0..@size, at in 0..other.size {
        if (k < i or at < j) and @hashes[k] == other.hashes[at] { partners[k] != gap }
      }
    }

    meanwhile()
    row = load(hashes, i)
    facing = load(others, j)
    place = places_in(row, facing)

    // Sources rise with hashes, so the lowest is the first.
    source_row = load(sources, j)
    var best = load(partners, i)
    for k in 0..lanes {
      at = Int(place[k] % lanes)
      best[k] = min(best[k], source_row[at] | if facing[at] == row[k] { 0 } else { gap })
    }

    store(edit partners, i, k => best[k])
    step = Int(hashes[i + lanes - 1] <= others[j + lanes - 1]) * lanes
    i += step
    j += lanes - step
  }

  // The gaps that end the two lineups have found each other.
  store(edit found, @size, _ => gap)
}

// Those of the first `end` entries that have no partner, with an offset added to their sources.
pub spec fn Lineup.unpartnered(self, found: [u32], offset: u32, end: Int) -> [Lined] {
  decreases max(end, 0)

  if end <= 0 { return [] }
  if not @is_alone(found, end - 1) { return @unpartnered(found, offset, end - 1) }
  @unpartnered(found, offset, end - 1)
    + [Lined { hash: @hashes[end - 1], source: @sources[end - 1] +% offset }]
}

pub spec fn Lineup.is_alone(self, found: [u32], k: Int) -> Bool {
  0 <= k < @size and found.get(k) == gap
}

// Takes out the entries that have a partner, and adds an offset to the sources of the rest.
pub simd fn Lineup.keep_unpartnered(edit self, found: [u32], source_offset: u32) {
  require @is_ended() and @size + lanes <= found.size
  spec wanted = (old self).unpartnered(found, source_offset, old @size)
  claim if (old self).is_in_order() { @is_in_order() and @lined() == wanted }

  edit hashes = @hashes[..@size + lanes - 1]
  edit sources = @sources[..hashes.size]
  partners = found[..hashes.size]
  var size: Size = 0, at: Size = 0
  while at + lanes <= hashes.size {
    invariant size <= at <= hashes.size
    invariant every k in at..hashes.size {
      hashes[k] == (old @hashes)[k] and sources[k] == (old @sources)[k]
    }

    invariant if (old self).is_in_order() {
      size == (old self).unpartnered(found, source_offset, at).size and every k in 0..size {
        wanted.get(k) == Lined { hash: hashes[k], source: sources[k] }
      }
    }

    row = load(hashes, at)
    source_row = load(sources, at)
    partner_row = load(partners, at)
    kept = lanes_where(k => (partner_row[k] == gap) & (row[k] != gap))
    proof if (old self).is_in_order() { row_is_kept(old self, found, source_offset, at, kept) }
    order = load(lanes_in[Int(kept)], 0)
    store(edit hashes, size, k => row[Int(order[k] % lanes)])
    store(edit sources, size, k => source_row[Int(order[k] % lanes)] +% source_offset)
    size += kept.count_ones()
    at += lanes
  }

  proof if (old self).is_in_order() {
    unpartnered_is_in_order(old self, found, source_offset, old @size)
  }

  @end_at(size)
}
