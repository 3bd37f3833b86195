// Vector code that lines up the entries from a stretch of slots, with no gaps between them.
//
// Whether a slot is a gap can't be predicted, and nor can which of two hashes is lower. So this
// works on rows of eight hashes at a time, and doesn't branch on any of them.

// A gap is marked by a number that's above every hash, so a search stops there with no second test.
pub const gap: u32 = 0xffff_ffff

pub const lanes = 8

type Row = [u32; lanes]

// For each set of lanes, lists those that are in it.
const lanes_in: [Row; 1 << lanes] = list_lanes()

fn list_lanes() -> [Row; 1 << lanes] {
  var rows = [[u32(0); lanes]; 1 << lanes]
  for set in 0..1 << lanes {
    var size = 0
    for lane in 0..lanes {
      if (set >> lane) & 1 == 0 { continue }
      rows[set][size] = u32(lane)
      size += 1
    }
  }

  rows
}

inline fn lanes_where(holds: fn(Int) -> Bool) -> u32 {
  var set: u32 = 0
  for k in 0..lanes {
    set |= if holds(k) { u32(1) << k } else { 0 }
  }

  set
}

inline fn load(items: [u32], at: Size) -> Row {
  require at + lanes <= items.size

  var row = [u32(0); lanes]
  for k in 0..lanes { row[k] = items[at + k] }
  row
}

inline fn store(edit items: [u32], at: Size, item_for: fn(Int) -> u32) {
  require at + lanes <= items.size

  for k in 0..lanes { items[at + k] = item_for(k) }
}

// Returns a bit for each hash in a row, which is set if it's below `limit`.
pub inline fn lanes_below(hashes: [u32], at: Size, limit: u32) -> u32 {
  row = load(hashes, at)
  lanes_where(k => row[k] < limit)
}

inline fn reversed(row: Row) -> Row {
  var back = [u32(0); lanes]
  for k in 0..lanes { back[k] = row[lanes - 1 - k] }
  back
}

// The first `size` hashes are in order, and a row of gaps follows them. Each one's source says
// where its cell is. A lineup is used again for each stretch, so its lists are often longer.
pub type Lineup {
  pub readonly hashes: List<u32> = [],
  pub readonly sources: List<u32> = [],
  pub readonly size: Size = 0,
} where hashes.size == sources.size

pub fn Lineup.new() -> Lineup { Lineup {} }

inline fn Lineup.make_room(edit self, entries: Size) {
  if @hashes.size >= entries + 2 * lanes { return }
  size = entries + entries / 4 + 2 * lanes
  self = Lineup { hashes: List.filled(size, 0), sources: List.filled(size, 0) }
}

inline fn Lineup.end_at(edit self, size: Size) {
  store(edit @hashes, size, _ => gap)
  @size = size
}

// Lines up the hashes that are below `limit`. Their sources count the slots from `first_source`.
// It only reads whole rows, so the slots have to go on for a row past the last that's wanted.
pub simd fn Lineup.gather(edit self, slots: [u32], limit: u32, first_source: u32) {
  @make_room(slots.size)
  edit hashes = @hashes[..slots.size]
  edit sources = @sources[..slots.size]
  var size: Size = 0, at: Size = 0, source = first_source
  while at + lanes <= slots.size {
    invariant size <= at

    row = load(slots, at)
    kept = lanes_where(k => row[k] < limit)
    order = load(lanes_in[Int(kept)], 0)
    store(edit hashes, size, k => row[Int(order[k] % lanes)])
    store(edit sources, size, k => source +% order[k])
    size += kept.count_ones()
    source += lanes
    at += lanes
  }

  @end_at(size)
}

// One level of a sorting network. Each lane is compared with the one that's `distance` away.
inline fn exchange<distance>(edit hashes: Row, edit sources: Row) {
  var facing = [u32(0); lanes], facing_sources = [u32(0); lanes], sorted = [u32(0); lanes]
  for k in 0..lanes { facing[k] = hashes[k ^ distance] }
  for k in 0..lanes { facing_sources[k] = sources[k ^ distance] }
  for k in 0..lanes {
    sorted[k] = if k & distance == 0 {
      min(hashes[k], facing[k])
    } else {
      max(hashes[k], facing[k])
    }
  }

  for k in 0..lanes {
    sources[k] = if sorted[k] == hashes[k] { sources[k] } else { facing_sources[k] }
  }

  hashes = sorted
}

// Lines up the entries of two lineups together. Equal hashes end up in no particular order.
pub simd fn Lineup.merge(edit self, left: Lineup, right: Lineup) {
  size = left.size + right.size
  @make_room(size)
  edit merged_hashes = @hashes[..size + lanes]
  edit merged_sources = @sources[..size + lanes]
  lefts = left.hashes[..]
  rights = right.hashes[..]
  left_sources = left.sources[..lefts.size]
  right_sources = right.sources[..rights.size]
  var i: Size = 0, at: Size = 0
  while at < size {
    j = at - i

    // With one row reversed, the lower of each pair are the lowest of all sixteen. They rise and
    // then fall, so three levels are enough to sort them.
    left_row = load(lefts, i)
    left_source_row = load(left_sources, i)
    right_row = reversed(load(rights, j))
    right_source_row = reversed(load(right_sources, j))
    var hashes = [u32(0); lanes], sources = [u32(0); lanes]
    for k in 0..lanes { hashes[k] = min(left_row[k], right_row[k]) }
    for k in 0..lanes {
      sources[k] = if hashes[k] == left_row[k] { left_source_row[k] } else { right_source_row[k] }
    }

    i += lanes_where(k => hashes[k] == left_row[k]).count_ones()
    exchange<4>(edit hashes, edit sources)
    exchange<2>(edit hashes, edit sources)
    exchange<1>(edit hashes, edit sources)
    store(edit merged_hashes, at, k => hashes[k])
    store(edit merged_sources, at, k => sources[k])
    at += lanes
  }

  @end_at(size)
}

// Lists the entries whose hash is the same as the next one's, and returns how many there are.
pub simd fn Lineup.find_ties(self, edit ties: List<u32>) -> Size {
  ties.grow_to(@hashes.size, 0)
  size = @size
  hashes = @hashes[..size + lanes + 1]
  edit found = ties[..size + lanes]
  var count: Size = 0, at: Size = 0
  while at < size {
    invariant count <= at

    row = load(hashes, at)
    next = load(hashes, at + 1)
    tied = lanes_where(k => (row[k] == next[k]) & (row[k] != gap))
    order = load(lanes_in[Int(tied)], 0)
    first = u32(at)
    store(edit found, count, k => first +% order[k])
    count += tied.count_ones()
    at += lanes
  }

  count
}

// Two neighbors turn out to be one entry, whose cell is at `source`. This leaves a gap.
pub inline fn Lineup.join(edit self, at: Int, other_at: Int, source: u32) {
  @sources[at] = source
  @hashes[other_at] = gap
}

// Closes the gaps that `join` has left.
pub simd fn Lineup.close_up(edit self) {
  end = @size
  edit hashes = @hashes[..end + lanes]
  edit sources = @sources[..end + lanes]
  var size: Size = 0, at: Size = 0
  while at < end {
    invariant size <= at

    row = load(hashes, at)
    source_row = load(sources, at)
    kept = lanes_where(k => row[k] != gap)
    order = load(lanes_in[Int(kept)], 0)
    store(edit hashes, size, k => row[Int(order[k] % lanes)])
    store(edit sources, size, k => source_row[Int(order[k] % lanes)])
    size += kept.count_ones()
    at += lanes
  }

  @end_at(size)
}
