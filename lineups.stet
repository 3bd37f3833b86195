// Vector code that lines up the entries from a stretch of slots, with no gaps between them.
//
// Whether a slot is a gap can't be predicted, and nor can which of two hashes is lower. So this
// works on rows of eight hashes at a time, and doesn't branch on any of them.

// A gap is marked by a number that's above every hash, so a search stops there with no second test.
pub const gap: u32 = 0xffff_ffff

pub const lanes = 8

type Row = [u32; lanes]

// For each set of lanes, lists those that are in it.
const lanes_in: [Row; 1 << lanes] = list_lanes()

fn list_lanes() -> [Row; 1 << lanes] {
  var rows = [[u32(0); lanes]; 1 << lanes]
  for set in 0..1 << lanes {
    var size = 0
    for lane in 0..lanes {
      if (set >> lane) & 1 == 0 { continue }
      rows[set][size] = u32(lane)
      size += 1
    }
  }

  rows
}

inline fn lanes_where(holds: fn(Int) -> Bool) -> u32 {
  var set: u32 = 0
  for k in 0..lanes {
    set |= if holds(k) { u32(1) << k } else { 0 }
  }

  set
}

inline fn load(items: [u32], at: Size) -> Row {
  require at + lanes <= items.size

  var row = [u32(0); lanes]
  for k in 0..lanes { row[k] = items[at + k] }
  row
}

inline fn store(edit items: [u32], at: Size, item_for: fn(Int) -> u32) {
  require at + lanes <= items.size

  for k in 0..lanes { items[at + k] = item_for(k) }
}

// The first `size` hashes are in order, and a row of gaps follows them. Each one's source says
// where its cell is. A lineup is used again for each stretch, so its lists are often longer.
pub type Lineup {
  pub readonly hashes: List<u32> = [],
  pub readonly sources: List<u32> = [],
  pub readonly size: Size = 0,
} where hashes.size == sources.size

pub fn Lineup.new() -> Lineup { Lineup {} }

inline fn Lineup.make_room(edit self, entries: Size) {
  if @hashes.size >= entries + 2 * lanes { return }
  size = entries + entries / 4 + 2 * lanes
  self = Lineup { hashes: List.filled(size, 0), sources: List.filled(size, 0) }
}

inline fn Lineup.end_at(edit self, size: Size) {
  store(edit @hashes, size, _ => gap)
  @size = size
}

// Lines up the hashes that are below `limit`. Their sources count the slots from `first_source`.
// It only reads whole rows, so the slots have to go on for a row past the last that's wanted.
pub simd fn Lineup.gather(edit self, slots: [u32], limit: u32, first_source: u32) {
  @make_room(slots.size)
  edit hashes = @hashes[..slots.size]
  edit sources = @sources[..slots.size]
  var size: Size = 0, at: Size = 0, source = first_source
  while at + lanes <= slots.size {
    invariant size <= at

    row = load(slots, at)
    kept = lanes_where(k => row[k] < limit)
    order = load(lanes_in[Int(kept)], 0)
    store(edit hashes, size, k => row[Int(order[k] % lanes)])
    store(edit sources, size, k => source +% order[k])
    size += kept.count_ones()
    source += lanes
    at += lanes
  }

  @end_at(size)
}
