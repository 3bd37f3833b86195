// Goes through two stores together from front to back, a stretch of hashes at a time, and finds the
// keys that they share. Each job is a short loop of its own, which keeps its values in registers.
import ./cells { Cell, Extra }
import ./counts { Count }
import ./keys { Form }
import ./lineups { Lineup, gap, lanes }
import ./slots { Stretch, Table, Width, stretch_width }
import ./storing { Store }

// Sources count the slots from the start of their own side's stretch.
pub type Sweep {
  width: Width,
  pub readonly own: Stretch = Stretch {},
  pub readonly other: Stretch = Stretch {},
  pub readonly entries: Lineup = Lineup.new(),
  others: Lineup = Lineup.new(),
  partners: List<u32> = [],  // One for each of `entries`.

  // The shared keys. This lineup's sources are their places in `entries`, and in place of hashes
  // it has their partners. The two lists are often longer.
  shared: Lineup = Lineup.new(),
  own_counts: List<Count> = [],
  other_counts: List<Count> = [],
  doubts: List<u32> = [],
}

pub fn Sweep.new(slots: Size) -> Sweep { Sweep { width: stretch_width(slots) } }

pub inline fn Sweep.shared_size(self) -> Size { @shared.size }

// For each shared key, its place in `entries`.
pub inline fn Sweep.shared_places(self) -> [u32] { @shared.sources[..@shared.size] }

// For each shared key, its slot in the other's stretch.
pub inline fn Sweep.shared_partners(self) -> [u32] { @shared.hashes[..@shared.size] }

// Replaces `made` with what `rule` makes of each shared key's own count and the other's.
pub simd fn Sweep.recount<E>(self, edit made: List<Count>, rule: fn(Count, Count) -> Count fails E)
    fails E {
  made.clear()
  made.grow_to(@shared.size, 0)
  own = @own_counts[..made.size]
  other = @other_counts[..made.size]
  for at in 0..made.size { made[at] = rule(own[at], other[at]) }
}

pub inline fn Sweep.own_counts(self) -> [Count] { @own_counts[..@shared.size] }

pub inline fn Sweep.other_counts(self) -> [Count] { @other_counts[..@shared.size] }

// Moves on to the next stretch of both stores, or returns false at their end.
pub fn Sweep.advance<K: Equal + Copy, F: Form<K>>(
  edit self,
  own: Store<K, F>,
  other: Store<K, F>,
) -> Bool {
  @own = own.slots.stretch_after(@own, @width) else return false
  @other = other.slots.stretch_after(@other, @width) else return false
  @entries.gather(own.slots.rows_of(@own), @own.limit, 0)
  @others.gather(other.slots.rows_of(@other), @other.limit, 0)
  @find_partners(own.slots, other.slots)
  @shared.gather(@partners[..@entries.size + lanes], gap, 0)
  doubt_count =
    @read_counts<K, F>(own.slots.cells.items[@own.start..], other.slots.cells.items[@other.start..])
  if doubt_count > 0 or not (own.slots.cells.is_narrow() and other.slots.cells.is_narrow()) {
    @settle(doubt_count, own, other)
  }

  true
}

// Memory is slow to arrive, so this asks for the next stretch bit by bit as it goes. The positions
// count sixteenths of a slot.
fn Sweep.find_partners<F: Extra>(edit self, own: Table<F>, other: Table<F>) {
  steps = (@entries.size + @others.size) / lanes + 1
  own_step = 16 * @own.size() / steps
  other_step = 16 * @other.size() / steps
  var own_ahead = 16 * @own.end, other_ahead = 16 * @other.end
  @entries.find_partners(@others, edit @partners, () => {
    own.prefetch_row(own_ahead >> 4)
    other.prefetch_row(other_ahead >> 4)
    own_ahead += own_step
    other_ahead += other_step
  })
}

// Reads the counts that the cells hold. It lists the partners that may not have the same key, and
// returns how many there are.
simd fn Sweep.read_counts<K, F: Form<K>>(
  edit self,
  cells: [Cell<F>],
  other_cells: [Cell<F>],
) -> Size {
  @own_counts.grow_to(@shared.sources.size, 0)
  @other_counts.grow_to(@shared.sources.size, 0)
  @doubts.grow_to(@shared.sources.size, 0)
  places = @shared.sources[..@shared.size]
  partners = @shared.hashes[..places.size]
  sources = @entries.sources[..]
  edit own_counts = @own_counts[..places.size]
  edit other_counts = @other_counts[..places.size]
  edit doubts = @doubts[..places.size]
  var doubt_count: Size = 0
  for at in 0..places.size {
    cell = cells[sources[places[at]]]
    other_cell = other_cells[partners[at]]
    own_counts[at] = cell.low_count()
    other_counts[at] = other_cell.low_count()
    doubts[doubt_count] = u32.wrap(at)
    doubt_count += Int(not F.is_plainly_same(cell, other_cell))
  }

  doubt_count
}

// Compares the keys that are in doubt. If a partner is wrong or a count is too large for its cell,
// the shared keys are listed again with care.
fn Sweep.settle<K: Equal + Copy, F: Form<K>>(
  edit self,
  doubt_count: Size,
  own: Store<K, F>,
  other: Store<K, F>,
) {
  for doubt in @doubts[..doubt_count] {
    own.prefetch_key(@own.start + @entries.sources[@shared.sources[doubt]])
    other.prefetch_key(@other.start + @shared.hashes[doubt])
  }

  var is_right = own.slots.cells.is_narrow() and other.slots.cells.is_narrow()
  for doubt in @doubts[..doubt_count] {
    place = @shared.sources[doubt]
    at = @own.start + @entries.sources[place]
    if own.is_same(at, other, @other.start + @partners[place]) { continue }

    // Keys that share a hash are in no order, so the right one may come later.
    (other_at, is_found) = own.search_in(other, at)
    @partners[place] = if is_found { u32(other_at - @other.start) } else { gap }
    is_right = false
  }

  if is_right { return }
  @shared.gather(@partners[..@entries.size + lanes], gap, 0)
  for at in 0..@shared.size {
    @own_counts[at] = own.slots.cells.count(@own.start + @entries.sources[@shared.sources[at]])
    @other_counts[at] = other.slots.cells.count(@other.start + @shared.hashes[at])
  }
}

// Lines up the other's entries together with those that only this side has, whose sources come
// after all of the other's slots.
pub fn Sweep.merge_into(edit self, edit merged: Lineup) {
  @entries.keep_unpartnered(@partners, u32(@other.size()))
  merged.merge(@others, @entries)
}
