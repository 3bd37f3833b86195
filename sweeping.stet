// Goes through two stores together from front to back, a stretch of hashes at a time, and finds the
// keys that they share. Each job is a short loop of its own, which keeps its values in registers.
part proofs/sweeping

import ./cells { Cell, Extra }
import ./counts { Count, Rule, Way }
import ./keys { Form }
import ./lineups
import ./lineups { Lined, Lineup, gap, lanes, rank }
import ./model { Held }
import ./slots { Stretch, Table, Width, stretch_is_lined_up, stretch_width }
import ./storing
import ./storing { Store }

// Sources count the slots from the start of their own side's stretch.
pub type Sweep {
  width: Width,
  pub readonly own: Stretch = Stretch {},
  pub readonly other: Stretch = Stretch {},
  pub readonly entries: Lineup = Lineup.new(),
  pub readonly others: Lineup = Lineup.new(),
  pub readonly partners: List<u32> = [],  // One for each of `entries`.

  // The shared keys. This lineup's sources are their places in `entries`, and in place of hashes
  // it has their partners. The two lists are often longer.
  shared: Lineup = Lineup.new(),
  own_counts: List<Count> = [],
  other_counts: List<Count> = [],
  doubts: List<u32> = [],
} where own_counts.size == doubts.size and other_counts.size == doubts.size

pub fn Sweep.new(slots: Size) -> Sweep { Sweep { width: stretch_width(slots) } }

pub inline fn Sweep.shared_size(self) -> Size { @shared.size }

// For each shared key, its place in `entries`.
pub inline fn Sweep.shared_places(self) -> [u32] { @shared.sources[..@shared.size] }

// For each shared key, its slot in the other's stretch.
pub inline fn Sweep.shared_partners(self) -> [u32] { @shared.hashes[..@shared.size] }

// Whether every shared key has room for its counts.
pub inline fn Sweep.is_counted(self) -> Bool { @shared.size <= @doubts.size }

// Replaces `made` with what `rule` makes of each shared key's own count and the other's.
pub simd fn Sweep.combine_counts<R: Rule>(self, edit made: List<Count>, rule: R) fails R.Failure {
  require @is_counted()
  claim made.size == @shared.size
  claim if succeeds { @are_combined(rule.way(), made) }
  claim if fails {
    any at in 0..@shared.size {
      rule.way().exact(@own_counts[at], @other_counts[at]) >= 1 << 63
    }
  }

  made.clear()
  made.grow_to(@shared.size, 0)
  own = @own_counts[..made.size]
  other = @other_counts[..made.size]
  for at in 0..made.size { made[at] = rule.apply(own[at], other[at]) }
}

pub spec fn Sweep.are_combined(self, way: Way, made: [Count]) -> Bool {
  @is_counted()
    and made.size == @shared.size
    and every at in 0..made.size { made[at] == way.exact(@own_counts[at], @other_counts[at]) }
}

pub inline fn Sweep.own_counts(self) -> [Count] {
  require @is_counted()

  @own_counts[..@shared.size]
}

pub inline fn Sweep.other_counts(self) -> [Count] {
  require @is_counted()

  @other_counts[..@shared.size]
}

// Whether the sweep has passed the same hashes in two valid stores.
pub spec fn Sweep.is_on<K: Equal + Copy, F: Form<K>>(
  self,
  own: Store<K, F>,
  other: Store<K, F>,
) -> Bool {
  own.is_valid()
    and other.is_valid()
    and @own.limit == @other.limit
    and own.slots.is_cut(@own)
    and other.slots.is_cut(@other)
}

// Whether both stretches are lined up, and no hash is in one of them but outside the other.
pub spec fn Sweep.is_lined_up<K: Equal + Copy, F: Form<K>>(
  self,
  own: Store<K, F>,
  other: Store<K, F>,
) -> Bool {
  @is_on(own, other)
    and own.slots.is_lined_up(@entries, @own)
    and other.slots.is_lined_up(@others, @other)
    and every at in 0..own.slots.hashes.size, other_at in 0..other.slots.hashes.size {
      if own.slots.hashes[at] == other.slots.hashes[other_at] and own.slots.hashes[at] != gap {
        (@own.start <= at < @own.end) == (@other.start <= other_at < @other.end)
      }
    }
}

// The slot of one of `entries`.
pub spec fn Sweep.slot(self, place: Int) -> Int {
  @own.start + (@entries.sources.get(place) else 0)
}

// Whether an entry's partner has its key, or is a gap because the other store doesn't.
pub spec fn Sweep.is_partnered<K: Equal + Copy, F: Form<K>>(
  self,
  own: Store<K, F>,
  other: Store<K, F>,
  place: Int,
) -> Bool {
  name = own.name_at(@slot(place))
  partner = @partners.get(place) else gap
  at = @other.start + partner
  if partner == gap {
    other.count_of(name) == 0
  } else {
    at < @other.end and other.slots.has_entry_at(at) and identical(other.name_at(at), name)
  }
}

// How many of the entries before this place have a partner.
pub spec fn Sweep.shared_before(self, place: Int) -> Int { rank(@partner_rows(), gap, place) }

spec fn Sweep.partner_rows(self) -> [u32] {
  @partners[..min(@entries.size + lanes, @partners.size)]
}

// Whether `shared` lists just the entries that have a partner.
pub spec fn Sweep.is_shared_listed(self) -> Bool {
  @entries.size + lanes <= @partners.size
    and (every k in @entries.size..@entries.size + lanes { @partners[k] == gap })
    and @shared.is_filter_of(@partner_rows(), gap, @entries.size)
}

// Whether the sweep has found just the keys that this stretch shares, with both of their counts.
pub spec fn Sweep.is_matched<K: Equal + Copy, F: Form<K>>(
  self,
  own: Store<K, F>,
  other: Store<K, F>,
) -> Bool {
  @is_lined_up(own, other)
    and @is_shared_listed()
    and @is_counted()
    and (every place in 0..@entries.size { @is_partnered(own, other, place) })
    and every at in 0..@shared.size {
      @own_counts[at] == own.slots.held(@slot(@shared.sources[at])).content.count
        and @other_counts[at] == other.slots.held(@other.start + @shared.hashes[at]).content.count
    }
}

// The entries in this side's stretch.
pub spec fn Sweep.stretch<K: Equal + Copy, F: Form<K>>(self, own: Store<K, F>) -> [Held] {
  own.slots.slots().between(@own.start, @own.end)
}

// Whether a whole row can be read from the end of each stretch.
pub inline fn Sweep.is_inside<X: Extra>(self, own: Table<X>, other: Table<X>) -> Bool {
  @own.end + lanes <= own.hashes.size and @other.end + lanes <= other.hashes.size
}

// Moves on to the next stretch of both stores, or returns false at their end.
pub fn Sweep.advance<K: Equal + Copy, F: Form<K>>(
  edit self,
  own: Store<K, F>,
  other: Store<K, F>,
) -> Bool {
  require @is_inside(own.slots, other.slots)
  claim if result { @is_inside(own.slots, other.slots) }
  claim if result { @own.limit > old @own.limit }
  claim if result { @is_counted() and @entries.is_ended() }
  claim if result { @entries.size + lanes <= @partners.size }
  claim if (old self).is_on(own, other) {
    if result {
      @own.start == old @own.end and @other.start == old @other.end and @is_matched(own, other)
    } else {
      old @own.limit == gap
    }
  }

  @own = own.slots.stretch_after(@own, @width) else return false
  @other = other.slots.stretch_after(@other, @width) else return false
  @entries.gather(own.slots.rows_of(@own), @own.limit, 0)
  @others.gather(other.slots.rows_of(@other), @other.limit, 0)
  proof if (old self).is_on(own, other) { stretch_is_lined_up(own.slots, @entries, @own) }

  @pair_up(own, other)
  true
}

// Finds the keys that the two lineups share.
inline fn Sweep.pair_up<K: Equal + Copy, F: Form<K>>(
  edit self,
  own: Store<K, F>,
  other: Store<K, F>,
) {
  require @entries.is_ended() and @others.is_ended()
  require @own.end <= own.slots.hashes.size and @other.end <= other.slots.hashes.size
  claim @is_still_at(old self)
  claim @is_counted() and @entries.size + lanes <= @partners.size
  claim if (old self).is_lined_up(own, other) { @is_matched(own, other) }

  @find_partners(own.slots, other.slots)
  @list_shared()
  doubt_count =
    @read_counts<K, F>(own.slots.cells.items[@own.start..], other.slots.cells.items[@other.start..])
  proof if (old self).is_lined_up(own, other) {
    only_doubts_are_left(self, own, other, doubt_count)
  }

  if doubt_count > 0 or not (own.slots.cells.is_narrow() and other.slots.cells.is_narrow()) {
    @settle(doubt_count, own, other)
  }
}

// Whether the stretches and their lineups are as they were.
spec fn Sweep.is_still_at(self, earlier: Sweep) -> Bool {
  @own == earlier.own
    and @other == earlier.other
    and @entries == earlier.entries
    and @others == earlier.others
}

inline fn Sweep.list_shared(edit self) {
  require @entries.size + lanes <= @partners.size
  claim identical(self, Sweep { ..old self, shared: @shared })
  claim if every k in @entries.size..@entries.size + lanes { @partners[k] == gap } {
    @is_shared_listed()
  }

  @shared.gather(@partners[..@entries.size + lanes], gap, 0)
}

// Memory is slow to arrive, so this asks for the next stretch bit by bit as it goes. The positions
// count sixteenths of a slot.
fn Sweep.find_partners<F: Extra>(edit self, own: Table<F>, other: Table<F>) {
  require @entries.is_ended() and @others.is_ended()
  claim identical(self, Sweep { ..old self, partners: @partners })
  claim @partners.size == @entries.size + 2 * lanes
  claim every k in @entries.size..@entries.size + lanes { @partners[k] == gap }
  claim if own.is_lined_up(@entries, @own) and other.is_lined_up(@others, @other) {
    @entries.has_partners(@others, @partners)
  }

  steps = (@entries.size + @others.size) / lanes + 1
  own_step = 16 * @own.size() / steps
  other_step = 16 * @other.size() / steps
  var own_ahead = 16 * @own.end, other_ahead = 16 * @other.end
  @entries.find_partners(@others, edit @partners, () => {
    own.prefetch_row(own_ahead >> 4)
    other.prefetch_row(other_ahead >> 4)
    own_ahead += own_step
    other_ahead += other_step
  })
}

spec fn Sweep.are_doubts(self, count: Int) -> Bool {
  0 <= count <= @doubts.size
    and (every d in 0..count { @doubts[d] < @shared.size })
    and every d in 0..count, earlier in 0..d { @doubts[earlier] < @doubts[d] }
}

// Whether a shared key's low counts have been read, and it's in doubt unless its cells settle it.
spec fn Sweep.is_read<K, F: Form<K>>(
  self,
  cells: [Cell<F>],
  other_cells: [Cell<F>],
  at: Int,
  doubt_count: Int,
) -> Bool {
  if not 0 <= at < min(@shared.size, @doubts.size) or doubt_count > @doubts.size { return false }
  source = @entries.sources.get(@shared.sources[at]) else return false
  cell = cells.get(source) else return false
  other_cell = other_cells.get(@shared.hashes[at]) else return false
  @own_counts[at] == cell.low_count()
    and @other_counts[at] == other_cell.low_count()
    and (F.is_plainly_same(cell, other_cell) or any d in 0..doubt_count { @doubts[d] == at })
}

// Reads the counts that the cells hold. It lists the partners that may not have the same key, and
// returns how many there are.
simd fn Sweep.read_counts<K, F: Form<K>>(
  edit self,
  cells: [Cell<F>],
  other_cells: [Cell<F>],
) -> Size {
  claim @is_still_at(old self) and @partners == old @partners and @shared == old @shared
  claim result <= @shared.size <= @doubts.size
  claim if @is_shared_listed() {
    @are_doubts(result)
      and every at in 0..@shared.size { @is_read<K, F>(cells, other_cells, at, result) }
  }

  @own_counts.grow_to(@shared.sources.size, 0)
  @other_counts.grow_to(@shared.sources.size, 0)
  @doubts.grow_to(@shared.sources.size, 0)
  places = @shared.sources[..@shared.size]
  partners = @shared.hashes[..places.size]
  sources = @entries.sources[..]
  edit own_counts = @own_counts[..places.size]
  edit other_counts = @other_counts[..places.size]
  edit doubts = @doubts[..places.size]
  var doubt_count: Size = 0
  for at in 0..places.size {
    invariant if @shared.size <= gap {
      (every d in 0..doubt_count { doubts[d] < at })
        and (every d in 0..doubt_count, earlier in 0..d { doubts[earlier] < doubts[d] })
        and every i in 0..at { @is_read<K, F>(cells, other_cells, i, doubt_count) }
    }

    cell = cells[sources[places[at]]]
    other_cell = other_cells[partners[at]]
    own_counts[at] = cell.low_count()
    other_counts[at] = other_cell.low_count()
    doubts[doubt_count] = u32.wrap(at)
    doubt_count += Int(not F.is_plainly_same(cell, other_cell))
  }

  doubt_count
}

// Compares the keys that are in doubt. If a partner is wrong or a count is too large for its cell,
// the shared keys are listed again with care.
fn Sweep.settle<K: Equal + Copy, F: Form<K>>(
  edit self,
  doubt_count: Size,
  own: Store<K, F>,
  other: Store<K, F>,
) {
  require doubt_count <= @shared.size <= @doubts.size and @entries.size + lanes <= @partners.size
  spec conditions_hold = (old self).is_in_doubt(own, other, doubt_count)
  claim @is_still_at(old self)
  claim @is_counted() and @entries.size + lanes <= @partners.size
  claim if conditions_hold { @is_matched(own, other) }

  for doubt in @doubts[..doubt_count] {
    own.prefetch_key(@own.start + @entries.sources[@shared.sources[doubt]])
    other.prefetch_key(@other.start + @shared.hashes[doubt])
  }

  var is_right = own.slots.cells.is_narrow() and other.slots.cells.is_narrow()
  proof if conditions_hold {
    storing.slots_are_counted(own)
    storing.slots_are_counted(other)
  }

  for done, doubt in @doubts[..doubt_count] {
    invariant if is_right {
      @partners == old @partners and own.slots.cells.is_narrow() and other.slots.cells.is_narrow()
    }

    invariant if conditions_hold {
      (every k in @entries.size..@entries.size + lanes { @partners[k] == gap })
        and (every d in done..doubt_count {
          @partners[@place_of(d)] == (old @partners)[@place_of(d)]
        })
        and every k in 0..@entries.size {
          @is_partnered(own, other, k) or any d in done..doubt_count { @place_of(d) == k }
        }
    }

    place = @shared.sources[doubt]
    at = @own.start + @entries.sources[place]
    prove if conditions_hold {
      place == @place_of(done) and (old self).has_same_hash(own, other, place)
    }

    if own.is_same(at, other, @other.start + @partners[place]) {
      prove if conditions_hold { @is_partnered(own, other, place) }
      continue
    }

    // Keys that share a hash are in no order, so the right one may come later.
    (other_at, is_found) = own.search_in(other, at)
    prove if conditions_hold and is_found {
      @other.start <= other_at < @other.end and other_at - @other.start < gap
    }

    @partners[place] = if is_found { u32(other_at - @other.start) } else { gap }
    is_right = false
  }

  if is_right { return }
  @list_shared()
  for at in 0..@shared.size {
    @own_counts[at] = own.slots.cells.count(@own.start + @entries.sources[@shared.sources[at]])
    @other_counts[at] = other.slots.cells.count(@other.start + @shared.hashes[at])
  }
}

// Lines up the other's entries together with those that only this side has, whose sources come
// after all of the other's slots.
pub fn Sweep.merge_into(edit self, edit merged: Lineup) {
  require @entries.is_ended() and @entries.size + lanes <= @partners.size
  require @own.size() + @other.size() <= gap
  claim @own == old @own and @other == old @other
  claim if (old @entries).is_in_order() and (old @others).is_in_order() {
    @entries.lined() == (old self).unshared_to(old @entries.size)
      and merged.is_in_order()
      and is_permutation(merged.lined(), (old @others).lined() + @entries.lined())
  }

  @entries.keep_unpartnered(@partners, u32(@other.size()))
  merged.merge(@others, @entries)
}

// The first `end` of this side's entries, without those that the other has too.
pub spec fn Sweep.unshared_to(self, end: Int) -> [Lined] {
  @entries.unpartnered(@partners, u32.wrap(@other.size()), end)
}
