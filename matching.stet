// Operations that look for each of one store's keys in another, and need none of the other's own.
part proofs/matching

import ./cells { Cell, Cells, Extra, last_count }
import ./counts
import ./counts { Count, Difference, Intersection, Rule, Way }
import ./keys { Form }
import ./lineups { lanes }
import ./model
import ./model { Held, Slots, total_of }
import ./naming
import ./naming { Name, copies_in, count_in }
import ./slots { Table, all_are_sorted, gap, handful, is_sorted }
import ./storing
import ./storing { Store, overflows }
import ./sweeping { Sweep, shared_are_counted }
import ./walking { Walk }

// A table is far smaller than one that has over this many times its entries. From about there, a
// search for each key is clearly quicker than a sweep.
const far_smaller = 4

// For a handful of entries, probing is also quicker than setting up a sweep.
inline fn is_worth_probing<K: Equal + Copy, F: Form<K>>(
  source: Store<K, F>,
  other: Store<K, F>,
) -> Bool {
  far_smaller * source.slots.size < other.slots.size
    or source.slots.size + other.slots.size <= handful
}

// No function here that sweeps is ever given a far smaller bag. The rule is written out, so that it
// doesn't change along with `far_smaller`. Claims have to allow for keys whose `==` compares bags,
// which is why they all name `contains_by_sweeping`.
spec fn is_far_smaller(size: Int, other_size: Int) -> Bool { 4 * size < other_size }

// Probing goes through all of its source, so with the two bags swapped it would be a sweep too.
spec fn may_probe(source_size: Int, other_size: Int) -> Bool {
  source_size <= other_size or source_size + other_size <= 64
}

pub fn intersection<K: Equal + Copy, F: Form<K>>(
  left: Store<K, F>,
  right: Store<K, F>,
) -> Store<K, F> {
  claim never uses Sweep.advance except [shared_by_sweeping, contains_by_sweeping]
  claim never uses combine_by_probing except [combine_only_from_smaller]
  claim if left.is_valid() and right.is_valid() { result.is_made(:intersection, left, right) }

  if left.slots.size <= right.slots.size {
    shared_part(left, right)
  } else {
    shared_part(right, left)
  }
}

// Nearly every key may be left out of a result, and a table that was sized for them all would slow
// each later sweep. So the survivors are listed first, and then laid out in a table that fits them.
// One that has been struck off the list has a gap for its hash.
type Survivors<X: Extra> { hashes: List<u32>, cells: Cells<X>, size: Size = 0, total: i128 = 0 }

fn Survivors.new(most: Size) -> Survivors<X> {
  claim result.hashes.size == 0 and result.cells.items.size == 0 and result.total == 0

  var hashes = List<u32>()
  hashes.reserve_exact(most + lanes)
  Survivors { hashes, cells: Cells.new(most) }
}

spec fn Survivors.slots(self) -> Slots<X> { Slots { hashes: @hashes, cells: @cells } }

// What's left of some entries, once each has been given its new count.
spec fn surviving<K: Equal + Copy, F: Form<K>>(
  way: Way,
  source: Store<K, F>,
  other: Store<K, F>,
  entries: [Held],
) -> [Held] {
  entries.flat_map(held => {
    count = way.exact(held.content.count, other.count_of(source.keys.name(held)))
    if count > 0 { [held.recounted(count)] } else { [] }
  })
}

inline fn Survivors.push(edit self, hash: u32, cell: Cell<X>, count: Count) {
  claim @hashes.size == old @hashes.size + 1 and @cells.items.size == old @cells.items.size + 1
  claim @total == old @total + count
  claim if @hashes.size == @cells.items.size and hash != gap {
    @slots().entries()
      == (old self).slots().entries() + [Held { hash, content: cell.holding(count) }]
  }

  @hashes.push(hash)
  @cells.push(cell, count)
  @size += 1
  @total += count
}

fn Survivors.table(take self) -> Table<X> {
  claim if model.are_sorted(@slots().entries())
      and model.has_no_zero(@slots().entries())
      and @total == total_of(@slots().entries()) {
    result.is_valid() and result.entries() == @slots().entries()
  }

  spec listed = @slots()
  @hashes.grow_by(lanes, gap)
  proof {
    model.moved(listed, @slots(), 0, listed.hashes.size, 0)
    model.ends_by(@slots(), listed.hashes.size)
    if model.are_sorted(listed.entries()) { hashes_are_sorted(@slots()) }
  }

  Table.laid_out(@hashes, @cells, @size, @total)
}

// Guards the rule that a far larger bag is never gone through (rule 6 in NOTES.md). Intersections
// and differences may only probe by this call, whose caller has to prove that `source` is the
// smaller bag. Filling an order needs no such proof, since it goes through the order at any size.
inline fn combine_only_from_smaller<K: Equal + Copy, F: Form<K>, R: Rule>(
  source: Store<K, F>,
  other: Store<K, F>,
  rule: R,
) -> Store<K, F> fails R.Failure {
  from source
  proved require may_probe(source.slots.size, other.slots.size)

  combine_by_probing(source, other, rule)
}

// Goes straight to each of `source`'s keys in `other`, and keeps the count that `rule` makes of the
// two unless it's zero. The result has `source`'s own keys.
pub simd fn combine_by_probing<K: Equal + Copy, F: Form<K>, R: Rule>(
  source: Store<K, F>,
  other: Store<K, F>,
  rule: R,
) -> Store<K, F> fails R.Failure {
  from source
  spec conditions_hold = source.is_valid() and other.is_valid() and rule.way().adds_no_key()
  claim if conditions_hold and succeeds { result.is_made(rule.way(), source, other) }
  claim if conditions_hold and fails { overflows(rule.way(), source, other) }

  var kept = Survivors<F>.new(source.slots.size), walk = Walk.new()
  spec var passed = 0
  proof if conditions_hold { storing.slots_are_counted(source) }
  while source.probe(other, edit walk) is some((at, other_at, is_found)) {
    decreases walk.steps_left(source.slots)
    invariant kept.hashes.size == kept.cells.items.size
        and kept.total == total_of(kept.slots().entries())
      or not conditions_hold
    invariant if conditions_hold {
      walk.is_on(source.slots.hashes)
        and passed == walk.passed
        and kept.slots().entries()
          == surviving(rule.way(), source, other, source.slots.slots().between(0, passed))
    }

    count = rule.apply(
      source.slots.cells.count(at),
      if is_found { other.slots.cells.count(other_at) } else { 0 },
    )
    if count > 0 {
      kept.push(source.slots.hashes[at], source.slots.cells.items[at], count)
    }

    proof if conditions_hold { model.skips_to(source.slots.slots(), passed, at) }
    spec passed = at + 1
  }

  proof if conditions_hold {
    model.ends_by(source.slots.slots(), passed)
    survivors_are_right(rule.way(), source, other)
  }

  // An order may hold on to a long key that it no longer has, and filling it mustn't copy that.
  if source.keys.has_unused(source.slots.size) { return source.packed_part(kept.table()) }
  source.part(kept.table())
}

fn shared_part<K: Equal + Copy, F: Form<K>>(
  smaller: Store<K, F>,
  larger: Store<K, F>,
) -> Store<K, F> {
  proved require smaller.slots.size <= larger.slots.size
  claim if smaller.is_valid() and larger.is_valid() {
    result.is_made(:intersection, smaller, larger)
  }

  if is_worth_probing(smaller, larger) {
    combine_only_from_smaller(smaller, larger, Intersection {})
  } else {
    shared_by_sweeping(smaller, larger)
  }
}

fn shared_by_sweeping<K: Equal + Copy, F: Form<K>>(
  smaller: Store<K, F>,
  larger: Store<K, F>,
) -> Store<K, F> {
  proved require not is_far_smaller(smaller.slots.size, larger.slots.size)
  proved require not is_far_smaller(larger.slots.size, smaller.slots.size)
  spec conditions_hold = smaller.is_valid() and larger.is_valid()
  claim if conditions_hold { result.is_made(:intersection, smaller, larger) }

  var kept = Survivors<F>.new(smaller.slots.size), lowest = List<Count>(), sources = List<u32>()
  var both = Sweep.new(smaller.slots.hashes.size + larger.slots.hashes.size)
  spec var passed = 0
  while both.advance(smaller, larger) {
    decreases gap - both.own.limit
    invariant both.is_inside(smaller.slots, larger.slots)
    invariant kept.hashes.size == kept.cells.items.size
    invariant if conditions_hold {
      both.is_on(smaller, larger)
        and passed == both.own.end
        and kept.total == total_of(kept.slots().entries())
        and kept.slots().entries()
          == surviving(:intersection, smaller, larger, smaller.slots.slots().between(0, passed))
    }

    spec before = kept.slots()
    both.combine_counts(edit lowest, Intersection {})
    pick(edit kept.hashes, both.entries.hashes, both.shared_places())
    sources.clear()
    pick(edit sources, both.entries.sources, both.shared_places())
    kept.cells.extend_recounted(smaller.slots.cells.items[both.own.start..], sources, lowest)
    kept.size += lowest.size
    kept.total += counts.total(lowest)
    proof if conditions_hold {
      shared_survive(both, smaller, larger, lowest, before, kept.slots())
      model.split(smaller.slots.slots(), 0, passed, both.own.end)
    }

    spec passed = both.own.end
  }

  proof if conditions_hold {
    model.ends_by(smaller.slots.slots(), passed)
    survivors_are_right(:intersection, smaller, larger)
  }

  smaller.part(kept.table())
}

simd fn pick(edit picked: List<u32>, items: [u32], places: [u32]) {
  claim picked.size == old picked.size + places.size and picked[..old picked.size] == old picked
  claim every k, place in places { items.get(place) == picked[old picked.size + k] }

  for place in places { picked.push(items[place]) }
}

pub fn difference<K: Equal + Copy, F: Form<K>>(
  left: Store<K, F>,
  right: Store<K, F>,
) -> Store<K, F> {
  claim never uses Sweep.advance except [difference_by_sweeping, contains_by_sweeping]
  claim never uses combine_by_probing except [combine_only_from_smaller]
  claim if left.is_valid() and right.is_valid() { result.is_made(:difference, left, right) }

  if is_worth_probing(left, right) {
    combine_only_from_smaller(left, right, Difference {})
  } else {
    difference_by_sweeping(left, right)
  }
}

fn difference_by_sweeping<K: Equal + Copy, F: Form<K>>(
  left: Store<K, F>,
  right: Store<K, F>,
) -> Store<K, F> {
  proved require not is_far_smaller(left.slots.size, right.slots.size)
  spec conditions_hold = left.is_valid() and right.is_valid()
  claim if conditions_hold { result.is_made(:difference, left, right) }

  var kept = Survivors<F> {
    ..Survivors<F>.new(left.slots.size),
    size: left.slots.size,
    total: left.slots.total,
  }

  var both = Sweep.new(left.slots.hashes.size + right.slots.hashes.size), rest = List<Count>()
  spec var passed = 0
  while both.advance(left, right) {
    spec swept = left.slots.slots().between(0, passed)

    decreases gap - both.own.limit
    invariant both.is_inside(left.slots, right.slots)
    invariant kept.hashes.size == kept.cells.items.size
    invariant if conditions_hold {
      both.is_on(left, right)
        and passed == both.own.end
        and kept.total - total_of(kept.slots().entries()) == left.slots.total - total_of(swept)
        and kept.slots().entries() == surviving(:difference, left, right, swept)
    }

    spec before = kept.slots()
    first = kept.hashes.size
    kept.hashes.extend(both.entries.hashes[..both.entries.size])
    kept.cells.extend_by_sources(
      left.slots.cells,
      both.own.start,
      both.entries.sources[..both.entries.size],
    )
    both.combine_counts(edit rest, Difference {})
    kept.cells.set_counts(first, both.shared_places(), rest)
    kept.size -= strike_zeros(edit kept.hashes[first..], both.shared_places(), rest)
    kept.total += counts.total(rest) - counts.total(both.own_counts())
    proof if conditions_hold {
      rest_survive(both, left, right, rest, before, kept.slots())
      model.split(left.slots.slots(), 0, passed, both.own.end)
    }

    spec passed = both.own.end
  }

  proof if conditions_hold {
    model.ends_by(left.slots.slots(), passed)
    survivors_are_right(:difference, left, right)
  }

  left.part(kept.table())
}

// Returns how many were struck off.
simd fn strike_zeros(edit hashes: [u32], places: [u32], rest: [Count]) -> Size {
  require rest.size == places.size
  claim hashes.size == old hashes.size
  claim every at in 0..hashes.size {
    hashes[at]
      == if any k in 0..rest.size { places[k] == at and rest[k] == 0 } {
        gap
      } else {
        (old hashes)[at]
      }
  }

  var struck: Size = 0
  for k, count in rest {
    hashes[places[k]] |= u32(Int(count == 0)) * gap
    struck += Int(count == 0)
  }

  struck
}

// Whether `whole` has each key at least as often as `part` does.
pub fn contains<K: Equal + Copy, F: Form<K>>(whole: Store<K, F>, part: Store<K, F>) -> Bool {
  claim never uses Sweep.advance except [contains_by_sweeping]
  claim if whole.is_valid() and part.is_valid() { result == part.is_within(whole) }

  proof if whole.is_valid() and part.is_valid() { within_is_smaller(part, whole) }
  if part.slots.size > whole.slots.size or part.slots.total > whole.slots.total { return false }
  if is_worth_probing(part, whole) { return contains_by_probing(whole, part) }
  contains_by_sweeping(whole, part)
}

fn contains_by_sweeping<K: Equal + Copy, F: Form<K>>(
  whole: Store<K, F>,
  part: Store<K, F>,
) -> Bool {
  proved require not is_far_smaller(part.slots.size, whole.slots.size)
  spec conditions_hold = whole.is_valid() and part.is_valid()
  claim if conditions_hold { result == part.is_within(whole) }

  proof if conditions_hold { within_by_slots(part, whole) }
  var both = Sweep.new(part.slots.hashes.size + whole.slots.hashes.size)
  while both.advance(part, whole) {
    decreases gap - both.own.limit
    invariant both.is_inside(part.slots, whole.slots)
    invariant if conditions_hold {
      both.is_on(part, whole) and fits_between(part, whole, 0, both.own.end)
    }

    proof if conditions_hold { stretch_fits(both, part, whole) }
    if both.shared_size() < both.entries.size or exceeds(both.own_counts(), both.other_counts()) {
      return false
    }
  }

  true
}

simd fn exceeds(wanted: [Count], held: [Count]) -> Bool {
  require held.size == wanted.size
  claim result == any k in 0..wanted.size { wanted[k] > held[k] }

  var signs = 0
  for k in 0..wanted.size { signs |= held[k] - wanted[k] }

  signs < 0
}

simd fn contains_by_probing<K: Equal + Copy, F: Form<K>>(
  whole: Store<K, F>,
  part: Store<K, F>,
) -> Bool {
  proved require may_probe(part.slots.size, whole.slots.size)
  spec conditions_hold = whole.is_valid() and part.is_valid()
  claim if conditions_hold { result == part.is_within(whole) }

  proof if conditions_hold { within_by_slots(part, whole) }
  var walk = Walk.new()
  while part.probe(whole, edit walk) is some((at, whole_at, is_found)) {
    decreases walk.steps_left(part.slots)
    invariant if conditions_hold {
      walk.is_on(part.slots.hashes) and fits_between(part, whole, 0, walk.passed)
    }

    if not is_found or part.slots.cells.count(at) > whole.slots.cells.count(whole_at) {
      return false
    }
  }

  true
}

// If one contains the other and their totals agree, no count can differ.
pub fn have_same_counts<K: Equal + Copy, F: Form<K>>(
  left: Store<K, F>,
  right: Store<K, F>,
) -> Bool {
  claim if left.is_valid() and right.is_valid() {
    result == (left.is_within(right) and right.is_within(left))
  }

  proof if left.is_valid() and right.is_valid() {
    within_is_smaller(left, right)
    within_is_smaller(right, left)
  }

  left.slots.total == right.slots.total and contains(left, right)
}
