// Operations that look for each of one store's keys in another, and need none of the other's own.
import ./cells { Cells, Extra }
import ./counts
import ./counts { Count }
import ./keys { Form }
import ./lineups { lanes }
import ./slots { Table, Walk, gap, handful }
import ./storing { Store }
import ./sweeping { Sweep }

// A table is far smaller than one that has over this many times its entries. From about there, a
// search for each key is clearly quicker than a sweep.
const far_smaller = 4

// For a handful of entries, probing is also quicker than setting up a sweep.
inline fn is_worth_probing<K: Equal + Copy, F: Form<K>>(
  source: Store<K, F>,
  other: Store<K, F>,
) -> Bool {
  far_smaller * source.slots.size < other.slots.size
    or source.slots.size + other.slots.size <= handful
}

// No function here that sweeps is ever given a far smaller bag. The rule is written out, so that it
// doesn't change along with `far_smaller`. Claims have to allow for keys whose `==` compares bags,
// which is why they all name `contains_by_sweeping`.
spec fn is_far_smaller(size: Int, other_size: Int) -> Bool { 4 * size < other_size }

pub fn intersection<K: Equal + Copy, F: Form<K>>(
  left: Store<K, F>,
  right: Store<K, F>,
) -> Store<K, F> {
  claim never uses Sweep.advance except [shared_by_sweeping, contains_by_sweeping]

  if left.slots.size <= right.slots.size {
    shared_part(left, right)
  } else {
    shared_part(right, left)
  }
}

// Nearly every key may be left out of a result, and a table that was sized for them all would slow
// each later sweep. So the survivors are listed first, and then laid out in a table that fits them.
// One that has been struck off the list has a gap for its hash.
type Survivors<X: Extra> { hashes: List<u32>, cells: Cells<X>, size: Size = 0, total: i128 = 0 }

fn Survivors.new(most: Size) -> Survivors<X> {
  var hashes = List<u32>()
  hashes.reserve_exact(most + lanes)
  Survivors { hashes, cells: Cells.new(most) }
}

fn Survivors.laid_out(take self) -> Table<X> {
  @hashes.grow_by(lanes, gap)
  Table.laid_out(@hashes, @cells, @size, @total)
}

// Goes straight to each of `source`'s keys in `other`, and keeps the count that `rule` makes of the
// two unless it's zero.
simd fn recount_by_probing<K: Equal + Copy, F: Form<K>>(
  source: Store<K, F>,
  other: Store<K, F>,
  rule: fn(Count, Count) -> Count,
) -> Store<K, F> {
  var kept = Survivors<F>.new(source.slots.size), walk = Walk.new()
  while source.probe(other, edit walk) is some((at, other_at, is_found)) {
    count = rule(
      source.slots.cells.count(at),
      if is_found { other.slots.cells.count(other_at) } else { 0 },
    )
    if count > 0 {
      kept.hashes.push(source.slots.hashes[at])
      kept.cells.push(source.slots.cells.items[at], count)
      kept.size += 1
      kept.total += count
    }
  }

  source.part(kept.laid_out())
}

fn shared_part<K: Equal + Copy, F: Form<K>>(
  smaller: Store<K, F>,
  larger: Store<K, F>,
) -> Store<K, F> {
  proved require smaller.slots.size <= larger.slots.size

  if is_worth_probing(smaller, larger) {
    recount_by_probing(smaller, larger, counts.intersection)
  } else {
    shared_by_sweeping(smaller, larger)
  }
}

fn shared_by_sweeping<K: Equal + Copy, F: Form<K>>(
  smaller: Store<K, F>,
  larger: Store<K, F>,
) -> Store<K, F> {
  proved require not is_far_smaller(smaller.slots.size, larger.slots.size)
  proved require not is_far_smaller(larger.slots.size, smaller.slots.size)

  var kept = Survivors<F>.new(smaller.slots.size), lowest = List<Count>(), sources = List<u32>()
  var both = Sweep.new(smaller.slots.hashes.size + larger.slots.hashes.size)
  while both.advance(smaller, larger) {
    both.recount(edit lowest, counts.intersection)
    pick(edit kept.hashes, both.entries.hashes, both.shared_places())
    sources.clear()
    pick(edit sources, both.entries.sources, both.shared_places())
    kept.cells.extend_recounted(smaller.slots.cells.items[both.own.start..], sources, lowest)
    kept.size += lowest.size
    kept.total += counts.total(lowest)
  }

  smaller.part(kept.laid_out())
}

simd fn pick(edit picked: List<u32>, items: [u32], places: [u32]) {
  for place in places { picked.push(items[place]) }
}

pub fn difference<K: Equal + Copy, F: Form<K>>(
  left: Store<K, F>,
  right: Store<K, F>,
) -> Store<K, F> {
  claim never uses Sweep.advance except [difference_by_sweeping, contains_by_sweeping]

  if is_worth_probing(left, right) {
    recount_by_probing(left, right, counts.difference)
  } else {
    difference_by_sweeping(left, right)
  }
}

fn difference_by_sweeping<K: Equal + Copy, F: Form<K>>(
  left: Store<K, F>,
  right: Store<K, F>,
) -> Store<K, F> {
  proved require not is_far_smaller(left.slots.size, right.slots.size)

  var kept = Survivors<F> {
    ..Survivors<F>.new(left.slots.size),
    size: left.slots.size,
    total: left.slots.total,
  }

  var both = Sweep.new(left.slots.hashes.size + right.slots.hashes.size), rest = List<Count>()
  while both.advance(left, right) {
    first = kept.hashes.size
    kept.hashes.extend(both.entries.hashes[..both.entries.size])
    kept.cells.extend_by_sources(
      left.slots.cells,
      both.own.start,
      both.entries.sources[..both.entries.size],
    )
    both.recount(edit rest, counts.difference)
    kept.cells.set_counts(first, both.shared_places(), rest)
    kept.size -= strike_zeros(edit kept.hashes[first..], both.shared_places(), rest)
    kept.total += counts.total(rest) - counts.total(both.own_counts())
  }

  left.part(kept.laid_out())
}

// Returns how many were struck off.
simd fn strike_zeros(edit hashes: [u32], places: [u32], rest: [Count]) -> Size {
  require rest.size == places.size

  var struck: Size = 0
  for k, count in rest {
    hashes[places[k]] |= u32(Int(count == 0)) * gap
    struck += Int(count == 0)
  }

  struck
}

// Whether `whole` has each key at least as often as `part` does.
pub fn contains<K: Equal + Copy, F: Form<K>>(whole: Store<K, F>, part: Store<K, F>) -> Bool {
  claim never uses Sweep.advance except [contains_by_sweeping]

  if part.slots.size > whole.slots.size or part.slots.total > whole.slots.total { return false }
  if is_worth_probing(part, whole) { return contains_by_probing(whole, part) }
  contains_by_sweeping(whole, part)
}

fn contains_by_sweeping<K: Equal + Copy, F: Form<K>>(
  whole: Store<K, F>,
  part: Store<K, F>,
) -> Bool {
  proved require not is_far_smaller(part.slots.size, whole.slots.size)

  var both = Sweep.new(part.slots.hashes.size + whole.slots.hashes.size)
  while both.advance(part, whole) {
    if both.shared_size() < both.entries.size or exceeds(both.own_counts(), both.other_counts()) {
      return false
    }
  }

  true
}

simd fn exceeds(wanted: [Count], held: [Count]) -> Bool {
  require held.size == wanted.size

  var signs = 0
  for k in 0..wanted.size { signs |= held[k] - wanted[k] }
  signs < 0
}

simd fn contains_by_probing<K: Equal + Copy, F: Form<K>>(
  whole: Store<K, F>,
  part: Store<K, F>,
) -> Bool {
  var walk = Walk.new()
  while part.probe(whole, edit walk) is some((at, whole_at, is_found)) {
    if not is_found or part.slots.cells.count(at) > whole.slots.cells.count(whole_at) {
      return false
    }
  }

  true
}

// If one contains the other and their totals agree, no count can differ.
pub fn have_same_counts<K: Equal + Copy, F: Form<K>>(
  left: Store<K, F>,
  right: Store<K, F>,
) -> Bool {
  left.slots.total == right.slots.total and contains(left, right)
}
