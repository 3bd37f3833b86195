// Operations that look for each of one store's keys in another, and need none of the other's own.
import ./counts
import ./counts { Count }
import ./keys { Form }
import ./slots { Change, Layout }
import ./storing { Store }
import ./sweeping { Sweep }

// A table is far smaller than one that has over this many times its entries. From about there, a
// search for each key is clearly quicker than a sweep.
const far_smaller = 4

pub fn intersection<K: Equal + Copy, F: Form<K>>(
  left: Store<K, F>,
  right: Store<K, F>,
) -> Store<K, F> {
  tested claim if 4 * min(left.slots.size, right.slots.size)
      < max(left.slots.size, right.slots.size) {
    sweep never called
  }

  if left.slots.size <= right.slots.size {
    shared_part(left, right)
  } else {
    shared_part(right, left)
  }
}

// Nearly every key may be left out, and a table that was sized for them all would slow each later
// sweep. So the shared keys are listed first, and then laid out in a table that fits them.
fn shared_part<K: Equal + Copy, F: Form<K>>(
  smaller: Store<K, F>,
  larger: Store<K, F>,
) -> Store<K, F> {
  var shared = List<Change>()
  shared.reserve_exact(smaller.slots.size)
  _ = find_shared(smaller, larger, :go_on, (at, own, other) => {
    shared.push(Change { at, count: counts.intersection(own, other) })
    true
  })

  var layout = Layout<F>.new(shared.size), total: i128 = 0
  for Change { at, count } in shared {
    layout.place(smaller.slots.hashes[at], smaller.slots.cells.items[at], count)
    total += count
  }

  smaller.part(layout.finish(total))
}

pub fn difference<K: Equal + Copy, F: Form<K>>(
  left: Store<K, F>,
  right: Store<K, F>,
) -> Store<K, F> {
  var changes = List<Change>(), size = left.slots.size, total = left.slots.total
  changes.reserve_exact(min(left.slots.size, right.slots.size))
  _ = find_shared(left, right, :go_on, (at, own, other) => {
    count = counts.difference(own, other)
    changes.push(Change { at, count })
    size -= Int(count == 0)
    total -= own - count
    true
  })

  left.part(left.slots.changed(changes, size, total))
}

// Whether `whole` has each key at least as often as `part` does.
pub fn contains<K: Equal + Copy, F: Form<K>>(whole: Store<K, F>, part: Store<K, F>) -> Bool {
  part.slots.size <= whole.slots.size
    and part.slots.total <= whole.slots.total
    and find_shared(part, whole, :stop, (_, own, other) => own <= other)
}

// If one contains the other and their totals agree, no count can differ.
pub fn have_same_counts<K: Equal + Copy, F: Form<K>>(
  left: Store<K, F>,
  right: Store<K, F>,
) -> Bool {
  left.slots.total == right.slots.total and contains(left, right)
}

// What a search does about an entry that's missing, or isn't accepted.
type OnMiss = stop | go_on

// Calls `accepts` with the slot and the two counts of each entry of `source` whose key `other` has,
// in order of hash. Returns false if it stopped.
inline fn find_shared<K: Equal + Copy, F: Form<K>>(
  source: Store<K, F>,
  other: Store<K, F>,
  on_miss: OnMiss,
  accepts: fn(Int, Count, Count) -> Bool,
) -> Bool {
  if far_smaller * source.slots.size < other.slots.size {
    probe(source, other, on_miss, accepts)
  } else {
    sweep(source, other, on_miss, accepts)
  }
}

simd fn probe<K: Equal + Copy, F: Form<K>>(
  source: Store<K, F>,
  other: Store<K, F>,
  on_miss: OnMiss,
  accepts: fn(Int, Count, Count) -> Bool,
) -> Bool {
  source.probe(other, (at, other_at, is_found) => {
    is_accepted =
      is_found and accepts(at, source.slots.cells.count(at), other.slots.cells.count(other_at))
    is_accepted or on_miss is :go_on
  })
}

// Walks through both tables together.
fn sweep<K: Equal + Copy, F: Form<K>>(
  source: Store<K, F>,
  other: Store<K, F>,
  on_miss: OnMiss,
  accepts: fn(Int, Count, Count) -> Bool,
) -> Bool {
  var both = Sweep.new(source.slots, other.slots)
  while both.advance(source.slots, other.slots) {
    start = both.left.start
    other_start = both.right.start - both.left.size()
    var accepted = 0
    both.match_up((own_source, other_source) => {
      at = start + own_source
      other_at = other_start + other_source
      if not source.is_same(at, other, other_at) { return false }
      accepted += Int(accepts(at, source.slots.cells.count(at), other.slots.cells.count(other_at)))
      true
    })

    if on_miss is :stop and accepted < both.lefts.size { return false }
  }

  true
}
