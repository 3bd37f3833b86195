// Operations that look for each of one store's keys in another, and need none of the other's own.
import ./counts
import ./counts { Count }
import ./keys { Form }
import ./slots { Layout, gap }
import ./storing { Store }

// A table is far smaller than one that has over this many times its entries. From about there, a
// search for each key is clearly quicker than a sweep.
const far_smaller = 4

// How many slots ahead a probe asks for the memory that it will need.
const lookahead = 16

pub fn intersection<K: Equal + Copy, F: Form<K>>(
  left: Store<K, F>,
  right: Store<K, F>,
) -> Store<K, F> {
  tested claim if 4 * min(left.slots.size, right.slots.size)
      < max(left.slots.size, right.slots.size) {
    sweep never called
  }

  if left.slots.size <= right.slots.size {
    recount(left, right, counts.intersection)
  } else {
    recount(right, left, counts.intersection)
  }
}

pub fn difference<K: Equal + Copy, F: Form<K>>(
  left: Store<K, F>,
  right: Store<K, F>,
) -> Store<K, F> {
  recount(left, right, counts.difference)
}

// Whether `whole` has each key at least as often as `part` does.
pub fn contains<K: Equal + Copy, F: Form<K>>(whole: Store<K, F>, part: Store<K, F>) -> Bool {
  part.slots.size <= whole.slots.size
    and part.slots.total <= whole.slots.total
    and look_up(part, whole, (at, count) => part.slots.cells.count(at) <= count)
}

// If one contains the other and their totals agree, no count can differ.
pub fn have_same_counts<K: Equal + Copy, F: Form<K>>(
  left: Store<K, F>,
  right: Store<K, F>,
) -> Bool {
  left.slots.total == right.slots.total and contains(left, right)
}

// An entry that will be in the result, by its slot in the table that it comes from.
data Kept { at: Int, count: Count }

// Returns the keys of `source`, with the counts that `rule` makes of their own and `other`'s. It
// leaves out those that come to zero.
fn recount<K: Equal + Copy, F: Form<K>>(
  source: Store<K, F>,
  other: Store<K, F>,
  rule: fn(Count, Count) -> Count,
) -> Store<K, F> {
  // Nearly every key may be left out, and a table that was sized for them all would slow each
  // later sweep. So the survivors are listed first, and then laid out in a table that fits them.
  var survivors = List<Kept>()
  _ = look_up(source, other, (at, other_count) => {
    count = rule(source.slots.cells.count(at), other_count)
    if count > 0 { survivors.push(Kept { at, count }) }
    true
  })

  var layout = Layout<F>.new(survivors.size), total: i128 = 0
  for Kept { at, count } in survivors {
    layout.place(source.slots.hashes[at], source.slots.cells.items[at], count)
    total += count
  }

  source.part(layout.finish(total))
}

// Calls `visit` with the slot of each entry in `source`, in order, and that key's count in `other`.
// It stops and returns false as soon as `visit` does.
fn look_up<K: Equal + Copy, F: Form<K>>(
  source: Store<K, F>,
  other: Store<K, F>,
  visit: fn(Int, Count) -> Bool,
) -> Bool {
  if far_smaller * source.slots.size < other.slots.size {
    probe(source, other, visit)
  } else {
    sweep(source, other, visit)
  }
}

// Goes straight to each key's home in `other`, by its stored hash.
fn probe<K: Equal + Copy, F: Form<K>>(
  source: Store<K, F>,
  other: Store<K, F>,
  visit: fn(Int, Count) -> Bool,
) -> Bool {
  for at, hash in source.slots.hashes {
    if source.slots.hashes.get(at + lookahead) is some(coming) { other.slots.prefetch(coming) }

    if hash == gap { continue }
    if not visit(at, count_in_run(other, other.slots.seek(hash), source, at)) { return false }
  }

  true
}

// Walks through both tables together.
fn sweep<K: Equal + Copy, F: Form<K>>(
  source: Store<K, F>,
  other: Store<K, F>,
  visit: fn(Int, Count) -> Bool,
) -> Bool {
  others = other.slots.hashes[..]
  var cursor = 0
  for at, hash in source.slots.hashes {
    if hash == gap { continue }
    while cursor < others.size - 1 and (others[cursor] < hash or others[cursor] == gap) {
      cursor += 1
    }

    if not visit(at, count_in_run(other, cursor, source, at)) { return false }
  }

  true
}

// Looks for an entry of `source` among those from `start` on that have its hash.
pub inline fn count_in_run<K: Equal + Copy, F: Form<K>>(
  store: Store<K, F>,
  start: Int,
  source: Store<K, F>,
  wanted: Int,
) -> Count {
  var at = start
  while store.slots.hashes[at] == source.slots.hashes[wanted] {
    if store.is_same(at, source, wanted) { return store.slots.cells.count(at) }
    at += 1
  }

  0
}
