// Operations that look for each of one table's keys in another, and need none of the other's own.
import ./counts
import ./counts { Count }
import ./slots { Layout, Table, count_in_run, gap }

// A table is far smaller than one that has over this many times its entries. From about there, a
// search for each key is clearly quicker than a sweep.
const far_smaller = 4

// How many slots ahead a probe asks for the memory that it will need.
const lookahead = 16

pub fn intersection<K: Equal + Copy>(left: Table<K>, right: Table<K>) -> Table<K> {
  claim if 4 * min(left.size, right.size) < max(left.size, right.size) { sweep never called }

  if left.size <= right.size {
    recount(left, right, counts.intersection)
  } else {
    recount(right, left, counts.intersection)
  }
}

pub fn difference<K: Equal + Copy>(left: Table<K>, right: Table<K>) -> Table<K> {
  recount(left, right, counts.difference)
}

// Whether `whole` has each key at least as often as `part` does.
pub fn contains<K: Equal + Copy>(whole: Table<K>, part: Table<K>) -> Bool {
  part.size <= whole.size and look_up(part, whole, (at, count) => part.slots[at].count <= count)
}

pub fn have_same_counts<K: Equal + Copy>(left: Table<K>, right: Table<K>) -> Bool {
  left.size == right.size and look_up(left, right, (at, count) => left.slots[at].count == count)
}

// An entry that will be in the result, by its slot in the table that it comes from.
data Kept { at: Int, count: Count }

// Returns the keys of `source`, with the counts that `rule` makes of their own and `other`'s. It
// leaves out those that come to zero.
fn recount<K: Equal + Copy>(
  source: Table<K>,
  other: Table<K>,
  rule: fn(Count, Count) -> Count,
) -> Table<K> {
  // Nearly every key may be left out, and a table that was sized for them all would slow each
  // later sweep. So the survivors are listed first, and then laid out in a table that fits them.
  var survivors = List<Kept>()
  _ = look_up(source, other, (at, other_count) => {
    count = rule(source.slots[at].count, other_count)
    if count > 0 { survivors.push(Kept { at, count }) }
    true
  })

  var layout = Layout<K>.new(survivors.size)
  for kept in survivors { layout.place(source.slots[kept.at].with_count(kept.count)) }
  layout.finish()
}

// Calls `visit` with the slot of each entry in `source`, in order, and that key's count in `other`.
// It stops and returns false as soon as `visit` does.
fn look_up<K: Equal + Copy>(
  source: Table<K>,
  other: Table<K>,
  visit: fn(Int, Count) -> Bool,
) -> Bool {
  if far_smaller * source.size < other.size {
    probe(source, other, visit)
  } else {
    sweep(source, other, visit)
  }
}

// Goes straight to each key's home in `other`, by its stored hash.
fn probe<K: Equal + Copy>(
  source: Table<K>,
  other: Table<K>,
  visit: fn(Int, Count) -> Bool,
) -> Bool {
  for at, slot in source.slots {
    if source.slots.get(at + lookahead) is some(coming) { other.prefetch(coming.hash) }

    if slot.hash == gap { continue }
    if not visit(at, count_in_run(other.slots, other.seek(slot.hash), slot)) { return false }
  }

  true
}

// Walks through both tables together.
fn sweep<K: Equal + Copy>(
  source: Table<K>,
  other: Table<K>,
  visit: fn(Int, Count) -> Bool,
) -> Bool {
  others = other.slots[..]
  var cursor = 0
  for at, slot in source.slots {
    if slot.hash == gap { continue }
    while cursor < others.size and others[cursor].hash < slot.hash { cursor += 1 }
    if not visit(at, count_in_run(others, cursor, slot)) { return false }
  }

  true
}
