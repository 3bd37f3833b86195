// Sums and unions, which keep every key of both stores.
import ./counts { Count }
import ./keys { Form }
import ./matching { count_in_run }
import ./slots { Layout, gap }
import ./storing { Store }

// Sweeps both tables together, and places each entry as it's passed. `combine` gives the count of a
// key that's in both, and mustn't return zero.
pub fn merge<K: Equal + Copy, F: Form<K>, E>(
  left: Store<K, F>,
  right: Store<K, F>,
  combine: fn(Count, Count) -> Count fails E,
) -> Store<K, F> fails E {
  var keys = left.keys
  first_id = F.adopt(edit keys, right.keys)

  // At least half of this room is used, so it isn't worth a pass to count the shared keys first.
  var layout = Layout<F>.new(left.slots.size + right.slots.size), total: i128 = 0
  lefts = left.slots.hashes[..]
  rights = right.slots.hashes[..]
  var i = 0, j = 0
  loop {
    while i < lefts.size - 1 and lefts[i] == gap { i += 1 }
    while j < rights.size - 1 and rights[j] == gap { j += 1 }
    hash = min(lefts[i], rights[j])
    if hash == gap { break }

    // Keys that share a hash are in no order, so each is looked for among all of the other side's.
    left_start = i
    while lefts[i] == hash {
      own = left.slots.cells.count(i)
      other = count_in_run(right, j, left, i)
      count = if other == 0 { own } else { combine(own, other) }
      layout.place(hash, left.slots.cells.items[i], count)
      total += count
      i += 1
    }

    while rights[j] == hash {
      if count_in_run(left, left_start, right, j) == 0 {
        cell = right.slots.cells.items[j]
        layout.place(hash, cell.with_id(cell.id() + first_id), right.slots.cells.count(j))
        total += right.slots.cells.count(j)
      }

      j += 1
    }
  }

  Store.of(layout.finish(total), keys)
}
