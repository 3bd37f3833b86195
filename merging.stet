// Sums and unions, which keep every key of both stores.
import ./cells { Cells }
import ./counts { Count }
import ./keys { Form }
import ./slots { Layout }
import ./storing { Store }
import ./sweeping { Sweep }

// Sweeps both tables together, and places each stretch as it's passed. `combine` gives the count of
// a key that's in both, and mustn't return zero.
pub fn merge<K: Equal + Copy, F: Form<K>, E>(
  left: Store<K, F>,
  right: Store<K, F>,
  combine: fn(Count, Count) -> Count fails E,
) -> Store<K, F> fails E {
  var keys = left.keys
  first_id = F.adopt(edit keys, right.keys)

  // At least half of this room is used, so it isn't worth a pass to count the shared keys first.
  var layout = Layout<F>.new(left.slots.size + right.slots.size)
  var total = left.slots.total + right.slots.total
  var sweep = Sweep.new(left.slots, right.slots), cells = Cells<F>.new(0)
  while sweep.advance(left.slots, right.slots) {
    cells.clear()
    cells.extend(left.slots.cells, sweep.left.start, sweep.left.end, 0)
    cells.extend(right.slots.cells, sweep.right.start, sweep.right.end, first_id)
    sweep.match_up((at, other_at) => {
      if not F.is_same(keys, cells.items[at], keys, cells.items[other_at]) { return false }
      own = cells.count(at)
      other = cells.count(other_at)
      count = combine(own, other)
      cells.set_count(at, count)
      total += count - own - other
      true
    })

    sweep.close_up()
    layout.place_all(sweep.merged, cells, 0)
  }

  Store.of(layout.finish(total), keys)
}
