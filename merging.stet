// Sums and unions, which keep every key of both stores.
import ./cells { Cells }
import ./counts { Count }
import ./keys { Form }
import ./slots { Entry, Layout, with_spare }
import ./storing { Store }
import ./sweeping { Sweep }

// With over this many times the other's entries, most of a table is best left where it is.
const far_larger = 8

// `combine` gives the count of a key that's in both. The order of its arguments mustn't matter, and
// it mustn't return zero.
pub fn merge<K: Equal + Copy, F: Form<K>, E>(
  take left: Store<K, F>,
  take right: Store<K, F>,
  combine: fn(Count, Count) -> Count fails E,
) -> Store<K, F> fails E {
  if left.slots.size < right.slots.size { swap(edit left, edit right) }

  // At least half of this room is used, so it isn't worth a pass to count the shared keys first.
  room = left.slots.size + right.slots.size
  if left.slots.size <= far_larger * right.slots.size { return sweep(left, right, room, combine) }

  // A bag that's given a few keys is likely to be given more, so it's left with room to spare.
  if not left.slots.has_room_for(room) { return sweep(left, right, with_spare(room), combine) }
  absorb(edit left, right, combine)
  left
}

// Makes one pass over the larger table, which skips the slots that don't change.
fn absorb<K: Equal + Copy, F: Form<K>, E>(
  edit large: Store<K, F>,
  take small: Store<K, F>,
  combine: fn(Count, Count) -> Count fails E,
) fails E {
  var shared = List<(Int, Int)>(), fresh = List<Int>()
  _ = small.probe(large, (at, large_at, is_found) => {
    if is_found { shared.push((at, large_at)) } else { fresh.push(at) }
    true
  })

  var entries = List<Entry<F>>()
  for at in fresh {
    cell = small.slots.cells.items[at]
    id = F.keep(edit large.keys, cell, small.key(at))
    entries.push(Entry {
      hash: small.slots.hashes[at],
      cell: cell.with_id(id),
      count: small.slots.cells.count(at),
    })
  }

  large.slots.edit_value((edit slots) => {
    for (at, large_at) in shared {
      slots.set_count(large_at, combine(slots.cells.count(large_at), small.slots.cells.count(at)))
    }

    slots.insert_all(entries)
  })
}

// Sweeps both tables together, and places each stretch as it's passed.
fn sweep<K: Equal + Copy, F: Form<K>, E>(
  take left: Store<K, F>,
  take right: Store<K, F>,
  room: Size,
  combine: fn(Count, Count) -> Count fails E,
) -> Store<K, F> fails E {
  var keys = take left.keys, layout = Layout<F>.new(room)
  first_id = F.adopt(edit keys, take right.keys)
  var total = left.slots.total + right.slots.total
  var both = Sweep.new(left.slots, right.slots), cells = Cells<F>.new(0)
  while both.advance(left.slots, right.slots) {
    cells.clear()
    cells.extend(left.slots.cells, both.left.start, both.left.end, 0)
    cells.extend(right.slots.cells, both.right.start, both.right.end, first_id)
    both.match_up((at, other_at) => {
      if not F.is_same(keys, cells.items[at], keys, cells.items[other_at]) { return false }
      own = cells.count(at)
      other = cells.count(other_at)
      count = combine(own, other)
      cells.set_count(at, count)
      total += count - own - other
      true
    })

    both.close_up()
    layout.place_all(both.merged, cells, 0)
  }

  Store.of(layout.finish(total), keys)
}
