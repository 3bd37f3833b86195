// Sums and unions, which keep every key of both tables.
import ./counts { Count }
import ./slots { Layout, Slot, Table, count_in_run, gap, run_at }

// Sweeps both tables together, and places each entry as it's passed. `combine` gives the count of a
// key that's in both, and mustn't return zero.
pub fn merge<K: Equal + Copy, E>(
  left: Table<K>,
  right: Table<K>,
  combine: fn(Count, Count) -> Count fails E,
) -> Table<K> fails E {
  // At least half of this room is used, so it isn't worth a pass to count the shared keys first.
  var layout = Layout<K>.new(left.size + right.size)
  lefts = left.slots[..]
  rights = right.slots[..]
  var i = 0, j = 0
  while i < lefts.size and j < rights.size {
    if lefts[i].hash == gap {
      i += 1
    } else if rights[j].hash == gap {
      j += 1
    } else if lefts[i].hash < rights[j].hash {
      layout.place(lefts[i])
      i += 1
    } else if rights[j].hash < lefts[i].hash {
      layout.place(rights[j])
      j += 1
    } else if lefts[i].key == rights[j].key {
      layout.place(lefts[i].with_count(combine(lefts[i].count, rights[j].count)))
      i += 1
      j += 1
    } else {
      left_run = run_at(lefts, i)
      right_run = run_at(rights, j)
      merge_runs(edit layout, left_run, right_run, combine)
      i += left_run.size
      j += right_run.size
    }
  }

  place_all(edit layout, lefts[i..])
  place_all(edit layout, rights[j..])
  layout.finish()
}

// Keys that share a hash are in no order, so each is looked for among all of the other side's.
fn merge_runs<K: Equal + Copy, E>(
  edit layout: Layout<K>,
  lefts: [Slot<K>],
  rights: [Slot<K>],
  combine: fn(Count, Count) -> Count fails E,
) fails E {
  from lefts, rights

  for slot in lefts {
    other = count_in_run(rights, 0, slot)
    layout.place(slot.with_count(if other == 0 { slot.count } else { combine(slot.count, other) }))
  }

  for slot in rights {
    if count_in_run(lefts, 0, slot) == 0 { layout.place(slot) }
  }
}

fn place_all<K: Equal + Copy>(edit layout: Layout<K>, rest: [Slot<K>]) {
  from rest

  for slot in rest {
    if slot.hash != gap { layout.place(slot) }
  }
}
