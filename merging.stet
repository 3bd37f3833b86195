// Sums and unions, which keep every key of both stores.
import ./cells { Cells }
import ./counts
import ./counts { Count, Rule }
import ./keys { Form }
import ./lineups { Lineup }
import ./slots { Entry, Layout, Walk, gap, handful, with_spare }
import ./storing { Store }
import ./sweeping { Sweep }

// With over this many times the other's entries, most of a table is best left where it is.
const far_larger = 8

// `rule` gives the count of a key that's in both. The order of its arguments mustn't matter, and
// it mustn't return zero.
pub fn merge<K: Equal + Copy, F: Form<K>, R: Rule>(
  take left: Store<K, F>,
  right: Store<K, F>,
  rule: R,
) -> Store<K, F> fails R.Failure {
  claim never uses Layout.new except [sweep, sweep_handful]

  // At least half of this room is used, so it isn't worth a pass to count the shared keys first.
  room = left.slots.size + right.slots.size
  if room <= handful { return sweep_handful(left, right, rule) }
  if left.slots.size > far_larger * right.slots.size {
    // A bag that's given a few keys is likely to be given more, so it's left with room to spare.
    if not left.slots.has_room_for(room) { return sweep(left, right, with_spare(room), rule) }
    absorb(edit left, right, rule)
    return left
  }

  sweep(left, right, room, rule)
}

// Makes one pass over the larger table, which skips the slots that don't change.
fn absorb<K: Equal + Copy, F: Form<K>, R: Rule>(
  edit large: Store<K, F>,
  small: Store<K, F>,
  rule: R,
) fails R.Failure {
  from small

  var shared = List<(Int, Int)>(), fresh = List<Int>()
  var walk = Walk.new()
  while small.probe(large, edit walk) is some((at, large_at, is_found)) {
    if is_found { shared.push((at, large_at)) } else { fresh.push(at) }
  }

  for at in fresh { small.prefetch_key(at) }
  var entries = List<Entry<F>>()
  for at in fresh {
    entries.push(Entry {
      hash: small.slots.hashes[at],
      cell: large.keys.keep(small.slots.cells.items[at], small.key(at)),
      count: small.slots.cells.count(at),
    })
  }

  for (at, large_at) in shared {
    count = rule.apply(large.slots.cells.count(large_at), small.slots.cells.count(at))
    large.slots.set_count(large_at, count)
  }

  large.slots.insert_all(entries)
}

// Sweeps both tables together, and places each stretch as it's passed.
fn sweep<K: Equal + Copy, F: Form<K>, R: Rule>(
  take left: Store<K, F>,
  right: Store<K, F>,
  room: Size,
  rule: R,
) -> Store<K, F> fails R.Failure {
  // A far larger bag is only swept when it's full, and then gets room for a third more keys. The
  // numbers are written out, so that they don't change along with the code's.
  spec most_keys = (old left).slots.size + right.slots.size
  proved require if left.slots.size > 8 * right.slots.size {
    not left.slots.has_room_for(most_keys) and room >= most_keys + most_keys / 3
  }

  var layout = Layout<F>.new(room), total = left.slots.total + right.slots.total
  var both = Sweep.new(left.slots.hashes.size + right.slots.hashes.size)
  var cells = Cells<F>.new(0), combined = List<Count>(), merged = Lineup.new()
  id_offset = left.keys.adopt(right.keys)
  while both.advance(right, left) {
    both.recount(edit combined, rule)
    total += counts.total(combined)
      - counts.total(both.own_counts())
      - counts.total(both.other_counts())
    cells.clear()
    cells.extend(left.slots.cells, both.other.start, both.other.end)
    cells.extend(right.slots.cells, both.own.start, both.own.end)
    cells.set_counts(0, both.shared_partners(), combined)
    both.merge_into(edit merged)
    if F.is_listed {
      for source in both.entries.sources[..both.entries.size] {
        edit cell = cells.items[source]
        cell = cell.with_id(cell.id() + id_offset)
      }
    }

    layout.place_all(merged, cells, 0)
  }

  var slots = layout.finish(total)
  left.keys.tidy(edit slots)
  Store { slots, keys: take left.keys }
}

// Sweeps two small tables together, and places each entry as it's passed.
fn sweep_handful<K: Equal + Copy, F: Form<K>, R: Rule>(
  take left: Store<K, F>,
  right: Store<K, F>,
  rule: R,
) -> Store<K, F> fails R.Failure {
  proved require left.slots.size + right.slots.size <= 64

  var layout = Layout<F>.new(left.slots.size + right.slots.size), added: i128 = 0, next = 0
  left.keys.reserve(right.slots.size)
  for at, hash in right.slots.hashes {
    if hash == gap { continue }
    count = right.slots.cells.count(at)
    (left_at, is_found) = right.search_in(left, at)
    if is_found {
      left.slots.set_count(left_at, rule.apply(left.slots.cells.count(left_at), count))
      continue
    }

    // The left entries that have the same hash wait, since their counts may still change.
    end = left.slots.seek(hash)
    layout.place_slots(left.slots.hashes[..end], left.slots.cells, next)
    next = end
    layout.place(hash, left.keys.keep(right.slots.cells.items[at], right.key(at)), count)
    added += count
  }

  layout.place_slots(left.slots.hashes, left.slots.cells, next)
  Store { slots: layout.finish(left.slots.total + added), keys: take left.keys }
}
