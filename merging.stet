// Sums and unions, which keep every key of both stores, and `add_all`, which is a sum in place.
part proofs/merging

import ./cells { Cells, Extra, NewIds, last_count }
import ./counts
import ./counts { Count, Overflow, Rule, Way }
import ./keys { Form, Keys, is_whole, names_are_kept }
import ./lineups { Lined, Lineup }
import ./model
import ./model { Held, Slots, has_no_zero, total_of }
import ./naming
import ./naming { Counted, Name, copies_in, count_in }
import ./slots {
  Entry, Layout, Table, all_are_sorted, are_in_order, gap, handful, held_in, lined_up,
  seek_is_a_cut, with_spare,
}
import ./storing
import ./storing { Store, overflows }
import ./sweeping { Sweep, partner_is_listed, shared_are_counted }
import ./walking { Walk }

// With over this many times the other's entries, most of a table is best left where it is.
const far_larger = 8

spec fn can_merge<K: Equal + Copy, F: Form<K>>(
  way: Way,
  left: Store<K, F>,
  right: Store<K, F>,
) -> Bool {
  left.is_valid() and right.is_valid() and way is :sum | :union
}

// Whether adding `right` this many times would fail. It goes through `right`, and only probes
// `left`.
pub fn sum_overflows<K: Equal + Copy, F: Form<K>>(
  left: Store<K, F>,
  right: Store<K, F>,
  times: Count,
) -> Bool {
  spec conditions_hold = left.is_valid() and right.is_valid()
  claim if conditions_hold {
    result == any name: Name<K> {
      left.count_of(name) + right.count_of(name) * times >= 1 << 63
    }
  }

  // No count is above its store's total, so there's seldom any need to look.
  proof if conditions_hold {
    storing.counts_are_positive(left)
    storing.counts_are_positive(right)
    storing.slots_are_counted(right)
    prove every name: Name<K> {
      left.count_of(name) <= left.slots.total and right.count_of(name) <= right.slots.total
    } by {
      naming.total_is_within([], left.contents(), name)
      naming.total_is_within([], right.contents(), name)
    }
  }

  most = Int.max_value()
  if right.slots.total <= most and left.slots.total + right.slots.total * times <= most {
    return false
  }

  var walk = Walk.new()
  while right.probe(left, edit walk) is some((at, left_at, is_found)) {
    decreases walk.steps_left(right.slots)
    invariant if conditions_hold {
      walk.is_on(right.slots.hashes) and sums_fit_to(left, right, times, walk.passed)
    }

    held = if is_found { left.slots.cells.count(left_at) } else { 0 }
    if held + i128(right.slots.cells.count(at)) * times > most { return true }
  }

  proof if conditions_hold {
    prove every name: Name<K> { left.count_of(name) + right.count_of(name) * times < 1 << 63 } by {
      storing.is_absent(right, name)
    }
  }

  false
}

// Adds all of `more` in place. If this fails, nothing has changed.
pub fn add_all<K: Equal + Copy, F: Form<K>>(edit all: Store<K, F>, more: Store<K, F>)
    fails Overflow {
  from more
  spec conditions_hold = (old all).is_valid() and more.is_valid()
  claim if fails { identical(all, old all) }
  claim if conditions_hold { fails == overflows(:sum, old all, more) }
  claim if conditions_hold and succeeds { all.is_made(:sum, old all, more) }

  if sum_overflows(all, more, 1) { fail Overflow {} }

  // If a failure could get out of here, the store would have to be copied for it, and not moved.
  all = merge(all, more, counts.Sum {}) catch _ {
    // A claim allows any call to panic, so this shows that valid stores never do here.
    prove not conditions_hold
    panic("every sum was found to fit")
  }
}

// `rule` is a sum or a union, and gives the count of a key that's in both.
pub fn merge<K: Equal + Copy, F: Form<K>, R: Rule>(
  take left: Store<K, F>,
  right: Store<K, F>,
  rule: R,
) -> Store<K, F> fails R.Failure {
  claim never uses Layout.new except [sweep, sweep_handful]
  spec conditions_hold = can_merge(rule.way(), old left, right)
  claim if conditions_hold and succeeds { result.is_made(rule.way(), left, right) }
  claim if conditions_hold and fails { overflows(rule.way(), left, right) }

  // At least half of this room is used, so it isn't worth a pass to count the shared keys first.
  room = left.slots.size + right.slots.size
  if room <= handful { return sweep_handful(left, right, rule) }
  if left.slots.size > far_larger * right.slots.size {
    // A bag that's given a few keys is likely to be given more, so it's left with room to spare.
    if not left.slots.has_room_for(room) { return sweep(left, right, with_spare(room), rule) }
    absorb(edit left, right, rule)
    return left
  }

  sweep(left, right, room, rule)
}

// Makes one pass over the larger table, which skips the slots that don't change.
fn absorb<K: Equal + Copy, F: Form<K>, R: Rule>(
  edit large: Store<K, F>,
  small: Store<K, F>,
  rule: R,
) fails R.Failure {
  from small
  spec conditions_hold = can_merge(rule.way(), old large, small)
  claim if conditions_hold and succeeds { large.is_made(rule.way(), old large, small) }
  claim if conditions_hold and fails { overflows(rule.way(), old large, small) }

  var fresh = List<Size>(), walk = Walk.new()
  spec var passed = 0
  proof if conditions_hold { nothing_is_merged(rule.way(), large, small) }
  while small.probe(large, edit walk) is some((at, large_at, is_found)) {
    decreases walk.steps_left(small.slots)
    invariant if conditions_hold {
      walk.is_on(small.slots.hashes)
        and passed == walk.passed
        and are_entries(small, fresh, passed)
        and is_merged_to(rule.way(), old large, small, passed, large, counted_at(small, fresh))
    }

    spec (before, was_fresh) = (large, counted_at(small, fresh))
    proof if conditions_hold {
      next_is_known(rule.way(), old large, small, passed, at, large, was_fresh)
    }

    if is_found {
      large.set_count(
        large_at,
        rule.apply(large.slots.cells.count(large_at), small.slots.cells.count(at)),
      )
    } else {
      fresh.push(at)
    }

    proof if conditions_hold {
      one_is_merged(
        rule.way(),
        old large,
        small,
        at,
        before,
        was_fresh,
        large,
        counted_at(small, fresh),
      )
    }

    spec passed = at + 1
  }

  entries = kept_entries(edit large, small, fresh)
  spec grown = large
  large.slots.insert_all(entries)
  proof if conditions_hold {
    all_is_merged(rule.way(), old large, small, passed, grown, held_in(entries), large)
  }
}

// Keeps the keys in these slots of `small`, and returns their entries as they'll be in `large`.
inline fn kept_entries<K: Equal + Copy, F: Form<K>>(
  edit large: Store<K, F>,
  small: Store<K, F>,
  fresh: [Size],
) -> List<Entry<F>> {
  from small
  spec conditions_hold = (old large).is_valid()
    and small.is_valid()
    and are_entries(small, fresh, small.slots.hashes.size)
  claim if conditions_hold {
    large.is_valid()
      and identical(large.contents(), (old large).contents())
      and are_in_order(result)
      and has_no_zero(held_in(result))
      and identical(large.keys.contents(held_in(result)), counted_at(small, fresh))
  }

  proof if conditions_hold {
    storing.slots_are_counted(small)
    all_are_sorted(small.slots)
  }

  for at in fresh { small.prefetch_key(at) }
  var entries = List<Entry<F>>()
  for done, at in fresh {
    invariant entries.size == done
    invariant if conditions_hold {
      large.is_valid()
        and identical(large.contents(), (old large).contents())
        and every k, entry in entries {
          held = Held { hash: entry.hash, content: entry.cell.holding(entry.count) }
          entry.hash == small.slots.hashes[fresh[k]]
            and identical(large.keys.counted(held), small.keys.counted(small.slots.held(fresh[k])))
        }
    }

    entries.push(Entry {
      hash: small.slots.hashes[at],
      cell: large.keep_from(small, at),
      count: small.slots.cells.count(at),
    })
  }

  entries
}

// Sweeps both tables together, and places each stretch as it's passed.
fn sweep<K: Equal + Copy, F: Form<K>, R: Rule>(
  take left: Store<K, F>,
  right: Store<K, F>,
  room: Size,
  rule: R,
) -> Store<K, F> fails R.Failure {
  // A far larger bag is only swept when it's full, and then gets room for a third more keys. The
  // numbers are written out, so that they don't change along with the code's.
  spec most_keys = (old left).slots.size + right.slots.size
  proved require if left.slots.size > 8 * right.slots.size {
    not left.slots.has_room_for(most_keys) and room >= most_keys + most_keys / 3
  }

  spec conditions_hold = can_merge(rule.way(), old left, right)
  claim if conditions_hold and succeeds { result.is_made(rule.way(), left, right) }
  claim if conditions_hold and fails { overflows(rule.way(), left, right) }

  var layout = Layout<F>.new(room), total = left.slots.total + right.slots.total
  var both = Sweep.new(left.slots.hashes.size + right.slots.hashes.size)
  var cells = Cells<F>.new(0), combined = List<Count>(), merged = Lineup.new()
  new_ids = left.keys.append_packed(right.keys, right.slots)
  spec pair = Pair { way: rule.way(), left, right, new_ids }
  proof if conditions_hold { storing.contents_are_kept(old left, left.keys) }
  spec var passed = both
  while both.advance(right, left) {
    decreases gap - both.own.limit
    invariant both.is_inside(right.slots, left.slots)
    invariant if conditions_hold {
      both.is_on(right, left)
        and passed.own == both.own
        and passed.other == both.other
        and pair.is_swept(layout, total, both)
    }

    proof if conditions_hold { overflow_is_real(pair, both) }
    both.combine_counts(edit combined, rule)
    total += counts.total(combined)
      - counts.total(both.own_counts())
      - counts.total(both.other_counts())
    list_cells(edit cells, both, left.slots, right.slots, combined, new_ids)
    spec (matched, before) = (both, layout)
    both.merge_into(edit merged)
    proof if conditions_hold {
      stretch_is_merged(pair, passed, matched, combined, cells, merged)
    }

    layout.place_all(merged, cells, 0)
    proof if conditions_hold {
      one_more_is_swept(
        pair,
        passed,
        matched,
        before.entries(),
        lined_up(merged, cells, 0, merged.size),
      )
    }

    spec passed = both
  }

  proof if conditions_hold { all_is_swept(pair, passed, layout.entries()) }
  var slots = layout.finish(total)
  left.keys.pack_if_wasteful(edit slots)
  Store { slots, keys: take left.keys }
}

// Lists the cells of the left stretch, with their new counts, and then those of the right one, with
// their new ids.
inline fn list_cells<X: Extra>(
  edit cells: Cells<X>,
  both: Sweep,
  left: Table<X>,
  right: Table<X>,
  combined: [Count],
  new_ids: NewIds,
) {
  require both.other.end <= left.hashes.size and both.own.end <= right.hashes.size
  require combined.size == both.shared_size()
  claim are_listed(cells, both, left, right, combined, new_ids)

  cells.clear()
  cells.extend(left.cells, both.other.start, both.other.end)
  cells.extend(right.cells, both.own.start, both.own.end)
  cells.set_counts(0, both.shared_partners(), combined)
  cells.change_ids(both.other.size(), new_ids)
}

// Sweeps two small tables together, and places each entry as it's passed.
fn sweep_handful<K: Equal + Copy, F: Form<K>, R: Rule>(
  take left: Store<K, F>,
  right: Store<K, F>,
  rule: R,
) -> Store<K, F> fails R.Failure {
  proved require left.slots.size + right.slots.size <= 64
  spec conditions_hold = can_merge(rule.way(), old left, right)
  claim if conditions_hold and succeeds { result.is_made(rule.way(), left, right) }
  claim if conditions_hold and fails { overflows(rule.way(), left, right) }

  var layout = Layout<F>.new(left.slots.size + right.slots.size), added: i128 = 0, next: Size = 0
  spec var fresh: [Held] = []
  left.keys.reserve(right.slots.size)
  proof if conditions_hold {
    nothing_is_merged(rule.way(), left, right)
    all_are_sorted(right.slots)
  }

  for at, hash in right.slots.hashes {
    invariant if conditions_hold {
      is_merged_to(rule.way(), old left, right, at, left, left.keys.contents(fresh))
        and has_no_zero(fresh)
        and added == total_of(fresh)
        and (every held in fresh { is_whole<K, F>(left.keys.name(held)) })
        and is_laid_to(layout, left.slots, next, fresh)
        and every later in at..right.slots.hashes.size {
          layout.last_hash() <= right.slots.hashes[later]
        }
    }

    if hash == gap { continue }
    spec (before, was_fresh) = (left, left.keys.contents(fresh))
    proof if conditions_hold {
      next_is_known(rule.way(), old left, right, at, at, left, was_fresh)
    }

    count = right.slots.cells.count(at)
    (left_at, is_found) = right.search_in(left, at)
    if is_found {
      left.set_count(left_at, rule.apply(left.slots.cells.count(left_at), count))
      proof if conditions_hold {
        one_is_merged(rule.way(), old left, right, at, before, was_fresh, left, was_fresh)
        model.moved(before.slots.slots(), left.slots.slots(), 0, next, 0)
      }

      continue
    }

    cell = left.keep_from(right, at)
    next =
      place_after(edit layout, left.slots, next, Entry { hash, cell, count }, proof_only(fresh))
    added += count
    proof if conditions_hold { names_are_kept(before.keys, left.keys, fresh) }
    spec fresh = fresh + [Held { hash, content: cell.holding(count) }]
    proof if conditions_hold {
      one_is_merged(
        rule.way(),
        old left,
        right,
        at,
        before,
        was_fresh,
        left,
        left.keys.contents(fresh),
      )
    }
  }

  proof if conditions_hold { all_are_sorted(left.slots) }
  layout.place_slots(left.slots.hashes, left.slots.cells, next)
  proof if conditions_hold {
    model.split(left.slots.slots(), 0, next, left.slots.hashes.size)
    model.joined(layout.entries(), left.slots.entries(), fresh)
  }

  spec raised = left
  merged = Store { slots: layout.finish(left.slots.total + added), keys: take left.keys }
  proof if conditions_hold {
    all_is_merged(rule.way(), old left, right, right.slots.hashes.size, raised, fresh, merged)
  }

  merged
}

// Places a table's entries from `next` on that come before a fresh one, and then that one. Those
// that have the same hash wait, since their counts may still change. Returns where they start.
inline fn place_after<X: Extra>(
  edit layout: Layout<X>,
  table: Table<X>,
  next: Size,
  entry: Entry<X>,
  fresh: ProofOnly<List<Held>>,
) -> Size {
  spec held = Held { hash: entry.hash, content: entry.cell.holding(entry.count) }
  spec conditions_hold = table.is_valid()
    and is_laid_to(old layout, table, next, fresh)
    and (old layout).last_hash() <= entry.hash < gap
  claim if conditions_hold {
    is_laid_to(layout, table, result, fresh + [held]) and layout.last_hash() == entry.hash
  }

  end = max(table.seek(entry.hash), next)
  proof if conditions_hold {
    all_are_sorted(table)
    seek_is_a_cut(table, entry.hash)
    model.split(table.slots(), 0, next, end)
    model.moved(
      table.slots(),
      Slots { hashes: table.hashes[..end], cells: table.cells },
      next,
      end,
      0,
    )
  }

  layout.place_slots(table.hashes[..end], table.cells, next)
  layout.place(entry.hash, entry.cell, entry.count)
  end
}
