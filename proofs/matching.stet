// Why the survivors of one store's entries are its intersection with another, its difference or a
// shortfall.
part of matching

proof fn hashes_are_sorted<X: Extra>(slots: Slots<X>) {
  require model.are_sorted(slots.entries())
  claim is_sorted(slots.hashes)

  prove every at in 0..slots.hashes.size, earlier in 0..at {
    slots.hashes[earlier] == gap or slots.hashes[earlier] <= slots.hashes[at]
  } by {
    if slots.hashes[earlier] != gap and slots.hashes[at] != gap { model.is_listed(slots, earlier) }
  }
}

proof fn survivors_are_right<K: Equal + Copy, F: Form<K>>(
  way: Way,
  source: Store<K, F>,
  other: Store<K, F>,
) {
  spec kept = surviving(way, source, other, source.slots.entries())
  spec contents = source.keys.contents(kept)

  require source.is_valid(), other.is_valid(), way.adds_no_key()

  claim model.are_sorted(kept) and model.has_no_zero(kept)
  claim every name: Name<K> {
    copies_in(contents, name) <= copies_in(source.contents(), name)
      and count_in(contents, name) == way.exact(source.count_of(name), other.count_of(name))
  } by {
    survivors_are_counted(way, source, other, source.slots.entries(), name)
    storing.counts_are_positive(other)
  }

  all_are_sorted(source.slots)
  survivors_are_sorted(way, source, other, source.slots.hashes.size)
}

proof fn survivors_are_sorted<K: Equal + Copy, F: Form<K>>(
  way: Way,
  source: Store<K, F>,
  other: Store<K, F>,
  end: Int,
) {
  spec hashes = source.slots.hashes
  spec kept = surviving(way, source, other, source.slots.slots().between(0, end))

  require is_sorted(hashes), 0 <= end <= hashes.size
  decreases end

  claim model.are_sorted(kept) and model.has_no_zero(kept)
  claim every held in kept, at in end..hashes.size { held.hash <= hashes[at] }

  if end > 0 { survivors_are_sorted(way, source, other, end - 1) }
}

proof fn survivors_are_counted<K: Equal + Copy, F: Form<K>>(
  way: Way,
  source: Store<K, F>,
  other: Store<K, F>,
  entries: [Held],
  name: Name<K>,
) {
  spec before = source.keys.contents(entries)
  spec after = source.keys.contents(surviving(way, source, other, entries))

  require way.adds_no_key(), model.has_no_zero(entries)
  decreases entries.size

  claim copies_in(after, name) <= copies_in(before, name)
  claim if copies_in(before, name) <= 1 and other.count_of(name) >= 0 {
    count_in(after, name) == way.exact(count_in(before, name), other.count_of(name))
  }

  if entries.size > 0 {
    rest = entries[..entries.size - 1]
    last = entries[entries.size - 1]
    survivors_are_counted(way, source, other, rest, name)
    naming.no_copy_counts_nothing(source.keys.contents(rest), name)
    prove entries == rest + [last]
    prove surviving(way, source, other, entries)
      == surviving(way, source, other, rest) + surviving(way, source, other, [last])
  }
}

// Whether `after` starts with the slots of `before`, and has this many more.
spec fn is_longer<X: Extra>(before: Slots<X>, after: Slots<X>, more: Int) -> Bool {
  more >= 0
    and after.hashes.size == before.hashes.size + more
    and every at in 0..before.hashes.size {
      after.hashes[at] == before.hashes[at] and after.cells.content(at) == before.cells.content(at)
    }
}

proof fn shared_survive<K: Equal + Copy, F: Form<K>>(
  both: Sweep,
  own: Store<K, F>,
  other: Store<K, F>,
  lowest: [Count],
  before: Slots<F>,
  after: Slots<F>,
) {
  spec first = before.hashes.size
  spec stretch = both.stretch(own)

  require both.is_matched(own, other),
    both.are_combined(:intersection, lowest),
    is_longer(before, after, lowest.size)
  require every at, place in both.shared_places() {
    after.hashes[first + at] == both.entries.hashes[place]
      and after.cells.content(first + at)
        == own.slots.held(both.slot(place)).recounted(lowest[at]).content
  }

  claim after.entries() == before.entries() + surviving(:intersection, own, other, stretch)
  claim total_of(after.entries()) == total_of(before.entries()) + lowest.sum()

  shared_are_counted(both, own, other)
  prove every k in 0..stretch.size + 1 {
    kept = after.between(first, first + both.shared_before(k))
    both.shared_before(k) <= lowest.size
      and kept == surviving(:intersection, own, other, stretch[..k])
      and total_of(kept) == lowest[..both.shared_before(k)].sum()
  } by {
    if k > 0 { one_more_survives(:intersection, own, other, stretch, k - 1) }
  }

  model.moved(before, after, 0, first, 0)
  model.split(after, 0, first, after.hashes.size)
}

proof fn rest_survive<K: Equal + Copy, F: Form<K>>(
  both: Sweep,
  own: Store<K, F>,
  other: Store<K, F>,
  rest: [Count],
  before: Slots<F>,
  after: Slots<F>,
) {
  spec first = before.hashes.size
  spec stretch = both.stretch(own)
  spec places = both.shared_places()

  require both.is_matched(own, other),
    both.are_combined(:difference, rest),
    is_longer(before, after, both.entries.size)
  require every k in 0..both.entries.size {
    held = own.slots.held(both.slot(k))
    is_struck = any at in 0..rest.size { places[at] == k and rest[at] == 0 }
    after.hashes[first + k] == (if is_struck { gap } else { both.entries.hashes[k] })
      and after.cells.content(first + k)
        == held.recounted(last_count(places, rest, k, rest.size) else held.content.count).content
  }

  claim after.entries() == before.entries() + surviving(:difference, own, other, stretch)
  claim total_of(after.entries()) - total_of(before.entries())
    == total_of(stretch) + rest.sum() - both.own_counts().sum()

  shared_are_counted(both, own, other)
  prove every k in 0..stretch.size {
    after.at(first + k) == surviving(:difference, own, other, [stretch[k]])
  }

  prove every k in 0..stretch.size + 1 {
    kept = after.between(first, first + k)
    shared = both.shared_before(k)
    shared <= rest.size
      and kept == surviving(:difference, own, other, stretch[..k])
      and total_of(kept)
        == total_of(stretch[..k]) + rest[..shared].sum() - both.own_counts()[..shared].sum()
  } by {
    if k > 0 { one_more_survives(:difference, own, other, stretch, k - 1) }
  }

  model.moved(before, after, 0, first, 0)
  model.split(after, 0, first, after.hashes.size)
}

proof fn one_more_survives<K: Equal + Copy, F: Form<K>>(
  way: Way,
  source: Store<K, F>,
  other: Store<K, F>,
  entries: [Held],
  k: Int,
) {
  spec count = way.exact(entries[k].content.count, other.count_of(source.keys.name(entries[k])))

  require 0 <= k < entries.size

  claim surviving(way, source, other, [entries[k]])
    == if count > 0 { [entries[k].recounted(count)] } else { [] }
  claim surviving(way, source, other, entries[..k + 1])
    == surviving(way, source, other, entries[..k]) + surviving(way, source, other, [entries[k]])
}

spec fn fits_between<K: Equal + Copy, F: Form<K>>(
  part: Store<K, F>,
  whole: Store<K, F>,
  start: Int,
  end: Int,
) -> Bool {
  every at in start..end {
    not part.slots.has_entry_at(at)
      or part.slots.held(at).content.count <= whole.count_of(part.name_at(at))
  }
}

proof fn within_by_slots<K: Equal + Copy, F: Form<K>>(part: Store<K, F>, whole: Store<K, F>) {
  require part.is_valid(), whole.is_valid()
  claim part.is_within(whole) == fits_between(part, whole, 0, part.slots.hashes.size)
  claim every at in 0..part.slots.hashes.size {
    not part.slots.has_entry_at(at) or part.slots.held(at).content.count > 0
  }

  storing.slots_are_counted(part)
  if fits_between(part, whole, 0, part.slots.hashes.size) {
    prove every name: Name<K> { part.count_of(name) <= whole.count_of(name) } by {
      storing.is_absent(part, name)
    }
  }
}

// Why the stored sizes and totals can settle a comparison.
proof fn within_is_smaller<K: Equal + Copy, F: Form<K>>(part: Store<K, F>, whole: Store<K, F>) {
  require part.is_valid(), whole.is_valid()
  claim if part.is_within(whole) {
    part.slots.size <= whole.slots.size and part.slots.total <= whole.slots.total
  }

  claim if part.is_within(whole) and part.slots.total == whole.slots.total { whole.is_within(part) }

  storing.counts_are_positive(part)
  storing.counts_are_positive(whole)
  if part.is_within(whole) {
    naming.totals_compare(part.contents(), whole.contents())
    if part.slots.total == whole.slots.total {
      prove every name: Name<K> { whole.count_of(name) <= part.count_of(name) } by {
        naming.total_is_within(part.contents(), whole.contents(), name)
      }
    }
  }
}

proof fn stretch_fits<K: Equal + Copy, F: Form<K>>(
  both: Sweep,
  part: Store<K, F>,
  whole: Store<K, F>,
) {
  spec stretch = both.stretch(part)
  spec is_covered = both.shared_size() >= both.entries.size
    and every at in 0..both.shared_size() { both.own_counts()[at] <= both.other_counts()[at] }

  require both.is_matched(part, whole)

  claim fits_between(part, whole, both.own.start, both.own.end) == is_covered

  shared_are_counted(both, part, whole)
  prove every end in 0..stretch.size + 1 {
    both.shared_before(end) <= end
      and (both.shared_before(end) == end) == every k in 0..end { both.partners[k] != gap }
  }

  if is_covered {
    prove every k in 0..stretch.size { fits_between(part, whole, both.slot(k), both.slot(k) + 1) }
  } else if fits_between(part, whole, both.own.start, both.own.end) {}
}
