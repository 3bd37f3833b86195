// Why the survivors of one store's entries are its intersection with another, or its difference.
part of matching

proof fn hashes_are_sorted<X: Extra>(slots: Slots<X>) {
  require model.are_sorted(slots.entries())
  claim is_sorted(slots.hashes)

  prove every at in 0..slots.hashes.size, earlier in 0..at {
    slots.hashes[earlier] == gap or slots.hashes[earlier] <= slots.hashes[at]
  } by {
    if slots.hashes[earlier] != gap and slots.hashes[at] != gap {
      model.is_listed(slots, earlier)
      model.is_listed(slots, at)
    }
  }
}

proof fn survivors_are_right<K: Equal + Copy, F: Form<K>>(
  way: Way,
  source: Store<K, F>,
  other: Store<K, F>,
) {
  spec kept = surviving(way, source, other, source.slots.entries())
  spec contents = source.keys.contents(kept)

  require source.is_valid(), other.is_valid(), way is :intersection | :difference

  claim model.are_sorted(kept) and model.has_no_zero(kept)
  claim every name: Name<K> {
    copies_in(contents, name) <= copies_in(source.contents(), name)
      and count_in(contents, name) == way.exact(source.count_of(name), other.count_of(name))
  } by {
    survivors_are_counted(way, source, other, source.slots.entries(), name)
    storing.counts_are_positive(other)
  }

  all_are_sorted(source.slots)
  survivors_are_sorted(way, source, other, source.slots.hashes.size)
}

proof fn survivors_are_sorted<K: Equal + Copy, F: Form<K>>(
  way: Way,
  source: Store<K, F>,
  other: Store<K, F>,
  end: Int,
) {
  spec hashes = source.slots.hashes
  spec kept = surviving(way, source, other, source.slots.slots().between(0, end))

  require is_sorted(hashes), 0 <= end <= hashes.size
  decreases end

  claim model.are_sorted(kept) and model.has_no_zero(kept)
  claim every held in kept, at in end..hashes.size { held.hash <= hashes[at] }

  if end > 0 { survivors_are_sorted(way, source, other, end - 1) }
}

proof fn survivors_are_counted<K: Equal + Copy, F: Form<K>>(
  way: Way,
  source: Store<K, F>,
  other: Store<K, F>,
  entries: [Held],
  name: Name<K>,
) {
  spec before = source.keys.contents(entries)
  spec after = source.keys.contents(surviving(way, source, other, entries))

  require way is :intersection | :difference, model.has_no_zero(entries)
  decreases entries.size

  claim copies_in(after, name) <= copies_in(before, name)
  claim if copies_in(before, name) <= 1 and other.count_of(name) >= 0 {
    count_in(after, name) == way.exact(count_in(before, name), other.count_of(name))
  }

  if entries.size > 0 {
    rest = entries[..entries.size - 1]
    last = entries[entries.size - 1]
    survivors_are_counted(way, source, other, rest, name)
    naming.no_copy_counts_nothing(source.keys.contents(rest), name)
    prove entries == rest + [last]
    prove surviving(way, source, other, entries)
      == surviving(way, source, other, rest) + surviving(way, source, other, [last])
  }
}

// Whether `after` starts with the slots of `before`, and has this many more.
spec fn is_longer<X: Extra>(before: Slots<X>, after: Slots<X>, more: Int) -> Bool {
  more >= 0
    and after.hashes.size == before.hashes.size + more
    and every at in 0..before.hashes.size {
      after.hashes[at] == before.hashes[at] and after.cells.content(at) == before.cells.content(at)
    }
}

proof fn shared_survive<K: Equal + Copy, F: Form<K>>(
  both: Sweep,
  own: Store<K, F>,
  other: Store<K, F>,
  lowest: [Count],
  before: Slots<F>,
  after: Slots<F>,
) {
  spec first = before.hashes.size
  spec stretch = both.stretch(own)

  require both.is_matched(own, other),
    both.is_recounted(:intersection, lowest),
    is_longer(before, after, lowest.size)
  require every at, place in both.shared_places() {
    after.hashes[first + at] == both.entries.hashes[place]
      and after.cells.content(first + at)
        == own.slots.held(both.slot(place)).recounted(lowest[at]).content
  }

  claim after.entries() == before.entries() + surviving(:intersection, own, other, stretch)
  claim total_of(after.entries()) == total_of(before.entries()) + lowest.sum()

  shared_are_counted(both, own, other)
  prove every k in 0..stretch.size + 1 {
    kept = after.between(first, first + both.shared_before(k))
    both.shared_before(k) <= lowest.size
      and kept == surviving(:intersection, own, other, stretch[..k])
      and total_of(kept) == lowest[..both.shared_before(k)].sum()
  } by {
    if k > 0 { one_more_survives(:intersection, own, other, stretch, k - 1) }
  }

  model.moved(before, after, 0, first, 0)
  model.split(after, 0, first, after.hashes.size)
}

proof fn rest_survive<K: Equal + Copy, F: Form<K>>(
  both: Sweep,
  own: Store<K, F>,
  other: Store<K, F>,
  rest: [Count],
  before: Slots<F>,
  after: Slots<F>,
) {
  spec first = before.hashes.size
  spec stretch = both.stretch(own)
  spec places = both.shared_places()

  require both.is_matched(own, other),
    both.is_recounted(:difference, rest),
    is_longer(before, after, both.entries.size)
  require every k in 0..both.entries.size {
    held = own.slots.held(both.slot(k))
    is_struck = any at in 0..rest.size { places[at] == k and rest[at] == 0 }
    after.hashes[first + k] == (if is_struck { gap } else { both.entries.hashes[k] })
      and after.cells.content(first + k)
        == held.recounted(last_count(places, rest, k, rest.size) else held.content.count).content
  }

  claim after.entries() == before.entries() + surviving(:difference, own, other, stretch)
  claim total_of(after.entries()) - total_of(before.entries())
    == total_of(stretch) + rest.sum() - both.own_counts().sum()

  shared_are_counted(both, own, other)
  prove every k in 0..stretch.size {
    after.at(first + k) == surviving(:difference, own, other, [stretch[k]])
  }

  prove every k in 0..stretch.size + 1 {
    kept = after.between(first, first + k)
    shared = both.shared_before(k)
    shared <= rest.size
      and kept == surviving(:difference, own, other, stretch[..k])
      and total_of(kept)
        == total_of(stretch[..k]) + rest[..shared].sum() - both.own_counts()[..shared].sum()
  } by {
    if k > 0 { one_more_survives(:difference, own, other, stretch, k - 1) }
  }

  model.moved(before, after, 0, first, 0)
  model.split(after, 0, first, after.hashes.size)
}

proof fn one_more_survives<K: Equal + Copy, F: Form<K>>(
  way: Way,
  source: Store<K, F>,
  other: Store<K, F>,
  entries: [Held],
  k: Int,
) {
  spec count = way.exact(entries[k].content.count, other.count_of(source.keys.name(entries[k])))

  require 0 <= k < entries.size

  claim surviving(way, source, other, [entries[k]])
    == if count > 0 { [entries[k].recounted(count)] } else { [] }
  claim surviving(way, source, other, entries[..k + 1])
    == surviving(way, source, other, entries[..k]) + surviving(way, source, other, [entries[k]])

  prove entries[..k + 1] == entries[..k] + [entries[k]]
}
