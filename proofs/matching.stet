// Why the survivors of one store's entries are its intersection with another, or its difference.
part of matching

proof fn hashes_are_sorted<X: Extra>(slots: Slots<X>) {
  require model.are_sorted(slots.entries())
  claim is_sorted(slots.hashes)

  prove every at in 0..slots.hashes.size, earlier in 0..at {
    slots.hashes[earlier] == gap or slots.hashes[earlier] <= slots.hashes[at]
  } by {
    if slots.hashes[earlier] != gap and slots.hashes[at] != gap {
      model.is_listed(slots, earlier)
      model.is_listed(slots, at)
    }
  }
}

proof fn survivors_are_right<K: Equal + Copy, F: Form<K>>(
  way: Way,
  source: Store<K, F>,
  other: Store<K, F>,
) {
  spec kept = surviving(way, source, other, source.slots.entries())
  spec contents = source.keys.contents(kept)

  require source.is_valid(), other.is_valid(), way is :intersection | :difference

  claim model.are_sorted(kept) and model.has_no_zero(kept)
  claim every name: Name<K> {
    copies_in(contents, name) <= copies_in(source.contents(), name)
      and count_in(contents, name) == way.exact(source.count_of(name), other.count_of(name))
  } by {
    survivors_are_counted(way, source, other, source.slots.entries(), name)
    storing.counts_are_positive(other)
  }

  all_are_sorted(source.slots)
  survivors_are_sorted(way, source, other, source.slots.hashes.size)
}

proof fn survivors_are_sorted<K: Equal + Copy, F: Form<K>>(
  way: Way,
  source: Store<K, F>,
  other: Store<K, F>,
  end: Int,
) {
  spec hashes = source.slots.hashes
  spec kept = surviving(way, source, other, source.slots.slots().between(0, end))

  require is_sorted(hashes), 0 <= end <= hashes.size
  decreases end

  claim model.are_sorted(kept) and model.has_no_zero(kept)
  claim every held in kept, at in end..hashes.size { held.hash <= hashes[at] }

  if end > 0 { survivors_are_sorted(way, source, other, end - 1) }
}

proof fn survivors_are_counted<K: Equal + Copy, F: Form<K>>(
  way: Way,
  source: Store<K, F>,
  other: Store<K, F>,
  entries: [Held],
  name: Name<K>,
) {
  spec before = source.keys.contents(entries)
  spec after = source.keys.contents(surviving(way, source, other, entries))

  require way is :intersection | :difference, model.has_no_zero(entries)
  decreases entries.size

  claim copies_in(after, name) <= copies_in(before, name)
  claim if copies_in(before, name) <= 1 and other.count_of(name) >= 0 {
    count_in(after, name) == way.exact(count_in(before, name), other.count_of(name))
  }

  if entries.size > 0 {
    rest = entries[..entries.size - 1]
    last = entries[entries.size - 1]
    survivors_are_counted(way, source, other, rest, name)
    naming.no_copy_counts_nothing(source.keys.contents(rest), name)
    prove entries == rest + [last]
    prove surviving(way, source, other, entries)
      == surviving(way, source, other, rest) + surviving(way, source, other, [last])
  }
}
