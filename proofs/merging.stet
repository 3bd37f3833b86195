// Why raising one store's counts, and adding the keys that it lacks, makes a sum or a union.
part of merging

spec fn are_entries<K: Equal + Copy, F: Form<K>>(
  store: Store<K, F>,
  slots: [Size],
  end: Int,
) -> Bool {
  every k, at in slots {
    at < end and store.slots.has_entry_at(at) and (k == 0 or slots[k - 1] < at)
  }
}

spec fn counted_at<K: Equal + Copy, F: Form<K>>(store: Store<K, F>, slots: [Size]) -> [Counted<K>] {
  slots.map(at => store.keys.counted(store.slots.held(at)))
}

// Whether the right store's slots before `end` have been merged with the left store. `raised` has
// the left one's keys with their new counts, and `fresh` has the other keys.
spec fn is_merged_to<K: Equal + Copy, F: Form<K>>(
  way: Way,
  left: Store<K, F>,
  right: Store<K, F>,
  end: Int,
  raised: Store<K, F>,
  fresh: [Counted<K>],
) -> Bool {
  raised.is_valid()
    and are_merged(way, left.contents(), right.contents_to(end), raised.contents(), fresh)
}

spec fn are_merged<K>(
  way: Way,
  left: [Counted<K>],
  right: [Counted<K>],
  raised: [Counted<K>],
  fresh: [Counted<K>],
) -> Bool {
  every name: Name<K> {
    if count_in(left, name) > 0 {
      count_in(raised, name) == way.exact(count_in(left, name), count_in(right, name))
        and count_in(fresh, name) == 0
        and copies_in(fresh, name) == 0
    } else {
      count_in(raised, name) == 0
        and count_in(fresh, name) == count_in(right, name)
        and copies_in(fresh, name) == copies_in(right, name)
    }
  }
}

proof fn nothing_is_merged<K: Equal + Copy, F: Form<K>>(
  way: Way,
  left: Store<K, F>,
  right: Store<K, F>,
) {
  require can_merge(way, left, right)
  claim is_merged_to(way, left, right, 0, left, [])

  storing.counts_are_positive(left)
}

// The key at `at` comes next, so it still has the count that it had on the left.
proof fn next_is_known<K: Equal + Copy, F: Form<K>>(
  way: Way,
  left: Store<K, F>,
  right: Store<K, F>,
  end: Int,
  at: Int,
  raised: Store<K, F>,
  fresh: [Counted<K>],
) {
  spec name = right.name_at(at)

  require can_merge(way, left, right), is_merged_to(way, left, right, end, raised, fresh)
  require 0 <= end <= at,
    right.slots.has_entry_at(at),
    every i in end..at { right.slots.hashes[i] == gap }

  claim is_merged_to(way, left, right, at, raised, fresh)
  claim raised.count_of(name) == left.count_of(name) and is_whole<K, F>(name)
  claim right.count_of(name) == right.slots.held(at).content.count and right.count_of(name) > 0

  model.only_gaps(right.slots.slots(), end, at)
  model.split(right.slots.slots(), 0, end, at)
  storing.name_is_new(right, at)
  storing.slots_are_counted(right)
  storing.counts_are_positive(left)
}

proof fn one_is_merged<K: Equal + Copy, F: Form<K>>(
  way: Way,
  left: Store<K, F>,
  right: Store<K, F>,
  at: Int,
  before: Store<K, F>,
  was_fresh: [Counted<K>],
  after: Store<K, F>,
  fresh: [Counted<K>],
) {
  spec next = right.keys.counted(right.slots.held(at))
  spec count = left.count_of(next.name)

  require can_merge(way, left, right),
    right.slots.has_entry_at(at),
    is_merged_to(way, left, right, at, before, was_fresh)
  require if count > 0 {
    after.is_raised(before, next.name, way.exact(count, next.count) - count)
      and identical(fresh, was_fresh)
  } else {
    after.is_valid()
      and identical(after.contents(), before.contents())
      and identical(fresh, was_fresh + [next])
  }

  claim is_merged_to(way, left, right, at + 1, after, fresh)

  storing.name_is_new(right, at)
  prove identical(right.contents_to(at + 1), right.contents_to(at) + [next])
  naming.tallies_join(right.contents_to(at + 1), right.contents_to(at), [next])
  naming.tallies_join(was_fresh + [next], was_fresh, [next])
}

proof fn all_is_merged<K: Equal + Copy, F: Form<K>>(
  way: Way,
  left: Store<K, F>,
  right: Store<K, F>,
  end: Int,
  raised: Store<K, F>,
  fresh: [Held],
  merged: Store<K, F>,
) {
  require can_merge(way, left, right),
    is_merged_to(way, left, right, end, raised, raised.keys.contents(fresh))
  require end >= 0, every at in end..right.slots.hashes.size { right.slots.hashes[at] == gap }
  require merged.slots.is_valid(), identical(merged.keys, raised.keys)
  require is_permutation(merged.slots.entries(), raised.slots.entries() + fresh)
  claim merged.is_made(way, left, right)

  model.ends_by(right.slots.slots(), end)
  permutation_map(
    merged.slots.entries(),
    raised.slots.entries() + fresh,
    held => raised.keys.counted(held),
  )
  naming.tallies_join(merged.contents(), raised.contents(), raised.keys.contents(fresh))
  storing.counts_are_positive(left)
  storing.counts_are_positive(right)
  storing.counts_are_positive(raised)
}

// Whether a layout has a table's entries before `next`, and some fresh ones.
spec fn is_laid_to<X: Extra>(layout: Layout<X>, table: Table<X>, next: Int, fresh: [Held]) -> Bool {
  layout.is_valid()
    and 0 <= next <= table.hashes.size
    and is_permutation(layout.entries(), table.slots().between(0, next) + fresh)
    and every at in 0..table.hashes.size {
      table.hashes[at] == gap or (table.hashes[at] < layout.last_hash()) == (at < next)
    }
}
