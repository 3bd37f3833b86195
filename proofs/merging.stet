// Why raising one store's counts, and adding the keys that it lacks, makes a sum or a union.
part of merging

// Whether the count in each of the right store's slots before `end` can be added to the left one's,
// this many times.
spec fn sums_fit_to<K: Equal + Copy, F: Form<K>>(
  left: Store<K, F>,
  right: Store<K, F>,
  times: Int,
  end: Int,
) -> Bool {
  every at in 0..end {
    not right.slots.has_entry_at(at)
      or left.count_of(right.name_at(at)) + right.slots.held(at).content.count * times < 1 << 63
  }
}

spec fn are_entries<K: Equal + Copy, F: Form<K>>(
  store: Store<K, F>,
  slots: [Size],
  end: Int,
) -> Bool {
  every k, at in slots {
    at < end and store.slots.has_entry_at(at) and (k == 0 or slots[k - 1] < at)
  }
}

spec fn counted_at<K: Equal + Copy, F: Form<K>>(store: Store<K, F>, slots: [Size]) -> [Counted<K>] {
  slots.map(at => store.keys.counted(store.slots.held(at)))
}

// Whether the right store's slots before `end` have been merged with the left store. `raised` has
// the left one's keys with their new counts, and `fresh` has the other keys.
spec fn is_merged_to<K: Equal + Copy, F: Form<K>>(
  way: Way,
  left: Store<K, F>,
  right: Store<K, F>,
  end: Int,
  raised: Store<K, F>,
  fresh: [Counted<K>],
) -> Bool {
  raised.is_valid()
    and are_merged(way, left.contents(), right.contents_to(end), raised.contents(), fresh)
}

spec fn are_merged<K>(
  way: Way,
  left: [Counted<K>],
  right: [Counted<K>],
  raised: [Counted<K>],
  fresh: [Counted<K>],
) -> Bool {
  every name: Name<K> {
    if count_in(left, name) > 0 {
      count_in(raised, name) == way.exact(count_in(left, name), count_in(right, name))
        and count_in(fresh, name) == 0
        and copies_in(fresh, name) == 0
    } else {
      count_in(raised, name) == 0
        and count_in(fresh, name) == count_in(right, name)
        and copies_in(fresh, name) == copies_in(right, name)
    }
  }
}

proof fn nothing_is_merged<K: Equal + Copy, F: Form<K>>(
  way: Way,
  left: Store<K, F>,
  right: Store<K, F>,
) {
  require can_merge(way, left, right)
  claim is_merged_to(way, left, right, 0, left, [])
}

// The key at `at` comes next, so it still has the count that it had on the left.
proof fn next_is_known<K: Equal + Copy, F: Form<K>>(
  way: Way,
  left: Store<K, F>,
  right: Store<K, F>,
  end: Int,
  at: Int,
  raised: Store<K, F>,
  fresh: [Counted<K>],
) {
  spec name = right.name_at(at)

  require can_merge(way, left, right), is_merged_to(way, left, right, end, raised, fresh)
  require 0 <= end <= at,
    right.slots.has_entry_at(at),
    every i in end..at { right.slots.hashes[i] == gap }

  claim is_merged_to(way, left, right, at, raised, fresh)
  claim raised.count_of(name) == left.count_of(name) and is_whole<K, F>(name)
  claim right.count_of(name) == right.slots.held(at).content.count and right.count_of(name) > 0

  model.only_gaps(right.slots.slots(), end, at)
  model.split(right.slots.slots(), 0, end, at)
  storing.name_is_new(right, at)
  storing.slots_are_counted(right)
  storing.counts_are_positive(left)
}

proof fn one_is_merged<K: Equal + Copy, F: Form<K>>(
  way: Way,
  left: Store<K, F>,
  right: Store<K, F>,
  at: Int,
  before: Store<K, F>,
  was_fresh: [Counted<K>],
  after: Store<K, F>,
  fresh: [Counted<K>],
) {
  spec next = right.keys.counted(right.slots.held(at))
  spec count = left.count_of(next.name)

  require can_merge(way, left, right),
    right.slots.has_entry_at(at),
    is_merged_to(way, left, right, at, before, was_fresh)
  require if count > 0 {
    after.is_raised(before, next.name, way.exact(count, next.count) - count)
      and identical(fresh, was_fresh)
  } else {
    after.is_valid()
      and identical(after.contents(), before.contents())
      and identical(fresh, was_fresh + [next])
  }

  claim is_merged_to(way, left, right, at + 1, after, fresh)

  storing.name_is_new(right, at)
  prove identical(right.contents_to(at + 1), right.contents_to(at) + [next])
  naming.tallies_join(right.contents_to(at + 1), right.contents_to(at), [next])
  naming.tallies_join(was_fresh + [next], was_fresh, [next])
}

proof fn all_is_merged<K: Equal + Copy, F: Form<K>>(
  way: Way,
  left: Store<K, F>,
  right: Store<K, F>,
  end: Int,
  raised: Store<K, F>,
  fresh: [Held],
  merged: Store<K, F>,
) {
  require can_merge(way, left, right),
    is_merged_to(way, left, right, end, raised, raised.keys.contents(fresh))
  require end >= 0, every at in end..right.slots.hashes.size { right.slots.hashes[at] == gap }
  require merged.slots.is_valid(), identical(merged.keys, raised.keys)
  require is_permutation(merged.slots.entries(), raised.slots.entries() + fresh)
  claim merged.is_made(way, left, right)

  model.ends_by(right.slots.slots(), end)
  naming.tallies_join(merged.contents(), raised.contents(), raised.keys.contents(fresh))
  storing.counts_are_positive(left)
  storing.counts_are_positive(right)
  storing.counts_are_positive(raised)
}

// Whether a layout has a table's entries before `next`, and some fresh ones.
spec fn is_laid_to<X: Extra>(layout: Layout<X>, table: Table<X>, next: Int, fresh: [Held]) -> Bool {
  layout.is_valid()
    and 0 <= next <= table.hashes.size
    and is_permutation(layout.entries(), table.slots().between(0, next) + fresh)
    and every at in 0..table.hashes.size {
      table.hashes[at] == gap or (table.hashes[at] < layout.last_hash()) == (at < next)
    }
}

// Two stores that are being swept. The left one has been given the right one's keys already.
spec data Pair<K: Equal + Copy, F: Form<K>> {
  way: Way,
  left: Store<K, F>,
  right: Store<K, F>,
  new_ids: NewIds,
}

spec fn Pair.is_valid(self) -> Bool { can_merge(@way, @left, @right) }

spec fn Pair.raised(self, held: Held) -> Held {
  held.recounted(@way.exact(held.content.count, @right.count_of(@left.keys.name(held))))
}

// What some of the left entries become.
spec fn Pair.from_left(self, entries: [Held]) -> [Held] { entries.map(held => @raised(held)) }

spec fn Pair.left_count(self, held: Held) -> Int { @left.count_of(@right.keys.name(held)) }

spec fn Pair.fresh(self, held: Held) -> [Held] {
  if @left_count(held) == 0 { [held.with_id(@new_ids.of(held.content.id))] } else { [] }
}

// What some of the right entries become.
spec fn Pair.from_right(self, entries: [Held]) -> [Held] { entries.flat_map(held => @fresh(held)) }

// How far a right entry takes the result's total from the two totals added up.
spec fn Pair.gain(self, held: Held) -> Int {
  @way.exact(@left_count(held), held.content.count) - @left_count(held) - held.content.count
}

spec fn Pair.gains(self, entries: [Held]) -> Int { entries.sum(held => @gain(held)) }

spec fn Pair.swept(self, both: Sweep) -> [Held] {
  @from_left(@left.slots.slots().between(0, both.other.end))
    + @from_right(@right.slots.slots().between(0, both.own.end))
}

spec fn Pair.is_swept(self, layout: Layout<F>, total: Int, both: Sweep) -> Bool {
  layout.is_valid()
    and layout.last_hash() <= both.own.limit
    and is_permutation(layout.entries(), @swept(both))
    and total
      == @left.slots.total
        + @right.slots.total
        + @gains(@right.slots.slots().between(0, both.own.end))
}

spec fn are_listed<X: Extra>(
  cells: Cells<X>,
  both: Sweep,
  left: Table<X>,
  right: Table<X>,
  combined: [Count],
  new_ids: NewIds,
) -> Bool {
  partners = both.shared_partners()
  (every at in 0..both.other.size() {
    held = left.held(both.other.start + at)
    cells.content(at)
      == held.recounted(
        last_count(partners, combined, at, combined.size) else held.content.count
      ).content
  })
    and every at in 0..both.own.size() {
      held = right.held(both.own.start + at)
      any_partner = any partner in partners { partner == both.other.size() + at }
      any_partner
        or cells.content(both.other.size() + at)
          == held.with_id(new_ids.of(held.content.id)).content
    }
}

proof fn overflow_is_real<K: Equal + Copy, F: Form<K>>(pair: Pair<K, F>, both: Sweep) {
  require pair.is_valid(), both.is_matched(pair.right, pair.left)
  claim every at in 0..both.shared_size() {
    pair.way.exact(both.own_counts()[at], both.other_counts()[at]) < 1 << 63
      or overflows(pair.way, pair.left, pair.right)
  } by {
    held = both.stretch(pair.right)[both.shared_places()[at]]
    prove both.own_counts()[at] == pair.right.count_of(pair.right.keys.name(held))
  }

  shared_are_counted(both, pair.right, pair.left)
  storing.slots_are_counted(pair.right)
}

spec fn held_at<X: Extra>(cells: Cells<X>, all: [Lined]) -> [Held] {
  all.map(lined => Held { hash: lined.hash, content: cells.content(lined.source) })
}

proof fn left_is_raised<K: Equal + Copy, F: Form<K>>(
  pair: Pair<K, F>,
  both: Sweep,
  combined: [Count],
  cells: Cells<F>,
) {
  spec stretch = pair.left.slots.slots().between(both.other.start, both.other.end)

  require pair.is_valid(),
    both.is_matched(pair.right, pair.left),
    both.are_combined(pair.way, combined)
  require are_listed(cells, both, pair.left.slots, pair.right.slots, combined, pair.new_ids)

  claim held_at(cells, both.others.lined()) == pair.from_left(stretch)

  storing.slots_are_counted(pair.left)
  prove every k, lined in both.others.lined() {
    Held { hash: lined.hash, content: cells.content(lined.source) } == pair.raised(stretch[k])
  } by {
    partner_is_listed(both, pair.right, pair.left, lined.source)
    prove stretch[k] == pair.left.slots.held(both.other.start + lined.source)
  }
}

proof fn right_is_added<K: Equal + Copy, F: Form<K>>(
  pair: Pair<K, F>,
  both: Sweep,
  combined: [Count],
  cells: Cells<F>,
  end: Int,
) {
  spec stretch = both.stretch(pair.right)
  spec shared = both.shared_before(end)

  require pair.is_valid(),
    both.is_matched(pair.right, pair.left),
    both.are_combined(pair.way, combined)
  require are_listed(cells, both, pair.left.slots, pair.right.slots, combined, pair.new_ids)
  require both.own.size() + both.other.size() <= gap, 0 <= end <= both.entries.size
  decreases end

  claim end <= stretch.size
    and held_at(cells, both.unshared_to(end)) == pair.from_right(stretch[..end])
  claim shared <= combined.size
    and pair.gains(stretch[..end])
      == combined[..shared].sum()
        - both.own_counts()[..shared].sum()
        - both.other_counts()[..shared].sum()

  shared_are_counted(both, pair.right, pair.left)
  if end > 0 {
    last = stretch[end - 1]
    right_is_added(pair, both, combined, cells, end - 1)
    prove every partner in both.shared_partners() { partner < both.other.size() }
    prove pair.from_right(stretch[..end]) == pair.from_right(stretch[..end - 1]) + pair.fresh(last)
  }
}

proof fn unshared_are_within(both: Sweep, low: Int, high: Int, end: Int) {
  require 0 <= end <= both.entries.size, every k in 0..end { low <= both.entries.hashes[k] < high }
  decreases end
  claim every lined in both.unshared_to(end) { low <= lined.hash < high }

  if end > 0 { unshared_are_within(both, low, high, end - 1) }
}

proof fn stretch_is_merged<K: Equal + Copy, F: Form<K>>(
  pair: Pair<K, F>,
  passed: Sweep,
  both: Sweep,
  combined: [Count],
  cells: Cells<F>,
  merged: Lineup,
) {
  spec lefts = pair.left.slots.slots().between(both.other.start, both.other.end)
  spec rights = both.stretch(pair.right)
  spec both_sides = both.others.lined() + both.unshared_to(both.entries.size)

  require pair.is_valid(),
    both.is_matched(pair.right, pair.left),
    both.are_combined(pair.way, combined)
  require passed.is_on(pair.right, pair.left),
    passed.own.end == both.own.start,
    passed.other.end == both.other.start
  require are_listed(cells, both, pair.left.slots, pair.right.slots, combined, pair.new_ids)
  require both.own.size() + both.other.size() <= gap, is_permutation(merged.lined(), both_sides)

  claim is_permutation(
    lined_up(merged, cells, 0, merged.size),
    pair.from_left(lefts) + pair.from_right(rights),
  )
  claim pair.gains(rights) == combined.sum() - both.own_counts().sum() - both.other_counts().sum()
  claim every k in 0..merged.size { passed.own.limit <= merged.hashes[k] < both.own.limit }

  left_is_raised(pair, both, combined, cells)
  right_is_added(pair, both, combined, cells, both.entries.size)

  prove lined_up(merged, cells, 0, merged.size) == held_at(cells, merged.lined())
  unshared_are_within(both, passed.own.limit, both.own.limit, both.entries.size)
}

proof fn one_more_is_swept<K: Equal + Copy, F: Form<K>>(
  pair: Pair<K, F>,
  passed: Sweep,
  both: Sweep,
  placed: [Held],
  more: [Held],
) {
  spec lefts = pair.left.slots.slots()
  spec rights = pair.right.slots.slots()

  require passed.own.end == both.own.start, passed.other.end == both.other.start
  require is_permutation(placed, pair.swept(passed))
  require is_permutation(
    more,
    pair.from_left(lefts.between(both.other.start, both.other.end))
      + pair.from_right(both.stretch(pair.right)),
  )

  claim is_permutation(placed + more, pair.swept(both))
  claim pair.gains(rights.between(0, both.own.end))
    == pair.gains(rights.between(0, passed.own.end)) + pair.gains(both.stretch(pair.right))

  model.split(lefts, 0, both.other.start, both.other.end)
  model.split(rights, 0, both.own.start, both.own.end)
}

proof fn left_is_counted<K: Equal + Copy, F: Form<K>>(
  pair: Pair<K, F>,
  entries: [Held],
  name: Name<K>,
) {
  spec before = pair.left.keys.contents(entries)
  spec after = pair.left.keys.contents(pair.from_left(entries))

  decreases entries.size

  claim copies_in(after, name) == copies_in(before, name)
  claim if copies_in(before, name) == 1 {
    count_in(after, name) == pair.way.exact(count_in(before, name), pair.right.count_of(name))
  }

  if entries.size > 0 {
    rest = entries[..entries.size - 1]
    left_is_counted(pair, rest, name)
    naming.no_copy_counts_nothing(pair.left.keys.contents(rest), name)
    naming.no_copy_counts_nothing(pair.left.keys.contents(pair.from_left(rest)), name)
    prove entries == rest + [entries[entries.size - 1]]
  }
}

// How much each right entry adds to its key's count on the left.
spec fn Pair.rises(self, entries: [Held]) -> [Counted<K>] {
  entries.map(held => Counted {
    name: @right.keys.name(held),
    count: @gain(held) + held.content.count,
  })
}

proof fn right_is_counted<K: Equal + Copy, F: Form<K>>(
  pair: Pair<K, F>,
  entries: [Held],
  name: Name<K>,
) {
  spec before = pair.right.keys.contents(entries)
  spec after = pair.left.keys.contents(pair.from_right(entries))
  spec count = pair.left.count_of(name)

  require has_no_zero(entries), every held in entries { pair.has_key(held) }
  decreases entries.size

  claim copies_in(after, name) == if count == 0 { copies_in(before, name) } else { 0 }
  claim count_in(after, name) == if count == 0 { count_in(before, name) } else { 0 }
  claim if copies_in(before, name) == 0 { count_in(pair.rises(entries), name) == 0 }
  claim if copies_in(before, name) == 1 {
    count_in(pair.rises(entries), name) == pair.way.exact(count, count_in(before, name)) - count
  }

  claim naming.total_in(pair.rises(entries)) == total_of(entries) + pair.gains(entries)
  claim has_no_zero(pair.from_right(entries))

  if entries.size > 0 {
    rest = entries[..entries.size - 1]
    last = entries[entries.size - 1]
    right_is_counted(pair, rest, name)
    naming.no_copy_counts_nothing(pair.right.keys.contents(rest), name)
    prove entries == rest + [last]
    prove pair.from_right(entries) == pair.from_right(rest) + pair.fresh(last)
    prove pair.has_key(last)
  }
}

// Whether the left store has been given the key of this right entry.
spec fn Pair.has_key(self, held: Held) -> Bool {
  @left.keys.has_appended(@right.keys, held, @new_ids)
}

proof fn all_is_swept<K: Equal + Copy, F: Form<K>>(pair: Pair<K, F>, both: Sweep, entries: [Held]) {
  spec contents = pair.left.keys.contents(entries)

  require pair.is_valid(), both.is_on(pair.right, pair.left), both.own.limit == gap
  require every at in 0..pair.right.slots.hashes.size {
    if pair.right.slots.has_entry_at(at) { pair.has_key(pair.right.slots.held(at)) }
  }

  require is_permutation(entries, pair.swept(both))

  claim has_no_zero(entries)
  claim total_of(entries)
    == pair.left.slots.total
      + pair.right.slots.total
      + pair.gains(pair.right.slots.slots().between(0, both.own.end))
  claim every name: Name<K> {
    copies_in(contents, name) <= Int(is_whole<K, F>(name))
      and count_in(contents, name)
        == pair.way.exact(pair.left.count_of(name), pair.right.count_of(name))
  }

  (lefts, rights) = (pair.left.slots.entries(), pair.right.slots.entries())
  (raised, fresh) = (pair.from_left(lefts), pair.from_right(rights))
  model.ends_by(pair.left.slots.slots(), both.other.end)
  model.ends_by(pair.right.slots.slots(), both.own.end)
  storing.counts_are_positive(pair.left)
  storing.counts_are_positive(pair.right)
  prove every end in 0..pair.right.slots.hashes.size + 1 {
    every held in pair.right.slots.slots().between(0, end) { pair.has_key(held) }
  }

  right_is_counted(pair, rights, Name<K> { hash: 0, extra: 0, id: 0, key: none })
  model.joined(entries, raised, fresh)
  naming.tallies_join(contents, pair.left.keys.contents(raised), pair.left.keys.contents(fresh))
  risen = pair.left.contents() + pair.rises(rights)
  prove every name: Name<K> {
    copies_in(contents, name) <= Int(is_whole<K, F>(name))
      and count_in(contents, name)
        == pair.way.exact(pair.left.count_of(name), pair.right.count_of(name))
      and count_in(contents, name) == count_in(risen, name)
  } by {
    left_is_counted(pair, lefts, name)
    right_is_counted(pair, rights, name)
    naming.no_copy_counts_nothing(pair.left.keys.contents(raised), name)
  }

  naming.totals_compare(contents, risen)
  naming.totals_compare(risen, contents)
  prove total_of(entries) == naming.total_in(contents)
}
