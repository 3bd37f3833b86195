// Why a table that was laid out has just the entries that it was given, in order.
part of slots

// A layout has put an entry at `at`, after all the others.
proof fn placed_last<X: Extra>(
  before: Slots<X>,
  after: Slots<X>,
  scale: Scale,
  next: Int,
  at: Int,
) {
  require 0 <= next <= at < before.hashes.size, after.hashes.size == before.hashes.size
  require is_ordered(before.hashes, scale)
  require every i in next..before.hashes.size { before.hashes[i] == gap }
  require after.hashes[at] != gap, at == max(next, scale.exact_home(after.hashes[at]))
  require next == 0 or before.hashes[next - 1] <= after.hashes[at]
  require every i in 0..before.hashes.size {
    i == at
      or (after.hashes[i] == before.hashes[i] and after.cells.content(i) == before.cells.content(i))
  }

  claim is_ordered(after.hashes, scale)
  claim after.between(0, at + 1) == before.between(0, next) + after.at(at)

  model.moved(before, after, 0, next, 0)
  model.only_gaps(after, next, at)
  model.split(after, 0, next, at)
}

// `rows` has the hashes from `start` on, and the limit only keeps out gaps before `end`.
proof fn lined_up_is_between<X: Extra>(
  slots: Slots<X>,
  lineup: Lineup,
  rows: [u32],
  limit: u32,
  start: Int,
  end: Int,
) {
  require 0 <= start <= end <= slots.hashes.size, lineup.is_filter_of(rows, limit, end - start)
  require every at in start..end {
    rows[at - start] == slots.hashes[at] and (slots.hashes[at] < limit or slots.hashes[at] == gap)
  }

  claim lined_up(lineup, slots.cells, start, lineup.size) == slots.between(start, end)

  prove every size in 0..end - start + 1 {
    lined_up(lineup, slots.cells, start, rank(rows, limit, size))
      == slots.between(start, start + size)
  }
}
