// Why a stretch has just the entries from its range of hashes.
part of slots

pub proof fn stretch_is_lined_up<X: Extra>(table: Table<X>, lineup: Lineup, stretch: Stretch) {
  require table.is_ordered(), table.is_cut(stretch)
  require lineup.is_gathered(table.hashes[stretch.start..stretch.end + lanes], stretch.limit, 0)
  claim table.is_lined_up(lineup, stretch)

  rows = table.hashes[stretch.start..stretch.end + lanes]
  lineups.gathered_up_to(lineup, rows, stretch.limit, stretch.end - stretch.start)
  lined_up_is_between(table.slots(), lineup, rows, stretch.limit, stretch.start, stretch.end)
  all_are_sorted(table)
}

proof fn seek_makes_a_cut<X: Extra>(table: Table<X>, last: Stretch, next: Stretch) {
  spec from = max(last.end, table.scale.exact_home(next.limit))

  require table.is_ordered(), table.is_cut(last), last.limit <= next.limit
  require from <= next.end <= table.hashes.size - margin, table.hashes[next.end] >= next.limit
  require every at in from..next.end { table.hashes[at] < next.limit }

  claim table.is_cut(next)

  prove every at in 0..table.hashes.size {
    table.hashes[at] == gap or (table.hashes[at] < next.limit) == (at < next.end)
  } by {
    if next.end <= at and table.hashes[at] < next.limit {
      run_is_unbroken(table.hashes, table.scale, at, next.end)
    }
  }
}

pub proof fn seek_is_a_cut<X: Extra>(table: Table<X>, hash: u32) {
  spec stretch = Stretch { end: table.seek(hash), limit: hash }

  require table.is_ordered()

  claim table.is_cut(stretch)

  seek_makes_a_cut(table, Stretch {}, stretch)
}
