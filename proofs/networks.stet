// Why merging a row at a time, through a sorting network, is a merge.
part of lineups

spec fn rises(row: Row) -> Bool {
  row[0] <= row[1] <= row[2] <= row[3] <= row[4] <= row[5] <= row[6] <= row[7]
}

spec fn rises_and_falls(row: Row, peak: Int) -> Bool {
  every k in 1..lanes {
    (k >= peak or row[k - 1] <= row[k]) and (k <= peak or row[k - 1] >= row[k])
  }
}

// How often an entry comes up in the first lanes of a row.
spec fn copies(hashes: Row, sources: Row, size: Int, lined: Lined) -> Int {
  copy_at(hashes, sources, size, 0, lined)
    + copy_at(hashes, sources, size, 1, lined)
    + copy_at(hashes, sources, size, 2, lined)
    + copy_at(hashes, sources, size, 3, lined)
    + copy_at(hashes, sources, size, 4, lined)
    + copy_at(hashes, sources, size, 5, lined)
    + copy_at(hashes, sources, size, 6, lined)
    + copy_at(hashes, sources, size, 7, lined)
}

spec fn copy_at(hashes: Row, sources: Row, size: Int, k: Int, lined: Lined) -> Int {
  opaque

  Int(k < size and lane_of(hashes, sources, k) == lined)
}

spec fn lane_of(hashes: Row, sources: Row, k: Int) -> Lined {
  Lined { hash: hashes.get(k) else 0, source: sources.get(k) else 0 }
}

proof fn pairs_are_kept(
  old_hashes: Row,
  old_sources: Row,
  hashes: Row,
  sources: Row,
  distance: Int,
) {
  require distance == 1 or distance == 2 or distance == 4
  require every k in 0..lanes {
    was = (lane_of(old_hashes, old_sources, k), lane_of(old_hashes, old_sources, k ^ distance))
    now = (lane_of(hashes, sources, k), lane_of(hashes, sources, k ^ distance))
    now == was or now == (was.1, was.0)
  }

  claim every lined: Lined {
    copies(hashes, sources, lanes, lined) == copies(old_hashes, old_sources, lanes, lined)
  } by {
    prove every k in 0..lanes {
      copy_at(hashes, sources, lanes, k, lined)
          + copy_at(hashes, sources, lanes, k ^ distance, lined)
        == copy_at(old_hashes, old_sources, lanes, k, lined)
          + copy_at(old_hashes, old_sources, lanes, k ^ distance, lined)
    }
  }
}

proof fn lanes_are_shared(
  hashes: Row,
  sources: Row,
  lefts: Row,
  left_sources: Row,
  rights: Row,
  right_sources: Row,
  taken: Int,
) {
  require 0 <= taken <= lanes
  require every k in 0..lanes {
    lane_of(hashes, sources, k)
      == if k < taken {
        lane_of(lefts, left_sources, k)
      } else {
        lane_of(rights, right_sources, lanes - 1 - k)
      }
  }

  claim every lined: Lined {
    copies(hashes, sources, lanes, lined)
      == copies(lefts, left_sources, taken, lined)
        + copies(rights, right_sources, lanes - taken, lined)
  } by {
    prove every k in 0..lanes {
      copy_at(hashes, sources, lanes, k, lined)
        == copy_at(lefts, left_sources, taken, k, lined)
          + copy_at(rights, right_sources, lanes - taken, lanes - 1 - k, lined)
    }
  }
}

proof fn copies_are_counted(hashes: Row, sources: Row, size: Int, lined: Lined) {
  require 0 <= size <= lanes
  decreases size
  claim zipped(hashes, sources)[..size].count_of(lined) == copies(hashes, sources, size, lined)

  if size > 0 {
    copies_are_counted(hashes, sources, size - 1, lined)
    cases size
  }
}

proof fn copies_are_permuted(
  hashes: Row,
  sources: Row,
  lefts: Row,
  left_sources: Row,
  rights: Row,
  right_sources: Row,
  taken: Int,
) {
  spec row = zipped(hashes, sources)
  spec lowest =
    zipped(lefts, left_sources)[..taken] + zipped(rights, right_sources)[..lanes - taken]

  require 0 <= taken <= lanes
  require every lined: Lined {
    copies(hashes, sources, lanes, lined)
      == copies(lefts, left_sources, taken, lined)
        + copies(rights, right_sources, lanes - taken, lined)
  }

  claim is_permutation(row, lowest)
  claim if rises(hashes) { are_sorted(row) }

  prove every lined in row + lowest { row.count_of(lined) == lowest.count_of(lined) } by {
    copies_are_counted(hashes, sources, lanes, lined)
    copies_are_counted(lefts, left_sources, taken, lined)
    copies_are_counted(rights, right_sources, lanes - taken, lined)
  }
}

spec fn are_sorted(all: [Lined]) -> Bool {
  every k in 0..all.size, earlier in 0..k { all[earlier].hash <= all[k].hash }
}

spec fn are_in_order(all: [Lined]) -> Bool {
  are_sorted(all) and every lined in all { lined.hash != gap }
}

spec fn hash_at(all: [Lined], k: Int) -> u32 {
  if 0 <= k < all.size { all[k].hash } else { gap }
}

// Whether this many of the lowest `count` entries come from the left.
spec fn is_split(lefts: [Lined], rights: [Lined], count: Int, from_left: Int) -> Bool {
  from_right = count - from_left
  0 <= from_left <= lefts.size
    and 0 <= from_right <= rights.size
    and (from_left == 0 or lefts[from_left - 1].hash <= hash_at(rights, from_right))
    and (from_right == 0 or rights[from_right - 1].hash < hash_at(lefts, from_left))
}

// Whether `part` is the stretch of the merged entries from `at` on. It uses the left ones from
// `start` to `end`.
spec fn is_merge(
  lefts: [Lined],
  rights: [Lined],
  at: Int,
  start: Int,
  part: [Lined],
  end: Int,
) -> Bool {
  are_in_order(lefts)
    and are_in_order(rights)
    and is_split(lefts, rights, at, start)
    and is_split(lefts, rights, at + part.size, end)
    and start <= end <= start + part.size
    and are_sorted(part)
    and is_permutation(part, lefts[start..end] + rights[at - start..at + part.size - end])
}

proof fn merges_join(
  lefts: [Lined],
  rights: [Lined],
  at: Int,
  start: Int,
  front: [Lined],
  middle: Int,
  back: [Lined],
  end: Int,
) {
  require is_merge(lefts, rights, at, start, front, middle),
    is_merge(lefts, rights, at + front.size, middle, back, end)
  claim is_merge(lefts, rights, at, start, front + back, end)
}

proof fn merge_is_whole(lefts: [Lined], rights: [Lined], all: [Lined]) {
  require all.size == lefts.size + rights.size, is_merge(lefts, rights, 0, 0, all, lefts.size)
  claim are_in_order(all) and is_permutation(all, lefts + rights)
}

// Whether a row has the entries from `start` on, and then gaps.
spec fn is_row_of(all: [Lined], start: Int, row: [Lined]) -> Bool {
  start >= 0 and row.size == lanes and every k, lined in row {
    if start + k < all.size { lined == all[start + k] } else { lined.hash == gap }
  }
}

proof fn row_is_merged(
  lefts: [Lined],
  rights: [Lined],
  at: Int,
  start: Int,
  left_row: [Lined],
  right_row: [Lined],
  taken: Int,
  row: [Lined],
) {
  spec size = min(lanes, lefts.size + rights.size - at)
  spec end = min(start + taken, lefts.size)

  require are_in_order(lefts), are_in_order(rights), is_split(lefts, rights, at, start)
  require is_row_of(lefts, start, left_row),
    is_row_of(rights, at - start, right_row),
    0 <= taken <= lanes
  require taken == 0 or left_row[taken - 1].hash <= right_row[lanes - taken].hash
  require taken == lanes or right_row[lanes - 1 - taken].hash < left_row[taken].hash
  require row.size == lanes,
    are_sorted(row),
    is_permutation(row, left_row[..taken] + right_row[..lanes - taken])

  claim is_merge(lefts, rights, at, start, row[..size], end)
  claim size < lanes or start + taken <= lefts.size

  prove right_row[..lanes - taken] == rights[at - start..at + size - end]
  prove left_row[..end - start] == lefts[start..end]
  permutation_filter(
    row,
    left_row[..taken] + right_row[..lanes - taken],
    lined => lined.hash != gap,
  )
  gaps_come_last(left_row[..taken])
  gaps_come_last(right_row[..lanes - taken])
  gaps_come_last(row)
  prove end == start + taken or left_row[..taken][end - start].hash == gap
}

spec fn entries_in(row: [Lined]) -> [Lined] { row.filter(lined => lined.hash != gap) }

proof fn gaps_come_last(row: [Lined]) {
  spec size = entries_in(row).size

  require are_sorted(row)
  decreases row.size

  claim size <= row.size and entries_in(row) == row[..size]
  claim every k, lined in row { (lined.hash == gap) == (k >= size) }

  if row.size > 0 { gaps_come_last(row[..row.size - 1]) }
}
