// Rounds the slots up to whole rows.
fn gathered(slots: [u32], limit: u32, first_source: u32) -> Lineup {
  var lineup = Lineup.new()
  lineup.gather(slots + [gap; lanes], limit, first_source)
  lineup
}

fn Lineup.entries(self) -> List<(u32, u32)> {
  expect @hashes[@size..@size + lanes] == [gap; lanes]
  List.filled_by(@size, at => (@hashes[at], @sources[at]))
}

test "gathering is a filter" (slots: List<u32>, limit: u32, first_source: u16) {
  all = List.filled_by(slots.size, at => (slots[at], u32(first_source + at)))
  expect gathered(slots, limit, first_source).entries() == all.filter(entry => entry.0 < limit)
}

// Hashes that are often equal, and that lie at both ends of their range.
fn sorted_hashes(picks: [u8]) -> List<u32> {
  picks.map(pick => if pick < 200 { u32(pick / 4) } else { gap - 1 - u32(pick % 8) }).sorted()
}

test "merging is a sort, and finds every tie" (left: List<u8>, right: List<u8>) {
  lefts = gathered(sorted_hashes(left), gap, 0)
  rights = gathered(sorted_hashes(right), gap, u32(left.size))
  var merged = Lineup.new(), ties = List<u32>()
  merged.merge(lefts, rights)
  all = merged.entries()
  expect all.is_sorted_by(entry => entry.0)
  expect all.sorted() == (lefts.entries() + rights.entries()).sorted()

  tie_count = merged.find_ties(edit ties)
  tied =
    List.filled_by(max(all.size - 1, 0), at => u32(at)).filter(at => all[at].0 == all[at + 1].0)
  expect ties[..tie_count] == tied

  for at in tied { merged.join(at, at + 1, all[at].1) }
  merged.close_up()
  var firsts = copy all
  firsts.dedup_by(entry => entry.0)
  expect merged.entries() == firsts
}
