// Rounds the slots up to whole rows.
fn gathered(slots: [u32], limit: u32, first_source: u32) -> Lineup {
  var lineup = Lineup.new()
  lineup.gather(slots + [gap; lanes], limit, first_source)
  lineup
}

fn Lineup.entries(self) -> List<(u32, u32)> {
  expect @hashes[@size..@size + lanes] == [gap; lanes]
  List.filled_by(@size, at => (@hashes[at], @sources[at]))
}

test "gathering is a filter" (slots: List<u32>, limit: u32, first_source: u16) {
  all = List.filled_by(slots.size, at => (slots[at], u32(first_source + at)))
  expect gathered(slots, limit, first_source).entries() == all.filter(entry => entry.0 < limit)
}

// Hashes that are often equal, and that lie at both ends of their range.
fn sorted_hashes(picks: [u8]) -> List<u32> {
  picks.map(pick => if pick < 200 { u32(pick / 4) } else { gap - 1 - u32(pick % 8) }).sorted()
}

test "merging is a sort" (left: List<u8>, right: List<u8>) {
  lefts = gathered(sorted_hashes(left), gap, 0)
  rights = gathered(sorted_hashes(right), gap, u32(left.size))
  var merged = Lineup.new()
  merged.merge(lefts, rights)
  all = merged.entries()
  expect all.is_sorted_by(entry => entry.0)
  expect all.sorted() == (lefts.entries() + rights.entries()).sorted()
}

test "a partner is the first entry with the same hash" (left: List<u8>, right: List<u8>) {
  var lefts = gathered(sorted_hashes(left), gap, 0), partners = List<u32>()
  rights = sorted_hashes(right)
  lefts.find_partners(gathered(rights, gap, 7), edit partners, () => {})
  expected = lefts.entries().map(((hash, _)) => rights.find(hash).map(at => u32(at + 7)) else gap)
  expect partners == expected + [gap; 2 * lanes]

  alone = lefts.entries().filter(((hash, _)) => not rights.has(hash))
  lefts.keep_unpartnered(partners, 5)
  expect lefts.entries() == alone.map(((hash, source)) => (hash, source + 5))
}
