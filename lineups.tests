// Rounds the slots up to whole rows.
fn gathered(slots: [u32], limit: u32, first_source: u32) -> Lineup {
  var lineup = Lineup.new()
  lineup.gather(slots + [gap; lanes], limit, first_source)
  lineup
}

fn Lineup.entries(self) -> List<(u32, u32)> {
  expect @hashes[@size..@size + lanes] == [gap; lanes]
  List.filled_by(@size, at => (@hashes[at], @sources[at]))
}

test "gathering is a filter" (slots: List<u32>, limit: u32, first_source: u16) {
  all = List.filled_by(slots.size, at => (slots[at], u32(first_source + at)))
  expect gathered(slots, limit, first_source).entries() == all.filter(entry => entry.0 < limit)
}
