// Goes through two tables together from front to back, a stretch of hashes at a time.
import ./cells { Extra }
import ./lineups { Lineup }
import ./slots { Stretch, Table, stretch_width }

// In `merged`, the sources count the left stretch's slots and then the right one's.
pub type Sweep {
  width: u32,
  pub readonly left: Stretch = Stretch {},
  pub readonly right: Stretch = Stretch {},
  pub readonly lefts: Lineup = Lineup.new(),
  rights: Lineup = Lineup.new(),
  pub readonly merged: Lineup = Lineup.new(),
  ties: List<u32> = [],
}

pub fn Sweep.new<X: Extra>(left: Table<X>, right: Table<X>) -> Sweep {
  Sweep { width: stretch_width(left.hashes.size + right.hashes.size) }
}

// Lines up the next stretch of both tables, or returns false at their end.
pub fn Sweep.advance<X: Extra>(edit self, left: Table<X>, right: Table<X>) -> Bool {
  @left = left.stretch_after(@left, @width) else return false
  @right = right.stretch_after(@right, @width) else return false
  @lefts.gather(left.rows_of(@left), @left.limit, 0)
  @rights.gather(right.rows_of(@right), @right.limit, u32(@left.size()))
  @merged.merge(@lefts, @rights)
  true
}

// Calls `is_shared` with the sources of each left entry and right entry that have the same hash. If
// it says that they have the same key too, the right one is dropped.
pub inline fn Sweep.match_up<E>(edit self, is_shared: fn(Size, Size) -> Bool fails E) fails E {
  tie_count = @merged.find_ties(edit @ties)
  split = @left.size()
  var tie = 0
  while tie < tie_count {
    start = Int(@ties[tie])
    hash = @merged.hashes[start]
    if @merged.hashes[start + 2] != hash {
      low = min(@merged.sources[start], @merged.sources[start + 1])
      high = max(@merged.sources[start], @merged.sources[start + 1])
      if low < split <= high and is_shared(low, high) { @merged.join(start, start + 1, low) }
      tie += 1
      continue
    }

    // Keys that share a hash are in no order, so each is tried with all of the other side's.
    var end = start + 3
    while @merged.hashes[end] == hash { end += 1 }
    for at in start..end {
      low = @merged.sources[at]
      if low >= split { continue }
      for other_at in start..end {
        high = @merged.sources[other_at]
        if high >= split and is_shared(low, high) {
          @merged.join(at, other_at, low)
          break
        }
      }
    }

    tie += end - start - 1
  }
}

// Takes the entries that were dropped out of `merged`.
pub fn Sweep.close_up(edit self) { @merged.close_up() }
