// Goes through a table's entries in order, and finds them a batch of slots at a time.
part proofs/walking

import masks
import ./cells { Extra }
import ./lineups
import ./lineups { gap, lanes }
import ./slots { Table }

// A batch has a slot for each bit of a u64.
const batch_size = 64

// `waiting` has a bit for each entry that's still to come from the batch of slots before `end`.
// `passed` tells claims how many slots are behind it.
pub type Walk {
  end: Int = 0,
  waiting: u64 = 0,
  pub readonly passed: ProofOnly<Int> = proof_only(0),
} where end >= if waiting == 0 { 0 } else { batch_size }

pub fn Walk.new() -> Walk {
  proof zero_has_no_bits()
  Walk {}
}

pub spec fn Walk.is_on(self, hashes: [u32]) -> Bool {
  0 <= @passed <= min(@end, hashes.size)
    and (every at in hashes.size - lanes..hashes.size { at < 0 or hashes[at] == gap })
    and (every at in @passed..min(@end - batch_size, hashes.size) { hashes[at] == gap })
    and every k in 0..batch_size {
      at = @end - batch_size + k
      has_bit(@waiting, k) == (@passed <= at < hashes.size and hashes[at] != gap)
    }
}

// No more steps than this are left, so a loop over a walk gives it as its `decreases`. Each step
// either goes on to a later batch, or clears a bit of `waiting`.
pub inline fn Walk.steps_left<X: Extra>(self, table: Table<X>) -> i128 {
  i128(table.hashes.size + batch_size - @end) * (1 << batch_size) + @waiting
}

// Returns the next entry's slot. `prepare` is shown a whole batch first, so that it can ask for
// memory and have the cache misses overlap.
pub inline fn Walk.next<X: Extra>(edit self, table: Table<X>, prepare: fn(Size)) -> Size? {
  claim if result is some(at) {
    at < table.hashes.size and 0 <= @steps_left(table) < (old self).steps_left(table)
  }

  claim if (old self).is_on(table.hashes) {
    end = result else table.hashes.size
    old @passed <= end
      and (every at in old @passed..end { table.hashes[at] == gap })
      and if result is some(at) {
        @is_on(table.hashes) and @passed == at + 1 and table.has_entry_at(at)
      }
  }

  while @waiting == 0 {
    // Without this and the next, `stet check` can't tell that the loops over a walk end.
    invariant @passed == old @passed and @end >= old @end

    // The walk is just as it was, or else it's on a later batch that starts in the table.
    invariant if @end == old @end {
      @waiting == old @waiting
    } else {
      @end < table.hashes.size + batch_size
    }

    invariant if (old self).is_on(table.hashes) { @is_on(table.hashes) }

    if @end >= table.hashes.size { return none }
    start = @end
    @waiting = entries_from(table, start)
    @end += batch_size
    each_bit(@waiting, bit => prepare(start + bit))
  }

  bit = masks.first_set_bit(@waiting)
  at = @end - batch_size + bit
  proof lowest_is_cleared(@waiting)
  proof if (old self).is_on(table.hashes) { passes_gaps(self, table.hashes, bit) }
  @waiting = masks.clear_first_set_bit(@waiting)
  @passed = proof_only(at + 1)
  if at >= table.hashes.size { panic("a walk stays in one table") }
  at
}

inline fn each_bit(bits: u64, visit: fn(Int)) {
  var rest = bits
  while rest != 0 {
    visit(masks.first_set_bit(rest))
    rest = masks.clear_first_set_bit(rest)
  }
}

// Returns a bit for each slot in the batch from `start` on, which is set if it has an entry.
inline fn entries_from<X: Extra>(table: Table<X>, start: Size) -> u64 {
  spec whole_rows = (table.hashes.size - start) / lanes
  claim every k in 0..batch_size {
    has_bit(result, k) == (k < whole_rows * lanes and table.has_entry_at(start + k))
  }

  var entries: u64 = 0
  for row in 0..min((table.hashes.size - start) / lanes, batch_size / lanes) {
    invariant every k in 0..batch_size {
      has_bit(entries, k) == (k < row * lanes and table.has_entry_at(start + k))
    }

    entries |= u64(lineups.lanes_below(table.hashes, start + row * lanes, gap)) << (row * lanes)
  }

  entries
}
