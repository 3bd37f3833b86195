// Goes through a table's entries, in an order that's safe to add to another table.
//
// Where an entry comes mustn't depend on its hash. If it did, the first entries of one large bag,
// or the fifth of each of many bags, would pile up in one part of the table that they're added to.
// That takes quadratic time once a part gets a quarter more than its share.
//
// So the entries are shuffled, by random numbers whose seed depends on all of the table's keys.
// Short blocks of slots are poured into a pool, and each entry is drawn from that. The blocks are
// numbered by a counter with its bits reversed, so those so far are spread evenly over the table.
part proofs/listing

import splitmix
import ./counts { Count }
import ./keys { Form }
import ./lineups { lanes }
import ./slots { gap }
import ./storing { Store }

const block_size = 32

// A pool has to mix many blocks, or the entries of a block with many gaps would be favored.
const pool_size = 256

type Bits = Int where 1 <= it <= 48

// The block that's poured when the counter has this value. The one numbered `first` is poured at 0.
inline fn block_for(counter: u64, first: u64, bits: Bits) -> u64 {
  claim result == mirror(counter, bits) ^ first

  (counter.reverse_bits() >> (64 - bits)) ^ first
}

spec fn mirror(number: u64, bits: Bits) -> u64 {
  opaque

  number.reverse_bits() >> (64 - bits)
}

// What the counter is when a slot's block is poured.
spec fn turn_of(at: Size, first: u64, bits: Bits) -> Int {
  mirror(u64(at / block_size) ^ first, bits)
}

inline fn draw_below(edit random: u64, limit: Size) -> Size {
  claim result < max(limit, 1)

  Int((i128(splitmix.next(edit random)) * limit) >> 64)
}

// Draws the block to start from. Its chance goes by how many entries it has, so that each entry is
// as likely to come first.
fn draw_block(edit random: u64, hashes: [u32]) -> Size {
  claim result == 0 or result * block_size < hashes.size

  if hashes.size <= block_size { return 0 }

  // A table is never so sparse that more tries would matter.
  for _ in 0..256 {
    at = draw_below(edit random, hashes.size)
    if hashes[at] != gap { return at / block_size }
  }

  0
}

pub type Entries<K: Equal + Copy, F: Form<K>> {
  stored: read Store<K, F>,
  pool: List<Size>,  // The slots of the entries that have been poured, and not yet drawn.
  random: u64,
  first_block: u64,
  counter: u64,
  counter_bits: Bits,
  last_slot: ProofOnly<Int> = proof_only(-1),  // The slot of the entry that was just given.
}
  claim @stored.slots.hashes.size <= block_size << @counter_bits
  claim @first_block < 1 << @counter_bits
  claim every at in @pool {
    @stored.slots.has_entry_at(at) and turn_of(at, @first_block, @counter_bits) < @counter
  }
  claim has_no_repeat(@pool)

spec fn has_no_repeat(slots: [Size]) -> Bool {
  every k in 0..slots.size, earlier in 0..k { slots[earlier] != slots[k] }
}

internal spec fn Entries.source(self) -> Store<K, F> { @stored }

// No more slots than this are still to be looked at. So a loop over the entries ends.
internal inline fn Entries.slots_left(self) -> Int {
  Int((1 << 48) - min(@counter, 1 << 48)) * block_size + @pool.size
}

// Whether a slot has an entry that's still to be given.
internal spec fn Entries.is_due(self, at: Int) -> Bool {
  @stored.slots.has_entry_at(at)
    and (@pool.has(at) or turn_of(at, @first_block, @counter_bits) >= @counter)
}

pub fn entries<K: Equal + Copy, F: Form<K>>(stored: Store<K, F>) -> Entries<K, F> {
  claim identical(result.stored, stored)
  claim every at: Int { result.is_due(at) == stored.slots.has_entry_at(at) }

  last_block = (stored.slots.hashes.size - 1) / block_size
  counter_bits = max(last_block.bit_width(), 1)
  var random = u64(stored.slots.digest), pool = List<Size>()
  first_block = u64(draw_block(edit random, stored.slots.hashes))
  pool.reserve_exact(min(stored.slots.size, pool_size) + block_size)
  Entries { stored, pool, random, first_block, counter: 0, counter_bits }
}

// Adds the next block's entries to the pool.
fn Entries.pour(edit self) {
  require @counter >> @counter_bits == 0
  claim identical(@stored, old @stored) and @counter == old @counter + 1
  claim @counter_bits == old @counter_bits and @pool.size <= old @pool.size + block_size
  claim every at: Int { @is_due(at) == (old self).is_due(at) }

  proof turns_are_taken(@counter, @first_block, @counter_bits)
  hashes = @stored.slots.hashes[..]
  start = min(Int(block_for(@counter, @first_block, @counter_bits)) * block_size, hashes.size)
  end = min(start + block_size, hashes.size)
  poured = @pool.size
  push_entries(edit @pool, hashes, start, end)
  @counter += 1
  for at in start..end by lanes { @stored.slots.prefetch_row(at) }
  for at in @pool[poured..] { @stored.prefetch_key(at) }
}

// Gaps are hard to predict, so each slot is written, and the next goes over it if it's a gap.
inline fn push_entries(edit slots: List<Size>, hashes: [u32], start: Size, end: Size) {
  require start <= end <= hashes.size
  claim are_pushed(old slots, slots, hashes, start, end)

  var size = slots.size
  slots.grow_by(end - start, 0)
  edit room = slots[..]
  for at in start..end {
    room[size] = at
    size += Int(hashes[at] != gap)
  }

  slots.truncate(size)
}

// Whether the earlier slots are followed by those from `start` to `end` that have entries.
spec fn are_pushed(earlier: [Size], slots: [Size], hashes: [u32], start: Int, end: Int) -> Bool {
  0 <= start <= end <= hashes.size
    and earlier.size <= slots.size <= earlier.size + end - start
    and (every k in 0..earlier.size { slots[k] == earlier[k] })
    and (every k in earlier.size..slots.size {
      start <= slots[k] < end and hashes[slots[k]] != gap
    })
    and (every k in earlier.size..slots.size, before in earlier.size..k {
      slots[before] < slots[k]
    })
    and every at in start..end { hashes[at] == gap or slots.has(at) }
}

pub Entries<K, F> is Iterator {
  fn next(edit self) -> (read K, Count)? {
    claim identical(@stored, old @stored)
    claim result is none or @slots_left() < (old self).slots_left()
    claim if result is some((key, count)) {
      given: Int = @last_slot
      (old self).is_due(given)
        and identical(key, @stored.key(given))
        and count == @stored.slots.cells.count(given)
        and every at: Int { @is_due(at) == ((old self).is_due(at) and at != given) }
    } else {
      every at: Int { not (old self).is_due(at) and not @is_due(at) }
    }

    // The first entry needs just one block, so a caller who only wants that doesn't pay for more.
    wanted = if @counter == 0 { 1 } else { pool_size }
    while @pool.size < wanted and @counter >> @counter_bits == 0 {
      decreases (1 << 48) - min(@counter, 1 << 48)
      invariant identical(@stored, old @stored) and @slots_left() <= (old self).slots_left()
      invariant every at: Int { @is_due(at) == (old self).is_due(at) }

      @pour()
    }

    proof turns_are_taken(@counter, @first_block, @counter_bits)
    if @pool.is_empty() { return none }
    at = @pool.swap_remove(draw_below(edit @random, @pool.size))
    @last_slot = proof_only(at)
    (@stored.key(at), @stored.slots.cells.count(at))
  }
}
