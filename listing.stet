// Goes through a table's entries, in an order that's safe to add to another table.
//
// Hash order isn't safe. The first keys would all have the lowest hashes, so in a table that's
// still small they'd pile up in one run, and a loop that copies a bag would take quadratic time.
// So this visits short blocks of slots, numbered by a counter with its bits reversed. Wherever it
// has got to, the blocks so far are spread evenly over the table.
part proofs/listing

import ./counts { Count }
import ./keys { Form }
import ./slots { gap }
import ./storing { Store }

const block_size = 32

type Bits = Int where 1 <= it <= 48

inline fn reversed(number: u64, bits: Bits) -> u64 {
  claim result == mirror(number, bits)

  number.reverse_bits() >> (64 - bits)
}

spec fn mirror(number: u64, bits: Bits) -> u64 {
  opaque

  number.reverse_bits() >> (64 - bits)
}

// What the counter is when a slot's block is started.
spec fn turn_of(at: Size, bits: Bits) -> Int { mirror(u64(at / block_size), bits) }

pub type Entries<K: Equal + Copy, F: Form<K>> {
  stored: read Store<K, F>,
  at: Size,  // What's left of the current block is from here to `block_end`.
  block_end: Size,
  counter: u64,
  counter_bits: Bits,
} where block_end <= stored.slots.hashes.size
  claim @stored.slots.hashes.size <= block_size << @counter_bits
  claim every at in @at..@block_end { turn_of(at, @counter_bits) < @counter }

internal spec fn Entries.source(self) -> Store<K, F> { @stored }

// The slot of the entry that was just given.
internal spec fn Entries.last_slot(self) -> Int { @at - 1 }

// No more slots than this are still to be looked at. So a loop over the entries ends.
internal inline fn Entries.slots_left(self) -> Int {
  Int((1 << 48) - min(@counter, 1 << 48)) * block_size + max(@block_end - @at, 0)
}

// Whether a slot has an entry that's still to be given.
internal spec fn Entries.is_due(self, at: Int) -> Bool {
  @stored.slots.has_entry_at(at)
    and (@at <= at < @block_end or turn_of(at, @counter_bits) >= @counter)
}

pub fn entries<K: Equal + Copy, F: Form<K>>(stored: Store<K, F>) -> Entries<K, F> {
  claim identical(result.stored, stored)
  claim every at: Int { result.is_due(at) == stored.slots.has_entry_at(at) }

  last_block = (stored.slots.hashes.size - 1) / block_size
  counter_bits = max(last_block.bit_width(), 1)
  Entries { stored, at: 0, block_end: 0, counter: 0, counter_bits }
}

pub Entries<K, F> is Iterator {
  fn next(edit self) -> (read K, Count)? {
    claim identical(@stored, old @stored)
    claim result is none or @slots_left() < (old self).slots_left()
    claim if result is some((key, count)) {
      given = @last_slot()
      (old self).is_due(given)
        and identical(key, @stored.key(given))
        and count == @stored.slots.cells.count(given)
        and every at: Int { @is_due(at) == ((old self).is_due(at) and at != given) }
    } else {
      every at: Int { not (old self).is_due(at) and not @is_due(at) }
    }

    loop {
      decreases (1 << 48) - min(@counter, 1 << 48)
      invariant @slots_left() <= (old self).slots_left()
      invariant every at: Int { @is_due(at) == (old self).is_due(at) }

      while @at < @block_end {
        at = @at
        @at += 1
        if @stored.slots.hashes[at] != gap {
          return (@stored.key(at), @stored.slots.cells.count(at))
        }
      }

      proof turns_are_taken(@counter, @counter_bits)
      if @counter >> @counter_bits != 0 { return none }
      @at = Int(reversed(@counter, @counter_bits)) * block_size
      @block_end = min(@at + block_size, @stored.slots.hashes.size)
      @counter += 1
      for at in @at..@block_end { @stored.prefetch_key(at) }
    }
  }
}
