// Goes through a table's entries, in an order that's safe to add to another table.
//
// Hash order isn't safe. The first keys would all have the lowest hashes, so in a table that's
// still small they'd pile up in one run, and a loop that copies a bag would take quadratic time.
// So this visits short blocks of slots, numbered by a counter with its bits reversed. Wherever it
// has got to, the blocks so far are spread evenly over the table.
import ./counts { Count }
import ./keys { Form }
import ./slots { gap }
import ./storing { Store }

const block_size = 32

pub type Entries<K: Equal + Copy, F: Form<K>> {
  stored: read Store<K, F>,
  at: Size,  // What's left of the current block is from here to `block_end`.
  block_end: Size,
  counter: u64,
  counter_bits: Int where 1 <= it <= 48,
} where block_end <= stored.slots.hashes.size

pub fn entries<K: Equal + Copy, F: Form<K>>(stored: Store<K, F>) -> Entries<K, F> {
  last_block = (stored.slots.hashes.size - 1) / block_size
  counter_bits = max(last_block.bit_width(), 1)
  Entries { stored, at: 0, block_end: 0, counter: 0, counter_bits }
}

pub Entries<K, F> is Iterator {
  fn next(edit self) -> (read K, Count)? {
    loop {
      decreases (1 << 48) - min(@counter, 1 << 48)

      while @at < @block_end {
        at = @at
        @at += 1
        if @stored.slots.hashes[at] != gap {
          return (@stored.key(at), @stored.slots.cells.count(at))
        }
      }

      if @counter >> @counter_bits != 0 { return none }
      @at = Int(@counter.reverse_bits() >> (64 - @counter_bits)) * block_size
      @block_end = min(@at + block_size, @stored.slots.hashes.size)
      @counter += 1
      for at in @at..@block_end { @stored.prefetch_key(at) }
    }
  }
}
