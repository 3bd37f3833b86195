// Goes through a table's entries, in an order that's safe to add to another table.
//
// Hash order isn't safe. The first keys would all have the lowest hashes, so in a table that's
// still small they'd pile up in one run, and a loop that copies a bag would take quadratic time.
// So this visits short blocks of slots, numbered by a counter with its bits reversed. Wherever it
// has got to, the blocks so far are spread evenly over the table.
import ./counts { Count }
import ./slots { Slot, Table }

const block_size = 32

pub type Entries<K: Equal + Copy> {
  slots: [Slot<K>],
  block: [Slot<K>],  // What's left of the current block.
  counter: u64,
  counter_bits: Int,
}

pub fn entries<K: Equal + Copy>(stored: Table<K>) -> Entries<K> {
  last_block = (stored.slots.size - 1) / block_size
  counter_bits = max(last_block.bit_width(), 1)
  Entries { slots: stored.slots, block: stored.slots[..0], counter: 0, counter_bits }
}

pub Entries<K> is Iterator {
  fn next(edit self) -> (read K, Count)? {
    loop {
      while not @block.is_empty() {
        block = @block
        @block = block[1..]
        if block[0].key is some(key) { return (key, block[0].count) }
      }

      if @counter >> @counter_bits != 0 { return none }
      start = Int(@counter.reverse_bits() >> (64 - @counter_bits)) * block_size
      @counter += 1
      if start < @slots.size { @block = @slots[start..].first_items(block_size) }
    }
  }
}
