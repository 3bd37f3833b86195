// Why the lowest bit that's waiting is a walk's next entry.
part of walking

proof fn lowest_is_cleared(bits: u64) {
  spec lowest = masks.first_set_bit(bits)

  require bits != 0

  claim has_bit(bits, lowest) and every k in 0..lowest { not has_bit(bits, k) }
  claim every k in 0..batch_size {
    has_bit(masks.clear_first_set_bit(bits), k) == (has_bit(bits, k) and k != lowest)
  }
}

proof fn passes_gaps(walk: Walk, hashes: [u32], clear_bits: Int) {
  require walk.is_on(hashes),
    clear_bits <= batch_size,
    every k in 0..clear_bits { not has_bit(walk.waiting, k) }
  claim every at in walk.passed..min(walk.end - batch_size + clear_bits, hashes.size) {
    hashes[at] == gap
  }
}
