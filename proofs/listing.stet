// A counter whose bits are reversed comes to every block, and to each just once, whichever is
// first.
part of listing

proof fn mirror_is_undone(number: u64, bits: Bits) {
  require number < 1 << bits
  claim mirror(number, bits) < 1 << bits and mirror(mirror(number, bits), bits) == number

  unfold mirror(number, bits)
}

proof fn flip_is_undone(number: u64, first: u64, bits: Bits) {
  require number < 1 << bits, first < 1 << bits
  claim number ^ first < 1 << bits and (number ^ first) ^ first == number
}

proof fn turns_are_taken(counter: u64, first: u64, bits: Bits) {
  require first < 1 << bits
  claim every at in 0..block_size << bits {
    turn_of(at, first, bits) < 1 << bits
      and (turn_of(at, first, bits) == counter)
        == (counter < 1 << bits and at / block_size == mirror(counter, bits) ^ first)
  } by {
    block = u64(at / block_size)
    flip_is_undone(block, first, bits)

    // A block's turn leads back to that block, and a turn's block leads back to that turn.
    mirror_is_undone(block ^ first, bits)
    if counter < 1 << bits {
      mirror_is_undone(counter, bits)
      flip_is_undone(mirror(counter, bits), first, bits)
    }
  }
}
