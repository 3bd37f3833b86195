// A counter whose bits are reversed comes to every block, and to each just once.
part of listing

proof fn mirror_is_undone(number: u64, bits: Bits) {
  require number < 1 << bits
  claim mirror(number, bits) < 1 << bits and mirror(mirror(number, bits), bits) == number

  unfold mirror(number, bits)
}

proof fn turns_are_taken(counter: u64, bits: Bits) {
  claim every at in 0..block_size << bits {
    turn_of(at, bits) < 1 << bits
      and (turn_of(at, bits) == counter)
        == (counter < 1 << bits and at / block_size == mirror(counter, bits))
  } by {
    // A block's turn leads back to that block, and a turn's block leads back to that turn.
    mirror_is_undone(u64(at / block_size), bits)
    if counter < 1 << bits { mirror_is_undone(counter, bits) }
  }
}
