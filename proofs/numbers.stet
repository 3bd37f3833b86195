// Why scrambling an integer loses nothing.
part of numbers

pub proof fn scramble_is_undone(hash: u64) {
  claim unscramble(scramble(hash)) == hash

  n = hash ^ salt
  first = n ^ (n >> 30)
  second = first *% 0xbf58_476d_1ce4_e5b9
  third = second ^ (second >> 27)
  fourth = third *% 0x94d0_49bb_1331_11eb
  mixed = fourth ^ (fourth >> 31)
  prove mixed ^ (mixed >> 31) ^ (mixed >> 62) == fourth by bits
  inverse_undoes(third, 0x94d0_49bb_1331_11eb, 0x3196_42b2_d24d_8ec3)
  prove third ^ (third >> 27) ^ (third >> 54) == second by bits
  inverse_undoes(first, 0xbf58_476d_1ce4_e5b9, 0x96de_1b17_3f11_9089)

  // The first shift is undone last.
  prove first ^ (first >> 30) ^ (first >> 60) == n by bits

  // That leaves only the salt.
  prove n ^ salt == hash by bits
}

proof fn inverse_undoes(n: u64, factor: u64, inverse: u64) {
  require factor *% inverse == 1
  claim (n *% factor) *% inverse == n

  whole = 1 << 64
  over = Int(factor) * inverse / whole
  prove Int(n) * factor * inverse == n * (over * whole + 1)
}
