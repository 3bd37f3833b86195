// Why a slot spells out only one text.
part of words

pub proof fn spelling_determines_text(a: Str, b: Str) {
  claim if spelled_print(a) is some(print) and spelled_print(b) is some(other) {
    if print.hash == other.hash and print.cell.extra == other.cell.extra { a == b }
  }

  if spelled_print(a) is some(print) and spelled_print(b) is some(other) {
    if print.hash == other.hash and print.cell.extra == other.cell.extra {
      hash_determines_back(padded(a).0, padded(a).1, padded(b).1)
      padding_determines_text(a, b)
    }
  }
}

proof fn hash_determines_back(front: u64, back: u32, other_back: u32) {
  require spelling_hash(front, back) == spelling_hash(front, other_back)
  claim back == other_back

  salt = u32(splitmix.mix(front) >> 32)
  n = (salt ^ back) *% 0x85eb_ca6b
  other_n = (salt ^ other_back) *% 0x85eb_ca6b
  product_determines(n ^ (n >> 15), other_n ^ (other_n >> 15), 0xc2b2_ae35, 0x7ed1_b41d)
  shift_is_undone(n)
  shift_is_undone(other_n)
  product_determines(salt ^ back, salt ^ other_back, 0x85eb_ca6b, 0xa5cb_9243)
  xor_is_undone(salt, back)
  xor_is_undone(salt, other_back)
}

proof fn xor_is_undone(salt: u32, n: u32) { claim salt ^ (salt ^ n) == n by bits }

proof fn shift_is_undone(n: u32) {
  spec folded = n ^ (n >> 15)
  claim folded ^ (folded >> 15) ^ (folded >> 30) == n by bits
}

proof fn product_determines(a: u32, b: u32, factor: u32, inverse: u32) {
  require factor *% inverse == 1, a *% factor == b *% factor
  claim a == b

  whole = 1 << 32
  apart = Int(a) * factor / whole - Int(b) * factor / whole
  over = Int(factor) * inverse / whole
  prove (Int(a) - b) * factor == apart * whole
  prove Int(factor) * inverse == over * whole + 1
  prove (Int(a) - b) * factor * inverse == (Int(a) - b) * (over * whole + 1)
  prove Int(a) - b == (apart * inverse - (Int(a) - b) * over) * whole
}

proof fn padding_determines_text(a: [u8], b: [u8]) {
  require 1 <= a.size <= longest_spelled, a[a.size - 1] != 0
  require 1 <= b.size <= longest_spelled, b[b.size - 1] != 0
  require quad(a, 0) == quad(b, 0), quad(a, 4) == quad(b, 4), quad(a, 8) == quad(b, 8)
  claim a == b

  prove every at in 0..longest_spelled { byte_or_zero(a, at) == byte_or_zero(b, at) } by {
    cases at
  }

  prove byte_or_zero(a, a.size - 1) == byte_or_zero(b, a.size - 1)
  prove byte_or_zero(a, b.size - 1) == byte_or_zero(b, b.size - 1)
  prove every at in 0..a.size { a[at] == b[at] } by {
    prove byte_or_zero(a, at) == byte_or_zero(b, at)
  }
}
