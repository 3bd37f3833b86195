// Why a slot spells out only one text.
part of words

pub proof fn spelling_determines_text(a: Str, b: Str) {
  claim if spelled_print(a) is some(print) and spelled_print(b) is some(other) {
    if print.hash == other.hash and print.cell.extra == other.cell.extra { a == b }
  }

  if spelled_print(a) is some(print) and spelled_print(b) is some(other) {
    if print.hash == other.hash and print.cell.extra == other.cell.extra {
      hash_determines_back(padded(a).0, padded(a).1, padded(b).1)
    }
  }
}

proof fn hash_determines_back(front: u64, back: u32, other_back: u32) {
  require spelling_hash(front, back) == spelling_hash(front, other_back)
  claim back == other_back

  salt = u32(splitmix.mix(front) >> 32)
  n = (salt ^ back) *% 0x85eb_ca6b
  other_n = (salt ^ other_back) *% 0x85eb_ca6b

  // The steps are undone from last to first, starting with this product.
  product_determines(n ^ (n >> 15), other_n ^ (other_n >> 15), 0xc2b2_ae35, 0x7ed1_b41d)
  shift_is_undone(n)
  shift_is_undone(other_n)
  product_determines(salt ^ back, salt ^ other_back, 0x85eb_ca6b, 0xa5cb_9243)
  xor_is_undone(salt, back)
  xor_is_undone(salt, other_back)
}

proof fn xor_is_undone(salt: u32, n: u32) { claim salt ^ (salt ^ n) == n by bits }

proof fn shift_is_undone(n: u32) {
  spec folded = n ^ (n >> 15)
  claim folded ^ (folded >> 15) ^ (folded >> 30) == n by bits
}

proof fn product_determines(a: u32, b: u32, factor: u32, inverse: u32) {
  require factor *% inverse == 1, a *% factor == b *% factor
  claim a == b

  whole = 1 << 32
  apart = Int(a) * factor / whole - Int(b) * factor / whole
  over = Int(factor) * inverse / whole
  prove (Int(a) - b) * factor == apart * whole
  prove Int(a) - b == (apart * inverse - (Int(a) - b) * over) * whole
}

// How many of the first `end` texts are in a group.
spec fn group_size(texts: [Text], group: Int, end: Int) -> Int {
  claim 0 <= result <= max(end, 0)

  if not 0 < end <= texts.size { return 0 }
  group_size(texts, group, end - 1) + Int(size_group(texts[end - 1]) == group)
}

spec fn group_start(texts: [Text], group: Int) -> Int {
  (if group > 0 { group_size(texts, 0, texts.size) } else { 0 })
    + (if group > 1 { group_size(texts, 1, texts.size) } else { 0 })
    + (if group > 2 { group_size(texts, 2, texts.size) } else { 0 })
}

spec fn place_of(texts: [Text], at: Int) -> Int {
  if not 0 <= at < texts.size { return -1 }
  group_start(texts, size_group(texts[at])) + group_size(texts, size_group(texts[at]), at)
}

proof fn groups_grow(texts: [Text], group: Int, low: Int, high: Int) {
  require 0 <= low <= high <= texts.size
  decreases high - low
  claim group_size(texts, group, low) <= group_size(texts, group, high)

  if low < high { groups_grow(texts, group, low, high - 1) }
}

proof fn places_differ(texts: [Text]) {
  claim group_start(texts, 3) + group_size(texts, 3, texts.size) == texts.size
  claim every at in 0..texts.size { 0 <= place_of(texts, at) < texts.size } by {
    groups_grow(texts, size_group(texts[at]), at + 1, texts.size)
  }

  claim every at in 0..texts.size, earlier in 0..at {
    place_of(texts, earlier) != place_of(texts, at)
  } by {
    groups_grow(texts, size_group(texts[at]), at + 1, texts.size)
    groups_grow(texts, size_group(texts[earlier]), earlier + 1, texts.size)
    groups_grow(texts, size_group(texts[earlier]), earlier + 1, at)
  }
}
