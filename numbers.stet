// Integers aren't kept at all. Scrambling one loses nothing, so its slot is enough to rebuild it.
import splitmix
import ./cells { Cell, Extra, Id, id_bits }
import ./keys { Form }

// An integer type. `from_hash` undoes its `Hashed.hash`. It says `read` because only a known
// type can be lent without being stored somewhere.
pub trait Whole: Plain { from_hash(hash: u64) -> read Self }

Int is Whole {
  fn from_hash(hash: u64) -> read Int { Int.wrap(hash) }
}

i32 is Whole {
  fn from_hash(hash: u64) -> read i32 { i32.wrap(hash) }
}

u64 is Whole {
  fn from_hash(hash: u64) -> read u64 { hash }
}

u32 is Whole {
  fn from_hash(hash: u64) -> read u32 { u32.wrap(hash) }
}

// The hash has the top of the scrambled number, and the id has the bottom. They overlap by 8 bits.
pub data Scrambled<K: Whole> {}

pub Scrambled<K> is Extra {
  fn blank() -> Self { Scrambled {} }
}

pub inline fn id_of(scrambled: u64) -> Id { Int(scrambled & ((1 << id_bits) - 1)) }

// Undoes `splitmix.mix`.
pub fn unscramble(scrambled: u64) -> u64 {
  var n = scrambled
  n = (n ^ (n >> 31) ^ (n >> 62)) *% 0x3196_42b2_d24d_8ec3
  n = (n ^ (n >> 27) ^ (n >> 54)) *% 0x96de_1b17_3f11_9089
  n ^ (n >> 30) ^ (n >> 60)
}

pub proof fn unscramble_undoes_mix(n: u64) {
  claim unscramble(splitmix.mix(n)) == n

  first = n ^ (n >> 30)
  second = first *% 0xbf58_476d_1ce4_e5b9
  third = second ^ (second >> 27)
  fourth = third *% 0x94d0_49bb_1331_11eb
  mixed = fourth ^ (fourth >> 31)
  prove mixed == splitmix.mix(n)
  prove mixed ^ (mixed >> 31) ^ (mixed >> 62) == fourth by bits
  inverse_undoes(third, 0x94d0_49bb_1331_11eb, 0x3196_42b2_d24d_8ec3)
  prove third ^ (third >> 27) ^ (third >> 54) == second by bits
  inverse_undoes(first, 0xbf58_476d_1ce4_e5b9, 0x96de_1b17_3f11_9089)
  prove first ^ (first >> 30) ^ (first >> 60) == n by bits
}

proof fn inverse_undoes(n: u64, factor: u64, inverse: u64) {
  require factor *% inverse == 1
  claim (n *% factor) *% inverse == n

  whole = 1 << 64
  lost = Int(n) * factor / whole
  over = Int(factor) * inverse / whole
  prove n *% factor == Int(n) * factor - lost * whole
  prove Int(factor) * inverse == over * whole + 1
  prove Int(n) * factor * inverse == n * (over * whole + 1)
  prove Int(n *% factor) * inverse == n + (n * over - lost * inverse) * whole
}

pub Scrambled<K> is Form<K> {
  is_listed = false

  fn key(_list: [K], hash: u32, cell: Cell<Self>) -> read K {
    K.from_hash(unscramble(u64(hash >> (id_bits - 32)) << id_bits | u64(cell.id())))
  }

  fn is_plainly_same(cell: Cell<Self>, other: Cell<Self>) -> Bool { cell.id() == other.id() }

  fn is_plainly_different(cell: Cell<Self>, other: Cell<Self>) -> Bool { cell.id() != other.id() }
}
