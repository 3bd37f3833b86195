// Integers aren't kept at all. Scrambling one loses nothing, so its slot is enough to rebuild it.
part proofs/numbers

import splitmix
import ./cells { Cell, Extra, Id, id_bits }
import ./keys { Form }

// An integer type. `from_hash` undoes its `Hashed.hash`. It says `read` because only a known
// type can be lent without being stored somewhere.
pub trait Whole: Plain { from_hash(hash: u64) -> read Self }

Int is Whole {
  fn from_hash(hash: u64) -> read Int { Int.wrap(hash) }
}

i32 is Whole {
  fn from_hash(hash: u64) -> read i32 { i32.wrap(hash) }
}

u64 is Whole {
  fn from_hash(hash: u64) -> read u64 { hash }
}

u32 is Whole {
  fn from_hash(hash: u64) -> read u32 { u32.wrap(hash) }
}

// The hash has the top of the scrambled number, and the id has the bottom. They overlap by 8 bits.
pub data Scrambled<K: Whole> {}

pub Scrambled<K> is Extra {
  fn blank() -> Self { Scrambled {} }
}

pub inline fn id_of(scrambled: u64) -> Id { Int(scrambled & ((1 << id_bits) - 1)) }

// Callers use `splitmix.mix` too, to split their keys into shards or to sample them. If a bag went
// by the same order, one shard's keys would pile up in one part of it. Any random number will do.
const salt: u64 = 0x4c1f_a7d3_92e6_5b38

// A table goes by the top bits of this, so every bit of a key's own hash has to reach them.
pub inline fn scramble(hash: u64) -> u64 { splitmix.mix(hash ^ salt) }

// Undoes `scramble`.
pub fn unscramble(scrambled: u64) -> u64 {
  var n = scrambled
  n = (n ^ (n >> 31) ^ (n >> 62)) *% 0x3196_42b2_d24d_8ec3
  n = (n ^ (n >> 27) ^ (n >> 54)) *% 0x96de_1b17_3f11_9089
  n ^ (n >> 30) ^ (n >> 60) ^ salt
}

pub Scrambled<K> is Form<K> {
  is_listed = false

  fn key(_list: [K], hash: u32, cell: Cell<Self>) -> read K {
    K.from_hash(unscramble(u64(hash >> (id_bits - 32)) << id_bits | u64(cell.id())))
  }

  fn is_plainly_same(cell: Cell<Self>, other: Cell<Self>) -> Bool { cell.id() == other.id() }

  fn is_plainly_different(cell: Cell<Self>, other: Cell<Self>) -> Bool { cell.id() != other.id() }
}
