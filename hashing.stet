// What a bag asks of its keys, and the hashes of the built-in types.
import splitmix
import xxh

// Equal keys must have equal hashes, and a key's hash must never change. Different keys may share
// one, which only costs time. The bag scrambles each hash, so a plain id is a good one.
pub trait Hashed: Equal + Copy { hash(self) -> u64 }

// Joins the hashes of two parts of a key. The order of the parts matters.
pub fn join(first: u64, second: u64) -> u64 { splitmix.mix(first +% splitmix.increment) +% second }

Int is Hashed {
  fn hash(self) -> u64 { u64.wrap(self) }
}

i32 is Hashed {
  fn hash(self) -> u64 { u64.wrap(self) }
}

i16 is Hashed {
  fn hash(self) -> u64 { u64.wrap(self) }
}

i8 is Hashed {
  fn hash(self) -> u64 { u64.wrap(self) }
}

u64 is Hashed {
  fn hash(self) -> u64 { self }
}

u32 is Hashed {
  fn hash(self) -> u64 { self }
}

u16 is Hashed {
  fn hash(self) -> u64 { self }
}

u8 is Hashed {
  fn hash(self) -> u64 { self }
}

Bool is Hashed {
  fn hash(self) -> u64 { u64(Int(self)) }
}

Char is Hashed {
  fn hash(self) -> u64 { u64(Int(self)) }
}

Str is Hashed {
  fn hash(self) -> u64 { xxh.xxh64(self) }
}

Text is Hashed {
  fn hash(self) -> u64 { xxh.xxh64(self) }
}

type Pair<A, B> = (A, B)

Pair<A: Hashed, B: Hashed> is Hashed {
  fn hash(self) -> u64 { join(self.0.hash(), self.1.hash()) }
}

List<T: Hashed> is Hashed {
  fn hash(self) -> u64 {
    var joined = u64(@size)
    for item in self { joined = join(joined, item.hash()) }
    joined
  }
}
