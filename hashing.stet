// What a bag asks of its keys, and the hashes of the built-in types.
import splitmix
import xxh
import ./cells { Cell }
import ./keys { Form, Listed }
import ./numbers { Scrambled, Whole, id_of, scramble }
import ./slots { Hash, gap }
import ./storing { Print }
import ./words { Word, spelled_print, unspelled_cell }

// Equal keys must have equal hashes, and a key's hash must never change. Different keys may share
// one, which only costs time. The bag scrambles each hash, so a plain id is a good one.
pub trait Hashed: Equal + Copy reads {
  hash(self) -> u64

  // How a bag keeps keys of this type. Only the built-in types have a choice.
  type Form: Printing<Self> = Listed<Self>
}

// A refined type would hash as its parent does by itself, but for `Form`, which names the type.
every wrapper of Hashed is Hashed {
  fn hash(self) -> u64 {
    var hash: u64 = 0
    for part in Self { hash = self[part].hash() }
    hash
  }
}

// A form that can also hash a key. It's private, so other modules have to go through `hash_of`.
trait Printing<K>: Form<K> { print(key: K) -> Print<Self> }

pub fn hash_of<K: Hashed>(key: K) -> Print<K.Form> { K.Form.print(key) }

pub Listed<K: Hashed> is Printing<K> {
  fn print(key: K) -> Print<Self> {
    Print { hash: top_of(scramble(key.hash())), cell: Cell.new(0, Listed {}) }
  }
}

pub Scrambled<K: Whole + Hashed> is Printing<K> {
  fn print(key: K) -> Print<Self> {
    scrambled = scramble(key.hash())
    Print { hash: top_of(scrambled), cell: Cell.new(id_of(scrambled), Scrambled {}) }
  }
}

pub Word is Printing<Text> {
  inline fn print(key: Text) -> Print<Word> { spelled_print(key) else unspelled_print(key) }
}

fn unspelled_print(key: Str) -> Print<Word> {
  mixed = scramble(key.hash())
  Print { hash: top_of(mixed), cell: unspelled_cell(mixed) }
}

fn top_of(mixed: u64) -> Hash { min(u32(mixed >> 32), gap - 1) }

// Joins the hashes of two parts of a key. The order of the parts matters. Either may be a join
// itself, so mixing has to come last: nested sums would lose that order.
pub fn join(first: u64, second: u64) -> u64 {
  splitmix.mix(first +% splitmix.mix(second +% splitmix.increment))
}

// Most words and names fit in two loads, which may overlap. That's much quicker than xxHash.
inline fn hash_bytes(bytes: [u8]) -> u64 {
  size = bytes.size
  if size > 16 { return xxh.xxh64(bytes) }
  (front, back) = if size >= 8 {
    (bytes.load_le64(0), bytes.load_le64(size - 8))
  } else if size >= 4 {
    (u64(bytes.load_le32(0)), u64(bytes.load_le32(size - 4)))
  } else if size >= 1 {
    (u64(bytes[0]) << 8 | u64(bytes[size / 2]), u64(bytes[size - 1]))
  } else {
    (u64(0), u64(0))
  }

  // Neither half is a join, so mixing one of them is enough.
  splitmix.mix(front +% u64(size + 1) *% splitmix.increment) +% back
}

Int is Hashed {
  Form = Scrambled<Int>

  fn hash(self) -> u64 { u64.wrap(self) }
}

i32 is Hashed {
  Form = Scrambled<i32>

  fn hash(self) -> u64 { u64.wrap(self) }
}

i16 is Hashed {
  fn hash(self) -> u64 { u64.wrap(self) }
}

i8 is Hashed {
  fn hash(self) -> u64 { u64.wrap(self) }
}

u64 is Hashed {
  Form = Scrambled<u64>

  fn hash(self) -> u64 { self }
}

u32 is Hashed {
  Form = Scrambled<u32>

  fn hash(self) -> u64 { self }
}

u16 is Hashed {
  fn hash(self) -> u64 { self }
}

u8 is Hashed {
  fn hash(self) -> u64 { self }
}

Bool is Hashed {
  fn hash(self) -> u64 { u64(Int(self)) }
}

Char is Hashed {
  fn hash(self) -> u64 { u64(Int(self)) }
}

Str is Hashed {
  fn hash(self) -> u64 { hash_bytes(self) }
}

Text is Hashed {
  Form = Word

  fn hash(self) -> u64 { hash_bytes(self) }
}

type Pair<A, B> = (A, B)

Pair<A: Hashed, B: Hashed> is Hashed {
  fn hash(self) -> u64 { join(self.0.hash(), self.1.hash()) }
}

List<T: Hashed> is Hashed {
  fn hash(self) -> u64 {
    var joined = u64(@size)
    for item in self { joined = join(joined, item.hash()) }
    joined
  }
}
