// A short text is compared without being read. Up to 12 bytes are spelled out by its slot: the
// first 8 are in the cell, and the hash determines the other 4.
import splitmix
import ./cells { Cell, Extra }
import ./keys { Form }
import ./slots { Table, gap }
import ./storing { Print }

// For a text that isn't spelled out, `front` has more bits of its hash, and then `unspelled`.
pub type Word { front: u64 }

// No UTF-8 starts with this byte.
const unspelled = 0xff

const longest_spelled = 12

pub Word is Extra {
  fn blank() -> Self { Word { front: 0 } }
}

inline fn Word.is_spelled(self) -> Bool { @front & 0xff != unspelled }

// Returns the first 8 bytes and the next 4, padded with zeros. Word lengths are hard to predict, so
// this makes loads that overlap, and shifts out what's repeated.
inline fn padded(bytes: [u8]) -> (u64, u32) {
  require 1 <= bytes.size <= longest_spelled

  size = bytes.size
  if size < 4 {
    middle = u64(bytes[size / 2]) << (8 * (size / 2))
    return (u64(bytes[0]) | middle | u64(bytes[size - 1]) << (8 * (size - 1)), 0)
  }

  at = min(size - 4, 4)
  second = u64(bytes.load_le32(at)) >> (8 * (4 - at))
  third = u64(bytes.load_le32(size - 4)) >> (8 * min(longest_spelled - size, 4))
  (u64(bytes.load_le32(0)) | second << 32, u32(third))
}

// Each step can be undone, so texts with the same `front` and the same hash have the same `back`.
inline fn spelling_hash(front: u64, back: u32) -> u32 {
  n = (u32(splitmix.mix(front) >> 32) ^ back) *% 0x85eb_ca6b
  (n ^ (n >> 15)) *% 0xc2b2_ae35
}

// Returns none if the text is too long, if padding would hide its end, or if it would get the hash
// that marks a gap.
pub inline fn spelled_print(text: Str) -> Print<Word>? {
  if not 1 <= text.size <= longest_spelled or text[text.size - 1] == 0 { return none }
  (front, back) = padded(text)
  hash = spelling_hash(front, back)
  if hash == gap { return none }
  Print { hash, cell: Cell.new(0, Word { front }) }
}

pub fn unspelled_cell(hash: u64) -> Cell<Word> { Cell.new(0, Word { front: hash | unspelled }) }

pub Word is Form<Text> {
  is_listed = true

  fn key(list: [Text], _hash: u32, cell: Cell<Word>) -> read Text { list[cell.id()] }

  fn is_plainly_same(cell: Cell<Word>, other: Cell<Word>) -> Bool {
    (cell.extra.front == other.extra.front) & cell.extra.is_spelled()
  }

  fn is_plainly_different(cell: Cell<Word>, other: Cell<Word>) -> Bool { cell.extra != other.extra }
}
