// Texts are kept in pages that bags share, so combining bags seldom copies one.
//
// Nor does it read one, if it's short. A text of up to 12 bytes is spelled out by its slot: the
// first 8 bytes are in the cell, and the hash determines the other 4.
import splitmix
import ./cells { Cell, Extra, Id }
import ./keys { Form, Keys, pick }
import ./pages { Pages }
import ./slots { Table, gap }
import ./storing { Print }

// For a text that isn't spelled out, `front` has more bits of its hash, and then `unspelled`.
pub type Word { front: u64 }

// No UTF-8 starts with this byte.
const unspelled = 0xff

const longest_spelled = 12

// A bag may hold on to this many texts for each that it uses.
const most_kept_per_key = 8

pub Word is Extra {
  fn blank() -> Self { Word { front: 0 } }
}

inline fn Word.is_spelled(self) -> Bool { @front & 0xff != unspelled }

// Returns the first 8 bytes and the next 4, padded with zeros. Word lengths are hard to predict, so
// this makes loads that overlap, and shifts out what's repeated.
inline fn padded(bytes: [u8]) -> (u64, u32) {
  require 1 <= bytes.size <= longest_spelled

  size = bytes.size
  if size < 4 {
    middle = u64(bytes[size / 2]) << (8 * (size / 2))
    return (u64(bytes[0]) | middle | u64(bytes[size - 1]) << (8 * (size - 1)), 0)
  }

  at = min(size - 4, 4)
  second = u64(bytes.load_le32(at)) >> (8 * (4 - at))
  third = u64(bytes.load_le32(size - 4)) >> (8 * min(longest_spelled - size, 4))
  (u64(bytes.load_le32(0)) | second << 32, u32(third))
}

// Each step can be undone, so texts with the same `front` and the same hash have the same `back`.
inline fn spelling_hash(front: u64, back: u32) -> u32 {
  n = (u32(splitmix.mix(front) >> 32) ^ back) *% 0x85eb_ca6b
  (n ^ (n >> 15)) *% 0xc2b2_ae35
}

// Returns none if the text is too long, if padding would hide its end, or if it would get the hash
// that marks a gap.
pub inline fn spelled_print(text: Str) -> Print<Word>? {
  if not 1 <= text.size <= longest_spelled or text[text.size - 1] == 0 { return none }
  (front, back) = padded(text)
  hash = spelling_hash(front, back)
  if hash == gap { return none }
  Print { hash, cell: Cell.new(0, Word { front }) }
}

pub fn unspelled_cell(hash: u64) -> Cell<Word> { Cell.new(0, Word { front: hash | unspelled }) }

pub Word is Form<Text> {
  Shared = Pages
  is_cheap_to_copy = true

  fn new_shared() -> Pages { Pages.new() }

  fn keep(edit keys: Keys<Text, Word>, _cell: Cell<Word>, take key: Text) -> Id {
    keys.shared.push(key)
  }

  fn adopt(edit keys: Keys<Text, Word>, take others: Keys<Text, Word>) {
    keys.shared.append(take others.shared)
  }

  fn next_id(keys: Keys<Text, Word>) -> Id { keys.shared.id_after_pages() }

  fn key(keys: Keys<Text, Word>, _hash: u32, cell: Cell<Word>) -> read Text {
    keys.shared.at(cell.id())[0]
  }

  inline fn prefetch(keys: Keys<Text, Word>, cell: Cell<Word>) { keys.shared.prefetch(cell.id()) }

  inline fn is_key(
    keys: Keys<Text, Word>,
    cell: Cell<Word>,
    wanted: Cell<Word>,
    key: Text,
  ) -> Bool {
    cell.extra == wanted.extra and (cell.extra.is_spelled() or keys.shared.at(cell.id())[0] == key)
  }

  inline fn is_same(
    keys: Keys<Text, Word>,
    cell: Cell<Word>,
    others: Keys<Text, Word>,
    other: Cell<Word>,
  ) -> Bool {
    cell.extra == other.extra
      and (cell.extra.is_spelled()
        or keys.shared.at(cell.id())[0] == others.shared.at(other.id())[0])
  }

  fn is_plainly_same(cell: Cell<Word>, other: Cell<Word>) -> Bool {
    (cell.extra.front == other.extra.front) & cell.extra.is_spelled()
  }

  fn is_wasteful(keys: Keys<Text, Word>, used: Size) -> Bool {
    keys.shared.size > most_kept_per_key * used
  }

  fn keep_only(edit keys: Keys<Text, Word>, edit slots: Table<Word>) {
    keys = pick(edit slots, keys)
  }
}
