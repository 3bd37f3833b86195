// A short text is compared without being read. Up to 12 bytes are spelled out by its slot: the
// first 8 are in the cell, and the hash determines the other 4.
part proofs/words

import splitmix
import ./cells { Cell, Extra, Id }
import ./keys { Form, has_same_keys }
import ./slots { Table, gap, handful }
import ./storing { Print }

// For a text that isn't spelled out, `front` has more bits of its hash, and then `unspelled`.
pub type Word { front: u64 }

// No UTF-8 starts with this byte.
const unspelled = 0xff

const longest_spelled = 12

pub Word is Extra {
  fn blank() -> Self { Word { front: 0 } }

  spec fn number(self) -> Int { @front }
}

inline fn Word.is_spelled(self) -> Bool { @front & 0xff != unspelled }

spec fn byte_or_zero(bytes: [u8], at: Int) -> Int {
  if 0 <= at < bytes.size { bytes[at] } else { 0 }
}

// The number that four bytes make, with zeros for any that are past the end.
spec fn quad(bytes: [u8], at: Int) -> Int {
  byte_or_zero(bytes, at)
    + (byte_or_zero(bytes, at + 1) << 8)
    + (byte_or_zero(bytes, at + 2) << 16)
    + (byte_or_zero(bytes, at + 3) << 24)
}

// Returns the first 8 bytes and the next 4, padded with zeros. Word lengths are hard to predict, so
// this makes loads that overlap, and shifts out what's repeated.
inline fn padded(bytes: [u8]) -> (u64, u32) {
  require 1 <= bytes.size <= longest_spelled
  claim result.0 == quad(bytes, 0) + (quad(bytes, 4) << 32) and result.1 == quad(bytes, 8)

  size = bytes.size
  if size < 4 {
    middle = u64(bytes[size / 2]) << (8 * (size / 2))
    return (u64(bytes[0]) | middle | u64(bytes[size - 1]) << (8 * (size - 1)), 0)
  }

  at = min(size - 4, 4)
  second = u64(bytes.load_le32(at)) >> (8 * (4 - at))
  third = u64(bytes.load_le32(size - 4)) >> (8 * min(longest_spelled - size, 4))
  (u64(bytes.load_le32(0)) | second << 32, u32(third))
}

// Each step can be undone, so texts with the same `front` and the same hash have the same `back`.
inline fn spelling_hash(front: u64, back: u32) -> u32 {
  n = (u32(splitmix.mix(front) >> 32) ^ back) *% 0x85eb_ca6b
  (n ^ (n >> 15)) *% 0xc2b2_ae35
}

// Returns none if the text is too long, if padding would hide its end, or if it would get the hash
// that marks a gap.
pub inline fn spelled_print(text: Str) -> Print<Word>? {
  if not 1 <= text.size <= longest_spelled or text[text.size - 1] == 0 { return none }
  (front, back) = padded(text)
  hash = spelling_hash(front, back)
  if hash == gap { return none }
  Print { hash, cell: Cell.new(0, Word { front }) }
}

pub spec fn spells(hash: u32, front: Int, text: Str) -> Bool {
  opaque

  spelled_print(text) is some(print) and print.hash == hash and print.cell.extra.front == front
}

pub fn unspelled_cell(hash: u64) -> Cell<Word> {
  claim not result.extra.is_spelled()

  Cell.new(0, Word { front: hash | unspelled })
}

pub Word is Form<Text> {
  is_listed = true

  spec fn spells_key(front: Int) -> Bool { front % 256 != unspelled }

  spec fn is_spelling(hash: u32, front: Int, text: Text) -> Bool { spells(hash, front, text) }

  fn key(list: [Text], _hash: u32, cell: Cell<Word>) -> read Text { list[cell.id()] }

  fn is_plainly_same(cell: Cell<Word>, other: Cell<Word>) -> Bool {
    (cell.extra.front == other.extra.front) & cell.extra.is_spelled()
  }

  fn is_plainly_different(cell: Cell<Word>, other: Cell<Word>) -> Bool { cell.extra != other.extra }

  fn arrange(edit list: [Text], edit slots: Table<Word>) {
    if handful < list.size <= most_grouped { group_by_size(edit list, edit slots) }
  }
}

// Grouping goes through the slots and the texts in different orders, so it's only cheap while they
// all stay in the cache.
const most_grouped = 4096

// A text is copied in one of four ways, which take over at 4, 8 and 16 bytes.
inline fn size_group(text: Str) -> Int {
  claim 0 <= result < 4

  (min(text.size, 16) / 4).bit_width()
}

// Sorts the texts by their group, so that the processor can predict how each is copied.
fn group_by_size(edit texts: [Text], edit slots: Table<Word>) {
  claim texts.size == old texts.size
  claim if (old slots).is_valid() { has_same_keys(old texts, old slots, texts, slots, true) }

  slots.change_ids(sort_by_group(edit texts))
}

// Returns where each text has gone.
inline fn sort_by_group(edit texts: [Text]) -> List<Id> {
  claim result.size == texts.size and texts.size == old texts.size
  claim every k, id in result { id < texts.size and texts[id] == (old texts)[k] }

  var sizes = [0; 4]
  for k, text in texts {
    invariant every group in 0..4 { sizes[group] == group_size(texts, group, k) }

    sizes[size_group(text)] += 1
  }

  var next = [0, sizes[0], sizes[0] + sizes[1], texts.size - sizes[3]]
  var ids = List<Id>()
  var moved = List<Text>()
  ids.reserve_exact(texts.size)
  moved.reserve_exact(texts.size)
  proof places_differ(texts)
  for k, edit text in texts {
    invariant ids.size == k and moved == (old texts)[..k] and texts[k..] == (old texts)[k..]
    invariant every group in 0..4 {
      next[group] == group_start(old texts, group) + group_size(old texts, group, k)
    }

    invariant every j in 0..k { ids[j] == place_of(old texts, j) }

    edit id = next[size_group(text)]
    ids.push(id)
    moved.push(replace(edit text, ""))
    id += 1
  }

  for k, id in ids {
    invariant every j in 0..k { texts[ids[j]] == (old texts)[j] }

    swap(edit texts[id], edit moved[k])
  }

  ids
}
