import ./hashing { hash_of }
import ./storing { Store }

test "a text is padded with zeros" {
  size = each(1..=longest_spelled)
  bytes = List.filled_by(16, at => if at < size { u8(0x81 + at) } else { 0 })
  expect padded(bytes[..size]) == (bytes.load_le64(0), bytes.load_le32(8))
}

test "a hash determines a text's last bytes" (front: u64, back: u32, other_back: u32) {
  expect (spelling_hash(front, back) == spelling_hash(front, other_back)) == (back == other_back)
}

test "a text that padding could confuse with another isn't spelled out" {
  for text in ["", "\0", "tea\0", "thirteen long"] { expect spelled_print(text) is none }
  for text in ["a", "\0a", "twelve bytes", "éééééé"] {
    expect spelled_print(text) is some(print) and print.cell.extra.is_spelled()
  }

  expect not unspelled_cell(0).extra.is_spelled()
}

test "grouping texts by size leaves each with its slot" (sizes: List<u8>) {
  var store = Store<Text, Word>.new()
  for n, size in sizes {
    text = "{n}".pad_end(size % 20)
    store.add(hash_of(text), text, n + 1)
  }

  var list = copy store.keys.list, slots = copy store.slots
  group_by_size(edit list, edit slots)
  expect list == store.keys.list.sorted_by(text => size_group(text))
  for at, hash in slots.hashes {
    if hash != gap { expect list[slots.cells.items[at].id()] == store.key(at) }
  }
}
