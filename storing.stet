// A table together with the keys that its cells stand for.
import ./cells { Cell, Extra }
import ./counts
import ./counts { Count, Overflow }
import ./keys { Form, Keys, pick }
import ./slots { Hash, Table, gap }

pub type Store<K: Equal + Copy, F: Form<K>> {
  pub readonly slots: Table<F>,
  pub readonly keys: Keys<K, F>,
}

// What hashing makes of a key: its hash, and the cell that it starts with.
pub data Print<X: Extra> { hash: Hash, cell: Cell<X> }

pub fn Store.new() -> Store<K, F> { Store { slots: Table.new(), keys: Keys.new() } }

// Makes a store that takes over `keys`, or just those that the slots use if the rest are too many.
pub fn Store.of(take slots: Table<F>, take keys: Keys<K, F>) -> Store<K, F> {
  var store = Store<K, F> { slots, keys }
  store.tidy()
  store
}

// Makes a store whose keys are all among this one's.
pub fn Store.part(self, take slots: Table<F>) -> Store<K, F> {
  is_shared = F.is_cheap_to_copy and not F.is_wasteful(@keys, slots.size)
  keys = if is_shared { copy @keys } else { pick<K, F>(edit slots, @keys) }
  Store { slots, keys }
}

fn Store.tidy(edit self) {
  if F.is_wasteful(@keys, @slots.size) { F.keep_only(edit @keys, edit @slots) }
}

inline fn Store.search(self, print: Print<F>, key: K) -> (Int, Bool) {
  @slots.search(print.hash, cell => F.is_key(@keys, cell, print.cell, key))
}

pub fn Store.count(self, print: Print<F>, key: K) -> Count {
  (at, is_found) = @search(print, key)
  if is_found { @slots.cells.count(at) } else { 0 }
}

pub fn Store.add(edit self, print: Print<F>, key: K, count: Count) fails Overflow {
  from key

  if count == 0 { return }
  (at, is_found) = @search(print, key)
  if is_found {
    @slots.set_count(at, counts.sum(@slots.cells.count(at), count))
  } else {
    @slots.insert(at, print.hash, print.cell.with_id(F.keep(edit @keys, print.cell, key)), count)
  }
}

// Returns how many were removed.
pub fn Store.remove(edit self, print: Print<F>, key: K, count: Count) -> Count {
  (at, is_found) = @search(print, key)
  if not is_found { return 0 }
  held = @slots.cells.count(at)
  if held > count {
    @slots.set_count(at, held - count)
    return count
  }

  @slots.vacate(at)
  @tidy()
  held
}

// Returns the key of the entry in a slot.
pub fn Store.key(self, at: Int) -> read K {
  F.key(@keys, @slots.hashes[at], @slots.cells.items[at])
}

// Whether two entries that have the same hash have the same key.
pub inline fn Store.is_same(self, at: Int, other: Store<K, F>, other_at: Int) -> Bool {
  F.is_same(@keys, @slots.cells.items[at], other.keys, other.slots.cells.items[other_at])
}

// What every store keeps to. Only tests run this.
pub fn Store.is_sound(self) -> Bool {
  if not @slots.is_sound() or F.is_wasteful(@keys, @slots.size) { return false }

  // No key is in two slots.
  for at, hash in @slots.hashes {
    if hash == gap { continue }
    for before in @slots.seek(hash)..at {
      if @key(before) == @key(at) { return false }
    }
  }

  true
}
