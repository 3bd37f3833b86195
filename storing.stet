// A table together with the keys that its cells stand for.
import ./cells { Cell, Extra }
import ./counts
import ./counts { Count, Overflow }
import ./keys { Form, Keys }
import ./slots { Hash, Table, Walk, gap }

pub data Store<K: Equal + Copy, F: Form<K>> { slots: Table<F>, keys: Keys<K, F> }

// What hashing makes of a key: its hash, and the cell that it starts with.
pub data Print<X: Extra> { hash: Hash, cell: Cell<X> }

pub fn Print.blank() -> Print<X> { Print { hash: 0, cell: Cell.new(0, X.blank()) } }

pub fn Store.new() -> Store<K, F> { Store { slots: Table.new(), keys: Keys.new() } }

// Makes a store whose keys are all among this one's.
pub fn Store.part(self, take slots: Table<F>) -> Store<K, F> {
  keys = @keys.picked(edit slots)
  Store { slots, keys }
}

inline fn Store.search(self, print: Print<F>, key: K) -> (Int, Bool) {
  @slots.search(print.hash, cell => @keys.is_key(cell, print.cell, key))
}

pub fn Store.count(self, print: Print<F>, key: K) -> Count {
  (at, is_found) = @search(print, key)
  if is_found { @slots.cells.count(at) } else { 0 }
}

pub fn Store.add(edit self, print: Print<F>, key: K, count: Count) fails Overflow {
  from key

  if count == 0 { return }
  (at, is_found) = @search(print, key)
  if is_found {
    @slots.set_count(at, counts.sum(@slots.cells.count(at), count))
  } else {
    if not @slots.has_room_for(@slots.size + 1) { @keys.grow(edit @slots) }
    @slots.insert(at, print.hash, @keys.keep(print.cell, key), count)
  }
}

// Returns how many were removed.
pub fn Store.remove(edit self, print: Print<F>, key: K, count: Count) -> Count {
  (at, is_found) = @search(print, key)
  if not is_found { return 0 }
  held = @slots.cells.count(at)
  if held > count {
    @slots.set_count(at, held - count)
    return count
  }

  @slots.vacate(at)
  @keys.tidy(edit @slots)
  held
}

// Searches another store for the key of one of this store's entries.
pub inline fn Store.search_in(self, other: Store<K, F>, at: Int) -> (Int, Bool) {
  wanted = @slots.cells.items[at]
  other.slots.search(@slots.hashes[at], cell => @keys.is_same(wanted, other.keys, cell))
}

// Goes straight to the next key's home in `other`, by its stored hash. Returns the entry's slot and
// what the search did, or none when there are no more.
pub inline fn Store.probe(self, other: Store<K, F>, edit walk: Walk) -> (Size, Int, Bool)? {
  at = try walk.next(@slots, ahead => other.slots.prefetch(@slots.hashes[ahead]))
  (other_at, is_found) = @search_in(other, at)
  (at, other_at, is_found)
}

// Returns the key of the entry in a slot.
pub fn Store.key(self, at: Int) -> read K {
  F.key(@keys.list, @slots.hashes[at], @slots.cells.items[at])
}

pub inline fn Store.prefetch_key(self, at: Int) { @keys.prefetch(@slots.cells.items[at]) }

// Whether two entries that have the same hash have the same key.
pub inline fn Store.is_same(self, at: Int, other: Store<K, F>, other_at: Int) -> Bool {
  @keys.is_same(@slots.cells.items[at], other.keys, other.slots.cells.items[other_at])
}

// What every store keeps to. Only tests run this.
pub fn Store.is_sound(self) -> Bool {
  if not @slots.is_sound() or @keys.is_wasteful(@slots.size) { return false }

  // No key is in two slots.
  for at, hash in @slots.hashes {
    if hash == gap { continue }
    for before in @slots.seek(hash)..at {
      if @key(before) == @key(at) { return false }
    }
  }

  true
}
