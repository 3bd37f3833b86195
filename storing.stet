// A table together with the keys that its cells stand for.
part proofs/storing

import ./cells { Cell, Extra }
import ./counts
import ./counts { Count, Overflow, Way }
import ./keys { Form, Keys, is_whole, name_for, names_are_kept }
import ./lineups { lanes }
import ./model
import ./model { Held }
import ./naming
import ./naming { Counted, Name, copies_in, count_in, has_plain_equality }
import ./slots { Hash, Table, gap }
import ./walking { Walk }

pub data Store<K: Equal + Copy, F: Form<K>> { slots: Table<F>, keys: Keys<K, F> }

pub spec fn Store.contents(self) -> [Counted<K>] { @keys.contents(@slots.entries()) }

pub spec fn Store.count_of(self, name: Name<K>) -> Int { count_in(@contents(), name) }

pub spec fn Store.name_at(self, at: Int) -> Name<K> { @keys.name(@slots.held(at)) }

// The table is valid, no key is in two slots, and every id leads to its entry's key.
pub spec fn Store.is_valid(self) -> Bool {
  has_plain_equality<K>()
    and @slots.is_valid()
    and every name: Name<K> { copies_in(@contents(), name) <= Int(is_whole<K, F>(name)) }
}

// The contents of the slots before `end`.
pub spec fn Store.contents_to(self, end: Int) -> [Counted<K>] {
  @keys.contents(@slots.slots().between(0, end))
}

// Whether each name has the count that this way of combining makes of its other two.
pub spec fn Store.is_made(self, way: Way, left: Store<K, F>, right: Store<K, F>) -> Bool {
  @is_valid() and every name: Name<K> {
    @count_of(name) == way.exact(left.count_of(name), right.count_of(name))
  }
}

// Whether some key's count would be too large for an Int.
pub spec fn overflows<K: Equal + Copy, F: Form<K>>(
  way: Way,
  left: Store<K, F>,
  right: Store<K, F>,
) -> Bool {
  any name: Name<K> {
    way.exact(left.count_of(name), right.count_of(name)) >= 1 << 63
  }
}

pub spec fn Store.is_within(self, whole: Store<K, F>) -> Bool {
  every name: Name<K> { @count_of(name) <= whole.count_of(name) }
}

// Whether one name's count has gone up by this much, and no other's has changed.
pub spec fn Store.is_raised(self, earlier: Store<K, F>, raised: Name<K>, more: Int) -> Bool {
  @is_valid() and @slots.total == earlier.slots.total + more and every name: Name<K> {
    @count_of(name) == earlier.count_of(name) + if identical(name, raised) { more } else { 0 }
  }
}

// What hashing makes of a key: its hash, and the cell that it starts with.
pub data Print<X: Extra> { hash: Hash, cell: Cell<X> }

pub fn Print.blank() -> Print<X> { Print { hash: 0, cell: Cell.new(0, X.blank()) } }

pub spec fn name_of<K, F: Form<K>>(print: Print<F>, key: K) -> Name<K> {
  name_for<K, F>(Held { hash: print.hash, content: print.cell.holding(0) }, key)
}

// Whether a print is one that this key could have.
pub spec fn is_print_of<K, F: Form<K>>(print: Print<F>, key: K) -> Bool {
  is_whole<K, F>(name_of(print, key))
}

pub fn Store.new() -> Store<K, F> {
  claim if has_plain_equality<K>() { result.is_valid() and result.contents().size == 0 }

  Store { slots: Table.new(), keys: Keys.new() }
}

// Whether this store has just the entries of some slots, whose ids were another store's.
pub spec fn Store.is_part(self, source: Store<K, F>, slots: Table<F>) -> Bool {
  @slots.is_valid() and identical(@contents(), source.keys.contents(slots.entries()))
}

// Makes a store whose keys are all among this one's, and copies no others.
pub fn Store.packed_part(self, take slots: Table<F>) -> Store<K, F> {
  claim if slots.is_valid() { result.is_part(self, slots) }

  keys = @keys.packed_copy(edit slots)
  Store { slots, keys }
}

// The same, but it copies a few unused keys too where that's quicker.
pub fn Store.part(self, take slots: Table<F>) -> Store<K, F> {
  claim if slots.is_valid() { result.is_part(self, slots) }

  if @keys.is_nearly_packed(slots.size) {
    Store { slots, keys: @keys }
  } else {
    @packed_part(slots)
  }
}

// Whether a search for this name has given the right answer.
pub spec fn Store.is_answer(self, name: Name<K>, at: Int, is_found: Bool) -> Bool {
  if is_found {
    @slots.has_entry_at(at)
      and identical(@name_at(at), name)
      and @count_of(name) == @slots.held(at).content.count
      and @count_of(name) > 0
  } else {
    @count_of(name) == 0
      and copies_in(@contents(), name) == 0
      and @slots.is_place_for(name.hash, at)
  }
}

inline fn Store.search(self, print: Print<F>, key: K) -> (Int, Bool) {
  claim 0 <= result.0 and result.0 + lanes <= @slots.hashes.size
  claim if result.1 { result.0 + lanes < @slots.hashes.size }
  claim if @is_valid() and is_print_of(print, key) {
    @is_answer(name_of(print, key), result.0, result.1)
  }

  proof if @is_valid() { slots_are_counted(self) }
  (at, is_found) = @slots.search(print.hash, cell => @keys.is_key(cell, print.cell, key))
  proof if @is_valid() and not is_found { is_absent(self, name_of(print, key)) }
  (at, is_found)
}

pub fn Store.count(self, print: Print<F>, key: K) -> Count {
  claim if @is_valid() and is_print_of(print, key) { result == @count_of(name_of(print, key)) }

  (at, is_found) = @search(print, key)
  if is_found { @slots.cells.count(at) } else { 0 }
}

pub fn Store.add(edit self, print: Print<F>, key: K, count: Count) fails Overflow {
  from key
  spec conditions_hold = (old self).is_valid() and is_print_of(print, key)
  claim if fails { identical(self, old self) }
  claim if conditions_hold {
    fails == (count > 0 and (old self).count_of(name_of(print, key)) + count >= 1 << 63)
  }

  claim if conditions_hold and succeeds { @is_raised(old self, name_of(print, key), count) }

  if count == 0 { return }
  (at, is_found) = @search(print, key)
  if is_found {
    @set_count(at, counts.sum(@slots.cells.count(at), count))
    return
  }

  // Every key that's in a bag came this way, into that bag or another.
  if key != key {
    panic("a bag can't store a key that isn't equal to itself, such as one that holds a NaN")
  }

  if not @slots.has_room_for(@slots.size + 1) { @keys.grow(edit @slots) }
  spec grown = self
  cell = @keys.keep(print.cell, key)
  @slots.insert(at, print.hash, cell, count)
  proof if conditions_hold {
    added = Held { hash: print.hash, content: cell.holding(count) }
    one_is_added(grown, self, added)
  }
}

// Gives an entry another count, which has to be above zero.
pub inline fn Store.set_count(edit self, at: Int, count: Count) {
  require 0 <= at < @slots.hashes.size
  spec was = (old self).slots.held(at)
  claim identical(@keys, old @keys) and @slots.is_recounted(old @slots, at, count)
  claim if (old self).is_valid() and (old self).slots.has_entry_at(at) and count > 0 {
    @is_raised(old self, (old self).name_at(at), count - was.content.count)
  }

  @slots.set_count(at, count)
  proof if (old self).is_valid() and (old self).slots.has_entry_at(at) and count > 0 {
    one_is_replaced(old self, self, [was], [was.recounted(count)])
  }
}

// Returns how many were removed.
pub fn Store.remove(edit self, print: Print<F>, key: K, count: Count) -> Count {
  spec conditions_hold = (old self).is_valid() and is_print_of(print, key)
  claim if conditions_hold {
    result == min(count, (old self).count_of(name_of(print, key)))
      and @is_raised(old self, name_of(print, key), -result)
  }

  (at, is_found) = @search(print, key)
  if not is_found { return 0 }
  held = @slots.cells.count(at)
  if held > count {
    @set_count(at, held - count)
    return count
  }

  @vacate(at)
  @shrink()
  held
}

// Takes an entry out. Its memory is kept until `shrink` is called.
pub inline fn Store.vacate(edit self, at: Int) {
  spec was = (old self).slots.held(at)
  spec conditions_hold = (old self).is_valid() and (old self).slots.has_entry_at(at)
  claim if conditions_hold {
    @is_raised(old self, (old self).name_at(at), -was.content.count)
  }

  @slots.vacate(at)
  proof if conditions_hold { one_is_replaced(old self, self, [was], []) }
}

// Lets go of the slots and keys that are no longer used, if they're too many.
pub inline fn Store.shrink(edit self) {
  claim if (old self).is_valid() {
    @is_valid()
      and @slots.total == old @slots.total
      and identical(@contents(), (old self).contents())
  }

  @slots.shrink()
  @keys.pack_if_wasteful(edit @slots)
}

// Searches another store for the key of one of this store's entries.
pub inline fn Store.search_in(self, other: Store<K, F>, at: Int) -> (Int, Bool) {
  require 0 <= at < @slots.hashes.size
  claim 0 <= result.0 < other.slots.hashes.size
  claim if other.is_valid() and @slots.has_entry_at(at) and is_whole<K, F>(@name_at(at)) {
    other.is_answer(@name_at(at), result.0, result.1)
  }

  proof if other.is_valid() { slots_are_counted(other) }
  wanted = @slots.cells.items[at]
  (other_at, is_found) =
    other.slots.search(@slots.hashes[at], cell => @keys.is_same(wanted, other.keys, cell))
  proof if other.is_valid() and is_whole<K, F>(@name_at(at)) and not is_found {
    is_absent(other, @name_at(at))
  }

  (other_at, is_found)
}

// Keeps the key of another store's entry, and returns that entry's cell as it is in this store.
pub inline fn Store.keep_from(edit self, other: Store<K, F>, at: Size) -> Cell<F> {
  from other
  require at < other.slots.hashes.size
  claim identical(@slots, old @slots) and @keys.extends(old @keys)
  claim if (old self).is_valid() {
    @is_valid() and identical(@contents(), (old self).contents())
  }

  claim identical(
    @keys.name(Held { hash: other.slots.hashes[at], content: result.holding(0) }),
    other.name_at(at),
  )

  cell = @keys.keep(other.slots.cells.items[at], other.key(at))
  proof if (old self).is_valid() { contents_are_kept(old self, @keys) }
  cell
}

// Goes straight to the next key's home in `other`, by its stored hash. Returns the entry's slot and
// what the search did, or none when there are no more.
pub inline fn Store.probe(self, other: Store<K, F>, edit walk: Walk) -> (Size, Int, Bool)? {
  claim if result is some((at, other_at, _)) {
    at < @slots.hashes.size
      and 0 <= other_at < other.slots.hashes.size
      and 0 <= walk.steps_left(@slots) < (old walk).steps_left(@slots)
  }

  claim if @is_valid() and other.is_valid() and (old walk).is_on(@slots.hashes) {
    end = result?.0 else @slots.hashes.size
    old walk.passed <= end
      and (every at in old walk.passed..end { @slots.hashes[at] == gap })
      and if result is some((at, other_at, is_found)) {
        walk.is_on(@slots.hashes)
          and walk.passed == at + 1
          and @slots.has_entry_at(at)
          and other.is_answer(@name_at(at), other_at, is_found)
      }
  }

  proof if @is_valid() { slots_are_counted(self) }
  at = try walk.next(@slots, ahead => other.slots.prefetch(@slots.hashes[ahead]))
  (other_at, is_found) = @search_in(other, at)
  (at, other_at, is_found)
}

// Returns the key of the entry in a slot.
pub fn Store.key(self, at: Int) -> read K {
  require 0 <= at < @slots.hashes.size

  F.key(@keys.list, @slots.hashes[at], @slots.cells.items[at])
}

pub inline fn Store.prefetch_key(self, at: Int) { @keys.prefetch(@slots.cells.items[at]) }

// Whether two entries that have the same hash have the same key.
pub inline fn Store.is_same(self, at: Int, other: Store<K, F>, other_at: Int) -> Bool {
  @keys.is_same(@slots.cells.items[at], other.keys, other.slots.cells.items[other_at])
}

// What every store keeps to. Only tests run this.
pub fn Store.is_sound(self) -> Bool {
  if not @slots.is_sound() or @keys.is_wasteful(@slots.size) { return false }

  // Each key is equal to the one in its own slot, and to no other.
  for at, hash in @slots.hashes {
    if hash == gap { continue }
    for other in @slots.seek(hash)..=at {
      if (@key(other) == @key(at)) != (other == at) { return false }
    }
  }

  true
}
