// Where a bag keeps its keys. A table's cells only stand for them, and packing.stet leaves out
// those that no cell stands for.
part packing, proofs/keys

import ./cells { Cell, Extra, Id, NewIds }
import ./model
import ./model { Held, Slots }
import ./naming { Counted, Name }
import ./slots { Table, relabeling_keeps_valid, with_spare }
import ./walking { Walk }

// A way for cells to stand for keys. The type that meets it is what each cell has besides its id.
pub trait Form<K>: Extra {
  // Whether the keys are kept in a list, where a cell's id is its key's place.
  const is_listed: Bool

  // Whether a cell with this extra stands for only one key, given its hash.
  spec spells_key(_extra: Int) -> Bool { not Self.is_listed }

  // Whether that's this key.
  spec is_spelling(_hash: u32, _extra: Int, _key: K) -> Bool { true }

  key(list: [K], hash: u32, cell: Cell<Self>) -> read K
    claim if Self.is_listed { identical(list.get(cell.id()), result) }

  // Whether the cells alone show that two entries with the same hash have the same key.
  is_plainly_same(cell: Cell<Self>, other: Cell<Self>) -> Bool uses nothing
    claim result
      == (are_alike(cell, other, Self.is_listed) and not needs_key<K, Self>(cell.extra.number()))

  // Whether the cells alone show that they don't.
  is_plainly_different(cell: Cell<Self>, other: Cell<Self>) -> Bool uses nothing
    claim result == not are_alike(cell, other, Self.is_listed)

  // Called as the table grows. It may put the list in an order that's quicker to copy, and then
  // gives the slots their new ids.
  arrange(edit list: [K], edit slots: Table<Self>) uses nothing {
    claim list.size == old list.size
    claim if (old slots).is_valid() {
      has_same_keys(old list, old slots, list, slots, Self.is_listed)
    }
  }
}

spec fn are_alike<X: Extra>(cell: Cell<X>, other: Cell<X>, is_listed: Bool) -> Bool {
  cell.extra.number() == other.extra.number() and (is_listed or cell.id() == other.id())
}

pub spec fn needs_key<K, F: Form<K>>(extra: Int) -> Bool { F.is_listed and not F.spells_key(extra) }

// Whether each entry stands for the key that it did, though its id may have changed.
pub spec fn has_same_keys<K, X: Extra>(
  old_list: [K],
  old_slots: Table<X>,
  list: [K],
  slots: Table<X>,
  is_listed: Bool,
) -> Bool {
  slots.is_relabeled(old_slots) and every at in 0..slots.hashes.size {
    id = slots.held(at).content.id
    old_id = old_slots.held(at).content.id
    if slots.has_entry_at(at) {
      if is_listed { identical(list.get(id), old_list.get(old_id)) } else { id == old_id }
    }
  }
}

// Suits any type.
pub data Listed<K> {}

pub Listed<K> is Extra {
  fn blank() -> Self { Listed {} }
}

pub Listed<K> is Form<K> {
  is_listed = true

  fn key(list: [K], _hash: u32, cell: Cell<Self>) -> read K { list[cell.id()] }

  fn is_plainly_same(_cell: Cell<Self>, _other: Cell<Self>) -> Bool { false }

  fn is_plainly_different(_cell: Cell<Self>, _other: Cell<Self>) -> Bool { false }
}

// Each bag has its own keys. Sharing them would be quicker, but a constant can't hold a Frozen.
pub type Keys<K: Equal + Copy, F: Form<K>> { pub readonly list: List<K> }

// The name of an entry whose key, if it needs one, is this.
pub spec fn name_for<K, F: Form<K>>(held: Held, key: K?) -> Name<K> {
  Name {
    hash: held.hash,
    extra: held.content.extra,
    id: if F.is_listed { 0 } else { held.content.id },
    key: if needs_key<K, F>(held.content.extra) { key } else { none },
    is_misspelled: F.is_listed
      and F.spells_key(held.content.extra)
      and not (key is some(kept) and F.is_spelling(held.hash, held.content.extra, kept)),
  }
}

// A name lacks its key if an id is out of range, or leads to a key that the slot doesn't spell.
pub spec fn is_whole<K, F: Form<K>>(name: Name<K>) -> Bool {
  not name.is_misspelled and (name.key is not none or not needs_key<K, F>(name.extra))
}

pub spec fn Keys.name(self, held: Held) -> Name<K> {
  name_for<K, F>(held, @list.get(held.content.id))
}

pub spec fn Keys.counted(self, held: Held) -> Counted<K> {
  Counted { name: @name(held), count: held.content.count }
}

pub spec fn Keys.contents(self, entries: [Held]) -> [Counted<K>] {
  entries.map(held => @counted(held))
}

// Whether these keys and slots hold just what some earlier ones did.
pub spec fn Keys.stand_in_for(
  self,
  slots: Table<F>,
  earlier: Keys<K, F>,
  earlier_slots: Table<F>,
) -> Bool {
  slots.is_valid()
    and slots.is_relabeled(earlier_slots)
    and identical(@contents(slots.entries()), earlier.contents(earlier_slots.entries()))
}

pub fn Keys.new() -> Keys<K, F> { Keys { list: [] } }

pub fn Keys.reserve(edit self, more: Size) {
  claim identical(self, old self)

  if F.is_listed { @list.reserve_exact(more) }
}

// Gets ready for the table to grow. The list grows in step with it, which wastes less than doubling
// would.
pub fn Keys.grow(edit self, edit slots: Table<F>) {
  claim if (old slots).is_valid() { @stand_in_for(slots, old self, old slots) }

  F.arrange(edit @list, edit slots)
  @reserve(with_spare(slots.size) - slots.size)
  proof if (old slots).is_valid() { keys_are_kept(old self, old slots, self, slots) }
}

pub spec fn Keys.extends(self, earlier: Keys<K, F>) -> Bool {
  earlier.list.size <= @list.size and identical(@list[..earlier.list.size], earlier.list)
}

// Keeps a new key, and returns its cell with the id that it now has.
pub inline fn Keys.keep(edit self, cell: Cell<F>, take key: K) -> Cell<F> {
  claim @extends(old self)
  claim every hash: u32 {
    identical(
      @name(Held { hash, content: result.holding(0) }),
      name_for<K, F>(Held { hash, content: cell.holding(0) }, key),
    )
  }

  if not F.is_listed { return cell }
  @list.push(key)
  cell.with_id(@list.size - 1)
}

// Starts to load a key. A gap's cell does no harm.
pub inline fn Keys.prefetch(self, cell: Cell<F>) {
  if F.is_listed { @list.prefetch(cell.id()) }
}

// Whether a cell that has the key's hash stands for that key. `wanted` is the key's own cell.
pub inline fn Keys.is_key(self, cell: Cell<F>, wanted: Cell<F>, key: K) -> Bool {
  F.is_plainly_same(cell, wanted)
    or (not F.is_plainly_different(cell, wanted) and @list[cell.id()] == key)
}

// Whether two bags' cells, which have the same hash, stand for the same key.
pub inline fn Keys.is_same(self, cell: Cell<F>, others: Keys<K, F>, other: Cell<F>) -> Bool {
  F.is_plainly_same(cell, other)
    or (not F.is_plainly_different(cell, other) and @list[cell.id()] == others.list[other.id()])
}
