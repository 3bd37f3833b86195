// Where a bag keeps its keys. A table's cells only stand for them.
part proofs/keys

import ./cells { Cell, Extra, Id, NewIds }
import ./model
import ./model { Held, Slots }
import ./naming { Counted, Name }
import ./slots { Table, relabeling_keeps_valid, with_spare }
import ./walking { Walk }

// A way for cells to stand for keys. The type that meets it is what each cell has besides its id.
pub trait Form<K>: Extra {
  // Whether the keys are kept in a list, where a cell's id is its key's place.
  const is_listed: Bool

  // Whether a cell with this extra stands for only one key, given its hash.
  spec spells_key(_extra: Int) -> Bool { not Self.is_listed }

  // Whether that's this key.
  spec is_spelling(_hash: u32, _extra: Int, _key: K) -> Bool { true }

  key(list: [K], hash: u32, cell: Cell<Self>) -> read K
    claim if Self.is_listed { identical(list.get(cell.id()), result) }

  // Whether the cells alone show that two entries with the same hash have the same key.
  is_plainly_same(cell: Cell<Self>, other: Cell<Self>) -> Bool uses nothing
    claim result
      == (are_alike(cell, other, Self.is_listed) and not needs_key<K, Self>(cell.extra.number()))

  // Whether the cells alone show that they don't.
  is_plainly_different(cell: Cell<Self>, other: Cell<Self>) -> Bool uses nothing
    claim result == not are_alike(cell, other, Self.is_listed)

  // Called as the table grows. It may put the list in an order that's quicker to copy, and then
  // gives the slots their new ids.
  arrange(edit list: [K], edit slots: Table<Self>) uses nothing {
    claim list.size == old list.size
    claim if (old slots).is_valid() {
      has_same_keys(old list, old slots, list, slots, Self.is_listed)
    }
  }
}

spec fn are_alike<X: Extra>(cell: Cell<X>, other: Cell<X>, is_listed: Bool) -> Bool {
  cell.extra.number() == other.extra.number() and (is_listed or cell.id() == other.id())
}

pub spec fn needs_key<K, F: Form<K>>(extra: Int) -> Bool { F.is_listed and not F.spells_key(extra) }

// Whether each entry stands for the key that it did, though its id may have changed.
pub spec fn has_same_keys<K, X: Extra>(
  old_list: [K],
  old_slots: Table<X>,
  list: [K],
  slots: Table<X>,
  is_listed: Bool,
) -> Bool {
  slots.is_relabeled(old_slots) and every at in 0..slots.hashes.size {
    id = slots.held(at).content.id
    old_id = old_slots.held(at).content.id
    if slots.has_entry_at(at) {
      if is_listed { identical(list.get(id), old_list.get(old_id)) } else { id == old_id }
    }
  }
}

// Suits any type.
pub data Listed<K> {}

pub Listed<K> is Extra {
  fn blank() -> Self { Listed {} }
}

pub Listed<K> is Form<K> {
  is_listed = true

  fn key(list: [K], _hash: u32, cell: Cell<Self>) -> read K { list[cell.id()] }

  fn is_plainly_same(_cell: Cell<Self>, _other: Cell<Self>) -> Bool { false }

  fn is_plainly_different(_cell: Cell<Self>, _other: Cell<Self>) -> Bool { false }
}

// Each bag has its own keys. Sharing them would be quicker, but a constant can't hold a Frozen.
pub type Keys<K: Equal + Copy, F: Form<K>> { pub readonly list: List<K> }

// The name of an entry whose key, if it needs one, is this.
pub spec fn name_for<K, F: Form<K>>(held: Held, key: K?) -> Name<K> {
  Name {
    hash: held.hash,
    extra: held.content.extra,
    id: if F.is_listed { 0 } else { held.content.id },
    key: if needs_key<K, F>(held.content.extra) { key } else { none },
    is_misspelled: F.is_listed
      and F.spells_key(held.content.extra)
      and not (key is some(kept) and F.is_spelling(held.hash, held.content.extra, kept)),
  }
}

// A name lacks its key if an id is out of range, or leads to a key that the slot doesn't spell.
pub spec fn is_whole<K, F: Form<K>>(name: Name<K>) -> Bool {
  not name.is_misspelled and (name.key is not none or not needs_key<K, F>(name.extra))
}

pub spec fn Keys.name(self, held: Held) -> Name<K> {
  name_for<K, F>(held, @list.get(held.content.id))
}

pub spec fn Keys.counted(self, held: Held) -> Counted<K> {
  Counted { name: @name(held), count: held.content.count }
}

pub spec fn Keys.contents(self, entries: [Held]) -> [Counted<K>] {
  entries.map(held => @counted(held))
}

// Whether these keys and slots hold just what some earlier ones did.
pub spec fn Keys.stand_in_for(
  self,
  slots: Table<F>,
  earlier: Keys<K, F>,
  earlier_slots: Table<F>,
) -> Bool {
  slots.is_valid()
    and slots.is_relabeled(earlier_slots)
    and identical(@contents(slots.entries()), earlier.contents(earlier_slots.entries()))
}

pub fn Keys.new() -> Keys<K, F> { Keys { list: [] } }

pub fn Keys.reserve(edit self, more: Size) {
  claim identical(self, old self)

  if F.is_listed { @list.reserve_exact(more) }
}

// Gets ready for the table to grow. The list grows in step with it, which wastes less than doubling
// would.
pub fn Keys.grow(edit self, edit slots: Table<F>) {
  claim if (old slots).is_valid() { @stand_in_for(slots, old self, old slots) }

  F.arrange(edit @list, edit slots)
  @reserve(with_spare(slots.size) - slots.size)
  proof if (old slots).is_valid() { keys_are_kept(old self, old slots, self, slots) }
}

pub spec fn Keys.extends(self, earlier: Keys<K, F>) -> Bool {
  earlier.list.size <= @list.size and identical(@list[..earlier.list.size], earlier.list)
}

// Keeps a new key, and returns its cell with the id that it now has.
pub inline fn Keys.keep(edit self, cell: Cell<F>, take key: K) -> Cell<F> {
  claim @extends(old self)
  claim every hash: u32 {
    identical(
      @name(Held { hash, content: result.holding(0) }),
      name_for<K, F>(Held { hash, content: cell.holding(0) }, key),
    )
  }

  if not F.is_listed { return cell }
  @list.push(key)
  cell.with_id(@list.size - 1)
}

// Says for each key in the list whether one of these slots uses it.
fn Keys.used_by(self, slots: Table<F>) -> List<Bool> {
  claim result.size == @list.size
  claim if slots.is_valid() {
    every at in 0..slots.hashes.size {
      if slots.has_entry_at(at) { result.get(slots.held(at).content.id) == true }
    }
  }

  var is_used = List.filled(@list.size, false), walk = Walk.new()
  while walk.next(slots, _ => {}) is some(at) {
    decreases walk.steps_left(slots)
    invariant if slots.is_valid() {
      walk.is_on(slots.hashes) and every i in 0..walk.passed {
        if slots.has_entry_at(i) { is_used.get(slots.held(i).content.id) == true }
      }
    }

    is_used[slots.cells.items[at].id()] = true
  }

  is_used
}

// Whether each key that's used, among the first `end`, is in a new list where `ids` says.
spec fn are_carried<K>(keys: [K], is_used: [Bool], end: Int, list: [K], ids: [Id]) -> Bool {
  ids.size == end and end <= keys.size and end <= is_used.size and every id in 0..end {
    if is_used[id] { ids[id] < list.size and identical(list[ids[id]], keys[id]) }
  }
}

// Keeps the keys that another bag's slots use, and says what the ids in its cells have to become.
// That's quicker than picking out the new ones, since they're copied in order.
pub fn Keys.adopt(edit self, others: Keys<K, F>, slots: Table<F>) -> NewIds {
  from others
  claim @extends(old self)
  claim if slots.is_valid() {
    every at in 0..slots.hashes.size {
      if slots.has_entry_at(at) { @has_adopted(others, slots.held(at), result) }
    }
  }

  if not F.is_listed { return :raised(0) }
  first_id = @list.size
  @list.reserve_exact(slots.size)
  if not others.has_unused(slots.size) {
    @list.extend(others.list)
    return :raised(first_id)
  }

  is_used = others.used_by(slots)
  var ids = List<Id>()
  ids.reserve_exact(others.list.size)
  for id, key in others.list {
    invariant @extends(old self) and are_carried(others.list, is_used, id, @list, ids)

    ids.push(@list.size)
    if is_used[id] { @list.push(key) }
  }

  :listed(ids)
}

// Whether another bag's entry has the same name here, once it's given its new id.
pub spec fn Keys.has_adopted(self, others: Keys<K, F>, held: Held, new_ids: NewIds) -> Bool {
  identical(@name(held.with_id(new_ids.of(held.content.id))), others.name(held))
}

// Starts to load a key. A gap's cell does no harm.
pub inline fn Keys.prefetch(self, cell: Cell<F>) {
  if F.is_listed { @list.prefetch(cell.id()) }
}

// Whether a cell that has the key's hash stands for that key. `wanted` is the key's own cell.
pub inline fn Keys.is_key(self, cell: Cell<F>, wanted: Cell<F>, key: K) -> Bool {
  F.is_plainly_same(cell, wanted)
    or (not F.is_plainly_different(cell, wanted) and @list[cell.id()] == key)
}

// Whether two bags' cells, which have the same hash, stand for the same key.
pub inline fn Keys.is_same(self, cell: Cell<F>, others: Keys<K, F>, other: Cell<F>) -> Bool {
  F.is_plainly_same(cell, other)
    or (not F.is_plainly_different(cell, other) and @list[cell.id()] == others.list[other.id()])
}

// A key is kept after its entry has gone. This says whether any is, if `used` are left.
pub fn Keys.has_unused(self, used: Size) -> Bool { @list.size > used }

// Whether too many are.
pub fn Keys.is_wasteful(self, used: Size) -> Bool { @list.size > 2 * used }

// Returns copies of the keys that the slots use, and gives the slots their new ids. If
// `may_copy_all`, a few others may come too.
pub fn Keys.picked(self, edit slots: Table<F>, may_copy_all: Bool) -> Keys<K, F> {
  claim if (old slots).is_valid() { result.stand_in_for(slots, self, old slots) }

  // Copying them all in order is quicker than picking out nearly all.
  if not F.is_listed or (may_copy_all and 4 * slots.size >= 3 * @list.size) { return self }
  ids = slots.number_entries()
  var list = List<K>()
  list.reserve_exact(ids.size)
  for at, id in ids {
    if ids.get(at + 16) is some(ahead) { @list.prefetch(ahead) }
    list.push(@list[id])
  }

  proof if (old slots).is_valid() { keys_are_kept(self, old slots, Keys<K, F> { list }, slots) }
  Keys { list }
}

// Lets go of the keys that the slots don't use, if they're too many. The others may be long, so
// they're moved and not copied.
pub fn Keys.tidy(edit self, edit slots: Table<F>) {
  claim if (old slots).is_valid() { @stand_in_for(slots, old self, old slots) }

  if not F.is_listed or not @is_wasteful(slots.size) { return }
  is_used = @used_by(slots)
  var ids = List<Id>(), kept: Size = 0
  ids.reserve_exact(@list.size)
  for id in 0..is_used.size {
    invariant kept <= id and @list.size == is_used.size
    invariant every later in id..@list.size { identical(@list[later], (old @list)[later]) }
    invariant are_carried(old @list, is_used, id, @list[..kept], ids)

    ids.push(kept)
    if is_used[id] {
      @list.swap(kept, id)
      kept += 1
    }
  }

  @list.truncate(kept)
  @list.shrink_to_fit()
  slots.renumber(ids)
  proof if (old slots).is_valid() { keys_are_kept(old self, old slots, self, slots) }
}
