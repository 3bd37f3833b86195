// Where a bag keeps its keys. A table's cells only stand for them.
import ./cells { Cell, Extra, Id }
import ./slots { Table, with_spare }

// A way for cells to stand for keys. The type that meets it is what each cell has besides its id.
pub trait Form<K>: Extra {
  // Whether the keys are kept in a list, where a cell's id is its key's place.
  const is_listed: Bool

  key(list: [K], hash: u32, cell: Cell<Self>) -> read K

  // Whether the cells alone show that two entries with the same hash have the same key.
  is_plainly_same(cell: Cell<Self>, other: Cell<Self>) -> Bool uses nothing

  // Whether the cells alone show that they don't.
  is_plainly_different(cell: Cell<Self>, other: Cell<Self>) -> Bool uses nothing

  // Called as the table grows. It may put the list in an order that's quicker to copy, and then
  // gives the slots their new ids.
  arrange(edit list: [K], edit slots: Table<Self>) uses nothing {}
}

// Suits any type.
pub data Listed<K> {}

pub Listed<K> is Extra {
  fn blank() -> Self { Listed {} }
}

pub Listed<K> is Form<K> {
  is_listed = true

  fn key(list: [K], _hash: u32, cell: Cell<Self>) -> read K { list[cell.id()] }

  fn is_plainly_same(_cell: Cell<Self>, _other: Cell<Self>) -> Bool { false }

  fn is_plainly_different(_cell: Cell<Self>, _other: Cell<Self>) -> Bool { false }
}

// Each bag has its own keys. Sharing them would be quicker, but a constant can't hold a Frozen.
pub type Keys<K: Equal + Copy, F: Form<K>> { pub readonly list: List<K> }

pub fn Keys.new() -> Keys<K, F> { Keys { list: [] } }

pub fn Keys.reserve(edit self, more: Size) {
  if F.is_listed { @list.reserve_exact(more) }
}

// Gets ready for the table to grow. The list grows in step with it, which wastes less than doubling
// would.
pub fn Keys.grow(edit self, edit slots: Table<F>) {
  F.arrange(edit @list, edit slots)
  @reserve(with_spare(slots.size) - slots.size)
}

// Keeps a new key, and returns its cell with the id that it now has.
pub inline fn Keys.keep(edit self, cell: Cell<F>, take key: K) -> Cell<F> {
  if not F.is_listed { return cell }
  @list.push(key)
  cell.with_id(@list.size - 1)
}

// Keeps all of another bag's keys, and returns how much the ids in that bag's cells go up by.
// That's quicker than picking out the new ones, since they're copied in order.
pub fn Keys.adopt(edit self, others: Keys<K, F>) -> Size {
  from others

  first_id = @list.size
  @list.reserve_exact(others.list.size)
  @list.extend(others.list)
  first_id
}

// Starts to load a key. A gap's cell does no harm.
pub inline fn Keys.prefetch(self, cell: Cell<F>) {
  if F.is_listed { @list.prefetch(cell.id()) }
}

// Whether a cell that has the key's hash stands for that key. `wanted` is the key's own cell.
pub inline fn Keys.is_key(self, cell: Cell<F>, wanted: Cell<F>, key: K) -> Bool {
  F.is_plainly_same(cell, wanted)
    or (not F.is_plainly_different(cell, wanted) and @list[cell.id()] == key)
}

// Whether two bags' cells, which have the same hash, stand for the same key.
pub inline fn Keys.is_same(self, cell: Cell<F>, others: Keys<K, F>, other: Cell<F>) -> Bool {
  F.is_plainly_same(cell, other)
    or (not F.is_plainly_different(cell, other) and @list[cell.id()] == others.list[other.id()])
}

// A key is kept after its entry has gone. This says whether too many are, if `used` are left.
pub fn Keys.is_wasteful(self, used: Size) -> Bool { @list.size > 2 * used }

// Returns copies of the keys that the slots use, and gives the slots their new ids.
pub fn Keys.picked(self, edit slots: Table<F>) -> Keys<K, F> {
  // Copying them all in order is quicker than picking out nearly all.
  if 4 * slots.size >= 3 * @list.size { return self }
  ids = slots.number_entries()
  var list = List<K>()
  list.reserve_exact(ids.size)
  for at, id in ids {
    @prefetch_after(ids, at)
    list.push(@list[id])
  }

  Keys { list }
}

// Lets go of the keys that the slots don't use, if they're too many. With `picked`, the new keys
// would count as borrowing the old ones.
pub fn Keys.tidy(edit self, edit slots: Table<F>) {
  if not @is_wasteful(slots.size) { return }
  ids = slots.number_entries()
  var list = List<K>()
  list.reserve_exact(ids.size)
  for at, id in ids {
    @prefetch_after(ids, at)
    list.push(@list[id])
  }

  @list = list
}

inline fn Keys.prefetch_after(self, ids: [Id], at: Size) {
  if ids.get(at + 16) is some(id) { @list.prefetch(id) }
}
