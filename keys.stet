// Where a bag keeps its keys. A table's cells only stand for them.
import ./cells { Cell, Extra, Id }
import ./slots { Table }

// Keys that may borrow go in `list`, and never in a type that the form chooses. That lets a
// caller's generic code tell that a bag borrows nothing but what its keys do.
pub data Keys<K, F: Form<K>> { list: List<K>, shared: F.Shared }

pub fn Keys.new() -> Keys<K, F> { Keys { list: [], shared: F.new_shared() } }

// A way for cells to stand for keys. The type that meets it is what each cell has besides its id.
pub trait Form<K>: Extra {
  type Shared: Owned + Copy

  // Whether a copy of the keys costs next to nothing. If not, a result copies just what it needs.
  const is_cheap_to_copy: Bool

  new_shared() -> Self.Shared

  // Keeps a new key, and returns the id for its cell.
  keep(edit keys: Keys<K, Self>, cell: Cell<Self>, take key: K) -> Id

  // Keeps all of another bag's keys. The ids in that bag's cells have to go up by what `next_id`
  // was.
  adopt(edit keys: Keys<K, Self>, take others: Keys<K, Self>)
  next_id(keys: Keys<K, Self>) -> Id

  key(keys: Keys<K, Self>, hash: u32, cell: Cell<Self>) -> read K

  // Starts to load a key. A gap's cell does no harm.
  prefetch(keys: Keys<K, Self>, cell: Cell<Self>) uses nothing

  // Whether a cell that has the key's hash stands for that key. `wanted` is the key's own cell.
  is_key(keys: Keys<K, Self>, cell: Cell<Self>, wanted: Cell<Self>, key: K) -> Bool

  // Whether two bags' cells, which have the same hash, stand for the same key.
  is_same(
    keys: Keys<K, Self>,
    cell: Cell<Self>,
    others: Keys<K, Self>,
    other: Cell<Self>,
  ) -> Bool uses nothing

  // Whether the cells alone show that.
  is_plainly_same(cell: Cell<Self>, other: Cell<Self>) -> Bool uses nothing

  // A key is kept after its entry has gone. This says whether too many are, if `used` are left.
  is_wasteful(keys: Keys<K, Self>, used: Size) -> Bool uses nothing

  // Lets go of the keys that the slots don't use, and gives the slots their new ids.
  keep_only(edit keys: Keys<K, Self>, edit slots: Table<Self>) uses nothing
}

// Returns copies of the keys that the slots use, and gives the slots their new ids.
pub fn pick<K: Copy, F: Form<K>>(edit slots: Table<F>, source: Keys<K, F>) -> Keys<K, F> {
  var picked = Keys<K, F>.new()
  slots.renumber(
    cell => F.prefetch(source, cell),
    (hash, cell) => F.keep(edit picked, cell, F.key(source, hash, cell)),
  )
  picked
}

// Suits any type. A cell's id is its key's place in the list.
pub data Listed<K: Equal + Copy> {}

pub Listed<K> is Extra {
  fn blank() -> Self { Listed {} }
}

pub Listed<K> is Form<K> {
  Shared = ()
  is_cheap_to_copy = false

  fn new_shared() -> () { () }

  fn keep(edit keys: Keys<K, Self>, _cell: Cell<Self>, take key: K) -> Id {
    keys.list.push(key)
    keys.list.size - 1
  }

  fn adopt(edit keys: Keys<K, Self>, take others: Keys<K, Self>) {
    keys.list.append(take others.list)
  }

  fn next_id(keys: Keys<K, Self>) -> Id { keys.list.size }

  fn key(keys: Keys<K, Self>, _hash: u32, cell: Cell<Self>) -> read K { keys.list[cell.id()] }

  inline fn prefetch(keys: Keys<K, Self>, cell: Cell<Self>) { keys.list.prefetch(cell.id()) }

  fn is_key(keys: Keys<K, Self>, cell: Cell<Self>, _wanted: Cell<Self>, key: K) -> Bool {
    keys.list[cell.id()] == key
  }

  fn is_same(
    keys: Keys<K, Self>,
    cell: Cell<Self>,
    others: Keys<K, Self>,
    other: Cell<Self>,
  ) -> Bool {
    keys.list[cell.id()] == others.list[other.id()]
  }

  fn is_plainly_same(_cell: Cell<Self>, _other: Cell<Self>) -> Bool { false }

  fn is_wasteful(keys: Keys<K, Self>, used: Size) -> Bool { keys.list.size > 2 * used }

  // With `pick`, the new keys would count as borrowing the old ones.
  fn keep_only(edit keys: Keys<K, Self>, edit slots: Table<Self>) {
    var used = List<K>()
    slots.renumber(
      cell => keys.list.prefetch(cell.id()),
      (_, cell) => {
        used.push(keys.list[cell.id()])
        used.size - 1
      },
    )

    keys.list = used
  }
}
