// A table that uses ordered linear probing. It's given each key's hash, and never sees a key, so
// nothing here can hash one again.
//
// Each hash has a *home*, which is the slot where a search for it starts. Homes rise with hashes,
// and an entry is at its home or in the first slot after the entries that sort before it. So the
// entries are sorted by hash from the first slot to the last, whatever the table's size.
import ./cells { Cell, Cells, Extra, Id }
import ./counts { Count }

// A gap is marked by a number that's above every hash, so a search stops there with no second test.
pub const gap: u32 = 0xffff_ffff
pub type Hash = u32 where it < gap

// A slot is a hash and a cell. The first `homes` slots are homes. The rest take what spills over
// the end, since wrapping around would break the order. A gap's cell means nothing.
pub type Table<X: Extra> {
  pub readonly hashes: List<u32>,
  pub readonly cells: Cells<X>,
  homes: Size,
  pub readonly size: Size,
  pub readonly total: i128,
}

// A table always ends with this many gaps.
const margin = 1

// Well-spread hashes all but never spill further than this. If they do, slots are added.
const usual_spill = 64

// Makes an empty table that `room` entries would leave a fifth empty.
pub fn Table.new(room: Size) -> Table<X> {
  homes = room + room.ceil_div(4)
  slots = homes + min(homes / 4, usual_spill) + margin
  var table = Table { hashes: [], cells: Cells<X>.new(slots), homes, size: 0, total: 0 }
  table.hashes.reserve_exact(slots)
  table.grow_to(slots)
  table
}

fn Table.grow_to(edit self, slots: Int) {
  @hashes.grow_to(slots, gap)
  @cells.grow_to(slots)
}

fn Table.is_full(self) -> Bool { 5 * (@size + 1) > 4 * @homes }

fn Table.is_sparse(self) -> Bool { @homes > 8 * (@size + 1) }

// Scales the range of hashes down to the range of homes.
inline fn Table.home(self, hash: u32) -> Int { Int((u64(hash) << 32).mul_high(u64(@homes))) }

// Starts to load the memory that a search for this hash will need.
pub inline fn Table.prefetch(self, hash: u32) {
  home = @home(hash)
  @hashes.prefetch(home)
  @cells.items.prefetch(home)
}

// Returns the first slot from the hash's home on that's a gap, or has a hash that's no smaller.
pub inline fn Table.seek(self, hash: u32) -> Int {
  var at = @home(hash)
  while @hashes[at] < hash { at += 1 }
  at
}

// Returns the wanted entry's slot and true, or else the slot where it belongs and false.
pub inline fn Table.search(self, hash: u32, is_wanted: fn(Cell<X>) -> Bool) -> (Int, Bool) {
  @cells.items.prefetch(@home(hash))
  var at = @seek(hash)
  while @hashes[at] == hash {
    if is_wanted(@cells.items[at]) { return (at, true) }
    at += 1
  }

  (at, false)
}

// Gives an entry another count, which has to be above zero.
pub inline fn Table.set_count(edit self, at: Int, count: Count) {
  @total += count - @cells.count(at)
  @cells.set_count(at, count)
}

// Adds an entry where a search has said that it belongs.
pub inline fn Table.insert(edit self, slot: Int, hash: Hash, cell: Cell<X>, count: Count) {
  var at = slot
  if @is_full() {
    @resize()
    at = @seek(hash)
  }

  // The entries from here to the next gap each move up by one.
  var end = at, moving: u32 = hash
  while moving != gap {
    swap(edit moving, edit @hashes[end])
    end += 1
  }

  @cells.shift(at, at + 1, end - at - 1)
  @cells.set(at, cell, count)
  if end + margin > @hashes.size { @grow_to(end + margin) }
  @size += 1
  @total += count
}

// Empties a slot, and moves back each entry that it had pushed past its home.
pub fn Table.vacate(edit self, start: Int) {
  @size -= 1
  @total -= @cells.count(start)
  var at = start
  while @hashes[at + 1] != gap and @home(@hashes[at + 1]) <= at {
    @hashes[at] = @hashes[at + 1]
    at += 1
  }

  @hashes[at] = gap
  @cells.shift(start + 1, start, at - start)

  // A sweep visits every slot, so a table mustn't stay much larger than what it holds.
  if @is_sparse() { @resize() }
}

// Gives each entry a new id.
pub fn Table.renumber(edit self, id_for: fn(u32, Cell<X>) -> Id) {
  for at, hash in @hashes {
    edit cell = @cells.items[at]
    if hash != gap { cell = cell.with_id(id_for(hash, cell)) }
  }
}

// Leaves room for twice as many entries, which is far from both full and sparse.
fn Table.resize(edit self) {
  var layout = Layout<X>.new(max(2 * @size, 4))
  for at, hash in @hashes {
    if hash != gap { layout.place(hash, @cells.items[at], @cells.count(at)) }
  }

  self = layout.finish(@total)
}

// Fills a new table from front to back. No entry is moved once it's placed.
pub type Layout<X: Extra> { filling: Table<X>, next: Int }

pub fn Layout.new(room: Size) -> Layout<X> { Layout { filling: Table.new(room), next: 0 } }

// Entries have to come in order of hash, with different keys, and with counts above zero.
pub inline fn Layout.place(edit self, hash: u32, cell: Cell<X>, count: Count) {
  at = max(@next, @filling.home(hash))
  @next = at + 1
  if @next + margin > @filling.hashes.size { @filling.grow_to(@next + margin) }
  @filling.hashes[at] = hash
  @filling.cells.set(at, cell, count)
  @filling.size += 1
}

// `total` is the sum of the counts that were placed.
pub fn Layout.finish(take self, total: i128) -> Table<X> { Table { ..take @filling, total } }

// What every table keeps to. Only tests run this.
pub fn Table.is_sound(self) -> Bool {
  var size = 0, total: i128 = 0
  for at, hash in @hashes {
    if hash == gap { continue }
    if not @is_sound_at(at) { return false }
    size += 1
    total += @cells.count(at)
  }

  @hashes.size >= @homes + margin
    and @hashes.size == @cells.items.size
    and @hashes.last_items(margin).all(hash => hash == gap)
    and @size == size
    and @total == total
    and 5 * @size <= 4 * @homes
    and not @is_sparse()
}

// An entry that's past its home directly follows another, whose hash is no larger. So no gap hides
// it from a search, and the entries are sorted.
fn Table.is_sound_at(self, at: Int) -> Bool {
  home = @home(@hashes[at])
  @cells.count(at) > 0 and home <= at and (at == home or @hashes[at - 1] <= @hashes[at])
}
