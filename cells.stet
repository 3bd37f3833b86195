// What a slot holds besides its hash. Cells are small and plain, so they're quick to move.
import ./counts { Count }

const count_bits = 24
const count_mask = (1 << count_bits) - 1

// Stands for a key, in whatever way its form chooses (keys.stet).
pub const id_bits = 64 - count_bits
pub type Id = Int where 0 <= it < 1 << id_bits

// What else a form wants in each cell.
pub trait Extra: Plain { blank() -> Self uses nothing }

// `bits` has the id, and below that the low bits of the count.
pub type Cell<X: Extra> { bits: u64, pub readonly extra: X }

pub inline fn Cell.new(id: Id, extra: X) -> Cell<X> { Cell { bits: u64(id) << count_bits, extra } }

pub inline fn Cell.id(self) -> Id { Int(@bits >> count_bits) }

pub inline fn Cell.with_id(self, id: Id) -> Cell<X> {
  Cell { bits: u64(id) << count_bits | (@bits & count_mask), extra: @extra }
}

pub inline fn Cell.low_count(self) -> Count { Int(@bits & count_mask) }

pub inline fn Cell.with_low_count(self, count: Count) -> Cell<X> {
  Cell { bits: (@bits & ~count_mask) | u64(count & count_mask), extra: @extra }
}

// A row of cells, and their whole counts. `high_counts` is empty until some count outgrows its
// cell, and from then on it has the rest of every count.
pub type Cells<X: Extra> { pub items: List<Cell<X>> = [], high_counts: List<Int> = [] }

pub fn Cells.new(capacity: Size) -> Cells<X> {
  var cells = Cells<X> {}
  cells.items.reserve_exact(capacity)
  cells
}

// Whether each cell is known to hold the whole of its count.
pub inline fn Cells.is_narrow(self) -> Bool { @high_counts.is_empty() }

pub inline fn Cells.holds_whole(self, count: Count) -> Bool { count <= count_mask and @is_narrow() }

pub inline fn Cells.count(self, at: Int) -> Count {
  low = @items[at].low_count()
  if @is_narrow() { low } else { @high_counts[at] << count_bits | low }
}

pub inline fn Cells.set(edit self, at: Int, cell: Cell<X>, count: Count) {
  @items[at] = cell
  @set_count(at, count)
}

pub inline fn Cells.set_count(edit self, at: Int, count: Count) {
  edit bits = @items[at].bits
  bits = (bits & ~count_mask) | u64(count & count_mask)
  if not @holds_whole(count) { @set_high_count(at, count >> count_bits) }
}

fn Cells.set_high_count(edit self, at: Int, high: Int) {
  @high_counts.grow_to(@items.size, 0)
  @high_counts[at] = high
}

// Catches up with a cell that was inserted at `at`, which moved those up to `end` along by one.
pub fn Cells.insert_high_count(edit self, at: Int, end: Int, count: Count) {
  @high_counts.grow_to(@items.size, 0)
  @high_counts.copy_items(at, at + 1, end - at - 1)
  @high_counts[at] = count >> count_bits
}

// Moves the `size` cells after `at` back by one.
pub fn Cells.shift_back(edit self, at: Int, size: Int) {
  @items.copy_items(at + 1, at, size)
  if not @is_narrow() { @high_counts.copy_items(at + 1, at, size) }
}

pub fn Cells.grow_to(edit self, size: Int) {
  @items.grow_to(size, Cell.new(0, X.blank()))
  if not @is_narrow() { @high_counts.grow_to(size, 0) }
}

pub fn Cells.clear(edit self) {
  @items.clear()
  @high_counts.clear()
}

// Appends a range of another row's cells.
pub fn Cells.extend(edit self, other: Cells<X>, start: Size, end: Size) {
  first = @items.size
  @items.extend(other.items[start..end])
  if not other.is_narrow() {
    @high_counts.grow_to(first, 0)
    @high_counts.extend(other.high_counts[start..end])
  } else if not @is_narrow() {
    @high_counts.grow_to(@items.size, 0)
  }
}

pub inline fn Cells.push(edit self, cell: Cell<X>, count: Count) {
  @items.push(cell)
  @set_count(@items.size - 1, count)
}

// Appends the cells of another row that the sources count from `start`.
pub simd fn Cells.extend_by_sources(edit self, other: Cells<X>, start: Size, sources: [u32]) {
  first = @items.size
  stretch = other.items[start..]
  for source in sources { @items.push(stretch[source]) }
  if @is_narrow() and other.is_narrow() { return }
  for k, source in sources { @set_count(first + k, other.count(start + source)) }
}

// Gives new counts to the cells at these places, which count from `start`.
pub simd fn Cells.set_counts(edit self, start: Size, places: [u32], counts: [Count]) {
  require counts.size == places.size

  edit stretch = @items[start..]
  var all_bits = 0
  for k, count in counts {
    edit bits = stretch[places[k]].bits
    bits = (bits & ~count_mask) | u64(count & count_mask)
    all_bits |= count
  }

  if @holds_whole(all_bits) { return }
  for k, count in counts { @set_count(start + places[k], count) }
}

// Appends the cells that the sources pick, with new counts.
pub simd fn Cells.extend_recounted(edit self, cells: [Cell<X>], sources: [u32], counts: [Count]) {
  require counts.size == sources.size

  first = @items.size
  var all_bits = 0
  for k, count in counts {
    @items.push(cells[sources[k]].with_low_count(count))
    all_bits |= count
  }

  if @holds_whole(all_bits) { return }
  for k, count in counts { @set_count(first + k, count) }
}
