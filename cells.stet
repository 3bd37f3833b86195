// What a slot holds besides its hash. Cells are small and plain, so they're quick to move.
import ./counts { Count }

const count_bits = 24
const count_mask = (1 << count_bits) - 1

// The part of a count that doesn't fit in its cell.
type HighCount = Int where 0 <= it < 1 << (63 - count_bits)

// Stands for a key, in whatever way its form chooses (keys.stet).
pub const id_bits = 64 - count_bits
pub type Id = Int where 0 <= it < 1 << id_bits

// What else a form wants in each cell.
pub trait Extra: Plain {
  blank() -> Self uses nothing

  // Its bits as one number, for claims to compare.
  spec number(self) -> Int { 0 }
}

// `bits` has the id, and below that the low bits of the count.
pub type Cell<X: Extra> { bits: u64, pub readonly extra: X }

pub inline fn Cell.new(id: Id, extra: X) -> Cell<X> { Cell { bits: u64(id) << count_bits, extra } }

pub inline fn Cell.id(self) -> Id { Int(@bits >> count_bits) }

pub inline fn Cell.with_id(self, id: Id) -> Cell<X> {
  claim result.id() == id and result.low_count() == @low_count() and identical(result.extra, @extra)

  Cell { bits: u64(id) << count_bits | (@bits & count_mask), extra: @extra }
}

pub inline fn Cell.low_count(self) -> Count { Int(@bits & count_mask) }

pub inline fn Cell.with_low_count(self, count: Count) -> Cell<X> {
  claim result.id() == @id() and result.low_count() == count % (1 << count_bits)
  claim identical(result.extra, @extra)

  Cell { bits: (@bits & ~count_mask) | u64(count & count_mask), extra: @extra }
}

// A row of cells, and their whole counts. `high_counts` is empty until some count outgrows its
// cell, and from then on it has the rest of every count.
pub type Cells<X: Extra> { pub items: List<Cell<X>> = [], high_counts: List<HighCount> = [] }
  where high_counts.size == 0 or high_counts.size == items.size

// What's stored at one place in a row, as claims see it.
pub spec data Content { id: Int, extra: Int, count: Int }

pub spec fn Cell.holding(self, count: Int) -> Content {
  Content { id: @id(), extra: @extra.number(), count }
}

// How much of a count isn't in its cell.
pub spec fn Cells.overflow(self, at: Int) -> Int {
  if 0 <= at < @high_counts.size { @high_counts[at] << count_bits } else { 0 }
}

pub spec fn Cells.content(self, at: Int) -> Content {
  if not 0 <= at < @items.size { return Content { id: 0, extra: 0, count: 0 } }
  @items[at].holding(@items[at].low_count() + @overflow(at))
}

pub fn Cells.new(capacity: Size) -> Cells<X> {
  claim result.items.size == 0

  var cells = Cells<X> {}
  cells.items.reserve_exact(capacity)
  cells
}

// Whether each cell is known to hold the whole of its count.
pub inline fn Cells.is_narrow(self) -> Bool { @high_counts.is_empty() }

pub inline fn Cells.holds_whole(self, count: Count) -> Bool { count <= count_mask and @is_narrow() }

pub inline fn Cells.count(self, at: Int) -> Count {
  require 0 <= at < @items.size
  claim result == @content(at).count

  low = @items[at].low_count()
  if @is_narrow() { low } else { (@high_counts[at] << count_bits) + low }
}

pub inline fn Cells.set(edit self, at: Int, cell: Cell<X>, count: Count) {
  require 0 <= at < @items.size
  claim @items.size == old @items.size
  claim @content(at) == cell.holding(count)
  claim every i in 0..@items.size { i == at or @content(i) == (old self).content(i) }

  @items[at] = cell.with_low_count(count)
  if not @holds_whole(count) { @set_high_count(at, count >> count_bits) }
}

pub inline fn Cells.set_count(edit self, at: Int, count: Count) {
  require 0 <= at < @items.size
  claim @items.size == old @items.size
  claim @content(at) == (old @items)[at].holding(count)
  claim every i in 0..@items.size { i == at or @content(i) == (old self).content(i) }

  edit bits = @items[at].bits
  bits = (bits & ~count_mask) | u64(count & count_mask)
  if not @holds_whole(count) { @set_high_count(at, count >> count_bits) }
}

fn Cells.set_high_count(edit self, at: Int, high: HighCount) {
  require 0 <= at < @items.size
  claim identical(@items, old @items) and @overflow(at) == high << count_bits
  claim every i in 0..@items.size { i == at or @overflow(i) == (old self).overflow(i) }

  @high_counts.grow_to(@items.size, 0)
  @high_counts[at] = high
}

// Catches up with a cell that was inserted at `at`, which moved those up to `end` along by one.
pub fn Cells.insert_high_count(edit self, at: Int, end: Int, count: Count) {
  require 0 <= at < end <= @items.size
  claim identical(@items, old @items) and @overflow(at) == count - count % (1 << count_bits)
  claim every i in 0..@items.size {
    i == at or @overflow(i) == (old self).overflow(if at < i < end { i - 1 } else { i })
  }

  @high_counts.grow_to(@items.size, 0)
  @high_counts.copy_items(at, at + 1, end - at - 1)
  @high_counts[at] = count >> count_bits
}

// Moves the `size` cells after `at` back by one.
pub fn Cells.shift_back(edit self, at: Size, size: Size) {
  require at + size < @items.size
  claim @items.size == old @items.size
  claim every i in 0..@items.size {
    @content(i) == (old self).content(if at <= i < at + size { i + 1 } else { i })
  }

  @items.copy_items(at + 1, at, size)
  if not @is_narrow() { @high_counts.copy_items(at + 1, at, size) }
}

pub fn Cells.grow_to(edit self, size: Int) {
  claim @items.size == max(size, old @items.size)
  claim @is_narrow() == (old self).is_narrow()
  claim every i in 0..old @items.size { @content(i) == (old self).content(i) }

  @items.grow_to(size, Cell.new(0, X.blank()))
  if not @high_counts.is_empty() { @high_counts.grow_to(size, 0) }
}

pub fn Cells.clear(edit self) {
  claim @items.size == 0

  @items.clear()
  @high_counts.clear()
}

// Appends a range of another row's cells.
pub fn Cells.extend(edit self, other: Cells<X>, start: Size, end: Size) {
  require start <= end <= other.items.size
  claim @items.size == old @items.size + end - start
  claim every i in 0..old @items.size { @content(i) == (old self).content(i) }
  claim every k in 0..end - start { @content(old @items.size + k) == other.content(start + k) }

  first = @items.size
  @items.extend(other.items[start..end])
  if not other.is_narrow() {
    @high_counts.grow_to(first, 0)
    @high_counts.extend(other.high_counts[start..end])
  } else if not @high_counts.is_empty() {
    @high_counts.grow_to(@items.size, 0)
  }
}

pub inline fn Cells.push(edit self, cell: Cell<X>, count: Count) {
  claim @items.size == old @items.size + 1
  claim @content(old @items.size) == cell.holding(count)
  claim every i in 0..old @items.size { @content(i) == (old self).content(i) }

  @items.push(cell)
  if not @high_counts.is_empty() { @high_counts.push(0) }
  @set_count(@items.size - 1, count)
}

// Appends the cells of another row that the sources count from `start`.
pub simd fn Cells.extend_by_sources(edit self, other: Cells<X>, start: Size, sources: [u32]) {
  require start <= other.items.size
  claim @items.size == old @items.size + sources.size
  claim every i in 0..old @items.size { @content(i) == (old self).content(i) }
  claim every k, source in sources {
    @content(old @items.size + k) == other.content(start + source)
  }

  first = @items.size
  stretch = other.items[start..]
  for k, source in sources {
    invariant every j in 0..k {
      sources[j] < stretch.size and identical(@items[first + j], stretch[sources[j]])
    }

    @items.push(stretch[source])
  }

  if @high_counts.is_empty() and other.is_narrow() { return }
  @high_counts.grow_to(first, 0)
  for k, source in sources {
    invariant @high_counts.size == first + k
    invariant every j in 0..k {
      @high_counts[first + j] << count_bits == other.overflow(start + sources[j])
    }

    @high_counts.push(if other.is_narrow() { 0 } else { other.high_counts[start + source] })
  }
}

// What some cells' ids become (packing.stet). They all go up by one amount, or each has its new one
// in a list, at its old one.
pub type NewIds = raised(Size) | listed(List<Id>)

// A gap's id may not be in the list, and then any new one will do.
pub spec fn NewIds.of(self, id: Int) -> Int {
  match self {
    :raised(offset) => id + offset
    :listed(ids) => ids.get(id) else 0
  }
}

// Changes the ids from `start` on.
pub simd fn Cells.change_ids(edit self, start: Size, new_ids: NewIds) {
  claim @items.size == old @items.size
  claim every i in 0..@items.size {
    was = (old self).content(i)
    @content(i) == Content { ..was, id: if i < start { was.id } else { new_ids.of(was.id) } }
  }

  match new_ids {
    :raised(0) => {}
    :raised(offset) => for at in start..@items.size {
      edit cell = @items[at]
      cell = cell.with_id(cell.id() + offset)
    }
    :listed(ids) => for at in start..@items.size {
      edit cell = @items[at]
      cell = cell.with_id(ids.get(cell.id()) else 0)
    }
  }
}

// Gives new counts to the cells at these places, which count from `start`.
pub simd fn Cells.set_counts(edit self, start: Size, places: [u32], counts: [Count]) {
  require counts.size == places.size and start <= @items.size
  claim @items.size == old @items.size
  claim every i in 0..@items.size {
    @content(i) == (old @items)[i].holding(
      last_count(places, counts, i - start, counts.size) else (old self).content(i).count
    )
  }

  edit stretch = @items[start..]
  var all_bits = 0
  for k, count in counts {
    invariant all_bits >= 0 and every j in 0..k { counts[j] <= all_bits }
    invariant every i in 0..@items.size {
      @items[i].holding(@items[i].low_count()) == (old @items)[i].holding(
        (last_count(places, counts, i - start, k) else (old @items)[i].low_count())
          % (1 << count_bits)
      )
    }

    edit bits = stretch[places[k]].bits
    bits = (bits & ~count_mask) | u64(count & count_mask)
    all_bits |= count
  }

  if @holds_whole(all_bits) { return }
  @high_counts.grow_to(@items.size, 0)
  for k, count in counts {
    invariant every i in 0..@items.size {
      @high_counts[i]
        == (last_count(places, counts, i - start, k) else (old self).overflow(i)) >> count_bits
    }

    @high_counts[start + places[k]] = count >> count_bits
  }
}

// The last of the first `size` counts that's for this place.
pub spec fn last_count(places: [u32], counts: [Count], place: Int, size: Int) -> Int? {
  claim if 0 <= size <= min(places.size, counts.size) {
    if result is some(count) {
      any k in 0..size { places[k] == place and counts[k] == count }
    } else {
      every k in 0..size { places[k] != place }
    }
  }

  if not 0 < size <= min(places.size, counts.size) { return none }
  if places[size - 1] == place {
    counts[size - 1]
  } else {
    last_count(places, counts, place, size - 1)
  }
}

// Appends the cells that the sources pick, with new counts.
pub simd fn Cells.extend_recounted(edit self, cells: [Cell<X>], sources: [u32], counts: [Count]) {
  require counts.size == sources.size
  claim @items.size == old @items.size + counts.size
  claim every i in 0..old @items.size { @content(i) == (old self).content(i) }
  claim every k, source in sources {
    source < cells.size and @content(old @items.size + k) == cells[source].holding(counts[k])
  }

  first = @items.size
  var all_bits = 0
  for k, count in counts {
    invariant every j in 0..k {
      sources[j] < cells.size
        and identical(@items[first + j], cells[sources[j]].with_low_count(counts[j]))
    }

    @items.push(cells[sources[k]].with_low_count(count))
    all_bits |= count
  }

  if all_bits <= count_mask and @high_counts.is_empty() { return }
  @high_counts.grow_to(first, 0)
  for k, count in counts {
    invariant @high_counts.size == first + k
    invariant every j in 0..k { @high_counts[first + j] == counts[j] >> count_bits }

    @high_counts.push(count >> count_bits)
  }
}
