// A table that uses ordered linear probing. It's given each key's hash, and never sees a key, so
// nothing here can hash one again.
//
// Each hash has a *home*, which is the slot where a search for it starts. Homes rise with hashes,
// and an entry is at its home or in the first slot after the entries that sort before it. So the
// entries are sorted by hash from the first slot to the last, whatever the table's size.
//
// layouts.stet fills a new table, and stretches.stet cuts one up for a sweep. They're parts of this
// module, since they need a table's homes.
part layouts, stretches, proofs/slots, proofs/layouts, proofs/stretches

import ./cells { Cell, Cells, Extra, Id }
import ./counts { Count }
import ./lineups
import ./lineups { Lineup, lanes, rank }
import ./model
import ./model { Held, Slots, has_no_zero, total_of }
import ./walking { Walk }

pub const gap = lineups.gap
pub type Hash = u32 where it < gap

// Scales the range of hashes down to the range of homes, by one multiplication that can't overflow.
type Scale { homes: Size, factor: u32, shift: Int where 0 <= it <= 32 }
  where factor << (32 - shift) <= homes

fn Scale.new(homes: Size) -> Scale {
  claim result.homes == homes

  excess = max(homes.bit_width() - 32, 0)
  Scale { homes, factor: u32(homes >> excess), shift: 32 - excess }
}

spec fn Scale.exact_home(self, hash: u32) -> Int {
  opaque

  claim 0 <= result <= @homes by { cases @shift }

  (Int(hash) * @factor) >> @shift
}

inline fn Scale.home(self, hash: u32) -> Int {
  claim 0 <= result <= @homes
  claim result == @exact_home(hash)

  Int.wrap((u64(hash) * u64(@factor)) >> @shift)
}

pub data Entry<X: Extra> { hash: u32, cell: Cell<X>, count: Count }

pub spec fn held_in<X: Extra>(entries: [Entry<X>]) -> [Held] {
  entries.map(entry => Held { hash: entry.hash, content: entry.cell.holding(entry.count) })
}

pub spec fn are_in_order<X: Extra>(entries: [Entry<X>]) -> Bool {
  every k in 0..entries.size {
    entries[k].hash != gap and (k == 0 or entries[k - 1].hash <= entries[k].hash)
  }
}

// A slot is a hash and a cell. The first `homes` slots are homes. The rest take what spills over
// the end, since wrapping around would break the order. A gap's cell means nothing.
//
// `digest` is the wrapped sum of the entries' hashes, which seeds the order that they're listed in.
pub type Table<X: Extra> {
  pub readonly hashes: List<u32>,
  pub readonly cells: Cells<X>,
  scale: Scale,
  pub readonly digest: u32,
  pub readonly size: Size,
  pub readonly total: i128,
}
  where hashes.size == cells.items.size
    and scale.homes + margin <= hashes.size
    and hashes[hashes.size - margin] == gap

// An entry that's past its home directly follows another, whose hash is no larger. So no gap hides
// it from a search, and the entries are sorted.
spec fn is_in_place(hashes: [u32], scale: Scale, at: Int) -> Bool {
  if not 0 <= at < hashes.size or hashes[at] == gap { return true }
  home = scale.exact_home(hashes[at])
  home <= at and (at == home or hashes[at - 1] <= hashes[at])
}

spec fn is_ordered(hashes: [u32], scale: Scale) -> Bool {
  every at in 0..hashes.size { is_in_place(hashes, scale, at) }
}

pub spec fn is_sorted(hashes: [u32]) -> Bool {
  every at in 0..hashes.size, earlier in 0..at {
    hashes[earlier] == gap or hashes[earlier] <= hashes[at]
  }
}

pub spec fn Table.is_ordered(self) -> Bool { is_ordered(@hashes, @scale) }

pub spec fn Table.slots(self) -> Slots<X> { Slots { hashes: @hashes, cells: @cells } }

pub spec fn Table.entries(self) -> [Held] { @slots().entries() }

pub spec fn Table.has_entry_at(self, at: Int) -> Bool {
  0 <= at < @hashes.size and @hashes[at] != gap
}

pub spec fn Table.held(self, at: Int) -> Held {
  Held { hash: @hashes.get(at) else gap, content: @cells.content(at) }
}

// No gap hides an entry, no count is zero, and the stored size and total are right.
pub spec fn Table.is_valid(self) -> Bool {
  @is_ordered()
    and (every at in @hashes.size - margin..@hashes.size { @hashes[at] == gap })
    and has_no_zero(@entries())
    and @size == @entries().size
    and @total == total_of(@entries())
}

// A table always ends with this many gaps, so that a whole row can be read from any entry on.
const margin = lanes

// Up to this many entries, plain loops are quicker than vector code, which has lists to allocate.
pub const handful = 64

pub fn Table.new() -> Table<X> {
  claim result.is_valid() and result.entries() == []

  Layout<X>.new(with_spare(0)).finish(0)
}

// Adds gaps until there are this many slots.
fn grow_to<X: Extra>(edit hashes: List<u32>, edit cells: Cells<X>, slots: Int) {
  require hashes.size == cells.items.size
  claim hashes.size == max(slots, old hashes.size) and cells.items.size == hashes.size
  claim every at in 0..old hashes.size { hashes[at] == (old hashes)[at] }
  claim every at in old hashes.size..hashes.size { hashes[at] == gap }
  claim cells.is_narrow() == (old cells).is_narrow()
  claim every at in 0..old hashes.size { cells.content(at) == (old cells).content(at) }
  claim Slots { hashes, cells }.entries()
    == Slots { hashes: old hashes, cells: old cells }.entries()

  spec before = Slots { hashes, cells }
  hashes.grow_to(slots, gap)
  cells.grow_to(slots)
  proof model.ends_by(Slots { hashes, cells }, before.hashes.size)
}

pub inline fn Table.has_room_for(self, size: Int) -> Bool { 5 * size <= 4 * @scale.homes }

// The room that a growing table gets, which leaves it far from both full and sparse.
pub fn with_spare(size: Size) -> Size { size + max(size / 3, min(size, 32) + 12) }

fn Table.is_sparse(self) -> Bool { @scale.homes > 8 * (@size + 2) }

inline fn Table.home(self, hash: u32) -> Int { @scale.home(hash) }

// Starts to load the memory that a search for this hash will need.
pub inline fn Table.prefetch(self, hash: u32) {
  home = @home(hash)
  @hashes.prefetch(home)
  @cells.items.prefetch(home)
}

// Starts to load a row of slots.
pub inline fn Table.prefetch_row(self, at: Int) {
  @hashes.prefetch(at)
  @cells.items.prefetch(at)
  @cells.items.prefetch(at + lanes / 2)
}

// Returns the first slot from the hash's home on that's a gap, or has a hash that's no smaller.
pub inline fn Table.seek(self, hash: u32) -> Int { @seek_from(@home(hash), hash) }

inline fn Table.seek_from(self, start: Int, hash: u32) -> Int {
  require 0 <= start <= @hashes.size - margin
  claim start <= result <= @hashes.size - margin
  claim @hashes[result] >= hash and every at in start..result { @hashes[at] < hash }

  var at = start
  while @hashes[at] < hash {
    invariant start <= at <= @hashes.size - margin

    at += 1
  }

  at
}

// Whether an entry with this hash can go in this slot, if the others are moved up.
pub spec fn Table.is_place_for(self, hash: u32, at: Int) -> Bool {
  home = @scale.exact_home(hash)
  home <= at <= @hashes.size - margin
    and hash <= @hashes[at]
    and (at == home or @hashes[at - 1] <= hash)
}

// Returns the wanted entry's slot and true, or else the slot where it belongs and false.
pub inline fn Table.search(self, hash: u32, is_wanted: fn(Cell<X>) -> Bool) -> (Int, Bool) {
  require hash != gap
  claim 0 <= result.0 <= @hashes.size - margin - Int(result.1)
  claim if result.1 {
    @hashes[result.0] == hash and is_wanted(@cells.items[result.0])
  }

  // It only gives up if no slot in the whole table has what's wanted.
  claim if @is_ordered() and not result.1 {
    @is_place_for(hash, result.0)
      and every at in 0..@hashes.size { @hashes[at] != hash or not is_wanted(@cells.items[at]) }
  }

  @cells.items.prefetch(@home(hash))
  var at = @seek(hash)
  while @hashes[at] == hash {
    invariant 0 <= at <= @hashes.size - margin
    invariant @scale.exact_home(hash) <= at
    invariant every i in @scale.exact_home(hash)..at {
      @hashes[i] < hash or (@hashes[i] == hash and not is_wanted(@cells.items[i]))
    }

    invariant if @is_ordered() { @hashes[at] >= hash }

    if is_wanted(@cells.items[at]) { return (at, true) }
    proof if @is_ordered() { entries_are_sorted(@hashes, @scale, at, at + 1) }
    at += 1
  }

  proof if @is_ordered() { is_all_before(@hashes, @scale, hash, at) }
  (at, false)
}

// Whether the two tables differ only in one slot's count.
pub spec fn Table.is_recounted(self, earlier: Table<X>, at: Int, count: Int) -> Bool {
  @hashes == earlier.hashes
    and identical(@scale, earlier.scale)
    and @size == earlier.size
    and @held(at) == earlier.held(at).recounted(count)
    and every i in 0..@hashes.size { i == at or @held(i) == earlier.held(i) }
}

// Gives an entry another count, which has to be above zero.
pub inline fn Table.set_count(edit self, at: Int, count: Count) {
  require 0 <= at < @hashes.size
  claim @is_recounted(old self, at, count)
  claim if (old self).is_valid() and @has_entry_at(at) and count > 0 {
    @is_valid()
      and is_permutation(@entries() + [(old self).held(at)], (old self).entries() + [@held(at)])
  }

  @total += count - @cells.count(at)
  @cells.set_count(at, count)
  proof if @has_entry_at(at) { model.replaced((old self).slots(), @slots(), at) }
}

// Adds an entry where a search has said that it belongs.
pub inline fn Table.insert(edit self, slot: Int, hash: Hash, cell: Cell<X>, count: Count) {
  spec added = Held { hash, content: cell.holding(count) }
  claim if (old self).is_valid() and (old self).is_place_for(hash, slot) and count > 0 {
    @is_valid() and is_permutation(@entries(), (old self).entries() + [added])
  }

  var at = slot
  if not @has_room_for(@size + 1) {
    @resize()
    at = @seek(hash)
  }

  @shift_in(at, hash, cell, count)
}

// The entries from `at` to the next gap each move up by one.
inline fn Table.shift_in(edit self, at: Int, hash: Hash, cell: Cell<X>, count: Count) {
  require 0 <= at <= @hashes.size - margin
  spec added = Held { hash, content: cell.holding(count) }
  claim if (old self).is_valid() and (old self).is_place_for(hash, at) and count > 0 {
    @is_valid() and is_permutation(@entries(), (old self).entries() + [added])
  }

  edit hashes = @hashes[..]
  edit cells = @cells.items[..hashes.size]
  var end = at, moving: u32 = hash, moving_cell = cell.with_low_count(count)
  while moving != gap {
    invariant at + Int(moving == gap) <= end <= hashes.size - margin + Int(moving == gap)
    invariant end > hashes.size - margin or hashes[hashes.size - margin] == gap
    invariant moving == if end == at { hash } else { (old @hashes)[end - 1] }
    invariant identical(
      moving_cell,
      if end == at { cell.with_low_count(count) } else { (old @cells).items[end - 1] },
    )
    invariant every i in at..end - 1 { (old @hashes)[i] != gap }
    invariant every i in 0..hashes.size {
      from = if at < i < end { i - 1 } else { i }
      if i == at < end {
        hashes[i] == hash and identical(cells[i], cell.with_low_count(count))
      } else {
        hashes[i] == (old @hashes)[from] and identical(cells[i], (old @cells).items[from])
      }
    }

    swap(edit moving, edit hashes[end])
    swap(edit moving_cell, edit cells[end])
    end += 1
  }

  if not @cells.holds_whole(count) { @cells.insert_high_count(at, end, count) }
  proof if (old self).is_valid() and (old self).is_place_for(hash, at) {
    shifted_in((old self).slots(), Slots { hashes: @hashes, cells: @cells }, @scale, at, end, added)
  }

  if end + margin > @hashes.size { grow_to(edit @hashes, edit @cells, end + margin) }
  @digest +%= hash
  @size += 1
  @total += count
}

// Adds entries that are in order of hash, and that there's room for. It goes from front to back,
// and carries along the entries that it pushes out, so that each is only placed once.
pub fn Table.insert_all(edit self, entries: [Entry<X>]) {
  spec conditions_hold =
    (old self).is_valid() and are_in_order(entries) and has_no_zero(held_in(entries))
  claim if conditions_hold {
    @is_valid() and is_permutation(@entries(), (old self).entries() + held_in(entries))
  }

  spec first = @slots()
  proof if conditions_hold { all_are_sorted(self) }
  first_size = @hashes.size
  var carried = Deque<Entry<X>>(), done: Size = 0, at: Size = 0
  while done < entries.size or not carried.is_empty() {
    decreases entries.size - done + carried.size + max(first_size - at, 0)
    invariant done <= entries.size and at <= @hashes.size - margin
    invariant @hashes.size == @cells.items.size and @hashes.size >= old @hashes.size
    invariant every i in max(at, old @hashes.size)..@hashes.size { @hashes[i] == gap }
    invariant if conditions_hold {
      is_carrying(first, Slots { hashes: @hashes, cells: @cells }, @scale, at, carried.items())
        and (at == 0 or done == entries.size or @hashes[at - 1] <= entries[done].hash)
        and is_permutation(
          Slots { hashes: @hashes, cells: @cells }.between(0, at) + held_in(carried.items()),
          first.between(0, at) + held_in(entries[..done]),
        )
    }

    spec from = at
    spec placed = Slots { hashes: @hashes, cells: @cells }.between(0, at)
    if carried.is_empty() {
      at = @seek_from(max(at, @home(entries[done].hash)), entries[done].hash)
      proof if conditions_hold { skipped(first, @slots(), @scale, from, at) }
    }

    spec ungrown = Slots { hashes: @hashes, cells: @cells }
    if at + margin >= @hashes.size { grow_to(edit @hashes, edit @cells, at + 1 + margin) }
    spec before = Slots { hashes: @hashes, cells: @cells }
    spec was_carried = carried.items()
    proof if conditions_hold { grown(first, ungrown, before, @scale, at, was_carried) }
    if at < first_size and @hashes[at] != gap {
      carried.push_back(Entry {
        hash: @hashes[at],
        cell: @cells.items[at],
        count: @cells.count(at),
      })
    }

    spec all_carried = carried.items()
    prove if conditions_hold { held_in(all_carried) == held_in(was_carried) + first.at(at) }
    is_new = done < entries.size and (carried.is_empty() or entries[done].hash <= carried[0].hash)
    entry = if is_new { entries[done] } else { carried.pop_front() else panic("one is carried") }
    @hashes[at] = entry.hash
    @cells.set(at, entry.cell, entry.count)
    spec after = Slots { hashes: @hashes, cells: @cells }
    proof if conditions_hold {
      carried_on(first, before, after, @scale, at, was_carried, all_carried, carried.items())
      prove after.at(at) == held_in([entry])
      added = if is_new { after.at(at) } else { [] }
      prove held_in(entries[..done + Int(is_new)]) == held_in(entries[..done]) + added
      prove added + held_in(was_carried) + first.at(at) == after.at(at) + held_in(carried.items())
      prove after.between(0, at + 1) == placed + first.between(from, at) + after.at(at)
      prove first.between(0, at + 1)
        == first.between(0, from) + first.between(from, at) + first.at(at)
      none_is_lost(
        placed,
        held_in(was_carried),
        first.between(0, from),
        held_in(entries[..done]),
        first.between(from, at),
        first.at(at),
        added,
        after.at(at),
        held_in(carried.items()),
      )
    }

    done += Int(is_new)
    at += 1
  }

  proof if conditions_hold {
    skipped(first, Slots { hashes: @hashes, cells: @cells }, @scale, at, @hashes.size)
    model.ends_by(first, @hashes.size)
    model.split(first, 0, at, @hashes.size)
    model.joined(
      Slots { hashes: @hashes, cells: @cells }.entries(),
      first.entries(),
      held_in(entries),
    )
    prove total_of(held_in(entries)) == entries.sum(entry => entry.count)
  }

  for entry in entries { @digest +%= entry.hash }
  @size += entries.size
  @total += entries.sum(entry => i128(entry.count))
}

// Empties a slot, and moves back each entry that it had pushed past its home. Call `shrink` after
// the last of these.
pub fn Table.vacate(edit self, start: Size) {
  require start < @hashes.size - margin
  claim if (old self).is_valid() and (old self).has_entry_at(start) {
    @is_valid() and is_permutation(@entries() + [(old self).held(start)], (old self).entries())
  }

  @digest -%= @hashes[start]
  @size -= 1
  @total -= @cells.count(start)
  var at = start
  while @hashes[at + 1] != gap and @scale.home(@hashes[at + 1]) <= at {
    invariant start <= at < @hashes.size - margin and @hashes[@hashes.size - margin] == gap
    invariant every i in 0..@hashes.size {
      @hashes[i] == (old @hashes)[if start <= i < at { i + 1 } else { i }]
    }

    invariant every i in start..at { @hashes[i] != gap and @scale.exact_home(@hashes[i]) <= i }

    @hashes[at] = @hashes[at + 1]
    at += 1
  }

  @hashes[at] = gap
  @cells.shift_back(start, at - start)
  proof if (old self).is_valid() and (old self).has_entry_at(start) {
    shifted_out((old self).slots(), @slots(), @scale, start, at)
  }
}

// A sweep visits every slot, so a table mustn't stay much larger than what it holds.
pub inline fn Table.shrink(edit self) {
  claim if (old self).is_valid() { @is_valid() and @entries() == (old self).entries() }

  if @is_sparse() { @resize() }
}

fn Table.resize(edit self) {
  claim if (old self).is_valid() { @is_valid() and @entries() == (old self).entries() }

  proof if @is_ordered() { all_are_sorted(self) }
  self = Table.laid_out(@hashes, @cells, with_spare(@size), @total)
}

// Whether the two tables differ in nothing but their ids.
pub spec fn Table.is_relabeled(self, earlier: Table<X>) -> Bool {
  @hashes == earlier.hashes
    and identical(@scale, earlier.scale)
    and @size == earlier.size
    and @total == earlier.total
    and every at in 0..@hashes.size { @held(at).with_id(0) == earlier.held(at).with_id(0) }
}

pub inline fn Table.set_id(edit self, at: Int, id: Id) {
  require 0 <= at < @hashes.size
  claim @is_relabeled(old self) and @held(at).content.id == id
  claim every i in 0..@hashes.size { i == at or @held(i) == (old self).held(i) }

  edit cell = @cells.items[at]
  cell = cell.with_id(id)
}

// Gives each entry the new id that's listed for its old one. `Cells.change_ids` goes through gaps
// too, which is slower in a table that has lost most of its entries.
pub simd fn Table.change_ids(edit self, new_ids: [Id]) {
  claim if (old self).is_valid() { @has_new_ids(old self, new_ids, @hashes.size) }

  var walk = Walk.new()
  while walk.next(self, _ => {}) is some(at) {
    decreases walk.steps_left(self)
    invariant if (old self).is_valid() {
      walk.is_on(@hashes)
        and @has_new_ids(old self, new_ids, walk.passed)
        and every i in walk.passed..@hashes.size { @held(i) == (old self).held(i) }
    }

    @set_id(at, new_ids[@cells.items[at].id()])
  }
}

// Whether that's been done to each entry before `end`.
pub spec fn Table.has_new_ids(self, earlier: Table<X>, new_ids: [Id], end: Int) -> Bool {
  @is_relabeled(earlier) and every at in 0..end {
    if @has_entry_at(at) {
      new_ids.get(earlier.held(at).content.id) == @held(at).content.id
    }
  }
}

// What every table keeps to. Only tests run this.
pub fn Table.is_sound(self) -> Bool {
  var digest: u32 = 0, size = 0, total: i128 = 0
  for at, hash in @hashes {
    if hash == gap { continue }
    if not @is_sound_at(at) { return false }
    digest +%= hash
    size += 1
    total += @cells.count(at)
  }

  @hashes.size >= @scale.homes + margin
    and @hashes.size == @cells.items.size
    and @hashes.last_items(margin).all(hash => hash == gap)
    and @digest == digest
    and @size == size
    and @total == total
    and 5 * @size <= 4 * @scale.homes
    and not @is_sparse()
}

// An entry that's past its home directly follows another, whose hash is no larger. So no gap hides
// it from a search, and the entries are sorted.
fn Table.is_sound_at(self, at: Int) -> Bool {
  require 0 <= at < @hashes.size

  home = @home(@hashes[at])
  @cells.count(at) > 0 and home <= at and (at == home or @hashes[at - 1] <= @hashes[at])
}
