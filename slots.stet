// A table that uses ordered linear probing. It's given each key's hash, and has no way to work one
// out, so nothing here can hash a key again.
//
// Each hash has a *home*, which is the slot where a search for it starts. Homes rise with hashes,
// and an entry is at its home or in the first slot after the entries that sort before it. So the
// entries are sorted by hash from the first slot to the last, whatever the table's size.
import ./counts
import ./counts { Count, Overflow }

// A hash has 63 bits, which leaves -1 to mark a gap. As an Int that's below every hash, so a sweep
// passes over it. As a u64 it's above every hash, so a search stops at it. Neither needs a second
// test.
pub type Hash = Int where it >= 0
pub const gap = -1

pub data Slot<K> { hash: Int, count: Count, key: K? }

// The first `homes` slots are homes. The rest take what spills over the end, since wrapping around
// would break the order. The last slot is always a gap.
pub type Table<K: Equal + Copy> {
  pub readonly slots: List<Slot<K>>,
  homes: Size,
  pub readonly size: Size,
}

// Well-spread hashes all but never spill further than this. If they do, slots are added.
const usual_spill = 64

fn gap_slot<K>() -> Slot<K> { Slot { hash: gap, count: 0, key: none } }

pub fn Slot.with_count<K: Copy>(self, count: Count) -> Slot<K> { Slot { ..self, count } }

// Returns the entries from `start` on that have the same hash as the one there.
pub fn run_at<K>(slots: [Slot<K>], start: Int) -> [Slot<K>] {
  var end = start + 1
  while slots[end].hash == slots[start].hash { end += 1 }
  slots[start..end]
}

// Looks for another table's entry among those from `start` on that have its hash.
pub inline fn count_in_run<K: Equal>(slots: [Slot<K>], start: Int, wanted: Slot<K>) -> Count {
  var at = start
  while at < slots.size and slots[at].hash == wanted.hash {
    if slots[at].key == wanted.key { return slots[at].count }
    at += 1
  }

  0
}

// Makes an empty table that `room` entries would leave a fifth empty.
pub fn Table.new(room: Size) -> Table<K> {
  homes = room + room.ceil_div(4)
  spill = min(homes / 4, usual_spill)
  Table { slots: List.filled(homes + spill + 1, gap_slot<K>()), homes, size: 0 }
}

fn Table.is_full(self) -> Bool { 5 * (@size + 1) > 4 * @homes }

fn Table.is_sparse(self) -> Bool { @homes > 8 * (@size + 1) }

// Scales the range of hashes down to the range of homes.
fn Table.home(self, hash: Int) -> Int { Int((u64.wrap(hash) <<% 1).mul_high(u64(@homes))) }

// Starts to load the memory that a search for this hash will need.
pub fn Table.prefetch(self, hash: Int) { @slots.prefetch(@home(hash)) }

// Returns the first slot from the hash's home on that's a gap, or has a hash that's no smaller.
pub inline fn Table.seek(self, hash: Int) -> Int {
  var at = @home(hash)
  while u64.wrap(@slots[at].hash) < u64.wrap(hash) { at += 1 }
  at
}

// Returns the key's slot and true, or else the slot where it belongs and false.
inline fn Table.search(self, hash: Hash, key: K) -> (Int, Bool) {
  var at = @seek(hash)
  while @slots[at].hash == hash {
    if @slots[at].key is some(own) and own == key { return (at, true) }
    at += 1
  }

  (at, false)
}

pub fn Table.count(self, hash: Hash, key: K) -> Count {
  (at, is_found) = @search(hash, key)
  if is_found { @slots[at].count } else { 0 }
}

pub fn Table.add(edit self, hash: Hash, key: K, count: Count) fails Overflow {
  from key

  if count == 0 { return }
  var (at, is_found) = @search(hash, key)
  if is_found {
    @slots[at].count = counts.sum(@slots[at].count, count)
    return
  }

  if @is_full() {
    @resize()
    at = @seek(hash)
  }

  // The entries from here to the next gap each move up by one.
  var moving = Slot { hash, count, key: some(copy key) }
  while moving.hash != gap {
    swap(edit moving, edit @slots[at])
    at += 1
  }

  if at == @slots.size { @slots.push(gap_slot()) }
  @size += 1
}

// Returns how many were removed.
pub fn Table.remove(edit self, hash: Hash, key: K, count: Count) -> Count {
  (at, is_found) = @search(hash, key)
  if not is_found { return 0 }
  held = @slots[at].count
  if held > count {
    @slots[at].count = held - count
    return count
  }

  @vacate(at)

  // A sweep visits every slot, so a table mustn't stay much larger than what it holds.
  if @is_sparse() { @resize() }
  held
}

// Empties a slot, and moves back each entry that it had pushed past its home.
fn Table.vacate(edit self, start: Int) {
  @slots[start] = gap_slot()
  var at = start
  while @slots[at + 1].hash != gap and @home(@slots[at + 1].hash) <= at {
    @slots.swap(at, at + 1)
    at += 1
  }

  @size -= 1
}

// Leaves room for twice as many entries, which is far from both full and sparse.
fn Table.resize(edit self) {
  var layout = Layout<K>.new(max(2 * @size, 4))
  for slot in @slots.take() {
    if slot.hash != gap { layout.place(slot) }
  }

  self = layout.finish()
}

// Fills a new table from front to back. No entry is moved once it's placed.
pub type Layout<K: Equal + Copy> { filling: Table<K>, next: Int }

pub fn Layout.new(room: Size) -> Layout<K> { Layout { filling: Table.new(room), next: 0 } }

// Entries have to come in order of hash, with different keys, and with counts above zero.
pub inline fn Layout.place(edit self, take slot: Slot<K>) {
  at = max(@next, @filling.home(slot.hash))
  @next = at + 1
  if @next == @filling.slots.size { @filling.slots.push(gap_slot()) }
  @filling.slots[at] = slot
  @filling.size += 1
}

pub fn Layout.finish(take self) -> Table<K> { take @filling }

// What every table keeps to. Only tests run this.
pub fn Table.is_sound(self) -> Bool {
  for at in 0..@slots.size {
    if not @is_sound_at(at) { return false }
  }

  @slots.size > @homes
    and @slots[@slots.size - 1].hash == gap
    and @size == @slots.count(slot => slot.hash != gap)
    and 5 * @size <= 4 * @homes
    and not @is_sparse()
}

// An entry that's past its home directly follows another, whose hash is no larger. So no gap hides
// it from a search, and the entries are sorted.
fn Table.is_sound_at(self, at: Int) -> Bool {
  slot = @slots[at]
  if slot.hash == gap { return slot.count == 0 and slot.key is none }
  home = @home(slot.hash)
  slot.hash >= 0
    and slot.count > 0
    and slot.key is not none
    and home <= at
    and (at == 0 or @slots[at - 1].hash <= slot.hash)
    and (at == home or @slots[at - 1].hash != gap)
    and @slots[home..at].all(before => before.key != slot.key)
}
