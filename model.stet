// What a table holds, as claims see it: a plain list of its entries. None of this is compiled.
import ./cells { Cells, Content, Extra }
import ./lineups { gap }

pub spec data Held { hash: u32, content: Content }

pub spec fn Held.recounted(self, count: Int) -> Held {
  Held { ..self, content: Content { ..@content, count } }
}

pub spec fn Held.with_id(self, id: Int) -> Held {
  Held { ..self, content: Content { ..@content, id } }
}

pub spec data Slots<X: Extra> { hashes: [u32], cells: Cells<X> }

// The entry in a slot, as a list that's empty for a gap.
pub spec fn Slots.at(self, at: Int) -> [Held] {
  if not 0 <= at < @hashes.size or @hashes[at] == gap { return [] }
  [Held { hash: @hashes[at], content: @cells.content(at) }]
}

pub spec fn Slots.between(self, start: Int, end: Int) -> [Held] {
  decreases max(end - start, 0)

  if start < end { @between(start, end - 1) + @at(end - 1) } else { [] }
}

pub spec fn Slots.entries(self) -> [Held] { @between(0, @hashes.size) }

pub spec fn total_of(entries: [Held]) -> Int { entries.sum(held => held.content.count) }

pub spec fn has_no_zero(entries: [Held]) -> Bool {
  every held in entries { held.content.count > 0 }
}

pub proof fn split<X: Extra>(slots: Slots<X>, start: Int, middle: Int, end: Int) {
  require start <= middle <= end
  decreases end - middle
  claim slots.between(start, end) == slots.between(start, middle) + slots.between(middle, end)

  if middle < end { split(slots, start, middle, end - 1) }
}

pub proof fn split_at<X: Extra>(slots: Slots<X>, start: Int, at: Int, end: Int) {
  require start <= at < end
  claim slots.between(start, end)
    == slots.between(start, at) + slots.at(at) + slots.between(at + 1, end)
}

pub proof fn moved<X: Extra>(before: Slots<X>, after: Slots<X>, start: Int, end: Int, shift: Int) {
  require every at in start..end { before.at(at) == after.at(at + shift) }
  decreases max(end - start, 0)
  claim before.between(start, end) == after.between(start + shift, end + shift)

  if start < end { moved(before, after, start, end - 1, shift) }
}

pub proof fn only_gaps<X: Extra>(slots: Slots<X>, start: Int, end: Int) {
  require every at in max(start, 0)..min(end, slots.hashes.size) { slots.hashes[at] == gap }
  decreases max(end - start, 0)
  claim slots.between(start, end) == []

  if start < end { only_gaps(slots, start, end - 1) }
}

// The entries are the same whether or not the gaps at the end are counted.
pub proof fn ends_by<X: Extra>(slots: Slots<X>, end: Int) {
  require end >= 0, every at in end..slots.hashes.size { slots.hashes[at] == gap }
  claim slots.entries() == slots.between(0, end)

  only_gaps(slots, min(end, slots.hashes.size), max(end, slots.hashes.size))
  split(slots, 0, min(end, slots.hashes.size), max(end, slots.hashes.size))
}

// One slot's entry has been replaced by another.
pub proof fn replaced<X: Extra>(before: Slots<X>, after: Slots<X>, at: Int) {
  spec size = before.hashes.size
  spec front = before.between(0, at)
  spec back = before.between(at + 1, size)

  require 0 <= at < size, after.hashes.size == size
  require every i in 0..size { i == at or before.at(i) == after.at(i) }

  claim before.entries() == front + before.at(at) + back
  claim after.entries() == front + after.at(at) + back

  split_at(before, 0, at, size)
  split_at(after, 0, at, size)
}

pub proof fn joined(all: [Held], first: [Held], second: [Held]) {
  require is_permutation(all, first + second)
  claim has_no_zero(all) == (has_no_zero(first) and has_no_zero(second))
  claim total_of(all) == total_of(first) + total_of(second)
  claim all.size == first.size + second.size
}

pub spec fn are_sorted(entries: [Held]) -> Bool {
  every at in 0..entries.size, earlier in 0..at { entries[earlier].hash <= entries[at].hash }
}

// An entry's place in the list is the number of entries in the slots before it.
pub proof fn is_listed<X: Extra>(slots: Slots<X>, at: Int) {
  spec place = slots.between(0, at).size

  require 0 <= at < slots.hashes.size, slots.hashes[at] != gap

  claim place < slots.entries().size and [slots.entries()[place]] == slots.at(at)
  claim every later in at + 1..slots.hashes.size { place < slots.between(0, later).size }
}

// Only gaps come between `start` and the slot at `at`.
pub proof fn skips_to<X: Extra>(slots: Slots<X>, start: Int, at: Int) {
  require 0 <= start <= at <= slots.hashes.size, every i in start..at { slots.hashes[i] == gap }
  claim slots.between(0, at + 1) == slots.between(0, start) + slots.at(at)
}
