// Lays out a new table in one pass.
part of slots

// Well-spread hashes all but never spill further than this. If they do, slots are added.
const usual_spill = 64

// Fills a new table from front to back. No entry is moved once it's placed. Entries have to come in
// order of hash, with different keys, and with counts above zero.
//
// Slots are only cleared just ahead of the entries, so a large table passes through the cache once.
pub type Layout<X: Extra> {
  hashes: List<u32>,
  cells: Cells<X>,
  scale: Scale,
  usual_slots: Size,
  digest: u32 = 0,
  size: Size = 0,
  next: Size = 0,
} where hashes.size == cells.items.size and scale.homes + margin <= usual_slots

spec fn Layout.slots(self) -> Slots<X> { Slots { hashes: @hashes, cells: @cells } }

pub spec fn Layout.entries(self) -> [Held] { @slots().between(0, @next) }

// The next entry's hash can't be below this.
pub spec fn Layout.last_hash(self) -> Int {
  if 0 < @next <= @hashes.size { @hashes[@next - 1] } else { 0 }
}

pub spec fn Layout.is_valid(self) -> Bool {
  is_ordered(@hashes, @scale)
    and (@next == 0 or @next + margin <= @hashes.size)
    and (every at in @next..@hashes.size { @hashes[at] == gap })
    and @size == @entries().size
}

// Starts a table that `room` entries would leave a fifth empty.
pub fn Layout.new(room: Size) -> Layout<X> {
  claim result.is_valid() and result.entries() == [] and result.last_hash() == 0

  homes = room + room.ceil_div(4)
  usual_slots = homes + min(homes / 4, usual_spill) + margin
  var hashes = List<u32>()
  hashes.reserve_exact(usual_slots)
  Layout { hashes, cells: Cells<X>.new(usual_slots), scale: Scale.new(homes), usual_slots }
}

fn Layout.clear_past(edit self, at: Size, ahead: Size) {
  claim at + margin < @hashes.size and @next == old @next and @scale == old @scale
  claim @cells.is_narrow() == (old @cells).is_narrow()
  claim if (old self).is_valid() {
    @is_valid() and @entries() == (old self).entries() and @last_hash() == (old self).last_hash()
  }

  grow_to(edit @hashes, edit @cells, max(min(at + ahead, @usual_slots), at + 1 + margin))
}

pub inline fn Layout.place(edit self, hash: u32, cell: Cell<X>, count: Count) {
  claim if (old self).is_valid() and (old self).last_hash() <= hash < gap {
    @is_valid()
      and @last_hash() == hash
      and @entries() == (old self).entries() + [Held { hash, content: cell.holding(count) }]
  }

  at = max(@next, @scale.home(hash))
  if at + margin >= @hashes.size { @clear_past(at, stretch_slots) }
  spec before = self
  @hashes[at] = hash
  @cells.set(at, cell, count)
  @digest +%= hash
  @size += 1
  @next = at + 1
  proof if before.is_valid() and before.last_hash() <= hash < gap {
    placed_last(before.slots(), @slots(), @scale, before.next, at)
  }
}

// Places the entries in a row of slots, from `start` on.
pub fn Layout.place_slots(edit self, hashes: [u32], cells: Cells<X>, start: Size) {
  spec slots = Slots { hashes, cells }
  spec can_follow = (old self).is_valid()
    and is_sorted(hashes)
    and every at in start..hashes.size { (old self).last_hash() <= hashes[at] }
  claim if can_follow {
    @is_valid()
      and @entries() == (old self).entries() + slots.between(start, hashes.size)
      and (@last_hash() == (old self).last_hash()
        or any at in start..hashes.size { hashes[at] != gap and hashes[at] == @last_hash() })
  }

  for at in start..hashes.size {
    invariant if can_follow {
      @is_valid()
        and @entries() == (old self).entries() + slots.between(start, at)
        and (@last_hash() == (old self).last_hash()
          or any i in start..at { hashes[i] != gap and hashes[i] == @last_hash() })
        and every later in at..hashes.size { @last_hash() <= hashes[later] }
    }

    if hashes[at] != gap { @place(hashes[at], cells.items[at], cells.count(at)) }
  }
}

// The first `size` entries of a lineup, whose sources count from `start`.
pub spec fn lined_up<X: Extra>(lineup: Lineup, cells: Cells<X>, start: Int, size: Int) -> [Held] {
  claim result.size == if 0 < size <= lineup.size { size } else { 0 }
  claim every k, held in result {
    held == Held { hash: lineup.hashes[k], content: cells.content(start + lineup.sources[k]) }
  }

  if not 0 < size <= lineup.size { return [] }
  lined_up(lineup, cells, start, size - 1) + [
    Held {
      hash: lineup.hashes[size - 1],
      content: cells.content(start + lineup.sources[size - 1]),
    },
  ]
}

spec fn Layout.can_take(self, lineup: Lineup) -> Bool {
  @is_valid() and every k in 0..lineup.size {
    (if k == 0 { @last_hash() } else { lineup.hashes[k - 1] }) <= lineup.hashes[k] < gap
  }
}

// Whether this is what an earlier layout makes of a lineup's first `size` entries.
spec fn Layout.has_taken(
  self,
  earlier: Layout<X>,
  lineup: Lineup,
  cells: Cells<X>,
  start: Int,
  size: Int,
) -> Bool {
  0 <= size <= lineup.size
    and @is_valid()
    and @entries() == earlier.entries() + lined_up(lineup, cells, start, size)
    and @last_hash() == if size == 0 { earlier.last_hash() } else { lineup.hashes[size - 1] }
}

// Places each entry of a lineup. Its cell is the one that its source counts from `start`.
pub fn Layout.place_all(edit self, lineup: Lineup, cells: Cells<X>, start: Size) {
  claim if (old self).can_take(lineup) { @has_taken(old self, lineup, cells, start, lineup.size) }

  if lineup.size == 0 { return }
  var placed: Size = 0
  if cells.is_narrow() and @cells.is_narrow() {
    @clear_past(max(@next, @scale.home(lineup.hashes[lineup.size - 1])), usual_spill)
    placed = @place_narrow(lineup, cells, start)
  }

  for k in placed..lineup.size {
    invariant if (old self).can_take(lineup) { @has_taken(old self, lineup, cells, start, k) }

    at = start + lineup.sources[k]
    @place(lineup.hashes[k], cells.items[at], cells.count(at))
  }
}

// Places entries until the cleared slots run out, and returns how many that was.
simd fn Layout.place_narrow(edit self, lineup: Lineup, source: Cells<X>, start: Size) -> Size {
  require margin <= @hashes.size and start <= source.items.size
  proved require source.is_narrow() and @cells.is_narrow()
  claim result <= lineup.size
  claim if (old self).can_take(lineup) { @has_taken(old self, lineup, source, start, result) }

  source_cells = source.items[start..]
  cleared = @hashes.size - margin
  edit hashes = @hashes[..cleared]
  edit cells = @cells.items[..cleared]
  scale = @scale
  wanted = lineup.hashes[..lineup.size]
  sources = lineup.sources[..lineup.size]
  var next: Size = @next, placed: Size = 0, digest = @digest
  while placed < wanted.size {
    spec before = Slots { hashes: @hashes, cells: @cells }

    invariant if (old self).can_take(lineup) {
      is_ordered(@hashes, scale)
        and (next == 0 or next <= cleared)
        and (every at in next..@hashes.size { @hashes[at] == gap })
        and before.between(0, next)
          == (old self).entries() + lined_up(lineup, source, start, placed)
        and before.between(0, next).size == @size + placed
        and (if next == 0 { 0 } else { @hashes[next - 1] })
          == if placed == 0 { (old self).last_hash() } else { wanted[placed - 1] }
    }

    spec earlier = before
    hash = wanted[placed]
    at = max(next, scale.home(hash))
    if not 0 <= at < cleared { break }
    hashes[at] = hash
    cells[at] = source_cells[Int(sources[placed])]
    proof if (old self).can_take(lineup) {
      placed_last(earlier, Slots { hashes: @hashes, cells: @cells }, scale, next, at)
    }

    digest +%= hash
    next = at + 1
    placed += 1
  }

  @digest = digest
  @next = next
  @size += placed
  placed
}

// `total` is the sum of the counts that were placed.
pub fn Layout.finish(take self, total: i128) -> Table<X> {
  claim if @is_valid() {
    result.entries() == @entries()
      and if has_no_zero(@entries()) and total == total_of(@entries()) { result.is_valid() }
  }

  proof if @is_valid() { model.ends_by(@slots(), @next) }
  grow_to(edit @hashes, edit @cells, @usual_slots)
  Table {
    hashes: take @hashes,
    cells: take @cells,
    scale: @scale,
    digest: @digest,
    size: @size,
    total,
  }
}

pub spec fn is_ready(hashes: [u32]) -> Bool {
  is_sorted(hashes) and every at in max(hashes.size - lanes, 0)..hashes.size { hashes[at] == gap }
}

// Makes a table of the entries in a row of slots, which is in order of hash and ends with a row of
// gaps. `total` is the sum of their counts.
pub fn Table.laid_out(hashes: [u32], cells: Cells<X>, room: Size, total: i128) -> Table<X> {
  spec slots = Slots { hashes, cells }
  claim if is_ready(hashes) {
    result.entries() == slots.entries()
      and if has_no_zero(slots.entries()) and total == total_of(slots.entries()) {
        result.is_valid()
      }
  }

  var layout = Layout<X>.new(room)
  if hashes.size <= handful {
    layout.place_slots(hashes, cells, 0)
    return layout.finish(total)
  }

  var lineup = Lineup.new()
  var start: Size = 0
  while start < hashes.size {
    invariant if is_ready(hashes) {
      layout.is_valid()
        and layout.entries() == slots.between(0, start)
        and every at in start..hashes.size { layout.last_hash() <= hashes[at] }
    }

    end = min(start + stretch_slots, hashes.size)
    lineup.gather(hashes[start..end], gap, 0)
    proof if is_ready(hashes) {
      lineups.gathered_up_to(lineup, hashes[start..end], gap, end - start)
      lined_up_is_between(slots, lineup, hashes[start..end], gap, start, end)
      model.split(slots, 0, start, end)
    }

    layout.place_all(lineup, cells, start)
    start = end
  }

  layout.finish(total)
}
