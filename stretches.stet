// Cuts a table into stretches, each of which has the entries from one range of hashes.
part of slots

// Sweeps go through about this many slots at a time, so that their work stays in the first cache.
const stretch_slots = 1024

// Some slots, whose range of hashes ends just below `limit`.
pub data Stretch { start: Size = 0, end: Size = 0, limit: u32 = 0 } where start <= end

pub inline fn Stretch.size(self) -> Size { @end - @start }

// Whether the entries before a stretch's end are just those that are below its limit.
pub spec fn Table.is_cut(self, stretch: Stretch) -> Bool {
  stretch.end <= @hashes.size - margin and every at in 0..@hashes.size {
    @hashes[at] == gap or (@hashes[at] < stretch.limit) == (at < stretch.end)
  }
}

// Whether a lineup has just the entries of a stretch.
pub spec fn Table.is_lined_up(self, lineup: Lineup, stretch: Stretch) -> Bool {
  stretch.end <= @hashes.size
    and lineup.is_in_order()
    and lined_up(lineup, @cells, stretch.start, lineup.size)
      == @slots().between(stretch.start, stretch.end)
    and (every k in 0..lineup.size {
      at = stretch.start + lineup.sources[k]
      lineup.sources[k] < gap and at < stretch.end and @hashes[at] == lineup.hashes[k]
    })
    and (every k in 0..lineup.size, earlier in 0..k { lineup.sources[earlier] < lineup.sources[k] })
    and every at in stretch.start..stretch.end {
      @hashes[at] == gap or any k in 0..lineup.size { stretch.start + lineup.sources[k] == at }
    }
}

// The range of hashes that a stretch covers.
pub type Width = u32 where it > 0

// Returns the width that suits a sweep with this many slots to get through.
pub fn stretch_width(slots: Size) -> Width { u32(Int(gap).ceil_div(slots / stretch_slots + 1)) }

pub inline fn Table.stretch_after(self, last: Stretch, width: Width) -> Stretch? {
  require last.end + lanes <= @hashes.size
  claim (result is none) == (last.limit == gap)
  claim if result is some(next) {
    next.start == last.end
      and next.end + lanes <= @hashes.size
      and next.limit == min(last.limit + width, gap)
  }

  claim if result is some(next) and @is_ordered() and @is_cut(last) { @is_cut(next) }

  if last.limit == gap { return none }
  limit = last.limit + min(width, gap - last.limit)
  next = Stretch { start: last.end, end: @seek_from(max(last.end, @home(limit)), limit), limit }
  proof if @is_ordered() and @is_cut(last) { seek_makes_a_cut(self, last, next) }
  next
}

// Returns a stretch's hashes, and a row more.
pub inline fn Table.rows_of(self, stretch: Stretch) -> [u32] {
  @hashes[stretch.start..stretch.end + lanes]
}
