// Why a partner that isn't in doubt has the right key.
part of sweeping

// The place in `entries` that a doubt is about.
spec fn Sweep.place_of(self, doubt: Int) -> Int {
  @shared.sources.get(@doubts.get(doubt) else 0) else 0
}

spec fn Sweep.has_same_hash<K: Equal + Copy, F: Form<K>>(
  self,
  own: Store<K, F>,
  other: Store<K, F>,
  place: Int,
) -> Bool {
  at = @other.start + (@partners.get(place) else gap)
  0 <= place < @entries.size
    and (@partners.get(place) else gap) != gap
    and @own.start <= @slot(place) < @own.end
    and own.slots.has_entry_at(@slot(place))
    and at < @other.end
    and other.slots.held(at).hash == own.slots.held(@slot(place)).hash
}

// All that's left to do is to settle the doubts, and to read any count that's too large for its
// cell.
spec fn Sweep.is_in_doubt<K: Equal + Copy, F: Form<K>>(
  self,
  own: Store<K, F>,
  other: Store<K, F>,
  count: Int,
) -> Bool {
  @is_lined_up(own, other)
    and @is_shared_listed()
    and @is_counted()
    and @are_doubts(count)
    and (every d in 0..count { @has_same_hash(own, other, @place_of(d)) })
    and (every k in 0..@entries.size {
      @is_partnered(own, other, k) or any d in 0..count { @place_of(d) == k }
    })
    and if own.slots.cells.is_narrow() and other.slots.cells.is_narrow() {
      every at in 0..@shared.size {
        @own_counts[at] == own.slots.held(@slot(@shared.sources[at])).content.count
          and @other_counts[at] == other.slots.held(@other.start + @shared.hashes[at]).content.count
      }
    }
}

proof fn only_doubts_are_left<K: Equal + Copy, F: Form<K>>(
  sweep: Sweep,
  own: Store<K, F>,
  other: Store<K, F>,
  count: Int,
) {
  spec cells = own.slots.cells.items[sweep.own.start..]
  spec other_cells = other.slots.cells.items[sweep.other.start..]

  require sweep.is_lined_up(own, other), sweep.is_shared_listed(), sweep.is_counted()
  require sweep.entries.has_partners(sweep.others, sweep.partners), sweep.are_doubts(count)
  require every at in 0..sweep.shared.size { sweep.is_read<K, F>(cells, other_cells, at, count) }

  claim sweep.is_in_doubt(own, other, count)

  storing.slots_are_counted(own)
  storing.slots_are_counted(other)
  prove every k in 0..sweep.entries.size {
    sweep.partners[k] == gap or sweep.has_same_hash(own, other, k)
  }

  prove every k in 0..sweep.entries.size {
    sweep.is_partnered(own, other, k) or any d in 0..count { sweep.place_of(d) == k }
  } by {
    if sweep.partners[k] == gap {
      prove every at in 0..other.slots.hashes.size {
        other.slots.hashes[at] != sweep.entries.hashes[k]
      }

      storing.is_absent(other, own.name_at(sweep.slot(k)))
    } else {
      prove sweep.shared.sources[sweep.shared_before(k)] == k
      prove sweep.is_read<K, F>(cells, other_cells, sweep.shared_before(k), count)
    }
  }
}

// What a matched stretch comes to, entry by entry.
pub proof fn shared_are_counted<K: Equal + Copy, F: Form<K>>(
  sweep: Sweep,
  own: Store<K, F>,
  other: Store<K, F>,
) {
  spec stretch = sweep.stretch(own)

  require sweep.is_matched(own, other)

  claim stretch.size == sweep.entries.size
  claim sweep.shared_before(0) == 0 and sweep.shared_before(stretch.size) == sweep.shared_size()
  claim every k, held in stretch {
    at = sweep.shared_before(k)
    other_count = other.count_of(own.keys.name(held))
    held == own.slots.held(sweep.slot(k))
      and own.slots.has_entry_at(sweep.slot(k))
      and held.content.count > 0
      and other_count >= 0
      and (other_count > 0) == (sweep.partners[k] != gap)
      and sweep.shared_before(k + 1) == at + Int(other_count > 0)
      and if other_count > 0 {
        at < sweep.shared_size()
          and sweep.shared_places()[at] == k
          and sweep.own_counts()[at] == held.content.count
          and sweep.other_counts()[at] == other_count
      }
  }

  claim every at, place in sweep.shared_places() {
    place < stretch.size
      and sweep.shared_before(place) == at
      and sweep.partners[place] != gap
      and sweep.shared_partners()[at] == sweep.partners[place]
  }

  storing.slots_are_counted(own)
  storing.slots_are_counted(other)
}

// Each entry in the other's stretch is the partner of a shared key, unless this side lacks its key.
pub proof fn partner_is_listed<K: Equal + Copy, F: Form<K>>(
  sweep: Sweep,
  own: Store<K, F>,
  other: Store<K, F>,
  partner: Int,
) {
  spec at = sweep.other.start + partner
  spec name = other.name_at(at)

  require sweep.is_matched(own, other),
    sweep.other.start <= at < sweep.other.end,
    other.slots.has_entry_at(at)

  claim every k, listed in sweep.shared_partners() {
    if listed == partner {
      sweep.own_counts()[k] == own.count_of(name)
        and sweep.other_counts()[k] == other.slots.held(at).content.count
    }
  } by {
    prove sweep.is_partnered(own, other, sweep.shared_places()[k])
  }

  claim own.count_of(name) == 0 or any listed in sweep.shared_partners() { listed == partner }

  shared_are_counted(sweep, own, other)
  storing.slots_are_counted(own)
  storing.slots_are_counted(other)
  storing.name_is_new(other, at)
  storing.is_absent(own, name)
  if every listed in sweep.shared_partners() { listed != partner } {
    prove every k in 0..sweep.entries.size { not identical(own.name_at(sweep.slot(k)), name) } by {
      prove sweep.is_partnered(own, other, k)
      prove sweep.stretch(own)[k] == own.slots.held(sweep.slot(k))
      storing.name_is_new(other, sweep.other.start + sweep.partners[k])
      prove sweep.shared_partners()[sweep.shared_before(k)] == sweep.partners[k]
    }
  }
}
