// Leaves out the keys that no slot uses. A key stays in its list after its entry has gone, and a
// result may use just a few of its source's keys.
//
// To *pack* is to give each key that's in use the next place in a list. That place is its new id,
// which its cell then has to be given. Speed needs two orders:
// - In the list's order, for a whole bag's keys. They're then read from front to back, and can be
//   moved within their own list. `Packing` hands out their places.
// - In the slots' order, for a result's. That never looks at the keys that are left out, which may
//   be nearly all of them.
part of keys

// Whether the list has keys besides the `used` ones.
pub fn Keys.has_unused(self, used: Size) -> Bool { @list.size > used }

// Whether it has too many.
pub fn Keys.is_wasteful(self, used: Size) -> Bool { @list.size > 2 * used }

// Whether it has so few that copying the whole list is quicker than packing it.
pub fn Keys.is_nearly_packed(self, used: Size) -> Bool { 4 * used >= 3 * @list.size }

// Says for each key in the list whether one of these slots uses it.
fn Keys.used_by(self, slots: Table<F>) -> List<Bool> {
  claim result.size == @list.size
  claim if slots.is_valid() {
    every at in 0..slots.hashes.size {
      if slots.has_entry_at(at) { result.get(slots.held(at).content.id) == true }
    }
  }

  var is_used = List.filled(@list.size, false), walk = Walk.new()
  while walk.next(slots, _ => {}) is some(at) {
    decreases walk.steps_left(slots)
    invariant if slots.is_valid() {
      walk.is_on(slots.hashes) and every i in 0..walk.passed {
        if slots.has_entry_at(i) { is_used.get(slots.held(i).content.id) == true }
      }
    }

    is_used[slots.cells.items[at].id()] = true
  }

  is_used
}

// Hands out places to the keys in use, in their list's order. `new_ids` has an item for each key so
// far, at its old id, and `end` is the next place.
type Packing { new_ids: List<Id>, end: Size }

inline fn Packing.new(keys: Size, first: Size) -> Packing {
  var new_ids = List<Id>()
  new_ids.reserve_exact(keys)
  Packing { new_ids, end: first }
}

// Returns the next key's place, or none if it's left out.
inline fn Packing.place_next(edit self, is_used: Bool) -> Size? {
  @new_ids.push(@end)
  if not is_used { return none }
  @end += 1
  @end - 1
}

// Whether each key so far that's in use is in a new list, at its place.
spec fn Packing.has_placed<K>(self, keys: [K], is_used: [Bool], list: [K]) -> Bool {
  @end == list.size
    and @new_ids.size <= min(keys.size, is_used.size)
    and every id in 0..@new_ids.size {
      if is_used[id] {
        @new_ids[id] < list.size and identical(list[@new_ids[id]], keys[id])
      }
    }
}

// Packs this list if it's wasteful. Its keys may be long, so they're moved and not copied.
pub fn Keys.pack_if_wasteful(edit self, edit slots: Table<F>) {
  claim if (old slots).is_valid() { @stand_in_for(slots, old self, old slots) }

  if not F.is_listed or not @is_wasteful(slots.size) { return }
  is_used = @used_by(slots)
  var packing = Packing.new(@list.size, 0)
  for id in 0..is_used.size {
    invariant packing.new_ids.size == id and packing.end <= id and @list.size == is_used.size
    invariant every later in id..@list.size { identical(@list[later], (old @list)[later]) }
    invariant packing.has_placed(old @list, is_used, @list[..packing.end])

    if packing.place_next(is_used[id]) is some(place) { @list.swap(place, id) }
  }

  @list.truncate(packing.end)
  @list.shrink_to_fit()
  slots.change_ids(packing.new_ids)
  proof if (old slots).is_valid() { keys_are_kept(old self, old slots, self, slots) }
}

// Packs copies of another bag's keys onto the end of this list, and says what the ids in its cells
// have to become. That's quicker than picking out the keys that are new to this one.
pub fn Keys.append_packed(edit self, others: Keys<K, F>, slots: Table<F>) -> NewIds {
  from others
  claim @extends(old self)
  claim if slots.is_valid() {
    every at in 0..slots.hashes.size {
      if slots.has_entry_at(at) { @has_appended(others, slots.held(at), result) }
    }
  }

  if not F.is_listed { return :raised(0) }
  first = @list.size
  @list.reserve_exact(slots.size)
  if not others.has_unused(slots.size) {
    @list.extend(others.list)
    return :raised(first)
  }

  is_used = others.used_by(slots)
  var packing = Packing.new(others.list.size, first)
  for id, key in others.list {
    invariant packing.new_ids.size == id and @extends(old self)
    invariant packing.has_placed(others.list, is_used, @list)

    if packing.place_next(is_used[id]) is not none { @list.push(key) }
  }

  :listed(take packing.new_ids)
}

// Whether another bag's entry has the same name here, once it's given its new id.
pub spec fn Keys.has_appended(self, others: Keys<K, F>, held: Held, new_ids: NewIds) -> Bool {
  identical(@name(held.with_id(new_ids.of(held.content.id))), others.name(held))
}

// Packs copies of a result's keys into a new list, in the slots' order.
pub fn Keys.packed_copy(self, edit slots: Table<F>) -> Keys<K, F> {
  claim if (old slots).is_valid() { result.stand_in_for(slots, self, old slots) }

  if not F.is_listed { return self }
  var used_ids = List<Id>(), walk = Walk.new()
  used_ids.reserve_exact(slots.size)
  while walk.next(slots, _ => {}) is some(at) {
    decreases walk.steps_left(slots)
    invariant if (old slots).is_valid() {
      walk.is_on(slots.hashes)
        and slots.is_relabeled(old slots)
        and (every i in walk.passed..slots.hashes.size { slots.held(i) == (old slots).held(i) })
        and every i in 0..walk.passed {
          if slots.has_entry_at(i) {
            used_ids.get(slots.held(i).content.id) == (old slots).held(i).content.id
          }
        }
    }

    used_ids.push(slots.cells.items[at].id())
    slots.set_id(at, used_ids.size - 1)
  }

  // The keys are scattered, so they're copied by a loop of their own that can look well ahead.
  var list = List<K>()
  list.reserve_exact(used_ids.size)
  for at, id in used_ids {
    if used_ids.get(at + 16) is some(ahead) { @list.prefetch(ahead) }
    list.push(@list[id])
  }

  proof if (old slots).is_valid() { keys_are_kept(self, old slots, Keys<K, F> { list }, slots) }
  Keys { list }
}
