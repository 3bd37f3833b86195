// What a loop over `entries` is given, and when a stock has enough or has room, in terms of keys.
part of hashbag

// Whether the slot that a key would find gives that key back. proved.stet shows this of each form.
internal spec fn gives_keys_back<K: Hashed>() -> Bool {
  every stored: Store<K, K.Form>, at: Int, key: K { gives_back(stored, at, key) }
}

internal spec fn gives_back<K: Hashed>(stored: Store<K, K.Form>, at: Int, key: K) -> Bool {
  if stored.slots.has_entry_at(at) and identical(stored.name_at(at), name(key)) {
    stored.key(at) returns _ and identical(stored.key(at), key)
  } else {
    true
  }
}

// Lists the count that comes with a key, each time that `entries` gives it.
internal fn counts_given<K: Hashed>(bag: Bag<K>, wanted: K) -> List<Count> {
  spec conditions_hold = has_plain_keys<K>() and gives_keys_back<K>()
  claim if conditions_hold {
    result == if bag.count_of(wanted) > 0 { [bag.count_of(wanted)] } else { [] }
  }

  spec slot = slot_of(bag.stored, name(wanted), bag.stored.slots.hashes.size)
  proof if conditions_hold { one_slot_gives(bag.stored, wanted) }
  var entries = bag.entries(), given = List<Count>()
  while entries.next() is some((key, count)) {
    decreases entries.slots_left()
    invariant identical(entries.source(), bag.stored)
    invariant if conditions_hold {
      given == if slot < 0 or entries.is_due(slot) { [] } else { [bag.count_of(wanted)] }
    }

    if key == wanted { given.push(count) }
  }

  given
}

// The slot before `end` that has this name, or else -1.
spec fn slot_of<K: Hashed>(stored: Store<K, K.Form>, wanted: Name<K>, end: Int) -> Int {
  decreases max(end, 0)
  claim result >= -1
  claim if result >= 0 {
    stored.slots.has_entry_at(result) and identical(stored.name_at(result), wanted)
  } else {
    every at in 0..end {
      not (stored.slots.has_entry_at(at) and identical(stored.name_at(at), wanted))
    }
  }

  if end <= 0 { return -1 }
  if stored.slots.has_entry_at(end - 1) and identical(stored.name_at(end - 1), wanted) {
    return end - 1
  }

  slot_of(stored, wanted, end - 1)
}

proof fn one_slot_gives<K: Hashed>(stored: Store<K, K.Form>, wanted: K) {
  spec slot = slot_of(stored, name(wanted), stored.slots.hashes.size)

  require has_plain_keys<K>(), gives_keys_back<K>(), stored.is_valid(), has_only_keys(stored)

  claim (slot >= 0) == (stored.count_of(name(wanted)) > 0)
  claim if slot >= 0 {
    stored.slots.held(slot).content.count == stored.count_of(name(wanted))
  }

  claim every at in 0..stored.slots.hashes.size {
    if stored.slots.has_entry_at(at) {
      stored.key(at) returns _ and (stored.key(at) == wanted) == (at == slot)
    }
  } by {
    if stored.slots.has_entry_at(at) { storing.name_is_new(stored, at) }
  }

  storing.slots_are_counted(stored)
  storing.is_absent(stored, name(wanted))
  if slot >= 0 { storing.name_is_new(stored, slot) }
}

// A kit only has names that some key would find, so it's enough to ask about keys.
proof fn keys_show_enough<K: Hashed>(stock: Bag<K>, kit: Bag<K>) {
  require has_plain_keys<K>()
  claim every times: Int {
    stock.has_enough(kit, times) == filling.has_enough(stock.stored, kit.stored, times)
  }

  // For any other name the kit asks for nothing, and the stock has at least that.
  counts_are_positive(stock.stored)
}

// The same goes for room.
proof fn keys_show_room<K: Hashed>(stock: Bag<K>, kit: Bag<K>) {
  require has_plain_keys<K>()
  claim every times: Int {
    stock.has_room(kit, times) == filling.has_room(stock.stored, kit.stored, times)
  }

  // For any other name the kit adds nothing, and the stock's own count fits.
  counts_are_positive(stock.stored)
}
