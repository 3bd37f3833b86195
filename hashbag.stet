// Counted sets whose slots stay sorted by hash, so that two can be combined in one sweep.
//
// This file has the public calls and their claims. The work on single keys is in storing.stet, on
// sums and unions in merging.stet, on the other ways of combining in matching.stet, and on a
// stock's orders and kits in filling.stet.

pub module

part proofs/hashbag

import ./counts
import ./filling
import ./hashing
import ./hashing { hash_of }
import ./listing
import ./matching
import ./merging
import ./naming
import ./naming { Name, has_plain_equality, total_in }
import ./slots { Layout, Table }
import ./storing
import ./storing { Print, Store, counts_are_positive, is_print_of, name_of }
import ./sweeping { Sweep }

// A type can be a bag's key if it has a line such as
//
//     Part is Hashed { fn hash(self) -> u64 { join_hashes(@name.hash(), @grade.hash()) } }
pub trait Hashed = hashing.Hashed

// Joins the hashes of two parts of a key. The order of the parts matters.
pub fn join_hashes(first: u64, second: u64) -> u64 { hashing.join(first, second) }

// How many times a bag has a key.
pub type Count = counts.Count

// A key's count would have been larger than the largest Int.
pub type Overflow = counts.Overflow

// How many of a kit a stock can supply: `:up_to(n)`, or `:unlimited` if the kit is empty.
pub type Supply = filling.Supply

// A stock couldn't supply as many as were asked for. Its field `fit` says how many it could.
pub type Shortage = filling.Shortage

// An iterator over a bag's keys and their counts.
pub type Entries<K: Hashed> = listing.Entries<K, K.Form>

// A set of keys, each with a count above zero.
pub type Bag<K: Hashed> { stored: Store<K, K.Form> }
  // No count is zero, no gap hides a key, no key is in two slots, and the size and total are right.
  claim if has_plain_keys<K>() { @stored.is_valid() and has_only_keys(@stored) }

// What the proved claims need of a type: every key can be hashed, and two keys are `==`, and look
// the same to a bag, just when they're the same value. proved.stet shows this of the built-in
// types.
pub spec fn has_plain_keys<K: Hashed>() -> Bool {
  has_plain_equality<K>()
    and (every key: K { hash_of(key) returns _ and is_print_of(hash_of(key), key) })
    and every a: K, b: K { identical(name(a), name(b)) == (a == b) }
}

spec fn name<K: Hashed>(key: K) -> Name<K> { name_of(hash_of(key), key) }

// Whether each entry is one that some key would find.
spec fn has_only_keys<K: Hashed>(stored: Store<K, K.Form>) -> Bool {
  every held: Name<K> {
    stored.count_of(held) == 0 or any key: K { identical(name(key), held) }
  }
}

// The count that's stored for a key, in whichever slot. `count` is proved to find it.
pub spec fn Bag.count_of(self, key: K) -> Int { @stored.count_of(name(key)) }

pub fn Bag.new() -> Bag<K> {
  claim if has_plain_keys<K>() { result.size() == 0 and result.total() == 0 }
  claim if has_plain_keys<K>() {
    every key: K { result.count_of(key) == 0 }
  }

  Bag { stored: Store.new() }
}

const batch_size = 16

// Counts how often each key comes up. It panics if one isn't equal to itself.
pub fn Bag.of(keys: [K]) -> Bag<K> {
  claim if has_plain_keys<K>() { result.total() == keys.size }
  claim if has_plain_keys<K>() {
    every key: K { result.count_of(key) == keys.count(each => each == key) }
  }

  var stored = Store<K, K.Form>.new()
  var prints = [Print<K.Form>.blank(); batch_size], start: Size = 0
  while start < keys.size {
    invariant start <= keys.size
    invariant if has_plain_keys<K>() { has_counted(stored, keys[..start]) }

    // A large table's cache misses overlap if a whole batch is asked for first.
    batch = keys[start..min(start + batch_size, keys.size)]
    for at, key in batch {
      invariant every k in 0..at { identical(hash_of(batch[k]), prints[k]) }

      prints[at] = hash_of(key)
      stored.slots.prefetch(prints[at].hash)
    }

    for at, key in batch {
      invariant if has_plain_keys<K>() { has_counted(stored, keys[..start + at]) }

      stored.add(prints[at], key, 1) catch _ { panic("a slice's size fits in an Int") }
      prove identical(name(key), name_of(prints[at], key))
      prove identical(keys[..start + at + 1], keys[..start + at] + [key])
    }

    start += batch.size
  }

  Bag { stored }
}

spec fn has_counted<K: Hashed>(stored: Store<K, K.Form>, keys: [K]) -> Bool {
  stored.is_valid() and has_only_keys(stored) and stored.slots.total == keys.size and every key: K {
    stored.count_of(name(key)) == keys.count(each => each == key)
  }
}

// The number of different keys.
pub fn Bag.size(self) -> Size {
  claim if has_plain_keys<K>() { result == @stored.contents().size }

  @stored.slots.size
}

pub fn Bag.is_empty(self) -> Bool {
  claim result == (@size() == 0)

  @stored.slots.size == 0
}

// All the counts added up, which can be too large for an Int.
pub fn Bag.total(self) -> i128 {
  claim if has_plain_keys<K>() { result == total_in(@stored.contents()) }

  @stored.slots.total
}

// Gives each key once, with its count, in a shuffled order that's the same on every run:
//
//     for (key, count) in bag.entries() { … }
pub fn Bag.entries(self) -> Entries<K> { listing.entries(@stored) }

// Returns 0 for a key that isn't in the bag.
pub fn Bag.count(self, key: K) -> Count {
  claim if has_plain_keys<K>() { result == @count_of(key) }

  @stored.count(hash_of(key), key)
}

pub fn Bag.has(self, key: K) -> Bool {
  claim if has_plain_keys<K>() { result == (@count_of(key) > 0) }

  @count(key) > 0
}

// Raises a key's count. The key is copied only if it's new. If this fails, nothing has changed.
// It panics rather than store a key that isn't equal to itself.
pub fn Bag.add(edit self, key: K, count: Count = 1) fails Overflow {
  from key
  claim if fails { identical(self, old self) }
  claim if has_plain_keys<K>() { fails == ((old self).count_of(key) + count >= 1 << 63) }
  claim if has_plain_keys<K>() and succeeds {
    @total() == (old self).total() + count and every other: K {
      @count_of(other) == (old self).count_of(other) + if other == key { count } else { 0 }
    }
  }

  proof if has_plain_keys<K>() { counts_are_positive(@stored) }
  @stored.add(hash_of(key), key, count)
}

// Adds all of another bag's counts to this one's, as `sum` would. If this fails, nothing has
// changed. Over a run of calls, the time is in proportion to the bags that are added.
pub fn Bag.add_all(edit self, other: Bag<K>) fails Overflow {
  from other
  claim never uses hash_of
  claim never uses Table.resize
  claim never uses Layout.new except [merging.merge]
  claim if fails { identical(self, old self) }
  claim if has_plain_keys<K>() {
    fails == any key: K { (old self).count_of(key) + other.count_of(key) >= 1 << 63 }
  }

  claim if has_plain_keys<K>() and succeeds {
    every key: K {
      @count_of(key) == (old self).count_of(key) + other.count_of(key)
    }
  }

  merging.add_all(edit @stored, other.stored)
  proof if has_plain_keys<K>() { counts_are_positive(@stored) }
}

// Lowers a key's count, stopping at zero, and returns how many were removed.
pub fn Bag.remove(edit self, key: K, count: Count = 1) -> ignorable Count {
  claim if has_plain_keys<K>() {
    result == min(count, (old self).count_of(key))
      and @total() == (old self).total() - result
      and every other: K {
        @count_of(other) == (old self).count_of(other) - if other == key { result } else { 0 }
      }
  }

  @stored.remove(hash_of(key), key, count)
}

// Returns a bag in which each key's count is its two counts added up.
//
// This bag is copied if the caller still needs it, and otherwise its memory is used again. So
// `all = all.sum(few)` copies `all` if it has to outlast a failure. To gather bags, use `add_all`.
pub fn Bag.sum(take self, other: Bag<K>) -> Bag<K> fails Overflow {
  claim never uses hash_of
  claim never uses Table.resize
  claim never uses Layout.new except [merging.merge]
  claim if has_plain_keys<K>() {
    fails == any key: K { @count_of(key) + other.count_of(key) >= 1 << 63 }
  }

  claim if has_plain_keys<K>() and succeeds {
    every key: K { result.count_of(key) == @count_of(key) + other.count_of(key) }
  }

  stored = merging.merge(@stored, other.stored, counts.Sum {})
  proof if has_plain_keys<K>() { counts_are_positive(stored) }
  Bag { stored }
}

// Returns a bag in which each key has the larger of its two counts. It takes this bag as `sum`
// does.
pub fn Bag.union(take self, other: Bag<K>) -> Bag<K> {
  claim never uses hash_of
  claim never uses Table.resize
  claim never uses Layout.new except [merging.merge]
  claim if has_plain_keys<K>() {
    every key: K {
      result.count_of(key) == max(@count_of(key), other.count_of(key))
    }
  }

  Bag { stored: merging.merge(@stored, other.stored, counts.Union {}) }
}

// Returns a bag in which each key has the smaller of its two counts.
pub fn Bag.intersection(self, other: Bag<K>) -> Bag<K> {
  claim never uses hash_of
  claim never uses Table.resize
  claim never uses Sweep.advance except [matching.intersection, matching.contains]
  claim if has_plain_keys<K>() {
    every key: K {
      result.count_of(key) == min(@count_of(key), other.count_of(key))
    }
  }

  Bag { stored: matching.intersection(@stored, other.stored) }
}

// Returns a bag with this one's counts less the other's, stopping at zero.
pub fn Bag.difference(self, other: Bag<K>) -> Bag<K> {
  claim never uses hash_of
  claim never uses Table.resize
  claim never uses Sweep.advance except [matching.difference, matching.contains]
  claim if has_plain_keys<K>() {
    every key: K {
      result.count_of(key) == max(@count_of(key) - other.count_of(key), 0)
    }
  }

  Bag { stored: matching.difference(@stored, other.stored) }
}

// Whether this bag has each key at least as often as the other does. For one key, use `has`.
pub fn Bag.contains(self, other: Bag<K>) -> Bool {
  claim never uses hash_of
  claim never uses Sweep.advance except [matching.contains]
  claim if has_plain_keys<K>() {
    result == every key: K { @count_of(key) >= other.count_of(key) }
  }

  matching.contains(@stored, other.stored)
}

// Whether this stock has enough of every key, for this many of a kit.
pub spec fn Bag.has_enough(self, kit: Bag<K>, times: Int) -> Bool {
  every key: K { kit.count_of(key) * times <= @count_of(key) }
}

// The largest whole number of a kit that this stock can supply.
pub fn Bag.how_many_fit(self, kit: Bag<K>) -> Supply {
  claim never uses hash_of
  claim (result is :unlimited) == kit.is_empty()
  claim if has_plain_keys<K>() {
    match result {
      :up_to(fit) => @has_enough(kit, fit) and not @has_enough(kit, fit + 1)
      :unlimited => every key: K { kit.count_of(key) == 0 }
    }
  }

  proof if has_plain_keys<K>() { keys_show_enough(self, kit) }
  filling.how_many_fit(@stored, kit.stored)
}

// Returns what this stock lacks, to supply a kit this many times. It has the kit's own keys. This
// only fails if one of its own counts would be too large.
pub fn Bag.shortfall(self, kit: Bag<K>, times: Count) -> Bag<K> fails Overflow {
  from kit
  claim never uses hash_of
  claim never uses Table.resize
  claim if has_plain_keys<K>() {
    fails == any key: K { kit.count_of(key) * times - @count_of(key) >= 1 << 63 }
  }

  claim if has_plain_keys<K>() and succeeds {
    every key: K {
      result.count_of(key) == max(kit.count_of(key) * times - @count_of(key), 0)
    }
  }

  claim if has_plain_keys<K>() { (succeeds and result.is_empty()) == @has_enough(kit, times) }

  stored = filling.shortfall(@stored, kit.stored, times)
  proof if has_plain_keys<K>() {
    keys_show_enough(self, kit)
    counts_are_positive(@stored)
    counts_are_positive(stored)
    if @has_enough(kit, times) { naming.totals_compare(stored.contents(), []) }
  }

  Bag { stored }
}

// Takes an order or a kit out of this stock, this many times. If any key is short, it fails, and
// nothing has changed. Over a run of calls, the time is in proportion to the orders.
pub fn Bag.take_all(edit self, kit: Bag<K>, times: Count = 1) fails Shortage {
  claim never uses hash_of
  claim if fails { identical(self, old self) }
  claim if has_plain_keys<K>() { succeeds == (old self).has_enough(kit, times) }
  claim if has_plain_keys<K>() and fails Shortage { fit } {
    @has_enough(kit, fit) and not @has_enough(kit, fit + 1)
  }

  claim if has_plain_keys<K>() and succeeds {
    every key: K {
      @count_of(key) + kit.count_of(key) * times == (old self).count_of(key)
    }
  }

  proof if has_plain_keys<K>() {
    counts_are_positive(@stored)
    counts_are_positive(kit.stored)
    keys_show_enough(self, kit)
  }

  filling.take_all(edit @stored, kit.stored, times)
}

// Whether every count would still fit in an Int, if this stock were given this many of a kit.
pub spec fn Bag.has_room(self, kit: Bag<K>, times: Int) -> Bool {
  every key: K { @count_of(key) + kit.count_of(key) * times < 1 << 63 }
}

// Takes an order or a kit out of this stock, this many times, and adds it to another. It fails as
// `take_all` would, or else as `add_all` would, and then neither stock has changed. Over a run of
// calls, the time is in proportion to the orders.
pub fn Bag.move_to(edit self, edit other: Bag<K>, kit: Bag<K>, times: Count = 1)
    fails Shortage | Overflow {
  from kit
  claim never uses hash_of
  claim if fails { identical(self, old self) and identical(other, old other) }
  claim if has_plain_keys<K>() {
    (fails Shortage { .. }) == not (old self).has_enough(kit, times)
      and succeeds == ((old self).has_enough(kit, times) and (old other).has_room(kit, times))
  }

  claim if has_plain_keys<K>() and fails Shortage { fit } {
    @has_enough(kit, fit) and not @has_enough(kit, fit + 1)
  }

  claim if has_plain_keys<K>() and succeeds {
    every key: K {
      @count_of(key) == (old self).count_of(key) - kit.count_of(key) * times
        and other.count_of(key) == (old other).count_of(key) + kit.count_of(key) * times
    }
  }

  // No part is made or lost, however the call ends.
  claim if has_plain_keys<K>() {
    every key: K {
      @count_of(key) + other.count_of(key) == (old self).count_of(key) + (old other).count_of(key)
    }
  }

  proof if has_plain_keys<K>() {
    counts_are_positive(@stored)
    counts_are_positive(other.stored)
    counts_are_positive(kit.stored)
    keys_show_enough(self, kit)
    keys_show_room(other, kit)
  }

  filling.move_to(edit @stored, edit other.stored, kit.stored, times)
}

// The two parts of an order, which add up to it. Both have the order's own keys.
pub data Shipment<K: Hashed> { shipped: Bag<K>, owed: Bag<K> }

// Takes out as much of each of an order's keys as this stock has. Over a run of calls, the time is
// in proportion to the orders.
pub fn Bag.ship(edit self, order: Bag<K>) -> Shipment<K> {
  from order
  claim never uses hash_of
  claim if has_plain_keys<K>() {
    every key: K {
      result.shipped.count_of(key) == min(order.count_of(key), (old self).count_of(key))
    }
  }

  // No part is made or lost.
  claim if has_plain_keys<K>() {
    every key: K {
      result.shipped.count_of(key) + @count_of(key) == (old self).count_of(key)
        and result.shipped.count_of(key) + result.owed.count_of(key) == order.count_of(key)
    }
  }

  proof if has_plain_keys<K>() {
    counts_are_positive(@stored)
    counts_are_positive(order.stored)
  }

  (shipped, owed) = filling.ship(edit @stored, order.stored)
  Shipment { shipped: Bag { stored: shipped }, owed: Bag { stored: owed } }
}

// Two bags are equal if they have the same counts, however their slots are laid out.
Bag<K> is Equal {
  fn equals(self, other: Self) -> Bool {
    claim never uses hash_of
    claim if has_plain_keys<K>() {
      result == every key: K { @count_of(key) == other.count_of(key) }
    }

    matching.have_same_counts(@stored, other.stored)
  }
}
