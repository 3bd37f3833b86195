// Counted sets whose slots stay sorted by hash, so that two can be combined in one sweep.

pub module

import ./counts
import ./hashing
import ./hashing { hash_of }
import ./listing
import ./matching
import ./merging
import ./slots { gap }
import ./storing { Print, Store }

// A type can be a bag's key if it has a line such as
//
//     Part is Hashed { fn hash(self) -> u64 { join_hashes(@name.hash(), @grade.hash()) } }
pub trait Hashed = hashing.Hashed

// Joins the hashes of two parts of a key. The order of the parts matters.
pub fn join_hashes(first: u64, second: u64) -> u64 { hashing.join(first, second) }

// How many times a bag has a key.
pub type Count = counts.Count

// A key's count would have been larger than the largest Int.
pub type Overflow = counts.Overflow

// An iterator over a bag's keys and their counts.
pub type Entries<K: Hashed> = listing.Entries<K, K.Form>

// A set of keys, each with a count above zero.
pub type Bag<K: Hashed> { stored: Store<K, K.Form> }
  tested claim @stored.is_sound()

pub fn Bag.new() -> Bag<K> { Bag { stored: Store.new() } }

const batch_size = 16

// Counts how often each key comes up.
pub fn Bag.of(keys: [K]) -> Bag<K> {
  var bag = Bag<K>.new()
  var prints = [Print<K.Form>.blank(); batch_size]
  for batch in keys.chunks(batch_size) {
    // A large table's cache misses overlap if a whole batch is asked for first.
    for at, key in batch {
      prints[at] = hash_of(key)
      bag.stored.slots.prefetch(prints[at].hash)
    }

    for at, key in batch {
      bag.stored.add(prints[at], key, 1) catch _ { panic("a slice's size fits in an Int") }
    }
  }

  bag
}

// The number of different keys.
pub fn Bag.size(self) -> Size { @stored.slots.size }

pub fn Bag.is_empty(self) -> Bool { @stored.slots.size == 0 }

// All the counts added up, which can be too large for an Int.
pub fn Bag.total(self) -> i128 { @stored.slots.total }

// Gives each key once, with its count, in no particular order:
//
//     for (key, count) in bag.entries() { … }
pub fn Bag.entries(self) -> Entries<K> { listing.entries(@stored) }

// Returns 0 for a key that isn't in the bag.
pub fn Bag.count(self, key: K) -> Count { @stored.count(hash_of(key), key) }

pub fn Bag.has(self, key: K) -> Bool { @count(key) > 0 }

// Raises a key's count. The key is copied only if it's new. If this fails, nothing has changed.
pub fn Bag.add(edit self, key: K, count: Count = 1) fails Overflow {
  from key
  tested claim if succeeds { @count(key) == (old self).count(key) + count }
  tested claim if fails { identical(self, old self) }

  @stored.add(hash_of(key), key, count)
}

// Lowers a key's count, stopping at zero, and returns how many were removed.
pub fn Bag.remove(edit self, key: K, count: Count = 1) -> ignorable Count {
  tested claim result == min(count, (old self).count(key))
  tested claim @count(key) == (old self).count(key) - result

  @stored.remove(hash_of(key), key, count)
}

// Returns a bag in which each key's count is its two counts added up.
//
// This bag is copied if the caller still needs it, and otherwise its memory is used again. So
// `all = all.sum(few)` usually takes time in proportion to `few`.
pub fn Bag.sum(take self, other: Bag<K>) -> Bag<K> fails Overflow {
  claim never uses hash_of
  tested claim if succeeds { follows(result, self, other, (a, b) => a + b) }
  tested claim fails == @entries().any(((key, count)) => count + other.count(key) >= 1 << 63)

  Bag { stored: merging.merge(@stored, other.stored, counts.Sum {}) }
}

// Returns a bag in which each key has the larger of its two counts. It takes this bag as `sum`
// does.
pub fn Bag.union(take self, other: Bag<K>) -> Bag<K> {
  claim never uses hash_of
  tested claim follows(result, self, other, (a, b) => max(a, b))

  Bag { stored: merging.merge(@stored, other.stored, counts.Union {}) }
}

// Returns a bag in which each key has the smaller of its two counts.
pub fn Bag.intersection(self, other: Bag<K>) -> Bag<K> {
  claim never uses hash_of
  tested claim follows(result, self, other, (a, b) => min(a, b))

  Bag { stored: matching.intersection(@stored, other.stored) }
}

// Returns a bag with this one's counts less the other's, stopping at zero.
pub fn Bag.difference(self, other: Bag<K>) -> Bag<K> {
  claim never uses hash_of
  tested claim follows(result, self, other, (a, b) => max(a - b, 0))

  Bag { stored: matching.difference(@stored, other.stored) }
}

// Whether this bag has each key at least as often as the other does. For one key, use `has`.
pub fn Bag.contains(self, other: Bag<K>) -> Bool {
  claim never uses hash_of
  tested claim result == other.entries().all(((key, count)) => @count(key) >= count)

  matching.contains(@stored, other.stored)
}

// Two bags are equal if they have the same counts, however their slots are laid out.
Bag<K> is Equal {
  fn equals(self, other: Self) -> Bool {
    claim never uses hash_of

    matching.have_same_counts(@stored, other.stored)
  }
}

// Whether each key of the three bags has the count in `made` that the rule gives it.
spec fn follows<K: Hashed>(
  made: Bag<K>,
  left: Bag<K>,
  right: Bag<K>,
  rule: fn(Int, Int) -> Int,
) -> Bool {
  every bag in [made, left, right] {
    every at in 0..bag.stored.slots.hashes.size {
      if bag.stored.slots.hashes[at] != gap {
        key = bag.stored.key(at)
        made.count(key) == rule(left.count(key), right.count(key))
      }
    }
  }
}
