// What a bag holds, as claims see it: a plain list of names and counts. None of this is compiled.

// All that a bag compares, to tell one key from another. `key` is none if the rest is enough.
pub spec data Name<K> { hash: u32, extra: Int, id: Int, key: K? }

pub spec data Counted<K> { name: Name<K>, count: Int }

// Whether `==` tells every two keys apart, as it does unless a type has a test of its own.
pub spec fn has_plain_equality<K: Equal>() -> Bool {
  every a: K, b: K { (a == b) == identical(a, b) }
}

pub spec fn count_in<K>(all: [Counted<K>], name: Name<K>) -> Int {
  all.sum(each => if identical(each.name, name) { each.count } else { 0 })
}

pub spec fn copies_in<K>(all: [Counted<K>], name: Name<K>) -> Int {
  all.sum(each => Int(identical(each.name, name)))
}

pub proof fn tallies_join<K>(all: [Counted<K>], first: [Counted<K>], second: [Counted<K>]) {
  require is_permutation(all, first + second)
  claim every name: Name<K> {
    count_in(all, name) == count_in(first, name) + count_in(second, name)
  }

  claim every name: Name<K> {
    copies_in(all, name) == copies_in(first, name) + copies_in(second, name)
  }
}

pub proof fn is_tallied<K>(all: [Counted<K>], at: Int) {
  require 0 <= at < all.size
  claim copies_in(all, all[at].name) >= 1
  claim if copies_in(all, all[at].name) == 1 { count_in(all, all[at].name) == all[at].count }

  tallies_join(all, [all[at]], all.without(at))
  no_copy_counts_nothing(all.without(at), all[at].name)
}

pub proof fn no_copy_counts_nothing<K>(all: [Counted<K>], name: Name<K>) {
  decreases all.size
  claim copies_in(all, name) >= 0
  claim if copies_in(all, name) == 0 { count_in(all, name) == 0 }

  if all.size > 0 { no_copy_counts_nothing(all[..all.size - 1], name) }
}
