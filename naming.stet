// What a bag holds, as claims see it: a plain list of names and counts. None of this is compiled.

// All that a bag compares, to tell one key from another. `key` is none if the rest is enough.
// `is_misspelled` says that a slot spells out one key, and the list has another for it, or none.
pub spec data Name<K> { hash: u32, extra: Int, id: Int, key: K?, is_misspelled: Bool = false }

pub spec data Counted<K> { name: Name<K>, count: Int }

// Whether `==` tells every two keys apart, as it does unless a type has a test of its own.
pub spec fn has_plain_equality<K: Equal>() -> Bool {
  every a: K, b: K { (a == b) == identical(a, b) }
}

pub spec fn count_in<K>(all: [Counted<K>], name: Name<K>) -> Int {
  all.sum(each => if identical(each.name, name) { each.count } else { 0 })
}

pub spec fn copies_in<K>(all: [Counted<K>], name: Name<K>) -> Int {
  all.sum(each => Int(identical(each.name, name)))
}

pub proof fn tallies_join<K>(all: [Counted<K>], first: [Counted<K>], second: [Counted<K>]) {
  require is_permutation(all, first + second)
  claim every name: Name<K> {
    count_in(all, name) == count_in(first, name) + count_in(second, name)
  }

  claim every name: Name<K> {
    copies_in(all, name) == copies_in(first, name) + copies_in(second, name)
  }
}

pub proof fn is_tallied<K>(all: [Counted<K>], at: Int) {
  require 0 <= at < all.size
  claim copies_in(all, all[at].name) >= 1
  claim if copies_in(all, all[at].name) == 1 { count_in(all, all[at].name) == all[at].count }
}

pub proof fn no_copy_counts_nothing<K>(all: [Counted<K>], name: Name<K>) {
  decreases all.size
  claim copies_in(all, name) >= 0
  claim if copies_in(all, name) == 0 { count_in(all, name) == 0 }

  if all.size > 0 { no_copy_counts_nothing(all[..all.size - 1], name) }
}

pub spec fn total_in<K>(all: [Counted<K>]) -> Int { all.sum(each => each.count) }

spec fn others<K>(all: [Counted<K>], name: Name<K>) -> [Counted<K>] {
  all.filter(each => not identical(each.name, name))
}

proof fn one_is_left_out<K>(all: [Counted<K>], left_out: Name<K>) {
  spec rest = others(all, left_out)

  decreases all.size

  claim total_in(rest) == total_in(all) - count_in(all, left_out)
  claim rest.size == all.size - copies_in(all, left_out)
  claim every name: Name<K> {
    count_in(rest, name) == if identical(name, left_out) { 0 } else { count_in(all, name) }
  }

  claim every name: Name<K> {
    copies_in(rest, name) == if identical(name, left_out) { 0 } else { copies_in(all, name) }
  }

  if all.size > 0 { one_is_left_out(all[..all.size - 1], left_out) }
}

// A list that has no more of any name has no larger total, even if one name is left out.
pub proof fn total_is_within<K>(part: [Counted<K>], whole: [Counted<K>], left_out: Name<K>) {
  require every name: Name<K> { count_in(part, name) <= count_in(whole, name) }
  claim total_in(part) - count_in(part, left_out) <= total_in(whole) - count_in(whole, left_out)

  one_is_left_out(part, left_out)
  totals_compare(others(part, left_out), others(whole, left_out))
}

pub proof fn totals_compare<K>(part: [Counted<K>], whole: [Counted<K>]) {
  require every name: Name<K> { count_in(part, name) <= count_in(whole, name) }
  decreases part.size + whole.size
  claim total_in(part) <= total_in(whole)
  claim if every name: Name<K> { copies_in(part, name) <= copies_in(whole, name) } {
    part.size <= whole.size
  }

  if part.size + whole.size > 0 {
    first = if part.size > 0 { part[0].name } else { whole[0].name }
    one_is_left_out(part, first)
    one_is_left_out(whole, first)
    totals_compare(others(part, first), others(whole, first))
  }
}
