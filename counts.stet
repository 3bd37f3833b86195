// The arithmetic on one key's counts.

pub type Count = Int where it >= 0

// A key's count would have been larger than the largest Int.
pub data Overflow {}

Overflow is Shown {
  fn text(self) -> LogLine { "a count in the bag would be too large for an Int" }
}

pub fn sum(left: Count, right: Count) -> Count fails Overflow {
  claim fails == (left + right >= 1 << 63)
  claim if succeeds { result == left + right }

  left.checked_add(right) else fail Overflow {}
}

pub fn union(left: Count, right: Count) -> Count {
  claim result >= left and result >= right and (result == left or result == right)

  max(left, right)
}

pub fn intersection(left: Count, right: Count) -> Count {
  claim result <= left and result <= right and (result == left or result == right)

  min(left, right)
}

pub fn difference(left: Count, right: Count) -> Count {
  claim if left >= right { result + right == left } else { result == 0 }

  max(left - right, 0)
}

// The product is taken in an i128, since it may be too large for an Int when the answer isn't.
pub fn shortfall(each: Count, times: Count, held: Count) -> Count fails Overflow {
  claim fails == (each * times - held >= 1 << 63)
  claim if succeeds { result == max(each * times - held, 0) }

  Count.of(max(i128(each) * times - held, 0)) else fail Overflow {}
}

// What each way of combining makes of a key's two counts, in exact arithmetic.
pub type Way = sum | union | intersection | difference | shortfall(Count)

pub spec fn Way.exact(self, left: Int, right: Int) -> Int {
  match self {
    :sum => left + right
    :union => max(left, right)
    :intersection => min(left, right)
    :difference => max(left - right, 0)
    :shortfall(times) => max(left * times - right, 0)
  }
}

// Whether a result only has keys of the left bag.
pub spec fn Way.adds_no_key(self) -> Bool { self is :intersection | :difference | :shortfall(_) }

// Tells generic code, and its claims, which way to combine counts.
pub trait Rule: Plain {
  type Failure
  spec way(self) -> Way
  apply(self, left: Count, right: Count) -> Count fails Self.Failure
    claim fails == (@way().exact(left, right) >= 1 << 63)
    claim if succeeds { result == @way().exact(left, right) }
}

pub data Sum {}
pub data Union {}
pub data Intersection {}
pub data Difference {}
pub data Shortfall { times: Count }

pub Sum is Rule {
  spec fn way(self) -> Way { :sum }

  fn apply(self, left: Count, right: Count) -> Count fails Overflow { sum(left, right) }
}

pub Union is Rule {
  spec fn way(self) -> Way { :union }

  fn apply(self, left: Count, right: Count) -> Count { union(left, right) }
}

pub Intersection is Rule {
  spec fn way(self) -> Way { :intersection }

  fn apply(self, left: Count, right: Count) -> Count { intersection(left, right) }
}

pub Difference is Rule {
  spec fn way(self) -> Way { :difference }

  fn apply(self, left: Count, right: Count) -> Count { difference(left, right) }
}

pub Shortfall is Rule {
  spec fn way(self) -> Way { :shortfall(@times) }

  fn apply(self, left: Count, right: Count) -> Count fails Overflow {
    shortfall(left, @times, right)
  }
}

pub simd fn total(all: [Count]) -> i128 {
  claim result == all.sum()

  // Counts are nearly always small, and then a plain sum can't wrap.
  var wrapped = 0, all_bits = 0
  for at, count in all {
    invariant all_bits >= 0 and 0 <= all[..at].sum() <= at * all_bits
    invariant all[..at].sum() >= 1 << 63 or wrapped == all[..at].sum()

    wrapped +%= count
    all_bits |= count
  }

  if all_bits.bit_width() + all.size.bit_width() < 64 {
    proof product_is_narrow(all.size, all_bits)
    wrapped
  } else {
    all.sum(count => i128(count))
  }
}

proof fn product_is_narrow(a: Count, b: Count) {
  require a.bit_width() + b.bit_width() < 64
  claim a * b < 1 << 63

  prove a < 1 << a.bit_width() and b < 1 << (63 - a.bit_width())

  cases a.bit_width()
}
