// The arithmetic on one key's counts.

pub type Count = Int where it >= 0

// A key's count would have been larger than the largest Int.
pub data Overflow {}

Overflow is Shown {
  fn text(self) -> LogLine { "a count in the bag would be too large for an Int" }
}

pub fn sum(left: Count, right: Count) -> Count fails Overflow {
  claim fails == (left + right >= 1 << 63)
  claim if succeeds { result == left + right }

  left.checked_add(right) else fail Overflow {}
}

pub fn union(left: Count, right: Count) -> Count {
  claim result >= left and result >= right and (result == left or result == right)

  max(left, right)
}

pub fn intersection(left: Count, right: Count) -> Count {
  claim result <= left and result <= right and (result == left or result == right)

  min(left, right)
}

pub fn difference(left: Count, right: Count) -> Count {
  claim if left >= right { result + right == left } else { result == 0 }

  max(left - right, 0)
}

pub simd fn total(all: [Count]) -> i128 {
  // Counts are nearly always small, and then a plain sum can't wrap.
  var wrapped = 0, all_bits = 0
  for count in all {
    wrapped +%= count
    all_bits |= count
  }

  if all_bits.bit_width() + all.size.bit_width() < 64 {
    wrapped
  } else {
    all.sum(count => i128(count))
  }
}
