// Keys that have their own test for `==`, which the proofs leave out.
import ../hashbag { Bag, Hashed }

// Parts are the same if their numbers are, whatever their labels.
type Part { number: u8, label: Text }

Part is Equal {
  fn equals(self, other: Self) -> Bool { @number == other.number }
}

Part is Hashed {
  fn hash(self) -> u64 { @number / 2 }
}

fn parts(size: Int, step: Int, label: Str) -> Bag<Part> {
  Bag.of(List.filled_by(size, n => Part { number: u8(n * step % 200), label: "{label} {n}" }))
}

fn expect_counts(bag: Bag<Part>, count_of: fn(Part) -> Int) {
  expect bag.stored.is_sound()
  for number in 0..200 {
    part = Part { number: u8(number), label: "" }
    expect bag.count(part) == count_of(part)
  }
}

// The sizes lead to plain loops, to sweeps, to probing, and to adding one bag to the other in
// place.
test "keys that are equal are counted as one, though they aren't identical" {
  (left_size, right_size) = each((9, 9), (250, 150), (250, 9), (9, 150))
  left = parts(left_size, 1, "left")
  right = parts(right_size, 2, "right")
  expect left.size() == min(left_size, 200) and right.size() == min(right_size, 100)
  expect_counts(left.sum(right), part => left.count(part) + right.count(part))
  expect_counts(left.union(right), part => max(left.count(part), right.count(part)))
  expect_counts(left.intersection(right), part => min(left.count(part), right.count(part)))
  expect_counts(left.difference(right), part => max(left.count(part) - right.count(part), 0))
  expect left == parts(left_size, 1, "other") and left.contains(parts(5, 2, "other"))
}

test "adding in place keeps the bag's own keys, and overflows on an equal one" {
  (left_size, right_size) = each((9, 9), (150, 100), (150, 9), (9, 100))
  left = parts(left_size, 1, "left")
  var right = parts(right_size, 2, "right"), all = copy left
  all.add_all(right)
  expect_counts(all, part => left.count(part) + right.count(part))
  for (part, _) in all.entries() { expect part.label.starts_with("left") == left.has(part) }

  right.add(Part { number: 4, label: "" }, Int.max_value() - 1)
  before = copy all
  expect all.add_all(right) fails _
  expect_counts(all, part => before.count(part))
}
