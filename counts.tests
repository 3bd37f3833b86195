test "a total is exact" (all: List<Count>) {
  var plain: i128 = 0
  for count in all { plain += count }
  expect total(all) == plain
}

expect total([Int.max_value(); 3]) == 3 * i128(Int.max_value())
expect total([(1 << 62) - 1; 3]) == 3 * i128((1 << 62) - 1)
