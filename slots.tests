test "homes rise with hashes, and fit a table of any size" (homes: Size, low: u32, high: u32) {
  scale = Scale.new(homes)
  expect 0 <= scale.home(min(low, high)) <= scale.home(max(low, high)) < max(homes, 1)
  expect scale.home(gap) >= homes - homes / 1000 - 1
}
