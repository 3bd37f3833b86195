// Times gathering small bags into one, for a caller who skips any bag that overflows.
import hashbag { Bag }

// The time limit goes by how long gathering takes if an overflow ends the program. So it suits a
// slow machine, and a build that isn't optimized.
fn time_allowed(bags: [Bag<Int>]) -> Duration {
  start = Clock.monotonic()
  var all = Bag<Int>.new()
  for bag in bags { all = all.sum(bag) }
  (Clock.monotonic() - start) * 5
}

fn main() {
  bags = List.filled_by(40_000, n => Bag.of(List.filled_by(5, k => 5 * n + k)))
  allowed = time_allowed(bags)
  start = Clock.monotonic()
  var all = Bag<Int>.new()
  for bag in bags {
    all = all.sum(bag) catch _ { continue }
    if Clock.monotonic() - start > allowed { panic("catching an overflow makes gathering slow") }
  }

  if all.size() != 200_000 or all.total() != 200_000 { panic("a key was lost") }
}
