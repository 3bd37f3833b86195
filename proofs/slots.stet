// Why the slots stay in order, and why a search can rely on that.
part of slots

proof fn homes_rise(scale: Scale, low: u32, high: u32) {
  about scale.exact_home(low), scale.exact_home(high)

  require low <= high

  claim scale.exact_home(low) <= scale.exact_home(high) by { cases scale.shift }

  mul_monotonic(low, high, scale.factor)
}

// No gap and no larger hash comes between an entry and its home.
proof fn run_is_unbroken(hashes: [u32], scale: Scale, at: Int, earlier: Int) {
  require is_ordered(hashes, scale), 0 <= at < hashes.size, hashes[at] != gap
  require scale.exact_home(hashes[at]) <= earlier <= at
  decreases at - earlier
  claim hashes[earlier] <= hashes[at]

  if earlier < at {
    run_is_unbroken(hashes, scale, at, earlier + 1)
    prove is_in_place(hashes, scale, earlier + 1)
  }
}

proof fn entries_are_sorted(hashes: [u32], scale: Scale, earlier: Int, at: Int) {
  require is_ordered(hashes, scale), 0 <= earlier <= at < hashes.size, hashes[earlier] != gap
  claim hashes[earlier] <= hashes[at]

  prove is_in_place(hashes, scale, earlier)

  if hashes[at] != gap and scale.exact_home(hashes[at]) <= earlier {
    run_is_unbroken(hashes, scale, at, earlier)
  }
}

// A search that has reached a larger hash has passed every entry with its own.
proof fn is_all_before(hashes: [u32], scale: Scale, hash: u32, end: Int) {
  require is_ordered(hashes, scale), scale.exact_home(hash) <= end < hashes.size, hash < hashes[end]
  claim every at in 0..hashes.size {
    if hashes[at] == hash { scale.exact_home(hash) <= at < end }
  } by {
    prove is_in_place(hashes, scale, at)
    if end <= at { run_is_unbroken(hashes, scale, at, end) }
  }
}
