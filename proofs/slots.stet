// Why the slots stay in order, and why a search can rely on that.
part of slots

proof fn homes_rise(scale: Scale, low: u32, high: u32) {
  about scale.exact_home(low), scale.exact_home(high)

  require low <= high

  claim scale.exact_home(low) <= scale.exact_home(high)
}

// No gap and no larger hash comes between an entry and its home.
proof fn run_is_unbroken(hashes: [u32], scale: Scale, at: Int, earlier: Int) {
  require is_ordered(hashes, scale), 0 <= at < hashes.size, hashes[at] != gap
  require scale.exact_home(hashes[at]) <= earlier <= at
  decreases at - earlier
  claim hashes[earlier] <= hashes[at]

  if earlier < at { run_is_unbroken(hashes, scale, at, earlier + 1) }
}

proof fn entries_are_sorted(hashes: [u32], scale: Scale, earlier: Int, at: Int) {
  require is_ordered(hashes, scale), 0 <= earlier <= at < hashes.size, hashes[earlier] != gap
  claim hashes[earlier] <= hashes[at]
}

// A search that has reached a larger hash has passed every entry with its own.
proof fn is_all_before(hashes: [u32], scale: Scale, hash: u32, end: Int) {
  require is_ordered(hashes, scale), scale.exact_home(hash) <= end < hashes.size, hash < hashes[end]
  claim every at in 0..hashes.size {
    if hashes[at] == hash { scale.exact_home(hash) <= at < end }
  } by {
    if end <= at { run_is_unbroken(hashes, scale, at, end) }
  }
}

pub proof fn all_are_sorted<X: Extra>(table: Table<X>) {
  spec hashes = table.hashes

  require table.is_ordered()

  claim is_sorted(hashes)

  prove every at in 0..hashes.size, earlier in 0..at {
    if hashes[earlier] != gap { hashes[earlier] <= hashes[at] }
  } by {
    entries_are_sorted(hashes, table.scale, earlier, at)
  }
}

// An entry has gone in at `at`, and pushed the others up as far as the gap before `end`.
proof fn shifted_in<X: Extra>(
  before: Slots<X>,
  after: Slots<X>,
  scale: Scale,
  at: Int,
  end: Int,
  added: Held,
) {
  spec size = before.hashes.size
  spec home = scale.exact_home(added.hash)

  require 0 <= at < end <= size, after.hashes.size == size, is_ordered(before.hashes, scale)
  require home <= at,
    added.hash <= before.hashes[at],
    at == home or before.hashes[at - 1] <= added.hash
  require before.hashes[end - 1] == gap, every i in at..end - 1 { before.hashes[i] != gap }
  require after.at(at) == [added]
  require every i in 0..size {
    from = if at < i < end { i - 1 } else { i }
    i == at
      or (after.hashes[i] == before.hashes[from]
        and after.cells.content(i) == before.cells.content(from))
  }

  claim is_ordered(after.hashes, scale)
  claim after.entries() == before.between(0, at) + [added] + before.between(at, size)
  claim before.entries() == before.between(0, at) + before.between(at, size)

  prove every i in 0..size { is_in_place(after.hashes, scale, i) }

  model.moved(before, after, 0, at, 0)
  model.moved(before, after, at, end - 1, 1)
  model.moved(before, after, end, size, 0)
  model.split(before, 0, at, size)
  model.split_at(before, at, end - 1, size)
  model.split_at(after, 0, at, size)
  model.split(after, at + 1, end, size)
}

// The entry at `start` has gone, and those after it have moved back, leaving a gap at `end`.
proof fn shifted_out<X: Extra>(
  before: Slots<X>,
  after: Slots<X>,
  scale: Scale,
  start: Int,
  end: Int,
) {
  spec size = before.hashes.size

  require 0 <= start <= end < size - 1, after.hashes.size == size, is_ordered(before.hashes, scale)
  require before.hashes[start] != gap, after.hashes[end] == gap
  require before.hashes[end + 1] == gap or scale.exact_home(before.hashes[end + 1]) > end
  require every i in start..end {
    after.hashes[i] != gap and scale.exact_home(after.hashes[i]) <= i
  }

  require every i in 0..size {
    from = if start <= i < end { i + 1 } else { i }
    i == end
      or (after.hashes[i] == before.hashes[from]
        and after.cells.content(i) == before.cells.content(from))
  }

  claim is_ordered(after.hashes, scale)
  claim after.entries() == before.between(0, start) + before.between(start + 1, size)
  claim before.entries()
    == before.between(0, start) + before.at(start) + before.between(start + 1, size)

  prove every i in 0..size { is_in_place(after.hashes, scale, i) }

  model.moved(before, after, 0, start, 0)
  model.moved(before, after, start + 1, end + 1, -1)
  model.split_at(before, 0, start, size)
  model.split(before, start + 1, end + 1, size)
  model.split(after, 0, start, size)
  model.split_at(after, start, end, size)
}

// `insert_all` has filled the slots before `at`, and hasn't touched the rest.
spec fn is_carrying<X: Extra>(
  first: Slots<X>,
  now: Slots<X>,
  scale: Scale,
  at: Int,
  carried: [Entry<X>],
) -> Bool {
  size = now.hashes.size
  0 <= at <= size - margin
    and first.hashes.size <= size
    and (every i in size - margin..size { now.hashes[i] == gap })
    and (every i in at..size {
      now.hashes[i] == (first.hashes.get(i) else gap) and now.at(i) == first.at(i)
    })
    and (every i in 0..size {
      (i == at and carried.size > 0) or is_in_place(now.hashes, scale, i)
    })
    and are_in_order(carried)
    and (carried.size == 0 or (at > 0 and now.hashes[at - 1] <= carried[0].hash))
    and every k in 0..carried.size {
      scale.exact_home(carried[k].hash) < at
        and every i in at..size { carried[k].hash <= now.hashes[i] }
    }
}

proof fn skipped<X: Extra>(first: Slots<X>, now: Slots<X>, scale: Scale, from: Int, to: Int) {
  require is_carrying(first, now, scale, from, []), from <= to <= now.hashes.size
  claim if to <= now.hashes.size - margin { is_carrying(first, now, scale, to, []) }
  claim now.between(0, to) == now.between(0, from) + first.between(from, to)
  claim first.between(0, to) == first.between(0, from) + first.between(from, to)
}

proof fn grown<X: Extra>(
  first: Slots<X>,
  before: Slots<X>,
  after: Slots<X>,
  scale: Scale,
  at: Int,
  carried: [Entry<X>],
) {
  require is_carrying(first, before, scale, at, carried), after.hashes.size >= before.hashes.size
  require every i in 0..before.hashes.size {
    after.hashes[i] == before.hashes[i] and after.cells.content(i) == before.cells.content(i)
  }

  require every i in before.hashes.size..after.hashes.size { after.hashes[i] == gap }
  claim is_carrying(first, after, scale, at, carried)
  claim after.between(0, at) == before.between(0, at)
}

// One slot has been filled. Its entry was picked up, and the lowest that was on hand went in.
proof fn carried_on<X: Extra>(
  first: Slots<X>,
  before: Slots<X>,
  after: Slots<X>,
  scale: Scale,
  at: Int,
  was: [Entry<X>],
  all: [Entry<X>],
  rest: [Entry<X>],
) {
  spec size = before.hashes.size
  spec hash = after.hashes[at]

  require is_ordered(first.hashes, scale), is_sorted(first.hashes)
  require is_carrying(first, before, scale, at, was), at < size - margin, after.hashes.size == size
  require every i in 0..size {
    i == at
      or (after.hashes[i] == before.hashes[i] and after.cells.content(i) == before.cells.content(i))
  }

  require if before.hashes[at] == gap {
    all == was
  } else {
    all.size == was.size + 1 and all[..was.size] == was and all[was.size].hash == before.hashes[at]
  }

  require rest == all or (was.size > 0 and rest == all[1..] and hash == all[0].hash)
  require hash != gap, all.size == 0 or hash <= all[0].hash
  require was.size > 0 or scale.exact_home(hash) <= at
  require at == scale.exact_home(hash) or (at > 0 and before.hashes[at - 1] <= hash)

  claim is_carrying(first, after, scale, at + 1, rest)
  claim after.between(0, at + 1) == before.between(0, at) + after.at(at)

  model.moved(before, after, 0, at, 0)
  prove is_in_place(first.hashes, scale, at) and is_in_place(first.hashes, scale, at + 1)
  prove are_in_order(all)
}

proof fn none_is_lost(
  placed: [Held],
  carried: [Held],
  passed: [Held],
  done: [Held],
  skipped: [Held],
  picked: [Held],
  added: [Held],
  put: [Held],
  rest: [Held],
) {
  require is_permutation(placed + carried, passed + done), added + carried + picked == put + rest
  claim is_permutation(placed + skipped + put + rest, passed + skipped + picked + (done + added))

  prove every held in placed + skipped + put + rest + passed + skipped + picked + (done + added) {
    (placed + skipped + put + rest).count_of(held)
      == (passed + skipped + picked + (done + added)).count_of(held)
  } by {
    prove (added + carried + picked).count_of(held) == (put + rest).count_of(held)
  }
}

pub proof fn relabeling_keeps_valid<X: Extra>(before: Table<X>, after: Table<X>) {
  require before.is_valid(), after.is_relabeled(before)
  claim after.is_valid()

  prove every end in 0..before.hashes.size + 1 {
    was = before.slots().between(0, end)
    now = after.slots().between(0, end)
    now.size == was.size and total_of(now) == total_of(was) and has_no_zero(now) == has_no_zero(was)
  }
}
