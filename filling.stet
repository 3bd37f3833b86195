// Fills orders and kits from a stock, and moves them to another. Each call goes through the order,
// and only probes the stock that it's taken from.
import ./counts { Count, Difference, Intersection, Overflow, Shortfall }
import ./keys { Form }
import ./matching
import ./merging
import ./model
import ./naming
import ./naming { Counted, Name, count_in }
import ./storing
import ./storing { Store, overflows }
import ./walking { Walk }

// How many of a kit a stock can supply. Only an empty kit has no limit.
pub type Supply = up_to(Count) | unlimited

// A stock couldn't supply as many as were asked for. `fit` is how many it could.
pub data Shortage { fit: Count }

Shortage is Shown {
  fn text(self) -> LogLine {
    "the stock is short, and can only supply {@fit} of the order or kit"
  }
}

// Whether a stock has enough of every key, for this many of a kit.
pub spec fn has_enough<K: Equal + Copy, F: Form<K>>(
  stock: Store<K, F>,
  kit: Store<K, F>,
  times: Int,
) -> Bool {
  every name: Name<K> { kit.count_of(name) * times <= stock.count_of(name) }
}

// Whether every count would still fit in an Int, if a stock were given this many of a kit.
pub spec fn has_room<K: Equal + Copy, F: Form<K>>(
  stock: Store<K, F>,
  kit: Store<K, F>,
  times: Int,
) -> Bool {
  every name: Name<K> { stock.count_of(name) + kit.count_of(name) * times < 1 << 63 }
}

// Whether a stock has gained this many of a kit, or lost them if that's negative, and nothing else
// has changed.
pub spec fn is_adjusted<K: Equal + Copy, F: Form<K>>(
  stock: Store<K, F>,
  earlier: Store<K, F>,
  kit: [Counted<K>],
  times: Int,
) -> Bool {
  stock.is_valid() and every name: Name<K> {
    stock.count_of(name) == earlier.count_of(name) + count_in(kit, name) * times
  }
}

pub fn how_many_fit<K: Equal + Copy, F: Form<K>>(stock: Store<K, F>, kit: Store<K, F>) -> Supply {
  spec conditions_hold = stock.is_valid() and kit.is_valid()
  claim (result is :unlimited) == (kit.slots.size == 0)
  claim if conditions_hold and result is :up_to(fit) {
    has_enough(stock, kit, fit) and not has_enough(stock, kit, fit + 1)
  }

  if kit.slots.size == 0 { return :unlimited }

  var fewest: Count = Int.max_value(), walk = Walk.new()
  proof if conditions_hold {
    storing.counts_are_positive(stock)
    storing.counts_are_positive(kit)
    storing.slots_are_counted(kit)
  }

  while kit.probe(stock, edit walk) is some((at, stock_at, is_found)) {
    decreases walk.steps_left(kit.slots)
    invariant if conditions_hold {
      walk.is_on(kit.slots.hashes)
        and (every i in 0..walk.passed {
          not kit.slots.has_entry_at(i)
            or kit.count_of(kit.name_at(i)) * fewest <= stock.count_of(kit.name_at(i))
        })
        and (fewest == Int.max_value() or not has_enough(stock, kit, fewest + 1))
    }

    if not is_found { return :up_to(0) }
    fewest = min(fewest, stock.slots.cells.count(stock_at) / kit.slots.cells.count(at))
  }

  proof if conditions_hold {
    prove every name: Name<K> { kit.count_of(name) * fewest <= stock.count_of(name) } by {
      storing.is_absent(kit, name)
    }

    naming.is_tallied(kit.contents(), 0)
    prove kit.count_of(kit.contents()[0].name) > 0
  }

  :up_to(fewest)
}

pub fn shortfall<K: Equal + Copy, F: Form<K>>(
  stock: Store<K, F>,
  kit: Store<K, F>,
  times: Count,
) -> Store<K, F> fails Overflow {
  from kit
  spec conditions_hold = stock.is_valid() and kit.is_valid()
  claim if conditions_hold and succeeds { result.is_made(:shortfall(times), kit, stock) }
  claim if conditions_hold and fails { overflows(:shortfall(times), kit, stock) }

  matching.combine_by_probing(kit, stock, Shortfall { times })
}

pub fn take_all<K: Equal + Copy, F: Form<K>>(
  edit stock: Store<K, F>,
  kit: Store<K, F>,
  times: Count,
) fails Shortage {
  spec conditions_hold = (old stock).is_valid() and kit.is_valid()
  claim if fails { identical(stock, old stock) }
  claim if conditions_hold { succeeds == has_enough(old stock, kit, times) }
  claim if conditions_hold and succeeds { is_adjusted(stock, old stock, kit.contents(), -times) }
  claim if conditions_hold and fails Shortage { fit } {
    has_enough(stock, kit, fit) and not has_enough(stock, kit, fit + 1)
  }

  proof if conditions_hold {
    storing.counts_are_positive(stock)
    storing.counts_are_positive(kit)
  }

  if times == 0 { return }
  check_supply(stock, kit, times)
  adjust(edit stock, kit, -times)
}

// Fails unless a stock has enough for this many of a kit.
inline fn check_supply<K: Equal + Copy, F: Form<K>>(
  stock: Store<K, F>,
  kit: Store<K, F>,
  times: Count,
) fails Shortage {
  spec conditions_hold = stock.is_valid() and kit.is_valid()
  claim if conditions_hold { succeeds == has_enough(stock, kit, times) }
  claim if conditions_hold and fails Shortage { fit } {
    has_enough(stock, kit, fit) and not has_enough(stock, kit, fit + 1)
  }

  proof if conditions_hold {
    storing.counts_are_positive(stock)
    storing.counts_are_positive(kit)
  }

  if how_many_fit(stock, kit) is :up_to(fit) and fit < times { fail Shortage { fit } }
}

pub fn move_to<K: Equal + Copy, F: Form<K>>(
  edit stock: Store<K, F>,
  edit other: Store<K, F>,
  kit: Store<K, F>,
  times: Count,
) fails Shortage | Overflow {
  from kit
  spec conditions_hold = (old stock).is_valid() and (old other).is_valid() and kit.is_valid()
  claim if fails { identical(stock, old stock) and identical(other, old other) }
  claim if conditions_hold {
    (fails Shortage { .. }) == not has_enough(old stock, kit, times)
      and succeeds == (has_enough(old stock, kit, times) and has_room(old other, kit, times))
  }

  claim if conditions_hold and succeeds {
    is_adjusted(stock, old stock, kit.contents(), -times)
      and is_adjusted(other, old other, kit.contents(), times)
  }

  claim if conditions_hold and fails Shortage { fit } {
    has_enough(stock, kit, fit) and not has_enough(stock, kit, fit + 1)
  }

  proof if conditions_hold {
    storing.counts_are_positive(stock)
    storing.counts_are_positive(other)
    storing.counts_are_positive(kit)
  }

  if times == 0 { return }
  check_supply(stock, kit, times)

  // Adding can still fail, so it comes first. Then there's never anything to put back.
  add_kits(edit other, kit, times)
  adjust(edit stock, kit, -times)
}

// Adds a kit once or more. If this fails, nothing has changed.
fn add_kits<K: Equal + Copy, F: Form<K>>(edit stock: Store<K, F>, kit: Store<K, F>, times: Count)
    fails Overflow {
  from kit
  proved require times > 0
  spec conditions_hold = (old stock).is_valid() and kit.is_valid()
  claim if fails { identical(stock, old stock) }
  claim if conditions_hold { succeeds == has_room(old stock, kit, times) }
  claim if conditions_hold and succeeds { is_adjusted(stock, old stock, kit.contents(), times) }

  proof if conditions_hold {
    storing.counts_are_positive(stock)
    storing.counts_are_positive(kit)
  }

  if merging.sum_overflows(stock, kit, times) { fail Overflow {} }

  // The first kit brings in any new keys, so the rest only have counts to raise.
  merging.add_all(edit stock, kit)
  if times > 1 { adjust(edit stock, kit, times - 1) }
}

// Returns what was shipped, and what's still owed.
pub fn ship<K: Equal + Copy, F: Form<K>>(
  edit stock: Store<K, F>,
  order: Store<K, F>,
) -> (Store<K, F>, Store<K, F>) {
  from order
  spec conditions_hold = (old stock).is_valid() and order.is_valid()
  claim if conditions_hold {
    result.0.is_made(:intersection, order, old stock)
      and result.1.is_made(:difference, order, old stock)
      and is_adjusted(stock, old stock, result.0.contents(), -1)
  }

  // `matching.intersection` would give the stock's keys, if it had fewer than the order.
  shipped = matching.combine_by_probing(order, stock, Intersection {})
  owed = matching.combine_by_probing(order, stock, Difference {})
  proof if conditions_hold {
    storing.counts_are_positive(stock)
    storing.counts_are_positive(shipped)
  }

  adjust(edit stock, shipped, -1)
  (shipped, owed)
}

// Adds this many of a kit to a stock, or takes them out if that's negative. The stock has to have
// each of the kit's keys already, and enough of it or room for it.
fn adjust<K: Equal + Copy, F: Form<K>>(edit stock: Store<K, F>, kit: Store<K, F>, times: Int) {
  spec conditions_hold = (old stock).is_valid() and kit.is_valid() and every name: Name<K> {
    held = (old stock).count_of(name)
    kit.count_of(name) == 0 or (held > 0 and 0 <= held + kit.count_of(name) * times < 1 << 63)
  }

  claim if conditions_hold { is_adjusted(stock, old stock, kit.contents(), times) }

  var walk = Walk.new()
  spec var passed = 0
  proof if conditions_hold { storing.slots_are_counted(kit) }
  while kit.probe(stock, edit walk) is some((at, stock_at, is_found)) {
    decreases walk.steps_left(kit.slots)
    invariant if conditions_hold {
      walk.is_on(kit.slots.hashes)
        and passed == walk.passed
        and is_adjusted(stock, old stock, kit.contents_to(passed), times)
    }

    proof if conditions_hold {
      next = kit.keys.counted(kit.slots.held(at))
      model.only_gaps(kit.slots.slots(), passed, at)
      model.split(kit.slots.slots(), 0, passed, at)
      storing.name_is_new(kit, at)
      prove identical(kit.contents_to(at + 1), kit.contents_to(passed) + [next])
      naming.tallies_join(kit.contents_to(at + 1), kit.contents_to(passed), [next])

      // A claim allows any call to panic, so this shows that valid stores never do here.
      prove is_found and 0 <= stock.count_of(next.name) + next.count * times < 1 << 63
    }

    if not is_found { panic("the stock was found to have every key") }
    count = stock.slots.cells.count(stock_at) + kit.slots.cells.count(at) * times
    if count == 0 { stock.vacate(stock_at) } else { stock.set_count(stock_at, count) }
    spec passed = at + 1
  }

  proof if conditions_hold { model.ends_by(kit.slots.slots(), passed) }

  // This has to wait until the end. Keys go in order of hash, so partway through, those that are
  // left would pile up at the back of a smaller table, and a large order would take quadratic time.
  stock.shrink()
}
