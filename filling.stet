// Fills orders and kits from a stock. Each call goes through the order, and only probes the stock.
import ./counts { Count, Difference, Intersection, Overflow, Shortfall }
import ./keys { Form }
import ./matching
import ./slots { Walk }
import ./storing { Store }

// How many of a kit a stock can supply. Only an empty kit has no limit.
pub type Supply = up_to(Count) | unlimited

// A stock couldn't supply as many as were asked for. `fit` is how many it could.
pub data Shortage { fit: Count }

Shortage is Shown {
  fn text(self) -> LogLine {
    "the stock is short, and can only supply {@fit} of the order or kit"
  }
}

pub fn how_many_fit<K: Equal + Copy, F: Form<K>>(stock: Store<K, F>, kit: Store<K, F>) -> Supply {
  if kit.slots.size == 0 { return :unlimited }

  var fewest: Count = Int.max_value(), walk = Walk.new()
  while kit.probe(stock, edit walk) is some((at, stock_at, is_found)) {
    decreases (kit.slots.hashes.size + 64 - walk.end, walk.waiting)

    if not is_found { return :up_to(0) }
    fewest = min(fewest, stock.slots.cells.count(stock_at) / kit.slots.cells.count(at))
  }

  :up_to(fewest)
}

pub fn shortfall<K: Equal + Copy, F: Form<K>>(
  stock: Store<K, F>,
  kit: Store<K, F>,
  times: Count,
) -> Store<K, F> fails Overflow {
  from kit

  matching.recount(kit, stock, Shortfall { times })
}

pub fn take_all<K: Equal + Copy, F: Form<K>>(
  edit stock: Store<K, F>,
  kit: Store<K, F>,
  times: Count,
) fails Shortage {
  if times == 0 { return }
  if how_many_fit(stock, kit) is :up_to(fit) and fit < times { fail Shortage { fit } }
  deduct(edit stock, kit, times)
}

// Returns what was shipped, and what's still owed.
pub fn ship<K: Equal + Copy, F: Form<K>>(
  edit stock: Store<K, F>,
  order: Store<K, F>,
) -> (Store<K, F>, Store<K, F>) {
  from order

  // `matching.intersection` would give the stock's keys, if it had fewer than the order.
  shipped = matching.recount(order, stock, Intersection {})
  owed = matching.recount(order, stock, Difference {})
  deduct(edit stock, shipped, 1)
  (shipped, owed)
}

// Takes a kit out of a stock that has enough of it.
fn deduct<K: Equal + Copy, F: Form<K>>(edit stock: Store<K, F>, kit: Store<K, F>, times: Count) {
  var walk = Walk.new()
  while kit.probe(stock, edit walk) is some((at, stock_at, is_found)) {
    decreases (kit.slots.hashes.size + 64 - walk.end, walk.waiting)

    if not is_found { panic("the stock was found to have every key") }
    rest = stock.slots.cells.count(stock_at) - kit.slots.cells.count(at) * times
    if rest == 0 { stock.vacate(stock_at) } else { stock.set_count(stock_at, rest) }
  }

  // This has to wait until the end. Keys go in order of hash, so partway through, those that are
  // left would pile up at the back of a smaller table, and a large order would take quadratic time.
  stock.shrink()
}
