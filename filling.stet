// Fills orders and kits from a stock. Each call goes through the order, and only probes the stock.
import ./counts { Count, Overflow, Shortfall }
import ./keys { Form }
import ./matching
import ./slots { Walk }
import ./storing { Store }

// How many of a kit a stock can supply. Only an empty kit has no limit.
pub type Supply = up_to(Count) | unlimited

pub fn how_many_fit<K: Equal + Copy, F: Form<K>>(stock: Store<K, F>, kit: Store<K, F>) -> Supply {
  if kit.slots.size == 0 { return :unlimited }

  var fewest: Count = Int.max_value(), walk = Walk.new()
  while kit.probe(stock, edit walk) is some((at, stock_at, is_found)) {
    decreases (kit.slots.hashes.size + 64 - walk.end, walk.waiting)

    if not is_found { return :up_to(0) }
    fewest = min(fewest, stock.slots.cells.count(stock_at) / kit.slots.cells.count(at))
  }

  :up_to(fewest)
}

pub fn shortfall<K: Equal + Copy, F: Form<K>>(
  stock: Store<K, F>,
  kit: Store<K, F>,
  times: Count,
) -> Store<K, F> fails Overflow {
  from kit

  matching.recount(kit, stock, Shortfall { times })
}
