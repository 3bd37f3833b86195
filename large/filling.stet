// Times filling orders from a large stock. It tries each way of storing a key, and each kind of
// place that the stock can be kept in.
import hashbag { Bag, Hashed }
import ./places { Place }
import ./timer { time_allowed, timed, verify_that }

const large_size = 1_000_000

// In every place, the steps have to turn `first` into `last`.
fn verify_filling<K: Hashed>(
  what: Str,
  allowed: Duration,
  first: Bag<K>,
  last: Bag<K>,
  steps: Size,
  step: fn(edit Bag<K>, Size),
) {
  for place in Place.all {
    rest = place.timed_stock(what, allowed, first, steps, step)
    verify_that(rest == last, "{what}, in a {place.name}")
  }
}

// Returns how many fit, if the take failed.
fn shortage<K: Hashed>(edit stock: Bag<K>, kit: Bag<K>, times: Int) -> Int? {
  stock.take_all(kit, times) catch e { return e.fit }
  none
}

fn verify_keys<K: Hashed>(name: Str, keys: [K]) {
  // The time limit goes by how long it takes to count the orders' and the stock's keys.
  var orders = List<Bag<K>>(), once = Bag<K>.new()
  allowed = time_allowed(() => {
    orders = List.filled_by(large_size / 10, n => Bag.of(keys[10 * n..10 * n + 20]))
    once = Bag.of(keys[..large_size])
  })

  twice = once.sum(once)
  first_ten = Bag.of(keys[..10])
  ends = first_ten.sum(Bag.of(keys[large_size - 10..large_size]))
  verify_filling("taking orders of {name}", allowed, twice, ends, orders.size, (stock, n) => {
    fit = shortage(edit stock, orders[n], 1)
    verify_that(fit == if n == orders.size - 1 { 0 } else { none }, "only the last order fails")
  })

  beyond = Bag.of(keys[large_size..])
  verify_filling("shipping {name}", allowed, twice, first_ten, orders.size, (stock, n) => {
    owed = stock.ship(orders[n]).owed
    verify_that(if n == orders.size - 1 { owed == beyond } else { owed.is_empty() }, "what's owed")
  })

  most = Int.max_value()
  verify_filling("too many {name}", allowed, twice, twice, orders.size / 4, (stock, n) => {
    kit = orders[n]
    verify_that(stock.how_many_fit(kit) == :up_to(2), "how many fit")
    short = stock.shortfall(kit, most) catch _ { panic("each count is just below the largest") }
    verify_that(short.total() == 20 * i128(most - 2), "what's short")
    verify_that(shortage(edit stock, kit, most) == 2, "a shortage")
  })

  // If the stock shrank partway through an order as large as itself, these would take minutes.
  one_too_far = Bag.of(keys[1..large_size + 1])
  nearly_all = Bag.of(keys[10..large_size])
  after_take = timed("taking a huge order of {name}", allowed, () => copy once, 1, (stock, _) => {
    verify_that(shortage(edit stock, one_too_far, 1) == 0, "a huge order that's short")
    verify_that(stock.size() == large_size and stock.total() == large_size, "a failed take")
    verify_that(shortage(edit stock, nearly_all, 1) is none, "a huge order")
  })

  after_ship = timed("shipping a huge order of {name}", allowed, () => copy once, 1, (stock, _) => {
    verify_that(stock.ship(nearly_all).owed.is_empty(), "a huge order")
  })

  verify_that(after_take == first_ten and after_ship == first_ten, "what a huge order leaves")
}

pub fn verify() {
  texts = List.filled_by(large_size + 10, n => "{n}")
  verify_keys("numbers", List.filled_by(large_size + 10, n => n))
  verify_keys("texts", texts)
  verify_keys("borrowed texts", texts.map(text => text[..]))
}
