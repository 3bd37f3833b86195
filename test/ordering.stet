// Times filling orders from a large stock. It tries each way of storing a key, and each kind of
// place that the stock can be kept in.
import hashbag { Bag, Hashed }

const large_size = 1_000_000

type Place = variable | field | list | map

type Depot<K: Hashed> { stock: Bag<K> }

// Runs each step on a stock that's kept in this place. Returns what's left, or none if time ran
// out.
fn kept_in<K: Hashed>(
  place: Place,
  take first: Bag<K>,
  steps: Size,
  allowed: Duration,
  step: fn(edit Bag<K>, Size),
) -> Bag<K>? {
  match place {
    :variable => {
      var stock = first
      if not is_quick(steps, allowed, n => step(edit stock, n)) { return none }
      stock
    }
    :field => {
      var depot = Depot { stock: first }
      if not is_quick(steps, allowed, n => step(edit depot.stock, n)) { return none }
      depot.stock
    }
    :list => {
      var shelves: List<Bag<K>> = [Bag.new(), first]
      if not is_quick(steps, allowed, n => step(edit shelves[1], n)) { return none }
      shelves.remove(1)
    }
    :map => {
      var sites = Map<Text, Bag<K>>()
      sites["north"] = first
      is_done = is_quick(steps, allowed, n => {
        edit site = sites.get("north") else panic("it was put there")
        step(edit site, n)
      })

      if not is_done { return none }
      sites.swap_remove("north") else panic("it was put there")
    }
  }
}

fn is_quick(steps: Size, allowed: Duration, step: fn(Size)) -> Bool {
  start = Clock.monotonic()
  for n in 0..steps {
    step(n)
    if Clock.monotonic() - start > allowed { return false }
  }

  true
}

// A busy machine can stall one run, so a slow one is tried twice more.
fn verify_run<K: Hashed>(
  what: Str,
  first: Bag<K>,
  last: Bag<K>,
  steps: Size,
  allowed: Duration,
  step: fn(edit Bag<K>, Size),
) {
  for place in Place.all {
    var stock: Bag<K>? = none
    for _ in 0..3 {
      if stock is none { stock = kept_in(place, copy first, steps, allowed, step) }
    }

    if (stock else panic("slow: {what}, in a {place.name}")) != last {
      panic("wrong: {what}, in a {place.name}")
    }
  }
}

// If the stock shrank partway through an order as large as itself, this would take minutes.
fn verify_huge_order<K: Hashed>(
  name: Str,
  first: Bag<K>,
  last: Bag<K>,
  allowed: Duration,
  fill: fn(edit Bag<K>),
) {
  for _ in 0..3 {
    rest = kept_in(:variable, copy first, 1, allowed, (stock, _) => fill(edit stock)) else continue
    return verify_that(rest == last, "what a huge order of {name} leaves")
  }

  panic("slow: a huge order of {name}")
}

fn verify_that(holds: Bool, what: Str) {
  if not holds { panic("wrong: {what}") }
}

// Returns how many fit, if the take failed.
fn shortage<K: Hashed>(edit stock: Bag<K>, kit: Bag<K>, times: Int) -> Int? {
  stock.take_all(kit, times) catch e { return e.fit }
  none
}

fn verify_keys<K: Hashed>(name: Str, keys: [K]) {
  // The time limit goes by how long it takes to count the orders' two million keys, which uses none
  // of the code that fills them. So it suits a slow machine, and a build that isn't optimized.
  start = Clock.monotonic()
  orders = List.filled_by(large_size / 10, n => Bag.of(keys[10 * n..10 * n + 20]))
  once = Bag.of(keys[..large_size])
  allowed = (Clock.monotonic() - start) * 10

  twice = once.sum(once)
  first_ten = Bag.of(keys[..10])
  ends = first_ten.sum(Bag.of(keys[large_size - 10..large_size]))
  verify_run("taking orders of {name}", twice, ends, orders.size, allowed, (stock, n) => {
    fit = shortage(edit stock, orders[n], 1)
    verify_that(fit == if n == orders.size - 1 { 0 } else { none }, "only the last order fails")
  })

  beyond = Bag.of(keys[large_size..])
  verify_run("shipping orders of {name}", twice, first_ten, orders.size, allowed, (stock, n) => {
    owed = stock.ship(orders[n]).owed
    verify_that(if n == orders.size - 1 { owed == beyond } else { owed.is_empty() }, "what's owed")
  })

  most = Int.max_value()
  verify_run("asking for too many {name}", twice, twice, orders.size / 4, allowed, (stock, n) => {
    kit = orders[n]
    verify_that(stock.how_many_fit(kit) == :up_to(2), "how many fit")
    short = stock.shortfall(kit, most) catch _ { panic("each count is just below the largest") }
    verify_that(short.total() == 20 * i128(most - 2), "what's short")
    verify_that(shortage(edit stock, kit, most) == 2, "a shortage")
  })

  one_too_far = Bag.of(keys[1..large_size + 1])
  nearly_all = Bag.of(keys[10..large_size])
  verify_huge_order(name, once, first_ten, allowed, stock => {
    verify_that(shortage(edit stock, one_too_far, 1) == 0, "a huge order that's short")
    verify_that(stock.size() == large_size and stock.total() == large_size, "a failed take")
    verify_that(shortage(edit stock, nearly_all, 1) is none, "a huge order")
  })

  verify_huge_order(name, once, first_ten, allowed, stock => {
    verify_that(stock.ship(nearly_all).owed.is_empty(), "a huge order")
  })
}

pub fn verify() {
  texts = List.filled_by(large_size + 10, n => "{n}")
  verify_keys("numbers", List.filled_by(large_size + 10, n => n))
  verify_keys("texts", texts)
  verify_keys("borrowed texts", texts.map(text => text[..]))
}
