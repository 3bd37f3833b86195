// Times moving orders between two large stocks. It tries each way of storing a key, and each kind
// of place that the stocks can be kept in.
import hashbag { Bag, Hashed, Overflow, Shortage }
import ./places { Depot, Place }
import ./timer { time_allowed, verify_that }

const large_size = 1_000_000

type Outcome = moved | short(Int) | overflowed

fn outcome_of<K: Hashed>(edit store: Bag<K>, edit van: Bag<K>, kit: Bag<K>, times: Int) -> Outcome {
  from kit

  store.move_to(edit van, kit, times) catch e {
    return match e {
      Shortage(shortage) => :short(shortage.fit)
      Overflow(_) => :overflowed
    }
  }

  :moved
}

fn bag_with<K: Hashed>(keys: [K], count: Int) -> Bag<K> {
  var bag = Bag<K>.new()
  for key in keys { bag.add(key, count) }
  bag
}

fn verify_keys<K: Hashed>(name: Str, keys: [K]) {
  // The time limit goes by how long it takes to count the orders' and the stocks' keys.
  var orders = List<Bag<K>>(), low = Bag<K>.new(), high = Bag<K>.new()
  allowed = time_allowed(() => {
    orders = List.filled_by(large_size / 10, n => Bag.of(keys[10 * n..10 * n + 20]))
    low = Bag.of(keys[..large_size])
    high = Bag.of(keys[large_size / 2..])
  })

  twice = low.sum(low)
  ends = Bag.of(keys[..10]).sum(low.intersection(Bag.of(keys[large_size - 10..])))
  filled = twice.difference(ends).sum(high)
  full = Depot { store: twice, van: high }
  for place in Place.all {
    what = "orders of {name}"
    last = place.timed_depot(what, allowed, full, orders.size, (store, van, n) => {
      expected = if n == orders.size - 1 { Outcome.short(0) } else { :moved }
      verify_that(outcome_of(edit store, edit van, orders[n], 1) == expected, what)
    })

    verify_that(last.store == ends and last.van == filled, what)
    verify_that(last.van.size() == 1_500_000 and last.van.total() == 2_999_980, what)
  }

  // In turn, a kit is moved, is short of a key, and has one that the van has no room for.
  times = 1_000_000_000_000
  var crowded = Depot { store: bag_with(keys[..large_size], times), van: high }
  crowded.van.add(keys[0], Int.max_value() - times + 1)
  var kits = List.filled_by(30_000, n => Bag.of(keys[30 * n + 1..30 * n + 6]))
  for n in 0..kits.size by 3 {
    kits[n + 1].add(keys[large_size])
    kits[n + 2].add(keys[0])
  }

  turns = [Outcome.moved, :short(0), :overflowed]
  for place in Place.all {
    what = "many kits of {name}"
    last = place.timed_depot(what, allowed, crowded, kits.size, (store, van, n) => {
      verify_that(outcome_of(edit store, edit van, kits[n], times) == turns[n % 3], what)
    })

    verify_that(last.store.size() == large_size - 50_000, what)
    verify_that(last.store.total() == crowded.store.total() - 50_000 * times, what)
    verify_that(last.van.total() == crowded.van.total() + 50_000 * times, what)
  }

  // If keys came one at a time in order of hash, they'd pile up as the van grew.
  what = "a huge order of {name}"
  first = Depot { store: twice, van: ends }
  last = Place.field.timed_depot(what, allowed, first, 1, (store, van, _) => {
    verify_that(outcome_of(edit store, edit van, low, 2) == :moved, what)
  })

  verify_that(last.store.is_empty() and last.van == twice.sum(ends), what)
}

pub fn verify() {
  texts = List.filled_by(large_size * 3 / 2, n => "{n}")
  verify_keys("numbers", List.filled_by(texts.size, n => n))
  verify_keys("texts", texts)
  verify_keys("borrowed texts", texts.map(text => text[..]))
}
