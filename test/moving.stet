// Times moving orders between two large stocks. It tries each way of storing a key, and each kind
// of place that the stocks can be kept in. It also runs long_keys.stet and listing.stet, since each
// program here is proved by itself, which takes a minute or two.
import hashbag { Bag, Hashed, Overflow, Shortage }
import ./timings/listing
import ./timings/long_keys

const large_size = 1_000_000

type Place = variables | fields | list | map

type Depot<K: Hashed> { store: Bag<K>, van: Bag<K> }

type Outcome = moved | short(Int) | overflowed

// Makes each move in turn, and returns how each ended, or none if time ran out.
fn move_each(
  moves: Size,
  allowed: Duration,
  move: fn(Size) fails Shortage | Overflow,
) -> List<Outcome>? {
  start = Clock.monotonic()
  var outcomes = List<Outcome>()
  for n in 0..moves {
    var outcome = Outcome.moved
    move(n) catch e {
      outcome = match e {
        Shortage(shortage) => :short(shortage.fit)
        Overflow(_) => :overflowed
      }
    }

    outcomes.push(outcome)
    if Clock.monotonic() - start > allowed { return none }
  }

  outcomes
}

// Keeps the stocks in this place while the kits are moved from the store to the van.
fn moved_in<K: Hashed>(
  place: Place,
  take depot: Depot<K>,
  kits: [Bag<K>],
  times: Int,
  allowed: Duration,
) -> (Depot<K>, List<Outcome>)? {
  match place {
    :variables => {
      var store = take depot.store, van = take depot.van
      outcomes = try move_each(kits.size, allowed, n => store.move_to(edit van, kits[n], times))
      (Depot { store, van }, outcomes)
    }
    :fields => {
      outcomes =
        try move_each(kits.size, allowed, n => depot.store.move_to(edit depot.van, kits[n], times))
      (depot, outcomes)
    }
    :list => {
      var shelves: List<Bag<K>> = [take depot.van, take depot.store]
      outcomes = try move_each(kits.size, allowed, n => {
        shelves.edit_two(1, 0, (store, van) => store.move_to(edit van, kits[n], times))
      })

      (Depot { store: shelves.remove(1), van: shelves.remove(0) }, outcomes)
    }
    :map => {
      var sites = Map<Text, Bag<K>>()
      sites["store"] = take depot.store
      sites["van"] = take depot.van
      outcomes = try move_each(kits.size, allowed, n => {
        sites.edit_two("store", "van", (store, van) => store.move_to(edit van, kits[n], times))
      })

      store = sites.swap_remove("store") else panic("it was put there")
      van = sites.swap_remove("van") else panic("it was put there")
      (Depot { store, van }, outcomes)
    }
  }
}

// A busy machine can stall one run, so a slow one is tried twice more.
fn verify_run<K: Hashed>(
  what: Str,
  places: [Place],
  first: Depot<K>,
  kits: [Bag<K>],
  times: Int,
  allowed: Duration,
  is_right: fn(Depot<K>, [Outcome]) -> Bool,
) {
  for place in places {
    var ending: (Depot<K>, List<Outcome>)? = none
    for _ in 0..3 {
      if ending is none { ending = moved_in(place, copy first, kits, times, allowed) }
    }

    (last, outcomes) = ending else panic("slow: {what}, in {place.name}")
    if not is_right(last, outcomes) { panic("wrong: {what}, in {place.name}") }
  }
}

fn bag_with<K: Hashed>(keys: [K], count: Int) -> Bag<K> {
  var bag = Bag<K>.new()
  for key in keys { bag.add(key, count) }
  bag
}

fn verify_keys<K: Hashed>(name: Str, keys: [K]) {
  // The time limit goes by how long it takes to count the orders' and the stocks' keys, which uses
  // none of the code that moves them. So it suits a slow machine, and a build that isn't optimized.
  start = Clock.monotonic()
  orders = List.filled_by(large_size / 10, n => Bag.of(keys[10 * n..10 * n + 20]))
  low = Bag.of(keys[..large_size])
  high = Bag.of(keys[large_size / 2..])
  allowed = (Clock.monotonic() - start) * 10

  twice = low.sum(low)

  // Each program here has to call `intersection`, or its lemmas get no type of key to be proved
  // for.
  ends = Bag.of(keys[..10]).sum(low.intersection(Bag.of(keys[large_size - 10..])))
  filled = twice.difference(ends).sum(high)
  verify_run(
    "orders of {name}",
    Place.all,
    Depot { store: twice, van: high },
    orders,
    1,
    allowed,
    (last, outcomes) => {
      outcomes == List.filled(orders.size - 1, Outcome.moved) + [Outcome.short(0)]
        and last.store == ends
        and last.van == filled
        and last.van.size() == 1_500_000
        and last.van.total() == 2_999_980
    },
  )

  // In turn, a kit is moved, is short of a key, and has one that the van has no room for.
  times = 1_000_000_000_000
  var crowded = Depot { store: bag_with(keys[..large_size], times), van: high }
  crowded.van.add(keys[0], Int.max_value() - times + 1)
  var kits = List.filled_by(30_000, n => Bag.of(keys[30 * n + 1..30 * n + 6]))
  for n in 0..kits.size by 3 {
    kits[n + 1].add(keys[large_size])
    kits[n + 2].add(keys[0])
  }

  turns = [Outcome.moved, :short(0), :overflowed]
  verify_run("many kits of {name}", Place.all, crowded, kits, times, allowed, (last, outcomes) => {
    outcomes == List.filled_by(kits.size, n => turns[n % 3])
      and last.store.size() == large_size - 50_000
      and last.store.total() == crowded.store.total() - 50_000 * times
      and last.van.total() == crowded.van.total() + 50_000 * times
  })

  // If keys came one at a time in order of hash, they'd pile up as the van grew.
  all = twice.sum(ends)
  verify_run(
    "a huge order of {name}",
    [:fields],
    Depot { store: twice, van: ends },
    [low],
    2,
    allowed,
    (last, outcomes) => {
      outcomes == [Outcome.moved] and last.store.is_empty() and last.van == all
    },
  )
}

fn main() {
  texts = List.filled_by(large_size * 3 / 2, n => "{n}")
  verify_keys("numbers", List.filled_by(texts.size, n => n))
  verify_keys("texts", texts)
  verify_keys("borrowed texts", texts.map(text => text[..]))
  long_keys.verify()
  listing.verify()
}
