// Times gathering small bags into one, for a caller who skips any bag that overflows. It tries each
// way of storing a key, and each kind of place that the gathered bag can be kept in.
import hashbag { Bag, Hashed, Overflow }

const large_size = 1_000_000

type Place = variable | field | list | map

type Depot<K: Hashed> { stock: Bag<K> }

// What's there at the end of a run, and how many bags overflowed.
type Gathered<K: Hashed> { all: Bag<K>, skipped: Int }

// Returns how many bags were skipped, or none if the time ran out.
fn add_each<K: Hashed>(bags: [Bag<K>], allowed: Duration, add: fn(Bag<K>) fails Overflow) -> Int? {
  start = Clock.monotonic()
  var skipped = 0
  for bag in bags {
    add(bag) catch _ { skipped += 1 }
    if Clock.monotonic() - start > allowed { return none }
  }

  skipped
}

fn gather<K: Hashed + Owned>(
  place: Place,
  take first: Bag<K>,
  bags: [Bag<K>],
  allowed: Duration,
) -> Gathered<K>? {
  match place {
    :variable => {
      var all = first
      skipped = try add_each(bags, allowed, bag => all.add_all(bag))
      Gathered { all, skipped }
    }
    :field => {
      var depot = Depot { stock: first }
      skipped = try add_each(bags, allowed, bag => depot.stock.add_all(bag))
      Gathered { all: depot.stock, skipped }
    }
    :list => {
      var shelves: List<Bag<K>> = [Bag.new(), first]
      skipped = try add_each(bags, allowed, bag => shelves[1].add_all(bag))
      Gathered { all: shelves.remove(1), skipped }
    }
    :map => {
      var sites = Map<Text, Bag<K>>()
      sites["north"] = first
      skipped = try add_each(bags, allowed, bag => {
        edit site = sites.get("north") else panic("it was put there")
        site.add_all(bag)
      })

      Gathered { all: sites.swap_remove("north") else panic("it was put there"), skipped }
    }
  }
}

// A busy machine can stall one run, so a slow one is tried twice more.
fn verify_run<K: Hashed + Owned>(
  what: Str,
  allowed: Duration,
  first: Bag<K>,
  bags: [Bag<K>],
  is_right: fn(Gathered<K>) -> Bool,
) {
  for place in Place.all {
    var gathered: Gathered<K>? = none
    for _ in 0..3 {
      if gathered is none { gathered = gather(place, copy first, bags, allowed) }
    }

    if not is_right(gathered else panic("slow: {what}, in a {place.name}")) {
      panic("wrong: {what}, in a {place.name}")
    }
  }
}

// The time limit goes by how long it takes to add each entry by itself, which uses none of the code
// that merges bags. So it suits a slow machine, and a build that isn't optimized.
fn time_allowed<K: Hashed + Owned>(bags: [Bag<K>]) -> Duration {
  start = Clock.monotonic()
  var all = Bag<K>.new()
  for bag in bags {
    for (key, count) in bag.entries() { all.add(key, count) }
  }

  (Clock.monotonic() - start) * 10
}

fn bag_of<K: Hashed + Owned>(start: Int, size: Size, key_for: fn(Int) -> K) -> Bag<K> {
  Bag.of(List.filled_by(size, n => key_for(start + n)))
}

fn verify_keys<K: Hashed + Owned>(keys: Str, key_for: fn(Int) -> K) {
  fives = List.filled_by(40_000, n => bag_of(5 * n, 5, key_for))
  allowed = time_allowed(fives)
  verify_run("new {keys} into an empty bag", allowed, Bag.new(), fives, end => {
    end.skipped == 0 and end.all.size() == 200_000 and end.all.total() == 200_000
  })

  // A sum of two halves has no room to spare, which might lead a call to grow it and then fail.
  var low = bag_of(1, large_size / 2, key_for)
  low.add(key_for(0), Int.max_value())
  large = low.sum(bag_of(large_size / 2 + 1, large_size / 2, key_for))
  too_much = bag_of(-10, 20, key_for)
  verify_run("{keys} that overflow", allowed, large, List.filled(10_000, too_much), end => {
    end.skipped == 10_000 and end.all == large
  })

  mixed = List.filled_by(10_000, n => match n % 4 {
    0 => too_much
    1 => bag_of(n, 5, key_for)
    2 => bag_of(large_size + 2 * n, 5, key_for)
    else => Bag.new()
  })

  verify_run("a mix of {keys} into a large bag", allowed, large, mixed, end => {
    end.skipped == 2500
      and end.all.size() == large.size() + 12_500
      and end.all.total() == large.total() + 25_000
  })
}

// Gathers the bags twice over, as README.md shows. Returns none if the time ran out.
fn unite_in_map(bags: [Bag<Int>], allowed: Duration) -> Bag<Int>? {
  var sites = Map<Text, Bag<Int>>()
  sites["north"] = Bag.new()
  start = Clock.monotonic()
  for _ in 0..2 {
    for bag in bags {
      edit site = sites.get_or_insert("north", Bag.new())
      site = site.union(bag)
      if Clock.monotonic() - start > allowed { return none }
    }
  }

  sites.swap_remove("north")
}

fn verify_uniting() {
  tens = List.filled_by(100_000, n => bag_of(10 * n, 10, key => key))
  allowed = time_allowed(tens)
  var north: Bag<Int>? = none
  for _ in 0..3 {
    if north is none { north = unite_in_map(tens, allowed) }
  }

  all = north else panic("slow: unions into a map's entry")
  if all.size() != 1_000_000 or all.total() != 1_000_000 {
    panic("wrong: unions into a map's entry")
  }
}

pub fn verify() {
  verify_uniting()
  verify_keys("numbers", n => n)
  verify_keys("texts", n => "{n}")
  verify_keys("pairs", n => (n, -n))
}
