// Checks that comparing a small bag with a far larger one, or filling it from that one, takes no
// longer as that one grows. A claim can rule out a sweep, but only the time shows any other loop.
import hashbag { Bag, Hashed }
import ./timer { time_allowed_to_add, time_of, timed, verify_that }

const large_size = 1_000_000

// Even this has over four times the keys of any small bag.
const modest_size = 1000

// Going through the large bag takes hundreds of times as long as probing it.
const allowed_ratio = 10

type Call =
  | small_and_large
  | large_and_small
  | small_less_large
  | large_contains_small
  | how_many_fit
  | shortfall
  | take_all
  | ship
  | move_to

// The larger bags have `shared` of this bag's keys, and have too few of `short` of them.
type Small<K: Hashed> { name: Text, bag: Bag<K>, shared: Size, short: Size }

// Whatever is taken out of the large bag is put back.
fn is_right<K: Hashed + Owned>(call: Call, small: Small<K>, edit large: Bag<K>) -> Bool {
  match call {
    :small_and_large => small.bag.intersection(large).size() == small.shared
    :large_and_small => large.intersection(small.bag).size() == small.shared
    :small_less_large => small.bag.difference(large).size() == small.short
    :large_contains_small => large.contains(small.bag) == (small.short == 0)
    :how_many_fit => (large.how_many_fit(small.bag) == :up_to(0)) == (small.short > 0)
    :shortfall => large.shortfall(small.bag, 1).size() == small.short
    :take_all => {
      large.take_all(small.bag) catch _ { return small.short > 0 }
      large.add_all(small.bag)
      small.short == 0
    }
    :ship => {
      shipment = large.ship(small.bag)
      large.add_all(shipment.shipped)
      shipment.shipped.size() == small.shared and shipment.owed.size() == small.short
    }
    :move_to => {
      var van = small.bag.sum(small.bag)
      van.move_to(edit large, small.bag, 2)
      large.move_to(edit van, small.bag, 2)
      large.move_to(edit van, small.bag, 2) catch _ { return van.size() == small.bag.size() }
      small.bag.is_empty()
    }
  }
}

fn repeat_call<K: Hashed + Owned>(call: Call, small: Small<K>, edit large: Bag<K>) {
  for _ in 0..100 {
    if not is_right(call, small, edit large) { panic("wrong: {call.name}, with {small.name}") }
  }
}

// These runs last a millisecond or so, and three tries are too few for that. So this compares each
// bag's quickest of ten.
fn verify_times<K: Hashed + Owned>(
  what: Str,
  smalls: [Small<K>],
  edit modest: Bag<K>,
  edit large: Bag<K>,
) {
  for small in smalls {
    for call in Call.all {
      var modest_time = 1h, large_time = 1h
      for _ in 0..10 {
        modest_time = min(modest_time, time_of(() => repeat_call(call, small, edit modest)))
        large_time = min(large_time, time_of(() => repeat_call(call, small, edit large)))
      }

      // A shorter time than this says more about the clock than about the call.
      if large_time > max(modest_time, 100us) * allowed_ratio {
        panic("slow: {call.name} goes through a far larger bag of {what}, with {small.name}")
      }
    }
  }
}

// 10,000 rounds of the four calls take under a second, and each gives the right keys.
fn verify_rounds<K: Hashed + Owned>(keys: Str, large: Bag<K>, key_for: fn(Int) -> K) {
  shared = Bag.of([key_for(1), key_for(2)])
  absent = Bag.of([key_for(-1)])
  small = Bag.of([key_for(1), key_for(2), key_for(-1)])
  timed("rounds with a large bag of {keys}", 1s, () => (), 10_000, (_, _) => {
    verify_that(small.intersection(large) == shared, "an intersection")
    verify_that(large.intersection(small) == shared, "an intersection")
    verify_that(small.difference(large) == absent and not large.contains(small), "what's absent")
  })
}

fn verify_keys<K: Hashed + Owned>(keys: Str, key_for: fn(Int) -> K) {
  // The larger bags have no key for a negative number, and each of the others just once.
  smalls = [
    ("no keys", List<Int>(), 0, 0),
    ("keys that are all there", [1, 2, 3], 3, 0),
    ("one key that's absent", [1, 2, -1], 2, 1),
    ("keys that are all absent", [-1, -2, -3], 0, 3),
    ("too many of one key", [1, 2, 2], 2, 1),
    ("more than a handful of keys", List.filled_by(200, n => n + 1), 200, 0),
  ].map(((name, ids, shared, short)) => Small {
    name,
    bag: Bag.of(ids.map(key_for)),
    shared,
    short,
  })

  var modest = Bag.of(List.filled_by(modest_size, key_for))
  var large = Bag.of(List.filled_by(large_size, key_for))
  verify_times(keys, smalls, edit modest, edit large)
  verify_rounds(keys, large, key_for)

  // A count that outgrows its cell gives a bag one more list that could be gone through.
  modest.add(key_for(0), 1 << 40)
  large.add(key_for(0), 1 << 40)
  verify_times("{keys} with a huge count", smalls, edit modest, edit large)
}

// Each round probes other parts of the large bag, which aren't in the cache.
fn verify_scattered_rounds() {
  var large = Bag<Int>.new()
  for key in 0..large_size { large.add(key, key % 5 + 1) }
  allowed = time_allowed_to_add(large_size, n => n)
  timed("rounds with other keys each time", allowed, () => (), 10_000, (_, key) => {
    few = Bag.of([key, key + 500_000, -1])
    verify_that(large.intersection(few).size() == 2, "an intersection")
    verify_that(few.intersection(large).size() == 2, "an intersection")
    verify_that(few.difference(large).size() == 1 and not large.contains(few), "what's absent")
  })
}

pub fn verify() {
  verify_scattered_rounds()
  verify_keys("numbers", n => n)
  verify_keys("short words", n => if n == -1 { "absent" } else { "w{n}" })
  verify_keys("long words", n => "too long for a slot: {n}")
  verify_keys("pairs", n => (n, -n))
}
