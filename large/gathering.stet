// Times gathering small bags into one, by `add_all`, `sum` and `union`. It tries each way of
// storing a key, and for `add_all`, each kind of place that the gathered bag can be kept in.
import hashbag { Bag, Hashed }
import ./places { Place }
import ./timer { time_allowed, time_allowed_to_add, timed, verify_that }

const large_size = 1_000_000

fn verify_adding<K: Hashed + Owned>(
  what: Str,
  allowed: Duration,
  first: Bag<K>,
  bags: [Bag<K>],
  should_overflow: fn(Size) -> Bool,
  is_right: fn(Bag<K>) -> Bool,
) {
  for place in Place.all {
    all = place.timed_stock(what, allowed, first, bags.size, (stock, n) => {
      verify_that(overflows(edit stock, bags[n]) == should_overflow(n), what)
    })

    verify_that(is_right(all), "{what}, in a {place.name}")
  }
}

fn overflows<K: Hashed + Owned>(edit all: Bag<K>, bag: Bag<K>) -> Bool {
  all.add_all(bag) catch _ { return true }
  false
}

// Adds each entry by itself, which sets the time limits.
fn add_entries<K: Hashed + Owned>(bags: [Bag<K>]) {
  var all = Bag<K>.new()
  for bag in bags {
    for (key, count) in bag.entries() { all.add(key, count) }
  }
}

fn bag_of<K: Hashed + Owned>(start: Int, size: Size, key_for: fn(Int) -> K) -> Bag<K> {
  Bag.of(List.filled_by(size, n => key_for(start + n)))
}

fn verify_add_all<K: Hashed + Owned>(keys: Str, key_for: fn(Int) -> K) {
  fives = List.filled_by(40_000, n => bag_of(5 * n, 5, key_for))
  allowed = time_allowed(() => add_entries(fives))
  verify_adding(
    "new {keys} into an empty bag",
    allowed,
    Bag.new(),
    fives,
    _ => false,
    all => { all.size() == 200_000 and all.total() == 200_000 },
  )

  // A sum of two halves has no room to spare, which might lead a call to grow it and then fail.
  var low = bag_of(1, large_size / 2, key_for)
  low.add(key_for(0), Int.max_value())
  large = low.sum(bag_of(large_size / 2 + 1, large_size / 2, key_for))
  too_much = bag_of(-10, 20, key_for)
  failing = List.filled(10_000, too_much)
  verify_adding("{keys} that overflow", allowed, large, failing, _ => true, all => all == large)

  mixed = List.filled_by(10_000, n => match n % 4 {
    0 => too_much
    1 => bag_of(n, 5, key_for)
    2 => bag_of(large_size + 2 * n, 5, key_for)
    else => Bag.new()
  })

  verify_adding(
    "a mix of {keys} into a large bag",
    allowed,
    large,
    mixed,
    n => n % 4 == 0,
    all => {
      all.size() == large.size() + 12_500 and all.total() == large.total() + 25_000
    },
  )
}

// Gathers the bags twice over, as README.md shows.
fn verify_unions_in_a_map() {
  what = "unions into a map's entry"
  tens = List.filled_by(100_000, n => bag_of(10 * n, 10, key => key))
  allowed = time_allowed(() => add_entries(tens))
  sites = timed(what, allowed, () => Map<Text, Bag<Int>>(), 2 * tens.size, (kept, n) => {
    edit site = kept.get_or_insert("north", Bag.new())
    site = site.union(tens[n % tens.size])
  })

  verify_that(sites["north"].size() == 1_000_000 and sites["north"].total() == 1_000_000, what)
}

// Gathers the next thousand small bags. The two large ones are variables here, since a bag that's
// passed with `edit` would have to outlast a failure of `sum`, and so would be copied.
fn gather_thousand<K: Hashed + Owned>(
  edit both: (Bag<K>, Bag<K>),
  first: Int,
  key_for: fn(Int) -> K,
) {
  var sum = replace(edit both.0, Bag.new()), union = replace(edit both.1, Bag.new())
  for n in first..first + 1000 {
    // Each small bag has eight new keys, and two of the last one's.
    few = bag_of(8 * n, 10, key_for)
    sum = sum.sum(few)
    union = union.union(few)
  }

  both = (sum, union)
}

// If each step swept or copied the large bag, this would take minutes.
fn verify_sums_and_unions<K: Hashed + Owned>(keys: Str, key_for: fn(Int) -> K) {
  what = "sums and unions of {keys}"
  allowed = time_allowed_to_add(2 * large_size, n => n)
  (sum, union) = timed(what, allowed, () => (Bag<K>.new(), Bag<K>.new()), 50, (both, n) => {
    gather_thousand(edit both, 1000 * n, key_for)
  })

  verify_that(sum.size() == 400_002 and sum.total() == 500_000, what)
  verify_that(union.size() == 400_002 and union.total() == 400_002, what)
}

fn verify_keys<K: Hashed + Owned>(keys: Str, key_for: fn(Int) -> K) {
  verify_add_all(keys, key_for)
  verify_sums_and_unions(keys, key_for)
}

pub fn verify() {
  verify_unions_in_a_map()
  verify_keys("numbers", n => n)
  verify_keys("texts", n => "{n}")
  verify_keys("pairs", n => (n, -n))
}
