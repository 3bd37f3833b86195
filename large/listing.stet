// Times gathering the entries that bags list: all of them, or those that come at some place.
import hashbag { Bag, Entries, Hashed }
import ./timer { time_allowed_to_add, timed, verify_that }

// Bag i has the keys from `size * i` up to `size * (i + 1)`.
fn numbered<K: Hashed + Owned>(bags: Size, size: Size, key_for: fn(Int) -> K) -> List<Bag<K>> {
  List.filled_by(bags, i => Bag.of(List.filled_by(size, n => key_for(size * i + n))))
}

fn listed<K: Hashed + Owned>(bag: Bag<K>) -> List<K> { bag.entries().map(((key, _)) => key) }

fn gathered<K: Hashed + Owned>(what: Str, keys: [K], key_for: fn(Int) -> K) -> Bag<K> {
  allowed = time_allowed_to_add(keys.size, key_for)
  timed(what, allowed, () => Bag<K>.new(), keys.size, (all, n) => all.add(keys[n]))
}

fn verify_gathering<K: Hashed + Owned>(what: Str, size: Size, keys: [K], key_for: fn(Int) -> K) {
  all = gathered(what, keys, key_for)
  verify_that(all.size() == size and all.total() == size, what)
}

fn verify_moving_halves() {
  what = "moving the first five entries of each order"
  halves = numbered(100_000, 10, n => n).map(order => Bag.of(listed(order)[..5]))
  full = Bag.of(List.filled_by(1_000_000, n => n))
  allowed = time_allowed_to_add(1_000_000, n => n)
  (store, van) = timed(what, allowed, () => (full, Bag<Int>.new()), halves.size, (stocks, n) => {
    stocks.0.move_to(edit stocks.1, halves[n])
  })

  are_halves = [store, van].all(bag => bag.size() == 500_000 and bag.total() == 500_000)
  verify_that(are_halves and store.sum(van) == full, what)
}

fn verify_small_bags<K: Hashed + Owned>(name: Str, key_for: fn(Int) -> K) {
  lists = numbered(400_000, 10, key_for).map(bag => listed(bag))
  verify_gathering("the first of ten {name}", 400_000, lists.map(list => list[0]), key_for)
  verify_gathering("the last of ten {name}", 400_000, lists.map(list => list[9]), key_for)
}

fn verify_shared_keys() {
  shared = Bag.of(List.filled_by(10, n => n - 10))
  lists = numbered(400_000, 10, n => n).map(bag => listed(bag.sum(shared)))
  what = "the first two entries of bags that share keys"
  all = gathered(what, lists.flat_map(list => copy list[..2]), n => n)
  verify_that(all.total() == 800_000, what)

  own = lists.filter_map(list => list.first_where(key => key >= 0))
  verify_gathering("each bag's first key that isn't shared", 400_000, own, n => n)
}

fn verify_large_bags() {
  lists = numbered(10_000, 1000, n => n).map(bag => listed(bag))
  in_turn = List.filled_by(4_000_000, n => lists[n % 4000][n / 4000])
  verify_gathering("an entry from each bag in turn", 4_000_000, in_turn, n => n)
  verify_gathering("the first 20", 200_000, lists.flat_map(list => copy list[..20]), n => n)
  verify_gathering("the last 20", 200_000, lists.flat_map(list => copy list[980..]), n => n)
}

// Reading one entry mustn't go through the bag, or through the slots that have been emptied.
fn verify_emptying() {
  what = "removing the first entry again and again"
  full = Bag.of(List.filled_by(400_000, n => n))
  allowed = time_allowed_to_add(1_000_000, n => n)
  rest = timed(what, allowed, () => copy full, full.size(), (bag, _) => {
    (key, _) = bag.entries().first() else panic("wrong: a bag listed nothing")
    bag.remove(key)
  })

  verify_that(rest.is_empty(), what)
}

fn counted(start: Int, end: Int, most: Int) -> Bag<Int> {
  var bag = Bag<Int>.new()
  for key in start..end { bag.add(key, key % most + 1) }
  bag
}

// One bag's entries, on their way into an empty bag and a large one.
type Copying { entries: Entries<Int>, fresh: Bag<Int>, filled: Bag<Int> }

fn Copying.new(source: Bag<Int>, take filled: Bag<Int>) -> Copying {
  Copying { entries: source.entries(), fresh: Bag.new(), filled }
}

// If entries came in hash order, they'd pile up in the other bag, and this would take minutes.
fn verify_whole_bag() {
  what = "adding one bag's entries to another"
  (left, right) = (counted(0, 1_000_000, 5), counted(500_000, 1_500_000, 7))
  allowed = time_allowed_to_add(2_000_000, n => n)
  var run = timed(what, allowed, () => Copying.new(left, right), left.size(), (copying, _) => {
    (key, count) = copying.entries.next() else panic("wrong: a bag listed too few")
    copying.fresh.add(key, count)
    copying.filled.add(key, count)
  })

  verify_that(run.entries.next() is none, what)
  verify_that(run.fresh == left and run.filled == left.sum(right), what)
  for (key, count) in left.entries() { run.filled.remove(key, count) }
  verify_that(run.filled == right, "removing one bag's entries from another")
}

pub fn verify() {
  verify_whole_bag()
  verify_moving_halves()
  verify_small_bags("numbers", n => n)
  verify_small_bags<Text>("texts", n => "part-{n}")
  verify_small_bags("pairs", n => (n, n))
  verify_shared_keys()
  verify_large_bags()
  verify_emptying()
}
