// Times gathering entries that were picked by where their bags list them.
import hashbag { Bag, Hashed }

// Bag i has the keys from `size * i` up to `size * (i + 1)`.
fn numbered<K: Hashed + Owned>(bags: Size, size: Size, key_for: fn(Int) -> K) -> List<Bag<K>> {
  List.filled_by(bags, i => Bag.of(List.filled_by(size, n => key_for(size * i + n))))
}

fn listed<K: Hashed + Owned>(bag: Bag<K>) -> List<K> { bag.entries().map(((key, _)) => key) }

// The time limit goes by how long it takes to add as many keys in order of their numbers. So it
// suits a slow machine, and a build that isn't optimized.
fn time_allowed<K: Hashed + Owned>(size: Size, key_for: fn(Int) -> K) -> Duration {
  start = Clock.monotonic()
  var all = Bag<K>.new()
  for n in 0..size { all.add(key_for(n)) }
  (Clock.monotonic() - start) * 10
}

// Returns whether every step was taken in time.
fn is_quick<E>(steps: Size, allowed: Duration, step: fn(Size) fails E) -> Bool fails E {
  start = Clock.monotonic()
  for n in 0..steps {
    step(n)
    if n % 100 == 0 and Clock.monotonic() - start > allowed { return false }
  }

  true
}

// A busy machine can stall one run, so a slow one is tried twice more.
fn gathered<K: Hashed + Owned>(what: Str, keys: [K], key_for: fn(Int) -> K) -> Bag<K> {
  allowed = time_allowed(keys.size, key_for)
  for _ in 0..3 {
    var all = Bag<K>.new()
    if is_quick(keys.size, allowed, n => all.add(keys[n])) { return all }
  }

  panic("slow: {what}")
}

fn verify_gathering<K: Hashed + Owned>(what: Str, size: Size, keys: [K], key_for: fn(Int) -> K) {
  all = gathered(what, keys, key_for)
  if all.size() != size or all.total() != size { panic("wrong: {what}") }
}

fn verify_moving_halves() {
  halves = numbered(100_000, 10, n => n).map(order => Bag.of(listed(order)[..5]))
  full = Bag.of(List.filled_by(1_000_000, n => n))
  allowed = time_allowed(1_000_000, n => n)
  for _ in 0..3 {
    var store = copy full, van = Bag<Int>.new()
    if not is_quick(halves.size, allowed, n => store.move_to(edit van, halves[n])) { continue }
    are_halves = [store, van].all(bag => bag.size() == 500_000 and bag.total() == 500_000)
    if not are_halves or store.sum(van) != full {
      panic("wrong: moving the first five entries of each order")
    }

    return
  }

  panic("slow: moving the first five entries of each order")
}

fn verify_small_bags<K: Hashed + Owned>(name: Str, key_for: fn(Int) -> K) {
  lists = numbered(400_000, 10, key_for).map(bag => listed(bag))
  verify_gathering("the first of ten {name}", 400_000, lists.map(list => list[0]), key_for)
  verify_gathering("the last of ten {name}", 400_000, lists.map(list => list[9]), key_for)
}

fn verify_shared_keys() {
  shared = Bag.of(List.filled_by(10, n => n - 10))
  lists = numbered(400_000, 10, n => n).map(bag => listed(bag.sum(shared)))
  what = "the first two entries of bags that share keys"
  all = gathered(what, lists.flat_map(list => copy list[..2]), n => n)
  if all.total() != 800_000 { panic("wrong: {what}") }

  own = lists.filter_map(list => list.first_where(key => key >= 0))
  verify_gathering("each bag's first key that isn't shared", 400_000, own, n => n)
}

fn verify_large_bags() {
  lists = numbered(10_000, 1000, n => n).map(bag => listed(bag))
  in_turn = List.filled_by(4_000_000, n => lists[n % 4000][n / 4000])
  verify_gathering("an entry from each bag in turn", 4_000_000, in_turn, n => n)
  verify_gathering("the first 20", 200_000, lists.flat_map(list => copy list[..20]), n => n)
  verify_gathering("the last 20", 200_000, lists.flat_map(list => copy list[980..]), n => n)
}

// Reading one entry mustn't go through the bag, or through the slots that have been emptied.
fn verify_emptying() {
  full = Bag.of(List.filled_by(400_000, n => n))
  allowed = time_allowed(1_000_000, n => n)
  for _ in 0..3 {
    var bag = copy full
    is_done = is_quick(full.size(), allowed, _ => {
      (key, _) = bag.entries().first() else panic("wrong: a bag listed nothing")
      bag.remove(key)
    })

    if not is_done { continue }
    if not bag.is_empty() { panic("wrong: removing the first entry again and again") }
    return
  }

  panic("slow: removing the first entry again and again")
}

pub fn verify() {
  verify_moving_halves()
  verify_small_bags("numbers", n => n)
  verify_small_bags<Text>("texts", n => "part-{n}")
  verify_small_bags("pairs", n => (n, n))
  verify_shared_keys()
  verify_large_bags()
  verify_emptying()
}
