// Times each operation beside the plain way to do it, with a Map from keys to counts.
//
// It takes the number of keys in each bag. The two bags share half of their keys.
import hashbag { Bag, Hashed }
import random
import extra/timing

fn counted<K: Key + Copy + Owned>(keys: [K]) -> Map<K, Int> {
  var counts = Map<K, Int>()
  for key in keys { counts.increment(key) }
  counts
}

fn plain_sum<K: Key + Copy + Owned>(left: Map<K, Int>, right: Map<K, Int>) -> Map<K, Int> {
  var sum = copy left
  for key, count in right { sum.get_or_insert(key, 0) += count }
  sum
}

fn plain_union<K: Key + Copy + Owned>(left: Map<K, Int>, right: Map<K, Int>) -> Map<K, Int> {
  var union = copy left
  for key, count in right {
    edit own = union.get_or_insert(key, 0)
    own = max(own, count)
  }

  union
}

fn plain_intersection<K: Key + Copy + Owned>(left: Map<K, Int>, right: Map<K, Int>) -> Map<K, Int> {
  var shared = Map<K, Int>()
  for key, count in left {
    if right.get(key) is some(other) { shared[key] = min(count, other) }
  }

  shared
}

fn plain_difference<K: Key + Copy + Owned>(left: Map<K, Int>, right: Map<K, Int>) -> Map<K, Int> {
  var rest = Map<K, Int>()
  for key, count in left {
    other = right.get(key) else 0
    if count > other { rest[key] = count - other }
  }

  rest
}

fn plain_contains<K: Key>(whole: Map<K, Int>, part: Map<K, Int>) -> Bool {
  part.all((key, count) => whole.get(key) is some(held) and held >= count)
}

// The same keys, as a bag and as a Map.
data Sample<K: Hashed + Key> { keys: List<K>, bag: Bag<K>, map: Map<K, Int> }

fn sample<K: Hashed + Key + Owned>(keys: [K]) -> Sample<K> {
  Sample { keys, bag: Bag.of(keys), map: counted(keys) }
}

// Prints one row. Both ways are given `left`, so that the compiler can't work them out in advance.
fn compare<K: Hashed + Key, E>(
  name: Str,
  left: timing.Inputs<Sample<K>>,
  with_bag: fn(Sample<K>) -> Int fails E,
  with_map: fn(Sample<K>) -> Int,
) fails E {
  report = timing.run(timing.Options { time_per_case: 200ms, rounds: 9 }, (edit bench) => {
    bench.time("bag", left, with_bag)
    bench.time("map", left, with_map)
  })

  times = report.cases.map(case => (case.median() / 1e6).to_fixed(3).pad_start(10))
  Console.print(name.pad_end(16) + times.join(""))
}

fn compare_all<K: Hashed + Key + Owned>(title: Str, size: Size, key_for: fn(Int) -> K) {
  left = timing.inputs([sample(List.filled_by(size, key_for))])
  var shuffled = List.filled_by(size, n => key_for(size / 2 + n)), rng = random.new(1)
  rng.shuffle(edit shuffled)
  right = sample(shuffled)
  few = sample(shuffled.first_items(size / 1000))
  half = sample(List.filled_by(size / 2, n => key_for(n * 7919 % size)))

  Console.print(title.pad_end(16) + "    Bag ms    Map ms")
  compare("build", left, a => Bag.of(a.keys).size(), a => counted(a.keys).size)
  compare(
    "look up",
    left,
    a => right.keys.count(key => a.bag.has(key)),
    a => right.keys.count(key => a.map.has(key)),
  )
  compare("sum", left, a => a.bag.sum(right.bag).size(), a => plain_sum(a.map, right.map).size)
  compare(
    "union",
    left,
    a => a.bag.union(right.bag).size(),
    a => plain_union(a.map, right.map).size,
  )
  compare(
    "intersection",
    left,
    a => a.bag.intersection(right.bag).size(),
    a => plain_intersection(a.map, right.map).size,
  )
  compare(
    "  with 1/1000",
    left,
    a => a.bag.intersection(few.bag).size(),
    a => plain_intersection(few.map, a.map).size,
  )
  compare(
    "difference",
    left,
    a => a.bag.difference(right.bag).size(),
    a => plain_difference(a.map, right.map).size,
  )
  compare(
    "contains half",
    left,
    a => Int(a.bag.contains(half.bag)),
    a => Int(plain_contains(a.map, half.map)),
  )
}

fn key_count() -> Size? {
  [arg] = Env.args() else return none
  Size.of(try arg.to_int())
}

fn main() -> u8 {
  size = key_count() else {
    Log.line("usage: bench KEYS")
    return 2
  }

  compare_all("Int keys", size, n => n)
  compare_all<Text>("Text keys", size, n => "word{n}")
  0
}
