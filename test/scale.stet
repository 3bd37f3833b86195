// Runs every operation on bags of a million keys, and checks the costs that small tests can't see.
import hashbag { Bag, Hashed }
import splitmix
import ./timings/gathering
import ./timings/listing
import ./timings/probing

const keys = 1_000_000

// The left bag has the first two thirds of the keys from 0 to 1.5 million, and the right the last.
fn left_count(key: Int) -> Int {
  if key < keys { key % 5 + 1 } else { 0 }
}

fn right_count(key: Int) -> Int {
  if key >= keys / 2 { key % 7 + 1 } else { 0 }
}

fn bag_by(count_of: fn(Int) -> Int) -> Bag<Int> {
  var bag = Bag<Int>.new()
  for key in 0..keys * 3 / 2 { bag.add(key, count_of(key)) }
  bag
}

fn verify(holds: Bool, what: Str) {
  if not holds {
    Log.line("wrong: {what}")
    panic("a check failed")
  }
}

fn verify_counts(bag: Bag<Int>, what: Str, rule: fn(Int, Int) -> Int) {
  var size = 0
  for key in 0..keys * 3 / 2 {
    count = rule(left_count(key), right_count(key))
    verify(bag.count(key) == count, what)
    size += Int(count > 0)
  }

  verify(bag.size() == size, what)
}

fn verify_arithmetic(left: Bag<Int>, right: Bag<Int>) {
  verify_counts(left.sum(right), "sum", (a, b) => a + b)
  verify_counts(left.union(right), "union", (a, b) => max(a, b))
  verify_counts(left.intersection(right), "intersection", (a, b) => min(a, b))
  verify_counts(left.difference(right), "difference", (a, b) => max(a - b, 0))
  verify(left.union(right).contains(right) and not left.contains(right), "contains")
  verify_counts(left, "the left bag afterward", (a, _) => a)
  verify_counts(right, "the right bag afterward", (_, b) => b)
}

// Probing takes a tiny part of `allowed`, and sweeping would take many times as long.
fn verify_probing(left: Bag<Int>, allowed: Duration) {
  start = Clock.monotonic()
  for key in 0..10_000 {
    few = Bag.of([key, key + 500_000, -1])
    verify(left.intersection(few).size() == 2 and few.intersection(left).size() == 2, "probing")
    verify(few.difference(left).size() == 1 and not left.contains(few), "probing")
    verify(Clock.monotonic() - start < allowed, "a far larger bag is swept")
  }
}

// If entries came in hash order, they'd pile up in the other bag, and this would take minutes.
fn verify_copying(left: Bag<Int>, right: Bag<Int>, allowed: Duration) {
  start = Clock.monotonic()
  var fresh = Bag<Int>.new(), filled = copy right
  for (key, count) in left.entries() {
    fresh.add(key, count)
    filled.add(key, count)
    verify(Clock.monotonic() - start < allowed, "adding one bag's entries to another is slow")
  }

  verify(fresh == left and filled == left.sum(right), "adding entries")
  for (key, count) in left.entries() { filled.remove(key, count) }
  verify(filled == right, "removing entries")
}

// If each step swept or copied the large bag, this would take minutes.
fn verify_gathering<K: Hashed + Owned>(allowed: Duration, key_for: fn(Int) -> K) {
  start = Clock.monotonic()
  var sum = Bag<K>.new(), union = Bag<K>.new()
  for step in 0..50_000 {
    // Each small bag has eight new keys, and two of the last one's.
    few = Bag.of(List.filled_by(10, n => key_for(8 * step + n)))
    sum = sum.sum(few)
    union = union.union(few)
    verify(Clock.monotonic() - start < allowed, "gathering small bags is slow")
  }

  verify(sum.size() == 400_002 and sum.total() == 500_000, "a sum of small bags")
  verify(union.size() == 400_002 and union.total() == 400_002, "a union of small bags")
}

// A program that splits its ids among 16 workers gives each bag the ids from one range of its own
// hash. If the bag ordered them by that hash too, they'd pile up, and this would take minutes.
fn verify_sharding(allowed: Duration) {
  start = Clock.monotonic()
  var shard = Bag<Int>.new(), id = 0
  while shard.size() < keys {
    if splitmix.mix(u64(id)) >> 60 == 3 {
      shard.add(id)
      verify(Clock.monotonic() - start < allowed, "counting one shard of the ids is slow")
    }

    id += 1
  }
}

// The words have from 1 to 22 bytes, and the lower numbers come up in many documents.
fn document(number: Int) -> List<Text> {
  List.filled_by(2000, at => {
    word = (number * 2000 + at) * 7919 % (at * 100 + 1)
    "{word}".pad_end(word % 23, 'x')
  })
}

fn verify_words(bag: Bag<Text>, plain: Map<Text, Int>, what: Str) {
  verify(bag.size() == plain.count((_, count) => count > 0), what)
  verify(bag.total() == plain.values().sum(), what)
  for word, count in plain { verify(bag.count(word) == count, what) }
  for (word, count) in bag.entries() { verify(plain.get(word) == count, what) }
}

// Gathers many small bags into large ones, and then combines those, beside Maps of the same counts.
fn verify_word_bags() {
  var sum = Bag<Text>.new(), union = Bag<Text>.new()
  var plain_sum = Map<Text, Int>(), plain_union = Map<Text, Int>()
  for number in 0..200 {
    words = document(number)
    bag = Bag.of(words)
    sum = sum.sum(bag)
    union = union.union(bag)

    var plain = Map<Text, Int>()
    for word in words { plain.increment(word) }
    for word, count in plain {
      plain_sum.get_or_insert(word, 0) += count
      edit most = plain_union.get_or_insert(word, 0)
      most = max(most, count)
    }
  }

  verify(plain_sum.size > 100_000, "too few words to test a large bag")
  verify_words(sum, plain_sum, "a sum of word bags")
  verify_words(union, plain_union, "a union of word bags")
  verify_words(sum.intersection(union), plain_union, "an intersection of word bags")
  for word, count in plain_union { plain_sum.get_or_insert(word, 0) -= count }
  verify_words(sum.difference(union), plain_sum, "a difference of word bags")
}

fn main() {
  start = Clock.monotonic()
  left = bag_by(left_count)
  right = bag_by(right_count)

  // The time limits go by how long that took, so that they suit a slow or busy machine.
  allowed = (Clock.monotonic() - start) * 20
  verify_arithmetic(left, right)
  verify_probing(left, allowed)
  probing.verify()
  verify_copying(left, right, allowed)
  verify_gathering(allowed, n => n)
  verify_gathering(allowed, n => "{n}")
  verify_gathering(allowed, n => (n, -n))
  gathering.verify()
  listing.verify()
  verify_sharding(allowed)
  verify_word_bags()
}
