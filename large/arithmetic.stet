// Checks the answers of every way of combining, on a million numbers and on over 100,000 words.
import hashbag { Bag }
import ./timer { verify_that }

const keys = 1_000_000

// The left bag has the first two thirds of the keys from 0 to 1.5 million, and the right the last.
fn left_count(key: Int) -> Int {
  if key < keys { key % 5 + 1 } else { 0 }
}

fn right_count(key: Int) -> Int {
  if key >= keys / 2 { key % 7 + 1 } else { 0 }
}

fn bag_by(count_of: fn(Int) -> Int) -> Bag<Int> {
  var bag = Bag<Int>.new()
  for key in 0..keys * 3 / 2 { bag.add(key, count_of(key)) }
  bag
}

fn verify_counts(bag: Bag<Int>, what: Str, rule: fn(Int, Int) -> Int) {
  var size = 0
  for key in 0..keys * 3 / 2 {
    count = rule(left_count(key), right_count(key))
    verify_that(bag.count(key) == count, what)
    size += Int(count > 0)
  }

  verify_that(bag.size() == size, what)
}

fn verify_numbers(left: Bag<Int>, right: Bag<Int>) {
  verify_counts(left.sum(right), "sum", (a, b) => a + b)
  verify_counts(left.union(right), "union", (a, b) => max(a, b))
  verify_counts(left.intersection(right), "intersection", (a, b) => min(a, b))
  verify_counts(left.difference(right), "difference", (a, b) => max(a - b, 0))
  verify_that(left.union(right).contains(right) and not left.contains(right), "contains")
  verify_counts(left, "the left bag afterward", (a, _) => a)
  verify_counts(right, "the right bag afterward", (_, b) => b)
}

// The words have from 1 to 22 bytes, and the lower numbers come up in many documents.
fn document(number: Int) -> List<Text> {
  List.filled_by(2000, at => {
    word = (number * 2000 + at) * 7919 % (at * 100 + 1)
    "{word}".pad_end(word % 23, 'x')
  })
}

fn verify_words(bag: Bag<Text>, plain: Map<Text, Int>, what: Str) {
  verify_that(bag.size() == plain.count((_, count) => count > 0), what)
  verify_that(bag.total() == plain.values().sum(), what)
  for word, count in plain { verify_that(bag.count(word) == count, what) }
  for (word, count) in bag.entries() { verify_that(plain.get(word) == count, what) }
}

// Gathers many small bags into large ones, and then combines those, beside Maps of the same counts.
fn verify_word_bags() {
  var sum = Bag<Text>.new(), union = Bag<Text>.new()
  var plain_sum = Map<Text, Int>(), plain_union = Map<Text, Int>()
  for number in 0..200 {
    words = document(number)
    bag = Bag.of(words)
    sum = sum.sum(bag)
    union = union.union(bag)

    var plain = Map<Text, Int>()
    for word in words { plain.increment(word) }
    for word, count in plain {
      plain_sum.get_or_insert(word, 0) += count
      edit most = plain_union.get_or_insert(word, 0)
      most = max(most, count)
    }
  }

  verify_that(plain_sum.size > 100_000, "too few words to test a large bag")
  verify_words(sum, plain_sum, "a sum of word bags")
  verify_words(union, plain_union, "a union of word bags")
  verify_words(sum.intersection(union), plain_union, "an intersection of word bags")
  for word, count in plain_union { plain_sum.get_or_insert(word, 0) -= count }
  verify_words(sum.difference(union), plain_sum, "a difference of word bags")
}

pub fn verify() {
  verify_numbers(bag_by(left_count), bag_by(right_count))
  verify_word_bags()
}
