import ./tests/helpers/panics { panic_of }
import ./tests/helpers/tags { Spread, Tag }

test "a bag counts its keys" {
  var bag = Bag.of(["tea", "jam", "tea"])
  bag.add("jam", 5)
  expect bag.count("tea") == 2 and bag.count("jam") == 6 and bag.count("egg") == 0
  expect bag.size() == 2 and bag.has("tea") and not bag.has("egg")
}

test "adding none of a key doesn't store it" {
  var bag = Bag<Text>.new()
  bag.add("tea", 0)
  expect bag.is_empty() and not bag.has("tea")
}

test "removing stops at zero, and then the key is gone" {
  var bag = Bag.of(["tea", "tea", "tea"])
  expect bag.remove("tea") == 1 and bag.remove("jam") == 0
  expect bag.remove("tea", 9) == 2 and bag.is_empty()
}

test "a count of zero removes nothing, and a negative one panics even if the key is absent" {
  var bag = Bag.of([1])
  expect bag.remove(1, 0) == 0 and bag.count(1) == 1
  count = each(-1, Int.min_value())
  expect panic_of(() => {
    var other = copy bag
    other.remove(2, count)
  }) is not none
}

test "lists are keys, and so is the empty one" {
  lists: List<List<Int>> = [[], [0], [0, 0], [0, 1], [1, 0], []]
  var bag = Bag.of(lists)
  expect bag.size() == 5 and bag.total() == 6
  expect lists.map(list => bag.count(list)) == [2, 1, 1, 1, 1, 2]
  expect bag.remove([], 5) == 2 and bag.size() == 4 and bag.total() == 4
}

test "a count can reach the largest Int, and no further" {
  var bag = Bag.of([7])
  bag.add(7, Int.max_value() - 1)
  expect bag.add(7) fails Overflow {}
  expect bag.count(7) == Int.max_value()
  expect "{Overflow {}}" == "a count in the bag would be too large for an Int"
}

// The model of a bag is a plain list of counts, with one for each id.
const ids = 24

type Id = Int where 0 <= it < ids
type Few = Int where 0 <= it <= 3
type Step = add(Id, Few) | remove(Id, Few)

test "edits agree with a list of counts" (spread: Spread, steps: List<Step>) {
  var bag = Bag<Tag>.new(), model = [0; ids]
  for step in steps {
    match step {
      :add(id, count) => {
        bag.add(Tag { id, spread }, count)
        model[id] += count
      }
      :remove(id, count) => {
        before = model[id]
        model[id] = if count < before { before - count } else { 0 }
        expect bag.remove(Tag { id, spread }, count) == before - model[id]
      }
    }

    expect bag.stored.is_sound()
    expect bag.size() == model.count(count => count > 0)
    for id, count in model { expect bag.count(Tag { id, spread }) == count }
  }
}

test "a bag keeps its keys as it grows, wherever they land" {
  spread = each(Spread.all)
  bag = Bag.of(List.filled_by(300, n => Tag { id: n * 7 % 100, spread }))
  expect bag.size() == 100 and bag.stored.is_sound()
  for id in 0..110 {
    expect bag.count(Tag { id, spread }) == if id < 100 { 3 } else { 0 }
  }
}

test "a bag keeps its other keys as it shrinks, wherever they land" {
  spread = each(Spread.all)
  var bag = Bag.of(List.filled_by(100, id => Tag { id, spread }))
  for n in 0..97 {
    expect bag.remove(Tag { id: n * 7 % 97, spread }) == 1
    expect bag.stored.is_sound()
  }

  for id in 0..100 { expect bag.has(Tag { id, spread }) == (id >= 97) }
  expect bag.stored.slots.hashes.size < 50
}

test "entries gives each key once, with its count" {
  size = each(0, 1, 23, 24, 25, 50, 100, 200)
  spread = each(Spread.even, :at_front, :at_back)
  var bag = Bag<Tag>.new(), seen = List.filled(size, 0)
  for id in 0..size { bag.add(Tag { id, spread }, id + 1) }
  for (tag, count) in bag.entries() { seen[tag.id] += count }
  expect seen == List.filled_by(size, id => id + 1)
  expect bag.entries().count() == size and bag.total() == size * (size + 1) / 2
}

test "the first keys that entries gives come from all over the table" {
  bag = Bag.of(List.filled_by(4000, n => n))
  first = bag.entries().list()[..1000]
  for quarter in 0..4 {
    // An even share is 250, and keys come in blocks of up to 32.
    expect 186 <= first.count(((key, _)) => hash_of(key).hash >> 30 == quarter) <= 314
  }
}

test "a total can be larger than any count" {
  var bag = Bag<Text>.new()
  for key in ["tea", "jam", "egg"] { bag.add(key, Int.max_value()) }
  expect bag.total() == 3 * i128(Int.max_value())
}

// Makes the bag that a model stands for.
fn bag_from(model: [Int], spread: Spread, is_reversed: Bool = false) -> Bag<Tag> {
  var bag = Bag<Tag>.new()
  for n in 0..model.size {
    id = if is_reversed { model.size - 1 - n } else { n }
    bag.add(Tag { id, spread }, model[id])
  }

  bag
}

fn expect_counts(bag: Bag<Tag>, spread: Spread, model: [Int]) {
  expect bag.stored.is_sound()
  expect bag.size() == model.count(count => count > 0)
  expect List.filled_by(model.size, id => bag.count(Tag { id, spread })) == model
}

// The two bags get their keys in opposite orders, so keys that share a hash don't line up.
fn expect_arithmetic(spread: Spread, a: [Int], b: [Int]) {
  left = bag_from(a, spread)
  right = bag_from(b, spread, is_reversed: true)
  all = a.size
  expect_counts(left.sum(right), spread, List.filled_by(all, id => a[id] + b[id]))
  expect_counts(left.union(right), spread, List.filled_by(all, id => max(a[id], b[id])))
  expect_counts(left.intersection(right), spread, List.filled_by(all, id => min(a[id], b[id])))
  expect_counts(left.difference(right), spread, List.filled_by(all, id => max(a[id] - b[id], 0)))
  expect left.contains(right) == List.filled_by(all, id => a[id] >= b[id]).all(holds => holds)
  expect (left == right) == (a == b)
  expect_counts(left, spread, a)
  expect_counts(right, spread, b)
}

test "two bags combine as their counts do" (spread: Spread, pairs: List<(Few, Few)>) {
  expect_arithmetic(spread, pairs.map(pair => Int(pair.0)), pairs.map(pair => Int(pair.1)))
}

test "every pair of bags with three keys and counts up to two" {
  spread = each(Spread.all)
  a = each(0..27)
  for b in 0..27 {
    expect_arithmetic(spread, [a % 3, a / 3 % 3, a / 9], [b % 3, b / 3 % 3, b / 9])
  }
}

// With crowded keys, these spill past the slots that a new table starts with.
test "bags of very different sizes, and of similar ones" {
  spread = each(Spread.all)
  left_step = each(1, 2, 7, 41)
  right_step = each(1, 3, 5, 59)
  a = List.filled_by(160, id => if id % left_step == 0 { id % 4 + 1 } else { 0 })
  b = List.filled_by(160, id => if id % right_step == 0 { id % 5 + 1 } else { 0 })
  expect_arithmetic(spread, a, b)
}

test "a sum fails only if one key's count is too large" {
  spread = each(Spread.all)
  most = Int.max_value()
  left = bag_from([most, 0, most - 1], spread)
  expect_counts(left.sum(bag_from([0, most, 1], spread, true)), spread, [most, most, most])
  expect left.sum(bag_from([0, most, 2], spread, true)) fails Overflow {}
  expect_counts(left.union(left), spread, [most, 0, most - 1])
}

test "results can be combined and edited like any other bag" (
  spread: Spread,
  pairs: List<(Few, Few)>,
) {
  left = bag_from(pairs.map(pair => Int(pair.0)), spread)
  right = bag_from(pairs.map(pair => Int(pair.1)), spread)
  var apart = left.union(right).difference(left.intersection(right))
  var model = pairs.map(pair => (pair.0 - pair.1).abs())
  expect_counts(apart, spread, model)

  apart.add(Tag { id: model.size, spread }, 2)
  model.push(2)
  apart.remove(Tag { id: 0, spread }, 3)
  model[0] = 0
  expect_counts(apart, spread, model)
}

test "one missing item is enough to break containment" {
  spread = each(Spread.all)
  step = each(1, 33)
  short_of = each(0, 33, 99)
  var whole = bag_from(List.filled(100, 2), spread)
  part = bag_from(List.filled_by(100, id => if id % step == 0 { 2 } else { 0 }), spread, true)
  expect whole.contains(part) and whole.contains(Bag.new())
  whole.remove(Tag { id: short_of, spread })
  expect not whole.contains(part)
}

test "equal bags can have tables of different sizes" {
  bag = Bag.of(List.filled_by(50, n => n))
  doubled = bag.union(bag)
  expect doubled.stored.slots.hashes.size != bag.stored.slots.hashes.size
  expect doubled == bag and bag.sum(bag) != bag
}

// The sizes are on both sides of the point where probing takes over from sweeping.
test "a far smaller bag gives the same answers, on either side" (
  spread: Spread,
  few: [(Id, Few); 5],
  large_size: Id,
) {
  large = List.filled_by(ids, id => if id < large_size { 2 } else { 0 })
  var small = List.filled(ids, 0)
  for (id, count) in few { small[id] = count }
  expect_arithmetic(spread, small, large)
  expect_arithmetic(spread, large, small)
}

test "a bag lets go of the words that it no longer has" {
  words = List.filled_by(400, n => "word {n}")
  var bag = Bag.of(words)
  few = bag.intersection(bag).difference(Bag.of(words[10..]))
  expect few.stored.keys.list.size == 10 and few == Bag.of(words[..10])
  for word in words[10..] { bag.remove(word) }
  expect bag.stored.keys.list.size <= 20 and bag == few
}

test "the words that a bag no longer has aren't summed, united, shipped or owed" {
  var a = Bag.of(List.filled_by(1000, n => "{n}")), b = Bag<Text>.new()
  for n in 500..1500 { b.add("{n}", 2) }
  for n in 501..1500 by 3 { b.remove("{n}", 2) }
  expect b.size() == 667 and b.total() == 1334

  (sum, union) = (a.sum(b), a.union(b))
  expect sum.size() == 1334 and sum.total() == 2334
  expect union.size() == 1334 and union.total() == 2001

  Shipment { shipped, owed } = a.ship(b)
  expect shipped.size() == 333 and shipped.total() == 333
  expect owed.size() == 667 and owed.total() == 1001
  expect a.size() == 667 and a.total() == 667
  expect a.count("501") == 1 and not shipped.has("501") and not owed.has("501")
}

// The small bags' keys fall before, among and after the large one's, and some are in it already.
test "summing small bags into a large one, a bag at a time" {
  spread = each(Spread.all)
  var model = List.filled_by(200, id => id % 2), all = bag_from(model, spread)
  for first in 0..12 {
    few = List.filled_by(200, id => if id % 23 == first { 2 } else { 0 })
    before = all
    counts_before = model
    all = all.sum(bag_from(few, spread, is_reversed: true))
    for id, count in few { model[id] += count }
    expect_counts(all, spread, model)
    expect_counts(before, spread, counts_before)
  }
}

test "a sum with a far smaller bag that fails leaves the larger one as it was" {
  var large = Bag.of(List.filled_by(40, n => "{n}"))
  large.add("7", Int.max_value() - 1)
  expect large.sum(Bag.of(["3", "7", "new"])) fails Overflow {}
  expect large.size() == 40 and large.count("3") == 1 and large.stored.is_sound()
}

test "a delivery is added to a stock in place" {
  var stock = Bag<Text>.of(["nut"])
  stock.add("bolt", 40)
  delivery = Bag<Text>.of(["nut", "nut", "nut", "washer", "washer"])
  stock.add_all(delivery)
  expect stock.count("bolt") == 40 and stock.count("nut") == 4 and stock.count("washer") == 2
  expect stock.size() == 3 and stock.total() == 46
  expect delivery.count("nut") == 3 and delivery.count("washer") == 2 and delivery.total() == 5
}

test "adding an empty bag in place changes nothing" {
  keys = List.filled_by(each(0, 3, 200), n => "{n}")
  var bag = Bag.of(keys)
  bag.add_all(Bag.new())
  expect bag == Bag.of(keys) and bag.stored.is_sound()
}

test "an empty bag equals the one that's added to it, and they stay separate" {
  keys = List.filled_by(each(3, 200), n => "{n}")
  var all = Bag<Text>.new(), bag = Bag.of(keys)
  all.add_all(bag)
  expect all == bag
  all.remove("0")
  expect bag == Bag.of(keys)
  bag.remove(keys[keys.size - 1])
  expect all == Bag.of(keys[1..])
}

test "a bag that overflows isn't added at all, and can be once it fits" {
  var all = Bag.of(List.filled_by(1000, n => n + 1))
  all.add(0, Int.max_value())
  bag = Bag.of(List.filled_by(50, n => n) + List.filled_by(10, n => 2000 + n))
  before = copy all
  expect all.add_all(bag) fails Overflow {}
  expect all == before and all.size() == 1001
  for key in 1..50 { expect all.count(key) == 1 }
  for key in 2000..2010 { expect not all.has(key) }

  all.remove(0)
  all.add_all(bag)
  expect all.size() == 1011 and all.count(0) == Int.max_value()
  for key in 1..50 { expect all.count(key) == 2 }
}

// The sizes lead to plain loops, to sweeps, and to adding entries among a larger bag's.
test "adding in place fails only if one key's count is too large, wherever that key is" {
  spread = each(Spread.all)
  (size, step) = each((9, 1), (90, 1), (90, 15))
  crowded = each(0, size / 2, size - step)
  var model = List.filled(size, 1)
  model[crowded] = Int.max_value() - 2
  var all = bag_from(model, spread)

  // The last key is new.
  more = List.filled_by(size + 1, id => if id % step == 0 { 2 } else { 0 })
  bag = bag_from(more, spread, is_reversed: true)
  all.add_all(bag)
  model.push(0)
  for id, count in more { model[id] += count }
  expect_counts(all, spread, model)
  expect all.add_all(bag) fails Overflow {}
  expect_counts(all, spread, model)
  expect_counts(bag, spread, more)
}

test "a bag can be added to itself" {
  var bag = Bag<Text>.of(["tea", "jam", "tea"])
  bag.add_all(bag)
  expect bag.count("tea") == 4 and bag.count("jam") == 2 and bag.size() == 2
}

// The largest kits use up so many keys that the stock shrinks.
test "a take leaves the stock's other keys, wherever they land" {
  spread = each(Spread.all)
  kit_size = each(1, 30, 97, 100)
  held = List.filled_by(100, id => 6 + Int(id % 40 == 9))
  wanted = List.filled_by(100, id => if id * 7 % 100 < kit_size { 2 } else { 0 })
  var stock = bag_from(held, spread)
  kit = bag_from(wanted, spread, is_reversed: true)
  expect stock.take_all(kit, 4) fails Shortage { fit: 3 }
  expect_counts(stock, spread, held)
  stock.take_all(kit, 3)
  expect_counts(stock, spread, List.filled_by(100, id => held[id] - 3 * wanted[id]))
  expect_counts(kit, spread, wanted)
}

test "a stock's memory is small again after an order uses up nearly all of it" {
  words = List.filled_by(2000, n => "{n}")
  var stock = Bag.of(words)
  order = Bag.of(words[10..])
  if each(true, false) { stock.take_all(order) } else { expect stock.ship(order).owed.is_empty() }
  expect stock == Bag.of(words[..10])
  expect stock.stored.slots.hashes.size < 100 and stock.stored.keys.list.size <= 20
}

fn listed(bag: Bag<Int>) -> List<(Int, Int)> { bag.entries().map(((key, count)) => (key, count)) }

test "calls that fail leave a stock's entries in the same order, as a copy does" {
  var stock = Bag.of(List.filled_by(1000, n => n)), van = Bag<Int>.new()
  van.add(7, Int.max_value())
  before = listed(stock)
  expect stock.take_all(Bag.of([7]), 2) fails Shortage { fit: 1 }
  expect stock.add_all(van) fails Overflow {}
  expect stock.move_to(edit van, Bag.of([6, 7])) fails Overflow {}
  expect listed(stock) == before and listed(copy stock) == before
}
