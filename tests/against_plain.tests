// Compares bags with the plain version, for each kind of key, and for counts of every size.
import random
import ../hashbag { Bag, Hashed }
import ../numbers { unscramble }
import ../words { spelled_print }
import ./helpers/plain { Twin, Way }

const most = (1 << 63) - 1
const counts = [1, 2, 500, (1 << 24) - 1, 1 << 24, (1 << 32) + 1, most / 2 + 1, most]
const times = [0, 1, 2, 3, 500, 1 << 24, most / 2 + 1, most]

type Place = Int where 0 <= it < 3
type Pick = Int where 0 <= it < 40
type Amount = Int where 0 <= it < counts.size
type Times = Int where 0 <= it < times.size

type Step =
  | add(Place, Pick, Amount)
  | remove(Place, Pick, Amount)
  | fill(Place, Pick)
  | add_all(Place, Place)
  | combine(Place, Way, Place, Place)
  | shortfall(Place, Place, Place, Times)
  | take_all(Place, Place, Times)
  | ship(Place, Place, Place, Place)
  | move_to(Place, Bool, Place, Times)

// Results are edited and combined again, and so are the bags that they came from.
fn expect_steps<K: Hashed + Key + Owned>(steps: [Step], key_for: fn(Int) -> K) {
  var twins = List.filled(3, Twin<K>.new())
  for step in steps {
    match step {
      :add(at, id, amount) => twins[at].add(key_for(id), counts[amount])
      :remove(at, id, amount) => twins[at].remove(key_for(id), counts[amount])
      :fill(at, size) => {
        for id in 0..size { twins[at].add(key_for(id), id % 3) }
      }
      :add_all(at, other) => twins[at].add_all(twins[other])
      :combine(at, way, left, right) => {
        twins[left].expect_compares(twins[right])
        twins[left].expect_fits(twins[right])
        if twins[left].combine(way, twins[right]) is some(made) { twins[at] = made }
      }
      :shortfall(at, stock, kit, pick) => {
        if twins[stock].shortfall(twins[kit], times[pick]) is some(short) { twins[at] = short }
      }
      :take_all(stock, kit, pick) => twins[stock].take_all(twins[kit], times[pick])
      :ship(stock, order, shipped_at, owed_at) => {
        (shipped, owed) = twins[stock].ship(twins[order])
        twins[shipped_at] = shipped
        twins[owed_at] = owed
      }
      :move_to(stock, is_to_next, kit_at, pick) => {
        kit = copy twins[kit_at]
        twins.edit_two(
          stock,
          (stock + if is_to_next { 1 } else { 2 }) % 3,
          (first, second) => first.move_to(edit second, kit, times[pick]),
        )
      }
    }

    for twin in twins { expect twin.bag.stored.is_sound() }
  }

  for twin in twins { twin.expect_same() }
}

fn number(id: Int) -> Int {
  match id % 4 {
    0 => id
    1 => -id
    2 => most - id / 4
    else => -most - 1 + id / 4
  }
}

// These differ only in their size or their last bytes, and are from 0 to over 16 bytes long.
fn word(id: Int) -> Text {
  "a".repeat([0, 3, 7, 8, 10, 11, 12, 20][id % 8]) + match id / 8 {
    0 => ""
    1 => "\0"
    2 => "é"
    else => "{id / 8}"
  }
}

test "bags of numbers agree with the plain version" (steps: List<Step>) {
  expect_steps(steps, number)
}

// Some share a hash, and some would have had the one that marks a gap.
fn crowded_number(id: Int) -> u64 {
  hash = u64([0, 1, 0xffff_fffe, 0xffff_ffff][id % 4])
  unscramble(hash << 32 | u64(id / 4))
}

test "bags of numbers that collide agree with the plain version" (steps: List<Step>) {
  expect_steps(steps, crowded_number)
}

test "bags of words agree with the plain version" (steps: List<Step>) { expect_steps(steps, word) }

test "bags of pairs agree with the plain version" (steps: List<Step>) {
  expect_steps(steps, id => (word(id / 2), id % 2))
}

fn expect_large<K: Hashed + Key + Owned>(size: Int, other_size: Int, key_for: fn(Int) -> K) {
  var rng = random.new(size + other_size), left = Twin<K>.new(), right = Twin<K>.new()
  for _ in 0..size { left.add(key_for(rng.below(size)), rng.between(1, 3)) }
  for _ in 0..other_size { right.add(key_for(rng.below(size * 2)), rng.between(1, 3)) }
  for count in [0, 1 << 40] {
    right.add(key_for(0), count)
    for way in Way.all {
      made = left.combine(way, right) else panic("the counts are small")
      made.expect_compares(left)
      _ = right.combine(way, made)
    }
  }

  left.expect_same()
  right.expect_same()

  // The second time, this key's count is too large.
  right.add(key_for(1), most / 2 + 1)
  for _ in 0..2 { left.add_all(right) }
}

test "large bags agree with the plain version" {
  set_time_limit(120s)
  other_size = each(40, 900)
  expect_large(1000, other_size, number)
  expect_large(1000, other_size, word)
}

// Every three share a hash, so each stretch of a sweep has partners that turn out to be wrong.
fn tripled_number(id: Int) -> u64 {
  unscramble((u64(id / 3) *% 0x9e37_79b9) <<% 32 | u64(id % 3))
}

test "large bags whose keys collide agree with the plain version" {
  set_time_limit(120s)
  expect_large(1000, each(40, 900), tripled_number)
}

// The stock is far larger than the order, or far smaller, or is used up by it.
fn expect_filling<K: Hashed + Key + Owned>(key_for: fn(Int) -> K) {
  (stock_size, order_size) = each((600, 20), (20, 600), (600, 590))
  unit = each(1, 1 << 40)
  var stock = Twin<K>.new(), order = Twin<K>.new()
  for id in 0..stock_size { stock.add(key_for(id), (id % 3 + 2) * unit) }
  for id in 0..order_size { order.add(key_for(id), id % 2 + 1) }
  for sets in [3 * unit, unit] {
    stock.expect_fits(order)
    expect stock.shortfall(order, sets) is not none
    stock.take_all(order, sets)
  }

  for id in 0..order_size { order.add(key_for(id), 2 * unit) }
  (_, owed) = stock.ship(order)
  _ = stock.ship(owed)
  order.expect_same()
}

test "large orders agree with the plain version" {
  set_time_limit(120s)
  match each(0..3) {
    0 => expect_filling(number)
    1 => expect_filling(word)
    else => expect_filling(tripled_number)
  }
}

// The second stock is empty, or is far larger or far smaller than the kit, or about its size. The
// moves are short, then overflow, then use up some of the first stock's keys, and then go back.
fn expect_moving<K: Hashed + Key + Owned>(key_for: fn(Int) -> K) {
  (van_size, kit_size) = each((0, 20), (400, 20), (20, 290), (300, 290))
  sets = each(1, 2, 1 << 40)
  var store = Twin<K>.new(), van = Twin<K>.new(), kit = Twin<K>.new()
  for id in 0..300 {
    store.add(key_for(id), (id % 2 + 1) * sets + Int(id % 9 == 0))
  }

  for id in 0..van_size { van.add(key_for(2 * id), id % 3 + 1) }
  for id in 0..kit_size { kit.add(key_for(id), id % 2 + 1) }
  store.move_to(edit van, kit, sets + 1)

  var crowded = copy van
  crowded.add(key_for(7), most - 2 * sets + 1)
  store.move_to(edit crowded, kit, sets)
  expect store.bag.size() == 300

  store.move_to(edit van, kit, sets)
  expect store.bag.size() < 300
  van.move_to(edit store, kit, sets)
  expect van.bag.size() == van_size
  kit.expect_same()
}

test "large moves agree with the plain version" {
  set_time_limit(120s)
  match each(0..3) {
    0 => expect_moving(number)
    1 => expect_moving(word)
    else => expect_moving(tripled_number)
  }
}

// A search found these. The first two share a hash, the next two share all 64 bits of theirs, and
// the last would have had the hash that marks a gap.
const rare_words = [
  "mfgdywtxAeWW", "lbsjhlli8tjh", "sixteen bytes ab", "ocihjpnbqSZ98elK", "attrdowu4XTz",
]

test "words that collide are told apart" {
  expect spelled_print(rare_words[0])?.hash == 7 and spelled_print(rare_words[1])?.hash == 7
  expect rare_words[2].hash() == rare_words[3].hash() and spelled_print(rare_words[4]) is none

  // The other words make the bags large enough for vector code, or far apart in size.
  (left_size, right_size) = each((0, 0), (40, 40), (99, 0))
  var left = Twin<Text>.new(), right = Twin<Text>.new()
  for id in 0..left_size { left.add("{id}", 1) }
  for id in 0..right_size { right.add("{id}", 1) }
  for id in [0, 2, 4] { left.add(rare_words[id], 2) }
  for id in [1, 3, 4, 0, 2] {
    right.add(rare_words[id], 1)
    left.expect_compares(right)
    for way in Way.all { _ = left.combine(way, right) }
  }
}

test "large counts of words that only collide don't overflow when they're added in place" {
  var all = Twin<Text>.new(), bag = Twin<Text>.new()
  for id in 0..each(0, 99) { all.add("{id}", 1) }
  for id in [0, 2] { all.add(rare_words[id], most) }
  for id in [1, 3] { bag.add(rare_words[id], most) }
  all.add_all(bag)
  expect rare_words[..4].all(word => all.bag.count(word) == most)
}

test "a sum of large bags can outgrow its cells, and fails only past the largest Int" {
  var left = Twin<Int>.new(), right = Twin<Int>.new()
  for id in 0..each(50, 500) { left.add(id, 1 << 23) }
  for id in 25..75 { right.add(id, (1 << 23) - id % 2) }
  expect left.combine(:sum, right) is not none
  right.add(30, most - (1 << 24))
  expect left.combine(:sum, right) is not none
  right.add(30, 1)
  expect left.combine(:sum, right) is none and right.combine(:sum, left) is none
  left.expect_same()
}
