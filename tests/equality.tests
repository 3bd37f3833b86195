// Keys that have their own test for `==`, which the proofs leave out.
import ../hashbag { Bag, Hashed }
import ./helpers/panics { panic_of }

// Parts are the same if their numbers are, whatever their labels.
type Part { number: u8, label: Text }

Part is Equal {
  fn equals(self, other: Self) -> Bool { @number == other.number }
}

Part is Hashed {
  fn hash(self) -> u64 { @number / 2 }
}

fn parts(size: Int, step: Int, label: Str) -> Bag<Part> {
  Bag.of(List.filled_by(size, n => Part { number: u8(n * step % 200), label: "{label} {n}" }))
}

fn expect_counts(bag: Bag<Part>, count_of: fn(Part) -> Int) {
  expect bag.stored.is_sound()
  for number in 0..200 {
    part = Part { number: u8(number), label: "" }
    expect bag.count(part) == count_of(part)
  }
}

// The sizes lead to plain loops, to sweeps, to probing, and to adding one bag to the other in
// place.
test "keys that are equal are counted as one, though they aren't identical" {
  (left_size, right_size) = each((9, 9), (250, 150), (250, 9), (9, 150))
  left = parts(left_size, 1, "left")
  right = parts(right_size, 2, "right")
  expect left.size() == min(left_size, 200) and right.size() == min(right_size, 100)
  expect_counts(left.sum(right), part => left.count(part) + right.count(part))
  expect_counts(left.union(right), part => max(left.count(part), right.count(part)))
  expect_counts(left.intersection(right), part => min(left.count(part), right.count(part)))
  expect_counts(left.difference(right), part => max(left.count(part) - right.count(part), 0))
  expect left == parts(left_size, 1, "other") and left.contains(parts(5, 2, "other"))
}

test "adding in place keeps the bag's own keys, and overflows on an equal one" {
  (left_size, right_size) = each((9, 9), (150, 100), (150, 9), (9, 100))
  left = parts(left_size, 1, "left")
  var right = parts(right_size, 2, "right"), all = copy left
  all.add_all(right)
  expect_counts(all, part => left.count(part) + right.count(part))
  for (part, _) in all.entries() { expect part.label.starts_with("left") == left.has(part) }

  right.add(Part { number: 4, label: "" }, Int.max_value() - 1)
  before = copy all
  expect all.add_all(right) fails _
  expect_counts(all, part => before.count(part))
}

// A name is the same whatever its capitals.
type Name { text: Text }

Name is Equal {
  fn equals(self, other: Self) -> Bool { @text.equals_no_case_ascii(other.text) }
}

Name is Hashed {
  fn hash(self) -> u64 { @text.lower_ascii().hash() }
}

fn names(texts: [Str]) -> Bag<Name> { Bag.of(texts.map(text => Name { text })) }

fn listed(bag: Bag<Name>) -> List<Text> {
  bag.entries().map(((name, count)) => "{count} {name.text}").sorted()
}

test "a result has the first bag's names, but an intersection has the smaller bag's" {
  a = names(["Bolt", "Bolt", "Bolt", "Nut"])
  b = names(["BOLT"])
  expect listed(a.sum(b)) == ["1 Nut", "4 Bolt"] and listed(b.sum(a)) == ["1 Nut", "4 BOLT"]
  expect listed(b.union(a)) == ["1 Nut", "3 BOLT"]
  expect listed(a.difference(b)) == ["1 Nut", "2 Bolt"]
  expect listed(a.intersection(b)) == ["1 BOLT"] and listed(b.intersection(a)) == ["1 BOLT"]
}

test "a bag keeps the name that it was given first, until that runs out" {
  var bag = names(["Bolt", "Bolt", "Bolt", "Nut"])
  bag.add(Name { text: "bolt" })
  expect listed(bag) == ["1 Nut", "4 Bolt"]
  bag.remove(Name { text: "BOLT" }, 4)
  bag.add(Name { text: "bolt" })
  expect listed(bag) == ["1 Nut", "1 bolt"]
}

test "a stock keeps its own names, and a shipment has the order's" {
  var stock = names(["Bolt", "Bolt", "Bolt", "Bolt", "Bolt", "Nut"])
  shipment = stock.ship(names(["BOLT", "BOLT", "NUT", "NUT", "NUT"]))
  expect listed(shipment.shipped) == ["1 NUT", "2 BOLT"] and listed(shipment.owed) == ["2 NUT"]
  expect listed(stock) == ["3 Bolt"]
}

fn is_labeled(bag: Bag<Part>, label: Str) -> Bool {
  bag.entries().all(((part, _)) => part.label.starts_with(label))
}

test "filling gives the order's keys and keeps the stock's, whichever bag is larger" {
  (stock_size, order_size, fit) = each((9, 9, 1), (250, 100, 1), (250, 9, 2), (9, 250, 1))
  before = parts(stock_size, 1, "stock")
  order = parts(order_size, 2, "order")
  short = before.shortfall(order, 3)
  expect_counts(short, part => max(3 * order.count(part) - before.count(part), 0))
  expect is_labeled(short, "order")

  var stock = copy before
  shipment = stock.ship(order)
  expect_counts(shipment.shipped, part => min(order.count(part), before.count(part)))
  expect_counts(shipment.owed, part => max(order.count(part) - before.count(part), 0))
  expect_counts(stock, part => max(before.count(part) - order.count(part), 0))
  expect is_labeled(shipment.shipped, "order") and is_labeled(shipment.owed, "order")
  expect is_labeled(stock, "stock")

  var taken = copy before
  expect taken.how_many_fit(shipment.shipped) == :up_to(fit)
  taken.take_all(shipment.shipped)
  expect taken == stock and is_labeled(taken, "stock")
}

test "in a move each stock keeps its own names, and a new one is the order's" {
  var first = names(["Bolt", "Bolt", "Bolt", "Bolt", "Bolt", "Nut"]), second = names(["bolt"])
  first.move_to(edit second, names(["BOLT", "BOLT", "NUT"]))
  expect listed(first) == ["3 Bolt"] and listed(second) == ["1 NUT", "3 bolt"]
}

test "a move keeps each stock's keys, whichever bag is larger" {
  (van_size, kit_size) = each((9, 9), (150, 100), (150, 9), (9, 100))
  times = each(1, 2)
  store_before = parts(400, 1, "store")
  van_before = parts(van_size, 3, "van")
  kit = parts(kit_size, 2, "kit")
  var store = copy store_before, van = copy van_before
  store.move_to(edit van, kit, times)
  expect_counts(store, part => store_before.count(part) - times * kit.count(part))
  expect_counts(van, part => van_before.count(part) + times * kit.count(part))
  expect is_labeled(store, "store")
  for (part, _) in van.entries() {
    expect part.label.starts_with(if van_before.has(part) { "van" } else { "kit" })
  }
}

const refusal = "a bag can't store a key that isn't equal to itself, such as one that holds a NaN"

// These all have the same hash, so only `==` tells them apart.
data Weight { grams: F64 }

Weight is Hashed {
  fn hash(self) -> u64 { 7 }
}

const light = Weight { grams: 1.5 }
const unknown = Weight { grams: 0.0 / 0.0 }

test "the two zeros are one key, and a bag keeps the one that it was given first" {
  var bag = Bag<Weight>.new()
  bag.add(Weight { grams: -0.0 })
  bag.add(Weight { grams: 0.0 })
  expect bag.size() == 1 and bag.total() == 2
  expect bag.entries().map(((weight, _)) => 1.0 / weight.grams < 0.0) == [true]
}

test "a key that isn't equal to itself is never found, and adding none of it stores nothing" {
  var bag = Bag<Weight>.new()
  for _ in 0..2 { bag.add(light) }
  expect bag.size() == 1 and bag.count(light) == 2
  expect bag.count(unknown) == 0 and not bag.has(unknown) and bag.remove(unknown) == 0
  bag.add(unknown, 0)
  expect bag == Bag.of([light, light])
}

test "adding a key that isn't equal to itself panics" {
  size = each(0, 2)
  expect refusal == panic_of(() => {
    var bag = Bag.of(List.filled(size, light))
    bag.add(unknown)
  })
}

test "counting keys panics if one isn't equal to itself" {
  expect refusal == panic_of(() => { _ = Bag.of([light, unknown, Weight { grams: 2.5 }]) })
}

// Gives a bag these keys, all at once or one by one. It may refuse them only if one isn't equal to
// itself, and has to find again every key that it does store.
fn expect_found_again<K: Hashed + Owned>(keys: [K]) {
  is_at_once = each(true, false)
  stop = panic_of(() => {
    var bag = Bag.of(if is_at_once { keys } else { [] })
    if not is_at_once {
      for key in keys { bag.add(key) }
    }

    expect bag.stored.is_sound() and bag == copy bag and bag.total() == keys.size
    for (key, count) in bag.entries() { expect bag.count(key) == count }
    for key in keys { expect bag.remove(key) == 1 }
  })

  expect stop == if keys.all(key => key == key) { none } else { refusal }
}

// A reading that has no value is equal to nothing, as in SQL.
type Reading { value: u8? }

Reading is Equal {
  fn equals(self, other: Self) -> Bool { @value is not none and @value == other.value }
}

Reading is Hashed {
  fn hash(self) -> u64 { @value else 0 }
}

test "every key that a bag stores can be found again" (floats: List<F64>, values: List<u8?>) {
  match each(0..4) {
    0 => expect_found_again(floats.map(grams => Weight { grams }))
    1 => expect_found_again(floats.map(grams => (7, Weight { grams })))
    2 => expect_found_again(floats.map(grams => List.filled(2, Weight { grams })))
    else => expect_found_again(values.map(value => Reading { value }))
  }
}
