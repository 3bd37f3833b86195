// Ways of calling the package that have to go on compiling, however a bag stores its keys.
import hashbag { Bag, Hashed }

fn churned<K: Hashed>(keys: [K]) -> Bag<K> {
  var bag = Bag.of(keys)
  for key in keys[1..] {
    bag.remove(key)
    bag.add(key, 2) catch _ { panic("the counts are small") }
  }

  bag
}

fn summed<K: Hashed + Owned>(bags: [Bag<K>]) -> Bag<K> {
  var all = Bag<K>.new()
  for bag in bags {
    all = all.sum(bag).union(bag).difference(all.intersection(bag))
  }

  all
}

fn gathered<K: Hashed>(bags: [Bag<K>]) -> Bag<K> {
  var all = Bag<K>.new()
  for bag in bags {
    all.add_all(bag) catch _ {}
  }

  all
}

fn most_common<K: Hashed>(bag: Bag<K>) -> read K? {
  var best: read K? = none, most = 0
  for (key, count) in bag.entries() {
    if count > most {
      best = key
      most = count
    }
  }

  best
}

test "generic code can use bags, whether or not their keys borrow" {
  text = "a " + "b c"
  var bag = churned(text.words().list())
  bag = bag.intersection(bag).sum(bag).difference(Bag.new())
  bag.add(text[..1], 9)
  expect most_common(bag) == "a" and bag.size() == 3
  expect gathered([bag, Bag.of([text[2..3]])]).count("b") == bag.count("b") + 1
  expect summed([Bag.of([1, 2]), Bag.of([2, 3])]) == Bag.of([1, 2, 3])
}

// A shipment and a shortfall borrow from the order alone, so the stock is free to change.
fn back_orders<K: Hashed>(edit stock: Bag<K>, orders: [Bag<K>]) -> List<Bag<K>> {
  from orders

  var owed = List<Bag<K>>()
  for order in orders {
    owed.push(stock.shortfall(order, 2))
    stock.take_all(order, 2) catch _ { owed.push(stock.ship(order).owed) }
  }

  owed
}

test "a stock and an order don't borrow each other's words" {
  var stocked = "a a " + "b", ordered = "a " + "c"
  var stock = Bag.of(stocked.words().list())
  expect back_orders(edit stock, [Bag.of(ordered.words().list())]).map(bag => bag.total()) == [2, 1]
  ordered.add(" a")
  owed = stock.ship(Bag.of(ordered.words().list())).owed
  expect stock == Bag.of(["b"])
  stocked.clear()
  expect owed == Bag.of(["a", "c"])
}

fn moved<K: Hashed>(first: Bag<K>, kits: [Bag<K>]) -> Bag<K> {
  var store = copy first, van = Bag<K>.new()
  for times, kit in kits {
    store.move_to(edit van, kit, times) catch _ {}
  }

  van
}

test "a stock can be given words that outlast the kit that they came in" {
  text = "a a a " + "b"
  var store = Bag.of(text.words().list()), van = Bag<Str>.new()
  for times in 1..=2 { store.move_to(edit van, Bag.of([text[..1]]), times) }
  expect store == Bag.of(["b"]) and van.count("a") == 3
  expect moved(van, [store, van, van]) == van
}

fn applied<E>(bag: Bag<Int>, f: fn(Bag<Int>, Bag<Int>) -> Bag<Int> fails E) -> i128 fails E {
  f(bag, bag).total()
}

data Rule { apply: fn(Bag<Int>, Bag<Int>) -> Bag<Int> }

test "a way of combining can be passed or stored as a function" {
  bag = Bag.of([1, 1, 2])
  expect applied(bag, Bag.sum) == 6 and applied(bag, Bag.union) == 3
  rule = Rule { apply: Bag<Int>.union }
  expect rule.apply(bag, bag) == bag
}

const evens = Bag<Text>.of(List.filled_by(600, n => "{2 * n}"))
const shared_evens = evens.union(Bag<Text>.of(["1"])).intersection(evens)

test "a bag can be a constant" {
  expect shared_evens == evens and evens.sum(shared_evens).count("8") == 2
}

fn expect_listed<K: Hashed + Ordered + Owned>(keys: [K]) {
  var listed = List<K>()
  for (key, _) in Bag.of(keys).entries() { listed.push(key) }
  expect listed.sorted() == keys.sorted()
}

type Digit = Int where 0 <= it <= 9
type Name = Text where it.size > 0

test "every type of key comes back as it went in" {
  expect_listed<u64>([0, 1 << 63, u64.max_value()])
  expect_listed<u32>([0, 1 << 31, u32.max_value()])
  expect_listed<u16>([0, 65_535])
  expect_listed<u8>([0, 255])
  expect_listed<i32>([-1, 0, i32.min_value(), i32.max_value()])
  expect_listed<i16>([-32_768, -1, 32_767])
  expect_listed<i8>([-128, -1, 127])
  expect_listed<Char>(['a', 'é'])
  expect_listed([true, false])
  expect_listed<Size>([0, 7])
  expect_listed<Digit>([0, 9])
  expect_listed<Name>(["a", "b"])
}

test "the words that entries gives can be kept as long as their bag" {
  bag = Bag<Text>.of(["tea", "jam"]).union(Bag.of(["egg"]))
  var words = List<Str>()
  for (word, _) in bag.entries() { words.push(word) }
  expect words.sorted() == ["egg", "jam", "tea"]
}
