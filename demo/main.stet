// A program that uses the package. It fills an order from a workshop's stock, and then compares the
// words of two sentences.
import hashbag { Bag, Hashed, join_hashes }

data Part { name: Text, millimeters: Int }

Part is Hashed {
  fn hash(self) -> u64 { join_hashes(@name.hash(), @millimeters.hash()) }
}

Part is Shown {
  fn text(self) -> Text { "M{@millimeters} {@name}" }
}

// A bag's entries come in no particular order, so they're sorted for printing.
fn listed<K: Hashed + Shown>(bag: Bag<K>) -> Text {
  bag.entries().map(((key, count)) => "{key} x{count}").sorted().join(", ")
}

fn fill_order() {
  bolt = Part { name: "bolt", millimeters: 6 }
  nut = Part { name: "nut", millimeters: 6 }
  washer = Part { name: "washer", millimeters: 8 }

  var stock = Bag<Part>.new(), order = Bag<Part>.new()
  stock.add(bolt, 40)
  stock.add(nut, 10)
  order.add(bolt, 12)
  order.add(nut, 12)
  order.add(washer, 24)

  Console.print("Can ship now: {listed(order.intersection(stock))}")
  if not stock.contains(order) {
    missing = order.difference(stock)
    Console.print("Have to buy: {listed(missing)}")
    stock.add_all(missing)
  }

  // Like `add_all`, this works in place, and so stays quick in a loop over many orders.
  stock.take_all(order)
  Console.print("Left afterward: {listed(stock)}")
}

// These bags borrow their words from the sentences, so no text is copied.
fn compare_words(first: Str, second: Str) {
  left = Bag.of(first.words().list())
  right = Bag.of(second.words().list())
  shared = left.intersection(right)
  Console.print(
    "{shared.total()} of {left.union(right).total()} words are shared: {listed(shared)}"
  )
}

fn main() {
  fill_order()
  compare_words("the cat sat on the mat", "the dog sat by the door of the shed")
}
