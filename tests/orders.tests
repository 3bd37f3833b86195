// Filling orders and kits from a stock, in examples.
import ../hashbag { Bag, Overflow }

const most = Int.max_value()

fn bag(counts: [(Str, Int)]) -> Bag<Text> {
  var made = Bag<Text>.new()
  for (part, count) in counts { made.add(part, count) }
  made
}

fn full_stock() -> Bag<Text> { bag([("bolt", 40), ("nut", 10), ("washer", 7)]) }

fn usual_kit() -> Bag<Text> { bag([("bolt", 4), ("nut", 3)]) }

test "the scarcest part decides how many kits fit" {
  stock = full_stock()
  expect stock.how_many_fit(usual_kit()) == :up_to(3)
  expect stock.how_many_fit(bag([("bolt", 4), ("spring", 1)])) == :up_to(0)
  expect stock.how_many_fit(stock) == :up_to(1)
}

test "only an empty kit has no limit" {
  expect full_stock().how_many_fit(Bag.new()) == :unlimited
  expect Bag<Text>.new().how_many_fit(Bag.new()) == :unlimited
  expect Bag<Text>.new().how_many_fit(usual_kit()) == :up_to(0)

  stock = bag([("bolt", most)])
  expect stock.how_many_fit(bag([("bolt", 1)])) == :up_to(most)
  expect stock.how_many_fit(bag([("bolt", 2)])) == :up_to((1 << 62) - 1)
}

test "what's short is what would have to be bought" {
  (stock, kit) = (full_stock(), usual_kit())
  expect stock.shortfall(kit, 0).is_empty() and stock.shortfall(kit, 3).is_empty()
  expect stock.shortfall(kit, 5) == bag([("nut", 5)])
  expect stock.shortfall(kit, 11) == bag([("bolt", 4), ("nut", 23)])
  expect stock.shortfall(Bag.new(), most).is_empty()
  expect Bag<Text>.new().shortfall(kit, 0).is_empty()
  expect stock == full_stock() and kit == usual_kit()
}

test "what's short only overflows if the answer does, whatever the product" {
  stock = bag([("bolt", most)])
  expect stock.shortfall(bag([("bolt", 2)]), 1 << 62) == bag([("bolt", 1)])
  expect stock.shortfall(bag([("bolt", 2)]), most) == stock
  expect stock.shortfall(bag([("bolt", 3)]), most) fails Overflow {}
  expect stock.shortfall(stock, most) fails Overflow {}
  expect bag([("bolt", most - 1)]).shortfall(bag([("bolt", 2)]), most) fails Overflow {}
}
