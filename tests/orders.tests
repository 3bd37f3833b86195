// Filling orders and kits from a stock, in examples.
import ../hashbag { Bag, Overflow, Shortage }
import ./helpers/panics { panic_of }
import ./helpers/stocks { bag, full_stock, usual_kit }

const most = Int.max_value()

test "the scarcest part decides how many kits fit" {
  stock = full_stock()
  expect stock.how_many_fit(usual_kit()) == :up_to(3)
  expect stock.how_many_fit(bag([("bolt", 4), ("spring", 1)])) == :up_to(0)
  expect stock.how_many_fit(stock) == :up_to(1)
}

test "only an empty kit has no limit" {
  expect full_stock().how_many_fit(Bag.new()) == :unlimited
  expect Bag<Text>.new().how_many_fit(Bag.new()) == :unlimited
  expect Bag<Text>.new().how_many_fit(usual_kit()) == :up_to(0)

  stock = bag([("bolt", most)])
  expect stock.how_many_fit(bag([("bolt", 1)])) == :up_to(most)
  expect stock.how_many_fit(bag([("bolt", 2)])) == :up_to((1 << 62) - 1)
}

test "what's short is what would have to be bought" {
  (stock, kit) = (full_stock(), usual_kit())
  expect stock.shortfall(kit, 0).is_empty() and stock.shortfall(kit, 3).is_empty()
  expect stock.shortfall(kit, 5) == bag([("nut", 5)])
  expect stock.shortfall(kit, 11) == bag([("bolt", 4), ("nut", 23)])
  expect stock.shortfall(Bag.new(), most).is_empty()
  expect Bag<Text>.new().shortfall(kit, 0).is_empty()
  expect stock == full_stock() and kit == usual_kit()
}

test "what's short only overflows if the answer does, whatever the product" {
  stock = bag([("bolt", most)])
  expect stock.shortfall(bag([("bolt", 2)]), 1 << 62) == bag([("bolt", 1)])
  expect stock.shortfall(bag([("bolt", 2)]), most) == stock
  expect stock.shortfall(bag([("bolt", 3)]), most) fails Overflow {}
  expect stock.shortfall(stock, most) fails Overflow {}
  expect bag([("bolt", most - 1)]).shortfall(bag([("bolt", 2)]), most) fails Overflow {}
}

test "a take gets all that it asks for, or nothing" {
  var stock = full_stock()
  kit = usual_kit()
  expect stock.take_all(kit, 4) fails Shortage { fit: 3 }
  expect stock == full_stock()
  stock.take_all(kit, 3)
  expect stock == bag([("bolt", 28), ("nut", 1), ("washer", 7)])
  stock.take_all(bag([("nut", 1), ("washer", 7)]))
  expect stock.count("bolt") == 28 and stock.size() == 1 and stock.total() == 28

  stock.take_all(kit, 0)
  stock.take_all(Bag.new(), most)
  expect stock == bag([("bolt", 28)]) and kit == usual_kit()
}

test "a demand beyond the largest Int is a shortage" {
  var stock = bag([("bolt", most)])
  expect stock.take_all(bag([("bolt", 3)]), most) fails Shortage { fit: 3_074_457_345_618_258_602 }
  stock.take_all(bag([("bolt", 2)]), (1 << 62) - 1)
  expect stock == bag([("bolt", 1)])
}

expect "{Shortage { fit: 3 }}" == "the stock is short, and can only supply 3 of the order or kit"

test "a stock can be taken from itself" {
  var stock = full_stock()
  expect stock.take_all(stock, 2) fails Shortage { fit: 1 }
  stock.take_all(stock)
  expect stock.is_empty()
}

test "a negative number of times is the caller's mistake" {
  kit = if each(true, false) { usual_kit() } else { Bag.new() }
  times = each(-1, Int.min_value())
  expect panic_of(() => { _ = full_stock().shortfall(kit, times) }) is not none
  expect panic_of(() => {
    var stock = full_stock()
    stock.take_all(kit, times)
  }) is not none
}

test "what isn't shipped is owed, until a delivery comes" {
  var stock = full_stock()
  order = bag([("bolt", 12), ("nut", 12), ("spring", 2)])
  first = stock.ship(order)
  expect first.shipped == bag([("bolt", 12), ("nut", 10)])
  expect first.owed == bag([("nut", 2), ("spring", 2)])
  expect stock == bag([("bolt", 28), ("washer", 7)]) and stock.size() == 2 and stock.total() == 35
  expect order == bag([("bolt", 12), ("nut", 12), ("spring", 2)])

  second = stock.ship(first.owed)
  expect second.shipped.is_empty() and second.owed == first.owed

  stock.add_all(bag([("nut", 5), ("spring", 2)]))
  third = stock.ship(second.owed)
  expect third.shipped == first.owed and third.owed.is_empty()
  expect stock == bag([("bolt", 28), ("nut", 3), ("washer", 7)])
}

test "a stock can ship nothing, or all of itself" {
  var stock = full_stock()
  nothing = stock.ship(Bag.new())
  expect nothing.shipped.is_empty() and nothing.owed.is_empty() and stock == full_stock()
  all = stock.ship(stock)
  expect all.shipped == full_stock() and all.owed.is_empty() and stock.is_empty()
}
