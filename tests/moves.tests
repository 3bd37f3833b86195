// Moving orders and kits from one stock to another, in examples.
import ../hashbag { Bag, Overflow, Shortage }
import ./helpers/panics { panic_of }
import ./helpers/stocks { bag, full_stock, usual_kit }

const most = Int.max_value()

fn usual_van() -> Bag<Text> { bag([("bolt", 1), ("spring", 2)]) }

test "what leaves one stock arrives in the other" {
  var store = full_stock(), van = usual_van()
  kit = usual_kit()
  store.move_to(edit van, kit, 3)
  expect store == bag([("bolt", 28), ("nut", 1), ("washer", 7)])
  expect van == bag([("bolt", 13), ("nut", 9), ("spring", 2)])
  expect van.size() == 3 and van.total() == 24 and kit == usual_kit()
}

test "a shortage moves nothing, and says how many fit" {
  var store = full_stock(), van = usual_van()
  expect store.move_to(edit van, usual_kit(), 4) fails Shortage { fit: 3 }
  expect van.move_to(edit store, usual_kit(), 1) fails Shortage { fit: 0 }
  expect store == full_stock() and van == usual_van()
}

test "an order is moved once, and can be moved back" {
  var store = full_stock(), van = usual_van()
  order = bag([("nut", 10), ("washer", 7)])
  store.move_to(edit van, order)
  expect store.count("bolt") == 40 and store.size() == 1 and store.total() == 40
  expect van.size() == 4 and van.total() == 20
  van.move_to(edit store, order)
  expect store == full_stock() and van == usual_van()
}

test "zero times, or an empty kit, moves nothing" {
  var store = full_stock(), van = usual_van()
  store.move_to(edit van, usual_kit(), 0)
  expect not van.has("nut") and van.size() == 2 and van.total() == 3
  van.move_to(edit store, usual_kit(), 0)
  store.move_to(edit van, Bag.new(), 1_000_000_000_000)
  expect store == full_stock() and van == usual_van()
}

test "a move that would overflow the second stock loses no part, and works once there's room" {
  times = each(1, 3)
  crowded = bag([("nut", most - 3 * times + 1)])
  var store = full_stock(), van = copy crowded
  expect store.move_to(edit van, usual_kit(), times) fails Overflow {}
  expect store == full_stock() and van == crowded

  van.remove("nut")
  store.move_to(edit van, usual_kit(), times)
  expect store == bag([("bolt", 40 - 4 * times), ("nut", 10 - 3 * times), ("washer", 7)])
  expect van == bag([("bolt", 4 * times), ("nut", most)])
}

test "a move that's short is a shortage, even if it would overflow too" {
  var store = full_stock(), van = bag([("bolt", most)])
  expect store.move_to(edit van, usual_kit(), each(4, most)) fails Shortage { fit: 3 }
  expect store.move_to(edit van, bag([("bolt", 41)])) fails Shortage { fit: 0 }
  expect store == full_stock() and van == bag([("bolt", most)])
}

test "the largest number of times can be moved" {
  all = bag([("bolt", most), ("nut", most)])
  var store = copy all, van = Bag<Text>.new()
  store.move_to(edit van, bag([("bolt", 1), ("nut", 1)]), most)
  expect store.is_empty() and van == all
}

test "either stock can serve as the order" {
  var store = full_stock(), van = bag([("bolt", 1)])
  store.move_to(edit van, van, 3)
  expect van == bag([("bolt", 4)]) and store.count("bolt") == 37
  store.move_to(edit van, store)
  expect store.is_empty() and van == bag([("bolt", 41), ("nut", 10), ("washer", 7)])
}

test "moving a negative number of times is the caller's mistake" {
  kit = if each(true, false) { usual_kit() } else { Bag.new() }
  times = each(-1, Int.min_value())
  expect panic_of(() => {
    var store = full_stock(), van = usual_van()
    store.move_to(edit van, kit, times)
  }) is not none
}
