// Watches a key's own `hash`, to see that it's only called when the key is given to a bag.
import ../hashbag { Bag, Hashed }

port Watcher {
  hashed()
}

data Watched { id: Int }

Watched is Hashed {
  fn hash(self) -> u64 {
    Watcher.hashed()
    u64.wrap(@id / 2)
  }
}

fn watched(start: Int, size: Int) -> List<Watched> {
  List.filled_by(size, n => Watched { id: start + n })
}

test "a key is hashed once for each call that names it, however the bag grows or shrinks" {
  keys = watched(0, 200)
  var bag = Bag.of(keys[..100])
  for key in keys[100..] { bag.add(key) }
  expect Watcher.hashed.calls.size == 200
  for key in keys { bag.remove(key) }
  expect Watcher.hashed.calls.size == 400
}

// The sizes lead to plain loops, to sweeps, to probing, and to adding one bag to the other in
// place.
test "combining, comparing and listing bags hashes no key" {
  (left_size, right_size) = each((9, 9), (90, 90), (200, 9), (9, 200))
  left = Bag.of(watched(0, left_size))
  right = Bag.of(watched(5, right_size))
  both = left.union(right)
  expect left.sum(right).difference(left.intersection(right)) == both
  expect both.contains(right) and both.difference(right).entries().count() < both.size()
  expect Watcher.hashed.calls.size == left_size + right_size
}

test "adding in place hashes no key, whether or not it fails" {
  (left_size, right_size) = each((9, 9), (90, 90), (200, 9), (9, 200))
  var all = Bag.of(watched(0, left_size)), bag = Bag.of(watched(5, right_size))
  all.add_all(bag)
  bag.add(Watched { id: 5 }, Int.max_value() / 2)
  all.add_all(bag)
  expect all.add_all(bag) fails _
  expect Watcher.hashed.calls.size == left_size + right_size + 1
}

test "filling orders hashes no key, even if it fails or the stock shrinks" {
  (stock_size, order_size) = each((9, 9), (200, 9), (200, 195))
  var stock = Bag.of(watched(0, stock_size)), other = copy stock
  order = Bag.of(watched(0, order_size))
  expect stock.how_many_fit(order) == :up_to(1) and stock.shortfall(order, 2) == order
  expect stock.take_all(order, 2) fails _
  stock.take_all(order)
  expect other.ship(order).shipped == order and stock.ship(order).owed == order
  expect Watcher.hashed.calls.size == stock_size + order_size
}

test "moving hashes no key, even if it fails or the stocks shrink and grow" {
  (store_size, kit_size) = each((9, 9), (200, 9), (200, 195))
  once = Bag.of(watched(0, store_size))
  kit = Bag.of(watched(0, kit_size))
  var store = once.sum(once), van = Bag<Watched>.new()
  expect store.move_to(edit van, kit, 3) fails _
  store.move_to(edit van, kit, 2)
  van.move_to(edit store, kit)
  expect van == kit and Watcher.hashed.calls.size == store_size + kit_size
}
