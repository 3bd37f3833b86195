// A plain version of a bag, which the real one is compared with: a Map from keys to counts.
import ../../hashbag { Bag, Hashed, Overflow, Shortage }

pub type Counts<K: Key> = Map<K, i128>

// Gives each key the count that the rule makes of its two, and leaves out zeros.
fn combined<K: Key + Copy + Owned>(
  left: Counts<K>,
  right: Counts<K>,
  rule: fn(i128, i128) -> i128,
) -> Counts<K> {
  var made = Counts<K>()
  for key in left.keys() + right.keys() {
    count = rule(left.get(key) else 0, right.get(key) else 0)
    if count > 0 { made[key] = count }
  }

  made
}

// A bag, and the counts that it should have.
pub data Twin<K: Hashed + Key> { bag: Bag<K>, plain: Counts<K> }

pub fn Twin.new() -> Twin<K> { Twin { bag: Bag.new(), plain: Map() } }

pub fn Twin.expect_same<K: Hashed + Key + Owned>(self) {
  expect @bag.stored.is_sound()
  expect @bag.size() == @plain.size and @bag.entries().count() == @plain.size
  var total: i128 = 0
  for key, count in @plain {
    expect @bag.count(key) == count
    total += count
  }

  expect @bag.total() == total
  var listed = Counts<K>()
  for (key, count) in @bag.entries() { listed[key] = count }
  expect listed == @plain
}

pub fn Twin.add<K: Hashed + Key + Owned>(edit self, key: K, count: Int) {
  raised = (@plain.get(key) else 0) + count
  if raised > Int.max_value() {
    expect @bag.add(key, count) fails _
    return
  }

  @bag.add(key, count)
  if raised > 0 { @plain[key] = raised }
}

pub fn Twin.remove<K: Hashed + Key + Owned>(edit self, key: K, count: Int) {
  held = @plain.get(key) else 0
  expect @bag.remove(key, count) == min(held, count)
  if held > count { @plain[key] = held - count } else { _ = @plain.swap_remove(key) }
  expect @bag.has(key) == (held > count)
}

pub fn Twin.add_all<K: Hashed + Key + Owned>(edit self, other: Twin<K>) {
  raised = combined(@plain, other.plain, (a, b) => a + b)
  if raised.any((_, count) => count > Int.max_value()) {
    expect @bag.add_all(other.bag) fails _
  } else {
    @bag.add_all(other.bag)
    @plain = raised
  }

  @expect_same()
}

pub type Way = sum | union | intersection | difference

// Returns none for a sum that's rightly refused.
pub fn Twin.combine<K: Hashed + Key + Owned>(self, way: Way, other: Twin<K>) -> Twin<K>? {
  plain = combined(@plain, other.plain, (a, b) => match way {
    :sum => a + b
    :union => max(a, b)
    :intersection => min(a, b)
    :difference => a - b
  })

  if plain.any((_, count) => count > Int.max_value()) {
    expect @bag.sum(other.bag) fails _
    return none
  }

  bag = match way {
    :sum => @bag.sum(other.bag)
    :union => @bag.union(other.bag)
    :intersection => @bag.intersection(other.bag)
    :difference => @bag.difference(other.bag)
  }

  made = Twin { bag, plain }
  made.expect_same()
  made
}

pub fn Twin.expect_compares<K: Hashed + Key + Owned>(self, other: Twin<K>) {
  is_within = other.plain.all((key, count) => (@plain.get(key) else 0) >= count)
  expect @bag.contains(other.bag) == is_within
  expect (@bag == other.bag) == (@plain == other.plain)
}

// How many of a kit the counts can supply, or none if there's no limit.
fn most_kits<K: Key + Copy + Owned>(stock: Counts<K>, kit: Counts<K>) -> i128? {
  kit.map((key, count) => (stock.get(key) else 0) / count).min()
}

pub fn Twin.expect_fits<K: Hashed + Key + Owned>(self, kit: Twin<K>) {
  match @bag.how_many_fit(kit.bag) {
    :up_to(fit) => expect most_kits(@plain, kit.plain) == i128(fit)
    :unlimited => expect kit.plain.is_empty()
  }
}

// Returns none for an answer that's rightly refused.
pub fn Twin.shortfall<K: Hashed + Key + Owned>(self, kit: Twin<K>, times: Int) -> Twin<K>? {
  plain = combined(kit.plain, @plain, (each, held) => each * times - held)
  if plain.any((_, count) => count > Int.max_value()) {
    expect @bag.shortfall(kit.bag, times) fails _
    return none
  }

  short = Twin { bag: @bag.shortfall(kit.bag, times), plain }
  short.expect_same()
  short
}

pub fn Twin.take_all<K: Hashed + Key + Owned>(edit self, kit: Twin<K>, times: Int) {
  if kit.plain.all((key, each) => each * times <= (@plain.get(key) else 0)) {
    @bag.take_all(kit.bag, times)
    @plain = combined(@plain, kit.plain, (held, each) => held - each * times)
  } else {
    fit = Int(most_kits(@plain, kit.plain) else panic("some key is short"))
    expect @bag.take_all(kit.bag, times) fails Shortage { fit }
  }

  @expect_same()
}

pub fn Twin.move_to<K: Hashed + Key + Owned>(
  edit self,
  edit other: Twin<K>,
  kit: Twin<K>,
  times: Int,
) {
  raised = combined(other.plain, kit.plain, (held, each) => held + each * times)
  if most_kits(@plain, kit.plain) is some(fit) and fit < times {
    expect @bag.move_to(edit other.bag, kit.bag, times) fails Shortage { fit: Int(fit) }
  } else if raised.any((_, count) => count > Int.max_value()) {
    expect @bag.move_to(edit other.bag, kit.bag, times) fails Overflow {}
  } else {
    @bag.move_to(edit other.bag, kit.bag, times)
    @plain = combined(@plain, kit.plain, (held, each) => held - each * times)
    other.plain = raised
  }

  @expect_same()
  other.expect_same()
}

// Returns what was shipped, and what's owed.
pub fn Twin.ship<K: Hashed + Key + Owned>(edit self, order: Twin<K>) -> (Twin<K>, Twin<K>) {
  shipment = @bag.ship(order.bag)
  sent = combined(order.plain, @plain, (wanted, held) => min(wanted, held))
  shipped = Twin { bag: shipment.shipped, plain: sent }
  owed = Twin { bag: shipment.owed, plain: combined(order.plain, sent, (a, b) => a - b) }
  @plain = combined(@plain, sent, (a, b) => a - b)
  @expect_same()
  shipped.expect_same()
  owed.expect_same()
  (shipped, owed)
}
