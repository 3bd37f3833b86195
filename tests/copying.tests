// A call mustn't copy a key that it doesn't touch. Here it has too little memory to copy a long
// one.
import tasks
import ../hashbag { Bag, Hashed }

const long_bytes = 4_000_000

// The kits' sizes lead to plain loops, to sweeps, and to adding entries among a larger bag's.
const kit_sizes = [1, 5, 40, 70, 400]

type Kit = Int where 0 <= it < kit_sizes.size
type Call = add | remove | add_all | take_all | ship | shortfall | move_in | move_out
type Steps = List<(Call, Kit)> where it.size <= 24

fn Call.make<K: Hashed + Owned>(self, edit van: Bag<K>, edit store: Bag<K>, kit: Bag<K>) {
  match self {
    :add => for (key, _) in kit.entries() { van.add(key) }
    :remove => for (key, _) in kit.entries() { van.remove(key) }
    :add_all => van.add_all(kit)
    :take_all => van.take_all(kit) catch _ {}
    :ship => _ = van.ship(kit)
    :shortfall => _ = van.shortfall(kit, 2)
    :move_in => store.move_to(edit van, kit) catch _ {}
    :move_out => van.move_to(edit store, kit) catch _ {}
  }
}

// Both stocks have the long key, and each kit once had it.
fn expect_no_copy<K: Hashed + Owned>(steps: Steps, long: K, key_for: fn(Int) -> K) {
  kits = kit_sizes.map(size => {
    var kit = Bag.of(List.filled_by(size, key_for))
    kit.add(long)
    kit.remove(long)
    kit
  })

  short_keys = List.filled_by(70, key_for)
  expect tasks.isolated(tasks.Limits { memory: long_bytes * 5 / 2 }, f: () => {
    var van = Bag<K>.new(), store = Bag.of(short_keys)
    van.add(long)
    store.add(long)
    for (call, kit) in steps { call.make(edit van, edit store, kits[kit]) }
    van.count(long) + store.count(long)
  }) == 2
}

data Document { id: Int, text: Text }

Document is Hashed {
  fn hash(self) -> u64 { @id.hash() }
}

test "adding, removing, filling and moving copy no key that they don't touch" (steps: Steps) {
  set_time_limit(120s)
  text = "x".repeat(long_bytes)
  if each(true, false) {
    expect_no_copy(steps, text, n => "{n}")
  } else {
    expect_no_copy(steps, Document { id: -1, text }, id => Document { id, text: "" })
  }
}
