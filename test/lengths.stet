// Times calls on short keys, in bags that also have very long ones.
import hashbag { Bag, Hashed }

// The ways for a kit's keys to come into a van and go again.
type Trip = move | add_and_remove | take_all | ship

fn Trip.make<K: Hashed + Owned>(self, edit store: Bag<K>, edit van: Bag<K>, kit: Bag<K>) {
  match self {
    :move => {
      store.move_to(edit van, kit)
      van.move_to(edit store, kit)
    }
    :add_and_remove => {
      for (key, _) in kit.entries() { van.add(key) }
      for (key, _) in kit.entries() { van.remove(key) }
    }
    :take_all => {
      van.add_all(kit)
      van.take_all(kit)
    }
    :ship => {
      van.add_all(kit)
      if van.ship(kit).shipped.size() != kit.size() { panic("wrong: what was shipped") }
    }
  }
}

// Returns how long the trips took, or none if time ran out.
fn time_trips<K: Hashed + Owned>(
  trip: Trip,
  kept: [K],
  kit: Bag<K>,
  allowed: Duration,
) -> Duration? {
  var store = copy kit, van = Bag.of(kept)
  start = Clock.monotonic()
  for _ in 0..100_000 {
    trip.make(edit store, edit van, kit)
    if Clock.monotonic() - start > allowed { return none }
  }

  taken = Clock.monotonic() - start
  if store != kit or van != Bag.of(kept) { panic("wrong: the stocks after {trip.name}") }
  taken
}

// The time limit goes by how long the same trips take if the van's keys are short. A busy machine
// can stall one run, so a slow one is tried twice more.
fn verify_keys<K: Hashed + Owned>(name: Str, kit: Bag<K>, short: [K], long: [K]) {
  for trip in Trip.all {
    allowed = (time_trips(trip, short, kit, forever) else panic("there's no limit")) * 5
    var taken: Duration? = none
    for _ in 0..3 {
      if taken is none { taken = time_trips(trip, long, kit, allowed) }
    }

    if taken is none { panic("slow: {trip.name}, beside long {name}") }
  }
}

fn texts(size: Size) -> List<Text> { List.filled_by(10, n => "x".repeat(size) + "{n}") }

fn lists(size: Size) -> List<List<Int>> { List.filled_by(10, n => List.filled(size, n)) }

pub fn verify() {
  verify_keys("texts", Bag<Text>.of(["1", "2", "3", "4", "5"]), texts(1), texts(1_000_000))
  verify_keys("lists", Bag.of(lists(1)[1..6]), lists(2), lists(100_000))
}
