// Times calls on short keys, in bags that also have very long ones.
import hashbag { Bag, Hashed }
import ./timer { time_of, timed, verify_that }

const trips = 100_000

// The ways for a kit's keys to come into a van and go again.
type Trip = move | add_and_remove | take_all | ship

fn Trip.make<K: Hashed + Owned>(self, edit store: Bag<K>, edit van: Bag<K>, kit: Bag<K>) {
  match self {
    :move => {
      store.move_to(edit van, kit)
      van.move_to(edit store, kit)
    }
    :add_and_remove => {
      for (key, _) in kit.entries() { van.add(key) }
      for (key, _) in kit.entries() { van.remove(key) }
    }
    :take_all => {
      van.add_all(kit)
      van.take_all(kit)
    }
    :ship => {
      van.add_all(kit)
      verify_that(van.ship(kit).shipped.size() == kit.size(), "what was shipped")
    }
  }
}

fn verify_trips<K: Hashed + Owned>(
  what: Str,
  allowed: Duration,
  trip: Trip,
  kit: Bag<K>,
  kept: [K],
) {
  (store, van) = timed(what, allowed, () => (copy kit, Bag.of(kept)), trips, (stocks, _) => {
    trip.make(edit stocks.0, edit stocks.1, kit)
  })

  verify_that(store == kit and van == Bag.of(kept), what)
}

// The time limit goes by how long the same trips take if the van's keys are short.
fn verify_keys<K: Hashed + Owned>(name: Str, kit: Bag<K>, short: [K], long: [K]) {
  for trip in Trip.all {
    usual = time_of(() => verify_trips("{trip.name} of {name}", forever, trip, kit, short))
    verify_trips("{trip.name}, beside long {name}", usual * 5, trip, kit, long)
  }
}

fn texts(size: Size) -> List<Text> { List.filled_by(10, n => "x".repeat(size) + "{n}") }

fn lists(size: Size) -> List<List<Int>> { List.filled_by(10, n => List.filled(size, n)) }

pub fn verify() {
  verify_keys("texts", Bag<Text>.of(["1", "2", "3", "4", "5"]), texts(1), texts(1_000_000))
  verify_keys("lists", Bag.of(lists(1)[1..6]), lists(2), lists(100_000))
}
