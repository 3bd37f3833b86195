// Times a run on stocks that are kept in each kind of place, since the compiler might copy a bag to
// edit it in some of them.
import hashbag { Bag, Hashed }
import ./timer { timed }

pub type Place = variable | field | list | map

pub data Depot<K: Hashed> { store: Bag<K>, van: Bag<K> }

// Does what `timed` does, to one stock that's kept in this place.
pub fn Place.timed_stock<K: Hashed>(
  self,
  what: Str,
  allowed: Duration,
  first: Bag<K>,
  steps: Size,
  step: fn(edit Bag<K>, Size),
) -> Bag<K> {
  run = "{what}, in a {@name}"
  match self {
    :variable => timed(run, allowed, () => copy first, steps, step)
    :field =>
      timed(run, allowed, () => alone(first), steps, (kept, n) => step(edit kept.store, n)).store
    :list => {
      var shelves = timed(run, allowed, () => alone(first).list(), steps, (kept, n) => {
        step(edit kept[1], n)
      })

      shelves.remove(1)
    }
    :map => {
      var sites = timed(run, allowed, () => alone(first).map(), steps, (kept, n) => {
        step(edit kept["store"], n)
      })

      sites.swap_remove("store") else panic("it was put there")
    }
  }
}

// The same, for two stocks. Each step is given the store, and then the van.
pub fn Place.timed_depot<K: Hashed>(
  self,
  what: Str,
  allowed: Duration,
  first: Depot<K>,
  steps: Size,
  step: fn(edit Bag<K>, edit Bag<K>, Size),
) -> Depot<K> {
  run = "{what}, in a {@name}"
  match self {
    :variable => {
      (store, van) = timed(run, allowed, () => (first.store, first.van), steps, (kept, n) => {
        step(edit kept.0, edit kept.1, n)
      })

      Depot { store, van }
    }
    :field => timed(
      run,
      allowed,
      () => copy first,
      steps,
      (kept, n) => step(edit kept.store, edit kept.van, n),
    )
    :list => {
      shelves = timed(run, allowed, () => first.list(), steps, (kept, n) => {
        kept.edit_two(1, 0, (store, van) => step(edit store, edit van, n))
      })

      Depot { store: shelves[1], van: shelves[0] }
    }
    :map => {
      sites = timed(run, allowed, () => first.map(), steps, (kept, n) => {
        kept.edit_two("store", "van", (store, van) => step(edit store, edit van, n))
      })

      Depot { store: sites["store"], van: sites["van"] }
    }
  }
}

fn alone<K: Hashed>(take store: Bag<K>) -> Depot<K> { Depot { store, van: Bag.new() } }

fn Depot.list(take self) -> List<Bag<K>> { [@van, @store] }

fn Depot.map(take self) -> Map<Text, Bag<K>> {
  var sites = Map<Text, Bag<K>>()
  sites["store"] = take @store
  sites["van"] = take @van
  sites
}
