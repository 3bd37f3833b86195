# hashbag
This Stet package has *bags*, which are sets that keep a count for each key. It's for programs that
compare inventories or word counts, or that fill orders from a stock. A bag keeps its keys sorted by
hash, so it combines with another in one sweep. With a million keys, that's several times as fast as
combining Maps of counts, though a bag takes about twice as long to fill.

## A first program
If this folder is named hashbag, run these commands in the folder above it:

```sh
stet new shop tool empty
cd shop
stet add ../hashbag local/hashbag
```

Replace src/main.stet with this:

```stet
import local/hashbag { Bag }

fn main() {
  var stock = Bag<Text>.new()
  stock.add("bolt", 40)
  stock.add("nut")
  order = Bag<Text>.of(["bolt", "nut", "nut", "nut"])

  for (part, count) in order.difference(stock).entries() {
    Console.print("short of {count} x {part}")
  }
}
```

Then `stet run` prints `short of 2 x nut`. For a longer program to start from, see demo/main.stet.

## The calls
| Call | What it does |
|-|-|
| `Bag<K>.new()`, `Bag.of(keys)` | Makes an empty bag, or counts a slice's keys. |
| `add(key, count = 1)`, `add_all(bag)` | Adds one key's count, or all of a bag's, in place. |
| `remove(key, count = 1)` | Lowers a count, stopping at zero, and returns how many it removed. |
| `count(key)`, `has(key)` | Looks up one key. A missing key's count is 0. |
| `size()`, `is_empty()`, `total()` | `size` counts the different keys, and `total` adds up their counts. |
| `entries()` | Gives each key and its count, in a shuffled order. |
| `a.sum(b)`, `a.difference(b)` | Adds the counts, or subtracts them and stops at zero, in a new bag. |
| `a.union(b)`, `a.intersection(b)` | Takes the larger or the smaller of each key's counts, in a new bag. |
| `a.contains(b)`, `a == b` | Says whether `a` has each key at least as often as `b`, or exactly as often. |
| `stock.how_many_fit(kit)` | Gives `:up_to(n)` whole kits, or `:unlimited` if the kit is empty. |
| `stock.shortfall(kit, times)` | Gives the bag to buy for that many kits. |
| `stock.take_all(kit, times = 1)` | Takes that many kits out in place, or fails with `Shortage { fit }`, which says how many fit. |
| `stock.ship(order)` | Takes out in place what there is of an order, and gives a `Shipment { shipped, owed }`. |
| `stock.move_to(edit other, kit, times = 1)` | Takes kits out as `take_all` does, and adds them to another stock. |

Stocks, orders and kits are all ordinary bags. Over a run of calls, `add_all` and the calls on a stock
take time in proportion to the bags that you pass, however large the stock is.

Integers of up to 64 bits, Bool, Char, Text and Str are keys, and so are pairs and Lists of keys. A
`Bag<Text>` owns its words, and a `Bag<Str>` borrows them. For a type of your own, import `Hashed` and
`join_hashes`, and give a hash that's the same for equal keys:

```stet
data Part { name: Text, millimeters: Int }

Part is Hashed {
  fn hash(self) -> u64 { join_hashes(@name.hash(), @millimeters.hash()) }
}
```

## Limits
- A count can't pass the largest Int. `add`, `add_all`, `sum`, `shortfall` and `move_to` fail with
  `Overflow` if one would. A call that fails changes nothing. A negative count or number of times panics.
- A key has to be equal to itself, and a record that holds a NaN isn't. Storing such a key panics.
- `entries` has the same order on every run. But any change may shuffle a bag afresh, and equal bags
  may list their keys differently.
- The built-in hashes aren't secret, so someone who chooses your keys can make them collide. The answers
  stay right, but take quadratic time. For such keys, store a `siphash` in each and have `hash` return
  it, with one random secret for all the bags that you'll combine.
- Generic code needs `K: Hashed + Owned` to pass a result back to the bag that it came from, as in
  `stock.take_all(stock.intersection(order))`. With just `K: Hashed`, that's refused as `edit-overlap`.
- A move's stocks have to be different bags. For two in one List or Map, write
  `sites.edit_two(a, b, (first, second) => first.move_to(edit second, kit))`.
- `sum` and `union` copy their first bag if you still need it. In a loop the compiler may warn of that,
  and `(copy a).sum(b)` quiets it.

These four steps take quadratic time in a loop, though they look as if they wouldn't:

| This is slow | Why | Write this instead |
|-|-|-|
| `stock = stock.difference(order)` | It lays out the whole stock again. | `stock.take_all(order)` or `stock.ship(order)` |
| `all = all.sum(bag)`, if you catch its `Overflow` or `all` is in a field or a Map | `all` is copied if it has to outlast a failure. | `all.add_all(bag)` |
| `all = bag.sum(all)` or `bag.union(all)` | It copies all of the second bag, with no warning. | `all.add_all(bag)` or `all = all.union(bag)` |
| `sites[name] = sites[name].union(bag)` | The compiler copies a Map's entry, and in some builds a List's item. | `edit site = sites.get_or_insert(name, Bag.new())`, and then `site = site.union(bag)` |

## What's proved, and what's only tested
**The counts are proved** for bags of any size, whichever keys share a hash, as long as the keys are
*plain*. A plain key always gives the same hash, and is `==` only to an identical key. That's proved of
the integers, Bool, Char, Text and Str, and of one example each of a pair, a List and a record. A key
that holds a float isn't plain, and nor is one with its own `==`, such as a name that ignores capitals.
- Every call gives or leaves exactly the counts that the table of calls describes, and `contains`,
  `==` and `how_many_fit` give the right answers. `entries` gives each key just once, with its count.
- A call fails just when a count would be too large or a stock is short, and then changes nothing.
- Filling and moving make no part and lose none. `take_all` succeeds just when `how_many_fit` allows
  that many, and just when `shortfall` is empty.
- No zero count is stored, no key is stored twice, and a search finds every key that's stored.

**How bags are combined is proved** too, for every type of key unless it says otherwise.
- Combining fills at most one new table, or adds one sorted batch in place. That's proved for Int,
  Text and one record, which cover the three ways of storing a key.
- An intersection doesn't sweep a bag that has over four times as many keys as the other, and nor do
  `small.difference(large)` and `large.contains(small)`.
- `sum`, `union` and `add_all` don't rebuild a first bag that has over eight times as many keys as the
  second, unless it's full or the two have at most 64 keys between them.
- The compiler checks that combining, comparing, filling and moving hash no key again, and that they
  can't change a bag that they only read.

The proofs are about calls that return, so they don't rule out a panic. Some indexes and totals are
checked at run time, and `stet add` says how many. That a new key is equal to itself is checked on
every call that stores one.

**These are only tested:**
- `add_all` and the calls on a stock take time in proportion to the bags that you pass, and long keys
  that they don't touch don't slow them. Where a far larger bag isn't swept, no other loop goes
  through it either.
- Keys are spread evenly, gathering `entries` into another bag stays quick, and a bag's memory follows
  its number of keys.
- Keys that aren't plain are counted rightly and can be found again, and the right one of two equal
  keys is kept. NOTES.md says which that is.
- `Bag.of`, `add` and `remove` hash each key that they're given just once.

## Working on the package
Start with hashbag.stet, which has the public calls and their claims. NOTES.md lists the rules to keep.
Run `stet test` as you work. Before a change lands, run `stet prove --thorough`, which takes about
twenty minutes the first time, and `stet test --thorough --scripts`. Each program in this
folder is proved by itself, and has to call `intersection`, `difference` and `contains`. Otherwise the
prover has no type of key for their lemmas, and some of those fail.

| Where | What's there |
|-|-|
| x.tests | These test the module x.stet beside them. |
| tests/ | These test the whole package, a subject to a file. Their shared helpers are in tests/helpers/. |
| test/ | These are the scripts that `--scripts` runs. Each runs one module of large/, and can be run by itself from this folder. |
| large/ | These time the package and check its answers, on bags of a million keys. |
| proofs/ | These are the lemmas. model.stet and naming.stet say what a table and a bag hold, as plain lists. |
| bench/ | These are benchmarks, to build with `stet build`. |
