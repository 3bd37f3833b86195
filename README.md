# hashbag
Counted sets, for programs that compare inventories or word bags. A bag's slots stay sorted by hash,
with gaps between them. So a lookup goes straight to its key, and two bags are combined by a sweep
through both arrays, without hashing any key again.

Add it to a program with `stet add DIR local/hashbag`, where DIR is this folder.

```stet
import local/hashbag { Bag }

fn main() {
  var stock = Bag<Text>.new()
  stock.add("bolt", 40)
  stock.add("nut")
  order = Bag<Text>.of(["bolt", "nut", "nut", "nut"])

  if not stock.contains(order) {
    for (part, count) in order.difference(stock).entries() {
      Console.print("short of {count} x {part}")  // short of 2 x nut
    }
  }
}
```

| Call | What it does |
|-|-|
| `Bag<K>.new()`, `Bag.of(keys)` | Makes an empty bag, or counts a slice's keys. |
| `add(key, count = 1)` | Raises a count. It fails with `Overflow` past the largest Int. |
| `add_all(bag)` | Adds all of a bag's counts in place, or fails with `Overflow` and changes nothing. |
| `remove(key, count = 1)` | Lowers a count, stopping at zero, and returns how many it removed. |
| `count(key)`, `has(key)` | Looks up one key. A missing key's count is 0. |
| `size()`, `is_empty()`, `total()` | `size` counts the different keys, and `total` adds up their counts. |
| `entries()` | Gives each key and its count, in a shuffled order. |
| `a.sum(b)` | Adds the counts. It fails with `Overflow` past the largest Int. |
| `a.union(b)`, `a.intersection(b)` | Takes the larger or the smaller of each key's counts. |
| `a.difference(b)` | Subtracts the counts, stopping at zero. |
| `a.contains(b)`, `a == b` | Whether `a` has each key at least as often as `b`, or exactly as often. |
| `stock.how_many_fit(kit)` | Gives `:up_to(n)` whole kits, or `:unlimited` if the kit is empty. |
| `stock.shortfall(kit, times)` | Gives the bag to buy for that many kits. It fails with `Overflow` if a count of that bag would pass the largest Int. |
| `stock.take_all(kit, times = 1)` | Takes that many kits out in place, or fails with `Shortage { fit }` and changes nothing. |
| `stock.ship(order)` | Takes out in place what there is of an order, and gives a `Shipment { shipped, owed }`. |
| `stock.move_to(edit other, kit, times = 1)` | Moves that many kits to another stock in place, or fails with `Shortage { fit }` or `Overflow` and changes neither. |

Combining returns a new bag, and leaves both inputs as they were. If one bag has over four times as
many keys as the other, an intersection takes time in proportion to the smaller one. So do
`small.difference(large)` and `large.contains(small)`. A bag keeps its total, so that's free to read.

`entries` takes time in proportion to the entries that you read, and you can gather any of them into
another bag, such as the first few of each of many bags. A program gets the same order on every run.
But any change to a bag may shuffle it afresh, and equal bags may list their keys differently.

**To gather many bags into one, use `add_all`.** Over a run of calls, it takes time in proportion to
the bags that you add, however large `all` is. That holds if `all` is in a field, a List or a Map, and
if you carry on after a failure:

```stet
for bag in deliveries {
  all.add_all(bag) catch _ { Log.line("skipped a delivery, and booked none of it") }
}
```

`sum` and `union` use their first bag's memory again if you've finished with it. If you still need the
first bag, it's copied for you. In a loop the compiler may warn of that, and `(copy a).sum(b)` quiets it.

Four loops take quadratic time, though they look as if they wouldn't:
- **Shipping by `stock = stock.difference(order)`.** That lays out the whole stock again for each
  order. Write `stock.take_all(order)` or `stock.ship(order)` instead.
- **Gathering by `all = all.sum(bag)`, if the bag has to outlast an `Overflow`.** It's then copied at
  every step. That happens if you catch the failure and carry on, and can if the bag is in a field or a
  Map. Write `all.add_all(bag)` instead.
- **Gathering by `all = bag.sum(all)` or `all = bag.union(all)`, with the small bag first.** That copies
  all of `all` at every step, and the compiler doesn't warn of it. Put the large bag first, and write
  `all.add_all(bag)` or `all = all.union(bag)`.
- **Gathering into a Map's entry by `sites["north"] = sites["north"].union(bag)`.** The compiler copies
  the entry at every step, and warns of that. Some builds copy a List's item too. Name it with `edit` first:

  ```stet
  for bag in deliveries {
    edit site = sites.get_or_insert("north", Bag.new())
    site = site.union(bag)
  }
  ```

demo/main.stet is a longer program to start from.

## Filling orders
An order or a kit is an ordinary bag, and is left as it was. `ship` sends what the stock has, and
what's still owed is a back order that you can ship later:

```stet
var stock = Bag<Text>.new(), order = Bag<Text>.new()
stock.add("bolt", 40)
stock.add("nut", 10)
order.add("bolt", 12)
order.add("nut", 12)

first = stock.ship(order)  // 12 bolts and 10 nuts are shipped, and 2 nuts are owed.
stock.add_all(Bag.of(["nut", "nut", "nut", "nut", "nut"]))
second = stock.ship(first.owed)  // The 2 nuts are shipped, and nothing is owed.
Console.print("sent {second.shipped.total()} more, and owe {second.owed.total()}")
```

`take_all` is for all or nothing. That stock now has 28 bolts and 3 nuts:

```stet
kit = Bag<Text>.of(["bolt", "nut", "nut"])
stock.take_all(kit, 4) catch shortage {
  to_buy = stock.shortfall(kit, 4)
  Console.print("only {shortage.fit} fit, so buy {to_buy.count("nut")} nuts")  // 1 fits, and 5 nuts
}
```

- A kit's count times `times` may pass the largest Int. For `take_all`, that's just a shortage.
- Zero times, or an empty kit, asks for nothing. A negative number of times panics.
- If two keys are equal but differ, the stock keeps its own, and the bags that you get have the order's.
- Over a run of calls, the time is in proportion to the orders and kits, however large the stock and
  the number of times are. That holds if calls fail, and if the stock is in a field, a List or a Map.
  A key that runs out is gone, and now and then a call shrinks the stock's memory to fit.

## Moving orders between stocks
`move_to` takes an order or a kit out of one stock, and adds it to another:

```stet
var store = Bag<Text>.new(), van = Bag<Text>.new()
store.add("bolt", 40)
store.add("nut", 10)
kit = Bag<Text>.of(["bolt", "nut", "nut"])

store.move_to(edit van, kit, 3)  // The van has 3 bolts and 6 nuts, and the store 37 and 4.
store.move_to(edit van, kit, 3) catch Shortage(shortage) {
  Console.print("only {shortage.fit} more fit, so none were moved")  // 2 fit
}
```

- A move that fails changes neither stock. If the first is short, it fails as `take_all` does.
  Otherwise it fails with `Overflow` if a count in the second would pass the largest Int.
- Zero times, or an empty kit, moves nothing. A negative number of times panics.
- If two keys are equal but differ, each stock keeps its own. A key that's new to the second is the kit's.
- Over a run of calls, the time is in proportion to the orders and kits, however large the stocks and
  the number of times are, and even if calls fail.
- The stocks have to be different bags. For two in one List or Map, write
  `sites.edit_two(a, b, (first, second) => first.move_to(edit second, kit))`.

## Keys
Integers of up to 64 bits, Bool, Char, Text and Str are keys, and so are pairs and Lists of keys. A
`Bag<Text>` owns its words, and a Str that you pass to it is copied first. A `Bag<Str>` borrows its
words and copies none. For a type of your own, give a hash that's the same for equal keys:

```stet
import local/hashbag { Hashed, join_hashes }

data Part { name: Text, millimeters: Int }

Part is Hashed {
  fn hash(self) -> u64 { join_hashes(@name.hash(), @millimeters.hash()) }
}
```

Keys can be of any length. Over a run of calls, adding, removing, filling and moving aren't slowed by
long keys that they don't touch.

**A key has to be equal to itself,** or it could never be found again. A record that holds a NaN isn't.
`add` and `Bag.of` panic rather than store such a key. Looking one up or removing it finds nothing.

**The built-in hashes aren't secret,** since all bags have to agree on one order. Someone who chooses
your keys can make them collide. The answers stay right, but take quadratic time. For such keys,
store a keyed hash in each, with one random secret for all the bags that you'll combine:

```stet
import local/hashbag { Hashed }
import siphash

data Word { keyed_hash: u64, text: Text }

Word is Hashed {
  fn hash(self) -> u64 { @keyed_hash }
}

fn word(secret: [u8; 16], text: Str) -> Word {
  Word { keyed_hash: siphash.siphash(secret, text.bytes), text }
}
```

## How a bag is stored
A slot is a 32-bit hash and a small plain cell, in two separate lists (slots.stet, cells.stet). Sweeps
go through the hashes eight at a time, in vector code (sweeping.stet, lineups.stet).

| Keys | Bytes in a slot | Where the key is |
|-|-:|-|
| Int, u64, i32 and u32 | 12 | In the slot alone (numbers.stet) |
| Text | 20 | In a list. One of up to 12 bytes is also spelled out by its slot (words.stet) |
| Any other | 12 | In a list (keys.stet) |

Once any count in a bag reaches 2^24, each of its slots takes 8 bytes more, and sweeps are slower.

## Speed
These times are from a shared machine, whose runs varied by up to a half.

`stet build bench/load.stet -o tmp/load && tmp/load 3` runs the two jobs that the package was tuned on.
Together they peak at 124 MB, down from 179 MB.

| Milliseconds to | Before tuning | Now |
|-|-:|-:|
| Count 1,000 documents of 2,000 words | 236 | 231 |
| Combine 20,000 pairs of those bags in five ways | 7,628 | 2,684 |
| Sum all 1,000, a bag at a time | 5,192 | 72 |
| Fill two bags with a million parts each | 185 | 175 |
| Combine those two in five ways, ten times | 1,882 | 615 |
| Look up two million parts | 108 | 81 |
| Make and check 100,000 orders of 20 parts | 414 | 254 |

About half of the time for the pairs goes on copying and freeing the words that each result owns.
Bags of a few keys didn't gain, and combining two can take up to 0.3 microseconds longer than it did.

`stet build bench/main.stet -o tmp/bench && tmp/bench 1000000` times two bags that share half of their
keys, beside the same work on a `Map` of counts. These are milliseconds for a million keys in each.

| | Int keys | in a Map | Text keys | in a Map |
|-|-:|-:|-:|-:|
| Sum | 20 | 72 | 79 | 194 |
| Union | 20 | 71 | 80 | 193 |
| Intersection | 9 | 60 | 33 | 140 |
| Intersection with 1,000 keys | 0.009 | 0.013 | 0.017 | 0.024 |
| Difference | 10 | 43 | 35 | 99 |
| Containing a bag of half the size | 4 | 18 | 5 | 36 |
| Counting a million keys | 65 | 35 | 135 | 69 |
| A million lookups | 37 | 39 | 55 | 80 |

The gain is in combining bags. At 30,000 keys, that's from about as fast as with a Map to three times
as fast, and counting takes about three times as long.

Filling 100,000 orders of 20 parts from a stock of a million takes about 0.15 seconds by `take_all`, and
0.2 by `ship`. With Text keys it's 0.35 and 0.5. Moving them to another stock of a million takes about
0.35 seconds, or 0.65 with Text keys.

## What's proved, and what's tested
**The counts are proved** for bags and counts of any size, whichever keys share a hash. The keys have
to be *plain*: a key always gives the same `hash`, and is `==` only to an identical key. That's proved
of the integers, Bool, Char, Text and Str, and of one example each of a pair, a List and a record. A
key that holds a float isn't plain, and nor is one with its own `==`, such as a name that ignores capitals.
- `sum`, `union`, `intersection` and `difference` give every key exactly the count that arithmetic
  does. `Bag.of`, `add` and `remove` change the right count by the right amount, and no other.
  `add_all` leaves exactly the counts that `sum` gives. `add`, `add_all` and `sum` fail just when a
  count would pass the largest Int, and a failed `add` or `add_all` changes nothing.
- `how_many_fit` gives the largest number of kits that the stock has enough for, and `:unlimited` just
  for an empty kit. `shortfall` gives exact counts, and fails just when one would pass the largest Int.
- `take_all` takes exactly what's asked for, or else changes nothing and says how many fit. It succeeds
  just when `how_many_fit` allows that many, and just when `shortfall` is empty.
- `ship` sends as much of each key as it can. What's shipped and what stays add up to the stock.
  What's shipped and what's owed add up to the order.
- `move_to` takes exactly what's asked for from one stock and adds it to the other, or else changes
  neither, so no part is made or lost. It fails with a shortage just when `take_all` would, and says how
  many fit. Otherwise it fails just when a count in the second stock would pass the largest Int.
- `count` and `has` find every key that's stored. `contains` and `==` give the right answers.
- `entries` gives each of a bag's keys just once, as it went in, with its count. It gives no other key.
- In every bag, no zero count is stored, no key is stored twice, the slots are sorted by hash, and no
  gap hides a key. `size` is the number of stored keys, and `total` is the sum of their counts.

**How bags are combined is proved** too. The first of these is proved for Int, Text and one record, a
type for each way of storing a key. The other two hold for every type of key.
- Combining two bags fills at most one new table, or else adds one sorted batch of entries in place.
  So does `add_all`.
- An intersection doesn't sweep if one bag has over four times as many keys as the other. Nor do
  `small.difference(large)` and `large.contains(small)`. They look up the smaller bag's keys in the
  larger, unless the two have at most 64 keys between them.
- `sum`, `union` and `add_all` don't rebuild a first bag that has over eight times as many keys as the
  second, unless the two have at most 64 keys between them or the first is full. If it's full, they ask
  for a new table with room for a third more keys.

The proofs cover the vector code and counts of 2^24 or more. They don't cover:
- **Panics.** They're about calls that return. `stet add` reports 98 guards that are checked at run
  time, and 5 calls of `panic`. Most of the guards are on indexes, and the rest are mostly on totals,
  and on sizes that no machine could reach. The compiler finds no loop that may not end.
- **Time and memory.** They don't say how soon a table is full, or how long a lookup takes. Nor do they
  count the copy that `sum` and `union` make of a first bag that you still need.

Checked by the compiler, for every type of key:
- Combining bags can't change one that the caller still has, and `a.add_all(b)` can't change `b`.
  Filling and moving can't change the order or the kit, and `how_many_fit` and `shortfall` can't change
  the stock.
- Combining, `add_all` and `shortfall` never reach `Table.resize`, so a result isn't built by adding a
  key at a time.
- Combining, comparing, `add_all` and the five calls on a stock never reach `hash_of`, which is generic
  code's only way to make a slot's hash. A key's own `hash` is never reached either. That's checked on
  one record type, which stands for the rest, since generic code can't tell types apart.

Only tested:
- Gathering a bag's `entries` into another doesn't take quadratic time. tests/spread.tests checks that
  the keys which many bags list at one place don't pile up, also where the bags share keys.
  test/listing.stet times gathering them, and emptying a bag by removing its first entry each time.
- Keys that have their own test for `==` are counted rightly, and `add_all` keeps a bag's own. So does
  a stock, and what's short, shipped or owed has the order's. In a move each stock keeps its own, and
  a new key is the kit's.
- Every key that a bag stores can be found again, even if it holds a float or has its own `==`. That a
  new key is equal to itself is checked on every call that stores one.
- A bag's memory follows its number of keys, also as orders use them up.
- Keys are spread evenly over a bag, even if you picked them by a hash such as `splitmix.mix`. The
  order of a key's parts changes its hash, however the calls of `join_hashes` are nested.
- `Bag.of`, `add` and `remove` hash each key that they're given just once, even if the table is resized.
- An intersection, `small.difference(large)` and `large.contains(small)` don't go through a far larger
  bag by some other loop than a sweep. test/probing.stet times each, for each way of storing a key.
- Gathering by `add_all` takes time in proportion to the small bags, even if calls fail.
  test/gathering.stet times that in a variable, a field, a List and a Map, for each way of storing a key.
- Filling orders takes time in proportion to the orders. test/ordering.stet times runs of `take_all`
  and `ship`, and of calls that fail, in those same places and for each way of storing a key. It also
  times an order as large as the stock. test/probing.stet times each of the five calls as a stock grows.
- Moving orders takes time in proportion to the orders. test/moving.stet times runs of moves in those
  same places and for each way of storing a key, with a trillion of each kit and with calls that fail.
- Adding, removing, filling and moving aren't slowed by long keys that they don't touch.
  tests/copying.tests checks that they copy none, and test/lengths.stet times them beside such keys.
- Gathering small bags by `all = all.sum(bag)` or `union` doesn't take quadratic time if no failure is
  caught. test/scale.stet times that on large bags, and test/gathering.stet times unions into a Map's
  entry that's named with `edit`.

The tests also compare every operation with plain lists and Maps of counts, with keys that are spread
evenly, share a hash or crowd either end of the table. test/scale.stet repeats the arithmetic on a
million numbers, and on over 100,000 words.

To read the proofs, start with the claims in hashbag.stet, and the one about `entries` in
proofs/hashbag.stet. model.stet and naming.stet say what a table and a bag hold, as plain lists, and
the lemmas are in proofs/. The conditions for plain keys are `has_plain_keys` and `gives_keys_back`.
`stet doc FILE --code` prints a file without its proofs.
