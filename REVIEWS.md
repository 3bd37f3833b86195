# Reviews
Nothing below is still open. Bugs 1 and 2 are fixed, a key that holds a NaN is refused, and README.md
lists bug 3 with the other loops that stay slow. The owner has settled the other questions.

## 2027-01-07, at 7094a69
I found no wrong count, lost part or panic. I found two bugs in speed, and the first is serious.

Everything was tried from another program that had added the package, in an optimized build:
- 2.4 million random steps beside plain lists of counts, with every call that changes, combines or
  compares bags. The keys were Ints, i32s, pairs, odd texts (empty, with zero bytes, around 12 bytes
  long), and records that are equal but differ, up to 150 to a hash. The counts included those around
  2^24 and the largest Int. Every count, failure and kept key was right.
- Timed moves with up to a million keys: draining a stock, going to and fro, a stock as its own kit,
  a kit in the same record or List as the stocks, and orders that were cut from a stock's `entries`.
- A program like the README's example of a move, with a `const` kit, which runs and passes `stet release`.

### Bug 1: taking the first few entries of many small bags takes quadratic time
Each order has ten parts, and the van gets whichever five `entries` lists first:

```stet
orders = 100_000
var store = Bag.of(List.filled_by(10 * orders, i => i)), van = Bag<Int>.new()
for n in 0..orders {
  order = Bag.of(List.filled_by(10, j => 10 * n + j))
  var half = Bag<Int>.new()
  for (part, count) in order.entries() {
    if half.size() < 5 { half.add(part, count) }
  }

  store.move_to(edit van, half)
}
```

**Right:** well under a second, as when the five are picked by `part % 10 < 5`. The ticket's second
rule, and rule 13 in NOTES.md, say that moves take time in proportion to the orders. These keys are
consecutive numbers, and nobody chose them to collide. README.md says that `entries` has no particular
order, and NOTES.md that it must not be hash order.

**Seen:** two and a half minutes, and four times as long for twice the orders. The stocks' sizes were right.

| Orders | Five by `part % 10 < 5` | First five of `entries` |
|-:|-:|-:|
| 25,000 | 0.05 s | 9 s |
| 50,000 | 0.11 s | 39 s |
| 100,000 | 0.17 s | 155 s |
| 200,000 | 0.44 s | stopped at 500 s |

It happens with `add` and with texts too. Make 100,000 bags of ten words, "part-0" to "part-999999",
and add each bag's first entry to one bag. That takes 3.6 s, or 0.06 s with each bag's lowest-numbered
word. For 50,000 bags it takes 0.8 s.

### Bug 2: a stock's long keys slow down moves that don't touch them
The store has one each of "1" to "5", and so has the kit. The van has ten other keys, which are
`"x".repeat(1_000_000) + "{i}"` for i from 0 to 9. Move the kit to the van and back, 100,000 times.

**Right:** about 0.09 s, as when those ten keys have 11 bytes each. By rule 13, the time follows the kit,
however large the stocks are.

**Seen:** 30 s. It takes very long keys, such as whole documents, so few users will meet it.

### For the owner to decide
These look deliberate, and each is in README.md, NOTES.md or a test. I tried them all.
- **Someone who supplies keys can stall a program.** Counting 100,000 Ints that were chosen to collide
  took 4.3 s, against 0.007 s for ordinary ones. Should the built-in keys be safe from that?
- **Three natural loops are quadratic,** as README.md warns. On a million keys, 1,000 rounds of
  `stock = stock.difference(order)` took 6.6 s, and of `all = all.sum(bag)` with a `catch`, 1.7 s.
  Emptying 200,000 keys by removing the first entry took 18 s. The compiler warns only of the second.
- **A key that holds a NaN is stored, and never found.** Adding it twice gives a size of 2 and a count
  of 0, and the bag isn't `==` to itself. Nothing fails. Should such a key be refused?
- **A move can fail with `Overflow`,** which the ticket doesn't mention. It then changes neither stock.

## 2027-01-07, a second review, at 610b413
I found no wrong count, lost part or panic either. Bug 1 reaches further than is recorded above, and
there's one new bug in speed, which is minor. The code hasn't changed since the review above.

I looked where that one didn't, from another program that had added the package:
- 277,800 random steps beside plain lists of counts, drawing on up to 200,000 keys, with counts up to the
  largest Int. The keys were u64, u32, u16, i8, Bool, Char, non-ASCII texts, Lists, Lists of Lists, a refined
  Text, a Frozen and a Box. For three of those, shorter runs as JavaScript, with `--dev` and with `--no-avx512`.
- A million keys in each of 15 patterns, such as grids, URLs and shared prefixes. None was slow.
- Results that go straight back in, as in `stock.take_all(stock.intersection(order))`, with keys that own
  and keys that borrow. Stocks in an optional, a variant, a Frozen and a Map, and two that 64 tasks share.
- Large `const` bags, `==` on bags inside Lists, tuples and Maps, and the memory of 100 small results
  of large bags. `stet prove deps` passes in the calling program.

### Bug 1 again: it also affects large bags, and callers who use every entry
README.md warns only of the first few entries of a *small* bag. A cure should be tried on these too.
In each, bag i has the Ints from `size * i` up to `size * (i + 1)`, once each, and `all` starts empty.

```stet
// A. Add all of every bag, taking an entry from each in turn. 4,000 bags of 1,000 keys.
lists = bags.map(bag => bag.entries().list())
for at in 0..1000 { for list in lists { all.add(list[at].0, list[at].1) } }

// B. Take 20 entries from each large bag. 20,000 bags of 1,000 keys.
for bag in bags { for (key, count) in bag.entries().list()[..20] { all.add(key, count) } }

// C. Tally each bag's commonest key, where counts tie. 400,000 bags of 10 keys.
for bag in bags {
  (key, _) = bag.entries().list().max_by(((_, count)) => count) else continue
  all.add(key)
}
```

**Right:** a second or so. A takes 0.7 s if each list is sorted by key first, and C takes 0.12 s if ties go
to the highest key. Nobody chose these keys to collide, and NOTES.md says that `entries` must not be
in an order that makes adding them quadratic.

**Seen:** about a minute each, and four times as long for twice the bags. The sizes were right.

| | A quarter of the bags | Half | All |
|-|-:|-:|-:|
| A | 4.0 s | 16 s | 67 s |
| B | 2.9 s | 13 s | 56 s |
| C | 3.6 s | 14 s | 59 s |

### Bug 3: gathering by `union` into a Map's entry takes quadratic time
```stet
bags = List.filled_by(100_000, i => Bag.of(List.filled_by(10, j => 10 * i + j)))
var sites = Map<Text, Bag<Int>>()
sites["north"] = Bag.new()
for bag in bags { sites["north"] = sites["north"].union(bag) }
```

**Right:** about 0.2 s. Rule 7 in NOTES.md says that gathering by `union` takes time in proportion to the small
bags, where the old bag isn't needed again. README.md excepts only a `sum` that has to outlast an
`Overflow`. A union can't fail, and the `add_all` that README.md offers instead gives other counts.

**Seen:** 74 s, after 4.7 s for 25,000 bags and 19 s for 50,000. The size was right. It's minor, since the
compiler warns of a copy, and `edit site = sites.get_or_insert(…)` with `site = site.union(bag)` takes 0.2 s.
A union into a field, a List's item or an `edit` parameter is quick.

### For the owner to decide
- **`all = bag.sum(all)` and `all = bag.union(all)` are quadratic,** with no warning from the compiler.
  40,000 bags of ten keys took 42 s, against 0.08 s with `all` first. README.md says that it's the first
  bag's memory that's used again, but its list of slow loops leaves this one out. Should either order be quick?
- **Generic code can't pass a result back to the bag that it came from.** With `K: Hashed`,
  `stock.take_all(stock.intersection(order))` is refused as `edit-overlap`. It compiles with
  `K: Hashed + Owned`, and for `Bag<Str>`. README.md doesn't mention that.
