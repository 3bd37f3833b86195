# Reviews

## 2027-01-07, at 7094a69
I found no wrong count, lost part or panic. I found two bugs in speed, and the first is serious.

Everything was tried from another program that had added the package, in an optimized build:
- 2.4 million random steps beside plain lists of counts, with every call that changes, combines or
  compares bags. The keys were Ints, i32s, pairs, odd texts (empty, with zero bytes, around 12 bytes
  long), and records that are equal but differ, up to 150 to a hash. The counts included those around
  2^24 and the largest Int. Every count, failure and kept key was right.
- Timed moves with up to a million keys: draining a stock, going to and fro, a stock as its own kit,
  a kit in the same record or List as the stocks, and orders that were cut from a stock's `entries`.
- A program like the README's example of a move, with a `const` kit, which runs and passes `stet release`.

### Bug 1: taking the first few entries of many small bags takes quadratic time
Each order has ten parts, and the van gets whichever five `entries` lists first:

```stet
orders = 100_000
var store = Bag.of(List.filled_by(10 * orders, i => i)), van = Bag<Int>.new()
for n in 0..orders {
  order = Bag.of(List.filled_by(10, j => 10 * n + j))
  var half = Bag<Int>.new()
  for (part, count) in order.entries() {
    if half.size() < 5 { half.add(part, count) }
  }

  store.move_to(edit van, half)
}
```

**Right:** well under a second, as when the five are picked by `part % 10 < 5`. The ticket's second
rule, and rule 13 in NOTES.md, say that moves take time in proportion to the orders. These keys are
consecutive numbers, and nobody chose them to collide. README.md says that `entries` has no particular
order, and NOTES.md that it must not be hash order.

**Seen:** two and a half minutes, and four times as long for twice the orders. The stocks' sizes were right.

| Orders | Five by `part % 10 < 5` | First five of `entries` |
|-:|-:|-:|
| 25,000 | 0.05 s | 9 s |
| 50,000 | 0.11 s | 39 s |
| 100,000 | 0.17 s | 155 s |
| 200,000 | 0.44 s | stopped at 500 s |

It happens with `add` and with texts too. Make 100,000 bags of ten words, "part-0" to "part-999999",
and add each bag's first entry to one bag. That takes 3.6 s, or 0.06 s with each bag's lowest-numbered
word. For 50,000 bags it takes 0.8 s.

### Bug 2: a stock's long keys slow down moves that don't touch them
The store has one each of "1" to "5", and so has the kit. The van has ten other keys, which are
`"x".repeat(1_000_000) + "{i}"` for i from 0 to 9. Move the kit to the van and back, 100,000 times.

**Right:** about 0.09 s, as when those ten keys have 11 bytes each. By rule 13, the time follows the kit,
however large the stocks are.

**Seen:** 30 s. It takes very long keys, such as whole documents, so few users will meet it.

### For the owner to decide
These look deliberate, and each is in README.md, NOTES.md or a test. I tried them all.
- **Someone who supplies keys can stall a program.** Counting 100,000 Ints that were chosen to collide
  took 4.3 s, against 0.007 s for ordinary ones. Should the built-in keys be safe from that?
- **Three natural loops are quadratic,** as README.md warns. On a million keys, 1,000 rounds of
  `stock = stock.difference(order)` took 6.6 s, and of `all = all.sum(bag)` with a `catch`, 1.7 s.
  Emptying 200,000 keys by removing the first entry took 18 s. The compiler warns only of the second.
- **A key that holds a NaN is stored, and never found.** Adding it twice gives a size of 2 and a count
  of 0, and the bag isn't `==` to itself. Nothing fails. Should such a key be refused?
- **A move can fail with `Overflow`,** which the ticket doesn't mention. It then changes neither stock.
