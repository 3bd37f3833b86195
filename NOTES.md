# Notes

## Open questions about the spec
None.

## Rules that must always hold
1. Every result has exactly the counts that ordinary arithmetic on the two bags gives, even when
   different keys have the same hash.
2. A key whose count is zero is never stored.
3. Combining or comparing two bags leaves both as they were, and a call that fails changes nothing.
4. A key that's in a bag is always found: slots stay sorted by hash, and no gap comes between a key
   and the slot where the search for it starts.
5. A result is laid out in one pass, and no key is hashed again.
6. Intersecting a small bag with a far larger one probes the larger one, and never goes through it,
   whatever the keys are. The same goes for `small.difference(large)` and `large.contains(small)`.
7. Gathering small bags in place takes time in proportion to the small ones, even if the caller carries
   on after an `Overflow`. That's over a run of calls of `add_all`, including those that fail, wherever
   the bag is kept and whatever its keys. So does gathering by `all = all.sum(bag)` or `union`, where
   the old bag isn't needed again. The one limit is an assignment to a Map's entry, as in
   `sites[name] = sites[name].union(bag)`, for which the compiler copies the bag, as it may for a List's
   item. Naming the entry with `edit` first makes the union quick.
8. Adding a bag in place adds all of it, with exact counts, or changes nothing. It fails just when
   `sum` would, and leaves the bag that's added as it was.
9. Filling an order makes no part and loses none. What leaves the stock and what stays add up to what
   it had, what's shipped and what's owed add up to the order, and a take that fails changes nothing.
   The order or the kit is left as it was, and no key is hashed again.
10. The answers about a kit agree. Taking it n times succeeds just when at least n fit, and just when
    nothing is short for n. A product that passes the largest Int is no failure by itself.
11. Filling orders takes time in proportion to the orders and kits, however large the stock and the
    number of times are. That's over a run of calls, including those that fail, that use up keys or
    that are as large as the stock, wherever the stock is kept and whatever its keys.
12. Moving a kit n times takes exactly n times its counts from one stock and adds them to the other, or
    changes neither. It fails with a take's `Shortage` if the first is short, and otherwise with
    `Overflow` if a count in the second would pass the largest Int. The kit is left as it was, and no
    key is hashed again.
13. Over a run of moves, including those that fail, the time is in proportion to the orders and kits,
    however large the two stocks and the number of times are.
14. Gathering entries from many bags never becomes quadratic because of the order in which bags list
    them. It takes time in proportion to the entries that are read, for bags of any size, and also
    where they share keys. A program gets the same order on every run.
15. Every key that a bag stores can be found again. So storing one that isn't equal to itself is the
    caller's mistake, and panics. Looking it up or removing it just finds nothing.
16. Over a run of calls, adding, removing, filling and moving aren't slowed by the length of keys that
    they don't touch. That includes keys that a stock, an order or a kit once had.

## Other rules
- A bag must not order its keys by a hash that callers use too. One shard of a program's keys would
  pile up in one part of the table (`scramble` in numbers.stet).
- A bag's memory follows its number of keys: it shrinks as keys are removed, and a small result of
  two large bags is small. It may hold on to keys that it no longer counts, or to second copies, but
  never to more than twice as many keys as it has.
- Keys can be `==` and still differ. A bag then keeps the one that it was given first. A sum, union or
  difference keeps the first bag's, and so does `add_all`. An intersection keeps that of the bag with
  fewer keys. A stock keeps its own, and what's short, shipped or owed has the order's or the kit's.
  In a move each stock keeps its own, and a key that's new to the second is the kit's.
- Adding a count of 0 stores nothing, and so doesn't panic for any key. A negative count is the caller's
  mistake, and panics. So does a negative number of times, even for an empty kit.
- A bag of texts has to work as a `const`. So each result copies its words, and doesn't share them.
- Hashes have no secret seed. Keys that are chosen to collide make a bag slow, though never wrong, and
  the times in rules 6, 7, 11, 13 and 14 don't allow for them.
