# Notes

## Open questions about the spec
None.

## Rules that must always hold
1. Every result has exactly the counts that ordinary arithmetic on the two bags gives, even when
   different keys have the same hash. `add_all` leaves the counts that `sum` gives, and fails just
   when `sum` would.
2. A key whose count is zero is never stored.
3. A call changes only the bags that it edits in place, and a call that fails changes nothing. So two
   bags that are combined or compared, a bag that's added, an order and a kit are all left as they were.
4. Every key that a bag stores can be found again. Slots stay sorted by hash, and no gap comes between
   a key and the slot where the search for it starts. Storing a key that isn't equal to itself is the
   caller's mistake, and panics. Looking it up or removing it just finds nothing.
5. A result is laid out in one pass. No call hashes a key again once it's in a bag.
6. Intersecting a small bag with a far larger one probes the larger one, and never goes through it,
   whatever the keys are. The same goes for `small.difference(large)` and `large.contains(small)`.
7. Over a run of calls, gathering, filling and moving take time in proportion to the small bags, orders
   and kits, however large the stocks and the number of times are. That includes calls that fail, that
   use up keys or that are as large as the stock, wherever a stock is kept and whatever its keys.
   Gathering means `add_all`, and also `all = all.sum(bag)` or `union` where the old bag isn't needed
   again. The one limit is an assignment to a Map's entry or a List's item, which README.md describes.
8. Over a run of calls, adding, removing, filling and moving aren't slowed by the length of keys that
   they don't touch. That includes keys that a stock, an order or a kit once had.
9. Filling and moving make no part and lose none. What leaves a stock and what stays add up to what it
   had, and what's shipped and what's owed add up to the order. Moving a kit n times takes exactly n
   times its counts from one stock, and adds them to the other.
10. The answers about a kit agree. Taking it n times succeeds just when at least n fit, and just when
    nothing is short for n. A product that passes the largest Int is no failure by itself. A move fails
    with a take's `Shortage` if the first stock is short, and otherwise with `Overflow` just when a
    count in the second would pass the largest Int.
11. Gathering entries from many bags never becomes quadratic because of the order in which bags list
    them. It takes time in proportion to the entries that are read, for bags of any size, and also
    where they share keys. A program gets the same order on every run.

The times in rules 6, 7 and 11 don't allow for keys that were chosen to collide.

## Other rules
- A bag must not order its keys by a hash that callers use too. One shard of a program's keys would
  pile up in one part of the table (`scramble` in numbers.stet).
- A bag's memory follows its number of keys: it shrinks as keys are removed, and a small result of
  two large bags is small. It may hold on to keys that it no longer counts, or to second copies, but
  never to more than twice as many keys as it has.
- Keys can be `==` and still differ. A bag then keeps the one that it was given first. A sum, union or
  difference keeps the first bag's, and so does `add_all`. An intersection keeps that of the bag with
  fewer keys. A stock keeps its own, and what's short, shipped or owed has the order's or the kit's.
  In a move each stock keeps its own, and a key that's new to the second is the kit's.
- Adding a count of 0 stores nothing, and so doesn't panic for any key. Zero times, or an empty kit,
  asks for nothing. A negative number of times panics even for an empty kit.
- A bag of texts has to work as a `const`. So each result copies its words, and doesn't share them.
