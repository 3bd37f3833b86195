# Notes

## Open questions about the spec
- **How large may a count be?** The spec asks for ordinary arithmetic, and gives no limit. A count
  is an Int here, and a call whose answer would pass 2^63 - 1 fails. It never wraps or clamps.
- **Do keys come from people who might attack the table?** Two bags can only be swept together if
  they order keys alike, so a key's hash depends on the key alone, and no bag has a secret seed.
  Someone who picks keys to collide can make a bag slow, though never wrong.
- **Does a `Bag<Text>` have to work as a `const`?** It does today, so each result copies its words.
  Sharing them between bags was timed to make combining word bags about twice as fast. But that
  needs a Frozen, which a constant can't hold, so callers with such a constant would stop compiling.
- **Should there be a sum in place, such as `all.add_all(bag)`?** There's none today. `sum` can fail,
  so a caller that keeps its bag after a failure has it copied for every call. Gathering 40,000 small
  bags into one that's in a Map took 17 s. Adding each entry is quick, but can fail halfway.
- **Should a bag work as a worklist, with a call that takes out any one key?** There's none today.
  Taking the first of `entries` until 80,000 keys are gone took 4 s, and that grows with the square.

## Rules that must always hold
1. Every result has exactly the counts that ordinary arithmetic on the two bags gives, even when
   different keys have the same hash.
2. A key whose count is zero is never stored.
3. Combining or comparing two bags leaves both as they were, and a call that fails changes nothing.
4. A key that's in a bag is always found: slots stay sorted by hash, and no gap comes between a key
   and the slot where the search for it starts.
5. A result is laid out in one pass, and no key is hashed again.
6. Intersecting a small bag with a far larger one probes the larger one, and doesn't sweep it.
7. Gathering small bags by `all = all.sum(bag)` or `union` takes time in proportion to the small ones,
   unless the caller still needs the old bag, as it does if it carries on after an `Overflow`.

## Other rules
- `entries` must not give keys in hash order. Adding them to another bag in that order would take
  quadratic time (listing.stet).
- A bag must not order its keys by a hash that callers use too. One shard of a program's keys would
  pile up in one part of the table (`scramble` in numbers.stet).
- A bag's memory follows its number of keys: it shrinks as keys are removed, and a small result of
  two large bags is small. It may hold on to keys that it no longer counts, or to second copies, but
  never to more than twice as many keys as it has.
- Keys can be `==` and still differ. A bag then keeps the one that it was given first. A sum, union or
  difference keeps the first bag's, and an intersection keeps that of the bag with fewer keys.
- Adding a count of 0 stores nothing. A negative count is the caller's mistake, and panics.
