# hashbag
Counted sets, for programs that compare inventories or word bags. A bag's slots stay sorted by hash,
with gaps between them. So a lookup goes straight to its key, and two bags are combined by a sweep
through both arrays, without hashing any key again.

Add it to a program with `stet add DIR local/hashbag`, where DIR is this folder.

```stet
import local/hashbag { Bag }

fn main() {
  var stock = Bag<Text>.new()
  stock.add("bolt", 40)
  stock.add("nut")
  order = Bag<Text>.of(["bolt", "nut", "nut", "nut"])

  if not stock.contains(order) {
    for (part, count) in order.difference(stock).entries() {
      Console.print("short of {count} x {part}")  // short of 2 x nut
    }
  }
}
```

| Call | What it does |
|-|-|
| `Bag<K>.new()`, `Bag.of(keys)` | Makes an empty bag, or counts a slice's keys. |
| `add(key, count = 1)` | Raises a count. It fails with `Overflow` past the largest Int. |
| `remove(key, count = 1)` | Lowers a count, stopping at zero, and returns how many it removed. |
| `count(key)`, `has(key)` | Looks up one key. A missing key's count is 0. |
| `size()`, `is_empty()`, `total()` | `size` counts the different keys, and `total` adds up their counts. |
| `entries()` | Gives each key and its count, in no particular order. |
| `a.sum(b)` | Adds the counts. It fails with `Overflow` past the largest Int. |
| `a.union(b)`, `a.intersection(b)` | Takes the larger or the smaller of each key's counts. |
| `a.difference(b)` | Subtracts the counts, stopping at zero. |
| `a.contains(b)`, `a == b` | Whether `a` has each key at least as often as `b`, or exactly as often. |

Combining returns a new bag, and leaves both inputs as they were. If one bag has over four times as
many keys as the other, an intersection takes time in proportion to the smaller one. So do
`small.difference(large)` and `large.contains(small)`.

demo/main.stet is a longer program to start from.

## Keys
Integers of up to 64 bits, Bool, Char, Text and Str are keys, and so are pairs and Lists of keys. A
`Bag<Text>` owns its words, and a Str that you pass to it is copied first. A `Bag<Str>` borrows its
words and copies none. For a type of your own, give a hash that's the same for equal keys:

```stet
import local/hashbag { Hashed, join_hashes }

data Part { name: Text, millimeters: Int }

Part is Hashed {
  fn hash(self) -> u64 { join_hashes(@name.hash(), @millimeters.hash()) }
}
```

**The built-in hashes aren't secret,** since all bags have to agree on one order. Someone who chooses
your keys can make them collide. The answers stay right, but take quadratic time. For such keys,
store a keyed hash in each, with one random secret for all the bags that you'll combine:

```stet
import local/hashbag { Hashed }
import siphash

data Word { keyed_hash: u64, text: Text }

Word is Hashed {
  fn hash(self) -> u64 { @keyed_hash }
}

fn word(secret: [u8; 16], text: Str) -> Word {
  Word { keyed_hash: siphash.siphash(secret, text.bytes), text }
}
```

## Speed
`stet build bench/main.stet -o tmp/bench && tmp/bench 1000000` times two bags that share half of their
keys, beside the same work on a `Map` of counts. These are milliseconds for a million keys in each,
on a shared machine whose runs varied by up to a half.

| | Int keys | in a Map | Text keys | in a Map |
|-|-:|-:|-:|-:|
| Sum | 30 | 65 | 179 | 263 |
| Union | 32 | 67 | 160 | 237 |
| Intersection | 26 | 69 | 64 | 178 |
| Intersection with 1,000 keys | 0.006 | 0.010 | 0.012 | 0.025 |
| Difference | 27 | 50 | 65 | 113 |
| Containing a bag of half the size | 12 | 21 | 23 | 39 |
| Counting a million keys | 54 | 36 | 172 | 104 |
| A million lookups | 46 | 39 | 132 | 117 |

The gain is in combining bags that don't fit in the cache. At 30,000 keys, most ways of combining
take about as long as with a Map, and counting takes about three times as long.

## What's proved, and what's tested
Proved:
- The arithmetic on one key's two counts is exact for a sum, a union, an intersection and a
  difference, and adding them fails only if the answer is too large for an Int. Pairing each key
  with its counts is only tested.
- `sum`, `union`, `intersection`, `difference` and `contains` never call the function that hashes a
  key for the table.
- An intersection never calls the sweep if one bag has over four times as many keys as the other.
  That probing is quick is only tested.

The compiler sees to it that combining bags can't change them, and that the code which does it has no
way to hash a key. Indexes that it can't prove safe are checked at run time.

Only tested, against plain lists of counts, with keys that are spread evenly, share a hash or crowd
either end of the table:
- Whole results have the right counts, and so does a bag after `add` or `remove`. `contains`, `==`,
  `entries` and `total` give the right answers, and an `add` that fails changes nothing.
- No zero count is stored, the slots stay sorted, and no gap hides a key.

test/scale.stet repeats the arithmetic on a million keys. It also checks that probing is quick, and
that adding one bag's entries to another doesn't take quadratic time.
