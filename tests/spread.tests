// A bag is only quick if its keys are spread over its table. The proofs say nothing of that.
import fnv
import splitmix
import xxh
import ../hashbag { Bag, Hashed, join_hashes }
import ../hashing { hash_of }

// The hashes that a caller has to hand, to split its keys into shards or to take a sample of them.
type Picker = mixed | generated | multiplied | joined | xxh | fnv

fn Picker.hash(self, own: u64) -> u64 {
  match self {
    :mixed => splitmix.mix(own)
    :generated => splitmix.mix(own +% splitmix.increment)
    :multiplied => own *% splitmix.increment
    :joined => join_hashes(own, 0)
    :xxh => xxh.xxh64(own.le_bytes())
    :fnv => fnv.hash_64(own.le_bytes())
  }
}

// Picks 400 keys by two bits of a hash, and expects about 50 in each eighth of a table.
fn expect_spread<K: Hashed>(picker: Picker, shift: u64, key_for: fn(Int) -> K) {
  var eighths = [0; 8], picked = 0, id = 0
  while picked < 400 {
    key = key_for(id)
    if (picker.hash(key.hash()) >> shift) & 3 == 0 {
      eighths[hash_of(key).hash >> 29] += 1
      picked += 1
    }

    id += 1
  }

  expect eighths.all(size => 20 <= size <= 80)
}

test "keys that were picked by some other hash are still spread evenly" {
  picker = each(Picker.all)
  shift: u64 = each(0, 30, 62)
  match each(0..4) {
    0 => expect_spread(picker, shift, id => id)
    1 => expect_spread(picker, shift, id => (id / 9, id % 9))
    2 => expect_spread(picker, shift, id => "{id}")
    else => expect_spread(picker, shift, id => "a text too long to spell out, {id}")
  }
}

// How far these keys are from their homes on average, in a table that's as full as one gets. That's
// about 2 slots if they're spread evenly, and grows with their number if they pile up.
fn crowding(keys: [Int]) -> Int {
  hashes = Set.of(keys).keys().map(key => Int(hash_of(key).hash)).sorted()
  var next = 0, distance = 0
  for hash in hashes {
    home = (hash * hashes.size * 5 / 4) >> 32
    distance += max(next - home, 0)
    next = max(next, home) + 1
  }

  distance / hashes.size
}

// Makes many bags that have `own` keys each, and `shared` keys in common. From each it picks the
// entry that's listed at some place, among all the entries or among those that aren't shared.
fn expect_picks_spread(own: Size, shared: Size, place: Size) {
  common = Bag.of(List.filled_by(shared, n => -1 - n))
  lists = List.filled_by(1500, i => {
    bag = common.sum(Bag.of(List.filled_by(own, n => own * i + n)))
    bag.entries().map(((key, _)) => key)
  })

  for picked_from in [lists, lists.map(list => list.filter(key => key >= 0))] {
    size = picked_from[0].size
    for at in [0, 1, size / 2, size - 1, place] {
      expect crowding(picked_from.map(list => list[at % size])) < 12
    }
  }
}

type Few = Int where 0 <= it <= 60

test "the keys that small bags list at any one place are spread evenly" (
  own: Few,
  shared: Few,
  place: Size,
) {
  set_time_limit(120s)
  expect_picks_spread(own + 1, shared, place)
}

test "the keys that large bags list at any one place are spread evenly" {
  set_time_limit(120s)
  (own, shared) = each((300, 0), (1000, 0), (250, 250), (1, 600), (30, 600))
  expect_picks_spread(own, shared, 137)
}
