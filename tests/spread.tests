// A bag is only quick if its keys are spread over its table. The proofs say nothing of that.
import fnv
import splitmix
import xxh
import ../hashbag { Hashed, join_hashes }
import ../hashing { hash_of }

// The hashes that a caller has to hand, to split its keys into shards or to take a sample of them.
type Picker = mixed | generated | multiplied | joined | xxh | fnv

fn Picker.hash(self, own: u64) -> u64 {
  match self {
    :mixed => splitmix.mix(own)
    :generated => splitmix.mix(own +% splitmix.increment)
    :multiplied => own *% splitmix.increment
    :joined => join_hashes(own, 0)
    :xxh => xxh.xxh64(own.le_bytes())
    :fnv => fnv.hash_64(own.le_bytes())
  }
}

// Picks 400 keys by two bits of a hash, and expects about 50 in each eighth of a table.
fn expect_spread<K: Hashed>(picker: Picker, shift: u64, key_for: fn(Int) -> K) {
  var eighths = [0; 8], picked = 0, id = 0
  while picked < 400 {
    key = key_for(id)
    if (picker.hash(key.hash()) >> shift) & 3 == 0 {
      eighths[hash_of(key).hash >> 29] += 1
      picked += 1
    }

    id += 1
  }

  expect eighths.all(size => 20 <= size <= 80)
}

test "keys that were picked by some other hash are still spread evenly" {
  picker = each(Picker.all)
  shift: u64 = each(0, 30, 62)
  match each(0..4) {
    0 => expect_spread(picker, shift, id => id)
    1 => expect_spread(picker, shift, id => (id / 9, id % 9))
    2 => expect_spread(picker, shift, id => "{id}")
    else => expect_spread(picker, shift, id => "a text too long to spell out, {id}")
  }
}
