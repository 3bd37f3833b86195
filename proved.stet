// Claims about several operations together, and the types of key that generic code is proved for.
import ./hashbag { Bag, Hashed }

fn combine_every_way<K: Hashed>(left: Bag<K>, right: Bag<K>) -> Bool {
  left.sum(right).contains(left.union(right))
    and left.intersection(right) == left.difference(left.difference(right))
    and left.entries().count() == left.size()
}

// The prover can only follow a form's code where it knows the type of the keys. So these combine
// bags of one type for each form.
pub fn combine_numbers(left: Bag<Int>, right: Bag<Int>) -> Bool { combine_every_way(left, right) }

pub fn combine_words(left: Bag<Text>, right: Bag<Text>) -> Bool { combine_every_way(left, right) }

// Stands for any type of a caller's own, since generic code can't tell one from another.
pub data OwnKey { id: u64 }

pub OwnKey is Hashed {
  fn hash(self) -> u64 { @id }
}

pub fn combine_own_keys(left: Bag<OwnKey>, right: Bag<OwnKey>) -> Bool {
  // A key's own `hash` is never called, by any route.
  claim never uses OwnKey.hash

  combine_every_way(left, right)
}
