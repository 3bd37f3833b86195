// The prover can only follow a form's code where it knows the type of the keys. So this combines
// bags of one type for each form, and the claims on those operations are proved for all three.
import ./hashbag { Bag, Hashed }

fn combine_every_way<K: Hashed>(left: Bag<K>, right: Bag<K>) -> Bool {
  left.sum(right).contains(left.union(right))
    and left.intersection(right).size() + left.difference(right).size() >= left.size()
}

pub fn combine_numbers(left: Bag<Int>, right: Bag<Int>) -> Bool { combine_every_way(left, right) }

pub fn combine_words(left: Bag<Text>, right: Bag<Text>) -> Bool { combine_every_way(left, right) }

pub fn combine_pairs(left: Bag<(Int, Int)>, right: Bag<(Int, Int)>) -> Bool {
  combine_every_way(left, right)
}
