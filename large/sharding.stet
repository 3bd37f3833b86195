// Times counting one shard of a program's ids. A program that splits its ids among 16 workers gives
// each bag those from one range of its own hash. If the bag ordered them by that hash too, they'd
// pile up, and this would take minutes.
import hashbag { Bag }
import splitmix
import ./timer { time_allowed_to_add, timed, verify_that }

const shard_size = 1_000_000

pub fn verify() {
  var ids = List<Int>(), id = 0
  while ids.size < shard_size {
    if splitmix.mix(u64(id)) >> 60 == 3 { ids.push(id) }
    id += 1
  }

  what = "counting one shard of the ids"
  allowed = time_allowed_to_add(shard_size, n => n)
  shard = timed(what, allowed, () => Bag<Int>.new(), ids.size, (bag, n) => bag.add(ids[n]))
  verify_that(shard.size() == shard_size, what)
}
