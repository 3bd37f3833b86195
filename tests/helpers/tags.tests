// Keys that land wherever a test wants them in the table.
import ../../hashbag { Hashed }
import ../../numbers { unscramble }

pub type Spread = even | three_hashes | one_hash | at_front | at_back | both_ends

pub data Tag { id: Size, spread: Spread }

pub Tag is Hashed {
  fn hash(self) -> u64 {
    id = u64(@id)
    match @spread {
      :even => id
      :three_hashes => id % 3
      :one_hash => 7
      :at_front => landing_at(id)
      :at_back => landing_at(last_hash -% id)
      :both_ends => landing_at(if id % 2 == 0 { id / 4 } else { last_hash -% id / 4 })
    }
  }
}

const last_hash: u64 = (1 << 32) - 1

// Undoes the bag's scrambling, so that the table stores `hash`.
fn landing_at(hash: u64) -> u64 { unscramble(hash <<% 32) }
