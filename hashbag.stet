// Counted sets whose slots stay sorted by hash, so that two can be combined in one sweep.

pub module

import ./hashing

// A type can be a bag's key if it has a line such as
//
//     Part is Hashed { fn hash(self) -> u64 { join_hashes(@name.hash(), @grade.hash()) } }
pub trait Hashed = hashing.Hashed

// Joins the hashes of two parts of a key. The order of the parts matters.
pub fn join_hashes(first: u64, second: u64) -> u64 { hashing.join(first, second) }
