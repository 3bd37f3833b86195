// Claims about several operations together, and the types of key that generic code is proved for.
import ./cells { Cell, Id }
import ./counts { Count }
import ./hashbag { Bag, Hashed, counts_given, gives_back, gives_keys_back, has_plain_keys }
import ./hashing { hash_of }
import ./numbers { Scrambled, Whole, scramble_is_undone }
import ./slots { Layout, Table }
import ./storing { Store, name_of }
import ./words { Word, spells, spelled_print, spelling_determines_text }

fn added_in_place<K: Hashed>(left: Bag<K>, right: Bag<K>) -> Bag<K> {
  var all = copy left
  all.add_all(right)
  all
}

fn combine_every_way<K: Hashed>(left: Bag<K>, right: Bag<K>) -> Bool {
  var entries = left.entries()
  left.sum(right).contains(left.union(right))
    and added_in_place(left, right).contains(right)
    and left.intersection(right) == left.difference(left.difference(right))
    and (entries.next() is none) == left.is_empty()
}

// Asks about a kit in all three ways, and says whether the answers agree.
fn answers_agree<K: Hashed>(stock: Bag<K>, kit: Bag<K>, times: Count) -> Bool {
  claim if has_plain_keys<K>() { result }

  do_fit = match stock.how_many_fit(kit) {
    :up_to(fit) => times <= fit
    :unlimited => true
  }

  is_nothing_short = stock.shortfall(kit, times).is_empty() catch _ { false }
  var rest = copy stock, is_taken = true
  rest.take_all(kit, times) catch _ { is_taken = false }
  is_taken == do_fit and is_taken == is_nothing_short
}

fn fill_every_way<K: Hashed>(stock: Bag<K>, order: Bag<K>, times: Count) -> Bool {
  var rest = copy stock, van = copy order
  rest.move_to(edit van, order, times) catch _ {}
  answers_agree(stock, order, times) and order.contains(rest.ship(order).owed)
}

fn use_every_way<K: Hashed>(keys: [K], key: K) -> Bool {
  var bag = Bag.of(keys)
  bag.add(key)
  bag.remove(key)
  counts_given(bag, key).is_empty() != bag.has(key)
    and bag.size() <= bag.total()
    and combine_every_way(bag, Bag.new())
    and fill_every_way(bag, Bag.of(keys), keys.size)
}

// Generic code is only proved for the types that it's called with. Nothing may call this, since
// then the prover gives it a type about which nothing is known but its traits. That covers every
// key.
pub fn use_any_keys<K: Hashed>(keys: [K], key: K) -> Bool { use_every_way(keys, key) }

// These have it proved on each form's own code as well.
pub fn use_numbers(keys: [Int], key: Int) -> Bool { use_every_way(keys, key) }

pub fn use_words(keys: [Text], key: Text) -> Bool { use_every_way(keys, key) }

pub fn use_own_keys(keys: [OwnKey], key: OwnKey) -> Bool { use_every_way(keys, key) }

// Stands for any type of a caller's own, since generic code can't tell one from another.
pub data OwnKey { id: u64 }

pub OwnKey is Hashed {
  fn hash(self) -> u64 { @id }
}

pub fn combine_own_keys(left: Bag<OwnKey>, right: Bag<OwnKey>) -> Bool {
  // A key's own `hash` is never called, by any route.
  claim never uses OwnKey.hash

  combine_every_way(left, right) and fill_every_way(left, right, 2)
}

// Each call that combines two bags.
pub type Call = sum | add_all | union | intersection | difference

fn combined<K: Hashed>(call: Call, left: Bag<K>, right: Bag<K>) -> Bag<K> {
  match call {
    :sum => left.sum(right)
    :add_all => added_in_place(left, right)
    :union => left.union(right)
    :intersection => left.intersection(right)
    :difference => left.difference(right)
  }
}

// A pass either fills a new table, or adds sorted entries to one in place. Calls can't be counted
// through an unknown `==`, so this is claimed of one type of key in each form.
spec fn takes_one_pass() -> Bool { Layout.new.calls.size + Table.insert_all.calls.size <= 1 }

pub fn combined_numbers(call: Call, left: Bag<Int>, right: Bag<Int>) -> Bag<Int> {
  claim takes_one_pass()

  combined(call, left, right)
}

pub fn combined_words(call: Call, left: Bag<Text>, right: Bag<Text>) -> Bag<Text> {
  claim takes_one_pass()

  combined(call, left, right)
}

pub fn combined_records(call: Call, left: Bag<OwnKey>, right: Bag<OwnKey>) -> Bag<OwnKey> {
  claim takes_one_pass()

  combined(call, left, right)
}

// The key that `entries` gives for the slot that an integer was put in.
fn rebuilt<K: Hashed + Whole>(key: K, count: Count) -> K {
  print = hash_of(key)
  K.Form.key([], print.hash, print.cell.with_low_count(count))
}

pub proof fn integers_are_rebuilt(a: Int, b: u64, c: i32, d: u32, count: Count) {
  claim rebuilt(a, count) == a
  claim rebuilt(b, count) == b
  claim rebuilt(c, count) == c
  claim rebuilt(d, count) == d

  scramble_is_undone(a.hash())
  scramble_is_undone(b.hash())
  scramble_is_undone(c.hash())
  scramble_is_undone(d.hash())
}

// Whether two slots that have the same hash show if their integers are equal, and show it rightly.
fn is_told_by_slots<K: Hashed + Whole>(a: K, b: K, a_count: Count, b_count: Count) -> Bool {
  a_cell = hash_of(a).cell.with_low_count(a_count)
  b_cell = hash_of(b).cell.with_low_count(b_count)
  hash_of(a).hash != hash_of(b).hash
    or (K.Form.is_plainly_same(a_cell, b_cell) == (a == b)
      and K.Form.is_plainly_different(a_cell, b_cell) == (a != b))
}

pub proof fn integers_are_told_apart(a_count: Count, b_count: Count) {
  claim every a: Int, b: Int { is_told_by_slots(a, b, a_count, b_count) } by {
    scramble_is_undone(a.hash())
    scramble_is_undone(b.hash())
  }

  claim every a: u64, b: u64 { is_told_by_slots(a, b, a_count, b_count) } by {
    scramble_is_undone(a.hash())
    scramble_is_undone(b.hash())
  }

  claim every a: i32, b: i32 { is_told_by_slots(a, b, a_count, b_count) } by {
    scramble_is_undone(a.hash())
    scramble_is_undone(b.hash())
  }

  claim every a: u32, b: u32 { is_told_by_slots(a, b, a_count, b_count) } by {
    scramble_is_undone(a.hash())
    scramble_is_undone(b.hash())
  }
}

// Where a text isn't read, its slot gives the answer that reading it would.
pub proof fn texts_are_told_apart(
  a: Text,
  b: Text,
  a_id: Id,
  b_id: Id,
  a_count: Count,
  b_count: Count,
) {
  spec a_cell = hash_of(a).cell.with_id(a_id).with_low_count(a_count)
  spec b_cell = hash_of(b).cell.with_id(b_id).with_low_count(b_count)

  require hash_of(a).hash == hash_of(b).hash

  claim if Word.is_plainly_same(a_cell, b_cell) { a == b }
  claim if Word.is_plainly_different(a_cell, b_cell) { a != b }

  spelling_determines_text(a, b)
}

// The condition on a bag's claims holds for the built-in types, and for a plain record.
pub proof fn keys_are_plain() {
  claim has_plain_keys<Int>()
    and has_plain_keys<u64>()
    and has_plain_keys<i32>()
    and has_plain_keys<u32>()
  claim has_plain_keys<Text>()
  claim has_plain_keys<i16>()
    and has_plain_keys<u16>()
    and has_plain_keys<i8>()
    and has_plain_keys<u8>()
  claim has_plain_keys<Bool>() and has_plain_keys<Char>() and has_plain_keys<Str>()
  claim has_plain_keys<(Int, Text)>() and has_plain_keys<List<Int>>() and has_plain_keys<OwnKey>()

  integers_are_told_apart(0, 0)
  prove every a: Text, b: Text {
    identical(name_of(hash_of(a), a), name_of(hash_of(b), b)) == (a == b)
  } by {
    if hash_of(a).hash == hash_of(b).hash { texts_are_told_apart(a, b, 0, 0, 0, 0) }
  }
}

// The condition on the claim about `entries` holds for the same types.
pub proof fn keys_are_given_back() {
  claim gives_keys_back<Int>()
    and gives_keys_back<u64>()
    and gives_keys_back<i32>()
    and gives_keys_back<u32>()
  claim gives_keys_back<Text>()
  claim gives_keys_back<i16>()
    and gives_keys_back<u16>()
    and gives_keys_back<i8>()
    and gives_keys_back<u8>()
  claim gives_keys_back<Bool>() and gives_keys_back<Char>() and gives_keys_back<Str>()
  claim gives_keys_back<(Int, Text)>()
    and gives_keys_back<List<Int>>()
    and gives_keys_back<OwnKey>()

  prove every stored: Store<Int, Scrambled<Int>>, at: Int, key: Int {
    gives_back(stored, at, key)
  } by {
    scramble_is_undone(key.hash())
  }

  prove every stored: Store<u64, Scrambled<u64>>, at: Int, key: u64 {
    gives_back(stored, at, key)
  } by {
    scramble_is_undone(key.hash())
  }

  prove every stored: Store<i32, Scrambled<i32>>, at: Int, key: i32 {
    gives_back(stored, at, key)
  } by {
    scramble_is_undone(key.hash())
  }

  prove every stored: Store<u32, Scrambled<u32>>, at: Int, key: u32 {
    gives_back(stored, at, key)
  } by {
    scramble_is_undone(key.hash())
  }

  prove every stored: Store<Text, Word>, at: Int, key: Text { gives_back(stored, at, key) } by {
    text_is_given_back(stored, at, key)
  }
}

proof fn text_is_given_back(stored: Store<Text, Word>, at: Int, key: Text) {
  spec held = stored.slots.held(at)
  claim gives_back(stored, at, key)

  if stored.keys.list.get(held.content.id) is some(kept) { spelling_determines_text(kept, key) }
}
