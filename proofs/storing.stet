// What a store's slots say about its contents, and how a change to one slot changes them.
part of storing

pub proof fn slots_are_counted<K: Equal + Copy, F: Form<K>>(store: Store<K, F>) {
  require store.is_valid()
  claim every at in 0..store.slots.hashes.size {
    if store.slots.has_entry_at(at) {
      is_whole<K, F>(store.name_at(at))
        and store.count_of(store.name_at(at)) == store.slots.held(at).content.count
        and 0 < store.slots.held(at).content.count < 1 << 63
    }
  } by {
    model.is_listed(store.slots.slots(), at)
    naming.is_tallied(store.contents(), store.slots.slots().between(0, at).size)
  }
}

pub proof fn is_absent<K: Equal + Copy, F: Form<K>>(store: Store<K, F>, name: Name<K>) {
  spec is_missing = every at in 0..store.slots.hashes.size {
    not (store.slots.has_entry_at(at) and identical(store.name_at(at), name))
  }

  claim if is_missing {
    copies_in(store.contents(), name) == 0 and store.count_of(name) == 0
  }

  if is_missing {
    prove every end in 0..store.slots.hashes.size + 1 {
      copies_in(store.keys.contents(store.slots.slots().between(0, end)), name) == 0
    }
  }

  naming.no_copy_counts_nothing(store.contents(), name)
}

// A valid store's contents don't change as it's given more keys.
pub proof fn contents_are_kept<K: Equal + Copy, F: Form<K>>(store: Store<K, F>, keys: Keys<K, F>) {
  require store.is_valid(), keys.extends(store.keys)
  claim identical(keys.contents(store.slots.entries()), store.contents())
}

proof fn one_is_added<K: Equal + Copy, F: Form<K>>(
  before: Store<K, F>,
  after: Store<K, F>,
  added: Held,
) {
  spec name = after.keys.name(added)

  require before.is_valid(), after.slots.is_valid(), after.keys.extends(before.keys)
  require is_permutation(after.slots.entries(), before.slots.entries() + [added])
  require is_whole<K, F>(name), copies_in(before.contents(), name) == 0

  claim after.is_raised(before, name, added.content.count)

  contents_are_kept(before, after.keys)
  model.joined(after.slots.entries(), before.slots.entries(), [added])
  permutation_map(
    after.slots.entries(),
    before.slots.entries() + [added],
    held => after.keys.counted(held),
  )
  naming.tallies_join(after.contents(), before.contents(), [after.keys.counted(added)])
}

// An entry has been taken out, and perhaps put back with another count.
proof fn one_is_replaced<K: Equal + Copy, F: Form<K>>(
  before: Store<K, F>,
  after: Store<K, F>,
  out: [Held],
  back: [Held],
) {
  require before.is_valid(), after.slots.is_valid(), identical(after.keys, before.keys)
  require is_permutation(after.slots.entries() + out, before.slots.entries() + back)
  require out.size == 1,
    back == [] or (back.size == 1 and back[0].recounted(0) == out[0].recounted(0))
  claim after.is_raised(
    before,
    before.keys.name(out[0]),
    model.total_of(back) - model.total_of(out),
  )

  both = after.slots.entries() + out
  model.joined(both, before.slots.entries(), back)
  permutation_map(both, before.slots.entries() + back, held => before.keys.counted(held))
  naming.tallies_join(before.keys.contents(both), before.contents(), before.keys.contents(back))
  naming.tallies_join(before.keys.contents(both), after.contents(), before.keys.contents(out))
}

// A name has a count if and only if it's in the store, and the stored total is the sum of those.
pub proof fn counts_are_positive<K: Equal + Copy, F: Form<K>>(store: Store<K, F>) {
  require store.is_valid()
  claim store.slots.total == naming.total_in(store.contents())
    and store.slots.size == store.contents().size
  claim every name: Name<K> {
    0 <= store.count_of(name) < 1 << 63
      and copies_in(store.contents(), name) == Int(store.count_of(name) > 0)
  } by {
    slots_are_counted(store)
    naming.no_copy_counts_nothing(store.contents(), name)
    is_absent(store, name)
  }
}

// No earlier slot has the name that this one does.
pub proof fn name_is_new<K: Equal + Copy, F: Form<K>>(store: Store<K, F>, at: Int) {
  spec name = store.name_at(at)

  require store.is_valid(), store.slots.has_entry_at(at)

  claim count_in(store.contents_to(at), name) == 0
  claim every earlier in 0..at {
    not (store.slots.has_entry_at(earlier) and identical(store.name_at(earlier), name))
  } by {
    model.split_at(store.slots.slots(), 0, earlier, at)
    naming.no_copy_counts_nothing(store.contents_to(earlier), name)
    naming.no_copy_counts_nothing(
      store.keys.contents(store.slots.slots().between(earlier + 1, at)),
      name,
    )
  }

  model.split_at(store.slots.slots(), 0, at, store.slots.hashes.size)
  naming.no_copy_counts_nothing(store.contents_to(at), name)
  naming.no_copy_counts_nothing(
    store.keys.contents(store.slots.slots().between(at + 1, store.slots.hashes.size)),
    name,
  )
  prove copies_in(store.contents_to(at), name) == 0
}
