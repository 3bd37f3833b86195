// Why moving keys about leaves a bag's contents as they were.
part of keys

proof fn keys_are_kept<K: Equal + Copy, F: Form<K>>(
  earlier: Keys<K, F>,
  earlier_slots: Table<F>,
  keys: Keys<K, F>,
  slots: Table<F>,
) {
  require earlier_slots.is_valid(),
    has_same_keys(earlier.list, earlier_slots, keys.list, slots, F.is_listed)
  claim keys.stand_in_for(slots, earlier, earlier_slots)

  relabeling_keeps_valid(earlier_slots, slots)
  prove every end in 0..slots.hashes.size + 1 {
    identical(
      keys.contents(slots.slots().between(0, end)),
      earlier.contents(earlier_slots.slots().between(0, end)),
    )
  }
}

// More keys don't change the names of entries whose ids were in range.
pub proof fn names_are_kept<K: Equal + Copy, F: Form<K>>(
  earlier: Keys<K, F>,
  keys: Keys<K, F>,
  entries: [Held],
) {
  require keys.extends(earlier), every held in entries { is_whole<K, F>(earlier.name(held)) }
  claim identical(keys.contents(entries), earlier.contents(entries))
}
