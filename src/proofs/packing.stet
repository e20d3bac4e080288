// Lemmas that the proofs in packing.stet use.
part of packing

proof fn all_are_below<K: Key + Ordered, V: Any>(all: [sorted.Entry<K, V>], key: K) {
  require every i in 0..all.size { sorted.lt(all[i].key, key) }
  claim sorted.count_below(all, key) == all.size

  if all.size > 0 { all_are_below(all[1..], key) }
}

// The entry that follows `done` in `all` is put at its end.
proof fn next_goes_last<K: Key + Ordered, V: Any>(
  all: [sorted.Entry<K, V>],
  done: [sorted.Entry<K, V>],
  next: sorted.Entry<K, V>,
  rest: [sorted.Entry<K, V>],
) {
  require sorted.is_ascending(all), identical(done + [next] + rest, all)
  claim identical(sorted.with_entry(done, next), done + [next])

  all_are_below(done, next.key)
}
