// Gives back the memory that a sorted map loses when its blocks are split.
part proofs/packing

import runtime
import sorted { SortedMap }

// Reports are refused at 70% of the limit, so a replay that takes more has swollen.
const swollen_percent = 75

// Entries that are put in order fill their blocks. Each old block is freed as it empties.
pub fn repack<K: Key + Ordered + Copy, V: Copy + Owned>(edit map: SortedMap<K, V>) {
  proved require map.is_valid()
  claim map.is_valid() and identical(map.entries(), (old map).entries())

  var packed = SortedMap.new<K, V>()
  while map.pop_first() is some(entry) {
    invariant map.is_valid() and packed.is_valid()
    invariant identical(packed.entries() + map.entries(), (old map).entries())

    proof next_goes_last((old map).entries(), packed.entries(), entry, map.entries())
    _ = packed.put(entry.key, entry.value)
  }

  map = packed
}

pub fn memory_in_use() -> Int { runtime.read(:memory_long_lived) else 0 }

// `packed_bytes` is what was in use after the last repacking. Another one helps only if that has
// grown, which matters if the limit has been lowered.
pub fn is_due(packed_bytes: Int) -> Bool {
  limit = runtime.read(:memory_limit) else return false
  memory_in_use() > max(limit / 100 * swollen_percent, packed_bytes + packed_bytes / 16)
}
