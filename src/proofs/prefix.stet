// Lemmas that the proofs in prefix.stet use.
part of prefix

// ## Blocks

spec fn is_within(mask: U128, wider: U128) -> Bool { mask.bit_and(wider) == mask }

// `mask` is a run of ones at the bottom, and `bits` has none of them.
spec fn is_masked(bits: U128, mask: U128) -> Bool {
  is_within(mask.shr(1), mask) and bits.bit_and(mask.bit_not()) == bits
}

proof fn masks_truncate(bits: U128, length: Length) {
  claim truncate(bits, length) == bits.bit_and(host_mask(length).bit_not())
  claim is_within(host_mask(length).shr(1), host_mask(length))
}

proof fn longer_masks_less(length: Length, other: Length) {
  claim (length <= other) == is_within(host_mask(other), host_mask(length))
}

proof fn masked_ranges_nest(first: U128, mask: U128, other: U128, other_mask: U128) {
  require is_masked(first, mask), is_masked(other, other_mask)

  spec last = first.bit_or(mask)
  spec is_covered = not other.less(first) and not last.less(other.bit_or(other_mask))
  claim is_covered
    == (is_within(other_mask, mask) and other.bit_and(mask.bit_not()) == first) by bits
  claim if first.less(other) and not last.less(other) { is_covered } by bits
  claim if first == other and is_within(other_mask, mask) { is_covered } by bits
  claim not other.bit_or(other_mask).less(other) by bits
}

proof fn containing_is_covering(block: Prefix, other: Prefix) {
  claim other.lies_in(block)
    == (block.is_v6 == other.is_v6
      and block.length <= other.length
      and block.bits == truncate(other.bits, block.length))
  claim not other.last().less(other.bits)

  masks_truncate(block.bits, block.length)
  masks_truncate(other.bits, other.length)
  masks_truncate(other.bits, block.length)
  longer_masks_less(block.length, other.length)
  masked_ranges_nest(block.bits, host_mask(block.length), other.bits, host_mask(other.length))
}

proof fn shorter_cut_wins(bits: U128, short: Length, long: Length) {
  require short <= long

  claim truncate(truncate(bits, long), short) == truncate(bits, short)
}

// ## Groups

proof fn masking_keeps_order(first: U128, mask: U128, other: U128, narrower: U128) {
  require is_masked(first, mask), is_within(narrower.shr(1), narrower), is_within(narrower, mask)

  claim if first.bit_or(mask).less(other) { first.less(other.bit_and(narrower.bit_not())) } by bits
}

// ## Host bits

proof fn truncating_commutes_with_unmapping(bits: U128, length: V4Length) {
  claim truncate(bits.shl(96), length) == truncate(bits, 96 + length).shl(96)
}

proof fn truncating_keeps_the_range(bits: U128, length: Length) {
  claim if length >= 16 { (truncate(bits, length).high >> 48) == (bits.high >> 48) }
  claim if length >= 32 { (truncate(bits, length).high >> 32) == (bits.high >> 32) }
}
