// Addresses, and the prefixes that they're cut down to. An address is sealed, so the only thing
// that another module can do with one is to ask for its prefix.
part proofs/prefix

import addr
import bytes { Bytes }
import u128 { U128 }

pub sealed Private

// An IPv6 address, or an IPv4 one written as ::ffff:a.b.c.d.
pub type Address = Private<U128>

pub fn read_address(datagram: [u8], at: Size) -> Address {
  require at + 16 <= datagram.size

  Private(U128 { high: datagram.load_be64(at), low: datagram.load_be64(at + 8) })
}

// How many bits the operator has chosen to keep. It's never all of them.
pub type V4Length = Int where 0 <= it < 32
pub type V6Length = Int where 0 <= it < 128
pub data Lengths { v4: V4Length, v6: V6Length }

// The length of a prefix, a block or a group, in either family.
pub type Length = Int where 0 <= it < 128

// An IPv4 prefix is at the top of `bits`. Prefixes sort by family and then by address.
pub type Prefix { is_v6: Bool, bits: U128, length: Length }
  // No prefix is a full address, or has anything left of one past its length.
  claim @is_v6 or @length < 32
  claim @bits == truncate(@bits, @length)

pub Prefix is Ordered, Bytes

// No prefix sorts before this one.
pub const lowest = Prefix { is_v6: false, bits: u128.zero, length: 0 }

// Bit 0 is the top one.
spec fn is_set(bits: U128, index: Int) -> Bool {
  if 0 <= index < 64 {
    ((bits.high >> (63 - index)) & 1) == 1
  } else {
    64 <= index < 128 and ((bits.low >> (127 - index)) & 1) == 1
  }
}

fn truncate(bits: U128, length: Length) -> U128 { bits.bit_and(u128.max_value.shl(128 - length)) }

pub proof fn truncating_keeps_just_the_top_bits(bits: U128, length: Length, index: Int) {
  require 0 <= index < 128

  claim is_set(truncate(bits, length), index) == (index < length and is_set(bits, index))
}

pub proof fn truncating_twice_changes_nothing(bits: U128, length: Length) {
  claim truncate(truncate(bits, length), length) == truncate(bits, length)
}

fn is_v4(bits: U128) -> Bool { bits.high == 0 and (bits.low >> 32) == 0xffff }

// How many bits of an IPv6 address to keep. Two kinds have an IPv4 address near the top, where a
// usual length would keep all of it, so they keep no more of it than an IPv4 prefix does.
fn Lengths.of_v6(self, bits: U128) -> V6Length {
  is_6to4 = (bits.high >> 48) == 0x2002
  is_teredo = (bits.high >> 32) == 0x2001_0000
  if is_6to4 { min(@v6, 16 + @v4) } else if is_teredo { min(@v6, 32 + @v4) } else { @v6 }
}

// ## Cutting
// The claims here use none of the code's tests. Their ranges are from RFCs 4291, 3056 and 4380.

spec fn is_in_mapped_range(bits: U128) -> Bool {
  bits.high == 0 and 0xffff_0000_0000 <= bits.low <= 0xffff_ffff_ffff
}

// The bit at which a 6to4 or a Teredo address has an IPv4 address.
spec fn embedded_v4_start(bits: U128) -> Int? {
  if 0x2002_0000_0000_0000 <= bits.high <= 0x2002_ffff_ffff_ffff { return 16 }
  if 0x2001_0000_0000_0000 <= bits.high <= 0x2001_0000_ffff_ffff { return 32 }
  none
}

// How many of an address's 128 bits its prefix is meant to keep.
spec fn bits_kept(bits: U128, lengths: Lengths) -> Int {
  if is_in_mapped_range(bits) { return 96 + lengths.v4 }
  start = embedded_v4_start(bits) else return lengths.v6
  min(lengths.v6, start + lengths.v4)
}

fn cut(bits: U128, lengths: Lengths) -> Prefix {
  claim result.is_v6 == not is_in_mapped_range(bits)
  claim result.bits == truncate(if result.is_v6 { bits } else { bits.shl(96) }, result.length)
  claim result.length == bits_kept(bits, lengths) - if result.is_v6 { 0 } else { 96 }

  // Whatever the lengths, an IPv4 address inside an IPv6 one is never kept whole.
  claim if embedded_v4_start(bits) is some(start) { result.length < start + 32 }

  if is_v4(bits) {
    return Prefix { is_v6: false, bits: truncate(bits.shl(96), lengths.v4), length: lengths.v4 }
  }

  length = lengths.of_v6(bits)
  Prefix { is_v6: true, bits: truncate(bits, length), length }
}

pub fn Prefix.of(address: Address, lengths: Lengths) -> Prefix { cut(reveal address, lengths) }

// The address that's in the 16 bytes at `at`.
spec fn address_at(datagram: [u8], at: Int) -> U128 {
  U128 { high: datagram.be64(at) else 0, low: datagram.be64(at + 8) else 0 }
}

pub spec fn prefix_at(datagram: [u8], at: Int, lengths: Lengths) -> Prefix {
  cut(address_at(datagram, at), lengths)
}

// The addresses at `at` are of one family, and any bits that differ are past the prefix.
pub spec fn share_top_bits(a: [u8], b: [u8], at: Int, lengths: Lengths) -> Bool {
  (one, other) = (address_at(a, at), address_at(b, at))
  kept = bits_kept(one, lengths)
  is_in_mapped_range(one) == is_in_mapped_range(other)
    and truncate(one, kept) == truncate(other, kept)
}

pub proof fn host_bits_leave_no_trace(a: [u8], b: [u8], at: Int, lengths: Lengths) {
  require share_top_bits(a, b, at, lengths)

  claim prefix_at(a, at, lengths) == prefix_at(b, at, lengths)

  (one, other) = (address_at(a, at), address_at(b, at))
  kept = bits_kept(one, lengths)
  if is_in_mapped_range(one) {
    truncating_commutes_with_unmapping(one, lengths.v4)
  } else {
    truncating_keeps_the_range(one, kept)
    truncating_keeps_the_range(other, kept)
  }
}

pub Prefix is Shown {
  fn text(self) -> Text {
    first: addr.Addr = if @is_v6 { :v6(@bits.high, @bits.low) } else { :v4(u32(@bits.high >> 32)) }
    "{first}/{@length}"
  }
}

// ## Blocks that operators ask about

pub type BlockError = malformed | too_narrow

// The address is in this block, but its flows are kept under a prefix that the block doesn't hold.
spec fn Prefix.splits_prefix_of(self, address: U128, lengths: Lengths) -> Bool {
  @is_v6 == not is_in_mapped_range(address)
    and @bits == truncate(if @is_v6 { address } else { address.shl(96) }, @length)
    and cut(address, lengths).length < @length
}

// Reads a block such as 10.1.0.0/16. It has to be made of whole prefixes, so that its total is
// known.
pub fn parse_block(text: Str, lengths: Lengths) -> Prefix fails BlockError {
  claim if succeeds {
    every bits: U128 { not result.splits_prefix_of(bits, lengths) }
  }

  network = addr.parse_net(text) else fail :malformed
  (bits, length) = match network.first {
    :v4(number) => (U128 { low: 0xffff_0000_0000 | u64(number) }, Int(network.prefix_length) + 96)
    :v6(high, low) => (U128 { high, low }, Int(network.prefix_length))
  }

  first = cut(bits, lengths)
  own_length = if first.is_v6 { length } else { length - 96 }
  if own_length > first.length { fail :too_narrow }
  prove every address: U128 {
    if first.is_v6
        and not is_in_mapped_range(address)
        and truncate(address, own_length) == truncate(bits, own_length) {
      bits_kept(address, lengths) >= own_length
    }
  } by {
    truncating_keeps_the_range(address, own_length)
    truncating_keeps_the_range(bits, own_length)
  }

  proof shorter_cut_wins(bits, own_length, first.length)
  Prefix { ..first, bits: truncate(first.bits, own_length), length: own_length }
}

spec fn host_mask(length: Length) -> U128 { u128.max_value.shr(length) }

// The highest address in this block, at the top of its bits.
spec fn Prefix.last(self) -> U128 { @bits.bit_or(host_mask(@length)) }

// Every address of this prefix is one of `block`'s.
pub spec fn Prefix.lies_in(self, block: Prefix) -> Bool {
  @is_v6 == block.is_v6 and not @bits.less(block.bits) and not block.last().less(@last())
}

pub fn Prefix.contains(self, other: Prefix) -> Bool {
  claim result == other.lies_in(self)

  proof containing_is_covering(self, other)
  @is_v6 == other.is_v6 and @length <= other.length and @bits == truncate(other.bits, @length)
}

// The prefixes that a block contains are next to each other in order, and none is before the block.
pub proof fn contents_are_together(block: Prefix, earlier: Prefix, inside: Prefix) {
  claim if inside.lies_in(block) { block <= inside }
  claim if inside.lies_in(block) and block <= earlier <= inside { earlier.lies_in(block) }

  containing_is_covering(block, inside)
  masks_truncate(block.bits, block.length)
  masks_truncate(earlier.bits, earlier.length)
  longer_masks_less(block.length, earlier.length)
  masked_ranges_nest(block.bits, host_mask(block.length), earlier.bits, host_mask(earlier.length))
}

// ## Groups

// Reads the length of the groups to divide `block` into, such as /20.
pub fn parse_group_length(text: Str, block: Prefix, lengths: Lengths) -> Length? {
  claim if result is some(bits) {
    block.length <= bits <= if block.is_v6 { lengths.v6 } else { lengths.v4 }
  }

  length = Length.of(try (try text.strip_prefix("/")).to_u64())
  longest = if block.is_v6 { lengths.v6 } else { lengths.v4 }
  if length is some(bits) and block.length <= bits <= longest { bits } else { none }
}

// The block of that length that has this prefix in it. A shorter prefix is a group of its own.
pub fn Prefix.group(self, length: Length) -> Prefix {
  claim @lies_in(result) and result.length == min(@length, length)
  claim result.is_group(length)

  if @length <= length { return self }
  group = Prefix { is_v6: @is_v6, bits: truncate(@bits, length), length }
  proof containing_is_covering(group, self)
  group
}

pub spec fn Prefix.is_group(self, length: Length) -> Bool { @length <= length }

// Once prefixes that are read in order have left a group, they never come back to it.
pub proof fn groups_are_in_order(group: Prefix, later: Prefix, length: Length) {
  require group.is_group(length), group <= later, not later.lies_in(group)

  claim group < later.group(length)

  containing_is_covering(group, later)
  masks_truncate(group.bits, group.length)
  masks_truncate(later.bits, later.length)
  masks_truncate(later.bits, length)
  longer_masks_less(group.length, length)
  masking_keeps_order(group.bits, host_mask(group.length), later.bits, host_mask(length))
  masked_ranges_nest(group.bits, host_mask(group.length), later.bits, host_mask(later.length))
}
