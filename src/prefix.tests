import ./router

fn prefix_of(address: Str, v4: V4Length = 24, v6: V6Length = 48) -> Text {
  "{Prefix.of(read_address(router.address(address), 0), Lengths { v4, v6 })}"
}

expect prefix_of("192.0.2.77") == "192.0.2.0/24"
expect prefix_of("192.0.2.77", v4: 31) == "192.0.2.76/31"
expect prefix_of("255.255.255.255", v4: 9) == "255.128.0.0/9"
expect prefix_of("192.0.2.77", v4: 0) == "0.0.0.0/0"
expect prefix_of("2001:db8:1:2:3:4:5:7") == "2001:db8:1::/48"
expect prefix_of("2001:db8:1:2:ffff:4:5:7", v6: 65) == "2001:db8:1:2:8000::/65"
expect prefix_of("2001:db8:1:2:3:4:5:7", v6: 127) == "2001:db8:1:2:3:4:5:6/127"
expect prefix_of("2001:db8:1:2:3:4:5:7", v6: 0) == "::/0"

test "an IPv4 address inside an IPv6 prefix is cut too" {
  // Both hold 192.0.2.77, which is c000:24d.
  expect prefix_of("2002:c000:24d::1") == "2002:c000:200::/40"
  expect prefix_of("2001:0:c000:24d::1", v6: 64) == "2001:0:c000:200::/56"
  expect prefix_of("2002:c000:24d::1", v6: 32) == "2002:c000::/32"
}

test "an address that's one bit outside those ranges is cut as any other is" {
  (range, range_length) = each(("2002::", 16), ("2001::", 32), ("::ffff:0:0", 96))
  flipped = each(0..range_length)
  var address = router.address(range)
  address[flipped / 8] ^= u8(0x80) >> (flipped % 8)
  cut_down = Prefix.of(read_address(address, 0), Lengths { v4: 8, v6: 100 })
  expect cut_down.is_v6 and cut_down.length == 100
}

test "a 6to4 or Teredo prefix keeps no more of its IPv4 address than an IPv4 prefix does" (
  hidden: u32,
  rest: u64,
  v4: V4Length,
  v6: V6Length,
) {
  for (range, start) in [(u64(0x2002), 16), (0x2001_0000, 32)] {
    address = addr.Addr.v6((range << (64 - start)) | (u64(hidden) << (32 - start)), rest)
    network = addr.Net.new(address, min(v6, start + v4)) else panic("the length is in range")
    expect prefix_of("{address}", v4, v6) == "{network}"
  }
}

test "an IPv4 prefix is the one that std finds" (number: u32, length: V4Length) {
  address = addr.Addr.v4(number)
  network = addr.Net.new(address, length) else panic("the length is in range")
  expect prefix_of("{address}", v4: length) == "{network}"
}

test "an IPv6 prefix is the one that std finds" (high: u64, low: u64, length: V6Length) {
  address = addr.Addr.v6(high | (1 << 63), low)  // The top bit keeps it clear of IPv4's ranges.
  network = addr.Net.new(address, length) else panic("the length is in range")
  expect prefix_of("{address}", v6: length) == "{network}"
}

fn block(text: Str) -> Text { "{parse_block(text, Lengths { v4: 24, v6: 48 })}" }

test "a block may be a prefix, or wider" {
  text = each("10.1.2.0/24", "10.0.0.0/8", "0.0.0.0/0", "2001:db8:1::/48", "2002::/16", "::/0")
  expect block(text) == text
}

expect block("::ffff:10.1.0.0/112") == "10.1.0.0/16"

expect block(
  each("10.1.2.0/25", "10.1.2.3/32", "2001:db8::/49", "2002:c000:200::/48")
) fails :too_narrow

expect block(each("", "campus", "10.1.2.3/24", "10.0.0.0/33", "::/129")) fails :malformed

fn group_of(address: Str, length: Length) -> Text {
  "{Prefix.of(read_address(router.address(address), 0), Lengths { v4: 24, v6: 48 }).group(length)}"
}

expect group_of("10.1.31.7", 20) == "10.1.16.0/20"
expect group_of("10.1.31.7", 24) == "10.1.31.0/24"
expect group_of("10.1.31.7", 0) == "0.0.0.0/0"
expect group_of("2001:db8:1f::1", 44) == "2001:db8:10::/44"
expect group_of("2002:c000:24d::1", 44) == "2002:c000:200::/40"
expect group_of("2002:c000:24d::1", 32) == "2002:c000::/32"

fn group_length(text: Str, within: Str) -> Length? {
  lengths = Lengths { v4: 24, v6: 48 }
  parse_group_length(text, parse_block(within, lengths) catch _ { panic("not a block") }, lengths)
}

test "a group's length runs from its block's to the one that's kept for the family" {
  (within, shortest, longest) = each(
    ("10.1.0.0/16", 16, 24),
    ("::ffff:10.1.0.0/112", 16, 24),
    ("::/0", 0, 48),
    ("2002:c000:200::/40", 40, 48),
  )
  for length in 0..=130 {
    expect group_length("/{length}", within)
      == if shortest <= length <= longest { Length(length) } else { none }
  }
}

expect group_length(each("", "/", "20", "/+20", "/-0", "//20", "/20x"), "0.0.0.0/0") is none
