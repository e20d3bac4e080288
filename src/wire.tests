import ./router { flow, report }

const lengths = Lengths { v4: 24, v6: 48 }

fn sample() -> List<u8> {
  report(513, u64.max_value(), [
    flow("192.0.2.77", "198.51.100.9", 1_500, at: "1970-01-01T00:59:59Z"),
    flow("2001:db8:1:2::3", "2001:db8:9::1", u64.max_value(), at: "1970-01-01T01:00:00Z"),
  ])
}

test "a report is read with prefixes in place of its addresses" {
  parsed = parse_report(sample(), lengths)
  expect parsed.id == ReportId { exporter: 513, sequence: u64.max_value() }
  expect parsed.flows.map(f => "{f.source} {f.destination} {f.bytes} {f.hour}") == [
    "192.0.2.0/24 198.51.100.0/24 1500 0",
    "2001:db8:1::/48 2001:db8:9::/48 18446744073709551615 1",
  ]
}

test "a report that's cut short anywhere is refused" {
  size = each(0..sample().size)
  expect parse_report(sample()[..size], lengths) fails _
}

expect parse_report(sample() + [0], lengths) fails :wrong_size(513)
expect parse_report(concat(["FLO2", sample()[4..]]), lengths) fails :not_a_report
