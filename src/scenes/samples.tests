// The traffic that scenes share, and the replies that it gets.
import ../router { counted, flow, flow_in, report }
import ./steps { ask, send, set_clock, with_collector }

// A ranking's hours, beginning with the one that a flow has by default.
pub const morning = "2027-01-07T09 2027-01-07T11"

// One flow of `bytes` inside each of `count` prefixes, starting with number `first`.
pub fn spread(first: Int, count: Size, bytes: u64) -> List<List<u8>> {
  List.filled_by(count, i => {
    address = "10.{(first + i) / 256}.{(first + i) % 256}.1"
    flow(address, address, bytes)
  })
}

// ## Old hours

pub fn first_old_report() -> List<u8> {
  report(7, 1, [
    flow_in("2020-03-01T08", "10.1.1.5", "198.51.100.9", 500),
    flow_in("2020-03-01T10", "10.1.2.6", "10.1.17.1", 400),
    flow_in("2020-03-01T10", "2001:db8:6::1", "2001:db8:5::2", 10),
    flow_in("2020-03-01T11", "10.1.17.2", "203.0.113.4", 300),
  ])
}

// The same, without its IPv6 flow.
pub fn three_flows() -> List<u8> {
  report(7, 1, [
    flow_in("2020-03-01T08", "10.1.1.5", "198.51.100.9", 500),
    flow_in("2020-03-01T10", "10.1.2.6", "10.1.17.1", 400),
    flow_in("2020-03-01T11", "10.1.17.2", "203.0.113.4", 300),
  ])
}

// Exporter 7's first report is `first`, its second is missing, and its third has one flow.
fn after_two_old_reports(first: [u8], scene: fn()) {
  with_collector(() => {
    set_clock("2027-01-07T09:30:00Z")
    expect send(first) == counted(7, 1)
    expect send(report(7, 3, [flow_in("2020-03-01T13", "10.1.1.5", "198.51.100.9", 200)]))
      == counted(7, 3)
    scene()
  })
}

pub fn with_old_hours(scene: fn()) { after_two_old_reports(first_old_report(), scene) }

pub fn with_four_flows(scene: fn()) { after_two_old_reports(three_flows(), scene) }

pub const one_gap: List<Text> = ["7 first=1 last=3 gaps=1 missing=1", "END"]

pub const eight_oclock: List<Text> = [
  "10.1.1.0/24 sent=500 received=0",
  "198.51.100.0/24 sent=0 received=500",
  "END",
]

pub fn expect_hours_from_eleven() {
  for command in ["HOUR 2020-03-01T08", "HOUR 2020-03-01T10", "PREFIX 2001:db8::/32"] {
    expect ask(command) == ["END"]
  }

  expect ask("PREFIX 10.1.0.0/16")
    == ["2020-03-01T11 sent=300 received=0", "2020-03-01T13 sent=200 received=0", "END"]
  expect ask("TOP 1 total 2020-03-01T00 2020-03-01T23 10.1.0.0/16 /24") == [
    "10.1.17.0/24 sent=300 received=0 share=60.0% peak=2020-03-01T11 peak_bytes=300",
    "rest groups=1 sent=200 received=0",
    "all groups=2 sent=500 received=0",
    "END",
  ]
}
