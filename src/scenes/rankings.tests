// The replies to TOP.
import tasks
import server/scenarios { write_bytes }
import ../router { counted, flow_in, repeated, report }
import ./samples { morning, spread }
import ./steps { as_sent, ask, keep_reporting, restart_after, send, with_collector }

with scenarios

fn morning_report() -> List<u8> {
  report(7, 1, [
    flow_in("2027-01-07T09", "10.1.1.5", "198.51.100.9", 500),
    flow_in("2027-01-07T09", "10.1.2.5", "198.51.100.9", 300),
    flow_in("2027-01-07T10", "10.1.2.6", "10.1.17.1", 400),
    flow_in("2027-01-07T10", "203.0.113.4", "10.1.33.7", 700),
    flow_in("2027-01-07T11", "10.1.17.2", "203.0.113.4", 300),
    flow_in("2027-01-07T11", "2002:c000:24d::1", "2001:db8:5::1", 90),
    flow_in("2027-01-07T11", "2001:db8:6::1", "2001:db8:5::2", 10),
  ])
}

fn after_the_morning(scene: fn()) {
  with_collector(() => {
    expect send(morning_report()) == counted(7, 1)
    scene()
  })
}

const top_two: Text = "TOP 2 total {morning} 10.1.0.0/16 /20"

const top_two_reply: List<Text> = [
  "10.1.0.0/20 sent=1200 received=0 share=46.1% peak=2027-01-07T09 peak_bytes=800",
  "10.1.16.0/20 sent=300 received=400 share=26.9% peak=2027-01-07T10 peak_bytes=400",
  "rest groups=1 sent=0 received=700",
  "all groups=3 sent=1500 received=1100",
  "END",
]

test "the greatest group comes first, and a tie goes to the lower address" {
  after_the_morning(() => { expect ask(top_two) == top_two_reply })
}

test "a group whose measure is zero is listed, and peaks in an hour in which it had flows" {
  after_the_morning(() => {
    expect ask("TOP 2 sent 2027-01-07T09 2027-01-07T10 10.1.16.0/20 /24") == [
      "10.1.17.0/24 sent=0 received=400 share=0.0% peak=2027-01-07T10 peak_bytes=0",
      "rest groups=0 sent=0 received=0",
      "all groups=1 sent=0 received=400",
      "END",
    ]
  })
}

test "blocks that are left out may overlap, or be of the other family" {
  after_the_morning(() => {
    left_out = "10.1.0.0/20 10.1.2.0/24 203.0.0.0/8 2001:db8::/32"
    expect ask("TOP 9 total {morning} 0.0.0.0/0 /8 EXCEPT {left_out}") == [
      "10.0.0.0/8 sent=300 received=1100 share=63.6% peak=2027-01-07T10 peak_bytes=1100",
      "198.0.0.0/8 sent=0 received=800 share=36.3% peak=2027-01-07T09 peak_bytes=800",
      "rest groups=0 sent=0 received=0",
      "all groups=2 sent=300 received=1900",
      "END",
    ]
  })
}

test "a ranking can cover all of history, and shows a 6to4 prefix as it's kept" {
  after_the_morning(() => {
    expect ask("TOP 2 total 1970-01-01T00 2106-02-07T06 ::/0 /48") == [
      "2001:db8:5::/48 sent=0 received=100 share=50.0% peak=2027-01-07T11 peak_bytes=100",
      "2002:c000:200::/40 sent=90 received=0 share=45.0% peak=2027-01-07T11 peak_bytes=90",
      "rest groups=1 sent=10 received=0",
      "all groups=3 sent=100 received=100",
      "END",
    ]
  })
}

test "a ranking of hours with no flows still has its rest and its all" {
  after_the_morning(() => {
    expect ask("TOP 5 sent 2027-01-08T00 2027-01-08T23 10.1.0.0/16 /24")
      == ["rest groups=0 sent=0 received=0", "all groups=0 sent=0 received=0", "END"]
  })
}

test "a mistake in a ranking gets one line that names the part, and the connection stays open" {
  mistakes: List<(Text, Text)> = [
    ("TOP", "the count must"),
    (top_two.replace("TOP 2", "TOP 0"), "the count must"),
    (top_two.replace("TOP 2", "TOP 10001"), "the count must"),
    (top_two.replace("total", "bytes"), "the measure must"),
    (top_two.replace("T09", "T24"), "the first hour must"),
    ("TOP 2 total 2027-01-07T09", "the last hour must"),
    (top_two.replace(morning, "2027-01-07T11 2027-01-07T09"), "the first hour is after"),
    (top_two.replace("10.1.0.0/16", "10.1.2.77/16"), "the block must"),
    (top_two.replace("10.1.0.0/16", "10.1.2.77/32"), "the block is longer"),
    (top_two.replace("/20", "/25"), "the length must"),
    (top_two.replace("/20", "/15"), "the length must"),
    (top_two.replace("/20", ""), "the length must"),
    ("{top_two} 10.1.2.77", "only EXCEPT"),
    ("{top_two} EXCEPT", "EXCEPT needs"),
    ("{top_two} EXCEPT 10.1.2.0/24 10.1.2.77/24", "an EXCEPT block must"),
    ("{top_two} EXCEPT 10.1.2.77/32", "an EXCEPT block is longer"),
    ("{top_two} EXCEPT 2002:c000:200::/48", "an EXCEPT block is longer"),
  ]
  after_the_morning(() => {
    for (line, reason) in mistakes {
      reply = write_bytes("operator", "{line}\n", 1s).bytes().utf8_lossy()
      expect reply.starts_with("ERR {reason}") and reply.count("\n") == 1
      expect not reply.bytes.any(byte => byte.is_digit())  // So it has no address.
    }

    expect write_bytes("operator", concat([" TOP 2 ", [0xff], "\n"]), 1s).bytes()
      == "ERR the measure must be sent, received or total\n"
    expect write_bytes("operator", "{top_two}\n", 1s).bytes() == as_sent(top_two_reply)
  })
}

test "a ranking has a late report and not a repeat, after a crash, and the earlier of tied peaks" {
  after_the_morning(() => {
    expect send(morning_report()) == repeated(7, 1)
    expect send(report(7, 2, [flow_in("2027-01-07T09", "10.1.33.7", "198.51.100.9", 700)]))
      == counted(7, 2)
    restart_after(:crash)
    expect ask("TOP 1 total {morning} 10.1.0.0/16 /20") == [
      "10.1.32.0/20 sent=700 received=700 share=42.4% peak=2027-01-07T09 peak_bytes=700",
      "rest groups=2 sent=1500 received=400",
      "all groups=3 sent=2200 received=1100",
      "END",
    ]
  })
}

test "a ranking's figures can be larger than 64 bits" {
  after_the_morning(() => {
    flows = ["12", "13", "13"].map(
      at => flow_in("2027-01-07T{at}", "10.2.0.1", "10.3.0.1", u64.max_value())
    )
    _ = send(report(7, 3, flows))
    both = "sent=55340232221128654845 received=55340232221128654845"
    expect ask("TOP 1 total 2027-01-07T12 2027-01-07T13 10.0.0.0/8 /8") == [
      "10.0.0.0/8 {both} share=100.0% peak=2027-01-07T13 peak_bytes=73786976294838206460",
      "rest groups=0 sent=0 received=0",
      "all groups=1 {both}",
      "END",
    ]
  })
}

test "a ranking that takes several pages lists each group once" {
  set_time_limit(120s)
  with_collector(() => {
    _ = send(report(7, 1, spread(0, 600, 9)))
    figures = "sent=9 received=9 share=0.1% peak=2027-01-07T09 peak_bytes=9"
    expect ask("TOP 10000 received {morning} 10.0.0.0/8 /24")
      == List.filled_by(600, i => "10.{i / 256}.{i % 256}.0/24 {figures}")
        + ["rest groups=0 sent=0 received=0", "all groups=600 sent=5400 received=5400", "END"]
  })
}

test "more operators than there are workers each get their own ranking while routers report" {
  set_time_limit(120s)
  after_the_morning(() => {
    (replies, _) = tasks.all(
      () => tasks.map_index(40, i => {
        count = if i % 2 == 0 { 1 + i } else { 10_000 - i }
        ask("TOP {count} total {morning} 10.1.0.0/16 /{20 + i % 3}", patience: 5s)
      }),
      () => keep_reporting(5, pace: 1ms, patience: 1s),
    )

    for i, reply in replies {
      count = if i % 2 == 0 { 1 + i } else { 10_000 }
      expect reply == ask("TOP {count} total {morning} 10.1.0.0/16 /{20 + i % 3}")
      expect reply.last_items(2) == top_two_reply.last_items(2)
    }
  })
}
