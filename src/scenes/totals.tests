// The replies to HOUR and PREFIX.
import server/scenarios { set_disk_fault, wait }
import ../router { flow, report }
import ./samples { morning }
import ./steps { ask, restart_after, send, with_collector }

with scenarios

test "an hour lists what each prefix sent and received in it" {
  with_collector(() => {
    _ = send(report(7, 1, [
      flow("2001:db8:1::5", "2001:db8:2::6", 7),
      flow("192.0.2.77", "10.0.0.9", 100, at: "2027-01-07T09:00:00Z"),
      flow("10.0.0.200", "192.0.2.1", 20, at: "2027-01-07T09:59:59Z"),
      flow("192.0.2.77", "192.0.2.78", 3),
      flow("192.0.2.77", "10.0.0.9", 5_000, at: "2027-01-07T10:00:00Z"),
    ]))

    expect ask("HOUR 2027-01-07T09") == [
      "10.0.0.0/24 sent=20 received=100",
      "192.0.2.0/24 sent=103 received=23",
      "2001:db8:1::/48 sent=7 received=0",
      "2001:db8:2::/48 sent=0 received=7",
      "END",
    ]
    expect ask("HOUR 2027-01-07T08") == ["END"]
  })
}

test "a block lists the sum of its prefixes for each hour in which it had flows" {
  with_collector(() => {
    _ = send(report(7, 1, [
      flow("10.1.0.1", "10.1.255.255", 1, at: "2027-01-07T11:00:00Z"),
      flow("10.0.255.255", "10.2.0.0", 20, at: "2027-01-07T10:00:00Z"),
      flow("10.1.2.3", "10.2.0.0", 300),
      flow("10.1.3.3", "10.0.255.255", 4_000),
      flow("a01::1", "a01::2", 50_000, at: "2106-02-07T06:28:15Z"),
    ]))

    expect ask("PREFIX 10.1.0.0/16")
      == ["2027-01-07T09 sent=4300 received=0", "2027-01-07T11 sent=1 received=1", "END"]
    expect ask("PREFIX 10.1.2.0/24") == ["2027-01-07T09 sent=300 received=0", "END"]
    expect ask("PREFIX ::/0") == ["2106-02-07T06 sent=50000 received=50000", "END"]
    expect ask("PREFIX 11.0.0.0/8") == ["END"]
  })
}

test "asking about one address is refused, and the reply doesn't repeat it" {
  with_collector(() => {
    expect ask("PREFIX 10.1.2.3/32") == ["ERR totals aren't kept for so long a prefix"]
    expect ask("PREFIX 10.1.2.3/24")
      == ["ERR a prefix looks like 10.1.0.0/16, with no bits set past its length"]
  })
}

test "a total can be larger than 64 bits" {
  with_collector(() => {
    huge = flow("10.0.0.1", "10.0.0.2", u64.max_value())
    _ = send(report(7, 1, [huge, huge]))
    restart_after(:crash)
    expect ask("HOUR 2027-01-07T09")
      == ["10.0.0.0/24 sent=36893488147419103230 received=36893488147419103230", "END"]
  })
}

test "an operator isn't shown a total that a power cut could undo" {
  with_collector(() => {
    set_disk_fault(:error)
    _ = send(report(7, 1, [flow("10.0.0.1", "10.0.0.2", 5)]))
    wait(2s)
    expect ask("HOUR 2027-01-07T09") == ["ERR the disk is failing, so try again later"]
  })
}

test "no query shows what a report that isn't saved has changed, even if that's a closed gap" {
  with_collector(() => {
    for sequence in [u64(1), 3] { _ = send(report(7, sequence)) }

    set_disk_fault(:error)
    _ = send(report(7, 2, [flow("10.0.0.1", "10.0.0.2", 5)]))
    wait(2s)
    command = each(
      "HOUR 2027-01-07T09",
      "PREFIX 10.0.0.0/8",
      "EXPORTERS",
      "GAPS 7",
      "TOP 1 sent {morning} 10.0.0.0/8 /8",
    )
    expect ask(command) == ["ERR the disk is failing, so try again later"]
  })
}
