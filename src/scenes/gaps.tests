// The replies to EXPORTERS and GAPS.
import server/scenarios
import ../router { report }
import ./steps { ask, restart_after, send, with_collector }

with scenarios

test "a gap is listed until its reports arrive, even across a crash" {
  with_collector(() => {
    expect ask("EXPORTERS") == ["END"]
    for sequence in [u64(10), 14, 16] { _ = send(report(7, sequence)) }

    _ = send(report(3, 1))
    restart_after(:crash)
    expect ask("EXPORTERS")
      == ["3 first=1 last=1 gaps=0 missing=0", "7 first=10 last=16 gaps=2 missing=4", "END"]
    expect ask("GAPS 7") == ["first=11 last=13", "first=15 last=15", "END"]

    for sequence in [u64(15), 12] { _ = send(report(7, sequence)) }

    expect ask("GAPS 7") == ["first=11 last=11", "first=13 last=13", "END"]
    expect ask("GAPS 3") == ["END"]
    for exporter in [4, 65_536 + 7] {
      expect ask("GAPS {exporter}") == ["ERR no report has been counted from that exporter"]
    }
  })
}

test "a gap can span nearly every sequence number" {
  with_collector(() => {
    for sequence in [u64.max_value(), 0] { _ = send(report(65_535, sequence)) }

    expect ask("EXPORTERS")
      == ["65535 first=0 last=18446744073709551615 gaps=1 missing=18446744073709551614", "END"]
  })
}
