// These tests run the real main on a simulated network, disk and clock.
import server/scenarios { udp_connect_to, write_bytes }
import ./router { counted, repeated, report }

with scenarios

fn with_collector(scene: fn()) {
  scenarios.run(main, settings: ["--listen", "127.0.0.1:8090"], scene)
}

// Sends a datagram, and returns what comes back within a second.
fn send(datagram: [u8], router: Str = "router") -> List<u8> {
  udp_connect_to(router, 8090)
  write_bytes(router, datagram, 1s).bytes()
}

test "each exporter's sequence number is counted once, whoever repeats it" {
  with_collector(() => {
    expect send(report(7, 1)) == counted(7, 1)
    expect send(report(7, 1)) == repeated(7, 1)
    expect send(report(7, 1), router: "other") == repeated(7, 1)
    expect send(report(8, 1)) == counted(8, 1)
  })
}

test "a datagram that isn't a report gets no reply" {
  with_collector(() => {
    expect send("hello").is_empty()
    expect send(counted(7, 1)).is_empty()
    expect send(report(7, 1)) == counted(7, 1)
  })
}
