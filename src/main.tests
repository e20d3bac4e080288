// These tests run the real main on a simulated network, disk and clock.
import server/scenarios {
  checkpoint, kill, power_loss, send_sigterm, set_disk_fault, start, udp_connect_to, wait,
  write_bytes,
}
import ./router { counted, repeated, report }

with scenarios

fn with_collector(scene: fn()) {
  scenarios.run(main, settings: ["--listen", "127.0.0.1:8090", "--data", "data"], scene)
}

// Sends a datagram, and returns what comes back within a second.
fn send(datagram: [u8], router: Str = "router") -> List<u8> {
  udp_connect_to(router, 8090)
  write_bytes(router, datagram, 1s).bytes()
}

test "each exporter's sequence number is counted once, whoever repeats it" {
  with_collector(() => {
    expect send(report(7, 1)) == counted(7, 1)
    expect send(report(7, 1)) == repeated(7, 1)
    expect send(report(7, 1), router: "other") == repeated(7, 1)
    expect send(report(8, 1)) == counted(8, 1)
  })
}

test "a datagram that isn't a report gets no reply" {
  with_collector(() => {
    expect send("hello").is_empty()
    expect send(counted(7, 1)).is_empty()
    expect send(report(7, 1)) == counted(7, 1)
  })
}

type Ending = stop | crash | power_cut

fn restart_after(ending: Ending) {
  match ending {
    :stop => send_sigterm()
    :crash => kill()
    :power_cut => power_loss()
  }

  start([])
}

test "an acknowledged report is remembered after a restart" {
  with_collector(() => {
    expect send(report(7, 1)) == counted(7, 1)
    restart_after(each(Ending.all))
    expect send(report(7, 1)) == repeated(7, 1)
    expect send(report(7, 2)) == counted(7, 2)
  })
}

test "a report isn't acknowledged while the disk is full, and is counted when it's sent again" {
  with_collector(() => {
    set_disk_fault(:full)
    expect send(report(7, 1)).is_empty()
    set_disk_fault(:ok)
    wait(5s)
    expect send(report(7, 1)) == counted(7, 1)
  })
}

test "neither a report nor its repeat is acknowledged while syncs fail" {
  with_collector(() => {
    set_disk_fault(:error)
    expect send(report(7, 1)).is_empty()
    expect send(report(7, 1)).is_empty()
  })
}

test "a data folder keeps the prefix lengths that it began with" {
  with_collector(() => {
    expect send(report(7, 1)) == counted(7, 1)
    send_sigterm()
    result = scenarios.run_command("--listen 127.0.0.1:8090 --data data --v4-prefix 16")
    expect result.exit_code == 2 and result.stderr.contains("--v4-prefix 24 --v6-prefix 48")
  })
}

test "a length that would keep a whole address is refused" {
  scenarios.run(main, autostart: false, () => {
    option = each("--v4-prefix 32", "--v6-prefix 128")
    expect scenarios.run_command("--listen 127.0.0.1:8090 --data data {option}").exit_code == 2
  })
}
