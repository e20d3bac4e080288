// What's logged, and how much of it.
import tasks
import server/scenarios { checkpoint, set_disk_fault, udp_connect_to, wait, write_bytes }
import ../router { counted, flow, flow_in, report }
import ./samples { with_old_hours }
import ./steps { ask, forgot, post, send, with_collector }

with scenarios

test "a gap is logged once, when it opens" {
  with_collector(() => {
    since = checkpoint()
    for sequence in [u64(10), 11, 20, 20, 15, 21, 7] { _ = send(report(7, sequence)) }

    expect since.log_lines()
      == ["warn: gap exporter=7 first=12 last=19", "warn: gap exporter=7 first=8 last=9"]
  })
}

test "every gap that one batch opens is logged" {
  with_collector(() => {
    _ = send(report(7, 10))
    since = checkpoint()
    for sequence in [u64(15), 7, 12] { post(report(7, sequence)) }

    for sequence in [u64(1), 3] { post(report(8, sequence)) }

    wait(1s)
    expect since.log_lines() == [
      "warn: gap exporter=7 first=8 last=9",
      "warn: gap exporter=7 first=11 last=11",
      "warn: gap exporter=7 first=13 last=14",
      "warn: gap exporter=8 first=2 last=2",
    ]
  })
}

test "a rejected datagram is logged, and doesn't use up its sequence number" {
  with_collector(() => {
    since = checkpoint()
    whole = report(7, 1, [flow("10.0.0.1", "10.0.0.2", 5)])
    _ = send("hello")
    _ = send(whole[..whole.size - 1])
    expect since.log_lines() == [
      "warn: datagram rejected reason=not_a_report",
      "warn: datagram rejected reason=wrong_size exporter=7",
    ]
    expect send(whole) == counted(7, 1)
  })
}

test "a flood of junk neither fills the log nor hides a gap" {
  with_collector(() => {
    since = checkpoint()
    udp_connect_to("flood", 8091)
    _ = tasks.map_index(150, _ => write_bytes("flood", "junk", 1ms))
    for sequence in [u64(1), 3] { _ = send(report(7, sequence)) }

    expect since.log_lines().size == 101 and since.was_logged("warn: gap")
    wait(1s)
    _ = send("junk")
    expect since.was_logged("skipped_lines=50")
  })
}

test "a flood of gaps neither fills the log nor hides a full disk" {
  with_collector(() => {
    since = checkpoint()
    for i in 0..150 { post(report(7, u64(2 * i))) }

    wait(200ms)
    set_disk_fault(:full)
    for _ in 0..3 {
      post(report(8, 1))
      wait(200ms)
    }

    expect since.log_lines().count(line => line.starts_with("warn: gap")) == 100
    expect since.log_lines().count(line => line.contains("reports not counted")) == 3
  })
}

test "a flood of late flows neither fills the log nor hides a gap" {
  with_old_hours(() => {
    expect ask("FORGET BEFORE 2020-03-01T11") == forgot(2)
    since = checkpoint()
    late = [flow_in("2020-03-01T08", "10.1.1.5", "10.1.1.6", 1)]
    for i in 0..150 { post(report(8, u64(i), late)) }

    _ = send(report(7, 5))
    expect since.log_lines().size == 101 and since.was_logged("warn: gap")
    wait(1s)
    _ = send(report(8, 150, late))
    expect since.was_logged("exporter=8 flows=1 skipped_lines=50")
  })
}

test "a full disk is logged" {
  with_collector(() => {
    since = checkpoint()
    set_disk_fault(:full)
    _ = send(report(7, 1))
    expect since.was_logged("reports not counted reports=1 reason=disk: the disk is full")
  })
}
