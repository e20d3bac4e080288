// What FORGET drops, and that it stays dropped.
import tasks
import server/scenarios { checkpoint, kill, send_sigterm, set_disk_fault, wait, write_bytes }
import ../router { counted, flow, flow_in, repeated, report }
import ./samples {
  eight_oclock, expect_hours_from_eleven, first_old_report, with_four_flows, with_old_hours,
}
import ./steps {
  Ending, arguments, as_sent, ask, forgot, keep_reporting, restart_after, send, set_clock,
  with_collector,
}

with scenarios

test "a mistake in FORGET gets one line and drops nothing, and the connection stays open" {
  mistakes: List<(List<u8>, Text)> = [
    (concat(["FORGET"]), "the second word must"),
    (concat(["FORGET 2020-03-01T11"]), "the second word must"),
    (concat(["FORGET AFTER 2020-03-01T11"]), "the second word must"),
    (concat(["FORGET BEFORE"]), "the hour must"),
    (concat(["FORGET BEFORE 2020-03-01T24"]), "the hour must"),
    (concat(["FORGET BEFORE 10.1.2.77"]), "the hour must"),
    (concat([" FORGET BEFORE 2020-03-01T11", [0xff]]), "the hour must"),
    (concat(["FORGET BEFORE 2020-03-01T11 now"]), "nothing may follow"),
    (concat(["FORGET BEFORE 2072-03-01T11"]), "the hour is later"),
    (concat(["FORGET BEFORE 2020-03-01T11", " 10.1.2.77".repeat(30)]), "the line is too long"),

    // The end of this one isn't taken for a line of its own.
    (concat(["FORGET", " ".repeat(20_000), "FORGET BEFORE 2020-03-01T11"]), "the line is too long"),
  ]
  with_old_hours(() => {
    for (line, reason) in mistakes {
      reply = write_bytes("operator", concat([line, "\n"]), 1s).bytes()
      expect reply.starts_with("ERR {reason}") and reply.count(byte => byte == '\n') == 1
      expect not line.words().any(word => reply.contains(word))
    }

    expect write_bytes("operator", "FORGET BEFORE 2020-03-01T08\n", 1s).bytes()
      == "forgot hours=0\nEND\n"
    expect write_bytes("operator", "HOUR 2020-03-01T08\n", 1s).bytes() == as_sent(eight_oclock)
  })
}

test "dropped hours stay dropped after a restart, and the others go on counting" {
  with_old_hours(() => {
    expect ask("FORGET BEFORE 2020-03-01T11") == forgot(2)
    expect_hours_from_eleven()

    restart_after(each(Ending.all))
    expect_hours_from_eleven()
    expect ask("FORGET BEFORE 2020-03-01T11") == forgot(0)
    expect ask("FORGET BEFORE 2020-03-01T09") == forgot(0)

    expect send(report(7, 4, [flow_in("2020-03-01T11", "10.1.17.9", "203.0.113.4", 50)]))
      == counted(7, 4)
    expect ask("HOUR 2020-03-01T11")
      == ["10.1.17.0/24 sent=350 received=0", "203.0.113.0/24 sent=0 received=350", "END"]

    expect ask("FORGET BEFORE 2020-03-01T14") == forgot(2)
    expect ask("PREFIX 0.0.0.0/0") == ["END"]
    restart_after(:stop)
    expect ask("PREFIX 0.0.0.0/0") == ["END"]
  })
}

test "FORGET may name the current hour, from its start to its end, and no later one" {
  with_old_hours(() => {
    expect send(report(7, 4, [flow("10.0.0.1", "10.0.0.2", 5)])) == counted(7, 4)
    set_clock(each("2027-01-07T09:00:00Z", "2027-01-07T09:59:58Z"))
    expect ask("FORGET BEFORE 2027-01-07T10")
      == ["ERR the hour is later than the collector's clock"]
    expect ask("FORGET BEFORE 2027-01-07T09") == forgot(4)
    expect ask("PREFIX 0.0.0.0/0") == ["2027-01-07T09 sent=5 received=5", "END"]
  })
}

test "a dropped report is still a repeat, and a late one leaves its dropped hour empty" {
  with_old_hours(() => {
    expect ask("FORGET BEFORE 2020-03-01T14") == forgot(4)
    expect ask("GAPS 7") == ["first=2 last=2", "END"]
    expect send(report(7, 2, [flow_in("2020-03-01T08", "10.1.1.5", "10.1.1.6", 1)]))
      == counted(7, 2)
    restart_after(each(Ending.all))
    expect send(first_old_report()) == repeated(7, 1)
    expect ask("PREFIX 0.0.0.0/0") == ["END"]
    expect ask("FORGET BEFORE 2020-03-01T09") == forgot(0)
  })
}

test "late reports count only in the hours that are kept, whatever is named or restarted later" {
  with_old_hours(() => {
    expect ask("FORGET BEFORE 2020-03-01T11") == forgot(2)
    since = checkpoint()
    late = report(7, 2, [
      flow("10.1.2.6", "10.1.17.1", 25, at: "2020-03-01T10:59:59Z"),
      flow("10.1.2.6", "10.1.17.1", 5, at: "2020-03-01T11:00:00Z"),
    ])
    expect send(late) == counted(7, 2)
    expect send(late) == repeated(7, 2)
    expect ask("HOUR 2020-03-01T10") == ["END"]
    expect ask("EXPORTERS") == ["7 first=1 last=3 gaps=0 missing=0", "END"]
    expect ask("PREFIX 10.1.2.0/24") == ["2020-03-01T11 sent=5 received=0", "END"]
    expect since.log_lines() == ["warn: flows in dropped hours left out exporter=7 flows=1"]

    expect ask("FORGET BEFORE 2020-03-01T09") == forgot(0)
    for (ending, number) in [(Ending.crash, u64(4)), (:stop, 5)] {
      restart_after(ending)
      expect send(report(7, number, [flow_in("2020-03-01T10", "10.1.2.6", "10.1.17.1", 1_000)]))
        == counted(7, number)
    }

    expect ask("TOP 1 total 2020-03-01T00 2020-03-01T23 10.1.0.0/16 /24") == [
      "10.1.17.0/24 sent=300 received=5 share=59.8% peak=2020-03-01T11 peak_bytes=305",
      "rest groups=2 sent=205 received=0",
      "all groups=3 sent=505 received=5",
      "END",
    ]

    expect ask("FORGET BEFORE 2020-03-01T12") == forgot(1)
    expect ask("FORGET BEFORE 2020-03-01T13") == forgot(0)
    expect ask("FORGET BEFORE 2072-03-01T11")
      == ["ERR the hour is later than the collector's clock"]
    restart_after(:crash)
    flows = [
      flow_in("2020-03-01T12", "10.1.1.5", "198.51.100.9", 7),
      flow_in("2020-03-01T13", "10.1.1.5", "198.51.100.9", 9),
    ]
    expect send(report(7, 6, flows)) == counted(7, 6)
    expect ask("PREFIX 10.1.0.0/16") == ["2020-03-01T13 sent=209 received=0", "END"]
  })
}

test "FORGET on a new folder lasts, and leaves the prefix lengths open" {
  with_collector(() => {
    set_clock("2027-01-07T09:30:00Z")
    expect ask("FORGET BEFORE 2020-03-01T11") == forgot(0)
    if each(true, false) { send_sigterm() } else { kill() }
    scenarios.main_host().start_service("{arguments} --v4-prefix 16")
    wait(1s)
    expect send(first_old_report()) == counted(7, 1)
    expect ask("PREFIX 10.1.0.0/16") == ["2020-03-01T11 sent=300 received=0", "END"]
  })
}

test "FORGET drops nothing while the disk is full, and works once it has room" {
  with_old_hours(() => {
    set_disk_fault(:full)
    expect ask("FORGET BEFORE 2020-03-01T11") == ["ERR the disk is failing, so try again later"]
    set_disk_fault(:ok)
    wait(5s)
    expect ask("HOUR 2020-03-01T08") == eight_oclock
    expect ask("FORGET BEFORE 2020-03-01T11") == forgot(2)
  })
}

test "nobody is told that an hour is gone while a power cut could bring it back" {
  with_old_hours(() => {
    set_disk_fault(:error)
    expect not ask("FORGET BEFORE 2020-03-01T11", patience: 3s).has("END")
    command = each(
      "FORGET BEFORE 2020-03-01T11",
      "HOUR 2020-03-01T08",
      "PREFIX 2001:db8::/32",
      "TOP 1 sent 2020-03-01T08 2020-03-01T10 10.0.0.0/8 /8",
    )
    expect ask(command) == ["ERR the disk is failing, so try again later"]
    expect ask("HOUR 2020-03-01T12") == ["END"]  // It has always been empty.
  })
}

test "a FORGET that removes no total doesn't make an empty hour wait for the disk" {
  with_old_hours(() => {
    expect ask("FORGET BEFORE 2020-03-01T09") == forgot(1)
    set_disk_fault(:error)
    expect not ask("FORGET BEFORE 2020-03-01T10", patience: 3s).has("END")
    expect ask("HOUR 2020-03-01T08") == ["ERR the disk is failing, so try again later"]
    expect ask("HOUR 2020-03-01T09") == ["END"]
  })
}

test "whatever fails, FORGET drops all of its hours or none, and all once it has said END" {
  with_old_hours(() => {
    before = ask("PREFIX 10.1.0.0/16")
    reply = simulate(() => ask("FORGET BEFORE 2020-03-01T11"))
    wait(5s)
    restart_after(:power_cut)
    if reply.has("END") or ask("PREFIX 10.1.0.0/16") != before { expect_hours_from_eleven() }
  })
}

test "operators who forget at once are told of each hour once, while routers report" {
  with_old_hours(() => {
    (replies, _) = tasks.all(
      () => tasks.map(["09", "11", "10"], at => ask("FORGET BEFORE 2020-03-01T{at}", patience: 5s)),
      () => keep_reporting(5, pace: 1ms, patience: 1s),
    )

    expect replies.sum(reply => [0, 1, 2].find_where(n => reply == forgot(n)) else panic("{reply}"))
      == 2
    expect_hours_from_eleven()
  })
}

test "an hour whose flows are all of zero bytes is listed, and is counted when it's dropped" {
  with_four_flows(() => {
    expect send(report(7, 4, [flow_in("2020-03-01T05", "10.1.1.5", "10.1.1.6", 0)]))
      == counted(7, 4)
    expect ask("HOUR 2020-03-01T05") == ["10.1.1.0/24 sent=0 received=0", "END"]
    expect ask("PREFIX 10.1.1.0/24").first() == "2020-03-01T05 sent=0 received=0"
    expect ask("FORGET BEFORE 2020-03-01T06") == forgot(1)
  })
}

test "on a full disk FORGET may name an hour again, and a later one is refused and stays kept" {
  with_four_flows(() => {
    expect ask("FORGET BEFORE 2020-03-01T06") == forgot(0)
    set_disk_fault(:full)
    expect ask("FORGET BEFORE 2020-03-01T06") == forgot(0)
    expect ask("FORGET BEFORE 2020-03-01T07") == ["ERR the disk is failing, so try again later"]
    set_disk_fault(:ok)
    wait(5s)
    expect send(report(7, 4, [flow_in("2020-03-01T06", "10.1.1.5", "10.1.1.6", 9)]))
      == counted(7, 4)
    expect ask("HOUR 2020-03-01T06") == ["10.1.1.0/24 sent=9 received=9", "END"]
  })
}
