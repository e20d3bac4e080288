// A FORGET arrives partway through a long reply.
import tasks
import server/scenarios { set_disk_fault, wait }
import ../hour { Hour }
import ../router { flow, flow_in, report }
import ./samples { spread, with_old_hours }
import ./steps { ask, forgot, post, send, set_clock, with_collector }

with scenarios

// A flow in each of that many hours, starting with hour number 10.
fn one_flow_an_hour(count: Size) -> List<List<u8>> {
  List.filled_by(count, i => flow_in(hour.format(Hour(10 + i)), "10.0.0.1", "10.0.0.2", 5))
}

// Sends FORGET `delay` after the command, while each of its pages has to wait for the disk. Returns
// the command's reply, and FORGET's.
fn ask_during_drop(command: Str, first_kept: Hour, delay: Duration) -> (List<Text>, List<Text>) {
  set_disk_fault(:slow(500ms))
  post(report(9, 1))
  wait(150ms)
  replies = tasks.all(
    () => ask(command, patience: 5s),
    () => {
      _ = tasks.sleep(delay)
      ask("FORGET BEFORE {hour.format(first_kept)}", patience: 5s)
    },
  )

  expect replies.1.last() == "END"
  set_disk_fault(:ok)
  replies
}

test "a long reply to HOUR ends with ERR if its own hour is dropped partway, and is whole if not" {
  set_time_limit(120s)
  with_old_hours(() => {
    set_clock("2027-01-07T10:00:00Z")
    _ = send(report(7, 4, spread(0, 1_100, 9)))
    lines = List.filled_by(1_100, i => "10.{i / 256}.{i % 256}.0/24 sent=9 received=9")
    (first_kept, hours, expected) = each(
      ("09", 4, lines + ["END"]),
      ("10", 5, lines[..512] + ["ERR that hour was dropped while it was being listed"]),
    )
    end = hour.parse("2027-01-07T{first_kept}") else panic("not an hour")
    expect ask_during_drop("HOUR 2027-01-07T09", end, 100ms) == (expected, forgot(hours))
  })
}

test "a long reply to PREFIX ends with ERR if a drop overtakes it, and is whole if not" {
  set_time_limit(120s)
  with_collector(() => {
    _ = send(report(7, 1, one_flow_an_hour(600)))
    lines = List.filled_by(600, i => "{hour.format(10 + i)} sent=5 received=5")
    (first_kept, expected) = each(
      (10, lines + ["END"]),
      (10 + 512, lines + ["END"]),
      (10 + 513, lines[..512] + ["ERR hours were dropped while they were being listed"]),
    )
    expect ask_during_drop("PREFIX 10.0.0.0/8", Hour(first_kept), 100ms).0 == expected
  })
}

test "a FORGET that removes no total doesn't cut a long reply to PREFIX short" {
  set_time_limit(120s)
  with_collector(() => {
    _ = send(report(7, 1, one_flow_an_hour(512) + [flow("10.0.0.1", "10.0.0.2", 5)]))
    whole = ask("PREFIX 10.0.0.0/8")

    // One drop takes just the first page, and then another passes the empty hours after it.
    _ = tasks.all(
      () => {
        expect ask_during_drop("PREFIX 10.0.0.0/8", 10 + 512, 100ms).0 == whole
      },
      () => {
        _ = tasks.sleep(350ms)
        expect ask("FORGET BEFORE {hour.format(600)}", patience: 5s) == forgot(0)
      },
    )
  })
}

type HoursFromEdge = Hour where it <= 310
type DelayMilliseconds = Int where 0 <= it <= 1_200

test "whenever a drop comes, a reply that ends with END is the one from before it or from after" (
  offset: HoursFromEdge,
  milliseconds: DelayMilliseconds,
) {
  set_time_limit(120s)
  first_kept = Hour(each(Int(offset), 620 - offset))  // Drawn numbers tend to be small.
  command = each(
    "HOUR 1970-01-13T12",
    "PREFIX 10.0.0.0/24",
    "TOP 100 total 1970-01-01T00 2106-02-07T06 10.0.0.0/8 /24",
  )
  with_collector(() => {
    wide_hour = List.filled_by(520, i => {
      flow("10.{i / 256}.{i % 256}.1", "10.0.0.2", 1, "1970-01-13T12:00:00Z")
    })

    _ = send(report(7, 1, one_flow_an_hour(600) + wide_hour))
    before = ask(command)
    (reply, _) = ask_during_drop(command, first_kept, Duration.from_ms(milliseconds))
    after = ask(command)

    // It may give up only if the drop took something from it.
    gave_up =
      reply.last()?.starts_with("ERR") == true and before.starts_with(reply[..reply.size - 1])
    expect reply == before or reply == after or (gave_up and before != after)
  })
}
