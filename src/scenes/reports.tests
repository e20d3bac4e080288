// Routers send reports, which are counted in batches and acknowledged.
import tasks
import server/scenarios { set_disk_fault, wait, write_bytes }
import ../router { counted, flow, repeated, report }
import ./steps { Ending, ask, journal_records, post, restart_after, send, with_collector }

with scenarios

test "each exporter's sequence number is counted once, whoever repeats it" {
  with_collector(() => {
    expect send(report(7, 1)) == counted(7, 1)
    expect send(report(7, 1)) == repeated(7, 1)
    expect send(report(7, 1), router: "other") == repeated(7, 1)
    expect send(report(8, 1)) == counted(8, 1)
  })
}

test "a datagram that isn't a report gets no reply" {
  with_collector(() => {
    expect send("hello").is_empty()
    expect send(counted(7, 1)).is_empty()
    expect send(report(7, 1)) == counted(7, 1)
  })
}

test "an acknowledged report is remembered after a restart" {
  with_collector(() => {
    expect send(report(7, 1)) == counted(7, 1)
    restart_after(each(Ending.all))
    expect send(report(7, 1)) == repeated(7, 1)
    expect send(report(7, 2)) == counted(7, 2)
  })
}

test "a report isn't acknowledged while the disk is full, and is counted when it's sent again" {
  with_collector(() => {
    set_disk_fault(:full)
    expect send(report(7, 1)).is_empty()
    set_disk_fault(:ok)
    wait(5s)
    expect send(report(7, 1)) == counted(7, 1)
  })
}

test "a report that the disk refuses leaves no trace in its hour" {
  with_collector(() => {
    set_disk_fault(:full)
    expect send(report(7, 1, [flow("10.0.0.1", "10.0.1.1", 5)])).is_empty()
    set_disk_fault(:ok)
    wait(5s)
    expect ask("HOUR 2027-01-07T09") == ["END"]
  })
}

test "neither a report nor its repeat is acknowledged while syncs fail" {
  with_collector(() => {
    set_disk_fault(:error)
    expect send(report(7, 1)).is_empty()
    expect send(report(7, 1)).is_empty()
  })
}

test "routers that send at once have each report counted once" {
  with_collector(() => {
    replies = simulate(only: [], () => tasks.map_index(4, i => {
      send(report(7, u64(i / 2), [flow("10.0.0.1", "10.0.0.2", 5)]), router: "router-{i}")
    }))

    expect replies.sorted() == [counted(7, 0), repeated(7, 0), counted(7, 1), repeated(7, 1)]
    expect ask("HOUR 2027-01-07T09") == ["10.0.0.0/24 sent=10 received=10", "END"]
  })
}

test "whatever fails, a report that's sent until it's acknowledged counts exactly once" {
  with_collector(() => {
    reports =
      List.filled_by(3, i => report(7, u64(i), [flow("10.0.0.1", "10.0.1.1", u64(10.pow(i)))]))

    // Each has its own socket, or a late acknowledgment would be taken for a later report's.
    first_replies = simulate(() => List.filled_by(3, i => send(reports[i], router: "first-{i}")))
    wait(5s)
    for i, datagram in reports {
      reply = send(datagram)
      was_acknowledged = not first_replies[i].is_empty()
      expect reply == repeated(7, u64(i)) or (not was_acknowledged and reply == counted(7, u64(i)))
    }

    restart_after(:power_cut)
    expect ask("HOUR 2027-01-07T09")
      == ["10.0.0.0/24 sent=111 received=0", "10.0.1.0/24 sent=0 received=111", "END"]
  })
}

// ## Batches

test "each router in a batch gets the acknowledgment of its own report" {
  with_collector(() => {
    expect send(report(2, 20)) == counted(2, 20)
    exchanges = [
      (report(1, 10), counted(1, 10)),
      (copy "junk".bytes, List<u8>()),
      (report(2, 20), repeated(2, 20)),
      (report(3, 30), counted(3, 30)),
      (report(1, 11), counted(1, 11)),
    ]
    replies = simulate(
      only: [],
      () => tasks.map_index(exchanges.size, i => send(exchanges[i].0, router: "router-{i}")),
    )

    expect replies == exchanges.map(exchange => exchange.1)
    expect journal_records().size == 2  // So they did share a batch.
  })
}

test "a shutdown counts a report that's still waiting for its batch" {
  with_collector(() => {
    post(report(7, 1))
    restart_after(:stop)
    expect send(report(7, 1)) == repeated(7, 1)
  })
}

test "reports are still received while the disk is slow, and acknowledged once it has caught up" {
  with_collector(() => {
    set_disk_fault(:slow(4s))
    expect send(report(7, 1), router: "first").is_empty()
    expect send(report(7, 2), router: "second").is_empty()
    wait(10s)
    expect write_bytes("first", [], 1s).bytes() == counted(7, 1)
    expect write_bytes("second", [], 1s).bytes() == counted(7, 2)
  })
}
