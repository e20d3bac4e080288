// What a checkpoint brings back, and what it erases.
import server/scenarios { kill, send_sigterm, set_disk_fault, start, wait }
import server/wal
import ../router { counted, flow, repeated, report }
import ./samples { spread }
import ./steps {
  Ending, ask, files_on_disk, forgot, journal_records, post, restart_after, send, set_clock,
  with_collector,
}

with scenarios

test "totals and gaps that take several pages all come back from a checkpoint" {
  set_time_limit(120s)
  with_collector(() => {
    for i in 0..5 { _ = send(report(1, u64(i), spread(1_000 * i, 1_000, 9))) }

    for i in 0..600 { post(report(2, u64(2 * i))) }

    restart_after(:stop)
    expect ask("HOUR 2027-01-07T09")
      == List.filled_by(5_000, i => "10.{i / 256}.{i % 256}.0/24 sent=9 received=9") + ["END"]
    expect ask("GAPS 2") == List.filled_by(599, i => "first={2 * i + 1} last={2 * i + 1}") + ["END"]
  })
}

fn is_on_disk(record: [u8]) -> Bool {
  ["data/totals.0", "data/totals.1"].any(
    path => scenarios.read_file_bytes(path) is some(contents) and contents.contains(record)
  )
}

test "a batch's record is erased by a shutdown, or in about an hour" {
  with_collector(() => {
    // The journal escapes a byte of 10, so a 10.x prefix wouldn't be found as it is.
    for i in 0..3 {
      _ = send(report(7, u64(i), [flow("192.0.2.1", "198.51.100.1", 7)]))
    }

    records = journal_records()
    expect records.size == 3 and records.all(record => is_on_disk(record))
    if each(true, false) { send_sigterm() } else { wait(65m) }
    expect not records.any(record => is_on_disk(record))
  })
}

test "a batch's record is erased after a crash, even if no other report comes" {
  with_collector(() => {
    _ = send(report(7, 1, [flow("192.0.2.1", "198.51.100.1", 7)]))
    record = journal_records()[0]
    restart_after(each(Ending.crash, :power_cut))
    wait(65m, jumps: 10)
    expect not is_on_disk(record)
  })
}

fn bytes_on_disk() -> Int { files_on_disk().values().sum(contents => contents.size) }

test "the disk space of dropped hours comes back at a shutdown, or in about an hour" {
  set_time_limit(120s)
  with_collector(() => {
    set_clock("2027-01-07T10:00:00Z")
    _ = send(report(7, 1, spread(0, 1_400, 1)))
    restart_after(:stop)  // So that the drop is all that this run writes.
    wait(5s)
    before = bytes_on_disk()
    expect ask("FORGET BEFORE 2027-01-07T10") == forgot(1)
    ending: Ending? = each(none, some(Ending.stop), some(Ending.crash))
    if ending is :stop {
      send_sigterm()
    } else {
      if ending is :crash { restart_after(:crash) }
      wait(65m, jumps: 10)
    }

    expect bytes_on_disk() < before / 10
  })
}

test "the disk space comes back in about an hour even if a checkpoint had just copied those hours" {
  set_time_limit(120s)
  with_collector(() => {
    set_clock("2027-01-07T10:00:00Z")
    _ = send(report(7, 1, spread(0, 1_400, 1)))
    send_sigterm()
    before = bytes_on_disk()

    // The checkpoint that follows a start is held up by its syncs.
    set_disk_fault(:slow(1s))
    start([])
    wait(each(100ms, 1.5s))
    expect ask("FORGET BEFORE 2027-01-07T10", patience: 20s) == forgot(1)
    set_disk_fault(:ok)
    wait(10s)
    expect bytes_on_disk() > before / 2  // So that checkpoint did have them.
    wait(65m, jumps: 10)
    expect bytes_on_disk() < before / 10
  })
}

test "a run of crashes can't make the journal grow, since a long one is shortened before it's ready" {
  set_time_limit(120s)
  with_collector(() => {
    _ = send(report(7, 1, spread(0, 1_400, 1)))
    record = journal_records()[0]
    kill()
    scenarios.main_host().run_function(() => {
      var journal = wal.open_blocking("data", "totals", _ => true)
      for _ in 0..=(5 << 20) / record.size { journal.append(record) }
      wal.ended(journal)
    })

    // The slow disk leaves no time for a checkpoint that's made in the background.
    set_disk_fault(:slow(500ms))
    start([])
    kill()
    set_disk_fault(:ok)
    expect journal_records().size == 2  // The runs, and the totals.
  })
}

data Episode { has_report: Bool, ending: Ending?, is_disk_full: Bool }
type Episodes = List<Episode> where it.size <= 3
type LaterEndings = List<Ending> where it.size <= 2

test "whatever came before, an hour with a working disk leaves no batch's record on it" (
  episodes: Episodes,
  later: LaterEndings,
) {
  set_time_limit(120s)
  with_collector(() => {
    var records = List<List<u8>>()
    for i, episode in episodes {
      if episode.has_report {
        datagram = report(7, u64(i), [flow("192.0.2.1", "198.51.100.1", 7)])
        expect send(datagram) == counted(7, u64(i))
        records.push(journal_records().last() else panic("the report was saved"))
      }

      if episode.is_disk_full { set_disk_fault(:full, optional: true) }
      if episode.ending is some(ending) { restart_after(ending) }
      wait(1s)
      set_disk_fault(:ok)
      wait(5s)
    }

    for ending in later {
      wait(65m / (later.size + 1), jumps: 4)
      restart_after(ending)
    }

    wait(65m / (later.size + 1), jumps: 4)
    expect not records.any(record => is_on_disk(record))
  })
}

test "whatever fails during a checkpoint, nothing is lost or counted again" {
  with_collector(() => {
    datagram = report(7, 1, spread(0, 1, 5))
    expect send(datagram) == counted(7, 1)
    simulate(() => restart_after(:stop))
    wait(5s)
    restart_after(:power_cut)
    expect send(datagram) == repeated(7, 1)
    expect ask("HOUR 2027-01-07T09") == ["10.0.0.0/24 sent=5 received=5", "END"]
  })
}
