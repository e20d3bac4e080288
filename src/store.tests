import codec
import runtime
import sim
import system { FakeDisk }
import tasks
import ./router { flow, report }

// Each test begins with an empty store, whose journal is in the folder "data".
with Fs, Disk, FileInfo, FileControl = FakeDisk.new()
with wal.Wal = open("data", lengths).1, Store = empty_books()

const lengths = Lengths { v4: 24, v6: 48 }

// More rows, and more runs, than a checkpoint puts in one record.
const prefix_count = rows_per_record + 10

fn empty_books() -> Books { Books { lengths, ledger: Ledger.new() } }

fn while_journal_runs(work: fn()) { tasks.cancel_when(work, () => run_journal(lengths)) }

fn ledger_after_power_cut() -> Ledger {
  Disk.restart(0)
  open("data", lengths).0.ledger
}

fn parsed(exporter: Exporter, sequence: Int, prefixes: [Int]) -> Report {
  flows = prefixes.map(number => {
    address = "10.{number / 256}.{number % 256}.1"
    flow(address, address, 1)
  })

  wire.parse_report(report(exporter, u64(sequence), flows), lengths) catch _ { panic("malformed") }
}

fn contents(ledger: Ledger) -> (List<Row>, List<Run>, List<Run>) {
  all = 2 * prefix_count
  (ledger.rows_after(none, all), ledger.seen.runs_from(1, 0, all), ledger.seen.runs_from(2, 0, all))
}

// Counts batches until it's canceled, and returns them. Each closes a gap and adds to a total in
// both a checkpoint's first record and its last.
fn keep_counting() -> List<List<Report>> {
  var batches = List<List<Report>>()
  while tasks.yield_now() {
    (low, high) = (batches.size, prefix_count - 2 - batches.size)
    batch: List<Report> = [
      parsed(1, 2 * low + 1, [low]),
      parsed(1, 2 * high + 1, [high]),
      parsed(2, low, [0, prefix_count - 1]),
    ]
    _ = Store.count(batch) catch _ { break }
    batches.push(batch)
  }

  batches
}

test "reports that are counted during a checkpoint are neither lost nor counted twice" {
  set_time_limit(120s)

  // The clock stands still while `keep_counting` runs, so nothing may wait for it.
  sim.set_max_delay(0ms)
  var batches: List<List<Report>> = [List.filled_by(prefix_count, i => parsed(1, 2 * i, [i]))]
  while_journal_runs(() => {
    _ = Store.count(batches[0])
    batches.append(tasks.cancel_when(keep_counting, () => { expect wal.checkpoint_now() }))
    expect wait_until_saved()
  })

  expect batches.size > 5  // The checkpoint did let them in.
  var expected = Ledger.new()
  for batch in batches { expected.apply(expected.plan(batch).changes) }

  expect contents(ledger_after_power_cut()) == contents(expected)
}

test "a checkpoint keeps every run, wherever its pages end" {
  set_time_limit(120s)
  count = rows_per_record + each(-1, 0, 1)
  first = each(u64(0), u64.max_value() - u64(2 * (count - 1)))
  runs = List.filled_by(count, i => Run.of_one(first + u64(2 * i)))
  while_journal_runs(() => {
    _ = Store.count(runs.map(run => Report {
      id: wire.ReportId { exporter: 1, sequence: run.first },
      flows: [],
    }))

    expect wal.checkpoint_now()
  })

  expect ledger_after_power_cut().seen.runs_from(1, 0, count + 1) == runs
}

// One byte inside each of `count` prefixes.
fn report_in(hour_of_day: Str, sequence: Int, count: Size) -> Report {
  var report = parsed(1, sequence, List.filled_by(count, i => i))
  for edit each_flow in report.flows { each_flow.hour = at(hour_of_day) }

  report
}

fn at(hour_of_day: Str) -> Hour {
  hour.parse("2020-03-01T{hour_of_day}") else panic("not an hour")
}

test "hours that are dropped during a checkpoint stay dropped, whatever flows come for them" {
  set_time_limit(120s)
  sim.set_max_delay(0ms)
  pages_before_drop = each(0, 1, 2, 3)
  var expected = List<Row>()
  while_journal_runs(() => {
    _ = Store.count([report_in("08", 1, prefix_count), report_in("09", 2, prefix_count)])
    _ = tasks.all(
      () => { expect wal.checkpoint_now() },
      () => {
        while Store.rows_after.calls.size < pages_before_drop { _ = tasks.sleep(0s) }
        _ = Store.count([report_in("08", 3, 2)])
        expect Store.journal_and_drop_before(at("09")) == 1
        _ = Store.count([report_in("08", 4, 1)])
        expect Store.rows_after.calls.all(call => call.result?.size != 0)  // It isn't over.
      },
    )

    expect wait_until_saved()
    expected = Store.rows_after(none, 2 * prefix_count)
  })

  expect expected.map(row => row.slot.hour) == List.filled(prefix_count, at("09"))
  expect expected.all(row => row.total == Total { sent: 1, received: 1 })
  expect contents(ledger_after_power_cut()).0 == expected
}

type Act = new_hour | flow_in_oldest | drop_oldest

test "whatever happens during a checkpoint, a replay never holds more hours than the store did" {
  set_time_limit(120s)
  sim.set_max_delay(0ms)
  acts = [each(Act.all), each(Act.all), each(Act.all)]
  pages_first = each(0, 1, 2)
  var expected = List<Row>(), most_hours = 0
  while_journal_runs(() => {
    _ = Store.count(List.filled_by(3, i => report_in("0{i}", i, prefix_count / 3)))
    (most_hours, _) = tasks.all(
      () => {
        while Store.rows_after.calls.size < pages_first { _ = tasks.sleep(0s) }
        act_out(acts, hours: 3)
      },
      () => { expect wal.checkpoint_now() },
    )

    expect wait_until_saved()
    expected = Store.rows_after(none, 2 * prefix_count)
  })

  var restored = empty_books(), most_replayed = 0
  wal.read("data", journal_name, encoded => {
    is_record = restored.replay(encoded)
    most_replayed = max(most_replayed, restored.ledger.count_hours_before(at("23")))
    is_record
  })

  expect most_replayed <= most_hours
  expect restored.rows_after(none, 2 * prefix_count) == expected
}

// The store begins with that many hours. Returns the most that it has had at once.
fn act_out(acts: [Act], hours: Size) -> Int {
  var oldest = 0, end: Int = hours, most: Int = hours
  for i, act in acts {
    match act {
      :new_hour => {
        _ = Store.count([report_in(end.zero_pad(2), 10 + i, 1)])
        end += 1
      }
      :flow_in_oldest if oldest < end => _ = Store.count([report_in(oldest.zero_pad(2), 10 + i, 1)])
      :drop_oldest if oldest < end => {
        oldest += 1
        expect Store.journal_and_drop_before(at(oldest.zero_pad(2))) == 1
      }
      else => {}
    }

    most = max(most, end - oldest)
  }

  most
}

test "a record that was written before hours could be dropped is still replayed" {
  digits = "82574463ec8227ca0dd71830181882af9909f7a202e4372d96820c9a8fad1ab8b506831b8dc5b5f0"
    + "de621f00000000000200c000181800821e361ecd0019dc05820c9a8fad1ab8b506831b8dc5b5f0de621f00000000006433c600181800821e361ecd19dc0500a1020764a6e682c090f8bb010107"
  var books = empty_books()
  expect books.replay(codec.from_hex(digits) else panic("not hex"))
  expect books.runs_from(7, 0, 9) == [Run.of_one(1)]
  expect books.hour_rows_after(at("08"), none, 9).map(row => ("{row.slot.prefix}", row.total))
    == [("192.0.2.0/24", Total { sent: 1_500 }), ("198.51.100.0/24", Total { received: 1_500 })]
}

// Builds that let a late flow bring its hour back wrote such journals.
test "a record's totals aren't replayed into an hour that an earlier record dropped" {
  late = Ledger.new().plan([report_in("08", 1, 1), report_in("09", 2, 1)]).changes
  var books = empty_books()
  for record in [drop_record(lengths, at("09")), Record { lengths, changes: late }] {
    expect books.replay(bytes.encode(record))
  }

  expect books.rows_after(none, 9).map(row => row.slot.hour) == [at("09")]
  expect books.runs_from(1, 0, 9) == [Run { first: 1, last: 2 }]
}

test "flows in a dropped hour aren't written to the journal" {
  var ledger = Ledger.new()
  _ = ledger.drop_before(at("09"))
  expect ledger.plan([report_in("08", 1, 1)]).changes.rows.is_empty()
}

test "a start that's short of memory never loads the hours that a later record drops" {
  changes = Ledger.new().plan([report_in("08", 1, 1), report_in("09", 2, 1)]).changes
  var journal = wal.open_blocking("earlier", journal_name, _ => true)
  for record in [Record { lengths, changes }, drop_record(lengths, at("09"))] {
    journal.append(bytes.encode(record))
  }

  wal.ended(journal)
  is_short = each(true, false)
  runtime.simulate_memory_shortage(is_short)
  (books, _) = open("earlier", lengths)
  expect books.rows_after(none, 9).map(row => row.slot.hour) == [at("09")]

  // The drop removed a total only if that hour had been loaded.
  expect books.cutoff()
    == Cutoff { first_kept: at("09"), emptied_before: if is_short { 0 } else { at("09") } }
}
