import sim
import system { FakeDisk }
import tasks
import ./router { flow, report }

with Fs, Disk, FileInfo, FileControl = FakeDisk.new()

const lengths = Lengths { v4: 24, v6: 48 }

// More rows, and more runs, than a checkpoint puts in one record.
const prefix_count = rows_per_record + 10

fn parsed(exporter: Exporter, sequence: Int, prefixes: [Int]) -> Report {
  flows = prefixes.map(number => {
    address = "10.{number / 256}.{number % 256}.1"
    flow(address, address, 1)
  })

  wire.parse_report(report(exporter, u64(sequence), flows), lengths) catch _ { panic("malformed") }
}

fn contents(ledger: Ledger) -> (List<Row>, List<Run>, List<Run>) {
  all = 2 * prefix_count
  (ledger.rows_after(none, all), ledger.runs_from(1, 0, all), ledger.runs_from(2, 0, all))
}

// Counts batches until it's canceled, and returns them. Each closes a gap and adds to a total in
// both a checkpoint's first record and its last.
fn keep_counting() -> List<List<Report>> {
  var batches = List<List<Report>>()
  while tasks.yield_now() {
    (low, high) = (batches.size, prefix_count - 2 - batches.size)
    batch: List<Report> = [
      parsed(1, 2 * low + 1, [low]),
      parsed(1, 2 * high + 1, [high]),
      parsed(2, low, [0, prefix_count - 1]),
    ]
    _ = Store.count(batch) catch _ { break }
    batches.push(batch)
  }

  batches
}

test "reports that are counted during a checkpoint are neither lost nor counted twice" {
  set_time_limit(120s)

  // The clock stands still while `keep_counting` runs, so nothing may wait for it.
  sim.set_max_delay(0ms)
  var batches: List<List<Report>> = [List.filled_by(prefix_count, i => parsed(1, 2 * i, [i]))]
  (books, journal) = open("data", lengths)
  with wal.Wal = take journal, Store = take books {
    tasks.cancel_when(
      () => {
        _ = Store.count(batches[0])
        batches.append(tasks.cancel_when(keep_counting, () => { expect wal.checkpoint_now() }))
        expect wait_until_saved()
      },
      () => run_journal(lengths),
    )
  }

  expect batches.size > 5  // The checkpoint did let them in.
  var expected = Ledger.new()
  for batch in batches { expected.apply(expected.plan(batch).changes) }

  Disk.restart(0)
  expect contents(open("data", lengths).0.ledger) == contents(expected)
}

test "a checkpoint keeps every run, wherever its pages end" {
  set_time_limit(120s)
  count = rows_per_record + each(-1, 0, 1)
  first = each(u64(0), u64.max_value() - u64(2 * (count - 1)))
  runs = List.filled_by(count, i => Run.of_one(first + u64(2 * i)))
  (books, journal) = open("data", lengths)
  with wal.Wal = take journal, Store = take books {
    tasks.cancel_when(
      () => {
        _ = Store.count(runs.map(run => Report {
          id: wire.ReportId { exporter: 1, sequence: run.first },
          flows: [],
        }))

        expect wal.checkpoint_now()
      },
      () => run_journal(lengths),
    )
  }

  expect open("data", lengths).0.ledger.runs_from(1, 0, count + 1) == runs
}
