import runtime
import ./prefix { Lengths }
import ./router

// There are few of each, so that reports repeat and flows share their totals.
type Few = u8 where it < 3
data DrawnFlow { source: Few, destination: Few, hour: Few, bytes: u64 }
data DrawnReport { exporter: Few, sequence: Few, flows: List<DrawnFlow> }

fn block(number: Few) -> Prefix {
  address = router.address(["10.0.0.1", "10.0.1.1", "a00::1"][number])
  Prefix.of(prefix.read_address(address, 0), Lengths { v4: 24, v6: 24 })
}

fn Ledger.all_rows(self) -> List<Row> { rows_of(@totals) }

fn DrawnReport.report(self) -> Report {
  Report {
    id: ReportId { exporter: @exporter, sequence: @sequence },
    flows: @flows.map(drawn => Flow {
      source: block(drawn.source),
      destination: block(drawn.destination),
      bytes: drawn.bytes,
      hour: drawn.hour,
    }),
  }
}

test "the totals are the sums of the flows in the first copy of each report" (
  batches: List<List<DrawnReport>>,
) {
  var ledger = Ledger.new(), ids = Set<(Few, Few)>(), accepted = List<DrawnFlow>()
  for batch in batches {
    plan = ledger.plan(batch.map(drawn => drawn.report()))
    ledger.apply(plan.changes)
    for at, drawn in batch {
      is_first = ids.add((drawn.exporter, drawn.sequence))
      expect plan.verdicts[at] == if is_first { :counted } else { :repeat }
      if is_first { accepted.extend(drawn.flows) }
    }
  }

  for number in [Few(0), 1, 2] {
    for at in [Few(0), 1, 2] {
      flows = accepted.filter(flow => flow.hour == at)
      expect ledger.total(Slot { hour: at, prefix: block(number) }) == Total {
        sent: flows.filter(flow => flow.source == number).sum(flow => i128(flow.bytes)),
        received: flows.filter(flow => flow.destination == number).sum(flow => i128(flow.bytes)),
      }
    }
  }
}

// A checkpoint is read a page at a time while reports arrive, and their changes are replayed on it.
test "replaying changes over a copy that already has some of them counts nothing twice" (
  batches: List<List<DrawnReport>>,
) {
  var ledger = Ledger.new()
  var restored = Ledger.new()
  var journal = List<Changes>()
  var copied: Slot? = none
  for batch in batches {
    changes = ledger.plan(batch.map(drawn => drawn.report())).changes
    ledger.apply(changes)
    journal.push(changes)

    rows = ledger.rows_after(copied, 2)
    copied = rows.last()?.slot else copied
    restored.apply(Changes { runs: ledger.seen.all_runs(), rows })
  }

  for changes in journal { restored.apply(changes) }

  expect restored.seen.all_runs() == ledger.seen.all_runs()
    and restored.all_rows() == ledger.all_rows()
}

test "a block's page ends at its limit, its block or its hour, and says which slot is next" {
  rows = [(0, Few(0)), (0, 1), (0, 2), (5, 0), (7, 1)].map(((hour, number)) => Row {
    slot: Slot { hour: Hour(hour), prefix: block(number) },
    total: Total { sent: hour, received: number },
  })

  var ledger = Ledger.new()
  ledger.apply(Changes { rows })
  (from, limit, to) = each((0, 0, 0), (0, 1, 1), (0, 9, 2), (2, 9, 2), (3, 9, 4), (4, 9, 5))
  expect ledger.block_rows_from(rows[from].slot, block(0).group(16), Size(limit))
    == BlockPage { rows: rows[from..to], next: rows.get(to)?.slot }
}

// The lowest prefix is the one that a flow from IPv4 has with `--v4-prefix 0`.
test "forgetting counts and drops just the earlier hours, even at the ends of each range" {
  hours: List<Hour> = [0, 1, 5, 1_193_045, 1_193_046]
  rows = hours.flat_map(hour => [prefix.lowest, block(0), block(2)].map(each => Row {
    slot: Slot { hour, prefix: each },
    total: Total { sent: hour },
  }))

  runs: List<ExporterRun> = [ExporterRun { exporter: 7, run: Run.of_one(1) }]
  var ledger = Ledger.new()
  ledger.apply(Changes { runs, rows })
  (first_kept, dropped) = each((0, 0), (1, 1), (2, 2), (5, 2), (6, 3), (1_193_046, 4))
  expect ledger.count_hours_before(Hour(first_kept)) == dropped

  expect ledger.drop_before(Hour(first_kept)) == dropped
  expect ledger.all_rows() == rows[3 * dropped..] and ledger.seen.all_runs() == runs
  expect ledger.count_hours_before(Hour(first_kept)) == 0
}

test "room that runs out or is given back leaves no total behind, not even a zero" (
  earlier: List<DrawnReport>,
  batch: List<DrawnReport>,
  is_short: Bool,
) {
  var ledger = Ledger.new()
  ledger.apply(ledger.plan(earlier.map(drawn => drawn.report())).changes)
  before = ledger.all_rows()
  rows = ledger.plan(batch.map(drawn => drawn.report())).changes.rows
  runtime.simulate_memory_shortage(is_short)
  added = ledger.make_room(rows, 0)
  has_new_slot = rows.any(row => not before.any(had => had.slot == row.slot))
  expect (added is none) == (is_short and has_new_slot)
  if added is some(slots) { ledger.give_back(slots) }
  expect ledger.all_rows() == before
}

test "repacking changes no total or sequence number" (batches: List<List<DrawnReport>>) {
  var ledger = Ledger.new(), restored = Ledger.new()
  for batch in batches {
    changes = ledger.plan(batch.map(drawn => drawn.report())).changes
    ledger.apply(changes)
    restored.restore(changes)
    restored.repack()
  }

  expect restored.seen.all_runs() == ledger.seen.all_runs()
    and restored.all_rows() == ledger.all_rows()
}
