// All that the collector remembers: which reports it has counted, and the totals.
//
// Reports are counted in two steps, so that they can be saved in between. `plan` works out what
// would change, and `apply` changes it. The changes hold new totals and not amounts to add, so it
// does no harm to apply them again.
import sorted { Iter, SortedMap }
import ./hour { Hour }
import ./prefix { Prefix }
import ./sequences { Run, Seen, Sequence, Summary }
import ./wire { Exporter, Flow, Report, ReportId, Verdict }

pub data Slot { hour: Hour, prefix: Prefix }
pub Slot is Ordered

// In bytes.
pub data Total { sent: i128 = 0, received: i128 = 0 }

fn Total.plus(self, other: Total) -> Total {
  Total { sent: @sent + other.sent, received: @received + other.received }
}

// The maps are sorted, so they don't tell which two prefixes arrived together in a flow.
pub type Ledger {
  pub readonly seen: SortedMap<Exporter, Seen> = SortedMap.new(),
  pub readonly totals: SortedMap<Slot, Total> = SortedMap.new(),
}

pub data ExporterRun { exporter: Exporter, run: Run }
pub data Row { slot: Slot, total: Total }

// Sequence numbers to remember, and totals to set.
pub data Changes { runs: List<ExporterRun> = [], rows: List<Row> = [] }

// It has a verdict for each report, in order.
pub data Plan { changes: Changes, verdicts: List<Verdict> }

pub fn Ledger.new() -> Ledger { Ledger {} }

pub fn Ledger.has(self, id: ReportId) -> Bool {
  @seen.get(id.exporter) is some(seen) and seen.has(id.sequence)
}

pub fn Ledger.total(self, slot: Slot) -> Total { @totals.get(slot) else Total {} }

fn Ledger.mark_seen(edit self, exporter: Exporter, run: Run) {
  @seen.get_or_insert(exporter, Seen.new()).add(run)
}

// ## Counting
// While a plan is made, its `draft` has just the new reports, and the totals that they change.

fn Ledger.total_after(self, draft: Ledger, slot: Slot) -> Total {
  draft.totals.get(slot) else @total(slot)
}

fn Ledger.plan_flow(self, edit draft: Ledger, flow: Flow) {
  source = Slot { hour: flow.hour, prefix: flow.source }
  var total = @total_after(draft, source)
  total.sent += flow.bytes
  _ = draft.totals.put(source, total)

  destination = Slot { hour: flow.hour, prefix: flow.destination }
  total = @total_after(draft, destination)
  total.received += flow.bytes
  _ = draft.totals.put(destination, total)
}

fn Ledger.plan_report(self, edit draft: Ledger, report: Report) -> Verdict {
  if @has(report.id) or draft.has(report.id) { return :repeat }
  draft.mark_seen(report.id.exporter, Run.of_one(report.id.sequence))
  for flow in report.flows { @plan_flow(edit draft, flow) }

  :counted
}

fn Ledger.as_changes(self) -> Changes {
  var runs = List<ExporterRun>(), rows = List<Row>()
  for entry in @seen.iter() {
    for run in entry.value.list_runs() { runs.push(ExporterRun { exporter: entry.key, run }) }
  }

  for entry in @totals.iter() { rows.push(Row { slot: entry.key, total: entry.value }) }

  Changes { runs, rows }
}

pub fn Ledger.plan(self, reports: [Report]) -> Plan {
  var draft = Ledger.new(), verdicts = List<Verdict>()
  for report in reports { verdicts.push(@plan_report(edit draft, report)) }

  Plan { changes: draft.as_changes(), verdicts }
}

pub fn Ledger.apply(edit self, changes: Changes) {
  for seen in changes.runs { @mark_seen(seen.exporter, seen.run) }

  for row in changes.rows { _ = @totals.put(row.slot, row.total) }
}

// The gaps that a plan's changes would open beyond each exporter's lowest and highest numbers. Any
// others are parts of gaps that it already has.
pub fn Ledger.gaps_opened_by(self, changes: Changes) -> List<ExporterRun> {
  var gaps = List<ExporterRun>()
  for added in changes.runs.chunks_by(each => each.exporter) {
    exporter = added[0].exporter
    var covered = Seen.new()
    if @seen.get(exporter)?.span() is some(span) { covered.add(span) }
    for each in added { covered.add(each.run) }

    for run in covered.gaps_above(0, added.size) { gaps.push(ExporterRun { exporter, run }) }
  }

  gaps
}

// ## Reading in order
// Each of these starts at the beginning if it's given none.

fn Ledger.exporters_after(self, exporter: Exporter?) -> Iter<Exporter, Seen> {
  if exporter is some(after) { @seen.iter().greater_than(after) } else { @seen.iter() }
}

// The next exporter, and the sequence numbers that have been counted for it.
pub fn Ledger.runs_after(self, exporter: Exporter?) -> (Exporter, List<Run>)? {
  var rest = @exporters_after(exporter)
  entry = try rest.next()
  (entry.key, entry.value.list_runs())
}

pub fn Ledger.summary_after(self, exporter: Exporter?) -> (Exporter, Summary)? {
  var rest = @exporters_after(exporter)
  entry = try rest.next()
  (entry.key, entry.value.summary() else panic("an exporter is added with its first number"))
}

// Returns none for an exporter that has never been heard from.
pub fn Ledger.gaps_above(self, exporter: Exporter, number: Sequence, limit: Size) -> List<Run>? {
  (try @seen.get(exporter)).gaps_above(number, limit)
}

fn first_rows(take rest: Iter<Slot, Total>, limit: Size) -> List<Row> {
  var rows = List<Row>()
  while rows.size < limit and rest.next() is some(entry) {
    rows.push(Row { slot: entry.key, total: entry.value })
  }

  rows
}

pub fn Ledger.rows_after(self, slot: Slot?, limit: Size) -> List<Row> {
  first_rows(
    if slot is some(after) { @totals.iter().greater_than(after) } else { @totals.iter() },
    limit,
  )
}

pub fn Ledger.hour_rows_after(self, hour: Hour, after: Prefix?, limit: Size) -> List<Row> {
  rest = match after {
    some(last) => @totals.iter().greater_than(Slot { hour, prefix: last })
    none => @totals.iter().at_least(Slot { hour, prefix: prefix.lowest })
  }

  first_rows(rest, limit).filter(row => row.slot.hour == hour)
}

// The next hour that has any totals, and the sum of those inside `block` if there are any.
pub fn Ledger.block_total_after(self, block: Prefix, after: Hour?) -> (Hour, Total?)? {
  start = if after is some(last) { try Hour.of(last + 1) } else { 0 }
  var later = @totals.iter().at_least(Slot { hour: start, prefix: prefix.lowest })
  next = (try later.next()).key.hour
  var sum: Total? = none
  for entry in @totals.iter().at_least(Slot { hour: next, prefix: block }) {
    if entry.key.hour != next or not block.contains(entry.key.prefix) { break }
    sum = entry.value.plus(sum else Total {})
  }

  (next, sum)
}
