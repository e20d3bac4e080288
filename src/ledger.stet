// All that the collector remembers: which reports it has counted, and the totals.
//
// Reports are counted in two steps, so that they can be saved in between. `plan` works out what
// would change, and `apply` changes it. The changes hold new totals and not amounts to add, so it
// does no harm to apply them again.
part ledger/pages, proofs/ledger, proofs/ledger_rules

import sorted { Entry, Iter, SortedMap }
import server/config
import ./cutoff { Cutoff }
import ./hour { Hour }
import ./packing
import ./prefix { Prefix }
import ./report_set { ExporterRun, ReportSet, marks }
import ./sequences { Run }
import ./wire { Flow, Report, ReportId, Verdict }

pub data Slot { hour: Hour, prefix: Prefix }
pub Slot is Ordered

// In bytes.
pub data Total { sent: i128 = 0, received: i128 = 0 }

pub fn Total.plus(self, other: Total) -> Total {
  Total { sent: @sent + other.sent, received: @received + other.received }
}

// The maps are sorted, so they don't tell which two prefixes arrived together in a flow.
pub type Ledger {
  pub readonly seen: ReportSet = ReportSet.new(),
  totals: SortedMap<Slot, Total> = SortedMap.new(),
  pub readonly cutoff: Cutoff = Cutoff {},
  packed_bytes: Int = 0,  // The memory in use after the last `repack`, unless a drop came since.
}
  claim @totals.is_valid()
  claim every slot: Slot {
    if slot.hour < @cutoff.first_kept { @totals.get(slot) is none }
  }
  claim @cutoff.emptied_before <= @cutoff.first_kept

pub data Row { slot: Slot, total: Total }

// Sequence numbers to remember, and totals to set.
pub data Changes { runs: List<ExporterRun> = [], rows: List<Row> = [] }

// It has a verdict for each report, in order.
pub data Plan { changes: Changes, verdicts: List<Verdict> }

pub fn Ledger.new() -> Ledger {
  // The other claims say how much a total grows. This says what it grows from.
  claim every slot: Slot { result.total(slot) == Total { sent: 0, received: 0 } }
  claim every id: ReportId { not result.holds(id) }
  claim result.cutoff == Cutoff { first_kept: 0, emptied_before: 0 }

  Ledger {}
}

pub spec fn Ledger.holds(self, id: ReportId) -> Bool { @seen.holds(id) }

fn Ledger.total(self, slot: Slot) -> Total { @totals.get(slot) else Total {} }

// ## What the claims mean by a sum

spec fn Ledger.keeps(self, slot: Slot) -> Bool { slot.hour >= @cutoff.first_kept }

spec fn sent_in(flow: Flow, slot: Slot) -> Int {
  if flow.hour == slot.hour and flow.source == slot.prefix { flow.bytes } else { 0 }
}

spec fn received_in(flow: Flow, slot: Slot) -> Int {
  if flow.hour == slot.hour and flow.destination == slot.prefix { flow.bytes } else { 0 }
}

spec fn has_grown_by(before: Total, after: Total, flows: [Flow], slot: Slot) -> Bool {
  after.sent == before.sent + flows.sum(flow => sent_in(flow, slot))
    and after.received == before.received + flows.sum(flow => received_in(flow, slot))
}

// The flows of the reports that were counted.
spec fn accepted(reports: [Report], verdicts: [Verdict]) -> [Flow] {
  if reports.size == 0 or verdicts.size != reports.size { return [] }
  last = reports.size - 1
  earlier = accepted(reports[..last], verdicts[..last])
  if verdicts[last] is :counted { earlier + reports[last].flows } else { earlier }
}

// `after` is `before` with `reports` counted. Each is a repeat exactly if it isn't the first with
// its exporter and sequence number, all are remembered, and the kept hours' totals have grown by
// the others.
pub spec fn has_counted(
  before: Ledger,
  after: Ledger,
  reports: [Report],
  verdicts: [Verdict],
) -> Bool {
  verdicts.size == reports.size
    and (every i in 0..reports.size {
      (verdicts[i] is :repeat)
        == (before.holds(reports[i].id)
          or any earlier in reports[..i] { earlier.id == reports[i].id })
    })
    and (every id: ReportId {
      after.holds(id) == (before.holds(id) or reports.any(report => report.id == id))
    })
    and after.cutoff == before.cutoff
    and every slot: Slot {
      if before.keeps(slot) {
        has_grown_by(before.total(slot), after.total(slot), accepted(reports, verdicts), slot)
      }
    }
}

// `after` is `before` with `changes` applied to the hours that it keeps, and nothing else.
pub spec fn has_applied(before: Ledger, after: Ledger, changes: Changes) -> Bool {
  (every id: ReportId {
    after.holds(id) == (before.holds(id) or marks(changes.runs, id))
  })
    and after.cutoff == before.cutoff
    and every slot: Slot {
      if before.keeps(slot) {
        after.total(slot) == (set_by(changes.rows, slot) else before.total(slot))
      }
    }
}

// ## Counting

// A plan that's being made. It has just the new reports, and the totals that they change.
type Draft { seen: ReportSet = ReportSet.new(), totals: SortedMap<Slot, Total> = SortedMap.new() }
  claim @totals.is_valid()

fn Ledger.total_after(self, draft: Draft, slot: Slot) -> Total {
  draft.totals.get(slot) else @total(slot)
}

fn Ledger.plan_flow(self, edit draft: Draft, flow: Flow) {
  claim identical(draft.seen, old draft.seen)
  claim every slot: Slot {
    if @keeps(slot) {
      has_grown_by(@total_after(old draft, slot), @total_after(draft, slot), [flow], slot)
    }
  }

  if flow.hour < @cutoff.first_kept { return }
  source = Slot { hour: flow.hour, prefix: flow.source }
  var total = @total_after(draft, source)
  total.sent += flow.bytes
  _ = draft.totals.put(source, total)

  destination = Slot { hour: flow.hour, prefix: flow.destination }
  total = @total_after(draft, destination)
  total.received += flow.bytes
  _ = draft.totals.put(destination, total)
}

fn Ledger.plan_report(self, edit draft: Draft, report: Report) -> Verdict {
  claim (result is :repeat) == (@holds(report.id) or (old draft).seen.holds(report.id))
  claim if result is :repeat { identical(draft, old draft) }
  claim if result is :counted {
    every id: ReportId {
      draft.seen.holds(id) == ((old draft).seen.holds(id) or id == report.id)
    }
  }

  claim if result is :counted {
    every slot: Slot {
      if @keeps(slot) {
        has_grown_by(@total_after(old draft, slot), @total_after(draft, slot), report.flows, slot)
      }
    }
  }

  if @seen.has(report.id) or draft.seen.has(report.id) { return :repeat }
  draft.seen.add(report.id.exporter, Run.of_one(report.id.sequence))
  for flow in report.flows { @plan_flow(edit draft, flow) }

  :counted
}

// The total that `rows` put in `slot`, if any.
spec fn set_by(rows: [Row], slot: Slot) -> Total? {
  claim (result is none) == every row in rows { row.slot != slot }
  claim if result is some(total) {
    any row in rows { row.slot == slot and row.total == total }
  }

  last = rows.last() else return none
  if last.slot == slot { last.total } else { set_by(rows[..rows.size - 1], slot) }
}

fn rows_of(totals: SortedMap<Slot, Total>) -> List<Row> {
  proved require totals.is_valid()
  claim every slot: Slot { set_by(result, slot) == totals.get(slot) }

  totals.iter().map((slot, total) => Row { slot, total })
}

pub fn Ledger.plan(self, reports: [Report]) -> Plan {
  // A report is counted exactly when it's the first with its exporter and sequence number.
  claim result.verdicts.size == reports.size
  claim every i in 0..reports.size {
    (result.verdicts[i] is :repeat)
      == (@holds(reports[i].id) or any earlier in reports[..i] { earlier.id == reports[i].id })
  }

  // The changes mark just those reports, and add just their flows.
  claim every id: ReportId {
    marks(result.changes.runs, id) == (not @holds(id) and reports.any(report => report.id == id))
  }

  claim every slot: Slot {
    if @keeps(slot) {
      has_grown_by(
        @total(slot),
        set_by(result.changes.rows, slot) else @total(slot),
        accepted(reports, result.verdicts),
        slot,
      )
    }
  }

  // So a batch with no new report has nothing to save.
  claim if result.changes.runs.is_empty() { has_counted(self, self, reports, result.verdicts) }

  var draft = Draft {}, verdicts = List<Verdict>()
  for at, report in reports {
    invariant verdicts.size == at
    invariant every i in 0..at {
      (verdicts[i] is :repeat)
        == (@holds(reports[i].id) or any earlier in reports[..i] { earlier.id == reports[i].id })
    }

    invariant every id: ReportId {
      draft.seen.holds(id) == (not @holds(id) and reports[..at].any(earlier => earlier.id == id))
    }

    invariant every slot: Slot {
      if @keeps(slot) {
        has_grown_by(
          @total(slot),
          @total_after(draft, slot),
          accepted(reports[..at], verdicts),
          slot,
        )
      }
    }

    verdicts.push(@plan_report(edit draft, report))
  }

  proof repeats_add_nothing(reports, verdicts)
  Plan { changes: Changes { runs: draft.seen.all_runs(), rows: rows_of(draft.totals) }, verdicts }
}

fn Ledger.set_totals(edit self, rows: [Row]) {
  claim identical(@seen, old @seen) and @cutoff == old @cutoff
  claim every slot: Slot {
    if @keeps(slot) {
      @total(slot) == (set_by(rows, slot) else (old self).total(slot))
    }
  }

  for at, row in rows {
    invariant every slot: Slot {
      if @keeps(slot) {
        @total(slot) == (set_by(rows[..at], slot) else (old self).total(slot))
      }
    }

    // A replay can come to changes that were planned before their hour was dropped.
    if row.slot.hour >= @cutoff.first_kept { _ = @totals.put(row.slot, row.total) }
  }
}

pub fn Ledger.apply(edit self, changes: Changes) {
  claim has_applied(old self, self, changes)

  @seen.add_all(changes.runs)
  @set_totals(changes.rows)
}

// ## Memory
// How much memory a new total takes depends on where it falls. Most take about their own size, but
// one in the midst of others can split a block of hundreds, and a batch can split every block.

const rows_per_memory_check = 16

// The two differ at most in how they're laid out in memory.
pub spec fn has_same_contents(a: Ledger, b: Ledger) -> Bool {
  identical(a.seen, b.seen)
    and a.cutoff == b.cutoff
    and every slot: Slot { a.totals.get(slot) == b.totals.get(slot) }
}

// `after` is `before` with a total of zero in each of `added`, where it had none.
pub spec fn has_made_room(before: Ledger, after: Ledger, added: [Slot]) -> Bool {
  identical(after.seen, before.seen) and after.cutoff == before.cutoff and every slot: Slot {
    if added.has(slot) {
      before.totals.get(slot) is none and after.totals.get(slot) == Total {}
    } else {
      after.totals.get(slot) == before.totals.get(slot)
    }
  }
}

// Puts a zero in each of the rows' slots that's new, so that applying them will take no more
// memory, and returns those slots. Either apply the rows next, or call `give_back`. It returns none
// as soon as the memory has no room for `spare` more bytes.
pub fn Ledger.make_room(edit self, rows: [Row], spare: Size) -> List<Slot>? {
  claim (result is none) == config.has_memory_for_growth returned false
  claim if result is some(added) {
    has_made_room(old self, self, added)
      and every slot in added { rows.any(row => row.slot == slot) }
  } else {
    has_same_contents(old self, self)
  }

  var added = List<Slot>()
  for row in rows {
    invariant has_made_room(old self, self, added)

    if row.slot.hour < @cutoff.first_kept or @totals.has(row.slot) { continue }
    _ = @totals.put(row.slot, Total {})
    added.push(row.slot)
    if not config.has_memory_for_growth(spare) {
      @give_back(added)
      return none
    }
  }

  added
}

pub fn Ledger.give_back(edit self, added: [Slot]) {
  claim identical(@seen, old @seen) and @cutoff == old @cutoff
  claim every slot: Slot {
    @totals.get(slot) == if added.has(slot) { none } else { (old @totals).get(slot) }
  }

  for at, each in added {
    invariant every slot: Slot {
      @totals.get(slot) == if added[..at].has(slot) { none } else { (old @totals).get(slot) }
    }

    _ = @totals.remove(each)
  }
}

fn Ledger.repack(edit self) {
  claim has_applied(old self, self, Changes {})

  packing.repack(edit @totals)
  @seen.repack()
  @packed_bytes = packing.memory_in_use()
}

// Applies changes that can't be refused. They fitted when they were made, but a checkpoint comes
// back in full blocks, so they can split many that had room then.
pub fn Ledger.restore(edit self, changes: Changes) {
  claim has_applied(old self, self, changes)

  @seen.add_all(changes.runs)
  if packing.is_due(@packed_bytes) { @repack() }
  var done = 0
  while done < changes.rows.size {
    invariant 0 <= done <= changes.rows.size
    invariant has_applied(old self, self, Changes {
      runs: changes.runs,
      rows: changes.rows[..done],
    })

    end = min(done + rows_per_memory_check, changes.rows.size)
    @set_totals(changes.rows[done..end])
    if packing.is_due(@packed_bytes) { @repack() }
    done = end
  }
}

// ## Forgetting

// `after` is `before` without its totals for the hours before `first_kept`, and with all else. It
// keeps none of those hours, nor any that `before` had dropped.
pub spec fn has_forgotten(before: Ledger, after: Ledger, first_kept: Hour) -> Bool {
  identical(after.seen, before.seen)
    and after.cutoff.first_kept == max(before.cutoff.first_kept, first_kept)
    and after.cutoff.emptied_before
      == (if before.hours_before(first_kept) > 0 {
        first_kept
      } else {
        before.cutoff.emptied_before
      })
    and every slot: Slot {
      after.totals.get(slot) == if slot.hour < first_kept { none } else { before.totals.get(slot) }
    }
}

spec fn Ledger.has_totals_in(self, hour: Int) -> Bool {
  any entry in @totals.entries() { entry.key.hour == hour }
}

// How many of the hours before `end` have totals.
spec fn Ledger.hours_before(self, end: Int) -> Int {
  claim result >= 0

  if end <= 0 {
    0
  } else {
    @hours_before(end - 1) + if @has_totals_in(end - 1) { 1 } else { 0 }
  }
}

pub fn Ledger.count_hours_before(self, end: Hour) -> Size {
  claim result == @hours_before(end)
  claim if end <= @cutoff.first_kept { result == 0 }

  var count = 0, start: Hour = 0
  loop {
    invariant start <= end and count == @hours_before(start)

    var later = @totals.iter().at_least(Slot { hour: start, prefix: prefix.lowest })
    next = (later.next() else return count).key.hour
    if next >= end { return count }
    count += 1
    start = next + 1
  }
}

// Returns how many of the hours had totals. The sequence numbers stay, or a report that's sent
// again would be counted again.
pub fn Ledger.drop_before(edit self, first_kept: Hour) -> Size {
  claim has_forgotten(old self, self, first_kept)
  claim result == (old self).count_hours_before(first_kept)

  hours = @count_hours_before(first_kept)
  @totals.remove_range(
    Slot { hour: 0, prefix: prefix.lowest },
    Slot { hour: first_kept, prefix: prefix.lowest },
  )
  if first_kept > @cutoff.first_kept { @packed_bytes = 0 }
  @cutoff.first_kept = max(@cutoff.first_kept, first_kept)
  if hours > 0 { @cutoff.emptied_before = first_kept }
  hours
}
