// Works out what a batch of reports would change, and makes those changes.
//
// The store counts a batch in four steps. `plan` works out the changes, `make_room` takes the
// memory that they need, the journal records them, and `apply` makes them. The changes hold new
// totals and not amounts to add, so it does no harm to apply them again.
part of ledger

// ## What the claims mean

spec fn Ledger.keeps(self, slot: Slot) -> Bool { slot.hour >= @cutoff.first_kept }

spec fn sent_in(flow: Flow, slot: Slot) -> Int {
  if flow.hour == slot.hour and flow.source == slot.prefix { flow.bytes } else { 0 }
}

spec fn received_in(flow: Flow, slot: Slot) -> Int {
  if flow.hour == slot.hour and flow.destination == slot.prefix { flow.bytes } else { 0 }
}

spec fn has_grown_by(before: Total, after: Total, flows: [Flow], slot: Slot) -> Bool {
  after.sent == before.sent + flows.sum(flow => sent_in(flow, slot))
    and after.received == before.received + flows.sum(flow => received_in(flow, slot))
}

// The flows of the reports that were counted.
spec fn accepted(reports: [Report], verdicts: [Verdict]) -> [Flow] {
  if reports.size == 0 or verdicts.size != reports.size { return [] }
  last = reports.size - 1
  earlier = accepted(reports[..last], verdicts[..last])
  if verdicts[last] is :counted { earlier + reports[last].flows } else { earlier }
}

// `after` is `before` with `reports` counted. Each is a repeat exactly if it isn't the first with
// its exporter and sequence number, all are remembered, and the kept hours' totals have grown by
// the others.
pub spec fn has_counted(
  before: Ledger,
  after: Ledger,
  reports: [Report],
  verdicts: [Verdict],
) -> Bool {
  verdicts.size == reports.size
    and (every i in 0..reports.size {
      (verdicts[i] is :repeat)
        == (before.holds(reports[i].id)
          or any earlier in reports[..i] { earlier.id == reports[i].id })
    })
    and (every id: ReportId {
      after.holds(id) == (before.holds(id) or reports.any(report => report.id == id))
    })
    and after.cutoff == before.cutoff
    and every slot: Slot {
      if before.keeps(slot) {
        has_grown_by(before.total(slot), after.total(slot), accepted(reports, verdicts), slot)
      }
    }
}

// The total that `rows` put in `slot`, if any.
spec fn set_by(rows: [Row], slot: Slot) -> Total? {
  claim (result is none) == every row in rows { row.slot != slot }
  claim if result is some(total) {
    any row in rows { row.slot == slot and row.total == total }
  }

  last = rows.last() else return none
  if last.slot == slot { last.total } else { set_by(rows[..rows.size - 1], slot) }
}

// `after` is `before` with `changes` applied to the hours that it keeps, and nothing else.
pub spec fn has_applied(before: Ledger, after: Ledger, changes: Changes) -> Bool {
  (every id: ReportId {
    after.holds(id) == (before.holds(id) or marks(changes.runs, id))
  })
    and after.cutoff == before.cutoff
    and every slot: Slot {
      if before.keeps(slot) {
        after.total(slot) == (set_by(changes.rows, slot) else before.total(slot))
      }
    }
}

// ## Planning

// A plan that's being made. It has just the new reports, and the totals that they change.
type Draft { seen: ReportSet = ReportSet.new(), totals: SortedMap<Slot, Total> = SortedMap.new() }
  claim @totals.is_valid()

fn Ledger.total_after(self, draft: Draft, slot: Slot) -> Total {
  draft.totals.get(slot) else @total(slot)
}

fn Ledger.plan_flow(self, edit draft: Draft, flow: Flow) {
  claim identical(draft.seen, old draft.seen)
  claim every slot: Slot {
    if @keeps(slot) {
      has_grown_by(@total_after(old draft, slot), @total_after(draft, slot), [flow], slot)
    }
  }

  if flow.hour < @cutoff.first_kept { return }
  source = Slot { hour: flow.hour, prefix: flow.source }
  var total = @total_after(draft, source)
  total.sent += flow.bytes
  _ = draft.totals.put(source, total)

  destination = Slot { hour: flow.hour, prefix: flow.destination }
  total = @total_after(draft, destination)
  total.received += flow.bytes
  _ = draft.totals.put(destination, total)
}

fn Ledger.plan_report(self, edit draft: Draft, report: Report) -> Verdict {
  claim (result is :repeat) == (@holds(report.id) or (old draft).seen.holds(report.id))
  claim if result is :repeat { identical(draft, old draft) }
  claim if result is :counted {
    every id: ReportId {
      draft.seen.holds(id) == ((old draft).seen.holds(id) or id == report.id)
    }
  }

  claim if result is :counted {
    every slot: Slot {
      if @keeps(slot) {
        has_grown_by(@total_after(old draft, slot), @total_after(draft, slot), report.flows, slot)
      }
    }
  }

  if @seen.has(report.id) or draft.seen.has(report.id) { return :repeat }
  draft.seen.add(report.id.exporter, Run.of_one(report.id.sequence))
  for flow in report.flows { @plan_flow(edit draft, flow) }

  :counted
}

fn rows_of(totals: SortedMap<Slot, Total>) -> List<Row> {
  proved require totals.is_valid()
  claim every slot: Slot { set_by(result, slot) == totals.get(slot) }

  totals.iter().map((slot, total) => Row { slot, total })
}

pub fn Ledger.plan(self, reports: [Report]) -> Plan {
  // A report is counted exactly when it's the first with its exporter and sequence number.
  claim result.verdicts.size == reports.size
  claim every i in 0..reports.size {
    (result.verdicts[i] is :repeat)
      == (@holds(reports[i].id) or any earlier in reports[..i] { earlier.id == reports[i].id })
  }

  // The changes mark just those reports, and add just their flows.
  claim every id: ReportId {
    marks(result.changes.runs, id) == (not @holds(id) and reports.any(report => report.id == id))
  }

  claim every slot: Slot {
    if @keeps(slot) {
      has_grown_by(
        @total(slot),
        set_by(result.changes.rows, slot) else @total(slot),
        accepted(reports, result.verdicts),
        slot,
      )
    }
  }

  // So a batch with no new report has nothing to save.
  claim if result.changes.runs.is_empty() { has_counted(self, self, reports, result.verdicts) }

  var draft = Draft {}, verdicts = List<Verdict>()
  for at, report in reports {
    invariant verdicts.size == at
    invariant every i in 0..at {
      (verdicts[i] is :repeat)
        == (@holds(reports[i].id) or any earlier in reports[..i] { earlier.id == reports[i].id })
    }

    invariant every id: ReportId {
      draft.seen.holds(id) == (not @holds(id) and reports[..at].any(earlier => earlier.id == id))
    }

    invariant every slot: Slot {
      if @keeps(slot) {
        has_grown_by(
          @total(slot),
          @total_after(draft, slot),
          accepted(reports[..at], verdicts),
          slot,
        )
      }
    }

    verdicts.push(@plan_report(edit draft, report))
  }

  proof repeats_add_nothing(reports, verdicts)
  Plan { changes: Changes { runs: draft.seen.all_runs(), rows: rows_of(draft.totals) }, verdicts }
}

// ## Applying

fn Ledger.set_totals(edit self, rows: [Row]) {
  claim identical(@seen, old @seen) and @cutoff == old @cutoff
  claim every slot: Slot {
    if @keeps(slot) {
      @total(slot) == (set_by(rows, slot) else (old self).total(slot))
    }
  }

  for at, row in rows {
    invariant every slot: Slot {
      if @keeps(slot) {
        @total(slot) == (set_by(rows[..at], slot) else (old self).total(slot))
      }
    }

    // A replay can come to changes that were planned before their hour was dropped.
    if row.slot.hour >= @cutoff.first_kept { _ = @totals.put(row.slot, row.total) }
  }
}

pub fn Ledger.apply(edit self, changes: Changes) {
  claim has_applied(old self, self, changes)

  @seen.add_all(changes.runs)
  @set_totals(changes.rows)
}
