// All that the collector remembers: which reports it has counted, and the totals.
//
// Reports are counted in two steps, so that they can be saved in between. `plan` works out what
// would change, and `apply` changes it. The changes hold new totals and not amounts to add, so it
// does no harm to apply them again.
part proofs/ledger

import sorted { Entry, Iter, SortedMap }
import server/config
import ./cutoff { Cutoff }
import ./hour { Hour }
import ./packing
import ./prefix { Prefix }
import ./report_set { ExporterRun, ReportSet, marks }
import ./sequences { Run }
import ./wire { Flow, Report, ReportId, Verdict }

pub data Slot { hour: Hour, prefix: Prefix }
pub Slot is Ordered

// In bytes.
pub data Total { sent: i128 = 0, received: i128 = 0 }

pub fn Total.plus(self, other: Total) -> Total {
  Total { sent: @sent + other.sent, received: @received + other.received }
}

// The maps are sorted, so they don't tell which two prefixes arrived together in a flow.
pub type Ledger {
  pub readonly seen: ReportSet = ReportSet.new(),
  totals: SortedMap<Slot, Total> = SortedMap.new(),
  pub readonly cutoff: Cutoff = Cutoff {},
  packed_bytes: Int = 0,  // The memory in use after the last `repack`, unless a drop came since.
}
  claim @totals.is_valid()
  claim every slot: Slot {
    if slot.hour < @cutoff.first_kept { @totals.get(slot) is none }
  }
  claim @cutoff.emptied_before <= @cutoff.first_kept

pub data Row { slot: Slot, total: Total }

// Sequence numbers to remember, and totals to set.
pub data Changes { runs: List<ExporterRun> = [], rows: List<Row> = [] }

// It has a verdict for each report, in order.
pub data Plan { changes: Changes, verdicts: List<Verdict> }

pub fn Ledger.new() -> Ledger {
  // The other claims say how much a total grows. This says what it grows from.
  claim every slot: Slot { result.total(slot) == Total { sent: 0, received: 0 } }
  claim every id: ReportId { not result.holds(id) }
  claim result.cutoff == Cutoff { first_kept: 0, emptied_before: 0 }

  Ledger {}
}

pub spec fn Ledger.holds(self, id: ReportId) -> Bool { @seen.holds(id) }

fn Ledger.total(self, slot: Slot) -> Total { @totals.get(slot) else Total {} }

// ## What the claims mean by a sum

spec fn Ledger.keeps(self, slot: Slot) -> Bool { slot.hour >= @cutoff.first_kept }

spec fn sent_in(flow: Flow, slot: Slot) -> Int {
  if flow.hour == slot.hour and flow.source == slot.prefix { flow.bytes } else { 0 }
}

spec fn received_in(flow: Flow, slot: Slot) -> Int {
  if flow.hour == slot.hour and flow.destination == slot.prefix { flow.bytes } else { 0 }
}

spec fn has_grown_by(before: Total, after: Total, flows: [Flow], slot: Slot) -> Bool {
  after.sent == before.sent + flows.sum(flow => sent_in(flow, slot))
    and after.received == before.received + flows.sum(flow => received_in(flow, slot))
}

// The flows of the reports that were counted.
spec fn accepted(reports: [Report], verdicts: [Verdict]) -> [Flow] {
  if reports.size == 0 or verdicts.size != reports.size { return [] }
  last = reports.size - 1
  earlier = accepted(reports[..last], verdicts[..last])
  if verdicts[last] is :counted { earlier + reports[last].flows } else { earlier }
}

// `after` is `before` with `reports` counted. Each is a repeat exactly if it isn't the first with
// its exporter and sequence number, all are remembered, and the kept hours' totals have grown by
// the others.
pub spec fn has_counted(
  before: Ledger,
  after: Ledger,
  reports: [Report],
  verdicts: [Verdict],
) -> Bool {
  verdicts.size == reports.size
    and (every i in 0..reports.size {
      (verdicts[i] is :repeat)
        == (before.holds(reports[i].id)
          or any earlier in reports[..i] { earlier.id == reports[i].id })
    })
    and (every id: ReportId {
      after.holds(id) == (before.holds(id) or reports.any(report => report.id == id))
    })
    and after.cutoff == before.cutoff
    and every slot: Slot {
      if before.keeps(slot) {
        has_grown_by(before.total(slot), after.total(slot), accepted(reports, verdicts), slot)
      }
    }
}

// `after` is `before` with `changes` applied to the hours that it keeps, and nothing else.
pub spec fn has_applied(before: Ledger, after: Ledger, changes: Changes) -> Bool {
  (every id: ReportId {
    after.holds(id) == (before.holds(id) or marks(changes.runs, id))
  })
    and after.cutoff == before.cutoff
    and every slot: Slot {
      if before.keeps(slot) {
        after.total(slot) == (set_by(changes.rows, slot) else before.total(slot))
      }
    }
}

// ## Counting

// A plan that's being made. It has just the new reports, and the totals that they change.
type Draft { seen: ReportSet = ReportSet.new(), totals: SortedMap<Slot, Total> = SortedMap.new() }
  claim @totals.is_valid()

fn Ledger.total_after(self, draft: Draft, slot: Slot) -> Total {
  draft.totals.get(slot) else @total(slot)
}

fn Ledger.plan_flow(self, edit draft: Draft, flow: Flow) {
  claim identical(draft.seen, old draft.seen)
  claim every slot: Slot {
    if @keeps(slot) {
      has_grown_by(@total_after(old draft, slot), @total_after(draft, slot), [flow], slot)
    }
  }

  if flow.hour < @cutoff.first_kept { return }
  source = Slot { hour: flow.hour, prefix: flow.source }
  var total = @total_after(draft, source)
  total.sent += flow.bytes
  _ = draft.totals.put(source, total)

  destination = Slot { hour: flow.hour, prefix: flow.destination }
  total = @total_after(draft, destination)
  total.received += flow.bytes
  _ = draft.totals.put(destination, total)
}

fn Ledger.plan_report(self, edit draft: Draft, report: Report) -> Verdict {
  claim (result is :repeat) == (@holds(report.id) or (old draft).seen.holds(report.id))
  claim if result is :repeat { identical(draft, old draft) }
  claim if result is :counted {
    every id: ReportId {
      draft.seen.holds(id) == ((old draft).seen.holds(id) or id == report.id)
    }
  }

  claim if result is :counted {
    every slot: Slot {
      if @keeps(slot) {
        has_grown_by(@total_after(old draft, slot), @total_after(draft, slot), report.flows, slot)
      }
    }
  }

  if @seen.has(report.id) or draft.seen.has(report.id) { return :repeat }
  draft.seen.add(report.id.exporter, Run.of_one(report.id.sequence))
  for flow in report.flows { @plan_flow(edit draft, flow) }

  :counted
}

// The total that `rows` put in `slot`, if any.
spec fn set_by(rows: [Row], slot: Slot) -> Total? {
  claim (result is none) == every row in rows { row.slot != slot }
  claim if result is some(total) {
    any row in rows { row.slot == slot and row.total == total }
  }

  last = rows.last() else return none
  if last.slot == slot { last.total } else { set_by(rows[..rows.size - 1], slot) }
}

fn rows_of(totals: SortedMap<Slot, Total>) -> List<Row> {
  proved require totals.is_valid()
  claim every slot: Slot { set_by(result, slot) == totals.get(slot) }

  totals.iter().map((slot, total) => Row { slot, total })
}

pub fn Ledger.plan(self, reports: [Report]) -> Plan {
  // A report is counted exactly when it's the first with its exporter and sequence number.
  claim result.verdicts.size == reports.size
  claim every i in 0..reports.size {
    (result.verdicts[i] is :repeat)
      == (@holds(reports[i].id) or any earlier in reports[..i] { earlier.id == reports[i].id })
  }

  // The changes mark just those reports, and add just their flows.
  claim every id: ReportId {
    marks(result.changes.runs, id) == (not @holds(id) and reports.any(report => report.id == id))
  }

  claim every slot: Slot {
    if @keeps(slot) {
      has_grown_by(
        @total(slot),
        set_by(result.changes.rows, slot) else @total(slot),
        accepted(reports, result.verdicts),
        slot,
      )
    }
  }

  // So a batch with no new report has nothing to save.
  claim if result.changes.runs.is_empty() { has_counted(self, self, reports, result.verdicts) }

  var draft = Draft {}, verdicts = List<Verdict>()
  for at, report in reports {
    invariant verdicts.size == at
    invariant every i in 0..at {
      (verdicts[i] is :repeat)
        == (@holds(reports[i].id) or any earlier in reports[..i] { earlier.id == reports[i].id })
    }

    invariant every id: ReportId {
      draft.seen.holds(id) == (not @holds(id) and reports[..at].any(earlier => earlier.id == id))
    }

    invariant every slot: Slot {
      if @keeps(slot) {
        has_grown_by(
          @total(slot),
          @total_after(draft, slot),
          accepted(reports[..at], verdicts),
          slot,
        )
      }
    }

    verdicts.push(@plan_report(edit draft, report))
  }

  proof repeats_add_nothing(reports, verdicts)
  Plan { changes: Changes { runs: draft.seen.all_runs(), rows: rows_of(draft.totals) }, verdicts }
}

fn Ledger.set_totals(edit self, rows: [Row]) {
  claim identical(@seen, old @seen) and @cutoff == old @cutoff
  claim every slot: Slot {
    if @keeps(slot) {
      @total(slot) == (set_by(rows, slot) else (old self).total(slot))
    }
  }

  for at, row in rows {
    invariant every slot: Slot {
      if @keeps(slot) {
        @total(slot) == (set_by(rows[..at], slot) else (old self).total(slot))
      }
    }

    // A replay can come to changes that were planned before their hour was dropped.
    if row.slot.hour >= @cutoff.first_kept { _ = @totals.put(row.slot, row.total) }
  }
}

pub fn Ledger.apply(edit self, changes: Changes) {
  claim has_applied(old self, self, changes)

  @seen.add_all(changes.runs)
  @set_totals(changes.rows)
}

// Only here to be proved. Once reports are counted, neither replaying their changes nor sending
// them again adds anything.
pub fn nothing_counts_twice(take ledger: Ledger, reports: [Report], slot: Slot) -> Bool {
  claim result

  changes = ledger.plan(reports).changes
  ledger.apply(changes)
  once = ledger.total(slot)
  ledger.apply(changes)
  ledger.total(slot) == once and ledger.plan(reports).verdicts.all(verdict => verdict is :repeat)
}

// ## Memory
// How much memory a new total takes depends on where it falls. Most take about their own size, but
// one in the midst of others can split a block of hundreds, and a batch can split every block.

const rows_per_memory_check = 16

// The two differ at most in how they're laid out in memory.
pub spec fn has_same_contents(a: Ledger, b: Ledger) -> Bool {
  identical(a.seen, b.seen)
    and a.cutoff == b.cutoff
    and every slot: Slot { a.totals.get(slot) == b.totals.get(slot) }
}

// `after` is `before` with a total of zero in each of `added`, where it had none.
pub spec fn has_made_room(before: Ledger, after: Ledger, added: [Slot]) -> Bool {
  identical(after.seen, before.seen) and after.cutoff == before.cutoff and every slot: Slot {
    if added.has(slot) {
      before.totals.get(slot) is none and after.totals.get(slot) == Total {}
    } else {
      after.totals.get(slot) == before.totals.get(slot)
    }
  }
}

// Puts a zero in each of the rows' slots that's new, so that applying them will take no more
// memory, and returns those slots. Either apply the rows next, or call `give_back`. It returns none
// as soon as the memory has no room for `spare` more bytes.
pub fn Ledger.make_room(edit self, rows: [Row], spare: Size) -> List<Slot>? {
  claim (result is none) == config.has_memory_for_growth returned false
  claim if result is some(added) {
    has_made_room(old self, self, added)
      and every slot in added { rows.any(row => row.slot == slot) }
  } else {
    has_same_contents(old self, self)
  }

  var added = List<Slot>()
  for row in rows {
    invariant has_made_room(old self, self, added)

    if row.slot.hour < @cutoff.first_kept or @totals.has(row.slot) { continue }
    _ = @totals.put(row.slot, Total {})
    added.push(row.slot)
    if not config.has_memory_for_growth(spare) {
      @give_back(added)
      return none
    }
  }

  added
}

pub fn Ledger.give_back(edit self, added: [Slot]) {
  claim identical(@seen, old @seen) and @cutoff == old @cutoff
  claim every slot: Slot {
    @totals.get(slot) == if added.has(slot) { none } else { (old @totals).get(slot) }
  }

  for at, each in added {
    invariant every slot: Slot {
      @totals.get(slot) == if added[..at].has(slot) { none } else { (old @totals).get(slot) }
    }

    _ = @totals.remove(each)
  }
}

fn Ledger.repack(edit self) {
  claim has_applied(old self, self, Changes {})

  packing.repack(edit @totals)
  @seen.repack()
  @packed_bytes = packing.memory_in_use()
}

// Applies changes that can't be refused. They fitted when they were made, but a checkpoint comes
// back in full blocks, so they can split many that had room then.
pub fn Ledger.restore(edit self, changes: Changes) {
  claim has_applied(old self, self, changes)

  @seen.add_all(changes.runs)
  if packing.is_due(@packed_bytes) { @repack() }
  var done = 0
  while done < changes.rows.size {
    invariant 0 <= done <= changes.rows.size
    invariant has_applied(old self, self, Changes {
      runs: changes.runs,
      rows: changes.rows[..done],
    })

    end = min(done + rows_per_memory_check, changes.rows.size)
    @set_totals(changes.rows[done..end])
    if packing.is_due(@packed_bytes) { @repack() }
    done = end
  }
}

// ## Forgetting

// `after` is `before` without its totals for the hours before `first_kept`, and with all else. It
// keeps none of those hours, nor any that `before` had dropped.
pub spec fn has_forgotten(before: Ledger, after: Ledger, first_kept: Hour) -> Bool {
  identical(after.seen, before.seen)
    and after.cutoff.first_kept == max(before.cutoff.first_kept, first_kept)
    and after.cutoff.emptied_before
      == (if before.hours_before(first_kept) > 0 {
        first_kept
      } else {
        before.cutoff.emptied_before
      })
    and every slot: Slot {
      after.totals.get(slot) == if slot.hour < first_kept { none } else { before.totals.get(slot) }
    }
}

spec fn Ledger.has_totals_in(self, hour: Int) -> Bool {
  any entry in @totals.entries() { entry.key.hour == hour }
}

// How many of the hours before `end` have totals.
spec fn Ledger.hours_before(self, end: Int) -> Int {
  claim result >= 0

  if end <= 0 {
    0
  } else {
    @hours_before(end - 1) + if @has_totals_in(end - 1) { 1 } else { 0 }
  }
}

pub fn Ledger.count_hours_before(self, end: Hour) -> Size {
  claim result == @hours_before(end)
  claim if end <= @cutoff.first_kept { result == 0 }

  var count = 0, start: Hour = 0
  loop {
    invariant start <= end and count == @hours_before(start)

    var later = @totals.iter().at_least(Slot { hour: start, prefix: prefix.lowest })
    next = (later.next() else return count).key.hour
    if next >= end { return count }
    count += 1
    start = next + 1
  }
}

// Returns how many of the hours had totals. The sequence numbers stay, or a report that's sent
// again would be counted again.
pub fn Ledger.drop_before(edit self, first_kept: Hour) -> Size {
  claim has_forgotten(old self, self, first_kept)
  claim result == (old self).count_hours_before(first_kept)

  hours = @count_hours_before(first_kept)
  @totals.remove_range(
    Slot { hour: 0, prefix: prefix.lowest },
    Slot { hour: first_kept, prefix: prefix.lowest },
  )
  if first_kept > @cutoff.first_kept { @packed_bytes = 0 }
  @cutoff.first_kept = max(@cutoff.first_kept, first_kept)
  if hours > 0 { @cutoff.emptied_before = first_kept }
  hours
}

// Only here to be proved. Neither a later drop nor any changes put a total in a dropped hour.
pub fn dropped_hours_stay_empty(
  take ledger: Ledger,
  first_kept: Hour,
  named_later: Hour,
  changes: Changes,
  slot: Slot,
) -> Bool {
  claim result

  _ = ledger.drop_before(first_kept)
  _ = ledger.drop_before(named_later)
  ledger.apply(changes)
  slot.hour >= first_kept or ledger.totals.get(slot) is none
}

// ## Reading in order
// Each of these starts at the beginning if it's given none.

fn first_rows(take rest: Iter<Slot, Total>, limit: Size) -> List<Row> {
  proved require rest.is_valid() and not rest.is_reversed()
  spec all = (old rest).entries()
  claim result.size == min(limit, all.size)
  claim every i, row in result { row.slot == all[i].key and row.total == all[i].value }
  claim every entry in all { has_or_leaves_for_later(result, entry.key, limit) }

  var rows = List<Row>()
  while rows.size < limit and rest.next() is some(entry) {
    rows.push(Row { slot: entry.key, total: entry.value })
  }

  rows
}

spec fn is_in_order(rows: [Row]) -> Bool {
  every j in 0..rows.size {
    every i in 0..j { rows[i].slot < rows[j].slot }
  }
}

// `rows` are real totals, each once and in order.
spec fn Ledger.has_rows(self, rows: [Row]) -> Bool {
  is_in_order(rows) and every row in rows { @totals.get(row.slot) == row.total }
}

// A page has `slot`, unless it filled up before it got there.
spec fn has_or_leaves_for_later(page: [Row], slot: Slot, limit: Size) -> Bool {
  page.any(row => row.slot == slot) or (page.size == limit and page.all(row => row.slot < slot))
}

pub fn Ledger.rows_after(self, slot: Slot?, limit: Size) -> List<Row> {
  claim result.size <= limit and @has_rows(result)
  claim if slot is some(last) {
    every row in result { last < row.slot }
  }

  claim every entry in @totals.entries() {
    if slot is not some(last) or last < entry.key {
      has_or_leaves_for_later(result, entry.key, limit)
    }
  }

  rest = if slot is some(after) { @totals.iter().greater_than(after) } else { @totals.iter() }
  first_rows(rest, limit)
}

spec fn is_left_to_list(slot: Slot, hour: Hour, after: Prefix?) -> Bool {
  slot.hour == hour and (after is not some(last) or last < slot.prefix)
}

pub fn Ledger.hour_rows_after(self, hour: Hour, after: Prefix?, limit: Size) -> List<Row> {
  claim result.size <= limit and @has_rows(result)
  claim every row in result { is_left_to_list(row.slot, hour, after) }
  claim every entry in @totals.entries() {
    if is_left_to_list(entry.key, hour, after) { has_or_leaves_for_later(result, entry.key, limit) }
  }

  rest = match after {
    some(last) => @totals.iter().greater_than(Slot { hour, prefix: last })
    none => @totals.iter().at_least(Slot { hour, prefix: prefix.lowest })
  }

  rows = first_rows(rest, limit)
  page = rows.filter(row => row.slot.hour == hour)
  prove @has_rows(rows)
  proof filtering_keeps_order(rows, hour)
  prove every row in rows { row.slot.hour >= hour }
  prove every entry in @totals.entries() {
    if is_left_to_list(entry.key, hour, after) { has_or_leaves_for_later(rows, entry.key, limit) }
  }

  prove if rows.all(row => row.slot.hour == hour) { page == rows }
  page
}

spec fn is_inside(slot: Slot, hour: Hour, block: Prefix) -> Bool {
  slot.hour == hour and slot.prefix.lies_in(block)
}

// `sum` is the sum of all the entries for `block` in `hour`, and is none only if there aren't any.
spec fn is_sum_of(sum: Total?, entries: [Entry<Slot, Total>], hour: Hour, block: Prefix) -> Bool {
  total = sum else Total {}
  (sum is none) == entries.all(entry => not is_inside(entry.key, hour, block))
    and total.sent
      == entries.sum(entry => if is_inside(entry.key, hour, block) { entry.value.sent } else { 0 })
    and total.received == entries.sum(entry => if is_inside(entry.key, hour, block) {
      entry.value.received
    } else {
      0
    })
}

// The next hour that has any totals, and the sum of those inside `block` if there are any.
pub fn Ledger.block_total_after(self, block: Prefix, after: Hour?) -> (Hour, Total?)? {
  claim every entry in @totals.entries() {
    if after is not some(last) or last < entry.key.hour {
      result is some((next, _)) and next <= entry.key.hour
    }
  }

  claim if result is some((next, sum)) {
    (after is not some(last) or last < next) and is_sum_of(sum, @totals.entries(), next, block)
  }

  start = if after is some(last) { try Hour.of(last + 1) } else { 0 }
  var later = @totals.iter().at_least(Slot { hour: start, prefix: prefix.lowest })
  next = (try later.next()).key.hour
  (next, @block_total(block, next))
}

fn Ledger.block_total(self, block: Prefix, hour: Hour) -> Total? {
  claim is_sum_of(result, @totals.entries(), hour, block)

  first = Slot { hour, prefix: block }
  spec all = @totals.entries()
  spec var at = sorted.count_below(all, first)
  proof @totals.is_ascending_when_valid()
  proof none_is_inside_before(all, hour, block)
  proof others_add_nothing(none, all, 0, at, hour, block)

  var sum: Total? = none
  for entry in @totals.iter().at_least(first) {
    invariant 0 <= at <= all.size and identical(_rest.entries(), all[at..])
    invariant is_sum_of(sum, all[..at], hour, block)  // The sum is right for the entries so far.

    prove at < all.size and identical(entry, all[at])  // So the lemmas below are about this entry.
    if entry.key.hour != hour or not block.contains(entry.key.prefix) {
      proof none_is_inside_after(all, at, hour, block)
      proof others_add_nothing(sum, all, at, all.size, hour, block)
      break
    }

    spec before = sum
    sum = entry.value.plus(sum else Total {})

    // Without this the proof takes a long search.
    proof one_more_is_added(before, sum, all, at, hour, block)
    spec at += 1
  }

  sum
}

// `next` is the slot that follows the rows in the ledger, whatever its hour or prefix.
pub data BlockPage { rows: List<Row>, next: Slot? }

// The totals from `start` on, for as long as they're in its hour and inside `block`.
pub fn Ledger.block_rows_from(self, start: Slot, block: Prefix, limit: Size) -> BlockPage {
  // The rows and `next` are just what the ledger has from `start` on, with nothing between them.
  spec later = @totals.entries()[sorted.count_below(@totals.entries(), start)..]
  claim result.rows.size <= later.size and result.next == later.get(result.rows.size)?.key
  claim every i, row in result.rows { row.slot == later[i].key and row.total == later[i].value }
  claim if result.next is some(slot) { start <= slot }

  claim result.rows.size <= limit
  claim every row in result.rows { is_inside(row.slot, start.hour, block) }
  claim if result.next is some(slot) and is_inside(slot, start.hour, block) {
    result.rows.size == limit
  }

  proof @totals.is_ascending_when_valid()
  var rows = List<Row>()
  for entry in @totals.iter().at_least(start) {
    invariant rows.size <= min(limit, later.size) and identical(_rest.entries(), later[rows.size..])

    if rows.size == limit or entry.key.hour != start.hour or not block.contains(entry.key.prefix) {
      return BlockPage { rows, next: entry.key }
    }

    rows.push(Row { slot: entry.key, total: entry.value })
  }

  BlockPage { rows, next: none }
}
