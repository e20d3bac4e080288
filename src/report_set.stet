// A set of reports, each known by its exporter and its sequence number.
part proofs/report_set

import sorted { Iter, SortedMap }
import ./sequences { Run, Seen, Sequence, Summary }
import ./wire { Exporter, ReportId }

pub type ReportSet { exporters: SortedMap<Exporter, Seen> = SortedMap.new() }
  claim @exporters.is_valid()
  claim every exporter: Exporter {
    if @exporters.get(exporter) is some(seen) { not seen.is_empty() }
  }

pub data ExporterRun { exporter: Exporter, run: Run }

pub fn ReportSet.new() -> ReportSet {
  claim every id: ReportId { not result.holds(id) }

  ReportSet {}
}

pub spec fn ReportSet.holds(self, id: ReportId) -> Bool {
  @exporters.get(id.exporter) is some(seen) and seen.holds(id.sequence)
}

spec fn ReportSet.has_heard_from(self, exporter: Exporter) -> Bool {
  any sequence: Sequence { @holds(ReportId { exporter, sequence }) }
}

pub fn ReportSet.has(self, id: ReportId) -> Bool {
  claim result == @holds(id)

  @exporters.get(id.exporter) is some(seen) and seen.has(id.sequence)
}

pub fn ReportSet.add(edit self, exporter: Exporter, run: Run) {
  claim every id: ReportId {
    @holds(id) == ((old self).holds(id) or (id.exporter == exporter and run.has(id.sequence)))
  }

  @exporters.get_or_insert(exporter, Seen.new()).add(run)
}

pub fn ReportSet.repack(edit self) {
  claim every id: ReportId { @holds(id) == (old self).holds(id) }

  for exporter in @exporters.keys() {
    invariant @exporters.is_valid()
    invariant every each: Exporter {
      if @exporters.get(each) is some(seen) { not seen.is_empty() }
    }

    invariant every id: ReportId { @holds(id) == (old self).holds(id) }

    if edit @exporters.get(exporter) is some(seen) { seen.repack() }
  }
}

// ## As runs

pub spec fn marks(runs: [ExporterRun], id: ReportId) -> Bool {
  any each in runs { each.exporter == id.exporter and each.run.has(id.sequence) }
}

pub fn ReportSet.add_all(edit self, runs: [ExporterRun]) {
  claim every id: ReportId { @holds(id) == ((old self).holds(id) or marks(runs, id)) }

  for each in runs { @add(each.exporter, each.run) }
}

fn runs_of(exporter: Exporter, seen: Seen) -> List<ExporterRun> {
  claim every id: ReportId {
    marks(result, id) == (id.exporter == exporter and seen.holds(id.sequence))
  }

  seen.list_runs().map(run => ExporterRun { exporter, run })
}

pub fn ReportSet.all_runs(self) -> List<ExporterRun> {
  claim every id: ReportId { marks(result, id) == @holds(id) }

  var runs = List<ExporterRun>()
  for at, entry in @exporters.iter() {
    invariant every id: ReportId {
      marks(runs, id) == any done in @exporters.entries()[..at] {
        done.key == id.exporter and done.value.holds(id.sequence)
      }
    }

    runs.append(runs_of(entry.key, entry.value))
  }

  runs
}

// The gaps that adding `runs` would open beyond each exporter's lowest and highest numbers. Any
// others are parts of gaps that it already has.
pub fn ReportSet.gaps_opened_by(self, runs: [ExporterRun]) -> List<ExporterRun> {
  var gaps = List<ExporterRun>()
  for added in runs.chunks_by(each => each.exporter) {
    exporter = added[0].exporter
    var covered = Seen.new()
    if @exporters.get(exporter)?.span() is some(span) { covered.add(span) }
    for each in added { covered.add(each.run) }

    for run in covered.gaps_above(0, added.size) { gaps.push(ExporterRun { exporter, run }) }
  }

  gaps
}

// ## Reading in order
// Each of these starts at the beginning if it's given none.

// `next` is the lowest exporter above `after`, and is none only if there's no such exporter.
spec fn ReportSet.is_next_exporter(self, next: Exporter?, after: Exporter?) -> Bool {
  (if next is some(found) {
    @exporters.has(found) and (after is not some(last) or last < found)
  })
    and every other: Exporter {
      if @exporters.has(other) and (after is not some(last) or last < other) {
        next is some(found) and found <= other
      }
    }
}

fn ReportSet.exporters_after(self, exporter: Exporter?) -> Iter<Exporter, Seen> {
  if exporter is some(after) { @exporters.iter().greater_than(after) } else { @exporters.iter() }
}

pub fn ReportSet.next_exporter(self, after: Exporter?) -> Exporter? {
  claim @is_next_exporter(result, after)

  var rest = @exporters_after(after)
  (try rest.next()).key
}

// A page of the sequence numbers that have been counted for `exporter`.
pub fn ReportSet.runs_from(self, exporter: Exporter, number: Sequence, limit: Size) -> List<Run> {
  claim result.size <= limit
  claim if @exporters.get(exporter) is some(seen) {
    seen.is_page_of_runs(result, number, limit)
  } else {
    result.is_empty()
  }

  (@exporters.get(exporter) else return []).runs_from(number, limit)
}

pub fn ReportSet.summary_after(self, exporter: Exporter?) -> (Exporter, Summary)? {
  claim @is_next_exporter(result?.0, exporter)
  claim if result is some((next, summary)) {
    @exporters.get(next) is some(seen) and seen.is_summed_up_by(summary)
  }

  var rest = @exporters_after(exporter)
  entry = try rest.next()
  (entry.key, entry.value.summary() else panic("an exporter is added with its first number"))
}

// Returns none for an exporter that has never been heard from.
pub fn ReportSet.gaps_above(self, exporter: Exporter, number: Sequence, limit: Size) -> List<Run>? {
  claim (result is none) == not @has_heard_from(exporter)
  claim if result is some(page) {
    @exporters.get(exporter) is some(seen) and seen.is_page_of_gaps(page, number, limit)
  }

  proof @lists_whom_it_has_heard_from(exporter)
  (try @exporters.get(exporter)).gaps_above(number, limit)
}
