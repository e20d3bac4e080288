// All that the collector remembers.
import sorted { SortedMap }
import ./sequences { Run, Seen }
import ./wire { Exporter, Report, Verdict }

pub type Ledger { seen: SortedMap<Exporter, Seen> = SortedMap.new() }

pub fn Ledger.new() -> Ledger { Ledger {} }

pub fn Ledger.count(edit self, report: Report) -> Verdict {
  edit seen = @seen.get_or_insert(report.id.exporter, Seen.new())
  if seen.has(report.id.sequence) { return :repeat }
  seen.add(Run.of_one(report.id.sequence))
  :counted
}
