// Lemmas that the proofs in report_set.stet use.
part of report_set

proof fn ReportSet.lists_whom_it_has_heard_from(self, exporter: Exporter) {
  claim @exporters.has(exporter) == @has_heard_from(exporter)

  if @exporters.get(exporter) is some(seen) {
    prove seen.span() is some(span) and @holds(ReportId { exporter, sequence: span.first })
  }
}
