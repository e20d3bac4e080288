// Lemmas that the proofs in sequences.stet use.
part of sequences

spec fn Seen.numbers_in_runs(self, count: Int) -> Int {
  require 0 <= count <= @runs.entries().size

  @runs.entries()[..count].sum(entry => entry.value.last - entry.value.first + 1)
}

proof fn Seen.counts_in_run(self, start: Int, first: Int, end: Int) {
  require start <= first <= end, every number in first..end { not @lacks(number) }

  claim @count_missing(start, end) == @count_missing(start, first)
  claim @count_gaps(start, end) == @count_gaps(start, first)
}

proof fn Seen.counts_in_gap(self, start: Int, first: Int, end: Int) {
  require start <= first < end, not @lacks(end), every number in first..end { @lacks(number) }

  claim @count_missing(start, end) == @count_missing(start, first) + end - first
  claim @count_gaps(start, end) == @count_gaps(start, first) + 1
}

proof fn Seen.counts_up_to_run(self, at: Int) {
  require 0 <= at < @runs.entries().size

  spec start = @runs.entries()[0].value.first
  spec run = @runs.entries()[at].value
  claim @count_missing(start, run.last + 1) == run.last + 1 - start - @numbers_in_runs(at + 1)
  claim @count_gaps(start, run.last + 1) == at

  @runs.is_ascending_when_valid()
  if at > 0 {
    @counts_up_to_run(at - 1)
    @counts_in_gap(start, @runs.entries()[at - 1].value.last + 1, run.first)
  }

  @counts_in_run(start, run.first, run.last + 1)
}
