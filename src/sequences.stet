// The sequence numbers that have been counted for one exporter. They're kept as runs, so an
// exporter that loses nothing takes one entry however long it sends.
part proofs/sequences

import sorted { SortedMap }
import ./packing

pub type Sequence = u64

// The numbers from `first` to `last`, including both.
pub data Run { first: Sequence, last: Sequence } where first <= last

pub fn Run.of_one(number: Sequence) -> Run { Run { first: number, last: number } }

pub fn Run.has(self, number: Sequence) -> Bool { @first <= number <= @last }

// Whether this run comes before `other`, with at least one number between them.
fn Run.is_clear_below(self, other: Run) -> Bool { i128(@last) + 1 < other.first }

// Each run is kept under its last number. In a list, numbers that came in no order would be slow.
pub type Seen { runs: SortedMap<Sequence, Run> = SortedMap.new() }
  claim @runs.is_valid()
  claim every entry in @runs.entries() { entry.key == entry.value.last }
  claim every a in @runs.entries() {
    every b in @runs.entries() {
      if a.key < b.key { a.value.last + 1 < b.value.first }
    }
  }

pub fn Seen.new() -> Seen { Seen {} }

pub spec fn Seen.holds(self, number: Sequence) -> Bool {
  any entry in @runs.entries() { entry.value.has(number) }
}

pub spec fn Seen.is_empty(self) -> Bool { @runs.entries().size == 0 }

// The first run that ends at `number` or above.
fn Seen.run_reaching(self, number: Sequence) -> Run? {
  claim if result is some(run) {
    run.last >= number and any entry in @runs.entries() { entry.value == run }
  }

  claim every entry in @runs.entries() {
    if entry.key >= number { result is some(run) and run.last <= entry.key }
  }

  var rest = @runs.iter().at_least(number)
  (try rest.next()).value
}

pub fn Seen.has(self, number: Sequence) -> Bool {
  claim result == @holds(number)

  @run_reaching(number) is some(run) and run.has(number)
}

pub fn Seen.add(edit self, added: Run) {
  // Nothing is forgotten, and nothing is made up.
  claim every number: Sequence {
    @holds(number) == ((old self).holds(number) or added.has(number))
  }

  claim not @is_empty()

  // The runs that touch or overlap the new one become part of it.
  var joined = added
  just_below = if added.first == 0 { 0 } else { added.first - 1 }
  while @run_reaching(just_below) is some(run) and not joined.is_clear_below(run) {
    invariant joined.first <= added.first and added.last <= joined.last
    invariant every entry in @runs.entries() {
      if entry.key < just_below { entry.key + 1 < joined.first }
    }

    invariant every number: Sequence {
      (@holds(number) or joined.has(number)) == ((old self).holds(number) or added.has(number))
    }

    joined = Run { first: min(joined.first, run.first), last: max(joined.last, run.last) }
    _ = @runs.remove(run.last)
  }

  _ = @runs.put(joined.last, joined)
}

pub fn Seen.repack(edit self) {
  claim every number: Sequence { @holds(number) == (old self).holds(number) }
  claim @is_empty() == (old self).is_empty()

  packing.repack(edit @runs)
}

// In order, with a gap between each and the next.
pub fn Seen.list_runs(self) -> List<Run> {
  claim every number: Sequence { result.any(run => run.has(number)) == @holds(number) }

  @runs.values()
}

// `page` has only counted numbers. It has all of those from `from` up, unless it filled up first.
pub spec fn Seen.is_page_of_runs(self, page: [Run], from: Sequence, limit: Size) -> Bool {
  (every run in page {
    every number: Sequence {
      if run.has(number) { @holds(number) }
    }
  })
    and every number: Sequence {
      if number >= from and @holds(number) {
        page.any(run => run.has(number))
          or (page.size == limit and page.all(run => run.last < number))
      }
    }
}

// The first `limit` runs that end at `number` or above.
pub fn Seen.runs_from(self, number: Sequence, limit: Size) -> List<Run> {
  claim result.size <= limit and @is_page_of_runs(result, number, limit)

  var runs = List<Run>(), from = number
  while runs.size < limit and @run_reaching(from) is some(run) {
    invariant every held: Sequence {
      if number <= held < from and @holds(held) { runs.any(found => found.has(held)) }
    }

    runs.push(run)
    from = run.last.checked_add(1) else break
  }

  runs
}

// ## Gaps

pub fn Run.size(self) -> i128 { i128(@last) - @first + 1 }

spec fn Seen.is_spanned_by(self, span: Run) -> Bool {
  @holds(span.first) and @holds(span.last) and every number: Sequence {
    if @holds(number) { span.has(number) }
  }
}

// From the lowest number to the highest, or none if there aren't any.
pub fn Seen.span(self) -> Run? {
  claim (result is none) == @is_empty()
  claim if result is some(span) { @is_spanned_by(span) }

  Run { first: (try @runs.first()).value.first, last: (try @runs.last()).value.last }
}

// All of it is missing, and it reaches from one counted number to the next.
spec fn Seen.is_gap(self, gap: Run) -> Bool {
  gap.first > 0
    and @holds(gap.first - 1)
    and gap.last < u64.max_value()
    and @holds(gap.last + 1)
    and every number: Sequence { not (gap.has(number) and @holds(number)) }
}

// `missing` hasn't been counted, but some number above it has, and so has one from `from` up to it.
spec fn Seen.has_skipped(self, missing: Sequence, from: Sequence) -> Bool {
  not @holds(missing)
    and (any low: Sequence { from <= low < missing and @holds(low) })
    and any high: Sequence { missing < high and @holds(high) }
}

// `page` has real gaps above `from`, in order, and passes over no number that's missing. It stops
// short of the last gap only if it's full.
pub spec fn Seen.is_page_of_gaps(self, page: [Run], from: Sequence, limit: Size) -> Bool {
  page.size <= limit
    and (every gap in page { @is_gap(gap) and gap.first > from })
    and (every i in 1..page.size { page[i - 1].last < page[i].first })
    and every missing: Sequence {
      if @has_skipped(missing, from) {
        page.any(gap => gap.has(missing))
          or (page.size == limit and page.all(gap => gap.last < missing))
      }
    }
}

// The first gap that begins above `number`.
fn Seen.gap_above(self, number: Sequence) -> Run? {
  claim if result is some(gap) { @is_gap(gap) and gap.first > number }
  claim every missing: Sequence {
    if @has_skipped(missing, number) { result is some(gap) and gap.first <= missing }
  }

  below = try @run_reaching(number)
  above = try @run_reaching(try below.last.checked_add(1))
  Run { first: below.last + 1, last: above.first - 1 }
}

// The first `limit` gaps that begin above `number`. No gap begins at 0.
pub fn Seen.gaps_above(self, number: Sequence, limit: Size) -> List<Run> {
  claim @is_page_of_gaps(result, number, limit)

  var gaps = List<Run>(), from = number
  while gaps.size < limit and @gap_above(from) is some(gap) {
    invariant gaps.size <= limit and from == (gaps.last()?.last else number) and from >= number

    // A missing number is either in a gap that's been found, or still ahead.
    invariant every missing: Sequence {
      if @has_skipped(missing, number) {
        gaps.any(found => found.has(missing)) or @has_skipped(missing, from)
      }
    }

    gaps.push(gap)
    from = gap.last
  }

  gaps
}

// ## Summaries

pub data Summary { span: Run, gaps: Size, missing: i128 }

spec fn Seen.lacks(self, number: Int) -> Bool {
  not (0 <= number <= u64.max_value() and @holds(u64(number)))
}

// These two count one number at a time, from `first` up to but not including `end`.
spec fn Seen.count_missing(self, first: Int, end: Int) -> Int {
  range_list(first, end).count(number => @lacks(number))
}

spec fn Seen.count_gaps(self, first: Int, end: Int) -> Int {
  range_list(first, end).count(number => @lacks(number) and not @lacks(number + 1))
}

pub spec fn Seen.is_summed_up_by(self, summary: Summary) -> Bool {
  @is_spanned_by(summary.span)
    and summary.missing == @count_missing(summary.span.first, summary.span.last + 1)
    and summary.gaps == @count_gaps(summary.span.first, summary.span.last + 1)
}

pub fn Seen.summary(self) -> Summary? {
  claim (result is none) == @is_empty()
  claim if result is some(summary) { @is_summed_up_by(summary) }

  span = try @span()
  var missing = span.size()
  for at, entry in @runs.iter() {
    invariant missing == span.size() - @numbers_in_runs(at)

    missing -= entry.value.size()
  }

  proof @counts_up_to_run(@runs.size - 1)
  Summary { span, gaps: @runs.size - 1, missing }
}
