// The sequence numbers that have been counted for one exporter. They're kept as runs, so an
// exporter that loses nothing takes one entry however long it sends.

pub type Sequence = u64

// The numbers from `first` to `last`, including both.
pub data Run { first: Sequence, last: Sequence } where first <= last

pub fn Run.of_one(number: Sequence) -> Run { Run { first: number, last: number } }

pub fn Run.has(self, number: Sequence) -> Bool { @first <= number <= @last }

// Whether this run comes before `other`, with at least one number between them.
fn Run.is_clear_below(self, other: Run) -> Bool { i128(@last) + 1 < other.first }

pub type Seen { pub readonly runs: List<Run> = [] }
  claim every j in 0..@runs.size {
    every i in 0..j { @runs[i].last + 1 < @runs[j].first }
  }

pub fn Seen.new() -> Seen { Seen {} }

pub spec fn Seen.holds(self, number: Sequence) -> Bool {
  any run in @runs { run.has(number) }
}

pub fn Seen.has(self, number: Sequence) -> Bool {
  claim result == @holds(number)

  at = @runs.partition_point(run => run.last < number)
  at < @runs.size and @runs[at].has(number)
}

pub fn Seen.add(edit self, added: Run) {
  // Nothing is forgotten, and nothing is made up.
  claim every number: Sequence {
    @holds(number) == ((old self).holds(number) or added.has(number))
  }

  // The runs from `start` up to `end` touch or overlap the new one, so they all become one.
  start = @runs.partition_point(run => run.is_clear_below(added))
  end = @runs.partition_point(run => not added.is_clear_below(run))
  if start == end {
    @runs.insert(start, added)
  } else {
    first = min(added.first, @runs[start].first)
    last = max(added.last, @runs[end - 1].last)
    @runs[start] = Run { first, last }
    @runs.remove_range(start + 1, end)
  }
}

// ## Gaps

pub fn Run.size(self) -> i128 { i128(@last) - @first + 1 }

// From the lowest number to the highest, or none if there aren't any.
pub fn Seen.span(self) -> Run? {
  Run { first: (try @runs.first()).first, last: (try @runs.last()).last }
}

// Up to `limit` gaps, starting with the first that begins after `after`, or with the very first.
pub fn Seen.gaps_after(self, after: Sequence?, limit: Size) -> List<Run> {
  start = if after is some(number) { @runs.partition_point(run => run.last < number) } else { 0 }
  var gaps = List<Run>()
  for at in start..min(start + limit, @runs.size - 1) {
    gaps.push(Run { first: @runs[at].last + 1, last: @runs[at + 1].first - 1 })
  }

  gaps
}

pub data Summary { span: Run, gaps: Size, missing: i128 }

pub fn Seen.summary(self) -> Summary? {
  span = try @span()
  Summary { span, gaps: @runs.size - 1, missing: span.size() - @runs.sum(run => run.size()) }
}
