// Ranks groups of prefixes as they come, and keeps only the best of them.
import ./hour { Hour }
import ./ledger { Total }
import ./prefix { Prefix }

pub type Measure = sent | received | total

pub fn Measure.of(self, traffic: Total) -> i128 {
  match self {
    :sent => traffic.sent
    :received => traffic.received
    :total => traffic.sent + traffic.received
  }
}

// `peak` is the hour in which its measure was greatest, and `peak_bytes` is that measure.
pub data Group { prefix: Prefix, traffic: Total, peak: Hour, peak_bytes: i128 }

// Adds all of a group's traffic in `hour`, which is later than the hours that it has so far.
pub fn add_hour(
  group: Group?,
  prefix: Prefix,
  hour: Hour,
  traffic: Total,
  measure: Measure,
) -> Group {
  only = Group { prefix, traffic, peak: hour, peak_bytes: measure.of(traffic) }
  earlier = group else return only
  busier = if only.peak_bytes > earlier.peak_bytes { only } else { earlier }
  Group { ..busier, traffic: earlier.traffic.plus(traffic) }
}

fn Measure.puts_first(self, group: Group, other: Group) -> Bool {
  (ours, theirs) = (@of(group.traffic), @of(other.traffic))
  ours > theirs or (ours == theirs and group.prefix < other.prefix)
}

// Some groups, added up.
pub data Tally { groups: Size = 0, traffic: Total = Total {} }

fn Tally.add(edit self, group: Group) {
  @groups += 1
  @traffic = @traffic.plus(group.traffic)
}

// How many groups to list.
pub type Places = Int where 1 <= it <= 10_000

// The lowest of the `leaders` is at the top of the heap.
pub type Contest { measure: Measure, places: Places, leaders: Heap<Group>, rest: Tally, all: Tally }

pub data Ranking { listed: List<Group>, rest: Tally, all: Tally }

pub fn Contest.new(measure: Measure, places: Places) -> Contest {
  var leaders = Heap<Group>()
  leaders.reserve(places)
  Contest { measure, places, leaders, rest: Tally {}, all: Tally {} }
}

pub fn Contest.enter(edit self, group: Group) {
  measure = @measure
  @all.add(group)
  if @leaders.size < @places {
    @leaders.push(group, (a, b) => measure.puts_first(b, a))
  } else if @leaders.peek() is some(lowest) and measure.puts_first(group, lowest) {
    @rest.add(@leaders.replace_first(group, (a, b) => measure.puts_first(b, a)))
  } else {
    @rest.add(group)
  }
}

pub fn Contest.finish(take self) -> Ranking {
  Contest { measure, leaders, rest, all, .. } = take self
  var listed = leaders.into_list()
  listed.sort_with((a, b) => measure.puts_first(a, b))
  Ranking { listed, rest, all }
}

// In tenths of a percent, rounded down.
pub fn share(part: i128, whole: i128) -> i128 {
  if whole == 0 { return 0 }
  part.mul_div(1_000, whole, :floor) else panic("a part is no more than the whole")
}
