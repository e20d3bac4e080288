// Ranks groups of prefixes as they come, and keeps only the best of them.
part proofs/ranking

import ./hour { Hour }
import ./ledger { Total }
import ./prefix { Prefix }

pub type Measure = sent | received | total

spec fn Measure.size_of(self, traffic: Total) -> Int {
  (if self is :received { 0 } else { traffic.sent })
    + if self is :sent { 0 } else { traffic.received }
}

pub fn Measure.of(self, traffic: Total) -> i128 {
  claim result == @size_of(traffic)

  match self {
    :sent => traffic.sent
    :received => traffic.received
    :total => traffic.sent + traffic.received
  }
}

// `bytes` is its measure. `peak` is the hour in which that was greatest, at `peak_bytes`.
pub data Group { prefix: Prefix, traffic: Total, bytes: i128, peak: Hour, peak_bytes: i128 }

// Adds all of a group's traffic in `hour`, which is later than the hours that it has so far.
pub fn add_hour(
  group: Group?,
  prefix: Prefix,
  hour: Hour,
  traffic: Total,
  measure: Measure,
) -> Group {
  claim result.prefix == prefix and result.bytes == measure.size_of(result.traffic)
  claim result.traffic.sent == (group?.traffic.sent else 0) + traffic.sent
  claim result.traffic.received == (group?.traffic.received else 0) + traffic.received

  // The peak moves only to a busier hour, so a tie goes to the earliest.
  claim if group is some(before) and measure.size_of(traffic) <= before.peak_bytes {
    result.peak == before.peak and result.peak_bytes == before.peak_bytes
  } else {
    result.peak == hour and result.peak_bytes == measure.size_of(traffic)
  }

  sum = traffic.plus(group?.traffic else Total {})
  (peak, peak_bytes) = if group is some(earlier) and earlier.peak_bytes >= measure.of(traffic) {
    (earlier.peak, earlier.peak_bytes)
  } else {
    (hour, measure.of(traffic))
  }

  Group { prefix, traffic: sum, bytes: measure.of(sum), peak, peak_bytes }
}

spec fn outranks(group: Group, other: Group) -> Bool {
  if group.bytes == other.bytes { group.prefix < other.prefix } else { group.bytes > other.bytes }
}

fn comes_first(group: Group, other: Group) -> Bool {
  group.bytes > other.bytes or (group.bytes == other.bytes and group.prefix < other.prefix)
}

// Some groups, added up.
pub data Tally { groups: Size = 0, traffic: Total = Total {} }

fn Tally.add(edit self, group: Group) {
  @groups += 1
  @traffic = @traffic.plus(group.traffic)
}

// How many groups to list.
pub type Places = Int where 1 <= it <= 10_000

spec fn is_tally_of(tally: Tally, groups: [Group]) -> Bool {
  tally.groups == groups.size
    and tally.traffic.sent == groups.sum(group => group.traffic.sent)
    and tally.traffic.received == groups.sum(group => group.traffic.received)
}

// Each group that was `entered` is either `listed` or `unlisted`, the best are listed, and there
// are as many of those as there's room for.
spec fn is_split_fairly(entered: [Group], listed: [Group], unlisted: [Group], places: Int) -> Bool {
  is_permutation(listed + unlisted, entered)
    and listed.size == min(places, entered.size)
    and every loser in unlisted {
      every winner in listed { not outranks(loser, winner) }
    }
}

// The lowest of the `leaders` is at the top of the heap.
pub type Contest {
  pub readonly places: Places,
  leaders: Heap<Group>,
  rest: Tally,
  all: Tally,
  pub readonly entered: ProofOnly<List<Group>> = proof_only([]),
  pub readonly unlisted: ProofOnly<List<Group>> = proof_only([]),
}
  claim is_heap(@leaders.items(), (a, b) => outranks(b, a))
  claim is_split_fairly(@entered, @leaders.items(), @unlisted, @places)
  claim is_tally_of(@rest, @unlisted) and is_tally_of(@all, @entered)

pub data Ranking { listed: List<Group>, rest: Tally, all: Tally }

pub spec fn Ranking.adds_up(self) -> Bool {
  @listed.size + @rest.groups == @all.groups
    and @listed.sum(group => group.traffic.sent) + @rest.traffic.sent == @all.traffic.sent
    and @listed.sum(group => group.traffic.received) + @rest.traffic.received
      == @all.traffic.received
}

pub fn Contest.new(places: Places) -> Contest {
  claim result.entered.size == 0 and result.places == places

  var leaders = Heap<Group>()
  leaders.reserve(places)
  Contest { places, leaders, rest: Tally {}, all: Tally {} }
}

pub fn Contest.enter(edit self, group: Group) {
  claim @entered == old @entered + [group]
  claim @places == old @places

  @all.add(group)
  @entered = proof_only(@entered + [group])
  if @leaders.size < @places {
    @leaders.push(group, (a, b) => comes_first(b, a))
    return
  }

  proof outranking_is_an_order(@leaders.items())
  proof outranking_is_an_order(@leaders.items().with_item_at(0, group))
  proof heap_root_is_minimum(@leaders.items(), (a, b) => outranks(b, a))
  loser = if @leaders.peek() is some(lowest) and comes_first(group, lowest) {
    @leaders.replace_first(group, (a, b) => comes_first(b, a))
  } else {
    group
  }

  @rest.add(loser)
  @unlisted = proof_only(@unlisted + [loser])
}

pub fn Contest.finish(take self) -> Ranking {
  spec before = old self
  claim result.adds_up()
  claim is_split_fairly(before.entered, result.listed, before.unlisted, before.places)
  claim is_tally_of(result.rest, before.unlisted) and is_tally_of(result.all, before.entered)
  claim every j in 0..result.listed.size {
    every i in 0..j { not outranks(result.listed[j], result.listed[i]) }
  }

  Contest { leaders, rest, all, .. } = take self
  var listed = leaders.into_list()
  listed.sort_with((a, b) => comes_first(a, b))
  proof parts_add_up(listed, before.unlisted, before.entered)
  Ranking { listed, rest, all }
}

// In tenths of a percent, rounded down.
pub fn share(part: i128, whole: i128) -> i128 {
  claim if whole == 0 { result == 0 }
  claim if whole > 0 { result * whole <= 1_000 * part < (result + 1) * whole }

  if whole == 0 { return 0 }
  part.mul_div(1_000, whole, :floor) else panic("a part is no more than the whole")
}
