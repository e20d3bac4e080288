import addr { Net }
import sim
import system { FakeDisk }
import server/wal
import ./prefix { Lengths }
import ./ranking { Tally }
import ./wire { Flow, Report, ReportId }

with Fs, Disk, FileInfo, FileControl = FakeDisk.new()

const lengths = Lengths { v4: 24, v6: 48 }

fn block(text: Str) -> Prefix {
  prefix.parse_block(text, lengths) catch _ { panic("not a block") }
}

// Neighbors, the two ends of each family, and 6to4 prefixes, which are kept shorter.
const kept: List<Text> = [
  "0.0.0.0/24", "10.0.0.0/24", "10.0.1.0/24", "10.0.2.0/24", "10.0.3.0/24", "10.1.0.0/24",
  "255.255.255.0/24", "::/48", "a00::/48", "2002::/40", "2002:0:100::/40", "2003::/48",
  "ffff:ffff:ffff::/48",
]

const blocks: List<Text> = [
  "0.0.0.0/0", "::/0", "10.0.0.0/8", "10.0.2.0/23", "10.0.1.0/24", "2002::/15", "2002::/40",
]

const hours: List<Hour> = [0, 1, 2, 3, 500_000, 1_193_045, 1_193_046]

type Kept = Size where it < 13
type OneOfSeven = Size where it < 7
type Few = Int where 1 <= it <= 3
data DrawnFlow { source: Kept, destination: Kept, hour: OneOfSeven, bytes: Few }

// Its bytes are 0, 1 or 2, so there are many ties.
fn DrawnFlow.flow(self) -> Flow {
  Flow {
    source: block(kept[@source]),
    destination: block(kept[@destination]),
    bytes: u64(@bytes - 1),
    hour: hours[@hour],
  }
}

fn count(sequence: Size, flows: [Flow]) {
  id = ReportId { exporter: 1, sequence: u64(sequence) }
  _ = Store.count([Report { id, flows }]) catch _ { panic("it wasn't counted") }
}

fn Question.rank(self, sizes: Sizes = Sizes {}) -> Ranking {
  reader = Reader { question: self, lane: :open }
  reader.rank(reader.count_hours(), sizes)
}

// ## A plain version, from the ticket's words and std's networks

fn network(kept_as: Prefix) -> Net { addr.parse_net("{kept_as}") else panic("not a network") }

fn is_inside(inner: Prefix, outer: Prefix) -> Bool {
  Net.new(network(inner).first, network(outer).prefix_length) == network(outer)
    and network(inner).prefix_length >= network(outer).prefix_length
}

// One end of a flow.
data End { group: Net, hour: Hour, sent: i128, received: i128 }

fn Question.ends_of(self, flows: [Flow]) -> List<End> {
  var ends = List<End>()
  for flow in flows {
    sides: List<(Prefix, u64, u64)> = [
      (flow.source, flow.bytes, 0),
      (flow.destination, 0, flow.bytes),
    ]
    for (at, sent, received) in sides {
      if flow.hour < @first or flow.hour > @last or not is_inside(at, @block) { continue }
      if @left_out.any(other => is_inside(at, other)) { continue }
      length = min(@length, network(at).prefix_length)
      group = Net.new(network(at).first, length) else panic("the length is in range")
      ends.push(End { group, hour: flow.hour, sent, received })
    }
  }

  ends
}

fn traffic_of(ends: [End]) -> Total {
  Total { sent: ends.sum(end => end.sent), received: ends.sum(end => end.received) }
}

fn Question.size_of(self, ends: [End]) -> i128 {
  ends.sum(end => match @measure {
    :sent => end.sent
    :received => end.received
    :total => end.sent + end.received
  })
}

fn Question.plain_ranking(self, flows: [Flow]) -> Ranking {
  ends = @ends_of(flows)
  var groups = ends.group_by(end => "{end.group}").values()
  groups.sort_with((a, b) => a[0].group.is_before(b[0].group))
  groups.sort_by(own => -@size_of(own))
  listed = groups.first_items(@places).map(own => {
    by_hour = own.map(end => (-@size_of(own.filter(other => other.hour == end.hour)), end.hour))
    (negated, peak) = by_hour.min() else panic("a group has a flow")
    Group {
      prefix: block("{own[0].group}"),
      traffic: traffic_of(own),
      bytes: @size_of(own),
      peak,
      peak_bytes: -negated,
    }
  })

  rest = groups[listed.size..]
  Ranking {
    listed,
    rest: Tally { groups: rest.size, traffic: traffic_of(rest.flat_map(own => own)) },
    all: Tally { groups: groups.size, traffic: traffic_of(ends) },
  }
}

type FewBlocks = List<OneOfSeven> where it.size <= 2

test "a ranking is what the plain version gives, however its pages and cursors fall" (
  drawn: List<DrawnFlow>,
  places: Few,
  measure: Measure,
  ends: (OneOfSeven, OneOfSeven),
  left_out: FewBlocks,
  page_size: Few,
  max_cursors: Few,
) {
  set_time_limit(120s)
  flows = drawn.map(each => each.flow())
  some_hours = (hours[min(ends.0, ends.1)], hours[max(ends.0, ends.1)])
  (books, journal) = store.open("data", lengths)
  with wal.Wal = take journal, Store = take books {
    count(0, flows)
    for text in blocks {
      (shortest, longest) =
        (Int(network(block(text)).prefix_length), if text.has(':') { 48 } else { 24 })
      for length in [shortest, max(shortest, longest - 1), longest] {
        for (first, last) in [some_hours, (hours[0], hours[6])] {
          question = Question {
            places,
            measure,
            first,
            last,
            block: block(text),
            length: Length(length),
            left_out: left_out.map(number => block(blocks[number])),
          }

          expected = question.plain_ranking(flows)
          expect question.rank() == expected
          expect question.rank(Sizes { page_size, max_cursors }) == expected
        }
      }
    }
  }
}

// ## While reports arrive

type ManyFlows = List<DrawnFlow> where it.size <= 40

test "a ranking has all that came before it, and nothing twice, while reports are counted" (
  earlier: ManyFlows,
  later: ManyFlows,
  places: Few,
  page_size: Few,
  max_cursors: Few,
) {
  set_time_limit(120s)
  sim.set_max_delay(0ms)

  // Each flow has a bit of its own, so a sum shows just which flows are in it.
  var flows = (earlier.first_items(30) + later.first_items(30)).map(each => each.flow())
  for i, edit flow in flows { flow.bytes = u64(1) << i }

  before = flows.first_items(min(earlier.size, 30))
  question = Question {
    places,
    measure: :sent,
    first: hours[0],
    last: hours[6],
    block: block("0.0.0.0/0"),
    length: 23,
    left_out: [],
  }

  (books, journal) = store.open("data", lengths)
  with wal.Wal = take journal, Store = take books {
    count(0, before)
    (found, _) = tasks.all(
      () => question.rank(Sizes { page_size, max_cursors }),
      () => {
        for i in before.size..flows.size {
          _ = tasks.sleep(0s)
          count(1 + i, flows[i..i + 1])
        }
      },
    )

    sent = u64(found.all.traffic.sent)
    expect before.all(flow => "{flow.source}".has(':') or (sent & flow.bytes) != 0)

    // What was sent is ranked just as if only the flows that it saw had come.
    expected = question.plain_ranking(flows.filter(flow => (sent & flow.bytes) != 0))
    expect senders(found) == senders(expected)
    expect found.rest.traffic.sent == expected.rest.traffic.sent
    expect found.listed.size + found.rest.groups == found.all.groups
    expect found.listed.sum(group => group.traffic.sent) + found.rest.traffic.sent == sent
    expect found.listed.sum(group => group.traffic.received) + found.rest.traffic.received
      == found.all.traffic.received
  }
}

fn senders(found: Ranking) -> List<(Prefix, i128, Hour, i128)> {
  found.listed
    .filter(group => group.traffic.sent > 0)
    .map(group => (group.prefix, group.traffic.sent, group.peak, group.peak_bytes))
}

// ## While hours are dropped

type Pages = Size where it <= 200

test "a ranking that a drop overtakes has all of the dropped hours or none of them" (
  drawn: ManyFlows,
  first_kept: OneOfSeven,
  pages_before_drop: Pages,
) {
  set_time_limit(120s)
  sim.set_max_delay(0ms)

  // There are enough groups that the ranking has to let other tasks run.
  flows = drawn.map(each => each.flow()) + List.filled_by(2 * steps_per_turn, i => {
    own = block("11.0.{i}.0/24")
    Flow { source: own, destination: own, bytes: 1, hour: hours[i % 7] }
  })

  question = Question {
    places: 3,
    measure: :total,
    first: hours[1],
    last: hours[6],
    block: block("0.0.0.0/0"),
    length: 24,
    left_out: [],
  }

  (books, journal) = store.open("data", lengths)
  with wal.Wal = take journal, Store = take books {
    count(0, flows)
    (found, _) = tasks.all(
      () => question.rank(),
      () => {
        while Store.block_rows_from.calls.size < pages_before_drop { _ = tasks.sleep(0s) }
        _ = Store.journal_and_drop_before(hours[first_kept])
      },
    )

    expect found == question.plain_ranking(flows.filter(flow => flow.hour >= hours[first_kept]))
      or found == question.plain_ranking(flows)
  }
}

test "a drop that removes no total doesn't make a ranking start again" {
  sim.set_max_delay(0ms)
  flows = List.filled_by(2 * steps_per_turn, i => {
    own = block("11.0.{i}.0/24")
    Flow { source: own, destination: own, bytes: 1, hour: 9 }
  })

  question = Question {
    places: 3,
    measure: :total,
    first: 0,
    last: 9,
    block: block("0.0.0.0/0"),
    length: 24,
    left_out: [],
  }

  (books, journal) = store.open("data", lengths)
  with wal.Wal = take journal, Store = take books {
    count(0, flows)
    reader = Reader { question, lane: :open }
    alone = reader.rank(1)
    pages = Store.block_rows_from.calls.size
    _ = tasks.all(
      () => { expect reader.rank(1) == alone },
      () => {
        while Store.block_rows_from.calls.size == pages { _ = tasks.sleep(0s) }
        expect Store.journal_and_drop_before(9) == 0
        expect Store.block_rows_from.calls.size < 2 * pages  // The ranking isn't over.
      },
    )

    expect Store.block_rows_from.calls.size == 2 * pages
  }
}
