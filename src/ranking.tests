import ./prefix { Lengths }

// These are in address order.
fn numbered(number: Int) -> Prefix {
  text = "10.{number / 256}.{number % 256}.0/24"
  prefix.parse_block(text, Lengths { v4: 24, v6: 48 }) catch _ { panic("not a block") }
}

// Small, so that there are many ties.
type Few = Int where 0 <= it <= 3
data Drawn { sent: Few, received: Few }

fn Drawn.traffic(self) -> Total { Total { sent: @sent, received: @received } }

fn Drawn.size_by(self, measure: Measure) -> Int {
  match measure {
    :sent => @sent
    :received => @received
    :total => @sent + @received
  }
}

fn sum_of(all: [Drawn]) -> Total {
  Total { sent: all.sum(drawn => drawn.sent), received: all.sum(drawn => drawn.received) }
}

test "a ranking is what sorting all the groups would give" (
  all: List<Drawn>,
  measure: Measure,
  extra_places: Few,
) {
  groups = List.filled_by(all.size, i => add_hour(none, numbered(i), 0, all[i].traffic(), measure))
  var contest = Contest.new(1 + extra_places)
  for group in groups { contest.enter(group) }

  order = List.filled_by(all.size, i => i).sorted_by(i => (-all[i].size_by(measure), i))
  listed = order.first_items(1 + extra_places)
  rest = order[listed.size..].map(i => all[i])
  expect contest.finish() == Ranking {
    listed: listed.map(i => groups[i]),
    rest: Tally { groups: rest.size, traffic: sum_of(rest) },
    all: Tally { groups: all.size, traffic: sum_of(all) },
  }
}

test "a group's peak is the earliest of its busiest hours" (
  first: Drawn,
  later: List<Drawn>,
  measure: Measure,
) {
  hours = [first] + later
  var group: Group? = none
  for i, drawn in hours {
    group = add_hour(group, numbered(0), 5 + i, drawn.traffic(), measure)
  }

  sizes = hours.map(drawn => drawn.size_by(measure))
  greatest = sizes.max() else panic("there's a first hour")
  peak = 5 + (sizes.find(greatest) else panic("it's one of them"))
  expect group == Group {
    prefix: numbered(0),
    traffic: sum_of(hours),
    bytes: sizes.sum(),
    peak,
    peak_bytes: greatest,
  }
}

expect share(0, 0) == 0 and share(2, 3) == 666 and share(7, 7) == 1_000
expect share(i128.max_value() - 1, i128.max_value()) == 999
