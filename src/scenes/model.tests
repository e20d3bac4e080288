// Compares the collector with a plain list of reports. The proofs stop at the store, and this
// covers the rest: the journal, the paging and the printing.
import server/scenarios { checkpoint }
import ../router { counted, flow_in, repeated, report }
import ./steps { Ending, ask, forgot, post, restart_after, send, set_clock, with_collector }

with scenarios

// Neighbors that sort next to each other, and an IPv6 prefix with the same bits as an IPv4 one.
table Host | address: Str   | prefix: Str   | block: Str {
  first    | "10.0.0.255"   | "10.0.0.0/24" | "10.0.0.0/23"
  second   | "10.0.1.0"     | "10.0.1.0/24" | "10.0.0.0/23"
  third    | "10.0.2.7"     | "10.0.2.0/24" | "10.0.2.0/23"
  fourth   | "a00:0:0:1::1" | "a00::/48"    | "a00::/23"
}

table DrawnHour | text: Str {
  earliest      | "1970-01-01T00"
  last_night    | "2027-01-06T23"
  today         | "2027-01-07T09"
  latest        | "2106-02-07T06"
}

type DrawnExporter = u16 where it < 2
type DrawnSequence = u64 where it < 8
data DrawnFlow { source: Host, destination: Host, at: DrawnHour, bytes: u64 }
type DrawnFlows = List<DrawnFlow> where it.size <= 3
data DrawnReport { exporter: DrawnExporter, sequence: DrawnSequence, flows: DrawnFlows }
type DrawnBatch = List<DrawnReport> where it.size <= 5
data Step { batch: DrawnBatch, forget_before: DrawnHour?, ending: Ending? }
type Steps = List<Step> where it.size <= 5

fn DrawnReport.datagram(self) -> List<u8> {
  report(@exporter, @sequence, @flows.map(drawn => {
    flow_in(drawn.at.text, drawn.source.address, drawn.destination.address, drawn.bytes)
  }))
}

// `cutoffs` has the hour that each FORGET named, if it gave END.
type Model { accepted: List<DrawnReport> = [], cutoffs: List<DrawnHour> = [] }

fn Model.is_dropped(self, at: DrawnHour) -> Bool { @cutoffs.any(cutoff => at.text < cutoff.text) }

fn Model.flows_shown_in(self, at: DrawnHour) -> List<DrawnFlow> {
  if @is_dropped(at) { return [] }
  @accepted.flat_map(each => each.flows).filter(drawn => drawn.at == at)
}

fn Model.numbers(self, exporter: u16) -> List<u64> {
  @accepted.filter(each => each.exporter == exporter).map(each => u64(each.sequence)).sorted()
}

fn Model.gaps(self, exporter: u16) -> List<(u64, u64)> {
  numbers = @numbers(exporter)
  var gaps = List<(u64, u64)>()
  for i in 1..numbers.size {
    if numbers[i - 1] + 1 < numbers[i] { gaps.push((numbers[i - 1] + 1, numbers[i] - 1)) }
  }

  gaps
}

fn Model.total_line(self, label: Str, at: DrawnHour, is_wanted: fn(Host) -> Bool) -> Text? {
  flows = @flows_shown_in(at)
  sent = flows.filter(drawn => is_wanted(drawn.source)).map(drawn => i128(drawn.bytes))
  received = flows.filter(drawn => is_wanted(drawn.destination)).map(drawn => i128(drawn.bytes))
  if sent.is_empty() and received.is_empty() { return none }
  "{label} sent={sent.sum()} received={received.sum()}"
}

fn Model.expect_same_answers(self) {
  for at in DrawnHour.all {
    lines = Host.all.filter_map(host => @total_line(host.prefix, at, other => other == host))
    expect ask("HOUR {at.text}") == lines + ["END"]
  }

  for block in ["10.0.0.0/23", "10.0.2.0/23", "a00::/23"] {
    lines = DrawnHour.all.filter_map(at => @total_line(at.text, at, host => host.block == block))
    expect ask("PREFIX {block}") == lines + ["END"]
  }

  var summaries = List<Text>()
  for exporter in u16(0)..2 {
    (numbers, gaps) = (@numbers(exporter), @gaps(exporter))
    if numbers.is_empty() {
      expect ask("GAPS {exporter}") == ["ERR no report has been counted from that exporter"]
      continue
    }

    expect ask("GAPS {exporter}") == gaps.map(gap => "first={gap.0} last={gap.1}") + ["END"]
    (first, last) = (numbers[0], numbers[numbers.size - 1])
    missing = Int(last - first) + 1 - numbers.size
    summaries.push("{exporter} first={first} last={last} gaps={gaps.size} missing={missing}")
  }

  expect ask("EXPORTERS") == summaries + ["END"]
}

// Sends each report from a router of its own, a millisecond apart, so that they share a batch.
fn Model.send_batch(edit self, batch: [DrawnReport]) {
  (before, since) = (copy self, checkpoint())
  for i, drawn in batch { post(drawn.datagram(), router: "router-{i}") }

  var left_out = List<Text>()
  for i, drawn in batch {
    is_repeat = @numbers(drawn.exporter).has(drawn.sequence)
    if not is_repeat { @accepted.push(drawn) }
    late = drawn.flows.count(each => @is_dropped(each.at))
    if not is_repeat and late > 0 {
      left_out.push("warn: flows in dropped hours left out exporter={drawn.exporter} flows={late}")
    }

    expect send([], router: "router-{i}")
      == if is_repeat {
        repeated(drawn.exporter, drawn.sequence)
      } else {
        counted(drawn.exporter, drawn.sequence)
      }
  }

  // What's left of an older gap isn't logged again.
  var lines = List<Text>()
  for exporter in u16(0)..2 {
    for (first, last) in @gaps(exporter) {
      if before.gaps(exporter).any(gap => gap.0 <= first <= gap.1) { continue }
      lines.push("warn: gap exporter={exporter} first={first} last={last}")
    }
  }

  expect since.log_lines().filter(line => line.starts_with("warn: gap")) == lines
  expect since.log_lines().filter(line => line.contains("left out")) == left_out
}

fn Model.forget_before(edit self, first_kept: DrawnHour) {
  hours =
    DrawnHour.all.count(at => at.text < first_kept.text and not @flows_shown_in(at).is_empty())
  reply = ask("FORGET BEFORE {first_kept.text}")
  if first_kept is :latest {
    expect reply == ["ERR the hour is later than the collector's clock"]
    return
  }

  expect reply == forgot(hours)
  @cutoffs.push(first_kept)
}

test "every reply and logged gap is what a plain list of the reports gives" (steps: Steps) {
  set_time_limit(120s)
  with_collector(() => {
    set_clock("2027-01-07T09:00:00Z")
    var model = Model {}
    for step in steps {
      model.send_batch(step.batch)
      if step.forget_before is some(first_kept) { model.forget_before(first_kept) }
      if step.ending is some(ending) { restart_after(ending) }
      model.expect_same_answers()
    }
  })
}
