// These tests run the real main on a simulated network, disk and clock.
import server/scenarios { checkpoint, kill, send_sigterm, set_disk_fault, start, wait }
import ./router { counted, flow, flow_in, repeated, report }
import ./scenes/samples { expect_hours_from_eleven, one_gap, spread, three_flows }
import ./scenes/steps {
  Ending, arguments, ask, files_on_disk, forgot, journal_records, post, restart_after, send,
  set_clock, with_collector,
}

with scenarios

test "a data folder keeps the prefix lengths that it began with" {
  with_collector(() => {
    expect send(report(7, 1)) == counted(7, 1)
    send_sigterm()
    option = each("--v4-prefix 16", "--v6-prefix 64")
    result = scenarios.run_command("{arguments} {option}")
    expect result.exit_code == 2 and result.stderr.contains("--v4-prefix 24 --v6-prefix 48")
  })
}

test "addresses are cut to the lengths that the operator chose, before and after a restart" {
  (options, v4_prefix, v6_prefix) = each(
    ("--v4-prefix 9 --v6-prefix 20", "10.128.0.0/9", "2400:f000::/20"),
    ("--v4-prefix 30 --v6-prefix 68", "10.255.255.252/30", "2400:ffff:ffff:ffff:f000::/68"),
  )
  scenarios.run(main, settings: "{arguments} {options}".words().list(), () => {
    flows = [flow("10.255.255.255", "2400:ffff:ffff:ffff:ffff::1", 5)]
    _ = send(report(7, 1, flows))
    restart_after(each(Ending.all))
    _ = send(report(7, 2, flows))
    expect ask("HOUR 2027-01-07T09")
      == ["{v4_prefix} sent=10 received=0", "{v6_prefix} sent=0 received=10", "END"]
    expect ask("PREFIX {v6_prefix}") == ["2027-01-07T09 sent=0 received=10", "END"]
  })
}

test "a journal with a record that can't be read is refused as damaged" {
  scenarios.run(main, autostart: false, () => {
    scenarios.main_host().run_function(() => {
      var journal = wal.open_blocking("data", "totals", _ => true)
      journal.append("not a record")
      wal.ended(journal)
    })

    expect scenarios.run_command(arguments).exit_code == 4
  })
}

test "a length that would keep a whole address is refused" {
  scenarios.run(main, autostart: false, () => {
    option = each("--v4-prefix 32", "--v6-prefix 128")
    expect scenarios.run_command("{arguments} {option}").exit_code == 2
  })
}

// ## Checkpoints

test "totals and gaps that take several pages all come back from a checkpoint" {
  set_time_limit(120s)
  with_collector(() => {
    for i in 0..5 { _ = send(report(1, u64(i), spread(1_000 * i, 1_000, 9))) }

    for i in 0..600 { post(report(2, u64(2 * i))) }

    restart_after(:stop)
    expect ask("HOUR 2027-01-07T09")
      == List.filled_by(5_000, i => "10.{i / 256}.{i % 256}.0/24 sent=9 received=9") + ["END"]
    expect ask("GAPS 2") == List.filled_by(599, i => "first={2 * i + 1} last={2 * i + 1}") + ["END"]
  })
}

fn is_on_disk(record: [u8]) -> Bool {
  ["data/totals.0", "data/totals.1"].any(
    path => scenarios.read_file_bytes(path) is some(contents) and contents.contains(record)
  )
}

test "a batch's record is erased by a shutdown, or in about an hour" {
  with_collector(() => {
    // The journal escapes a byte of 10, so a 10.x prefix wouldn't be found as it is.
    for i in 0..3 {
      _ = send(report(7, u64(i), [flow("192.0.2.1", "198.51.100.1", 7)]))
    }

    records = journal_records()
    expect records.size == 3 and records.all(record => is_on_disk(record))
    if each(true, false) { send_sigterm() } else { wait(65m) }
    expect not records.any(record => is_on_disk(record))
  })
}

test "a batch's record is erased after a crash, even if no other report comes" {
  with_collector(() => {
    _ = send(report(7, 1, [flow("192.0.2.1", "198.51.100.1", 7)]))
    record = journal_records()[0]
    restart_after(each(Ending.crash, :power_cut))
    wait(65m, jumps: 10)
    expect not is_on_disk(record)
  })
}

fn bytes_on_disk() -> Int { files_on_disk().values().sum(contents => contents.size) }

test "the disk space of dropped hours comes back at a shutdown, or in about an hour" {
  set_time_limit(120s)
  with_collector(() => {
    set_clock("2027-01-07T10:00:00Z")
    _ = send(report(7, 1, spread(0, 1_400, 1)))
    restart_after(:stop)  // So that the drop is all that this run writes.
    wait(5s)
    before = bytes_on_disk()
    expect ask("FORGET BEFORE 2027-01-07T10") == forgot(1)
    ending: Ending? = each(none, some(Ending.stop), some(Ending.crash))
    if ending is :stop {
      send_sigterm()
    } else {
      if ending is :crash { restart_after(:crash) }
      wait(65m, jumps: 10)
    }

    expect bytes_on_disk() < before / 10
  })
}

test "the disk space comes back in about an hour even if a checkpoint had just copied those hours" {
  set_time_limit(120s)
  with_collector(() => {
    set_clock("2027-01-07T10:00:00Z")
    _ = send(report(7, 1, spread(0, 1_400, 1)))
    send_sigterm()
    before = bytes_on_disk()

    // The checkpoint that follows a start is held up by its syncs.
    set_disk_fault(:slow(1s))
    start([])
    wait(each(100ms, 1.5s))
    expect ask("FORGET BEFORE 2027-01-07T10", patience: 20s) == forgot(1)
    set_disk_fault(:ok)
    wait(10s)
    expect bytes_on_disk() > before / 2  // So that checkpoint did have them.
    wait(65m, jumps: 10)
    expect bytes_on_disk() < before / 10
  })
}

test "a run of crashes can't make the journal grow, since a long one is shortened before it's ready" {
  set_time_limit(120s)
  with_collector(() => {
    _ = send(report(7, 1, spread(0, 1_400, 1)))
    record = journal_records()[0]
    kill()
    scenarios.main_host().run_function(() => {
      var journal = wal.open_blocking("data", "totals", _ => true)
      for _ in 0..=(5 << 20) / record.size { journal.append(record) }
      wal.ended(journal)
    })

    // The slow disk leaves no time for a checkpoint that's made in the background.
    set_disk_fault(:slow(500ms))
    start([])
    kill()
    set_disk_fault(:ok)
    expect journal_records().size == 2  // The runs, and the totals.
  })
}

data Episode { has_report: Bool, ending: Ending?, is_disk_full: Bool }
type Episodes = List<Episode> where it.size <= 3
type LaterEndings = List<Ending> where it.size <= 2

test "whatever came before, an hour with a working disk leaves no batch's record on it" (
  episodes: Episodes,
  later: LaterEndings,
) {
  set_time_limit(120s)
  with_collector(() => {
    var records = List<List<u8>>()
    for i, episode in episodes {
      if episode.has_report {
        datagram = report(7, u64(i), [flow("192.0.2.1", "198.51.100.1", 7)])
        expect send(datagram) == counted(7, u64(i))
        records.push(journal_records().last() else panic("the report was saved"))
      }

      if episode.is_disk_full { set_disk_fault(:full, optional: true) }
      if episode.ending is some(ending) { restart_after(ending) }
      wait(1s)
      set_disk_fault(:ok)
      wait(5s)
    }

    for ending in later {
      wait(65m / (later.size + 1), jumps: 4)
      restart_after(ending)
    }

    wait(65m / (later.size + 1), jumps: 4)
    expect not records.any(record => is_on_disk(record))
  })
}

test "whatever fails during a checkpoint, nothing is lost or counted again" {
  with_collector(() => {
    datagram = report(7, 1, spread(0, 1, 5))
    expect send(datagram) == counted(7, 1)
    simulate(() => restart_after(:stop))
    wait(5s)
    restart_after(:power_cut)
    expect send(datagram) == repeated(7, 1)
    expect ask("HOUR 2027-01-07T09") == ["10.0.0.0/24 sent=5 received=5", "END"]
  })
}

// ## Against a plain list of reports
// The proofs stop at the store. This covers the rest: the journal, the paging and the printing.

// Neighbors that sort next to each other, and an IPv6 prefix with the same bits as an IPv4 one.
table Host | address: Str   | prefix: Str   | block: Str {
  first    | "10.0.0.255"   | "10.0.0.0/24" | "10.0.0.0/23"
  second   | "10.0.1.0"     | "10.0.1.0/24" | "10.0.0.0/23"
  third    | "10.0.2.7"     | "10.0.2.0/24" | "10.0.2.0/23"
  fourth   | "a00:0:0:1::1" | "a00::/48"    | "a00::/23"
}

table DrawnHour | text: Str {
  earliest      | "1970-01-01T00"
  last_night    | "2027-01-06T23"
  today         | "2027-01-07T09"
  latest        | "2106-02-07T06"
}

type DrawnExporter = u16 where it < 2
type DrawnSequence = u64 where it < 8
data DrawnFlow { source: Host, destination: Host, at: DrawnHour, bytes: u64 }
type DrawnFlows = List<DrawnFlow> where it.size <= 3
data DrawnReport { exporter: DrawnExporter, sequence: DrawnSequence, flows: DrawnFlows }
type DrawnBatch = List<DrawnReport> where it.size <= 5
data Step { batch: DrawnBatch, forget_before: DrawnHour?, ending: Ending? }
type Steps = List<Step> where it.size <= 5

fn DrawnReport.datagram(self) -> List<u8> {
  report(@exporter, @sequence, @flows.map(drawn => {
    flow_in(drawn.at.text, drawn.source.address, drawn.destination.address, drawn.bytes)
  }))
}

// `cutoffs` has the hour that each FORGET named, if it gave END.
type Model { accepted: List<DrawnReport> = [], cutoffs: List<DrawnHour> = [] }

fn Model.is_dropped(self, at: DrawnHour) -> Bool { @cutoffs.any(cutoff => at.text < cutoff.text) }

fn Model.flows_shown_in(self, at: DrawnHour) -> List<DrawnFlow> {
  if @is_dropped(at) { return [] }
  @accepted.flat_map(each => each.flows).filter(drawn => drawn.at == at)
}

fn Model.numbers(self, exporter: u16) -> List<u64> {
  @accepted.filter(each => each.exporter == exporter).map(each => u64(each.sequence)).sorted()
}

fn Model.gaps(self, exporter: u16) -> List<(u64, u64)> {
  numbers = @numbers(exporter)
  var gaps = List<(u64, u64)>()
  for i in 1..numbers.size {
    if numbers[i - 1] + 1 < numbers[i] { gaps.push((numbers[i - 1] + 1, numbers[i] - 1)) }
  }

  gaps
}

fn Model.total_line(self, label: Str, at: DrawnHour, is_wanted: fn(Host) -> Bool) -> Text? {
  flows = @flows_shown_in(at)
  sent = flows.filter(drawn => is_wanted(drawn.source)).map(drawn => i128(drawn.bytes))
  received = flows.filter(drawn => is_wanted(drawn.destination)).map(drawn => i128(drawn.bytes))
  if sent.is_empty() and received.is_empty() { return none }
  "{label} sent={sent.sum()} received={received.sum()}"
}

fn Model.expect_same_answers(self) {
  for at in DrawnHour.all {
    lines = Host.all.filter_map(host => @total_line(host.prefix, at, other => other == host))
    expect ask("HOUR {at.text}") == lines + ["END"]
  }

  for block in ["10.0.0.0/23", "10.0.2.0/23", "a00::/23"] {
    lines = DrawnHour.all.filter_map(at => @total_line(at.text, at, host => host.block == block))
    expect ask("PREFIX {block}") == lines + ["END"]
  }

  var summaries = List<Text>()
  for exporter in u16(0)..2 {
    (numbers, gaps) = (@numbers(exporter), @gaps(exporter))
    if numbers.is_empty() {
      expect ask("GAPS {exporter}") == ["ERR no report has been counted from that exporter"]
      continue
    }

    expect ask("GAPS {exporter}") == gaps.map(gap => "first={gap.0} last={gap.1}") + ["END"]
    (first, last) = (numbers[0], numbers[numbers.size - 1])
    missing = Int(last - first) + 1 - numbers.size
    summaries.push("{exporter} first={first} last={last} gaps={gaps.size} missing={missing}")
  }

  expect ask("EXPORTERS") == summaries + ["END"]
}

// Sends each report from a router of its own, a millisecond apart, so that they share a batch.
fn Model.send_batch(edit self, batch: [DrawnReport]) {
  (before, since) = (copy self, checkpoint())
  for i, drawn in batch { post(drawn.datagram(), router: "router-{i}") }

  var left_out = List<Text>()
  for i, drawn in batch {
    is_repeat = @numbers(drawn.exporter).has(drawn.sequence)
    if not is_repeat { @accepted.push(drawn) }
    late = drawn.flows.count(each => @is_dropped(each.at))
    if not is_repeat and late > 0 {
      left_out.push("warn: flows in dropped hours left out exporter={drawn.exporter} flows={late}")
    }

    expect send([], router: "router-{i}")
      == if is_repeat {
        repeated(drawn.exporter, drawn.sequence)
      } else {
        counted(drawn.exporter, drawn.sequence)
      }
  }

  // What's left of an older gap isn't logged again.
  var lines = List<Text>()
  for exporter in u16(0)..2 {
    for (first, last) in @gaps(exporter) {
      if before.gaps(exporter).any(gap => gap.0 <= first <= gap.1) { continue }
      lines.push("warn: gap exporter={exporter} first={first} last={last}")
    }
  }

  expect since.log_lines().filter(line => line.starts_with("warn: gap")) == lines
  expect since.log_lines().filter(line => line.contains("left out")) == left_out
}

fn Model.forget_before(edit self, first_kept: DrawnHour) {
  hours =
    DrawnHour.all.count(at => at.text < first_kept.text and not @flows_shown_in(at).is_empty())
  reply = ask("FORGET BEFORE {first_kept.text}")
  if first_kept is :latest {
    expect reply == ["ERR the hour is later than the collector's clock"]
    return
  }

  expect reply == forgot(hours)
  @cutoffs.push(first_kept)
}

test "every reply and logged gap is what a plain list of the reports gives" (steps: Steps) {
  set_time_limit(120s)
  with_collector(() => {
    set_clock("2027-01-07T09:00:00Z")
    var model = Model {}
    for step in steps {
      model.send_batch(step.batch)
      if step.forget_before is some(first_kept) { model.forget_before(first_kept) }
      if step.ending is some(ending) { restart_after(ending) }
      model.expect_same_answers()
    }
  })
}

// ## Four flows

// The build of 2027-01-07 left these journals. It had the four flows, and then got
// FORGET BEFORE 2020-03-01T11.
const stopped_0: [u8] = embed "scenes/folders/stopped.0"
const stopped_1: [u8] = embed "scenes/folders/stopped.1"
const killed_0: [u8] = embed "scenes/folders/killed.0"
const killed_1: [u8] = embed "scenes/folders/killed.1"

test "an earlier build's folder opens with its totals, its sequence numbers and its drop" {
  (first, second) = if each(true, false) { (stopped_0, stopped_1) } else { (killed_0, killed_1) }
  files: List<(Str, [u8])> = [("data/totals.0", first), ("data/totals.1", second)]
  scenarios.run(main, settings: arguments.words().list(), files: files, () => {
    expect ask("EXPORTERS") == one_gap
    expect_hours_from_eleven()
    expect send(three_flows()) == repeated(7, 1)
    late = report(7, 2, [
      flow("10.1.2.6", "10.1.17.1", 25, at: "2020-03-01T10:59:59Z"),
      flow("10.1.2.6", "10.1.17.1", 5, at: "2020-03-01T11:00:00Z"),
    ])
    expect send(late) == counted(7, 2)
    expect ask("PREFIX 10.1.2.0/24") == ["2020-03-01T11 sent=5 received=0", "END"]
  })
}
