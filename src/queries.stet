// Answers the commands on an operator's connection.
import net
import tasks
import server/listener { Connection }
import ./commands { Command }
import ./hour { Hour }
import ./ledger { Total }
import ./prefix { Lengths, Prefix }
import ./ranking { Group, Measure, Ranking, Tally }
import ./refusal { Refusal }
import ./sequences { Sequence, Summary }
import ./store { Store }
import ./top { Question }
import ./wire { Exporter }
import ./workers

const max_line_size = 256

// A long reply is read and sent a page at a time, so that it doesn't hold up the routers. Each page
// may have to wait for a sync.
const page_size = 512

// A ranking's lines are long, and it may have taken much of the memory that was left.
const ranking_page_size = 64

pub const options = listener.Options { files_per_connection: 0, memory_per_connection: 256 << 10 }

fn let_others_run() {
  if not tasks.yield_now() { fail listener.EndReason.aborted }
}

// Sends lines that were read from the store, once a crash can't take them back.
fn send_page(edit connection: Connection, lines: [Text]) {
  claim before Connection.send(_, _) { store.wait_until_saved returned true }

  if not store.wait_until_saved() { fail Refusal.disk_failing }
  connection.send(lines.map(line => "{line}\n").join(""))
  connection.flush()
  let_others_run()
}

// For a reply whose lines are read one at a time. Returns whether it sent them.
fn send_if_full(edit connection: Connection, edit lines: List<Text>) -> Bool {
  if lines.size < page_size {
    let_others_run()
    return false
  }

  send_page(edit connection, replace(edit lines, []))
  true
}

fn describe(total: Total) -> Text { "sent={total.sent} received={total.received}" }

// Such a refusal shows that hours are gone, so it has to wait for the disk as a page does.
fn refuse_as_dropped(refusal: Refusal) {
  fail if store.wait_until_saved() { refusal } else { Refusal.disk_failing }
}

fn list_hour(edit connection: Connection, wanted: Hour) {
  var after: Prefix? = none
  loop {
    rows = Store.hour_rows_after(wanted, after, page_size)

    // An empty page has to wait for the disk only if a drop may be why it's empty.
    if rows.is_empty() and not Store.cutoff().has_emptied(wanted) { return }
    send_page(edit connection, rows.map(row => "{row.slot.prefix} {describe(row.total)}"))
    if rows.size < page_size { return }

    // END would pass off part of the hour as all of it.
    if Store.cutoff().has_emptied(wanted) { refuse_as_dropped(:hour_overtaken) }
    after = rows[page_size - 1].slot.prefix
  }
}

fn list_prefix(edit connection: Connection, block: Prefix) {
  var after: Hour? = none, lines = List<Text>(), has_sent = false
  while Store.block_total_after(block, after) is some((next, sum)) {
    after = next
    if sum is some(total) { lines.push("{hour.format(next)} {describe(total)}") }
    if send_if_full(edit connection, edit lines) { has_sent = true }

    // A drop that has passed this hour leaves a hole after the lines so far, which it also dropped.
    if Hour.of(next + 1) is some(unread) and Store.cutoff().has_emptied(unread) {
      if has_sent { refuse_as_dropped(:prefix_overtaken) }
      lines.clear()
    }
  }

  send_page(edit connection, lines)
}

fn list_exporters(edit connection: Connection) {
  var after: Exporter? = none, lines = List<Text>()
  while Store.summary_after(after) is some((exporter, Summary { span, gaps, missing })) {
    after = exporter
    lines.push("{exporter} first={span.first} last={span.last} gaps={gaps} missing={missing}")
    _ = send_if_full(edit connection, edit lines)
  }

  send_page(edit connection, lines)
}

fn list_gaps(edit connection: Connection, exporter: Exporter) {
  var after: Sequence = 0
  loop {
    gaps = Store.gaps_above(exporter, after, page_size) else fail Refusal.gaps_unknown_exporter

    // An empty page waits too, since it may be empty thanks to a report that isn't saved yet.
    send_page(edit connection, gaps.map(gap => "first={gap.first} last={gap.last}"))
    after = (gaps.last() else return).last
  }
}

fn describe_group(group: Group, measure: Measure, all: Total) -> Text {
  tenths = ranking.share(group.bytes, measure.of(all))
  peak = "peak={hour.format(group.peak)} peak_bytes={group.peak_bytes}"
  "{group.prefix} {describe(group.traffic)} share={tenths / 10}.{tenths % 10}% {peak}"
}

fn describe_tally(tally: Tally) -> Text { "groups={tally.groups} {describe(tally.traffic)}" }

// All of a ranking has been read by now, so one wait covers it.
fn send_ranking(edit connection: Connection, found: Ranking, measure: Measure) {
  claim before Connection.send(_, _) { store.wait_until_saved returned true }

  if not store.wait_until_saved() { fail Refusal.disk_failing }
  for groups in found.listed.chunks(ranking_page_size) {
    connection.send(
      groups.map(group => "{describe_group(group, measure, found.all.traffic)}\n").join("")
    )
    connection.flush()
    let_others_run()
  }

  connection.send("rest {describe_tally(found.rest)}\nall {describe_tally(found.all)}\n")
}

fn list_top(edit connection: Connection, question: Question) {
  client = connection.socket
  workers.with_ranking(
    client,
    question,
    found => send_ranking(edit connection, found, question.measure),
  ) catch top.Canceled(_) {
    fail listener.EndReason.aborted
  }
}

fn forget(edit connection: Connection, first_kept: Hour) {
  // The hour that's under way, and any later one, is never dropped.
  claim before Store.journal_and_drop_before(end) {
    end == first_kept and any Clock.now() returned now { end * 3_600 <= now.seconds() }
  }

  // It returns, for END to be sent, only once the drop is on disk.
  claim if succeeds {
    Store.journal_and_drop_before returned _ and store.wait_until_saved returned true
  }

  claim before store.wait_until_saved() { Store.journal_and_drop_before returned _ }

  if hour.start(first_kept) > Clock.now() { fail Refusal.forget_future_hour }
  hours = Store.journal_and_drop_before(first_kept) catch _ { fail Refusal.disk_failing }
  send_page(edit connection, ["forgot hours={hours}"])
}

fn send_end(edit connection: Connection) { connection.send("END\n") }

fn answer(edit connection: Connection, command: Command) {
  claim never uses Connection.send except [send_page, send_ranking, send_end]
  claim before send_end(_) {
    if command is :forget(first_kept) { forget(_, first_kept) returned _ }
  }

  match command {
    :hour(wanted) => list_hour(edit connection, wanted)
    :prefix(block) => list_prefix(edit connection, block)
    :exporters => list_exporters(edit connection)
    :gaps(exporter) => list_gaps(edit connection, exporter)
    :top(question) => list_top(edit connection, question)
    :forget(first_kept) => forget(edit connection, first_kept)
  }

  send_end(edit connection)
}

fn read_line(edit connection: Connection) -> List<u8> {
  connection.read_line(max_line_size) catch :too_long {
    start = connection.buffered().first_items(max_line_size + 1)
    if not commands.survives_long_line(start) { fail listener.EndReason.too_long }
    connection.skip_line()
    fail Refusal.line_too_long
  }
}

pub fn handle_connection(edit connection: Connection, lengths: Lengths) {
  loop {
    connection.mark_idle()
    answer(
      edit connection,
      commands.parse(read_line(edit connection), lengths),
    ) catch Refusal(refusal) {
      connection.send(refusal.reply())

      // The client may be speaking some other protocol.
      if refusal is :unknown_command { return }
    }
  }
}

pub fn send_goodbye(socket: net.Conn, reason: listener.EndReason) {
  match reason {
    :full => _ = Net.write(socket, "ERR too many connections\n")
    :too_long => _ = Net.write(socket, Refusal.line_too_long.reply())
    :draining | :idle | :stopped(_) | :closed | :aborted => {}
  }
}
