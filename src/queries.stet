// An operator's connection. README.md lists the commands.
import net
import tasks
import server/listener { Connection }
import ./hour { Hour }
import ./ledger { Total }
import ./prefix { Lengths, Prefix }
import ./sequences { Sequence, Summary }
import ./store { Store }
import ./wire { Exporter }

const max_line_size = 256

// A long reply is read and sent a page at a time, so that it doesn't hold up the routers. Each page
// may have to wait for a sync.
const page_size = 512

pub const options = listener.Options { files_per_connection: 0, memory_per_connection: 256 << 10 }

type Query = hour(Hour) | prefix(Prefix) | exporters | gaps(Exporter)

// None of these repeats what the operator typed, which might be an address.
table Refusal      | message: Str {
  unknown_command  | "no such command"
  bad_hour         | "an hour looks like 2027-01-07T09"
  bad_prefix       | "a prefix looks like 10.1.0.0/16, with no bits set past its length"
  too_narrow       | "totals aren't kept for so long a prefix"
  unknown_exporter | "no report has been counted from that exporter"
  disk_failing     | "the disk is failing, so try again later"
}

fn parse_exporter(text: Str) -> Exporter? { Exporter.of(try text.to_u64()) }

fn parse_query(line: [u8], lengths: Lengths) -> Query fails Refusal {
  match (line.utf8() else fail :unknown_command).words().list() {
    ["HOUR", text] => :hour(hour.parse(text) else fail :bad_hour)
    ["PREFIX", text] => :prefix(prefix.parse_block(text, lengths) catch e {
      fail match e {
        :malformed => :bad_prefix
        :too_narrow => :too_narrow
      }
    })
    ["EXPORTERS"] => :exporters
    ["GAPS", text] => :gaps(parse_exporter(text) else fail :unknown_exporter)
    else => fail :unknown_command
  }
}

fn let_others_run() {
  if not tasks.yield_now() { fail listener.EndReason.aborted }
}

// Sends lines that were read from the store, once a crash can't take them back.
fn send_page(edit connection: Connection, lines: [Text]) {
  claim before Connection.send(_, _) { store.wait_until_saved returned true }

  if not store.wait_until_saved() { fail Refusal.disk_failing }
  connection.send(lines.map(line => "{line}\n").join(""))
  connection.flush()
  let_others_run()
}

// For a reply whose lines are read one at a time.
fn send_if_full(edit connection: Connection, edit lines: List<Text>) {
  if lines.size < page_size {
    let_others_run()
  } else {
    send_page(edit connection, replace(edit lines, []))
  }
}

fn describe(total: Total) -> Text { "sent={total.sent} received={total.received}" }

fn list_hour(edit connection: Connection, wanted: Hour) {
  var after: Prefix? = none
  loop {
    rows = Store.hour_rows_after(wanted, after, page_size)
    after = (rows.last() else return).slot.prefix
    send_page(edit connection, rows.map(row => "{row.slot.prefix} {describe(row.total)}"))
  }
}

fn list_prefix(edit connection: Connection, block: Prefix) {
  var after: Hour? = none, lines = List<Text>()
  while Store.block_total_after(block, after) is some((next, sum)) {
    after = next
    if sum is some(total) { lines.push("{hour.format(next)} {describe(total)}") }
    send_if_full(edit connection, edit lines)
  }

  send_page(edit connection, lines)
}

fn list_exporters(edit connection: Connection) {
  var after: Exporter? = none, lines = List<Text>()
  while Store.summary_after(after) is some((exporter, Summary { span, gaps, missing })) {
    after = exporter
    lines.push("{exporter} first={span.first} last={span.last} gaps={gaps} missing={missing}")
    send_if_full(edit connection, edit lines)
  }

  send_page(edit connection, lines)
}

fn list_gaps(edit connection: Connection, exporter: Exporter) {
  var after: Sequence = 0
  loop {
    gaps = Store.gaps_above(exporter, after, page_size) else fail Refusal.unknown_exporter

    // An empty page waits too, since it may be empty thanks to a report that isn't saved yet.
    send_page(edit connection, gaps.map(gap => "first={gap.first} last={gap.last}"))
    after = (gaps.last() else return).last
  }
}

fn send_end(edit connection: Connection) { connection.send("END\n") }

fn answer(edit connection: Connection, query: Query) {
  claim never uses Connection.send except [send_page, send_end]

  match query {
    :hour(wanted) => list_hour(edit connection, wanted)
    :prefix(block) => list_prefix(edit connection, block)
    :exporters => list_exporters(edit connection)
    :gaps(exporter) => list_gaps(edit connection, exporter)
  }

  send_end(edit connection)
}

pub fn handle_connection(edit connection: Connection, lengths: Lengths) {
  loop {
    connection.mark_idle()
    line = connection.read_line(max_line_size)
    answer(edit connection, parse_query(line, lengths)) catch Refusal(refusal) {
      connection.send("ERR {refusal.message}\n")

      // The client may be speaking some other protocol.
      if refusal is :unknown_command { return }
    }
  }
}

pub fn send_goodbye(socket: net.Conn, reason: listener.EndReason) {
  match reason {
    :full => _ = Net.write(socket, "ERR too many connections\n")
    :too_long => _ = Net.write(socket, "ERR the line is too long\n")
    :draining | :idle | :stopped(_) | :closed | :aborted => {}
  }
}
