// Receives the routers' reports, and acknowledges each one once it's on disk.
import logging
import net
import queue
import tasks
import server/wal
import ./events { Events }
import ./prefix { Lengths }
import ./store { Counted, Store }
import ./wire { Report, ReportId, Verdict }

const max_datagram_size = 65_536  // More than UDP can carry.

// Reports are counted and saved in batches. That takes fewer syncs, and a record in the journal
// then mixes many flows. The sizes keep the socket from going unread for long.
const batch_time = 100ms
const max_batch_reports = 256
const max_batch_flows = 4_096

// If the disk falls further behind, acknowledgments are dropped, and routers send again.
const max_unsynced_batches = 256

type Batch { reports: List<Report> = [], senders: List<net.Peer> = [], flow_count: Size = 0 }
  claim @senders.size == @reports.size

data Ack { to: net.Peer, id: ReportId, verdict: Verdict }

fn Batch.is_full(self) -> Bool {
  @reports.size >= max_batch_reports or @flow_count >= max_batch_flows
}

// Waits for a datagram, and adds it if it's a report. Returns false if none came.
fn Batch.receive(edit self, socket: net.Socket, lengths: Lengths, edit events: Events) -> Bool {
  // A report is kept beside the router that sent it, and nothing else is kept of a datagram.
  claim Udp.receive.calls.size == 1
  claim if not result { identical(self, old self) }
  claim every Udp.receive(_, datagram, _) returned answer {
    if answer is :ok(_, sender) {
      result
        and if wire.parse_report(datagram, lengths) returns report {
          @reports == old @reports + [report]
            and @senders == old @senders + [sender]
            and @flow_count == old @flow_count + report.flows.size
        } else {
          identical(self, old self)
        }
    } else {
      not result
    }
  }

  // The log is told only why the parser refused it.
  claim never uses Log except [Events.rejected]
  claim never uses Stdout
  claim never uses files
  claim never uses wal.Wal
  claim before Events.rejected(_, problem) {
    any wire.parse_report(_, _) failed refusal { refusal == problem }
  }

  var datagram = List<u8>()
  :ok(_, sender) = Udp.receive(socket, edit datagram, max_datagram_size) else return false
  report = wire.parse_report(datagram, lengths) catch problem {
    events.rejected(problem)
    return true
  }

  @flow_count += report.flows.size
  @reports.push(report)
  @senders.push(sender)
  true
}

// Returns none if the task is canceled, or the socket fails, before anything arrives.
fn next_batch(socket: net.Socket, lengths: Lengths, edit events: Events) -> Batch? {
  var batch = Batch {}
  if not batch.receive(socket, lengths, edit events) { return none }
  tasks.limit_waits(batch_time, () => {
    while not batch.is_full() and batch.receive(socket, lengths, edit events) {}
  })

  batch
}

fn count(batch: Batch, edit events: Events) -> List<Ack> {
  // Each report's own verdict goes to the router that sent it.
  claim Store.count.calls.size == 1
  claim before Store.count(reports) { reports == batch.reports }
  claim if Store.count failed _ { result.is_empty() }
  claim every Store.count(_) returned counted { result.map(ack => ack.verdict) == counted.verdicts }

  claim every i, ack in result {
    batch.senders.get(i) == ack.to and batch.reports.get(i)?.id == ack.id
  }

  Counted { verdicts, new_gaps, first_kept } = Store.count(batch.reports) catch cause {
    events.not_counted(batch.reports.size, cause)
    return []
  }

  for gap in new_gaps { events.gap_opened(gap) }

  for i, report in batch.reports {
    late = report.flows.count(flow => flow.hour < first_kept)
    if verdicts[i] is :counted and late > 0 { events.left_out(report.id.exporter, late) }
  }

  List.filled_by(verdicts.size, i => Ack {
    to: batch.senders[i],
    id: batch.reports[i].id,
    verdict: verdicts[i],
  })
}

fn acknowledge(socket: net.Socket, acks: [Ack]) {
  claim before Udp.reply(_, _, _) {
    store.wait_until_saved returned true and wal.wait_synced returned true
  }

  // Once it's on disk, each acknowledgment is sent once, to its own router.
  claim before Udp.reply(_, to, bytes) {
    acks.get(Udp.reply.calls.size) is some(ack)
      and to == ack.to
      and bytes == wire.ack(ack.id, ack.verdict)
  }

  claim store.wait_until_saved.calls.size == 1
  claim if store.wait_until_saved returned true { Udp.reply.calls.size == acks.size }

  if not store.wait_until_saved() { return }
  for ack in acks { _ = Udp.reply(socket, ack.to, wire.ack(ack.id, ack.verdict)) }
}

fn count_batches(socket: net.Socket, lengths: Lengths, on_counted: fn(take List<Ack>)) {
  var events = Events.new()
  while next_batch(socket, lengths, edit events) is some(batch) {
    // A shutdown still counts the reports that are in hand.
    on_counted(as_cleanup(() => count(batch, edit events)))
    _ = tasks.yield_now()
  }
}

// Runs until it's canceled. One task counts batches, and another waits for the disk.
pub fn run(socket: net.Socket, lengths: Lengths) {
  claim never uses Udp.reply except [acknowledge]

  queue.Queue.new<List<Ack>>(max_unsynced_batches).with_handle(
    unsynced => tasks.cancel_when(
      () => count_batches(socket, lengths, acks => { _ = queue.try_put(unsynced, acks) }),
      () => {
        // All the batches in the queue share one wait. A wait for each would take a sync for each,
        // since there's always a newer record while reports keep coming.
        while queue.pop_many(unsynced, max_unsynced_batches) is :ok(batches) {
          acknowledge(socket, batches.flat_map(acks => acks))
        }
      },
    )
  )

  if not tasks.is_canceled() {
    logging.error("the socket for reports has failed")
    tasks.quit(1)
  }
}
