// Collects routers' flow reports over UDP. README.md has the options and the protocols.
import cli
import logging
import net
import system
import tasks
import server/config
import server/listener
import server/mailbox
import server/wal
import ./intake
import ./prefix { Lengths, V4Length, V6Length }
import ./queries
import ./store { Store }
import ./workers

// A datagram is seen only by the function that hands it to the parser.
claim never uses Udp.receive except [intake.Batch.receive]

// Nothing is dropped unless an operator asks.
claim never uses Store.journal_and_drop_before except [queries.forget]

data Options is cli.Cli {
  listen: net.Address,       // where routers send their reports, over UDP
  query_port: net.Port,      // where operators connect, over TCP and on this machine only
  data: cli.File,            // the folder that holds the totals
  v4_prefix: V4Length = 24,  // how many bits of an IPv4 address to keep
  v6_prefix: V6Length = 48,  // how many bits of an IPv6 address to keep
}

// The journal's hourly checkpoint comes only if this run writes to it, so it could leave the last
// run's batches on disk for good.
fn erase_earlier_batches() {
  while not wal.checkpoint_now() and tasks.sleep(10m) is :woke {}
}

fn serve(options: Options, lengths: Lengths) {
  // After a crash the journal needs a checkpoint, or a run of crashes would make it grow and grow.
  has_checkpoint = wal.is_checkpoint_due() and wal.checkpoint_now()
  socket = net.listen_udp(options.listen.host, options.listen.port)
  has_listened = listener.serve(
    "127.0.0.1",
    options.query_port,
    queries.options,
    port => logging.info("ready", [("query_port", "{port}")]),
    connection => queries.handle_connection(edit connection, lengths),
    queries.send_goodbye,
    background: () => {
      _ = tasks.all(() => intake.run(socket, lengths), workers.run, () => {
        if not has_checkpoint { erase_earlier_batches() }
      })
    },
  )
  if not has_listened { fail config.exit_error(1, "can't listen for operators") }

  // A quiet batch's record can show which two prefixes talked, so leave just the totals behind.
  if not tasks.limit_waits(20s, wal.checkpoint_now) {
    logging.warn("stopped without a last checkpoint")
  }
}

// The exit code is 2 for a bad option, 3 if the data is in use, 4 if it's damaged, and 1 for any
// other failure.
fn main() {
  system.private_file_modes()
  options = cli.read<Options>("collector")
  lengths = Lengths { v4: options.v4_prefix, v6: options.v6_prefix }
  (books, journal) = store.open(options.data.path(), lengths)
  with wal.Wal = take journal,
      Store = take books,
      workers.OpenJobs = mailbox.new(),
      workers.JobsGivingWay = mailbox.new() {
    tasks.cancel_when(() => serve(options, lengths), () => store.run_journal(lengths))
  }
}
