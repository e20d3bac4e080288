// Collects routers' flow reports over UDP. README.md has the options and the protocols.
import cli
import logging
import net
import serving
import system
import tasks
import server/wal
import ./intake
import ./prefix { Lengths, V4Length, V6Length }
import ./store { Store }

data Options is cli.Cli {
  listen: net.Address,       // where routers send their reports, over UDP
  data: cli.File,            // the folder that holds the totals
  v4_prefix: V4Length = 24,  // how many bits of an IPv4 address to keep
  v6_prefix: V6Length = 48,  // how many bits of an IPv6 address to keep
}

fn serve(options: Options, lengths: Lengths) {
  // After a crash the journal needs a checkpoint, or a run of crashes would make it grow and grow.
  if wal.is_checkpoint_due() { _ = wal.checkpoint_now() }
  _serving = serving.begin()
  socket = net.listen_udp(options.listen.host, options.listen.port)
  logging.info("ready")
  tasks.cancel_when(() => intake.run(socket, lengths), () => { _ = Signal.wait_for_term() })
}

// The exit code is 2 for a bad option, 3 if the data is in use, 4 if it's damaged, and 1 for any
// other failure.
fn main() {
  system.private_file_modes()
  options = cli.read<Options>("collector")
  lengths = Lengths { v4: options.v4_prefix, v6: options.v6_prefix }
  (books, journal) = store.open(options.data.path(), lengths)
  with wal.Wal = take journal, Store = take books {
    tasks.cancel_when(() => serve(options, lengths), () => store.run_journal(lengths))
  }
}
