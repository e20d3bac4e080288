// Collects routers' flow reports over UDP. README.md has the options and the protocols.
import cli
import logging
import net
import serving
import tasks
import ./intake
import ./prefix { Lengths, V4Length, V6Length }

data Options is cli.Cli {
  listen: net.Address,       // where routers send their reports, over UDP
  v4_prefix: V4Length = 24,  // how many bits of an IPv4 address to keep
  v6_prefix: V6Length = 48,  // how many bits of an IPv6 address to keep
}

fn main() {
  options = cli.read<Options>("collector")
  lengths = Lengths { v4: options.v4_prefix, v6: options.v6_prefix }
  _serving = serving.begin()
  socket = net.listen_udp(options.listen.host, options.listen.port)
  logging.info("ready")
  tasks.cancel_when(() => intake.run(socket, lengths), () => { _ = Signal.wait_for_term() })
}
