// Collects routers' flow reports over UDP. README.md has the options and the protocols.
import cli
import logging
import net
import serving
import tasks
import ./intake

data Options is cli.Cli {
  listen: net.Address,  // where routers send their reports, over UDP
}

fn main() {
  options = cli.read<Options>("collector")
  _serving = serving.begin()
  socket = net.listen_udp(options.listen.host, options.listen.port)
  logging.info("ready")
  tasks.cancel_when(() => intake.run(socket), () => { _ = Signal.wait_for_term() })
}
