// Receives the routers' reports, and acknowledges each one once it's on disk.
import net
import ./prefix { Lengths }
import ./store { Store }
import ./wire

const max_datagram_size = 65_536  // More than UDP can carry.

// Returns when it's canceled, or the socket fails.
pub fn run(socket: net.Socket, lengths: Lengths) {
  var datagram = List<u8>()
  loop {
    datagram.clear()
    :ok(_, sender) = Udp.receive(socket, edit datagram, max_datagram_size) else return
    report = wire.parse_report(datagram, lengths) catch _ { continue }
    verdicts = Store.count([report]) catch _ { continue }
    if store.wait_until_saved() {
      _ = Udp.reply(socket, sender, wire.ack(report.id, verdicts[0]))
    }
  }
}
