// Receives the routers' reports, and acknowledges them.
import net
import ./ledger { Ledger }
import ./prefix { Lengths }
import ./wire

const max_datagram_size = 65_536  // More than UDP can carry.

// Returns when it's canceled, or the socket fails.
pub fn run(socket: net.Socket, lengths: Lengths) {
  var ledger = Ledger.new(), datagram = List<u8>()
  loop {
    datagram.clear()
    :ok(_, sender) = Udp.receive(socket, edit datagram, max_datagram_size) else return
    report = wire.parse_report(datagram, lengths) catch _ { continue }
    plan = ledger.plan([report])
    ledger.apply(plan.changes)
    _ = Udp.reply(socket, sender, wire.ack(report.id, plan.verdicts[0]))
  }
}
