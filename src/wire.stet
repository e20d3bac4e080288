// The datagrams that routers send, and the acknowledgments that they get. README.md has the layout.
import ./hour { Hour }
import ./prefix { Lengths, Prefix }
import ./sequences { Sequence }

const report_magic = "FLO1"
const ack_magic = "FLA1"
const header_size = 16
const flow_size = 44

pub type Exporter = u16

pub data ReportId { exporter: Exporter, sequence: Sequence }
pub data Flow { source: Prefix, destination: Prefix, bytes: u64, hour: Hour }
pub data Report { id: ReportId, flows: List<Flow> }

// `wrong_size` is a report whose size doesn't match its count of flows.
pub type Malformed = not_a_report | wrong_size(Exporter)

pub table Verdict | code: u8 {
  counted         | 0
  repeat          | 1
}

// The addresses go no further than this, since a Report has only their prefixes.
pub fn parse_report(datagram: [u8], lengths: Lengths) -> Report fails Malformed {
  claim never panics

  if datagram.size < header_size or not datagram.starts_with(report_magic) { fail :not_a_report }
  exporter = datagram.load_be16(4)
  count = Int(datagram.load_be16(14))
  if datagram.size != header_size + count * flow_size { fail :wrong_size(exporter) }
  Report {
    id: ReportId { exporter, sequence: datagram.load_be64(6) },
    flows: List.filled_by(count, i => read_flow(datagram, header_size + i * flow_size, lengths)),
  }
}

fn read_flow(datagram: [u8], at: Size, lengths: Lengths) -> Flow {
  require at + flow_size <= datagram.size

  Flow {
    source: Prefix.of(prefix.read_address(datagram, at), lengths),
    destination: Prefix.of(prefix.read_address(datagram, at + 16), lengths),
    bytes: datagram.load_be64(at + 32),
    hour: hour.containing(datagram.load_be32(at + 40)),
  }
}

pub fn ack(id: ReportId, verdict: Verdict) -> List<u8> {
  // Forging a sender's address can't turn a small flood into a larger one.
  claim result.size < header_size

  var bytes = copy ack_magic.bytes
  bytes.put_be16(id.exporter)
  bytes.put_be64(id.sequence)
  bytes.push(verdict.code)
  bytes
}
