// The datagrams that routers send, and the acknowledgments that they get. README.md has the layout.
import ./sequences { Sequence }

const report_magic = "FLO1"
const ack_magic = "FLA1"
const header_size = 16

pub type Exporter = u16

pub data ReportId { exporter: Exporter, sequence: Sequence }
pub data Report { id: ReportId }

pub table Malformed | reason: Literal {
  not_a_report      | "not a flow report"
}

pub table Verdict | code: u8 {
  counted         | 0
  repeat          | 1
}

pub fn parse_report(datagram: [u8]) -> Report fails Malformed {
  if datagram.size < header_size or not datagram.starts_with(report_magic) { fail :not_a_report }
  Report { id: ReportId { exporter: datagram.load_be16(4), sequence: datagram.load_be64(6) } }
}

pub fn ack(id: ReportId, verdict: Verdict) -> List<u8> {
  // Forging a sender's address can't turn a small flood into a larger one.
  claim result.size < header_size

  var bytes = copy ack_magic.bytes
  bytes.put_be16(id.exporter)
  bytes.put_be64(id.sequence)
  bytes.push(verdict.code)
  bytes
}
