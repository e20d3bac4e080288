// The datagrams that routers send, and the acknowledgments that they get. README.md has the layout.
import ./hour { Hour }
import ./prefix { Lengths, Prefix }
import ./sequences { Sequence }

const report_magic = "FLO1"
const ack_magic = "FLA1"
const header_size = 16
const flow_size = 44

pub type Exporter = u16

pub data ReportId { exporter: Exporter, sequence: Sequence }
pub data Flow { source: Prefix, destination: Prefix, bytes: u64, hour: Hour }
pub data Report { id: ReportId, flows: List<Flow> }

// `wrong_size` is a report whose size doesn't match its count of flows.
pub type Malformed = not_a_report | wrong_size(Exporter)

pub table Verdict | code: u8 {
  counted         | 0
  repeat          | 1
}

// Whether `flow` is what README.md's layout has at `at`.
spec fn is_flow_at(flow: Flow, datagram: [u8], at: Int, lengths: Lengths) -> Bool {
  flow.source == prefix.prefix_at(datagram, at, lengths)
    and flow.destination == prefix.prefix_at(datagram, at + 16, lengths)
    and datagram.be64(at + 32) == flow.bytes
    and datagram.be32(at + 40) is some(seconds)
    and flow.hour == seconds / 3_600
}

// The addresses go no further than this, since a Report has only their prefixes.
pub fn parse_report(datagram: [u8], lengths: Lengths) -> Report fails Malformed {
  claim never panics
  claim succeeds
    == (datagram.starts_with("FLO1")
      and datagram.be16(14) is some(count)
      and datagram.size == 16 + 44 * count)
  claim if succeeds {
    datagram.be16(4) == result.id.exporter
      and datagram.be64(6) == result.id.sequence
      and datagram.size == 16 + 44 * result.flows.size
      and every i, flow in result.flows { is_flow_at(flow, datagram, 16 + 44 * i, lengths) }
  }

  if datagram.size < header_size or not datagram.starts_with(report_magic) { fail :not_a_report }
  exporter = datagram.load_be16(4)
  count = Int(datagram.load_be16(14))
  if datagram.size != header_size + count * flow_size { fail :wrong_size(exporter) }
  Report {
    id: ReportId { exporter, sequence: datagram.load_be64(6) },
    flows: List.filled_by(count, i => read_flow(datagram, header_size + i * flow_size, lengths)),
  }
}

fn read_flow(datagram: [u8], at: Size, lengths: Lengths) -> Flow {
  require at + flow_size <= datagram.size
  claim is_flow_at(result, datagram, at, lengths)

  Flow {
    source: Prefix.of(prefix.read_address(datagram, at), lengths),
    destination: Prefix.of(prefix.read_address(datagram, at + 16), lengths),
    bytes: datagram.load_be64(at + 32),
    hour: hour.containing(datagram.load_be32(at + 40)),
  }
}

spec fn differ_only_in_host_bits(a: [u8], b: [u8], lengths: Lengths) -> Bool {
  a.size == b.size
    and (every i in 0..a.size { a[i] == b[i] or (i >= 16 and (i - 16) % 44 < 32) })
    and every n in 0..(a.size - 16) / 44 {
      prefix.share_top_bits(a, b, 16 + 44 * n, lengths)
        and prefix.share_top_bits(a, b, 32 + 44 * n, lengths)
    }
}

// The bits past an address's prefix make no difference to the report, or to why it's refused. The
// rest of the collector gets nothing else from a datagram, so it can't give those bits away.
pub proof fn host_bits_are_forgotten(a: [u8], b: [u8], lengths: Lengths) {
  require differ_only_in_host_bits(a, b, lengths)

  claim if parse_report(a, lengths) returns report { parse_report(b, lengths) == report }
  claim if parse_report(a, lengths) fails problem { parse_report(b, lengths) fails problem }

  if parse_report(a, lengths) returns one and parse_report(b, lengths) returns other {
    prove every n in 0..one.flows.size { one.flows[n] == other.flows[n] } by {
      prefix.host_bits_leave_no_trace(a, b, 16 + 44 * n, lengths)
      prefix.host_bits_leave_no_trace(a, b, 32 + 44 * n, lengths)
      prove every k in 32..44 { a[16 + 44 * n + k] == b[16 + 44 * n + k] }
      prove a.be64(48 + 44 * n) == b.be64(48 + 44 * n)
    }
  }
}

pub fn ack(id: ReportId, verdict: Verdict) -> List<u8> {
  // Forging a sender's address can't turn a small flood into a larger one.
  claim result.size < header_size
  claim result.size == 15 and result.starts_with("FLA1")
  claim result.be16(4) == id.exporter and result.be64(6) == id.sequence
  claim result[14] == if verdict is :counted { 0 } else { 1 }

  var bytes = copy ack_magic.bytes
  bytes.put_be16(id.exporter)
  bytes.put_be64(id.sequence)
  bytes.push(verdict.code)
  bytes
}
