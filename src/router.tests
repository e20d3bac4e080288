// The router's side of the protocol, written from README.md.
import addr
import time

pub fn address(text: Str) -> List<u8> {
  bytes = (addr.parse(text) else panic("not an address")).bytes()
  if bytes.size == 16 { bytes } else { concat([[0; 10], [0xff, 0xff], bytes]) }
}

pub fn flow(
  source: Str,
  destination: Str,
  bytes: u64,
  at: Str = "2027-01-07T09:30:00Z",
) -> List<u8> {
  seconds = u32((time.parse(at) else panic("not a time")).seconds())
  concat([address(source), address(destination), bytes.be_bytes(), seconds.be_bytes()])
}

// A flow at the start of an hour, such as 2027-01-07T09.
pub fn flow_in(hour: Str, source: Str, destination: Str, bytes: u64) -> List<u8> {
  flow(source, destination, bytes, at: "{hour}:00:00Z")
}

pub fn report(exporter: u16, sequence: u64, flows: [List<u8>] = []) -> List<u8> {
  var bytes = copy "FLO1".bytes
  bytes.put_be16(exporter)
  bytes.put_be64(sequence)
  bytes.put_be16(u16(flows.size))
  for each_flow in flows { bytes.extend(each_flow) }
  bytes
}

pub fn counted(exporter: u16, sequence: u64) -> List<u8> {
  concat(["FLA1", exporter.be_bytes(), sequence.be_bytes(), [0]])
}

pub fn repeated(exporter: u16, sequence: u64) -> List<u8> {
  concat(["FLA1", exporter.be_bytes(), sequence.be_bytes(), [1]])
}
