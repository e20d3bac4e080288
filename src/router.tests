// The router's side of the protocol, written from README.md.
import addr

pub fn address(text: Str) -> List<u8> {
  bytes = (addr.parse(text) else panic("not an address")).bytes()
  if bytes.size == 16 { bytes } else { concat([[0; 10], [0xff, 0xff], bytes]) }
}

pub fn report(exporter: u16, sequence: u64) -> List<u8> {
  var bytes = copy "FLO1".bytes
  bytes.put_be16(exporter)
  bytes.put_be64(sequence)
  bytes.put_be16(0)
  bytes
}

pub fn counted(exporter: u16, sequence: u64) -> List<u8> {
  concat(["FLA1", exporter.be_bytes(), sequence.be_bytes(), [0]])
}

pub fn repeated(exporter: u16, sequence: u64) -> List<u8> {
  concat(["FLA1", exporter.be_bytes(), sequence.be_bytes(), [1]])
}
