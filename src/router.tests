// The router's side of the protocol, written from README.md.

pub fn report(exporter: u16, sequence: u64) -> List<u8> {
  var bytes = copy "FLO1".bytes
  bytes.put_be16(exporter)
  bytes.put_be64(sequence)
  bytes.put_be16(0)
  bytes
}

pub fn counted(exporter: u16, sequence: u64) -> List<u8> {
  concat(["FLA1", exporter.be_bytes(), sequence.be_bytes(), [0]])
}

pub fn repeated(exporter: u16, sequence: u64) -> List<u8> {
  concat(["FLA1", exporter.be_bytes(), sequence.be_bytes(), [1]])
}
