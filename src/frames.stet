// The unit that every file is made of: a 16-byte header, and then a payload.
//
//     size of the payload: 8 | checksum of the payload: 4 | checksum of the header: 4
//
// Numbers are little-endian, and checksums are CRC-32C. The header's checksum also covers the
// frame's offset, so a frame is valid only where it was written. A file can also give its frames a
// `stamp` for that checksum to cover, so that they aren't valid in another file.
import crc
import io

pub const header_size = 16

pub data Header { size: Size, checksum: u32 }

pub fn Header.of(payload: [u8]) -> Header {
  Header { size: payload.size, checksum: crc.crc32c(0, payload) }
}

fn header_checksum(at: Size, fields: [u8], stamp: u32) -> u32 {
  crc.crc32c(crc.crc32c(stamp, u64(at).le_bytes()), fields)
}

// The frame that holds `payload` at offset `at`.
pub fn encode(at: Size, payload: [u8], stamp: u32 = 0) -> List<u8> {
  header = Header.of(payload)
  var frame = List<u8>()
  frame.put_le64(u64(header.size))
  frame.put_le32(header.checksum)
  frame.put_le32(header_checksum(at, frame, stamp))
  frame.extend(payload)
  frame
}

// What the header at the start of `raw` says, whether or not it's valid where it is.
pub fn unchecked_header(raw: [u8]) -> Header? {
  if raw.size < header_size { return none }
  Header { size: try Size.of(try raw.le64(0)), checksum: try raw.le32(8) }
}

// Reads the header at the start of `raw`, which came from offset `at`.
pub fn decode_header(at: Size, raw: [u8], stamp: u32 = 0) -> Header? {
  header = try unchecked_header(raw)
  if raw.le32(12) != header_checksum(at, raw[..12], stamp) { return none }
  header
}

pub fn read_header(file: io.File, at: Size, stamp: u32 = 0) -> Header? {
  decode_header(at, try file.read_exact(at, header_size), stamp)
}

// The payload of the frame at `at`, or none if it's cut short or damaged.
pub fn read_payload(file: io.File, at: Size, stamp: u32 = 0) -> List<u8>? {
  header = try read_header(file, at, stamp)
  payload = try file.read_exact(at + header_size, header.size)
  if Header.of(payload) != header { return none }
  payload
}

// Passes over the frame that `input` is at, and returns its header if it's whole. It holds only a
// piece of the payload at a time.
pub fn skip_checked(edit input: io.Reader) -> Header? {
  _ = input.fill(header_size)
  header = try decode_header(input.position(), input.buffered())
  input.skip(header_size)

  var left: Int = header.size, checksum: u32 = 0
  while left > 0 {
    size = min(input.fill(1), left)
    if size == 0 { return none }
    checksum = crc.crc32c(checksum, input.buffered()[..size])
    input.skip(size)
    left -= size
  }

  if checksum != header.checksum { return none }
  header
}

test "a header is valid only where it was written" (at: u32, payload: List<u8>) {
  frame = encode(at, payload)
  expect decode_header(at, frame) == Header.of(payload)
  expect decode_header(Int(at) + 1, frame) is none
  expect decode_header(at, frame[..header_size - 1]) is none
}
