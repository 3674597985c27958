// A frame is a body of bytes behind a header that shows whether it's whole. Run files and the
// journal are both a series of frames.
//
//     body size: 8 bytes | body checksum: 4 | header checksum: 4 | body
//
// Numbers are little-endian, and checksums are CRC-32C.
import crc

pub const header_size = 16

const body_checksum_at = 8
const header_checksum_at = 12

// Where a frame belongs. The header's checksum covers this, so stale bytes from another file or
// offset don't pass for a frame.
pub data Address { file_number: Size, offset: Size }

pub data Header { body_size: Size, body_checksum: u32 }

// A file is missing, or doesn't hold what was written to it. A crash alone never causes this.
pub data Damaged { file: Text, offset: Size }

pub Damaged is Shown {
  fn text(self) -> Text {
    "the outbox's file {@file} is missing or damaged at byte {@offset}"
  }
}

// Returns a frame with room for its header. Append the body, and then call `seal`.
pub fn blank() -> List<u8> { List.filled(header_size, u8(0)) }

// Fills in the header for the body that follows it.
pub fn seal(edit frame: [u8], address: Address) {
  require frame.size >= header_size
  claim is_sealed(frame, address) and frame[header_size..] == (old frame)[header_size..]

  frame.store_le64(0, u64(frame.size - header_size))
  frame.store_le32(body_checksum_at, crc.crc32c(0, frame[header_size..]))
  frame.store_le32(header_checksum_at, header_checksum(frame, address))
}

// Returns the header that `bytes` starts with, if it's intact and was sealed for this address.
pub fn header(bytes: [u8], address: Address) -> Header? {
  if try bytes.le32(header_checksum_at) != header_checksum(bytes, address) { return none }
  Header {
    body_size: try Size.of(bytes.load_le64(0)),
    body_checksum: bytes.load_le32(body_checksum_at),
  }
}

pub fn Header.matches(self, body: [u8]) -> Bool {
  body.size == @body_size and crc.crc32c(0, body) == @body_checksum
}

// Returns the body of the frame at `address` in a file's contents, if all of it is intact.
pub fn body_at(contents: [u8], address: Address) -> [u8]? {
  first_body(try contents.slice(address.offset, contents.size), address)
}

// Returns the body of the frame that `bytes` starts with, if all of it is intact and was sealed for
// this address.
pub fn first_body(bytes: [u8], address: Address) -> [u8]? {
  // A frame reads back, whatever follows it.
  claim every size in header_size..=bytes.size {
    if is_sealed(bytes[..size], address) { result == bytes[header_size..size] }
  }

  found = try header(bytes, address)
  body = try bytes.slice(header_size, header_size + found.body_size)
  if found.matches(body) { body } else { none }
}

// Returns the size of the frame that `bytes` would start with, without checking that it's one.
pub fn unchecked_size(bytes: [u8]) -> Size? {
  Size.of(header_size + try Size.of(try bytes.le64(0)))
}

fn header_checksum(frame: [u8], address: Address) -> u32 {
  require frame.size >= header_size

  of_file = crc.crc32c(0, u64(address.file_number).le_bytes())
  of_address = crc.crc32c(of_file, u64(address.offset).le_bytes())
  crc.crc32c(of_address, frame[..header_checksum_at])
}

pub spec fn is_sealed(frame: [u8], address: Address) -> Bool {
  frame.size >= header_size
    and frame.le64(0) == u64(frame.size - header_size)
    and frame.le32(body_checksum_at) == crc.crc32c(0, frame[header_size..])
    and frame.le32(header_checksum_at) == header_checksum(frame, address)
}
