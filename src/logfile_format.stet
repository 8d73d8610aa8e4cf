// The bytes of the logbook's file. It begins with a checksum of the rest, since damage may leave
// bytes that still decode.
import bytes
import crc
import ./logbook { Logbook }

const checksum_size = 4

// `contents` is the whole file, checksum and all.
pub data Encoded { contents: List<u8>, checksum: u32 }

pub data Decoded { logbook: Logbook, checksum: u32 }

pub fn encode(logbook: Logbook) -> Encoded {
  body = bytes.encode(logbook)
  checksum = crc.crc32(0, body)
  Encoded { contents: concat([checksum.be_bytes(), body]), checksum }
}

// Returns none if the file is damaged.
pub fn decode(contents: [u8]) -> Decoded? {
  checksum = try checksum_of(contents)
  Decoded { logbook: try bytes.try_decode<Logbook>(contents[checksum_size..]), checksum }
}

// Returns none if the checksum is wrong.
pub fn checksum_of(contents: [u8]) -> u32? {
  checksum = try contents.be32(0)
  if checksum == crc.crc32(0, contents[checksum_size..]) { checksum } else { none }
}
