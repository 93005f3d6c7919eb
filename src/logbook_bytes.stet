// A logbook as the bytes of its file.
import bytes
import crc
import ./logbook { Logbook }

// The file has this line, a checksum of the rest, and then the logbook.
const first_line = "highline logbook\n"

pub fn encode(logbook: Logbook) -> List<u8> {
  body = bytes.encode(logbook)
  var contents = copy first_line.bytes
  contents.put_le32(crc.crc32(0, body))
  contents + body
}

// Returns none if the contents are damaged.
pub fn decode(contents: [u8]) -> Logbook? {
  if not contents.starts_with(first_line) { return none }
  checksum = try contents.le32(first_line.size)
  body = contents[first_line.size + 4..]
  if checksum == crc.crc32(0, body) { bytes.try_decode<Logbook>(body) } else { none }
}

// What's written is read back as it was, with its rows in the same order.
pub proof fn reads_back(logbook: Logbook) {
  claim identical(decode(encode(logbook)), some(logbook))

  maps_go_by_entries()
  spec contents = encode(logbook)
  spec body = bytes.encode(logbook)
  prove contents[first_line.size + 4..] == body
  prove contents.starts_with(first_line)
  prove contents.le32(first_line.size) == some(crc.crc32(0, body))
  prove identical(bytes.try_decode<Logbook>(body), some(logbook))
}
