// Frames mark off the pieces of a file, so that a reader can tell which were written whole. Each
// has its own offset in the file, its payload's size, the payload, and a checksum of those three.
import crc

const header_size = 16
const checksum_size = 4

pub fn frame(payload: [u8], offset: Size) -> List<u8> {
  var out = List<u8>()
  out.put_le64(u64(offset))
  out.put_le64(u64(payload.size))
  out.extend(payload)
  out.put_le32(crc.crc32c(0, out))
  out
}

pub data Frame { offset: Size, payload: [u8] }

// The whole frames of a file, and where the last one ends. Anything after that is a torn write.
pub data Frames { whole: List<Frame>, end: Size }

pub data Damaged { offset: Size }

// Each frame is synced before the next is written, so a crash can only tear the last. A bad frame
// that has a good one after it was damaged later, and cutting there would lose commits.
pub fn split(file: [u8], start: Size) -> Frames {
  var whole = List<Frame>(), offset = start
  while payload_at(file, offset) is some(payload) {
    whole.push(Frame { offset, payload })
    offset += header_size + payload.size + checksum_size
  }

  for later in offset + 1..file.size {
    if payload_at(file, later) is not none { fail Damaged { offset } }
  }

  Frames { whole, end: offset }
}

fn payload_at(file: [u8], offset: Size) -> [u8]? {
  if file.le64(offset) != u64(offset) { return none }

  size = try Size.of(try file.le64(offset + 8))
  end = offset + header_size + size
  checksum = try file.le32(end)
  if checksum == crc.crc32c(0, file[offset..end]) { file[offset + header_size..end] } else { none }
}
