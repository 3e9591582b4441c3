// Frames mark off the pieces of a file, so that a reader can tell which were written whole. Each
// has a mark for its place in the file, its payload's size, the payload, and a checksum of those.
import crc

const header_size = 16
const checksum_size = 4

// A frame is still found after this many bytes before it are lost. The other half of its mark has
// to match the salt, so a value that imitates a frame has about one chance in four billion.
const longest_gap = 1 << 32

// A random number for each file, so that neither a value in a payload nor what's left of another
// file can pass for one of its frames.
pub type Salt = u64

// The salt of a file in the journal's first format, whose marks are plain offsets.
pub const no_salt: Salt = 0

fn mark(offset: Size, salt: Salt) -> u64 { u64(offset) ^ salt }

pub fn frame(payload: [u8], offset: Size, salt: Salt) -> List<u8> {
  var out = List<u8>()
  out.put_le64(mark(offset, salt))
  out.put_le64(u64(payload.size))
  out.extend(payload)
  out.put_le32(crc.crc32c(0, out))
  out
}

pub data Frame { offset: Size, payload: [u8] }

// The whole frames of a file, and where the last one ends. Anything after that is a torn write.
pub data Frames { whole: List<Frame>, end: Size }

pub data Damaged { offset: Size }

// Each frame is synced before the next is written, so a crash can only tear the last. A bad frame
// that has a good one after it was damaged later, and cutting there would lose commits.
pub fn split(file: [u8], start: Size, salt: Salt) -> Frames {
  var whole = List<Frame>(), offset = start
  while written_at(file, offset, salt) == offset and payload_at(file, offset) is some(payload) {
    whole.push(Frame { offset, payload })
    offset += header_size + payload.size + checksum_size
  }

  // If bytes are missing, the next frame may even begin inside the last one that was read.
  if offset < file.size {
    for at in (whole.last()?.offset else start)..file.size {
      if is_later_frame(file, at, offset, salt) { fail Damaged { offset } }
    }
  }

  Frames { whole, end: offset }
}

// Says whether there's a whole frame here that was written at `end` or beyond.
fn is_later_frame(file: [u8], at: Size, end: Size, salt: Salt) -> Bool {
  origin = written_at(file, at, salt) else return false
  origin >= end and is_plausible_origin(origin, at, salt) and payload_at(file, at) is not none
}

// Bytes that were lost or added since a frame was written may have moved it. But with no salt, any
// small number would pass for the mark of one that had moved.
fn is_plausible_origin(origin: Size, at: Size, salt: Salt) -> Bool {
  if salt == no_salt { origin == at } else { origin - at <= longest_gap }
}

// Reads these bytes as a mark, and returns the place that it's for.
fn written_at(file: [u8], at: Size, salt: Salt) -> Size? { Size.of((try file.le64(at)) ^ salt) }

fn payload_at(file: [u8], offset: Size) -> [u8]? {
  size = try Size.of(try file.le64(offset + 8))
  end = offset + header_size + size
  checksum = try file.le32(end)
  if checksum == crc.crc32c(0, file[offset..end]) { file[offset + header_size..end] } else { none }
}
