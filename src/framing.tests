const salt: Salt = 0x0123_4567_89ab_cdef

// Returns a file of these payloads after a three-byte preamble, and where each frame ends.
fn file_of(payloads: [List<u8>]) -> (List<u8>, List<Int>) {
  var file: List<u8> = [1, 2, 3], ends = List<Int>()
  for payload in payloads {
    file.append(frame(payload, file.size, salt))
    ends.push(file.size)
  }

  (file, ends)
}

test "a file that's cut anywhere keeps the frames before the cut" (payloads: List<List<u8>>) {
  (file, ends) = file_of(payloads.first_items(4))
  for cut in 3..=file.size {
    kept = ends.filter(end => end <= cut)
    frames = split(file[..cut], 3, salt)
    expect frames.whole.map(found => copy found.payload) == payloads[..kept.size]
    expect frames.end == (kept.last() else 3)
  }
}

test "a changed bit is damage, unless it's in the last frame" {
  (file, ends) = file_of([[7, 8], [], [9]])
  for at in 3..file.size {
    for bit in 0..8 {
      var changed = copy file
      changed[at] ^= u8(1 << bit)
      if at < ends[0] {
        expect split(changed, 3, salt) fails Damaged { offset: 3 }
      } else if at < ends[1] {
        expect split(changed, 3, salt) fails Damaged { offset: 25 }
      } else {
        expect split(changed, 3, salt).end == ends[1]
      }
    }
  }
}

test "zeros and stale copies of earlier frames are a torn write" {
  (file, _) = file_of([[7, 8]])
  tail = each(List.filled(100, u8(0)), copy file[3..])
  expect split(file + tail, 3, salt).end == file.size
}
