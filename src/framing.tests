const salt: Salt = 0x0123_4567_89ab_cdef

// Returns a file of these payloads after a three-byte preamble, and where each frame ends.
fn file_of(payloads: [List<u8>]) -> (List<u8>, List<Int>) {
  var file: List<u8> = [1, 2, 3], ends = List<Int>()
  for payload in payloads {
    file.append(frame(payload, file.size, salt))
    ends.push(file.size)
  }

  (file, ends)
}

test "a file that's cut anywhere keeps the frames before the cut" (payloads: List<List<u8>>) {
  (file, ends) = file_of(payloads.first_items(4))
  for cut in 3..=file.size {
    kept = ends.filter(end => end <= cut)
    frames = split(file[..cut], 3, salt)
    expect frames.whole.map(found => copy found.payload) == payloads[..kept.size]
    expect frames.end == (kept.last() else 3)
  }
}

test "a changed bit is damage, unless it's in the last frame" {
  (file, ends) = file_of([[7, 8], [], [9]])
  for at in 3..file.size {
    for bit in 0..8 {
      var changed = copy file
      changed[at] ^= u8(1 << bit)
      if at < ends[0] {
        expect split(changed, 3, salt) fails Damaged { offset: 3 }
      } else if at < ends[1] {
        expect split(changed, 3, salt) fails Damaged { offset: 25 }
      } else {
        expect split(changed, 3, salt).end == ends[1]
      }
    }
  }
}

test "zeros and stale copies of earlier frames are a torn write" {
  (file, _) = file_of([[7, 8]])
  tail = each(List.filled(100, u8(0)), copy file[3..])
  expect split(file + tail, 3, salt).end == file.size
}

// Puts `added` in the place of some bytes. The file has to be refused just if a frame would be lost
// that's still whole, wherever in the file it now is.
fn try_splice(payloads: [List<u8>], at: Size, removed: Size, added: [u8]) {
  (file, ends) = file_of(payloads)
  changed = concat([file[..at], added, file[min(at + removed, file.size)..]])
  starts = [3] + ends
  kept = ends.count(end => changed.starts_with(file[..end]))
  var is_any_later_whole = false
  for later in kept..ends.size {
    if changed.contains(file[starts[later]..ends[later]]) { is_any_later_whole = true }
  }

  if is_any_later_whole {
    expect split(changed, 3, salt) fails Damaged { .. }
  } else {
    frames = split(changed, 3, salt)
    expect frames.whole.size == kept and frames.end == starts[kept]
  }
}

test "whatever is removed or added, no whole frame is dropped" (
  payloads: List<List<u8>>,
  removed: u8,
  added: List<u8>,
) {
  few = payloads.first_items(4)
  for at in 3..=file_of(few).0.size {
    try_splice(few, at, removed, added)
    try_splice(few, at, removed, [])
    try_splice(few, at, 0, added)
  }
}

test "a frame is found if those before it are missing, or it has moved back into one" {
  for byte in 0..256 {
    payloads: List<List<u8>> = [[u8(byte)], [9]]
    try_splice(payloads, 3, 21, [])
    try_splice(payloads, 23, 1, [])  // For some byte, the next frame begins with what's removed.
  }

  try_splice([List.filled(1 << 20, u8(7)), [9]], 100, (1 << 20) - 200, [])
}

test "a torn frame is dropped, even if it holds earlier frames and many guesses at later ones" {
  (file, _) = file_of([[7, 8], []])
  var payload = copy file
  for guess in 0..1 << 16 { payload.append(frame([], 1000, salt: u64(guess) << 48)) }
  torn = frame(payload, file.size, salt)
  expect split(file + torn[..torn.size - 1], 3, salt).end == file.size
}
