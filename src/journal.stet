// Keeps a store in a folder, as one file: a checkpoint, and then the changes since it was taken.
import bytes { Bytes }
import file_changes
import io
import ./framing { Damaged, Salt }
import ./store { Change, Piece, Store }

// The signature is followed by the salt, and then the frames. The first format had no salt.
const signature = "liveq journal 2\n"
const unsalted_signature = "liveq journal 1\n"

// What one frame holds.
type Record = checkpoint(Piece) | changes(List<Change>)

Record is Bytes

pub data NotAJournal {}

// No other run can open the store while this exists. After any failure, open it afresh.
pub type Journal {
  path: Path,
  lock: io.Lock,
  file: io.Appender,
  salt: Salt,
  ends_with_changes: Bool,
}

// Creates the store if there's none.
pub fn open(folder: Path) -> (Journal, Store) {
  claim if succeeds { result.0.file.synced_size == result.0.file.size }

  io.make_folders(folder)
  lock = io.lock("{folder}/", 0s)
  _ = file_changes.remove_temps(folder)

  path: Path = "{folder}/journal"
  if not io.exists(path) { _ = save_checkpoint(path, Store.new()) }

  var file = io.open_appender(path)
  Recovered { recovered, salt, end, ends_with_changes } = recover(file.file.read_all())
  if end < file.size {
    Log.line("liveq: dropping {file.size - end} bytes of an unfinished write from the journal")
    file.cut_to(end)
  }

  // A killed run may have written changes without syncing them, and we're about to show them. If
  // this sync fails, a later one would succeed without saving them, so they need a new file.
  var opened = Journal { path, lock, file, salt, ends_with_changes }
  opened.file.sync() catch _ { opened.start_over(recovered) }
  (opened, recovered)
}

// Saves all of the changes or none, and returns once they'd survive a power cut.
pub fn Journal.append(edit self, take changes: List<Change>) {
  claim if succeeds { @file.synced_size == @file.size }
  claim if succeeds {
    @file.added
      == old @file.added
        + framing.frame(bytes.encode(Record.changes(old changes)), old @file.size, @salt)
  }

  @ends_with_changes = not changes.is_empty()
  @file.add(framing.frame(bytes.encode(Record.changes(changes)), @file.size, @salt))
  @file.sync()
}

// Damage to the last frame looks like a torn write, so we end with one that has nothing to lose.
pub fn Journal.close(edit self) {
  if @ends_with_changes { @append([]) }
}

// Replaces the journal with a checkpoint. A crash leaves the old journal or the new one.
pub fn Journal.start_over(edit self, current: Store) {
  claim if succeeds { @file.synced_size == @file.size }
  claim if succeeds {
    any save_checkpoint(_, saved) returned salt { identical(saved, current) and salt == @salt }
  }

  @salt = save_checkpoint(@path, current)
  @file = io.open_appender(@path)
  @ends_with_changes = false
}

// Returns the new journal's salt.
fn save_checkpoint(path: Path, current: Store) -> Salt {
  claim if succeeds { io.save_with(durable: true) returned _ }

  salt = Random.bytes(8).le64(0) else panic("there are eight bytes")
  header = header_with(salt)
  io.save_with(path, add => {
    add(header)
    var offset = header.size
    current.each_piece(piece => {
      frame = framing.frame(bytes.encode(Record.checkpoint(piece)), offset, salt)
      add(frame)
      offset += frame.size
    })
  })

  salt
}

fn header_with(salt: Salt) -> List<u8> { concat([signature, salt.le_bytes()]) }

// Returns the salt, and where the frames begin.
fn read_header(contents: [u8]) -> (Salt, Size) {
  if contents.starts_with(unsalted_signature) { return (0, unsalted_signature.size) }
  if not contents.starts_with(signature) { fail NotAJournal {} }

  salt = contents.le64(signature.size) else fail Damaged { offset: signature.size }
  (salt, header_with(salt).size)
}

// `end` is the size of the part of the journal that's whole.
type Recovered { recovered: Store, salt: Salt, end: Size, ends_with_changes: Bool }

fn recover(contents: [u8]) -> Recovered {
  (salt, start) = read_header(contents)
  frames = framing.split(contents, start, salt)
  var recovered = Store.new(), has_checkpoint = false, ends_with_changes = false
  for frame in frames.whole {
    damaged = Damaged { offset: frame.offset }
    match bytes.try_decode<Record>(frame.payload) {
      some(:checkpoint(piece)) if not has_checkpoint => {
        recovered.load(piece) catch _ { fail damaged }
        has_checkpoint = piece is :end(_, _)
      }
      some(:changes(changes)) if has_checkpoint => {
        ends_with_changes = not changes.is_empty()
        for change in changes {
          if not recovered.replay(change) { fail damaged }
        }
      }
      else => fail damaged
    }
  }

  // A checkpoint is saved whole, so a crash can't have torn it.
  if not has_checkpoint { fail Damaged { offset: frames.end } }
  Recovered { recovered, salt, end: frames.end, ends_with_changes }
}
