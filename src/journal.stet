// Keeps a store in a folder, as one file: a checkpoint, and then the changes since it was taken.
import bytes { Bytes }
import file_changes
import io
import ./framing { Damaged }
import ./store { Change, Piece, Store }

const signature = "liveq journal 1\n"

// What one frame holds.
type Record = checkpoint(Piece) | changes(List<Change>)

Record is Bytes

pub data NotAJournal {}

// No other run can open the store while this exists. After any failure, open it afresh.
pub type Journal { path: Path, lock: io.Lock, file: io.Appender, ends_with_changes: Bool }

// Creates the store if there's none.
pub fn open(folder: Path) -> (Journal, Store) {
  claim if succeeds { result.0.file.synced_size == result.0.file.size }

  io.make_folders(folder)
  lock = io.lock("{folder}/", 0s)
  _ = file_changes.remove_temps(folder)

  path: Path = "{folder}/journal"
  if not io.exists(path) { save_checkpoint(path, Store.new()) }

  var file = io.open_appender(path)
  Recovered { recovered, end, ends_with_changes } = recover(file.file.read_all())
  if end < file.size {
    Log.line("liveq: dropping {file.size - end} bytes of an unfinished write from the journal")
    file.cut_to(end)
  }

  // A killed run may have written changes without syncing them, and we're about to show them.
  file.sync()
  (Journal { path, lock, file, ends_with_changes }, recovered)
}

// Saves all of the changes or none, and returns once they'd survive a power cut.
pub fn Journal.append(edit self, take changes: List<Change>) {
  claim if succeeds { @file.synced_size == @file.size }
  claim if succeeds {
    @file.added
      == old @file.added + framing.frame(bytes.encode(Record.changes(old changes)), old @file.size)
  }

  @ends_with_changes = not changes.is_empty()
  @file.add(framing.frame(bytes.encode(Record.changes(changes)), @file.size))
  @file.sync()
}

// Damage to the last frame looks like a torn write, so we end with one that has nothing to lose.
pub fn Journal.close(edit self) {
  if @ends_with_changes { @append([]) }
}

// Replaces the journal with a checkpoint. A crash leaves the old journal or the new one.
pub fn Journal.start_over(edit self, current: Store) {
  save_checkpoint(@path, current)
  @file = io.open_appender(@path)
  @ends_with_changes = false
}

fn save_checkpoint(path: Path, current: Store) {
  io.save_with(path, add => {
    add(signature)
    var offset = signature.size
    current.each_piece(piece => {
      frame = framing.frame(bytes.encode(Record.checkpoint(piece)), offset)
      add(frame)
      offset += frame.size
    })
  })
}

// `end` is the size of the part of the journal that's whole.
type Recovered { recovered: Store, end: Size, ends_with_changes: Bool }

fn recover(contents: [u8]) -> Recovered {
  if not contents.starts_with(signature) { fail NotAJournal {} }

  frames = framing.split(contents, signature.size)
  var recovered = Store.new(), has_checkpoint = false, ends_with_changes = false
  for frame in frames.whole {
    damaged = Damaged { offset: frame.offset }
    match bytes.try_decode<Record>(frame.payload) {
      some(:checkpoint(piece)) if not has_checkpoint => {
        recovered.load(piece)
        has_checkpoint = piece is :end(_, _)
      }
      some(:changes(changes)) if has_checkpoint => {
        ends_with_changes = not changes.is_empty()
        for change in changes {
          if not recovered.replay(change) { fail damaged }
        }
      }
      else => fail damaged
    }
  }

  // A checkpoint is saved whole, so a crash can't have torn it.
  if not has_checkpoint { fail Damaged { offset: frames.end } }
  Recovered { recovered, end: frames.end, ends_with_changes }
}
