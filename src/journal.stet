// Keeps a store in a folder, as one file of changes that's replayed when the store is opened.
import bytes { Bytes }
import file_changes
import io
import ./framing { Damaged }
import ./store { Change, Store }

const signature = "liveq journal 1\n"

// What one frame holds.
type Record = changes(List<Change>)

Record is Bytes

pub data NotAJournal {}

// No other run can open the store while this exists. After any failure, open it afresh.
pub type Journal { lock: io.Lock, file: io.Appender }

// Creates the store if there's none.
pub fn open(folder: Path) -> (Journal, Store) {
  io.make_folders(folder)
  lock = io.lock("{folder}/", 0s)
  _ = file_changes.remove_temps(folder)

  path: Path = "{folder}/journal"
  if not io.exists(path) { io.save(path, signature) }

  var file = io.open_appender(path)
  (recovered, end) = recover(file.file.read_all())
  if end < file.size {
    Log.line("liveq: dropping {file.size - end} bytes of an unfinished write from the journal")
    file.cut_to(end)
  }

  // A killed run may have written changes without syncing them, and we're about to show them.
  file.sync()
  (Journal { lock, file }, recovered)
}

// Saves all of the changes or none, and returns once they'd survive a power cut.
pub fn Journal.append(edit self, take changes: List<Change>) {
  @file.add(framing.frame(bytes.encode(Record.changes(changes)), @file.size))
  @file.sync()
}

// Returns the store that a journal describes, and the size of the part that's whole.
fn recover(contents: [u8]) -> (Store, Size) {
  if not contents.starts_with(signature) { fail NotAJournal {} }

  frames = framing.split(contents, signature.size)
  var recovered = Store.new()
  for frame in frames.whole {
    damaged = Damaged { offset: frame.offset }
    :changes(changes) = bytes.try_decode<Record>(frame.payload) else fail damaged
    for change in changes {
      if not recovered.replay(change) { fail damaged }
    }
  }

  (recovered, frames.end)
}
