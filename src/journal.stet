// Keeps a store in a folder, as one file: a checkpoint, and then the changes since it was taken.
import bytes { Bytes }
import file_changes
import file_details
import io
import ./framing { Damaged, Salt, no_salt }
import ./store { Change, Piece, Store }

// The signature is followed by the salt, and then the frames. The first format had no salt.
const signature = "liveq journal 2\n"
const unsalted_signature = "liveq journal 1\n"

// What one frame holds.
type Record = checkpoint(Piece) | changes(List<Change>)

Record is Bytes

pub data NotAJournal {}

// A checkpoint has this name until it's whole and synced.
const draft_name = ".journal.draft~"

// Every write goes through the open `folder`, so none can reach a folder that has taken its place.
// `name` is the journal's in there, after any link, and `path` is where the next run will look.
type Home { folder: io.Folder, lock: io.Lock, name: Text, path: Path }

// The journal as this run last left it. Its last few bytes tell it from a copy of the same size
// that was written over it within one tick of the disk's clock.
type Seen { stat: io.Stat, ending: List<u8> }

fn ending_of(written: [u8]) -> List<u8> { copy written.last_items(8) }

// No other run can open the store while this exists. After any failure, open it afresh.
pub type Journal { home: Home, file: io.Appender, seen: Seen, salt: Salt, ends_with_changes: Bool }

// Creates the store if there's none.
pub fn open(folder: Path) -> (Journal, Store) {
  claim if succeeds { result.0.file.synced_size == result.0.file.size }
  claim before io.Appender.cut_to(_, _) { Journal.check returned _ }

  home = open_home(folder)
  if not home.folder.exists(home.name) { home.create_journal() }

  var (opened, found) = load(home)
  opened.check()
  if found.torn_size > 0 { opened.drop_torn_end(found) }
  opened.sync_or_rewrite(found)
  (opened, take found.store)
}

fn open_home(path: Path) -> Home {
  io.make_folders(path)
  _ = file_changes.remove_temps(path)

  folder = io.Folder.open_to_edit(path)
  lock = folder.lock(0s)
  folder.remove(draft_name, durable: false)
  name = file_details.resolve_inside_text(path, "journal", :follow)
  Home { folder, lock, name, path: "{path}/journal" }
}

fn Home.create_journal(self) {
  _ = @save_draft(Store.new())
  @folder.rename_new(draft_name, @name) catch e {
    @remove_draft()
    fail e
  }
}

// Reads the journal and rebuilds its store, without writing anything.
fn load(take home: Home) -> (Journal, Recovered) {
  file = home.folder.open_appender(home.name)
  stat = file.file.stat()
  contents = file.file.read_all()
  found = recover(contents)
  seen = Seen { stat, ending: ending_of(contents) }
  Recovered { salt, ends_with_changes, .. } = found
  (Journal { home, file, seen, salt, ends_with_changes }, found)
}

fn Journal.drop_torn_end(edit self, found: Recovered) {
  @file.cut_to(found.end)
  Log.line("liveq: dropping {found.torn_size} bytes of an unfinished write from the journal")
}

// A killed run may have written changes without syncing them, and we're about to show them. If this
// sync fails, a later one would succeed without saving them, so they need a new file.
fn Journal.sync_or_rewrite(edit self, found: Recovered) {
  var is_synced = true
  @file.sync() catch e {
    if e.reason is :changed { fail e }
    is_synced = false
  }

  @remember_write(found.ending)
  @check()
  if not is_synced { @start_over(found.store) }
}

// Fails unless the store's journal is still this run's file, as this run left it.
fn Journal.check(self) {
  Seen { stat, ending } = @seen
  is_own = stat.size == @file.size
    and io.stat(@home.path) == stat
    and @file.file.read_exact(stat.size - ending.size, ending.size) == ending
    and @home.folder.stat(@home.name) == stat
  if not is_own { fail io.error(@home.path, :changed) }
}

// Makes `check` expect the file as this run's own write has just left it. Check next, in case the
// store was replaced before that write was done.
fn Journal.remember_write(edit self, take ending: List<u8>) {
  @seen = Seen { stat: @file.file.stat(), ending }
}

// Saves all of the changes or none, and returns once they'd survive a power cut.
pub fn Journal.append(edit self, take changes: List<Change>) {
  claim if succeeds { @file.synced_size == @file.size }
  claim if succeeds {
    @file.added
      == old @file.added
        + framing.frame(bytes.encode(Record.changes(old changes)), old @file.size, @salt)
  }

  claim before io.Appender.add(_, _) { Journal.check returned _ }
  claim if succeeds {
    after io.Appender.sync(_) returned _ { Journal.check returned _ }
  }

  @ends_with_changes = not changes.is_empty()
  frame = framing.frame(bytes.encode(Record.changes(changes)), @file.size, @salt)
  @check()
  @file.add(frame)
  @file.sync()
  @remember_write(ending_of(frame))
  @check()
}

// Damage to the last frame looks like a torn write, so we end with one that has nothing to lose.
pub fn Journal.close(edit self) {
  if @ends_with_changes { @append([]) }
}

// Replaces the journal with a checkpoint. A crash leaves the old journal or the new one.
pub fn Journal.start_over(edit self, current: Store) {
  claim if succeeds { @file.synced_size == @file.size }
  claim if succeeds {
    any Home.save_draft(_, saved) returned draft {
      identical(saved, current) and draft.salt == @salt
    }
  }

  claim before io.Folder.rename(_, _, _, _, _) {
    after io.Folder.stage_with returned _ { Journal.check returned _ }
  }

  claim if succeeds {
    io.Folder.rename(from: draft_name, to: @home.name) returned _
  }

  claim if succeeds {
    after io.Folder.rename(_, _, _, _, _) returned _ {
      io.Appender.sync returned _ and Journal.check returned _
    }
  }

  @check()
  draft = @home.save_draft(current)
  @replace_with_draft() catch e {
    @home.remove_draft()
    fail e
  }

  @file = @home.folder.open_appender(@home.name)
  @file.sync()  // This saves the name.
  (@salt, @ends_with_changes) = (draft.salt, false)
  @remember_write(draft.ending)
  @check()
}

// Saving the draft may have taken a long time, so this checks again just before it renames.
fn Journal.replace_with_draft(self) {
  @check()
  @home.folder.rename(draft_name, @home.name, durable: false)
}

// What a run has to know of a draft, once that has become its journal.
type Draft { salt: Salt, ending: List<u8> }

// Writes and syncs a checkpoint, which the caller then renames or removes.
fn Home.save_draft(self, current: Store) -> Draft {
  claim if succeeds { io.Folder.stage_with(durable: true) returned _ }

  salt = Random.bytes(8).le64(0) else panic("there are eight bytes")
  header = header_with(salt)
  var ending = List<u8>()
  @folder.stage_with(@name, at: draft_name, fill: add => {
    add(header)
    var offset = header.size
    current.each_piece(piece => {
      frame = framing.frame(bytes.encode(Record.checkpoint(piece)), offset, salt)
      add(frame)
      offset += frame.size
      ending = ending_of(frame)
    })
  })

  Draft { salt, ending }
}

fn Home.remove_draft(self) { @folder.remove(draft_name, durable: false) }

fn header_with(salt: Salt) -> List<u8> { concat([signature, salt.le_bytes()]) }

// The frames begin where the header ends.
type Header { salt: Salt, size: Size }

fn read_header(contents: [u8]) -> Header {
  if contents.starts_with(unsalted_signature) {
    return Header { salt: no_salt, size: unsalted_signature.size }
  }

  if not contents.starts_with(signature) { fail NotAJournal {} }
  salt = contents.le64(signature.size) else fail Damaged { offset: signature.size }
  Header { salt, size: header_with(salt).size }
}

type Recovered {
  store: Store,
  salt: Salt,
  end: Size,         // The size of the part of the journal that's whole.
  ending: List<u8>,  // That part's last few bytes.
  torn_size: Size,   // How many bytes follow it.
  ends_with_changes: Bool,
}

fn recover(contents: [u8]) -> Recovered {
  header = read_header(contents)
  frames = framing.split(contents, header.size, header.salt)
  var recovered = Store.new(), has_checkpoint = false, ends_with_changes = false
  for frame in frames.whole {
    damaged = Damaged { offset: frame.offset }
    match bytes.try_decode<Record>(frame.payload) {
      some(:checkpoint(piece)) if not has_checkpoint => {
        recovered.load(piece) catch _ { fail damaged }
        has_checkpoint = piece is :end(_, _)
      }
      some(:changes(changes)) if has_checkpoint => {
        ends_with_changes = not changes.is_empty()
        for change in changes {
          if not recovered.replay(change) { fail damaged }
        }
      }
      else => fail damaged
    }
  }

  // A checkpoint is saved whole, so a crash can't have torn it.
  if not has_checkpoint { fail Damaged { offset: frames.end } }
  Recovered {
    store: recovered,
    salt: header.salt,
    end: frames.end,
    ending: ending_of(contents[..frames.end]),
    torn_size: contents.size - frames.end,
    ends_with_changes,
  }
}
