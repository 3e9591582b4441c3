// Recovery, from files that a crash, a bad disk or a bug has left.
import sim { Sim }
import system { FakeDisk }
import ./keys { Index }
import ./queries { Query }
import ./results { ResultRow }
import ./revisions { Revision, Version }
import ./rows { Fields, Row, SharedRow, Value }
import ./store { Write }

with Fs, Disk, FileInfo, FileControl = FakeDisk.new()

const salt: Salt = 7

fn journal_of(payloads: [List<u8>]) -> List<u8> {
  var file = header_with(salt)
  for payload in payloads { file.append(framing.frame(payload, file.size, salt)) }
  file
}

fn checkpoint_at(version: Int) -> List<u8> { bytes.encode(Record.checkpoint(:end(0, version))) }
fn saved(change: Change) -> List<u8> { bytes.encode(Record.changes([change])) }

test "changes carry on from the checkpoint's version" {
  file = journal_of([checkpoint_at(4), saved(:commit(5, [])), saved(:commit(6, []))])
  found = recover(file)
  expect found.store.version == 6 and found.end == file.size
}

test "a frame that can't come next is damage, and isn't skipped" {
  index = Index { table: "t", fields: ["n"] }
  good = [checkpoint_at(0), saved(:add_index(index)), saved(:commit(1, []))]
  bad: List<u8> = each(
    saved(:commit(1, [])),
    saved(:commit(3, [])),
    saved(:add_index(index)),
    checkpoint_at(1),
    [0xff],
  )

  offset = journal_of(good).size
  _ = recover(journal_of([good[0], good[1], good[2], bad, saved(:commit(2, []))])) catch e {
    expect e is Damaged(damage) and damage.offset == offset
    return
  }

  panic("the journal was accepted")
}

test "changes can't come before the checkpoint's end" {
  expect recover(journal_of([saved(:commit(1, [])), checkpoint_at(1)])) fails Damaged { offset: 24 }
}

fn checkpoint_of(pieces: [Piece]) -> List<u8> {
  journal_of(pieces.map(piece => bytes.encode(Record.checkpoint(piece))))
}

// A revision of the row that has the key 1.
fn revision(table: Text, n: Int, since: Version, until: Version?) -> Piece {
  row = Row { key: :number(1), fields: Fields.of(Map.of_pairs([("n", Value.number(n))])) }
  :revisions(table, [Revision { row: Frozen.of(row), since, until }])
}

const by_n = Index { table: "t", fields: ["n"] }

test "a piece that can't come next in its checkpoint is damage" {
  good = [Piece.index(by_n), revision("t", 7, 2, 4)]
  bad: Piece = each(
    :index(by_n),
    :index(Index { table: "t" }),
    revision("t", 8, 3, none),
    revision("t", 7, 4, none),
    revision("t", 8, 5, 5),
    revision("u", 7, 0, none),
    :end(0, 3),
    :end(5, 4),
  )

  offset = checkpoint_of(good).size
  _ = recover(checkpoint_of([good[0], good[1], bad, :end(0, 9)])) catch e {
    expect e is Damaged(damage) and damage.offset == offset
    return
  }

  panic("the journal was accepted")
}

fn any_piece() -> Piece {
  until = if Sim.below(3) == 0 { none } else { some(Sim.below(8)) }
  match Sim.below(8) {
    0 => :index(sim.one_of([by_n, Index { table: "t" }]))
    1 => :end(Sim.below(8), Sim.below(8))
    else => revision("t", Sim.below(2), Sim.below(8), until)
  }
}

fn rows_at(pieces: [Piece], version: Version) -> List<SharedRow> {
  var rows = List<SharedRow>()
  for piece in pieces {
    :revisions(_, revisions) = piece else continue
    for kept in revisions {
      if kept.since <= version < (kept.until else version + 1) { rows.push(kept.row) }
    }
  }

  rows
}

test "any pieces are refused as damage, or give a store with just their rows" (count: u8) {
  var pieces = List.filled_by(Int(count) % 5, _ => any_piece())
  pieces.push(:end(Sim.below(8), 7))
  found = recover(checkpoint_of(pieces)) catch Damaged(_) { return }

  loaded = found.store
  for index in [by_n, Index { table: "t" }].filter(index => loaded.has_index(index)) {
    for version in loaded.oldest..=loaded.version {
      expect loaded.read(Query { index }, version).rows
        == rows_at(pieces, version).map(row => ResultRow { row })
    }
  }
}

// Makes this many more commits, and returns the journal's bytes.
fn after_commits(folder: Path, count: Int) -> List<u8> {
  var (opened, current) = open(folder)
  for done in 1..=count { opened.append([:commit(current.version + done, [])]) }
  io.read("{folder}/journal")
}

fn version_in(folder: Path) -> Int { open(folder).1.version }

fn compact(folder: Path) {
  var (opened, current) = open(folder)
  opened.start_over(current)
}

// A torn write can hold any value, and a disk can show there what a deleted file had. So the worst
// that it can hold is what some other journal has at the same place.
test "nothing from another journal is taken for part of this one" (count: u8, is_earlier: Bool) {
  commits = Int(count) % 8
  other = after_commits(if is_earlier { "db" } else { "other" }, commits + 10)
  if is_earlier { compact("db") }
  own = after_commits("db", commits)
  version = version_in("db")

  var torn = own + other[own.size..]
  for _ in 0..Sim.below(3) { torn[own.size + Sim.below(torn.size - own.size)] = 0 }
  io.save("db/journal", torn)
  expect version_in("db") == version and io.read("db/journal") == own
}

fn commit_after(current: Store, size: Size) -> Change {
  :commit(current.version + 1, [Write { table: "t", key: :text("x".repeat(size)), fields: none }])
}

// Leaves a write that isn't synced, as a kill would.
fn Journal.kill_while_adding(take self, changes: List<Change>, bytes_missing: Size = 0) {
  frame = framing.frame(bytes.encode(Record.changes(changes)), @file.size, @salt)
  @file.add(frame[..frame.size - bytes_missing])
}

test "a commit lasts even if an earlier run couldn't sync what a killed one had written" {
  _ = after_commits("db", 1)

  // This needs new blocks, which the disk won't save later if their first sync fails.
  (opened, current) = open("db")
  opened.kill_while_adding([commit_after(current, 10_000)])
  Fs.failing_changes = [each(0..4)]
  _ = version_in("db") catch _ { 0 }
  Fs.failing_changes = []

  _ = after_commits("db", 1)
  version = version_in("db")
  Disk.restart(each(0..3))
  expect version_in("db") == version
}

// Does one thing to the store, and may be killed at it. `seen` is the latest version it has shown.
fn any_run(edit seen: Int) {
  var (opened, current) = open("db")
  expect current.version >= seen
  seen = current.version
  commit = commit_after(current, Sim.below(10_000))
  match Sim.below(6) {
    0 => opened.kill_while_adding([commit])
    1 => opened.kill_while_adding([commit], bytes_missing: 1 + Sim.below(20))
    2 => opened.kill_while_adding([])
    3 => opened.start_over(current)
    else => {
      opened.append([commit])
      seen += 1
      opened.close()
    }
  }
}

test "a version that was seen lasts, if each run may be killed and meet a disk error" (runs: u8) {
  var seen = 0
  for _ in 0..runs % 20 {
    Fs.failing_changes = [Sim.below(8)]
    any_run(edit seen) catch io.Error(_) {}
    Fs.failing_changes = []
    if Sim.below(4) == 0 { Disk.restart(Sim.below(10)) }
  }

  any_run(edit seen)
  Disk.restart(Sim.below(10))
  expect version_in("db") >= seen
}
