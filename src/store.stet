// Tables and their indexes, at every version. This is all in memory.
import bytes { Bytes }
import ./entries { Entries, Reading, Revision, Scan, Version }
import ./keys { Index, IndexKey, Interval }
import ./queries { Query }
import ./rows { Fields, Row, SharedRow, Value }

// Replaces a row, or deletes it if `fields` is none.
pub data Write { table: Text, key: Value, fields: Fields? }

// What has to be saved for the store to be rebuilt.
pub type Change = add_index(Index) | commit(Version, List<Write>)

pub Change is Bytes

// A checkpoint is a whole store, in pieces. Indexes come before their rows, and `end` comes last.
pub type Piece =
  | index(Index)
  | revisions(table: Text, List<Revision>)
  | end(oldest: Version, latest: Version)

pub Piece is Bytes

const revisions_per_piece = 4096

// It can be read at any version from `oldest` to `version`.
pub type Store {
  pub readonly oldest: Version = 0,
  pub readonly version: Version = 0,
  indexes: Map<Text, List<Index>> = Map(),  // Each table's declared indexes, if any.
  entries: Entries = Entries.new(),
}

pub fn Store.new() -> Store { Store {} }

// Says whether `reading` is what the query should give at the latest version.
pub spec fn Store.gives(self, query: Query, reading: Reading) -> Bool {
  @entries.gives(query.scan(), @entries.latest, reading)
}

pub fn Store.has_version(self, version: Version) -> Bool { @oldest <= version <= @version }

pub fn Store.has_index(self, index: Index) -> Bool {
  index.fields.is_empty() or (@indexes.get(index.table) is some(declared) and declared.has(index))
}

// The new index covers earlier versions too.
pub fn Store.add_index(edit self, index: Index) {
  require not @has_index(index)

  for revision in @entries.revisions(Index { table: index.table }.everything()) {
    if index.key_of(revision.row) is some(key) { @entries.restore(key, revision) }
  }

  @indexes.get_or_insert(index.table, []).push(index)
}

// Makes all the writes as one new version, and returns the keys of the entries that changed. Only
// the last write to each row counts.
pub fn Store.commit(edit self, writes: [Write]) -> List<IndexKey> {
  claim @version == old @version + 1

  // A query needn't be rerun unless it examined one of those keys: what it read is still right.
  claim every scan: Scan {
    every reading: Reading {
      if (old @entries).gives(scan, old @version, reading)
          and not result.any(key => reading.examined.contains(key)) {
        @entries.gives(scan, @version, reading)
      }
    }
  }

  @version += 1
  var written = Set<IndexKey>(), touched = List<IndexKey>()
  for write in reverse writes {
    row_key = Index { table: write.table }.encode(:at([write.key]))
    if not written.add(row_key) { continue }

    before = @entries.get(row_key)
    after = write.fields.map(fields => Frozen.of(Row { key: write.key, fields }))
    if before == after { continue }

    if before is some(row) {
      for key in take @entry_keys(write.table, row) {
        @entries.remove(key, @version)
        touched.push(key)
      }
    }

    if after is some(row) {
      _ = @indexes.get_or_insert(write.table, [])
      for key in take @entry_keys(write.table, row) {
        @entries.add(key, row, @version)
        touched.push(key)
      }
    }
  }

  touched
}

// Makes a saved change again. Returns false if it can't be the one that comes next.
pub fn Store.replay(edit self, change: Change) -> Bool {
  match change {
    :add_index(index) if not @has_index(index) => @add_index(index)
    :commit(version, writes) if version - 1 == @version => _ = @commit(writes)
    else => return false
  }

  true
}

pub fn Store.forget_before(edit self, oldest: Version) {
  require @has_version(oldest)

  @entries.forget_before(oldest)
  @oldest = oldest
}

pub fn Store.each_piece<E>(self, visit: fn(Piece) fails E) {
  for table, declared in @indexes {
    for index in declared { visit(:index(index)) }
    for some_rows in @entries.revisions(Index { table }.everything()).chunks(revisions_per_piece) {
      visit(:revisions(table, some_rows))
    }
  }

  visit(:end(@oldest, @version))
}

// Loading each piece of a checkpoint into a new store gives the store that it was taken from.
pub fn Store.load(edit self, piece: Piece) {
  match piece {
    :index(index) => @add_index(index)
    :revisions(table, revisions) => {
      _ = @indexes.get_or_insert(table, [])
      for revision in revisions {
        for key in take @entry_keys(table, revision.row) { @entries.restore(key, revision) }
      }
    }
    :end(oldest, latest) => (@oldest, @version) = (oldest, latest)
  }
}

pub fn Store.read(self, query: Query, version: Version) -> Reading {
  require @has_index(query.index), @has_version(version)
  claim if version == @version { @gives(query, result) }

  if version == @version {
    @entries.read(query.scan())
  } else {
    @entries.read_at(query.scan(), version)
  }
}

// Says whether a write has fallen within the interval since that version.
pub fn Store.has_changed(self, interval: Interval, since: Version) -> Bool {
  require @has_version(since)

  since < @version and @entries.has_changed(interval, since)
}

// Returns the keys of the row's entries, in its table and in each index that it has the fields for.
fn Store.entry_keys(self, table: Str, row: Row) -> List<IndexKey> {
  var found: List<IndexKey> = [Index { table }.encode(:at([row.key]))]
  if @indexes.get(table) is some(declared) {
    found.append(declared.filter_map(index => index.key_of(row)))
  }

  found
}
