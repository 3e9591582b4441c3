// Tables and their indexes, at every version, all in memory. This file makes the changes, such as
// commits and new indexes. answers.stet reads the store, and checkpoints.stet saves and loads it.
part answers, checkpoints, store_terms
part proofs/store, proofs/answers, proofs/related, proofs/touches, proofs/checkpoints

import bytes { Bytes }
import ./catalog { Catalog }
import ./entries { Entries }
import ./keys { Index, IndexKey, Interval }
import ./queries { Answer, Query }
import ./results { Related, ResultRow }
import ./revisions { Revision, Version }
import ./rows { Fields, Row, SharedRow, Value }
import ./scans { Reading, Scan }
import ./selections { Selection }

// Replaces a row, or deletes it if `fields` is none.
pub data Write { table: Text, key: Value, fields: Fields? }

// What has to be saved for the store to be rebuilt.
pub type Change = add_index(Index) | commit(Version, List<Write>)

pub Change is Bytes

// It can be read at any version from `oldest` to `version`.
pub type Store {
  pub readonly oldest: Version = 0,
  pub readonly version: Version = 0,
  catalog: Catalog = Catalog.new(),
  entries: Entries = Entries.new(),
}
  claim @oldest <= @version and @entries.latest <= @version

  // At each version, every index has exactly its table's rows that have its fields.
  claim every when: Version {
    if when >= @oldest { indexes_agree(@entries, @catalog, when) }
  }

  // Even at a version that's forgotten, what's left is under its own row's key, in a declared
  // index.
  claim keys_fit(@entries, @catalog)

pub fn Store.new() -> Store {
  claim result.version == 0 and result.oldest == 0
  claim result.has_contents_of([])

  Store {}
}

pub fn Store.has_version(self, version: Version) -> Bool { @oldest <= version <= @version }

pub fn Store.has_index(self, index: Index) -> Bool { @catalog.has(index) }

// The new index covers earlier versions too.
pub fn Store.add_index(edit self, index: Index) {
  require not @has_index(index)
  claim @has_added(old self, index)

  revisions = @revisions(index.table)
  for done, revision in revisions {
    // The new index has the revisions so far, and no other entry has changed.
    invariant is_indexed(old @entries, @entries, index, revisions[..done])

    spec before = @entries
    found = index.key_of(revision.row)
    spec entry_key = found
    if take found is some(key) {
      proof new_index_has_room(old self, @entries, index, revisions, done, key)
      @entries.restore(key, revision)
    }

    proof indexing_one_more(
      old @entries,
      before,
      @entries,
      index,
      revisions[..done],
      revision,
      entry_key,
    )
  }

  @catalog.add(index)
  proof indexing_fits(old self, @entries, @catalog, index, revisions)
  prove every when: Version {
    if when >= @oldest {
      indexes_agree(@entries, @catalog, when) and has_same_rows(old @entries, @entries, when)
    }
  } by {
    indexing_all(old @entries, old @catalog, @entries, @catalog, index, revisions, when)
  }
}

// Returns every row that the table has, or has had at a version that's kept.
fn Store.revisions(self, table: Text) -> List<Revision> {
  claim every revision in result { (revision.until else revision.since) <= @version }
  claim entries.are_in_order(result)
  claim every when: Version {
    every row: SharedRow {
      if when >= @oldest {
        entries.lists(result, row, when) == (@row(table, row.key, when) == row)
      }
    }
  }

  whole = Index { table }.everything()
  found = @entries.revisions(whole)
  proof table_has_only_its_rows(self, table, whole)
  prove every when: Version {
    every row: SharedRow {
      if when >= @oldest {
        entries.lists(found, row, when) == (@row(table, row.key, when) == row)
      }
    }
  } by {
    table_lists_rows(@entries, @catalog, when, table, whole, row)
  }

  found
}

// Makes all the writes as one new version, and returns the keys of the entries that changed. Only
// the last write to each row counts.
pub fn Store.commit(edit self, writes: [Write]) -> List<IndexKey> {
  claim @has_committed(old self, writes) and @reports_changes(result)

  proof @entries.have_settled(@version)
  @version += 1
  var written = Set<IndexKey>(), touched = List<IndexKey>()
  for at, write in reverse writes {
    invariant @version == old @version + 1 and @oldest == old @oldest
    invariant @has_indexes_of(old self)
    invariant has_same_entries(old @entries, @entries, old @version)
    invariant @reports_changes(touched)
    invariant has_written(@entries, @version, writes[at..], written)

    spec (before, was_written) = (@entries, written)
    row_key = Index { table: write.table }.encode(:at([write.key]))
    if written.add(row_key) { @write(write, row_key, edit touched) }
    proof making_one_more(
      before,
      @entries,
      @version,
      writes[at + 1..],
      was_written,
      written,
      write,
      row_key,
    )
    prove writes[at..] == [write] + writes[at + 1..]
  }

  touched
}

// Makes one write as part of the latest version, which hasn't changed that row yet.
fn Store.write(edit self, write: Write, row_key: IndexKey, edit touched: List<IndexKey>) {
  proved require @oldest < @version, row_key == keys.row_key(write.table, write.key)
  proved require @entries.at(row_key, @version) == @entries.at(row_key, @version - 1)
  proved require @reports_changes(touched)
  claim @version == old @version and @oldest == old @oldest
  claim @has_indexes_of(old self)
  claim has_same_entries(old @entries, @entries, @version - 1)
  claim makes(old @entries, @entries, @version, write)
  claim @reports_changes(touched)

  before = @entries.get(row_key)
  after = write.fields.map(fields => Frozen.of(Row { key: write.key, fields }))
  if before == after { return }

  if after is not none { @catalog.add_table(write.table) }
  spec var gone = List<IndexKey>()
  spec var new = List<IndexKey>()
  if before is some(row) {
    found = @catalog.entry_keys(write.table, row)
    spec gone = found
    for done, key in take found {
      invariant @entries.latest <= @version
        and is_edited(old @entries, @entries, @version, gone[..done], [], none)
      invariant touched == old touched + gone[..done]

      @entries.remove(key, @version)
      touched.push(key)
    }
  }

  if after is some(row) {
    found = @catalog.entry_keys(write.table, row)
    spec new = found
    proof entries_follow_row(
      old @entries,
      old @catalog,
      @catalog,
      @version - 1,
      write.table,
      row,
      new,
    )
    for done, key in take found {
      invariant @entries.latest <= @version
        and is_edited(old @entries, @entries, @version, gone, new[..done], after)
      invariant touched == old touched + gone + new[..done]

      @entries.add(key, row, @version)
      touched.push(key)
    }
  }

  proof adding_fits(old self, @entries, @catalog, write.table, after, new)
  proof writing(old self, @entries, @catalog, write.table, write.key, gone, new, after)
}

// Makes a saved change again. Returns false if it can't be the one that comes next.
pub fn Store.replay(edit self, change: Change) -> Bool {
  claim result == match change {
    :add_index(index) => not (old self).has_index(index)
    :commit(version, _) => version == old @version + 1
  }

  claim if result { @has_made(old self, change) } else { identical(self, old self) }

  match change {
    :add_index(index) if not @has_index(index) => @add_index(index)
    :commit(version, writes) if version - 1 == @version => _ = @commit(writes)
    else => return false
  }

  true
}

pub fn Store.forget_before(edit self, oldest: Version) {
  require @has_version(oldest)
  claim @oldest == oldest
    and @version == old @version
    and @keeps_rows_of(old self, oldest, @version)
  claim @has_indexes_of(old self)

  @entries.forget_before(oldest)
  @oldest = oldest
}

pub fn Store.renumber(edit self, version: Version) {
  require version > @version
  claim @has_renumbered(old self, version)

  @version = version
  @forget_before(version)
}
