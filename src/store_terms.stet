// What a store holds, what changes it, what it answers and what a checkpoint has, in that order.
// The store's claims are in these terms.
part of store

// The row that a table has for a key at a version, if any.
pub spec fn Store.row(self, table: Text, key: Value, version: Int) -> SharedRow? {
  @entries.at(keys.row_key(table, key), version)
}

pub spec fn Store.holds(self, table: Text, row: SharedRow, version: Int) -> Bool {
  @row(table, row.key, version) == row
}

// Says whether this has the same rows at `version` as the other store has at `other_version`.
pub spec fn Store.has_rows_of(self, version: Int, other: Store, other_version: Int) -> Bool {
  every table: Text {
    every key: Value {
      @row(table, key, version) == other.row(table, key, other_version)
    }
  }
}

// Says whether the two have the same rows at each of these versions.
pub spec fn Store.keeps_rows_of(self, earlier: Store, from: Int, to: Int) -> Bool {
  every when: Version {
    every table: Text {
      every key: Value {
        if from <= when <= to { @row(table, key, when) == earlier.row(table, key, when) }
      }
    }
  }
}

pub spec fn Store.has_indexes_of(self, other: Store) -> Bool {
  every index: Index { @has_index(index) == other.has_index(index) }
}

pub spec fn Store.has_made(self, before: Store, change: Change) -> Bool {
  match change {
    :add_index(index) => not before.has_index(index) and @has_added(before, index)
    :commit(version, writes) => version == @version and @has_committed(before, writes)
  }
}

// There's one new index, and no other change.
pub spec fn Store.has_added(self, before: Store, index: Index) -> Bool {
  @version == before.version
    and @oldest == before.oldest
    and @keeps_rows_of(before, @oldest, Int.max_value())
    and every other: Index {
      @has_index(other) == (other == index or before.has_index(other))
    }
}

// There's one new version, which has all of the writes and no other change. No earlier one has any.
pub spec fn Store.has_committed(self, before: Store, writes: [Write]) -> Bool {
  @version == before.version + 1
    and @oldest == before.oldest
    and @has_indexes_of(before)
    and @keeps_rows_of(before, @oldest, before.version)
    and every table: Text {
      every key: Value {
        is_written(
          writes,
          table,
          key,
          before.row(table, key, before.version),
          @row(table, key, @version),
        )
      }
    }
}

// Says whether `row` is what a key has after these writes, if it had `before`.
pub spec fn is_written(
  writes: [Write],
  table: Text,
  key: Value,
  before: SharedRow?,
  row: SharedRow?,
) -> Bool {
  last =
    writes.last_where(write => write.table == table and write.key == key) else return row == before
  last.leaves(row)
}

pub spec fn Write.leaves(self, row: SharedRow?) -> Bool {
  fields = @fields else return row is none
  row is some(found) and found.key == @key and found.fields == fields
}

// Says whether these are just the keys whose entries the latest commit changed.
pub spec fn Store.reports_changes(self, touched: [IndexKey]) -> Bool {
  every key: IndexKey {
    touched.has(key) == (@entries.at(key, @version) != @entries.at(key, @version - 1))
  }
}

// `version` is the only one, and it has the rows and indexes that the latest had before.
pub spec fn Store.has_renumbered(self, before: Store, version: Int) -> Bool {
  @oldest == version
    and @version == version
    and @has_indexes_of(before)
    and @has_rows_of(version, before, before.version)
}

// Says whether it has the query's index, and that of every query inside it.
pub spec fn Store.has_indexes_for(self, query: Query) -> Bool {
  opaque
  every index: Index {
    if query.needs(index) { @has_index(index) }
  }
}

// Says whether these are the table's rows that match at that version, in order, up to the limit.
pub spec fn Store.selects(self, selection: Selection, version: Int, rows: [SharedRow]) -> Bool {
  opaque
  selection.can_list(rows) and every row: SharedRow {
    rows.has(row) == (@holds(selection.index.table, row, version) and selection.examines(rows, row))
  }
}

// Says whether `reading` has the selection's rows at that version, and just what it examined.
spec fn Store.finds(self, selection: Selection, version: Int, reading: Reading) -> Bool {
  @has_index(selection.index)
    and @selects(selection, version, reading.rows)
    and selection.is_spanned_by(reading)
}

// Says whether `rows` is the query's answer at that version.
pub spec fn Store.answers(self, query: Query, version: Int, rows: [ResultRow]) -> Bool {
  opaque
  @answers_for(query, none, version, rows)
}

// These are the rows that the query selects for `outer`. Each has the answer that each inner query
// gives for it, at the same version.
spec fn Store.answers_for(
  self,
  query: Query,
  outer: SharedRow?,
  version: Int,
  rows: [ResultRow],
) -> Bool {
  selection = query.selection_for(outer) else return rows.size == 0
  @selects(selection, version, results.own_rows(rows)) and every found in rows {
    (found.related is none) == (query.inner.size == 0)
      and found.lists().size == query.inner.size
      and every at, named in query.inner {
        found.lists()[at].name == named.name
          and @answers_for(named.query, found.row, version, found.lists()[at].rows)
      }
  }
}

// Says whether `answer` has the query's rows at that version, and just what it examined.
pub spec fn Store.gives(self, query: Query, version: Int, answer: Answer) -> Bool {
  @has_examined_indexes(query, none, answer.rows)
    and @answers(query, version, answer.rows)
    and query.is_spanned_by(answer)
}

spec fn Store.has_examined_indexes(
  self,
  query: Query,
  outer: SharedRow?,
  rows: [ResultRow],
) -> Bool {
  opaque
  every index: Index {
    every row: SharedRow {
      if query.examines(outer, rows, index, row) {
        @has_index(index) and index.values_of(row) is not none
      }
    }
  }
}

// Says whether that commit added, changed or removed a row that the query examined to find `rows`.
pub spec fn Store.touches(self, query: Query, rows: [ResultRow], commit: Int) -> Bool {
  opaque
  any index: Index {
    any row: SharedRow {
      query.examines(none, rows, index, row)
        and @holds(index.table, row, commit) != @holds(index.table, row, commit - 1)
    }
  }
}

pub spec fn Store.has_touched(self, query: Query, rows: [ResultRow], since: Int) -> Bool {
  any commit: Version { since < commit <= @version and @touches(query, rows, commit) }
}

// Says whether the pieces have just this store's indexes, and just its rows at each kept version.
pub spec fn Store.has_contents_of(self, pieces: [Piece]) -> Bool {
  (every index: Index {
    @has_index(index) == (index.fields.is_empty() or declares(pieces, index))
  })
    and every when: Version {
      every table: Text {
        every row: SharedRow {
          if when >= @oldest { @holds(table, row, when) == saves(pieces, table, row, when) }
        }
      }
    }
}

pub spec fn declares(pieces: [Piece], index: Index) -> Bool {
  any piece in pieces { piece is :index(declared) and declared == index }
}

pub spec fn saves(pieces: [Piece], table: Text, row: SharedRow, version: Int) -> Bool {
  any piece in pieces {
    piece is :revisions(name, revisions)
      and name == table
      and entries.lists(revisions, row, version)
  }
}

spec fn were_handed_over(pieces: [Piece]) -> Bool {
  every piece: Piece { pieces.has(piece) == hand_over(piece) returned _ }
}
