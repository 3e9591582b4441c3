// Why a checkpoint's pieces hold all of a store, and why loading them rebuilds it.
part of store

spec fn is_followed_by(pieces: [Piece], piece: Piece) -> Bool {
  (every index: Index {
    declares(pieces + [piece], index)
      == (declares(pieces, index) or (piece is :index(declared) and declared == index))
  })
    and every when: Version {
      every table: Text {
        every row: SharedRow {
          saves(pieces + [piece], table, row, when)
            == (saves(pieces, table, row, when)
              or (piece is :revisions(name, revisions)
                and name == table
                and entries.lists(revisions, row, when)))
        }
      }
    }
}

proof fn one_more_piece(pieces: [Piece], piece: Piece) { claim is_followed_by(pieces, piece) }

// The pieces have all of these tables, and this much of one more.
spec fn Store.has_saved(
  self,
  pieces: [Piece],
  tables: SpecSet<Text>,
  next: Text,
  indexes: [Index],
  revisions: [Revision],
) -> Bool {
  opaque
  (every index: Index {
    declares(pieces, index)
      == (indexes.has(index)
        or (tables.has(index.table) and @has_index(index) and not index.fields.is_empty()))
  })
    and every when: Version {
      every table: Text {
        every row: SharedRow {
          if when >= @oldest {
            saves(pieces, table, row, when)
              == ((tables.has(table) and @holds(table, row, when))
                or (table == next and entries.lists(revisions, row, when)))
          }
        }
      }
    }
}

proof fn saving_index(
  store: Store,
  pieces: [Piece],
  tables: SpecSet<Text>,
  table: Text,
  declared: List<Index>,
  done: Int,
) {
  require 0 <= done < declared.size, store.has_saved(pieces, tables, table, declared[..done], [])
  claim store.has_saved(
    pieces + [Piece.index(declared[done])],
    tables,
    table,
    declared[..done + 1],
    [],
  )
}

proof fn saving_revisions(
  store: Store,
  pieces: [Piece],
  tables: SpecSet<Text>,
  table: Text,
  declared: [Index],
  revisions: List<Revision>,
  start: Int,
  end: Int,
) {
  require 0 <= start <= end <= revisions.size,
    store.has_saved(pieces, tables, table, declared, revisions[..start])
  claim store.has_saved(
    pieces + [Piece.revisions(table, revisions[start..end])],
    tables,
    table,
    declared,
    revisions[..end],
  )
}

proof fn saving_table(
  store: Store,
  pieces: [Piece],
  tables: SpecSet<Text>,
  table: Text,
  declared: List<Index>,
  revisions: [Revision],
) {
  require store.catalog.by_table.get(table) == declared,
    store.has_saved(pieces, tables, table, declared, revisions)
  require every when: Version {
    every row: SharedRow {
      if when >= store.oldest {
        entries.lists(revisions, row, when) == store.holds(table, row, when)
      }
    }
  }

  claim store.has_saved(pieces, tables.with_key(table), "", [], [])
}

proof fn saving_all(store: Store, pieces: [Piece], tables: SpecSet<Text>) {
  require store.has_saved(pieces, tables, "", [], []),
    every name: Text { tables.has(name) == store.catalog.by_table.has(name) }
  claim store.has_contents_of(pieces + [Piece.end(store.oldest, store.version)])
}

// The table has the rows that these revisions give it, and all the tables have what they had.
spec fn gains(
  before: Entries,
  after: Entries,
  version: Int,
  table: Text,
  revisions: [Revision],
) -> Bool {
  every other: Text {
    every row: SharedRow {
      place = keys.row_key(other, row.key)
      (after.at(place, version) == row)
        == (before.at(place, version) == row
          or (other == table and entries.lists(revisions, row, version)))
    }
  }
}

spec fn Store.has_gained(self, before: Store, table: Text, revisions: [Revision]) -> Bool {
  every when: Version {
    if when >= @oldest { gains(before.entries, @entries, when, table, revisions) }
  }
}

proof fn same_pieces(store: Store, a: [Piece], b: [Piece]) {
  require store.has_contents_of(a), every piece: Piece { a.has(piece) == b.has(piece) }
  claim store.has_contents_of(b)

  prove (every piece in a { b.has(piece) }) and every piece in b { a.has(piece) }
}
