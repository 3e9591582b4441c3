// Why reading each inner query for each row gives the whole answer, and all that it examined.
part of store

// Each of these lists is the answer that the query in its place gives for `outer`.
spec fn Store.answers_lists(
  self,
  query: Query,
  outer: SharedRow,
  version: Int,
  lists: [Related],
) -> Bool {
  lists.size <= query.inner.size and every at in 0..lists.size {
    lists[at].name == query.inner[at].name
      and @answers_for(query.inner[at].query, outer, version, lists[at].rows)
  }
}

spec fn Store.answers_inside(self, query: Query, version: Int, found: ResultRow) -> Bool {
  opaque
  (found.related is none) == (query.inner.size == 0)
    and found.lists().size == query.inner.size
    and @answers_lists(query, found.row, version, found.lists())
}

spec fn lists_examine(
  query: Query,
  outer: SharedRow,
  lists: [Related],
  index: Index,
  row: Row,
) -> Bool {
  opaque
  any at, named in query.inner {
    at < lists.size and named.query.examines(outer, lists[at].rows, index, row)
  }
}

spec fn rows_examine(query: Query, rows: [ResultRow], index: Index, row: Row) -> Bool {
  opaque
  any found in rows { lists_examine(query, found.row, found.lists(), index, row) }
}

// The intervals have come to span the row's entry in this index just if it has been examined.
spec fn Store.records(
  self,
  before: [Interval],
  after: [Interval],
  index: Index,
  row: SharedRow,
  is_examined: Bool,
) -> Bool {
  (not is_examined or (@has_index(index) and index.values_of(row) is not none))
    and every key: IndexKey {
      if index.is_key_of(row, key) {
        keys.any_spans(after, key) == (keys.any_spans(before, key) or is_examined)
      }
    }
}

proof fn one_more_row(query: Query, rows: [ResultRow], found: ResultRow) {
  claim every index: Index {
    every row: SharedRow {
      rows_examine(query, rows + [found], index, row)
        == (rows_examine(query, rows, index, row)
          or lists_examine(query, found.row, found.lists(), index, row))
    }
  }
}

proof fn all_rows(
  store: Store,
  query: Query,
  outer: SharedRow?,
  selection: Selection,
  version: Int,
  rows: [ResultRow],
) {
  require query.selection_for(outer) == selection
  require store.selects(selection, version, results.own_rows(rows))
  require every found in rows { store.answers_inside(query, version, found) }
  claim store.answers_for(query, outer, version, rows)
  claim every index: Index {
    every row: SharedRow {
      query.examines(outer, rows, index, row)
        == ((index == query.index and selection.examines(results.own_rows(rows), row))
          or rows_examine(query, rows, index, row))
    }
  }
}
