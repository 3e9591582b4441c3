// Which commits can change a query's answer.
part of store

// A query has one answer at each version, so a client that was once sent it and a store that works
// it out again have the same rows.
pub proof fn has_one_answer(
  store: Store,
  query: Query,
  version: Int,
  a: List<ResultRow>,
  b: List<ResultRow>,
) {
  require store.answers(query, version, a), store.answers(query, version, b)
  claim a == b

  has_one_answer_for(store, query, none, version, a, b)
}

proof fn has_one_answer_for(
  store: Store,
  query: Query,
  outer: SharedRow?,
  version: Int,
  a: List<ResultRow>,
  b: List<ResultRow>,
) {
  require store.answers_for(query, outer, version, a), store.answers_for(query, outer, version, b)
  claim a == b

  if query.selection_for(outer) is some(selection) {
    selects_one_list(store, selection, version, results.own_rows(a), results.own_rows(b))
    prove every i in 0..a.size { a[i] == b[i] } by {
      prove every at in 0..query.inner.size { a[i].lists()[at] == b[i].lists()[at] } by {
        has_one_answer_for(
          store,
          query.inner[at].query,
          a[i].row,
          version,
          a[i].lists()[at].rows,
          b[i].lists()[at].rows,
        )
      }
    }
  }
}

// An answer stays right for as long as the rows that it examined stay as they are.
pub proof fn answer_stays_right(
  before: Store,
  from: Int,
  after: Store,
  to: Int,
  query: Query,
  rows: List<ResultRow>,
) {
  require before.answers(query, from, rows)
  require every index: Index {
    every row: SharedRow {
      if query.examines(none, rows, index, row) {
        after.holds(index.table, row, to) == before.holds(index.table, row, from)
      }
    }
  }

  claim after.answers(query, to, rows)

  stays_right_for(before, from, after, to, query, none, rows)
}

proof fn stays_right_for(
  before: Store,
  from: Int,
  after: Store,
  to: Int,
  query: Query,
  outer: SharedRow?,
  rows: List<ResultRow>,
) {
  require before.answers_for(query, outer, from, rows)
  require every index: Index {
    every row: SharedRow {
      if query.examines(outer, rows, index, row) {
        after.holds(index.table, row, to) == before.holds(index.table, row, from)
      }
    }
  }

  claim after.answers_for(query, outer, to, rows)

  if query.selection_for(outer) is some(selection) {
    prove every found in rows {
      every at, named in query.inner {
        after.answers_for(named.query, found.row, to, found.lists()[at].rows)
      }
    } by {
      stays_right_for(before, from, after, to, named.query, found.row, found.lists()[at].rows)
    }
  }
}

proof fn quiet_entries_keep(
  store: Store,
  query: Query,
  answer: Answer,
  from: Version,
  to: Version,
) {
  require store.gives(query, from, answer), store.oldest <= from <= to
  require every key: IndexKey {
    if keys.any_spans(answer.examined, key) {
      store.entries.at(key, to) == store.entries.at(key, from)
    }
  }

  claim store.gives(query, to, answer)
  claim if to == from + 1 { not store.touches(query, answer.rows, to) }

  prove every index: Index {
    every row: SharedRow {
      if query.examines(none, answer.rows, index, row) {
        store.holds(index.table, row, to) == store.holds(index.table, row, from)
      }
    }
  } by {
    examined_row_has_entry(store, query, answer, from, index, row)
    examined_row_has_entry(store, query, answer, to, index, row)
  }

  answer_stays_right(store, from, store, to, query, answer.rows)
}

// Within what a query examined, an index's entries are its table's rows.
proof fn examined_row_has_entry(
  store: Store,
  query: Query,
  answer: Answer,
  version: Version,
  index: Index,
  row: SharedRow,
) {
  require query.is_spanned_by(answer), store.has_examined_indexes(query, none, answer.rows)
  require query.examines(none, answer.rows, index, row), version >= store.oldest
  claim store.holds(index.table, row, version)
    == (store.entries.at(key_for(index, row), version) == row)
  claim if store.holds(index.table, row, version) {
    keys.any_spans(answer.examined, key_for(index, row))
  }
}

proof fn changed_entry_touches(
  store: Store,
  query: Query,
  answer: Answer,
  commit: Version,
  key: IndexKey,
) {
  require query.is_spanned_by(answer), store.has_examined_indexes(query, none, answer.rows)
  require commit > store.oldest, keys.any_spans(answer.examined, key)
  require store.entries.at(key, commit) != store.entries.at(key, commit - 1)
  claim store.touches(query, answer.rows, commit)

  if (store.entries.at(key, commit) else store.entries.at(key, commit - 1)) is some(row) {
    prove indexes_agree(store.entries, store.catalog, commit)
    prove every index: Index {
      if index.is_key_of(row, key) { store.touches(query, answer.rows, commit) }
    } by {
      // The entry has the row at just one of the two versions, and so does the table.
      examined_row_has_entry(store, query, answer, commit, index, row)
      examined_row_has_entry(store, query, answer, commit - 1, index, row)
    }
  }
}

proof fn changes_touch(store: Store, query: Query, answer: Answer, since: Version) {
  require store.gives(query, since, answer),
    since >= store.oldest,
    answer.examined.any(interval => store.entries.changes_after(interval, since))
  claim store.has_touched(query, answer.rows, since)

  prove every key: IndexKey {
    every commit: Version {
      if keys.any_spans(answer.examined, key)
          and commit > since
          and store.entries.at(key, commit) != store.entries.at(key, commit - 1) {
        store.has_touched(query, answer.rows, since)
      }
    }
  } by {
    changed_entry_touches(store, query, answer, commit, key)
  }
}

// A commit reports a key in what a query examined just when it has changed a row there. If it
// hasn't, the query's answer is still right.
pub proof fn reports_touches(store: Store, touched: List<IndexKey>, query: Query, answer: Answer) {
  require store.oldest < store.version,
    store.reports_changes(touched),
    store.gives(query, store.version - 1, answer)
  claim touched.any(key => keys.any_spans(answer.examined, key))
    == store.touches(query, answer.rows, store.version)
  claim store.touches(query, answer.rows, store.version)
    or store.gives(query, store.version, answer)

  if touched.any(key => keys.any_spans(answer.examined, key)) {
    prove every key: IndexKey {
      if touched.has(key) and keys.any_spans(answer.examined, key) {
        store.touches(query, answer.rows, store.version)
      }
    } by {
      changed_entry_touches(store, query, answer, store.version, key)
    }
  } else {
    quiet_entries_keep(store, query, answer, store.version - 1, store.version)
  }
}
