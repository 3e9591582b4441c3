// Which commits can change a query's answer.
part of store

// A query has one answer at each version, so a client that was once sent it and a store that works
// it out again have the same rows.
pub proof fn has_one_answer(
  store: Store,
  query: Query,
  version: Int,
  a: List<ResultRow>,
  b: List<ResultRow>,
) {
  require store.answers(query, version, a), store.answers(query, version, b)
  claim a == b

  if query.selection_for(none) is some(selection) {
    selects_one_list(store, selection, version, results.own_rows(a), results.own_rows(b))
  }
}

// An answer stays right for as long as the rows that it examined stay as they are.
pub proof fn answer_stays_right(
  before: Store,
  from: Int,
  after: Store,
  to: Int,
  query: Query,
  rows: List<ResultRow>,
) {
  require before.answers(query, from, rows)
  require every index: Index {
    every row: SharedRow {
      if query.examines(none, rows, index, row) {
        after.holds(index.table, row, to) == before.holds(index.table, row, from)
      }
    }
  }

  claim after.answers(query, to, rows)
}

proof fn quiet_entries_keep(
  store: Store,
  query: Query,
  answer: Answer,
  from: Version,
  to: Version,
) {
  require store.gives(query, from, answer), store.oldest <= from <= to
  require every key: IndexKey {
    if keys.any_spans(answer.examined, key) {
      store.entries.at(key, to) == store.entries.at(key, from)
    }
  }

  claim store.gives(query, to, answer)

  prove every index: Index {
    every row: SharedRow {
      if query.examines(none, answer.rows, index, row) {
        store.holds(index.table, row, to) == store.holds(index.table, row, from)
      }
    }
  } by {
    examined_row_has_entry(store, query, answer, from, index, row)
    examined_row_has_entry(store, query, answer, to, index, row)
  }
}

// Within what a query examined, an index's entries are its table's rows.
proof fn examined_row_has_entry(
  store: Store,
  query: Query,
  answer: Answer,
  version: Version,
  index: Index,
  row: SharedRow,
) {
  require query.is_spanned_by(answer), store.has_examined_indexes(query, none, answer.rows)
  require query.examines(none, answer.rows, index, row), version >= store.oldest
  claim store.holds(index.table, row, version)
    == (store.entries.at(key_for(index, row), version) == row)
  claim if store.holds(index.table, row, version) {
    keys.any_spans(answer.examined, key_for(index, row))
  }
}

proof fn changed_entry_touches(
  store: Store,
  query: Query,
  answer: Answer,
  commit: Version,
  key: IndexKey,
) {
  require query.is_spanned_by(answer), store.has_examined_indexes(query, none, answer.rows)
  require commit > store.oldest, keys.any_spans(answer.examined, key)
  require store.entries.at(key, commit) != store.entries.at(key, commit - 1)
  claim store.touches(query, answer.rows, commit)
}

proof fn changes_touch(store: Store, query: Query, answer: Answer, since: Version) {
  require store.gives(query, since, answer),
    since >= store.oldest,
    answer.examined.any(interval => store.entries.changes_after(interval, since))
  claim store.has_touched(query, answer.rows, since)

  prove every key: IndexKey {
    every commit: Version {
      if keys.any_spans(answer.examined, key)
          and commit > since
          and store.entries.at(key, commit) != store.entries.at(key, commit - 1) {
        store.has_touched(query, answer.rows, since)
      }
    }
  } by {
    changed_entry_touches(store, query, answer, commit, key)
  }
}

// A commit reports a key in what a query examined just when it has changed a row there. If it
// hasn't, the query's answer is still right.
pub proof fn reports_touches(store: Store, touched: List<IndexKey>, query: Query, answer: Answer) {
  require store.oldest < store.version,
    store.reports_changes(touched),
    store.gives(query, store.version - 1, answer)
  claim touched.any(key => keys.any_spans(answer.examined, key))
    == store.touches(query, answer.rows, store.version)
  claim store.touches(query, answer.rows, store.version)
    or store.gives(query, store.version, answer)

  if touched.first_where(key => keys.any_spans(answer.examined, key)) is some(key) {
    changed_entry_touches(store, query, answer, store.version, key)
  } else {
    quiet_entries_keep(store, query, answer, store.version - 1, store.version)
  }
}
