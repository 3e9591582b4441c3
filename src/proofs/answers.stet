// Why a scan of an index answers a query on its table, and which commits can change that answer.
part of store

// Within what a query examined, its index's entries are the table's rows that it examined.
proof fn entry_is_examined(
  store: Store,
  query: Query,
  reading: Reading,
  version: Version,
  key: IndexKey,
) {
  require query.is_spanned_by(reading), reading.examined.spans(key), version >= store.oldest
  claim if store.entries.at(key, version) is some(row) {
    query.index.is_key_of(row, key)
      and query.examines(reading.rows, row)
      and store.holds(query.index.table, row, version)
  }
}

spec fn key_for(query: Query, row: Row) -> [u8] {
  query.index.place(query.index.values_of(row) else [], :at)
}

proof fn row_is_examined(
  store: Store,
  query: Query,
  reading: Reading,
  version: Version,
  row: SharedRow,
) {
  require query.is_spanned_by(reading), store.has_index(query.index), version >= store.oldest
  claim if query.examines(reading.rows, row) and store.holds(query.index.table, row, version) {
    store.entries.at(key_for(query, row), version) == row
      and reading.examined.spans(key_for(query, row))
  }
}

proof fn keys_answer(
  store: Store,
  query: Query,
  scan: Scan,
  version: Version,
  found: [IndexKey],
  reading: Reading,
) {
  require store.has_index(query.index), version >= store.oldest, query.is_done_by(scan)
  require store.entries.finds(scan, version, found, reading)
  claim store.gives(query, version, reading)

  rows = reading.rows
  prove indexes_agree(store.entries, store.catalog, version)
  prove every i in 0..rows.size { query.index.is_key_of(rows[i], found[i]) }
  prove every j in 0..rows.size {
    every i in 0..j { query.lists_before(rows[i], rows[j]) }
  } by {
    queries.lists_by_key(query, rows[i], found[i], rows[j], found[j])
  }

  if query.limit == rows.size {
    queries.stopping_spans(query, scan, reading, found[rows.size - 1])
  }

  prove query.is_spanned_by(reading)

  prove every i in 0..rows.size {
    store.holds(query.index.table, rows[i], version) and query.examines(rows, rows[i])
  }

  prove every row: SharedRow {
    if store.holds(query.index.table, row, version) and query.examines(rows, row) { rows.has(row) }
  } by {
    row_is_examined(store, query, reading, version, row)
  }
}

proof fn scan_answers(store: Store, query: Query, scan: Scan, version: Version, reading: Reading) {
  require store.has_index(query.index), version >= store.oldest, query.is_done_by(scan)
  require store.entries.gives(scan, version, reading)
  claim store.gives(query, version, reading)

  prove every found: entries.Found {
    if store.entries.finds(scan, version, found.keys, reading) {
      store.gives(query, version, reading)
    }
  } by {
    keys_answer(store, query, scan, version, found.keys, reading)
  }
}

// A query has one answer at each version, so a client that was once sent it and a store that works
// it out again have the same rows.
pub proof fn has_one_answer(
  store: Store,
  query: Query,
  version: Int,
  a: List<SharedRow>,
  b: List<SharedRow>,
) {
  require store.answers(query, version, a), store.answers(query, version, b)
  claim a == b

  agree_as_far_as(store, query, version, a, b, min(a.size, b.size))
  if a.size < b.size { has_no_more(store, query, version, a, b, a.size) }
  if b.size < a.size { has_no_more(store, query, version, b, a, b.size) }
}

proof fn agree_as_far_as(
  store: Store,
  query: Query,
  version: Int,
  a: List<SharedRow>,
  b: List<SharedRow>,
  count: Int,
) {
  require store.answers(query, version, a),
    store.answers(query, version, b),
    0 <= count <= min(a.size, b.size)
  decreases count
  claim every i in 0..count { a[i] == b[i] }

  if count > 0 {
    at = count - 1
    agree_as_far_as(store, query, version, a, b, at)
    has_no_more(store, query, version, a, b, at)
    has_no_more(store, query, version, b, a, at)
  }
}

// If two answers start alike, the next row of one can't be missing from the other, or come sooner.
proof fn has_no_more(
  store: Store,
  query: Query,
  version: Int,
  a: List<SharedRow>,
  b: List<SharedRow>,
  at: Int,
) {
  require store.answers(query, version, a),
    store.answers(query, version, b),
    0 <= at <= a.size,
    at < b.size
  require every i in 0..at { a[i] == b[i] }
  claim at < a.size and (a[at] == b[at] or query.lists_before(a[at], b[at]))
  claim not (query.lists_before(a[at], b[at]) and query.lists_before(b[at], a[at]))

  queries.lists_one_way(query, b[at], b[at])
  if at < a.size {
    queries.lists_one_way(query, a[at], b[at])
    queries.lists_in_a_chain(query, a[at], a[a.size - 1], b[at])
  }
}

// An answer stays right for as long as the rows that it examined stay as they are.
pub proof fn answer_stays_right(
  before: Store,
  from: Int,
  after: Store,
  to: Int,
  query: Query,
  rows: List<SharedRow>,
) {
  require before.answers(query, from, rows)
  require every row: SharedRow {
    if query.examines(rows, row) {
      after.holds(query.index.table, row, to) == before.holds(query.index.table, row, from)
    }
  }

  claim after.answers(query, to, rows)
}

proof fn quiet_entries_keep(
  store: Store,
  query: Query,
  reading: Reading,
  from: Version,
  to: Version,
) {
  require store.gives(query, from, reading), store.oldest <= from <= to
  require every key: IndexKey {
    if reading.examined.spans(key) { store.entries.at(key, to) == store.entries.at(key, from) }
  }

  claim store.gives(query, to, reading)

  prove every row: SharedRow {
    if query.examines(reading.rows, row) {
      store.holds(query.index.table, row, to) == store.holds(query.index.table, row, from)
    }
  } by {
    quiet_entries_keep_row(store, query, reading, from, to, row)
  }
}

proof fn quiet_entries_keep_row(
  store: Store,
  query: Query,
  reading: Reading,
  from: Version,
  to: Version,
  row: SharedRow,
) {
  require query.is_spanned_by(reading),
    store.has_index(query.index),
    store.oldest <= from <= to,
    query.examines(reading.rows, row)
  require every key: IndexKey {
    if reading.examined.spans(key) { store.entries.at(key, to) == store.entries.at(key, from) }
  }

  claim store.holds(query.index.table, row, to) == store.holds(query.index.table, row, from)

  row_is_examined(store, query, reading, from, row)
  row_is_examined(store, query, reading, to, row)
  if store.holds(query.index.table, row, from) {
    entry_is_examined(store, query, reading, to, key_for(query, row))
  }

  if store.holds(query.index.table, row, to) {
    entry_is_examined(store, query, reading, from, key_for(query, row))
  }
}

proof fn changed_entry_touches(
  store: Store,
  query: Query,
  reading: Reading,
  commit: Version,
  key: IndexKey,
) {
  require query.is_spanned_by(reading),
    store.has_index(query.index),
    commit > store.oldest,
    reading.examined.spans(key)
  require store.entries.at(key, commit) != store.entries.at(key, commit - 1)
  claim store.touches(query, reading.rows, commit)

  entry_is_examined(store, query, reading, commit, key)
  if store.entries.at(key, commit) is some(row) {
    row_is_examined(store, query, reading, commit - 1, row)
  }
}

proof fn changes_touch(store: Store, query: Query, reading: Reading, since: Version) {
  require store.gives(query, since, reading),
    since >= store.oldest,
    store.entries.changes_after(reading.examined, since)
  claim store.has_touched(query, reading.rows, since)

  prove every key: IndexKey {
    every commit: Version {
      if reading.examined.spans(key)
          and commit > since
          and store.entries.at(key, commit) != store.entries.at(key, commit - 1) {
        store.has_touched(query, reading.rows, since)
      }
    }
  } by {
    changed_entry_touches(store, query, reading, commit, key)
  }
}

// A commit reports a key in what a query examined just when it has changed a row there. If it
// hasn't, the query's reading is still right.
pub proof fn reports_touches(
  store: Store,
  touched: List<IndexKey>,
  query: Query,
  reading: Reading,
) {
  require store.oldest < store.version,
    store.reports_changes(touched),
    store.gives(query, store.version - 1, reading)
  claim touched.any(key => reading.examined.spans(key))
    == store.touches(query, reading.rows, store.version)
  claim store.touches(query, reading.rows, store.version)
    or store.gives(query, store.version, reading)

  if touched.first_where(key => reading.examined.spans(key)) is some(key) {
    changed_entry_touches(store, query, reading, store.version, key)
  } else {
    quiet_entries_keep(store, query, reading, store.version - 1, store.version)
  }
}
