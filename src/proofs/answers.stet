// Why a scan of an index finds a selection's rows, and no other list would do.
part of store

spec fn key_for(index: Index, row: Row) -> [u8] { index.place(index.values_of(row) else [], :at) }

proof fn row_is_examined(
  store: Store,
  selection: Selection,
  reading: Reading,
  version: Version,
  row: SharedRow,
) {
  require selection.is_spanned_by(reading),
    store.has_index(selection.index),
    version >= store.oldest
  claim if selection.examines(reading.rows, row)
      and store.holds(selection.index.table, row, version) {
    store.entries.at(key_for(selection.index, row), version) == row
      and reading.examined.spans(key_for(selection.index, row))
  }
}

proof fn keys_answer(
  store: Store,
  selection: Selection,
  scan: Scan,
  version: Version,
  found: [IndexKey],
  reading: Reading,
) {
  require store.has_index(selection.index), version >= store.oldest, selection.is_done_by(scan)
  require store.entries.finds(scan, version, found, reading)
  claim store.finds(selection, version, reading)

  rows = reading.rows
  prove indexes_agree(store.entries, store.catalog, version)
  prove every i in 0..rows.size { selection.index.is_key_of(rows[i], found[i]) }
  prove every j in 0..rows.size {
    every i in 0..j { selection.lists_before(rows[i], rows[j]) }
  } by {
    selections.lists_by_key(selection, rows[i], found[i], rows[j], found[j])
  }

  if selection.limit == rows.size {
    selections.stopping_spans(selection, scan, reading, found[rows.size - 1])
  }

  prove selection.is_spanned_by(reading)

  prove every i in 0..rows.size {
    store.holds(selection.index.table, rows[i], version) and selection.examines(rows, rows[i])
  }

  prove every row: SharedRow {
    if store.holds(selection.index.table, row, version) and selection.examines(rows, row) {
      rows.has(row)
    }
  } by {
    row_is_examined(store, selection, reading, version, row)
  }
}

proof fn scan_answers(
  store: Store,
  selection: Selection,
  scan: Scan,
  version: Version,
  reading: Reading,
) {
  require store.has_index(selection.index), version >= store.oldest, selection.is_done_by(scan)
  require store.entries.gives(scan, version, reading)
  claim store.finds(selection, version, reading)

  prove every found: entries.Found {
    if store.entries.finds(scan, version, found.keys, reading) {
      store.finds(selection, version, reading)
    }
  } by {
    keys_answer(store, selection, scan, version, found.keys, reading)
  }
}

proof fn selects_one_list(
  store: Store,
  selection: Selection,
  version: Int,
  a: List<SharedRow>,
  b: List<SharedRow>,
) {
  require store.selects(selection, version, a), store.selects(selection, version, b)
  claim a == b

  agree_as_far_as(store, selection, version, a, b, min(a.size, b.size))
  if a.size < b.size { has_no_more(store, selection, version, a, b, a.size) }
  if b.size < a.size { has_no_more(store, selection, version, b, a, b.size) }
}

proof fn agree_as_far_as(
  store: Store,
  selection: Selection,
  version: Int,
  a: List<SharedRow>,
  b: List<SharedRow>,
  count: Int,
) {
  require store.selects(selection, version, a),
    store.selects(selection, version, b),
    0 <= count <= min(a.size, b.size)
  decreases count
  claim every i in 0..count { a[i] == b[i] }

  if count > 0 {
    at = count - 1
    agree_as_far_as(store, selection, version, a, b, at)
    has_no_more(store, selection, version, a, b, at)
    has_no_more(store, selection, version, b, a, at)
  }
}

// If two answers start alike, the next row of one can't be missing from the other, or come sooner.
proof fn has_no_more(
  store: Store,
  selection: Selection,
  version: Int,
  a: List<SharedRow>,
  b: List<SharedRow>,
  at: Int,
) {
  require store.selects(selection, version, a),
    store.selects(selection, version, b),
    0 <= at <= a.size,
    at < b.size
  require every i in 0..at { a[i] == b[i] }
  claim at < a.size and (a[at] == b[at] or selection.lists_before(a[at], b[at]))
  claim not (selection.lists_before(a[at], b[at]) and selection.lists_before(b[at], a[at]))

  selections.lists_one_way(selection, b[at], b[at])
  if at < a.size {
    selections.lists_one_way(selection, a[at], b[at])
    selections.lists_in_a_chain(selection, a[at], a[a.size - 1], b[at])
  }
}

pub proof fn answer_is_ordered(store: Store, query: Query, version: Int, rows: [ResultRow]) {
  require store.answers(query, version, rows)
  claim query.order().is_order_of(rows)

  if query.selection_for(none) is some(selection) {
    prove every i in 0..rows.size {
      every j in 0..rows.size { selection.lists_before(rows[i].row, rows[j].row) == (i < j) }
    } by {
      selections.lists_one_way(selection, rows[i].row, rows[j].row)
    }
  }
}
