// Why the indexes stay in step with their tables.
part of store

// Each entry is that of a table's row, in an index that has been declared, and none is missing.
spec fn indexes_agree(entries: Entries, catalog: Catalog, version: Int) -> Bool {
  opaque
  (every key: IndexKey {
    if entries.at(key, version) is some(row) {
      any index: Index {
        catalog.has(index)
          and catalog.by_table.has(index.table)
          and index.is_key_of(row, key)
          and entries.at(keys.row_key(index.table, row.key), version) == row
      }
    }
  })
    and every index: Index {
      every row: SharedRow {
        if catalog.has(index)
            and entries.at(keys.row_key(index.table, row.key), version) == row
            and index.values_of(row) is some(values) {
          entries.at(index.place(values, :at), version) == row
        }
      }
    }
}

spec fn has_same_rows(before: Entries, after: Entries, version: Int) -> Bool {
  every table: Text {
    every key: Value {
      after.at(keys.row_key(table, key), version) == before.at(keys.row_key(table, key), version)
    }
  }
}

spec fn has_same_entries(before: Entries, after: Entries, up_to: Int) -> Bool {
  every key: IndexKey {
    every when: Version {
      if when <= up_to { after.at(key, when) == before.at(key, when) }
    }
  }
}

proof fn still_agree(
  before: Entries,
  was: Catalog,
  after: Entries,
  catalog: Catalog,
  version: Int,
) {
  require indexes_agree(before, was, version), catalog.extends(was)
  require every key: IndexKey { after.at(key, version) == before.at(key, version) }
  claim indexes_agree(after, catalog, version) and has_same_rows(before, after, version)
}

proof fn has_its_own_key(
  entries: Entries,
  catalog: Catalog,
  version: Int,
  table: Text,
  key: Value,
) {
  require indexes_agree(entries, catalog, version)
  claim if entries.at(keys.row_key(table, key), version) is some(row) {
    row.key == key and catalog.by_table.has(table)
  }
}

// An entry that has one of this row's keys is that of whichever row the table has in its place.
proof fn entries_follow_row(
  entries: Entries,
  was: Catalog,
  catalog: Catalog,
  version: Int,
  table: Text,
  row: SharedRow,
  found: [IndexKey],
) {
  spec stored = entries.at(keys.row_key(table, row.key), version)

  require indexes_agree(entries, was, version),
    catalog.extends(was),
    catalog.are_entry_keys(table, row, found)

  claim every key in found {
    entries.at(key, version) == stored or (entries.at(key, version) is none and stored != row)
  }

  claim any key in found { key == keys.row_key(table, row.key) }

  keys.table_has_row(table, row)
}

spec fn are_keys_of(catalog: Catalog, table: Text, row: SharedRow?, found: [IndexKey]) -> Bool {
  if row is some(stored) { catalog.are_entry_keys(table, stored, found) } else { found.size == 0 }
}

// The table has `row` for this key, and every other row is as it was.
spec fn sets_row(
  before: Entries,
  after: Entries,
  version: Int,
  table: Text,
  key: Value,
  row: SharedRow?,
) -> Bool {
  every other_table: Text {
    every other_key: Value {
      after.at(keys.row_key(other_table, other_key), version)
        == if other_table == table and other_key == key {
          row
        } else {
          before.at(keys.row_key(other_table, other_key), version)
        }
    }
  }
}

// Swapping one row's entries for another's changes that row alone, and the indexes still agree.
proof fn replacing_row(
  before: Entries,
  after: Entries,
  catalog: Catalog,
  version: Int,
  table: Text,
  key: Value,
  gone: [IndexKey],
  new: [IndexKey],
  row: SharedRow?,
) {
  require indexes_agree(before, catalog, version)
  require are_keys_of(catalog, table, before.at(keys.row_key(table, key), version), gone)
  require are_keys_of(catalog, table, row, new)
  require if row is some(stored) { stored.key == key and catalog.by_table.has(table) }
  require every other: IndexKey {
    after.at(other, version)
      == if new.has(other) {
        row
      } else if gone.has(other) {
        none
      } else {
        before.at(other, version)
      }
  }

  claim sets_row(before, after, version, table, key, row)
  claim indexes_agree(after, catalog, version)

  has_its_own_key(before, catalog, version, table, key)
  if row is some(stored) {
    entries_follow_row(before, catalog, catalog, version, table, stored, new)
  }

  if before.at(keys.row_key(table, key), version) is some(stored) {
    entries_follow_row(before, catalog, catalog, version, table, stored, gone)
  }

  prove sets_row(before, after, version, table, key, row)
}

spec fn is_edited(
  before: Entries,
  after: Entries,
  version: Int,
  gone: [IndexKey],
  new: [IndexKey],
  row: SharedRow?,
) -> Bool {
  every key: IndexKey {
    every when: Version {
      after.at(key, when)
        == if when >= version and new.has(key) {
          row
        } else if when >= version and gone.has(key) {
          none
        } else {
          before.at(key, when)
        }
    }
  }
}

proof fn writing(
  store: Store,
  after: Entries,
  catalog: Catalog,
  table: Text,
  key: Value,
  gone: [IndexKey],
  new: [IndexKey],
  row: SharedRow?,
) {
  spec (before, version) = (store.entries, store.version)

  require store.oldest < version,
    catalog.extends(store.catalog),
    is_edited(before, after, version, gone, new, row)
  require every when: Version {
    if when >= version - 1 {
      store.row(table, key, when) == store.row(table, key, version)
    }
  }

  require store.row(table, key, version) != row
  require are_keys_of(catalog, table, store.row(table, key, version), gone),
    are_keys_of(catalog, table, row, new)
  require if row is some(stored) { stored.key == key and catalog.by_table.has(table) }

  claim every when: Version {
    if when >= store.oldest { indexes_agree(after, catalog, when) }
  }

  claim sets_row(before, after, version, table, key, row)
  claim every changed in gone + new { after.at(changed, version) != after.at(changed, version - 1) }

  prove every when: Version {
    if when >= store.oldest {
      indexes_agree(after, catalog, when)
        and (when < version or sets_row(before, after, when, table, key, row))
    }
  } by {
    if when < version {
      still_agree(before, store.catalog, after, catalog, when)
    } else {
      still_agree(before, store.catalog, before, catalog, when)
      replacing_row(before, after, catalog, when, table, key, gone, new, row)
    }
  }

  has_its_own_key(before, store.catalog, version, table, key)
  if row is some(stored) {
    entries_follow_row(before, store.catalog, catalog, version - 1, table, stored, new)
  }

  if store.row(table, key, version) is some(stored) {
    entries_follow_row(before, store.catalog, catalog, version - 1, table, stored, gone)
  }
}

spec fn makes(before: Entries, after: Entries, version: Int, write: Write) -> Bool {
  row = after.at(keys.row_key(write.table, write.key), version)
  write.leaves(row) and sets_row(before, after, version, write.table, write.key, row)
}

// This version has these writes, and `written` has the keys of their rows.
spec fn has_written(
  entries: Entries,
  version: Int,
  writes: [Write],
  written: Set<IndexKey>,
) -> Bool {
  every table: Text {
    every key: Value {
      place = keys.row_key(table, key)
      written.has(place) == writes.any(write => write.table == table and write.key == key)
        and is_written(
          writes,
          table,
          key,
          entries.at(place, version - 1),
          entries.at(place, version),
        )
    }
  }
}

proof fn making_one_more(
  before: Entries,
  after: Entries,
  version: Int,
  later: [Write],
  was_written: Set<IndexKey>,
  written: Set<IndexKey>,
  write: Write,
  place: IndexKey,
) {
  require has_written(before, version, later, was_written),
    place == keys.row_key(write.table, write.key)
  require every key: IndexKey { written.has(key) == (key == place or was_written.has(key)) }
  require has_same_rows(before, after, version - 1)
  require if was_written.has(place) {
    has_same_rows(before, after, version)
  } else {
    makes(before, after, version, write)
  }

  claim has_written(after, version, [write] + later, written)
}

spec fn is_restored(before: Entries, after: Entries, revision: Revision, new: [IndexKey]) -> Bool {
  every key: IndexKey {
    every when: Version {
      if revision.covers(when) and new.has(key) {
        before.at(key, when) is none and after.at(key, when) == revision.row
      } else {
        after.at(key, when) == before.at(key, when)
      }
    }
  }
}

proof fn indexes_have_room(
  store: Store,
  catalog: Catalog,
  table: Text,
  revision: Revision,
  new: [IndexKey],
) {
  require catalog.extends(store.catalog),
    catalog.are_entry_keys(table, revision.row, new),
    revision.since > store.oldest
  require store.entries.has_room_for(keys.row_key(table, revision.row.key), revision)
  claim every key in new { store.entries.has_room_for(key, revision) }

  entries_follow_row(
    store.entries,
    store.catalog,
    catalog,
    revision.since - 1,
    table,
    revision.row,
    new,
  )
  prove every when: Version {
    if when >= revision.since {
      every key in new { store.entries.at(key, when) is none }
    }
  }
}

proof fn restoring(
  before: Entries,
  was: Catalog,
  after: Entries,
  catalog: Catalog,
  version: Version,
  table: Text,
  revision: Revision,
  new: [IndexKey],
) {
  require indexes_agree(before, was, version), catalog.extends(was), catalog.by_table.has(table)
  require catalog.are_entry_keys(table, revision.row, new),
    is_restored(before, after, revision, new)
  claim indexes_agree(after, catalog, version)
  claim gains(before, after, version, table, [revision])

  if revision.covers(version) {
    still_agree(before, was, before, catalog, version)
    replacing_row(before, after, catalog, version, table, revision.row.key, [], new, revision.row)
  }
}

// The index's entries for these revisions have been added, and nothing else has changed.
spec fn is_indexed(before: Entries, after: Entries, index: Index, revisions: [Revision]) -> Bool {
  opaque
  (every key: IndexKey {
    every when: Version {
      after.at(key, when) == before.at(key, when)
        or (before.at(key, when) is none
          and after.at(key, when) is some(row)
          and index.is_key_of(row, key)
          and entries.lists(revisions, row, when))
    }
  })
    and every revision in revisions {
      every when: Version {
        if revision.covers(when) and index.values_of(revision.row) is some(values) {
          after.at(index.place(values, :at), when) == revision.row
        }
      }
    }
}

proof fn indexing_one_more(
  first: Entries,
  before: Entries,
  after: Entries,
  index: Index,
  done: [Revision],
  revision: Revision,
  found: IndexKey?,
) {
  require is_indexed(first, before, index, done)
  require if found is some(key) {
    index.is_key_of(revision.row, key) and is_restored(before, after, revision, [key])
  } else {
    index.values_of(revision.row) is none and is_restored(before, after, revision, [])
  }

  claim is_indexed(first, after, index, done + [revision])
}

// The revisions in a table's own interval are those of its rows.
proof fn table_lists_rows(
  stored: Entries,
  catalog: Catalog,
  version: Int,
  table: Text,
  whole: Interval,
  row: SharedRow,
) {
  require indexes_agree(stored, catalog, version)
  require whole.low == Index { table }.place([], :before),
    whole.high == Index { table }.place([], :after)
  claim (any key: IndexKey { whole.spans(key) and stored.at(key, version) == row })
    == (stored.at(keys.row_key(table, row.key), version) == row)

  prove every index: Index {
    if index.values_of(row) is some(values) {
      whole.spans(index.place(values, :at)) == (index == Index { table })
    }
  } by {
    if index.values_of(row) is some(values) {
      keys.everything_spans_its_index(Index { table }, index, values)
    }
  }
}

proof fn indexing_all(
  before: Entries,
  was: Catalog,
  after: Entries,
  catalog: Catalog,
  index: Index,
  revisions: [Revision],
  version: Version,
) {
  require indexes_agree(before, was, version),
    is_indexed(before, after, index, revisions),
    not was.has(index)
  require every other: Index { catalog.has(other) == (other == index or was.has(other)) }
  require (every table, _ in was.by_table { catalog.by_table.has(table) }),
    catalog.by_table.has(index.table)
  require every row: SharedRow {
    entries.lists(revisions, row, version)
      == (before.at(keys.row_key(index.table, row.key), version) == row)
  }

  claim has_same_rows(before, after, version)
  claim indexes_agree(after, catalog, version)

  prove has_same_rows(before, after, version)
}

spec fn keys_fit(stored: Entries, catalog: Catalog) -> Bool {
  opaque
  every key: IndexKey {
    every when: Version {
      if stored.at(key, when) is some(row) {
        any index: Index { catalog.has(index) and index.is_key_of(row, key) }
      }
    }
  }
}

proof fn adding_fits(
  store: Store,
  after: Entries,
  catalog: Catalog,
  table: Text,
  row: SharedRow?,
  new: [IndexKey],
) {
  require catalog.extends(store.catalog), are_keys_of(catalog, table, row, new)
  require every key: IndexKey {
    every when: Version {
      after.at(key, when) is none
        or after.at(key, when) == store.entries.at(key, when)
        or (new.has(key) and after.at(key, when) == row)
    }
  }

  claim keys_fit(after, catalog)
}

proof fn indexing_fits(
  store: Store,
  after: Entries,
  catalog: Catalog,
  index: Index,
  revisions: [Revision],
) {
  require is_indexed(store.entries, after, index, revisions)
  require every other: Index {
    catalog.has(other) == (other == index or store.has_index(other))
  }

  claim keys_fit(after, catalog)
}

proof fn table_has_only_its_rows(store: Store, table: Text, whole: Interval) {
  require whole.low == Index { table }.place([], :before),
    whole.high == Index { table }.place([], :after)
  claim store.entries.has_only_rows_of(table, whole)

  prove every index: Index {
    every row: SharedRow {
      every key: IndexKey {
        if index.is_key_of(row, key) and whole.spans(key) { key == keys.row_key(table, row.key) }
      }
    }
  } by {
    if index.values_of(row) is some(values) {
      keys.everything_spans_its_index(Index { table }, index, values)
    }
  }
}

proof fn new_index_has_room(
  store: Store,
  after: Entries,
  index: Index,
  revisions: [Revision],
  done: Int,
  key: IndexKey,
) {
  require not store.has_index(index), entries.are_in_order(revisions), 0 <= done < revisions.size
  require is_indexed(store.entries, after, index, revisions[..done]),
    index.is_key_of(revisions[done].row, key)
  claim after.has_room_for(key, revisions[done])

  prove keys_fit(store.entries, store.catalog)
  prove every when: Version { store.entries.at(key, when) is none }
  prove every earlier in revisions[..done] {
    if index.is_key_of(earlier.row, key) { earlier.goes_before(revisions[done]) }
  }
}
