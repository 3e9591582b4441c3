// The tables that have been named, and the indexes that have been declared on each.
import ./keys { Index, IndexKey }
import ./rows { Row }

pub type Catalog { pub readonly by_table: Map<Text, List<Index>> = Map() }
  claim every _, declared in @by_table {
    every j in 0..declared.size {
      every i in 0..j { declared[i] != declared[j] }
    }
  }
  claim every table, declared in @by_table {
    every index in declared { index.table == table and not index.fields.is_empty() }
  }

pub fn Catalog.new() -> Catalog {
  claim result.by_table.is_empty()

  Catalog {}
}

// Every table is an index itself, even before it's named.
pub fn Catalog.has(self, index: Index) -> Bool {
  index.fields.is_empty() or (@by_table.get(index.table) is some(declared) and declared.has(index))
}

// Says whether this has all the tables that `earlier` has, and the same indexes.
pub spec fn Catalog.extends(self, earlier: Catalog) -> Bool {
  (every index: Index { @has(index) == earlier.has(index) })
    and every table, _ in earlier.by_table { @by_table.has(table) }
}

pub fn Catalog.add_table(edit self, table: Str) {
  claim @by_table.has(table) and @extends(old self)

  _ = @by_table.get_or_insert(table, [])
}

pub fn Catalog.add(edit self, index: Index) {
  require not @has(index)
  claim every other: Index { @has(other) == (other == index or (old self).has(other)) }
  claim @by_table.has(index.table) and every table, _ in old @by_table { @by_table.has(table) }

  @by_table.get_or_insert(index.table, []).push(index)
}

// Says whether these are the keys of the row's entries, in its table and in each index that it has
// the fields for.
pub spec fn Catalog.are_entry_keys(self, table: Text, row: Row, found: [IndexKey]) -> Bool {
  opaque
  (every key in found {
    any index: Index {
      index.table == table and @has(index) and index.is_key_of(row, key)
    }
  })
    and every index: Index {
      if index.table == table and @has(index) and index.values_of(row) is some(values) {
        any key in found { key == index.place(values, :at) }
      }
    }
}

pub fn Catalog.entry_keys(self, table: Text, row: Row) -> List<IndexKey> {
  claim @are_entry_keys(table, row, result)
  claim result.size > 0 and result[0] == keys.row_key(table, row.key)
  claim every j in 0..result.size {
    every i in 0..j { result[i] != result[j] }
  }

  by_key = Index { table }
  var found: List<IndexKey> = [by_key.encode(:at([row.key]))]
  declared = @by_table.get(table) else return found
  for done, index in declared {
    invariant every key in found {
      by_key.is_key_of(row, key) or any other in declared[..done] { other.is_key_of(row, key) }
    }

    invariant every i in 0..done {
      if declared[i].values_of(row) is some(values) {
        any key in found { key == declared[i].place(values, :at) }
      }
    }

    if index.key_of(row) is some(key) { found.push(key) }
  }

  found
}
