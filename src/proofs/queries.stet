// Why a query's interval holds just the rows that match it.
part of queries

spec fn bound_values(bound: Bound) -> [Value] {
  match bound {
    :open => []
    :including(value) | :excluding(value) => [value]
  }
}

spec fn low_side(low: Bound) -> Side {
  if low is :excluding(_) { :after } else { :before }
}

spec fn high_side(high: Bound) -> Side {
  if high is :excluding(_) { :before } else { :after }
}

proof fn ends_enclose_values(equal: [Value], low: Bound, high: Bound, values: [Value]) {
  require equal.size < values.size
  claim (not keys.goes_before(values, :at, equal + bound_values(low), low_side(low))
      and not keys.goes_before(equal + bound_values(high), high_side(high), values, :at))
    == (values[..equal.size] == equal
      and is_above(values[equal.size], low)
      and is_below(values[equal.size], high))

  if equal.size > 0 { ends_enclose_values(equal[1..], low, high, values[1..]) }
}

proof fn ends_enclose_matches(query: Query, index: Index, row: Row) {
  spec low = query.equal + bound_values(query.low)
  spec high = query.equal + bound_values(query.high)
  claim if index.values_of(row) is some(values) {
    (query.index.place(low, low_side(query.low)) <= index.place(values, :at)
        and index.place(values, :at) <= query.index.place(high, high_side(query.high)))
      == (index == query.index and query.matches(row))
  }

  if index.values_of(row) is some(values) {
    if index == query.index {
      keys.keys_sort_by_value(index, values, :at, low, low_side(query.low))
      ends_enclose_values(query.equal, query.low, query.high, values)
    } else {
      keys.indexes_are_apart(index, values, :at, query.index, low, low_side(query.low))
      keys.indexes_are_apart(query.index, high, high_side(query.high), index, values, :at)
    }
  }
}

pub proof fn lists_by_key(query: Query, a: Row, a_key: [u8], b: Row, b_key: [u8]) {
  require query.index.is_key_of(a, a_key), query.index.is_key_of(b, b_key)
  claim query.lists_before(a, b) == query.direction.meets_first(a_key, b_key)

  if (query.index.values_of(a), query.index.values_of(b)) is (some(first), some(second)) {
    keys.keys_sort_by_value(query.index, first, :at, second, :at)
  }
}

// A scan that stops at its last row's key has spanned the rows as far as that one.
pub proof fn stopping_spans(query: Query, scan: Scan, reading: Reading, last: IndexKey) {
  require query.is_done_by(scan), scan.interval.spans(last), scan.stops_at(last, reading.examined)
  require query.limit == reading.rows.size,
    query.index.is_key_of(reading.rows[reading.rows.size - 1], last)
  claim query.is_spanned_by(reading)

  prove every index: Index {
    every row: SharedRow {
      every key: IndexKey {
        if index.is_key_of(row, key) {
          reading.examined.spans(key)
            == (index == query.index and query.examines(reading.rows, row))
        }
      }
    }
  } by {
    if index == query.index {
      lists_by_key(query, reading.rows[reading.rows.size - 1], last, row, key)
    }
  }
}

pub proof fn lists_one_way(query: Query, a: Row, b: Row) {
  claim not (query.lists_before(a, b) and query.lists_before(b, a))

  if (query.index.values_of(a), query.index.values_of(b)) is (some(first), some(second)) {
    lists_by_key(query, a, query.index.place(first, :at), b, query.index.place(second, :at))
    lists_by_key(query, b, query.index.place(second, :at), a, query.index.place(first, :at))
  }
}

pub proof fn lists_in_a_chain(query: Query, a: Row, b: Row, c: Row) {
  claim if query.lists_before(a, b) and query.lists_before(b, c) { query.lists_before(a, c) }

  if (query.index.values_of(a), query.index.values_of(b), query.index.values_of(c))
      is (some(x), some(y), some(z)) {
    lists_by_key(query, a, query.index.place(x, :at), b, query.index.place(y, :at))
    lists_by_key(query, b, query.index.place(y, :at), c, query.index.place(z, :at))
  }
}
