// Why a selection's interval holds just the rows that match it.
part of selections

spec fn bound_values(bound: Bound<Value>) -> [Value] {
  match bound {
    :open => []
    :including(value) | :excluding(value) => [value]
  }
}

spec fn low_side(low: Bound<Value>) -> Side {
  if low is :excluding(_) { :after } else { :before }
}

spec fn high_side(high: Bound<Value>) -> Side {
  if high is :excluding(_) { :before } else { :after }
}

proof fn ends_enclose_values(
  equal: [Value],
  low: Bound<Value>,
  high: Bound<Value>,
  values: [Value],
) {
  require equal.size < values.size
  claim (not keys.goes_before(values, :at, equal + bound_values(low), low_side(low))
      and not keys.goes_before(equal + bound_values(high), high_side(high), values, :at))
    == (values[..equal.size] == equal
      and is_above(values[equal.size], low)
      and is_below(values[equal.size], high))

  if equal.size > 0 { ends_enclose_values(equal[1..], low, high, values[1..]) }
}

proof fn ends_enclose_matches(selection: Selection, index: Index, row: Row) {
  spec low = selection.equal + bound_values(selection.low)
  spec high = selection.equal + bound_values(selection.high)
  claim if index.values_of(row) is some(values) {
    (selection.index.place(low, low_side(selection.low)) <= index.place(values, :at)
        and index.place(values, :at) <= selection.index.place(high, high_side(selection.high)))
      == (index == selection.index and selection.matches(row))
  }

  if index.values_of(row) is some(values) {
    if index == selection.index {
      keys.keys_sort_by_value(index, values, :at, low, low_side(selection.low))
      ends_enclose_values(selection.equal, selection.low, selection.high, values)
    } else {
      keys.indexes_are_apart(index, values, :at, selection.index, low, low_side(selection.low))
      keys.indexes_are_apart(selection.index, high, high_side(selection.high), index, values, :at)
    }
  }
}

pub proof fn lists_by_key(selection: Selection, a: Row, a_key: [u8], b: Row, b_key: [u8]) {
  require selection.index.is_key_of(a, a_key), selection.index.is_key_of(b, b_key)
  claim selection.lists_before(a, b) == selection.direction.meets_first(a_key, b_key)

  if (selection.index.values_of(a), selection.index.values_of(b)) is (some(first), some(second)) {
    keys.keys_sort_by_value(selection.index, first, :at, second, :at)
  }
}

// A scan that stops at its last row's key has spanned the rows as far as that one.
pub proof fn stopping_spans(selection: Selection, scan: Scan, reading: Reading, last: IndexKey) {
  require selection.is_done_by(scan),
    scan.interval.spans(last),
    scan.stops_at(last, reading.examined)
  require selection.limit == reading.rows.size,
    selection.index.is_key_of(reading.rows[reading.rows.size - 1], last)
  claim selection.is_spanned_by(reading)

  prove every index: Index {
    every row: SharedRow {
      every key: IndexKey {
        if index.is_key_of(row, key) {
          reading.examined.spans(key)
            == (index == selection.index and selection.examines(reading.rows, row))
        }
      }
    }
  } by {
    if index == selection.index {
      lists_by_key(selection, reading.rows[reading.rows.size - 1], last, row, key)
    }
  }
}

pub proof fn lists_one_way(selection: Selection, a: Row, b: Row) {
  claim not (selection.lists_before(a, b) and selection.lists_before(b, a))

  if (selection.index.values_of(a), selection.index.values_of(b)) is (some(first), some(second)) {
    lists_by_key(
      selection,
      a,
      selection.index.place(first, :at),
      b,
      selection.index.place(second, :at),
    )
    lists_by_key(
      selection,
      b,
      selection.index.place(second, :at),
      a,
      selection.index.place(first, :at),
    )
  }
}

pub proof fn lists_in_a_chain(selection: Selection, a: Row, b: Row, c: Row) {
  claim if selection.lists_before(a, b) and selection.lists_before(b, c) {
    selection.lists_before(a, c)
  }

  if (selection.index.values_of(a), selection.index.values_of(b), selection.index.values_of(c))
      is (some(x), some(y), some(z)) {
    lists_by_key(selection, a, selection.index.place(x, :at), b, selection.index.place(y, :at))
    lists_by_key(selection, b, selection.index.place(y, :at), c, selection.index.place(z, :at))
  }
}
