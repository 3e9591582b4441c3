// Why a query's interval holds just the rows that match it.
part of queries

spec fn bound_values(bound: Bound) -> [Value] {
  match bound {
    :open => []
    :including(value) | :excluding(value) => [value]
  }
}

spec fn low_side(low: Bound) -> Side {
  if low is :excluding(_) { :after } else { :before }
}

spec fn high_side(high: Bound) -> Side {
  if high is :excluding(_) { :before } else { :after }
}

proof fn ends_enclose_values(equal: [Value], low: Bound, high: Bound, values: [Value]) {
  require equal.size < values.size
  claim (not keys.goes_before(values, :at, equal + bound_values(low), low_side(low))
      and not keys.goes_before(equal + bound_values(high), high_side(high), values, :at))
    == (values[..equal.size] == equal
      and is_above(values[equal.size], low)
      and is_below(values[equal.size], high))

  if equal.size > 0 {
    ends_enclose_values(equal[1..], low, high, values[1..])
    prove (equal + bound_values(low))[1..] == equal[1..] + bound_values(low)
    prove (equal + bound_values(high))[1..] == equal[1..] + bound_values(high)
  } else {
    unfold keys.goes_before(values, :at, equal + bound_values(low), low_side(low)) 2
    unfold keys.goes_before(equal + bound_values(high), high_side(high), values, :at) 2
  }
}

proof fn ends_enclose_matches(query: Query, index: Index, row: Row) {
  spec low = query.equal + bound_values(query.low)
  spec high = query.equal + bound_values(query.high)
  claim if index.values_of(row) is some(values) {
    (query.index.place(low, low_side(query.low)) <= index.place(values, :at)
        and index.place(values, :at) <= query.index.place(high, high_side(query.high)))
      == (index == query.index and query.matches(row))
  }

  if index.values_of(row) is some(values) {
    if index == query.index {
      keys.keys_sort_by_value(index, values, :at, low, low_side(query.low))
      keys.keys_sort_by_value(index, high, high_side(query.high), values, :at)
      ends_enclose_values(query.equal, query.low, query.high, values)
    } else {
      keys.indexes_are_apart(index, values, :at, query.index, low, low_side(query.low))
      keys.indexes_are_apart(query.index, high, high_side(query.high), index, values, :at)
    }
  }
}
