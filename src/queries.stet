// Lookups, ranges and top-few queries, each of which is one scan of one index.
part proofs/queries

import ./entries { Direction, Limit, Reading, Scan }
import ./keys { Index, IndexKey, Interval, Position, Side }
import ./rows { Row, SharedRow, Value }

pub type Bound = open | including(Value) | excluding(Value)

// `equal` fixes the index's first fields. The bounds apply to the field after those, or to the
// row's key if there's none.
pub data Query {
  index: Index,
  equal: List<Value> = [],
  low: Bound = :open,
  high: Bound = :open,
  direction: Direction = :ascending,
  limit: Limit? = none,
} where equal.size <= index.fields.size

pub data NamedQuery { name: Text, query: Query }

// Says whether the row is one that the query asks for, if it's in the table and within the limit.
pub spec fn Query.matches(self, row: Row) -> Bool {
  values = @index.values_of(row) else return false
  bounded = values[@equal.size]
  values[..@equal.size] == @equal and is_above(bounded, @low) and is_below(bounded, @high)
}

spec fn is_above(value: Value, low: Bound) -> Bool {
  match low {
    :open => true
    :including(bound) => value == bound or bound.is_less(value)
    :excluding(bound) => bound.is_less(value)
  }
}

spec fn is_below(value: Value, high: Bound) -> Bool {
  match high {
    :open => true
    :including(bound) => value == bound or value.is_less(bound)
    :excluding(bound) => value.is_less(bound)
  }
}

// Says whether the query's results have `a` before `b`, by the index's fields and then by key.
pub spec fn Query.lists_before(self, a: Row, b: Row) -> Bool {
  (some(first), some(second)) = (@index.values_of(a), @index.values_of(b)) else return false
  match @direction {
    :ascending => keys.goes_before(first, :at, second, :at)
    :descending => keys.goes_before(second, :at, first, :at)
  }
}

// Says whether the query, having found `rows`, has examined the place where this row would be. One
// that has found all the rows that it wants looks no further.
pub spec fn Query.examines(self, rows: [SharedRow], row: Row) -> Bool {
  opaque
  @matches(row)
    and not (@limit is some(limit) and rows.size >= limit and @lists_before(rows[limit - 1], row))
}

// Says whether the reading's interval spans the entries of the rows that it examined, and no
// others.
pub spec fn Query.is_spanned_by(self, reading: Reading) -> Bool {
  opaque
  every index: Index {
    every row: SharedRow {
      every key: IndexKey {
        if index.is_key_of(row, key) {
          reading.examined.spans(key) == (index == @index and @examines(reading.rows, row))
        }
      }
    }
  }
}

// Says whether these could be the query's results: they're in its order, and within its limit.
pub spec fn Query.can_list(self, rows: [SharedRow]) -> Bool {
  opaque
  not (@limit is some(limit) and rows.size > limit) and every j in 0..rows.size {
    every i in 0..j { @lists_before(rows[i], rows[j]) }
  }
}

// Says whether the scan is the query's: it spans the entries of the rows that match, and no others.
pub spec fn Query.is_done_by(self, scan: Scan) -> Bool {
  scan.direction == @direction and scan.limit == @limit and every index: Index {
    every row: Row {
      every key: IndexKey {
        if index.is_key_of(row, key) {
          scan.interval.spans(key) == (index == @index and @matches(row))
        }
      }
    }
  }
}

pub fn Query.lookup(table: Str, key: Value) -> Query {
  claim result.index.table == table and result.index.fields.is_empty() and result.limit is none
  claim every row: Row { result.matches(row) == (row.key == key) }

  Query { index: Index { table }, low: :including(key), high: :including(key) }
}

pub fn Query.scan(self) -> Scan {
  claim @is_done_by(result)

  low: Position = match @low {
    :open => :before(@equal)
    :including(value) => :before(@equal + [value])
    :excluding(value) => :after(@equal + [value])
  }

  high: Position = match @high {
    :open => :after(@equal)
    :including(value) => :after(@equal + [value])
    :excluding(value) => :before(@equal + [value])
  }

  interval = Interval { low: @index.encode(low), high: @index.encode(high) }
  prove every index: Index {
    every row: Row {
      every key: IndexKey {
        if index.is_key_of(row, key) { interval.spans(key) == (index == @index and @matches(row)) }
      }
    }
  } by {
    ends_enclose_matches(self, index, row)
  }

  Scan { interval, direction: @direction, limit: @limit }
}

// Says whether `a` comes before `b` in this query's results.
pub fn Query.precedes(self, a: Row, b: Row) -> Bool {
  (some(key_a), some(key_b)) = (@index.key_of(a), @index.key_of(b)) else {
    panic("a result's rows are in its index")
  }

  match @direction {
    :ascending => key_a < key_b
    :descending => key_a > key_b
  }
}
