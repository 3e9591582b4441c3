// Lookups, ranges and top-few selections, each of which is one scan of one index.
part proofs/selections

import ./keys { Index, IndexKey, Interval, Position, Side }
import ./results { ResultRow }
import ./rows { Row, SharedRow, Value }
import ./scans { Direction, Limit, Reading, Scan }

pub type Bound<T> = open | including(T) | excluding(T)

// `equal` fixes the index's first fields. The bounds apply to the field after those, or to the
// row's key if there's none.
pub data Selection {
  index: Index,
  equal: List<Value> = [],
  low: Bound<Value> = :open,
  high: Bound<Value> = :open,
  direction: Direction = :ascending,
  limit: Limit? = none,
} where equal.size <= index.fields.size

// Says whether the row is one that the selection asks for, if it's in the table and within the
// limit.
pub spec fn Selection.matches(self, row: Row) -> Bool {
  values = @index.values_of(row) else return false
  bounded = values[@equal.size]
  values[..@equal.size] == @equal and is_above(bounded, @low) and is_below(bounded, @high)
}

spec fn is_above(value: Value, low: Bound<Value>) -> Bool {
  match low {
    :open => true
    :including(bound) => value == bound or bound.is_less(value)
    :excluding(bound) => bound.is_less(value)
  }
}

spec fn is_below(value: Value, high: Bound<Value>) -> Bool {
  match high {
    :open => true
    :including(bound) => value == bound or value.is_less(bound)
    :excluding(bound) => value.is_less(bound)
  }
}

// Says whether the selection's results have `a` before `b`, by the index's fields and then by key.
pub spec fn Selection.lists_before(self, a: Row, b: Row) -> Bool {
  (some(first), some(second)) = (@index.values_of(a), @index.values_of(b)) else return false
  match @direction {
    :ascending => keys.goes_before(first, :at, second, :at)
    :descending => keys.goes_before(second, :at, first, :at)
  }
}

// Says whether the selection, having found `rows`, has examined the place where this row would be.
// One that has found all the rows that it wants looks no further.
pub spec fn Selection.examines(self, rows: [SharedRow], row: Row) -> Bool {
  opaque
  @matches(row)
    and not (@limit is some(limit) and rows.size >= limit and @lists_before(rows[limit - 1], row))
}

// Says whether the reading's interval spans the entries of the rows that it examined, and no
// others.
pub spec fn Selection.is_spanned_by(self, reading: Reading) -> Bool {
  opaque
  every index: Index {
    every row: SharedRow {
      every key: IndexKey {
        if index.is_key_of(row, key) {
          reading.examined.spans(key) == (index == @index and @examines(reading.rows, row))
        }
      }
    }
  }
}

// Says whether these could be the selection's results: they're in its order, and within its limit.
pub spec fn Selection.can_list(self, rows: [SharedRow]) -> Bool {
  opaque
  not (@limit is some(limit) and rows.size > limit) and every j in 0..rows.size {
    every i in 0..j { @lists_before(rows[i], rows[j]) }
  }
}

// Says whether these rows are in the selection's order, whether or not they match.
pub spec fn Selection.is_order_of(self, rows: [ResultRow]) -> Bool {
  opaque
  every i in 0..rows.size {
    every j in 0..rows.size { @lists_before(rows[i].row, rows[j].row) == (i < j) }
  }
}

// Says whether the scan is the selection's: it spans the entries of the rows that match, and no
// others.
pub spec fn Selection.is_done_by(self, scan: Scan) -> Bool {
  scan.direction == @direction and scan.limit == @limit and every index: Index {
    every row: Row {
      every key: IndexKey {
        if index.is_key_of(row, key) {
          scan.interval.spans(key) == (index == @index and @matches(row))
        }
      }
    }
  }
}

pub fn Selection.scan(self) -> Scan {
  claim @is_done_by(result)

  low: Position = match @low {
    :open => :before(@equal)
    :including(value) => :before(@equal + [value])
    :excluding(value) => :after(@equal + [value])
  }

  high: Position = match @high {
    :open => :after(@equal)
    :including(value) => :after(@equal + [value])
    :excluding(value) => :before(@equal + [value])
  }

  interval = Interval { low: @index.encode(low), high: @index.encode(high) }
  prove every index: Index {
    every row: Row {
      every key: IndexKey {
        if index.is_key_of(row, key) { interval.spans(key) == (index == @index and @matches(row)) }
      }
    }
  } by {
    ends_enclose_matches(self, index, row)
  }

  Scan { interval, direction: @direction, limit: @limit }
}
