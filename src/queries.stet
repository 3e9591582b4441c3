// Lookups, ranges and top-few queries, each of which is one scan of one index.
import ./entries { Direction, Limit, Scan }
import ./keys { Index, Interval, Position }
import ./rows { Row, Value }

pub type Bound = open | including(Value) | excluding(Value)

// `equal` fixes the index's first fields. The bounds apply to the field after those, or to the
// row's key if there's none.
pub data Query {
  index: Index,
  equal: List<Value> = [],
  low: Bound = :open,
  high: Bound = :open,
  direction: Direction = :ascending,
  limit: Limit? = none,
}

pub data NamedQuery { name: Text, query: Query }

pub fn Query.lookup(table: Str, key: Value) -> Query {
  Query { index: Index { table }, low: :including(key), high: :including(key) }
}

pub fn Query.scan(self) -> Scan {
  low: Position = match @low {
    :open => :before(@equal)
    :including(value) => :before(@equal + [value])
    :excluding(value) => :after(@equal + [value])
  }

  high: Position = match @high {
    :open => :after(@equal)
    :including(value) => :after(@equal + [value])
    :excluding(value) => :before(@equal + [value])
  }

  interval = Interval { low: @index.encode(low), high: @index.encode(high) }
  Scan { interval, direction: @direction, limit: @limit }
}

// Says whether `a` comes before `b` in this query's results.
pub fn Query.precedes(self, a: Row, b: Row) -> Bool {
  (some(key_a), some(key_b)) = (@index.key_of(a), @index.key_of(b)) else {
    panic("a result's rows are in its index")
  }

  match @direction {
    :ascending => key_a < key_b
    :descending => key_a > key_b
  }
}
