// What clients ask for. A query becomes a selection once its references have been given values.
import ./keys { Index, IndexKey, Interval }
import ./results { ResultRow }
import ./rows { Row, SharedRow, Value }
import ./scans { Direction, Limit }
import ./selections { Bound, Selection }

// `field` and `key` refer to the row one level out.
pub type Term = value(Value) | field(Text) | key

// A selection's parts, with terms for its values, and the queries that are answered for each row
// that it finds. Those are in order of name.
pub data Query {
  index: Index,
  equal: List<Term> = [],
  low: Bound<Term> = :open,
  high: Bound<Term> = :open,
  direction: Direction = :ascending,
  limit: Limit? = none,
  inner: List<NamedQuery> = [],
} where equal.size <= index.fields.size

pub data NamedQuery { name: Text, query: Query }

// What a query found. Only a change to an entry in `examined` can make it find anything else. That
// has an interval for each selection that was made, in that order.
pub data Answer { rows: List<ResultRow>, examined: List<Interval> }

pub fn Query.lookup(table: Str, key: Term) -> Query {
  claim result.index.table == table and result.index.fields.is_empty() and result.limit is none
  claim every outer: SharedRow? {
    if result.selection_for(outer) is some(selection) {
      every row: Row { selection.matches(row) == (key.value_for(outer) == row.key) }
    } else {
      key.value_for(outer) is none
    }
  }

  Query { index: Index { table }, low: :including(key), high: :including(key) }
}

// Returns what the query selects for the row one level out, or none if that lacks something that
// the query refers to. The outermost query has no such row.
pub fn Query.selection_for(self, outer: SharedRow?) -> Selection? {
  claim (result is none)
    == (@equal.any(term => term.value_for(outer) is none)
      or bound_for(@low, outer) is none
      or bound_for(@high, outer) is none)
  claim if result is some(found) {
    found.index == @index
      and found.direction == @direction
      and found.limit == @limit
      and bound_for(@low, outer) == found.low
      and bound_for(@high, outer) == found.high
      and found.equal.size == @equal.size
      and every at, term in @equal { term.value_for(outer) == found.equal[at] }
  }

  var equal = List<Value>()
  for term in @equal { equal.push(try term.value_for(outer)) }

  (low, high) = (try bound_for(@low, outer), try bound_for(@high, outer))
  Selection { index: @index, equal, low, high, direction: @direction, limit: @limit }
}

pub fn Term.value_for(self, outer: SharedRow?) -> Value? {
  claim if self is :value(value) { result == value } else if outer is none { result is none }
  claim if self is :field(name) and outer is some(row) { result == row.fields.get(name) }
  claim if self is :key and outer is some(row) { result == row.key }

  match self {
    :value(value) => value
    :field(name) => copy try (try outer).fields.get(name)
    :key => outer?.key
  }
}

fn bound_for(bound: Bound<Term>, outer: SharedRow?) -> Bound<Value>? {
  claim match result {
    some(:open) => bound is :open
    some(:including(value)) => bound is :including(term) and term.value_for(outer) == value
    some(:excluding(value)) => bound is :excluding(term) and term.value_for(outer) == value
    none => bound is :including(term) | :excluding(term) and term.value_for(outer) is none
  }

  match bound {
    :open => :open
    :including(term) => :including(try term.value_for(outer))
    :excluding(term) => :excluding(try term.value_for(outer))
  }
}

// Says whether the query or one inside it is on this index.
pub spec fn Query.needs(self, index: Index) -> Bool {
  index == @index or any named in @inner { named.query.needs(index) }
}

// Says whether the query, having found `rows` for `outer`, has examined the place where this row
// would be in that index. That includes what its inner queries examined for those rows.
pub spec fn Query.examines(
  self,
  outer: SharedRow?,
  rows: [ResultRow],
  index: Index,
  row: Row,
) -> Bool {
  selection = @selection_for(outer) else return false
  (index == @index and selection.examines(results.own_rows(rows), row)) or any found in rows {
    any at, named in @inner {
      at < found.lists().size
        and named.query.examines(found.row, found.lists()[at].rows, index, row)
    }
  }
}

// Says whether the answer's intervals span the entries of the rows that it examined, and no others.
pub spec fn Query.is_spanned_by(self, answer: Answer) -> Bool {
  opaque
  every index: Index {
    every row: SharedRow {
      every key: IndexKey {
        if index.is_key_of(row, key) {
          keys.any_spans(answer.examined, key) == @examines(none, answer.rows, index, row)
        }
      }
    }
  }
}

// Where one of an answer's intervals came from. `via` has the keys and names that lead to it.
pub data Source { via: List<Value>, index: Index }

// Returns a source for each of the answer's intervals, by retracing the order of `Store.read`.
pub fn Query.sources(self, answer: Answer) -> List<Source> {
  var sources = List<Source>()
  @add_sources(none, answer.rows, [], edit sources)
  sources
}

fn Query.add_sources(
  self,
  outer: SharedRow?,
  rows: [ResultRow],
  via: List<Value>,
  edit sources: List<Source>,
) {
  if @selection_for(outer) is none { return }

  sources.push(Source { via, index: @index })
  for found in rows {
    related = found.related else continue
    for at, list in related.value {
      further = copy via + [found.row.key, :text(list.name)]
      @inner[at].query.add_sources(found.row, list.rows, further, edit sources)
    }
  }
}

// Selects all of the query's index, in the query's order.
pub spec fn Query.order(self) -> Selection { Selection { index: @index, direction: @direction } }

// Says whether `a` comes before `b` in this query's results.
pub fn Query.precedes(self, a: Row, b: Row) -> Bool {
  claim result == @order().lists_before(a, b)

  (some(key_a), some(key_b)) = (@index.key_of(a), @index.key_of(b)) else {
    panic("a result's rows are in its index")
  }

  proof selections.lists_by_key(@order(), a, key_a, b, key_b)
  match @direction {
    :ascending => key_a < key_b
    :descending => key_a > key_b
  }
}
