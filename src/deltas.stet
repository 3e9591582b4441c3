// The removals and additions that turn one result of a query into another.
import ./queries { Query }
import ./results { ResultRow }
import ./rows { Value }

// Positions count from 0, in the list as the removals and additions before this one have left it.
pub data Removal { at: Size, key: Value }
pub data Addition { at: Size, row: ResultRow }

// A client makes the removals in order, and then the additions. A row that changed is in both, as
// is one with a change in what it brings.
pub data Delta { removed: List<Removal> = [], added: List<Addition> = [] }

// What a client has after it applies the delta. It's none if a position is out of range, or a
// removal names another row than the one that's there.
pub spec fn applied(rows: [ResultRow], delta: Delta) -> [ResultRow]? {
  after_additions(try after_removals(rows, delta.removed), delta.added)
}

spec fn after_removals(rows: [ResultRow], removed: [Removal]) -> [ResultRow]? {
  last = removed.last() else return rows
  so_far = try after_removals(rows, removed[..removed.size - 1])
  if last.at >= so_far.size or so_far[last.at].row.key != last.key { return none }
  so_far[..last.at] + so_far[last.at + 1..]
}

spec fn after_additions(rows: [ResultRow], added: [Addition]) -> [ResultRow]? {
  last = added.last() else return rows
  so_far = try after_additions(rows, added[..added.size - 1])
  if last.at > so_far.size { return none }
  so_far[..last.at] + [last.row] + so_far[last.at..]
}

pub spec fn are_new(added: [Addition], rows: [ResultRow]) -> Bool {
  every addition in added { not rows.has(addition.row) }
}

// Both lists should be in the query's order. If they weren't, the delta would only be longer.
pub fn between(before: [ResultRow], after: [ResultRow], query: Query) -> Delta {
  claim applied(before, result) == after

  // A result that hasn't changed isn't sent again.
  claim if before == after { result.removed.is_empty() and result.added.is_empty() }

  // Nor is any row that the client has already.
  spec is_ordered = query.order().is_order_of(before) and query.order().is_order_of(after)
  claim if is_ordered { are_new(result.added, before) }

  spec var kept = List<ResultRow>()
  var delta = Delta {}, from = 0, to = 0
  while from < before.size or to < after.size {
    invariant kept.size == from - delta.removed.size
    invariant after_removals(before, delta.removed) == kept + before[from..]
    invariant after_additions(kept, delta.added) == after[..to]
    invariant if is_ordered {
      are_new(delta.added, before) and every i in 0..from {
        every j in to..after.size { before[i] != after[j] }
      }
    }

    if from < before.size and to < after.size and before[from] == after[to] {
      proof additions_leave_the_end(kept, delta.added, before[from])
      spec kept.push(before[from])
      from += 1
      to += 1
    } else if from == before.size
        or (to < after.size and query.precedes(after[to].row, before[from].row)) {
      delta.added.push(Addition { at: to, row: after[to] })
      to += 1
    } else {
      delta.removed.push(Removal { at: from - delta.removed.size, key: before[from].row.key })
      from += 1
    }
  }

  delta
}

proof fn additions_leave_the_end(rows: [ResultRow], added: [Addition], end: ResultRow) {
  claim if after_additions(rows, added) is some(result_rows) {
    after_additions(rows + [end], added) == result_rows + [end]
  }

  if added.size > 0 { additions_leave_the_end(rows, added[..added.size - 1], end) }
}
