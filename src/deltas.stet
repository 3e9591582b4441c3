// The removals and additions that turn one result of a query into another.
import ./rows { SharedRow, Value }

// Positions count from 0, in the list as the removals and additions before this one have left it.
pub data Removal { at: Size, key: Value }
pub data Addition { at: Size, row: SharedRow }

// A client makes the removals in order, and then the additions. A row that changed is in both.
pub data Delta { removed: List<Removal> = [], added: List<Addition> = [] }

// `precedes` is the order of both lists. A wrong one would only make the delta longer.
pub fn between(
  before: [SharedRow],
  after: [SharedRow],
  precedes: pure fn(SharedRow, SharedRow) -> Bool,
) -> Delta {
  var delta = Delta {}, from = 0, to = 0
  while from < before.size or to < after.size {
    if from < before.size and to < after.size and before[from] == after[to] {
      from += 1
      to += 1
    } else if from == before.size or (to < after.size and precedes(after[to], before[from])) {
      delta.added.push(Addition { at: to, row: after[to] })
      to += 1
    } else {
      delta.removed.push(Removal { at: from - delta.removed.size, key: before[from].key })
      from += 1
    }
  }

  delta
}
