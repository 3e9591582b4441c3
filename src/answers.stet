// Answers queries at any kept version, and says whether an answer may have changed since.
part of store

pub fn Store.missing_index(self, query: Query) -> Index? {
  claim (result is none) == @has_indexes_for(query)
  claim if result is some(index) { query.needs(index) and not @has_index(index) }

  if not @has_index(query.index) { return query.index }
  for named in query.inner {
    if @missing_index(named.query) is some(index) { return index }
  }

  none
}

pub fn Store.read(self, query: Query, version: Version) -> Answer {
  claim @gives(query, version, result)
  claim Store.select.calls.size == result.examined.size

  var examined = List<Interval>()
  rows = @read_for(query, none, version, edit examined)
  Answer { rows, examined }
}

// Answers the query for the row one level out, and adds to the intervals that have been examined.
fn Store.read_for(
  self,
  query: Query,
  outer: SharedRow?,
  version: Version,
  edit examined: List<Interval>,
) -> List<ResultRow> {
  claim @answers_for(query, outer, version, result)
  claim every index: Index {
    every row: SharedRow {
      @records(old examined, examined, index, row, query.examines(outer, result, index, row))
    }
  }

  claim Store.select.calls.size == examined.size - old examined.size

  selection = query.selection_for(outer) else return []
  Reading { rows, examined: interval } = @select(selection, version)
  examined.push(interval)
  spec (selected, own) = (rows, examined)
  prove every index: Index {
    every row: SharedRow {
      @records(
        old examined,
        own,
        index,
        row,
        index == query.index and selection.examines(selected, row),
      )
    }
  }

  var found = List<ResultRow>()
  found.reserve(rows.size)
  for done, one in take rows {
    invariant results.own_rows(found) == selected[..done]
    invariant every earlier in found { @answers_inside(query, version, earlier) }
    invariant every index: Index {
      every row: SharedRow {
        @records(own, examined, index, row, rows_examine(query, found, index, row))
      }
    }

    invariant Store.select.calls.size == examined.size - old examined.size

    next = @read_related(query, one, version, edit examined)
    proof one_more_row(query, found, next)
    found.push(next)
  }

  proof all_rows(self, query, outer, selection, version, found)
  found
}

// Gives one of the query's rows the answer to each inner query.
fn Store.read_related(
  self,
  query: Query,
  take outer: SharedRow,
  version: Version,
  edit examined: List<Interval>,
) -> ResultRow {
  claim result.row == outer and @answers_inside(query, version, result)
  claim every index: Index {
    every row: SharedRow {
      @records(
        old examined,
        examined,
        index,
        row,
        lists_examine(query, outer, result.lists(), index, row),
      )
    }
  }

  claim Store.select.calls.size == examined.size - old examined.size

  if query.inner.is_empty() { return ResultRow { row: outer } }

  var lists = List<Related>()
  for done, named in query.inner {
    invariant lists.size == done and @answers_lists(query, outer, version, lists)

    // The new intervals span just what the lists so far examined.
    invariant every index: Index {
      every row: SharedRow {
        @records(old examined, examined, index, row, lists_examine(query, outer, lists, index, row))
      }
    }

    next = Related { name: named.name, rows: @read_for(named.query, outer, version, edit examined) }
    lists.push(next)
  }

  ResultRow { row: outer, related: Frozen.of(lists) }
}

fn Store.select(self, selection: Selection, version: Version) -> Reading {
  require @has_index(selection.index), @has_version(version)
  claim @finds(selection, version, result)

  scan = selection.scan()
  reading = if version == @version { @entries.read(scan) } else { @entries.read_at(scan, version) }
  proof if version == @version {
    entries.latest_reading_stands(@entries, version, scan, reading)
  }

  proof scan_answers(self, selection, scan, version, reading)
  reading
}

// Says whether a write has fallen within any of the intervals since that version.
pub fn Store.has_changed(self, intervals: [Interval], since: Version) -> Bool {
  require @has_version(since)
  claim every query: Query {
    every answer: Answer {
      if answer.examined == intervals and @gives(query, since, answer) {
        if result {
          @has_touched(query, answer.rows, since)
        } else {
          @gives(query, @version, answer)
        }
      }
    }
  }

  is_changed = since < @version and intervals.any(interval => @entries.has_changed(interval, since))
  prove every query: Query {
    every answer: Answer {
      if answer.examined == intervals and @gives(query, since, answer) {
        if is_changed {
          @has_touched(query, answer.rows, since)
        } else {
          @gives(query, @version, answer)
        }
      }
    }
  } by {
    if is_changed {
      changes_touch(self, query, answer, since)
    } else {
      quiet_entries_keep(self, query, answer, since, @version)
    }
  }

  is_changed
}
