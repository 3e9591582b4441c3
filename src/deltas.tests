import ./keys { Index }
import ./rows { Fields, Row }

type Color = red | green

// A row for each place that has a color.
fn rows_of(colors: [Color?]) -> List<ResultRow> {
  var rows = List<ResultRow>()
  for key, place in colors {
    color = place else continue
    fields = Fields.of(Map.of_pairs([("color", Value.text(color.name))]))
    rows.push(ResultRow { row: Frozen.of(Row { key: :number(key), fields }) })
  }

  rows
}

const by_key = Query { index: Index { table: "t" } }

test "a delta leads to the new result, and has only the rows that differ" (
  old_colors: List<Color?>,
  new_colors: List<Color?>,
) {
  (before, after) = (rows_of(old_colors), rows_of(new_colors))
  delta = between(before, after, by_key)

  var held = copy before
  for removal in delta.removed { expect held.remove(removal.at).row.key == removal.key }
  for addition in delta.added { held.insert(addition.at, addition.row) }
  expect held == after

  expect delta.removed.size == before.count(row => not after.has(row))
  expect delta.added.size == after.count(row => not before.has(row))
}
