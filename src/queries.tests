import ./rows { Fields }

fn task() -> SharedRow {
  fields = Fields.of(Map.of_pairs([("owner", Value.text("1"))]))
  Frozen.of(Row { key: :number(1), fields })
}

const by_owner = Index { table: "tasks", fields: ["owner"] }

test "a reference stands for the outer row's field or key, and keeps its kind" {
  query = Query { index: by_owner, equal: [:field("owner")], low: :excluding(:key) }
  expect query.selection_for(task())
    == Selection { index: by_owner, equal: [:text("1")], low: :excluding(:number(1)) }
}

test "a query selects nothing for a row that lacks a field that it refers to" {
  query = each(
    Query { index: by_owner, equal: [:field("due")] },
    Query { index: by_owner, low: :including(:field("due")) },
    Query { index: by_owner, high: :excluding(:field("due")) },
  )
  expect query.selection_for(task()) is none
}
