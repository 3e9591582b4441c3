import json
import ./queries { NamedQuery }

const by_points = Index { table: "scores", fields: ["points"] }

fn score(player: Str, points: Int) -> Write {
  fields = Fields.of(Map.of_pairs([("points", Value.number(points))]))
  Write { table: "scores", key: :text(player), fields }
}

fn deletion(player: Str) -> Write { Write { table: "scores", key: :text(player), fields: none } }

fn Store.players(self, query: Query, version: Version) -> Text {
  @read(query, version).rows
    .map(found => if found.row.key is :text(name) { name } else { "?" })
    .join(" ")
}

fn three_players() -> Store {
  var store = Store.new()
  store.add_index(by_points)
  _ = store.commit([score("ann", 30), score("bob", 10), score("cy", 20)])
  store
}

test "lookups, ranges and top-few queries" {
  store = three_players()
  expect store.players(Query.lookup("scores", :value(:text("bob"))), 1) == "bob"
  expect store.players(Query.lookup("scores", :value(:text("bo"))), 1) == ""
  expect store.players(Query { index: by_points, direction: :descending, limit: 2 }, 1) == "ann cy"
  expect store.players(Query { index: by_points, equal: [:value(:number(20))] }, 1) == "cy"

  closed = Query {
    index: by_points,
    low: :including(:value(:number(10))),
    high: :including(:value(:number(30))),
  }

  open = Query {
    index: by_points,
    low: :excluding(:value(:number(10))),
    high: :excluding(:value(:number(30))),
  }

  expect store.players(closed, 1) == "bob cy ann" and store.players(open, 1) == "cy"
}

test "an index covers the versions from before it was added" {
  var store = Store.new()
  _ = store.commit([score("ann", 1), score("bob", 2)])
  _ = store.commit([score("ann", 3)])
  _ = store.commit([score("ann", 1), deletion("bob")])
  store.add_index(by_points)

  all = Query { index: by_points }
  expect [0, 1, 2, 3].map(version => store.players(all, version))
    == ["", "ann bob", "bob ann", "ann"]
}

test "a write touches where its row was and where it is" {
  var store = three_players()
  touched = store.commit([score("bob", 40)])
  expect touched.has(by_points.encode(:at([:number(10), :text("bob")])))
  expect touched.has(by_points.encode(:at([:number(40), :text("bob")])))
  expect Set.of(touched).size == 3
}

test "writes that change nothing touch nothing" {
  var store = three_players()
  touched = store.commit([score("ann", 30), deletion("dee"), deletion("bob"), score("bob", 10)])
  expect touched.is_empty() and store.version == 2
}

// The player who's next ahead of the outer one.
const rival = NamedQuery {
  name: "rival",
  query: Query { index: by_points, low: :excluding(:field("points")), limit: 1 },
}

test "a row brings its inner query's rows, from the same version" {
  var store = three_players()
  _ = store.commit([score("ann", 5)])
  query = Query { ..Query.lookup("scores", :value(:text("cy"))), inner: [rival] }

  expect json.encode(store.read(query, 1).rows)
    == `[{"key":"cy","fields":{"points":20},`
      + `"with":{"rival":[{"key":"ann","fields":{"points":30}}]}}]`

  answer = store.read(query, 2)
  expect json.encode(answer.rows) == `[{"key":"cy","fields":{"points":20},"with":{"rival":[]}}]`
  expect answer.examined.size == 2
}

test "an inner query needs its index, even if there are no rows" {
  query = Query { index: Index { table: "scores" }, inner: [rival] }
  expect Store.new().missing_index(query) == by_points
  expect three_players().missing_index(query) is none
}
