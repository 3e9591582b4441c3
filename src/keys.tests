import ./rows { Fields }

const scores = Index { table: "scores", fields: ["points"] }

// The order that users are promised: numbers by size, and then texts by their bytes.
fn is_less(a: Value, b: Value) -> Bool {
  match (a, b) {
    (:number(x), :number(y)) => x < y
    (:number(_), :text(_)) => true
    (:text(_), :number(_)) => false
    (:text(x), :text(y)) => x < y
  }
}

fn check_order(a: Value, b: Value, key_a: Value, key_b: Value) {
  expected = is_less(a, b) or (a == b and is_less(key_a, key_b))
  expect (scores.encode(:at([a, key_a])) < scores.encode(:at([b, key_b]))) == expected

  entry = scores.encode(:at([a, key_a]))
  expect (entry < scores.encode(:before([b]))) == is_less(a, b)
  expect (scores.encode(:after([b])) < entry) == is_less(b, a)
}

test "keys sort as their values do" (a: Value, b: Value, key_a: Value, key_b: Value) {
  check_order(a, b, key_a, key_b)
}

test "keys sort as their values do at the extremes" {
  values: List<Value> = [
    :number(Int.min_value()),
    :number(-1),
    :number(0),
    :number(256),
    :number(Int.max_value()),
    :text(""),
    :text("\u{0}"),
    :text("a"),
    :text("a\u{0}"),
    :text("ab"),
    :text("\u{10FFFF}"),
  ]
  for a in values {
    for b in values {
      check_order(a, b, :text("z"), :number(0))
      check_order(a, b, :number(0), :text("z"))
    }
  }
}

test "a position reads back" (index: Index, position: Position) {
  expect index.decode(index.encode(position)) == position
}

test "an entry is in its own index alone" (values: List<Value>) {
  indexes = [
    Index { table: "a" },
    Index { table: "ab" },
    Index { table: "a", fields: ["b"] },
    Index { table: "a", fields: ["b", "c"] },
    Index { table: "a", fields: ["bc"] },
  ]
  for one in indexes {
    for other in indexes {
      expect one.everything().contains(other.encode(:at(values))) == (one == other)
    }
  }
}

test "a row has an entry only if it has the index's fields" {
  row = Row { key: :text("ann"), fields: Fields.of(Map.of_pairs([("points", Value.number(3))])) }
  expect scores.key_of(row) == scores.encode(:at([:number(3), :text("ann")]))
  expect Index { table: "scores", fields: ["points", "level"] }.key_of(row) is none
}
