fn mistake(line: Str) -> Text {
  _ = parse(line) catch e { return "{e.column}: {e.message}" }
  "none"
}

fn lookup_of(key: Value) -> Command { :query(Query.lookup("t", :value(key)), none) }

expect parse("") is none and parse("  # a comment") is none
expect parse("commit w # done") == :commit("w")
expect parse("resize c q 20") == :resize("c", "q", 20)
expect parse("index t a b") == :add_index(Index { table: "t", fields: ["a", "b"] })
expect parse("delete w t -4") == :stage("w", Write { table: "t", key: :number(-4), fields: none })

test "a value is a number, a word or a quoted text" {
  fields: Map<Text, Value> =
    Map.of_pairs([("a", :number(1)), ("b", :text("1")), ("c", :text("x # \"y\""))])
  expect parse(`put w t k a=1 b="1" c="x # \"y\""`)
    == :stage("w", Write { table: "t", key: :text("k"), fields: Fields.of(fields) })
}

test "any value that's printed can be written back" (value: Value) {
  expect parse("query get t {json.encode(value)}") == lookup_of(value)
}

test "a query names its index by its fields" {
  expected = Query {
    index: Index { table: "t", fields: ["a", "b", "c"] },
    equal: [:value(:text("by")), :value(:number(2))],
    low: :excluding(:value(:number(1))),
    high: :including(:value(:number(9))),
    direction: :descending,
    limit: 3,
  }

  expect parse("query at 7 top 3 t where a=by and b=2 by c above 1 to 9") == :query(expected, 7)
}

test "inner queries are put in order of name, and may refer to the outer row" {
  by_task = Query {
    index: Index { table: "c", fields: ["task", "n"] },
    equal: [:key],
    low: :including(:field("a")),
    high: :excluding(:value(:text("$a"))),
  }

  inner: List<NamedQuery> = [
    NamedQuery { name: "x", query: by_task },
    NamedQuery { name: "y", query: Query.lookup("u", :field("by")) },
  ]

  expect parse(
    `query range t with y (get u $by)with x( range c where task=$ by n from $a below "$a" )`
  ) == :query(Query { index: Index { table: "t" }, inner }, none)
}

test "a mistake in a `with` is reported with its column" {
  outermost = "a $ has to be in quotes, or in an inner query"
  expect mistake("query get t $") == "13: {outermost}"
  expect mistake("query range t where a=$b") == "23: {outermost}"
  expect mistake("subscribe c p: get t 1 with x (get t $); q: range t to $") == "56: {outermost}"
  expect mistake("put w t 1 a=$b") == "13: expected a value"
  expect mistake("query get t 1 with x (top $n t)") == "27: expected a count of 1 or more"
  expect mistake("query get t 1 with (get t 1)") == "20: expected the name of a list"
  expect mistake("query get t 1 with x (get t 1) with x (get t 2)")
    == "37: this name is given twice"
  expect mistake("query get t 1 with x get t 1") == "22: expected `(`"
  expect mistake("query get t 1 with x (get t 1") == "30: expected `)`"
  expect mistake("query get t 1 with x (get t $ a)") == "31: expected `)`"
  expect mistake("query get t 1 with x (get t 1))") == "31: expected the end of the line"
}

fn nested(depth: Size) -> Text {
  "query get t 1{" with x (get t $".repeat(depth)}{")".repeat(depth)}"
}

expect mistake(nested(3)) == "none"
expect mistake(nested(each(4, 100_000))) == "70: a query can be at most 3 parentheses deep"

test "a mistake is reported with its column" {
  expect mistake("select 1") == "1: expected a command"
  expect mistake("commit") == "7: expected the name of a writer"
  expect mistake("commit w x") == "10: expected the end of the line"
  expect mistake("index t") == "8: expected the name of a field"
  expect mistake("put w t 1 a=1 a=2") == "15: this field is given twice"
  expect mistake("put w t 1 a=") == "13: expected a value"
  expect mistake("put w t 1.5") == "9: expected a 64-bit whole number, or a text in quotes"
  expect mistake("put w t 9223372036854775808").starts_with("9: expected a 64-bit")
  expect mistake(`put w t "a\"`) == "9: this quote is never closed"
  expect mistake(`put w t "\q"`) == "9: expected a text with JSON's escapes"
  expect mistake(`put w t "a"# b`) == "12: a # has to be in quotes, or follow white space"
  expect mistake("query top 0 t") == "11: expected a count of 1 or more"
  expect mistake("query at -1 range t") == "10: expected a version"
  expect mistake("renumber") == "9: expected a version"
  expect mistake("subscribe c q: get t 1; q: get t 2") == "25: this name is given twice"
  expect mistake("reconnect c q: get t 1") == "13: expected `at` and a version"
  expect mistake("query t") == "7: expected get, range, top or bottom"
}

test "a resize takes just the counts that `top` does" {
  count = each("", "0", "-1", "1.5", "two", `"2"`, "$n", "9223372036854775808")
  expect mistake("query top {count}") == "11: expected a count of 1 or more"
  expect mistake("resize c q {count}") == "12: expected a count of 1 or more"
  expect mistake("resize c q 9223372036854775807") == "none"
  expect mistake("resize c q 1 2") == "14: expected the end of the line"
}

test "a damaged line is read or refused, without a panic" (at: u8, inserted: Text, is_cut: Bool) {
  line = each(
    `put w t "é\n" a=-1 b=c`,
    "query at 1 top 2 t where a=1 by b from x below 9",
    "query get t 1 with a (get t $ with b (get u $c))",
  )
  start = line.first_bytes(at % 50)
  _ = mistake("{start}{inserted}{if is_cut { "" } else { line[start.size..] }}")
}

// One of each command.
const sample_lines: List<Text> = [
  "index t a b",
  `put w t "#k\\" a=-12 b="x #\"# y#"` + "\tc = word",
  "delete w t 12",
  " commit w12 ",
  "abort w12",
  `query at 12 top 34 t where a="" and b=2 by c above 1 to 9`,
  "subscribe c q: get t 12;r:range t",
  "query get t 1 with a (top 2 t above $ with b (get u $cd))",
  "unsubscribe c q2",
  "resize c q2 34",
  "pause c2",
  "resume c2",
  "disconnect c2",
  "reconnect c at 12 q: bottom 2 t; r: get t k",
  "explain c2",
  "compact 15",
  "renumber 15",
]

fn command_in(line: Str) -> Command? {
  parse(line) catch _ { none }
}

test "a # is kept in quotes, begins a comment after white space, or else is refused" (tail: Text) {
  for line in sample_lines {
    expect parse(line) == parse(line.replace("#", `\u0023`))
    for at in 0..=line.size {
      (before, after) = (line[..at], line[at..])
      is_quoted = before.replace(`\\`, "").replace(`\"`, "").count(`"`) % 2 == 1
      if is_quoted { continue }

      changed = "{before}#{tail.replace("\n", "")}{after}"
      if before.is_empty() or before.ends_with(" ") or before.ends_with("\t") {
        expect command_in(changed) == command_in(before)
      } else {
        expect parse(changed) fails scan.ParseError { .. }
      }
    }
  }
}

// Each has a `?` where it takes a key or a value.
const lines_with_a_value: List<Text> = [
  "put w t ?",
  "put w t 1 a=1 b=?",
  "delete w t ?",
  "query get t ?",
  "query range t where a=1 and b=? by c",
  "subscribe c q: top 1 t from ?",
  "reconnect c at 1 q: range t above 1 below ?",
  "query get t 1 with a (get t $ with b (get t $ with c (bottom 1 t to ?)))",
]

// So no two bare spellings are taken for the same value.
test "a bare value is refused everywhere, or else would be printed just as it's spelled" {
  var words: List<Text> = [""]
  for _ in 0..4 {
    words = words.flat_map(word => "-.01_ex".char_list().map(next => "{word}{next}"))
    for word in words {
      command = command_in("delete w t {word}")
      if command is some(:stage(_, write)) {
        expect json.encode(write.key).trim_chars("\"") == word
      } else {
        expect not word[0].is_letter() and mistake("delete w t {word}").contains("quotes")
      }

      for line in lines_with_a_value {
        expect (command_in(line.replace("?", word)) is none) == (command is none)
      }
    }
  }
}
