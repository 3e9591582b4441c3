// Staging writes, committing them and querying the rows.
import server/scenarios
import ../main { with_tool }
import ./output { bundle, committed, first_bundle, printed, query_result, refused, reset, update }
import ./runs { run_script }

test "writes are unseen until their own writer commits" with scenarios {
  with_tool(() => {
    result = run_script([
      "put a t 1 n=1",
      "put b t 2 n=two",
      "put c t 3",
      "query range t",
      "commit b",
      "abort c",
      "query range t",
      "commit a",
      "query top 1 t",
      "query at 1 get t 1",
    ])
    expect result == printed([
      query_result(0, []),
      committed(1, "b"),
      query_result(1, [`{"key":2,"fields":{"n":"two"}}`]),
      committed(2, "a"),
      query_result(2, [`{"key":2,"fields":{"n":"two"}}`]),
      query_result(1, []),
    ])
  })
}

test "one commit writes the same key in two tables" with scenarios {
  with_tool(() => {
    _ = run_script(["put w t 1 n=1", "put w u 1 n=2", "put w v 1", "delete w v 1", "commit w"])
    expect run_script(["query range t", "query range u", "query range v"]) == printed([
      query_result(1, [`{"key":1,"fields":{"n":1}}`]),
      query_result(1, [`{"key":1,"fields":{"n":2}}`]),
      query_result(1, []),
    ])
  })
}

test "the last commit to write a row wins, and one that changes nothing sends nothing"
    with scenarios {
  with_tool(() => {
    result = run_script([
      "subscribe c all: range t",
      "put a t 1 n=1",
      "put b t 1 n=2 m=3",
      "put x t 2",
      "put a t 1 n=4",
      "commit b",
      "abort x",
      "commit a",
      "put b t 1 n=4",
      "delete b t 9",
      "commit b",
      "query range t",
      "commit x",
    ])
    last = `{"key":1,"fields":{"n":4}}`
    expect result == refused("line 13: the writer x has no writes waiting", after: [
      first_bundle("c", 0, [reset("all", [])]),
      committed(1, "b"),
      bundle("c", 0, 1, [update("all", [], [(0, `{"key":1,"fields":{"m":3,"n":2}}`)])]),
      committed(2, "a"),
      bundle("c", 1, 2, [update("all", [(0, "1")], [(0, last)])]),
      committed(3, "b"),
      query_result(3, [last]),
    ])
  })
}

test "keys are listed with numbers first, and then texts by their bytes" with scenarios {
  with_tool(() => {
    result = run_script([
      "put w t 9223372036854775807",
      "put w t -9223372036854775808",
      `put w t "\u00e9" note="a \"b\"\n\\"`,
      "put w t z",
      "put w t Z",
      `put w t ""`,
      "commit w",
      "query range t",
      "put w t 9223372036854775808",
    ])
    expect result
      == refused("line 9, column 9: expected a 64-bit whole number, or a text in quotes", after: [
        committed(1),
        query_result(1, [
          `{"key":-9223372036854775808,"fields":{}}`,
          `{"key":9223372036854775807,"fields":{}}`,
          `{"key":"","fields":{}}`,
          `{"key":"Z","fields":{}}`,
          `{"key":"z","fields":{}}`,
          `{"key":"é","fields":{"note":"a \"b\"\n\\"}}`,
        ]),
      ])
  })
}
