// Staging writes, committing them and querying the rows.
import server/scenarios
import ../main { with_tool }
import ./output { committed, printed, query_result }
import ./runs { run_script }

test "writes are unseen until their own writer commits" with scenarios {
  with_tool(() => {
    result = run_script([
      "put a t 1 n=1",
      "put b t 2 n=two",
      "put c t 3",
      "query range t",
      "commit b",
      "abort c",
      "query range t",
      "commit a",
      "query top 1 t",
      "query at 1 get t 1",
    ])
    expect result == printed([
      query_result(0, []),
      committed(1, "b"),
      query_result(1, [`{"key":2,"fields":{"n":"two"}}`]),
      committed(2, "a"),
      query_result(2, [`{"key":2,"fields":{"n":"two"}}`]),
      query_result(1, []),
    ])
  })
}

test "one commit writes the same key in two tables" with scenarios {
  with_tool(() => {
    _ = run_script(["put w t 1 n=1", "put w u 1 n=2", "put w v 1", "delete w v 1", "commit w"])
    expect run_script(["query range t", "query range u", "query range v"]) == printed([
      query_result(1, [`{"key":1,"fields":{"n":1}}`]),
      query_result(1, [`{"key":1,"fields":{"n":2}}`]),
      query_result(1, []),
    ])
  })
}
