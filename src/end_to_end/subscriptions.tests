// Live queries, and clients that are slow or reconnect.
import server/scenarios
import ../main { with_tool }
import ./output {
  around, bundle, committed, compacted, examined, first_bundle, printed, refused, renumbered, reset,
  text_of, update,
}
import ./runs { kill_run, paired_commit, run_script, start_and_commit }

test "a row leaves one list and joins another in the same bundle" with scenarios {
  with_tool(() => {
    result = run_script([
      "index t s",
      "put w t 1 s=a",
      "commit w",
      "subscribe c a: range t where s=a; b: range t where s=b; other: get t 2",
      "put w t 1 s=b",
      "commit w",
    ])
    expect result == printed([
      committed(1),
      first_bundle("c", 1, [
        reset("a", [`{"key":1,"fields":{"s":"a"}}`]),
        reset("b", []),
        reset("other", []),
      ]),
      committed(2),
      bundle("c", 1, 2, [
        update("a", [(0, "1")], []),
        update("b", [], [(0, `{"key":1,"fields":{"s":"b"}}`)]),
      ]),
    ])
  })
}

test "bundles and updates come in order of name, and not for what has been dropped" with scenarios {
  with_tool(() => {
    result = run_script([
      "subscribe zed b: get t 1; a: top 1 t",
      "reconnect amy at 7 q: get t 1",
      "put w t 1 n=1",
      "commit w",
      "disconnect amy",
      "unsubscribe zed a",
      "put w t 1 n=2",
      "commit w",
      "resume amy",
    ])
    first = `{"key":1,"fields":{"n":1}}`
    expect result == refused("line 9: the client amy isn't connected", after: [
      first_bundle("zed", 0, [reset("a", []), reset("b", [])]),
      bundle("amy", 7, 0, [reset("q", [])]),
      committed(1),
      bundle("amy", 0, 1, [update("q", [], [(0, first)])]),
      bundle("zed", 0, 1, [update("a", [], [(0, first)]), update("b", [], [(0, first)])]),
      committed(2),
      bundle("zed", 1, 2, [update("b", [(0, "1")], [(0, `{"key":1,"fields":{"n":2}}`)])]),
    ])
  })
}

test "explain shows that a top-few query stops at its last row" with scenarios {
  with_tool(() => {
    _ = run_script(["index t n", "put w t a n=1", "put w t b n=2", "put w t c n=3", "commit w"])
    result = run_script([
      "subscribe c best: top 2 t by n; one: get t a",
      "pause c",
      "delete w t a",
      "commit w",
      "explain c",
    ])
    expect result.stdout.ends_with(text_of([
      examined("best", "", "t", `"low":{"at":[2,"b"]},"high":{"after":[]}`, by: "n"),
      examined("one", "", "t", around(`"a"`), due: true),
    ]))
  })
}

test "a slow client skips the versions that it missed" with scenarios {
  with_tool(() => {
    result = run_script([
      "subscribe c q: get t a",
      "pause c",
      paired_commit(1),
      paired_commit(2),
      "resume c",
      "resume c",
    ])
    expect result == printed([
      first_bundle("c", 0, [reset("q", [])]),
      committed(1),
      committed(2),
      bundle("c", 0, 2, [update("q", [], [(0, `{"key":"a","fields":{"n":2}}`)])]),
      bundle("c", 2, 2, []),
    ])
  })
}

test "after a kill, a client gets just what it missed" with scenarios {
  with_tool(() => {
    kill_run(start_and_commit(paired_commit(1) + paired_commit(2)))
    expect run_script(["reconnect c at 1 q: get t a; quiet: get t z"]) == printed([
      bundle("c", 1, 2, [update("q", [(0, `"a"`)], [(0, `{"key":"a","fields":{"n":2}}`)])]),
    ])
  })
}

test "a client that's ahead of the store is reset" with scenarios {
  with_tool(() => {
    expect run_script(["reconnect c at 5 q: get t a"])
      == printed([bundle("c", 5, 0, [reset("q", [])])])
  })
}

const next_job = "b: bottom 2 t by rank with next (bottom 1 jobs where state=$s)"

// The one row of `t`, with the job that it brings.
fn row_with_job(key: Int) -> Text {
  job = `{"key":KEY,"fields":{"state":"todo"}}`.replace("KEY", "{key}")
  `{"key":1,"fields":{"rank":1,"s":"todo"},"with":{"next":[` + job + "]}}"
}

test "a reconnection sees the history from its version on, and none from before" with scenarios {
  with_tool(() => {
    _ = run_script([
      "index jobs state\nindex t rank",
      "put w t 1 rank=1 s=todo",
      "put w jobs 1 state=todo\nput w jobs 2 state=todo\nput w jobs 3 state=todo\ncommit w",
      "put w jobs 1 state=done\ncommit w",
      "put w jobs 2 state=done\ncommit w",
      "put w jobs 0 state=todo\ncommit w",
      "delete w jobs 0\ncommit w",
      "put w jobs 4 state=todo\ncommit w",
    ])
    third = update("b", [(0, "1")], [(0, row_with_job(3))])
    first = run_script([
      "reconnect ann at 5 {next_job}",
      "reconnect bob at 4 {next_job}",
      "reconnect cy at 3 {next_job}",
      "reconnect di at 2 {next_job}",
    ])
    expect first == printed([
      bundle("ann", 5, 6, []),
      bundle("bob", 4, 6, [third]),
      bundle("cy", 3, 6, [update("b", [], [])]),
      bundle("di", 2, 6, [third]),
    ])

    fourth = update("b", [(0, "1")], [(0, row_with_job(4))])
    second = run_script([
      "compact 2",
      "put w jobs 3 state=done\ncommit w",
      "reconnect ann at 6 {next_job}",
      "reconnect di at 2 {next_job}",
      "reconnect ed at 1 {next_job}",
      "renumber 100",
      "put w other 1\ncommit w",
      "reconnect fay at 100 {next_job}",
    ])
    expect second == printed([
      compacted(2, 6),
      committed(7),
      bundle("ann", 6, 7, [fourth]),
      bundle("di", 2, 7, [fourth]),
      bundle("ed", 1, 7, [reset("b", [row_with_job(4)])]),
      renumbered(7, 100),
      committed(101),
      bundle("fay", 100, 101, []),
    ])
  })
}
