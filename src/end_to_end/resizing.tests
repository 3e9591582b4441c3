// Showing more or less of a live list, by `resize`.
import server/scenarios { CommandResult, run_command }
import ../main { with_tool }
import ./output {
  around, bundle, committed, compacted, examined, first_bundle, printed, query_result, refused,
  reset, text_of, update,
}
import ./runs { run_script }

// Commits tasks 1 to `count`, whose ranks are ten times their keys.
fn ranked_tasks(count: Int) -> Text {
  var script = "index tasks rank\n"
  for key in 1..=count { script += "put w tasks {key} rank={key * 10}\n" }
  script + "commit w"
}

fn ranked(key: Int, rank: Int) -> Text {
  `{"key":KEY,"fields":{"rank":RANK}}`.replace("KEY", "{key}").replace("RANK", "{rank}")
}

test "a list that grows is sent just its new rows, and follows them" with scenarios {
  with_tool(() => {
    result = run_script([
      ranked_tasks(5),
      "subscribe ann next: bottom 2 tasks by rank",
      "subscribe bob next: bottom 2 tasks by rank",
      "resize ann next 4",
      "resize ann next 4",
      "put w tasks 4 rank=35\ncommit w",
      "resize ann next 9",
      "explain ann",
      "put w tasks 6 rank=60\ncommit w",
    ])
    expect result == printed([
      committed(1),
      first_bundle("ann", 1, [reset("next", [ranked(1, 10), ranked(2, 20)])]),
      first_bundle("bob", 1, [reset("next", [ranked(1, 10), ranked(2, 20)])]),
      bundle("ann", 1, 1, [update("next", [], [(2, ranked(3, 30)), (3, ranked(4, 40))])]),
      bundle("ann", 1, 1, [update("next", [], [])]),
      committed(2),
      bundle("ann", 1, 2, [update("next", [(3, "4")], [(3, ranked(4, 35))])]),
      bundle("ann", 2, 2, [update("next", [], [(4, ranked(5, 50))])]),
      examined("next", "", "tasks", `"low":{"before":[]},"high":{"after":[]}`, by: "rank"),
      committed(3),
      bundle("ann", 2, 3, [update("next", [], [(5, ranked(6, 60))])]),
    ])
  })
}

test "a list that shrinks ignores what's past its end, and reconnects with its count"
    with scenarios {
  with_tool(() => {
    result = run_script([
      ranked_tasks(5),
      "subscribe ann best: top 4 tasks by rank; one: get tasks 5",
      "resize ann best 2",
      "explain ann",
      "delete w tasks 3\ncommit w",
      "delete w tasks 4\ncommit w",
      "resize ann best 3",
    ])
    expect result == printed([
      committed(1),
      first_bundle("ann", 1, [
        reset("best", [ranked(5, 50), ranked(4, 40), ranked(3, 30), ranked(2, 20)]),
        reset("one", [ranked(5, 50)]),
      ]),
      bundle("ann", 1, 1, [update("best", [(2, "3"), (2, "2")], [])]),
      examined("best", "", "tasks", `"low":{"at":[40,4]},"high":{"after":[]}`, by: "rank"),
      examined("one", "", "tasks", around("5")),
      committed(2),
      committed(3),
      bundle("ann", 1, 3, [update("best", [(1, "4")], [(1, ranked(2, 20))])]),
      bundle("ann", 3, 3, [update("best", [], [(2, ranked(1, 10))])]),
    ])

    later = run_script([
      "put w tasks 6 rank=15\ncommit w",
      "reconnect ann at 3 best: top 3 tasks by rank",
      "resize ann best 1",
    ])
    expect later == printed([
      committed(4),
      bundle("ann", 3, 4, [update("best", [(2, "1")], [(2, ranked(6, 15))])]),
      bundle("ann", 4, 4, [update("best", [(1, "2"), (1, "6")], [])]),
    ])
  })
}

test "a paused client's resize is answered at once, and it stays paused" with scenarios {
  with_tool(() => {
    result = run_script([
      ranked_tasks(4),
      "subscribe ann next: bottom 2 tasks by rank",
      "pause ann",
      "delete w tasks 1\ncommit w",
      "resize ann next 3",
      "delete w tasks 4\ncommit w",
      "query get tasks 4",
      "resume ann",
    ])
    expect result == printed([
      committed(1),
      first_bundle("ann", 1, [reset("next", [ranked(1, 10), ranked(2, 20)])]),
      committed(2),
      bundle("ann", 1, 2, [update("next", [(0, "1")], [(1, ranked(3, 30)), (2, ranked(4, 40))])]),
      committed(3),
      query_result(3, []),
      bundle("ann", 2, 3, [update("next", [(2, "4")], [])]),
    ])
  })
}

// If `one` were left out, ann would see task 1 in one list after it had gone from the other.
test "a paused client's resize brings up its other lists just if they're due" with scenarios {
  with_tool(() => {
    result = run_script([
      ranked_tasks(4),
      "subscribe ann next: bottom 1 tasks by rank; one: get tasks 1; quiet: get tasks 9",
      "pause ann",
      "delete w tasks 4\ncommit w",
      "resize ann next 2",
      "delete w tasks 1\ncommit w",
      "compact",
      "resize ann next 1",
      "subscribe ann best: top 1 tasks by rank; new: get tasks 2",
      "resize ann best 2",
      "resume ann",
    ])
    expect result == printed([
      committed(1),
      first_bundle("ann", 1, [
        reset("next", [ranked(1, 10)]),
        reset("one", [ranked(1, 10)]),
        reset("quiet", []),
      ]),
      committed(2),
      bundle("ann", 1, 2, [update("next", [], [(1, ranked(2, 20))])]),
      committed(3),
      compacted(3, 3),
      bundle("ann", 2, 3, [update("next", [(0, "1")], []), update("one", [(0, "1")], [])]),
      bundle("ann", 3, 3, [
        reset("best", [ranked(3, 30), ranked(2, 20)]),
        reset("new", [ranked(2, 20)]),
      ]),
      bundle("ann", 3, 3, []),
    ])
  })
}

test "a paused client's resize also sends a list that it subscribed to meanwhile" with scenarios {
  with_tool(() => {
    result = run_script([
      ranked_tasks(3),
      "subscribe ann next: bottom 1 tasks by rank; one: get tasks 1; quiet: get tasks 9",
      "pause ann",
      "delete w tasks 1",
      "commit w",
      "subscribe ann new: get tasks 3",
      "resize ann next 2",
      "delete w tasks 2",
      "commit w",
      "resume ann",
    ])
    expect result == printed([
      committed(1),
      first_bundle("ann", 1, [
        reset("next", [ranked(1, 10)]),
        reset("one", [ranked(1, 10)]),
        reset("quiet", []),
      ]),
      committed(2),
      bundle("ann", 1, 2, [
        reset("new", [ranked(3, 30)]),
        update("next", [(0, "1")], [(0, ranked(2, 20)), (1, ranked(3, 30))]),
        update("one", [(0, "1")], []),
      ]),
      committed(3),
      bundle("ann", 2, 3, [update("next", [(0, "2")], [])]),
    ])
  })
}

test "a resize needs a live `top` or `bottom`, and a count" with scenarios {
  with_tool(() => {
    no_count = ": the query next isn't a top or a bottom, so it can't be resized"
    (query, arguments, message) = each(
      ("range tasks by rank", "ann next 1", no_count),
      ("get tasks 1", "ann next 1", no_count),
      ("get tasks 1 with more (top 1 tasks)", "ann next 1", no_count),
      ("bottom 1 tasks by rank", "ann next 0", ", column 17: expected a count of 1 or more"),
      ("bottom 1 tasks by rank", "ann other 2", ": the client ann has no query named other"),
      ("bottom 1 tasks by rank", "bob next 2", ": the client bob isn't connected"),
    )
    start = text_of([ranked_tasks(2), "subscribe ann next: {query}"])
    result = run_script(["{start}resize {arguments}", "put w tasks 3 rank=30\ncommit w"])
    expect result == CommandResult {
      ..refused("line 6{message}"),
      stdout: run_command("other", input: start).stdout,
    }
  })
}
