// Queries whose rows bring related rows, by `with`.
import server/scenarios
import ../main { with_tool }
import ./output {
  around, bundle, committed, compacted, examined, first_bundle, printed, query_result, refused,
  renumbered, reset, text_of, update,
}
import ./runs { run_script }

const board = "board: bottom 2 tasks by rank with owner (get users $owner)"
  + " with last (top 2 comments where task=$ with author (get users $by))"

fn user(key: Str, name: Str) -> Text { `{"key":"` + key + `","fields":{"name":"` + name + `"}}` }

fn comment(key: Int, task: Int, by: Str, name: Str) -> Text {
  `{"key":KEY,"fields":{"by":"BY","task":TASK},"with":{"author":[USER]}}`
    .replace("KEY", "{key}")
    .replace("BY", by)
    .replace("TASK", "{task}")
    .replace("USER", user(by, name))
}

// A task's rank is its key.
fn card(key: Int, owner: Str, name: Str, last: [Str] = []) -> Text {
  `{"key":KEY,"fields":{"owner":"OWNER","rank":KEY},"with":{"last":[LAST],"owner":[USER]}}`
    .replace("KEY", "{key}")
    .replace("OWNER", owner)
    .replace("LAST", last.join(","))
    .replace("USER", user(owner, name))
}

fn first_card(bobs_name: Str) -> Text {
  card(1, "amy", "Amy", [comment(7, 1, "bob", bobs_name), comment(6, 1, "amy", "Amy")])
}

test "a board follows just the rows that it shows, in this run and the next" with scenarios {
  with_tool(() => {
    result = run_script([
      "index tasks rank",
      "index comments task",
      "put w users amy name=Amy",
      "put w users bob name=Bob",
      "put w users cy name=Cy",
      "put w tasks 1 rank=1 owner=amy",
      "put w tasks 2 rank=2 owner=bob",
      "put w tasks 3 rank=3 owner=cy",
      "put w comments 5 task=1 by=cy",
      "put w comments 6 task=1 by=amy",
      "put w comments 7 task=1 by=bob",
      "commit w",
      "subscribe ann {board}",
      "put w users cy name=Cyd\nput w comments 5 task=1 by=cy edited=1\ncommit w",
      "put w users bob name=Rob\ncommit w",
      "delete w tasks 1\ncommit w",
      "put w users amy name=Aimee\nput w comments 8 task=1 by=amy\ncommit w",
      "put w users bob name=Bo\ncommit w",
    ])
    renamed = bundle("ann", 4, 6, [update("board", [(0, "2")], [(0, card(2, "bob", "Bo"))])])
    expect result == printed([
      committed(1),
      first_bundle("ann", 1, [reset("board", [first_card("Bob"), card(2, "bob", "Bob")])]),
      committed(2),
      committed(3),
      bundle("ann", 1, 3, [
        update("board", [(0, "1"), (0, "2")], [(0, first_card("Rob")), (1, card(2, "bob", "Rob"))]),
      ]),
      committed(4),
      bundle("ann", 3, 4, [update("board", [(0, "1")], [(1, card(3, "cy", "Cyd"))])]),
      committed(5),
      committed(6),
      renamed,
    ])

    later = run_script([
      "reconnect ann at 4 {board}",
      "put w users amy name=A\ncommit w",
      "reconnect ann at 6 {board}",
      "query at 2 get tasks 2 with owner (get users $owner)",
      "compact",
      "reconnect ann at 6 {board}",
      "renumber 100",
      "put w comments 9 task=3 by=amy\ncommit w",
    ])
    commented = card(3, "cy", "Cyd", [comment(9, 3, "amy", "A")])
    expect later == printed([
      renamed,
      committed(7),
      bundle("ann", 6, 7, []),
      query_result(2, [
        `{"key":2,"fields":{"owner":"bob","rank":2},"with":{"owner":[{"key":"bob","fields":{"name":"Bob"}}]}}`,
      ]),
      compacted(7, 7),
      bundle("ann", 6, 7, [reset("board", [card(2, "bob", "Bo"), card(3, "cy", "Cyd")])]),
      renumbered(7, 100),
      committed(101),
      bundle("ann", 7, 101, [update("board", [(1, "3")], [(1, commented)])]),
    ])
  })
}

test "a related row that's missing is watched for, but a missing field isn't" with scenarios {
  with_tool(() => {
    result = run_script([
      "put w tasks 1 owner=1",
      "put w tasks 2",
      `put w tasks 3 owner="1"`,
      `put w users "1" name=Text`,
      `put w users "$owner" name=Dollar`,
      "commit w",
      "subscribe c q: range tasks with owner (get users $owner)",
      "explain c",
      "put w users 1 name=Number",
      "commit w",
      `delete w users "1"`,
      "commit w",
      `query get tasks 2 with u (get users "$owner")`,
    ])
    first = `{"key":1,"fields":{"owner":1},"with":{"owner":[]}}`
    second = `{"key":2,"fields":{},"with":{"owner":[]}}`
    third = `{"key":3,"fields":{"owner":"1"},"with":{"owner":[]}}`
    first_owned = first.replace("[]", `[{"key":1,"fields":{"name":"Number"}}]`)
    third_owned = third.replace("[]", `[{"key":"1","fields":{"name":"Text"}}]`)
    expect result == printed([
      committed(1),
      first_bundle("c", 1, [reset("q", [first, second, third_owned])]),
      examined("q", "", "tasks", around("")),
      examined("q", `1,"owner"`, "users", around("1")),
      examined("q", `3,"owner"`, "users", around(`"1"`)),
      committed(2),
      bundle("c", 1, 2, [update("q", [(0, "1")], [(0, first_owned)])]),
      committed(3),
      bundle("c", 2, 3, [update("q", [(2, "3")], [(2, third)])]),
      query_result(3, [
        `{"key":2,"fields":{},"with":{"u":[{"key":"$owner","fields":{"name":"Dollar"}}]}}`,
      ]),
    ])
  })
}

test "a slow client's related rows skip ahead with it" with scenarios {
  with_tool(() => {
    result = run_script([
      "put w tasks 1 owner=amy\nput w users amy n=1\nput w users bob n=1\ncommit w",
      "subscribe c q: range tasks with owner (get users $owner); me: get users amy",
      "pause c",
      "put w tasks 1 owner=bob\ncommit w",
      "put w users bob n=2\ncommit w",
      "explain c",
      "compact",
      "resume c",
      "put w users amy n=2\ncommit w",
      "pause c",
      "put w users bob n=3\ncommit w",
      "put w users bob n=2\ncommit w",
      "resume c",
      "unsubscribe c q",
      "put w users bob n=4\ncommit w",
    ])
    amy = `{"key":"amy","fields":{"n":1}}`
    amys = `{"key":1,"fields":{"owner":"amy"},"with":{"owner":[{"key":"amy","fields":{"n":1}}]}}`
    bobs = `{"key":1,"fields":{"owner":"bob"},"with":{"owner":[{"key":"bob","fields":{"n":2}}]}}`
    expect result == printed([
      committed(1),
      first_bundle("c", 1, [reset("me", [amy]), reset("q", [amys])]),
      committed(2),
      committed(3),
      examined("me", "", "users", around(`"amy"`)),
      examined("q", "", "tasks", around(""), due: true),
      examined("q", `1,"owner"`, "users", around(`"amy"`), due: true),
      compacted(3, 3),
      bundle("c", 1, 3, [update("q", [(0, "1")], [(0, bobs)])]),
      committed(4),
      bundle("c", 3, 4, [update("me", [(0, `"amy"`)], [(0, `{"key":"amy","fields":{"n":2}}`)])]),
      committed(5),
      committed(6),
      bundle("c", 4, 6, [update("q", [], [])]),
      committed(7),
    ])
  })
}

test "a resize keeps the inner counts, and follows what just its rows bring" with scenarios {
  with_tool(() => {
    result = run_script([
      "index tasks rank\nindex comments task",
      "put w tasks 1 rank=1 owner=amy\nput w tasks 2 rank=2 owner=bob",
      "put w users amy name=Amy",
      "put w comments 7 task=2\nput w comments 8 task=2",
      "commit w",
      "subscribe ann board: bottom 1 tasks by rank with last (top 1 comments where task=$)"
        + " with owner (get users $owner)",
      "resize ann board 2",
      "put w users bob name=Bob\ncommit w",
      "resize ann board 1",
      "put w users bob name=Rob\ncommit w",
    ])
    owned = card(2, "bob", "Bob", [`{"key":8,"fields":{"task":2}}`])
    expect result == printed([
      committed(1),
      first_bundle("ann", 1, [reset("board", [card(1, "amy", "Amy")])]),
      bundle("ann", 1, 1, [update("board", [], [(1, owned.replace(user("bob", "Bob"), ""))])]),
      committed(2),
      bundle("ann", 1, 2, [update("board", [(1, "2")], [(1, owned)])]),
      bundle("ann", 2, 2, [update("board", [(1, "2")], [])]),
      committed(3),
    ])
  })
}

test "a table is related to itself three levels deep, but not four" with scenarios {
  with_tool(() => {
    result = run_script([
      "put w t 1 p=2\nput w t 2 p=1\nput w t 3 p=3\ncommit w",
      "query get t 1 with up (get t $p with up (get t $p with up (get t $p)))",
      "subscribe c q: top 2 t with up (get t $p with up (get t $p)) with next (bottom 1 t above $)",
      "explain c",
      "query get t 1 with up (get t $p with up (get t $p with up (get t $p with up (get t $p))))",
    ])
    first = `{"key":1,"fields":{"p":2},"with":{"up":[{"key":2,"fields":{"p":1},"with":{"up":[`
      + `{"key":1,"fields":{"p":2},"with":{"up":[{"key":2,"fields":{"p":1}}]}}]}}]}}`
    third = `{"key":3,"fields":{"p":3},"with":{"next":[],`
      + `"up":[{"key":3,"fields":{"p":3},"with":{"up":[{"key":3,"fields":{"p":3}}]}}]}}`
    second = `{"key":2,"fields":{"p":1},"with":{"next":[{"key":3,"fields":{"p":3}}],`
      + `"up":[{"key":1,"fields":{"p":2},"with":{"up":[{"key":2,"fields":{"p":1}}]}}]}}`
    expect result.stdout == text_of([
      committed(1),
      query_result(1, [first]),
      first_bundle("c", 1, [reset("q", [third, second])]),
      examined("q", "", "t", `"low":{"at":[2]},"high":{"after":[]}`),
      examined("q", `3,"next"`, "t", `"low":{"after":[3]},"high":{"after":[]}`),
      examined("q", `3,"up"`, "t", around("3")),
      examined("q", `3,"up",3,"up"`, "t", around("3")),
      examined("q", `2,"next"`, "t", `"low":{"after":[2]},"high":{"at":[3]}`),
      examined("q", `2,"up"`, "t", around("1")),
      examined("q", `2,"up",1,"up"`, "t", around("2")),
    ])
    expect result.exit_code == 1
    expect result.stderr == "liveq: line 8, column 77: a query can be at most 3 parentheses deep\n"
  })
}

test "an inner query's index is needed even if there are no rows, or the client is paused"
    with scenarios {
  with_tool(() => {
    query = each(
      "range tasks with last (top 2 comments where task=$ with author (get users $by))",
      "range t with a (get t $) with b (get t $ with c (range comments by task))",
    )
    command = each("subscribe c b:", "reconnect c at 0 b:", "reconnect c at 9 b:", "query")
    expect run_script(["subscribe c a: get tasks 1", "pause c", "{command} {query}", "resume c"])
      == refused("line 3: this query needs `index comments task`", after: [
        first_bundle("c", 0, [reset("a", [])]),
      ])
  })
}

test "`$` in quotes and `with` as a name are plain, but each has its mistake" with scenarios {
  with_tool(() => {
    (fine, wrong, message) = each(
      (
        `query get users "$owner"`,
        "query get users $owner",
        "column 17: a $ has to be in quotes, or in an inner query",
      ),
      (
        "query range with with with (get with $with with with (get with with))",
        "query range tasks with owner (get users $owner) with owner (get users $owner)",
        "column 54: this name is given twice",
      ),
    )
    expect run_script([fine, wrong]) == refused("line 2, {message}", after: [query_result(0, [])])
  })
}
