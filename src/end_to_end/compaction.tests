// Forgetting old versions, by `compact`.
import server/scenarios { check_all_or_nothing, main_host, write_file }
import ../main { with_tool }
import ./output { bundle, committed, compacted, printed, query_result, refused, update }
import ./runs { pair_at, paired_commit, run_script, saved_journal }

test "compaction drops old versions, and keeps the rest" with scenarios {
  with_tool(() => {
    for version in 1..=20 { _ = run_script([paired_commit(version)]) }
    size_before = saved_journal().size
    expect run_script(["compact 19", paired_commit(21)]).stdout.starts_with(compacted(19, 20))
    expect saved_journal().size < size_before / 2

    for version in 19..=21 {
      expect run_script(["query at {version} range t"]) == pair_at(version)
    }

    expect run_script(["query at 18 range t"])
      == refused("line 1: version 18 was compacted, and 19 is the oldest")
    expect run_script(["compact 22"]) == refused("line 1: there's no version 22 yet")
  })
}

test "a checkpoint keeps every index, even one of a table with no rows" with scenarios {
  with_tool(() => {
    var indexes = "index empty n\n", queries = "query range empty by n\n", fields = ""
    for n in 10..50 {
      indexes += "index t f{n}\n"
      queries += "query range t by f{n}\n"
      fields += " f{n}={n}"
    }

    _ = run_script([indexes, "put w t 1{fields}", "commit w"])
    before = run_script([queries])
    expect before.exit_code == 0 and before.stdout.count(`"key":1`) == 40
    expect run_script(["compact"]).exit_code == 0
    expect run_script([queries]) == before
  })
}

test "an index that's added after a compaction covers the versions that were kept" with scenarios {
  with_tool(() => {
    for version in 1..=3 { _ = run_script([paired_commit(version)]) }
    _ = run_script(["compact 2", "index t n"])
    expect run_script(["query at 2 range t by n"]) == pair_at(2)
    expect run_script(["reconnect c at 2 q: bottom 1 t by n"]) == printed([
      bundle("c", 2, 3, [update("q", [(0, `"a"`)], [(0, `{"key":"a","fields":{"n":3}}`)])]),
    ])
  })
}

// A row of the red team's, at level 1.
fn player(key: Str, score: Str) -> Text {
  `{"key":` + key + `,"fields":{"level":1,"score":` + score + `,"team":"red"}}`
}

test "a late index covers old versions until they're compacted, which can't be undone"
    with scenarios {
  with_tool(() => {
    result = run_script([
      "put w p 1 team=red level=1 score=10",
      `put w p 2 team=red level=1 score="9"`,
      "put w p 3 team=red level=1 score=-5",
      "put w p 4 team=red level=1",
      "put w p 5 team=red level=2 score=10",
      "put w p a team=red level=1 score=10",
      "commit w",
      "delete w p 1",
      "commit w",
      "put w p 3 team=red level=1 score=20",
      "commit w",
      "index p team level score",
      "query at 1 range p where team=red and level=1 by score",
      "query at 1 top 2 p where team=red and level=1 by score above -5 to 10",
      `query range p where team=red and level=1 by score from 10 below "9"`,
      "compact 2",
      "compact 1",
    ])
    expect result == printed([
      committed(1),
      committed(2),
      committed(3),
      query_result(1, [
        player("3", "-5"),
        player("1", "10"),
        player(`"a"`, "10"),
        player("2", `"9"`),
      ]),
      query_result(1, [player(`"a"`, "10"), player("1", "10")]),
      query_result(3, [player(`"a"`, "10"), player("3", "20")]),
      compacted(2, 3),
      compacted(2, 3),
    ])

    later = run_script([
      "query at 2 bottom 2 p where team=red and level=1 by score",
      "compact 1",
      "query at 1 get p 1",
    ])
    expect later == refused("line 3: version 1 was compacted, and 2 is the oldest", after: [
      query_result(2, [player("3", "-5"), player(`"a"`, "10")]),
      compacted(2, 3),
    ])
  })
}

test "whatever fails, compaction happens whole or not at all" with scenarios {
  with_tool(() => {
    _ = run_script([paired_commit(1), paired_commit(2)])
    write_file("old", "query at 1 range t")
    write_file("new", "query range t")
    check_all_or_nothing("db", input: "compact\n", reads: ["db old", "db new"])
  })
}

test "whatever stops a compaction, the next run leaves just the journal" with scenarios {
  with_tool(() => {
    _ = run_script([paired_commit(1)])
    _ = simulate(() => run_script(["compact"]))
    expect run_script(["query range t"]) == pair_at(1)
    main_host().edit_disk((edit disk) => {
      expect disk.files.keys().filter(name => name.contains("db/")).size == 1
    })
  })
}
