// Forgetting old versions, by `compact`.
import server/scenarios { check_all_or_nothing, main_host, write_file }
import ../main { with_tool }
import ./output { bundle, compacted, printed, refused, update }
import ./runs { pair_at, paired_commit, run_script, saved_journal }

test "compaction drops old versions, and keeps the rest" with scenarios {
  with_tool(() => {
    for version in 1..=20 { _ = run_script([paired_commit(version)]) }
    size_before = saved_journal().size
    expect run_script(["compact 19", paired_commit(21)]).stdout.starts_with(compacted(19, 20))
    expect saved_journal().size < size_before / 2

    for version in 19..=21 {
      expect run_script(["query at {version} range t"]) == pair_at(version)
    }

    expect run_script(["query at 18 range t"])
      == refused("line 1: version 18 was compacted, and 19 is the oldest")
    expect run_script(["compact 22"]) == refused("line 1: there's no version 22 yet")
  })
}

test "a checkpoint keeps every index, even one of a table with no rows" with scenarios {
  with_tool(() => {
    var indexes = "index empty n\n", queries = "query range empty by n\n", fields = ""
    for n in 10..50 {
      indexes += "index t f{n}\n"
      queries += "query range t by f{n}\n"
      fields += " f{n}={n}"
    }

    _ = run_script([indexes, "put w t 1{fields}", "commit w"])
    before = run_script([queries])
    expect before.exit_code == 0 and before.stdout.count(`"key":1`) == 40
    expect run_script(["compact"]).exit_code == 0
    expect run_script([queries]) == before
  })
}

test "an index that's added after a compaction covers the versions that were kept" with scenarios {
  with_tool(() => {
    for version in 1..=3 { _ = run_script([paired_commit(version)]) }
    _ = run_script(["compact 2", "index t n"])
    expect run_script(["query at 2 range t by n"]) == pair_at(2)
    expect run_script(["reconnect c at 2 q: bottom 1 t by n"]) == printed([
      bundle("c", 2, 3, [update("q", [(0, `"a"`)], [(0, `{"key":"a","fields":{"n":3}}`)])]),
    ])
  })
}

test "whatever fails, compaction happens whole or not at all" with scenarios {
  with_tool(() => {
    _ = run_script([paired_commit(1), paired_commit(2)])
    write_file("old", "query at 1 range t")
    write_file("new", "query range t")
    check_all_or_nothing("db", input: "compact\n", reads: ["db old", "db new"])
  })
}

test "whatever stops a compaction, the next run leaves just the journal" with scenarios {
  with_tool(() => {
    _ = run_script([paired_commit(1)])
    _ = simulate(() => run_script(["compact"]))
    expect run_script(["query range t"]) == pair_at(1)
    main_host().edit_disk((edit disk) => {
      expect disk.files.keys().filter(name => name.contains("db/")).size == 1
    })
  })
}
