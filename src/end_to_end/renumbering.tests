// Skipping ahead to a new version, by `renumber`.
import server/scenarios { power_loss, write_file }
import ../main { with_tool }
import ./output {
  bundle, committed, first_bundle, printed, query_result, refused, renumbered, reset, text_of,
  update,
}
import ./runs { pair_result, paired_commit, run_script, saved_journal }

test "after a restore and a renumbering, a client at a lost version is reset" with scenarios {
  with_tool(() => {
    _ = run_script(["put w t 1 x=1", "commit w"])
    backup = saved_journal()
    _ = run_script(["put w t 2 x=lost", "commit w", "subscribe c q: range t"])
    write_file("db/journal", backup)

    result =
      run_script(["renumber 1000", "put w t 3 x=new", "commit w", "reconnect c at 2 q: range t"])
    expect result == printed([
      renumbered(1, 1000),
      committed(1001),
      bundle("c", 2, 1001, [
        reset("q", [`{"key":1,"fields":{"x":1}}`, `{"key":3,"fields":{"x":"new"}}`]),
      ]),
    ])

    power_loss()
    later = run_script([
      "query at 1000 range t",
      "reconnect c at 1000 q: range t",
      "reconnect d at 1 q: get t 1",
    ])
    expect later == printed([
      query_result(1000, [`{"key":1,"fields":{"x":1}}`]),
      bundle("c", 1000, 1001, [update("q", [], [(1, `{"key":3,"fields":{"x":"new"}}`)])]),
      bundle("d", 1, 1001, [reset("q", [`{"key":1,"fields":{"x":1}}`])]),
    ])
  })
}

test "staged writes and clients, paused or not, carry on through a renumbering" with scenarios {
  with_tool(() => {
    result = run_script([
      "index t x",
      "put w t 1 x=1",
      "commit w",
      "subscribe ann best: top 1 t by x; one: get t 1",
      "subscribe bob best: top 1 t by x",
      "pause bob",
      "put w t 2 x=5",
      "commit w",
      "put v t 3 x=9",
      "renumber 50",
      "resume bob",
      "commit v",
      "query at 50 top 1 t by x",
      "query at 2 top 1 t by x",
    ])

    one = `{"key":1,"fields":{"x":1}}`
    two = `{"key":2,"fields":{"x":5}}`
    to_two = update("best", [(0, "1")], [(0, two)])
    to_three = update("best", [(0, "2")], [(0, `{"key":3,"fields":{"x":9}}`)])
    expect result.stdout == text_of([
      committed(1),
      first_bundle("ann", 1, [reset("best", [one]), reset("one", [one])]),
      first_bundle("bob", 1, [reset("best", [one])]),
      committed(2),
      bundle("ann", 1, 2, [to_two]),
      renumbered(2, 50),
      bundle("bob", 1, 50, [to_two]),
      committed(51, "v"),
      bundle("ann", 2, 51, [to_three]),
      bundle("bob", 50, 51, [to_three]),
      query_result(50, [two]),
    ])
    expect result.exit_code == 1 and result.stderr.starts_with("liveq: line 14: ")
  })
}

test "a renumbering has to go up, but not past its limit, which commits may pass" with scenarios {
  with_tool(() => {
    expect run_script(["renumber 0"]) == refused("line 1: 0 isn't above the latest version, 0")
    expect run_script(["renumber 1000000000000001"])
      == refused("line 1: 1000000000000001 is too high, and 1000000000000000 is the most allowed")

    result = run_script([
      "renumber 1000000000000000",
      "put w t 1 x=1",
      "commit w",
      "renumber 1000000000000002",
    ])
    expect result.exit_code == 1 and result.stderr.starts_with("liveq: line 4: ")
    expect result.stdout == text_of([renumbered(0, 1000000000000000), committed(1000000000000001)])
    expect run_script(["query get t 2"]) == printed([query_result(1000000000000001, [])])
  })
}

test "whatever fails, a renumbering is whole, and lasts once anyone has seen it" with scenarios {
  with_tool(() => {
    _ = run_script(["index t n", paired_commit(1), paired_commit(2)])
    reads = ["query range t by n", "query at 1 range t by n"]
    before = run_script(reads).stdout
    after = text_of([pair_result(50, n: 2)])

    is_reported = simulate(() => run_script(["renumber 50"]).stdout.contains("renumbered"))
    if each(true, false) { power_loss() }
    seen = run_script(reads).stdout
    expect seen == after or (seen == before and not is_reported)

    power_loss()
    expect run_script(reads).stdout == seen
  })
}
