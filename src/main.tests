// These tests run the real main on a simulated machine.
import sim
import server/scenarios { CommandResult, power_loss, run_command, write_file }
import ./engine
import ./end_to_end/output {
  around, bundle, committed, compacted, examined, first_bundle, printed, query_result, refused,
  renumbered, reset, text_of, update,
}
import ./end_to_end/runs { kill_run, paired_commit, run_script, saved_journal, start_and_commit }

pub fn with_tool(scene: fn()) { scenarios.run(main, autostart: false, scene) }

test "writes are unseen until their own writer commits" with scenarios {
  with_tool(() => {
    result = run_script([
      "put a t 1 n=1",
      "put b t 2 n=two",
      "put c t 3",
      "query range t",
      "commit b",
      "abort c",
      "query range t",
      "commit a",
      "query top 1 t",
      "query at 1 get t 1",
    ])
    expect result == printed([
      query_result(0, []),
      committed(1, "b"),
      query_result(1, [`{"key":2,"fields":{"n":"two"}}`]),
      committed(2, "a"),
      query_result(2, [`{"key":2,"fields":{"n":"two"}}`]),
      query_result(1, []),
    ])
  })
}

test "a mistake ends the run, and the lines before it stand" with scenarios {
  with_tool(() => {
    result = run_script(["put w t 1", "commit w", "put w t 2", "put w t 3 n", "commit w"])
    expect result.exit_code == 1 and result.stderr.starts_with("liveq: line 4, column 12: ")
    expect result.stdout == text_of([committed(1)])
  })
}

test "each refusal says why" with scenarios {
  with_tool(() => {
    expect run_script(["commit w"]) == refused("line 1: the writer w has no writes waiting")
    expect run_script(["query at 1 range t"]) == refused("line 1: there's no version 1 yet")
    expect run_script(["index t a", "query range t where a=1 by b"])
      == refused("line 2: this query needs `index t a b`")
    expect run_script(["subscribe c q: range t by z"])
      == refused("line 1: this query needs `index t z`")
    expect run_script(["disconnect c"]) == refused("line 1: the client c isn't connected")
    subscribed = [first_bundle("c", 0, [reset("q", [])])]
    expect run_script(["subscribe c q: get t 1", "unsubscribe c r"])
      == refused("line 2: the client c has no query named r", after: subscribed)
    expect run_script(["subscribe c q: get t 1", "subscribe c q: get t 2"])
      == refused("line 2: the client c already has a query named q", after: subscribed)
    expect run_command("db", input: [0xff, '\n']) == refused("line 1: this isn't UTF-8")
    expect run_command("db x").exit_code == 2
  })
}

test "a command is answered before the next one has arrived" with scenarios {
  with_tool(() => {
    process = start_and_commit("put w t 1\ncommit w\nput w")
    process.close_output()
    process.type_text(" t 2\ncommit w\n")
    expect process.wait_for_exit(1s) == 3
  })
}

test "a row leaves one list and joins another in the same bundle" with scenarios {
  with_tool(() => {
    result = run_script([
      "index t s",
      "put w t 1 s=a",
      "commit w",
      "subscribe c a: range t where s=a; b: range t where s=b; other: get t 2",
      "put w t 1 s=b",
      "commit w",
    ])
    expect result == printed([
      committed(1),
      first_bundle("c", 1, [
        reset("a", [`{"key":1,"fields":{"s":"a"}}`]),
        reset("b", []),
        reset("other", []),
      ]),
      committed(2),
      bundle("c", 1, 2, [
        update("a", [(0, "1")], []),
        update("b", [], [(0, `{"key":1,"fields":{"s":"b"}}`)]),
      ]),
    ])
  })
}

test "a slow client skips the versions that it missed" with scenarios {
  with_tool(() => {
    result = run_script([
      "subscribe c q: get t a",
      "pause c",
      paired_commit(1),
      paired_commit(2),
      "resume c",
      "resume c",
    ])
    expect result == printed([
      first_bundle("c", 0, [reset("q", [])]),
      committed(1),
      committed(2),
      bundle("c", 0, 2, [update("q", [], [(0, `{"key":"a","fields":{"n":2}}`)])]),
      bundle("c", 2, 2, []),
    ])
  })
}

test "after a kill, a client gets just what it missed" with scenarios {
  with_tool(() => {
    kill_run(start_and_commit(paired_commit(1) + paired_commit(2)))
    expect run_script(["reconnect c at 1 q: get t a; quiet: get t z"]) == printed([
      bundle("c", 1, 2, [update("q", [(0, `"a"`)], [(0, `{"key":"a","fields":{"n":2}}`)])]),
    ])
  })
}

test "a client that's ahead of the store is reset" with scenarios {
  with_tool(() => {
    expect run_script(["reconnect c at 5 q: get t a"])
      == printed([bundle("c", 5, 0, [reset("q", [])])])
  })
}

test "explain shows that a top-few query stops at its last row" with scenarios {
  with_tool(() => {
    _ = run_script(["index t n", "put w t a n=1", "put w t b n=2", "put w t c n=3", "commit w"])
    result = run_script([
      "subscribe c best: top 2 t by n; one: get t a",
      "pause c",
      "delete w t a",
      "commit w",
      "explain c",
    ])
    expect result.stdout.ends_with(text_of([
      examined("best", "", "t", `"low":{"at":[2,"b"]},"high":{"after":[]}`, by: "n"),
      examined("one", "", "t", around(`"a"`), due: true),
    ]))
  })
}

test "one commit writes the same key in two tables" with scenarios {
  with_tool(() => {
    _ = run_script(["put w t 1 n=1", "put w u 1 n=2", "put w v 1", "delete w v 1", "commit w"])
    expect run_script(["query range t", "query range u", "query range v"]) == printed([
      query_result(1, [`{"key":1,"fields":{"n":1}}`]),
      query_result(1, [`{"key":1,"fields":{"n":2}}`]),
      query_result(1, []),
    ])
  })
}

// The engine's own test keeps its changes and checkpoints in memory. Here they go through the file.
test "random scripts print the same after power cuts" (steps: u8) with scenarios {
  set_time_limit(120s)
  runs = engine.play(Int(steps) + 100)
  with_tool(() => {
    _ = run_script([])
    var backup = saved_journal()
    for run in runs {
      match run.folder {
        :as_left => {}
        :backed_up => backup = saved_journal()
        :restored => write_file("db/journal", backup)
      }

      expect run_command("db", input: run.script) == CommandResult { stdout: run.output }
      power_loss()
    }
  })
}

test "keys that differ in half a surrogate pair don't overwrite each other" with scenarios {
  with_tool(() => {
    expect run_script([`put w t "caf\udce9" n=1`, `put w t "caf\udce8" n=2`, "commit w"])
      == refused("line 1, column 9: this text has half of a surrogate pair")
    expect run_script([`put w t "\ud83d\ude00\\ud83d"`, "commit w", "query range t"]).stdout
      .contains(`"key":"😀\\ud83d"`)
  })
}

fn cut_short(line_number: Int) -> CommandResult {
  refused("line {line_number}: this has no newline, so it may have been cut short")
}

test "a line that was cut short on standard input isn't run, but a file's last line is"
    with scenarios {
  with_tool(() => {
    result = run_command(
      "db",
      input: "put w t 1 x=1\ncommit w\nput w1 t 2 x=2\nput w12 t 3 x=3\ncommit w1",
    )
    expect result.stdout == text_of([committed(1)])
    expect result.exit_code == 1 and result.stderr == cut_short(5).stderr
    expect run_command("db", input: "compact") == cut_short(1)

    write_file("script", "put w t 4 x=4\ncommit w\nquery at 0 range t\nquery range t")
    expect run_command("db script") == printed([
      committed(2),
      query_result(0, []),
      query_result(2, [`{"key":1,"fields":{"x":1}}`, `{"key":4,"fields":{"x":4}}`]),
    ])
  })
}

// Most of the commands would mean something else if they lost their ends.
const lines_to_cut: List<Text> = [
  "put w t 12 n=34 m=5",
  `  put w1 t "é" n=1 # why`,
  "put w12 t 3",
  "commit w12",
  "commit w1",
  "compact 0",
  "renumber 100",
  "query range t below 13",
  " \t",
  " # café",
]

test "wherever standard input ends, just its whole lines are run" (count: u8) with scenarios {
  set_time_limit(120s)
  var script = copy sim.one_of(["", "\u{feff}"])
  for _ in 0..=count % 8 {
    script += sim.one_of(lines_to_cut) + sim.one_of(["\n", "\r\n"])
  }

  with_tool(() => {
    for run in 0..5 {
      sent = script.bytes[..Sim.below(script.size + 1)]
      whole = sent[..sent.find_last('\n').map(at => at + 1) else 0]
      rest = sent[whole.size..].utf8_lossy().trim_prefix("\u{feff}").trim()

      write_file("whole", whole)
      var expected = run_command("plain{run} whole")
      if expected.exit_code == 0 and not rest.is_empty() and not rest.starts_with("#") {
        expected = CommandResult {
          ..cut_short(whole.count(byte => byte == '\n') + 1),
          stdout: expected.stdout,
        }
      }

      expect run_command("db{run}", input: sent) == expected
      check = "query range t\nquery at 0 range t\n"
      expect run_command("db{run}", input: check) == run_command("plain{run}", input: check)
    }
  })
}

test "a # inside a word is a mistake, and nothing of its line is stored" with scenarios {
  with_tool(() => {
    result = run_script([
      `put w t 1 lang="C#" size=3 # quoted`,
      "commit w\t#saved",
      "query get t 1",
      "put w t 2 lang=C# size=3",
      "commit w",
    ])
    expect result.stdout
      == text_of([committed(1), query_result(1, [`{"key":1,"fields":{"lang":"C#","size":3}}`])])
    expect result.exit_code == 1 and result.stderr.starts_with("liveq: line 4, column 17: ")
  })
}

test "a bare number with leading zeros is a mistake, and isn't taken for another" with scenarios {
  with_tool(() => {
    first = run_script([
      "put w zips 1234 town=Lee",
      "commit w",
      "put w zips 01234 town=Ashley",
      "commit w",
    ])
    expect first.exit_code == 1 and first.stdout == text_of([committed(1)])
    expect first.stderr.starts_with("liveq: line 3, column 12: ")
      and first.stderr.contains("quotes")

    zero = `{"key":0,"fields":{"a":-10,"b":100,"c":"a007","d":"-0"}}`
    lee = `{"key":1234,"fields":{"town":"Lee"}}`
    second = run_script([
      `put w zips "01234" town=Ashley`,
      `put w zips 0 a=-10 b=100 c=a007 d="-0"`,
      "put w zips 5 007=1",
      "commit w",
      "query range zips",
      "query at 01 top 02 zips",
    ])
    expect second == printed([
      committed(2),
      query_result(2, [
        zero,
        `{"key":5,"fields":{"007":1}}`,
        lee,
        `{"key":"01234","fields":{"town":"Ashley"}}`,
      ]),
      query_result(1, [lee]),
    ])

    for (script, output) in [
      ("put w zips 9 town=Rye\nput w zips 8 pin=007\ncommit w", ""),
      ("query get zips 9\ndelete w zips -0\ncommit w", query_result(2, [])),
      (
        "query get zips 0\nsubscribe ann near: bottom 1 zips with below (range zips from -01)",
        query_result(2, [zero]),
      ),
    ] {
      result = run_script([script])
      expect result.exit_code == 1 and result.stdout.trim() == output
      expect result.stderr.starts_with("liveq: line 2, ") and result.stderr.contains("quotes")
    }
  })
}

const next_job = "b: bottom 2 t by rank with next (bottom 1 jobs where state=$s)"

// The one row of `t`, with the job that it brings.
fn row_with_job(key: Int) -> Text {
  job = `{"key":KEY,"fields":{"state":"todo"}}`.replace("KEY", "{key}")
  `{"key":1,"fields":{"rank":1,"s":"todo"},"with":{"next":[` + job + "]}}"
}

test "a reconnection sees the history from its version on, and none from before" with scenarios {
  with_tool(() => {
    _ = run_script([
      "index jobs state\nindex t rank",
      "put w t 1 rank=1 s=todo",
      "put w jobs 1 state=todo\nput w jobs 2 state=todo\nput w jobs 3 state=todo\ncommit w",
      "put w jobs 1 state=done\ncommit w",
      "put w jobs 2 state=done\ncommit w",
      "put w jobs 0 state=todo\ncommit w",
      "delete w jobs 0\ncommit w",
      "put w jobs 4 state=todo\ncommit w",
    ])
    third = update("b", [(0, "1")], [(0, row_with_job(3))])
    first = run_script([
      "reconnect ann at 5 {next_job}",
      "reconnect bob at 4 {next_job}",
      "reconnect cy at 3 {next_job}",
      "reconnect di at 2 {next_job}",
    ])
    expect first == printed([
      bundle("ann", 5, 6, []),
      bundle("bob", 4, 6, [third]),
      bundle("cy", 3, 6, [update("b", [], [])]),
      bundle("di", 2, 6, [third]),
    ])

    fourth = update("b", [(0, "1")], [(0, row_with_job(4))])
    second = run_script([
      "compact 2",
      "put w jobs 3 state=done\ncommit w",
      "reconnect ann at 6 {next_job}",
      "reconnect di at 2 {next_job}",
      "reconnect ed at 1 {next_job}",
      "renumber 100",
      "put w other 1\ncommit w",
      "reconnect fay at 100 {next_job}",
    ])
    expect second == printed([
      compacted(2, 6),
      committed(7),
      bundle("ann", 6, 7, [fourth]),
      bundle("di", 2, 7, [fourth]),
      bundle("ed", 1, 7, [reset("b", [row_with_job(4)])]),
      renumbered(7, 100),
      committed(101),
      bundle("fay", 100, 101, []),
    ])
  })
}
