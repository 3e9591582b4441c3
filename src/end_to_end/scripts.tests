// How a script is read, and what its mistakes do.
import sim { Sim }
import server/scenarios { CommandResult, run_command, write_file }
import ../main { with_tool }
import ./output { committed, first_bundle, printed, query_result, refused, reset, text_of }
import ./runs { run_script, start_and_commit }

test "a command is answered before the next one has arrived" with scenarios {
  with_tool(() => {
    process = start_and_commit("put w t 1\ncommit w\nput w")
    process.close_output()
    process.type_text(" t 2\ncommit w\n")
    expect process.wait_for_exit(1s) == 3
  })
}

test "a mistake ends the run, and the lines before it stand" with scenarios {
  with_tool(() => {
    result = run_script(["put w t 1", "commit w", "put w t 2", "put w t 3 n", "commit w"])
    expect result.exit_code == 1 and result.stderr.starts_with("liveq: line 4, column 12: ")
    expect result.stdout == text_of([committed(1)])
  })
}

test "each refusal says why" with scenarios {
  with_tool(() => {
    expect run_script(["commit w"]) == refused("line 1: the writer w has no writes waiting")
    expect run_script(["query at 1 range t"]) == refused("line 1: there's no version 1 yet")
    expect run_script(["index t a", "query range t where a=1 by b"])
      == refused("line 2: this query needs `index t a b`")
    expect run_script(["subscribe c q: range t by z"])
      == refused("line 1: this query needs `index t z`")
    expect run_script(["disconnect c"]) == refused("line 1: the client c isn't connected")
    subscribed = [first_bundle("c", 0, [reset("q", [])])]
    expect run_script(["subscribe c q: get t 1", "unsubscribe c r"])
      == refused("line 2: the client c has no query named r", after: subscribed)
    expect run_script(["subscribe c q: get t 1", "subscribe c q: get t 2"])
      == refused("line 2: the client c already has a query named q", after: subscribed)
    expect run_command("db", input: [0xff, '\n']) == refused("line 1: this isn't UTF-8")
    expect run_command("db x").exit_code == 2
  })
}

test "a missing script is reported, and standard input isn't run in its place" with scenarios {
  with_tool(() => {
    message = "liveq: can't read the script: missing.txt: no such file or folder\n"
    expect run_command("db missing.txt", input: "query range t\n")
      == CommandResult { exit_code: 2, stderr: message }
  })
}

fn cut_short(line_number: Int) -> CommandResult {
  refused("line {line_number}: this has no newline, so it may have been cut short")
}

test "a line that was cut short on standard input isn't run, but a file's last line is"
    with scenarios {
  with_tool(() => {
    result = run_command(
      "db",
      input: "put w t 1 x=1\ncommit w\nput w1 t 2 x=2\nput w12 t 3 x=3\ncommit w1",
    )
    expect result.stdout == text_of([committed(1)])
    expect result.exit_code == 1 and result.stderr == cut_short(5).stderr
    expect run_command("db", input: "compact") == cut_short(1)

    write_file("script", "put w t 4 x=4\ncommit w\nquery at 0 range t\nquery range t")
    expect run_command("db script") == printed([
      committed(2),
      query_result(0, []),
      query_result(2, [`{"key":1,"fields":{"x":1}}`, `{"key":4,"fields":{"x":4}}`]),
    ])
  })
}

// Most of the commands would mean something else if they lost their ends.
const lines_to_cut: List<Text> = [
  "put w t 12 n=34 m=5",
  `  put w1 t "é" n=1 # why`,
  "put w12 t 3",
  "commit w12",
  "commit w1",
  "compact 0",
  "renumber 100",
  "query range t below 13",
  " \t",
  " # café",
]

test "wherever standard input ends, just its whole lines are run" (count: u8) with scenarios {
  set_time_limit(120s)
  var script = copy sim.one_of(["", "\u{feff}"])
  for _ in 0..=count % 8 {
    script += sim.one_of(lines_to_cut) + sim.one_of(["\n", "\r\n"])
  }

  with_tool(() => {
    for run in 0..5 {
      sent = script.bytes[..Sim.below(script.size + 1)]
      whole = sent[..sent.find_last('\n').map(at => at + 1) else 0]
      rest = sent[whole.size..].utf8_lossy().trim_prefix("\u{feff}").trim()

      write_file("whole", whole)
      var expected = run_command("plain{run} whole")
      if expected.exit_code == 0 and not rest.is_empty() and not rest.starts_with("#") {
        expected = CommandResult {
          ..cut_short(whole.count(byte => byte == '\n') + 1),
          stdout: expected.stdout,
        }
      }

      expect run_command("db{run}", input: sent) == expected
      check = "query range t\nquery at 0 range t\n"
      expect run_command("db{run}", input: check) == run_command("plain{run}", input: check)
    }
  })
}

test "a # inside a word is a mistake, and nothing of its line is stored" with scenarios {
  with_tool(() => {
    result = run_script([
      `put w t 1 lang="C#" size=3 # quoted`,
      "commit w\t#saved",
      "query get t 1",
      "put w t 2 lang=C# size=3",
      "commit w",
    ])
    expect result.stdout
      == text_of([committed(1), query_result(1, [`{"key":1,"fields":{"lang":"C#","size":3}}`])])
    expect result.exit_code == 1 and result.stderr.starts_with("liveq: line 4, column 17: ")
  })
}

test "keys that differ in half a surrogate pair don't overwrite each other" with scenarios {
  with_tool(() => {
    expect run_script([`put w t "caf\udce9" n=1`, `put w t "caf\udce8" n=2`, "commit w"])
      == refused("line 1, column 9: this text has half of a surrogate pair")
    expect run_script([`put w t "\ud83d\ude00\\ud83d"`, "commit w", "query range t"]).stdout
      .contains(`"key":"😀\\ud83d"`)
  })
}

test "a bare number with leading zeros is a mistake, and isn't taken for another" with scenarios {
  with_tool(() => {
    first = run_script([
      "put w zips 1234 town=Lee",
      "commit w",
      "put w zips 01234 town=Ashley",
      "commit w",
    ])
    expect first.exit_code == 1 and first.stdout == text_of([committed(1)])
    expect first.stderr.starts_with("liveq: line 3, column 12: ")
      and first.stderr.contains("quotes")

    zero = `{"key":0,"fields":{"a":-10,"b":100,"c":"a007","d":"-0"}}`
    lee = `{"key":1234,"fields":{"town":"Lee"}}`
    second = run_script([
      `put w zips "01234" town=Ashley`,
      `put w zips 0 a=-10 b=100 c=a007 d="-0"`,
      "put w zips 5 007=1",
      "commit w",
      "query range zips",
      "query at 01 top 02 zips",
    ])
    expect second == printed([
      committed(2),
      query_result(2, [
        zero,
        `{"key":5,"fields":{"007":1}}`,
        lee,
        `{"key":"01234","fields":{"town":"Ashley"}}`,
      ]),
      query_result(1, [lee]),
    ])

    for (script, output) in [
      ("put w zips 9 town=Rye\nput w zips 8 pin=007\ncommit w", ""),
      ("query get zips 9\ndelete w zips -0\ncommit w", query_result(2, [])),
      (
        "query get zips 0\nsubscribe ann near: bottom 1 zips with below (range zips from -01)",
        query_result(2, [zero]),
      ),
    ] {
      result = run_script([script])
      expect result.exit_code == 1 and result.stdout.trim() == output
      expect result.stderr.starts_with("liveq: line 2, ") and result.stderr.contains("quotes")
    }
  })
}
