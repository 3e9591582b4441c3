// These tests run the real main on a simulated machine.
import server/scenarios { CommandResult, becomes_true, run_command, start_command }

fn with_tool(scene: fn()) { scenarios.run(main, autostart: false, scene) }

fn run_script(lines: [Str]) -> CommandResult { run_command("", input: lines.join("\n")) }

fn printed(lines: [Str]) -> CommandResult {
  CommandResult { stdout: lines.map(line => "{line}\n").join("") }
}

fn refused(message: Str) -> CommandResult {
  CommandResult { exit_code: 1, stderr: "liveq: {message}\n" }
}

test "writes are unseen until their own writer commits" with scenarios {
  with_tool(() => {
    result = run_script([
      "put a t 1 n=1",
      "put b t 2 n=two",
      "put c t 3",
      "query range t",
      "commit b",
      "abort c",
      "query range t",
      "commit a",
      "query top 1 t",
      "query at 1 get t 1",
    ])
    expect result == printed([
      `{"result":{"version":0,"rows":[]}}`,
      `{"committed":{"writer":"b","version":1}}`,
      `{"result":{"version":1,"rows":[{"key":2,"fields":{"n":"two"}}]}}`,
      `{"committed":{"writer":"a","version":2}}`,
      `{"result":{"version":2,"rows":[{"key":2,"fields":{"n":"two"}}]}}`,
      `{"result":{"version":1,"rows":[]}}`,
    ])
  })
}

test "a mistake ends the run, and the lines before it stand" with scenarios {
  with_tool(() => {
    result = run_script(["put w t 1", "commit w", "put w t 2", "put w t 3 n", "commit w"])
    expect result.exit_code == 1 and result.stderr.starts_with("liveq: line 4, column 12: ")
    expect result.stdout == printed([`{"committed":{"writer":"w","version":1}}`]).stdout
  })
}

test "each refusal says why" with scenarios {
  with_tool(() => {
    expect run_script(["commit w"]) == refused("line 1: the writer w has no writes waiting")
    expect run_script(["query at 1 range t"]) == refused("line 1: there's no version 1 yet")
    expect run_script(["index t a", "query range t where a=1 by b"])
      == refused("line 2: this query needs `index t a b`")
    expect run_command("", input: [0xff]) == refused("line 1: this isn't UTF-8")
    expect run_command("x").exit_code == 2
  })
}

test "a command is answered before the next one has arrived" with scenarios {
  with_tool(() => {
    process = start_command("")
    process.type_text("put w t 1\ncommit w\nput w")
    expect becomes_true(1s, () => process.stdout().contains("committed"))

    process.close_output()
    process.type_text(" t 2\ncommit w\n")
    expect process.wait_for_exit(1s) == 3
  })
}
