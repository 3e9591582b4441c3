// Runs the program, for the tests in this folder. Its store is in the folder db unless they say.
import server/scenarios {
  CommandResult, HostProcess, becomes_true, read_file_bytes, run_command, start_command,
}
import ./output { printed, query_result, text_of }

pub fn run_script(lines: [Str], folder: Str = "db") -> CommandResult {
  run_command(folder, input: text_of(lines))
}

// Starts a run, and waits until it has reported the script's commits. Its input is left open.
pub fn start_and_commit(script: Str, folder: Str = "db") -> HostProcess {
  process = start_command(folder)
  process.type_text(script)
  expect becomes_true(1s, () => process.stdout().count("committed") == script.count("commit "))
  process
}

pub fn kill_run(process: HostProcess) {
  process.signal(:kill)
  _ = process.wait_for_exit(1s)
}

pub fn saved_journal() -> List<u8> { read_file_bytes("db/journal") else panic("no journal") }

// Sets both rows of a pair to `n`, which is usually the version that this makes.
pub fn paired_commit(n: Int) -> Text { "put w t a n={n}\nput w t b n={n}\ncommit w\n" }

// The result of `query range t` at a version where the pair is set to `n`.
pub fn pair_result(version: Int, n: Int) -> Text {
  fields = `"fields":{"n":` + "{n}}"
  query_result(version, [`{"key":"a",` + fields + "}", `{"key":"b",` + fields + "}"])
}

pub fn pair_at(version: Int) -> CommandResult { printed([pair_result(version, n: version)]) }
