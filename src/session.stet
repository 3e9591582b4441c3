// Runs a script against a store, and prints what happens.
import io
import json
import ./engine { Engine }
import ./script
import ./store { Store }

pub type Failure = mistake(Text) | unreadable_script(io.Error) | lost_output(io.Error)

// Commands are batched until the script has to be waited for, or there's this much output.
const batch_output_bytes = 1 << 16

type Session { engine: Engine, output: Text = "" }

// A mistake ends the run, since the lines after it might commit half of what their author meant.
// The lines before it stand.
pub fn run(take input: io.Reader) {
  var session = Session { engine: Engine.new(Store.new()) }, line_number = 0
  while read_line(edit input) is some(line) {
    line_number += 1
    session.execute(line, line_number) catch failure {
      session.flush()
      fail failure
    }

    if session.output.size >= batch_output_bytes or not input.buffered().has('\n') {
      session.flush()
    }
  }
}

fn read_line(edit input: io.Reader) -> List<u8>? {
  input.read_line() catch e { fail Failure.unreadable_script(e) }
}

fn Session.execute(edit self, line: [u8], line_number: Int) {
  text = line.utf8() else fail Failure.mistake("line {line_number}: this isn't UTF-8")
  parsed = script.parse(text) catch e {
    fail Failure.mistake("line {line_number}, column {e.column}: {e.message}")
  }

  command = take parsed else return
  events = @engine.execute(command) catch refusal {
    fail Failure.mistake("line {line_number}: {refusal.message()}")
  }

  for event in events {
    json.encode_to(event, edit @output)
    @output.push('\n')
  }
}

fn Session.flush(edit self) {
  if @output.is_empty() { return }
  io.write_stdout(@output) catch e { fail Failure.lost_output(e) }
  @output.clear()
}
