// Runs a script against a store, and prints what happens.
import io
import json
import ./engine { Engine }
import ./framing { Damaged }
import ./journal { Journal, NotAJournal }
import ./script
import ./store { Change }

pub type Failure =
  | mistake(Text)
  | unreadable_script(io.Error)
  | lost_output(io.Error)
  | store_failed(Text)

// Commands share one sync, until the script has to be waited for or there's this much output.
const batch_output_bytes = 1 << 16

type Session {
  engine: Engine,
  journal: Journal,
  unsaved: List<Change> = [],
  needs_checkpoint: Bool = false,
  output: Text = "",
}

// Only the input's last line can lack a newline.
type Line { bytes: List<u8>, has_newline: Bool }

// Use `needs_newlines` for input that would just end if its sender died in the middle of a line.
pub fn run(folder: Path, take input: io.Reader, needs_newlines: Bool) {
  claim never uses Stdout except [Session.flush]

  // However the run ends, it closes the journal, unless that can't be written.
  claim open failed _ or Session.save failed _ or Journal.close called

  var session = open(folder)
  session.run_script(edit input, needs_newlines) catch failure {
    if failure is not :store_failed(_) { session.close() }
    fail failure
  }

  session.close()
}

// A mistake ends the run, since the lines after it might commit half of what their author meant.
// The lines before it stand.
fn Session.run_script(edit self, edit input: io.Reader, needs_newlines: Bool) {
  var line_number = 0
  while read_line(edit input) is some(line) {
    line_number += 1
    if needs_newlines and not line.has_newline {
      @flush()
      if script.is_blank(line.bytes.utf8_lossy()) { return }
      fail Failure.mistake("line {line_number}: this has no newline, so it may have been cut short")
    }

    @execute(line.bytes, line_number) catch failure {
      @flush()
      fail failure
    }

    if @is_batch_over() or not input.buffered().has('\n') { @flush() }
  }

  @flush()
}

fn open(folder: Path) -> Session {
  (opened, recovered) = journal.open(folder) catch e {
    fail Failure.store_failed(match e {
      io.Error(error) if error.reason is :busy => "another run has the store open"
      io.Error(error) => "can't open the store: {error.unquoted()}"
      Damaged(damage) => "the store's journal is damaged at byte {damage.offset}"
      NotAJournal(_) => "the folder has a file named journal that isn't a store's"
    })
  }

  Session { engine: Engine.new(recovered, first_id: Random.below(1 << 62)), journal: opened }
}

fn read_line(edit input: io.Reader) -> Line? {
  has_newline = wait_for_newline(edit input) catch e { fail Failure.unreadable_script(e) }
  bytes = input.read_line() catch e { fail Failure.unreadable_script(e) }
  Line { bytes: try bytes, has_newline }
}

// Returns false if the input ends first.
fn wait_for_newline(edit input: io.Reader) -> Bool {
  var searched = 0
  while not input.buffered()[searched..].has('\n') {
    searched = input.buffered().size
    if input.fill(searched + 1) == searched { return false }
  }

  true
}

fn Session.execute(edit self, line: [u8], line_number: Int) {
  // Whatever a command changes joins the batch that `flush` will save.
  claim Engine.execute.calls.size <= 1
  claim every Engine.execute(_, _) returned outcome {
    @needs_checkpoint == (old @needs_checkpoint or outcome.needs_checkpoint)
      and @unsaved
        == if outcome.change is some(change) { old @unsaved + [change] } else { old @unsaved }
  }

  claim if not Engine.execute returned _ {
    @unsaved == old @unsaved
      and @needs_checkpoint == old @needs_checkpoint
      and @output == old @output
  }

  text = line.utf8() else fail Failure.mistake("line {line_number}: this isn't UTF-8")
  parsed = script.parse(text) catch e {
    fail Failure.mistake("line {line_number}, column {e.column}: {e.message}")
  }

  command = take parsed else return
  outcome = @engine.execute(command) catch refusal {
    fail Failure.mistake("line {line_number}: {refusal.message()}")
  }

  if take outcome.change is some(change) { @unsaved.push(change) }
  if outcome.needs_checkpoint { @needs_checkpoint = true }
  for event in outcome.events {
    json.encode_to(event, edit @output)
    @output.push('\n')
  }
}

fn Session.is_batch_over(self) -> Bool { @needs_checkpoint or @output.size >= batch_output_bytes }

// Saves and then prints, so that nobody hears of a commit that a crash could undo.
fn Session.flush(edit self) {
  claim before io.write_stdout(_) { Session.save returned _ }
  claim before Session.save(session) {
    session.unsaved == old @unsaved and session.needs_checkpoint == old @needs_checkpoint
  }

  @save() catch e { fail save_failure(e) }
  if @output.is_empty() { return }
  io.write_stdout(@output) catch e { fail Failure.lost_output(e) }
  @output.clear()
}

fn Session.close(edit self) {
  @journal.close() catch e { fail save_failure(e) }
}

fn save_failure(error: io.Error) -> Failure { :store_failed("can't save: {error.unquoted()}") }

fn Session.save(edit self) {
  claim if succeeds and old @needs_checkpoint {
    any Journal.start_over(_, saved) returned _ { identical(saved, @engine.store) }
  }

  claim if succeeds and not old @needs_checkpoint and not (old @unsaved).is_empty() {
    any Journal.append(_, saved) returned _ { saved == old @unsaved }
  }

  changes = replace(edit @unsaved, [])
  if replace(edit @needs_checkpoint, false) {
    @journal.start_over(@engine.store)  // The store has the changes in it.
  } else if not changes.is_empty() {
    @journal.append(changes)
  }
}
