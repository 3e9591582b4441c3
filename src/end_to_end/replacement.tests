// A store that's replaced while a run has it open.
import file_details
import io
import sim
import server/scenarios { main_host, run_command, write_file }
import ../main { with_tool }
import ./output { committed, compacted, text_of }
import ./runs { pair_result, paired_commit, run_script, start_and_commit }

// The ways that someone might put the store in `other` in the place of the one in `db`.
type Replacement = folder_moved | link_repointed | journal_moved | journal_copied

// Makes the folder for the store in `db`, in a new folder `top`.
fn Replacement.prepare(self, top: Str) {
  main_host().run_function(() => {
    io.make_folders("./{top}/old")
    if self is :link_repointed {
      file_details.make_symlink("old", "./{top}/db")
    } else {
      io.make_folders("./{top}/db")
    }
  })
}

// Leaves the store that was replaced in `old`.
fn Replacement.make(self, top: Str) {
  main_host().run_function(() => {
    db: Path = "./{top}/db"
    old_store: Path = "./{top}/old"
    other: Path = "./{top}/other"
    match self {
      :folder_moved => {
        io.rename(db, old_store)
        io.rename(other, db)
      }
      :link_repointed => {
        io.remove(db)
        file_details.make_symlink("other", db)
      }
      :journal_moved | :journal_copied => {
        if io.exists("{db}/journal") { io.copy_file("{db}/journal", "{old_store}/journal") }
        if self is :journal_moved {
          io.rename("{other}/journal", "{db}/journal")
        } else {
          file = io.open_to_write("{db}/journal")
          file.resize(0)
          file.add(io.read("{other}/journal"))
        }
      }
    }
  })
}

// Returns the name and the contents of each file in a store's folder.
fn files_in(folder: Path) -> List<(Text, List<u8>)> {
  main_host().run_function(() => {
    io.list_names(folder).map(name => (copy name, io.read("{folder}/{name}")))
  })
}

test "a run that's sent a change after its store was replaced stops, and leaves that alone"
    with scenarios {
  with_tool(() => {
    replacement = each(Replacement.all)
    replacement.prepare("top")
    _ = run_command("top/other", input: paired_commit(7) + paired_commit(8))
    before = files_in("top/other")

    process = start_and_commit(paired_commit(1), "top/db")
    replacement.make("top")
    process.type_text(each("compact\n", "renumber 1000\n", "index t n\n", paired_commit(2)))
    process.close_input()

    expect process.wait_for_exit(1s) == 4 and process.stdout() == text_of([committed(1)])
    expect files_in("top/db") == before
  })
}

test "a journal that's written over by one of the same size is left alone too" with scenarios {
  with_tool(() => {
    Replacement.journal_copied.prepare("top")
    _ = run_command("top/db", input: paired_commit(1))
    if each(true, false) {
      write_file("top/other/journal", files_in("top/db")[0].1)
    } else {
      _ = run_command("top/other", input: paired_commit(7))
    }

    process = start_and_commit(paired_commit(2), "top/db")
    _ = start_and_commit(paired_commit(3), "top/other")

    before = files_in("top/other")
    expect before[0].1.size == files_in("top/db")[0].1.size
    Replacement.journal_copied.make("top")
    process.type_text(each("compact\n", paired_commit(4), ""))
    process.close_input()
    expect process.wait_for_exit(1s) == 4 and files_in("top/db") == before
  })
}

type Start = no_journal | closed_journal | torn_journal

// What a run did to a store that was put in the place of its own.
type Fate = left_alone | opened_instead | harmed

// Replaces the store just before that file operation of a run that saves in each way. Returns none
// if the run has fewer operations.
fn fate_of(replacement: Replacement, start: Start, operation: Int) -> Fate? {
  top = "try{operation}"
  script = "compact\n" + paired_commit(9)
  replacement.prepare(top)
  if start is not :no_journal {
    _ = run_command("{top}/db", input: paired_commit(1))
    saved = files_in("./{top}/db")[0].1
    if start is :torn_journal {
      main_host().run_function(() => io.save("./{top}/db/journal", saved[..saved.size - 1]))
    }
  }

  _ = run_command("{top}/other", input: paired_commit(6) + paired_commit(7) + paired_commit(8))
  before = files_in("./{top}/other")
  (result, replaced) = sim.pause_at_file_operation(
    operation,
    1m,
    () => run_command("{top}/db", input: script),
    _ => replacement.make(top),
  )
  if replaced is none { return none }

  if files_in("./{top}/db") == before {
    // The run stopped, unless it had finished saving. Its own store has any commit that it
    // reported.
    is_reported = result.stdout.contains("committed")
    expect result.exit_code == 4 or (result.exit_code == 0 and is_reported)
    expect not is_reported or rows_in("{top}/old").contains(`"n":9`)
    return :left_alone
  }

  is_as_if_later = result.exit_code == 0
    and result.stdout == text_of([compacted(3, 3), committed(4)])
    and rows_in("{top}/db") == text_of([pair_result(4, n: 9)])
  if is_as_if_later { :opened_instead } else { :harmed }
}

fn rows_in(folder: Str) -> Text { run_script(["query range t"], folder).stdout }

// No system call writes to a file only if it's unchanged, so there's one instant for each that
// could reach a replaced journal: the rename, and for a copy also the cut, the commit and the
// closing.
table blind_spots(replacement: Replacement, start: Start) -> Int {
  :journal_moved  | _             => 1
  :journal_copied | :torn_journal => 4
  :journal_copied | _             => 3
  _               | _             => 0
}

test "whenever a store is replaced, the run opens the new one or else leaves it alone"
    with scenarios {
  set_time_limit(120s)
  with_tool(() => {
    (replacement, start) = (each(Replacement.all), each(Start.all))
    var fates = List<Fate>()
    while fate_of(replacement, start, fates.size + 1) is some(fate) { fates.push(fate) }
    expect fates.has(:opened_instead) and fates.has(:left_alone)
    expect fates.count(fate => fate is :harmed) <= blind_spots(replacement, start)
  })
}
