// What the journal keeps through kills, power cuts and damage, and what a run refuses.
import codec
import file_details
import io
import json
import server/scenarios {
  CommandResult, becomes_true, main_host, power_loss, start_command, write_file,
}
import ../framing
import ../main { with_tool }
import ./output { printed, query_result }
import ./runs { kill_run, pair_at, paired_commit, run_script, saved_journal, start_and_commit }

test "commits, indexes and history outlast the run, and uncommitted writes don't" with scenarios {
  with_tool(() => {
    _ = run_script([
      "put w t 1 n=1", "commit w", "index t n", "delete w t 1", "commit w", "put w t 2",
    ])
    expect run_script(["index t n", "query at 1 range t by n", "query range t"])
      == printed([query_result(1, [`{"key":1,"fields":{"n":1}}`]), query_result(2, [])])
  })
}

test "all of a long batch's commits last" with scenarios {
  with_tool(() => {
    expect run_script(["put w t 1\ncommit w\n".repeat(2000)]).stdout.count("committed") == 2000
    power_loss()
    expect run_script(["query get t 2"]) == printed([query_result(2000, [])])
  })
}

test "only one run has the store at a time" with scenarios {
  with_tool(() => {
    first = start_and_commit(paired_commit(1))
    expect run_script([paired_commit(9)])
      == CommandResult { exit_code: 4, stderr: "liveq: another run has the store open\n" }

    kill_run(first)
    expect run_script(["query range t"]) == pair_at(1)
  })
}

test "whatever fails, each commit is whole, and one that was reported lasts" with scenarios {
  with_tool(() => {
    expect run_script([paired_commit(1)]).exit_code == 0
    reported = simulate(() => {
      process = start_command("db")
      for version in 2..=3 {
        process.type_text(paired_commit(version))
        _ = becomes_true(1s, () => process.stdout().contains(":{version}}"))
      }

      process.close_input()
      _ = process.wait_for_exit(1h)
      1 + process.stdout().count("committed")
    })

    power_loss()
    found = run_script(["query range t"]).stdout
    expect [1, 2, 3].any(version => version >= reported and found == pair_at(version).stdout)
  })
}

test "whatever fails, a version that a reader has seen lasts" with scenarios {
  with_tool(() => {
    _ = simulate(() => run_script([paired_commit(1)]))
    seen = run_script(["query range t"])
    expect seen.exit_code == 0
    power_loss()
    expect run_script(["query range t"]).stdout == seen.stdout
  })
}

// This far from the end of a closed journal is inside its last commit.
const into_last_commit = 60

test "a torn end is dropped, and the store carries on" with scenarios {
  with_tool(() => {
    for version in 1..=2 { _ = run_script([paired_commit(version)]) }
    saved = saved_journal()
    write_file("db/journal", saved[..saved.size - into_last_commit])

    result = run_script(["query range t"])
    expect result.stdout == pair_at(1).stdout and result.stderr.contains("unfinished write")
    _ = run_script([paired_commit(2)])
    expect run_script(["query range t"]) == pair_at(2)
  })
}

// Returns a text that has a whole frame in it, if it's saved at this offset.
fn text_with_frame(offset: Size, size: Size) -> Text {
  for padding in 0..size - 100 {
    forged = framing.frame([], offset + padding, framing.no_salt)
    if forged.utf8() is some(text) {
      return "x".repeat(padding) + text + "x".repeat(size - padding - text.size)
    }
  }

  panic("some frames are UTF-8")
}

test "a torn commit is dropped even if one of its values looks like a frame" with scenarios {
  with_tool(() => {
    _ = run_script([paired_commit(1)])
    before = saved_journal()

    // A trial run shows where the value will be saved.
    plain = "x".repeat(1000)
    _ = run_script(["put w t c v={plain}", "commit w"])
    offset = saved_journal().find_bytes(plain) else panic("the value was saved")
    write_file("db/journal", before)

    _ = run_script(["put w t c v={json.encode(text_with_frame(offset, plain.size))}", "commit w"])
    write_file("db/journal", saved_journal()[..offset + plain.size])
    result = run_script(["query range t"])
    expect result.exit_code == 0 and result.stdout == pair_at(1).stdout
  })
}

fn with_bit_flipped(take journal: List<u8>, at: Int) -> List<u8> {
  journal[at] ^= 1
  journal
}

// Puts this journal in the store, and expects a run to refuse it and leave it as it is.
fn expect_refused(journal: [u8], message: Str = "damaged") {
  write_file("db/journal", journal)
  result = run_script(["query range t"])
  expect result.exit_code == 4 and result.stderr.contains(message)
  expect saved_journal() == journal
}

test "a damaged or foreign journal is refused, and left alone" with scenarios {
  with_tool(() => {
    for version in 1..=2 { _ = run_script([paired_commit(version)]) }
    saved = saved_journal()
    (at, message) = each(
      (0, "isn't a store's"),
      (20, "damaged at byte 24"),
      (48, "damaged at byte 24"),
      (saved.size - into_last_commit, "damaged"),
    )
    expect_refused(with_bit_flipped(saved, at), message)
  })
}

test "someone else's file named journal is left alone, even by a script that commits"
    with scenarios {
  with_tool(() => {
    diary = "Dear diary, this is no store.\n"
    write_file("db/journal", diary)
    message = "liveq: the folder has a file named journal that isn't a store's\n"
    expect run_script(["put w t 1", "commit w"]) == CommandResult { exit_code: 4, stderr: message }
    expect saved_journal() == diary.bytes
  })
}

test "a byte that's missing from the middle of the journal doesn't cut off the later commits"
    with scenarios {
  with_tool(() => {
    for version in 1..=20 { _ = run_script([paired_commit(version)]) }
    var saved = saved_journal()
    _ = saved.remove(512)
    expect_refused(saved)
  })
}

test "a checkpoint that has lost its end is refused" with scenarios {
  with_tool(() => {
    _ = run_script([paired_commit(1), "compact"])
    saved = saved_journal()
    expect_refused(saved[..saved.size - each(1, 30)])
  })
}

fn expect_damage_to_last_commit_is_noticed() {
  saved = saved_journal()
  expect_refused(with_bit_flipped(saved, at: saved.size - into_last_commit))
}

test "damage to the last commit is noticed after a mistake, or a kill and a run that only reads"
    with scenarios {
  with_tool(() => {
    if each(true, false) {
      expect run_script([paired_commit(1), "nonsense"]).exit_code == 1
    } else {
      kill_run(start_and_commit(paired_commit(1)))
      expect run_script(["query range t"]) == pair_at(1)
    }

    expect_damage_to_last_commit_is_noticed()
  })
}

test "damage to the last commit is noticed after the output was closed" with scenarios {
  with_tool(() => {
    process = start_and_commit(paired_commit(1))
    process.close_output()
    process.type_text("query range t\n")
    expect process.wait_for_exit(1s) == 3

    expect_damage_to_last_commit_is_noticed()
  })
}

test "a journal that's a link within its folder is followed, even by a compaction" with scenarios {
  with_tool(() => {
    _ = run_script([paired_commit(1)])
    main_host().run_function(() => {
      io.rename("db/journal", "db/linked")
      file_details.make_symlink("linked", "db/journal")
    })

    expect run_script(["compact", paired_commit(2)]).exit_code == 0
    main_host().run_function(() => io.rename("db/linked", "db/journal"))
    expect run_script(["query range t"]) == pair_at(2)
  })
}

// The first format's journal of `index t n`, a paired commit, `compact` and another.
const unsalted_journal = """
  6c69766571206a6f75726e616c20310a10000000000000001000000000000000c19b52c1a1a0823c6343d161416e4174
  2a2198c534000000000000003600000000000000c19b52c249de4174a203ab1c7559fa9b01823c6379a062416ec1766b
  01c1d8f34161e001823c6379a062416ec1766b01c1d8f34162e0f7641a367e000000000000000800000000000000c19b
  52c2241f01017706747d9a000000000000002c00000000000000c163ec61c2b7e302a2033c6379a043d162416ec1766b
  02c1d8f34161417462416ec1766b02c1d8f3416241749e081a2fda000000000000000400000000000000c163ec608fc3
  9ec0
  """

test "a journal in the first format is read, added to, and salted by a compaction" with scenarios {
  with_tool(() => {
    sample = codec.from_hex(unsalted_journal.replace("\n", "")) else panic("it's hex")
    write_file("db/journal", sample)
    expect run_script([paired_commit(3)]).exit_code == 0
    for format in 1..=2 {
      expect saved_journal().starts_with("liveq journal {format}\n")
      for version in 1..=3 {
        expect run_script(["query at {version} range t by n"]) == pair_at(version)
      }

      expect run_script(["compact 1"]).exit_code == 0
    }
  })
}
