// Recovery, from files whose frames are whole but don't make up a store.
import ./keys { Index }

fn journal_of(payloads: [List<u8>]) -> List<u8> {
  var file = copy signature.bytes
  for payload in payloads { file.append(framing.frame(payload, file.size)) }
  file
}

fn checkpoint_at(version: Int) -> List<u8> { bytes.encode(Record.checkpoint(:end(0, version))) }
fn saved(change: Change) -> List<u8> { bytes.encode(Record.changes([change])) }

test "changes carry on from the checkpoint's version" {
  file = journal_of([checkpoint_at(4), saved(:commit(5, [])), saved(:commit(6, []))])
  found = recover(file)
  expect found.recovered.version == 6 and found.end == file.size
}

test "a frame that can't come next is damage, and isn't skipped" {
  index = Index { table: "t", fields: ["n"] }
  good = [checkpoint_at(0), saved(:add_index(index)), saved(:commit(1, []))]
  bad: List<u8> = each(
    saved(:commit(1, [])),
    saved(:commit(3, [])),
    saved(:add_index(index)),
    checkpoint_at(1),
    [0xff],
  )

  offset = journal_of(good).size
  _ = recover(journal_of([good[0], good[1], good[2], bad, saved(:commit(2, []))])) catch e {
    expect e is Damaged(damage) and damage.offset == offset
    return
  }

  panic("the journal was accepted")
}

test "changes can't come before the checkpoint's end" {
  expect recover(journal_of([saved(:commit(1, [])), checkpoint_at(1)])) fails Damaged { offset: 16 }
}
