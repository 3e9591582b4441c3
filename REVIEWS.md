# Reviews

## 2027-01-07, at f7e4cc3

One bug, which loses commits. I found none in queries, bundles or `resize`.

### Bug: `compact` and `renumber` overwrite a journal that replaced their own

If the store's folder or journal is replaced while a run has it open, that run's next `compact` or
`renumber` writes over the replacement, and says nothing. With the built program as `liveq`:

    { printf 'put w t 1\ncommit w\n'; sleep 2; echo compact; } | liveq data &
    sleep 1; mv data old
    printf 'put w t 7\ncommit w\nput w t 8\ncommit w\n' | liveq data   # reports versions 1 and 2
    wait; echo 'query range t' | liveq data

**The right answer** is version 2, with rows 7 and 8. Both commits were reported, so rule 5 keeps
them, and neither of README.md's two ways to lose a commit applies. The first run should stop, as
it does if it sends a commit in place of `compact`: it exits with 4, saying "can't save:
data/journal: it has changed since it was read", and rows 7 and 8 are safe.

**What it did:** the first run printed `{"compacted":{"oldest":1,"version":1}}` and exited with 0.
The query gave version 1, with row 1 alone. Rows 7 and 8 are in no file, and the version went back.

I saw the same fault in these ways:

- `renumber 1000` in place of `compact` loses the same two commits.
- STORE is a link, and is pointed at another store during a run. `compact` replaces all of that
  other store's rows with this run's, and later commits go there too.
- A backup is moved over data/journal while a run is open, and that run is sent `renumber 1000`, as
  README.md says to do after a restore. It reports success, but the backup is overwritten, and the
  deleted row that it was to bring back is still missing.
- A client that got row 7 at the second store's version 1 reconnects after the `compact`. It gets an
  empty bundle and keeps row 7, while a fresh query gives row 1, against rule 2.

### For the owner to decide

README.md or NOTES.md names each of these, and each could hurt a user. I tried them all.

- **Lost versions are reused.** With the journal cut back by one commit, the next commit was
  version 2 again, and a client at the old version 2 got an empty bundle. A cut at the end of a
  frame, or a deleted journal, gives no message, so nobody is prompted to `renumber`. README.md says
  that damage at the end is dropped "with a message".
- **A named SCRIPT that's cut short is run.** `compact ` at the end of /dev/stdin, as if cut from
  `compact 1`, forgot all history and couldn't be undone.
- **A paused client's resize can update its other lists,** where the ticket asks for just the one.
  This is NOTES.md's open question. Rule 1 needs it, so I'd keep it.
- **`reconnect` trusts the count that's named.** A resize makes no version and its bundle has no
  count, so a client that missed that bundle could name the new count. Naming 3 gets no rows, and
  later a removal at position 2, which a client that holds two rows can't apply.
- **Reconnecting is slow behind history.** 10,000 clients of a 5-row list, behind 100,000 deleted
  rows, took 17 s. That grows with both numbers, and is paid just after a restart.
- **A long list with a `with` is slow to keep live.** On 10,000 rows, each one-row commit took 10 ms.
  Growing such a list to 20,000 rows, 20 at a time, took 13 s.
- **A bare `01234` is the number 1234,** so rows with those two keys overwrite each other, though
  `1.5` is refused. It follows from the rule that such a value is a whole number.

### What else I tried, and found right

- 2,000 random stores of four runs each, 1.2 million lines, against a model written for this review.
  It checked every result, bundle and rerun, and that no row is resent. The scripts had ties, the
  extreme numbers, odd texts, nested `with`, resizes, pauses, reconnections, compaction and
  renumbering.
- Bad counts, empty intervals, CR LF, a byte order mark, odd spaces before `#`, and piping the
  program into itself.
- A journal cut at every byte, and with a bit flipped in every byte. One that was replaced, removed
  or overwritten before a commit. A linked journal, a second run through a link, and a store inside
  a store. A limit on file size, full or closed output, and 60 kills among commits, compactions and
  renumberings. I didn't try power cuts.
- 20 shapes of load at 25,000 and 100,000, such as that many clients, queries of one client, tables,
  writers, fields and `with`s. Only those above grew much faster than their input.
