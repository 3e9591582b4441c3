# Reviews

## 2027-01-07, at f7e4cc3

One bug, which loses commits. I found none in queries, bundles or `resize`.

### Bug: `compact` and `renumber` overwrite a journal that replaced their own

If the store's folder or journal is replaced while a run has it open, that run's next `compact` or
`renumber` writes over the replacement, and says nothing. With the built program as `liveq`:

    { printf 'put w t 1\ncommit w\n'; sleep 2; echo compact; } | liveq data &
    sleep 1; mv data old
    printf 'put w t 7\ncommit w\nput w t 8\ncommit w\n' | liveq data   # reports versions 1 and 2
    wait; echo 'query range t' | liveq data

**The right answer** is version 2, with rows 7 and 8. Both commits were reported, so rule 5 keeps
them, and neither of README.md's two ways to lose a commit applies. The first run should stop, as
it does if it sends a commit in place of `compact`: it exits with 4, saying "can't save:
data/journal: it has changed since it was read", and rows 7 and 8 are safe.

**What it did:** the first run printed `{"compacted":{"oldest":1,"version":1}}` and exited with 0.
The query gave version 1, with row 1 alone. Rows 7 and 8 are in no file, and the version went back.

I saw the same fault in these ways:

- `renumber 1000` in place of `compact` loses the same two commits.
- STORE is a link, and is pointed at another store during a run. `compact` replaces all of that
  other store's rows with this run's, and later commits go there too.
- A backup is moved over data/journal while a run is open, and that run is sent `renumber 1000`, as
  README.md says to do after a restore. It reports success, but the backup is overwritten, and the
  deleted row that it was to bring back is still missing.
- A client that got row 7 at the second store's version 1 reconnects after the `compact`. It gets an
  empty bundle and keeps row 7, while a fresh query gives row 1, against rule 2.

### For the owner to decide

README.md or NOTES.md names each of these, and each could hurt a user. I tried them all.

- **Lost versions are reused.** With the journal cut back by one commit, the next commit was
  version 2 again, and a client at the old version 2 got an empty bundle. A cut at the end of a
  frame, or a deleted journal, gives no message, so nobody is prompted to `renumber`. README.md says
  that damage at the end is dropped "with a message".
- **A named SCRIPT that's cut short is run.** `compact ` at the end of /dev/stdin, as if cut from
  `compact 1`, forgot all history and couldn't be undone.
- **A paused client's resize can update its other lists,** where the ticket asks for just the one.
  This is NOTES.md's open question. Rule 1 needs it, so I'd keep it.
- **`reconnect` trusts the count that's named.** A resize makes no version and its bundle has no
  count, so a client that missed that bundle could name the new count. Naming 3 gets no rows, and
  later a removal at position 2, which a client that holds two rows can't apply.
- **Reconnecting is slow behind history.** 10,000 clients of a 5-row list, behind 100,000 deleted
  rows, took 17 s. That grows with both numbers, and is paid just after a restart.
- **A long list with a `with` is slow to keep live.** On 10,000 rows, each one-row commit took 10 ms.
  Growing such a list to 20,000 rows, 20 at a time, took 13 s.
- **A bare `01234` is the number 1234,** so rows with those two keys overwrite each other, though
  `1.5` is refused. It follows from the rule that such a value is a whole number.

### What else I tried, and found right

- 2,000 random stores of four runs each, 1.2 million lines, against a model written for this review.
  It checked every result, bundle and rerun, and that no row is resent. The scripts had ties, the
  extreme numbers, odd texts, nested `with`, resizes, pauses, reconnections, compaction and
  renumbering.
- Bad counts, empty intervals, CR LF, a byte order mark, odd spaces before `#`, and piping the
  program into itself.
- A journal cut at every byte, and with a bit flipped in every byte. One that was replaced, removed
  or overwritten before a commit. A linked journal, a second run through a link, and a store inside
  a store. A limit on file size, full or closed output, and 60 kills among commits, compactions and
  renumberings. I didn't try power cuts.
- 20 shapes of load at 25,000 and 100,000, such as that many clients, queries of one client, tables,
  writers, fields and `with`s. Only those above grew much faster than their input.

## 2027-01-07, second review, at 85ba73f

The code is as it was for the review above, so that bug and those gaps stand. I found a second way
to lose commits like that one, which needs no `compact` or `renumber`.

### Bug: a run that only reads overwrites a store that was put in place while it was opening

If the folder or its journal is replaced while a run is still opening the store, that run writes the
old store over the replacement, whatever its script is. With the built program as `liveq`:

    seq 1000000 | sed 's/.*/put w t & n=&/; $a commit w' | liveq data
    printf 'put w t 7 kept=yes\ncommit w\n' | liveq other    # reports version 1
    echo 'query get t 7' | liveq data &                      # takes about 0.8 s to open
    sleep 0.3; mv data old; mv other data
    wait; echo 'query get t 7' | liveq data

**The right answer** to the last query is row 7 with `kept=yes`. That commit was reported, so rule 5
keeps it, and neither of README.md's two ways to lose a commit applies. The run in the background
should stop with 4, or leave the new store alone, as it does if the journal is replaced just after
it has opened.

**What it did,** three times out of three: that run exited with 0, and the last query gave row 7
with `n=7`. Both folders had the million rows, and `kept=yes` was in no file.

An empty script did the same when a backup was moved or copied over data/journal, and when STORE was
a link that was pointed at another store. The risk lasts as long as opening does, which README.md
puts at 5 s for a million rows with two indexes. Its warning names only `compact` and `renumber`, so
someone who restores a store while only queries are running would think that safe. Try any fix for
the first bug on this script too.

### For the owner to decide

- **One missing byte cuts off every commit after it, for good.** I made 200 commits in 200 runs, and
  took byte 512 out of the journal's 13,806. A query then reported "dropping 13308 bytes of an
  unfinished write", answered at version 7, exited with 0, and cut the file, keeping no copy. A
  missing block of 512 bytes, as from a copy that skips a bad sector, did the same. With that block
  zeroed instead, the store is refused and left alone. README.md allows for damage that reaches the
  end, but a reader wouldn't expect that here, with over 190 commits' bytes intact after the gap.
- **A `with` multiplies the cost of reconnecting behind history.** I finished 200,000 jobs, each
  going from `state=todo` to `done`, and gave 100 rows `s=todo`. Then 20 clients reconnected, one
  version behind, to `bottom 100 t by rank with next (bottom 1 jobs where state=$s)`. That took 16 s
  and sent no updates, where opening and subscribing afresh took 0.5 s. It's 0.8 s a client, and
  README.md's figure for that much history is 2.5 ms.

### What else I tried, and found right

- 4,338 runs of the built program, on a new, an old and a torn store. Each system call in turn,
  other than those for memory, was made to fail, or met SIGKILL or SIGTERM, in a script of commits,
  `index`, `compact` and `renumber`. No reported commit was lost or split, and the next run always
  opened the store and left no stray file. It panics only if the system refuses it random bytes.
- In a trace, the file and its folder are synced before anything is reported. I cut no real power.
- 100,000 lines of `explain` from 600 random scripts, against a model written for this review, with
  nested `with`, resizes, pauses, extreme values and an index that names one field twice.
- 15,000 commands with bytes changed, cut or added: no panic, and all output was JSON.
- A value of 320 MB, a commit of 2.5 GB and a journal of 4.3 GB, each reopened, compacted and read.
  Compacting the last took 13 GB of memory.
- Odd names for STORE, `-` and empty arguments, and closed standard streams. A journal that links
  out of its folder is refused. A run on a hard-linked copy waits for the other to end.
- 17 more shapes of load at 50,000 and 200,000, such as one hot row, paging an old version, repeated
  compaction, late indexes, nested and empty intervals, and 2 KB keys. Besides the reconnection
  above, only a live `range` grew much faster than its input, since each commit reruns all of it:
  50,000 one-row commits into one took 8 s.
