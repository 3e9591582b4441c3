# liveq

liveq keeps rows of data in a folder, and keeps the live lists on a screen in step with them. A
screen looks broken if a finished task leaves its "to do" list before it joins its "done" list. So
when a change affects a client's lists, liveq sends that client one message, called a *bundle*, that
updates all of them together. Clients that are slow, or come back after a crash, can catch up.

You drive it with a script, which speaks for all of the writers and clients. There's no network.

## A first run

Run this from the project's top. It builds the program, and makes a new store in the folder `data`.
Amy writes two tasks, Ann subscribes to two lists, and then Amy finishes a task.

```sh
stet build -o tmp/liveq
tmp/liveq data <<'END'
index tasks state
put amy tasks 1 state=todo
put amy tasks 2 state=todo
commit amy
subscribe ann todo: range tasks where state=todo; done: range tasks where state=done
put amy tasks 1 state=done
commit amy
END
```

The `index` line lets a query find tasks by their state. Each `put` writes a row, which nobody sees
until its writer commits. Each commit makes a new *version* of the store. The run prints four lines:

```json
{"committed":{"writer":"amy","version":1}}
{"bundle":{"client":"ann","to":1,"updates":[{"query":"done","reset":true,"removed":[],"added":[]},{"query":"todo","reset":true,"removed":[],"added":[{"at":0,"row":{"key":1,"fields":{"state":"todo"}}},{"at":1,"row":{"key":2,"fields":{"state":"todo"}}}]}]}}
{"committed":{"writer":"amy","version":2}}
{"bundle":{"client":"ann","from":1,"to":2,"updates":[{"query":"done","reset":false,"removed":[],"added":[{"at":0,"row":{"key":1,"fields":{"state":"done"}}}]},{"query":"todo","reset":false,"removed":[{"at":0,"key":1}],"added":[]}]}}
```

The first bundle fills Ann's lists: `done` is empty, and `todo` has both tasks. The second moves
both lists from version 1 to version 2 at once. It adds task 1 to `done` and removes it from `todo`.

The rows outlast the run, but subscriptions don't. If Ann had missed that second bundle, she could
come back in a later run, and name the version and the lists that she holds. She's then sent it:

```sh
echo 'reconnect ann at 1 todo: range tasks where state=todo; done: range tasks where state=done' |
  tmp/liveq data
```

Remove `data` to start again. examples/board.txt is a longer script, with a slow client.

## Scripts

`liveq STORE [SCRIPT]` runs a script, or standard input, against the store in the folder STORE. It
prints a line of JSON for each event, and answers each command before it waits for the next.

Each line has one command. Tables, writers and clients exist once named. Outside quotes, `#` starts
a comment at the start of a line or after white space, and is a mistake anywhere else.

On standard input, a last line with no newline may have been cut short, so it's a mistake and isn't
run, unless it's blank or only a comment. A named SCRIPT may end without a newline.

| Command | What it does |
|-|-|
| `index TABLE FIELD...` | Adds an index, if it's new |
| `put WRITER TABLE KEY FIELD=VALUE...` | Stages a whole row |
| `delete WRITER TABLE KEY` | Stages a deletion |
| `commit WRITER`, `abort WRITER` | Makes the writer's staged writes the next version, or drops them |
| `query [at VERSION] QUERY` | Runs a query once |
| `subscribe CLIENT NAME: QUERY; ...` | Adds live queries, and sends their first results |
| `unsubscribe CLIENT NAME`, `disconnect CLIENT` | Ends one of them, or all |
| `resize CLIENT NAME COUNT` | Gives a live `top` or `bottom` a new count, and sends the difference |
| `pause CLIENT`, `resume CLIENT` | Makes a client slow, and then skips it to the latest version |
| `reconnect CLIENT at VERSION NAME: QUERY; ...` | Catches up a client that holds those results |
| `explain CLIENT` | Shows the intervals that each of its queries examined |
| `compact [VERSION]` | Forgets the versions before that one, or the latest, and rewrites the file |
| `renumber VERSION` | Makes that the latest version, with the same rows, and forgets every earlier one |

A QUERY is one of these:

    get TABLE KEY
    range TABLE [where FIELD=VALUE [and ...]] [by FIELD] [from|above VALUE] [to|below VALUE]
    top COUNT TABLE ...       # like range, but just the highest few, highest first
    bottom COUNT TABLE ...    # just the lowest few

Rows are ordered by the `by` field and then by key. The bounds apply to that field, or to the key if
there's none, and `from` and `to` include their value. A query needs an index on exactly its `where`
fields and then its `by` field. A key or a value is a 64-bit whole number, a word, or a JSON string.
A number has to be written just as it's printed, so `01234` and `-0` are mistakes unless quoted.
That doesn't apply to a count, a version or a name.

A query reads one stretch of its index, called an *interval*. It has *examined* the rows that match
it, as far as its last row if it reached its count. A commit reruns only the live queries that
examined a row that it adds, changes or removes, and sends bundles only to their clients. A list is
*due* if such a commit has touched it since it was last sent, or it hasn't been sent yet.

## Related rows

A QUERY may end with any number of `with NAME (QUERY)`, up to three parentheses deep. This one,
wrapped here, is from examples/related.txt:

    bottom 20 tasks by rank with owner (get users $owner)
      with last (top 3 comments where task=$ with author (get users $by))

The inner query is answered for each row of the outer one, at the same version. Where it takes a
key, a `where` value or a bound, `$FIELD` stands for that field of the row one level out, and a lone
`$` for that row's key. Values keep their kind, so 1 doesn't find "1". If the row lacks the field,
the list is empty and examines nothing. In quotes, `$` is plain text. Each row gains a list for
every name, in order of name:

    {"key":1,"fields":{"owner":"amy","rank":1},"with":{
      "last":[{"key":7,"fields":{"by":"bob","task":1},"with":{"author":[]}}],
      "owner":[{"key":"amy","fields":{"name":"Amy"}}]}}

The query has examined its own interval, and those of the inner queries for the rows that it now
has, even ones that found nothing. A write within any of them reruns all of it, as one update. An
outer row with a change inside it is removed and added again, whole. `explain` follows the query's
own line with one for each inner interval, whose `"via"` has the keys and names that lead to it,
such as `[1,"last",7,"author"]`.

An inner query needs its index even if there are no rows. An unquoted `$` in the outermost query is
a mistake, and so are two `with`s of one name on the same query.

## Showing more, or less

    subscribe ann next: bottom 20 tasks by rank
    resize ann next 40

`resize` is answered at once, with one bundle at the latest version. Its update takes the rows that
the client holds to the answer for the new count, so here it adds at most 20. The query is read and
the update is sent even if nothing differs. The rest of the query stays as it is, including the
counts inside any `with`. From then on the list behaves as if it had been subscribed with that
count, and a client that reconnects names the count that it holds. A resize makes no version, and
affects no other client. Resizing a `get` or a `range` is a mistake, and so is a count below 1.

`reconnect` takes the client's word for its counts, as it does for its version. So a client that
missed a resize's bundle has to name its old count, and can then resize again. If it names the new
one, it keeps a wrong list, and may later be sent an update that doesn't fit.

A paused client is answered too, and stays paused. If any of its other lists have been touched or
haven't been sent yet, the bundle also has their updates, so that all of its lists still agree.
Otherwise it has just the resized list's.

## Applying a bundle

A bundle has an update for each query that was run, and the client's other results are unchanged.
For each update, empty the list if `reset` is true, then make the removals in order, and then the
additions. `at` counts from 0 in the list as it is at that step. Keep `to`, for reconnecting. A
client whose version has been forgotten gets its lists in full, with `reset`.

## Files and failures

The folder has one checksummed file, `journal`: a checkpoint, and the commits since. Nothing is
printed until the commits before it are synced. After a crash, a torn end is dropped. One run has
the store at a time.

If the folder or its journal is replaced during a run, by a move, a copy or a link, the run leaves
the replacement alone. It stops with 4 when it next has something to save, and doesn't report that.
Until then it answers from the store that it opened.

A reported commit can still be lost in three ways:

- **Damage that reaches the journal's end** looks like a torn end, so the commits in it are dropped,
  with a message unless the file was cut exactly between two writes. Damage is refused, with the
  file left as it is, only if it's in the checkpoint or has a whole write after it. That write is
  found even if bytes were added before it, or up to 4 GiB were lost, unless the file still begins
  `liveq journal 1`.
- **A disk failure whose repair fails or is killed.** The run that sees a sync fail repairs the
  journal. If it can't finish, later runs build on bytes that a power cut can lose.
- **A journal that's replaced unseen.** A run checks the file's identity, size, time and last bytes
  just before each write, but the system can't check and write in one step. So a journal that's
  moved into place in the instant before a compaction or a renumbering renames its file is lost, and
  one that's copied over the old file just as a write is made can be damaged. A copy is also missed
  if all four match, and one that stalls while a run opens it looks like a torn end. Moving the
  whole folder, or repointing a link to it, has none of these gaps.

The rows and their history are also kept in memory. A million small rows with two indexes take about
600 MB, and 5 s to open. With 30,000 subscriptions on them, a commit takes about 50 µs, plus its
share of a sync.

Reconnecting, like querying an earlier version, skips the history that ended before that version.
Behind 100,000 deleted rows, 10,000 clients of a short list take about 0.1 s to reconnect, against
0.05 s to subscribe. It still takes time for what has changed in the query's intervals since.

A board like the one above examines about 100 intervals, and takes about 1 ms to open or rerun. With
5,000 open on 300,000 tasks, a commit that touches none takes about 15 µs, against 5 µs with none
open. Nothing limits the size of an answer, so a `with` on a long list makes every rerun long.

A run stops at its first mistake, and the lines before it stand. It exits with 1 for a mistake in the
script, 2 for bad arguments or an unreadable script, 3 if output was lost, and 4 if the store failed.

## After losing versions

Run `renumber` after you restore the folder from a backup, empty it, or lose commits to damage. Do
it before any client reconnects, with a number above any version that was ever reported.

    echo 'renumber 1000' | tmp/liveq data
    {"renumbered":{"from":5,"to":1000}}

The next commit is then 1001, and a client that reconnects at a version below 1000 gets a reset.
Without it, `reconnect` takes the client's word. New commits reuse the lost numbers, and a client
that comes back at one of them keeps wrong lists.

You may not be told that versions were lost. A journal that's deleted, or cut exactly between two
writes, gives no message, so nothing prompts a `renumber`.

VERSION has to be above the latest version, and at most 1000000000000000. The file is rewritten, as
by `compact`, and a crash leaves the store wholly as before or wholly as after. No bundle is sent
and nothing is rerun. Staged writes and connected clients carry on, and a client's next `from` is
still its last `to`. Indexes are kept, but add again any that were lost with the versions.

## What's proved, and what's tested

The proofs cover every command, from when it has been parsed until its events are ready to print.
Reading the script and printing the JSON are only tested, and so is most of what happens in the
file. No proof rules out a panic, which would end the run before it printed its latest answers.

These promises are proved. The claims are on `Engine.execute`, in src/engine.stet.

- **Answers are exact.** A query gives just the rows that match, in order and up to its count, at
  any version that's kept, even by an index that was added later. Each row brings exactly what its
  inner queries give at that same version.
- **A client's lists agree, and are right.** Applying a bundle takes all of them to what fresh
  queries would return at the latest version. After `reconnect`, that holds if the client really had
  the lists that it named, or if its version is no longer kept.
- **No change is missed.** After each command, every client that isn't paused has been sent the
  latest answer to each of its queries, including the related rows.
- **Nothing is rerun needlessly.** A list that's up to date is rerun, or becomes due, just when it's
  resized or a commit changes what it or its inner queries examined. Reconnecting at a kept version
  reads each query once, and reruns only those touched since. Besides that, a query is read only for
  a `query` command, or for an update that's sent.
- **A resize keeps those promises, with its new count.** It sends one bundle, and no row that the
  client already has unless the row or what it brings has changed. If the client is paused, that
  bundle also brings up its other lists that are due, and it stays paused. The store and the other
  clients stay as they were.
- **A commit is whole, and unseen until it's made.** It makes one version, with its writer's last
  write to each row. No command changes a row at a version that's kept, compaction forgets only what
  it's asked to, and no commit, compaction or renumbering is reported that didn't happen.
- **Versions never go back** during a run. A renumbering leaves just the version that was asked for,
  with the same rows and indexes.
- **A command is refused only for a reason:** a missing index, version, client or query, a `commit`
  or an `abort` with nothing staged, a name that's in use, a resize of a `get` or a `range`, or a
  renumbering that's out of range. It then changes nothing.

These are only tested, and the first two hold within the limits under "Files and failures":

- **A reported commit or renumbering survives a kill or a power cut,** whole, and clients catch up
  afterward. Tests simulate kills, power cuts and failing disks, and kill the real program. Some
  steps are proved: output waits for the changes before it to be synced, replaying a change repeats
  it, and a checkpoint's pieces hold the whole store, and rebuild it if they load. What joins those
  steps, the bytes in the file and reading them back aren't.
- **A run never writes to a store that replaced its own, or cuts off a whole commit.** It's proved
  that cutting a torn end, appending and renaming a checkpoint into place each follow a check that
  the journal is the run's own, but not that the check notices. Tests replace the store before each
  file operation, add and remove bytes at each place in a file, and damage the last commit.
- **No command runs with a part lost** to a `#` inside a word, or to standard input ending early.
  Tests put a `#` at every place in each command, and cut random scripts at any byte.
- **Two bare keys or values that are spelled differently stay different.** A test tries thousands.
- **History that ended before a client's version doesn't slow its reconnection.** test/reconnect.py
  times that behind each kind of history. No time in this file is proved.
- **Clients are sent no more than they need.** Commits send nothing to a paused client and don't
  rerun its queries, no bundle is needless, and only a `reset` resends a row that stays.
- **The details of the output:** its order, the messages, `explain`, and that a bundle's `from` is
  the last one's `to`. That compaction frees space is only tested too.

Random scripts that use every command, with kills and restores, are also compared with a plain model
that says exactly which queries may rerun. They're then run again through the journal.
