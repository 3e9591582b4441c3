# liveq

A durable, versioned store with live queries. It remembers the index interval that each subscribed
query examined, reruns only those that a commit touches, and sends each client one bundle that
takes all of its results to the same commit.

    stet build -o tmp/liveq
    tmp/liveq data examples/board.txt
    echo 'reconnect ann at 2 next: bottom 1 tasks where state=todo by rank' | tmp/liveq data

`liveq STORE [SCRIPT]` runs a script, or standard input, against the store in the folder STORE. It
prints a line of JSON for each event, and answers each command before it waits for the next. The
second run above is a client that comes back at version 2, and gets this line (wrapped here):

    {"bundle":{"client":"ann","from":2,"to":5,"updates":[{"query":"next","reset":false,
      "removed":[{"at":0,"key":2}],
      "added":[{"at":0,"row":{"key":3,"fields":{"rank":3,"state":"todo","title":"Ship it"}}}]}]}}

## Scripts

Each line has one command, and `#` starts a comment. Tables, writers and clients exist once named.

| Command | What it does |
|-|-|
| `index TABLE FIELD...` | Adds an index, if it's new |
| `put WRITER TABLE KEY FIELD=VALUE...` | Stages a whole row |
| `delete WRITER TABLE KEY` | Stages a deletion |
| `commit WRITER`, `abort WRITER` | Makes the writer's staged writes the next version, or drops them |
| `query [at VERSION] QUERY` | Runs a query once |
| `subscribe CLIENT NAME: QUERY; ...` | Adds live queries, and sends their first results |
| `unsubscribe CLIENT NAME`, `disconnect CLIENT` | Ends one of them, or all |
| `pause CLIENT`, `resume CLIENT` | Makes a client slow, and then skips it to the latest version |
| `reconnect CLIENT at VERSION NAME: QUERY; ...` | Catches up a client that holds those results |
| `explain CLIENT` | Shows the interval that each of its queries examined |
| `compact [VERSION]` | Forgets the versions before that one, or the latest, and rewrites the file |

A QUERY is one of these:

    get TABLE KEY
    range TABLE [where FIELD=VALUE [and ...]] [by FIELD] [from|above VALUE] [to|below VALUE]
    top COUNT TABLE ...       # like range, but just the highest few, highest first
    bottom COUNT TABLE ...    # just the lowest few

Rows are ordered by the `by` field and then by key. The bounds apply to that field, or to the key if
there's none, and `from` and `to` include their value. A query needs an index on exactly its `where`
fields and then its `by` field. A key or a value is a 64-bit whole number, a word, or a JSON string.

## Applying a bundle

A bundle has an update for each query that was run, and the client's other results are unchanged.
For each update, empty the list if `reset` is true, then make the removals in order, and then the
additions. `at` counts from 0 in the list as it is at that step. Keep `to`, for reconnecting. A
client whose version has been compacted away gets its lists in full, with `reset`.

## Files and failures

The folder has one checksummed file, `journal`: a checkpoint, and the commits since. Nothing is
printed until the commits before it are synced. After a crash, a torn end is dropped, and a journal
with damage before its last write is refused. One run has the store at a time.

The rows and their history are also kept in memory. A million small rows with two indexes take about
600 MB, and 5 s to open. With 30,000 subscriptions on them, a commit takes about 50 µs, plus its
share of a sync.

A run stops at its first mistake, and the lines before it stand. It exits with 1 for a mistake in the
script, 2 for bad arguments or an unreadable script, 3 if output was lost, and 4 if the store failed.

## What's proved, and what's tested

Proved:

- A scan of the latest version gives exactly the index's rows in its interval, in order, up to its
  limit. It reports the interval as far as its last row if it reached the limit, or else all of it.
- That answer stays right through a commit, unless the commit reports a key in what was examined.
- The interval tree finds exactly the watched intervals that contain a key.
- Applying a query's update to its previous result gives exactly its new scan's rows.
- A batch's output is printed only after its changes have been appended and synced, or the call
  that saves a checkpoint has succeeded.

Only tested:

- The rest of the engine: turning queries into intervals, keeping indexes in step with rows, reading
  earlier versions, and tracking which queries are due and which clients get a bundle. So the
  end-to-end rules in NOTES.md rest on tests too. Random scripts with pauses, kills, reconnections
  and compaction are compared with a plain model, which also says exactly which queries may rerun.
- That each change joins its batch, checkpoints, and recovery. The tests simulate kills, power cuts
  and failing disks, and test/kill.py kills the real program while clients follow it.
- The script's syntax and the JSON.
