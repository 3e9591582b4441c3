# Notes

## Open questions about the spec

None.

## Rules that must always hold

1. My lists never disagree: all the results in a bundle come from one committed moment, and so do a
   row and everything that it brings. So a resize while I'm paused also brings up my other lists
   that are due.
2. When I apply a bundle, I have exactly what fresh queries would return at that moment, even if I
   was slow or the store was killed. A resize gets me there without resending a row that I already
   have, unless it has changed.
3. I never miss a change: once I'm keeping up, every commit that changes my results reaches me.
   That includes a change to a row that I gained by a resize, and to a related row, even one that
   didn't exist when I subscribed.
4. My query isn't even read again unless a write falls within something that it examined, or I
   reconnect or resize it. What's beyond a resized list's new end doesn't count, and nor does what
   it examined only for a row that has left, or now refers elsewhere.
5. A commit that anyone has been told about survives a kill or a power cut. A run never writes to a
   store that replaced its own, and never cuts off a commit that's whole in the file, even if it has
   moved. All of this is within the limits that README.md gives.
6. A commit happens whole or not at all, and nobody sees its writes before it does.
7. Once a renumbering is reported, the store never again takes a lower version for one of its own,
   even after a crash, and no row has changed.
8. No command runs with part of it lost to a `#` inside a word, or to standard input ending early.
9. Two bare keys or values that are spelled differently are never taken for the same one.
10. History that ended before my version doesn't slow my reconnection.

## Other rules

- History is kept until a script compacts or renumbers.
- Numbers sort before texts, and texts sort by their UTF-8 bytes.
- A name or a bare word has ASCII letters, digits, `_`, `-` and `.`. A bare value that begins with
  a digit, `-` or `.` has to be a whole number, so `1.5` is refused unless it's quoted.
- A quoted text with half of a surrogate pair, such as `"\ud83d"`, is refused.
- A named SCRIPT may end without a newline even if it names a pipe, such as /dev/stdin.
- A row that lacks one of an index's fields isn't in that index, or in the queries that use it.
- `$FIELD` has no space in it, so `$ by rank` is a lone `$` and then `by`. `with` is a keyword only
  where a query could end, so a table, a field, a value or a list may have that name.
- If a query lacks several indexes, the message names the first, in the order of `explain`.
- An inner query has no line in `explain` for a row that lacks a field that it refers to. A query
  that's due shows what it examined when it last ran.
- Adding an index doesn't make a version.
- Writers never conflict: the last commit to write a row wins.
- A commit that leaves a row as it was still makes a version, but that row reruns nothing.
- Writes that are still staged when a run ends are dropped.
- A commit that was never reported may still have been saved.
- A commit's bundles come in order of client, and a bundle's updates in order of query name. A new
  client's first bundle has no `from`.
- A row that changes is removed and added again. A query that's rerun and finds the same rows has an
  empty update.
- A paused client's queries aren't run, even new ones, until it resumes or resizes a list. `resume`
  and `reconnect` always send a bundle, even an empty one.
- Resizing a list that a paused client hasn't been sent yet sends it in full, with `reset`.
- `reconnect` replaces the client's earlier connection. A version that's ahead of the store gets a
  reset.
- Compaction doesn't disturb a connected client, even a paused one. Compacting to a version that's
  already forgotten forgets nothing more.
- A query at a version that a renumbering forgot or skipped is refused as if it had been compacted.
- A journal whose time is changed during a run, as by `touch`, counts as replaced.
- A journal that begins `liveq journal 1` is still read and added to. Until a compaction or a
  renumbering rewrites it as format 2, a crash while saving a value that imitates one of its frames
  makes it look damaged, and a missing or extra byte looks like a torn end.
