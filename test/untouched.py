#!/usr/bin/env python3
"""Commits to a small table, while its client also follows a big one that nothing touches."""
from program import bundles_in, run

ROWS = 200_000
COMMITS = 100_000

lines = [f"put w big {key} x={key}" for key in range(1, ROWS + 1)]
lines += ["commit w", "subscribe c all: range big; one: get small 1"]
lines += [f"put w small 1 n={n}\ncommit w" for n in range(1, COMMITS + 1)]

# This takes about a second. If each bundle read the big table, it would take about five minutes.
first, *later = bundles_in(run(lines))
assert [len(update["added"]) for update in first["updates"]] == [ROWS, 0]
assert len(later) == COMMITS
for n, bundle in enumerate(later, 1):
    removed = [{"at": 0, "key": 1}] if n > 1 else []
    added = [{"at": 0, "row": {"key": 1, "fields": {"n": n}}}]
    update = {"query": "one", "reset": False, "removed": removed, "added": added}
    assert bundle == {"client": "c", "from": n, "to": n + 1, "updates": [update]}
