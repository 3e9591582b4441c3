#!/usr/bin/env python3
"""Resizes lists of a table with 200,000 rows, and counts the rows that are sent."""
from program import events_in, run

ROWS = 200_000
CLIENTS = 1_000
HIGHEST_COUNT = 2**63 - 1

lines = ["index tasks rank"] + [f"put w tasks {n} rank={n}" for n in range(ROWS)] + ["commit w"]

# Each client goes from 20 rows to 200, 20 at a time.
for client in range(CLIENTS):
    lines.append(f"subscribe c{client} next: bottom 20 tasks by rank from {client * 200}")
    lines += [f"resize c{client} next {count}" for count in range(40, 201, 20)]

# One more shows the whole table, and then just its highest row.
lines += ["subscribe all best: top 1 tasks by rank", f"resize all best {HIGHEST_COUNT}"]
lines += ["resize all best 1"]

# The first client gained this row, and the last has dropped it.
lines += ["put w tasks 199 rank=199 done=1", "commit w"]

events = events_in(run(lines, timeout=90))

lists, sent = {}, {}
for bundle in [event["bundle"] for event in events[:-2] if "bundle" in event]:
    [update] = bundle["updates"]
    keys = lists.setdefault(bundle["client"], [])
    for removal in update["removed"]:
        assert keys.pop(removal["at"]) == removal["key"]
    for addition in update["added"]:
        keys.insert(addition["at"], addition["row"]["key"])
    sent[bundle["client"]] = sent.get(bundle["client"], 0) + len(update["added"])

assert lists["all"] == [ROWS - 1] and sent["all"] == ROWS
for client in range(CLIENTS):
    assert lists[f"c{client}"] == list(range(client * 200, client * 200 + 200))
    assert sent[f"c{client}"] == 200

assert events[-2] == {"committed": {"writer": "w", "version": 2}}
assert events[-1]["bundle"]["client"] == "c0"
assert events[-1]["bundle"]["updates"][0]["removed"] == [{"at": 199, "key": 199}]
