#!/usr/bin/env python3
"""Opens 5,000 boards on 300,000 tasks, and commits beside them and then to a few of them."""
from program import bundles_in, run

BOARDS = 5_000
TASKS = 60  # Each board has this many, and shows 20.
QUIET_COMMITS = 100_000
TOUCHED = range(0, BOARDS, 50)

# Each board's tasks and comments belong to a user with the board's number.
lines = ["index tasks board rank", "index comments task"]
for board in range(BOARDS):
    for rank in range(TASKS):
        task = board * TASKS + rank
        lines.append(f"put w tasks {task} board={board} rank={rank} owner={board}")
        if rank < 20:
            lines += [f"put w comments {task * 3 + n} task={task} by={board}" for n in range(3)]
lines.append("commit w")

for board in range(BOARDS):
    lines.append(
        f"subscribe c{board} board: bottom 20 tasks where board={board} by rank"
        " with owner (get users $owner)"
        " with last (top 3 comments where task=$ with author (get users $by))"
    )

# Each of these comments is too old to be shown, or is on a task that isn't.
for n in range(1, QUIET_COMMITS + 1):
    lines += [f"put w comments {-n} task={n * 7 % (BOARDS * TASKS)} by=0", "commit w"]

# These users didn't exist when the boards were opened.
for board in TOUCHED:
    lines += [f"put w users {board} name=New", "commit w"]

# This takes about 5 seconds. If each commit looked at every board, it would take many minutes.
later = bundles_in(run(lines, timeout=90))[BOARDS:]
assert [bundle["client"] for bundle in later] == [f"c{board}" for board in TOUCHED]

for board, bundle in zip(TOUCHED, later):
    [update] = bundle["updates"]
    assert len(update["removed"]) == len(update["added"]) == 20
    user = [{"key": board, "fields": {"name": "New"}}]
    for addition in update["added"]:
        lists = addition["row"]["with"]
        assert lists["owner"] == user
        assert [comment["with"]["author"] for comment in lists["last"]] == [user] * 3
