#!/usr/bin/env python3
"""Reconnects clients behind a long history, and compares the time with subscribing afresh."""
import random
import resource
import shutil

from program import events_in, run


def timed_run(lines):
    """Returns the output, and the processor time, which other tests don't add much to."""
    before = resource.getrusage(resource.RUSAGE_CHILDREN)
    output = run(lines, timeout=90)
    after = resource.getrusage(resource.RUSAGE_CHILDREN)
    return output, after.ru_utime + after.ru_stime - before.ru_utime - before.ru_stime


def commits(writes):
    return [f"{write}\ncommit w" for write in writes]


def check(history, queries, clients, later=commits(["put w other 1"])):
    """The clients are at the end of `history`, and nothing `later` touches their queries."""
    shutil.rmtree("db", ignore_errors=True)
    version = run(history, timeout=90).count("committed")
    latest = version + run(later, timeout=90).count("committed")
    for query in queries:
        fresh = [f"subscribe c{n} q: {query}" for n in range(clients)]
        again = [f"reconnect c{n} at {version} q: {query}" for n in range(clients)]

        # The best of three counts, in case the machine is busy.
        for _ in range(3):
            subscribing = timed_run(fresh)[1]
            output, reconnecting = timed_run(again)
            if reconnecting < 4 * subscribing:
                break
        else:
            raise AssertionError(f"{query}: {reconnecting:.2f} s, against {subscribing:.2f} s")

        assert [event["bundle"] for event in events_in(output)] == [
            {"client": f"c{n}", "from": version, "to": latest, "updates": []} for n in range(clients)
        ]


check(
    [f"put w q {n}" for n in range(100_005)]
    + ["commit w"]
    + commits(f"delete w q {n}" for n in range(100_000)),
    ["bottom 5 q"],
    clients=10_000,
)

check(
    ["index jobs state", "index t rank"]
    + [f"put w t {n} rank={n} s=todo" for n in range(100)]
    + [f"put w jobs {n} state=todo" for n in range(200_001)]
    + ["commit w"]
    + commits(f"put w jobs {n} state=done" for n in range(200_000)),
    ["bottom 100 t by rank with next (bottom 1 jobs where state=$s)"],
    clients=20,
)

# Old history of every kind lies before, among and after the rows of every kind of query. So much
# has happened elsewhere since, that going through the later commits would be no quicker.
ROWS = 40_000
KEPT = range(ROWS // 8, ROWS, ROWS // 4)
gone = [n for n in range(ROWS) if n not in KEPT]
random.Random(1).shuffle(gone)

history = ["index t rank"] + [f"put w t {n} rank={n} group=a" for n in range(ROWS)] + ["commit w"]
history += commits(f"delete w t {n}" for n in gone)
history += commits(f"put w t {KEPT[0]} rank={-n} group=a" for n in range(ROWS))
QUERIES = [
    "range t",
    "top 2 t",
    "bottom 2 t by rank",
    f"top 9 t by rank above 0 below {ROWS - 1}",
    f"get t {KEPT[0]}",
    "range t where group=a",
    "top 1 t with up (bottom 1 t above $) with down (top 1 t by rank below $rank with all (range t))",
]

elsewhere = commits(f"put w other {n // 2} n={n}" for n in range(ROWS))
check(history, QUERIES, clients=10_000, later=elsewhere + ["index t group"])
check(history, QUERIES, clients=10_000, later=elsewhere + ["index t group", "compact 2"])
