#!/usr/bin/env python3
"""Kills the built program again and again, while clients follow it through their bundles."""
import json
import random

from program import events_in, run, start

CLIENTS = ["ann", "bob", "cy"]
ACCOUNTS = 20


def with_richer(row, rows):
    """Adds a list of the first account that has more, if there is one."""
    return (*row, [other for other in rows if other[0] > row[0]][:1])


# Each query's text, and its answer from a list of (balance, account) in ascending order.
QUERIES = {
    "rich": ("range accounts by balance from 100", lambda rows: [r for r in rows if r[0] >= 100]),
    "poor": ("range accounts by balance below 100", lambda rows: [r for r in rows if r[0] < 100]),
    "best": ("top 3 accounts by balance", lambda rows: rows[::-1][:3]),
    "mine": ("get accounts 0", lambda rows: [r for r in rows if r[1] == 0]),
    "worst": (
        "bottom 2 accounts by balance with richer (bottom 1 accounts by balance above $balance)",
        lambda rows: [with_richer(row, rows) for row in rows[:2]],
    ),
}
DECLARED = "; ".join(f"{name}: {text}" for name, (text, _) in QUERIES.items())

rng = random.Random(1)
history = [{}, {account: 100 for account in range(ACCOUNTS)}]  # The balances at each version.
screens = {}  # Each client's version and lists.


def commit_lines(version):
    """Returns the lines that commit this version, which moves money between two accounts."""
    if version == len(history):
        balances = dict(history[-1])
        payer, payee = rng.sample(range(ACCOUNTS), 2)
        amount = rng.randint(1, 20)
        balances[payer] -= amount
        balances[payee] += amount
        history.append(balances)
    changed = history[version].items() - history[version - 1].items()
    return [f"put w accounts {key} balance={value}" for key, value in sorted(changed)] + ["commit w"]


def account_of(row):
    lists = [[account_of(inner) for inner in rows] for rows in row.get("with", {}).values()]
    return (row["fields"]["balance"], row["key"], *lists)


def apply(bundle):
    version, lists = screens.get(bundle["client"], (None, {}))
    assert bundle.get("from") == version
    for update in bundle["updates"]:
        rows = lists[update["query"]] = [] if update["reset"] else lists[update["query"]]
        for removal in update["removed"]:
            assert rows.pop(removal["at"])[1] == removal["key"]
        for addition in update["added"]:
            rows.insert(addition["at"], account_of(addition["row"]))
    screens[bundle["client"]] = (bundle["to"], lists)

    fresh = sorted((balance, account) for account, balance in history[bundle["to"]].items())
    assert lists == {name: answer(fresh) for name, (_, answer) in QUERIES.items()}
    assert sum(row[0] for row in lists["rich"] + lists["poor"]) == 100 * ACCOUNTS


def connect_lines():
    return [
        f"reconnect {client} at {screens[client][0]} {DECLARED}"
        if client in screens
        else f"subscribe {client} {DECLARED}"
        for client in CLIENTS
    ]


def latest_version():
    return json.loads(run(["query get accounts 0"]))["result"]["version"]


def run_until_killed(latest):
    """Returns the last version that was reported. Output that wasn't read is lost."""
    lines = connect_lines()
    for version in range(latest + 1, latest + 3000):
        lines += commit_lines(version)
        if rng.random() < 0.2:
            lines.append(f"{rng.choice(['pause', 'resume'])} {rng.choice(CLIENTS)}")
        if rng.random() < 0.005:
            lines.append(f"compact {max(version - rng.randint(0, 500), 0)}")

    reported = latest
    with start(lines) as process:
        try:
            for _ in range(rng.randint(1, 1500)):
                event = json.loads(process.stdout.readline())
                if "bundle" in event:
                    apply(event["bundle"])
                elif "committed" in event:
                    reported = event["committed"]["version"]
        finally:
            process.kill()
    return reported


run(["index accounts balance"] + commit_lines(1))
latest = 1
for _ in range(25):
    reported = run_until_killed(latest)
    latest = latest_version()
    assert latest >= reported

for event in events_in(run(connect_lines())):
    apply(event["bundle"])
assert all(screens[client][0] == latest for client in CLIENTS)
