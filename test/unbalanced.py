#!/usr/bin/env python3
"""Subscribes in an order that would make the tree of watches one branch, if ids began at 0."""
from program import bundles_in, run

SUBSCRIPTIONS = 100_000


def mix(n):
    """SplitMix64's scramble."""
    n = (n ^ n >> 30) * 0xBF58476D1CE4E5B9 % 2**64
    n = (n ^ n >> 27) * 0x94D049BB133111EB % 2**64
    return n ^ n >> 31


def priority(watch_id):
    """A copy of `Watch.priority` in src/watches.stet, for a query's first interval."""
    return mix(mix(watch_id))


# With any other hash than the program's, this script would pass whatever the ids were. So a test in
# src/watches.tests reads the next line, and fails unless the program gives the same number.
assert priority(12345) == 8766464950418114028

# The keys are in the same order as the priorities.
lines = [f"subscribe c{n} q: get t {priority(n) >> 1}" for n in range(SUBSCRIPTIONS)]

# This takes about a second. With one branch, it would take more than ten minutes.
assert len(bundles_in(run(lines))) == SUBSCRIPTIONS
