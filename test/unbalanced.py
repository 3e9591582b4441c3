#!/usr/bin/env python3
"""Subscribes in an order that would make the tree of watches one branch, if ids began at 0."""
from program import bundles_in, run

SUBSCRIPTIONS = 100_000


def mix(n):
    """SplitMix64's scramble, which gives a watch its height in the tree."""
    n = (n ^ n >> 30) * 0xBF58476D1CE4E5B9 % 2**64
    n = (n ^ n >> 27) * 0x94D049BB133111EB % 2**64
    return n ^ n >> 31


lines = [f"subscribe c{n} q: get t {mix(n) >> 1}" for n in range(SUBSCRIPTIONS)]

# This takes about a second. With one branch, it would take more than ten minutes.
assert len(bundles_in(run(lines))) == SUBSCRIPTIONS
