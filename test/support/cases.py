"""Counts the cases that a check needs in order to mean anything, so that the jobs can't drift away from them."""

from collections import Counter

seen = Counter()


def require_seen(*cases):
    for case in cases:
        assert seen[case], f"no job had this case: {case}"
