#!/usr/bin/env python3
"""Holds the page to audit_buying.py's rules on random jobs whose supplier has only a few bars."""

import random
import sys

sys.dont_write_bytecode = True

from audit import Quote, crowded_job, extreme_job, random_job, seen
from audit_buying import audit_with_prices, drawn_prices


def with_limits(rng, price_list, most):
    """Adds the column `available`, and lists some lengths again, at the same price or another."""
    again = [row._replace(price=rng.choice([row, rng.choice(price_list)]).price) for row in price_list[::2]]

    def available():
        return rng.randint(1, most) if rng.random() < 0.7 else rng.choice([0, 0, "", 10**9])

    return [Quote(*row, available()) for row in price_list + again]


rng = random.Random(1)
for _ in range(20):
    for job in [random_job(rng, 3, rng.randint(0, 20), rng.randint(0, 12), 6, 2), crowded_job(rng)]:
        audit_with_prices(*job, with_limits(rng, drawn_prices(rng, job[0], rng.randint(1, 10)), 3))
    job = extreme_job(rng)
    audit_with_prices(*job, with_limits(rng, drawn_prices(rng, job[0], 8, is_extreme=True), rng.choice([3, 10**9])))

job = random_job(rng, 1, 5000, 1000, 10, 1000)
audit_with_prices(*job, with_limits(rng, drawn_prices(rng, job[0], 200), 100))

for case in ["a row is sold out", "a length is bought from two rows", "a limit leaves a piece short"]:
    assert seen[case], f"no job had this case: {case}"
