#!/usr/bin/env python3
"""Does what audit_buying.py does, on random jobs whose supplier has only a few bars."""

import random
import sys

sys.dont_write_bytecode = True

from support.cases import require_seen
from support.checks import audit_with_prices
from support.jobs import crowded_job, extreme_job, random_job, with_limits, with_prices

rng = random.Random(1)
for _ in range(20):
    for job in [random_job(rng, 3, rng.randint(0, 20), rng.randint(0, 12), 6, 2), crowded_job(rng)]:
        audit_with_prices(with_limits(rng, with_prices(rng, job, rng.randint(1, 10)), 3))
    job = extreme_job(rng)
    audit_with_prices(with_limits(rng, with_prices(rng, job, 8, is_extreme=True), rng.choice([3, 10**9])))

job = random_job(rng, 1, 5000, 1000, 10, 1000)
audit_with_prices(with_limits(rng, with_prices(rng, job, 200), 100))

require_seen("a row is sold out", "a length is bought from two rows", "a limit leaves a piece short")
