#!/usr/bin/env python3
"""Holds the page to the rules on random jobs that have a price list, and compares it with the page without."""

import random
import sys

sys.dont_write_bytecode = True

from support.cases import require_seen
from support.checks import audit_with_prices
from support.jobs import crowded_job, extreme_job, random_job, with_prices

rng = random.Random(1)
for _ in range(25):
    for job in [random_job(rng, 3, rng.randint(0, 20), rng.randint(0, 12), 6, 2), crowded_job(rng)]:
        audit_with_prices(with_prices(rng, job, rng.randint(0, 10)))
    job = extreme_job(rng)
    orders = [order._replace(material=order.material.replace("SHORT", "TO BUY")) for order in job.orders]
    audit_with_prices(with_prices(rng, job._replace(orders=orders), 8, is_extreme=True))

for job in [random_job(rng, 2, 200, 50, 10**9, 10**8), random_job(rng, 1, 5000, 1000, 10, 1000)]:
    audit_with_prices(with_prices(rng, job, 20))

require_seen(
    "the search wins when buying",
    "a tie when buying",
    "a bar is bought while the rack has another",
    "the supplier runs out",
    "a material is left alone",
)
