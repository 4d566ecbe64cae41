#!/usr/bin/env python3
"""Runs the built program on random jobs with no price list, and holds the page that it prints to the rules.

It reads only what a person at the saw would, so it covers the wording of the page, which no claim does.
"""

import os
import random
import sys

sys.dont_write_bytecode = True

from support.cases import require_seen
from support.checks import audit
from support.jobs import crowded_job, extreme_job, random_job
from support.page import OLD, SEARCH
from support.sheets import run

rng = random.Random(1)
for _ in range(60):
    audit(random_job(rng, 3, rng.randint(0, 20), rng.randint(0, 12), 6, 8))

# Large jobs: the largest counts, many materials, and many rows of one with plenty of stock or too little.
audit(random_job(rng, 2, 200, 50, 10**9, 10**9))
audit(random_job(rng, 100, 2000, 1000, 10, 100))
audit(random_job(rng, 1, 5000, 1000, 10, 10**6))
audit(random_job(rng, 1, 5000, 1000, 10, 1000))

for _ in range(40):
    audit(crowded_job(rng))
    job = extreme_job(rng)
    audit(job)

# A page that's lost mustn't pass for a finished job.
if os.path.exists("/dev/full"):
    with open("/dev/full", "w") as full:
        lost = run(job._replace(kerf=3, keep=300), stdout=full)
    assert lost.returncode == 3 and lost.stderr.startswith("cutbars: the saw list is incomplete: "), lost

turns = [f"an order waits its turn under {planner}" for planner in (OLD, SEARCH)]
require_seen("the search wins", "the old module wins", "a tie", *turns)
