#!/usr/bin/env python3
"""Measures README.md's figures for batches of two to five lengths, each ordered in hundreds.

Run it in an empty folder, with the built program's path in PROGRAM. Each job is built from a plan that's known
to work, so a shortage is a miss, and so is a bar that's bought beyond that plan's. A better plan may exist.
"""

import random
import sys
from decimal import Decimal
from pathlib import Path

sys.dont_write_bytecode = True
sys.path.insert(0, str(Path(__file__).resolve().parent.parent / "test"))

from support.page import read_page
from support.sheets import Listing, Order, Row, run, write_sheets

JOBS, KERF, PRICE = 1000, 3, Decimal(22)


def tight_pattern(rng, lengths, bar):
    """Returns how many pieces of each length, in the fullest of a few random ways to fill the bar."""

    def fill():
        counts, room = [0] * len(lengths), bar + KERF
        while fitting := [at for at, length in enumerate(lengths) if length + KERF <= room]:
            at = rng.choice(fitting)
            counts[at] += 1
            room -= lengths[at] + KERF
        return room, counts

    return min(fill() for _ in range(4))[1]


def known_job(rng, kinds, is_buying):
    """Returns (length, quantity) for each order, the rack's length and bars, and the length and bars bought."""
    while True:
        lengths = rng.sample(range(300, 2500, 10), kinds)
        in_rack, on_sale = rng.sample(range(4000, 6500, 100), 2)
        from_rack = [(tight_pattern(rng, lengths, in_rack), rng.randint(20, 150)) for _ in range(kinds)]
        bought = [(tight_pattern(rng, lengths, on_sale), rng.randint(10, 50)) for _ in range(2 if is_buying else 0)]
        quantities = [sum(counts[at] * bars for counts, bars in from_rack + bought) for at in range(kinds)]
        if all(100 <= quantity <= 999 for quantity in quantities):
            held, to_buy = (sum(bars for _, bars in part) for part in (from_rack, bought))
            return list(zip(lengths, quantities)), in_rack, held, on_sale, to_buy


def costs(jobs, *options):
    orders = [Order(f"m{at}", *order, "") for at, job in enumerate(jobs) for order in job[0]]
    rack = [Row(f"m{at}", "bar", *job[1:3]) for at, job in enumerate(jobs)]
    write_sheets(orders, rack, [Listing(f"m{at}", job[3], PRICE) for at, job in enumerate(jobs)])
    headings = read_page(run(KERF, 300, *options).stdout)[0]
    return [headings[f"m{at}"].cost for at in range(len(jobs))]


def summary(misses):
    """Takes each job's miss, as a fraction."""
    missed = [miss for miss in misses if miss > 0]
    if not missed:
        return "none"
    return f"{len(missed) / len(misses):.1%}, by {sum(missed) / len(missed):.1%} on average and {max(missed):.1%} at most"


rng = random.Random(1)
print("| Lengths | Jobs left short, and by how much of their length | Jobs that paid more than the known plan |")
for kinds in range(2, 6):
    fitting, buying = ([known_job(rng, kinds, is_buying) for _ in range(JOBS)] for is_buying in (False, True))
    short = [cost.short / sum(length * count for length, count in job[0]) for job, cost in zip(fitting, costs(fitting))]
    extra = [cost.to_pay / (job[4] * PRICE) - 1 for job, cost in zip(buying, costs(buying, "--buy", "prices.csv"))]
    print(f"| {kinds} | {summary(short)} | {summary(extra)} |")
