#!/usr/bin/env python3
"""Measures MEASUREMENTS.md's figures for batches of two to five lengths, each ordered in hundreds.

Run it in an empty folder, with the built program's path in PROGRAM. Each job is built from a plan that's known
to work, so a shortage is a miss, and so is a bar that's bought beyond that plan's. A better plan may exist.
"""

import random
import sys
from collections import namedtuple
from decimal import Decimal
from pathlib import Path

sys.dont_write_bytecode = True
sys.path.insert(0, str(Path(__file__).resolve().parent.parent / "test"))

from support.page import read_page
from support.sheets import Job, Listing, Order, PriceList, Row, run, write_sheets

JOBS, KERF, PRICE = 1000, 3, Decimal(22)

# Each order is a length and a quantity. The known plan cuts all the bars that are `held`, and `to_buy` more.
KnownJob = namedtuple("KnownJob", "orders rack_length held sale_length to_buy")


def tight_pattern(rng, lengths, bar):
    """Returns how many pieces of each length, in the fullest of a few random ways to fill the bar."""

    def fill():
        counts, room = [0] * len(lengths), bar + KERF
        while fitting := [at for at, length in enumerate(lengths) if length + KERF <= room]:
            at = rng.choice(fitting)
            counts[at] += 1
            room -= lengths[at] + KERF
        return room, counts

    return min(fill() for _ in range(4))[1]


def known_job(rng, kinds, is_buying):
    while True:
        lengths = rng.sample(range(300, 2500, 10), kinds)
        in_rack, on_sale = rng.sample(range(4000, 6500, 100), 2)
        from_rack = [(tight_pattern(rng, lengths, in_rack), rng.randint(20, 150)) for _ in range(kinds)]
        bought = [(tight_pattern(rng, lengths, on_sale), rng.randint(10, 50)) for _ in range(2 if is_buying else 0)]
        quantities = [sum(counts[at] * bars for counts, bars in from_rack + bought) for at in range(kinds)]
        if all(100 <= quantity <= 999 for quantity in quantities):
            held, to_buy = (sum(bars for _, bars in part) for part in (from_rack, bought))
            return KnownJob(list(zip(lengths, quantities)), in_rack, held, on_sale, to_buy)


def costs(jobs, is_buying):
    """Plans them all in one run, each as a material of its own."""
    by_name = {f"m{at}": job for at, job in enumerate(jobs)}
    orders = [Order(name, *order, "") for name, job in by_name.items() for order in job.orders]
    rack = [Row(name, "bar", job.rack_length, job.held) for name, job in by_name.items()]
    price_list = PriceList([Listing(name, job.sale_length, PRICE) for name, job in by_name.items()], False)
    whole = Job(orders, rack, KERF, 300, price_list if is_buying else None)
    write_sheets(whole)
    headings = read_page(run(whole).stdout).headings
    return [headings[name].cost for name in by_name]


def summary(misses):
    """Takes each job's miss, as a fraction."""
    missed = [miss for miss in misses if miss > 0]
    if not missed:
        return "none"
    return f"{len(missed) / len(misses):.1%}, by {sum(missed) / len(missed):.1%} on average and {max(missed):.1%} at most"


rng = random.Random(1)
print("| Lengths | Jobs left short, and by how much of their length | Jobs that paid more than the known plan |")
for kinds in range(2, 6):
    fitting, buying = ([known_job(rng, kinds, is_buying) for _ in range(JOBS)] for is_buying in (False, True))
    ordered = [sum(length * count for length, count in job.orders) for job in fitting]
    short = [cost.short / length for length, cost in zip(ordered, costs(fitting, is_buying=False))]
    extra = [cost.to_pay / (job.to_buy * PRICE) - 1 for job, cost in zip(buying, costs(buying, is_buying=True))]
    print(f"| {kinds} | {summary(short)} | {summary(extra)} |")
