#!/usr/bin/env python3
"""Holds the page to audit.py's rules on random jobs that have a price list."""

import random
import sys
from decimal import Decimal

sys.dont_write_bytecode = True

from audit import Listing, Quote, audit, crowded_job, extreme_job, random_job, seen


def audit_with_prices(orders, rack, kerf, keep, price_list):
    """Audits the job without the list and then with it, and compares the two pages."""
    before = audit(orders, rack, kerf, keep)
    lacking = {material for material, (_, _, short, _) in before.items() if short}
    after = audit(orders, rack, kerf, keep, price_list, lacking)
    for material, (_, _, short, _) in before.items():
        assert after[material][2] <= short
        if material not in lacking & {row.material for row in price_list if getattr(row, "available", "") != 0}:
            assert after[material] == before[material]
            seen["a material is left alone"] += 1


def drawn_prices(rng, orders, rows, is_extreme=False):
    """Lengths are often repeated, and may be too short for some pieces."""
    names = sorted({order.material for order in orders} | {"zinc"})

    def amount():
        return Decimal(rng.choice([1, 10**8, int(10 ** rng.uniform(0, 8))])) / 100

    def listing():
        if is_extreme:
            return Listing(rng.choice(names), amount(), amount())
        length = rng.randint(1, 12) * 500
        return Listing(rng.choice(names), Decimal(length), Decimal(length * rng.randint(30, 50) // 100) / 100)

    return [listing() for _ in range(rows)]


def main():
    rng = random.Random(1)
    for _ in range(25):
        for job in [random_job(rng, 3, rng.randint(0, 20), rng.randint(0, 12), 6, 2), crowded_job(rng)]:
            audit_with_prices(*job, drawn_prices(rng, job[0], rng.randint(0, 10)))
        orders, rack, kerf, keep = extreme_job(rng)
        orders = [order._replace(material=order.material.replace("SHORT", "TO BUY")) for order in orders]
        audit_with_prices(orders, rack, kerf, keep, drawn_prices(rng, orders, 8, is_extreme=True))

    for job in [random_job(rng, 2, 200, 50, 10**9, 10**8), random_job(rng, 1, 5000, 1000, 10, 1000)]:
        audit_with_prices(*job, drawn_prices(rng, job[0], 20))

    cases = [
        "the search wins when buying",
        "a tie when buying",
        "a bar is bought while the rack has another",
        "the supplier runs out",
        "a material is left alone",
    ]
    for case in cases:
        assert seen[case], f"no job had this case: {case}"


if __name__ == "__main__":
    main()
