#!/usr/bin/env python3
"""Holds batches of two lengths, with up to 2,000 pieces and few bars to spare, to an exact answer."""

import random
import sys
from decimal import Decimal

sys.dont_write_bytecode = True

from support.cases import require_seen, seen
from support.checks import audit
from support.sheets import PLENTY, Order, Quote, Row


def fills(bar, long, short, kerf):
    """Returns the most short pieces that one bar gives beside 0, 1, 2 ... long ones."""
    room = bar + kerf
    return [int((room - count * (long + kerf)) // (short + kerf)) for count in range(int(room // (long + kerf)) + 1)]


def most_short(fill, bars, longs):
    """Returns the most short pieces that like bars give beside so many long ones, or None if those don't fit.

    With two lengths, whole bars give all the whole pieces that fractions of bars could (McCormick, Smallwood
    and Spieksma, 2001). So the answer is the best mix of two patterns, rounded down.
    """
    mixes = [count * bars for at, count in enumerate(fill) if at * bars == longs]
    for few in range(len(fill)):
        for many in range(few + 1, len(fill)):
            if few * bars < longs < many * bars:
                mixes.append((fill[few] * (many * bars - longs) + fill[many] * (longs - few * bars)) // (many - few))
    return max(mixes, default=None)


def fewest_to_buy(longs, shorts, rack_fill, held, sale_fill):
    """Tries every way to share the long pieces between the rack and the bars that are bought."""
    from_rack = [most_short(rack_fill, held, count) for count in range(longs + 1)]

    def is_enough(bought):
        pairs = ((first, most_short(sale_fill, bought, longs - count)) for count, first in enumerate(from_rack))
        return any(first is not None and rest is not None and first + rest >= shorts for first, rest in pairs)

    low, high = 0, longs + shorts
    if not is_enough(high):
        return None
    while low < high:
        middle = (low + high) // 2
        low, high = (low, middle) if is_enough(middle) else (middle + 1, high)
    return low


def in_rows(rng, total):
    """Splits a number into one to three, of which some may be 0."""
    ends = sorted(rng.randint(0, total) for _ in range(rng.randint(0, 2)))
    return [end - start for start, end in zip([0, *ends], [*ends, total])]


def drawn_batch(rng, name, kerf):
    """Returns a material's orders, rack and price list, and the least to pay for all of it."""
    step = rng.choice([Decimal("0.25"), Decimal(50)])
    while True:
        short, long = sorted(step * size for size in rng.sample(range(int(300 / step), int(3200 / step)), 2))
        in_rack, on_sale = (Decimal(rng.randint(25, 60) * 100) for _ in range(2))
        pieces = rng.choice([rng.randint(2, 200), rng.randint(200, 2000), 2000])
        longs = rng.randint(1, pieces - 1)
        rack_fill, sale_fill = fills(in_rack, long, short, kerf), fills(on_sale, long, short, kerf)
        all_from_rack = fewest_to_buy(longs, pieces - longs, [0], 0, rack_fill) or longs
        held = rng.choice([0, all_from_rack, all_from_rack - 1, rng.randint(0, all_from_rack)])
        bought = fewest_to_buy(longs, pieces - longs, rack_fill, held, sale_fill)
        if bought is not None:
            break

    seen["bars are bought" if bought else "the rack is enough"] += 1
    rows = [(length, count) for length, total in [(long, longs), (short, pieces - longs)] for count in in_rows(rng, total)]
    orders = [Order(name, *row, f"part {at}") for at, row in enumerate(rng.sample(rows, len(rows)))]
    rack = [Row(name, rng.choice(["bar", "bar", "offcut"]), in_rack, count) for count in in_rows(rng, held)]
    quote = Quote(name, on_sale, Decimal(rng.randint(500, 5000)) / 100, rng.choice([bought, bought + 1, PLENTY]))
    return orders, rack, quote, bought * quote.price


rng = random.Random(1)
for kerf in [0, 3, Decimal("3.25")]:
    batches = {f"steel {at}": drawn_batch(rng, f"steel {at}", kerf) for at in range(100)}
    orders, rack = ([row for batch in batches.values() for row in batch[part]] for part in (0, 1))
    lacking = {name for name, (*_, least) in batches.items() if least}
    outcomes = audit(orders, rack, kerf, rng.choice([1, 300, 1000]), [batch[2] for batch in batches.values()], lacking)
    for name, batch in batches.items():
        cost = outcomes[name][0].cost
        assert (cost.short, cost.to_pay) == (0, batch[3]), (batch, cost)

require_seen("bars are bought", "the rack is enough")
