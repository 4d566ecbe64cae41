#!/usr/bin/env python3
"""Holds batches of two lengths, with up to 2,000 pieces and few bars to spare, to an exact answer."""

import random
import sys
from collections import namedtuple
from decimal import Decimal

sys.dont_write_bytecode = True

from support.cases import require_seen, seen
from support.checks import audit
from support.sheets import PLENTY, Job, Listing, Order, PriceList, Row

Batch = namedtuple("Batch", "orders rack listing least_to_pay")


def fills(bar, longer, shorter, kerf):
    """Returns the most shorter pieces that one bar gives beside 0, 1, 2 ... longer ones."""
    room = bar + kerf
    most_longer = int(room // (longer + kerf))
    return [int((room - count * (longer + kerf)) // (shorter + kerf)) for count in range(most_longer + 1)]


def most_shorter(fill, bars, longer_pieces):
    """Returns the most shorter pieces that like bars give beside so many longer ones, or None if those don't fit.

    With two lengths, whole bars give all the whole pieces that fractions of bars could (McCormick, Smallwood
    and Spieksma, 2001). So the answer is the best mix of two patterns, rounded down.
    """
    mixes = [count * bars for at, count in enumerate(fill) if at * bars == longer_pieces]
    for few in range(len(fill)):
        for many in range(few + 1, len(fill)):
            if few * bars < longer_pieces < many * bars:
                weighted = fill[few] * (many * bars - longer_pieces) + fill[many] * (longer_pieces - few * bars)
                mixes.append(weighted // (many - few))
    return max(mixes, default=None)


def fewest_to_buy(longer_pieces, shorter_pieces, rack_fill, held, sale_fill):
    """Tries every way to share the longer pieces between the rack and the bars that are bought."""
    from_rack = [most_shorter(rack_fill, held, count) for count in range(longer_pieces + 1)]

    def is_enough(bought):
        from_sale = (most_shorter(sale_fill, bought, longer_pieces - count) for count in range(longer_pieces + 1))
        return any(None not in pair and sum(pair) >= shorter_pieces for pair in zip(from_rack, from_sale))

    low, high = 0, longer_pieces + shorter_pieces
    if not is_enough(high):
        return None
    while low < high:
        middle = (low + high) // 2
        low, high = (low, middle) if is_enough(middle) else (middle + 1, high)
    return low


def in_rows(rng, total):
    """Splits a number into one to three, of which some may be 0."""
    ends = sorted(rng.randint(0, total) for _ in range(rng.randint(0, 2)))
    return [end - start for start, end in zip([0, *ends], [*ends, total])]


def drawn_batch(rng, name, kerf):
    step = rng.choice([Decimal("0.25"), Decimal(50)])
    while True:
        shorter, longer = sorted(step * size for size in rng.sample(range(int(300 / step), int(3200 / step)), 2))
        in_rack, on_sale = (Decimal(rng.randint(25, 60) * 100) for _ in range(2))
        pieces = rng.choice([rng.randint(2, 200), rng.randint(200, 2000), 2000])
        longer_pieces = rng.randint(1, pieces - 1)
        rack_fill, sale_fill = fills(in_rack, longer, shorter, kerf), fills(on_sale, longer, shorter, kerf)
        all_from_rack = fewest_to_buy(longer_pieces, pieces - longer_pieces, [0], 0, rack_fill) or longer_pieces
        held = rng.choice([0, all_from_rack, all_from_rack - 1, rng.randint(0, all_from_rack)])
        bought = fewest_to_buy(longer_pieces, pieces - longer_pieces, rack_fill, held, sale_fill)
        if bought is not None:
            break

    seen["bars are bought" if bought else "the rack is enough"] += 1
    totals = [(longer, longer_pieces), (shorter, pieces - longer_pieces)]
    rows = [(length, count) for length, total in totals for count in in_rows(rng, total)]
    orders = [Order(name, *row, f"part {at}") for at, row in enumerate(rng.sample(rows, len(rows)))]
    rack = [Row(name, rng.choice(["bar", "bar", "offcut"]), in_rack, count) for count in in_rows(rng, held)]
    listing = Listing(name, on_sale, Decimal(rng.randint(500, 5000)) / 100, rng.choice([bought, bought + 1, PLENTY]))
    return Batch(orders, rack, listing, bought * listing.price)


rng = random.Random(1)
for kerf in [0, 3, Decimal("3.25")]:
    batches = {f"steel {at}": drawn_batch(rng, f"steel {at}", kerf) for at in range(100)}
    orders = [order for batch in batches.values() for order in batch.orders]
    rack = [row for batch in batches.values() for row in batch.rack]
    price_list = PriceList([batch.listing for batch in batches.values()], has_available_column=True)
    lacking = {name for name, batch in batches.items() if batch.least_to_pay}
    outcomes = audit(Job(orders, rack, kerf, rng.choice([1, 300, 1000]), price_list), lacking)
    for name, batch in batches.items():
        cost = outcomes[name].heading.cost
        assert (cost.short, cost.to_pay) == (0, batch.least_to_pay), (batch, cost)

require_seen("bars are bought", "the rack is enough")
