"""Works out what README.md's rules give, with none of the program's code but the old module."""

import sys
from bisect import bisect_left
from collections import Counter, defaultdict, namedtuple
from decimal import Decimal
from pathlib import Path

from .cases import seen
from .page import Cost, Piece
from .sheets import PLENTY, Row

sys.path.insert(0, str(Path(__file__).resolve().parents[2] / "legacy"))

import cutlist

Sawing = namedtuple("Sawing", "is_bought kind length bars pieces")
OldPlan = namedtuple("OldPlan", "cost saw_list")


def tally(rack):
    """Counts the bars of each material, kind and length."""
    held = Counter()
    for row in rack:
        held[row.material, row.kind, row.length] += row.count
    return held


def worth(kind, length):
    return length / 2 if kind == "offcut" else length


def piece_of(order):
    return Piece(order.material, order.length, order.label)


def listings_on_sale(job, lacking):
    """Returns {material: its listings that may be bought from}, in the order of TO BUY."""
    listings = job.price_list.listings if job.price_list else []
    on_sale, plentiful = defaultdict(list), set()
    for listing in sorted(listings, key=lambda it: (-it.length, it.price, -it.bars_on_sale)):
        if listing.material in lacking and (listing.material, listing.length) not in plentiful:
            seen["a row is sold out"] += listing.bars_on_sale == 0
            on_sale[listing.material].append(listing)
            if listing.bars_on_sale == PLENTY:
                plentiful.add((listing.material, listing.length))
    return on_sale


def old_plan(orders, rack, on_sale, kerf, keep):
    """Takes one material's rows, and those of its listings that may be bought from."""
    sale_rows = [Row("", "bar", listing.length, listing.bars_on_sale) for listing in on_sale]
    to_pay, spent, saw_list = 0, 0, []
    for is_bought, rows in [(False, rack), (True, sale_rows)]:
        made = Counter()
        for number, bars, cuts in cutlist.longest_first(orders, rows, kerf):
            row = rows[number]
            made.update({at: bars * count for at, count in cuts})
            remainder = row.length - sum((orders[at].length + kerf) * count for at, count in cuts)
            to_pay += bars * on_sale[number].price if is_bought else 0
            spent += bars * (worth(row.kind, row.length) - (remainder / 2 if remainder >= keep else 0))
            pieces = Counter({piece_of(orders[at]): count for at, count in cuts})
            saw_list.append(Sawing(is_bought, row.kind, row.length, bars, pieces))
        orders = [order._replace(quantity=order.quantity - made[at]) for at, order in enumerate(orders)]
    short = sum(order.length * order.quantity for order in orders)
    return OldPlan(Cost(short, to_pay, spent, sum(sawing.bars for sawing in saw_list)), saw_list)


def is_needless(bar, bars_left_with, lengths, kerf, keep):
    """Whether the bar's pieces, longest first, each on the shortest other remainder that holds it, give a cheaper plan.

    `bars_left_with` counts the material's bars by their remainders, which `lengths` has in order.
    """
    change = Counter({bar.remainder: -1})
    for (_, length, _), count in sorted(bar.pieces.items(), reverse=True):
        while count:
            def holds(left):
                return left >= length and bars_left_with[left] + change[left] > 0

            untouched = next(filter(holds, (lengths[at] for at in range(bisect_left(lengths, length), len(lengths)))), None)
            shortest = min(filter(holds, [*change, untouched or 0]), default=None)
            if shortest is None:
                return False

            # A remainder that takes a piece is then the shortest, so it takes more until it's full.
            each = min(count, int((shortest + kerf) // (length + kerf)))
            takers = min(count // each, bars_left_with[shortest] + change[shortest])
            change[shortest] -= takers
            change[max(shortest - each * (length + kerf), 0)] += takers
            count -= takers * each

    # At the same cost, the plan with a bar fewer is the cheaper.
    no_longer_saved = -sum(left * bars for left, bars in change.items() if left >= keep)
    return bar.is_bought or worth("offcut", Decimal(no_longer_saved)) <= worth(bar.kind, bar.length)
