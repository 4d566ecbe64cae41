"""Works out what README.md's rules give, with none of the program's code but the old module."""

import sys
from bisect import bisect_left
from collections import Counter, defaultdict
from decimal import Decimal
from pathlib import Path

from .cases import seen
from .page import Cost
from .sheets import PLENTY, Quote, Row

sys.path.insert(0, str(Path(__file__).resolve().parents[2] / "legacy"))

import cutlist


def tally(rack):
    held = Counter()
    for row in rack:
        held[row.material, row.kind, row.length] += row.count
    return held


def worth(kind, length):
    return length / 2 if kind == "offcut" else length


def piece_of(order):
    return order.material, order.length, order.label


def quotes_on_sale(price_list, lacking):
    """Returns {material: its rows that may be bought from}, in the order of TO BUY."""
    quotes = [Quote(*row[:3], PLENTY) if getattr(row, "available", "") == "" else row for row in price_list]
    on_sale, plentiful = defaultdict(list), set()
    for quote in sorted(quotes, key=lambda it: (-it.length, it.price, -it.available)):
        if quote.material in lacking and quote[:2] not in plentiful:
            seen["a row is sold out"] += quote.available == 0
            on_sale[quote.material].append(quote)
            if quote.available == PLENTY:
                plentiful.add(quote[:2])
    return on_sale


def old_plan(orders, rack, quotes, kerf, keep):
    """Returns the old module's cost, and its saw list as (is_bought, kind, length, bars, pieces) for each pattern.

    `quotes` has the rows that may be bought from.
    """
    on_sale = [Row("", "bar", quote.length, quote.available) for quote in quotes]
    to_pay, spent, saw_list = 0, 0, []
    for is_bought, rows in [(False, rack), (True, on_sale)]:
        made = Counter()
        for stock, bars, cuts in cutlist.longest_first(orders, rows, kerf):
            row = rows[stock]
            made.update({at: bars * count for at, count in cuts})
            remainder = row.length - sum((orders[at].length + kerf) * count for at, count in cuts)
            to_pay += bars * quotes[stock].price if is_bought else 0
            spent += bars * (worth(row.kind, row.length) - (remainder / 2 if remainder >= keep else 0))
            pieces = Counter({piece_of(orders[at]): count for at, count in cuts})
            saw_list.append((is_bought, row.kind, row.length, bars, pieces))
        orders = [order._replace(quantity=order.quantity - made[at]) for at, order in enumerate(orders)]
    short = sum(order.length * order.quantity for order in orders)
    return Cost(short, to_pay, spent, sum(bars for *_, bars, _ in saw_list)), saw_list


def is_needless(bar, bars_left_with, lengths, kerf, keep):
    """Whether the bar's pieces, longest first, each on the shortest other remainder that holds it, give a cheaper plan.

    `bars_left_with` counts the material's bars by their remainders, which `lengths` has in order.
    """
    change = Counter({bar.remainder: -1})
    for (_, length, _), count in sorted(bar.pieces.items(), reverse=True):
        while count:
            def holds(left):
                return left >= length and bars_left_with[left] + change[left] > 0

            untouched = next(filter(holds, (lengths[at] for at in range(bisect_left(lengths, length), len(lengths)))), None)
            shortest = min(filter(holds, [*change, untouched or 0]), default=None)
            if shortest is None:
                return False

            # A remainder that takes a piece is then the shortest, so it takes more until it's full.
            each = min(count, int((shortest + kerf) // (length + kerf)))
            takers = min(count // each, bars_left_with[shortest] + change[shortest])
            change[shortest] -= takers
            change[max(shortest - each * (length + kerf), 0)] += takers
            count -= takers * each

    # At the same cost, the plan with a bar fewer is the cheaper.
    no_longer_saved = -sum(left * bars for left, bars in change.items() if left >= keep)
    return bar.is_bought or worth("offcut", Decimal(no_longer_saved)) <= worth(bar.kind, bar.length)
