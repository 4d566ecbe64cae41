"""The workshop's old cut planner, which cuts the longest piece first.

An order is anything with a material, a length and a quantity. A row of the rack is anything with a
material, a length, a count and is_offcut. Lengths may be in any unit, as ints or Decimals.
"""

from bisect import bisect_left, bisect_right
from collections import namedtuple

# `bars` bars from row `stock` of the rack are all cut alike. Each cut is (order's index, count).
Pattern = namedtuple("Pattern", "stock bars cuts")


def group_by_material(orders, rack):
    """Returns {material: (its orders, its rows of the rack)}, with materials as they first appear."""
    groups = {}
    for order in orders:
        groups.setdefault(order.material, ([], []))[0].append(order)
    for row in rack:
        groups.setdefault(row.material, ([], []))[1].append(row)
    return groups


def longest_first(orders, rack, kerf):
    """Returns the patterns for one material. A piece that's in none of them is short.

    The longest piece that's left goes on the shortest offcut that takes it, or else on the shortest
    full bar. That bar is then filled with the longest pieces that still fit.
    """
    wanted = [order.quantity for order in orders]
    held = [row.count for row in rack]
    waiting = _by_length(orders, [i for i in reversed(range(len(orders))) if wanted[i]])
    offcuts = _by_length(rack, [i for i, row in enumerate(rack) if held[i] and row.is_offcut])
    full_bars = _by_length(rack, [i for i, row in enumerate(rack) if held[i] and not row.is_offcut])

    patterns = []
    while waiting:
        longest = orders[waiting[-1]].length
        stock = _shortest_that_takes(longest, rack, offcuts)
        if stock is None:
            stock = _shortest_that_takes(longest, rack, full_bars)
        if stock is None:
            waiting.pop()
            continue

        cuts = _fill(rack[stock].length, kerf, orders, waiting, wanted)
        bars = min(held[stock], *(wanted[order] // count for order, count in cuts))
        patterns.append(Pattern(stock, bars, cuts))

        held[stock] -= bars
        if not held[stock]:
            (offcuts if rack[stock].is_offcut else full_bars).remove(stock)
        for order, count in cuts:
            wanted[order] -= bars * count
            if not wanted[order]:
                waiting.remove(order)
    return patterns


def _by_length(rows, indexes):
    return sorted(indexes, key=lambda i: rows[i].length)


def _shortest_that_takes(length, rack, shelf):
    at = bisect_left(shelf, length, key=lambda i: rack[i].length)
    return shelf[at] if at < len(shelf) else None


def _fill(room, kerf, orders, waiting, wanted):
    cuts = []
    end = len(waiting)
    while end := bisect_right(waiting, room, hi=end, key=lambda i: orders[i].length):
        end -= 1
        order = waiting[end]
        step = orders[order].length + kerf

        # A piece may end at the very end of the bar, where it needs no room for the blade.
        count = min(wanted[order], int((room + kerf) // step))
        cuts.append((order, count))
        room -= count * step
    return cuts
