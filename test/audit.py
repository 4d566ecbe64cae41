#!/usr/bin/env python3
"""Runs the built program on random jobs, and holds the page that it prints to the rules in NOTES.md.

It reads only what a person at the saw would, so it covers the wording of the page, which no claim does.
"""

import csv
import os
import random
import re
import subprocess
import sys
from bisect import bisect_left
from collections import Counter, defaultdict, namedtuple
from decimal import Decimal
from pathlib import Path

sys.dont_write_bytecode = True
sys.path.insert(0, str(Path(__file__).resolve().parent.parent / "legacy"))

import cutlist

Order = namedtuple("Order", "material length quantity label")
Listing = namedtuple("Listing", "material length price")
Quote = namedtuple("Quote", "material length price available")  # `available` may be "".
Bar = namedtuple("Bar", "material is_bought kind length bars pieces blade fate remainder")
Cost = namedtuple("Cost", "short to_pay spent bars")  # These compare as README.md says that plans do.
Heading = namedtuple("Heading", "planner cost rival rival_cost")

OLD, SEARCH = "the old module", "the search"
COST = r"cost (\S+) from (\d+) (bars?)(?:, (\d+\.\d\d) to pay)?(?:, (\S+) short)?"
PLENTY = 10**9

# Counts the cases that a check needs in order to mean anything, so that the jobs can't drift away from them.
seen = Counter()
mess = random.Random(2)


class Row(namedtuple("Row", "material kind length count")):
    is_offcut = property(lambda self: self.kind == "offcut")


def write_sheets(orders, rack, price_list):
    """Writes the files as people do: columns in any order, one that isn't ours, and stray spaces."""
    listed = type(price_list[0]) if price_list else Listing
    for name, kind, rows in [("orders.csv", Order, orders), ("rack.csv", Row, rack), ("prices.csv", listed, price_list)]:
        columns = mess.sample([*kind._fields, "note"], len(kind._fields) + 1)
        with open(name, "w", newline="", encoding="utf-8") as file:
            sheet = csv.writer(file, lineterminator=mess.choice(["\n", "\r\n"]))
            sheet.writerow(columns)
            for row in rows:
                sheet.writerow(mess.choice(["{}", " {} "]).format(getattr(row, it, 7)) for it in columns)


def run(kerf, keep, *options, stdout=subprocess.PIPE):
    command = [os.environ["PROGRAM"], "orders.csv", "rack.csv", "--kerf", str(kerf), "--keep", str(keep)]
    return subprocess.run([*command, *options], stdout=stdout, stderr=subprocess.PIPE, encoding="utf-8")


def read_cost(spent, bars, noun, to_pay, short):
    assert (noun == "bar") == (bars == "1") and to_pay != "0.00" and short != "0"
    return Cost(Decimal(short or 0), Decimal(to_pay or 0), Decimal(spent), int(bars))


def read_page(page):
    """Returns each material's heading, the bars, TO BUY's lines, the short pieces and the updated rack.

    A piece is (material, length, label).
    """
    # A material may be named like one of these titles, but then "Planned by" comes next.
    page, sheet = page.rsplit("\nUPDATED RACK\n", 1)
    saw_list, *rest = re.split(r"\nSHORT\n(?!  Planned by )", page)
    [shortages] = rest or [""]
    saw_list, *rest = re.split(r"\nTO BUY\n(?!  Planned by )", saw_list)
    [to_buy] = rest or [""]

    headings, bars = {}, []
    for line in saw_list.splitlines()[1:]:
        if found := re.fullmatch(rf"  Planned by (.+?): {COST} \((.+?): {COST}\)", line):
            assert material not in headings, line
            parts = found.groups()
            headings[material] = Heading(parts[0], read_cost(*parts[1:6]), parts[6], read_cost(*parts[7:]))
        elif found := re.fullmatch(r"  (Take|Buy) (\d+) (bar|offcut)(s?) of (\S+), and cut( each)? into:", line):
            count, pieces = int(found[2]), Counter()
            source = found[1] == "Buy", found[3], Decimal(found[5])
            assert bool(found[4]) == bool(found[6]) == (count > 1), line
        elif found := re.fullmatch(r"    ([1-9]\d*) x (\S+)(?:  (.+))?", line):
            pieces[material, Decimal(found[2]), found[3] or ""] += int(found[1])
        elif found := re.fullmatch(r"    blade (\S+), (save|scrap|nothing) (\S+)", line):
            remainder = 0 if found[2] == "nothing" else Decimal(found[3])
            bars.append(Bar(material, *source, count, pieces, Decimal(found[1]), found[2], remainder))
        elif line:
            assert not line.startswith(" "), line
            material = line

    short = Counter()
    for line in shortages.splitlines():
        found = re.fullmatch(r"  (.+): ([1-9]\d*) x (\S+)(?:  (.+))?", line)
        short[found[1], Decimal(found[3]), found[4] or ""] += int(found[2])

    rows = list(csv.reader(sheet.splitlines()))[1:]
    updated = [Row(name, kind, Decimal(length), int(count)) for name, kind, length, count in rows]
    return headings, bars, to_buy.splitlines(), short, updated


def tally(rack):
    held = Counter()
    for row in rack:
        held[row.material, row.kind, row.length] += row.count
    return held


def worth(kind, length):
    return length / 2 if kind == "offcut" else length


def quotes_on_sale(price_list, lacking):
    """Returns {material: its rows that may be bought from}, in the order of TO BUY."""
    quotes = [Quote(*row[:3], PLENTY) if getattr(row, "available", "") == "" else row for row in price_list]
    on_sale, plentiful = defaultdict(list), set()
    for quote in sorted(quotes, key=lambda it: (-it.length, it.price, -it.available)):
        if quote.material in lacking and quote[:2] not in plentiful:
            seen["a row is sold out"] += quote.available == 0
            on_sale[quote.material].append(quote)
            if quote.available == PLENTY:
                plentiful.add(quote[:2])
    return on_sale


def old_plan(orders, rack, quotes, kerf, keep):
    """Returns the old module's cost, and its saw list as (is_bought, kind, length, bars, pieces) for each pattern.

    `quotes` has the rows that may be bought from.
    """
    on_sale = [Row("", "bar", quote.length, quote.available) for quote in quotes]
    to_pay, spent, saw_list = 0, 0, []
    for is_bought, rows in [(False, rack), (True, on_sale)]:
        made = Counter()
        for stock, bars, cuts in cutlist.longest_first(orders, rows, kerf):
            row = rows[stock]
            made.update({at: bars * count for at, count in cuts})
            remainder = row.length - sum((orders[at].length + kerf) * count for at, count in cuts)
            to_pay += bars * quotes[stock].price if is_bought else 0
            spent += bars * (worth(row.kind, row.length) - (remainder / 2 if remainder >= keep else 0))
            pieces = Counter({piece_of(orders[at]): count for at, count in cuts})
            saw_list.append((is_bought, row.kind, row.length, bars, pieces))
        orders = [order._replace(quantity=order.quantity - made[at]) for at, order in enumerate(orders)]
    short = sum(order.length * order.quantity for order in orders)
    return Cost(short, to_pay, spent, sum(bars for *_, bars, _ in saw_list)), saw_list


def piece_of(order):
    return order.material, order.length, order.label


def audit_choice(heading, bars, cost, old_cost, old_saw_list):
    """Takes one material's heading and bars, and the cost that the rest of the page shows."""
    assert cost <= old_cost
    if not bars:
        assert heading is None and not old_saw_list
        return

    assert heading.cost == cost, (heading, cost)
    when = " when buying" if cost.to_pay else ""
    if cost < old_cost:
        assert heading == (SEARCH, cost, OLD, old_cost), (heading, old_cost)
        seen["the search wins" + when] += 1
    else:
        assert (heading.planner, heading.rival) == (OLD, SEARCH) and heading.rival_cost >= cost, heading
        assert [(bar.is_bought, bar.kind, bar.length, bar.bars, bar.pieces) for bar in bars] == old_saw_list
        seen[("a tie" if heading.rival_cost == cost else "the old module wins") + when] += 1


def audit_turns(orders, made, short, headings):
    """Once an order is short, no later one of its material and length gets a piece."""
    first_short = {}
    for order in orders:
        alike = order.material, order.length
        if alike in first_short:
            earlier = first_short[alike]
            assert not made[piece_of(order)], (earlier, order)
            if order.quantity and made[piece_of(earlier)]:
                seen[f"an order waits its turn under {headings[order.material].planner}"] += 1
        elif short[piece_of(order)]:
            first_short[alike] = order


def audit_purchases(bars, to_buy, short, unused, on_sale, kerf):
    """Returns what there is to pay for each material. `unused` is a tally of the rack."""
    lines, to_pay, longest_unsold = [], Counter(), Counter()
    for material in dict.fromkeys([*(bar.material for bar in bars), *on_sale]):
        to_order = Counter()
        its_bars = [bar for bar in bars if bar.material == material]
        assert its_bars == sorted(its_bars, key=lambda bar: bar.is_bought)
        longest_unused = max((length for name, _, length in unused if name == material), default=0)
        for bar in its_bars:
            if bar.is_bought:
                assert bar.kind == "bar", bar
                assert sum((piece[1] + kerf) * n for piece, n in bar.pieces.items()) - kerf > longest_unused, bar
                to_order[bar.length] += bar.bars
                seen["a bar is bought while the rack has another"] += longest_unused > 0

        # The saw list gives only lengths, so each has to be made up from its rows, the cheapest first.
        for _, length, price, available in on_sale[material]:
            if count := min(to_order[length], available):
                lines.append(f"  {material}: {count} x {length.normalize():f} at {price:.2f} = {count * price:.2f}")
                to_pay[material] += count * price
                to_order[length] -= count
                seen["a length is bought from two rows"] += to_order[length] > 0
            if count < available:
                longest_unsold[material] = max(longest_unsold[material], length)
        assert not +to_order, (material, to_order)

    assert to_buy == (lines + [f"  total {to_pay.total():.2f}"] if lines else []), (to_buy, lines)
    for material, length, _ in short:
        assert length > longest_unsold[material], (material, length)
        for quote in on_sale[material]:
            if quote.length >= length and quote.available:
                seen["the supplier runs out" if quote.available == PLENTY else "a limit leaves a piece short"] += 1
    return to_pay


def is_needless(bar, bars_left_with, lengths, kerf, keep):
    """Whether the bar's pieces, longest first, each on the shortest other remainder that holds it, give a cheaper plan.

    `bars_left_with` counts the material's bars by their remainders, which `lengths` has in order.
    """
    change = Counter({bar.remainder: -1})
    for (_, length, _), count in sorted(bar.pieces.items(), reverse=True):
        while count:
            def holds(left):
                return left >= length and bars_left_with[left] + change[left] > 0

            untouched = next(filter(holds, (lengths[at] for at in range(bisect_left(lengths, length), len(lengths)))), None)
            shortest = min(filter(holds, [*change, untouched or 0]), default=None)
            if shortest is None:
                return False

            # A remainder that takes a piece is then the shortest, so it takes more until it's full.
            each = min(count, int((shortest + kerf) // (length + kerf)))
            takers = min(count // each, bars_left_with[shortest] + change[shortest])
            change[shortest] -= takers
            change[max(shortest - each * (length + kerf), 0)] += takers
            count -= takers * each

    # At the same cost, the plan with a bar fewer is the cheaper.
    no_longer_saved = -sum(left * bars for left, bars in change.items() if left >= keep)
    return bar.is_bought or worth("offcut", Decimal(no_longer_saved)) <= worth(bar.kind, bar.length)


def audit_need(bars, kerf, keep):
    """Takes one material's bars."""
    bars_left_with = Counter()
    for bar in bars:
        bars_left_with[bar.remainder] += bar.bars
    lengths = sorted(bars_left_with)
    for bar in bars:
        assert not is_needless(bar, bars_left_with, lengths, kerf, keep), bar


def audit(orders, rack, kerf, keep, price_list=None, lacking=()):
    """Returns each material's heading, bars, length short and updated rack. Only those in `lacking` may be bought."""
    write_sheets(orders, rack, price_list or [])
    options = [] if price_list is None else ["--buy", "prices.csv"]
    on_sale = quotes_on_sale(price_list or [], lacking)

    ran, again = run(kerf, keep, *options), run(kerf, keep, *options)
    assert (again.returncode, again.stdout, again.stderr) == (ran.returncode, ran.stdout, ran.stderr)
    assert ran.stderr == "", ran.stderr
    headings, bars, to_buy, short, updated = read_page(ran.stdout)
    assert ran.returncode == (1 if short else 0)

    made, taken, saved, ordered = Counter(), Counter(), Counter(), Counter()
    for bar in bars:
        left = bar.length
        for piece, count in bar.pieces.items():
            left -= count * (piece[1] + kerf)
            made[piece] += bar.bars * count
        assert left >= -kerf and bar.remainder == max(left, 0), bar
        assert sum(p[1] * n for p, n in bar.pieces.items()) + bar.blade + bar.remainder == bar.length, bar
        assert (bar.fate == "save") == (bar.remainder >= keep), bar
        if not bar.is_bought:
            taken[bar.material, bar.kind, bar.length] += bar.bars
        if bar.fate == "save":
            saved[bar.material, "offcut", bar.remainder] += bar.bars

    for order in orders:
        ordered[piece_of(order)] += order.quantity
    assert made + short == ordered
    audit_turns(orders, made, short, headings)
    assert taken <= tally(rack)
    to_pay = audit_purchases(bars, to_buy, short, tally(rack) - taken, on_sale, kerf)
    assert tally(updated) == tally(rack) - taken + saved
    assert all(row.count > 0 for row in updated)
    alike = {}
    for row in updated:
        assert all(row.count + count > 10**9 for count in alike.setdefault(row[:3], [])), row
        alike[row[:3]].append(row.count)

    longest_left = Counter()
    for material, length in [(r.material, r.length) for r in updated] + [(b.material, b.remainder) for b in bars]:
        longest_left[material] = max(longest_left[material], length)
    assert all(length > longest_left[material] for material, length, _ in short)

    outcomes = {}
    for material, (its_orders, its_rack) in cutlist.group_by_material(orders, rack).items():
        missing = sum(length * count for (name, length, _), count in short.items() if name == material)
        its_bars = [bar for bar in bars if bar.material == material]
        its_updated = [row for row in updated if row.material == material]
        bought = [bar for bar in its_bars if bar.is_bought]
        before = sum(worth(row.kind, row.length) * row.count for row in its_rack)
        before += sum(bar.bars * bar.length for bar in bought)
        after = sum(worth(row.kind, row.length) * row.count for row in its_updated)
        cost = Cost(missing, to_pay[material], before - after, sum(bar.bars for bar in its_bars))
        by_old = old_plan(its_orders, its_rack, on_sale[material], kerf, keep)
        audit_choice(headings.get(material), its_bars, cost, *by_old)
        audit_need(its_bars, kerf, keep)
        outcomes[material] = headings.get(material), its_bars, missing, its_updated
    return outcomes


def random_job(rng, materials, order_rows, offcut_rows, most_pieces, most_bars):
    names = [f"steel, {size} x {size}" for size in range(materials)]
    step = rng.choice([Decimal("0.01"), 1, 250])

    def length(longest):
        return Decimal(step * rng.randint(max(int(50 / step), 1), int(longest / step)))

    orders = [
        Order(rng.choice(names), length(4500), rng.randint(0, most_pieces), f"part {at}")
        for at in range(order_rows)
    ]
    rack = [Row(name, "bar", Decimal(size), rng.randint(0, most_bars)) for name in names for size in (4000, 6000)]
    rack += [Row(rng.choice(names), "offcut", length(3000), rng.randint(1, 2)) for _ in range(offcut_rows)]
    return orders, rack, rng.choice([0, 3, Decimal("3.25")]), rng.choice([1, 300, 1000])


def crowded_job(rng):
    """Many orders share a few lengths, and there isn't enough stock for them all."""
    names, lengths = ["oak", "Oak"], [Decimal(rng.randint(2, 18) * 50) for _ in range(3)]
    orders = [Order(rng.choice(names), rng.choice(lengths), rng.randint(0, 5), f"part {at}") for at in range(14)]
    rack = [
        Row(rng.choice(names), rng.choice(["bar", "offcut"]), Decimal(rng.randint(1, 4) * 500), rng.randint(0, 3))
        for _ in range(6)
    ]
    return orders, rack, rng.choice([0, 3, 50]), rng.choice([50, 300])


def extreme_job(rng):
    """Lengths and counts are at the limits or anywhere between, names are awkward, and one order has no label."""
    names = ['2" x 4", planed', "Fichte 40×40", "SHORT", "UPDATED RACK"]

    def length():
        return Decimal(rng.choice([1, 10**8, int(10 ** rng.uniform(0, 8)), int(10 ** rng.uniform(0, 8))])) / 100

    def count():
        return rng.choice([0, 1, 2, 10**9, int(10 ** rng.uniform(0, 9))])

    labels = ["", *(f'"Tür", no. {at}' for at in range(9))]
    orders = [Order(rng.choice(names), length(), count(), label) for label in labels]
    rack = [Row(rng.choice(names), rng.choice(["bar", "offcut"]), length(), count()) for _ in range(10)]
    return orders, rack, rng.choice([0, 3, length()]), length()


def main():
    rng = random.Random(1)
    for _ in range(60):
        audit(*random_job(rng, 3, rng.randint(0, 20), rng.randint(0, 12), 6, 8))

    # Large jobs: the largest counts, many materials, and many rows of one with plenty of stock or too little.
    audit(*random_job(rng, 2, 200, 50, 10**9, 10**9))
    audit(*random_job(rng, 100, 2000, 1000, 10, 100))
    audit(*random_job(rng, 1, 5000, 1000, 10, 10**6))
    audit(*random_job(rng, 1, 5000, 1000, 10, 1000))

    for _ in range(40):
        audit(*crowded_job(rng))
        audit(*extreme_job(rng))

    # A page that's lost mustn't pass for a finished job.
    if os.path.exists("/dev/full"):
        with open("/dev/full", "w") as full:
            lost = run(3, 300, stdout=full)
        assert lost.returncode == 3 and lost.stderr.startswith("cutbars: the saw list is incomplete: "), lost

    turns = [f"an order waits its turn under {planner}" for planner in (OLD, SEARCH)]
    for case in ["the search wins", "the old module wins", "a tie", *turns]:
        assert seen[case], f"no job had this case: {case}"


if __name__ == "__main__":
    main()
