"""Reads the page as a person at the saw would."""

import csv
import re
from collections import Counter, namedtuple
from decimal import Decimal

from .sheets import Row

Piece = namedtuple("Piece", "material length label")

# `bars` bars that are cut alike. `pieces` counts the Pieces from each, and `fate` is what becomes of its remainder.
Bar = namedtuple("Bar", "material is_bought kind length bars pieces blade fate remainder")
Cost = namedtuple("Cost", "short to_pay spent bars")  # These compare as README.md says that plans do.
Heading = namedtuple("Heading", "planner cost rival rival_cost")

# `headings` is by material, `to_buy` has that section's lines, and `short` counts Pieces.
Page = namedtuple("Page", "headings bars to_buy short updated_rack")

OLD, SEARCH = "the old module", "the search"
COST = r"cost (\S+) from (\d+) (bars?)(?:, (\d+\.\d\d) to pay)?(?:, (\S+) short)?"


def read_cost(spent, bars, noun, to_pay, short):
    assert (noun == "bar") == (bars == "1") and to_pay != "0.00" and short != "0"
    return Cost(Decimal(short or 0), Decimal(to_pay or 0), Decimal(spent), int(bars))


def read_page(page):
    # A material may be named like one of these titles, but then "Planned by" comes next.
    page, sheet = page.rsplit("\nUPDATED RACK\n", 1)
    saw_list, *rest = re.split(r"\nSHORT\n(?!  Planned by )", page)
    [shortages] = rest or [""]
    saw_list, *rest = re.split(r"\nTO BUY\n(?!  Planned by )", saw_list)
    [to_buy] = rest or [""]

    headings, bars = {}, []
    for line in saw_list.splitlines()[1:]:
        if found := re.fullmatch(rf"  Planned by (.+?): {COST} \((.+?): {COST}\)", line):
            assert material not in headings, line
            parts = found.groups()
            headings[material] = Heading(parts[0], read_cost(*parts[1:6]), parts[6], read_cost(*parts[7:]))
        elif found := re.fullmatch(r"  (Take|Buy) (\d+) (bar|offcut)(s?) of (\S+), and cut( each)? into:", line):
            count, pieces = int(found[2]), Counter()
            source = found[1] == "Buy", found[3], Decimal(found[5])
            assert bool(found[4]) == bool(found[6]) == (count > 1), line
        elif found := re.fullmatch(r"    ([1-9]\d*) x (\S+)(?:  (.+))?", line):
            pieces[Piece(material, Decimal(found[2]), found[3] or "")] += int(found[1])
        elif found := re.fullmatch(r"    blade (\S+), (save|scrap|nothing) (\S+)", line):
            remainder = 0 if found[2] == "nothing" else Decimal(found[3])
            bars.append(Bar(material, *source, count, pieces, Decimal(found[1]), found[2], remainder))
        elif line:
            assert not line.startswith(" "), line
            material = line

    short = Counter()
    for line in shortages.splitlines():
        found = re.fullmatch(r"  (.+): ([1-9]\d*) x (\S+)(?:  (.+))?", line)
        short[Piece(found[1], Decimal(found[3]), found[4] or "")] += int(found[2])

    rows = list(csv.reader(sheet.splitlines()))[1:]
    updated = [Row(name, kind, Decimal(length), int(count)) for name, kind, length, count in rows]
    return Page(headings, bars, to_buy.splitlines(), short, updated)
