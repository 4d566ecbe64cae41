"""The rows of a job's three files, and how to write them and run the built program on them."""

import csv
import os
import random
import subprocess
from collections import namedtuple

Order = namedtuple("Order", "material length quantity label")
Listing = namedtuple("Listing", "material length price")
Quote = namedtuple("Quote", "material length price available")  # `available` may be "".

PLENTY = 10**9

mess = random.Random(2)


class Row(namedtuple("Row", "material kind length count")):
    is_offcut = property(lambda self: self.kind == "offcut")


def write_sheets(orders, rack, price_list):
    """Writes the files as people do: columns in any order, one that isn't ours, and stray spaces."""
    listed = type(price_list[0]) if price_list else Listing
    for name, kind, rows in [("orders.csv", Order, orders), ("rack.csv", Row, rack), ("prices.csv", listed, price_list)]:
        columns = mess.sample([*kind._fields, "note"], len(kind._fields) + 1)
        with open(name, "w", newline="", encoding="utf-8") as file:
            sheet = csv.writer(file, lineterminator=mess.choice(["\n", "\r\n"]))
            sheet.writerow(columns)
            for row in rows:
                sheet.writerow(mess.choice(["{}", " {} "]).format(getattr(row, it, 7)) for it in columns)


def run(kerf, keep, *options, stdout=subprocess.PIPE):
    command = [os.environ["PROGRAM"], "orders.csv", "rack.csv", "--kerf", str(kerf), "--keep", str(keep)]
    return subprocess.run([*command, *options], stdout=stdout, stderr=subprocess.PIPE, encoding="utf-8")
