"""The rows of a job's three files, and how to write them and run the built program on them."""

import csv
import os
import random
import subprocess
from collections import namedtuple

PLENTY = 10**9

Order = namedtuple("Order", "material length quantity label")
PriceList = namedtuple("PriceList", "listings has_available_column")
Job = namedtuple("Job", "orders rack kerf keep price_list", defaults=[None])

mess = random.Random(2)


class Row(namedtuple("Row", "material kind length count")):
    is_offcut = property(lambda self: self.kind == "offcut")


class Listing(namedtuple("Listing", "material length price available", defaults=[None])):
    """`available` is None if the price list doesn't say."""

    bars_on_sale = property(lambda self: PLENTY if self.available is None else self.available)


def write_sheet(name, columns, rows):
    """Writes the file as people do: columns in any order, one that isn't ours, and stray spaces."""
    columns = mess.sample([*columns, "note"], len(columns) + 1)
    with open(name, "w", newline="", encoding="utf-8") as file:
        sheet = csv.writer(file, lineterminator=mess.choice(["\n", "\r\n"]))
        sheet.writerow(columns)
        for row in rows:
            cells = {column: "" if cell is None else cell for column, cell in row._asdict().items()} | {"note": 7}
            sheet.writerow(mess.choice(["{}", " {} "]).format(cells[column]) for column in columns)


def write_sheets(job):
    listings, has_available_column = job.price_list or PriceList([], False)
    write_sheet("orders.csv", Order._fields, job.orders)
    write_sheet("rack.csv", Row._fields, job.rack)
    write_sheet("prices.csv", Listing._fields if has_available_column else ["material", "length", "price"], listings)


def run(job, stdout=subprocess.PIPE):
    """Runs the program on the files that `write_sheets` wrote for the job."""
    command = [os.environ["PROGRAM"], "orders.csv", "rack.csv", "--kerf", str(job.kerf), "--keep", str(job.keep)]
    if job.price_list is not None:
        command += ["--buy", "prices.csv"]
    return subprocess.run(command, stdout=stdout, stderr=subprocess.PIPE, encoding="utf-8")
