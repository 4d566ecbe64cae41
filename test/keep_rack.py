#!/usr/bin/env python3
"""Runs README.md's shell lines for keeping the rack, on one file from job to job, as a workshop would."""

import re
import subprocess
from pathlib import Path

readme = (Path(__file__).resolve().parent.parent / "README.md").read_text(encoding="utf-8")
[recipe] = [block for block in re.findall(r"(?:^    .*\n)+", readme, re.MULTILINE) if "awk" in block]
recipe = re.sub(r"(?:demo|tmp)/(\w+\.csv)", r"\1", recipe).replace("tmp/main", '"$PROGRAM"')

ORDERS, RACK = "material,length,quantity\n", "material,kind,length,count\n"
orders_file, rack_file = Path("orders.csv"), Path("rack.csv")


def follow_recipe():
    return subprocess.run(["sh", "-c", recipe], capture_output=True, encoding="utf-8")


def test_the_rack_that_was_kept_serves_the_next_job():
    rack_file.write_text(RACK + "oak,bar,1000,5\n")
    orders_file.write_text(ORDERS + "oak,900,2\n")
    for left in [3, 1]:
        follow_recipe()
        assert rack_file.read_text() == RACK + f"oak,bar,1000,{left}\n", rack_file.read_text()


def test_a_typo_in_the_orders_leaves_the_rack_alone():
    rack_file.write_text(RACK + "oak,bar,1000,5\n")
    orders_file.write_text(ORDERS + "oak,9OO,2\n")
    follow_recipe()
    assert rack_file.read_text() == RACK + "oak,bar,1000,5\n", rack_file.read_text()


test_the_rack_that_was_kept_serves_the_next_job()
test_a_typo_in_the_orders_leaves_the_rack_alone()
