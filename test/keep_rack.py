#!/usr/bin/env python3
"""Runs README.md's shell lines for keeping the rack, on one file from job to job, as a workshop would."""

import os
import random
import re
import subprocess
from collections import Counter
from pathlib import Path

readme = (Path(__file__).resolve().parent.parent / "README.md").read_text(encoding="utf-8")
[recipe] = [block for block in re.findall(r"(?:^    .*\n)+", readme, re.MULTILINE) if "awk" in block]
recipe = recipe.replace("tmp/main", '"$PROGRAM"')

PROGRAM = os.environ["PROGRAM"]
ORDERS, RACK = "material,length,quantity\n", "material,kind,length,count\n"
orders_file, rack_file = Path("orders.csv"), Path("rack.csv")


def run(*command, program=PROGRAM):
    settings = {**os.environ, "PROGRAM": program, "REAL": PROGRAM}
    return subprocess.run(command, env=settings, capture_output=True, encoding="utf-8")


def follow_recipe(program=PROGRAM):
    return run("sh", "-c", recipe, program=program)


def test_the_rack_that_was_kept_serves_the_next_job():
    rack_file.write_text(RACK + "oak,bar,1000,5\n")
    orders_file.write_text(ORDERS + "oak,900,2\n")
    for left in [3, 1]:
        follow_recipe()
        assert rack_file.read_text() == RACK + f"oak,bar,1000,{left}\n", rack_file.read_text()


def test_a_typo_in_the_orders_leaves_the_rack_alone():
    rack_file.write_text(RACK + "oak,bar,1000,5\n")
    orders_file.write_text(ORDERS + "oak,9OO,2\n")
    follow_recipe()
    assert rack_file.read_text() == RACK + "oak,bar,1000,5\n", rack_file.read_text()


# Each stands in for the program, runs it, and ends badly once a part of the page is out.
MISHAPS = {
    "output lost": '"$REAL" "$@" | sed \'$d\'; exit 3',
    "killed": '"$REAL" "$@" | sed \'$d\'; kill -9 $$',
}


def test_after_any_job_the_rack_is_the_updated_one_or_else_untouched():
    rng, seen = random.Random(1), Counter()
    names = ["oak", "UPDATED RACK", '"2"" x 4"", 100% \\n"']
    rack_file.write_text(RACK + "".join(f"{name},bar,6000,30\n" for name in names))
    options = " ".join(re.findall(r"--\w+ [\d.]+", recipe)).split()
    for _ in range(40):
        case = rng.choice(["all cut", "some short", "typo", "no orders file", *MISHAPS])
        rows = [f"{rng.choice(names)},{rng.randint(100, 3000)},{rng.randint(1, 2)}\n" for _ in range(2)]
        rows.append({"some short": "oak,7000,1\n", "typo": "oak,,1\n"}.get(case, ""))
        orders_file.write_text(ORDERS + "".join(rows))
        if case == "no orders file":
            orders_file.unlink()

        program, before = PROGRAM, rack_file.read_text()
        if case in MISHAPS:
            Path("mishap").write_text(f"#!/bin/sh\n{MISHAPS[case]}\n")
            Path("mishap").chmod(0o755)
            program = "./mishap"

        alone = run(program, orders_file, rack_file, *options)
        ran = follow_recipe(program)
        if case in ("all cut", "some short"):
            assert alone.returncode == (case == "some short"), (case, alone)
            assert rack_file.read_text() == alone.stdout.rsplit("\nUPDATED RACK\n", 1)[1], case
            assert Path("page.txt").read_text() == alone.stdout, case
        else:
            assert rack_file.read_text() == before, case
        assert (ran.returncode == 0) == (case in ("all cut", "some short")), (case, ran)
        seen[case] += 1
    assert len(seen) == 6, seen


test_after_any_job_the_rack_is_the_updated_one_or_else_untouched()
test_the_rack_that_was_kept_serves_the_next_job()
test_a_typo_in_the_orders_leaves_the_rack_alone()
