#!/usr/bin/env python3
"""Makes the old module really fail, in a copy of the built program. A fake's answers can't show that."""

import os
import shutil
import subprocess
from pathlib import Path

built = Path(os.environ["PROGRAM"])
program = shutil.copy(built, "./main")
shutil.copytree(f"{built}.foreign", "main.foreign", symlinks=True)
[module] = Path("main.foreign").glob("*/project/cutlist.py")
shutil.rmtree(module.parent / "__pycache__", ignore_errors=True)
source = module.read_text()

Path("orders.csv").write_text("material,length,quantity\nash,400,2\nelm,400,2\noak,400,2\n")
Path("rack.csv").write_text("material,kind,length,count\nash,bar,900,1\nelm,bar,900,2\noak,bar,900,3\n")

KILLED = "os.kill(os.getpid(), 9)"
OUT_OF_MEMORY = "raise MemoryError"
FAULTS = [
    KILLED,
    OUT_OF_MEMORY,
    "os._exit(0)",
    "raise SystemExit(0)",
    "raise KeyboardInterrupt",
    "raise ValueError('oops')",
    "return None",
    "return [(-1, 0, [(0, 1)])]",
    "print('SAW LIST'); return {}",
]


def run_with_fault(function, fault, materials, files=("orders.csv", "rack.csv")):
    """The old module's function runs the line `fault` if its first order is for one of the materials."""
    module.write_text(f"""{source}
import os
sound = {function}
def {function}(orders, *rest):
    if orders[0].material in {materials!r}:
        {fault}
    return sound(orders, *rest)
""")
    return subprocess.run([program, *files], capture_output=True, encoding="utf-8")


def test_the_searchs_plan_is_printed_if_python_is_killed():
    ran = run_with_fault("longest_first", KILLED, ["elm"])
    assert ran.returncode == 0, ran
    assert "elm\n  Planned by the search: cost 900 from 1 bar (the old module: rejected)\n" in ran.stdout, ran


def test_the_exit_code_is_3_if_the_grouping_runs_out_of_memory():
    ran = run_with_fault("group_by_material", OUT_OF_MEMORY, ["ash"])
    assert (ran.returncode, ran.stdout) == (3, ""), ran


def test_the_warning_has_pythons_own_error():
    ran = run_with_fault("longest_first", "raise ValueError('oops')", ["elm"])
    assert ran.stderr.endswith("elm was rejected: it stopped with an error: ValueError: oops\n"), ran


def own_messages(ran):
    """The runtime also logs what became of Python, in its own words."""
    return [line for line in ran.stderr.splitlines() if line.startswith("cutbars: ")]


def test_a_fault_in_planning_changes_only_that_materials_heading_and_is_reported():
    sound = run_with_fault("longest_first", KILLED, [])
    assert (sound.returncode, sound.stderr) == (0, ""), sound
    for fault in FAULTS:
        for materials in [["ash"], ["oak"], ["ash", "elm", "oak"]]:
            page = sound.stdout
            for name in materials:
                tie = f"{name}\n  Planned by the old module: cost 900 from 1 bar (the search: cost 900 from 1 bar)"
                assert tie in page
                alone = f"{name}\n  Planned by the search: cost 900 from 1 bar (the old module: rejected)"
                page = page.replace(tie, alone)

            ran = run_with_fault("longest_first", fault, materials)
            assert (ran.returncode, ran.stdout) == (0, page), (fault, ran)
            warnings = [line.split(" was rejected: ")[0] for line in own_messages(ran)]
            assert warnings == [f"cutbars: the old module's plan for {name}" for name in materials], (fault, ran)


def test_a_fault_in_either_part_of_a_purchase_is_reported_and_the_searchs_is_printed():
    Path("scarce.csv").write_text("material,kind,length,count\nash,bar,900,1\nelm,bar,500,1\noak,bar,900,1\n")
    Path("prices.csv").write_text("material,length,price\nelm,450,2\n")
    files = ["orders.csv", "scarce.csv", "--buy", "prices.csv"]
    sound = run_with_fault("longest_first", KILLED, [], files)
    cost = "cost 950 from 2 bars, 2.00 to pay"
    tie = f"by the old module: {cost} (the search: {cost})"
    assert (sound.returncode, sound.stderr) == (0, "") and tie in sound.stdout, sound
    page = sound.stdout.replace(tie, f"by the search: {cost} (the old module: rejected)")
    for fault in FAULTS:
        for length in [500, 450]:
            ran = run_with_fault("longest_first", f"if rest[0][0].length == {length}: {fault}", ["elm"], files)
            assert (ran.returncode, ran.stdout) == (0, page), (fault, ran)
            [warning] = own_messages(ran)
            assert warning.startswith("cutbars: the old module's plan for elm was rejected: "), (fault, ran)


def test_a_fault_in_grouping_prints_nothing_and_is_reported():
    for fault in FAULTS:
        ran = run_with_fault("group_by_material", fault, ["ash"])
        assert (ran.returncode, ran.stdout) == (3, ""), (fault, ran)
        [message] = own_messages(ran)
        assert message.startswith("cutbars: the old module "), (fault, ran)


test_a_fault_in_planning_changes_only_that_materials_heading_and_is_reported()
test_a_fault_in_either_part_of_a_purchase_is_reported_and_the_searchs_is_printed()
test_a_fault_in_grouping_prints_nothing_and_is_reported()
test_the_warning_has_pythons_own_error()
test_the_searchs_plan_is_printed_if_python_is_killed()
test_the_exit_code_is_3_if_the_grouping_runs_out_of_memory()
