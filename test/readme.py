#!/usr/bin/env python3
"""Runs README.md's examples, and looks for the files and the pages that it shows."""

import os
import re
import subprocess
import textwrap
from pathlib import Path

project = Path(__file__).resolve().parent.parent
readme = (project / "README.md").read_text(encoding="utf-8")
blocks = [textwrap.dedent(block) for block in re.findall(r"^    .*\n(?:\n*    .*\n)*", readme, re.MULTILINE)]

for file in (project / "demo").iterdir():
    assert file.read_text() in blocks, file

examples = 0
for block, shown in zip(blocks, blocks[1:]):
    if command := re.search(r"^tmp/main (demo/.*)", block, re.MULTILINE):
        args = [os.environ["PROGRAM"], *command[1].split()]
        ran = subprocess.run(args, cwd=project, capture_output=True, encoding="utf-8")
        assert shown in ran.stdout and ran.stderr == "", ran
        assert ran.returncode == (1 if "SHORT" in shown else 0), ran
        examples += 1
assert examples == 3
