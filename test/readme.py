#!/usr/bin/env python3
"""Runs the built program, $PROGRAM, on each whole basin in README.md, and compares what it prints
with the plan that README.md shows for it."""
import os
import pathlib
import re
import subprocess

readme = (pathlib.Path(__file__).parent.parent / "README.md").read_text(encoding="utf-8")
basins = [block for block in re.findall(r"```json\n(.*?)```", readme, re.S) if '"grid"' in block]
plans = re.findall(r"```text\n(.*?)```", readme, re.S)
assert len(basins) == len(plans) > 0

for basin, shown in zip(basins, plans):
    pathlib.Path("basin.json").write_text(basin, encoding="utf-8")
    command = [os.environ["PROGRAM"], "plan", "basin.json"]
    printed = subprocess.run(command, check=True, capture_output=True, encoding="utf-8").stdout
    assert printed == shown, printed
