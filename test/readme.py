#!/usr/bin/env python3
"""Runs each sh block of README.md, and expects it to print the text block that follows, if any."""
import os
import pathlib
import re
import subprocess

from common import PROGRAM

readme = (pathlib.Path(__file__).parent.parent / "README.md").read_text()
steps = re.findall(r"```sh\n(.*?)```\n(?:```text\n(.*?)```)?", readme, re.DOTALL)
assert steps, "README.md has no example"

os.symlink(PROGRAM, "tally")
os.environ["PATH"] = f"{os.getcwd()}:{os.environ['PATH']}"
for commands, shown in steps:
    printed = subprocess.check_output(["sh", "-ec", commands], stderr=subprocess.STDOUT, text=True)
    assert printed == shown, f"{commands}printed:\n{printed}"
