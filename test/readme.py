#!/usr/bin/env python3
"""Runs the first example in README.md as it's shown, and compares the output that's shown."""
import os
import re
import subprocess
from pathlib import Path

from program import PROGRAM

readme = (Path(__file__).parent.parent / "README.md").read_text()
first, output, reconnection = re.findall(r"```\w+\n(.*?)```", readme, re.DOTALL)

# The program that's under test stands in for the one that the example builds.
os.mkdir("tmp")
os.symlink(PROGRAM, "tmp/liveq")
first = first.removeprefix("stet build -o tmp/liveq\n")

for commands, expected in [(first, output), (reconnection, output.splitlines(keepends=True)[-1])]:
    assert subprocess.check_output(["sh", "-ec", commands], text=True, timeout=60) == expected
