#!/usr/bin/env python3
"""Checks that README.md's first example shows its figure, and prints just what it says."""
import os
import pathlib
import re
import subprocess
import textwrap

top = pathlib.Path(__file__).resolve().parent.parent
readme = (top / "README.md").read_text(encoding="utf-8")
blocks = re.findall(r"^    .*\n(?:\n?    .*\n)*", readme, re.MULTILINE)
figure, commands, printed = map(textwrap.dedent, blocks[:3])

_, file, *options = commands.splitlines()[-1].split()
assert (top / file).read_text(encoding="utf-8") == figure, f"README.md doesn't show {file}"

command = [os.environ["PROGRAM"], top / file, *options]
run = subprocess.run(command, capture_output=True, encoding="utf-8", check=True)
assert run.stdout + run.stderr == printed, f"it printed:\n{run.stdout}{run.stderr}"
