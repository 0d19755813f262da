#!/usr/bin/env python3
"""Runs each of README.md's examples, which has to print just what's shown below it."""
import os
import re
import subprocess
import textwrap
from pathlib import Path

project = Path(__file__).resolve().parent.parent
examples = re.findall(r"^    \$ out/junctions (.*)\n((?:    .*\n|\n)+)", (project / "README.md").read_text(), re.M)
assert examples
for arguments, shown in examples:
    run = subprocess.run([os.environ["PROGRAM"], *arguments.split()], cwd=project, capture_output=True, text=True)
    assert run.stdout + run.stderr == textwrap.dedent(shown).strip() + "\n", run
