#!/usr/bin/env python3
"""Runs every command that README.md shows, in order, and checks that it prints what's shown."""
import os
import re
import shutil
import subprocess
from pathlib import Path

PROJECT = Path(__file__).resolve().parent.parent

# The commands find the example and the built program, $PROGRAM, just as at the top of the project.
os.mkdir("example")
for file in (PROJECT / "example").iterdir():
    shutil.copyfile(file, f"example/{file.name}")
os.mkdir("tmp")
os.symlink(os.environ["PROGRAM"], "tmp/main")

readme = (PROJECT / "README.md").read_text(encoding="utf-8")
examples = re.findall(r"^\$ (.*)\n((?:(?!\$ |```).*\n)*)", readme, re.M)
assert examples[0] == ("stet build", "") and len(examples) > 1, examples
for command, shown in examples[1:]:
    run = subprocess.run(command, shell=True, capture_output=True, encoding="utf-8")
    assert run.stderr + run.stdout == shown, run
    assert run.returncode == (1 if "Unfilled:" in shown else 0), run
print(f"Ran {len(examples) - 1} commands.")
