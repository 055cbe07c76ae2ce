#!/usr/bin/env python3
"""Runs README.md's examples in order with the built program, $PROGRAM, in an empty folder. Each
has to print just what the README shows after it."""
import os
import re
import subprocess
from pathlib import Path

readme = (Path(__file__).resolve().parent.parent / "README.md").read_text(encoding="utf-8")
examples = re.findall(r"```sh\n([^`]*)```\n```text\n([^`]*)```", readme)
assert 0 < len(examples) == readme.count("```sh")

os.symlink(os.environ["PROGRAM"], "fade")
os.environ["PATH"] = os.getcwd() + os.pathsep + os.environ["PATH"]
for commands, shown in examples:
    printed = subprocess.check_output(["sh", "-ec", commands], stderr=subprocess.STDOUT).decode()
    assert printed == shown, f"{commands}printed:\n{printed}"
