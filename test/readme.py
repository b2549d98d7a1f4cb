#!/usr/bin/env python3
"""Runs each example in README.md, which has to print just what's shown under its commands."""
import os
import re
import shutil
import subprocess
from pathlib import Path

PROJECT = Path(__file__).resolve().parent.parent

shutil.copytree(PROJECT / "examples", "examples")
os.mkdir("tmp")
os.symlink(os.environ["PROGRAM"], "tmp/main")

readme = (PROJECT / "README.md").read_text(encoding="utf-8")
examples = re.findall(r"(?:^    .*\n)+", readme, re.MULTILINE)
assert examples, "README.md has no examples"
for example in examples:
    lines = [line[4:] for line in example.splitlines()]
    commands = "\n".join(line[2:] for line in lines if line.startswith("$ "))
    shown = [line for line in lines if not line.startswith("$ ")]
    ran = subprocess.run(["sh", "-c", f"exec 2>&1\n{commands}"], stdout=subprocess.PIPE, text=True)
    assert (ran.returncode, ran.stdout.splitlines()) == (0, shown), f"{example}gave {ran}"
