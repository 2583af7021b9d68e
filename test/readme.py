#!/usr/bin/env python3
"""Runs README.md's examples one after another, and compares what they print with what it shows."""
import os
import pathlib
import re
import subprocess

from helpers import PROGRAM

readme = (pathlib.Path(__file__).parent.parent / "README.md").read_text()
commands, outputs = (re.findall(rf"^```{kind}\n(.*?)^```$", readme, re.M | re.S) for kind in ["sh", "text"])
assert commands and len(commands) == len(outputs)

os.mkdir("bin")
os.symlink(PROGRAM, "bin/rehearse")
os.environ["PATH"] = f"{os.path.abspath('bin')}:{os.environ['PATH']}"
os.mkdir("empty")
for command, output in zip(commands, outputs):
    run = subprocess.run(["sh", "-c", command], cwd="empty", capture_output=True, text=True)
    assert (run.stdout, run.stderr) == (output, ""), (command, run)
