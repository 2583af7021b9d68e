#!/usr/bin/env python3
"""Names a script through descriptors, /proc and links to those.

Some of these names lead somewhere else for each process. Either the script is turned away before its
rehearsal, or both runs are of the script that was named.
"""
import itertools
import os
import subprocess

from helpers import write_script

os.makedirs("data")
os.makedirs("bin/deep")
for path, word in [("job", "named"), ("data/job", "other")]:
    write_script(path, f"#!/bin/sh\necho {word}\n")
os.symlink("/proc/self/cwd", "here")
os.symlink("bin/deep", "down")

held = os.open("job", os.O_RDONLY)
PLAIN = ["job", "down/../../job", f"/proc/{os.getpid()}/cwd/job", f"/proc/{os.getpid()}/fd/{held}"]
OWN = ["/dev/fd/0", "/dev/fd/3", "/proc/self/fd/3", "/proc/thread-self/fd/3", "/proc/self/cwd/job", "here/job"]
STDIN = ["/dev/stdin", "/dev//./stdin", "/dev/pts/../stdin"]

for case, (name, links) in enumerate(itertools.product(PLAIN + OWN + STDIN, range(3))):
    script = name
    for depth in range(links):
        os.symlink(script, f"link-{case}-{depth}")
        script = f"link-{case}-{depth}"

    line = '"$PROGRAM" data "$0" < job 3< job'
    run = subprocess.run(["sh", "-c", line, script], capture_output=True, text=True)
    has_run = run.returncode == 0 and run.stdout.count("named\n") == 2
    is_turned_away = run.returncode == 2 and run.stdout == "" and run.stderr != ""
    assert has_run or is_turned_away, (name, links, run)
    if name in PLAIN or (name in OWN and links == 0):
        assert has_run, (name, links, run)
