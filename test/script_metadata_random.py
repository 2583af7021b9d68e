#!/usr/bin/env python3
"""Gives scripts random dates, modes, owners, access lists and links, in the folder and outside it.

What a script finds out about its own file has to be, in both runs, what it finds when run directly.
"""
import os
import random
import shutil
import struct
import subprocess

from helpers import rehearse, write_script

LOOK = """#!/bin/sh
stat -c '%F %a %u:%g %y' "$0"
stat -L -c '%F %a %u:%g %y' "$0"
ls -lL "$0" | cut -d' ' -f1
"""


def give_details(rng, path):
    if os.geteuid() == 0:
        os.chown(path, rng.choice([0, 7]), rng.choice([0, 8]), follow_symlinks=False)
    if not os.path.islink(path):
        if rng.random() < 0.3:
            rules = [(1, 7, -1), (2, rng.randrange(8), 9), (4, 5, -1), (16, 7, -1), (32, 5, -1)]
            packed = struct.pack("<I", 2) + b"".join(struct.pack("<HHi", *rule) for rule in rules)
            os.setxattr(path, "system.posix_acl_access", packed)
        os.chmod(path, rng.randrange(0o10000) | 0o500)
    os.utime(path, ns=(0, rng.randrange(-10**18, 4 * 10**18)), follow_symlinks=False)


rng = random.Random(1)
for _ in range(100):
    for folder in ["data", "bin"]:
        shutil.rmtree(folder, ignore_errors=True)
        os.mkdir(folder)
    file, link = rng.choice([("bin/job", None), ("data/job", None), ("bin/job", "bin/link"),
                             ("data/job", "bin/link"), ("data/job", "data/link")])
    write_script(file, LOOK)
    give_details(rng, file)
    if link:
        os.symlink(os.path.relpath(file, os.path.dirname(link)), link)
        give_details(rng, link)

    script = link or file
    seen = subprocess.run([script], capture_output=True, text=True, check=True).stdout
    run = rehearse("data", script)
    assert run.returncode == 0 and run.stdout.count(seen) == 2, (file, link, seen, run)
