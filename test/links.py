#!/usr/bin/env python3
"""Compares the program's verdict on random tangles of links with where the kernel follows them."""
import os
import random
import re

from helpers import rehearse, write_script

FOLDERS = ["", "d/", "d/e/"]
NAMES = ["..", "..", ".", "d", "e", "p", "q"]


def opens_outside(link, top):
    """Returns None if the kernel can't follow the link."""
    try:
        descriptor = os.open(link, os.O_PATH)
    except OSError:
        return None
    place = os.readlink(f"/proc/self/fd/{descriptor}")
    os.close(descriptor)
    return os.path.commonpath([place, top]) != top


write_script("job", "#!/bin/sh\n")

rng = random.Random(1)
verdicts = {True: 0, False: 0}
for case in range(300):
    top = os.path.realpath(f"case{case}")
    os.makedirs(f"{top}/d/e")
    links = {
        folder + name: "/".join(rng.choices(NAMES, k=rng.randint(1, 3)))
        for folder in FOLDERS
        for name in "pq"
    }
    for link, target in links.items():
        os.symlink(target, f"{top}/{link}")

    run = rehearse(top, "job")
    refused = set(re.findall(r"^! (\S+) is a link", run.stdout, re.MULTILINE))
    assert run.returncode == (1 if refused else 0), (links, run)
    for link in links:
        is_outside = opens_outside(f"{top}/{link}", top)
        if is_outside is not None:
            assert (link in refused) == is_outside, (link, links, run.stdout)
            verdicts[is_outside] += 1

assert min(verdicts.values()) > 100, verdicts
