#!/usr/bin/env python3
"""Spells absolute paths in random ways, and lets the shell and the kernel say where each leads.

A script or an argument must be refused before any run if its path leads into the folder, and must
be rehearsed if it leads to a neighbor, however alike the two look. Some paths begin with the home
folder, which may be above the folder, the folder itself or inside it.
"""
import collections
import os
import random
import subprocess

from helpers import rehearse, write_script

HERE = os.path.realpath(".")
FOLDERS = ["disk/books", "disk/old books", "disk/bücher (2)"]
NEIGHBORS = ["disk/books2", "disk/books-old", "disk/old", "disk/other/books"]

# Each prints the file at the path.
COMMANDS = ["cat %s", "grep -f%s marks", "grep -xf%s marks", "grep --file=%s marks",
            "cat <%s", "cat ${UNSET-%s}", "cat ${UNSET:-%s}", "file=%s; cat \"$file\""]

routes = {}
for number, place in enumerate(FOLDERS + NEIGHBORS):
    os.makedirs(f"{place}/logs")
    with open(f"{place}/logs/mark", "w") as mark:
        mark.write(f"{place}\n")
    with open(f"{place}/marks", "w") as marks:
        marks.write("\n".join(FOLDERS + NEIGHBORS))
    os.symlink(place, f"link{number}")
    os.symlink(f"{HERE}/{place}/logs", f"logs of {number}")
    os.symlink(f"{place}/logs/mark", f"mark{number}")
    routes[place] = [f"{place}/logs/mark", f"link{number}/logs/mark", f"logs of {number}/mark",
                     f"mark{number}", f"{place.replace('disk', 'srv', 1)}/logs/mark"]
os.symlink("disk", "srv")
os.symlink(".", "o'brien")

HOME_SPELLINGS = ["~", "$HOME", "${HOME}", '"$HOME"', '"${HOME}"']


def spell(rng, path):
    def quote(name):
        escaped = "".join(char if char.isalnum() or char in "-_." else f"\\{char}" for char in name)
        return rng.choice([escaped, escaped, f"'{name}'", f'"{name}"'])

    return "".join(rng.choice(["/"] * 8 + ["//", "/./"]) + quote(name) for name in path.split("/")[1:])


def spell_from_home(rng, route):
    """Returns a value for HOME, which is some of the way along the route, and a path from there."""
    names = route.split("/")
    cut = rng.randrange(len(names))
    home = "/".join([rng.choice([HERE, f"{HERE}/o'brien"]), *names[:cut]]) + rng.choice(["", "", "/"])
    return home, rng.choice(HOME_SPELLINGS) + spell(rng, "/".join(["", *names[cut:]]))


rng = random.Random(1)
counts = collections.Counter()
for is_from_home in [False] * 400 + [True] * 400:
    folder = rng.choice(FOLDERS)
    place = rng.choice([folder, rng.choice(NEIGHBORS)])
    route = rng.choice(routes[place])
    home, path = spell_from_home(rng, route) if is_from_home else (HERE, spell(rng, f"{HERE}/{route}"))
    os.environ["HOME"] = home
    line = rng.choice(COMMANDS) % path
    reached = subprocess.run(["sh", "-c", line], cwd=folder, capture_output=True, text=True)
    if f"{place}\n" != reached.stdout:
        continue  # The shell split it at a space, or left a tilde as it was.

    write_script("job", f"#!/bin/sh\n{line}\n")
    given = rng.choice([folder, f"{HERE}/{folder}/.", f"link{FOLDERS.index(folder)}"])
    script = rng.choice([["job"], ["/bin/sh", "--", "-c", line]])
    run = rehearse("--rehearse-only", given, *script)

    if place == folder:
        assert run.returncode == 1 and run.stdout.startswith("REFUSED"), (home, line, run)
        assert "relative path" in run.stdout, (home, line, run)
    else:
        assert run.returncode == 0 and reached.stdout in run.stdout, (home, line, run)
    counts[is_from_home, place == folder] += 1

assert len(counts) == 4 and min(counts.values()) > 150, counts
