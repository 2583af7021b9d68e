#!/usr/bin/env python3
"""Reaches a script through random chains of links, and compares each run with a direct one.

Both runs must see the name that was given, and find their way to the file and the folder that a
direct run does. The rehearsal must find those on its stage.
"""
import os
import random
import re
import subprocess

from helpers import rehearse, write_script

PLACES = ["data", "data/tools", "data2", "bin", "opt/deep/down/bin"]
NAMES = ["list", "purge", "two words", "-x", os.fsdecode(b"caf\xe9")]
SCRIPT = """#!/bin/sh
echo "name ${0##*/}"
echo "beside $(cd "${0%/*}" && pwd -P)"
echo "file $(readlink -f "$0")"
"""


def is_inside(path):
    return path.startswith("data/")


def try_case(rng):
    for place in PLACES:
        os.makedirs(place)
    os.mkdir("private")

    # A link in the folder has to be relative and stay inside, so the chain's end is inside.
    chain = rng.sample([f"{place}/{name}" for place in PLACES for name in NAMES], rng.randint(1, 4))
    chain.sort(key=is_inside)
    for link, target in zip(chain, chain[1:]):
        relative = os.path.relpath(target, os.path.dirname(link))
        os.symlink(relative if is_inside(link) else rng.choice([relative, os.path.abspath(target)]), link)
    write_script(chain[-1], SCRIPT)

    place, name = os.path.split(chain[0])
    os.symlink(place, "shortcut")
    given, cwd = rng.choice([
        (chain[0], "."),
        (os.path.abspath(chain[0]), "."),
        (f"shortcut/{name}", "."),
        (f"bin/../{place}//./{name}", "."),
        (name, place),
    ])
    direct = subprocess.run([os.path.abspath(chain[0])], capture_output=True, check=True).stdout
    variables = {**os.environ, "TMPDIR": os.path.abspath("private")}
    run = rehearse("--", os.path.abspath("data"), given, cwd=cwd, env=variables, text=False)

    case = (chain, given, run)
    rehearsal, _, real = run.stdout.partition(b"== Real run")
    unstaged, count = re.subn(re.escape(os.getcwdb()) + rb"/private/[^/]+", b"", rehearsal)
    assert run.returncode == 0 and direct in real and direct in unstaged and count == 2, case
    assert not os.listdir("private"), case


start = os.getcwd()
for seed in range(200):
    os.mkdir(f"{start}/case{seed}")
    os.chdir(f"{start}/case{seed}")
    try_case(random.Random(seed))
