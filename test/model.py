#!/usr/bin/env python3
"""Runs random scripts on random folders, and compares each report with a plain model's.

The proofs begin from what was read from the disk, and end before the report is worded. This covers
both ends. The model is written from README.md and NOTES.md, and finds a script's changes in a copy
made by cp.
"""
import collections
import os
import random
import re
import stat
import subprocess

from helpers import rehearse, write_script

FOLDERS = ["d", "d/e", "dd"]
FILES = ["a", "b", ".h", "d/a", "d/b", "d/e/a", "dd/a"]
NEW = ["n", "d/n", "d/e/b", "dd/b"]
CLASSES = {"added": "additions", "edited": "edits", "renamed": "renames", "deleted": "deletions"}

# Each --scope, and the paths that it covers.
SCOPES = {
    ".": r".*",
    "d": r"d(/.*)?",
    "d/*": r"d/.*",
    "?": r"[^/.](/.*)?",
    "*/a": r"[^/]+/a(/.*)?",
    "**/b": r"(.*/)?b(/.*)?",
    "{a,dd}": r"(a|dd)(/.*)?",
}

# Each --scope that ends in a slash, and the names of the folders that it matches.
FOLDER_SCOPES = {"*/": r"[^/]+", "d/*/": r"d/[^/]+", "**/": r".+", "{a,n,dd}/": r"a|n|dd"}

Entry = collections.namedtuple("Entry", "state time")


def make_folder(rng):
    for path in FOLDERS:
        os.makedirs(f"data/{path}")
    for path in FILES:
        with open(f"data/{path}", "w") as file:
            file.write(rng.choice("xy"))
    os.symlink("a", "data/link")
    for path in FILES + FOLDERS + ["link"]:
        os.utime(f"data/{path}", (0, rng.choice([1, 1, 2])), follow_symlinks=False)


def random_command(rng):
    file, folder, new = rng.choice(FILES), rng.choice(FOLDERS), rng.choice(NEW)
    return rng.choice([
        f"echo {rng.choice('12')} > {rng.choice([file, new])}",
        f"cp -p {file} {new}",
        f"mv {rng.choice([file, file, 'link'])} {new}",
        f"mv {file} {rng.choice(FILES)}",
        f"mv {folder} {new}",
        f"rm -r {rng.choice([file, file, folder, 'link'])}",
        f"mkdir {new}",
        f"ln -sfT z {rng.choice([new, 'link'])}",
        f"chmod 750 {rng.choice([file, folder, '.'])}",
        f"rm -r {file}; mkdir {file}; touch {file}/c",
        f"rm -r {folder}; echo 1 > {folder}",
        f"ln -sT d {new}",
        f"touch {rng.choice([file, folder])}",
    ])


def paths_in(top):
    below = [f"{place}/{name}" for place, folders, files in os.walk(top) for name in folders + files]
    return ["."] + sorted((os.path.relpath(path, top) for path in below), key=lambda p: p.split("/"))


def read(top):
    entries = {}
    for path in paths_in(top):
        status, contents = os.lstat(f"{top}/{path}"), None
        if stat.S_ISLNK(status.st_mode):
            contents = os.readlink(f"{top}/{path}")
        elif stat.S_ISREG(status.st_mode):
            with open(f"{top}/{path}") as file:
                contents = file.read()
        entries[path] = Entry((status.st_mode, contents), status.st_mtime_ns)
    return entries


def change_times(top):
    return {path: os.lstat(f"{top}/{path}").st_ctime_ns for path in paths_in(top)}


def states(entries):
    return {path: entry.state for path, entry in entries.items()}


def left_by(body, copy):
    subprocess.run(["cp", "-a", "data", copy], check=True)
    subprocess.run(["sh", "-c", body], cwd=copy, check=True, capture_output=True)
    return read(copy)


def classify(before, after):
    """Maps each changed path to its class, and to its new state or its rename's other end."""
    changes = {path: ("deleted", None) for path in before if path not in after}
    for path, now in after.items():
        if path not in before:
            changes[path] = ("added", now.state)
        elif now.state != before[path].state or (now != before[path] and not stat.S_ISDIR(now.state[0])):
            changes[path] = ("edited", now.state)

    for name_of in [os.path.basename, lambda _: ""]:
        for new in after:
            for old in before:
                is_free = changes.get(old) == ("deleted", None) and changes.get(new, [""])[0] == "added"
                if is_free and before[old] == after[new] and name_of(old) == name_of(new):
                    changes[old], changes[new] = ("renamed", new), ("arrived", old)
    return changes


def covers(pattern, path, before, after):
    if pattern in SCOPES:
        return re.fullmatch(SCOPES[pattern], path)
    if path == ".":
        return False
    is_folder = all(stat.S_ISDIR(tree[path].state[0]) for tree in (before, after) if path in tree)
    folders = [path[:at] for at, char in enumerate(path) if char == "/"] + [path] * is_folder
    return any(re.fullmatch(FOLDER_SCOPES[pattern], folder) for folder in folders)


def listing(changes):
    return sorted(
        (path, kind, detail if kind == "renamed" else "")
        for path, (kind, detail) in changes.items()
        if kind != "arrived"
    )


def listed_in(text):
    return sorted(re.findall(r"^  (\S+): (\w+)(?: to (\S+)$)?", text, re.MULTILINE))


def try_case(rng):
    make_folder(rng)
    commands = [random_command(rng) for _ in range(rng.randint(1, 4))]
    only_real = [random_command(rng)] if rng.random() < 0.4 else []
    rehearsal, real = ("; ".join(part + ["true"]) for part in (commands, commands + only_real))
    write_script("job", f'#!/bin/sh\nif [ "$PWD" = "$ORIGINAL" ]; then {real}; else {rehearsal}; fi\n')

    before, times = read("data"), change_times("data")
    tried = left_by(rehearsal, "rehearsed")
    rehearsed = classify(before, tried)
    left = left_by(real, "real")
    done = classify(before, left)

    counts = collections.Counter(kind for kind, _ in rehearsed.values())
    limits = {kind: max(counts[kind] + rng.choice([-1, 0, 0, 0, 1]), 0) for kind in CLASSES}
    scope = ["."] if rng.random() < 0.5 else rng.sample([*SCOPES, *FOLDER_SCOPES], 2)
    over = [CLASSES[kind] for kind in CLASSES if counts[kind] > limits[kind]]
    outside = [path for path in rehearsed if not any(covers(s, path, before, tried) for s in scope)]
    surprises = [path for path in {*rehearsed, *done} if rehearsed.get(path) != done.get(path)]

    options = [f"--scope={pattern}" for pattern in scope]
    options += [f"--max-{CLASSES[kind]}={limit}" for kind, limit in limits.items()]
    run = rehearse("data", "job", *options, env={**os.environ, "ORIGINAL": os.path.realpath("data")})

    case = (os.getcwd(), rehearsal, real, options, run.stdout, run.stderr)
    first_half, _, second_half = run.stdout.partition("== Real run")
    flagged = re.findall(r"^! (.*)", run.stdout, re.MULTILINE)
    assert listed_in(first_half) == listing(rehearsed), case
    if over or outside:
        assert run.returncode == 1, case
        reasons = [re.sub(r".*--max-(\w+) is \d+| is outside the scope", r"\1", line) for line in flagged]
        assert sorted(reasons) == sorted(over + outside), case
        assert read("data") == before and change_times("data") == times, case
    else:
        assert run.returncode == (3 if surprises else 0), case
        assert sorted(line.split(":")[0] for line in flagged) == sorted(surprises), case
        assert listed_in(second_half) == (listing(done) if surprises else []), case
        assert states(read("data")) == states(left), case
    return [run.returncode, *counts]


start, seen = os.getcwd(), collections.Counter()
for seed in range(400):
    os.mkdir(f"{start}/case{seed}")
    os.chdir(f"{start}/case{seed}")
    seen.update(try_case(random.Random(seed)))

assert all(seen[each] >= 20 for each in [0, 1, 3, *CLASSES]), seen
