#!/usr/bin/env python3
"""Undoes random runs after random later work, and compares the result with a plain model's.

The model is written from the rules for --backup and --undo, and reads the disk by itself.
"""
import collections
import os
import random
import shutil
import stat
import subprocess
import sys

from helpers import rehearse

FOLDERS = ["d", "d/e", "d-d"]
FILES = ["a", "b", "d/a", "d/b", "d/e/a", "d-d/a"]
NEW = ["n", "d/n", "d/e/b", "n/x", "a/x", "d/e/b/x"]


def make_folder(rng):
    for path in FOLDERS + ["../outside/e"]:
        os.makedirs(f"data/{path}")
    for path in FILES + ["../outside/a", "../outside/e/a"]:
        with open(f"data/{path}", "w") as file:
            file.write(rng.choice("xy"))
    os.symlink("a", "data/link")
    os.link("data/b", "data/d/twin")
    for path in FILES + FOLDERS + ["link"]:
        os.utime(f"data/{path}", (0, rng.choice([1, 2])), follow_symlinks=False)


def random_commands(rng, count):
    commands = []
    for _ in range(count):
        file, folder, new = rng.choice(FILES + ["link"]), rng.choice(FOLDERS), rng.choice(NEW)
        commands.append(rng.choice([
            f"echo {rng.choice('12')} >> {rng.choice([file, new])}",
            f"mv {rng.choice([file, folder])} {rng.choice([new, rng.choice(FILES)])}",
            f"rm -r {rng.choice([file, folder, new])}",
            f"mkdir -p {new}",
            f"mkfifo {new}.pipe",
            f"ln {file} {new}",
            f"chmod {rng.choice(['750', '755'])} {rng.choice([file, folder, '.'])}",
            f"touch -h -d @{rng.choice('13')} {rng.choice([file, folder])}",
            f"rm -r {file}; mkdir {file}; touch {file}/c",
            f"rm -r {folder}; echo 1 > {folder}",
            f'rm -r {folder}; ln -s "$OUTSIDE" {folder}',
        ]))
    return "; ".join(commands + ["true"])


def read(top, path=""):
    """Maps each path to all that counts as an edit."""
    place = f"{top}/{path}" if path else top
    status = os.lstat(place)
    entry = (status.st_mode, status.st_uid, status.st_gid)
    if stat.S_ISDIR(status.st_mode):
        entries = {path: entry}
        for name in os.listdir(place):
            entries.update(read(top, f"{path}/{name}" if path else name))
        return entries
    if stat.S_ISLNK(status.st_mode):
        entry += (os.readlink(place),)
    elif stat.S_ISREG(status.st_mode):
        with open(place, "rb") as file:
            entry += (file.read(),)
    return {path: entry + (status.st_mtime_ns,)}


def is_folder(tree, path):
    return path in tree and stat.S_ISDIR(tree[path][0])


def above(path):
    return [path[:at] for at, char in enumerate(path) if char == "/"]


def in_the_way(changed, before, left, now):
    found = {path for path in changed if now.get(path) not in (before.get(path), left.get(path))}
    going = {path for path in changed if is_folder(now, path) and not is_folder(before, path)}
    found |= {path for path in now if path not in changed and going & set(above(path))}
    for path in changed:
        if path in before and now.get(path) != before[path]:
            found |= {up for up in above(path) if up not in changed and not is_folder(now, up)}
    return sorted(found)


def real_run(rng, backup):
    """Returns the folder before and after a real run, which does more than its rehearsal."""
    before = read("data")
    body = random_commands(rng, rng.randint(1, 4))
    run = rehearse("data", "/bin/sh", "--backup", backup, "--", "-c", f'[ "$PWD" = "$ORIGINAL" ] || exit 0; {body}')
    if run.returncode == 1:
        assert read("data") == before and not os.path.exists(backup), run
        return None
    assert run.returncode in (0, 3) and run.stdout.endswith(f"The backup is in {backup}.\n"), run
    left = read("data")
    lost = [path for path in before if left.get(path) != before[path]]
    kept = {""} | {up for path in lost for up in above(path) + [path]}
    assert read(f"{backup}/before") == {path: before[path] for path in kept}, run
    return before, left


def undo(backup, before, left):
    now, elsewhere = read("data"), (read("outside"), read(backup))
    changed = {path for path in {*before, *left} if before.get(path) != left.get(path)}
    obstacles = in_the_way(changed, before, left, now)
    run = rehearse("data", "--undo", backup)
    case = (os.getcwd(), backup, run)
    if obstacles:
        lines = [f"! {path or '.'} has changed since the real run\n" for path in obstacles]
        assert (run.returncode, run.stdout) == (1, "REFUSED. Nothing was undone.\n" + "".join(lines)), case
        assert read("data") == now, case
    else:
        expected = {path: entry for path, entry in now.items() if path not in changed}
        expected.update({path: before[path] for path in changed if path in before})
        assert run.returncode == 0 and read("data") == expected, case
        assert ("The undo changed nothing." in run.stdout) == (now == expected), case
    assert (read("outside"), read(backup)) == elsewhere and run.stderr == "", case
    return run.returncode


def try_case(rng):
    make_folder(rng)
    os.environ.update(ORIGINAL=os.path.realpath("data"), OUTSIDE=os.path.realpath("outside"))
    runs = [(backup, real_run(rng, backup)) for backup in ["first", "second"][: rng.randint(1, 2)]]
    later = random_commands(rng, rng.randint(0, 3))
    subprocess.run(["sh", "-c", later], cwd="data", capture_output=True, timeout=60)
    codes = [undo(backup, *states) for backup, states in reversed(runs) if states]
    assert later != "true" or not any(codes), os.getcwd()
    return codes


start, seen = os.getcwd(), collections.Counter()
for seed in range(int(sys.argv[1]) if sys.argv[1:] else 300):
    os.mkdir(f"{start}/case{seed}")
    os.chdir(f"{start}/case{seed}")
    seen.update(try_case(random.Random(seed)))
    shutil.rmtree(f"{start}/case{seed}")

assert seen[0] >= 100 and seen[1] >= 40, seen
