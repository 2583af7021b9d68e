#!/usr/bin/env python3
"""Deletes files by each of find's tests of a file's times, with and without us.

The program has to leave what the script alone would, or refuse it with every time as it was.
"""
import os
import shutil
import subprocess
import time

from helpers import rehearse, write_script

DAY = 24 * 60 * 60
BY_MODIFICATION = ["-mtime +30", "-mtime -30", "-mmin +600", "-newer mark", "-newermt yesterday"]
BY_ACCESS = ["-atime +30", "-atime -30", "-amin +600", "-anewer mark", "-used -1",
             "-neweraa mark", "-neweram mark", "-newerat yesterday", "-newerma mark"]
BY_CHANGE = ["-ctime +30", "-ctime -30", "-cmin +600", "-cnewer mark", "-newercc mark",
             "-newercm mark", "-newerct yesterday", "-newermc mark", "-newerac mark", "-newerca mark"]


def make_folder():
    shutil.rmtree("data", ignore_errors=True)
    os.makedirs("data/logs")
    ages = {f"logs/{read}-{written}": (read, written) for read in (0, 90) for written in (0, 90)}
    for path, days in {**ages, "mark": (45, 45)}.items():
        open(f"data/{path}", "w").close()
        os.utime(f"data/{path}", tuple(time.time() - age * DAY for age in days))


def access_times():
    return {name: os.stat(f"data/logs/{name}").st_atime_ns for name in os.listdir("data/logs")}


for test in BY_MODIFICATION + BY_ACCESS + BY_CHANGE:
    line = f"find logs -type f {test} -delete"
    write_script("job", f"#!/bin/sh\n{line}\n")
    make_folder()
    subprocess.run(["sh", "-c", line], cwd="data", check=True)
    left_by_script = access_times().keys()

    for script in [["job"], ["/bin/sh", "--", "-c", line]]:
        make_folder()
        before = access_times()
        run = rehearse("--scope=logs", "--max-deletions=4", "data", *script)
        if test in BY_MODIFICATION:
            assert run.returncode == 0 and access_times().keys() == left_by_script, (line, run)
        else:
            assert run.returncode == 1 and access_times() == before, (line, run)
            assert run.stdout.startswith("REFUSED"), (line, run)
