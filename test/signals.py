#!/usr/bin/env python3
"""Interrupts scripts that have something to clean up."""
import itertools
import os
import signal
import subprocess
import time
from concurrent.futures import ThreadPoolExecutor

from helpers import PROGRAM, Terminal, wait_until, write_script

# Ctrl-C at a terminal, during the real run's sleep.
os.mkdir("books")
open("books/ledger", "w").close()
body = "trap 'mv busy ledger; exit 1' INT; mv ledger busy; sleep 3; mv busy ledger"
terminal = Terminal([PROGRAM, "books", "/bin/sh", "--", "-c", body])
wait_until(lambda: os.path.exists("books/busy"))
time.sleep(0.2)
terminal.type("\x03")
assert terminal.exit_code() == -signal.SIGINT
assert os.listdir("books") == ["ledger"], os.listdir("books")
terminal.expect("! the real run was interrupted")

# This notes the first signal that it gets, once it has taken $1 seconds to clean up.
write_script("worker", """#!/bin/sh
for name in INT TERM HUP; do trap "trap '' INT TERM HUP; sleep $1; echo $name > $SIGNS/got; exit 0" $name; done
touch "$SIGNS/ready"
for _ in $(seq 600); do sleep 0.1; done
""")


def interrupt(number, is_real, launch, cleanup_seconds):
    """Returns the signal that the worker got, if it was given time to note it, and how long that was."""
    signs = os.path.abspath(f"{number.name}-{is_real}-{launch}-{cleanup_seconds}")
    for folder in ["books", "private"]:
        os.makedirs(f"{signs}/{folder}")
    skip = '[ "$PWD" = "$SIGNS/books" ] || exit 0; ' if is_real else ""
    body = f'{skip}{launch} "$WORKER" {cleanup_seconds}; true'
    variables = {**os.environ, "SIGNS": signs, "WORKER": os.path.abspath("worker"), "TMPDIR": f"{signs}/private"}
    command = ["env", "--default-signal", PROGRAM, f"{signs}/books", "/bin/sh", "--", "-c", body]
    run = subprocess.Popen(command, env=variables, stdout=subprocess.PIPE, stderr=subprocess.STDOUT, text=True)
    wait_until(lambda: os.path.exists(f"{signs}/ready"))
    began = time.monotonic()
    run.send_signal(number)
    report = run.communicate(timeout=60)[0]
    took = time.monotonic() - began

    verdict = "! the real run was interrupted" if is_real else "The real run was not started"
    assert run.returncode == -number and verdict in report and not os.listdir(f"{signs}/private"), (signs, report)
    return (open(f"{signs}/got").read().strip() if os.path.exists(f"{signs}/got") else None), took


# Each signal, in each run, reaches the script, a command of its, and one that has left its group. They
# get 10 seconds, even if the script itself has ended, and no more.
cases = list(itertools.product(
    [signal.SIGINT, signal.SIGTERM, signal.SIGHUP], [False, True], ["exec", "command", "setsid"], [4, 30]))
with ThreadPoolExecutor(len(cases)) as pool:
    for case, (got, took) in zip(cases, pool.map(lambda case: interrupt(*case), cases)):
        if case[-1] < 10:
            assert f"SIG{got}" == case[0].name, (case, got)
        else:
            assert got is None and 10 <= took < 20, (case, got, took)
