#!/usr/bin/env python3
"""Interrupts scripts that have something to clean up."""
import itertools
import os
import pty
import signal
import subprocess
import time
from concurrent.futures import ThreadPoolExecutor

PROGRAM = os.environ["PROGRAM"]


def wait_for_file(path):
    deadline = time.monotonic() + 60
    while not os.path.exists(path):
        assert time.monotonic() < deadline, path
        time.sleep(0.01)


# Ctrl-C at a terminal, during the real run's sleep.
os.mkdir("books")
open("books/ledger", "w").close()
child, terminal = pty.fork()
if child == 0:
    signal.signal(signal.SIGINT, signal.SIG_DFL)
    body = "trap 'mv busy ledger; exit 1' INT; mv ledger busy; sleep 3; mv busy ledger"
    os.execv(PROGRAM, [PROGRAM, "books", "/bin/sh", "--", "-c", body])
wait_for_file("books/busy")
time.sleep(0.2)
os.write(terminal, b"\x03")
assert os.waitstatus_to_exitcode(os.waitpid(child, 0)[1]) == -signal.SIGINT
assert os.listdir("books") == ["ledger"], os.listdir("books")
assert b"! the real run was interrupted" in os.read(terminal, 4096)

# This notes the first signal that it gets, once it has taken $1 seconds to clean up.
with open("worker", "w") as worker:
    worker.write("""#!/bin/sh
for name in INT TERM HUP; do trap "trap '' INT TERM HUP; sleep $1; echo $name > $SIGNS/got; exit 0" $name; done
touch "$SIGNS/ready"
for _ in $(seq 600); do sleep 0.1; done
""")
os.chmod("worker", 0o755)


def interrupt(number, is_real, launch, cleanup_seconds):
    """Returns the signal that the worker got, if it was given time to note it, and how long that was."""
    signs = os.path.abspath(f"{number.name}-{is_real}-{launch}-{cleanup_seconds}")
    for folder in ["books", "private"]:
        os.makedirs(f"{signs}/{folder}")
    skip = '[ "$PWD" = "$SIGNS/books" ] || exit 0; ' if is_real else ""
    body = f'{skip}{launch} "$WORKER" {cleanup_seconds}; true'
    variables = {**os.environ, "SIGNS": signs, "WORKER": os.path.abspath("worker"), "TMPDIR": f"{signs}/private"}
    command = ["env", "--default-signal", PROGRAM, f"{signs}/books", "/bin/sh", "--", "-c", body]
    run = subprocess.Popen(command, env=variables, stdout=subprocess.PIPE, stderr=subprocess.STDOUT, text=True)
    wait_for_file(f"{signs}/ready")
    began = time.monotonic()
    run.send_signal(number)
    report = run.communicate(timeout=60)[0]
    took = time.monotonic() - began

    verdict = "! the real run was interrupted" if is_real else "The real run was not started"
    assert run.returncode == -number and verdict in report and not os.listdir(f"{signs}/private"), (signs, report)
    return (open(f"{signs}/got").read().strip() if os.path.exists(f"{signs}/got") else None), took


# Each signal, in each run, reaches the script, a command of its, and one that has left its group. They
# get 10 seconds, even if the script itself has ended, and no more.
cases = list(itertools.product(
    [signal.SIGINT, signal.SIGTERM, signal.SIGHUP], [False, True], ["exec", "command", "setsid"], [4, 30]))
with ThreadPoolExecutor(len(cases)) as pool:
    for case, (got, took) in zip(cases, pool.map(lambda case: interrupt(*case), cases)):
        if case[-1] < 10:
            assert f"SIG{got}" == case[0].name, (case, got)
        else:
            assert got is None and 10 <= took < 20, (case, got, took)
