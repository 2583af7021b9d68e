#!/usr/bin/env python3
"""Interrupts scripts that have something to clean up."""
import os
import pty
import signal
import time

PROGRAM = os.environ["PROGRAM"]


def wait_for_file(path):
    deadline = time.monotonic() + 60
    while not os.path.exists(path):
        assert time.monotonic() < deadline, path
        time.sleep(0.01)


# Ctrl-C at a terminal, during the real run's sleep.
os.mkdir("books")
open("books/ledger", "w").close()
child, terminal = pty.fork()
if child == 0:
    signal.signal(signal.SIGINT, signal.SIG_DFL)
    body = "trap 'mv busy ledger; exit 1' INT; mv ledger busy; sleep 3; mv busy ledger"
    os.execv(PROGRAM, [PROGRAM, "books", "/bin/sh", "--", "-c", body])
wait_for_file("books/busy")
time.sleep(0.2)
os.write(terminal, b"\x03")
assert os.waitstatus_to_exitcode(os.waitpid(child, 0)[1]) == -signal.SIGINT
assert os.listdir("books") == ["ledger"], os.listdir("books")
assert b"! the real run was interrupted" in os.read(terminal, 4096)
