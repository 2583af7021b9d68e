#!/usr/bin/env python3
"""Types at a real terminal before --ask has printed its question."""
import fcntl
import os
import pty
import random
import select
import shutil
import signal
import time

QUESTION = b"Go ahead with the real run? Type yes or no.\r\n"
OPTIONS = ["--ask", "--scope", ".", "--max-deletions", "1"]

# It shows a prompt, as `rm -i` does, and goes on when the test lets it.
BODY = 'echo "remove?"; until [ -e "$GO" ]; do sleep 0.01; done; rm ledger'
os.environ["GO"] = os.path.abspath("go")


def wait_for(source, text):
    seen = b""
    while text not in seen:
        assert select.select([source], [], [], 60)[0], seen
        seen += os.read(source, 4096)


def start(output=None):
    shutil.rmtree("books", ignore_errors=True)
    os.mkdir("books")
    open("books/ledger", "w").close()
    if os.path.exists("go"):
        os.remove("go")
    child, terminal = pty.fork()
    if child == 0:
        signal.alarm(60)
        os.dup2(output or 1, 1)
        os.execv(os.environ["PROGRAM"], ["rehearse", "books", "/bin/sh", *OPTIONS, "--", "-c", BODY])
    return child, terminal


def type_early(terminal, keys):
    os.write(terminal, keys)
    time.sleep(0.05)
    open("go", "w").close()


def expect_answer_decides(child, terminal, answer, case):
    time.sleep(0.2)
    assert os.path.exists("books/ledger") and os.waitpid(child, os.WNOHANG) == (0, 0), case
    os.write(terminal, answer)
    code = os.waitstatus_to_exitcode(os.waitpid(child, 0)[1])
    expected = (0, False) if answer in (b"y\r", b"yes\r") else (1, True)
    assert (code, os.path.exists("books/ledger")) == expected, (case, answer, code)
    os.close(terminal)


def try_case(early, answer):
    child, terminal = start()
    wait_for(terminal, b"remove?")
    type_early(terminal, early)
    wait_for(terminal, QUESTION)
    expect_answer_decides(child, terminal, answer, early)


try_case(b"y\r", b"no\r")
try_case(b"y\r", b"yes\r")

# Whatever was typed before, only what's typed after decides. That goes for half a line, for Ctrl-D,
# and for more than a terminal holds at once.
rng = random.Random(1)
PIECES = [b"y", b"y\r", b"yes\r", b"no\r", b"n", b"\r", b"\x04", b"y\x04", b" ", b"y\r" * 900]
for _ in range(30):
    early = b"".join(rng.choices(PIECES, k=rng.randint(1, 4)))
    try_case(early, rng.choice([b"y\r", b"yes\r", b"no\r", b"\r", b"es\r", b"\x04"]))

# The question is held up, in a pipe that only has room for what comes before it.
LISTED = b"The rehearsal made 0 additions, 0 edits, 0 renames, 1 deletion:\n  ledger: deleted file\n"
reader, writer = os.pipe()
room = fcntl.fcntl(writer, fcntl.F_SETPIPE_SZ, 1)
child, terminal = start(output=writer)
wait_for(reader, b"remove?")
os.write(writer, b"." * (room - len(LISTED)))
type_early(terminal, b"")
time.sleep(1)
type_early(terminal, b"y\r")
wait_for(reader, QUESTION.strip())
time.sleep(1)
expect_answer_decides(child, terminal, b"no\r", "held up")
