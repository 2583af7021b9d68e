#!/usr/bin/env python3
"""Types at a real terminal before --ask has printed its question."""
import fcntl
import os
import random
import re
import shutil
import time

from helpers import PROGRAM, QUESTION, Output, Terminal

ASKED = re.escape(QUESTION) + r"\r?\n"
OPTIONS = ["--ask", "--scope", ".", "--max-deletions", "1"]

# It shows a prompt, as `rm -i` does, and goes on when the test lets it.
BODY = 'echo "remove?"; until [ -e "$GO" ]; do sleep 0.01; done; rm ledger'
os.environ["GO"] = os.path.abspath("go")


def start(stdout=1):
    shutil.rmtree("books", ignore_errors=True)
    os.mkdir("books")
    open("books/ledger", "w").close()
    if os.path.exists("go"):
        os.remove("go")
    return Terminal([PROGRAM, "books", "/bin/sh", *OPTIONS, "--", "-c", BODY], stdout=stdout)


def type_early(terminal, keys):
    terminal.type(keys)
    time.sleep(0.05)
    open("go", "w").close()


def expect_answer_decides(terminal, answer, case):
    time.sleep(0.2)
    assert os.path.exists("books/ledger") and terminal.is_running(), case
    terminal.type(answer)
    code = terminal.exit_code()
    expected = (0, False) if answer in ("y\r", "yes\r") else (1, True)
    assert (code, os.path.exists("books/ledger")) == expected, (case, answer, code)
    terminal.close()


def try_case(early, answer):
    terminal = start()
    terminal.expect(r"remove\?")
    type_early(terminal, early)
    terminal.expect(ASKED)
    expect_answer_decides(terminal, answer, early)


try_case("y\r", "no\r")
try_case("y\r", "yes\r")

# Whatever was typed before, only what's typed after decides. That goes for half a line, for Ctrl-D,
# and for more than a terminal holds at once.
rng = random.Random(1)
PIECES = ["y", "y\r", "yes\r", "no\r", "n", "\r", "\x04", "y\x04", " ", "y\r" * 900]
for _ in range(30):
    early = "".join(rng.choices(PIECES, k=rng.randint(1, 4)))
    try_case(early, rng.choice(["y\r", "yes\r", "no\r", "\r", "es\r", "\x04"]))

# The question is held up, in a pipe that only has room for what comes before it.
LISTED = b"The rehearsal made 0 additions, 0 edits, 0 renames, 1 deletion:\n  ledger: deleted file\n"
reader, writer = os.pipe()
room = fcntl.fcntl(writer, fcntl.F_SETPIPE_SZ, 1)
terminal, piped = start(stdout=writer), Output(reader)
piped.expect(r"remove\?")
os.write(writer, b"." * (room - len(LISTED)))
type_early(terminal, "")
time.sleep(1)
type_early(terminal, "y\r")
piped.expect(ASKED)
time.sleep(1)
expect_answer_decides(terminal, "no\r", "held up")
