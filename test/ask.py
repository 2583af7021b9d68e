#!/usr/bin/env python3
"""Tries --ask with real pipes, files, terminals and signals."""
import os
import re
import shutil
import signal
import subprocess
import time

from helpers import PROGRAM, QUESTION, Output, Terminal, rehearse

ASKED = QUESTION + "\n"
ENDS_WITH_QUESTION = re.escape(QUESTION) + r"\r?\n\Z"
LISTED = """== Rehearsal
The rehearsal made 0 additions, 0 edits, 0 renames, 1 deletion:
  logs/jan.tmp: deleted file
"""
REAL = "== Real run, if nothing has changed meanwhile\n"
OK = "OK. The real run made the same changes as the rehearsal.\n"
REFUSED = "REFUSED. The real run was not started.\n"
NOT_YES = REFUSED + "! the answer was not yes\n"
ALLOWED = ["--scope", "logs", "--max-deletions", "1"]
BACKUP = ["--backup", "kept"]

os.mkdir("private")
os.environ["TMPDIR"] = os.path.abspath("private")


def fresh_arguments(*options, body="rm logs/jan.tmp"):
    for folder in ["books", "kept"]:
        shutil.rmtree(folder, ignore_errors=True)
    os.makedirs("books/logs")
    for path in ["ledger", "logs/jan.log", "logs/jan.tmp"]:
        with open(f"books/{path}", "w") as file:
            file.write(path)
    return ["books", "/bin/sh", "--ask", *options, "--", "-c", body]


def expect(arguments, code, output, **streams):
    run = rehearse(*arguments, timeout=60, **streams)
    assert (run.returncode, run.stdout) == (code, output), run
    return run.stderr


def expect_no_real_run():
    assert os.path.exists("books/logs/jan.tmp")
    assert not os.path.exists("kept") and not os.listdir("private")


def start_and_wait(**streams):
    streams = {"stdin": subprocess.PIPE, "stdout": subprocess.PIPE, "stderr": subprocess.PIPE, **streams}
    process = subprocess.Popen([PROGRAM, *fresh_arguments(*ALLOWED, *BACKUP)], text=True, **streams)
    Output(process.stdout.fileno()).expect(ENDS_WITH_QUESTION)
    return process


# Answers from a pipe, and runs that don't get as far as the question.
expect(fresh_arguments(*ALLOWED), 0, LISTED + ASKED + REAL + OK, input="yes\n")
assert not os.path.exists("books/logs/jan.tmp")
kept = "The backup is in kept.\n"
expect(fresh_arguments(*ALLOWED, *BACKUP), 0, LISTED + ASKED + REAL + OK + kept, input=" \tY \r\n")
for options, answer in [(BACKUP, "no\n"), ([], ""), ([], "yes please\nyes\n")]:
    expect(fresh_arguments(*ALLOWED, *options), 1, LISTED + ASKED + NOT_YES, input=answer)
    expect_no_real_run()

too_many = REFUSED + "! 1 deletion, but --max-deletions is 0\n"
expect(fresh_arguments("--scope", "logs"), 1, LISTED + too_many, input="yes\n")
no_input = "== Rehearsal\n0\nThe rehearsal changed nothing.\n" + ASKED + REAL + "0\n" + OK
expect(fresh_arguments(body="wc -c"), 0, no_input, input="YeS\nmore\n")
error = expect(fresh_arguments(*ALLOWED, "--rehearse-only"), 2, "", input="yes\n")
assert "--ask" in error and "--rehearse-only" in error

# Each run takes one line of a file, however long it is.
with open("answers", "w") as answers:
    answers.write("yes" + " " * 100_000 + "no\n" + " " * 100_000 + "y")
with open("answers") as answers:
    expect(fresh_arguments(*ALLOWED), 1, LISTED + ASKED + NOT_YES, stdin=answers)
    expect(fresh_arguments(*ALLOWED), 0, LISTED + ASKED + REAL + OK, stdin=answers)

# Neither a folder nor a file that's only open to write can be read.
for source in [os.open(".", os.O_RDONLY), os.open("answers", os.O_WRONLY)]:
    error = expect(fresh_arguments(*ALLOWED, *BACKUP), 2, LISTED + ASKED, stdin=source)
    assert "standard input" in error and "The real run was not started" in error, error
    expect_no_real_run()

# The folder changes while the question waits.
process = start_and_wait()
with open("books/ledger", "a") as ledger:
    ledger.write("more")
changed = REFUSED + "! ledger has changed in the original since the rehearsal began\n"
assert process.communicate("yes\n", timeout=60)[0] == REAL + changed and process.returncode == 1
expect_no_real_run()

# A signal comes after half an answer, or during one that never ends.
for number in [signal.SIGINT, signal.SIGTERM, signal.SIGHUP]:
    for source in [subprocess.PIPE, os.open("/dev/zero", os.O_RDONLY)]:
        process = start_and_wait(stdin=source, preexec_fn=lambda: signal.signal(number, signal.SIG_DFL))
        if process.stdin:
            print("y", end="", file=process.stdin, flush=True)
        time.sleep(0.1)
        process.send_signal(number)
        assert process.wait(timeout=60) == -number and process.stdout.read() == ""
        expect_no_real_run()

# At a terminal, with Enter, Ctrl-D and Ctrl-C.
for keys, code in [("yes\r", 0), ("no\r", 1), ("\x04", 1), ("y\x03", -signal.SIGINT)]:
    terminal = Terminal([PROGRAM, *fresh_arguments(*ALLOWED, *BACKUP)])
    terminal.expect(ENDS_WITH_QUESTION)
    terminal.type(keys)
    assert terminal.exit_code() == code, keys
    if code == 0:
        assert not os.path.exists("books/logs/jan.tmp")
    else:
        expect_no_real_run()
