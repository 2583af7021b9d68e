#!/usr/bin/env python3
"""Tries --ask with real pipes, files, terminals and signals."""
import os
import pty
import select
import shutil
import signal
import subprocess
import time

QUESTION = "Go ahead with the real run? Type yes or no.\n"
LISTED = """== Rehearsal
The rehearsal made 0 additions, 0 edits, 0 renames, 1 deletion:
  logs/jan.tmp: deleted file
"""
REAL = "== Real run, if nothing has changed meanwhile\n"
OK = "OK. The real run made the same changes as the rehearsal.\n"
REFUSED = "REFUSED. The real run was not started.\n"
NOT_YES = REFUSED + "! the answer was not yes\n"
ALLOWED = ["--scope", "logs", "--max-deletions", "1"]
BACKUP = ["--backup", "kept"]

os.mkdir("private")
os.environ["TMPDIR"] = os.path.abspath("private")


def fresh_command(*options, body="rm logs/jan.tmp"):
    for folder in ["books", "kept"]:
        shutil.rmtree(folder, ignore_errors=True)
    os.makedirs("books/logs")
    for path in ["ledger", "logs/jan.log", "logs/jan.tmp"]:
        with open(f"books/{path}", "w") as file:
            file.write(path)
    return [os.environ["PROGRAM"], "books", "/bin/sh", "--ask", *options, "--", "-c", body]


def expect(command, code, output, **streams):
    run = subprocess.run(command, capture_output=True, text=True, timeout=60, **streams)
    assert (run.returncode, run.stdout) == (code, output), run
    return run.stderr


def expect_no_real_run():
    assert os.path.exists("books/logs/jan.tmp")
    assert not os.path.exists("kept") and not os.listdir("private")


def wait_for_question(source):
    seen = b""
    while not seen.replace(b"\r", b"").endswith(QUESTION.encode()):
        assert select.select([source], [], [], 60)[0], seen
        piece = os.read(source, 4096)
        assert piece, seen
        seen += piece


def start_and_wait(**streams):
    streams = {"stdin": subprocess.PIPE, "stdout": subprocess.PIPE, "stderr": subprocess.PIPE, **streams}
    process = subprocess.Popen(fresh_command(*ALLOWED, *BACKUP), text=True, **streams)
    wait_for_question(process.stdout.fileno())
    return process


# The ticket's cases.
expect(fresh_command(*ALLOWED), 0, LISTED + QUESTION + REAL + OK, input="yes\n")
assert not os.path.exists("books/logs/jan.tmp")
kept = "The backup is in kept.\n"
expect(fresh_command(*ALLOWED, *BACKUP), 0, LISTED + QUESTION + REAL + OK + kept, input=" \tY \r\n")
for options, answer in [(BACKUP, "no\n"), ([], ""), ([], "yes please\nyes\n")]:
    expect(fresh_command(*ALLOWED, *options), 1, LISTED + QUESTION + NOT_YES, input=answer)
    expect_no_real_run()

too_many = REFUSED + "! 1 deletion, but --max-deletions is 0\n"
expect(fresh_command("--scope", "logs"), 1, LISTED + too_many, input="yes\n")
no_input = "== Rehearsal\n0\nThe rehearsal changed nothing.\n" + QUESTION + REAL + "0\n" + OK
expect(fresh_command(body="wc -c"), 0, no_input, input="YeS\nmore\n")
error = expect(fresh_command(*ALLOWED, "--rehearse-only"), 2, "", input="yes\n")
assert "--ask" in error and "--rehearse-only" in error

# Each run takes one line of a file, however long it is.
with open("answers", "w") as answers:
    answers.write("yes" + " " * 100_000 + "no\n" + " " * 100_000 + "y")
with open("answers") as answers:
    expect(fresh_command(*ALLOWED), 1, LISTED + QUESTION + NOT_YES, stdin=answers)
    expect(fresh_command(*ALLOWED), 0, LISTED + QUESTION + REAL + OK, stdin=answers)

# Neither a folder nor a file that's only open to write can be read.
for source in [os.open(".", os.O_RDONLY), os.open("answers", os.O_WRONLY)]:
    error = expect(fresh_command(*ALLOWED, *BACKUP), 2, LISTED + QUESTION, stdin=source)
    assert "standard input" in error and "The real run was not started" in error, error
    expect_no_real_run()

# The folder changes while the question waits.
process = start_and_wait()
with open("books/ledger", "a") as ledger:
    ledger.write("more")
changed = REFUSED + "! ledger has changed in the original since the rehearsal began\n"
assert process.communicate("yes\n", timeout=60)[0] == REAL + changed and process.returncode == 1
expect_no_real_run()

# A signal comes after half an answer, or during one that never ends.
for number in [signal.SIGINT, signal.SIGTERM, signal.SIGHUP]:
    for source in [subprocess.PIPE, os.open("/dev/zero", os.O_RDONLY)]:
        process = start_and_wait(stdin=source, preexec_fn=lambda: signal.signal(number, signal.SIG_DFL))
        if process.stdin:
            print("y", end="", file=process.stdin, flush=True)
        time.sleep(0.1)
        process.send_signal(number)
        assert process.wait(timeout=60) == -number and process.stdout.read() == ""
        expect_no_real_run()

# At a terminal, with Enter, Ctrl-D and Ctrl-C.
for keys, code in [(b"yes\r", 0), (b"no\r", 1), (b"\x04", 1), (b"y\x03", -signal.SIGINT)]:
    command = fresh_command(*ALLOWED, *BACKUP)
    child, terminal = pty.fork()
    if child == 0:
        signal.signal(signal.SIGINT, signal.SIG_DFL)
        signal.alarm(60)
        os.execv(command[0], command)
    wait_for_question(terminal)
    os.write(terminal, keys)
    assert os.waitstatus_to_exitcode(os.waitpid(child, 0)[1]) == code, keys
    if code == 0:
        assert not os.path.exists("books/logs/jan.tmp")
    else:
        expect_no_real_run()
