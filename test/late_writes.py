#!/usr/bin/env python3
"""Writes to the folder after the real run's script has ended, while the folder is being read."""
import os
import signal
import subprocess

from helpers import PROGRAM, rehearse, wait_until


def has_open(pid, path):
    try:
        return any(os.path.samefile(entry.path, path) for entry in os.scandir(f"/proc/{pid}/fd"))
    except FileNotFoundError:
        return False


def read(path):
    with open(path) as file:
        return file.read()


def shell(line):
    subprocess.run(["sh", "-ec", line], check=True)


def undo():
    run = rehearse("books", "--undo", "kept")
    return run.returncode, run.stdout


shell("""mkdir -p books/logs books/archive inbox; echo 100 > books/ledger; echo paid > books/logs/jan.log
         echo scrap > books/logs/jan.tmp; echo feb > inbox/feb.csv; truncate -s 400M books/big""")
options = ["--scope", ".", "--max-deletions", "1", "--backup", "kept"]
command = [PROGRAM, "books", "/bin/sh", *options, "--", "-c", "rm logs/jan.tmp"]
run = subprocess.Popen(command, stdout=subprocess.PIPE, text=True)
wait_until(lambda: not os.path.exists("books/logs/jan.tmp") and has_open(run.pid, "books/big"), interval=0.001)

# It's held in the middle of the large file, so the writes come before it reads on.
run.send_signal(signal.SIGSTOP)
shell("sleep 0.2; echo 200 >> books/ledger; echo new > books/logs/feb.log; mv inbox books/logs")
run.send_signal(signal.SIGCONT)
report = run.communicate(timeout=60)[0]
assert run.returncode == 3, report
assert "! ledger: untouched in the rehearsal, but edited (contents) in the real run\n" in report, report

late = ["ledger", "logs/feb.log", "logs/inbox", "logs/inbox/feb.csv"]
refusal = "REFUSED. Nothing was undone.\n" + "".join(f"! {path} has changed since the real run\n" for path in late)
assert (told := undo()) == (1, refusal), told
assert read("books/ledger") == "100\n200\n" and not os.path.exists("books/logs/jan.tmp")

# Once that work is out of the way, the run can be undone.
shell("mv books/ledger books/logs/feb.log books/logs/inbox .; cp -p kept/before/ledger books")
assert (told := undo())[0] == 0 and read("books/logs/jan.tmp") == "scrap\n", told
