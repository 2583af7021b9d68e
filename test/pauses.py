#!/usr/bin/env python3
"""Presses Ctrl-Z in an interactive shell while a script is running."""
import itertools
import multiprocessing
import os
import time

from helpers import Terminal, wait_until, write_script


class Shell(Terminal):
    """An interactive bash in a new folder, which has books/ledger and the script job."""

    def __init__(self, name, body):
        self.place = os.path.abspath(name)
        os.makedirs(f"{name}/books")
        open(f"{name}/books/ledger", "w").close()
        write_script(f"{name}/job", f"#!/bin/sh\n{body}\n")
        variables = {**os.environ, "SIGNS": self.place, "HISTFILE": "", "TERM": "dumb"}
        super().__init__(["bash", "--norc", "-i"], cwd=name, env=variables, limit=600)

    def has(self, path):
        return os.path.exists(f"{self.place}/{path}")

    def ticks(self):
        return os.path.getsize(f"{self.place}/ticks") if self.has("ticks") else 0

    def let_go(self):
        open(f"{self.place}/go", "w").close()

    def start(self):
        self.type('"$PROGRAM" books job --scope . --max-deletions 1\r')

    def pause(self):
        self.type("\x1a")
        self.expect("Stopped")

    def expect_no_work(self, seconds):
        ticks = self.ticks()
        time.sleep(seconds)
        assert self.ticks() == ticks, f"{self.place} went on during the pause"

    def finish(self, line):
        self.type(f'{line}; echo "code $?."; exit\r')
        code = int(self.expect(r"code (\d+)\.")[1])
        self.close()
        self.exit_code()
        return code


# A deletion that's due during the pause waits for fg.
shell = Shell("deletion", "echo begun; sleep 2; rm ledger")
shell.start()
shell.expect("(?s)Real run.*begun")
shell.pause()
time.sleep(3)
assert shell.has("books/ledger"), "the ledger was deleted during the pause"
assert shell.finish("fg") == 0 and not shell.has("books/ledger")

# However a script has started its work, none is done while the shell says that it's stopped.
os.environ["WORK"] = 'until [ -e "$SIGNS/go" ]; do echo >> "$SIGNS/ticks"; sleep 0.01; done'
os.environ["RELAY"] = 'echo >> "$SIGNS/ticks"; [ -e "$SIGNS/go" ] || sh -c "$RELAY" &'
WAYS = {
    "itself": 'eval "$WORK"',
    "deaf": 'trap "" TSTP; eval "$WORK"',
    "many": 'for _ in 1 2 3 4 5; do sh -c "$WORK" & done; wait',
    "own-group": 'timeout 100 sh -c "$WORK"',
    "own-session": 'setsid -w sh -c "$WORK"',
    "orphan": 'setsid -f sh -c "$WORK" | cat',
    "job-control": """setsid -w bash -mec 'sh -c "$WORK"; true'""",
    "relay": 'sh -c "$RELAY" | cat',
    "leftover": 'sh -c "$WORK" &',
}


def start_work(name, line, is_real):
    skip = '[ "$PWD" = "$SIGNS/books" ] || exit 0; ' if is_real else '[ ! -e "$SIGNS/go" ] || exit 0; '
    shell = Shell(f"{name}-{is_real}", f"set -e; {skip}{line}")
    shell.start()
    wait_until(shell.ticks)
    return shell


def pause_and_go_on(way, is_real):
    shell = start_work(way, WAYS[way], is_real)
    shell.pause()
    shell.expect_no_work(3)  # That's longer than a leftover may run.
    if way != "leftover":
        ticks = shell.ticks()
        shell.type("fg\r")
        wait_until(lambda: shell.ticks() > ticks)
        shell.pause()
        shell.expect_no_work(0.5)
    shell.let_go()
    assert shell.finish("bg; wait %1" if is_real else "fg") == 0, shell.place


def pause_and_kill(is_real):
    shell = start_work("killed", 'echo >> "$SIGNS/ticks"; sleep 2; rm ledger', is_real)
    shell.pause()
    time.sleep(3)
    shell.type("kill %1\r")
    shell.expect("interrupted")
    shell.finish("true")
    assert shell.has("books/ledger")


def pause_the_cleanup(is_real):
    shell = start_work("cleanup", """trap 'echo cleaning; eval "$WORK"; touch "$SIGNS/clean"; exit' INT
                                     eval "$WORK" """, is_real)
    shell.type("\x03")
    shell.expect("cleaning")
    shell.pause()
    shell.expect_no_work(11)  # That's longer than a cleanup may run.
    shell.type("fg\r")
    time.sleep(0.5)
    shell.let_go()
    shell.expect("interrupted")
    assert shell.has("clean")


cases = [(pause_and_go_on, case) for case in itertools.product(WAYS, [False, True])]
cases += itertools.product([pause_and_kill, pause_the_cleanup], [[False], [True]])
with multiprocessing.get_context("fork").Pool(8, maxtasksperchild=1) as pool:
    for result in [pool.apply_async(*case) for case in reversed(cases)]:
        result.get()
