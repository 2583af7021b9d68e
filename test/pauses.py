#!/usr/bin/env python3
"""Presses Ctrl-Z in an interactive shell while a script is running."""
import os
import pty
import re
import select
import time


def wait_until(is_done):
    deadline = time.monotonic() + 60
    while not is_done():
        assert time.monotonic() < deadline
        time.sleep(0.01)


class Shell:
    """An interactive bash in a new folder, which has books/ledger and the script job."""

    def __init__(self, name, body):
        self.place, self.screen = os.path.abspath(name), ""
        os.makedirs(f"{name}/books")
        open(f"{name}/books/ledger", "w").close()
        with open(f"{name}/job", "w") as job:
            job.write(f"#!/bin/sh\n{body}\n")
        os.chmod(f"{name}/job", 0o755)
        self.pid, self.terminal = pty.fork()
        if self.pid == 0:
            os.chdir(name)
            os.environ.update(SIGNS=self.place, HISTFILE="", TERM="dumb")
            os.execvp("env", ["env", "--default-signal", "bash", "--norc", "-i"])

    def type(self, keys):
        os.write(self.terminal, keys.encode())

    def expect(self, pattern):
        while not (found := re.search(pattern, self.screen)):
            assert select.select([self.terminal], [], [], 60)[0], (self.place, pattern, self.screen)
            self.screen += os.read(self.terminal, 4096).decode()
        self.screen = self.screen[found.end():]
        return found

    def has(self, path):
        return os.path.exists(f"{self.place}/{path}")

    def start(self):
        self.type('"$PROGRAM" books job --scope . --max-deletions 1\r')

    def pause(self):
        self.type("\x1a")
        self.expect("Stopped")

    def finish(self, line):
        self.type(f'{line}; echo "code $?."; exit\r')
        code = int(self.expect(r"code (\d+)\.")[1])
        os.close(self.terminal)
        os.waitpid(self.pid, 0)
        return code


shell = Shell("ticket", "echo begun; sleep 2; rm ledger")
shell.start()
shell.expect("(?s)Real run.*begun")
shell.pause()
time.sleep(3)
assert shell.has("books/ledger"), "the ledger was deleted during the pause"
assert shell.finish("fg") == 0 and not shell.has("books/ledger")
