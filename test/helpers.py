"""Shared by the Python scripts beside this file. Each runs the built program in an empty folder."""
import os
import pty
import re
import select
import signal
import subprocess
import time

PROGRAM = os.environ["PROGRAM"]
QUESTION = "Go ahead with the real run? Type yes or no."

# How long a test waits for something that should come at once.
PATIENCE_SECONDS = 60


def write_script(path, text):
    with open(path, "w") as script:
        script.write(text)
    os.chmod(path, 0o755)


def rehearse(*arguments, timeout=240, text=True, **options):
    """Runs the program to its end, and returns its exit code and what it printed."""
    return subprocess.run([PROGRAM, *arguments], capture_output=True, text=text, timeout=timeout, **options)


def expect_ok(*arguments, **options):
    """Returns the report of a run that has to succeed without a warning."""
    run = rehearse(*arguments, **options)
    assert run.returncode == 0 and run.stderr == "", (arguments, run.stdout[-500:], run.stderr)
    return run.stdout


def wait_until(is_done, interval=0.01, limit=PATIENCE_SECONDS):
    deadline = time.monotonic() + limit
    while not is_done():
        assert time.monotonic() < deadline, "it never happened"
        time.sleep(interval)


class Output:
    """What a running program prints to a pipe or a terminal."""

    def __init__(self, descriptor):
        self.descriptor, self.unmatched = descriptor, ""

    def expect(self, pattern):
        """Reads until the pattern appears, and returns its match. The next call starts after it."""
        while not (found := re.search(pattern, self.unmatched)):
            assert select.select([self.descriptor], [], [], PATIENCE_SECONDS)[0], (pattern, self.unmatched)
            piece = os.read(self.descriptor, 4096)
            assert piece, (pattern, self.unmatched)
            self.unmatched += piece.decode(errors="replace")
        self.unmatched = self.unmatched[found.end():]
        return found


class Terminal(Output):
    """A command at a terminal of its own, with no signal ignored. It's killed after `limit` seconds."""

    def __init__(self, command, stdout=1, cwd=".", env=os.environ, limit=PATIENCE_SECONDS):
        self.pid, descriptor = pty.fork()
        if self.pid == 0:
            signal.alarm(limit)
            os.chdir(cwd)
            os.dup2(stdout, 1)
            os.execvpe("env", ["env", "--default-signal", *command], env)
        super().__init__(descriptor)

    def type(self, keys):
        os.write(self.descriptor, keys.encode())

    def is_running(self):
        return os.waitpid(self.pid, os.WNOHANG) == (0, 0)

    def exit_code(self):
        """Waits for the command to end. If a signal ended it, the code is minus that signal's number."""
        return os.waitstatus_to_exitcode(os.waitpid(self.pid, 0)[1])

    def close(self):
        os.close(self.descriptor)
