#!/usr/bin/env python3
"""Undoes runs on folders that are wide, deep or have access lists, and stops an undo midway."""
import errno
import os
import signal
import struct
import subprocess

from helpers import PROGRAM, expect_ok, wait_until

ANYTHING = ["--scope=."] + [f"--max-{kind}=99999" for kind in ["additions", "edits", "renames", "deletions"]]


def run_with_backup(folder, *command):
    expect_ok(folder, *ANYTHING, "--backup", f"{folder}.saved", "--", *command)


def undo(folder):
    return expect_ok(folder, "--undo", f"{folder}.saved")


def listing(folder):
    command = ["find", folder, "-type", "d", "-printf", "%p %m\n", "-o", "-printf", "%p %m %s %T@\n"]
    return sorted(subprocess.run(command, capture_output=True, check=True).stdout.splitlines())


def has_begun(folder):
    return os.path.isdir(f"{folder}/d0") and os.listdir(f"{folder}/d0")


def stop_undo(folder, stop):
    """Sends an undo a signal once it has made a draft in d0, and returns its report."""
    with open("report", "w+") as report:
        running = subprocess.Popen([PROGRAM, folder, "--undo", f"{folder}.saved"], stdout=report)
        wait_until(lambda: running.poll() is not None or has_begun(folder), interval=0.001, limit=240)
        running.send_signal(stop)
        assert running.wait(timeout=240) == -stop
        report.seek(0)
        return report.read()


for folder in range(10):
    os.makedirs(f"wide/d{folder}")
    for file in range(1000):
        open(f"wide/d{folder}/f{file}", "w").close()
before = listing("wide")
run_with_backup("wide", "/bin/sh", "-c", "rm -r d*")
report = stop_undo("wide", signal.SIGTERM)
assert "FAILED." in report and "! d9/f999 isn't back\n" in report, report[:500]
assert not any(b".rehearse-" in line for line in listing("wide"))
stop_undo("wide", signal.SIGKILL)
undo("wide")
assert listing("wide") == before

# The deepest path is longer than Linux takes in one call.
os.mkdir("deep")
level = os.open("deep", os.O_RDONLY)
for _ in range(500):
    os.mkdir("subfolder", dir_fd=level)
    level = os.open("subfolder", os.O_RDONLY, dir_fd=level)
os.close(os.open(b"odd\n\xff", os.O_CREAT, dir_fd=level))
os.link(b"odd\n\xff", "twin", src_dir_fd=level, dst_dir_fd=level)
before = listing("deep")
run_with_backup("deep", "/bin/sh", "-c", "mv subfolder moved")
assert "502 renames" in undo("deep") and listing("deep") == before

# An access list that also lets user 7 in, as Linux stores it.
ACCESS, DEFAULT = "system.posix_acl_access", "system.posix_acl_default"
RULES = [(1, 7, -1), (2, 7, 7), (4, 5, -1), (16, 7, -1), (32, 5, -1)]
LIST = struct.pack("<I", 2) + b"".join(struct.pack("<HHi", *rule) for rule in RULES)


def attributes(folder):
    paths = [f"{top}/{name}" for top, _, files in os.walk(folder) for name in files + ["."]]
    return {path: {name: os.getxattr(path, name) for name in os.listxattr(path)} for path in paths}


for path in ["shared/lists/gone", "shared/lists/plain", "shared/lists/listed"]:
    os.makedirs(path)
    open(f"{path}/a", "w").close()
open("shared/lists/b", "w").close()
try:
    for path in ["shared", "shared/lists", "shared/lists/listed"]:
        os.setxattr(path, DEFAULT, LIST)
    os.setxattr("shared/lists/listed/a", ACCESS, LIST)
    os.setxattr("shared/lists/listed", "user.note", b"1")
except OSError as error:
    if error.errno != errno.ENOTSUP:
        raise
else:
    before = listing("shared/lists"), attributes("shared/lists")
    run_with_backup("shared/lists", "/usr/bin/env", "python3", "-c", f"""if True:
        import os, shutil
        shutil.rmtree("gone")
        os.remove("listed/a")
        os.setxattr("b", "user.note", b"2")
        for name in os.listxattr("listed"):
            os.removexattr("listed", name)
        for name in {[ACCESS, DEFAULT]}:
            os.setxattr("plain", name, bytes.fromhex("{LIST.hex()}"))
    """)
    assert os.stat("shared/lists.saved").st_mode & 0o7777 == 0o700
    assert ACCESS not in os.listxattr("shared/lists.saved")
    undo("shared/lists")
    assert (listing("shared/lists"), attributes("shared/lists")) == before
