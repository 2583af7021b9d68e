#!/usr/bin/env python3
"""Runs the program on folders that are wide, deep or heavy, or have unusual metadata."""
import errno
import os

from helpers import expect_ok, write_script


def report_of(folder, body, *options):
    write_script("job", f"#!/bin/sh\nset -e\n{body}\n")
    return expect_ok(folder, "job", "--scope", ".", *options, timeout=120)


# Every file is the same, which is the hardest case for pairing renames.
for folder in range(20):
    os.makedirs(f"wide/d{folder}")
    for file in range(1000):
        open(f"wide/d{folder}/f{file}", "w").close()
        os.utime(f"wide/d{folder}/f{file}", (0, 0))
report = report_of("wide", "mkdir old; mv d* old", "--max-additions=1", "--max-renames=20020")
assert "1 addition, 0 edits, 20,020 renames, 0 deletions" in report
assert "  d7/f7: renamed to old/d7/f7\n" in report

# The deepest path is longer than Linux takes in one call.
os.mkdir("deep")
level = os.open("deep", os.O_RDONLY)
for _ in range(500):
    os.mkdir("subfolder", dir_fd=level)
    level = os.open("subfolder", os.O_RDONLY, dir_fd=level)
assert "500 deletions" in report_of("deep", "rm -r subfolder", "--max-deletions=500")

os.mkdir("heavy")
with open("heavy/ledger", "wb") as ledger:
    ledger.truncate(200 << 20)
assert "ledger: edited (contents)" in report_of("heavy", "echo >> ledger", "--max-edits=1")

os.makedirs("odd/drop")
os.chmod("odd/drop", 0o1777)
os.chmod("odd", 0o2775)
open("odd/drop/a", "w").close()
os.link("odd/drop/a", "odd/drop/b")
os.link("odd/drop/a", "odd/z")
os.symlink("a", "odd/drop/link")
os.link("odd/drop/link", "odd/drop/link2", follow_symlinks=False)
assert "changed nothing" in report_of("odd", "")
try:
    os.setxattr("odd/z", "user.kept", b"1")
except OSError as error:
    if error.errno != errno.ENOTSUP:
        raise
else:
    edit = "python3 -c 'import os; os.removexattr(\"z\", \"user.kept\")'"
    assert "z: edited (access list or attributes)" in report_of("odd", edit, "--max-edits=3")
