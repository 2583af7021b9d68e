#!/bin/sh
# Tries scope patterns that end in a slash.
set -e
. "$(dirname "$0")/helpers.sh"

begin "a file and a link at the top" 'rm a logs/1.log && ln -s logs current'
expect_refusal REFUSED data bin/job --scope '*/' --max-deletions 2 --max-additions 1
diff - out <<'END'
== Rehearsal
The rehearsal made 1 addition, 0 edits, 0 renames, 2 deletions:
  a: deleted file
  current: added link to logs
  logs/1.log: deleted file
REFUSED. The real run was not started.
! a is outside the scope
! current is outside the scope
END

begin "folders that are renamed and added" 'mv logs old && mkdir new'
expect_exit 0 data bin/job --scope '*/' --max-renames 3 --max-additions 1
diff - out <<'END'
== Rehearsal
The rehearsal made 1 addition, 0 edits, 3 renames, 0 deletions:
  logs: renamed to old
  logs/1.log: renamed to old/1.log
  logs/2.log: renamed to old/2.log
  new: added folder
== Real run, if nothing has changed meanwhile
OK. The real run made the same changes as the rehearsal.
END

begin "a file that's moved into a folder" 'mv a logs/a'
expect_refusal REFUSED data bin/job --scope '*/' --max-renames 1
diff - out <<'END'
== Rehearsal
The rehearsal made 0 additions, 0 edits, 1 rename, 0 deletions:
  a: renamed to logs/a
REFUSED. The real run was not started.
! a is outside the scope
END

begin "the whole folder" 'rm a; chmod 700 .'
expect_exit 0 data bin/job --scope ./ --max-deletions 1 --max-edits 1
