#!/bin/sh
# Tries scripts and arguments that go by change times, which a copy can't keep.
set -e
. "$(dirname "$0")/helpers.sh"

begin "old files" ''
expect_refusal REFUSED data /bin/sh --scope logs --max-deletions 5 -- -c 'find logs -type f -ctime +30 -delete'
diff - out <<'END'
REFUSED. The real run was not started.
! the script or an argument has -ctime, but a copy can't keep the change times
END

begin "words of both sorts, and no other reason" ''
expect_refusal REFUSED data /bin/sh --rehearse-only -- \
  -c 'find . -cmin +5 -atime +3 -newerct 2020-01-01 -newerac a -cmin -9; cd .. # getctime'
diff - out <<'END'
REFUSED. The real run was not started.
! the script or an argument has -cmin, but a copy can't keep the change times
! the script or an argument has -atime, but a rehearsal would reset the access times
! the script or an argument has -newerct, but a copy can't keep the change times
! the script or an argument has -newerac, but a rehearsal would reset the access times
! the script or an argument has getctime, but a copy can't keep the change times
END

begin "words that only look like them" ''
expect_exit 0 data /bin/sh --scope logs/ --max-deletions 1 -- \
  -c "find logs -name '1.*' -newermt 2001-01-01 -delete # time.ctime --ctime my_st_ctime"
diff - out <<'END'
== Rehearsal
The rehearsal made 0 additions, 0 edits, 0 renames, 1 deletion:
  logs/1.log: deleted file
== Real run, if nothing has changed meanwhile
OK. The real run made the same changes as the rehearsal.
END
