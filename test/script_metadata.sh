#!/bin/sh
# Tries scripts that go by their own date and permissions.
set -e
. "$(dirname "$0")/helpers.sh"

case_name="a script's own date"
mkdir -p books/logs books/archive tools
echo 100 > books/ledger
echo paid > books/logs/jan.log
echo scrap > books/logs/jan.tmp
printf '#!/bin/sh\nfind logs -type f ! -newer "$0" -delete\n' > tools/prune.sh
printf '#!/bin/sh\ncp "$0" archive/\n' > tools/keep.sh
printf '#!/bin/sh\nstat -c "%%a %%Y" "$0"\n' > tools/show.sh
chmod 755 tools/prune.sh tools/keep.sh
chmod 750 tools/show.sh
touch -d @4070908800 tools/prune.sh
touch -d @1700000000 tools/show.sh

echo yes | expect_exit 1 books tools/prune.sh --ask
diff - out <<'END'
== Rehearsal
The rehearsal made 0 additions, 0 edits, 0 renames, 2 deletions:
  logs/jan.log: deleted file
  logs/jan.tmp: deleted file
REFUSED. The real run was not started.
! logs/jan.log is outside the scope
! logs/jan.tmp is outside the scope
! 2 deletions, but --max-deletions is 0
END

expect_exit 0 books tools/show.sh
diff - out <<'END'
== Rehearsal
750 1700000000
The rehearsal changed nothing.
== Real run, if nothing has changed meanwhile
750 1700000000
OK. The real run made the same changes as the rehearsal.
END

expect_exit 0 books tools/keep.sh --scope archive --max-additions 1
diff - out <<'END'
== Rehearsal
The rehearsal made 1 addition, 0 edits, 0 renames, 0 deletions:
  archive/keep.sh: added file
== Real run, if nothing has changed meanwhile
OK. The real run made the same changes as the rehearsal.
END

echo yes | expect_exit 0 books tools/prune.sh --scope logs --max-deletions 2 --ask
diff - out <<'END'
== Rehearsal
The rehearsal made 0 additions, 0 edits, 0 renames, 2 deletions:
  logs/jan.log: deleted file
  logs/jan.tmp: deleted file
Go ahead with the real run? Type yes or no.
== Real run, if nothing has changed meanwhile
OK. The real run made the same changes as the rehearsal.
END
