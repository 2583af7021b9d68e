#!/bin/sh
# Compares whole reports, for runs that have several findings at once.
set -e
. "$(dirname "$0")/helpers.sh"

begin_with_books() {
  case_name=$1
  rm -rf books
  mkdir -p books/logs
  echo 100 > books/ledger
  echo paid > books/logs/jan.log
  echo scrap > books/logs/jan.tmp
}

begin_with_books "every reason for a refusal, in order"
expect_exit 1 books /bin/sh --scope logs -- -c 'rm ledger; ln -s /nowhere out; exit 7'
diff - out <<'END'
== Rehearsal
The rehearsal made 1 addition, 0 edits, 0 renames, 1 deletion:
  ledger: deleted file
  out: added link to /nowhere
REFUSED. The real run was not started.
! the rehearsal exited with code 7
! ledger is outside the scope
! out is outside the scope
! 1 addition, but --max-additions is 0
! 1 deletion, but --max-deletions is 0
! after the rehearsal, out is a link to the absolute path /nowhere, which leads out of any copy
END

begin_with_books "changes that fit, and a process that's left behind"
expect_exit 1 books /bin/sh --scope logs --max-deletions 1 -- -c 'rm logs/jan.tmp; sleep 30 &'
diff - out <<'END'
== Rehearsal
The rehearsal made 0 additions, 0 edits, 0 renames, 1 deletion:
  logs/jan.tmp: deleted file
REFUSED. The real run was not started.
! the rehearsal left processes running, which were killed
END

begin_with_books "three kinds of surprise"
echo 'only the real run finds this' > flag
expect_exit 3 books /bin/sh --scope . --max-additions 1 --max-edits 1 --max-deletions 1 -- \
  -c 'if test -e "${PWD%/*}/flag"; then echo 2 >> ledger; echo b > stamp; else echo 1 >> ledger; echo a > stamp; rm logs/jan.tmp; fi'
diff - out <<'END'
== Rehearsal
The rehearsal made 1 addition, 1 edit, 0 renames, 1 deletion:
  ledger: edited (contents)
  logs/jan.tmp: deleted file
  stamp: added file
== Real run, if nothing has changed meanwhile
The real run made 1 addition, 1 edit, 0 renames, 0 deletions:
  ledger: edited (contents)
  stamp: added file
SURPRISE. The real run was not like the rehearsal.
! ledger: edited both times, but differently (contents)
! logs/jan.tmp: deleted file in the rehearsal, but untouched in the real run
! stamp: added both times, but differently (contents)
END

# The rest of the cases follow on from each other.
case_name="edits of the time alone"
rm -r books
mkdir -p books/inbox books/logs other
echo same > books/inbox/feb.csv
echo same > books/logs/jan.csv
echo 1.6 > 'books/new rates'
echo 1.5 > books/rates
echo 100 > other/ledger
expect_exit 0 books /bin/sh --scope '{inbox,logs}/???.csv' --max-edits 2 -- \
  -c 'touch -d @1700000000 inbox/feb.csv logs/jan.csv'
diff - out <<'END'
== Rehearsal
The rehearsal made 0 additions, 2 edits, 0 renames, 0 deletions:
  inbox/feb.csv: edited (time only)
  logs/jan.csv: edited (time only)
== Real run, if nothing has changed meanwhile
OK. The real run made the same changes as the rehearsal.
END

case_name="one of two identical files is moved, and a file is moved over another"
expect_exit 0 books /bin/sh --scope '**/*.csv' --scope '*rates' --max-edits 1 --max-renames 1 --max-deletions 2 \
  --backup kept -- -c "rm inbox/feb.csv; mv logs/jan.csv jan.csv; mv 'new rates' rates"
diff - out <<'END'
== Rehearsal
The rehearsal made 0 additions, 1 edit, 1 rename, 2 deletions:
  inbox/feb.csv: deleted file
  logs/jan.csv: renamed to jan.csv
  "new rates": deleted file
  rates: edited (contents)
== Real run, if nothing has changed meanwhile
OK. The real run made the same changes as the rehearsal.
The backup is in kept.
END

case_name="an undo of another folder"
expect_exit 2 other --undo kept
[ ! -s out ] && grep -q another err || fail "it wasn't turned down"

case_name="a run in the backup, which damages it"
expect_exit 0 kept /bin/sh --scope before/rates --max-edits 1 -- -c 'echo 9 >> before/rates'
diff - out <<'END'
== Rehearsal
The rehearsal made 0 additions, 1 edit, 0 renames, 0 deletions:
  before/rates: edited (contents)
== Real run, if nothing has changed meanwhile
OK. The real run made the same changes as the rehearsal.
END
expect_exit 2 books --undo kept
[ ! -s out ] && grep -q damaged err || fail "it wasn't turned down"
