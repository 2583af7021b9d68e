#!/bin/sh
# Tries --undo, beginning with several runs of one folder that are undone out of order.
set -e
. "$(dirname "$0")/helpers.sh"

case_name="three runs"
mkdir -p books/inbox books/logs
echo 'the ledger' > books/ledger
echo 7 > books/totals
echo 1.5 > books/rates
echo feb > books/inbox/feb.csv
echo jan > books/logs/jan.log
echo 'only the real run finds this' > flag
old_files() { (cd "$1" && stat -c '%n %a %y' ledger logs logs/jan.log totals && cat ledger logs/jan.log totals); }
at_first=$(old_files books)

expect_exit 3 books /bin/sh --backup first --scope logs --scope totals --max-renames 1 --max-edits 1 \
  --max-additions 1 -- -c 'mv logs/jan.log logs/jan.old; echo 9 > totals; echo ran > logs/done; if test -e "${PWD%/*}/flag"; then rm ledger; exit 4; fi'
diff - out <<'END'
== Rehearsal
The rehearsal made 1 addition, 1 edit, 1 rename, 0 deletions:
  logs/done: added file
  logs/jan.log: renamed to logs/jan.old
  totals: edited (contents)
== Real run, if nothing has changed meanwhile
The real run made 1 addition, 1 edit, 1 rename, 1 deletion:
  ledger: deleted file
  logs/done: added file
  logs/jan.log: renamed to logs/jan.old
  totals: edited (contents)
SURPRISE. The real run was not like the rehearsal.
! the real run exited with code 4
! ledger: untouched in the rehearsal, but deleted file in the real run
The backup is in first.
END

one_each='--scope . --max-additions 1 --max-edits 1 --max-deletions 1'
expect_exit 0 books /bin/sh --backup 'second one' $one_each -- -c 'mkdir old && rm inbox/feb.csv && echo 1.6 >> rates'
diff - out <<'END'
== Rehearsal
The rehearsal made 1 addition, 1 edit, 0 renames, 1 deletion:
  inbox/feb.csv: deleted file
  old: added folder
  rates: edited (contents)
== Real run, if nothing has changed meanwhile
OK. The real run made the same changes as the rehearsal.
The backup is in "second one".
END

expect_exit 0 books /bin/sh $one_each -- -c 'echo note > old/note && echo 1.7 >> rates && rmdir inbox'
diff - out <<'END'
== Rehearsal
The rehearsal made 1 addition, 1 edit, 0 renames, 1 deletion:
  inbox: deleted folder
  old/note: added file
  rates: edited (contents)
== Real run, if nothing has changed meanwhile
OK. The real run made the same changes as the rehearsal.
END

expect_exit 1 books --undo 'second one'
diff - out <<'END'
REFUSED. Nothing was undone.
! inbox has changed since the real run
! old/note has changed since the real run
! rates has changed since the real run
END

expect_exit 0 books --undo first
diff - out <<'END'
== Undo
The undo made 1 addition, 1 edit, 1 rename, 1 deletion:
  ledger: added file
  logs/done: deleted file
  logs/jan.old: renamed to logs/jan.log
  totals: edited (contents)
OK. The real run has been undone.
END

expect_exit 0 books --undo first
diff - out <<'END'
== Undo
The undo changed nothing.
OK. The real run has been undone.
END

expect_exit 0 books /bin/sh --backup third --rehearse-only -- -c 'cat ledger totals logs/jan.log rates old/note; ls logs'
diff - out <<'END'
== Rehearsal
the ledger
7
jan
1.5
1.6
1.7
note
jan.log
The rehearsal changed nothing.
OK. The rehearsal fits the scope and limits. The real run was not asked for.
END

expect_exit 2 books /bin/sh --backup books/logs/saved --scope . --max-deletions 1 -- -c 'rm ledger'
[ ! -s out ] && grep -q backup err || fail "a backup in the folder wasn't turned down"
[ "$(cd first/before && find . | sort | xargs)" = ". ./ledger ./logs ./logs/jan.log ./totals" ] || fail "first has more"
[ "$(old_files first/before)" = "$at_first" ] || fail "first's files aren't as they were"
[ ! -e third ] || fail "third was left"

begin "other spellings" 'mv logs old'
expect_exit 0 --backup bin/saved data bin/job $anything
ln -s ../data bin/shortcut
mv bin/saved bin/moved
expect_exit 0 --undo bin/moved/ bin/shortcut
expect_text "old: renamed to logs"

begin "backups that won't do" 'rm a'
expect_exit 0 data bin/job $anything --backup bin/saved
before=$(listing)
cp -a data bin/twin
expect_exit 2 bin/twin --undo bin/saved
expect_text "the backup is of another folder"
code=0
flock data "$PROGRAM" data --undo bin/saved > out 2> err || code=$?
[ "$code" = 2 ] || fail "it didn't mind the lock"
echo z > bin/saved/before/a
for place in bin/saved bin bin/job bin/none; do
  expect_exit 2 data --undo "$place"
  [ ! -s out ] && [ "$(listing)" = "$before" ] || fail "$place was used"
done
