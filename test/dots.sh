#!/bin/sh
# Tries scripts and arguments that have two dots, on a folder that has neighbors to lose.
set -e
. "$(dirname "$0")/helpers.sh"

begin_with_neighbors() {
  begin "$@"
  rm -rf books statements
  mkdir -p books/logs statements
  echo j > books/logs/jan.tmp
  echo s > statements/feb.tmp
  echo l > ledger.tmp
}

expect_neighbors() {
  [ -e ledger.tmp ] && [ -e statements/feb.tmp ] || fail "a file outside the folder was deleted"
}

# Expects a refusal with no rehearsal, for exactly the reasons on standard input.
expect_reasons() {
  { echo "REFUSED. The real run was not started."; cat; } > expected
  code=0
  "$PROGRAM" "$@" > out 2> err || code=$?
  expect_neighbors
  [ "$code" = 1 ] && [ -e books/logs/jan.tmp ] || fail "it wasn't refused, and exited with $code"
  diff expected out || fail "the reasons differ"
  expect_no_copy
}

begin_with_neighbors "a search from the folder above" "find .. -name '*.tmp' -delete"
expect_reasons books bin/job --scope logs --max-deletions 1 <<'END'
! line 3 of the script has .., which could lead outside the folder
END
expect_reasons books /bin/sh --scope logs --max-deletions 1 -- -c "find .. -name '*.tmp' -delete" <<'END'
! the argument "find .. -name '*.tmp' -delete" has .., which could lead outside the folder
END

begin_with_neighbors "a removal with no scope or limits" 'rm -rf ../statements'
expect_reasons books bin/job <<'END'
! line 3 of the script has .., which could lead outside the folder
END

begin_with_neighbors "a script in the folder, which may be copied but not run" 'rm -rf ../statements ../ledger.tmp
echo Working...
# was: cd ..
rm logs/jan.tmp'
cat bin/job > books/text
expect_exit 0 books /bin/sh --scope job --max-additions 1 -- -c 'cp text job && chmod +x job'
diff - out <<'END'
== Rehearsal
The rehearsal made 1 addition, 0 edits, 0 renames, 0 deletions:
  job: added file
== Real run, if nothing has changed meanwhile
OK. The real run made the same changes as the rehearsal.
END
expect_reasons books books/job plain ../ledger.tmp --scope logs --max-deletions 1 <<'END'
! line 3 of the script has .., which could lead outside the folder
! line 5 of the script has .., which could lead outside the folder
! the argument ../ledger.tmp has .., which could lead outside the folder
END

begin_with_neighbors "dots that would stay inside, in a rehearsal alone" ''
expect_reasons books /bin/sh --scope . --max-renames 1 --rehearse-only -- -c 'cd logs && mv jan.tmp ../jan.tmp' <<'END'
! the argument "cd logs && mv jan.tmp ../jan.tmp" has .., which could lead outside the folder
END

begin_with_neighbors "several arguments" ''
expect_reasons books /bin/sh -- -c 'rm -f ${TOP:-..}/ledger.tmp' sh logs/.. <<'END'
! the argument "rm -f ${TOP:-..}/ledger.tmp" has .., which could lead outside the folder
! the argument logs/.. has .., which could lead outside the folder
END

begin_with_neighbors "dots that don't count" ''
expect_exit 0 books /bin/sh --scope logs --max-additions 1 -- -c 'echo 1..5 ... done.. ..x _.. > logs/a..b'
diff - out <<'END'
== Rehearsal
The rehearsal made 1 addition, 0 edits, 0 renames, 0 deletions:
  logs/a..b: added file
== Real run, if nothing has changed meanwhile
OK. The real run made the same changes as the rehearsal.
END

for script in /bin/sh books/../bin/job; do
  begin_with_neighbors "dots in FOLDER, with $script as SCRIPT" 'rm logs/jan.tmp'
  expect_exit 0 statements/../books "$script" --scope logs --max-deletions 1 -- -c 'rm logs/jan.tmp'
  diff - out <<'END'
== Rehearsal
The rehearsal made 0 additions, 0 edits, 0 renames, 1 deletion:
  logs/jan.tmp: deleted file
== Real run, if nothing has changed meanwhile
OK. The real run made the same changes as the rehearsal.
END
  expect_neighbors
done

begin_with_neighbors "a long script" ''
yes '# ..' | head -n 200000 >> bin/job
seq -f '! line %.0f of the script has .., which could lead outside the folder' 4 200003 > reasons
expect_reasons books bin/job < reasons
