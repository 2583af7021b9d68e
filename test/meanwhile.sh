#!/bin/sh
# Tries what can happen while a run is under way: edits, a second run and signals.
set -e
. "$(dirname "$0")/helpers.sh"
SIGNS=$PWD/signs
export SIGNS

# A script's line that waits until the test lets it go on, or for 30 seconds.
pause='touch "$SIGNS/paused"; for _ in $(seq 600); do [ -e "$SIGNS/go" ] && break; sleep 0.05; done'

start_and_wait_for_pause() {
  rm -rf signs
  mkdir signs
  "$PROGRAM" data bin/job $anything "$@" > first 2>&1 &
  running=$!
  for _ in $(seq 600); do [ -e signs/paused ] && return; sleep 0.05; done
  fail "it never paused"
}

expect_end() {
  code=0
  wait "$running" || code=$?
  cp first out
  : > err
  [ "$code" = "$1" ] || fail "expected exit code $1, but got $code"
  expect_no_copy
}

for edit in 'echo z > data/b' 'touch data/new' 'rm data/logs/1.log' 'chmod 700 data' \
  'mv data/b bin; mv bin/b data' 'ln data/b bin/b' 'echo >> bin/job' \
  'mv data bin/old; cp -a bin/old data'; do
  begin "during the rehearsal, $edit" "rm a; $pause"
  start_and_wait_for_pause
  eval "$edit"
  touch signs/go
  expect_end 1
  expect_text "since the rehearsal began"
  [ -e data/a ] || fail "the real run happened"
done

for edit in 'ln -sfn twin bin/job' 'ln -sfn twin bin/job; ln -sfn middle bin/job' \
  'ln -sfn twin bin/middle' 'echo >> bin/target'; do
  begin "during the rehearsal of a link, $edit" "rm a; $pause"
  cp -p bin/job bin/twin
  mv bin/job bin/target
  ln -s target bin/middle
  ln -s middle bin/job
  start_and_wait_for_pause
  eval "$edit"
  touch signs/go
  expect_end 1
  expect_text "! the script has changed since the rehearsal began"
  [ -e data/a ] || fail "the real run happened"
done

begin "a second run" "echo once >> a; $pause"
start_and_wait_for_pause
code=0
"$PROGRAM" data bin/job $anything > out 2> err || code=$?
[ "$code" = 2 ] || fail "expected exit code 2, but got $code"
expect_text "another run has locked the folder"
touch signs/go
expect_end 0
[ "$(grep -c once data/a)" = 1 ] || fail "it didn't run exactly once"

begin "a signal during the rehearsal" "trap 'exit 0' TERM; rm a; $pause"
start_and_wait_for_pause
kill -TERM "$running"
expect_end 143
expect_text "The real run was not started"
[ -e data/a ] || fail "the real run happened"

begin "a signal during a rehearsal that's slow to clean up" "trap 'sleep 6; exit 0' TERM; $pause"
start_and_wait_for_pause
kill -TERM "$running"
expect_end 143

begin "a signal during a rehearsal that has reached the original" "rm \"\$HIDDEN/a\"; $pause"
export HIDDEN="$PWD/data"
start_and_wait_for_pause
kill -TERM "$running"
expect_end 143
expect_text "! a has changed in the original"

begin "a signal during the real run" "rm a; case \$PWD in \"\$TMPDIR\"/*) ;; *) $pause ;; esac; rm b"
start_and_wait_for_pause
kill -TERM "$running"
expect_end 143
expect_text "! the real run was interrupted"
expect_text "! b: deleted file in the rehearsal, but untouched in the real run"

begin "a signal during a real run that has a backup" "rm a; case \$PWD in \"\$TMPDIR\"/*) ;; *) $pause ;; esac; rm b"
start_and_wait_for_pause --backup bin/saved
diff -r bin/saved/before/logs data/logs || fail "it doesn't have everything during the run"
kill -TERM "$running"
expect_end 143
expect_text "The backup is in bin/saved."
[ "$(ls bin/saved/before)" = a ] || fail "it wasn't trimmed to what was deleted"

begin "a report that can't be written" 'rm a'
code=0
"$PROGRAM" data bin/job $anything > /dev/full 2> err || code=$?
[ "$code" = 2 ] && [ -e data/a ] || fail "it went on, and exited with $code"
