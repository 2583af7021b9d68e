#!/bin/sh
# Tries --backup on a real disk.
set -e
. "$(dirname "$0")/helpers.sh"

expect_last_line() { [ "$(tail -n 1 out)" = "$1" ] || fail "expected the last line: $1"; }

begin "the name as it was typed" 'rm a'
expect_exit 0 data bin/job $anything --backup './bin/.//old one/'
expect_last_line 'The backup is in "./bin/.//old one/".'
[ "$(cat 'bin/old one/before/a')" = a ] || fail "a wasn't saved"
[ "$(stat -c %a 'bin/old one')" = 700 ] || fail "others may enter it"

begin "a surprise" 'rm a; [ ! -e "$SAVED" ]'
SAVED=$PWD/bin/saved expect_exit 3 data bin/job $anything --backup bin/saved
expect_last_line 'The backup is in bin/saved.'

begin "places that won't do" 'echo rehearsed'
ln -s ../data/logs bin/inside
ln -s nowhere bin/dangling
for place in data data/new data/logs/../new bin/inside/new bin/inside/../new bin bin/job bin/job/new \
  bin/dangling bin/dangling/ bin/none/new bin/none/../new bin/new/. . /; do
  expect_exit 2 data bin/job --backup "$place"
  [ ! -s out ] && grep -q backup err || fail "$place wasn't turned down"
done

begin "a place that's reached by a link" 'rm a'
mkdir bin/deep bin/deep/down
ln -s "$PWD/bin/deep/down" bin/link
expect_exit 0 data bin/job $anything --backup bin/link/../saved
[ -e bin/deep/saved/before/a ] || fail "a wasn't saved"

begin "no real run" 'rm a'
expect_exit 0 data bin/job $anything --backup bin/saved --rehearse-only
expect_last_line 'OK. The rehearsal fits the scope and limits. The real run was not asked for.'
expect_exit 1 data bin/job --backup bin/saved
expect_last_line '! 1 deletion, but --max-deletions is 0'
[ ! -e bin/saved ] || fail "a backup was left"

begin "a place that's spelled through the folder" 'rm a'
expect_exit 0 data bin/job $anything --backup data/logs/../../bin/saved
[ -e bin/saved/before/a ] || fail "a wasn't saved"
