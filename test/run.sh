#!/bin/sh
# Tries the built program with real scripts.
set -e
. "$(dirname "$0")/helpers.sh"

begin "all four classes" 'echo working; echo n > new; echo more >> a; mv logs old; rm b'
expect_exit 0 data bin/job --scope . --max-additions 1 --max-edits 1 --max-renames 3 --max-deletions 1
diff - out <<'END'
== Rehearsal
working
The rehearsal made 1 addition, 1 edit, 3 renames, 1 deletion:
  a: edited (contents)
  b: deleted file
  logs: renamed to old
  logs/1.log: renamed to old/1.log
  logs/2.log: renamed to old/2.log
  new: added file
== Real run, if nothing has changed meanwhile
working
OK. The real run made the same changes as the rehearsal.
END
[ "$(cat data/a data/old/1.log | xargs)" = "a more logs/1.log" ] || fail "the real run didn't happen"

begin "limits and scope" 'rm logs/*'
expect_refusal "2 deletions, but --max-deletions is 1" data bin/job --scope logs --max-deletions 1
expect_refusal "logs/2.log is outside the scope" data bin/job --scope logs/1.log --max-deletions 2
expect_exit 0 data bin/job --scope 'logs/*.log' --max-deletions 2 --rehearse-only
[ -e data/logs/1.log ] || fail "the real run happened"

begin "a failure" 'rm a; exit 7'
expect_refusal "the rehearsal exited with code 7" data bin/job $anything

begin "a crash" 'kill -9 $$'
expect_refusal "the rehearsal was killed by signal 9" data bin/job $anything

begin "a process that's left behind" 'setsid sleep 30 &'
expect_refusal "the rehearsal left processes running" data bin/job $anything

begin "a script that can't start" ''
echo 'rm a' > bin/job
expect_refusal "the rehearsal couldn't be run" data bin/job $anything

begin "arguments, and no input" 'printf "<%s>" "$@" > new; cat >> new'
echo input | expect_exit 0 data bin/job $anything -- --force 'x y' ''
[ "$(cat data/new)" = "<--force><x y><>" ] || fail "it got $(cat data/new)"

begin "each run's script, working folder and arguments" 'echo "$0 in $(pwd -P) with $# $*" >> "$SEEN"'
here=$(pwd -P)
ln -s job bin/shortcut
SEEN=$here/seen expect_exit 0 data bin/shortcut one 'two words'
sed "s|$here/private/[^/]*|STAGE|g" seen > seen.plain
diff - seen.plain <<END
STAGE$here/bin/shortcut in STAGE$here/data with 2 one two words
$here/bin/shortcut in $here/data with 2 one two words
END

begin "a script that goes by age" 'find logs -type f -mtime +30 -delete'
touch -d '40 days ago' data/logs/1.log
expect_exit 0 data bin/job --scope logs --max-deletions 1
expect_text "logs/1.log: deleted file"

begin "a script that goes by access time" 'find logs -type f -atime -30 -delete'
touch -a -d '90 days ago' data/logs/1.log
expect_refusal "has -atime" data bin/job --scope logs --max-deletions 2

begin "an edit that hides its size and time" 'touch -r a b; echo z > a; touch -r b a; chmod 700 .'
expect_exit 0 data bin/job $anything
expect_text "a: edited (contents)"
expect_text ".: edited (mode"

begin "odd names" 'rm -- *x*'
touch "data/$(printf 'x\nOK.')" "data/$(printf 'x\377')" data/-x data/.partial-tree-of-x
expect_exit 0 data bin/job $anything
expect_text '"x\x0aOK.": deleted file'
expect_text '"x\xff": deleted file'

begin "a script that isn't repeatable" 'echo $$ > a; [ "$PWD" != "$ORIGINAL" ] || rm b'
ORIGINAL=$(pwd -P)/data expect_exit 3 data bin/job $anything
expect_text "! a: edited both times, but differently (contents)"
expect_text "! b: untouched in the rehearsal, but deleted file in the real run"
