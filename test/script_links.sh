#!/bin/sh
# Tries a SCRIPT that's a link.
set -e
. "$(dirname "$0")/helpers.sh"

begin "a script that goes by its own name" 'echo "I am ${0##*/}"
case ${0##*/} in list) ls logs;; *) rm logs/1.log;; esac'
cat bin/job > data/text
expect_exit 0 data /bin/sh --scope '{purge,list}' --max-additions 2 -- \
  -c 'cp text purge && chmod +x purge && ln -s purge list'
diff - out <<'END'
== Rehearsal
The rehearsal made 2 additions, 0 edits, 0 renames, 0 deletions:
  list: added link to purge
  purge: added file
== Real run, if nothing has changed meanwhile
OK. The real run made the same changes as the rehearsal.
END
expect_exit 0 data data/list --scope logs --max-deletions 1
diff - out <<'END'
== Rehearsal
I am list
1.log
2.log
The rehearsal changed nothing.
== Real run, if nothing has changed meanwhile
I am list
1.log
2.log
OK. The real run made the same changes as the rehearsal.
END

# As unxz is a link to xz. A shell that's given no name prints the one that it was started under.
begin "a compiled program" ''
ln -s /bin/sh bin/other
expect_exit 0 data bin/other -- -c 'echo "I am ${0##*/}"'
[ "$(grep -c '^I am other$' out)" = 2 ] || fail "it ran under another name"

begin "the text is searched through the link" 'cd ..'
ln -s job bin/other
expect_refusal "! line 3 of the script has .." data bin/other

begin "a script that's given as standard input" 'rm a'
expect_exit 2 data /dev/stdin $anything < bin/job
expect_text "name the script by its own path"
[ ! -s out ] || fail "it was rehearsed"
cat bin/job | expect_exit 2 data /dev/stdin $anything
[ ! -s out ] && [ -e data/a ] || fail "it was rehearsed from a pipe"
expect_exit 0 data /dev/fd/3 $anything 3< bin/job
[ ! -e data/a ] || fail "the real run didn't happen"
