#!/bin/sh
# Tries the ways in which a rehearsal could get out of its copy.
set -e
. "$(dirname "$0")/helpers.sh"
here=$(pwd -P)

begin "symbolic links" 'echo more >> current'
ln -s ./logs/../logs/./1.log data/current
expect_exit 0 data bin/job $anything
expect_text "logs/1.log: edited (contents)"
for target in ../outside ../data/a "$here/data/a" logs/../..; do
  ln -sfn "$target" data/current
  expect_refusal "! current is a link to" data bin/job $anything
done
[ ! -e outside ] || fail "it wrote through a link"

begin "a link that leads outside once it's moved" 'mv logs/up .'
ln -s ../a data/logs/up
expect_refusal "after the rehearsal, up is a link to ../a" data bin/job $anything

begin "hard links" 'echo more >> a'
ln data/a data/twin
expect_exit 0 data bin/job $anything
expect_text "twin: edited (contents)"
ln data/a bin/third
expect_refusal "a has a hard link outside the folder" data bin/job $anything

begin "a pipe" ''
mkfifo data/pipe
expect_refusal "pipe is a pipe" data bin/job $anything

begin "an absolute path in the script" "rm $here/data/a"
expect_refusal "has to use relative paths" data bin/job $anything

begin "an absolute path in an argument, spelled through a link" 'rm "$1"'
ln -s "$here/data" bin/shortcut
expect_refusal "has to use a relative path" "$here/bin/shortcut/" bin/job "$here/bin/shortcut/a" $anything

begin "an absolute path through a link, where FOLDER is relative" "rm $here/bin/shortcut/a"
ln -s "$here/data" bin/shortcut
expect_refusal "has to use relative paths" bin/shortcut bin/job --rehearse-only

begin "an absolute path that touches its option" "sort -o$here/data/a b"
expect_refusal "has to use relative paths" data bin/job --rehearse-only

begin "an absolute path with an escaped space" "rm $here/data/old\\ logs/1.log"
mv data/logs "data/old logs"
expect_refusal "has to use relative paths" "data/old logs" bin/job --rehearse-only

begin "an absolute path that can't be seen beforehand" 'rm "$HIDDEN/a"'
HIDDEN=$here/data expect_exit 1 data bin/job $anything
expect_text "! a has changed in the original"

begin "a rehearsal that empties the original, with the script in it" 'rm -r "$HIDDEN"/*'
mv bin/job data/job
HIDDEN=$here/data expect_exit 2 data data/job --rehearse-only
expect_text "! logs/1.log has changed in the original"

# These scripts climb by a variable, so there's nothing in their text to give them away.
export UP=..

begin "a script that goes up and back" 'rm "$UP/data/a"'
expect_refusal "1 deletion" data bin/job --scope .

begin "a script that writes beside the folder" 'mv a "$UP/moved"'
expect_refusal "would change $here/moved" data bin/job $anything
[ ! -e moved ] || fail "it wrote outside the folder"

begin "a script that opens up the folder above" 'chmod 777 "$UP"'
expect_refusal "would change $here, which is outside" data bin/job $anything

# README.md warns of this. The copy has no neighbors, so the rehearsal finds nothing to change.
begin "a script that changes what's already beside the folder" 'cd "$(dirname "$PWD")"
rm -f gone
if [ -e edited ]; then echo more >> edited; fi'
touch gone edited
expect_exit 0 data bin/job --rehearse-only
[ -e gone ] && [ ! -s edited ] || fail "the rehearsal reached outside"
expect_exit 0 data bin/job
expect_text "The rehearsal changed nothing."
[ ! -e gone ] && [ -s edited ] || fail "README.md says that the real run reaches outside"

begin "a script that finds the folder from its own place" 'cd "$(dirname "$0")/$UP/data"; rm a'
expect_refusal "1 deletion" data bin/job --scope .
expect_exit 0 data bin/job $anything

begin "a script inside the folder" 'cd "$(dirname "$0")"; rm a "$PWD/b"'
mv bin/job data/job
expect_refusal "2 deletions" data data/job --scope .
(cd data && "$PROGRAM" . job $anything > ../out 2> ../err) || fail "it failed from inside the folder"
[ ! -e data/a ] || fail "the real run didn't happen"

begin "the shell's last folder" 'cd - && rm a'
export OLDPWD="$here/data"
expect_refusal "REFUSED" data bin/job --scope .

begin "a temporary folder inside the folder" ''
TMPDIR=$here/data/logs expect_exit 2 data bin/job
expect_text "set TMPDIR"

begin "a script that removes the folder itself" 'rm -r "$UP/data"'
expect_exit 2 data bin/job $anything
expect_text "its copy couldn't be read afterward"
[ -e data/a ] || fail "the real run happened"

# Removing the copy unlocks and deletes all that's on the stage, so it mustn't follow a link.
export HIDDEN="$here/data"

begin "a script that leaves links to the original" 'ln -s "$HIDDEN" top; ln -s "$HIDDEN/logs" "$UP/beside"'
expect_refusal "after the rehearsal, top is a link to the absolute path" data bin/job $anything

begin "a script that swaps its copy for a link to the original" 'cd "$UP"; rm -r data; ln -s "$HIDDEN" data'
before=$(listing)
expect_exit 2 data bin/job $anything
expect_text "its copy couldn't be read afterward"
[ "$(listing)" = "$before" ] || fail "the original was changed"
