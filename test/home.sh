#!/bin/sh
# Tries scripts and arguments that reach the folder through the user's home.
set -e
. "$(dirname "$0")/helpers.sh"
HOME=$(pwd -P)
export HOME

begin "a tilde in an argument" ''
expect_refusal '! the argument "cd ~/data && rm a" has to use a relative path' \
  data /bin/sh --rehearse-only -- -c 'cd ~/data && rm a'

for path in '~/data' '$HOME/data' '${HOME}/data' '"$HOME"/data' '"${HOME}/data"'; do
  begin "$path in the script" "rm $path/a"
  expect_refusal "! the script names $HOME/data, but has to use relative paths" data bin/job $anything
done

begin "a neighbor, and another variable" 'echo ~/data-old/a $MYHOME/data'
mkdir data-old
touch data-old/a
MYHOME=$HOME expect_exit 0 data bin/job

begin "no home, or a relative one" 'echo ~/data/a $HOME/data/a'
for home in . '' "${HOME#/}"; do HOME=$home expect_exit 0 data bin/job; done
unset HOME
expect_exit 0 data bin/job
