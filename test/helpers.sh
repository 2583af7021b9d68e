# Shared by the scripts beside this file. Each runs the built program, $PROGRAM, in an empty folder.
mkdir private
TMPDIR=$PWD/private
export TMPDIR

anything='--scope . --max-additions 99 --max-edits 99 --max-renames 99 --max-deletions 99'

fail() {
  echo "$case_name: $*"
  cat out err
  exit 1
}

# Starts a case with a fresh folder, data, and the script bin/job, whose body is the second argument.
begin() {
  case_name=$1
  rm -rf data bin
  mkdir -p data/logs bin
  for name in a b logs/1.log logs/2.log; do echo "$name" > "data/$name"; done
  printf '#!/bin/sh\nset -e\n%s\n' "$2" > bin/job
  chmod +x bin/job
}

# Lists all that's in data, with the times at which each last changed in any way.
listing() { find data -printf '%p %y %m %s %i %T@ %C@ %l\n' | sort; }

# Runs the program, saves what it prints in the files out and err, and checks its exit code.
expect_exit() {
  expected_code=$1
  shift
  code=0
  "$PROGRAM" "$@" > out 2> err || code=$?
  [ "$code" = "$expected_code" ] || fail "expected exit code $expected_code, but got $code"
  expect_no_copy
}

expect_no_copy() { [ -z "$(ls -A private)" ] || fail "the private copy was left behind"; }

expect_text() { grep -qF -- "$1" out err || fail "expected the text: $1"; }

# Expects a refusal for the reason in the first argument, which leaves data as it was.
expect_refusal() {
  reason=$1
  shift
  before=$(listing)
  expect_exit 1 "$@"
  expect_text "$reason"
  [ "$(listing)" = "$before" ] || fail "the original was changed"
}
