#!/bin/sh
# Tests the output and exit codes of the built program, $PROGRAM. It runs in an empty folder.
set -eu

# Runs a command, saves what it prints in the files out and err, and checks its exit code.
expect_exit() {
  expected_code=$1
  shift
  code=0
  "$@" > out 2> err || code=$?
  if [ "$code" != "$expected_code" ]; then
    echo "$*: expected exit code $expected_code, but got $code: $(cat err)"
    exit 1
  fi
}

expect_text() {
  grep -qF -- "$2" "$1" || { echo "expected '$2' in $1, but got: $(cat "$1")"; exit 1; }
}

printf 'id,sites\na,1\n' > cases
printf 'id,fee\na,5\n' > old
expect_exit 0 "$PROGRAM" cases old old
expect_text out 'Cases compared'

printf 'id,fee\na,6\n' > new
expect_exit 1 "$PROGRAM" cases old new
expect_text out UNEXPLAINED

printf 'id,fee\na,\243 5\n' > latin1
expect_exit 2 "$PROGRAM" cases old latin1
expect_text err UTF-8

if [ -w /dev/full ]; then
  expect_exit 3 sh -c '"$PROGRAM" cases old new > /dev/full'
  expect_text err incomplete
fi

expect_exit 2 "$PROGRAM" cases old missing
expect_text err 'no such file or folder'

expect_exit 0 "$PROGRAM" --help
expect_text out usage
