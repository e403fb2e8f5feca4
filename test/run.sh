#!/bin/sh
# Tests the output and exit codes of the built program, $PROGRAM. It runs in an empty folder.
set -eu

# Runs a command, saves what it prints in the files out and err, and checks its exit code.
expect_exit() {
  expected_code=$1
  shift
  code=0
  "$@" > out 2> err || code=$?
  if [ "$code" != "$expected_code" ]; then
    echo "$*: expected exit code $expected_code, but got $code: $(cat err)"
    exit 1
  fi
}

expect_text() {
  grep -qF -- "$2" "$1" || { echo "expected '$2' in $1, but got: $(cat "$1")"; exit 1; }
}

printf 'Sort loops=1 time=3\n  Scan on a loops=2 time=1\n' > fast
printf 'Sort loops=1 time=9\n  Scan on a loops=2 time=4\n' > slow
expect_exit 0 "$PROGRAM" fast slow
expect_text out '+6.000       2.000      8.000  2      2/2    matched  Scan on a'

# A plan may come through a pipe.
cat slow | expect_exit 0 "$PROGRAM" fast /dev/stdin
expect_text out 'Total: 3.000 -> 9.000 (+6.000)'

printf 'Sort loops=1 time=3\n\tScan on a loops=2 time=1\n' > tabs
expect_exit 1 "$PROGRAM" fast tabs
expect_text err 'tabs: line 2: bad indentation'

expect_exit 2 "$PROGRAM" fast missing
expect_text err 'no such file or folder'

if [ -w /dev/full ]; then
  expect_exit 3 sh -c '"$PROGRAM" fast slow > /dev/full'
  expect_text err 'the report is incomplete'
fi
