#!/bin/sh
# Tests the output and exit codes of the built program, $PROGRAM. It runs in an empty folder.
set -eu

# Runs a command, saves what it prints in the files out and err, and checks its exit code.
expect_exit() {
  expected_code=$1
  shift
  code=0
  "$@" > out 2> err || code=$?
  if [ "$code" != "$expected_code" ]; then
    echo "$*: expected exit code $expected_code, but got $code: $(cat err)"
    exit 1
  fi
}

expect_text() {
  grep -qF -- "$2" "$1" || { echo "expected '$2' in $1, but got: $(cat "$1")"; exit 1; }
}

expect_exit 0 "$PROGRAM" --cores 2 --ticks 50 200:3:0 200:3:0 5:1:0 200:1:0
expect_text out '   2         5      1       50           no'

expect_exit 0 "$PROGRAM" --in-turns --ticks 10000
mv out first
expect_exit 0 "$PROGRAM" --in-turns --ticks 10000
cmp first out

# The longest run and sleep don't overflow.
expect_exit 0 "$PROGRAM" 0:72057594037927936:0 255:1:72057594037927936

# A report that couldn't be written mustn't pass for one in which no task waited too long.
if [ -e /dev/full ]; then
  expect_exit 1 sh -c '"$PROGRAM" > /dev/full'
  expect_text err 'the output is incomplete'
fi

expect_exit 2 "$PROGRAM" 256:1:0
expect_text err 'PRIORITY:RUN:SLEEP'

expect_exit 0 "$PROGRAM" --help
expect_text out usage
