#!/bin/sh
# Tests the output and exit codes of the built program, $PROGRAM. It runs in an empty folder.
set -eu

# Runs a command, saves what it prints in the files out and err, and checks its exit code.
expect_exit() {
  expected_code=$1
  shift
  code=0
  "$@" > out 2> err || code=$?
  if [ "$code" != "$expected_code" ]; then
    echo "$*: expected exit code $expected_code, but got $code: $(cat err)"
    exit 1
  fi
}

expect_text() {
  grep -qF -- "$2" "$1" || { echo "expected '$2' in $1, but got: $(cat "$1")"; exit 1; }
}

expect_exit 0 "$PROGRAM" --cores 2 --ticks 50 200:3:0 200:3:0 5:1:0 200:1:0
expect_text out '   2         5      1       50           no'

expect_exit 0 "$PROGRAM" --in-turns --ticks 10000
mv out first
expect_exit 0 "$PROGRAM" --in-turns --ticks 10000
cmp first out

# The longest run and sleep don't overflow.
expect_exit 0 "$PROGRAM" 0:72057594037927936:0 255:1:72057594037927936
expect_exit 0 "$PROGRAM" --slice 72057594037927936 --preempt \
  0:72057594037927936:0 255:1:72057594037927936

# A run may have exactly as many ticks as the limit.
expect_exit 0 "$PROGRAM" --cores 1 --ticks 10000000 --in-turns 5:10000000:0
cmp out - <<'END'
Tasks:
task  priority       run  sleep
   0         5  10000000      0

Picks of core 0:
tick  task  priority  waited
   0     0         5       0

Ticks waited at each priority:
priority  picks  still waiting  longest  mean
       5      1              0        0   0.0

Tasks that waited longer than 10 ticks: none
END

# The most picks, which takes the most memory, and more still with the options' columns.
expect_exit 0 "$PROGRAM" --cores 1 --ticks 10000000 255:1:0
tail -n 4 out > end
expect_text end '     255  10000000              0        0   0.0'

expect_exit 0 "$PROGRAM" --cores 1 --ticks 10000000 --slice 1 --preempt 255:2:0
tail -n 1 out > end
expect_text end '   0       255  10000000       0      0  5000000          0'

# Both limits at once.
expect_exit 0 "$PROGRAM" --cores 250 --ticks 40000 --random 999999 --in-turns 0:1:0
grep -F '     0         0  ' out > end
expect_text end '     0         0      1    40000           no'

# The longest warm-up doesn't hide the task that starves there.
expect_exit 0 "$PROGRAM" --cores 250 --ticks 40000 --warm-up 39999 --random 999999 --in-turns 0:1:0
grep -F '     0         0  ' out > end
expect_text end '     0         0      1    40000           no           yes'

# The most preemptions: on every core, in every other tick.
expect_exit 0 "$PROGRAM" --cores 256 --ticks 39062 --in-turns --preempt \
  $(yes 9:1:1 | head -n 256) $(yes 1:99999:0 | head -n 256)
tail -n 1 out > end
expect_text end ' 511         1  19531   19531      0       0      19530'

# A report that couldn't be written mustn't pass for one in which no task waited too long.
if [ -e /dev/full ]; then
  expect_exit 1 sh -c '"$PROGRAM" > /dev/full'
  expect_text err 'the output is incomplete'
  expect_exit 101 sh -c '"$PROGRAM" --help > /dev/full'
fi

expect_exit 2 "$PROGRAM" 256:1:0
expect_text err 'PRIORITY:RUN:SLEEP'

# The last of a long list is named, in one line, though it has a line break and isn't UTF-8.
expect_exit 2 "$PROGRAM" $(yes 5:1:0 | head -n 10000) "$(printf '5:\377\n:0')"
expect_text err 'task 10000 '
test "$(wc -l < err)" -eq 1
test ! -s out

expect_exit 0 "$PROGRAM" --help
expect_text out usage
