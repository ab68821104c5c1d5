#!/bin/sh
# Tests the output and exit codes of the built program, $PROGRAM. It runs in an empty folder.
set -e

printf 'pool_size,false_negative,false_positive\n40,1%%,0\n' > rates.csv

# Plans for 1,320 samples with these further options, and checks the exit code.
expect_exit() {
  expected=$1
  shift
  code=0
  "$PROGRAM" --samples 1320 --frequency 1% --material 2 "$@" > out 2> err || code=$?
  [ "$code" = "$expected" ] || { echo "$*: exit code $code, not $expected: $(cat err)"; exit 1; }
}

expect_text() {
  grep -qF -- "$2" "$1" || { echo "expected '$2' in $1, but got: $(cat "$1")"; exit 1; }
}

expect_exit 0 --rates rates.csv --max-miss-rate 2%
expect_text out 'Chosen: simple pools of 11'

expect_exit 1 --rates rates.csv --max-miss-rate 0.5%
expect_text err 'no layout meets the limit on misses'

expect_exit 2 --rates absent.csv --max-miss-rate 2%
expect_text err 'no such file or folder'

# Output that can't be written is reported.
if [ -w /dev/full ]; then
  ln -sf /dev/full out
  expect_exit 3 --rates rates.csv --max-miss-rate 2%
  expect_text err 'the output is incomplete'
fi
