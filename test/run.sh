#!/bin/sh
# Tests the output and exit codes of the built program, $PROGRAM. It runs in an empty folder.
set -e
set -u

# Runs a command, saves what it prints in the files out and err, and checks its exit code.
expect_exit() {
  expected_code=$1
  shift
  code=0
  "$@" > out 2> err || code=$?
  if [ "$code" != "$expected_code" ]; then
    echo "$*: expected exit code $expected_code, but got $code: $(cat err)"
    exit 1
  fi
}

expect_text() {
  grep -qF -- "$2" "$1" || { echo "expected '$2' in $1, but got: $(cat "$1")"; exit 1; }
}

printf 'A: round\ngrid\nAA.\n' > in
expect_exit 0 "$PROGRAM" in maps
test -s maps/height.ppm
expect_text out '3 by 1 pixels'

# A drawing that's refused leaves the earlier maps as they were.
cp maps/height.ppm earlier.ppm
printf 'A: round\nB: flat\nA in front of B\nB in front of A\ngrid\nAB\n' > circle
expect_exit 1 "$PROGRAM" circle maps
expect_text err 'A in front of B in front of A'
cmp earlier.ppm maps/height.ppm

expect_exit 2 "$PROGRAM" missing maps
expect_text err 'no such file or folder'

expect_exit 0 "$PROGRAM" --help
expect_text out usage
expect_text out '--gray H'
