#!/bin/sh
# Tests the output and exit codes of the built program, $PROGRAM. It runs in an empty folder.
set -eu

# Runs a command, saves what it prints in the files out and err, and checks its exit code.
expect_exit() {
  expected_code=$1
  shift
  code=0
  "$@" > out 2> err || code=$?
  if [ "$code" != "$expected_code" ]; then
    echo "$*: expected exit code $expected_code, but got $code: $(cat err)"
    exit 1
  fi
}

expect_text() {
  grep -qF -- "$2" "$1" || { echo "expected '$2' in $1, but got: $(cat "$1")"; exit 1; }
}

printf 'part hull mass 3 at 0 0 0\npart dish mass 1 at 0 1 0\n' > rock
expect_exit 1 "$PROGRAM" rock
expect_text out 'Balance point: x = 0, y = 1/4, z = 0'
expect_text out 'It can do 0 of the 12 maneuvers'

expect_exit 2 "$PROGRAM" missing
expect_text err 'no such file or folder'

with_output_closed() { "$@" >&-; }
expect_exit 3 with_output_closed "$PROGRAM" rock
expect_text err 'the output is incomplete'

expect_exit 0 "$PROGRAM" --help
expect_text out usage
