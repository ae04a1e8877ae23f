#!/bin/sh
# Tests the output and exit codes of the built program, $PROGRAM. It runs in an empty folder.
set -eu

# Runs a command, saves what it prints in the files out and err, and checks its exit code.
expect_exit() {
  expected_code=$1
  shift
  code=0
  "$@" > out 2> err || code=$?
  if [ "$code" != "$expected_code" ]; then
    echo "$*: expected exit code $expected_code, but got $code: $(cat err)"
    exit 1
  fi
}

expect_text() {
  grep -qF -- "$2" "$1" || { echo "expected '$2' in $1, but got: $(cat "$1")"; exit 1; }
}

examples=$(dirname "$0")/../examples

expect_exit 0 "$PROGRAM" "$examples/small.txt"
diff "$examples/small.out" out

expect_exit 0 "$PROGRAM" --moves "$examples/reach.txt"
diff "$examples/reach-moves.out" out

printf 'row A B\nrow C\n' > uneven
expect_exit 1 "$PROGRAM" uneven
expect_text err 'line 2: this row has 1 crossing'

expect_exit 2 "$PROGRAM" missing
expect_text err 'no such file or folder'

expect_exit 3 sh -c '"$0" "$1" > /dev/full' "$PROGRAM" "$examples/small.txt"
expect_text err 'the output is incomplete'

expect_exit 0 "$PROGRAM" --help
expect_text out usage
expect_text out 'reach 0,4-6'
expect_text out 'moving a key to an empty crossing'
expect_text out '--min-weight N'
