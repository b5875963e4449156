#!/bin/sh
# Tests the output and exit codes of the built program, $PROGRAM. It runs in an empty folder.
set -eu

# Runs the program, saves what it prints in the files out and err, and checks its exit code.
expect_exit() {
  expected_code=$1
  shift
  code=0
  "$PROGRAM" "$@" > out 2> err || code=$?
  if [ "$code" != "$expected_code" ]; then
    echo "$*: expected exit code $expected_code, but got $code: $(head -c 500 err)"
    exit 1
  fi
}

expect_line() {
  grep -qE -- "$2" "$1" || { echo "expected '$2' in $1, but got: $(tail -c 500 "$1")"; exit 1; }
}

cp "$(dirname "$0")/../examples/gearbox.txt" .
expect_exit 0 check gearbox.txt
expect_exit 0 gap gearbox.txt bearing2_face cover_lip
expect_line out '^total .* 0\.600 +0\.499 +1\.141$'
expect_exit 1 gap gearbox.txt cover_lip bearing2_face
expect_line out '^total .* -0\.600 +-1\.141 +-0\.499$'
expect_exit 4 gap gearbox.txt shoulder breather

# An answer that's lost mustn't pass for a verdict.
if [ -w /dev/full ]; then
  code=0
  "$PROGRAM" gap gearbox.txt bearing2_face cover_lip > /dev/full 2> err || code=$?
  [ "$code" = 2 ]
fi
