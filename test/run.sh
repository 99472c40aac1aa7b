#!/bin/sh
# Tests the output and exit codes of the built program, $PROGRAM. It runs in an empty folder.
set -eu

# Runs a command, saves what it prints in the files out and err, and checks its exit code.
expect_exit() {
  expected_code=$1
  shift
  code=0
  "$@" > out 2> err || code=$?
  if [ "$code" != "$expected_code" ]; then
    echo "$*: expected exit code $expected_code, but got $code: $(cat err)"
    exit 1
  fi
}

expect_text() {
  grep -qF -- "$2" "$1" || { echo "expected '$2' in $1, but got: $(cat "$1")"; exit 1; }
}

cat > pole <<'END'
require 3
section steel diameter 48.3 wall 4 modulus 210 mass 0
tube pole steel 0,0 0,8
base pole 0,0
load pole 0,8 down 2
tie-point pole 0,4 stiffness 1000 repeat 2 by 0,4
END

expect_exit 3 "$PROGRAM" pole
expect_text err 'can move freely'
test ! -s out

echo 'tie 0,8' >> pole
expect_exit 0 "$PROGRAM" pole
expect_text out 'PASSES with 2 ties: the buckling factor is 8.917'

expect_exit 0 "$PROGRAM" pole --svg shape.svg
expect_text shape.svg '</svg>'

expect_exit 2 "$PROGRAM" - --svg pole < pole
expect_text pole 'tube pole'

expect_exit 1 "$PROGRAM" - --tolerant < pole
expect_text out 'Not tolerant'

expect_exit 2 "$PROGRAM" missing
expect_text err 'no such file or folder'

expect_exit 0 "$PROGRAM" --help
expect_text out usage
