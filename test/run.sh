#!/bin/sh
# Tests the output and exit codes of the built program, $PROGRAM. It runs in an empty folder.
set -eu

# Runs a command, saves what it prints in the files out and err, and checks its exit code.
expect_exit() {
  expected_code=$1
  shift
  code=0
  "$@" > out 2> err || code=$?
  if [ "$code" != "$expected_code" ]; then
    echo "$*: expected exit code $expected_code, but got $code: $(cat err)"
    exit 1
  fi
}

expect_text() {
  grep -qF -- "$2" "$1" || { echo "expected '$2' in $1, but got: $(cat "$1")"; exit 1; }
}

echo 'shared x lock a fn main() { spawn f() f() } fn f() { with a { x += 1 } }' > safe.par
expect_exit 0 "$PROGRAM" safe.par
expect_text out 'guarded by a'

echo 'shared x fn main() { spawn f() f() } fn f() { x += 1 }' > racy.par
expect_exit 1 "$PROGRAM" - < racy.par
expect_text out 'race on x'

expect_exit 2 "$PROGRAM" missing
expect_text err 'no such file or folder'

expect_exit 0 "$PROGRAM" --help
expect_text out usage
