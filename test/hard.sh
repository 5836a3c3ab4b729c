#!/bin/sh
# Runs the built program, $PROGRAM, on programs that use up its effort. Each takes a few seconds,
# and would take hours with no limit.
set -eu
here=$(dirname "$0")

# Runs the tool, saves what it prints in the files out and err, and checks its exit code.
expect_exit() {
  expected_code=$1
  shift
  code=0
  timeout 60 "$PROGRAM" "$@" > out 2> err || code=$?
  if [ "$code" != "$expected_code" ]; then
    echo "$*: expected exit code $expected_code, but got $code: $(cat err)"
    exit 1
  fi
}

expect_line() {
  grep -qE -- "$2" "$1" || { echo "expected '$2' in $1, but got: $(tail -n 3 "$1")"; exit 1; }
}

# 14 threads take 100 locks in order, but for three pairs. One of those makes short cycles.
expect_exit 1 "$here/nearly-ordered.par"
expect_line out 'waits for m9, holding m15$'
expect_line out '^0 races, [1-9][0-9]* lock cycles, 0 lock misuses, [0-9]+ undecided$'
