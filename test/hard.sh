#!/bin/sh
# Runs the built program, $PROGRAM, on programs that use up its effort. Each takes a few seconds,
# and would take hours with no limit.
set -eu
here=$(dirname "$0")

# Runs the tool, saves what it prints in the files out and err, and checks its exit code.
expect_exit() {
  expected_code=$1
  shift
  code=0
  timeout 60 "$PROGRAM" "$@" > out 2> err || code=$?
  if [ "$code" != "$expected_code" ]; then
    echo "$*: expected exit code $expected_code, but got $code: $(cat err)"
    exit 1
  fi
}

expect_line() {
  grep -qE -- "$2" "$1" || { echo "expected '$2' in $1, but got: $(tail -n 3 "$1")"; exit 1; }
}

# 14 threads take 100 locks in order, but for three pairs. One of those makes short cycles.
expect_exit 1 "$here/nearly-ordered.par"
expect_line out 'waits for m9, holding m15$'
expect_line out '^0 races, [1-9][0-9]* lock cycles, 0 lock misuses, [0-9]+ undecided$'

expect_refusal() {
  expect_exit 4 "$@"
  expect_line err '`f[0-9]*` .* too many sets of locks'
  [ ! -s out ] || { echo "$*: something was printed before the refusal"; exit 1; }
}

# Writes a chain of $1 functions that each call the next with and without a lock, and then run $2.
chain() {
  awk -v n="$1" -v last="$2" 'BEGIN {
    print "shared x lock a, b, gate"
    for (i = 0; i < n; i++) {
      call = "f" i + 1 "()"
      print "lock m" i " fn f" i "() { if ? { with m" i " { " call " } } else { " call " } }"
    }
    print "fn f" n "() { " last " } fn main() { spawn f0(); f0() }"
  }' > sets.par
}

# Each way for sets of locks to multiply has to be refused. First, in one function.
awk 'BEGIN {
  for (i = 0; i < 30; i++) print "lock m" i ", k" i
  print "fn main() { f() } fn f() {"
  for (i = 0; i < 30; i++) print "if ? { acquire m" i " } else { acquire k" i " }"
  print "}"
}' > sets.par
expect_refusal --show overlap sets.par

# Held at calls.
chain 30 ''
expect_refusal --show locks sets.par

# Passed as arguments, in every order.
awk 'BEGIN {
  for (i = 2; i < 12; i++) { rest = rest ", p" i; locks = locks ", m" i; typed = typed ", lock p" i }
  print "lock m0, m1" locks " fn main() { f(m0, m1" locks ") }"
  print "fn f(lock p0, lock p1" typed ") { if ? { f(p1, p0" rest ") f(p1" rest ", p0) } }"
}' > sets.par
expect_refusal sets.par

# Run under. The listings don't need those.
awk 'BEGIN { n = 30
  for (i = 0; i < n; i++) {
    fork = "t = spawn f" i + 1 "() join t"
    print "lock m" i " fn f" i "() { if ? { with m" i " { " fork " } } else { " fork " } }"
    rival = rival " with m" i " {}"
  }
  print "lock a, b fn f" n "() { with a { with b {} } }"
  print "fn main() { spawn f0() " rival " with b { with a {} } }"
}' > sets.par
expect_refusal sets.par
expect_exit 0 --show locks sets.par
expect_exit 0 --show overlap sets.par

# Few enough to find, but too many to compare: for races, for many statements' races, for guards and
# for cycles of two.
chain 18 'x += 1'
expect_refusal sets.par
chain 12 "$(yes 'x += 1' | head -n 200 | tr '\n' ' ')"
expect_refusal sets.par
chain 17 'with a { let seen = x }'
expect_refusal sets.par
chain 15 'with gate { with a { with b {} } with b { with a {} } }'
expect_refusal sets.par

# These take a second or two, and are still answered.
chain 13 'x += 1'
expect_exit 1 sets.par
expect_line out '^1 race, 0 lock cycles, 0 lock misuses$'
chain 17 'with a { x += 1 }'
expect_exit 0 sets.par
expect_line out 'guarded by a'
