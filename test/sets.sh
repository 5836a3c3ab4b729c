#!/bin/sh
# Runs the built program, $PROGRAM, on each way for sets of locks to multiply. All are refused.
set -eu
here=$(dirname "$0")
. "$here/helpers.sh"

# Taken in one function.
awk 'BEGIN {
  for (i = 0; i < 30; i++) print "lock m" i ", k" i
  print "fn main() { f() } fn f() {"
  for (i = 0; i < 30; i++) print "if ? { acquire m" i " } else { acquire k" i " }"
  print "}"
}' > sets.par
expect_refusal --show overlap sets.par

# Taken in either mode.
awk 'BEGIN {
  for (i = 0; i < 30; i++) print "lock m" i
  print "fn main() { f() } fn f() {"
  for (i = 0; i < 30; i++) print "if ? { acquire m" i " } else { acquire shared m" i " }"
  print "}"
}' > sets.par
expect_refusal sets.par

# Downgraded or not.
awk 'BEGIN {
  for (i = 0; i < 30; i++) print "lock m" i
  print "fn main() { f() } fn f() {"
  for (i = 0; i < 30; i++) print "acquire m" i " if ? { downgrade m" i " }"
  print "}"
}' > sets.par
expect_refusal sets.par

# Held at calls.
chain 30 ''
expect_refusal --show locks sets.par

# Passed as arguments, in every order.
awk 'BEGIN {
  for (i = 2; i < 12; i++) { rest = rest ", p" i; locks = locks ", m" i; typed = typed ", lock p" i }
  print "lock m0, m1" locks " fn main() { f(m0, m1" locks ") }"
  print "fn f(lock p0, lock p1" typed ") { if ? { f(p1, p0" rest ") f(p1" rest ", p0) } }"
}' > sets.par
expect_refusal sets.par

# Passed to threads, one for each pair of $size locks. The larger ones are stopped before they're all
# in graphs.
for size in 256 5000; do
  awk -v n=$size 'BEGIN { print "fn move(lock p, lock q) { with p { } with q { } } fn from(lock p) {"
    for (i = 0; i < n; i++) print "spawn move(p, m" i ")"
    print "} fn main() { while ? {"
    for (i = 0; i < n; i++) print "from(m" i ")"
    print "} }"
    for (i = 0; i < n; i++) print "lock m" i
  }' > sets.par
  expect_exit 4 sets.par
  expect_line err '`move` is passed too many sets of locks and variables'
done

# Run under. The listings don't need those.
awk 'BEGIN { n = 30
  for (i = 0; i < n; i++) {
    fork = "t = spawn f" i + 1 "() join t"
    print "lock m" i " fn f" i "() { if ? { with m" i " { " fork " } } else { " fork " } }"
    rival = rival " with m" i " {}"
  }
  print "lock a, b fn f" n "() { with a { with b {} } }"
  print "fn main() { spawn f0() " rival " with b { with a {} } }"
}' > sets.par
expect_refusal sets.par
expect_exit 0 --show locks sets.par
expect_exit 0 --show overlap sets.par

# Run under, as downgrades leave them.
awk 'BEGIN {
  for (i = 0; i < 11; i++) {
    print "lock m" i
    taken = taken " acquire m" i; changed = changed " if ? { downgrade m" i " }"
  }
  print "lock a, b fn f1() { with a { with b {} } } fn f0() {" taken
  for (i = 0; i < 50; i++) print "t += spawn f1()"
  print changed " join t } fn main() { spawn f0() spawn f0() with b { with a {} } }"
}' > sets.par
expect_refusal sets.par

# Few enough to find, but too many to compare: for races, for many statements' races, for guards and
# for cycles of two.
chain 15 'x += 1'
expect_refusal sets.par
chain 12 "$(yes 'x += 1' | head -n 200 | tr '\n' ' ')"
expect_refusal sets.par
chain 17 'with a { let seen = x }'
expect_refusal sets.par
chain 15 'with gate { with a { with b {} } with b { with a {} } }'
expect_refusal sets.par

# Every access has the lock here, but the readers' writes still have to be compared.
chain 15 'with shared a { x += 1 }'
expect_refusal sets.par
