#!/bin/sh
# Runs the built program, $PROGRAM, on programs that use up its effort, and some that nearly do.
set -eu
here=$(dirname "$0")
. "$here/helpers.sh"

# 14 threads take 100 locks in order, but for three pairs. One of those makes short cycles.
expect_exit 1 "$here/nearly-ordered.par"
expect_line out 'waits for m9, holding m15$'
expect_line out '^0 races, [1-9][0-9]* lock cycles, 0 lock misuses, [0-9]+ undecided$'

chain 18 'x += 1'
expect_refusal sets.par

# An easy ring after a part that uses up the effort.
ring='lock p, q, r fn pq() { with p { with q {} } } fn qr() { with q { with r {} } }'
ladder 'spawn pq() spawn qr() spawn rp()' "$ring fn rp() { with r { with p {} } }"
expect_summary '0 races, 1 lock cycle, 0 lock misuses, 121 undecided' ladder.par
expect_line out '^lock cycle: p -> q -> r -> p$'

# Eleven layers of calls, where 25 waits are undecided with 146,410 sets of locks between them.
awk 'BEGIN { for (i = 0; i < 55; i++) { c = "with z {}"; k = i - i % 5 + 5
  if (i < 50) c = "f" k + i % 5 "() f" k + (i + 1) % 5 "() f" k + (i + 2) % 5 "()"
  print "lock m" i " fn f" i "() { with m" i " { " c " } }" }
  print "lock z fn main() { while ? { spawn f0() } with z { with m0 {} } }" }' > layers.par
expect_summary '0 races, 5 lock cycles, 0 lock misuses, 25 undecided' layers.par

# Two jobs that a gate keeps apart, whose threads can each run under any of 2^$1 sets of locks.
gates() {
  awk -v n="$1" 'BEGIN { print "lock gate, a, b fn two(lock p, lock q) { with p { with q { } } }"
    for (i = 0; i < n; i++) { c = "f" i + 1 "()"
      print "lock g" i " fn f" i "() { if ? { with g" i " { t = spawn " c " join t } } else { " c " } }" }
    print "fn f" n "() { t = spawn two(a, b) join t t = spawn two(b, a) join t }"
    print "fn job() { with gate { f0() } } fn main() { spawn job() job() }" }' > gates.par
}

gates 11
expect_exit 0 gates.par
for size in 13 14; do
  gates $size
  expect_refusal gates.par
done

# These take a second or two, and are still answered.
chain 13 'x += 1'
expect_summary '1 race, 0 lock cycles, 0 lock misuses' sets.par
awk 'BEGIN { n = 4000
  for (i = 0; i < n; i++) print "lock m" i
  print "fn eat(lock left, lock right) { with left { with right {} } }"
  print "lock gate fn main() { spawn dine() dine() } fn dine() { with gate {"
  for (i = 0; i < n; i++) print "t += spawn eat(m" i ", m" (i + 1) % n ")"
  print "join t } }" }' > diners.par
expect_summary '0 races, 1 lock cycle, 0 lock misuses' diners.par
chain 18 ''
sed 's/fn main.*//' sets.par > downgrade.par
echo 'fn ab() { with a { with b {} } }
  fn main() { spawn ab() f0() with gate { downgrade gate with b { with a {} } } }' >> downgrade.par
expect_summary '0 races, 1 lock cycle, 0 lock misuses' downgrade.par
chain 17 'with a { x += 1 }'
expect_exit 0 sets.par
expect_line out 'guarded by a'
