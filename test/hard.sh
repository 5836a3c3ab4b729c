#!/bin/sh
# Runs the built program, $PROGRAM, on programs that use up its effort, and some that nearly do.
set -eu
here=$(dirname "$0")
. "$here/helpers.sh"

# 14 threads take 100 locks in order, but for three pairs. One of those makes short cycles.
expect_exit 1 "$here/nearly-ordered.par"
expect_line out 'waits for m9, holding m15$'
expect_line out '^0 races, [1-9][0-9]* lock cycles, 0 lock misuses, [0-9]+ undecided$'

chain 18 'x += 1'
expect_refusal sets.par

# 2^40 rings that each need more than the two threads that run at once, and then an easy one.
awk 'BEGIN { n = 40
  for (i = 0; i <= n; i++) print "lock m" i ", left" i ", right" i
  print "fn two(lock a, lock b, lock c) { with a { with b {} } with b { with c {} } } fn f() {"
  for (i = 0; i < n; i++) {
    print "two(m" i ", left" i ", m" i + 1 ") two(m" i ", right" i ", m" i + 1 ")"
  }
  print "with m" n " { with m0 {} } } lock p, q, r"
  print "fn pq() { with p { with q {} } } fn qr() { with q { with r {} } }"
  print "fn rp() { with r { with p {} } }"
  print "fn main() { spawn pq() spawn qr() spawn rp() while ? { t = spawn f() f() join t } }"
}' > easy.par
expect_exit 1 easy.par
expect_line out '^lock cycle: p -> q -> r -> p$'
expect_line out '^0 races, 1 lock cycle, 0 lock misuses, 121 undecided$'

# Eleven layers of calls, where 25 waits are undecided with 146,410 sets of locks between them.
awk 'BEGIN { for (i = 0; i < 55; i++) { c = "with z {}"; k = i - i % 5 + 5
  if (i < 50) c = "f" k + i % 5 "() f" k + (i + 1) % 5 "() f" k + (i + 2) % 5 "()"
  print "lock m" i " fn f" i "() { with m" i " { " c " } }" }
  print "lock z fn main() { while ? { spawn f0() } with z { with m0 {} } }" }' > layers.par
expect_exit 1 layers.par
expect_line out '^0 races, 5 lock cycles, 0 lock misuses, 25 undecided$'

# Two jobs that a gate keeps apart, whose threads can each run under any of 2^$1 sets of locks.
gates() {
  awk -v n="$1" 'BEGIN { print "lock gate, a, b fn two(lock p, lock q) { with p { with q { } } }"
    for (i = 0; i < n; i++) { c = "f" i + 1 "()"
      print "lock g" i " fn f" i "() { if ? { with g" i " { t = spawn " c " join t } } else { " c " } }" }
    print "fn f" n "() { t = spawn two(a, b) join t t = spawn two(b, a) join t }"
    print "fn job() { with gate { f0() } } fn main() { spawn job() job() }" }' > gates.par
}

gates 11
expect_exit 0 gates.par
for size in 13 14; do
  gates $size
  expect_refusal gates.par
done

# These take a second or two, and are still answered.
chain 13 'x += 1'
expect_exit 1 sets.par
expect_line out '^1 race, 0 lock cycles, 0 lock misuses$'
awk 'BEGIN { n = 4000
  for (i = 0; i < n; i++) print "lock m" i
  print "fn eat(lock left, lock right) { with left { with right {} } }"
  print "lock gate fn main() { spawn dine() dine() } fn dine() { with gate {"
  for (i = 0; i < n; i++) print "t += spawn eat(m" i ", m" (i + 1) % n ")"
  print "join t } }" }' > diners.par
expect_exit 1 diners.par
expect_line out '^0 races, 1 lock cycle, 0 lock misuses$'
chain 18 ''
sed 's/fn main.*//' sets.par > downgrade.par
echo 'fn ab() { with a { with b {} } }
  fn main() { spawn ab() f0() with gate { downgrade gate with b { with a {} } } }' >> downgrade.par
expect_exit 1 downgrade.par
expect_line out '^0 races, 1 lock cycle, 0 lock misuses$'
chain 17 'with a { x += 1 }'
expect_exit 0 sets.par
expect_line out 'guarded by a'
