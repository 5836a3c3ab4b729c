#!/bin/sh
# Runs the built program, $PROGRAM, on large programs of the shapes that strain each analysis.
set -eu
. "$(dirname "$0")/helpers.sh"

# Checks the summary for what the awk program $2 prints.
check() {
  awk "BEGIN { $2 }" > large.par
  (expect_summary "$1" large.par) || { echo "for: $2"; exit 1; }
}

# A chain of 100,000 calls.
check "$clean" 'n = 100000
  for (i = 0; i < n; i++) print "fn f" i "() { with a { x += 1 } f" i + 1 "() }"
  print "fn f" n "() {} fn main() { spawn f0() f0() } shared x lock a"'

# A helper that is called under each of 20,000 locks.
check "$clean" 'n = 20000
  for (i = 0; i < n; i++) print "lock m" i
  print "shared x lock a fn log() { with a { x += 1 } } fn main() { spawn f() f() } fn f() {"
  for (i = 0; i < n; i++) print "with m" i " { log() }"
  print "}"'

# Blocks nested as deep as they may be.
check "$clean" 'n = 999
  for (i = 0; i < n; i++) print "lock m" i
  print "shared x fn main() { spawn f() f() } fn f() {"
  for (i = 0; i < n; i++) print "with m" i " { x += 1"
  for (i = 0; i <= n; i++) print "}"'

# A ring of 5,000 philosophers.
check '0 races, 1 lock cycle, 0 lock misuses' 'n = 5000
  for (i = 0; i < n; i++) print "lock m" i
  print "fn eat(lock left, lock right) { with left { with right {} } } fn main() {"
  for (i = 0; i < n; i++) print "spawn eat(m" i ", m" (i + 1) % n ")"
  print "}"'

# Every order of 100 locks, which makes more cycles than could ever be listed.
orders='n = 100
  for (i = 0; i < n; i++) print "lock m" i
  print "fn f() {"
  for (i = 0; i < n; i++) for (j = 0; j < n; j++) if (i != j) print "with m" i " { with m" j " {} }"
  print "} lock gate fn gated() { with gate { f() } }"'
check '0 races, 4,950 lock cycles, 0 lock misuses' "$orders"'
  print "fn main() { while ? { spawn f() } }"'
check "$clean" "$orders"'
  print "fn main() { while ? { spawn gated() } }"'

# 16 threads that take 200 locks in order, but for a few pairs that would need far more threads.
check "$clean" 'n = 200; threads = 16
  for (i = 0; i < n; i++) print "lock m" i
  for (t = 0; t < threads; t++) {
    print "fn f" t "() { with m" n - 1 - t " { with m" t " {} }"
    for (i = 0; i < n - 4; i++) print "with m" i " { with m" i + 1 + (i + t) % 4 " {} }"
    print "}"
    spawns = spawns " spawn f" t "()"
  }
  print "fn main() {" spawns " }"'

# The effort has to run out, and none of the ladder's rings may be called a lock cycle.
ladder '' ''
expect_summary "$clean, 121 undecided" ladder.par

# 2,000 philosophers, all under one hold of a lock that two threads take.
check '0 races, 1 lock cycle, 0 lock misuses' 'n = 2000
  for (i = 0; i < n; i++) print "lock m" i
  print "fn eat(lock left, lock right) { with left { with right {} } }"
  print "lock gate fn main() { spawn dine() dine() } fn dine() { with gate {"
  for (i = 0; i < n; i++) print "t += spawn eat(m" i ", m" (i + 1) % n ")"
  print "join t } }"'

# 2,000 joins of one kind of thread, which each make a cycle with their own child alone.
check '0 races, 2,000 lock cycles, 0 lock misuses' 'n = 2000
  for (i = 0; i < n; i++) {
    print "lock g" i " fn f" i "() { with g" i " { t = spawn work() with m { join t } } }"
  }
  print "lock m fn work() { with m {} } fn main() { while ? {"
  for (i = 0; i < n; i++) print "spawn f" i "()"
  print "} }"'

# A chain of 2,000 threads that each join the next, under a lock that prevents or makes a cycle.
chain='n = 2000
  for (i = 0; i < n; i++) print "fn f" i "() { t = spawn f" i + 1 "() join t }"
  print "lock gate, a, b fn f" n "() { with a { with b {} } with b { with a {} } }"'
check "$clean" "$chain"'
  print "fn main() { spawn gated() gated() } fn gated() { with gate { f0() } }"'
check '0 races, 2 lock cycles, 0 lock misuses' "$chain"'
  print "fn main() { with a { f0() } }"'

# 100 levels of threads that are each started with and without a lock that nothing else takes.
check '0 races, 1 lock cycle, 0 lock misuses' 'n = 100
  for (i = 0; i < n; i++) {
    fork = "t = spawn f" i + 1 "() join t"
    print "lock m" i " fn f" i "() { if ? { with m" i " { " fork " } } else { " fork " } }"
  }
  print "lock a, b fn f" n "() { with a { with b {} } }"
  print "fn main() { spawn f0() with b { with a {} } }"'

# Readers that take 100 locks in every order, with no writer.
check "$clean" 'n = 100
  for (i = 0; i < n; i++) print "lock m" i
  print "fn main() { while ? { spawn f() } } fn f() {"
  for (i = 0; i < n; i++) for (j = 0; j < n; j++) {
    if (i != j) print "with shared m" i " { with shared m" j " {} }"
  }
  print "}"'

# A ring of 2,000 readers, with a writer between each two.
check '0 races, 1 lock cycle, 0 lock misuses' 'n = 2000
  for (i = 0; i < n; i++) print "lock m" i
  print "fn look(lock left, lock right) { with shared left { with shared right {} } }"
  print "fn write(lock own) { with own {} } fn main() {"
  for (i = 0; i < n; i++) print "spawn look(m" i ", m" (i + 1) % n ") spawn write(m" i ")"
  print "}"'

# 2,000 statements that can each be the writer between two readers.
check '0 races, 2,000 lock cycles, 0 lock misuses' 'n = 2000
  for (i = 0; i < n; i++) print "fn w" i "() { with b {} }"
  print "lock a, b fn one() { with a { with shared b {} } } fn two() { with shared b { with a {} } }"
  print "fn main() { spawn one() spawn two()"
  for (i = 0; i < n; i++) print "spawn w" i "()"
  print "}"'

# A cache that is read and written under each of 20,000 other locks.
check "$clean" 'n = 20000
  for (i = 0; i < n; i++) print "lock m" i
  print "shared x lock a fn use() { with shared a { let seen = x } with a { x += 1 } }"
  print "fn main() { spawn f() f() } fn f() {"
  for (i = 0; i < n; i++) print "with shared m" i " { use() }"
  print "}"'

# 100 levels of threads that are each started with and without a lock that only readers take.
check '0 races, 1 lock cycle, 0 lock misuses' 'n = 100
  for (i = 0; i < n; i++) {
    fork = "t = spawn f" i + 1 "() join t"
    print "lock m" i " fn f" i "() { if ? { with shared m" i " { " fork " } } else { " fork " } }"
  }
  print "lock a, b fn f" n "() { with a { with b {} } }"
  print "fn main() { spawn f0() spawn f0() with b { with a {} } }"'

# 2,000 philosophers under one hold, which is downgraded to let the last one in.
check '0 races, 1 lock cycle, 0 lock misuses' 'n = 2000
  for (i = 0; i < n; i++) print "lock m" i
  print "fn eat(lock left, lock right) { with left { with right {} } } lock gate"
  print "fn last() { with shared gate { eat(m" n - 1 ", m0) } } fn main() { spawn last() with gate {"
  for (i = 0; i < n - 1; i++) print "t += spawn eat(m" i ", m" i + 1 ")"
  print "downgrade gate join t } }"'

# The rest of these have a reader that a downgrade lets in beside a child.
reader='print "lock gate, a, b fn ab() { with a { with b {} } }"
  print "fn reader() { with shared gate { with b { with a {} } } }"'

# 5,000 holds in a row, which are each downgraded over a child.
check '0 races, 1 lock cycle, 0 lock misuses' "$reader"'
  print "fn main() { spawn reader()"
  for (i = 0; i < 5000; i++) print "with gate { t = spawn ab() downgrade gate join t }"
  print "}"'

# A downgrade at the end of 100,000 calls.
check '0 races, 1 lock cycle, 0 lock misuses' "$reader"'
  n = 100000
  for (i = 0; i < n; i++) print "fn f" i "() { f" i + 1 "() }"
  print "fn f" n "() { downgrade gate }"
  print "fn main() { spawn reader() with gate { t = spawn ab() f0() join t } }"'

# 200 holds that are downgraded in turn, which makes 201 sets to run under and not 2^200.
check '0 races, 1 lock cycle, 0 lock misuses' "$reader"'
  n = 200
  for (i = 0; i < n; i++) { print "lock m" i; rival = rival " with m" i " {}" }
  print "fn rival() {" rival " } fn main() { spawn reader() spawn rival() acquire gate"
  for (i = 0; i < n; i++) print "acquire m" i
  print "t = spawn ab()"
  for (i = 0; i < n; i++) print "downgrade m" i
  print "downgrade gate join t release gate"
  for (i = 0; i < n; i++) print "release m" i
  print "}"'

# 1,000 writes that all race with each other.
check '500,500 races, 0 lock cycles, 0 lock misuses' '
  print "shared x fn main() { while ? { spawn f() } } fn f() {"
  for (i = 0; i < 1000; i++) print "x += 1"
  print "}"'
