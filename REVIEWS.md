# Reviews

## 2027-01-07, at 5d72427

**Tried.** I read the tool's code, and compared the built tool with a new interpreter on about
240,000 random programs. They had helpers that take, release or downgrade a lock and return,
recursion, replaced handles, readers and writers, but no parameters. In runs of up to six
threads, no race, deadlock or misuse was missed, and nothing panicked. For about 70,000 of them I
also looked for cycles whose members can't wait on each other, and two showed bug 1. By hand I tried
parameters, odd text and line ends, a full disk, and large dispatch loops, striped locks, transfers,
philosophers and layered calls.

### Bugs

**1. A lock cycle goes through a `join` that isn't waiting for that thread.**

    lock m, k
    fn idle() { }
    fn flush() { with k { } }
    fn sweep() { with k { with m { } } }
    fn main() {
      t = spawn flush()
      if ? { t = spawn idle(); spawn sweep() }
      with m { join t }
    }

The right answer is no cycle, and exit code 0. `sweep` only exists in runs where `t` has been
replaced, and there `join t` waits for `idle` alone. README.md says that a cycle's members have to
be able to wait all at once, and none of its false alarms fits: there's one `if`, no misuse, no
shared hold and no lock that's handed over. The tool exits with 1, and prints:

    lock cycle: k -> m -> thread flush -> k
      4:23 `with m` waits for m, holding k
        in thread sweep
      8:12 `join t` waits for thread flush, holding m
        in thread main
      3:14 `with k` waits for k, holding no lock
        in thread flush

It shows the same false cycle for this `main`, where no handle is replaced:

    fn main() {
      spawn flush()
      if ? { t = spawn flush() } else { spawn sweep() }
      with m { join t }
    }

**2. A loop that chooses among thousands of `t = spawn` statements takes minutes.**

    awk 'BEGIN { print "fn work() { } fn main() { while ? { if ? { }"
      for (i = 0; i < 4000; i++) print "else if ? { t = spawn work() }"
      print "} join t }" }' > dispatch.par

This has 4,002 lines, no lock and no variable, so it should take seconds. README.md gives two
seconds for 170,000 lines, and says that some work grows with the square of the size. The tool gives
the right report after 167 s, against 7 s with `t += spawn`. The time grows with the cube: with a
function for each branch, 1,000 branches took 2.4 s, 2,000 took 20 s and 4,000 took 175 s. A handle
for each branch is about as slow. Only a generated program is likely to be this large.

**3. A program with one set of locks at each statement is refused for having too many sets.**

    awk 'BEGIN { n = 15000; for (i = 0; i < n; i++) print "lock m" i
      print "fn main() {"; for (i = 0; i < n; i++) print "acquire m" i
      for (i = 0; i < n; i++) print "release m" i; print "}" }' > stripes.par

The right answer is a clean report, since README.md says "A statement's first set isn't counted, so
a program isn't refused for its size". After a second, the tool prints
`` `main` has too many sets of locks to analyze `` and exits with 4. A table that takes all of its
16,384 stripes to resize is refused too, and one with 4,096 is answered in half a second.

### For the owner to decide

README.md or NOTES.md allows each of these, and I saw each happen.

- **Should nine philosophers be undecided?** A loop that starts them as `t0 = spawn eat(m0, m1)` to
  `t8 = spawn eat(m8, m0)`, and then joins each, has a real deadlock. It gets `0 lock cycles` and
  `9 undecided`, with exit code 4. Eight get their cycle. The search gives up in under 0.1 s, far
  short of the three seconds that README.md describes.
- **Should each undecided statement be listed once?** It's listed for each set of locks. A program
  of 604 lines, with ten layers of calls under 51 ordered locks and one pair out of order, took 26 s
  and printed 201 MB, with 894,105 undecided waits at about 500 statements. With twelve layers it's
  refused, even with no pair out of order.
- **Should two downgraded holds keep each other out?** This is NOTES.md's open question. Two threads
  that run `with m { downgrade m; x += 1 }` get a race that can't happen. With opposite lock orders
  in place of the write, they get a cycle that `m` prevents, which SPEC.md says is never reported.
- **Should a lock that threads run under count for races?** Two threads that run
  `with g { t = spawn w(); join t }` get a race on what `w` writes, and "no lock guards it".
- **Should U+2028 in a comment be refused, as a lone CR is?** An editor may show it as a line's end.
  The code after it is taken as part of the comment, so a race there is missed, with exit code 0.
- **Are the other false alarms acceptable?** Rule 17's branch gives a false race. A lock that's
  handed over gives a false cycle, as when `with a { spawn f(); with b {} }` starts an `f` that runs
  `with a {}` before `with b { with a {} }`.
