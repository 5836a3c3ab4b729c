# Reviews

Bugs 1 and 4 to 7 have been fixed since. README.md's "Limits" gives bugs 2, 3 and 8, and the owner
has answered the questions.

## 2027-01-07, at 5d72427

**Tried.** I read the tool's code, and compared the built tool with a new interpreter on about
240,000 random programs. They had helpers that take, release or downgrade a lock and return,
recursion, replaced handles, readers and writers, but no parameters. In runs of up to six
threads, no race, deadlock or misuse was missed, and nothing panicked. For about 70,000 of them I
also looked for cycles whose members can't wait on each other, and two showed bug 1. By hand I tried
parameters, odd text and line ends, a full disk, and large dispatch loops, striped locks, transfers,
philosophers and layered calls.

### Bugs

**1. A lock cycle goes through a `join` that isn't waiting for that thread.**

    lock m, k
    fn idle() { }
    fn flush() { with k { } }
    fn sweep() { with k { with m { } } }
    fn main() {
      t = spawn flush()
      if ? { t = spawn idle(); spawn sweep() }
      with m { join t }
    }

The right answer is no cycle, and exit code 0. `sweep` only exists in runs where `t` has been
replaced, and there `join t` waits for `idle` alone. README.md says that a cycle's members have to
be able to wait all at once, and none of its false alarms fits: there's one `if`, no misuse, no
shared hold and no lock that's handed over. The tool exits with 1, and prints:

    lock cycle: k -> m -> thread flush -> k
      4:23 `with m` waits for m, holding k
        in thread sweep
      8:12 `join t` waits for thread flush, holding m
        in thread main
      3:14 `with k` waits for k, holding no lock
        in thread flush

It shows the same false cycle for this `main`, where no handle is replaced:

    fn main() {
      spawn flush()
      if ? { t = spawn flush() } else { spawn sweep() }
      with m { join t }
    }

**2. A loop that chooses among thousands of `t = spawn` statements takes minutes.**

    awk 'BEGIN { print "fn work() { } fn main() { while ? { if ? { }"
      for (i = 0; i < 4000; i++) print "else if ? { t = spawn work() }"
      print "} join t }" }' > dispatch.par

This has 4,002 lines, no lock and no variable, so it should take seconds. README.md gives two
seconds for 170,000 lines, and says that some work grows with the square of the size. The tool gives
the right report after 167 s, against 7 s with `t += spawn`. The time grows with the cube: with a
function for each branch, 1,000 branches took 2.4 s, 2,000 took 20 s and 4,000 took 175 s. A handle
for each branch is about as slow. Only a generated program is likely to be this large.

**3. A program with one set of locks at each statement is refused for having too many sets.**

    awk 'BEGIN { n = 15000; for (i = 0; i < n; i++) print "lock m" i
      print "fn main() {"; for (i = 0; i < n; i++) print "acquire m" i
      for (i = 0; i < n; i++) print "release m" i; print "}" }' > stripes.par

The right answer is a clean report, since README.md says "A statement's first set isn't counted, so
a program isn't refused for its size". After a second, the tool prints
`` `main` has too many sets of locks to analyze `` and exits with 4. A table that takes all of its
16,384 stripes to resize is refused too, and one with 4,096 is answered in half a second.

### For the owner to decide

README.md or NOTES.md allows each of these, and I saw each happen.

- **Should nine philosophers be undecided?** A loop that starts them as `t0 = spawn eat(m0, m1)` to
  `t8 = spawn eat(m8, m0)`, and then joins each, has a real deadlock. It gets `0 lock cycles` and
  `9 undecided`, with exit code 4. Eight get their cycle. The search gives up in under 0.1 s, far
  short of the three seconds that README.md describes.
- **Should each undecided statement be listed once?** It's listed for each set of locks. A program
  of 604 lines, with ten layers of calls under 51 ordered locks and one pair out of order, took 26 s
  and printed 201 MB, with 894,105 undecided waits at about 500 statements. With twelve layers it's
  refused, even with no pair out of order.
- **Should two downgraded holds keep each other out?** This is NOTES.md's open question. Two threads
  that run `with m { downgrade m; x += 1 }` get a race that can't happen. With opposite lock orders
  in place of the write, they get a cycle that `m` prevents, which SPEC.md says is never reported.
- **Should a lock that threads run under count for races?** Two threads that run
  `with g { t = spawn w(); join t }` get a race on what `w` writes, and "no lock guards it".
- **Should U+2028 in a comment be refused, as a lone CR is?** An editor may show it as a line's end.
  The code after it is taken as part of the comment, so a race there is missed, with exit code 0.
- **Are the other false alarms acceptable?** Rule 17's branch gives a false race. A lock that's
  handed over gives a false cycle, as when `with a { spawn f(); with b {} }` starts an `f` that runs
  `with a {}` before `with b { with a {} }`.

## 2027-01-07, at 19d3ad4

**Tried.** I looked where the review above didn't: parameters, long rings, the calls that are shown,
the guards, both listings, the command line, refusals and memory. I compared the built tool with a
new model on about 78,000 random programs with parameters and any number of threads. The model lets
a thread stop anywhere, and doesn't make it wait on the way. No race was missed, no listing or guard
was wrong, and nothing panicked. In the 50,000 with no misuse, I found no missed ring of up to six,
though that search was cut short in one in twelve. In all, 170 had a finding that the model rules
out. I read 18 of those, and each was bug 7, rule 17, or a lock that's handed over or never got.
Another 5,000 kept their cycles' waits when put under an outer lock, or beside a part that the
search gives up on. I also timed 216 larger random programs. The numbers go on from those above.

### Bugs

**4. A 386-line program takes more than 15 GB, and isn't refused.**

    awk 'BEGIN { n = 384; print "fn move(lock p, lock q) { with p { } with q { } }"
      for (i = 0; i < n; i++) { print "lock m" i; a = a " spawn move(p, m" i ")"; b = b " from(m" i ")" }
      print "fn from(lock p) {" a " } fn main() { while ? {" b " } }" }' > moves.par

This starts a thread for each pair of stripes, and never holds two locks. The right answer is a
clean report, or else a refusal, since README.md says that the combinations of arguments have a
limit. Its example of a program at a limit takes 1 GB. The tool passed 15 GB after 8 s, and I
stopped it there. It answers for 128 stripes in 0.3 GB, and for 256 in 3.4 GB. With calls in place
of the spawns, 512 stripes take 0.8 GB.

**5. A limit of "three seconds or somewhat more" lasts over two minutes, on 17 lines.**

    awk 'BEGIN { n = 14; print "lock gate, a, b fn two(lock p, lock q) { with p { with q { } } }"
      for (i = 0; i < n; i++) { c = "f" i + 1 "()"
        print "lock g" i " fn f" i "() { if ? { with g" i " { t = spawn " c " join t } } else { " c " } }" }
      print "fn f" n "() { t = spawn two(a, b) join t t = spawn two(b, a) join t }"
      print "fn job() { with gate { f0() } } fn main() { spawn job() job() }" }' > gates.par

The right answer is a clean report, since `gate` keeps the two jobs apart, or else a refusal within
seconds. README.md allows several times three seconds at worst, and slow/limits.sh allows ten. The
tool took 134 s and 1.5 GB, and then refused the program. With `n = 13` it answers in 37 s. Other
shapes are slow too: ten of the 216 random programs took 24 s or more, and the slowest took 86 s for
580 lines.

**6. A refusal blames a function that has one set of locks.**

    awk 'BEGIN { print "shared count fn move(lock p, lock q) { with p { with q { count += 1 } } }"
      for (i = 0; i < 200; i++) { print "lock a" i ", b" i; s = s " move(p, b" i ")"; t = t " from(a" i ")" }
      print "fn from(lock p) {" s " } fn serve() {" t " } fn main() { spawn serve() serve() }" }' > blame.par

The refusal should name `move`, which is passed 40,000 combinations. NOTES.md says that those count
as sets of locks, and that a refusal names the function that had the most. The tool prints
`` `main` has too many sets of locks to analyze ``, though `main` takes no lock. If `main` first
calls `fn tidy() { with a0 { if ? { downgrade a0 } } }`, it blames `tidy`. That name is all that the
user is given to go on.

**7. A cycle of two is shown in code that never runs, through a `join` of the wrong thread.**

    lock m
    fn leaf() { with m { } }
    fn mid() { with m { u = spawn leaf(); join u } }
    fn main() { with m { spawn leaf(); t = spawn mid(); join t } }

The right answer is one cycle, between `main` and `mid`. `mid` runs under `m` and never gets it, and
so does any `leaf` in `u`. NOTES.md says that only the wait for the lock is then shown, and that's
what happens without the `spawn leaf()` in `main`. With it, the tool also prints:

    lock cycle: m -> thread leaf -> m
      3:39 `join u` waits for thread leaf, holding m
        in thread mid
      2:13 `with m` waits for m, holding no lock
        in thread leaf

This is like bug 1, which README.md only admits for three members or more. I only saw it beside a
real deadlock.

**8. Reporting a race for each of thousands of threads takes minutes.**

    awk 'BEGIN { n = 6000; print "shared x fn log() { x += 1 }"
      for (i = 0; i < n; i++) { print "fn job" i "() { let v = x }"; s = s "\nt += spawn job" i "() log()" }
      print "fn main() {" s " join t }" }' > jobs.par

This has no lock, and its report is under 1 MB, so it should take seconds. The tool gives its 6,000
races after 167 s. The time grows with the cube, where README.md says the square: 1,000 threads took
1 s, and 3,000 took 23 s. Unlike bug 2, it has no loop, no branch and no `t = spawn`.
`--show overlap` grows as fast. With 10,000 such spawns of functions that each run
`with m { x += 1 }`, and no `log`, it took 45 s, against 0.5 s for the report. Only a generated
program is likely to be this large.

### For the owner to decide

I saw each of these happen, and the documents can be read to allow it.

- **Should an outer lock count if it's taken after one member's spawn?** Take
  `spawn ca(); t = spawn ab(); with gate { spawn bc(); join t }`, where each function nests the two
  locks in its name, and `ca` does so inside `gate`. `ab` and `bc` only overlap while `main` holds
  `gate`, so there's no deadlock. The tool shows the ring and exits with 1, since neither thread
  "runs under" `gate`. SPEC.md says that a cycle which an outer lock prevents is never reported.
- **Should a `join` of a thread that can never end be taken to end?** With
  `fn serve() { serve() }`, a write after `t = spawn serve(); join t` is shown in a race. README.md
  only gives that false alarm for a thread that takes a lock twice.
- **Should a function that's never called get a warning?** If `main` forgets to start
  `fn worker() { x += 1 }`, the report exits with 0, and says of `x` that "it's never used".
