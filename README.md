# racecheck

Threading bugs rarely appear while anyone is watching. racecheck finds them without running the
program. It reads a small language with shared variables, locks and threads, and it reports four
things:

- A **race** is two accesses to one variable that may happen at the same time, where at least one is
  a write and no lock protects them.
- A **lock cycle** is a ring of threads that could wait on each other for ever.
- A **lock misuse** is a mistake that one thread makes by itself, such as taking a lock twice.
- A variable's **guard** is the lock that appears to protect it.

It's meant never to miss a race or a deadlock, at the price of some [false alarms](#false-alarms).

## An example

This program is in `examples/bank.par`:

```
// Two clerks take the same locks in opposite orders, and one counts without a lock.
shared balance, fee, visits
lock till, ledger

fn count() { visits += 1 }

fn deposit() {
  with till {
    with ledger { balance += 10; count() }
  }
}

fn withdraw() {
  with ledger {
    with till { balance -= 10 + fee }
  }
  count()
}

fn main() {
  fee = 1
  clerks = spawn deposit()
  clerks += spawn withdraw()
  join clerks
  let closing = balance
}
```

Build the tool with Stet, and run it on that file:

```sh
stet build -o racecheck
./racecheck examples/bank.par
```

It prints this report, and exits with 1:

```
race on visits
  5:14 `visits += 1` writes it, holding till, ledger
    in thread deposit > count at 9:34
  5:14 `visits += 1` writes it, holding no lock
    in thread withdraw > count at 17:3

lock cycle: till -> ledger -> till
  9:5 `with ledger` waits for ledger, holding till
    in thread deposit
  15:5 `with till` waits for till, holding ledger
    in thread withdraw

variable  guard
balance   guarded by till, ledger
fee       none needed: no write overlaps another access
visits    RACY: appears to need till, which may be missing at 5:14

1 race, 1 lock cycle, 0 lock misuses
```

Places are written as `line:column`, and each comes with a thread and calls that lead to it. Here
both clerks can be in `count` at once, and `withdraw` holds no lock there. Each clerk can also hold
the lock that the other is waiting for. `fee` needs no lock, since it's set before the clerks start.

Give `-` as the file to read standard input. Two options print a table of the statements in place of
the report. `--show locks` lists the locks that are held as each one begins, and `--show overlap`
lists the lines that may run beside it.

| Exit code | Meaning |
|-|-|
| 0 | The report found nothing wrong and left nothing undecided, or a table was printed. |
| 1 | The report has a race, a lock cycle or a misuse. |
| 2 | The command line or the program can't be read. |
| 3 | The output couldn't be written. |
| 4 | The program is [too hard](#limits). It was refused, or its only findings are undecided. |

## The language

A program declares its shared variables, locks and functions, and a run begins in `main`.

```
shared hits, limit
lock table

// Locks and shared variables are passed by reference. Other parameters are values.
fn bump(lock guard, shared counter, amount) {
  with guard { counter += amount }
}

fn main() {
  limit = 10
  while ? { pool += spawn bump(table, hits, 1) }
  join pool
  let total = hits
}
```

| Statement | What it does |
|-|-|
| `x = e`, `x += e`, `x -= e` | Reads the variables in `e`, and writes `x`. |
| `let n = e` | Declares a local, for the rest of the function. |
| `acquire m`, `release m` | Takes or gives up a lock, in any order and any function. |
| `with m { … }` | Holds a lock for a block, however the block is left. |
| `acquire shared m`, `with shared m { … }` | Takes a lock *shared*, where the forms above take it *exclusively*. `release m` gives up either. |
| `downgrade m` | Turns the thread's exclusive hold into a shared one, in any function. It never waits, and there's no upgrade. |
| `f(a, b)` | Calls a function. It may be recursive, and returns no value. |
| `t = spawn f(a, b)` | Starts a thread that holds no locks. Any earlier thread in the handle `t` goes on, and can't be joined. |
| `t += spawn f()`, `spawn f()` | Adds a thread to those in `t`, or starts one that nobody joins. |
| `join t` | Waits for every thread in `t`. A handle is local to one call of its function. |
| `if e { … } else if e { … } else { … }` | May take any branch. |
| `while e { … }`, `break`, `continue`, `return` | A loop may run any number of times, or none. |

An expression has names, whole numbers, `?` for an unknown value, parentheses and the operators
`+ - * / % == != < <= > >= && || !`. A `;` after a statement is optional. A thread goes on after
whatever started it has ended. A function that's never called gets no findings and no warning.

## Reading the output

### Races and guards

Any number of threads can hold a lock shared, and an exclusive hold keeps all others out. So a lock
*protects* two accesses if both hold it and at least one holds it exclusively. Two threads that run
`with shared table { hits += 1 }` have a race, and each is shown `holding table (shared)`. A lock
that's been downgraded is held shared from the next statement on.

A variable is `guarded by` each lock that protects every pair of its conflicting accesses. If it has
a race, its row suggests a lock, and says where that may be missing or where a write may only hold
it shared.

### Misuses

It's a misuse to take a lock that the thread already holds, in either mode, and that thread waits
for ever. It's also a misuse to release a lock that isn't held, to downgrade one that isn't held
exclusively, or to end a thread while holding one. Mend these first, since they can cause false
alarms.

### Lock cycles

Each member of a cycle is a thread that waits for the next one, and all of them have to be able to
wait at once. A member may wait for a lock, or in a `join`. A shared request never waits directly
for a shared hold, but it may wait behind an exclusive request that does. That *writer* is then a
member too:

```
lock cycle: a -> b's writer -> b -> a
  2:21 `with shared b` waits for b's writer, holding a
    in thread one
  4:15 `with b` waits for b, holding no lock
    in thread update
  3:28 `with a` waits for a, holding b (shared)
    in thread two
```

### Outer locks

A cycle isn't reported if an outer lock keeps two of its members apart, as `gate` does in
`examples/gated.par`. That happens when each has the lock by a hold of its own, and one of those
holds is exclusive, or both were before a downgrade.

A thread has an outer lock if it holds it or *runs under* it. It runs under a hold when its starter
has the lock at the `spawn`, and always joins the thread before releasing it. So this `ab` can't be
in a cycle with another thread that takes `gate`:

```
with gate { t = spawn ab(); join t }
```

Threads that have a lock by the same hold, such as this starter and its child, can still form a
cycle with each other.

### The locks at each statement

`--show locks` writes `maybe` before a lock that's only held on some paths. After the name comes
`(shared)` if every hold of it there is shared, or `(maybe shared)` if only some are.

## False alarms

- **Values are never computed.** Two `if`s with the same condition are taken to be independent.
- **Only `spawn` and `join` put statements in order.** A flag doesn't, and nor does a lock that's
  handed from one thread to another. A `join` is taken to end even if its thread never can.
- **One branch may be taken as two choices,** if it both takes or downgrades a lock and starts or
  joins a thread. In `if ? { acquire m; spawn f() } else { acquire shared m }`, `f` is taken to run
  beside either hold.
- **Races go by the locks that a thread holds itself, in their present modes.** Two threads that run
  `with g { t = spawn w(); join t }` are shown a race on what `w` writes. So are two that run
  `with m { downgrade m; hits += 1 }`, though each had to take `m` exclusively first.
- **An outer lock only counts for members that hold it or run under it.** It doesn't count if a
  thread that's outside the cycle just happens to hold it whenever they overlap.
- **A downgraded hold may count as one that began shared,** and so let a false cycle through. That
  takes a place that's reached with the same locks downgraded in more than 16 ways, or fewer among
  hundreds of locks, or else a program that's too large to be analyzed twice.

## Limits

The analysis can take exponential time, so its effort and its memory are limited. Both are counted
and never measured, so a program always gets the same answer. An ordinary program is far from the
limits: a generated one of 170,000 lines, with 200 locks and 100 threads, takes under two seconds.

**A program with too many sets of locks is refused.** A function is analyzed once for each set of
locks that it's called with or runs under, and for each combination of arguments. A chain of
functions that each call the next with and without a lock, and that ends in a race, is reported up
to a length of 14. At 15, the tool prints nothing but this, not even the race:

```
racecheck: chain.par: `f15` has too many sets of locks to analyze
```

It names the function with the most sets, which needn't be the one at fault. A program that holds
5,000 locks at once, or starts 70,000 different functions, is refused in the same words.

**So is a program whose analysis would keep more than about 1.4 GB.** That holds the tool under 2
GB, unless the program or its report is huge in itself. A million races take about 400 MB more. A
thread for each pair of 190 locks fits, and one for each pair of 210 doesn't.

**A cycle of three or more may be left undecided.** A cycle of two never is. Confirming a longer one
takes a search, which can run out if a dozen threads could each be any member, if a ring would need
nearly all of the threads, or if there are thousands of cycles with writers. It also gives up on
nine philosophers that a loop starts in a handle each and then joins, and on a long cycle through a
thread that starts its own kind. The rest of the report is still complete, and it lists the waits
that were neither shown nor ruled out:

```
undecided: these may wait in a lock cycle
  3:11 `with m1` waits for m1, holding m0
    in thread work
  …
```

**A hard program takes seconds.** Each limit on effort lasts three seconds or somewhat more, and up
to three times that with thousands of threads or a hundred thousand waits. One program can use up
several in turn.

**A program that downgrades a lock near a cycle is analyzed twice,** to tell the downgraded holds
from those that began shared. That can more than double its time. One such program, 138 lines long,
takes over five seconds, where it took under two before there was a second analysis. From about 700
MB there's no room for that analysis, and the answer of the first is kept.

**Some work has no limit,** and grows with the square or the cube of the size. A loop that chooses
among 4,000 statements like `t = spawn work()` takes about three minutes. So does a race for each of
6,000 threads that one function starts, and `--show overlap` slows down in the same way. With 1,000
of either, it takes a second or two.

## What's proved and what's only tested

The tool first works out what each statement reads and writes, which locks it holds or runs under,
and what it may overlap. That part is only tested. The proofs take it as given, and they end at the
findings, before those are put in words. They cover the programs that aren't refused, and they don't
rule out a crash.

### Proved

- If two accesses to one variable may overlap, one is a write and no lock protects them, then that
  race is reported and the variable is called `RACY`.
- Each race that's reported names two accesses to one variable, at least one a write, that no lock
  protects. Each is one that its statement makes, with locks that it may hold there.
- A lock that a variable is `guarded by` protects each two of its accesses that conflict.
- Each cycle that's reported closes. It has two members or more, and each waits for something that
  the next one withholds: a lock in the mode that it's held, a writer's turn or a thread's end.
- Each two members of a cycle may overlap, and no outer lock keeps them apart. This is checked on
  every cycle before it's kept, and that check is proved to turn down no other cycle.
- Downgrading a lock in a set of locks gives up none and changes no other. The lock then keeps a
  writer out, but no reader.

### Only tested

- **It's only tested that every deadlock is found,** as a cycle or as undecided waits. A report with
  no cycles would meet all of the proofs.
- It's only tested that each member of a cycle has the right locks, thread and wait, that three or
  more can all wait at once, and that a `join` waits for a thread in its handle. The same goes for
  telling which holds began exclusive. Some steps of these are proved, but not the whole.
- It's only tested that the two sides of a reported race can overlap, that a variable is only called
  `RACY` if it has a race, and that `guarded by` leaves out no lock.
- Everything else is only tested too, including the parser, the misuses, the suggested locks, the
  calls that are shown, the limits, the printed words and the exit code.

Beside the tests that are written by hand, the tool is compared with a separate interpreter on about
10,000 small random programs. The interpreter tries each program's interleavings, up to a limit, and
every race and deadlock that it meets has to be in the report. Where it can try them all, the tests
also check that what's reported can happen, apart from the false alarms above.

To check all of this, run `stet prove` and `stet test --scripts`. NOTES.md has the rules that must
always hold and the finer points of the report, and AGENTS.md describes the code.
