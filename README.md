# racecheck

Reads a program in a small threaded language, without running it, and reports:

- **races:** two accesses to one variable, at least one a write, that may happen at the same time
  with no lock certainly held by both
- **lock cycles:** rings of threads that could wait on each other, for a lock or in a `join`
- **lock misuses:** a lock that's taken twice, released without being held, or kept when its thread
  ends
- **guards:** the lock that appears to protect each variable

## Running it

Build it with `stet build -o racecheck`, and then:

    ./racecheck examples/bank.par                  # the report; - reads standard input
    ./racecheck --show locks examples/bank.par     # the locks held as each statement begins
    ./racecheck --show overlap examples/bank.par   # the lines that may run beside each statement

The first prints this. Places are `line:column`, and each comes with calls that lead to it.

    race on visits
      5:14 `visits += 1` writes it, holding till, ledger
        in thread deposit > count at 9:34
      5:14 `visits += 1` writes it, holding no lock
        in thread withdraw > count at 17:3

    lock cycle: till -> ledger -> till
      9:5 `with ledger` waits for ledger, holding till
        in thread deposit
      15:5 `with till` waits for till, holding ledger
        in thread withdraw

    variable  guard
    balance   guarded by till, ledger
    fee       none needed: no write overlaps another access
    visits    RACY: appears to need till, which may be missing at 5:14

    1 race, 1 lock cycle, 0 lock misuses

It exits with 1 if the report has a race, a cycle or a misuse, with 2 if the command line or the
program can't be read, with 3 if output was lost, and otherwise with 0.

## The language

    shared hits, limit    // variables that all threads see
    lock table

    // Locks and shared variables are passed by reference. Other parameters are values.
    fn bump(lock guard, shared counter, amount) {
      with guard { counter += amount }
    }

    fn main() {
      limit = 10
      while ? { pool += spawn bump(table, hits, 1) }
      join pool
      let total = hits
    }

| Statement | What it does |
|-|-|
| `x = e`, `x += e`, `x -= e` | Reads the variables in `e`, and writes `x`. |
| `let n = e` | Declares a local, for the rest of the function. |
| `acquire m`, `release m` | Takes or gives up a lock, in any order and any function. Locks aren't reentrant. |
| `with m { … }` | Holds a lock for a block, however the block is left. |
| `f(a, b)` | Calls a function. It may be recursive, and returns no value. |
| `t = spawn f(a, b)` | Starts a thread that holds no locks. Any earlier thread in `t` goes on, and can't be joined. |
| `t += spawn f()`, `spawn f()` | Adds a thread to those in `t`, or starts one that nobody joins. |
| `join t` | Waits for every thread in `t`. A handle is local to one call of its function. |
| `if e { … } else if e { … } else { … }` | May take any branch. |
| `while e { … }`, `break`, `continue`, `return` | A loop may run any number of times, or none. |

An expression has names, whole numbers, `?` for an unknown value, parentheses and the operators
`+ - * / % == != < <= > >= && || !`. A `;` after a statement is optional, but `return f()` is
refused, since `return` takes no value. A run begins in `main`, and a thread goes on after whatever
started it has ended.

## Outer locks

Two threads can't be in one cycle if each holds the same lock or runs under it, by different holds.
A thread *runs under* a hold when its starter holds the lock at the `spawn` and, on every path, joins
the thread before it releases the lock or ends. So do the threads that it starts in turn and joins
on every path, to any depth. Here `ab` can't be in a cycle with another thread that's inside `gate`:

    with gate { t = spawn ab(); join t }

Two threads that run the same `with gate` make different holds. Those who share one hold, such as
the holder and its child, can still form a cycle, and a child that asks for the lock still waits.

This is for cycles alone. Races, guards, misuses, both listings and the word `holding` go by the
locks that a thread holds itself.

## False alarms and cost

Values are never computed, so two `if`s with the same condition are taken to be independent. Only
`spawn` and `join` put statements in order: a flag, or a lock that's handed over, doesn't.

A program with a lock misuse can have more false alarms, so mend those first. A branch that both
takes a lock and starts a thread is taken as two choices, and a `join` is taken to end even if its
thread takes a lock twice.

The members of a cycle have to be able to wait all at once. For three or more, deciding that can
take exponential time, so it gets a fixed effort, of a few seconds for the whole program. A cycle
that's left undecided is still reported and counted, since a real one mustn't be lost. It ends with
`unconfirmed: these may never all wait at once`. That can happen with a dozen threads that could
each be any member, or with ten locks that are taken in many orders.

A generated program of 170,000 lines, with 200 locks and 100 threads, takes under two seconds. But
two things have no limit, and can take exponential time and memory:

- **Very many sets of locks.** A function is analyzed once for each set that it's called with, and
  if it leads to a cycle, for each set that it runs under and that another thread may ask for. A
  chain of 18 functions that each call the next with and without a lock takes minutes.
- **Very many cycles that are all just prevented.** For example, 24 threads that are started once
  each may take 200 locks nearly in order, so that a cycle would need almost all of the threads. One such
  program takes half a minute.

## What's proved and what's tested

The proofs begin at the locks, the outer locks and the overlaps that were worked out for each
statement, and end at the findings, before they're put in words. They cover the runs that finish,
and don't rule out a panic.

**Proved about races and guards:**

- Whenever two accesses to one variable may overlap, one is a write and they have no lock in common,
  a race is reported for that variable and those two statements, and the variable is called `RACY`.
  No access is lost on the way.
- Every race names two accesses to one variable, at least one a write, with no lock in common. Each
  is one that its statement makes, with locks that it may hold there.
- A lock that a variable is `guarded by` is held by every access that conflicts with another.

Accesses that are alike are compared as one group. A variable is proved to be called `RACY` only if
two groups race, but that grouping adds no overlap is only tested. So is that the two sides of a
reported race can overlap.

**Proved about each lock cycle that's reported:**

- It closes. It has two members or more, each waits for what the next withholds, and a member that
  withholds a lock holds it. That one which withholds a thread's end is in that thread is only
  tested.
- No two members hold the same lock, and each two of them may overlap.
- Where two members have a lock, held or run under, they overlap by way of a thread that shares one
  hold of it. Where three or more have it, one such thread leads to or runs beside each of them.

The search checks the last two for every cycle before it keeps it, and those checks are proved to
turn down nothing else. But a report with no cycles would meet all of these claims. That the search
finds every cycle is only tested, and so is that three or more members can all wait at once.

**Only tested:** the parser, names and parameters; working out the locks and the overlaps, apart
from a few operations on sets; which holds a thread runs under and shares; how many threads a run
can start; the order of the cycles; the misuses; the lock that's suggested for a racy variable; the
threads and calls that are shown; the printed words; and the exit code.

For those, a separate interpreter tries the interleavings of random programs, up to a limit, and the
printed report is compared with what it sees. Half of each of the first two kinds have parameters.
A program is *tidy* if it only takes locks by `with`, as most of them do.

| Programs | In every one | Where every interleaving can be tried |
|-|-|-|
| 2,000 of every statement | Each race, deadlock and misuse that's met is reported. | The locks and the misuses match exactly, and each misuse happens with the threads and calls that are shown. If no lock is taken twice, the same goes for the races, and the overlaps and the table of guards match too. A tidy program has no race or overlap that can't happen, even if a lock is taken twice. |
| 2,000 that are rich in cycles, 300 with a ring of three or four inside outer locks, and 300 with a ring of three across branches and joins | Each statement that waits in a deadlock is shown. Each cycle closes, and they're in order. | If no lock is taken twice, each two members meet with no outer lock between them, and those of a cycle of two meet with the threads and calls that are shown. Members that always have a lock which threads contend for can all have it from one statement. In a tidy program, the members of a longer cycle are all there at once, with the threads and calls that are shown. |

`slow/seeds.sh` runs the same checks on 120,000 programs, in about fifteen minutes, and names the
seeds that fail. Run it after changing an analysis. `slow/seeds.sh 0 1000` finds the seed behind a
failure in `stet test`.
