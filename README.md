# racecheck

Reads a program in a small threaded language, without running it, and reports:

- **races:** two accesses to one variable, at least one a write, that may happen at the same time
  with no lock certainly held by both, and exclusively by one
- **lock cycles:** rings of threads that could wait on each other, for a lock, behind a writer or in
  a `join`
- **lock misuses:** a lock that's taken twice, released without being held, downgraded without
  being held exclusively, or kept when its thread ends
- **guards:** the lock that appears to protect each variable

## Running it

Build it with `stet build -o racecheck`, and then:

    ./racecheck examples/bank.par                  # the report; - reads standard input
    ./racecheck --show locks examples/bank.par     # the locks held as each statement begins
    ./racecheck --show overlap examples/bank.par   # the lines that may run beside each statement

The first prints this. Places are `line:column`, and each comes with calls that lead to it.

    race on visits
      5:14 `visits += 1` writes it, holding till, ledger
        in thread deposit > count at 9:34
      5:14 `visits += 1` writes it, holding no lock
        in thread withdraw > count at 17:3

    lock cycle: till -> ledger -> till
      9:5 `with ledger` waits for ledger, holding till
        in thread deposit
      15:5 `with till` waits for till, holding ledger
        in thread withdraw

    variable  guard
    balance   guarded by till, ledger
    fee       none needed: no write overlaps another access
    visits    RACY: appears to need till, which may be missing at 5:14

    1 race, 1 lock cycle, 0 lock misuses

| Exit code | When |
|-|-|
| 0 | The report has nothing wrong and nothing undecided, or a listing was printed. |
| 1 | It has a race, a cycle or a misuse. |
| 2 | The command line or the program can't be read. |
| 3 | Output was lost. |
| 4 | It has none of those three findings, but something is undecided. Or the program is refused, for too many sets of locks or for memory. See [Limits](#limits). |

## The language

    shared hits, limit    // variables that all threads see
    lock table

    // Locks and shared variables are passed by reference. Other parameters are values.
    fn bump(lock guard, shared counter, amount) {
      with guard { counter += amount }
    }

    fn main() {
      limit = 10
      while ? { pool += spawn bump(table, hits, 1) }
      join pool
      let total = hits
    }

| Statement | What it does |
|-|-|
| `x = e`, `x += e`, `x -= e` | Reads the variables in `e`, and writes `x`. |
| `let n = e` | Declares a local, for the rest of the function. |
| `acquire m`, `release m` | Takes or gives up a lock, in any order and any function. Locks aren't reentrant. |
| `with m { … }` | Holds a lock for a block, however the block is left. |
| `acquire shared m`, `with shared m { … }` | Takes a lock *shared*, where the forms above take it *exclusively*. `release m` gives up either. |
| `downgrade m` | Turns the thread's exclusive hold of a lock into a shared one, in any function. |
| `f(a, b)` | Calls a function. It may be recursive, and returns no value. |
| `t = spawn f(a, b)` | Starts a thread that holds no locks. Any earlier thread in `t` goes on, and can't be joined. |
| `t += spawn f()`, `spawn f()` | Adds a thread to those in `t`, or starts one that nobody joins. |
| `join t` | Waits for every thread in `t`. A handle is local to one call of its function. |
| `if e { … } else if e { … } else { … }` | May take any branch. |
| `while e { … }`, `break`, `continue`, `return` | A loop may run any number of times, or none. |

An expression has names, whole numbers, `?` for an unknown value, parentheses and the operators
`+ - * / % == != < <= > >= && || !`. A `;` after a statement is optional, but `return f()` is
refused, since `return` takes no value. A run begins in `main`, and a thread goes on after whatever
started it has ended. A function that's never called is checked for mistakes in its names, but gets
no findings and no warning, so a variable that only it uses is listed as never used.

A line ends with LF or CR LF, and any other carriage return is refused. U+2028 doesn't end a line,
though an editor may show it as one. What follows it in a comment is part of the comment, and isn't
analyzed.

## Readers and writers

Any number of threads can hold a lock shared, and an exclusive hold keeps all others out. Taking a
lock that the thread already holds is a misuse in any mix of modes, and waits for ever. The other
misuses apply to both modes.

**Races and guards.** A lock *protects* two accesses if both hold it and at least one holds it
exclusively. So `with shared table { hits += 1 }` races with itself, and is shown `holding table
(shared)`. A variable is `guarded by` each lock that protects every pair of its conflicting
accesses. For a racy one, holds of either mode count toward the lock that's suggested, and the row
also lists each conflicting write that may hold that lock shared:

    hits      RACY: appears to need table, which may be only shared at 6:5
    total     RACY: appears to need m, which may be missing at 5:13 and only shared at 3:45

**Cycles.** An exclusive request waits for any hold. A shared request waits for an exclusive hold,
and never directly for a shared one. But while an exclusive request waits for a shared hold, a new
shared request may either pass it or wait behind it. That *writer* is then a member of the cycle, in
a thread of its own:

    lock cycle: a -> b's writer -> b -> a
      2:21 `with shared b` waits for b's writer, holding a
        in thread one
      4:15 `with b` waits for b, holding no lock
        in thread update
      3:28 `with a` waits for a, holding b (shared)
        in thread two

Like any member, the writer has to be able to wait while all the rest do, as far as `spawn`, `join`
and outer locks go. Each statement that can be that writer is shown or undecided. Nothing else
queues: no writer waits behind a request, and a reader that meets an exclusive hold waits only for
that hold.

The member after a `join` is a thread that this handle can hold while all the rest wait. Another
thread of the same function doesn't count, and nor does one that's been replaced in the handle.

**`--show locks`** calls a lock certain if it's held on every path, in either mode. After its name
comes `(shared)` if every hold of it there is shared, or `(maybe shared)` if only some are, as in
`a (maybe shared), maybe b (shared)`.

## Downgrading

    with cache {
      table = 1
      downgrade cache
      let seen = table
    }

`downgrade m` takes a lock or a lock parameter. It never waits, not even behind a writer, so it's
never in a cycle or undecided. It isn't a release either: the thread keeps the lock by the same
hold, until `release m` or the end of its `with`. There's no upgrade.

From the next statement on, the thread holds `m` shared, in the report and in `--show locks`. So a
write after the downgrade races with another thread's read under `with shared m`. If only some paths
downgrade the lock, the listing says `m (maybe shared)`.

For cycles alone, two different holds of a lock that each began exclusive keep each other out,
downgraded or not. See [Outer locks](#outer-locks).

Downgrading a lock that the thread doesn't hold, or holds only shared, does nothing and is a misuse:

    misuse of lock m
      3:3 `downgrade m` may downgrade it without holding it exclusively
        in thread main

## Outer locks

Two threads can't be in one cycle if each holds the same lock or runs under it, by different holds
of which at least one is exclusive, or which both began exclusive. A thread *runs under* a hold when
its starter holds the lock at the `spawn` and, on every path, joins the thread before it releases
the lock or ends. So do the threads that it starts in turn and joins on every path, to any depth.
Here `ab` can't be in a cycle with another thread that's inside `gate`:

    with gate { t = spawn ab(); join t }

Two threads that run the same `with gate` make different holds. Those who have it by one hold, such
as the holder and its child, can still form a cycle, and a child that asks for the lock still waits.
The exception is a child that runs under a shared hold and takes the lock shared, which only waits
if a writer gets between them. It never gets the lock exclusively.

A thread goes on running under a hold that's downgraded, and has it shared from then on. So this
`ab` can be in a cycle with a thread that's inside `with shared gate`, but not with one that's
inside another `with gate`, even if that's downgraded too:

    with gate { t = spawn ab(); downgrade gate; join t }

This is for cycles alone. Races, guards, misuses, both listings and the word `holding` go by the
locks that a thread holds itself. So two threads that each run `with g { t = spawn w(); join t }`
are shown a race on what `w` writes.

An outer lock only counts for members that hold it or run under it. Say that `ab`, `bc` and `ca`
make a ring, and `ca` takes `gate` first. Here the other two only overlap while `main` holds `gate`,
but neither runs under it, so the cycle is shown:

    spawn ca(); t = spawn ab(); with gate { spawn bc(); join t }

## False alarms

Values are never computed, so two `if`s with the same condition are taken to be independent. Only
`spawn` and `join` put statements in order: a flag, or a lock that's handed over, doesn't. So
`with a { spawn f(); with b {} }` is shown in a cycle with an `f` that runs `with a {}` before
`with b { with a {} }`. A `join` is taken to end even if its thread can't, as with
`fn serve() { serve() }`, so what follows it may be shown in a race or a cycle.

A program with a lock misuse can have more false alarms, so mend those first. A branch that both
takes a lock and starts a thread is taken as two choices, and a `join` is taken to end even if its
thread takes a lock twice.

With no misuse at all, a branch that both chooses a lock's mode and starts or joins a thread may be
taken as two choices. In `if ? { acquire m; spawn f() } else { acquire shared m }`, `f` is taken to
run beside either hold, and a handle that such a branch fills is taken to hold its thread with
either. That goes for a branch that downgrades too.

For races, a downgraded hold counts like any other shared one. So two threads that each run
`with m { downgrade m; hits += 1 }` are shown in a race, though each had to take `m` exclusively
first. For cycles that takes an unusual program. It can happen to a lock that's also taken shared,
if one place is reached with the same locks downgraded in more than 16 ways, or in fewer if there
are hundreds of locks. It happens to every lock if the program fits in the limits below only once,
since telling the holds apart takes a second analysis. That's so from about 700 MB.

## Limits

Two jobs can take exponential time, so each has a limited effort, and memory has a limit too.
They're counted and never measured, so a program always gets the same answer. Each limit on effort
is at most 400 million steps, which last three seconds or somewhat more, and up to three times that
if there are thousands of threads or a hundred thousand waits. One program can use up several in
turn. An ordinary program is far from them: a generated one of 170,000 lines, with 200 locks and 100
threads, takes under two seconds.

**Sets of locks.** A function is analyzed once for each combination of locks and variables that it's
passed, for each set of locks that it's called with, and if it leads to a cycle, for each set that
it runs under and that another thread may ask for. Sets that differ in a mode are different sets,
and so is each that a downgrade leaves a thread running under. Each of those has a limit, and so
does comparing the sets, for races and guards and for cycles of two. If one runs out, nothing is
printed on standard output, not even the races, and the exit code is 4:

    racecheck: chain.par: `f18` has too many sets of locks to analyze

The listings only need the first two. Take a chain of functions that each call the next with and
without a lock. It can be listed up to a length of 18, which takes 1 GB, and reported up to 14 if
the last function has a race. The refusal names the function with the most sets at one statement, or
with the most combinations of arguments if that's more. That needn't be the one at fault.

**Memory.** A program is refused in the same way if its analysis would keep more than about 1.4 GB,
or 1.5 KB for each statement if that's more. That keeps the tool under 2 GB, unless the program or
its report is huge in itself: the findings aren't counted, and a million races take about 400 MB.
Memory grows with the square of the kinds of thread, where each combination of arguments makes a
kind. A thread for each pair of 190 locks fits, and one for each pair of 210 doesn't.

**Size.** A statement's first set of locks is free unless it's large, so a program is seldom refused
for its length. But one that holds 5,000 locks at once, or starts 70,000 different functions, is
refused for "too many sets", though it has one at each statement. And some work has no limit, and
grows with the square or the cube of the size. These each take about three minutes:

- a loop that chooses among 4,000 statements like `t = spawn work()`, where 1,000 take two seconds
- a race for each of 6,000 threads that one function starts, where 1,000 take a second. With
  thousands of threads, `--show overlap` slows down in the same way.

**Cycles.** The members of a cycle have to be able to wait all at once, and for three or more that
takes a search. It can run out if a dozen threads could each be any member, or if a ring would need
nearly all of the threads. It also gives up at once if there are more than 300 ways to have started
some of the members. So nine philosophers are undecided if a loop starts each in a handle of its own
and then joins them all, though eight get their cycle. A cycle with a writer has three members or
more, so it always takes that search, and thousands of such cycles can use it up.

The races, misuses and guards are still complete, and the cycles that were confirmed are shown.
After them come the waits that were neither shown nor ruled out. A statement is listed once for each
lock, writer or thread that it may wait for undecided, with one example of its locks, and the last
line counts the entries:

    undecided: these may wait in a lock cycle
      3:11 `with m1` waits for m1, holding m0
        in thread work
      4:11 `with m2` waits for m2, holding m1
        in thread work
      …

    0 races, 0 lock cycles, 0 lock misuses, 12 undecided

Where a thread can lead to another of its own kind, a cycle may have to pass through that kind
several times. Only the shortest few such cycles are tried, and if a longer one can't be ruled out,
its waits are undecided.

A cycle of two is always decided, and a wait that's in no ring of lock order is never undecided. So
that a hard part of a program doesn't hide its easy parts, the search gets a third as much effort
again. Each group of locks that make rings together has a share of that, and so does each of its
waits, with the shortest rings first.

## What's proved and what's tested

The tool first works out what each statement reads and writes, which locks it holds or runs under,
and what it may overlap. That part is only tested. The proofs take it as given, and end at the
findings, before they're put in words. They cover the programs that aren't refused, and don't rule
out a panic.

**Proved about races and guards:**

- Whenever two accesses to one variable may overlap, one is a write and no lock protects them, a
  race is reported for that variable and those two statements, and the variable is called `RACY`.
  A lock that both hold shared never hides the race.
- Every race names two accesses to one variable, at least one a write, that no lock protects. Each
  is one that its statement makes, with locks that it may hold there.
- A lock that a variable is `guarded by` protects each two of its accesses that conflict.

It's only tested that the two sides of a reported race can overlap. Two more rules are proved for
the step that chooses a guard, but only tested for the whole report: a variable is `RACY` only if it
has a race, and `guarded by` names every lock that protects all of its conflicts.

**Proved about each lock cycle that's reported:**

- It closes. It has two members or more, and each waits for something of the next one's: a lock, in
  the mode that the next holds it, its turn as a writer, or its thread's end. A writer waits for a
  member that holds that lock shared.
- Each two members may overlap, and no two hold the same lock unless both hold it shared.
- No outer lock keeps two members apart. If both hold a lock or run under it, then both have it
  shared, or they can have it by one and the same exclusive hold.

The search checks the last two on every cycle before it keeps it. Those checks are proved to turn
down nothing else. The search also passes over waits by a quicker check, which is only tested.

To these proofs, a hold that began exclusive comes with a made-up lock, which stays exclusive
through a downgrade. So they keep two such holds apart. Handing out those locks is only tested.
Dropping some when there are too many sets is proved to add none, and to lose no real lock.

**Not proved about cycles:**

- That a deadlock is found. A report with no cycles would meet all of the rules above. It's only
  tested that each wait of a deadlock is in a cycle or is undecided.
- That each member is described rightly. The proofs begin at a list of waits, and it's only tested
  that each has its statement's locks, waits for the right thing and is in the right thread. The
  rule for locks is proved by itself: a shared request never waits for a shared hold, and only a
  shared request waits behind a writer. It's only tested that a reader is never shown waiting for
  another without a writer between them.
- That three or more members can all wait at once, by one hold of each exclusive outer lock. The
  search checks this, but only a part of the check for outer locks is proved.
- That the member after a `join` is a thread that its handle can hold while the rest wait. For a
  cycle of two, one step is proved: of the threads that it's told the handle may hold, it accepts
  just those that can be at the other wait, as far as `spawn`, `join` and locks go.

**Proved about a downgrade,** as a change to one set of locks: no lock is given up or gained, no
other lock changes its mode, and the lock then keeps a writer out but no reader. Applying it to each
`downgrade` is only tested, and so is that one is never shown waiting.

**Also only tested:** the parser, names and parameters; how many threads a run can start; the order
of the cycles; the misuses; the lock that's suggested for a racy variable, and where it's missing or
only shared; the threads and calls that are shown; the limits, and which programs they refuse; the
printed words; and the exit code.

In the tests, a separate interpreter tries the interleavings of random programs, up to a limit, and
the printed report is compared with what it sees. The table below gives the kinds of program.

Half of each of the first two kinds have parameters. Another 1,800 of those kinds take some of their
locks shared, and so do 300 that are rich in cycles with writers. They get the same checks, and the
interpreter lets a reader pass a writer or wait behind it. The same checks run on 1,800 more that
also downgrade locks, on 600 that start and join a ring's threads around a downgrade, on 600 that
mix downgraded holds with shared ones, and on 1,000 that start one function in several ways and
replace their handles. A program is *tidy* if it only takes locks by `with`, and only downgrades one
inside its `with`, with no branch between the two.

| Programs | In every one | Where every interleaving can be tried |
|-|-|-|
| 2,000 of every statement | Each race, deadlock and misuse that's met is reported. | The locks and the misuses match exactly, and each misuse happens with the threads and calls that are shown. If no lock is taken twice, the same goes for the races, and the overlaps and the table of guards match too. A tidy program has no race or overlap that can't happen, even if a lock is taken twice. |
| 2,000 that are rich in cycles, 300 with a ring of three or four inside outer locks, and 300 with a ring of three across branches and joins | Each statement that waits in a deadlock is shown. Each cycle closes, and they're in order. With little or no effort, each such statement is shown or undecided, and the cycles that are left meet the same checks. | If no lock is taken twice, each two members meet with no outer lock between them, and those of a cycle of two meet with the threads and calls that are shown. Members that always have a lock which threads contend for can all have it from one statement. In a tidy program, the members of a longer cycle are all there at once, with the threads and calls that are shown, and in any cycle the member after a `join` is in its handle. |

`slow/seeds.sh` runs the same checks on 380,000 programs, in about 35 minutes, and names the
seeds that fail. Run it after changing an analysis. `slow/seeds.sh 0 1000` finds the seed behind a
failure in `stet test`. `slow/limits.sh` checks that some hard programs each end within ten seconds,
and `slow/strain.py PROGRAM` that 210 random ones each take at most 15 seconds and 2 GB.
