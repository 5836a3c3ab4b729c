# Notes

## Open questions
- Does rule 4 have to hold in a program that misuses the outer lock? After `if ? { acquire gate;
  spawn two() }`, the starter's next statements are reported in a cycle with `two`'s `with gate`,
  although it holds `gate` whenever `two` runs. We leave that, since the misuse that's reported
  beside it has to be mended anyway. The alternative is to track the threads for each set of locks,
  which gives up the saving that keeps many optional locks cheap.
- SPEC.md gives no syntax, so the language is ours. README.md describes it.
- When could "either of two members" be in the thread that the run begins with? We take a member to
  be a statement with what it's shown holding and waiting for. So if that thread only reaches the
  first member while holding something more, or with another lock to ask for, it may be shown for
  the second.

## Rules that must always hold
1. If some run of my program has a race, I'm told about it.
2. A race report names two accesses to one variable, at least one a write, with no lock certainly
   held by both.
3. If some run of my program ends with threads waiting on each other, for locks or in `join`, I'm
   shown each statement that can wait in that cycle, either in a lock cycle or as undecided.
4. A lock cycle is never reported when a common outer lock keeps its participants from overlapping,
   whether they hold it or run under it. The open questions name one exception.
5. Statements that `spawn` and `join` keep apart are never reported as a race or a lock cycle.
6. A lock that's shown as certainly held at a statement is held there in every run.
7. A variable that's called guarded has no race.
8. The threads and calls shown for a cycle are ones that `spawn` and `join` let run together.

## Other rules
- A race is reported once for each variable and pair of statements, with one example of the locks
  and the calls. A statement that two threads can run may race with itself.
- Not every lock cycle is listed, since there can be exponentially many. Unless the effort runs out,
  there are enough to show each statement that can wait in one, with each lock or thread's end that
  it can withhold there.
- A wait isn't listed as undecided if a cycle shows it as a member, or shows its statement waiting
  for the same thing and withholding all that was in doubt. Its thread and calls are one way to get
  there, beside another thread if there can be one.
- A cycle is written from a member that withholds a lock. Cycles are in the source order of their
  first members, except that those which differ in just one member are in that member's order.
- In any cycle, the thread that the run begins with is shown for one member at most. If several
  could be in it, it's the one that's listed first.
- A thread that takes a lock that it holds waits for ever, so nothing after that on its path is
  analyzed. Releasing a lock that it doesn't hold does nothing.
- A thread that asks for a lock that it runs under never gets it. If the code beyond would make a
  cycle with another thread that has that lock, only the wait for the lock is shown.
- Only accesses that conflict with another count toward a guard. Where there's a race, the lock
  that's suggested is the one that the most statements always hold. A tie goes to the one that the
  most statements ever hold, and then to the one that's declared first.
- `--show overlap` goes by `spawn` and `join` alone, and ignores locks. Both listings exit with 0.
- A function that's never called is checked for mistakes in its names, but has no findings.
- A local, a parameter or a handle can't have the name of a global. A handle is declared by the
  first `spawn` that names it, which has to come before its `join` in the source.
- What follows `return` on its line needs a `;` first.
- Only LF or CR LF ends a line. A CR that no LF follows is refused, even in a comment, and is
  reported ahead of any other mistake.
- Names are ASCII. Blocks nest up to 1,000 deep. Only the first mistake in a program is reported.
