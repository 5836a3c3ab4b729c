# Notes

## Open questions
- Is a false cycle better than a refusal, where there are too many ways to have downgraded? Telling
  each downgraded hold from a shared one can take 2^n sets for n locks. The ticket says that two
  downgraded holds keep each other out, and also that a program which was answered still is. Where
  the two clash we answer, and a downgraded hold may count as one that began shared. That takes five
  or more locks at once that are each downgraded on some paths and taken shared on others, or a
  program of about 700 MB. README.md's "False alarms" has the details. Nothing is missed.

## Rules that must always hold
1. If some run of my program has a race, I'm told about it, unless the program is refused.
2. A race report names two accesses to one variable, at least one a write, with no lock certainly
   held by both. A lock only counts as held by both if at least one holds it exclusively.
3. If some run of my program ends with threads waiting on each other, for locks, behind a writer or
   in `join`, I'm shown each statement that can wait in that cycle, either in a lock cycle or as
   undecided, unless the program is refused. That includes each statement that can be the writer.
4. A lock cycle is never reported when a common outer lock keeps its participants from overlapping,
   whether they hold it or run under it. Two holds only do that if at least one is exclusive, or
   both began exclusive. There are three exceptions. One is a branch that both takes the outer lock
   and starts the thread, as in `if ? { acquire gate; spawn two() }`, and then a misuse is reported
   beside the cycle. The others are rule 17, and the open question above.
5. Statements that `spawn` and `join` keep apart are never reported as a race or a lock cycle.
6. A lock that's shown as certainly held at a statement is held there in every run, in either mode.
7. A variable that's called guarded has no race.
8. The threads and calls shown for a cycle are ones that `spawn` and `join` let run together.
9. If my program can race or deadlock, the report never exits with 0. Unless the program is refused,
   each statement that can wait in a deadlock is in a cycle or is undecided.
10. The same program always gets the same answer, however busy the computer is.
11. A lock that two threads both hold shared never hides a race or a deadlock between them. It only
    rules out a cycle if both took it exclusively, by different holds, which no run has at once.
12. A reader is never shown waiting for another reader, unless a writer that can wait between them
    is shown too.
13. A program that takes no lock shared, and downgrades none, gets the answer that it would if there
    were no shared holds in the language, about as quickly.
14. A `downgrade` is never shown waiting, in a cycle or as undecided.
15. A hold that's been downgraded never protects a write from another thread that holds that lock
    shared.
16. A program without the word `downgrade` gets the answer that it would if the language had no such
    statement, about as quickly.
17. A branch that both chooses a lock's mode and starts or joins a thread may be taken as two
    choices, with no misuse beside the false alarm. That goes for a branch that downgrades too.
    Nothing is missed.
18. A `join` in a cycle waits for a thread that its handle can hold there, while all the other
    members wait. Rule 17 and the branch of rule 4 go for this too.
19. No analysis takes more than 2 GB, unless the program or its report is huge in itself. A program
    that needs no more than 1 GB isn't refused for memory.

## Other rules
- SPEC.md gives no syntax, so the language is the one that README.md describes.
- A race is reported once for each variable and pair of statements, with one example of the locks
  and the calls. A statement that two threads can run may race with itself.
- Not every lock cycle is listed, since there can be exponentially many. Unless the effort runs out,
  there are enough to show each statement that can wait in one, with each lock or thread's end that
  it can withhold there, and as a writer if it can be one. The mode of the hold that it withholds or
  waits for doesn't call for another cycle.
- A wait isn't listed as undecided if a cycle shows it as a member, or shows its statement waiting
  for the same thing and withholding all that was in doubt. Its locks, thread and calls are one way
  to get there, beside another thread if there can be one.
- A cycle is written from a member that withholds a lock, and so never from a writer. Cycles are in
  the source order of their first members, except that those which differ in just one member are in
  that member's order.
- A member is a statement with what it's shown holding and waiting for.
- In any cycle, the thread that the run begins with is shown for one member at most. If several
  could be in it, it's the one that's listed first. So if that thread only reaches the first member
  while holding something more, or with another lock to ask for, it may be shown for the second.
- A thread that takes a lock that it holds waits for ever, so nothing after that on its path is
  analyzed. That wait is a misuse and is in no cycle, even as a writer. Releasing a lock that it
  doesn't hold does nothing.
- A thread that asks for a lock that it runs under never gets it, unless the hold and the request
  are both shared. If the code beyond would make a cycle with another thread that has that lock,
  only the wait for the lock is shown. No `join` inside the child's hold is in any cycle. If the two
  modes differ, nor is any other wait there, up to a `downgrade` of it.
- A `downgrade` doesn't end a hold, so the threads that run under it go on doing so. They have it
  exclusively until the downgrade, and shared from then on.
- Only accesses that conflict with another count toward a guard. Where there's a race, the lock
  that's suggested is the one that the most statements always hold. A tie goes to the one that the
  most statements ever hold, and then to the one that's declared first. Holds of either mode count.
- A conflicting write is listed as `only shared` even if each access that it conflicts with holds
  the lock exclusively. One statement can be listed as both `missing` and `only shared`.
- `--show overlap` goes by `spawn` and `join` alone, and ignores locks. Both listings exit with 0,
  unless the program is refused.
- The combinations of locks and variables that a function is passed count as sets of locks. So do
  sets that differ only in their modes.
- A refusal for too many sets of locks, or for memory, names the function that had the most sets at
  one statement or the most combinations of arguments. A refused program prints no races, even if
  they're known and only the cycles met too many sets.
- A local, a parameter or a handle can't have the name of a global. A handle is declared by the
  first `spawn` that names it, which has to come before its `join` in the source.
- What follows `return` on its line needs a `;` first.
- Only LF or CR LF ends a line. A CR that no LF follows is refused, even in a comment, and is
  reported ahead of any other mistake.
- Names are ASCII. Blocks nest up to 1,000 deep. Only the first mistake in a program is reported.
