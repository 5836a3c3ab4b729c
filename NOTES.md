# Notes

## Rules that must always hold
1. If some run of my program has a race, I'm told about it, unless the program is refused. A
   variable that's called guarded has no race.
2. A race report names two accesses to one variable, at least one a write, with no lock certainly
   held by both. A lock only counts as held by both if at least one holds it exclusively, and a hold
   that's been downgraded is shared. So a lock that two threads both hold shared never hides a race
   between them. Nor does it hide a deadlock: it only rules out a cycle as rule 4 says.
3. If some run of my program ends with threads waiting on each other, for locks, behind a writer or
   in `join`, I'm shown each statement that can wait there, in a lock cycle or as undecided, unless
   the program is refused. That includes each statement that can be the writer. The report of a
   program that can race or deadlock never exits with 0.
4. A lock cycle is never reported when a common outer lock keeps its participants from overlapping,
   whether they hold it or run under it. Two different holds do that if at least one is exclusive,
   or both began exclusive. There are three exceptions, and none of them hides a finding:
   - A branch that both takes the outer lock and starts the thread may be taken as two choices, as
     in `if ? { acquire gate; spawn two() }`. A misuse is then reported beside the cycle.
   - So may a branch that both chooses a lock's mode, or downgrades it, and starts or joins a
     thread. That can give a false race too, and no misuse is reported.
   - Where there are too many ways to have downgraded, or no room to tell them apart, a downgraded
     hold may count as one that began shared. An answer with a false cycle is better than a refusal.
5. Statements that `spawn` and `join` keep apart are never reported as a race or a lock cycle, and
   the threads and calls shown for a cycle are ones that they let run together. A `join` in a cycle
   waits for a thread that its handle can hold there while all the other members wait, apart from
   the two kinds of branch in rule 4.
6. A reader is never shown waiting for another reader, unless a writer that can wait between them is
   shown too. A `downgrade` is never shown waiting, in a cycle or as undecided.
7. A lock that's shown as certainly held at a statement is held there in every run, in either mode.
8. The same program always gets the same answer, however busy the computer is.
9. No analysis takes more than 2 GB, unless the program or its report is huge in itself. A program
   that needs no more than 1 GB isn't refused for memory.

## Other rules

### Reading a program
- A line ends with LF or CR LF, and any other CR is refused, even in a comment. U+2028 doesn't end a
  line, though an editor may show it as one, so what follows it in a comment isn't analyzed.
- Only the first mistake in a program is reported, and a lone CR comes ahead of any other.
- A local, a parameter or a handle can't have the name of a global. A handle is declared by the
  first `spawn` that names it, which has to come before its `join` in the source.
- `return f()` is refused. What follows `return` on its line needs a `;` first.
- Names are ASCII. Blocks nest up to 1,000 deep.
- A function that's never called is still checked for mistakes in its names. A variable that only it
  uses is listed as never used.

### Races, guards, misuses and listings
- A race is reported once for each variable and pair of statements, with one example of the locks
  and the calls.
- Only accesses that conflict with another count toward a guard. Where there's a race, the lock
  that's suggested is the one that the most statements always hold, in either mode. A tie goes to
  the one that the most statements ever hold, and then to the one that's declared first.
- A conflicting write is listed as `only shared` even if each access that it conflicts with holds
  the lock exclusively. One statement can be listed as both `missing` and `only shared`.
- Nothing is analyzed on a path after it takes a lock that it holds. That wait is in no cycle, even
  as a writer. A release or a downgrade that's a misuse does nothing.
- `--show overlap` goes by `spawn` and `join` alone, and ignores locks.

### Waiting
- A new shared request may either pass a waiting writer or wait behind it. Nothing else queues: no
  writer waits behind a request, and a reader that meets an exclusive hold waits only for that hold.
- A thread doesn't run under a hold if its starter may end before joining it. One that does passes
  the hold on to the threads that it starts and always joins, to any depth.
- A downgrade doesn't end a hold. The threads that run under it have it exclusively until then, and
  shared from then on.
- Guards, misuses, both listings and the word `holding` go by the locks that a thread holds itself.
- A thread that asks for a lock that it runs under never gets it, unless the hold and the request
  are both shared, when it only waits if a writer gets between them. If the code beyond would make a
  cycle with another thread that has that lock, only the wait for the lock is shown. No `join`
  inside the child's hold is in any cycle. If the two modes differ, nor is any other wait there, up
  to a `downgrade` of it.

### Which cycles are shown
- Not every lock cycle is listed, since there can be exponentially many. Unless the effort runs out,
  there are enough to show each statement that can wait in one, with each lock or thread's end that
  it can withhold there, and as a writer if it can be one. The mode of the hold that it withholds or
  waits for doesn't call for another cycle.
- A cycle is written from a member that withholds a lock, and so never from a writer. Cycles are in
  the source order of their first members, except that those which differ in just one member are in
  that member's order.
- In any cycle, the thread that the run begins with is shown for one member at most. If several
  could be in it, it's the one that's listed first. A member is a statement with what it's shown
  holding and waiting for. So if that thread only reaches the first member while holding something
  more, or with another lock to ask for, it may be shown for the second.

### Undecided waits and refusals
- A wait that's in no ring of lock order is never undecided, and a hard part of a program doesn't
  hide its easy parts: each gets a share of the effort, with the shortest rings first.
- A statement is listed once for each lock, writer or thread that it may wait for undecided, and the
  summary counts those entries. Its locks, thread and calls are one way to get there, beside another
  thread if there can be one.
- A wait isn't listed as undecided if a cycle shows it as a member, or shows its statement waiting
  for the same thing and withholding all that was in doubt.
- The search gives up on a cycle at once if there are more than 300 ways to have started some of its
  members. If a cycle has to pass through one kind of thread several times, only the shortest few
  are tried.
- Sets of locks that differ only in a mode count as different sets, as do those that a downgrade
  leaves a thread running under. Comparing sets can get a program refused too, and its listings may
  then still be printed.
- A statement's first set of locks is free unless it's large, and a very long program may keep 1.5
  KB for each statement, so one is seldom refused for its length.
- A refusal, even one for memory, counts the sets at one statement to choose the function that it
  names, or the combinations of arguments if those are more.
