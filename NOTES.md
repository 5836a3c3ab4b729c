# Notes

## Open questions
- SPEC.md gives no syntax, so the language is ours. README.md describes it.
- What is a "common outer lock"? We take it as one that two of the participants hold themselves.
  A lock that a parent holds from a `spawn` to its `join` doesn't count as the child's, so a race
  or a ring that only such a lock prevents is still reported.
- Do "rings of threads that could wait on each other" include waits in `join`? We say yes: a
  thread that holds a lock and joins a thread that needs it is reported as a ring.

## Rules that must always hold
1. If some run of my program has a race, I'm told about it.
2. A race report names two accesses to one variable, at least one a write, with no lock certainly
   held by both.
3. If some run of my program ends with threads waiting on each other, I'm told about it.
4. A lock cycle is never reported when a common outer lock keeps its participants from overlapping.
5. Statements that `spawn` and `join` keep apart are never reported as a race or a ring.
6. A lock that's shown as certainly held at a statement is held there in every run.
7. A variable that's called guarded has no race.
