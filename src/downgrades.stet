// Works out how the modes of the holds that a thread runs under can change before it's joined.
//
// In a deadlock, all who have a lock by one hold have it in the same mode. So it's enough to treat
// each way that the modes can stand as another way to start the thread.
import ./budget { Effort }
import ./holding { Point }
import ./lock_set { LockSet }
import ./overlap { Analysis }
import ./program { LockId }

// A lock that's downgraded, and those that are held just afterwards.
data Change { lock: LockId, held: LockSet }

// The changes at each `downgrade`, and at each call that leads to one.
pub type Downgrades { changes: Map<Point, Set<Change>> = Map() }

// What it costs to take up a Change, beside its locks.
const change_steps = 20

// Leaves out all but the `contested` locks.
pub fn find_downgrades(
  analysis: Analysis,
  contested: Set<LockId>,
  edit effort: Effort,
) -> Downgrades {
  var pending = List<(Point, Change)>()
  holding.each_point(analysis.code, analysis.contexts, (point, node, sets) => {
    :downgrade(lock) = node.action else return
    if not contested.has(lock) { return }
    for before in sets.filter(set => set.exclusive.has(lock)) {
      held = before.downgraded(lock).filter(each => contested.has(each))
      pending.push((point, Change { lock, held }))
    }
  })

  // A downgrade of a lock that a function was entered with is one for each of its callers too.
  var found = Downgrades {}, passed_up = Set<(holding.ContextId, Change)>()
  while pending.pop() is some((point, change)) {
    found.changes.get_or_insert(point, Set()).add(change)
    context = analysis.contexts[point.context]
    if not context.entered_with().exclusive.has(change.lock) { continue }
    outside = Change {
      ..change,
      held: change.held.filter(lock => context.entered_with().has(lock)),
    }

    if not passed_up.add((point.context, outside)) { continue }
    effort.spend(context.links.size * outside.cost())
    for link in context.links { pending.push((link.source, outside)) }
  }

  found
}

fn Change.cost(self) -> Size { change_steps * (1 + @held.size()) }

// A thread that's always joined is started under one of the `covers`. Returns the other sets that
// downgrades can make of those while it runs.
pub fn Downgrades.after(
  self,
  spawn: Point,
  covers: Set<LockSet>,
  analysis: Analysis,
  edit effort: Effort,
) -> Set<LockSet> {
  var later = Set<LockSet>()
  for point, changes in @changes {
    if point.context != spawn.context { continue }
    if not analysis.state_at(point).kept.has(spawn.node) { continue }
    for change in changes {
      effort.spend(covers.size * change.cost())
      for cover in covers {
        if not cover.exclusive.has(change.lock) { continue }
        passes = change.held.filter(lock => cover.has(lock))
        if not covers.has(passes) { later.add(passes) }
      }
    }
  }

  later
}
