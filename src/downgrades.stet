// Works out how the modes of the holds that a thread runs under can change before it's joined.
//
// In a deadlock, all who have a lock by one hold have it in the same mode. So it's enough to treat
// each way that the modes can stand as another way to start the thread.
import bitset { BitSet }
import ./budget { Effort }
import ./held_locks { ContextId, Downgrade, Point }
import ./lock_set { LockSet }
import ./overlap { Analysis }
import ./program { FunctionId, LockId, NodeId }
import ./running

// A lock that's downgraded, and those that are held just afterwards.
data Change { lock: LockId, held: LockSet }

pub type Downgrades {
  analysis: read Analysis,
  solver: running.Solver,
  // At each `downgrade`, and each call that leads to one.
  changes: Map<Point, Set<Change>> = Map(),
  spawns: Map<ContextId, BitSet> = Map(),  // Those whose threads may be running at a change.
  followed: Set<(FunctionId, NodeId)> = Set(),
}

// What it costs to take up a Change, for each of its locks, and to keep what's running at a node.
const change_steps = 20
const node_steps = 30

// Each node between a spawn and its join is passed once to follow it, and once to be counted.
const passing_steps = 2

// Leaves out all but the `contested` locks, and returns none if that leaves no downgrade.
pub fn find_downgrades(
  analysis: Analysis,
  contested: Set<LockId>,
  edit effort: Effort,
) -> Downgrades? {
  from analysis

  var pending = List<(Point, Change)>()
  held_locks.each_point(analysis.code, analysis.contexts, (point, node, sets) => {
    :downgrade(lock) = node.action else return
    if not contested.has(lock) { return }
    for before in sets.filter(set => set.exclusive.has(lock)) {
      held = before.downgraded(lock).filter(each => contested.has(each))
      pending.push((point, Change { lock, held }))
    }
  })

  if pending.is_empty() { return none }

  // A downgrade of a lock that a function was entered with is one for each of its callers too.
  var found = Downgrades { analysis, solver: analysis.flow_solver() }
  var passed_up = Set<(ContextId, Change)>()
  while pending.pop() is some((point, change)) {
    found.changes.get_or_insert(point, Set()).add(change)
    found.spawns.get_or_insert(point.context, BitSet()).add_all(analysis.state_at(point).kept)
    context = analysis.contexts[point.context]
    if not context.entered_with().exclusive.has(change.lock) { continue }
    outside = Change {
      ..change,
      held: change.held.filter(lock => context.entered_with().has(lock)),
    }

    if not passed_up.add((point.context, outside)) { continue }
    effort.spend(context.links.size * outside.cost())
    for link in context.links { pending.push((link.source, outside)) }
  }

  found
}

fn Change.cost(self) -> Size { change_steps * (1 + @held.size()) }

// A thread that's always joined is started under one of the `covers`. Returns the other sets that
// downgrades can make of those while it runs.
pub fn Downgrades.after(
  edit self,
  spawn: Point,
  covers: Set<LockSet>,
  edit effort: Effort,
) -> Map<LockSet, Downgrade> {
  var later = Map<LockSet, Downgrade>()
  if not (@spawns.get(spawn.context) is some(nodes) and nodes.has(spawn.node)) { return later }
  function = @analysis.function_at(spawn)
  flow = @solver.until_join(function, spawn, @analysis.state_at(spawn))

  // A program isn't refused for its size, so following each spawn once is free.
  if not @followed.add((@analysis.contexts[spawn.context].function, spawn.node)) {
    passed = running.nodes_until_join(function, spawn.node, BitSet.of([spawn.node]))
    effort.spend(passing_steps * passed.count() + node_steps * flow.size)
  }

  for node, state in flow {
    some(others) = state else continue
    for change in @changes.get(Point { ..spawn, node }) else continue {
      effort.spend(covers.size * change.cost())
      for cover in covers {
        if not cover.exclusive.has(change.lock) { continue }
        passes = change.held.filter(lock => cover.has(lock))
        if covers.has(passes) { continue }
        edit downgrade = later.get_or_insert_by(passes, () => Downgrade { beside: others })
        downgrade.nodes.add(node)
        downgrade.beside.include(others)
      }
    }
  }

  for _, edit downgrade in later {
    downgrade.onward = running.nodes_until_join(function, spawn.node, downgrade.nodes)
    effort.spend(downgrade.onward.count())
  }

  later
}
