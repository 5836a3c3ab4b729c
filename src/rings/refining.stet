// Chooses the Analysis that rings are looked for in.
//
// The one that the other findings use can't tell a downgraded hold from one that began shared, and
// doesn't know which locks a thread runs under. Each of those takes another analysis, so it's only
// done where it could rule out one of the cycles.
part of rings

// Returns the graph to search, and the Analysis that it's made from unless that's the given one.
fn refined(analysis: Analysis) -> (WaitGraph, Analysis?) {
  graph = WaitGraph(analysis)
  var tokens = Tokens(analysis.code)
  if not tokens.is_empty() { tokens.restrict(graph.may_have_shared(analysis)) }
  if tokens.is_empty() { return split_by_outer_locks(graph, analysis) }
  _ = take graph

  // A program that fits only without tokens still gets an answer.
  with_tokens = analysis.with_tokens(tokens) catch _ {
    return split_by_outer_locks(WaitGraph(analysis), analysis)
  }

  var (finest, finer) = split_by_outer_locks(WaitGraph(with_tokens), with_tokens)
  if finer is none { finer = with_tokens }
  (finest, finer)
}

// The locks that a member of a ring may hold shared, or may run under.
fn WaitGraph.may_have_shared(self, analysis: Analysis) -> BitSet {
  var locks = BitSet()
  if @starts.is_empty() { return locks }
  for id in Set.of(@starts.map(start => @edges[start].wait)) {
    for lock in @waits[id].held.shared { locks.add(lock) }
  }

  held_locks.each_point(analysis.code, analysis.contexts, (_, node, sets) => {
    if node.action is not :spawn(_, some(_)) { return }
    for lock in lock_set.possibly_held(sets) { locks.add(lock) }
  })

  locks
}

// Takes the graph of an Analysis. If a thread in its cycles runs under a lock, returns that of the
// split one in its place.
fn split_by_outer_locks(take graph: WaitGraph, analysis: Analysis) -> (WaitGraph, Analysis?) {
  goals = graph.starts.map(id => graph.wait_of(id).point.context)
  split = outer_locks.split(analysis, goals, graph.room) else return (graph, none)
  _ = take graph
  (WaitGraph(split), split)
}
