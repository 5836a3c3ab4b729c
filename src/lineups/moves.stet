// Takes one Crew through one node. Each rule of a lineup has a function of its own. Those that run
// at every node are inline, since most nodes give them nothing to do.
part of lineups

// What one Crew can become at a node.
data Moves { go_on: List<CrewId> = [], stop: List<CrewId> = [], leave: List<CrewId> = [] }

fn Solver.moves(edit self, point: Point, arrived: CrewId, joins: Joins) -> Moves {
  var moves = Moves {}
  id = @pay_downgrades(edit moves, point, arrived)
  @place_members(edit moves, point, id)
  @pass_node(edit moves, point, id)
  for hop in copy @hops_from.get(point) else [] { @follow(edit moves, hop, id, joins) }
  @add_loose_ties(edit moves, point)
  moves
}

// A child only runs under a downgraded hold once its starter has got to the downgrade. Returns the
// Crew without what it owed at this node. It may then stop here.
inline fn Solver.pay_downgrades(edit self, edit moves: Moves, point: Point, id: CrewId) -> CrewId {
  if not @crews[id].owes.any(nodes => nodes.has(point.node)) { return id }
  paid =
    @add(Crew { ..@crews[id], owes: @crews[id].owes.filter(nodes => not nodes.has(point.node)) })

  @stop_with(edit moves, nobody, copy @crews[paid])
  paid
}

// The call's own thread can stop as any member that waits here. At a `join`, the next member has to
// be in the handle already.
inline fn Solver.place_members(edit self, edit moves: Moves, point: Point, id: CrewId) {
  for (at, holds) in copy @roles_at.get(point) else [] {
    if @crews[id].awaited != @awaited_by(at) { continue }
    member = Crew { placed: BitSet.of([at]), own: at, holds, making: :member(at, id) }
    if @crews[id].plus(member) is some(crew) { @stop(edit moves, Crew { ..crew, awaited: none }) }
  }
}

// Goes past the node with no more members. A thread that has stopped can't be joined, and one
// that's awaited has to stay in its handle until the call stops at the `join`.
inline fn Solver.pass_node(edit self, edit moves: Moves, point: Point, id: CrewId) {
  match @analysis.function_at(point).nodes[point.node].action {
    :join(handle) if @crews[id].busy.has(handle) => @stand_in(edit moves, handle, id)
    :forget(handle) if @crews[id].awaited?.handle == handle => {}
    :forget(handle) if @crews[id].busy.has(handle) => {
      var crew = copy @crews[id]
      crew.busy.remove(handle)
      moves.go_on.push(@add(crew))
    }
    :exit => if not @crews[id].is_pinned and @crews[id].awaited is none {
      moves.leave.push(@add(Crew { ..@crews[id], busy: BitSet() }))
    }
    else => if @analysis.contexts[point.context].passable.has(point.node) { moves.go_on.push(id) }
  }
}

// A thread that's joining a member can stand in for it, if that member is tied `by_joins`.
fn Solver.stand_in(edit self, edit moves: Moves, handle: HandleId, id: CrewId) {
  awaited = @crews[id].awaited else return
  if awaited.handle == handle and @roles[awaited.member].tie is :by_joins {
    @stop(edit moves, Crew { ..@crews[id], own: awaited.member, awaited: none })
  }
}

// A call or a spawn brings the members of the context that it enters. If that stops in a call, so
// does the caller, but the starter of a thread goes on.
fn Solver.follow(edit self, edit moves: Moves, hop: Hop, id: CrewId, joins: Joins) {
  summary = copy @summary(hop.target)
  entrance: Entrance = if hop.link.starts is some(thread) {
    :spawn(thread)
  } else {
    :call(@analysis.frame(hop.link.source, hop.target))
  }

  for inner in summary.returns { @go_on_with(edit moves, id, @brought(inner, entrance, id)) }

  for inner in summary.all_stops() {
    stopped = @brought(inner, entrance, id)
    if entrance is :call(_) {
      @stop_with(edit moves, id, stopped)
    } else if @as_child(stopped, hop.link, joins) is some(child) {
      @go_on_with(edit moves, id, child)
    }
  }
}

// What an `inner` Crew adds to an `earlier` one. A call that has returned or stopped owes nothing.
fn Solver.brought(self, inner: CrewId, entrance: Entrance, earlier: CrewId) -> Crew {
  Crew { ..@crews[inner], owes: [], making: :through(entrance, inner, earlier) }
}

// What a thread that has stopped adds to its starter's Crew, which has to keep the locks that it
// runs under. Returns none if this spawn's thread can't be the member that it stopped as.
fn Solver.as_child(self, stopped: Crew, spawn: Link, joins: Joins) -> Crew? {
  point = spawn.source
  :spawn(thread, handle) =
    @analysis.function_at(point).nodes[point.node].action else panic("only a spawn starts a thread")

  var child = joins.hindrance(point.node, handle)
  if stopped.own is some(member) and @roles[member].is_tied() {
    child.wait_for(try @awaited_from(point, member))
  } else if not @suits(stopped.own, thread) {
    return none
  }

  child.placed = stopped.placed
  child.making = stopped.making
  child.holds = spawn.passes
  if spawn.downgrade is some(downgrade) { child.owes.push(downgrade.nodes) }
  child.taken = stopped.taken.union(stopped.holds)
  child
}

// The `join` before a member that's tied `loose` can wait for any thread of its kind, such as one
// that's started here.
inline fn Solver.add_loose_ties(edit self, edit moves: Moves, point: Point) {
  for member in copy @loosely_tied {
    awaited = @awaited_from(point, member) else continue
    for earlier in moves.go_on.filter(each => @crews[each].awaited is none) {
      var crew = copy @crews[earlier]
      crew.wait_for(awaited)
      moves.go_on.push(@add(crew))
    }
  }
}

// Returns none unless the call can use the thread of this spawn to wait for the member.
fn Solver.awaited_from(self, spawn: Point, member: Size) -> Awaited? {
  :spawn(thread, some(handle)) =
    @analysis.function_at(spawn).nodes[spawn.node].action else return none
  awaited = Awaited { member, handle, thread }
  if @wanted.has((spawn.context, awaited)) or @roles[member].tie is :by_joins {
    awaited
  } else {
    none
  }
}

// Wherever a thread can go on with more members, it can also stop with them, unless it owes a
// downgrade or a `join`.
fn Solver.go_on_with(edit self, edit moves: Moves, id: CrewId, more: Crew) {
  crew = @crews[id].plus(more) else return
  moves.go_on.push(@add(crew))
  @stop_with(edit moves, id, more)
}

fn Solver.stop_with(edit self, edit moves: Moves, id: CrewId, more: Crew) {
  @stop(edit moves, @crews[id].plus(more) else return)
}

fn Solver.stop(edit self, edit moves: Moves, take crew: Crew) {
  if not crew.owes.is_empty() or crew.awaited is not none { return }
  moves.stop.push(@add(Crew { ..crew, busy: BitSet(), is_pinned: false }))
}

// What the joins of one context can keep it from.
type Joins {
  handles: BitSet = BitSet(),        // Those that are joined anywhere.
  before_member: BitSet = BitSet(),  // Those with a join that leads on to a member, or a downgrade.
  unjoined: BitSet,                  // The spawns that some path doesn't join.
}

fn Solver.joins_in(self, context: ContextId) -> Joins {
  function = @analysis.function_of(context)
  var is_way_in =
    List.filled_by(function.nodes.size, node => @roles_at.has(Point { context, node }))
  for node in 0..function.nodes.size {
    for hop in @hops_from.get(Point { context, node }) else continue {
      is_way_in[node] = true
      some(downgrade) = hop.link.downgrade else continue
      for owed in downgrade.nodes.iter() { is_way_in[owed] = true }
    }
  }

  leads_in = function.graph().ancestors(is_way_in)
  var joins = Joins { unjoined: @analysis.unjoined_spawns(context) }
  for node in function.nodes {
    :join(handle) = node.action else continue
    joins.handles.add(handle)
    if node.next.any(next => leads_in[next]) { joins.before_member.add(handle) }
  }

  joins
}

// What it costs a call if the thread of this spawn stops. Marking the handle would always be right,
// but n threads with a handle each would then make 2^n Crews.
fn Joins.hindrance(self, spawn: NodeId, handle: HandleId?) -> Crew {
  some(kept) = handle else return Crew {}
  if not @handles.has(kept) { return Crew {} }
  if @before_member.has(kept) or @unjoined.has(spawn) { return Crew { busy: BitSet.of([kept]) } }
  Crew { is_pinned: true }
}
