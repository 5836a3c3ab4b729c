// Works out whether three or more members of a ring can all be at their waits at once. Each two of
// them may overlap although one is on another branch, or is joined before the third is started.
//
// It follows the calls and spawns that lead to the members. A spawned thread may stop anywhere, and
// then its starter can't get past a `join` of it, and keeps the locks that it runs under. As in a
// Timing, no thread has to wait for a lock on the way. The member after a `join` has to be a thread
// that the joining call has put in that handle, and not replaced.
part lineups/moves

import bitset { BitSet }
import ./budget { Effort, Room, TooHard }
import ./held_locks { ContextId, Hop, Link, Point }
import ./link_graph
import ./lock_set { LockSet }
import ./overlap { Analysis }
import ./program { Frame, HandleId, NodeId, Stack, ThreadKind }

// A member of a ring, which waits for the next one.
pub data Role {
  spots: List<(Point, LockSet)>,  // Where it can wait, and what it holds there.
  thread: ThreadKind?,            // The kind of thread that it has to be, if it follows a `join`.
  tie: Tie = :direct,
}

fn Role.is_tied(self) -> Bool { @thread is not none and @tie is not :loose }

// How a member has to be tied to the `join` before it. All but the first leave room for detours.
pub type Tie =
  | direct    // It's in the handle.
  | by_joins  // It's in the handle, or one that's in it is joining the member, to any depth.
  | loose     // A thread of its kind is in the handle.

// Ten threads that can each be any of ten members make 252 Crews.
const max_rivals = 300

// What making a Crew costs, beside its bits. It has a bit for each member, and a word costs a step.
const crew_steps = 50
const crew_bytes = 250
const members_per_step = 64

// What it costs to set up a node for a pass over its function, before any Crew gets there.
const node_steps = 10

// How many rivals one step can compare a Crew with. Most differ in their first word of members.
const rivals_per_step = 3

// The members that one call has brought to their waits, by itself or through other threads.
data Crew {
  placed: BitSet = BitSet(),
  own: Size? = none,           // The member that the call's own thread has stopped as.
  busy: BitSet = BitSet(),     // The handles that can't be joined, since a thread has stopped.
  awaited: Awaited? = none,    // The call has to stop at a `join` for this.
  is_pinned: Bool = false,     // The call can't return, since it would join such a thread first.
  holds: LockSet = LockSet(),  // The outer locks that its own thread can't release.
  taken: LockSet = LockSet(),  // The outer locks that its other threads can't release.
  // For threads that run under a downgraded hold, the nodes of which the call has to get to one.
  owes: List<BitSet> = [],
  making: Making = :empty,
}

// A thread in a handle, which is a member or stands in for one.
data Awaited { member: Size, handle: HandleId, thread: ThreadKind }

// What a Crew has added to an `earlier` one of the same call.
type Making =
  | empty
  | member(at: Size, earlier: CrewId)
  | through(Entrance, inner: CrewId, earlier: CrewId)

// How a thread comes to be in a function.
type Entrance = call(Frame) | spawn(ThreadKind)

type CrewId = Size
const nobody: CrewId = 0

// Whether this has all that the other has, and can go on wherever that can.
fn Crew.beats(self, other: Crew) -> Bool {
  @placed.has_all(other.placed)
    and @awaited == other.awaited
    and other.busy.has_all(@busy)
    and (other.is_pinned or not @is_pinned)
    and @holds.is_within(other.holds)
    and @taken.is_within(other.taken)
    and @owes.all(nodes => other.owes.has(nodes))
}

// Returns none if two threads would hold one lock, and not both shared, or one would be at two
// joins.
fn Crew.plus(self, more: Crew) -> Crew? {
  if @awaited is not none and more.awaited is not none { return none }
  (holds, taken) = (@holds.union(more.holds), @taken.union(more.taken))
  if @taken.excludes(more.taken) or holds.excludes(taken) { return none }
  var crew = Crew { ..more, is_pinned: @is_pinned or more.is_pinned, holds, taken }
  crew.awaited = @awaited else more.awaited
  crew.placed.add_all(@placed)
  crew.busy.add_all(@busy)
  for nodes in @owes { crew.owes.push_unique(nodes) }
  crew
}

fn Crew.wait_for(edit self, awaited: Awaited) {
  @awaited = awaited
  @busy.add(awaited.handle)
}

// The best Crews with which a call of one context can return, and can stop as each member or none.
data Summary { returns: List<CrewId> = [], stops: Map<Size?, List<CrewId>> = Map() }

fn Summary.all_stops(self) -> List<CrewId> { @stops.values().flat_map(ids => copy ids) }

type Solver {
  analysis: read Analysis,
  roles: [Role],
  effort: Effort,
  room: Room,
  roles_at: Map<Point, List<(Size, LockSet)>> = Map(),  // With the holds that can clash.
  wanted: Set<(ContextId, Awaited)> = Set(),  // What the members can wait for in each context.
  loosely_tied: List<Size> = [],
  // These two have just the contexts that lead to a member.
  summaries: Map<ContextId, Summary> = Map(),
  hops_from: Map<Point, List<Hop>> = Map(),
  crews: List<Crew> = [Crew {}],
}

// Returns the threads and calls of members that are all there at once, or none if they never are.
// The first thread is given to the earliest member that can have it.
pub fn find_lineup(analysis: Analysis, roles: [Role], edit effort: Effort) -> List<Stack>? {
  var solver = Solver { analysis, roles, effort, room: analysis.room }
  solver.solve() catch too_hard {
    effort = solver.effort
    fail too_hard
  }

  effort = solver.effort
  full = solver.summary(held_locks.main_context).all_stops().filter(id => {
    solver.crews[id].placed.count() == roles.size and solver.suits(solver.crews[id].own, none)
  })

  solver.stacks_of(try full.min_by(id => solver.crews[id].own else roles.size))
}

fn Solver.solve(edit self) {
  contexts = @find_contexts()
  link_graph.settle(link_graph.among(@analysis.contexts, contexts), at => @summarize(contexts[at]))
}

// Returns the contexts that lead to a member.
fn Solver.find_contexts(edit self) -> List<ContextId> {
  var pending = List<ContextId>()
  for at, role in @roles {
    @effort.spend(role.spots.size)
    if role.tie is :loose { @loosely_tied.push(at) }
    for (point, held) in role.spots {
      holds =
        held.filter(lock => lock_set.is_token(lock) or @analysis.hold_aliases.by_lock.has(lock))
      @roles_at.get_or_insert(point, []).push((at, holds))
      pending.push(point.context)
      if @awaited_by(at) is some(awaited) { @wanted.add((point.context, awaited)) }
    }
  }

  while pending.pop() is some(target) {
    if @summaries.has(target) { continue }
    @summaries[target] = Summary {}
    @effort.spend(crew_steps * (1 + @analysis.contexts[target].links.size))
    for link in @analysis.contexts[target].links {
      @hops_from.get_or_insert(link.source, []).push(Hop { link, target })
      pending.push(link.source.context)
    }
  }

  @summaries.keys()
}

fn Solver.summary(self, context: ContextId) -> edit Summary {
  @summaries.get(context) else panic("the context leads to a member")
}

// Whether a thread of this kind, or else the first thread, can stop as this member or as none.
fn Solver.suits(self, own: Size?, thread: ThreadKind?) -> Bool {
  needed = @roles[own else return true].thread
  needed is none or needed == thread
}

// What a member waits for, if it's at a `join`.
fn Solver.awaited_by(self, member: Size) -> Awaited? {
  point = @roles[member].spots[0].0
  :join(handle) = @analysis.function_at(point).nodes[point.node].action else return none
  next = (member + 1) % @roles.size
  Awaited { member: next, handle, thread: @roles[next].thread else panic("it follows a join") }
}

// A Crew that has reached a node.
data Arrival { node: NodeId, size: Size, crew: CrewId }

// Any order would be correct. Taking the largest first lets a loop beat the rest before they go on.
fn is_sooner(a: Arrival, b: Arrival) -> Bool {
  (a.node, -a.size, -a.crew) < (b.node, -b.size, -b.crew)
}

// Takes each Crew through the context's function, and returns whether its Summary has grown.
fn Solver.summarize(edit self, context: ContextId) -> Bool {
  nodes = @analysis.function_of(context).nodes
  @effort.spend(node_steps * nodes.size)
  joins = @joins_in(context)
  var best = List.filled(nodes.size, List<CrewId>()), pending = Heap<Arrival>(), has_grown = false
  best[program.entry].push(nobody)
  pending.push(Arrival { node: program.entry, size: 0, crew: nobody }, is_sooner)
  while pending.pop(is_sooner) is some(arrival) {
    if not best[arrival.node].has(arrival.crew) { continue }
    point = Point { context, node: arrival.node }
    moves = @moves(point, arrival.crew, joins)
    has_grown = @record(context, moves) or has_grown
    for id in moves.go_on {
      for node in nodes[point.node].next {
        if not @admit(edit best[node], id) { continue }
        pending.push(Arrival { node, size: @crews[id].placed.count(), crew: id }, is_sooner)
      }
    }
  }

  has_grown
}

// Keeps a Crew unless one of its rivals beats it, and drops those that it beats.
fn Solver.admit(edit self, edit rivals: List<CrewId>, id: CrewId) -> Bool {
  @effort.spend((1 + rivals.size / rivals_per_step) * (1 + @roles.size / members_per_step))
  if rivals.any(rival => @crews[rival].beats(@crews[id])) { return false }
  rivals.retain(rival => not @crews[id].beats(@crews[rival]))
  if rivals.size == max_rivals { fail TooHard {} }
  rivals.push(id)
  true
}

fn Solver.record(edit self, context: ContextId, moves: Moves) -> Bool {
  var has_grown = false
  for id in moves.stop {
    own = @crews[id].own
    var rivals = replace(edit @summary(context).stops.get_or_insert(own, []), [])
    has_grown = @admit(edit rivals, id) or has_grown
    @summary(context).stops[own] = rivals
  }

  for id in moves.leave {
    var rivals = replace(edit @summary(context).returns, [])
    has_grown = @admit(edit rivals, id) or has_grown
    @summary(context).returns = rivals
  }

  has_grown
}

fn Solver.add(edit self, take crew: Crew) -> CrewId {
  @effort.spend(crew_steps + @roles.size / members_per_step)
  @room.fill(crew_bytes + crew.holds.bytes() + crew.taken.bytes() + budget.bytes_of(crew.placed))
  @crews.push(crew)
  @crews.size - 1
}

// A call or a spawn on the way to a member, and the position of the one before it.
data Leg { entrance: Entrance, before: Size? }

// Goes back through the making of a Crew that has every member. Two threads may have stopped as the
// same member. Taking the later step first makes sure that the first thread keeps its `own`.
fn Solver.stacks_of(self, full: CrewId) -> List<Stack> {
  var stacks = List<Stack?>.filled(@roles.size, none), missing = copy @crews[full].placed
  var legs = List<Leg>(), pending: List<(CrewId, Size?)> = [(full, none)]
  while pending.pop() is some((id, leg)) {
    if not missing.has_any(@crews[id].placed) { continue }
    match @crews[id].making {
      :empty => panic("an empty Crew has no member")
      :member(at, earlier) => {
        if missing.remove(at) { stacks[at] = stack_ending(leg, legs) }
        pending.push((earlier, leg))
      }
      :through(entrance, inner, earlier) => {
        legs.push(Leg { entrance, before: leg })
        pending.extend([(earlier, leg), (inner, legs.size - 1)])
      }
    }
  }

  stacks.map(stack => stack else panic("the Crew has every member"))
}

fn stack_ending(last: Size?, legs: [Leg]) -> Stack {
  var calls = List<Frame>(), next = last
  while next is some(at) {
    match legs[at].entrance {
      :call(frame) => calls.push(frame)
      :spawn(thread) => return Stack { thread, is_first: false, calls: calls.reversed() }
    }

    next = legs[at].before
  }

  Stack { thread: program.main_thread, is_first: true, calls: calls.reversed() }
}
