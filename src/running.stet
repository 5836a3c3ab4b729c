// Works out which of the threads that a function has started may still be running at each of its
// nodes. That's done for each context, since a path ends where it takes a lock that it holds.
import bitset { BitSet }
import ./budget { Room }
import ./held_locks { Context, ContextId, Point }
import ./link_graph
import ./program { Function, HandleId, NodeId, Program, ThreadKind }

// The threads that one call of a function has started, by itself or through others, and not joined.
pub type Running {
  pub readonly kept: BitSet = BitSet(),   // The spawn nodes whose threads a handle still holds.
  pub readonly loose: BitSet = BitSet(),  // The kinds of thread that this call has no way to join.
}

// What's running as each node of a function begins, or none if the node can't be reached.
pub type Flow = List<Running?>

pub type Solver {
  contexts: [Context],
  entered: Map<Point, List<ContextId>>,  // Where each call or spawn may lead.
  // The threads that each context may leave behind, or none until it's known to return.
  leftovers: List<BitSet?>,
}

fn Solver.new(contexts: [Context]) -> Solver {
  var entered = Map<Point, List<ContextId>>()
  for id, context in contexts {
    for link in context.links { entered.get_or_insert(link.source, []).push(id) }
  }

  Solver { contexts, entered, leftovers: List.filled(contexts.size, none) }
}

// Returns the Flow of each context.
pub fn find_flows(code: Program, contexts: [Context], edit room: Room) -> List<Flow> {
  var solver = Solver(contexts)
  var flows = List<Flow>.filled(contexts.size, [])
  link_graph.settle(link_graph.of(contexts), id => {
    function = code.functions[contexts[id].function]
    room.fill(-replace(edit flows[id], []).sum(state => state_bytes(state)))
    flows[id] = solver.flow_of(id, function, edit room)
    at_exit = flows[id][function.nodes.size - 1] else return false
    left = at_exit.threads(function)
    if solver.leftovers[id] is some(known) and known.has_all(left) { return false }
    room.fill(
      budget.bytes_of(left) - (solver.leftovers[id].map(known => budget.bytes_of(known)) else 0)
    )
    solver.leftovers[id] = left
    true
  })

  flows
}

// The Solver as it was when it had found these flows.
pub fn Solver.resumed(code: Program, contexts: [Context], flows: [Flow]) -> Solver {
  from contexts

  var solver = Solver(contexts)
  for id, context in contexts {
    if flows[context.origin].last() is some(some(at_exit)) {
      solver.leftovers[id] = at_exit.threads(code.functions[context.function])
    }
  }

  solver
}

// Follows the paths from a spawn until they join its thread. Returns what else may be running at
// each downgrade, call and branch on the way, given what was `before` the spawn.
pub fn Solver.until_join(
  self,
  function: Function,
  spawn: Point,
  before: Running,
) -> Map<NodeId, Running?> {
  var flow = Map<NodeId, Running?>(), pending = Heap<NodeId>(), is_pending = BitSet()
  var node = spawn.node, state: Running? = before
  loop {
    // Passing the other nodes without a copy keeps thousands of spawns in a row quick.
    if state is not none and function.nodes[node].next is [next] and is_plain(function, next) {
      node = next
    } else {
      for next in function.nodes[node].next {
        some(running) = state else break
        if merge(edit flow.get_or_insert(next, none), running) and is_pending.add(next) {
          pending.push(next, (a, b) => a < b)
        }
      }

      node = pending.pop((a, b) => a < b) else return flow
      is_pending.remove(node)
      state = copy flow.get(node) else panic("a node is only pending once it's reached")
    }

    arrived = state.take() else panic("only a path that goes on is followed")
    if not is_join_of(function, spawn.node, node) {
      state = @after(arrived, function, Point { ..spawn, node })
    }
  }
}

// Every loop has a node that isn't plain.
fn is_plain(function: Function, node: NodeId) -> Bool {
  function.nodes[node].next.size == 1
    and function.nodes[node].action is not (:downgrade(_) | :call(_))
}

// The nodes that a thread of this spawn may be running at, from one of `starts` until it's joined.
pub fn nodes_until_join(function: Function, spawn: NodeId, starts: BitSet) -> BitSet {
  var reached = copy starts, pending = starts.list()
  while pending.pop() is some(node) {
    if is_join_of(function, spawn, node) { continue }
    for next in function.nodes[node].next {
      if reached.add(next) { pending.push(next) }
    }
  }

  reached
}

fn is_join_of(function: Function, spawn: NodeId, node: NodeId) -> Bool {
  function.nodes[node].action is :join(handle) and spawn_at(function, spawn).1 == handle
}

pub fn Running.threads(self, function: Function) -> BitSet {
  var threads = copy @loose
  for node in @kept.iter() { threads.add(spawn_at(function, node).0) }
  threads
}

// The threads that a handle may hold, in order, each with the spawns that can have put it there.
pub fn Running.held_by(
  self,
  function: Function,
  handle: HandleId,
) -> Map<ThreadKind, List<NodeId>> {
  @spawns_in(function, handle)
    .sorted_by(node => spawn_at(function, node).0)
    .group_by(node => spawn_at(function, node).0)
}

fn Solver.flow_of(self, context: ContextId, function: Function, edit room: Room) -> Flow {
  room.fill(function.nodes.size * state_bytes(none))
  var flow = List<Running?>.filled(function.nodes.size, none)
  var pending = Heap<NodeId>(), is_pending = BitSet()
  flow[program.entry] = Running {}
  pending.push(program.entry, (a, b) => a < b)
  while pending.pop((a, b) => a < b) is some(node) {
    is_pending.remove(node)
    before = flow[node] else panic("a node is only pending once it's reached")
    after = @after(before, function, Point { context, node }) else continue
    for next in function.nodes[node].next {
      bytes = state_bytes(flow[next])
      if merge(edit flow[next], after) and is_pending.add(next) {
        pending.push(next, (a, b) => a < b)
      }

      room.fill(state_bytes(flow[next]) - bytes)
    }
  }

  flow
}

// A node's place in a Flow has room for the headers of a Running's two sets, even while it's none.
const empty_state_bytes = 56

fn state_bytes(state: Running?) -> Int {
  some(running) = state else return empty_state_bytes
  empty_state_bytes + budget.bytes_of(running.kept) + budget.bytes_of(running.loose)
}

// Returns whether `known` grew.
fn merge(edit known: Running?, more: Running) -> Bool {
  some(running) = edit known else {
    known = more
    return true
  }

  if running.kept.has_all(more.kept) and running.loose.has_all(more.loose) { return false }
  running.include(more)
  true
}

pub fn Running.include(edit self, more: Running) {
  @kept.add_all(more.kept)
  @loose.add_all(more.loose)
}

// Returns none after a call that never returns, or a lock that's sure to be taken twice.
fn Solver.after(self, take running: Running, function: Function, point: Point) -> Running? {
  match function.nodes[point.node].action {
    :step(_) | :release(_) | :downgrade(_) | :exit => {}
    :acquire(_, _) => if not @contexts[point.context].passable.has(point.node) { return none }
    :call(_) => running.loose.add_all(try @left_by(point))
    :spawn(_, some(_)) => running.kept.add(point.node)
    :spawn(thread, none) => running.loose.add(thread)
    :forget(handle) => for node in running.empty_handle(function, handle) {
      running.loose.add(spawn_at(function, node).0)
    }
    // A thread that has ended may have left threads of its own running.
    :join(handle) => for node in running.empty_handle(function, handle) {
      if @left_by(Point { ..point, node }) is some(left) { running.loose.add_all(left) }
    }
  }

  running
}

// The threads that a call, or the thread of a spawn, may leave behind, or none if it never ends.
fn Solver.left_by(self, point: Point) -> BitSet? {
  var all: BitSet? = none
  for context in @entered.get(point) else panic("a call or a spawn that's reached has a link") {
    left = @leftovers[context] else continue
    if edit all is some(known) { known.add_all(left) } else { all = left }
  }

  all
}

// Returns the spawns whose threads the handle may have held.
fn Running.empty_handle(edit self, function: Function, handle: HandleId) -> List<NodeId> {
  spawns = @spawns_in(function, handle)
  for node in spawns { @kept.remove(node) }
  spawns
}

pub fn Running.spawns_in(self, function: Function, handle: HandleId) -> List<NodeId> {
  @kept.iter().filter(node => spawn_at(function, node).1 == handle)
}

fn spawn_at(function: Function, node: NodeId) -> (ThreadKind, HandleId?) {
  :spawn(thread, handle) = function.nodes[node].action else panic("only spawn nodes are kept")
  (thread, handle)
}
