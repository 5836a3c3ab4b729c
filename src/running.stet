// Works out which of the threads that a function has started may still be running at each of its
// nodes. Locks make no difference to that, so each function is analyzed without regard to context.
import bitset { BitSet }
import graph { Graph }
import ./program { Function, HandleId, NodeId, Program, ThreadId }

// The threads that one call of a function has started, by itself or through others, and not joined.
pub type Running {
  pub readonly kept: BitSet = BitSet(),   // The spawn nodes whose threads a handle still holds.
  pub readonly loose: BitSet = BitSet(),  // The threads that this call has no way to join.
}

// What's running as each node of a function begins, or none if the node can't be reached.
pub type Flow = List<Running?>

// Returns the Flow of each function.
pub fn find_flows(code: Program) -> List<Flow> {
  users = Graph
    .of(code.functions, (edges, function) => {
      for node in function.nodes {
        if node.action is :call(callee) { edges.add(callee) }
        if node.action is :spawn(thread, _) { edges.add(code.threads[thread]) }
      }
    })
    .reversed()

  // The threads that each function may leave behind, or none until it's known to return.
  var leftovers = List<BitSet?>.filled(code.functions.size, none)
  var flows = List<Flow>.filled(code.functions.size, [])
  order = users.strongly_connected_components().order.reversed()
  users.iterate_to_fixed_point(order, List.filled(users.node_count, true), id => {
    function = code.functions[id]
    flows[id] = flow_of(code, function, leftovers)
    at_exit = flows[id][function.nodes.size - 1] else return false
    left = at_exit.threads(function)
    if leftovers[id] is some(known) and known.has_all(left) { return false }
    leftovers[id] = left
    true
  })

  flows
}

pub fn Running.threads(self, function: Function) -> BitSet {
  var threads = copy @loose
  for node in @kept.iter() { threads.add(spawn_at(function, node).0) }
  threads
}

// The threads that a handle may hold.
pub fn Running.held_by(self, function: Function, handle: HandleId) -> List<ThreadId> {
  BitSet.of(@spawns_in(function, handle).map(node => spawn_at(function, node).0)).list()
}

fn flow_of(code: Program, function: Function, leftovers: [BitSet?]) -> Flow {
  var flow = List<Running?>.filled(function.nodes.size, none)
  var pending = Heap<NodeId>(), is_pending = BitSet()
  flow[program.entry] = Running {}
  pending.push(program.entry, (a, b) => a < b)
  while pending.pop((a, b) => a < b) is some(node) {
    is_pending.remove(node)
    before = flow[node] else panic("a node is only pending once it's reached")
    after = before.after(code, function, node, leftovers) else continue
    for next in function.nodes[node].next {
      if merge(edit flow[next], after) and is_pending.add(next) {
        pending.push(next, (a, b) => a < b)
      }
    }
  }

  flow
}

// Returns whether `known` grew.
fn merge(edit known: Running?, more: Running) -> Bool {
  some(running) = edit known else {
    known = more
    return true
  }

  if running.kept.has_all(more.kept) and running.loose.has_all(more.loose) { return false }
  running.kept.add_all(more.kept)
  running.loose.add_all(more.loose)
  true
}

// Returns none after a call that never returns.
fn Running.after(
  self,
  code: Program,
  function: Function,
  node: NodeId,
  leftovers: [BitSet?],
) -> Running? {
  var running = copy self
  match function.nodes[node].action {
    :step(_) | :acquire(_) | :release(_) | :exit => {}
    :call(callee) => running.loose.add_all(try leftovers[callee])
    :spawn(_, some(_)) => running.kept.add(node)
    :spawn(thread, none) => running.loose.add(thread)
    :forget(handle) => for thread in running.empty_handle(function, handle) {
      running.loose.add(thread)
    }
    // A thread that has ended may have left threads of its own running.
    :join(handle) => for thread in running.empty_handle(function, handle) {
      if leftovers[code.threads[thread]] is some(left) { running.loose.add_all(left) }
    }
  }

  running
}

// Returns the threads that the handle may have held.
fn Running.empty_handle(edit self, function: Function, handle: HandleId) -> List<ThreadId> {
  threads = @held_by(function, handle)
  for node in @spawns_in(function, handle) { @kept.remove(node) }
  threads
}

pub fn Running.spawns_in(self, function: Function, handle: HandleId) -> List<NodeId> {
  @kept.iter().filter(node => spawn_at(function, node).1 == handle)
}

fn spawn_at(function: Function, node: NodeId) -> (ThreadId, HandleId?) {
  :spawn(thread, handle) = function.nodes[node].action else panic("only spawn nodes are kept")
  (thread, handle)
}
