// A program as the analyses see it: a control-flow graph for each function, with numbers for names.
import bitset { BitSet }
import graph { Graph }
import ./syntax { Mode, Site, SiteId }

// Each of these is an index into the Program's list of that kind.
pub type VariableId = Size
pub type LockId = Size
pub type FunctionId = Size
pub type ThreadKind = Size

// What a Timing calls a thread. That's the number of its kind, or else a higher one that's an
// alias, which outer_locks.stet gives to the threads of a spawn that run under a lock.
pub type ThreadLabel = Size

// These two are numbered within their function.
pub type NodeId = Size
pub type HandleId = Size

pub data Program {
  variables: List<Text> = [],
  locks: List<Text> = [],
  functions: List<Function> = [],
  // The function that each kind of thread starts in. A run may have any number of each kind.
  threads: List<FunctionId> = [],
  sites: List<Site> = [],
}

pub const main_thread: ThreadKind = 0

// Nodes are in the order of the source. The first is the entry, and the last is the only exit.
pub data Function { name: Text, nodes: List<Node> }

// Its name without the locks and variables that it's passed.
pub fn Function.source_name(self) -> Str { @name.cut('(').0 }

pub fn Function.graph(self) -> Graph {
  Graph.of(@nodes, (edges, node) => {
    for next in node.next { edges.add(next) }
  })
}

pub const entry: NodeId = 0

pub data Node { site: SiteId, action: Action, next: List<NodeId> = [] }

// Every statement begins with a `step`, which makes its accesses. Whatever else it does follows in
// nodes of its own.
pub type Action =
  | step(List<Access>)
  | acquire(LockId, Mode)
  | release(LockId)
  | downgrade(LockId)
  | call(FunctionId)
  | spawn(ThreadKind, handle: HandleId?)
  | join(HandleId)
  | forget(HandleId)  // The handle's threads go on, but nothing can join them any more.
  | exit

// A statement that both reads and writes a variable has one access, which is a write.
pub data Access { variable: VariableId, writes: Bool }

// The outermost call is first. `is_first` tells the thread that the run begins with from a spawn of
// `main`.
pub data Stack { thread: ThreadKind, is_first: Bool, calls: List<Frame> }

pub data Frame { site: SiteId, callee: FunctionId }

// A function has its name and its list of nodes, and a node has its action and its successors.
const function_bytes = 200
const node_bytes = 90

// Roughly what it takes to keep this.
pub fn Program.bytes(self) -> Int {
  @functions.sum(function => function_bytes + node_bytes * function.nodes.size)
}

// The kinds of thread that can lead to a spawn of their own kind.
pub fn Program.recursive_threads(self) -> BitSet {
  leads_to = Graph.of(@functions, (edges, function) => {
    for node in function.nodes {
      if node.action is :call(callee) { edges.add(callee) }
      if node.action is :spawn(thread, _) { edges.add(@threads[thread]) }
    }
  })

  component = leads_to.strongly_connected_components().labels
  var threads = BitSet()
  for id, function in @functions {
    for node in function.nodes {
      if node.action is :spawn(thread, _) and component[@threads[thread]] == component[id] {
        threads.add(thread)
      }
    }
  }

  threads
}

pub fn Program.thread_name(self, thread: ThreadKind) -> Str { @functions[@threads[thread]].name }
