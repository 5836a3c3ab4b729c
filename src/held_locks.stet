// Works out which locks are held at each node.
//
// A function is analyzed once for each set of locks that it's entered with, which makes a context.
// Paths aren't merged either: a node keeps each set that reaches it, unless that's redundant.
import bitset { BitSet }
import ./budget { Effort, Room, Refusal }
import ./lock_set { LockSet }
import ./program { FunctionId, Node, NodeId, Program, ThreadKind, ThreadLabel }
import ./running { Running }
import ./tokens { Tokens, Variants }

pub type ContextId = Size

// A node, in one context of its function.
pub data Point { context: ContextId, node: NodeId }

pub data Context {
  function: FunctionId,
  origin: ContextId,  // Its own id, or that of the context which outer_locks.split made it from.
  held: List<List<LockSet>>,  // For each node, the sets on arrival. It's empty if none can arrive.
  passable: BitSet = BitSet(),  // The nodes that some path gets past.
  links: List<Link> = [],  // The ways in. The first is from an older context.
  // The locks that its thread runs under, which outer_locks.split sets.
  outer: LockSet = LockSet(),
}

pub fn Context.entered_with(self) -> read LockSet { @held[program.entry][0] }

// A call, or a spawn if it `starts` a thread. The last three fields are set by outer_locks.split.
pub data Link {
  source: Point,
  starts: ThreadKind?,
  passes: LockSet = LockSet(),  // The source's own locks that the other end has, or runs under.
  aliases: List<ThreadLabel> = [],  // The new thread's labels, if it runs under a lock.
  downgrade: Frozen<Downgrade>? = none,  // If it takes one to give `passes` its modes.
}

// What it takes for a thread to run under holds that were exclusive at its spawn, and are shared.
pub data Downgrade {
  nodes: BitSet = BitSet(),   // The starter has to get to one of these, which may be calls.
  onward: BitSet = BitSet(),  // Those, and the nodes from there to the join.
  beside: Running,            // The starter's other threads that may still be running by then.
}

// A link, and the context that it enters.
pub data Hop { link: Link, target: ContextId }

pub const main_context: ContextId = 0

type Arrival { point: Point, held: LockSet }

// What each of these costs, with the work that later analyses do for it.
const context_steps = 400
const arrival_steps = 15

// One pass over a node is free. This covers arriving at two successors with a few locks.
const free_steps_for_node = 3 * arrival_steps

// A set that arrives is compared with each one that's there, lock by lock, at this rate.
const locks_per_step = 4

// Roughly what it takes to keep each of these, apart from its sets of locks.
const context_bytes = 300
const node_bytes = 30
pub const link_bytes = 170

type Solver {
  effort: Effort,
  room: Room,
  contexts: List<Context> = [],
  ids: Map<(FunctionId, LockSet), ContextId> = Map(),
  pending: Heap<Arrival> = Heap(),
  tokens: Tokens,
  variants: Variants,  // Its places are the functions' entries.
}

// Returns every context that a run can enter.
pub fn find_contexts(
  code: Program,
  edit room: Room,
  tokens: Tokens = Tokens.for_no_lock(),
) -> List<Context> {
  // A program isn't refused for its size, so one pass over it is free.
  one_pass =
    code.functions.sum(function => context_steps + free_steps_for_node * function.nodes.size)
  effort = Effort { left: budget.max_steps + one_pass }
  var solver = Solver { effort, room, tokens, variants: Variants(tokens) }
  solver.solve(code) catch _ { fail refusal(code, solver.contexts) }
  room = solver.room
  solver.contexts
}

// Names the function that has the most sets at one node, over all of its contexts.
pub fn refusal(code: Program, contexts: [Context]) -> Refusal {
  var counts = code.functions.map(function => List.filled(function.nodes.size, 0))
  for context in contexts {
    for node, sets in context.held { counts[context.function][node] += sets.size }
  }

  blame(code, counts.map(by_node => by_node.max() else 0))
}

// Takes how many sets each of the graphs has. A function has a graph for each combination of its
// arguments, and those count as sets too.
pub fn blame(code: Program, counts: [Int]) -> Refusal {
  var graphs = Map<Text, Int>()
  for function in code.functions { graphs.increment(function.source_name()) }
  most = graphs.entry_list().max_by(each => each.value) else panic("there's a main")
  worst = counts.find_max_by(count => count) else panic("there's a main")
  if most.value > max(counts[worst], 1) {
    return Refusal { function: most.key, for_arguments: true }
  }

  Refusal { function: code.functions[worst].name }
}

// Roughly what it takes to keep a context, apart from its links.
pub fn Context.bytes(self) -> Int {
  context_bytes + @held.sum(sets => node_bytes + sets.sum(set => set.bytes()))
}

// Calls `visit` for each node that a run can reach, with the sets of locks that may be held there.
pub fn each_point<E>(code: Program, contexts: [Context], visit: fn(Point, Node, [LockSet]) fails E)
    fails E {
  for id, context in contexts {
    for node, sets in context.held {
      if sets.is_empty() { continue }
      visit(Point { context: id, node }, code.functions[context.function].nodes[node], sets)
    }
  }
}

// For each site, the sets of locks that may be held as its statement begins.
pub fn held_by_site(code: Program, contexts: [Context]) -> List<List<LockSet>> {
  var held = List.filled(code.sites.size, List<LockSet>())
  each_point(code, contexts, (_, node, sets) => {
    if node.action is :step(_) { held[node.site].extend(sets) }
  })

  held
}

// Any order would be correct. Taking callees first, then the source's order, then small sets lets a
// union arrive after its parts, which is when it can be seen to be redundant.
fn is_sooner(a: Arrival, b: Arrival) -> Bool {
  (-a.point.context, a.point.node, a.held.size()) < (-b.point.context, b.point.node, b.held.size())
}

fn Solver.solve(edit self, code: Program) {
  _ = @enter(code, code.threads[program.main_thread], LockSet())
  while @pending.pop(is_sooner) is some(arrival) {
    @room.fill(-arrival.held.bytes())
    @visit(code, arrival.point, arrival.held)
  }
}

fn Solver.visit(edit self, code: Program, point: Point, held: LockSet) {
  @effort.spend(@contexts[point.context].held[point.node].size * (1 + held.size()) / locks_per_step)
  if lock_set.is_redundant(held, @contexts[point.context].held[point.node]) { return }
  if @variants.admit_among(@contexts[point.context].held[point.node], held) is some(plainer) {
    return @visit(code, point, plainer)
  }

  edit known = @contexts[point.context].held[point.node]
  is_first = known.is_empty()
  known.push(held)
  @room.fill(held.bytes())

  match @node_at(code, point).action {
    :step(_) | :join(_) | :forget(_) => @go_on(code, point, held)
    // A thread that asks for a lock that it holds, in either mode, never gets any further.
    :acquire(lock, mode) => if not held.has(lock) {
      @go_on(code, point, @tokens.after_taking(held, lock, mode))
    }
    :release(lock) => @go_on(code, point, @tokens.after_releasing(held, lock))
    :downgrade(lock) => @go_on(code, point, held.downgraded(lock))
    :call(function) => {
      callee = @enter(code, function, held)
      @room.fill(link_bytes)
      @contexts[callee].links.push(Link { source: point, starts: none })
      exits = @contexts[callee].held.last() else panic("every function has an exit")
      for after in copy exits { @go_on(code, point, after) }
    }
    :spawn(thread, _) => {
      if is_first {
        child = @enter(code, code.threads[thread], LockSet())
        @room.fill(link_bytes)
        @contexts[child].links.push(Link { source: point, starts: thread })
      }

      @go_on(code, point, held)
    }
    :exit => for link in copy @contexts[point.context].links {
      if link.starts is none { @go_on(code, link.source, held) }
    }
  }
}

fn Solver.enter(edit self, code: Program, function: FunctionId, held: LockSet) -> ContextId {
  if @ids.get((function, held)) is some(known) { return known }
  plainer = @variants.admit(function, held) else return @add_context(code, function, held)
  if @ids.get((function, plainer)) is some(known) { return known }
  @add_context(code, function, plainer)
}

fn Solver.add_context(edit self, code: Program, function: FunctionId, held: LockSet) -> ContextId {
  @effort.spend(context_steps + code.functions[function].nodes.size)
  @room.fill(context_bytes + held.bytes() + node_bytes * code.functions[function].nodes.size)
  context = @contexts.size
  @ids[(function, held)] = context
  @contexts.push(Context {
    function,
    origin: context,
    held: List.filled(code.functions[function].nodes.size, []),
  })

  @arrive(Point { context, node: program.entry }, held)
  context
}

fn Solver.go_on(edit self, code: Program, point: Point, held: LockSet) {
  @contexts[point.context].passable.add(point.node)
  for node in @node_at(code, point).next {
    @effort.spend(arrival_steps + held.size())
    @arrive(Point { ..point, node }, held)
  }
}

fn Solver.arrive(edit self, point: Point, held: LockSet) {
  @room.fill(held.bytes())
  @pending.push(Arrival { point, held }, is_sooner)
}

fn Solver.node_at(self, code: Program, point: Point) -> read Node {
  from code

  code.functions[@contexts[point.context].function].nodes[point.node]
}
