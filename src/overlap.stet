// Works out which points may run at the same time, as far as `spawn` and `join` allow.
//
// Two points overlap only if some call started a thread that leads to one of them, and went on to
// lead to the other while that thread might be running. This needs no count of threads, so it
// covers a spawn in a loop or a recursion like any other.
import bitset { BitSet }
import graph { Graph }
import ./holding { Context, ContextId, Link, Point }
import ./program { HandleId, Program, ThreadId }
import ./running { Flow, Running }

// When a point runs, in terms of threads.
pub data Timing {
  beside: BitSet = BitSet(),  // Threads that were started on the way here, and may be running.
  under: BitSet = BitSet(),   // Threads that may lead here, through calls and further spawns.
}

// A Timing overlaps itself if two threads can be there at once.
pub fn Timing.overlaps(self, other: Timing) -> Bool {
  @beside.has_any(other.under) or other.beside.has_any(@under)
}

// Afterwards this overlaps exactly what either of the two did.
pub fn Timing.include(edit self, other: Timing) {
  @beside.add_all(other.beside)
  @under.add_all(other.under)
}

// Equal Timings have equal keys.
pub data TimingKey { beside: List<u64>, under: List<u64> }

pub fn Timing.key(self) -> TimingKey { TimingKey { beside: @beside.key(), under: @under.key() } }

// A program, with the locks and the Timing of each of its points.
pub type Analysis {
  pub readonly code: Program,
  pub readonly contexts: List<Context>,
  flows: List<Flow>,
  // These have a set for each context. The first two make up the Timing of its entry.
  beside: List<BitSet> = [],
  under: List<BitSet> = [],
  inside: List<BitSet> = [],
}

pub fn analyze(take code: Program) -> Analysis {
  contexts = holding.find_contexts(code)
  flows = running.find_flows(code)
  var analysis = Analysis { code, contexts, flows }
  analysis.beside = spread(analysis.contexts, _ => true, link => analysis.running_at(link.source))
  analysis.under = spread(analysis.contexts, _ => true, started_by)
  analysis.inside = spread(analysis.contexts, link => link.starts is none, started_by)
  analysis
}

pub fn Analysis.timing(self, point: Point) -> Timing {
  var beside = @running_at(point)
  beside.add_all(@beside[point.context])
  Timing { beside, under: @under[point.context] }
}

// The spawned threads that may be in this context themselves, by way of calls alone.
pub fn Analysis.threads_in(self, context: ContextId) -> read BitSet { @inside[context] }

// The threads that a `join` at this point may wait for.
pub fn Analysis.joined_at(self, point: Point, handle: HandleId) -> List<ThreadId> {
  @state_at(point).held_by(@function_at(point), handle)
}

// The threads that the point's own call has started, and that may still be running.
pub fn Analysis.running_at(self, point: Point) -> BitSet {
  @state_at(point).threads(@function_at(point))
}

pub fn Analysis.function_at(self, point: Point) -> read program.Function {
  @code.functions[@contexts[point.context].function]
}

fn Analysis.state_at(self, point: Point) -> read Running {
  @flows[@contexts[point.context].function][point.node]
    else panic("a Flow reaches all that a context does")
}

fn started_by(link: Link) -> BitSet {
  if link.starts is some(thread) { BitSet.of([thread]) } else { BitSet() }
}

// Gives each context what its links `bring`, and all that the contexts at their other ends have,
// for the links that it `follows`.
fn spread(
  contexts: [Context],
  follows: fn(Link) -> Bool,
  bring: fn(Link) -> BitSet,
) -> List<BitSet> {
  var sets = List.filled(contexts.size, BitSet())
  for id, context in contexts {
    for link in context.links { sets[id].add_all(bring(link)) }
  }

  leads_to = Graph
    .of(contexts, (edges, context) => {
      for link in context.links {
        if follows(link) { edges.add(link.source.context) }
      }
    })
    .reversed()

  order = leads_to.strongly_connected_components().order.reversed()
  leads_to.iterate_to_fixed_point(order, List.filled(contexts.size, true), id => {
    var has_grown = false
    set = copy sets[id]
    for next in leads_to.successors(id) {
      if sets[next].has_all(set) { continue }
      sets[next].add_all(set)
      has_grown = true
    }

    has_grown
  })

  sets
}

// For each site, the Timing of its statement's beginning, over all contexts.
pub fn Analysis.timing_by_site(self) -> List<Timing> {
  var timings = List.filled(@code.sites.size, Timing {})
  holding.each_point(@code, @contexts, (point, node, _) => {
    if node.action is :step(_) { timings[node.site].include(@timing(point)) }
  })

  timings
}
