// Works out which points may run at the same time, as far as `spawn` and `join` allow.
//
// Two points overlap only if some call started a thread that leads to one of them, and went on to
// lead to the other while that thread might be running. This needs no count of threads, so it
// covers a spawn in a loop or a recursion like any other.
import bitset { BitSet }
import graph { Graph }
import ./holding { Context, Point }
import ./program { Program }
import ./running { Flow }

// When a point runs, in terms of threads.
pub data Timing {
  beside: BitSet = BitSet(),  // Threads that were started on the way here, and may be running.
  under: BitSet = BitSet(),   // Threads that may lead here, through calls and further spawns.
}

// A Timing overlaps itself if two threads can be there at once.
pub fn Timing.overlaps(self, other: Timing) -> Bool {
  @beside.has_any(other.under) or other.beside.has_any(@under)
}

// Afterwards this overlaps exactly what either of the two did.
pub fn Timing.include(edit self, other: Timing) {
  @beside.add_all(other.beside)
  @under.add_all(other.under)
}

// Equal Timings have equal keys.
pub data TimingKey { beside: List<u64>, under: List<u64> }

pub fn Timing.key(self) -> TimingKey { TimingKey { beside: @beside.key(), under: @under.key() } }

// A program, with the locks and the Timing of each of its points.
pub type Analysis {
  pub readonly code: Program,
  pub readonly contexts: List<Context>,
  flows: List<Flow>,
  on_entry: List<Timing> = [],  // For each context.
}

pub fn analyze(take code: Program) -> Analysis {
  contexts = holding.find_contexts(code)
  flows = running.find_flows(code)
  var analysis = Analysis { code, contexts, flows }
  analysis.on_entry = analysis.entry_timings()
  analysis
}

pub fn Analysis.timing(self, point: Point) -> Timing {
  var timing = copy @on_entry[point.context]
  timing.beside.add_all(@running_at(point))
  timing
}

// The threads that the point's own call has started, and that may still be running.
fn Analysis.running_at(self, point: Point) -> BitSet {
  function = @contexts[point.context].function
  state = @flows[function][point.node] else panic("a Flow reaches all that a context does")
  state.threads(@code.functions[function])
}

// A context gets its Timing from the points that call or start it.
fn Analysis.entry_timings(self) -> List<Timing> {
  var timings = List.filled(@contexts.size, Timing {})
  for id, context in @contexts {
    for link in context.links {
      timings[id].beside.add_all(@running_at(link.source))
      if link.starts is some(thread) { timings[id].under.add(thread) }
    }
  }

  leads_to = Graph
    .of(@contexts, (edges, context) => {
      for link in context.links { edges.add(link.source.context) }
    })
    .reversed()

  order = leads_to.strongly_connected_components().order.reversed()
  leads_to.iterate_to_fixed_point(order, List.filled(@contexts.size, true), id => {
    var has_grown = false
    timing = copy timings[id]
    for next in leads_to.successors(id) {
      edit known = timings[next]
      if known.beside.has_all(timing.beside) and known.under.has_all(timing.under) { continue }
      known.include(timing)
      has_grown = true
    }

    has_grown
  })

  timings
}

// For each site, the Timing of its statement's beginning, over all contexts.
pub fn Analysis.timing_by_site(self) -> List<Timing> {
  var timings = List.filled(@code.sites.size, Timing {})
  holding.each_point(@code, @contexts, (point, node, _) => {
    if node.action is :step(_) { timings[node.site].include(@timing(point)) }
  })

  timings
}
