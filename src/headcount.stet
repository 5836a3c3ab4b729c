// Counts the threads that one run can start, which limits how long a ring can be.
import bitset { BitSet }
import ./held_locks { ContextId }
import ./link_graph
import ./overlap { Analysis }
import ./program { Function }

// A count is none if a loop or a recursion leaves it with no limit, or if it's too large to matter.
pub type Count = Int?

// For each kind of thread, the most that one run can spawn.
pub type Headcount { spawned: List<Count> }

pub fn Headcount.new(analysis: Analysis) -> Headcount {
  callers = link_graph.of(analysis.contexts)
  components = callers.strongly_connected_components()
  in_loops = analysis.code.functions.map(function => nodes_in_loops(function))
  var entries = List<Count>.filled(analysis.contexts.size, 0)
  var spawned = List<Count>.filled(analysis.code.threads.size, 0)
  entries[held_locks.main_context] = 1

  // Apart from recursions, this order has each context after all that lead to it.
  for id in components.order {
    for link in analysis.contexts[id].links {
      source = link.source
      repeats = in_loops[analysis.contexts[source.context].function][source.node]
        or callers.is_on_cycle(components, source.context)
      times: Count = if repeats { none } else { entries[source.context] }
      entries[id] = add(entries[id], times)
      if link.starts is some(thread) { spawned[thread] = add(spawned[thread], times) }
    }
  }

  Headcount { spawned }
}

// The most threads of one run that can ever be in any of these contexts.
pub fn Headcount.among(self, contexts: [ContextId], analysis: Analysis) -> Count {
  var kinds = BitSet()
  for context in contexts { kinds.add_all(analysis.kinds_in(context)) }
  var count: Count = Int(contexts.any(context => analysis.has_first_thread(context)))
  for kind in kinds.iter() { count = add(count, @spawned[kind]) }
  count
}

fn add(a: Count, b: Count) -> Count { (try a).checked_add(try b) }

fn nodes_in_loops(function: Function) -> List<Bool> {
  flow = function.graph()
  components = flow.strongly_connected_components()
  List.filled_by(function.nodes.size, node => flow.is_on_cycle(components, node))
}
