// The graph of the calls and spawns between contexts. Each edge goes backward along a link, from
// the context that it enters to its source.
import graph { Graph }
import ./held_locks { Context, ContextId, Link }

pub fn of(contexts: [Context]) -> Graph { along(contexts, _ => true) }

// Has just the links that it `follows`.
pub fn along(contexts: [Context], follows: fn(Link) -> Bool) -> Graph {
  Graph.of(contexts, (edges, context) => {
    for link in context.links {
      if follows(link) { edges.add(link.source.context) }
    }
  })
}

// Has just the `chosen` contexts, numbered by their positions there. Whatever leads to one of them
// has to be chosen too.
pub fn among(contexts: [Context], chosen: [ContextId]) -> Graph {
  positions = Map.of_pairs(List.filled_by(chosen.size, at => (chosen[at], at)))
  Graph.of(chosen, (edges, id) => {
    for link in contexts[id].links {
      edges.add(positions.get(link.source.context) else panic("what leads to one is chosen too"))
    }
  })
}

// Calls `update` on each node, ahead of those that its edges lead to. Whenever it returns true,
// those are due again, so a recursion goes round until nothing changes.
pub fn settle<E>(links: Graph, update: fn(Int) -> Bool fails E) fails E {
  order = links.strongly_connected_components().order.reversed()
  links.iterate_to_fixed_point(order, List.filled(links.node_count, true), update)
}
