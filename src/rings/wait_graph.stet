// Builds the graph that rings are looked for in.
//
// Each wait makes an edge from every resource that it withholds to the one that it wants. A ring is
// a cycle whose waits can all coincide.
part of rings

// `source` and `target` are the numbers of resources, and `wait` is an index into the waits.
//
// A thread only joins its own children, so joins alone make no ring, even if a recursion makes them
// a cycle. So each thread's end has a second number, for a search that hasn't yet come to a lock,
// and the edges that leave it have a copy that leaves that number.
data Edge { source: Size, target: Size, withholds: Resource, wait: Size }

type EdgeId = Size

type WaitGraph {
  waits: List<Wait>,
  digests: List<Digest>,  // Of what each wait holds. These settle most comparisons.
  edges: List<Edge>,
  starts: List<EdgeId>,  // The edges apart from the copies, with those from holds first.
  lock_count: Size,
  resource_count: Size,  // What's added to a number to make the second one.
  leaving: List<List<EdgeId>>,  // For each number.
  component: List<u32>,  // For each resource. A ring stays in one.
  longest: List<Count>,  // For each resource, the most members that a ring through it can have.
  recursive: BitSet,  // The kinds of thread that can lead to their own kind.
  room: Room,  // What's left beside this.
  ruled_out: BitSet = BitSet(),  // Edges that are known to be in no ring.
}
  claim every edge in @edges { is_sound(edge, @waits, @lock_count, @resource_count) }
  claim every number, ids in @leaving {
    every id in ids { id < @edges.size and @edges[id].source == number }
  }

// Whether a number is a resource's first or second one.
spec fn names(number: Int, resource: Resource, lock_count: Int, resource_count: Int) -> Bool {
  waits.is_numbered(
    resource,
    if number < resource_count { number } else { number - resource_count },
    lock_count,
  )
}

// Whether an edge leads from something that its wait withholds to what that wait wants.
spec fn is_sound(edge: Edge, all_waits: [Wait], lock_count: Int, resource_count: Int) -> Bool {
  edge.wait < all_waits.size
    and names(edge.source, edge.withholds, lock_count, resource_count)
    and names(edge.target, all_waits[edge.wait].wants, lock_count, resource_count)
    and waits.can_withhold(all_waits[edge.wait], edge.withholds)
}

// Roughly what it takes to keep an Edge, with its places in the graph's lists.
const edge_bytes = 90

fn WaitGraph.new(analysis: Analysis) -> WaitGraph {
  code = analysis.code
  var room = analysis.room
  var all_waits = waits.find_waits(analysis, edit room) catch _ { fail analysis.refusal() }
  all_waits.sort_by_int(wait => wait.site)
  edge_count =
    all_waits.sum(wait => wait.held.size() + 1 + analysis.kinds_in(wait.point.context).count())
  room.fill(edge_bytes * edge_count) catch _ { fail analysis.refusal() }
  var edges = edges_of(all_waits, analysis)

  // Only an edge within a component is on a cycle. Where locks have an order, that leaves none.
  resource_count = waits.lock_numbers(code.locks.size) + code.threads.size
  order = Graph.from_edges(resource_count, edges.map(edge => (Int(edge.source), Int(edge.target))))
    else panic("there are fewer than 2^30 resources and edges")
  component = order.strongly_connected_components().labels
  with_locks = Set.of(component[..waits.lock_numbers(code.locks.size)])
  edges.retain(edge => {
    component[edge.source] == component[edge.target] and with_locks.has(component[edge.source])
  })

  longest = longest_rings(edges, all_waits, component, analysis)
  starts = List<EdgeId>
    .filled_by(edges.size, id => id)
    .sorted_by(id => edges[id].withholds is not :hold(_, _))
  for edge in edges.filter(each => each.withholds is :end_of(_)) {
    shift = if all_waits[edge.wait].wants is :end_of(_) { resource_count } else { 0 }
    edges.push(Edge { ..edge, source: edge.source + resource_count, target: edge.target + shift })
  }

  var leaving = List.filled(2 * resource_count, List<EdgeId>())
  for id, edge in edges { leaving[edge.source].push(id) }
  WaitGraph {
    digests: all_waits.map(wait => wait.held.digest()),
    waits: all_waits,
    edges,
    starts,
    lock_count: code.locks.size,
    resource_count,
    leaving,
    component,
    longest,
    room,
    recursive: code.recursive_threads(),
  }
}

fn edges_of(all_waits: [Wait], analysis: Analysis) -> List<Edge> {
  spec lock_count = analysis.code.locks.size
  spec resource_count = waits.lock_numbers(analysis.code.locks.size) + analysis.code.threads.size
  claim every edge in result { is_original(edge, all_waits, lock_count, resource_count) }

  var edges = List<Edge>()
  for id, wait in all_waits {
    target = wait.wants.number(analysis.code)
    for withholds in wait.withheld(analysis) {
      invariant every edge in edges { is_original(edge, all_waits, lock_count, resource_count) }

      edges.push(Edge { source: withholds.number(analysis.code), target, withholds, wait: id })
    }
  }

  edges
}

spec fn is_original(edge: Edge, all_waits: [Wait], lock_count: Int, resource_count: Int) -> Bool {
  is_sound(edge, all_waits, lock_count, resource_count)
    and max(edge.source, edge.target) < resource_count
}

// A ring stays in one component, and needs a thread for each member.
fn longest_rings(
  edges: [Edge],
  all_waits: [Wait],
  component: [u32],
  analysis: Analysis,
) -> List<Count> {
  var contexts = List.filled(component.size, List<ContextId>())
  for edge in edges {
    contexts[component[edge.source]].push(all_waits[edge.wait].point.context)
  }

  threads = Headcount(analysis)
  counts = contexts.map(each => threads.among(each, analysis))
  component.map(label => counts[label])
}

fn WaitGraph.wait_of(self, id: EdgeId) -> read Wait { @waits[@edges[id].wait] }

fn WaitGraph.member(self, id: EdgeId) -> Member {
  Member { withholds: @edges[id].withholds, wait: @wait_of(id) }
}

// An edge, and then the others that the report tells from it only by their threads and calls.
fn WaitGraph.lookalikes(self, id: EdgeId, edit effort: Effort) -> List<EdgeId> {
  claim every other in result {
    other < @edges.size
      and @edges[other].withholds == @edges[id].withholds
      and @wait_of(other).wants == @wait_of(id).wants
  }

  wait = @wait_of(id)
  by_site = @leaving[@edges[id].source]
  first = by_site.partition_point(other => @wait_of(other).site < wait.site)
  end = by_site.partition_point(other => @wait_of(other).site <= wait.site)
  plain = wait.held.without_tokens()
  effort.charge(end - first)
  [id] + by_site[first..end].filter(other => {
    other != id
      and @wait_of(other).wants == wait.wants
      and @wait_of(other).held.is_variant_of(plain)
  })
}

spec fn WaitGraph.leads(self, from_id: Int, to_id: Int) -> Bool {
  0 <= from_id < @edges.size
    and 0 <= to_id < @edges.size
    and @waits.get(@edges[from_id].wait) is some(wait)
    and wait.wants == @edges[to_id].withholds
}

spec fn WaitGraph.is_closed(self, cycle: [EdgeId]) -> Bool { cycle.size >= 2 and @is_round(cycle) }

// A detour may be one edge that leads to itself.
spec fn WaitGraph.is_round(self, cycle: [EdgeId]) -> Bool {
  cycle.size >= 1
    and (every i in 1..cycle.size { @leads(cycle[i - 1], cycle[i]) })
    and @leads(cycle[cycle.size - 1], cycle[0])
}
