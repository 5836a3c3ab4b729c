// Finds rings of threads that could wait on each other for ever.
//
// Each wait makes an edge from every resource that it withholds to the one that it wants. A ring is
// a cycle whose waits can all coincide. There may be exponentially many, so this only finds enough
// to show every statement that can wait in a ring, with every lock that it can withhold there.
import bitset { BitSet }
import graph { Graph }
import ./overlap { Analysis }
import ./syntax { SiteId }
import ./waits { Resource, Wait, can_coincide }

// One thread of a ring. It withholds what the member before it wants.
pub data Member { withholds: Resource, wait: Wait }

pub type Ring { pub readonly members: List<Member> }
  // No two members hold the same lock, so there's no outer lock that keeps them apart.
  claim every j in 0..@members.size {
    every i in 0..j {
      every lock in @members[i].wait.held.locks { not @members[j].wait.held.locks.has(lock) }
    }
  }
  // And `spawn` and `join` let each two of them run at the same time.
  claim every j in 0..@members.size {
    every i in 0..j { @members[i].wait.timing.overlaps(@members[j].wait.timing) }
  }

// `source` and `target` are the numbers of resources, and `wait` is an index into the waits.
data Edge { source: Size, target: Size, withholds: Resource, wait: Size }

type EdgeId = Size

type Search {
  waits: List<Wait>,
  edges: List<Edge>,
  leaving: List<List<EdgeId>>,   // For each resource.
  ruled_out: BitSet = BitSet(),  // Edges that are known to be in no ring.
}

// One branch of a search. Its path avoids the `dropped` edges, and all that clash with a `kept`
// one.
data Choices { kept: List<EdgeId>, dropped: Set<EdgeId> = Set() }

pub fn find_rings(analysis: Analysis) -> List<Ring> {
  var search = Search(analysis), rings = List<Ring>()
  var shown = Set<(SiteId, Resource, Resource)>()
  for id in 0..search.edges.size {
    edge = copy search.edges[id]
    wait = search.waits[edge.wait]

    // A thread only joins its own children, so every ring has a lock to start from.
    if edge.withholds is not :lock(_) or shown.has((wait.site, edge.withholds, wait.wants)) {
      continue
    }

    ring = search.ring_through(id) else {
      search.ruled_out.add(id)
      continue
    }

    for member in ring.members {
      shown.add((member.wait.site, member.withholds, member.wait.wants))
    }

    rings.push(ring)
  }

  rings
}

fn Search.new(analysis: Analysis) -> Search {
  code = analysis.code
  all_waits = waits.find_waits(analysis).sorted_by(wait => wait.site)
  var edges = List<Edge>()
  for id, wait in all_waits {
    target = wait.wants.number(code)
    for withholds in wait.withheld(analysis) {
      edges.push(Edge { source: withholds.number(code), target, withholds, wait: id })
    }
  }

  // Only an edge within a component is on a cycle. Where locks have an order, that leaves none.
  resource_count = code.locks.size + code.threads.size
  order = Graph.from_edges(resource_count, edges.map(edge => (Int(edge.source), Int(edge.target))))
    else panic("there are fewer than 2^30 resources and edges")
  component = order.strongly_connected_components().labels
  edges.retain(edge => component[edge.source] == component[edge.target])

  var leaving = List.filled(resource_count, List<EdgeId>())
  for id, edge in edges { leaving[edge.source].push(id) }
  Search { waits: all_waits, edges, leaving }
}

// Takes the shortest way back to `start`. If two of its waits clash, a ring either does without the
// first of them, or does without all that clash with it, so trying both misses none.
fn Search.ring_through(self, start: EdgeId) -> Ring? {
  var untried: List<Choices> = [Choices { kept: [start] }]
  while untried.pop() is some(choices) {
    cycle = @shortest_cycle(start, choices) else continue
    members = cycle.map(id => Member { withholds: @edges[id].withholds, wait: @wait_of(id) })
    clash = first_clash(members) else return Ring { members }

    var without = copy choices
    without.dropped.add(cycle[clash])
    untried.push(without)
    untried.push(Choices { ..choices, kept: choices.kept + [cycle[clash]] })
  }

  none
}

// Returns the position of a member that can't coincide with a later one.
fn first_clash(members: [Member]) -> Size? {
  claim if result is none {
    every j in 0..members.size {
      every i in 0..j { can_coincide(members[i].wait, members[j].wait) }
    }
  }

  for j, later in members {
    if members[..j].find_where(earlier => not can_coincide(earlier.wait, later.wait)) is some(i) {
      return i
    }
  }

  none
}

// Searches breadth first for a cycle that begins with `start`.
fn Search.shortest_cycle(self, start: EdgeId, choices: Choices) -> List<EdgeId>? {
  goal = @edges[start].source
  var reached_by = Map.of_pairs([(@edges[start].target, start)]), queue = Deque<Size>()
  queue.push_back(@edges[start].target)
  while queue.pop_front() is some(resource) {
    for id in @leaving[resource] {
      target = @edges[id].target
      if reached_by.has(target) or not @is_allowed(id, choices) { continue }
      reached_by[target] = id
      if target == goal { return @path_to(id, start, reached_by) }
      queue.push_back(target)
    }
  }

  none
}

fn Search.path_to(
  self,
  last: EdgeId,
  start: EdgeId,
  reached_by: Map<Size, EdgeId>,
) -> List<EdgeId> {
  var path: List<EdgeId> = [last], id = last
  while id != start {
    id = reached_by.get(@edges[id].source)
      else panic("an edge is followed from where the search is")
    path.push(id)
  }

  path.reversed()
}

fn Search.is_allowed(self, id: EdgeId, choices: Choices) -> Bool {
  not @ruled_out.has(id)
    and not choices.dropped.has(id)
    and choices.kept.all(kept => kept == id or can_coincide(@wait_of(kept), @wait_of(id)))
}

fn Search.wait_of(self, id: EdgeId) -> read Wait { @waits[@edges[id].wait] }
