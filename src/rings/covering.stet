// Chooses which rings to look for, and how much effort each search gets.
part of rings

// A statement, with what's withheld and what's wanted there. One ring is enough to show each.
type Stand = (SiteId, Resource, Resource)

fn stand(wait: Wait, withholds: Resource) -> Stand {
  (wait.site, withholds.without_mode(), wait.wants.without_mode())
}

// The rings that have been found in a graph so far.
type Cover {
  graph: WaitGraph,
  analysis: read Analysis,
  rings: List<Ring> = [],
  shown: Set<Stand> = Set(),
}

// Finds a ring for each statement, and each thing that it withholds, that no earlier ring shows.
// Also returns the waits that are left undecided.
//
// The edges are taken in order for as long as `effort` lasts, which is to the end for most
// programs. A third as much again is kept back, so that a hard edge doesn't leave the rest with
// nothing.
fn find_cover(take graph: WaitGraph, analysis: Analysis, effort: Size) -> (List<Ring>, List<Wait>) {
  var cover = Cover { graph, analysis }, steps = Effort { left: effort }
  cover.decide_in_order(edit steps) catch _ {
    steps.left += effort / 3
    cover.find_pairs() catch _ { fail analysis.refusal() }
    cover.decide_fairly(edit steps)
  }

  undecided = cover.undecided()
  (take cover.rings, undecided)
}

fn Cover.decide_in_order(edit self, edit effort: Effort) {
  for id in copy @graph.starts { @decide(id, edit effort) }
}

// The pairs get less effort, and pay more for a comparison, since the search has had all of its own
// by then.
const pair_effort = budget.max_steps / 2
const pair_steps = 4

// What taking up one pair may cost for free, and more for each edge that leaves the same resource.
const free_steps_for_pair = 10_000
const free_steps_for_edge = 20

// Finds the rings of two through the open edges. They're never left undecided, so this fails if
// statements wait with too many sets of locks. Each one's first set is free.
fn Cover.find_pairs(edit self) {
  var effort = Effort { left: pair_effort }, tried = Set<(SiteId, Size, Size)>()
  by_ends = List<EdgeId>
    .filled_by(@graph.edges.size, id => id)
    .group_by(id => (@graph.edges[id].source, @graph.edges[id].target))

  for id in copy @graph.starts {
    if not @is_open(id) { continue }
    ways_back = by_ends.get(@graph.ends_of_way_back(id)) else continue
    edge = @graph.edges[id]
    var meter = Effort.unlimited()
    partner = ways_back.find_where(other => @graph.is_pair(id, other, edit meter))
    if not tried.add((@graph.wait_of(id).site, edge.source, edge.target)) {
      effort.spend(pair_steps * (partner else ways_back.size) + meter.used())
    }

    // A pair is the shortest ring there can be, so it's the first that's tried.
    at = partner else continue
    before = effort.left
    effort.left += free_steps_for_pair + free_steps_for_edge * @graph.leaving[edge.target].size
    @decide(id, edit effort, avoided: ways_back[..at])
    effort.left = min(effort.left, before)
  }
}

fn WaitGraph.is_pair(self, id: EdgeId, other: EdgeId, edit effort: Effort) -> Bool {
  not @ruled_out.has(other)
    and can_coincide(@wait_of(id), @wait_of(other), edit effort)
    and @has_right_child(id, other, edit effort)
}

// Shares the effort among the components of the lock order, and each one's among its open edges. A
// short ring is the cheapest to confirm and the likeliest to happen, so those come first. The pairs
// have been found already, so an edge that's in no longer ring is in none.
fn Cover.decide_fairly(edit self, edit effort: Effort) {
  sizes = @graph.long_ring_sizes(@open_edges())
  for id in @open_edges() {
    if not sizes.has(id) { @graph.ruled_out.add(id) }
  }

  parts = @open_edges()
    .sorted_by(id => sizes.get(id) else panic("the rest are ruled out"))
    .group_by(id => @graph.component[@graph.edges[id].source])
    .values()
    .sorted_by(ids => (sizes.get(ids[0]) else panic("the rest are ruled out"), ids.size))

  effort.share_out(parts.size, (part, edit of_part) => {
    of_part.share_out(parts[part].size, (at, edit of_edge) => {
      @decide(parts[part][at], edit of_edge) catch _ {}
    })
  })
}

// For each of these edges that the lock order and the count of threads allow in a ring of three or
// more, the fewest members that such a ring has.
fn WaitGraph.long_ring_sizes(self, ids: [EdgeId]) -> Map<EdgeId, Int> {
  order = Graph.of(@leaving, (edges, leaving) => {
    for target in Set.of(leaving.map(id => @edges[id].target)) { edges.add(target) }
  })

  var sizes = Map<EdgeId, Int>()
  for (first, goal), alike in ids.group_by(id => @ends_of_way_back(id)) {
    // A ring may come back to a thread's end that a cycle of two passes just once.
    may_repeat = @may_repeat(alike[0]) or (@leaving[first].first() is some(id) and @may_repeat(id))
    size = 1 + (indirect_distance(order, first, goal) else if may_repeat { 2 } else { continue })
    if @longest[goal] is some(most) and size > most { continue }
    for id in alike { sizes[id] = size }
  }

  sizes
}

// The length of the shortest path between two nodes, apart from an edge that joins them.
fn indirect_distance(order: Graph, first: Size, goal: Size) -> Int? {
  var seen = BitSet.of([first, goal]), queue = Deque<(Size, Int)>()
  queue.push_back((first, 0))
  while queue.pop_front() is some((node, length)) {
    for next in order.successors(node) {
      if next == goal and node != first { return length + 1 }
      if seen.add(next) { queue.push_back((next, length + 1)) }
    }
  }

  none
}

// Whether an edge is still to be shown in a ring or ruled out.
fn Cover.is_open(self, id: EdgeId) -> Bool {
  not @graph.ruled_out.has(id)
    and not @shown.has(stand(@graph.wait_of(id), @graph.edges[id].withholds))
}

fn Cover.open_edges(self) -> List<EdgeId> { @graph.starts.filter(id => @is_open(id)) }

// If the search fails, the edge stays open. Avoid edges only if there's a ring without them.
fn Cover.decide(edit self, id: EdgeId, edit effort: Effort, avoided: [EdgeId] = []) {
  if not @is_open(id) { return }
  match @graph.ring_through(id, avoided, @analysis, edit effort) {
    some(ring) => @add(ring)
    none => @graph.ruled_out.add(id)
  }
}

fn Cover.add(edit self, take ring: Ring) {
  for member in ring.members { @shown.add(stand(member.wait, member.withholds)) }
  @rings.push(ring)
}

// The waits of the open edges, without those that read like a ring's member. A statement has just
// the first of them for each thing that it wants.
fn Cover.undecided(self) -> List<Wait> {
  members = Set.of(@rings.flat_map(ring => ring.members.map(member => member.wait.key())))
  var listed = Set<(SiteId, Resource)>(), undecided = List<Wait>()
  for id in @open_edges().sorted() {
    wait = @graph.wait_of(id)
    if not members.has(wait.key()) and listed.add((wait.site, wait.wants.without_mode())) {
      undecided.push(wait)
    }
  }

  undecided
}
