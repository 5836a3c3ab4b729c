// Chooses which rings to look for, and how much effort each search gets.
part of rings

// The rings that a Search has found so far.
type Cover {
  search: Search,
  analysis: read Analysis,
  rings: List<Ring> = [],
  shown: Set<(SiteId, Resource, Resource)> = Set(),  // With what's withheld and wanted there.
}

// Finds a ring for each statement, and each thing that it withholds, that no earlier ring shows.
// Also returns the waits that are left undecided.
//
// The edges are taken in order for as long as `effort` lasts, which is to the end for most
// programs. Half as much again is kept back, so that a hard edge doesn't leave the rest with
// nothing.
fn find_cover(take search: Search, analysis: Analysis, effort: Size) -> (List<Ring>, List<Wait>) {
  var cover = Cover { search, analysis }, steps = Effort { left: effort }
  cover.decide_in_order(edit steps) catch _ {
    steps.left += effort / 2
    cover.decide_fairly(edit steps)
  }

  undecided = cover.undecided()
  (take cover.rings, undecided)
}

fn Cover.decide_in_order(edit self, edit effort: Effort) {
  for id in copy @search.starts { @decide(id, edit effort) }
}

// Shares the effort among the components of the lock order, and each one's among its open edges. A
// short ring is the cheapest to confirm and the likeliest to happen, so those come first.
fn Cover.decide_fairly(edit self, edit effort: Effort) {
  open = @open_edges()
  sizes = @search.long_ring_sizes(open)
  parts = open
    .sorted_by(id => sizes.get(id) else 2)
    .group_by(id => @search.component[@search.edges[id].source])
    .values()

  effort.share_out(parts.size, (part, edit of_part) => {
    of_part.share_out(parts[part].size, (at, edit of_edge) => {
      @decide(parts[part][at], edit of_edge) catch _ {}
    })
  })
}

// For each of these edges that's in a ring of three or more by the lock order alone, the fewest
// members that such a ring has.
fn Search.long_ring_sizes(self, ids: [EdgeId]) -> Map<EdgeId, Int> {
  order = Graph.of(@leaving, (edges, leaving) => {
    for target in Set.of(leaving.map(id => @edges[id].target)) { edges.add(target) }
  })

  var sizes = Map<EdgeId, Int>()
  for (first, goal), alike in ids.group_by(id => (@first_number(id), @edges[id].source)) {
    length = detour_length(order, first, goal) else continue
    for id in alike { sizes[id] = length + 1 }
  }

  sizes
}

// The length of the shortest path between two nodes, apart from an edge that joins them.
fn detour_length(order: Graph, first: Size, goal: Size) -> Int? {
  var seen = BitSet.of([first, goal]), queue = Deque<(Size, Int)>()
  queue.push_back((first, 0))
  while queue.pop_front() is some((node, length)) {
    for next in order.successors(node) {
      if next == goal and node != first { return length + 1 }
      if seen.add(next) { queue.push_back((next, length + 1)) }
    }
  }

  none
}

// Whether an edge is still to be shown in a ring or ruled out.
fn Cover.is_open(self, id: EdgeId) -> Bool {
  wait = @search.wait_of(id)
  not @search.ruled_out.has(id)
    and not @shown.has((wait.site, @search.edges[id].withholds, wait.wants))
}

fn Cover.open_edges(self) -> List<EdgeId> { @search.starts.filter(id => @is_open(id)) }

// If the effort runs out, the edge stays open.
fn Cover.decide(edit self, id: EdgeId, edit effort: Effort) {
  if not @is_open(id) { return }
  match @search.ring_through(id, @analysis, edit effort) {
    some(ring) => @add(ring)
    none => @search.ruled_out.add(id)
  }
}

fn Cover.add(edit self, take ring: Ring) {
  for member in ring.members {
    @shown.add((member.wait.site, member.withholds, member.wait.wants))
  }

  @rings.push(ring)
}

// The waits of the open edges, without those that read like a ring's member or like each other.
fn Cover.undecided(self) -> List<Wait> {
  var listed = Set.of(@rings.flat_map(ring => ring.members.map(member => member.wait.key())))
  var undecided = List<Wait>()
  for id in @open_edges().sorted() {
    wait = @search.wait_of(id)
    if listed.add(wait.key()) { undecided.push(wait) }
  }

  undecided
}
