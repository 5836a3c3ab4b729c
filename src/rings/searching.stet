// Searches the graph for a ring through one edge.
part of rings

// One branch of a search. Its path avoids the `dropped` edges, and all that clash with a `kept`
// one. Other branches look for the rings that have no lookalike of a `needed` edge.
data Choices { kept: List<EdgeId>, dropped: Set<EdgeId> = Set(), needed: Set<EdgeId> = Set() }

fn Choices.without(self, ids: [EdgeId]) -> Choices {
  var choices = copy self
  choices.dropped.extend(ids)
  choices
}

// Takes the shortest way back to `start`. If two of its waits clash, a ring either does
// without the first of them, or does without all that clash with it, so trying both misses none. If
// several can't have a lock by one hold, or be there at once, it does without one of them. If even
// the shortest way needs more threads than there are, so do the rest.
//
// Fails if the effort runs out, or if there may be a ring that this can't confirm.
fn WaitGraph.ring_through(
  self,
  start: EdgeId,
  avoided: [EdgeId],
  analysis: Analysis,
  edit effort: Effort,
) -> Ring? {
  var untried: List<Choices> = [Choices { kept: [start], dropped: Set.of(avoided) }]
  var is_in_doubt = false
  while untried.pop() is some(choices) {
    effort.spend(choices.kept.size + choices.dropped.size + choices.needed.size)
    cycle = @from_a_lock(
      @shortest_cycle(start, @ends_of_way_back(start), choices, edit effort) else continue
    )
    if @longest[@edges[start].source] is some(most) and cycle.size > most { continue }
    match take @confirm(cycle, analysis, edit effort) {
      :ring(ring) => return ring
      :clash(at) => {
        untried.push(choices.without([cycle[at]]))
        untried.push(Choices { ..choices, kept: choices.kept + [cycle[at]] })
      }
      :crowd(positions) => for at in positions {
        if cycle[at] != start { untried.push(choices.without([cycle[at]])) }
      }
      :no_lineup => {
        longer = @detoured(cycle, analysis, edit effort)
        if not longer.is_empty() {
          if @ring_among(longer, analysis, edit effort) is some(ring) { return ring }
          is_in_doubt = true
        }

        untried.append(@without_each_member(cycle, start, choices, edit effort))
      }
    }
  }

  if is_in_doubt { fail TooHard {} }
  none
}

// A branch for each member but `start`, which does without it and its lookalikes. Each leaves to
// the earlier ones the rings that do without their members.
fn WaitGraph.without_each_member(
  self,
  cycle: [EdgeId],
  start: EdgeId,
  take choices: Choices,
  edit effort: Effort,
) -> List<Choices> {
  var branches = List<Choices>()
  for id in cycle {
    if id == start or choices.needed.has(id) { continue }
    effort.spend(choices.dropped.size + choices.needed.size)
    alike = @lookalikes(id, edit effort)
    branches.push(choices.without(alike))
    choices.needed.extend(alike)
  }

  branches
}

// Unless a cycle begins at a lock, turns it to begin at the earliest statement that withholds one.
fn WaitGraph.from_a_lock(self, cycle: [EdgeId]) -> List<EdgeId> {
  claim if @is_closed(cycle) { @is_closed(result) }

  if @edges[cycle[0]].withholds is :hold(_, _) { return cycle }
  first = cycle.find_min_by(id => (@edges[id].withholds is not :hold(_, _), @wait_of(id).site))
    else panic("a cycle isn't empty")
  cycle[first..] + cycle[..first]
}

// The numbers at which a way back to `start` begins and ends, if it's to have a lock in it.
fn WaitGraph.ends_of_way_back(self, start: EdgeId) -> (Size, Size) {
  require @edges[start].target < @resource_count  // No search starts at a copy.
  claim @are_ends_for(start, result)

  is_lockless = (@edges[start].withholds, @wait_of(start).wants) is (:end_of(_), :end_of(_))
  (@edges[start].target + if is_lockless { @resource_count } else { 0 }, @edges[start].source)
}

// Whether two numbers stand for what an edge wants, and what it withholds.
spec fn WaitGraph.are_ends_for(self, start: Int, ends: (Size, Size)) -> Bool {
  @edges.get(start) is some(edge)
    and @waits.get(edge.wait) is some(wait)
    and names(ends.0, wait.wants, @lock_count, @resource_count)
    and ends.1 == edge.source
}

// What it costs to look at a resource's edges.
const resource_steps = 8

// Searches breadth first for a cycle that begins with `start`, given the ends of the way back.
fn WaitGraph.shortest_cycle(
  self,
  start: EdgeId,
  ends: (Size, Size),
  choices: Choices,
  edit effort: Effort,
) -> List<EdgeId>? {
  proved require @are_ends_for(start, ends)
  claim if succeeds and result is some(cycle) { @is_closed(cycle) and cycle[0] == start }

  (first, goal) = ends
  var reached_by = Map.of_pairs([(first, start)]), queue = Deque<Size>()
  queue.push_back(first)
  while queue.pop_front() is some(resource) {
    invariant @is_trail(reached_by)
    invariant every number in queue { reached_by.has(number) }

    effort.spend(resource_steps)
    for id in @leaving[resource] {
      invariant @is_trail(reached_by) and reached_by.has(resource)
      invariant every number in queue { reached_by.has(number) }

      target = @edges[id].target
      effort.spend(1)
      if reached_by.has(target) or not @is_allowed(id, choices, edit effort) { continue }
      if resource == first and target == goal and @is_wrong_child(start, id, edit effort) {
        continue
      }

      reached_by[target] = id
      if target == goal { return @path_to(id, start, reached_by) }
      queue.push_back(target)
    }
  }

  none
}

fn WaitGraph.is_allowed(self, id: EdgeId, choices: Choices, edit effort: Effort) -> Bool {
  if not choices.dropped.is_empty() { effort.spend(1) }
  if @ruled_out.has(id) or choices.dropped.has(id) { return false }
  for kept in choices.kept {
    effort.spend(1)
    if kept == id { continue }
    if @digests[@edges[kept].wait].excludes(@digests[@edges[id].wait]) { return false }
    if not can_coincide(@wait_of(kept), @wait_of(id), edit effort) { return false }
  }

  true
}

// Whether two edges make a cycle by a join of the wrong thread, and so are in no ring together.
fn WaitGraph.is_wrong_child(self, a: EdgeId, b: EdgeId, edit effort: Effort) -> Bool {
  not (@may_repeat(a) or @may_repeat(b) or @has_right_child(a, b, edit effort))
}

// Whether each number was reached by an edge that wants the resource which it stands for.
spec fn WaitGraph.is_trail(self, reached_by: Map<Size, EdgeId>) -> Bool {
  every number, id in reached_by {
    @edges.get(id) is some(edge)
      and @waits.get(edge.wait) is some(wait)
      and names(number, wait.wants, @lock_count, @resource_count)
  }
}

fn WaitGraph.path_to(
  self,
  last: EdgeId,
  start: EdgeId,
  reached_by: Map<Size, EdgeId>,
) -> List<EdgeId> {
  proved require @is_trail(reached_by)
  claim result.size > 0 and result[0] == start and result[result.size - 1] == last
  claim every i in 1..result.size { @leads(result[i - 1], result[i]) }

  var path: List<EdgeId> = [last], id = last
  while id != start {
    invariant path.size > 0 and path[0] == last and path[path.size - 1] == id
    invariant every i in 1..path.size { @leads(path[i], path[i - 1]) }

    id = reached_by.get(@edges[id].source)
      else panic("an edge is followed from where the search is")
    path.push(id)
  }

  path.reversed()
}
