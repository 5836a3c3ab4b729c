// Looks for the rings that pass through the end of one kind of thread several times.
//
// Usually a ring has no need to. If it has two threads of one kind, each could do what the other
// does, which makes two shorter rings. But where one of them leads to the other, the thread in a
// join's handle may have to go one way, to start some members, while its descendant goes another.
part of rings

// There's no end to the detours, so the shortest few are tried, and the rest are left in doubt.
const max_detoured_cycles = 30

// Whether an edge leaves the end of a thread that a ring may have to pass through again.
fn WaitGraph.may_repeat(self, id: EdgeId) -> Bool {
  @edges[id].withholds is :end_of(thread) and @recursive.has(thread)
}

// Returns the cycle with each of some detours. If there are none, no longer ring needs all of the
// cycle's members.
fn WaitGraph.detoured(
  self,
  cycle: [EdgeId],
  analysis: Analysis,
  edit effort: Effort,
) -> List<List<EdgeId>> {
  proved require @is_closed(cycle)
  claim if succeeds {
    every longer in result { @is_closed(longer) }
  }

  if not cycle.any(id => @may_repeat(id)) { return [] }

  // A ring that came back to a lock would be two shorter ones.
  var choices = Choices { kept: cycle }
  for id in cycle.filter(each => @edges[each].withholds is not :end_of(_)) {
    choices.dropped.extend(@leaving[@edges[id].source])
  }

  effort.spend(choices.dropped.size)
  var longer = List<List<EdgeId>>(), roles = cycle.map(id => @role(id, edit effort))
  for at, id in cycle {
    if not @may_repeat(id) { continue }
    found = @detours_from(id, choices, edit effort)
    if found.is_empty() { continue }
    has_lock = found.any(detour => detour.any(each => @wait_of(each).wants is not :end_of(_)))
    roles[at].tie = if has_lock { :loose } else { :by_joins }
    effort.spend(found.size * cycle.size)
    for detour in found { longer.push(@spliced(cycle, at, detour)) }
  }

  if longer.is_empty() or lineups.find_lineup(analysis, roles, edit effort) is none { return [] }
  longer
}

fn WaitGraph.spliced(self, cycle: [EdgeId], at: Size, detour: [EdgeId]) -> List<EdgeId> {
  proved require @is_closed(cycle) and at < cycle.size and @is_detour(detour, cycle[at])
  claim @is_closed(result)

  cycle[..at] + detour + cycle[at..]
}

// Whether these edges begin and end where the edge `id` begins.
spec fn WaitGraph.is_detour(self, detour: [EdgeId], id: Int) -> Bool {
  @is_round(detour)
    and @edges.get(detour[0]) is some(first)
    and @edges.get(id) is some(edge)
    and first.withholds == edge.withholds
}

// For each edge that leaves the same end as `id`, the shortest way back there, and the shortest
// with a lock.
fn WaitGraph.detours_from(
  self,
  id: EdgeId,
  choices: Choices,
  edit effort: Effort,
) -> List<List<EdgeId>> {
  require @edges[id].source < 2 * @resource_count
  claim if succeeds {
    every detour in result { @is_detour(detour, id) }
  }

  source = @edges[id].source
  end = if source < @resource_count { source } else { source - @resource_count }
  var found = List<List<EdgeId>>()
  for first in @leaving[end] {
    if not @is_allowed(first, choices, edit effort) { continue }
    if @edges[first].target == end { found.push([first]) }
    direct = (@edges[first].target, end)
    by_lock = @ends_of_way_back(first)
    if @shortest_cycle(first, direct, choices, edit effort) is some(way) { found.push(way) }
    if by_lock == direct { continue }
    if @shortest_cycle(first, by_lock, choices, edit effort) is some(way) { found.push(way) }
  }

  found
}

// Tries each of these cycles, and then the same with further detours.
fn WaitGraph.ring_among(
  self,
  take cycles: List<List<EdgeId>>,
  analysis: Analysis,
  edit effort: Effort,
) -> Ring? {
  proved require every cycle in cycles { @is_closed(cycle) }

  for at in 0..max_detoured_cycles {
    invariant every each in cycles { @is_closed(each) }

    cycle = copy try cycles.get(at)
    match take @confirm(cycle, analysis, edit effort) {
      :ring(ring) => return ring
      :clash(_) | :crowd(_) => {}
      :no_lineup => for longer in @detoured(cycle, analysis, edit effort) {
        cycles.push_unique(longer)
      }
    }
  }

  none
}
