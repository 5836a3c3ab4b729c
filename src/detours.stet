// Looks for the rings that pass through the end of one kind of thread several times.
//
// Usually a ring has no need to. If it has two threads of one kind, each could do what the other
// does, which makes two shorter rings. But where one of them leads to the other, the thread in a
// join's handle may have to go one way, to start some members, while its descendant goes another.
part of rings

// There's no end to the detours, so the shortest few are tried, and the rest are left in doubt.
const max_detoured_cycles = 30

// Whether an edge leaves the end of a thread that a ring may have to pass through again.
fn Search.may_repeat(self, id: EdgeId) -> Bool {
  @edges[id].withholds is :end_of(thread) and @recursive.has(thread)
}

// Returns the cycle with each of some detours. If there are none, no longer ring needs all of the
// cycle's members.
fn Search.detoured(
  self,
  cycle: [EdgeId],
  analysis: Analysis,
  edit effort: Effort,
) -> List<List<EdgeId>> {
  if not cycle.any(id => @may_repeat(id)) { return [] }

  // A ring that came back to a lock would be two shorter ones.
  var choices = Choices { kept: cycle }
  for id in cycle.filter(each => @edges[each].withholds is not :end_of(_)) {
    choices.dropped.extend(@leaving[@edges[id].source])
  }

  effort.spend(choices.dropped.size)
  var longer = List<List<EdgeId>>(), roles = cycle.map(id => @role(id, edit effort))
  for at, id in cycle {
    if not @may_repeat(id) { continue }
    found = @detours_from(@edges[id].withholds.number(analysis.code), choices, edit effort)
    if found.is_empty() { continue }
    has_lock = found.any(detour => detour.any(each => @wait_of(each).wants is not :end_of(_)))
    roles[at].tie = if has_lock { :loose } else { :by_joins }
    effort.spend(found.size * cycle.size)
    for detour in found { longer.push(cycle[..at] + detour + cycle[at..]) }
  }

  if longer.is_empty() or lineups.find_lineup(analysis, roles, edit effort) is none { return [] }
  longer
}

// For each edge that leaves a thread's end, the shortest way back there, and the shortest with a
// lock.
fn Search.detours_from(
  self,
  end: Size,
  choices: Choices,
  edit effort: Effort,
) -> List<List<EdgeId>> {
  var found = List<List<EdgeId>>()
  for first in @leaving[end] {
    if not @is_allowed(first, choices, edit effort) { continue }
    if @edges[first].target == end { found.push([first]) }
    for ends in Set.of([(@edges[first].target, end), @ends_of_way_back(first)]) {
      found.push(@shortest_cycle(first, ends, choices, edit effort) else continue)
    }
  }

  found
}

// Tries each of these cycles, and then the same with further detours.
fn Search.ring_among(
  self,
  take cycles: List<List<EdgeId>>,
  analysis: Analysis,
  edit effort: Effort,
) -> Ring? {
  for at in 0..max_detoured_cycles {
    cycle = copy try cycles.get(at)
    members = cycle.map(id => @member(id))
    effort.spend(@cost_of_members(cycle))
    if first_clash(members, edit effort) is not none or first_crowd(members) is not none {
      continue
    }

    lineup = lineups.find_lineup(analysis, cycle.map(id => @role(id, edit effort)), edit effort)
    if lineup is not none { return Ring { members, lineup } }
    for longer in @detoured(cycle, analysis, edit effort) { cycles.push_unique(longer) }
  }

  none
}
