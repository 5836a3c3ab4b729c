// Finds rings of threads that could wait on each other for ever.
//
// Each wait makes an edge from every resource that it withholds to the one that it wants. A ring is
// a cycle whose waits can all coincide. There may be exponentially many, so this only finds enough
// to show every statement that can wait in a ring, with all that it can withhold there.
part covering, detours

import bitset { BitSet }
import graph { Graph }
import splitmix
import ./budget { Effort, Room, TooHard }
import ./headcount { Count, Headcount }
import ./holding { ContextId }
import ./holds
import ./lineups { Role }
import ./lock_set { Digest, separates }
import ./overlap { Analysis }
import ./program { LockId, Program, Stack }
import ./syntax { SiteId }
import ./tokens { Tokens }
import ./waits { Resource, Wait, can_coincide }

// One thread of a ring. It withholds what the member before it wants.
pub data Member { withholds: Resource, wait: Wait }

// Which member of a ring of two may be shown in the thread that the run begins with.
pub type Seat =
  | nobody
  | open_to(Size)   // Only this member could be in it.
  | taken_by(Size)  // Both could, and this is the first. Its Timing is that thread's.

// The first member withholds a lock.
pub type Ring {
  pub readonly members: List<Member>,
  pub readonly seat: Seat = :nobody,
  // For three or more members, threads and calls with which they can all wait at once.
  pub readonly lineup: List<Stack>? = none,
}
  // It closes: each member wants what the next one withholds, and the last what the first does.
  claim @members.size >= 2
  claim every i in 1..@members.size { @members[i - 1].wait.wants == @members[i].withholds }
  claim @members[@members.size - 1].wait.wants == @members[0].withholds
  // A member has the hold that it withholds, in the mode that the one before it waits for. One
  // that's a lock's writer waits for a shared hold of that lock.
  claim every member in @members { waits.can_withhold(member.wait, member.withholds) }
  // No two members hold the same lock, unless both hold it shared.
  claim every j in 0..@members.size {
    every i in 0..j {
      every lock: LockId {
        not separates(lock, @members[i].wait.held, @members[j].wait.held)
      }
    }
  }
  // Where two of them have a lock, held or run under, both have it shared, or they can have it by
  // the same hold.
  claim every j in 0..@members.size {
    every i in 0..j { waits.are_connected(@members[i].wait, @members[j].wait) }
  }
  // If three or more of them have a lock exclusively, there's one hold of it for them all.
  claim every lock: LockId { has_one_hold(@members, lock) }
  // And `spawn` and `join` let each two of them run at the same time.
  claim every j in 0..@members.size {
    every i in 0..j { @members[i].wait.timing.overlaps(@members[j].wait.timing) }
  }
  // That's not enough for three or more, so they've also been lined up.
  claim @members.size == 2 or @lineup is not none

spec fn waits_with(members: [Member], lock: LockId) -> [Wait] {
  members.filter(member => waits.has_exclusive(member.wait, lock)).map(member => member.wait)
}

spec fn has_one_hold(members: [Member], lock: LockId) -> Bool {
  opaque

  crowd = waits_with(members, lock)
  crowd.size <= 2 or any child: Int { waits.gathers(child, crowd, lock) }
}

// `source` and `target` are the numbers of resources, and `wait` is an index into the waits.
//
// A thread only joins its own children, so joins alone make no ring, even if a recursion makes them
// a cycle. So each thread's end has a second number, for a search that hasn't yet come to a lock,
// and the edges that leave it have a copy that leaves that number.
data Edge { source: Size, target: Size, withholds: Resource, wait: Size }

type EdgeId = Size

type Search {
  waits: List<Wait>,
  digests: List<Digest>,  // Of what each wait holds. These settle most comparisons.
  edges: List<Edge>,
  starts: List<EdgeId>,  // The edges apart from the copies, with those from holds first.
  lock_count: Size,
  resource_count: Size,  // What's added to a number to make the second one.
  leaving: List<List<EdgeId>>,  // For each number.
  component: List<u32>,  // For each resource. A ring stays in one.
  longest: List<Count>,  // For each resource, the most members that a ring through it can have.
  recursive: BitSet,  // The kinds of thread that can lead to their own kind.
  room: Room,  // What's left beside this.
  ruled_out: BitSet = BitSet(),  // Edges that are known to be in no ring.
}
  claim every edge in @edges { is_sound(edge, @waits, @lock_count, @resource_count) }
  claim every number, ids in @leaving {
    every id in ids { id < @edges.size and @edges[id].source == number }
  }

// Whether a number is a resource's first or second one.
spec fn names(number: Int, resource: Resource, lock_count: Int, resource_count: Int) -> Bool {
  waits.is_numbered(
    resource,
    if number < resource_count { number } else { number - resource_count },
    lock_count,
  )
}

// Whether an edge leads from something that its wait withholds to what that wait wants.
spec fn is_sound(edge: Edge, all_waits: [Wait], lock_count: Int, resource_count: Int) -> Bool {
  edge.wait < all_waits.size
    and names(edge.source, edge.withholds, lock_count, resource_count)
    and names(edge.target, all_waits[edge.wait].wants, lock_count, resource_count)
    and waits.can_withhold(all_waits[edge.wait], edge.withholds)
}

spec fn Search.leads(self, from_id: Int, to_id: Int) -> Bool {
  0 <= from_id < @edges.size
    and 0 <= to_id < @edges.size
    and @waits.get(@edges[from_id].wait) is some(wait)
    and wait.wants == @edges[to_id].withholds
}

spec fn Search.is_closed(self, cycle: [EdgeId]) -> Bool { cycle.size >= 2 and @is_round(cycle) }

// A detour may be one edge that leads to itself.
spec fn Search.is_round(self, cycle: [EdgeId]) -> Bool {
  cycle.size >= 1
    and (every i in 1..cycle.size { @leads(cycle[i - 1], cycle[i]) })
    and @leads(cycle[cycle.size - 1], cycle[0])
}

// One branch of a search. Its path avoids the `dropped` edges, and all that clash with a `kept`
// one. Other branches look for the rings that have no lookalike of a `needed` edge.
data Choices { kept: List<EdgeId>, dropped: Set<EdgeId> = Set(), needed: Set<EdgeId> = Set() }

pub data Rings {
  all: List<Ring>,
  undecided: List<Wait>,  // Those that the effort ran out on, in the order of the source.
  finer: Analysis?,       // With outer locks or downgrades, the points above are this one's.
}

// What it costs to look at a resource's edges, and to take up one member of a cycle.
const resource_steps = 8
const member_steps = 20

// Roughly what it takes to keep an Edge, with its places in the search's lists.
const edge_bytes = 90

pub fn find_rings(analysis: Analysis, effort: Size = budget.max_steps) -> Rings {
  search = Search(analysis)
  var tokens = Tokens(analysis.code)
  if not tokens.is_empty() { tokens.restrict(search.may_have_shared(analysis)) }
  if tokens.is_empty() { return rings_of(search, analysis, effort) }
  _ = take search

  // A program that fits only without tokens still gets an answer.
  with_tokens = analysis.with_tokens(tokens) catch _ {
    return rings_of(Search(analysis), analysis, effort)
  }

  var found = rings_of(Search(with_tokens), with_tokens, effort)
  if found.finer is none { found.finer = with_tokens }
  found
}

// The locks that a member of a ring may hold shared, or may run under.
fn Search.may_have_shared(self, analysis: Analysis) -> BitSet {
  var locks = BitSet()
  if @starts.is_empty() { return locks }
  for id in Set.of(@starts.map(start => @edges[start].wait)) {
    for lock in @waits[id].held.shared { locks.add(lock) }
  }

  holding.each_point(analysis.code, analysis.contexts, (_, node, sets) => {
    if node.action is not :spawn(_, some(_)) { return }
    for lock in lock_set.possibly_held(sets) { locks.add(lock) }
  })

  locks
}

fn rings_of(take search: Search, analysis: Analysis, effort: Size) -> Rings {
  split =
    holds.split(analysis, search.starts.map(id => search.wait_of(id).point.context), search.room)
  (all, undecided) = if split is some(finer) {
    _ = take search
    find_cover(Search(finer), finer, effort)
  } else {
    find_cover(search, analysis, effort)
  }

  Rings { all: in_source_order(all, analysis.code), undecided, finer: split }
}

// Sorts rings by their first members, except that those which differ in just one member are in the
// order of that member, wherever they begin.
fn in_source_order(take rings: List<Ring>, code: Program) -> List<Ring> {
  rings.sort_by_int(ring => ring.members[0].wait.site)

  // Each ring joins a group for each member, by a hash of all but that member's statement.
  var groups = Map<u64, List<(SiteId, Int)>>()
  for id, ring in rings {
    var whole: u64 = 0
    for member in ring.members { whole +%= member.hash(code, member.wait.site) }
    for member in ring.members {
      rest = whole -% member.hash(code, member.wait.site) +% member.hash(code, code.sites.size)
      groups.get_or_insert(rest, []).push((member.wait.site, id))
    }
  }

  var comes_before = List.filled(rings.size, List<Int>())
  for _, edit group in groups {
    group.sort()
    for at in 1..group.size { comes_before[group[at - 1].1].push(group[at].1) }
  }

  // Going backward moves a ring down to follow another, and leaves that other one in its place.
  last_first = List.filled_by(rings.size, id => id).reversed()
  order = Graph.of_lists(comes_before).postorder(last_first).reversed()
  var unplaced = List<Ring?>()
  for ring in take rings { unplaced.push(ring) }
  order.map(id => unplaced[id].take() else panic("an order has each ring once"))
}

fn Member.hash(self, code: Program, site: SiteId) -> u64 {
  var hash = splitmix.increment
  for part in [site, @withholds.as_shown().number(code), @wait.wants.as_shown().number(code)] {
    hash = splitmix.mix(hash +% u64(part))
  }

  hash
}

fn Search.new(analysis: Analysis) -> Search {
  code = analysis.code
  var room = analysis.room
  var all_waits = waits.find_waits(analysis, edit room) catch _ { fail analysis.too_many_sets() }
  all_waits.sort_by_int(wait => wait.site)
  edge_count =
    all_waits.sum(wait => wait.held.size() + 1 + analysis.threads_in(wait.point.context).count())
  room.fill(edge_bytes * edge_count) catch _ { fail analysis.too_many_sets() }
  var edges = edges_of(all_waits, analysis)

  // Only an edge within a component is on a cycle. Where locks have an order, that leaves none.
  resource_count = waits.lock_numbers(code.locks.size) + code.threads.size
  order = Graph.from_edges(resource_count, edges.map(edge => (Int(edge.source), Int(edge.target))))
    else panic("there are fewer than 2^30 resources and edges")
  component = order.strongly_connected_components().labels
  with_locks = Set.of(component[..waits.lock_numbers(code.locks.size)])
  edges.retain(edge => {
    component[edge.source] == component[edge.target] and with_locks.has(component[edge.source])
  })

  longest = longest_rings(edges, all_waits, component, analysis)
  starts = List<EdgeId>
    .filled_by(edges.size, id => id)
    .sorted_by(id => edges[id].withholds is not :hold(_, _))
  for edge in edges.filter(each => each.withholds is :end_of(_)) {
    shift = if all_waits[edge.wait].wants is :end_of(_) { resource_count } else { 0 }
    edges.push(Edge { ..edge, source: edge.source + resource_count, target: edge.target + shift })
  }

  var leaving = List.filled(2 * resource_count, List<EdgeId>())
  for id, edge in edges { leaving[edge.source].push(id) }
  Search {
    digests: all_waits.map(wait => wait.held.digest()),
    waits: all_waits,
    edges,
    starts,
    lock_count: code.locks.size,
    resource_count,
    leaving,
    component,
    longest,
    room,
    recursive: code.recursive_threads(),
  }
}

// A ring stays in one component, and needs a thread for each member.
fn longest_rings(
  edges: [Edge],
  all_waits: [Wait],
  component: [u32],
  analysis: Analysis,
) -> List<Count> {
  var contexts = List.filled(component.size, List<ContextId>())
  for edge in edges {
    contexts[component[edge.source]].push(all_waits[edge.wait].point.context)
  }

  threads = Headcount(analysis)
  counts = contexts.map(each => threads.among(each, analysis))
  component.map(label => counts[label])
}

fn edges_of(all_waits: [Wait], analysis: Analysis) -> List<Edge> {
  spec lock_count = analysis.code.locks.size
  spec resource_count = waits.lock_numbers(analysis.code.locks.size) + analysis.code.threads.size
  claim every edge in result { is_original(edge, all_waits, lock_count, resource_count) }

  var edges = List<Edge>()
  for id, wait in all_waits {
    target = wait.wants.number(analysis.code)
    for withholds in wait.withheld(analysis) {
      invariant every edge in edges { is_original(edge, all_waits, lock_count, resource_count) }

      edges.push(Edge { source: withholds.number(analysis.code), target, withholds, wait: id })
    }
  }

  edges
}

spec fn is_original(edge: Edge, all_waits: [Wait], lock_count: Int, resource_count: Int) -> Bool {
  is_sound(edge, all_waits, lock_count, resource_count)
    and max(edge.source, edge.target) < resource_count
}

// Takes the shortest way back to `start`. If two of its waits clash, a ring either does
// without the first of them, or does without all that clash with it, so trying both misses none. If
// several can't share a hold or be there at once, it does without one of them. If even the shortest
// way needs more threads than there are, so do the rest.
//
// Fails if the effort runs out, or if there may be a ring that this can't confirm.
fn Search.ring_through(
  self,
  start: EdgeId,
  avoided: [EdgeId],
  analysis: Analysis,
  edit effort: Effort,
) -> Ring? {
  var untried: List<Choices> = [Choices { kept: [start], dropped: Set.of(avoided) }]
  var is_in_doubt = false
  while untried.pop() is some(choices) {
    effort.spend(choices.kept.size + choices.dropped.size + choices.needed.size)
    cycle = @from_a_lock(
      @shortest_cycle(start, @ends_of_way_back(start), choices, edit effort) else continue
    )
    if @longest[@edges[start].source] is some(most) and cycle.size > most { continue }
    members = cycle.map(id => @member(id))
    effort.spend(@cost_of_members(cycle))
    if first_clash(members, edit effort) is some(clash) {
      untried.push(choices.without([cycle[clash]]))
      untried.push(Choices { ..choices, kept: choices.kept + [cycle[clash]] })
      continue
    }

    if first_crowd(members) is some(crowd) {
      for at in crowd {
        if cycle[at] != start { untried.push(choices.without([cycle[at]])) }
      }

      continue
    }

    if cycle.size == 2 and @has_right_child(cycle[0], cycle[1], edit effort) {
      return @with_seat(Ring { members }, cycle, analysis, edit effort)
    }

    lineup = lineups.find_lineup(analysis, cycle.map(id => @role(id, edit effort)), edit effort)
    if lineup is not none { return Ring { members, lineup } }

    longer = @detoured(cycle, analysis, edit effort)
    if not longer.is_empty() {
      if @ring_among(longer, analysis, edit effort) is some(ring) { return ring }
      is_in_doubt = true
    }

    // Each branch leaves to the earlier ones the rings that do without their members.
    var rest = copy choices
    for id in cycle {
      if id == start or rest.needed.has(id) { continue }
      effort.spend(rest.dropped.size + rest.needed.size)
      alike = @lookalikes(id, edit effort)
      untried.push(rest.without(alike))
      rest.needed.extend(alike)
    }
  }

  if is_in_doubt { fail TooHard {} }
  none
}

// Whether one edge of a cycle of two can be in the handle that the other joins, if either is a
// join. A lookalike will do, since the report reads the same.
fn Search.has_right_child(self, a: EdgeId, b: EdgeId, edit effort: Effort) -> Bool {
  (joiner, joined) = if @edges[a].withholds is :end_of(_) { (b, a) } else { (a, b) }
  if @edges[joined].withholds is not :end_of(_) { return true }
  wait = @wait_of(joiner)
  waits.can_join(wait, @wait_of(joined)) or @lookalikes(joined, edit effort).any(id => {
    effort.charge(1 + wait.children.size / 4)
    waits.can_join(wait, @wait_of(id))
  })
}

fn Choices.without(self, ids: [EdgeId]) -> Choices {
  var choices = copy self
  choices.dropped.extend(ids)
  choices
}

// The report doesn't tell an edge from its lookalikes, so any of them can be the member.
fn Search.role(self, id: EdgeId, edit effort: Effort) -> Role {
  Role {
    spots: @lookalikes(id, edit effort)
      .map(each => (@wait_of(each).point, copy @wait_of(each).held)),
    thread: if @edges[id].withholds is :end_of(thread) { thread } else { none },
  }
}

// Returns the positions of three or more members that have one lock exclusively, and can't all have
// it by the same hold.
fn first_crowd(members: [Member]) -> List<Size>? {
  proved require holds_apart(members)

  // Finding a crowd where there's none would lose a deadlock, so this holds both ways.
  claim (result is none) == every lock: LockId { has_one_hold(members, lock) }

  outer = members.flat_map(member => copy member.wait.outer.exclusive)
  lock = Set.of(outer).keys().first_where(each => not can_have_one_hold(members, each)) else {
    prove every other: LockId {
      if not outer.has(other) { has_one_hold(members, other) }
    } by {
      one_holder_at_most(members, other)
    }

    return none
  }

  List<Size>.filled_by(members.size, at => at).filter(at => members[at].wait.has_exclusively(lock))
}

fn can_have_one_hold(members: [Member], lock: LockId) -> Bool {
  claim result == has_one_hold(members, lock)

  crowd =
    members.filter(member => member.wait.has_exclusively(lock)).map(member => copy member.wait)
  prove crowd == waits_with(members, lock)
  crowd.size <= 2 or waits.can_all_share(crowd, lock)
}

// A lock that no member runs under exclusively makes no crowd, since two never hold it that way.
proof fn one_holder_at_most(members: [Member], lock: LockId) {
  require holds_apart(members)
  require every member in members { not member.wait.outer.exclusive.has(lock) }
  claim members.count(member => waits.has_exclusive(member.wait, lock)) <= 1

  if members.size > 0 { one_holder_at_most(members[..members.size - 1], lock) }
}

spec fn holds_apart(members: [Member]) -> Bool {
  every j in 0..members.size {
    every i in 0..j {
      every lock: LockId {
        not separates(lock, members[i].wait.held, members[j].wait.held)
      }
    }
  }
}

// Works out which of a ring's two members may be shown in the first thread.
fn Search.with_seat(
  self,
  take ring: Ring,
  cycle: [EdgeId],
  analysis: Analysis,
  edit effort: Effort,
) -> Ring {
  proved require @is_closed(cycle) and cycle.size == 2

  for at in 0..cycle.size {
    seated = @seating(cycle, at, analysis, edit effort) else continue
    for later in at + 1..cycle.size {
      if @seating(cycle, later, analysis, edit effort) is not none { return seated }
    }

    return Ring { ..ring, seat: :open_to(at) }
  }

  ring
}

// Returns a ring that reads like this cycle and has one member in the first thread, if it finds
// one.
fn Search.seating(
  self,
  cycle: [EdgeId],
  at: Size,
  analysis: Analysis,
  edit effort: Effort,
) -> Ring? {
  proved require @is_closed(cycle) and cycle.size == 2

  if @edges[cycle[at]].withholds is :end_of(_) { return none }
  for id in @lookalikes(cycle[at], edit effort) {
    timing = analysis.first_thread_timing(@wait_of(id).point, @wait_of(id).held) else continue
    effort.spend(@cost_of_members(cycle))
    var seated = @member(id)
    seated.wait.timing = timing

    var members = List<Member>()
    for position, edge in cycle {
      invariant members.size == position
      invariant every i in 0..position { @is_like(members[i], cycle[i]) }

      members.push(
        if position == at {
          seated
        } else {
          twin = @lookalikes(edge, edit effort)
            .first_where(each => can_coincide(seated.wait, @wait_of(each), edit effort))
          @member(twin else break)
        }
      )
    }

    if members.size == cycle.size
        and can_coincide(members[0].wait, members[1].wait, edit effort)
        and first_crowd(members) is none {
      return Ring { members, seat: :taken_by(at) }
    }
  }

  none
}

// Whether a member withholds and wants what an edge does.
spec fn Search.is_like(self, member: Member, id: Int) -> Bool {
  @edges.get(id) is some(edge)
    and @waits.get(edge.wait) is some(wait)
    and member.withholds == edge.withholds
    and member.wait.wants == wait.wants
    and waits.can_withhold(member.wait, member.withholds)
}

// An edge, and then the others that the report tells from it only by their threads and calls.
fn Search.lookalikes(self, id: EdgeId, edit effort: Effort) -> List<EdgeId> {
  claim every other in result {
    other < @edges.size
      and @edges[other].withholds == @edges[id].withholds
      and @wait_of(other).wants == @wait_of(id).wants
  }

  wait = @wait_of(id)
  by_site = @leaving[@edges[id].source]
  first = by_site.partition_point(other => @wait_of(other).site < wait.site)
  end = by_site.partition_point(other => @wait_of(other).site <= wait.site)
  shown = wait.held.as_shown()
  effort.charge(end - first)
  [id] + by_site[first..end].filter(other => {
    other != id and @wait_of(other).wants == wait.wants and @wait_of(other).held.reads_as(shown)
  })
}

// Unless a cycle begins at a lock, turns it to begin at the earliest statement that withholds one.
fn Search.from_a_lock(self, cycle: [EdgeId]) -> List<EdgeId> {
  claim if @is_closed(cycle) { @is_closed(result) }

  if @edges[cycle[0]].withholds is :hold(_, _) { return cycle }
  first = cycle.find_min_by(id => (@edges[id].withholds is not :hold(_, _), @wait_of(id).site))
    else panic("a cycle isn't empty")
  cycle[first..] + cycle[..first]
}

// Returns the position of a member that can't coincide with a later one.
fn first_clash(members: [Member], edit effort: Effort) -> Size? {
  claim if succeeds and result is none {
    every j in 0..members.size {
      every i in 0..j { waits.are_compatible(members[i].wait, members[j].wait) }
    }
  }

  // A clash that isn't real would lose a deadlock.
  claim if succeeds and result is some(i) {
    any j in i + 1..members.size { not waits.are_compatible(members[i].wait, members[j].wait) }
  }

  for j, later in members {
    effort.spend(j)
    if members[..j].find_where(earlier => not can_coincide(earlier.wait, later.wait, edit effort))
        is some(i) {
      return i
    }
  }

  none
}

// Searches breadth first for a cycle that begins with `start`, given the ends of the way back.
fn Search.shortest_cycle(
  self,
  start: EdgeId,
  ends: (Size, Size),
  choices: Choices,
  edit effort: Effort,
) -> List<EdgeId>? {
  proved require @are_ends_for(start, ends)
  claim if succeeds and result is some(cycle) { @is_closed(cycle) and cycle[0] == start }

  (first, goal) = ends
  var reached_by = Map.of_pairs([(first, start)]), queue = Deque<Size>()
  queue.push_back(first)
  while queue.pop_front() is some(resource) {
    invariant @is_trail(reached_by)
    invariant every number in queue { reached_by.has(number) }

    effort.spend(resource_steps)
    for id in @leaving[resource] {
      invariant @is_trail(reached_by) and reached_by.has(resource)
      invariant every number in queue { reached_by.has(number) }

      target = @edges[id].target
      effort.spend(1)
      if reached_by.has(target) or not @is_allowed(id, choices, edit effort) { continue }
      if resource == first and target == goal and @is_wrong_child(start, id, edit effort) {
        continue
      }

      reached_by[target] = id
      if target == goal { return @path_to(id, start, reached_by) }
      queue.push_back(target)
    }
  }

  none
}

// Whether two edges make a cycle by a join of the wrong thread, and so are in no ring together.
fn Search.is_wrong_child(self, a: EdgeId, b: EdgeId, edit effort: Effort) -> Bool {
  not (@may_repeat(a) or @may_repeat(b) or @has_right_child(a, b, edit effort))
}

// The numbers at which a way back to `start` begins and ends, if it's to have a lock in it.
fn Search.ends_of_way_back(self, start: EdgeId) -> (Size, Size) {
  require @edges[start].target < @resource_count  // No search starts at a copy.
  claim @are_ends_for(start, result)

  is_lockless = (@edges[start].withholds, @wait_of(start).wants) is (:end_of(_), :end_of(_))
  (@edges[start].target + if is_lockless { @resource_count } else { 0 }, @edges[start].source)
}

// Whether two numbers stand for what an edge wants, and what it withholds.
spec fn Search.are_ends_for(self, start: Int, ends: (Size, Size)) -> Bool {
  @edges.get(start) is some(edge)
    and @waits.get(edge.wait) is some(wait)
    and names(ends.0, wait.wants, @lock_count, @resource_count)
    and ends.1 == edge.source
}

// Whether each number was reached by an edge that wants the resource which it stands for.
spec fn Search.is_trail(self, reached_by: Map<Size, EdgeId>) -> Bool {
  every number, id in reached_by {
    @edges.get(id) is some(edge)
      and @waits.get(edge.wait) is some(wait)
      and names(number, wait.wants, @lock_count, @resource_count)
  }
}

fn Search.path_to(
  self,
  last: EdgeId,
  start: EdgeId,
  reached_by: Map<Size, EdgeId>,
) -> List<EdgeId> {
  proved require @is_trail(reached_by)
  claim result.size > 0 and result[0] == start and result[result.size - 1] == last
  claim every i in 1..result.size { @leads(result[i - 1], result[i]) }

  var path: List<EdgeId> = [last], id = last
  while id != start {
    invariant path.size > 0 and path[0] == last and path[path.size - 1] == id
    invariant every i in 1..path.size { @leads(path[i], path[i - 1]) }

    id = reached_by.get(@edges[id].source)
      else panic("an edge is followed from where the search is")
    path.push(id)
  }

  path.reversed()
}

fn Search.is_allowed(self, id: EdgeId, choices: Choices, edit effort: Effort) -> Bool {
  if not choices.dropped.is_empty() { effort.spend(1) }
  if @ruled_out.has(id) or choices.dropped.has(id) { return false }
  for kept in choices.kept {
    effort.spend(1)
    if kept == id { continue }
    if @digests[@edges[kept].wait].excludes(@digests[@edges[id].wait]) { return false }
    if not can_coincide(@wait_of(kept), @wait_of(id), edit effort) { return false }
  }

  true
}

fn Search.cost_of_members(self, cycle: [EdgeId]) -> Size {
  cycle.sum(id => member_steps + 4 * @wait_of(id).bulk())
}

fn Search.wait_of(self, id: EdgeId) -> read Wait { @waits[@edges[id].wait] }

fn Search.member(self, id: EdgeId) -> Member {
  Member { withholds: @edges[id].withholds, wait: @wait_of(id) }
}
