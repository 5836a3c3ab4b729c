// Tests whether the waits of a cycle can all coincide, which makes it a ring.
part of rings

// What a cycle turns out to be. The numbers are positions in it.
type Verdict =
  | ring(Ring)
  | clash(Size)        // This member can't coincide with a later one.
  | crowd(List<Size>)  // These have one lock exclusively, and can't all have it by the same hold.
  | no_lineup          // No threads and calls bring all of the members to their waits at once.

// Every Ring passes these tests. The cheapest come first.
fn WaitGraph.confirm(self, cycle: [EdgeId], analysis: Analysis, edit effort: Effort) -> Verdict {
  proved require @is_closed(cycle)

  members = cycle.map(id => @member(id))
  effort.spend(@cost_of_members(cycle))
  if first_clash(members, edit effort) is some(at) { return :clash(at) }
  if first_crowd(members) is some(positions) { return :crowd(positions) }
  if cycle.size == 2 and @has_right_child(cycle[0], cycle[1], edit effort) {
    return :ring(@with_seat(Ring { members }, cycle, analysis, edit effort))
  }

  lineup = lineups.find_lineup(analysis, cycle.map(id => @role(id, edit effort)), edit effort)
  if lineup is none { :no_lineup } else { :ring(Ring { members, lineup }) }
}

// What it costs to take up one member of a cycle.
const member_steps = 20

// A member's sets are copied and then gone through by each test, so its bulk counts several times.
const passes_over_member = 4

// How many of a handle's threads one step can try. Most fail a test of one bit.
const children_per_step = 4

fn WaitGraph.cost_of_members(self, cycle: [EdgeId]) -> Size {
  cycle.sum(id => member_steps + passes_over_member * @wait_of(id).bulk())
}

// Returns the position of a member that can't coincide with a later one.
fn first_clash(members: [Member], edit effort: Effort) -> Size? {
  claim if succeeds and result is none {
    every j in 0..members.size {
      every i in 0..j { waits.are_compatible(members[i].wait, members[j].wait) }
    }
  }

  // A clash that isn't real would lose a deadlock.
  claim if succeeds and result is some(i) {
    any j in i + 1..members.size { not waits.are_compatible(members[i].wait, members[j].wait) }
  }

  for j, later in members {
    effort.spend(j)
    if members[..j].find_where(earlier => not can_coincide(earlier.wait, later.wait, edit effort))
        is some(i) {
      return i
    }
  }

  none
}

// Returns the positions of three or more members that have one lock exclusively, and can't all have
// it by the same hold.
fn first_crowd(members: [Member]) -> List<Size>? {
  proved require holds_apart(members)

  // Finding a crowd where there's none would lose a deadlock, so this holds both ways.
  claim (result is none) == every lock: LockId { has_one_hold(members, lock) }

  outer = members.flat_map(member => copy member.wait.outer.exclusive)
  lock = Set.of(outer).keys().first_where(each => not can_have_one_hold(members, each)) else {
    prove every other: LockId {
      if not outer.has(other) { has_one_hold(members, other) }
    } by {
      one_holder_at_most(members, other)
    }

    return none
  }

  List<Size>.filled_by(members.size, at => at).filter(at => members[at].wait.has_exclusively(lock))
}

fn can_have_one_hold(members: [Member], lock: LockId) -> Bool {
  claim result == has_one_hold(members, lock)

  crowd =
    members.filter(member => member.wait.has_exclusively(lock)).map(member => copy member.wait)
  prove crowd == waits_with(members, lock)
  crowd.size <= 2 or waits.can_all_have_same_hold(crowd, lock)
}

// A lock that no member runs under exclusively makes no crowd, since two never hold it that way.
proof fn one_holder_at_most(members: [Member], lock: LockId) {
  require holds_apart(members)
  require every member in members { not member.wait.outer.exclusive.has(lock) }
  claim members.count(member => waits.has_exclusive(member.wait, lock)) <= 1

  if members.size > 0 { one_holder_at_most(members[..members.size - 1], lock) }
}

spec fn holds_apart(members: [Member]) -> Bool {
  every j in 0..members.size {
    every i in 0..j {
      every lock: LockId {
        not separates(lock, members[i].wait.held, members[j].wait.held)
      }
    }
  }
}

// Whether one edge of a cycle of two can be in the handle that the other joins, if either is a
// join. A lookalike will do, since the report reads the same.
fn WaitGraph.has_right_child(self, a: EdgeId, b: EdgeId, edit effort: Effort) -> Bool {
  (joiner, joined) = if @edges[a].withholds is :end_of(_) { (b, a) } else { (a, b) }
  if @edges[joined].withholds is not :end_of(_) { return true }
  wait = @wait_of(joiner)
  waits.can_join(wait, @wait_of(joined)) or @lookalikes(joined, edit effort).any(id => {
    effort.charge(1 + wait.children.size / children_per_step)
    waits.can_join(wait, @wait_of(id))
  })
}

// The report doesn't tell an edge from its lookalikes, so any of them can be the member.
fn WaitGraph.role(self, id: EdgeId, edit effort: Effort) -> Role {
  Role {
    spots: @lookalikes(id, edit effort)
      .map(each => (@wait_of(each).point, copy @wait_of(each).held)),
    thread: if @edges[id].withholds is :end_of(thread) { thread } else { none },
  }
}
