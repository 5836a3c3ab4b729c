// Chooses which member of a ring of two is shown in the thread that the run begins with. A longer
// ring's lineup settles that.
part of rings

// Works out which of a ring's two members may be shown in the first thread.
fn WaitGraph.with_seat(
  self,
  take ring: Ring,
  cycle: [EdgeId],
  analysis: Analysis,
  edit effort: Effort,
) -> Ring {
  proved require @is_closed(cycle) and cycle.size == 2

  for at in 0..cycle.size {
    seated = @seating(cycle, at, analysis, edit effort) else continue
    for later in at + 1..cycle.size {
      if @seating(cycle, later, analysis, edit effort) is not none { return seated }
    }

    return Ring { ..ring, seat: :open_to(at) }
  }

  ring
}

// Returns a ring that reads like this cycle and has one member in the first thread, if it finds
// one.
fn WaitGraph.seating(
  self,
  cycle: [EdgeId],
  at: Size,
  analysis: Analysis,
  edit effort: Effort,
) -> Ring? {
  proved require @is_closed(cycle) and cycle.size == 2

  if @edges[cycle[at]].withholds is :end_of(_) { return none }
  for id in @lookalikes(cycle[at], edit effort) {
    timing = analysis.first_thread_timing(@wait_of(id).point, @wait_of(id).held) else continue
    effort.spend(@cost_of_members(cycle))
    var seated = @member(id)
    seated.wait.timing = timing

    var members = List<Member>()
    for position, edge in cycle {
      invariant members.size == position
      invariant every i in 0..position { @is_like(members[i], cycle[i]) }

      members.push(
        if position == at {
          seated
        } else {
          twin = @lookalikes(edge, edit effort)
            .first_where(each => can_coincide(seated.wait, @wait_of(each), edit effort))
          @member(twin else break)
        }
      )
    }

    if members.size == cycle.size
        and can_coincide(members[0].wait, members[1].wait, edit effort)
        and first_crowd(members) is none {
      return Ring { members, seat: :taken_by(at) }
    }
  }

  none
}

// Whether a member withholds and wants what an edge does.
spec fn WaitGraph.is_like(self, member: Member, id: Int) -> Bool {
  @edges.get(id) is some(edge)
    and @waits.get(edge.wait) is some(wait)
    and member.withholds == edge.withholds
    and member.wait.wants == wait.wants
    and waits.can_withhold(member.wait, member.withholds)
}
