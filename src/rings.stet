// Finds rings of threads that could wait on each other for ever.
//
// There may be exponentially many, so this only finds enough to show every statement that can wait
// in a ring, with all that it can withhold there. The parts are listed in the order of their work.
part rings/refining, rings/wait_graph, rings/covering, rings/searching, rings/confirming
part rings/seating, rings/detours, rings/ordering

import bitset { BitSet }
import graph { Graph }
import splitmix
import ./budget { Effort, Room, TooHard }
import ./headcount { Count, Headcount }
import ./held_locks { ContextId }
import ./outer_locks
import ./lineups { Role }
import ./lock_set { Digest, separates }
import ./overlap { Analysis }
import ./program { LockId, Program, Stack }
import ./syntax { SiteId }
import ./tokens { Tokens }
import ./waits { Resource, Wait, can_coincide }

// One thread of a ring. It withholds what the member before it wants.
pub data Member { withholds: Resource, wait: Wait }

// Which member of a ring of two may be shown in the thread that the run begins with.
pub type Seat =
  | nobody
  | open_to(Size)   // Only this member could be in it.
  | taken_by(Size)  // Both could, and this is the first. Its Timing is that thread's.

// The first member withholds a lock.
pub type Ring {
  pub readonly members: List<Member>,
  pub readonly seat: Seat = :nobody,
  // For three or more members, threads and calls with which they can all wait at once.
  pub readonly lineup: List<Stack>? = none,
}
  // It closes: each member wants what the next one withholds, and the last what the first does.
  claim @members.size >= 2
  claim every i in 1..@members.size { @members[i - 1].wait.wants == @members[i].withholds }
  claim @members[@members.size - 1].wait.wants == @members[0].withholds
  // A member has the hold that it withholds, in the mode that the one before it waits for. One
  // that's a lock's writer waits for a shared hold of that lock.
  claim every member in @members { waits.can_withhold(member.wait, member.withholds) }
  // No two members hold the same lock, unless both hold it shared.
  claim every j in 0..@members.size {
    every i in 0..j {
      every lock: LockId {
        not separates(lock, @members[i].wait.held, @members[j].wait.held)
      }
    }
  }
  // Where two of them have a lock, held or run under, both have it shared, or they can have it by
  // the same hold.
  claim every j in 0..@members.size {
    every i in 0..j { waits.are_connected(@members[i].wait, @members[j].wait) }
  }
  // If three or more of them have a lock exclusively, there's one hold of it for them all.
  claim every lock: LockId { has_one_hold(@members, lock) }
  // And `spawn` and `join` let each two of them run at the same time.
  claim every j in 0..@members.size {
    every i in 0..j { @members[i].wait.timing.overlaps(@members[j].wait.timing) }
  }
  // That's not enough for three or more, so they've also been lined up.
  claim @members.size == 2 or @lineup is not none

spec fn waits_with(members: [Member], lock: LockId) -> [Wait] {
  members.filter(member => waits.has_exclusive(member.wait, lock)).map(member => member.wait)
}

spec fn has_one_hold(members: [Member], lock: LockId) -> Bool {
  opaque

  crowd = waits_with(members, lock)
  crowd.size <= 2 or any child: Int { waits.gathers(child, crowd, lock) }
}

pub data Rings {
  all: List<Ring>,
  undecided: List<Wait>,  // Those that the effort ran out on, in the order of the source.
  finer: Analysis?,       // With outer locks or downgrades, the points above are this one's.
}

pub fn find_rings(analysis: Analysis, effort: Size = budget.max_steps) -> Rings {
  (graph, finer) = refined(analysis)
  (all, undecided) = find_cover(graph, finer else analysis, effort)
  Rings { all: in_source_order(all, analysis.code), undecided, finer }
}
