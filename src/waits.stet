// Lists the places where a thread may have to wait for another.
import ./holding { Point }
import ./lock_set { LockSet }
import ./overlap { Analysis, Timing }
import ./program { LockId, Program, ThreadId }
import ./syntax { SiteId }

// What a thread can wait for. A thread withholds the locks that it holds, and its own end.
pub type Resource = lock(LockId) | end_of(ThreadId)

pub data Wait { site: SiteId, point: Point, wants: Resource, held: LockSet, timing: Timing }

pub fn find_waits(analysis: Analysis) -> List<Wait> {
  var waits = List<Wait>()
  holding.each_point(analysis.code, analysis.contexts, (point, node, sets) => {
    wanted: List<Resource> = match node.action {
      :acquire(lock) => [:lock(lock)]
      :join(handle) => analysis.joined_at(point, handle).map(thread => :end_of(thread))
      else => return
    }

    timing = analysis.timing(point)
    for wants in wanted {
      for held in sets {
        // A thread that asks for a lock that it holds waits for nobody else.
        if wants is :lock(lock) and held.has(lock) { continue }
        waits.push(Wait { site: node.site, point, wants, held, timing })
      }
    }
  })

  waits
}

// What other threads may be kept waiting for while this one waits.
pub fn Wait.withheld(self, analysis: Analysis) -> List<Resource> {
  @held.locks.map(lock => Resource.lock(lock))
    + analysis.threads_in(@point.context).iter().map(thread => Resource.end_of(thread))
}

// Whether two threads can be at these waits at once.
pub fn can_coincide(a: Wait, b: Wait) -> Bool {
  not a.held.shares_a_lock(b.held) and a.timing.overlaps(b.timing)
}

// Numbers the resources from 0, with the locks first.
pub fn Resource.number(self, code: Program) -> Size {
  match self {
    :lock(lock) => lock
    :end_of(thread) => code.locks.size + thread
  }
}
