// Lists the places where a thread may have to wait for another.
import bitset { BitSet }
import ./holding { Point }
import ./lock_set { LockSet }
import ./overlap { Analysis, Sharers, Timing }
import ./program { LockId, Program, ThreadId }
import ./syntax { SiteId }

// What a thread can wait for. A thread withholds the locks that it holds, and its own end.
pub type Resource = lock(LockId) | end_of(ThreadId)

pub data Wait {
  site: SiteId,
  point: Point,
  wants: Resource,
  held: LockSet,
  outer: LockSet,  // The locks that its thread runs under.
  timing: Timing,
  sharers: Frozen<Sharers>,  // What the aliases in `timing` stand for.
}

pub fn find_waits(analysis: Analysis) -> List<Wait> {
  var waits = List<Wait>()
  holding.each_point(analysis.code, analysis.contexts, (point, node, sets) => {
    wanted: List<Resource> = match node.action {
      :acquire(lock, _) => [:lock(lock)]
      :join(handle) => analysis.joined_at(point, handle).map(thread => :end_of(thread))
      else => return
    }

    timings = sets.map(held => analysis.timing_holding(point, held))
    for wants in wanted {
      for at, held in sets {
        // A thread that asks for a lock that it holds waits for nobody else.
        if wants is :lock(lock) and held.has(lock) { continue }
        waits.push(Wait {
          site: node.site,
          point,
          wants,
          held,
          outer: analysis.contexts[point.context].outer,
          timing: timings[at],
          sharers: analysis.sharers,
        })
      }
    }
  })

  waits
}

// What other threads may be kept waiting for while this one waits.
pub fn Wait.withheld(self, analysis: Analysis) -> List<Resource> {
  claim every resource in result {
    if resource is :lock(lock) { @held.has(lock) }
  }

  @held.locks().map(lock => Resource.lock(lock))
    + analysis.threads_in(@point.context).iter().map(thread => Resource.end_of(thread))
}

// The report tells two waits with the same key apart only by their threads and calls.
pub fn Wait.key(self) -> (SiteId, Resource, LockSet) { (@site, @wants, @held) }

// The claims use these in place of the code's own helpers, so that one slip can't change both.
pub spec fn has_lock(wait: Wait, lock: LockId) -> Bool {
  wait.held.has(lock) or wait.outer.has(lock)
}

pub spec fn stands_for_a_hold(wait: Wait, alias: Int, lock: LockId) -> Bool {
  wait.sharers.by_lock.get(lock) is some(aliases) and aliases.has(alias)
}

// Whether a thread may be running beside the first wait and lead to the second, and shares the hold
// of every lock that both of them have.
pub spec fn connects(thread: Int, first: Wait, second: Wait) -> Bool {
  first.timing.beside.has(thread) and second.timing.under.has(thread) and every lock: LockId {
    if has_lock(first, lock) and has_lock(second, lock) { stands_for_a_hold(first, thread, lock) }
  }
}

pub spec fn are_connected(a: Wait, b: Wait) -> Bool {
  any thread: Int { connects(thread, a, b) or connects(thread, b, a) }
}

// Whether two threads can be at these waits at once.
pub fn can_coincide(a: Wait, b: Wait) -> Bool {
  // Saying no too often would lose a deadlock, so this holds both ways.
  claim result
    == (are_connected(a, b) and every lock: LockId { not (a.held.has(lock) and b.held.has(lock)) })

  not a.held.shares_a_lock(b.held) and a.timing.overlaps(b.timing) and can_share_holds(a, b)
}

// Whether each lock that one runs under, and that the other has too, can be by the same hold.
fn can_share_holds(a: Wait, b: Wait) -> Bool {
  (not a.outer.locks().any(lock => b.has(lock)) and not b.outer.shares_a_lock(a.held))
    or thread_between(a, b) is not none
    or thread_between(b, a) is not none
}

// A thread that may be running beside the first wait and lead to the second, in such a way that the
// two have each of their common locks by one hold.
pub fn thread_between(first: Wait, second: Wait) -> ThreadId? {
  claim if result is some(thread) { connects(thread, first, second) }
  claim every thread: Int {
    if connects(thread, first, second) { result is not none }
  }

  if not first.timing.beside.has_any(second.timing.under) { return none }
  var threads = copy first.timing.beside
  threads.retain_all(second.timing.under)
  locks = first.held.locks() + first.outer.locks()
  for at, lock in locks {
    invariant every thread: Int {
      threads.has(thread)
        == (first.timing.beside.has(thread)
          and second.timing.under.has(thread)
          and every done in locks[..at] {
            if has_lock(second, done) { stands_for_a_hold(first, thread, done) }
          })
    }

    if second.has(lock) { threads.retain_all(try first.sharers.by_lock.get(lock)) }
  }

  threads.first_from(0)
}

pub spec fn is_near(thread: Int, wait: Wait) -> Bool {
  wait.timing.beside.has(thread) or wait.timing.under.has(thread)
}

// Whether a child that shares a hold of the lock leads to some of the waits, and is running beside
// the rest.
pub spec fn gathers(child: Int, waits: [Wait], lock: LockId) -> Bool {
  waits.size > 0
    and stands_for_a_hold(waits[0], child, lock)
    and (every wait in waits { is_near(child, wait) })
    and (any wait in waits { wait.timing.beside.has(child) })
    and (any wait in waits { wait.timing.under.has(child) })
}

// Whether all of these waits, which have the lock, can have it by one hold. If they do, their
// threads have a last common starter. The first child of it that leads to any of them shares that
// hold, and is running beside all the rest.
pub fn can_all_share(waits: [Wait], lock: LockId) -> Bool {
  claim result == any child: Int { gathers(child, waits, lock) }

  var children = copy waits[0].sharers.by_lock.get(lock) else return false
  var beside_any = BitSet(), over_any = BitSet()
  for at, wait in waits {
    invariant every child: Int {
      children.has(child)
        == (stands_for_a_hold(waits[0], child, lock)
          and every done in waits[..at] { is_near(child, done) })
    }

    invariant every child: Int {
      beside_any.has(child) == any done in waits[..at] { done.timing.beside.has(child) }
    }

    invariant every child: Int {
      over_any.has(child) == any done in waits[..at] { done.timing.under.has(child) }
    }

    var near = copy wait.timing.beside
    near.add_all(wait.timing.under)
    children.retain_all(near)
    beside_any.add_all(wait.timing.beside)
    over_any.add_all(wait.timing.under)
  }

  children.retain_all(beside_any)
  children.has_any(over_any)
}

// Whether the waiting thread holds the lock or runs under it.
pub fn Wait.has(self, lock: LockId) -> Bool { @held.has(lock) or @outer.has(lock) }

pub spec fn is_numbered(resource: Resource, number: Int, lock_count: Int) -> Bool {
  match resource {
    :lock(lock) => number == lock and number < lock_count
    :end_of(thread) => number == lock_count + thread
  }
}

// Numbers the resources from 0, with the locks first.
pub fn Resource.number(self, code: Program) -> Size {
  require match self {
    :lock(lock) => lock < code.locks.size
    :end_of(thread) => thread < code.threads.size
  }

  claim is_numbered(self, result, code.locks.size) and result < code.locks.size + code.threads.size

  match self {
    :lock(lock) => lock
    :end_of(thread) => code.locks.size + thread
  }
}
